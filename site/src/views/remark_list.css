h2 {
  display: flex;
  align-items: center;
  gap: 6px;
  margin: 0 0 8px;
  color: var(--muted-foreground);
  font-size: 12px;
  font-weight: 600;
  letter-spacing: 0;
}

ul { display: grid; grid-template-columns: minmax(0, 1fr); gap: 8px; margin: 0; padding: 0; list-style: none }

.remark {
  display: grid;
  grid-template-columns: minmax(0, 1fr);
  gap: 6px;
  margin: 0;
  padding: 10px 12px;
  border: 1px solid var(--border);
  border-radius: 10px;
  background: var(--card);
  scroll-margin-block: 40px;
}

#hidden .remark:not(.followed) { border: 1px dashed var(--input) }
.remark.followed { border-color: var(--ring); box-shadow: 0 0 0 1px var(--ring) }

.heading { display: flex; align-items: center; gap: 8px }
.heading strong { flex: 1 }
.words { margin: 0; line-height: 1.4; white-space: pre-wrap; overflow-wrap: anywhere }

.joined-as { display: flex; gap: 6px; margin: 0; color: var(--muted-foreground); font-size: 12px; overflow-wrap: anywhere }
.joined-as :global(svg) { flex: none; margin-top: 2px }

.byline { display: flex; align-items: center; color: var(--muted-foreground); font-size: 12px }
.face { width: 20px; height: 20px; margin-right: 6px; font-size: 9px }
.credit { flex: 1; overflow-wrap: anywhere }
