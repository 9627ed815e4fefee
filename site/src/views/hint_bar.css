.hint-bar {
  container-type: inline-size;
  display: flex;
  align-items: center;
  gap: 16px;
  padding: 6px 12px 6px 20px;
  border-top: 1px solid var(--border);
}

p { flex: 1; margin: 0; font-size: 13px; line-height: 1.3 }
b { color: var(--primary-text) }

.legend { display: flex; gap: 12px; color: var(--muted-foreground); font-size: 12px }
.legend span { display: flex; align-items: center; gap: 4px }

i { width: 12px; height: 12px; border: 2px solid #c2570a; border-radius: 6px 6px 6px 1px; background: #fff }
.open { background: #c2570a }
.resolved { border-color: #1b7f4b; background: #e2f6e9 }
.several { width: auto; height: auto; padding: 1px 2px; border: 0; border-radius: 0 4px 4px; background: #c2570a; color: #fff; font: 700 9px/11px var(--font-sans) }

@container (width < 760px) {
  .legend { display: none }
}
