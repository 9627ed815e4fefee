.composer {
  display: grid;
  grid-template-columns: minmax(0, 1fr);
  gap: 12px;
  max-width: none;
  padding: 12px;
  border: 2px solid var(--ring);
  border-radius: 12px;
  background: var(--card);
  box-shadow: 0 8px 24px -12px #0005;
}

h2 { margin: 0; font-size: 17px }
textarea { min-height: 76px }

.crumbs { display: flex; flex-wrap: wrap; align-items: center; gap: 0 5px; color: var(--muted-foreground); font-size: 12px }
.crumbs button { font-size: inherit; text-decoration: none }

fieldset { display: grid; gap: 4px; min-width: 0; margin: 0; padding: 0; border: 0 }
legend { margin-bottom: 5px; padding: 0; font-size: 12px; font-weight: 600 }
small { font-size: 12px; font-weight: 400 }

.choices { display: flex; gap: 5px }

.choices label {
  position: relative;
  flex: 1;
  display: flex;
  align-items: center;
  justify-content: center;
  gap: 6px;
  min-height: 32px;
  margin: 0;
  padding: 0 4px;
  border: 1px solid var(--border);
  border-radius: 8px;
  font-size: 13px;
  cursor: pointer;
}

.choices input { margin: 0 }
.choices label:has(:checked) { border-color: var(--ring); background: var(--selected) }
.choices label:has(:focus-visible) { outline: 2px solid var(--ring); outline-offset: 1px }
.choices .level input { position: absolute; inset: 0; width: 100%; height: 100%; opacity: 0; cursor: pointer }
.choices .level:has(:checked) { border-color: var(--severity); background: var(--severity); color: #fff; font-weight: 600 }

.buttons { display: flex; justify-content: end; gap: 6px }
.buttons input { flex: 1; width: 0; min-width: 0 }
