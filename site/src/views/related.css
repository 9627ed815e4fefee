.related { display: grid; grid-template-columns: minmax(0, 1fr); gap: 4px; margin-top: 2px; padding: 8px; border-radius: 8px; background: var(--muted) }
h3 { margin: 0; color: var(--muted-foreground); font-size: 12px; font-weight: 600; letter-spacing: 0 }
button { display: flex; align-items: center; justify-content: start; gap: 6px; font-size: 12px }
.gist { overflow: hidden; text-overflow: ellipsis; white-space: nowrap }
