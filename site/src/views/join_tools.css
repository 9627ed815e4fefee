.chooser { display: flex; align-items: center; justify-content: center; flex: none; width: 26px; height: 26px; margin: -2px -4px }
.chooser input { margin: 0 }

.join-bar { display: flex; align-items: center; gap: 6px; margin-block: -10px -20px; padding-block: 8px; background: var(--background) }
.join-bar p { flex: 1; margin: 0; color: var(--muted-foreground); font-size: 13px }

/* It stays in reach while any row is chosen. */
.join-bar.active { position: sticky; top: 0; z-index: 1; box-shadow: 0 1px var(--border) }
.join-bar.active p { color: var(--foreground) }

h2 { margin: 0 }
.numbers { display: flex; flex-wrap: wrap; gap: 4px }

@media print {
  .chooser, .join-bar { display: none }
}
