.remark-number {
  flex: none;
  display: inline-grid;
  place-content: center;
  min-width: 22px;
  height: 22px;
  padding-inline: 4px;
  border-radius: 11px 11px 11px 2px;
  background: var(--severity);
  color: #fff;
  font-size: 11px;
  font-weight: 700;
  print-color-adjust: exact;
}

.remark-number.done { background: var(--success-soft); color: var(--success); text-decoration: line-through }

.badge.blue { background: light-dark(#e4effd, #16304f); color: light-dark(#17569f, #9cc6fa) }

.tool { flex: none; width: 26px; min-width: 0; height: 26px; min-height: 0; margin-block: -3px; font-size: 12px }

.resolver { display: flex; flex-wrap: wrap; align-items: center; gap: 4px; font-size: 12px }
.resolver > span { margin-right: 2px }
.resolver button { gap: 3px; min-height: 26px; padding: 0 8px 0 6px; border-radius: 13px; font-size: 12px }

.resolver [aria-pressed="true"] {
  border-color: transparent;
  background: var(--success-soft);
  color: var(--success);
  text-decoration: line-through;
}

@media print {
  .tool, .resolver { display: none }
}
