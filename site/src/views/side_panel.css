aside {
  position: relative;
  display: grid;
  grid-template-columns: minmax(0, 1fr);
  grid-auto-rows: max-content;
  gap: 14px;
  height: 100%;
  padding: 14px;
  outline: 0;
  overflow-y: auto;
  scrollbar-width: thin;
}
