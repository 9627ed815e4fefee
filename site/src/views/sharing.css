/* There's room for two versions of a remark side by side. */
.share { width: 42rem; max-width: calc(100vw - 2rem) }

#added-files { outline: 0 }
