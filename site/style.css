@import "stet/look";

/* Violet appears nowhere in the mockups, so the tool's marks can't be taken for part of a design. */
@palette { color: #6441e6 }

:root { --font-size: 14px }

/* A dialog may quote a remark or a file's name. */
dialog p { overflow-wrap: anywhere }

@media screen {
  .app { display: flex; flex-direction: column; height: 100dvh }
  .app > main { flex: 1; min-height: 0 }
  .page { display: flex; flex-direction: column; height: 100%; margin: 0; padding: 0 }
}

/* These are drawn over the mockups, which are always light, so dark mode leaves them alone. */
.app { --marker: #6441e6 }
.severity-blocker { --severity: #cf2440 }
.severity-major { --severity: #c2570a }
.severity-minor { --severity: #1f6fd0 }
.severity-polish { --severity: #66707e }
