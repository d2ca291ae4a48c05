.handle { position: absolute; translate: -50% -50%; cursor: ew-resize; touch-action: none; user-select: none }

/* It can be grabbed a little way outside what's drawn. */
.handle::before { content: ""; position: absolute; inset: -3px }
