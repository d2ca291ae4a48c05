.app { display: grid; grid-template-rows: auto minmax(0, 1fr); height: 100dvh }
.side { height: 100%; overflow: auto; padding: 0.75rem 1rem 0.75rem 1.25rem }
