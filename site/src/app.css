.app { display: grid; grid-template-rows: auto minmax(0, 1fr); height: 100dvh }
header { padding: 0.5rem 1rem; border-bottom: 1px solid var(--border) }
h1 { margin: 0; font-size: 1.4rem }
.side { height: 100%; overflow: auto; padding: 0.75rem 1rem }
