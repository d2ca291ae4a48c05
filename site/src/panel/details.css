.details { display: grid; gap: 0.6rem }
.details :global(p) { margin: 0 }
.details :global(.row) { --gap: 0.4rem }

.details :global(.fields) { display: flex; flex-wrap: wrap; align-items: end; gap: 0.6rem }
.details :global(label) { flex: 0 1 8.5rem; min-width: 0 }
.details :global(label.grows) { flex: 1 1 11rem }
