.details { display: grid; gap: 0.6rem }
.details p { margin: 0 }
.row { --gap: 0.4rem }

.fields { display: flex; flex-wrap: wrap; align-items: end; gap: 0.6rem }
.fields :global(label) { flex: 0 1 8.5rem; min-width: 0 }
.fields .grows { flex: 1 1 11rem }

.homes button::before { content: ""; width: 10px; height: 10px; border-radius: 50%; background: var(--land) }
.homes button[aria-pressed=true] { border-color: var(--primary); background: var(--selected) }
