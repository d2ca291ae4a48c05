.homes button::before { content: ""; width: 10px; height: 10px; border-radius: 50%; background: var(--land) }
.homes button[aria-pressed=true] { border-color: var(--primary); background: var(--selected) }
