.by-sea { font-weight: 600; color: var(--crossing) }
.link, .dates { white-space: nowrap }

/* The ancestors' five columns have to fit under the map. */
.is-crowded :global(:is(td, th)) { padding-inline: 0 0.6rem }
