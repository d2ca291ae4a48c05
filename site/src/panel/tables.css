.by-sea { font-weight: 600; color: var(--crossing) }
.link, .dates { white-space: nowrap }
