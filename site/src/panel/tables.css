.by-sea { font-weight: 600; color: var(--crossing) }
.link { white-space: nowrap }
