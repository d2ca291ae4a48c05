.panel { margin-top: 0.25rem }
.sheet { padding: 0.6rem 0 0 }
.sheet :global(:is(td, th)) { height: auto; padding-block: 0.3rem; background: none; white-space: normal }
