.panel { position: relative; margin-top: 0.25rem }
.done { position: absolute; inset: 0.35rem 0.25rem auto auto }
.sheet { padding: 0.6rem 0 0 }
.sheet :global(:is(td, th)) { height: auto; padding-block: 0.3rem; background: none; white-space: normal }
