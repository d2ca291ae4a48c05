header {
  display: flex;
  align-items: center;
  gap: 0.25rem;
  padding: 0.4rem 1rem;
  border-bottom: 1px solid var(--border);
}

h1 { margin: 0 0.75rem 0 0; font-size: 1.4rem; white-space: nowrap }
.tools { display: flex; margin-inline-start: auto }
.study { min-width: 0 }
.study span { overflow: hidden; text-overflow: ellipsis; white-space: nowrap }

/* On a narrow screen the tools keep their words for screen readers only. */
@media (width < 64rem) {
  .tools span { position: absolute; width: 1px; height: 1px; overflow: hidden; clip-path: inset(50%) }
  .tools :global(button) { padding-inline: 0.45rem }
}

@media (width < 44rem) {
  header { flex-wrap: wrap; padding-inline: 0.75rem }
  h1 { flex-basis: 100% }
  .study { flex: 1 1 0; justify-content: space-between }
}
