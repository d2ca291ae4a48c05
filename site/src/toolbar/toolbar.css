header {
  display: flex;
  align-items: center;
  gap: 0.25rem;
  padding: 0.4rem 1rem;
  border-bottom: 1px solid var(--border);
}

h1 { margin: 0 0.75rem 0 0; font-size: 1.4rem; white-space: nowrap }
.tools { display: flex; margin-inline-start: auto }
.study { min-width: 0 }
.study span { overflow: hidden; text-overflow: ellipsis; white-space: nowrap }
