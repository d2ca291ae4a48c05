/* It has room for two lines, so that the timeline seldom shifts when a drag begins. */
#best-case {
  display: flex;
  align-items: center;
  justify-content: space-between;
  gap: 0.75rem;
  min-height: 3.1rem;
  margin-bottom: 0.25rem;
  padding: 0.25rem 0.6rem;
  border-radius: var(--radius);
  background: color-mix(in oklab, var(--primary) 9%, transparent);
  outline: none;
}

p { margin: 0; line-height: 1.25 }
button { flex: none }

@media (width < 36rem) {
  #best-case { min-height: 4.4rem }
}
