footer {
  display: flex;
  align-items: center;
  gap: 0.5rem 1.5rem;
  min-height: 7rem;
  padding: 0.8rem var(--margin);
  background: var(--sidewalk);
}

footer [role="status"] { flex: 1 }
h2 { margin: 0 0 0.15rem; font-size: 1.35rem; font-weight: 800 }
footer p { margin: 0; max-width: 44rem }
.actions { display: flex; flex-wrap: wrap; gap: 0.6rem }
.actions:not(:has(button)) { display: none }

@media (max-width: 46rem) {
  footer { flex-direction: column; align-items: stretch; min-height: 11.5rem }
  :global(.street:has(.spare)) footer { min-height: 0 }
  h2 { font-size: 1.15rem }
  footer p { font-size: 0.92rem; line-height: 1.35 }
  .actions > * { flex: 1 }
}

@media (max-height: 30rem) and (min-width: 35rem) {
  footer { flex-direction: row; align-items: center; min-height: 4.6rem; padding-block: 0.3rem }
  h2 { font-size: 1rem }
  footer p { font-size: 0.85rem; line-height: 1.25 }
}
