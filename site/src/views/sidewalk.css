footer {
  position: relative;
  display: flex;
  align-items: center;
  gap: 0.5rem 1.5rem;
  min-height: 7rem;
  padding: 0.8rem var(--margin);
  background: var(--sidewalk);
}

footer [role="status"] { flex: 1 }
h2 { margin: 0 0 0.15rem; font-size: 1.35rem; font-weight: 800 }
footer p { margin: 0; max-width: 44rem }
.actions { display: flex; flex-wrap: wrap; gap: 0.6rem }
.closer:has(+ .actions button) { margin-right: -0.9rem }
.actions:not(:has(button)) { display: none }

/* A narrow window has the buttons below the words. */
@media (max-width: 46rem) {
  footer { flex-direction: column; align-items: stretch; min-height: 11.5rem }
  :global(.street:has(.spare)) footer { min-height: 0 }
  h2 { font-size: 1.15rem }
  footer p { font-size: 0.92rem; line-height: 1.35 }
  .actions > * { flex: 1 }
}

/* A short window keeps them side by side, if it's wide enough for both. */
@media (max-height: 30rem) and (min-width: 35rem) {
  footer { flex-direction: row; align-items: center; min-height: 4.6rem; padding-block: 0.3rem }
  h2 { font-size: 1rem }
  footer p { font-size: 0.85rem; line-height: 1.25 }
}

/* In a narrow window or a short window, "Look closer" sits on the curb, where it takes no room from
   the patterns. */
@media (max-width: 46rem), (max-height: 30rem) {
  footer .actions.closer { position: absolute; top: -1.8em; right: var(--margin); margin: 0 }
  .closer { font-size: var(--road-em) }
  .closer button { min-height: calc(2.1 * var(--road-em)); padding-block: 0; font-size: 0.9em }
}

/* The bench has three buttons, which keep to one row by wrapping their words. */
@media (max-width: 60rem) {
  .by-bench { min-height: 0 }
  .by-bench p { min-height: 2lh }
  .by-bench .actions { min-width: min(18rem, 100%); flex-wrap: nowrap; gap: 0.4rem }
  .by-bench .actions :global(svg) { display: none }

  .by-bench .actions button {
    flex: 1;
    width: 0;
    padding: 0 0.3rem;
    font-size: 0.8rem;
    line-height: 1.15;
    white-space: normal;
  }

  .by-bench .actions .peek { flex: 1.4 }
}
