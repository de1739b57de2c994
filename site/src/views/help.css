ul { margin-block: 0.8rem; padding: 0; list-style: none }
li { display: flex; align-items: center; gap: 0.6rem }
li > :global(.stars) { flex: none }
h3 { margin-block: 0.4rem; font-size: 1rem }

/* A phone has no keys, but a narrow or zoomed window does. */
@media (pointer: coarse) and (max-width: 48rem) {
  .keys { display: none }
}
