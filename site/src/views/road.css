.road {
  --double-line: linear-gradient(
    transparent 6px, var(--line) 6px 10px, transparent 10px 14px, var(--line) 14px 18px, transparent 0
  );

  position: relative;
  container: road / size;
  overflow: clip;
  border-block: 0.7em solid;
  border-image: repeating-linear-gradient(90deg, #cfc8ba 0 70px, #9d968a 70px 73px) 1 0 / 0.7em 0;
  background:
    var(--double-line) top / 100% 24px no-repeat,
    var(--double-line) bottom / 100% 24px no-repeat,
    url(/grit.svg),
    radial-gradient(#484a55, #30313a);
  color: var(--chalk);
  font-size: var(--road-em);
}

/* --drum is where the drum's axle is, and --unit is one unit of the steamroller's drawing. */
.lane {
  --carton-width: min(80cqw, 78cqh);
  --unit: min(0.155cqh, 0.24cqw);
  --parked: min(50cqw - 0.47 * var(--carton-width) - 115 * var(--unit), 700 * var(--unit));
  --drum: calc(
    var(--parked)
    + var(--approach) * (50cqw - var(--parked))
    + var(--departure) * (50cqw + 700 * var(--unit))
  );
}

.lane, .lane > :global(div) { position: absolute; inset: 0 }
.ahead-of-drum { clip-path: inset(0 0 0 var(--drum)) }

.behind-drum {
  mask: linear-gradient(
    90deg,
    #000 calc(var(--drum) - 620 * var(--unit)),
    transparent calc(var(--drum) - 420 * var(--unit))
  );
}

.lane > .machine {
  inset: calc(50% - 320 * var(--unit)) auto auto 0;
  width: calc(800 * var(--unit));
  translate: calc(var(--drum) - 680 * var(--unit)) 0;
  pointer-events: none;
}

/* If the drawings inherited these, the browser would restyle every shape on each frame. */
.behind-drum > :global(*), .machine > :global(*) { --approach: 0; --departure: 0; --drum: 0 }
