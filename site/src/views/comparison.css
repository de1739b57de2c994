.comparison {
  display: grid;
  grid-template: minmax(0, 1fr) auto / minmax(0, 1fr);
  gap: 0.6rem;
  padding: 1.8em 0.5em 2em;
}

.pair { display: flex; align-items: center; justify-content: center; min-height: 0 }

/* A carton is square, and leaves 9.5em of the height for the padding, its caption and the slider. */
figure { margin: 0; width: min(45cqw, 100cqh - 9.5em); text-align: center }
figure svg { display: block; width: 100%; overflow: visible }
figcaption { margin: 0; color: var(--chalk); font-size: min(1.1em, 6cqw); font-weight: 800 }

.sign {
  flex: 0 1 1.6em;
  margin: 0 0 2rem;
  color: var(--wrong);
  font-size: min(9cqw, 5rem);
  font-weight: 900;
  text-align: center;
}

.sign.same { color: var(--right) }

.fault { fill: none; stroke: #ff3d3d; stroke-width: 4; stroke-linejoin: round }
.original .fault { stroke: #19c463 }

.ring { fill: none; stroke: var(--ink); stroke-width: 6 }
.ring circle + circle { stroke: var(--paint); stroke-width: 3.5 }

.controls {
  display: flex;
  flex-wrap: wrap;
  align-items: center;
  justify-content: center;
  gap: 0 0.6rem;
  font-size: 0.9em;
}

.controls.waiting { visibility: hidden }

.controls input { flex: 1 1 64px; min-width: 0; max-width: 16rem; --ring: var(--paint) }

.controls button {
  min-height: 1.8em;
  margin-left: 0.6rem;
  font-size: 1em;
  white-space: nowrap;
}

@media (pointer: coarse) {
  .controls button { min-height: 2.5em }
}

/* On a phone the cartons need all of the width, so the sign goes above them. */
@container (width < 36em) {
  figure { width: min(49cqw, 100cqh - 9.5em) }

  /* From the middle of the pair it rises by 28cqw, which clears cartons that fill the width. On a
     road that's not much above low, that would take it over the curb. So it rises by no more than
     57cqh less 5.4 of the road's ems, which keeps its middle about 2.5 of them below the curb. */
  .sign {
    position: absolute;
    margin: 0;
    translate: 0 max(-28cqw, 5.4 * var(--road-em) - 57cqh);
    font-size: 48px;
  }
}

/* A low road has no room above the cartons, so the sign stays between them. */
@container (height < 22em) {
  .comparison { gap: 0; padding-block: 1.1em 1.3em }
  figure { width: min(42cqw, 100cqh - 6.5em) }
  .sign { position: static; margin: 0; translate: none; font-size: min(9cqw, 5rem) }
}

/* A low road that's long has room for the captions beside the cartons. */
@container (height < 22em) and (aspect-ratio > 3) {
  figure { position: relative; width: calc(100cqh - 4.5em) }
  figcaption { position: absolute; top: 42%; right: 100%; white-space: nowrap }
  .refolded figcaption { right: auto; left: 100% }
}
