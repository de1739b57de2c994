.choices {
  position: absolute;
  inset: 1.6em max(0.5em, 50cqw - 50rem);
  display: flex;
  gap: 0.5em;
}

.patterns {
  flex: 1;
  display: grid;
  grid: minmax(0, 1fr) / auto-flow minmax(0, 1fr);
  align-items: center;
  gap: 0.4em;
  min-width: 0;
  min-height: 0;
}

.pattern {
  display: grid;
  grid-template: minmax(0, 1fr) auto / minmax(0, 1fr);
  justify-items: center;
  gap: 0.6rem;
  max-height: 100%;
  padding: 0.9rem;
  border: 2px dashed transparent;
  border-radius: 1.2rem;
  background: none;
  color: var(--chalk);
  opacity: 1;
  cursor: pointer;
  transition: border-color 0.15s, background 0.15s;
}

.pattern:enabled:hover, .pattern:focus-visible {
  border-color: var(--chalk);
  background: #ffffff12;
  outline: none;
}

.sheet {
  width: 100%;
  height: 100%;
  overflow: visible;
  rotate: var(--tilt);
  filter: drop-shadow(0 2px 1px #000a);
}

/* No two land quite straight. */
.pattern-0 { --tilt: -2deg }
.pattern-1 { --tilt: 1.5deg }
.pattern-2 { --tilt: -1deg }
.pattern-3 { --tilt: 2.5deg }

.wrong .sheet { opacity: 0.4 }

/* A miss keeps its colors and gets a red cross. A pattern that's crossed off turns gray. */
.crossed-off .sheet { opacity: 0.3; filter: grayscale(1) }
.pattern.crossed-off .tag { border-style: dashed; color: #c9c6bf }

.tag {
  display: flex;
  align-items: center;
  justify-content: center;
  min-width: 2.4rem;
  height: 2.4rem;
  padding-inline: 0.5rem;
  border: 3px solid;
  border-radius: 1.2rem;
  font-size: 1.2rem;
  font-weight: 900;
}

.pattern:enabled:hover .tag { color: var(--paint) }
.pattern.right .tag { color: var(--right) }
.pattern.wrong .tag { color: var(--wrong) }

.choices :global(.spare) { flex: 0 0 22%; border-right: 4px dashed #fffaf055 }

@container (aspect-ratio < 1.3) {
  .choices { flex-direction: column; gap: 0.2rem }
  .patterns { grid: repeat(2, minmax(0, 1fr)) / repeat(2, minmax(0, 1fr)); gap: 1.2cqh 0 }
  .pattern-2:last-child { grid-column: span 2; width: 50%; justify-self: center }

  .choices :global(.spare) {
    flex-basis: 27%;
    border-right: none;
    border-bottom: 3px dashed #fffaf055;
  }

  /* These words keep to the right of the spare, which is as wide as it's high. */
  .choices :global(.spare span) {
    position: absolute;
    right: 0.5rem;
    min-width: min-content;
    max-width: calc(50cqw - 12cqh - 1rem);
    text-align: right;
  }
}

/* On a low road, or with two rows of patterns, each letter hangs from its pattern's foot, below all
   of its faces. */
@container road (aspect-ratio < 1.3) or (height < 22em) {
  .choices { inset-block: 1.15em }

  .pattern {
    --tag-height: clamp(1.4 * var(--road-em), 10cqh, 2.4rem);
    --tag-gap: calc(2px + 1.2cqh);
    --sheet-height: calc(100cqh - var(--tag-height) - var(--tag-gap));

    container-type: size;
    height: 100%;
    padding: 0.1em 0.45em;
    gap: 0;
  }

  .sheet, .tag { grid-area: 1 / 1; align-self: start }
  .sheet { height: var(--sheet-height) }

  /* It starts from the middle of the sheet, and leans with it. --unit is one unit of the drawing. */
  .tag {
    --unit: min(100cqw / var(--frame-width), var(--sheet-height) / var(--frame-height));

    min-width: var(--tag-height);
    height: var(--tag-height);
    padding-inline: 0.25rem;
    border-width: 2px;
    background: #30313a;
    font-size: calc(0.6 * var(--tag-height));
    transform-origin: top;
    transform:
      translateY(calc(var(--sheet-height) / 2))
      rotate(var(--tilt))
      translateX(clamp(50% - 50cqw, var(--foot-x) * var(--unit), 50cqw - 50%))
      translateY(calc(var(--foot-y) * var(--unit) + var(--tag-gap)));
  }
}
