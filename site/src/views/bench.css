/* A cutting mat, which covers the road from curb to curb. */
.bench {
  /* A button's height, which is at least enough for two lines of its words. */
  --least-tool: calc(2 * var(--road-em));
  --tool: clamp(var(--least-tool), min(14cqh, 10.5cqw), 2.9rem);

  /* The column of tools is wide enough for four square letters and the gaps between them. */
  --tools-across: 4.7;
  --tools-width: calc(var(--tools-across) * var(--tool));
  --gap: clamp(0.2 * var(--road-em), 1cqmin, 0.5rem);
  --edge: clamp(0.3 * var(--road-em), 2cqmin, 1rem);
  --ring: var(--paint);

  display: grid;
  grid-template:
    "mat tools" minmax(min-content, 1fr)
    "mat spare" minmax(0, auto)
    / minmax(0, 1fr) var(--tools-width);
  column-gap: var(--gap);
  padding: var(--edge) max(0.3rem, 1.5cqw, 50cqw - 36rem);
  background:
    linear-gradient(#ffffff0d 1px, transparent 0) 50% 50% / 2rem 2rem,
    linear-gradient(90deg, #ffffff0d 1px, transparent 0) 50% 50% / 2rem 2rem,
    #24413d;
}

.mat { grid-area: mat; position: relative; margin: 0; padding: 0; border-radius: 1.2rem }
.mat:focus-visible { outline: 2px dashed #fffaf044; outline-offset: -2px }
.work { position: absolute; inset: 0 }
.work svg { display: block; width: 100%; height: 100%; filter: drop-shadow(0 2px 1px #000a) }
.crossed-off :global(.face) { opacity: 0.45; filter: grayscale(1) }
.cutting { cursor: pointer; touch-action: manipulation; -webkit-tap-highlight-color: transparent }

/* A cut edge shows the bare cardboard. */
.cut { stroke: #c99f6b; stroke-width: 3; stroke-linecap: round }

.mark { stroke: var(--ink); stroke-width: 12; stroke-linecap: round }
.mark polyline + polyline { stroke: var(--paint); stroke-width: 7.5 }
.partner polyline + polyline { stroke-dasharray: 0 10 }

.bench > :global(.spare) {
  grid-area: spare;
  height: min(100cqh - 4 * (var(--tool) + var(--gap)) - 2 * var(--edge), var(--tools-width));
  font-size: 0.8em;
  text-align: center;
}

.tools { grid-area: tools; display: flex; flex-wrap: wrap; align-content: center; gap: var(--gap) }

/* Below the mat, two groups of buttons share a row if each gets nearly a column's width. None gets
   less than the narrowest column's, since its words wouldn't fit. */
.tools > *, .tools > .letters {
  flex: 1 1 max(4.4 * var(--tool), var(--tools-across) * var(--least-tool));
  display: flex;
  gap: var(--gap);
}

.tools > .letters { margin: 0; padding: 0; border: none; box-shadow: none; overflow: visible }

.tools :global(button) {
  flex: 1 1 0;
  justify-content: center;
  min-width: 0;
  height: var(--tool);
  min-height: 0;
  margin: 0;
  padding: 0;
  border: 2px solid #fffaf066;
  border-radius: 0.6rem;
  box-shadow: none;
  background: #24413d;
  color: var(--chalk);
  font-size: max(0.75em, 0.32 * var(--tool));
  font-weight: 700;
  line-height: 1.05;
  white-space: normal;
}

.tools :global(button:enabled:hover) { border-color: var(--chalk) }

/* At the least size its long label needs all but a sliver of the width. It's padded as it grows. */
.tools .scissors {
  gap: 0.3rem;
  padding-inline: calc(0.15 * var(--road-em) + var(--tool) - var(--least-tool));
}

.tools .turn { flex-grow: 0.5; font-size: calc(0.45 * var(--tool)) }
.tools :global([role="tab"][aria-selected="true"]) { background: var(--chalk); color: var(--ink) }
.letter { display: flex; align-items: center; font-size: calc(0.44 * var(--tool)); font-weight: 900 }

/* Under the tools on a low road, the spare needs all of the height that's left. */
@container road (1.2 <= aspect-ratio <= 2) and (height < 22em) {
  .bench > :global(.spare) { flex-direction: row; text-align: left }
  .bench > :global(.spare svg) { flex: none; width: 65%; height: 100% }
}

@container road (aspect-ratio > 2) {
  .bench { grid-template: "spare mat tools" minmax(0, 1fr) / auto minmax(0, 1fr) var(--tools-width) }
  .bench > :global(.spare) { width: min(20cqw, 16rem); height: auto }
}

@container road (aspect-ratio < 1.2) {
  .bench {
    grid-template: "mat mat" minmax(0, 1fr) "tools spare" auto / minmax(0, 1fr) auto;
    gap: var(--gap) 0;
  }

  .bench > :global(.spare) { width: min(38cqw, 28cqh); height: auto; margin-left: var(--gap) }
}
