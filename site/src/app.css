/* The page is a street: a verge, the road, and a sidewalk with the instructions on it. */
.street {
  /* The road has to fit the window, with a strip to spare for a finger to scroll by. So on a short
     screen, what's on it grows less than the rest when the text is large. In the shortest window,
     260px, 8px + 3.1dvh is the usual 16px, so a road of 15 of them leaves a strip of about 20px.
     It reaches 24px, the largest text that's fitted, in a window of about 520px. */
  --road-em: min(1rem, 8px + 3.1dvh);
  --road-height: calc(15 * var(--road-em));

  display: grid;
  grid-template: auto minmax(var(--road-height), 1fr) auto / minmax(0, 1fr);
  min-height: 100dvh;
}

header {
  display: flex;
  flex-wrap: wrap;
  align-items: center;
  gap: 0.4rem;
  padding: 0.6rem var(--margin);
  background: var(--hedge);
  color: var(--chalk);
}

header > div { display: flex; column-gap: inherit }

h1 {
  margin: 0 auto 0 0;
  font-size: clamp(1rem, 3.4vw, 1.7rem);
  font-weight: 900;
  line-height: 1.05;
  color: var(--paint);
}

h1 small { font-size: 0.68em; font-style: italic; font-weight: 600; color: var(--chalk) }

header button {
  border: 2px solid #fffaf066;
  box-shadow: none;
  background: none;
  color: inherit;
  font-weight: 700;
  white-space: nowrap;
}

header button:hover { background: #fffaf022 }

/* A narrow window has the title on two lines, to leave room for the buttons beside it. */
@media (max-width: 46rem) {
  header { gap: 0.3rem; padding-inline: 0.6rem }
  h1 { font-size: clamp(0.8rem, 4vw, 1.3rem); white-space: nowrap }
  h1 small::after { content: "\a"; white-space: pre }
  header button[aria-haspopup] { gap: 0.15rem; padding-inline: 0.5rem 0.3rem; font-size: 0.85rem }
}

/* With large text on a phone, the buttons go below the title, and the road needs more height. */
@media (width < 20rem) {
  .street { --road-height: min(19rem, 100dvh - 1.25 * var(--road-em)) }
  h1 small::after { content: none }
  header > div { flex: 1 0 100% }
  header button[aria-haspopup] { flex: 1 }
  header .icon { width: 2.2rem }
}

/* A short window has a thin header. */
@media (max-height: 30rem) {
  header { padding-block: 0.2rem }
  h1 { font-size: min(1rem, 4vw) }
}
