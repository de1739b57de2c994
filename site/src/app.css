/* The page is a street: a verge, the road, and a sidewalk with the instructions on it. */
.street { display: grid; grid-template: auto minmax(17rem, 1fr) auto / minmax(0, 1fr); min-height: 100dvh }

header {
  display: flex;
  align-items: center;
  gap: 0.5rem 1.5rem;
  padding: 0.6rem var(--margin);
  background: var(--hedge);
  color: var(--chalk);
}

h1 { margin: 0 auto 0 0; font-size: clamp(1rem, 3.4vw, 1.7rem); font-weight: 900; line-height: 1.05; color: var(--paint) }
h1 small { font-size: 0.68em; font-style: italic; font-weight: 600; color: var(--chalk) }

.road {
  position: relative;
  container-type: size;
  overflow: clip;
  border-block: 0.7rem solid;
  border-image: repeating-linear-gradient(90deg, #cfc8ba 0 70px, #9d968a 70px 73px) 1 0 / 0.7rem 0;
  background:
    linear-gradient(transparent 6px, var(--line) 6px 10px, transparent 10px 14px, var(--line) 14px 18px, transparent 18px) top / 100% 24px no-repeat,
    linear-gradient(transparent 6px, var(--line) 6px 10px, transparent 10px 14px, var(--line) 14px 18px, transparent 18px) bottom / 100% 24px no-repeat,
    url(/grit.svg),
    radial-gradient(#484a55, #30313a);
  color: var(--chalk);
}
