ol { margin: 0.8rem 0 0; padding: 0; list-style: none }

/* Where there's no room for a day's lunches beside its name, they go below it. */
li {
  display: flex;
  flex-wrap: wrap;
  align-items: center;
  gap: 0.4rem;
  margin: 0;
  padding-block: 0.5rem;
  border-top: 2px dashed #d9ceb8;
}

li > svg {
  flex: none;
  width: clamp(2.4rem, 11vw, 4rem);
  padding: 0.15rem;
  border-radius: 22%;
  background: #3b3d46;
}

li p {
  flex: 1;
  display: grid;
  margin: 0 0 0 0.2rem;
  font-size: clamp(0.8rem, 3.4vw, 1rem);
  line-height: 1.25;
}

li > div { display: flex; column-gap: inherit; margin-left: auto }

li button {
  flex-direction: column;
  gap: 0.1rem;
  height: auto;
  padding: 0.45rem clamp(0.2rem, 1.2vw, 0.7rem);
  border: 2px solid #d9ceb8;
  background: var(--chalk);
  font-size: clamp(0.8rem, 3.4vw, 1rem);
  font-weight: 800;
}

li button:hover, li button[aria-current] { border-color: var(--ink) }

@media (max-width: 24rem) {
  li { gap: 0.25rem }
  li > svg { display: none }
}
