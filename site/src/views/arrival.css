.arrival { position: absolute; inset: 0; display: grid; place-items: center }

.carton { position: relative; width: var(--carton-width); max-width: none; overflow: visible }

.lunch-box {
  position: absolute;
  top: 3cqh;
  right: 3cqw;
  width: clamp(4.5em, min(14cqw, 30cqh), 12rem);
  rotate: -9deg;
  translate: 0 calc(var(--approach) * -45cqh);
  stroke: var(--ink);
  stroke-width: 3;
  stroke-linecap: round;
  stroke-linejoin: round;
}

.pips { position: absolute; bottom: 2.2em; display: flex; gap: 0.5rem }
.pips:not(:has(.lit)) { visibility: hidden }
.pips span { width: 0.65rem; height: 0.65rem; border-radius: 50%; background: var(--chalk) }
.pips .lit { background: var(--paint); scale: 1.35 }
.pips .lit ~ span { opacity: 0.25 }
