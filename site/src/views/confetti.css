.confetti { position: absolute; inset: 0; pointer-events: none }

svg {
  position: absolute;
  top: 42%;
  left: 50%;
  width: clamp(2rem, 5cqw, 4rem);
  margin: -1.5rem;
  opacity: 0;
}

@media (prefers-reduced-motion: no-preference) {
  svg { animation: toss 1700ms }
}

@keyframes toss {
  from { opacity: 1; scale: 0.2; animation-timing-function: cubic-bezier(0.1, 0.8, 0.4, 1) }

  45% {
    opacity: 1;
    scale: 1;
    translate: calc(var(--x) * 44cqw) calc(var(--y) * 36cqh);
    animation-timing-function: ease-in;
  }

  to {
    opacity: 0;
    rotate: calc(var(--x) * 400deg);
    translate: calc(var(--x) * 50cqw) calc(var(--y) * 36cqh + 55cqh);
  }
}
