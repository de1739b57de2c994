.steamroller {
  overflow: visible;
  stroke: #1e181b;
  stroke-width: 5;
  stroke-linecap: round;
  stroke-linejoin: round;
}

.ground { fill: #0d0c14; stroke: none; opacity: 0.35 }
.green { fill: #2f9563 }
.red { fill: #d9402f }
.brass { fill: #f5c542 }
.cream { fill: #fff3dc }
.iron { fill: #565b6b }
.rim { fill: #c3cbd6 }
.tread { fill: #7d8694 }
.hollow { fill: #3a2226 }
.overalls { fill: #3aa0e8 }
.skin { fill: #f0b48a }
.brass-rod { stroke: #f5c542; stroke-width: 9 }
.gleam { stroke: #fff; stroke-width: 10; opacity: 0.3 }

text {
  fill: #ffe79a;
  stroke: none;
  font: 900 25px Georgia, serif;
  letter-spacing: 2px;
  text-anchor: middle;
}

.steam circle {
  fill: #fff;
  stroke: none;
  opacity: 0;
  transform-box: fill-box;
  transform-origin: center;
}

@media (prefers-reduced-motion: no-preference) {
  .steam circle { animation: puff 2400ms linear infinite }
}

@keyframes puff {
  from { opacity: 0.9; scale: 0.5 }
  30% { translate: -28px -48px }
  to { opacity: 0; scale: 2.2; translate: -210px -75px }
}
