.gallery { position: absolute; width: 0; height: 0 }
.art { stroke: var(--ink); stroke-width: 3; stroke-linecap: round; stroke-linejoin: round }
.ink { fill: var(--ink); stroke: none }
.shine { fill: none; stroke: #fff; stroke-width: 4; opacity: 0.7 }
