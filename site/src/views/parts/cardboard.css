.board { stroke: #fffaf0; stroke-width: 2.5; stroke-linejoin: round }
.bare .board { fill: #c99f6b; stroke: #e0bf92 }
.shade { fill: #1d1430; stroke: #1d1430; stroke-width: 2.5; stroke-linejoin: round }
.shadow { fill: #0d0c14; opacity: 0.45; filter: blur(6px) }
.crease { fill: none; stroke: #8a6a45; stroke-width: 1.2; stroke-dasharray: 4 3 }
