.sketch, .halo { animation: appear .45s ease-out }
.halo { fill: #fdf3e4e0; stroke: var(--madder); stroke-width: .7; stroke-dasharray: 2 3 }
.pencil { opacity: .7 }
.limit { stroke: var(--ink); stroke-width: 2; stroke-linecap: round }
text { fill: var(--madder); stroke: var(--paper); stroke-width: 4; stroke-linejoin: round; paint-order: stroke; font-size: 14px; font-style: italic; text-anchor: middle }
.beside { text-anchor: start }

@keyframes appear { from { opacity: 0 } }
