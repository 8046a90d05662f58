.sketch, .tie { animation: appear .45s ease-out }
.halo { fill: #fdf3e4e0; stroke: var(--madder); stroke-width: .7; stroke-dasharray: 2 3 }
.pencil { opacity: .8 }
.limit { stroke: var(--ink); stroke-width: 2; stroke-linecap: round }
.tie { stroke: var(--madder); stroke-width: 1.2 }
text { fill: var(--madder); font-size: min(var(--lettering), 28px); font-style: italic; text-anchor: middle }

@keyframes appear { from { opacity: 0 } }
