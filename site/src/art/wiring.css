.wire { fill: none; stroke: var(--ink); stroke-width: 1.7; stroke-linecap: round }
.wire-glint { fill: none; stroke: var(--paper); stroke-width: 5; opacity: .6 }
.wire-shadow { stroke: var(--ink); stroke-width: 1.4; stroke-dasharray: 6 4; opacity: .3 }
.plumb { stroke: var(--depth-ink); stroke-width: 1.2; stroke-dasharray: .1 4; stroke-linecap: round }
.bead { fill: var(--depth-tint); stroke: var(--depth-ink); stroke-width: 1.2 }

.pole { fill: #b49a78; stroke: #5d4f3e; stroke-width: .7 }
.pole circle { fill: #e4f0ec }

.tint { fill: var(--depth-tint); stroke: var(--depth-ink); stroke-width: .6 }
.sign { fill: none; stroke: var(--depth-ink); stroke-width: 1.8; stroke-linecap: round; stroke-linejoin: round }
