.figure { stroke: var(--ink); stroke-width: .55; stroke-linejoin: round; stroke-linecap: round }

.cloth { fill: var(--cloth) }
.trim { fill: var(--trim); stroke-width: .3 }
.ribs { fill: none; stroke-width: .35; opacity: .7 }
.bodice { fill: #fffaf0 }
.gold { fill: #e9bd55; stroke-width: .35 }
.hair { fill: #2a1f1b }
.face { fill: var(--skin); stroke: none }
.arm { fill: none; stroke: var(--skin); stroke-width: 2.7 }
.stilt { stroke: #6b4f32; stroke-width: 1.8 }
.thigh { stroke: var(--cloth); stroke-width: 5 }
.thigh-edge { stroke-width: 6.1 }
