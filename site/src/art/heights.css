.crossing { font-size: var(--lettering) }
.crossing rect { fill: var(--depth-tint) }
.pointer, .pointer + g rect { stroke: var(--depth-ink); stroke-width: 1.2 }
text { fill: color-mix(in srgb, var(--depth-ink), var(--ink)); font-style: italic; text-anchor: middle; word-spacing: -.12em }
