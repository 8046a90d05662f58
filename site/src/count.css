.count { max-width: 28rem; padding: .5rem .4rem; border-block: 1px solid var(--rule) }

h3 { margin: 0 0 .3rem; font-size: 1rem; font-weight: 600; letter-spacing: 0 }
h3 i { color: var(--faded-ink); font-size: .82rem; font-weight: 400 }

.chart { display: block; width: 100%; font-size: 13px; fill: var(--ink) }
.column rect { fill: var(--depth-tint) }
.column.needs-tall rect { fill: #382e2608 }
.column text { text-anchor: middle }
.contour text { font-style: italic }
.contour polyline { fill: none; stroke: var(--cloth); stroke-width: 1.3; stroke-linejoin: round }
.contour circle { fill: var(--cloth) }

.key { display: grid; gap: .2rem; margin: .4rem 0 0; padding: 0; font-size: .87rem; line-height: 1.2 }
.key li { display: flex; align-items: center; gap: .5rem; margin: 0 }
.key svg { flex: none; width: 1.25rem; border-radius: 3px; background: var(--depth-tint) }
.key path { fill: none; stroke: var(--depth-ink); stroke-width: 2; stroke-linecap: round }
.caution { margin: .2rem 0 0; color: var(--faded-ink); font-size: .82rem; font-style: italic; line-height: 1rem }

/* The caution's room is kept, so that the margin doesn't jump from step to step. */
.chart + .key:last-child { margin-bottom: 1.2rem }

/* A tinted column keeps its ink. The other lettering is on the system's own background. */
@media (forced-colors: active) {
  .contour text, .column.needs-tall text { fill: CanvasText }
}
