.preface { width: 42rem; max-width: calc(100vw - 1.5rem) }
p { margin: .5rem 0; line-height: 1.4 }
.thanks { color: var(--faded-ink); font-size: .9rem; font-style: italic }

svg { display: block; width: 100% }
.poles { stroke: #a48a68; stroke-width: 4; stroke-linecap: round }
.wire { fill: none; stroke: var(--ink); stroke-width: 1.4 }
.sign { fill: none; stroke: var(--depth-ink); stroke-width: 1.6 }
rect { fill: var(--depth-tint) }
text { fill: var(--ink); font-size: 15px; font-style: italic; text-anchor: middle }

.keys { display: block; columns: 10rem; column-gap: 2rem; margin: .5rem 0 }

@media (forced-colors: active) {
  .wire { stroke: CanvasText }
  text { fill: CanvasText }
}
