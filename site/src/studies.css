ol { list-style: none; margin: 0; padding: 0 }
li { margin: 0 }

.studies { display: grid; gap: .5rem 1.5rem; grid-template-columns: repeat(auto-fill, minmax(min(18rem, 100%), 1fr)) }
.studies:focus { outline: none }

.study {
  display: grid;
  grid-template-columns: 5.2rem minmax(0, 1fr);
  align-content: start;
  gap: .1rem .6rem;
  padding: .4rem;
  border-radius: 6px;
  transition: background .4s;
}

.too-tall { background: #9c3d2e17 }

h3 { margin: 0; font-size: 1rem; font-weight: 600; letter-spacing: 0 }
h3 i { font-weight: 400 }
p { margin: 0; font-size: .85rem; line-height: 1.25 }
.craft { color: var(--faded-ink) }

.portrait { grid-area: 1 / 1 / span 3; width: 100%; align-self: center }
.backdrop { fill: var(--cloth); opacity: .13 }
.road { stroke: var(--rule); stroke-width: .7 }

.cycle { display: grid; grid-template-columns: repeat(6, minmax(0, 2.6rem)) }
.cycle svg { display: block; width: 100% }

.cycle li {
  padding-top: 2px;
  border-bottom: 2px solid transparent;
  border-radius: 4px 4px 0 0;
  color: var(--faded-ink);
  font-size: .72rem;
  font-style: italic;
  line-height: 1.3;
  text-align: center;
  transition: background .25s, border-color .25s;
}

.cycle li[aria-current] {
  border-color: var(--cloth);
  background: color-mix(in srgb, var(--cloth) 16%, transparent);
  color: var(--ink);
}

.lead { grid-column: 2; display: flex; align-items: center; min-height: 2.25rem; color: var(--faded-ink); font-size: .85rem; font-style: italic }
.lead button { font-size: inherit; font-style: normal }

/* High-contrast colors take away a tint, and show a transparent border, so these marks are lines. */
@media (forced-colors: active) {
  .cycle li { border-color: Canvas }
  .cycle li[aria-current] { border-color: Highlight; outline: 2px solid Highlight; outline-offset: -2px }
  .too-tall { outline: 2px dashed; outline-offset: -2px }
}
