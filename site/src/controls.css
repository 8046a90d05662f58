.controls {
  display: grid;
  grid-template: "beat status compass" minmax(2.7rem, auto) "beat actions compass" auto / 8rem minmax(0, 1fr) auto;
  align-items: center;
  gap: .3rem 1rem;
}

p { margin: 0; text-align: center; text-wrap: balance }

.beat { grid-area: beat; color: var(--faded-ink); font-variant: small-caps; letter-spacing: .1em }
.beat b { display: block; color: var(--ink); font-size: 2.6rem; font-weight: 400; letter-spacing: 0; line-height: 1 }

[role="status"] { grid-area: status; font-size: 1.05rem; font-style: italic; line-height: 1.25 }
.refused { color: var(--madder) }

/* The row grows at the arch. If it were centered, Start over would slide into Undo's place. */
.actions {
  grid-area: actions;
  align-self: end;
  display: flex;
  flex-wrap: wrap-reverse;
  gap: .4rem;
  padding-left: clamp(0rem, 100% - 28rem, 50% - 8rem);
}

.compass { grid-area: compass; display: grid; grid-template-areas: ". north ." "west south east"; gap: 3px }
.compass button { width: 2.6rem; height: 2.6rem; padding: 0; border-color: var(--faded-ink); border-radius: 50% }
.north { grid-area: north }
.east { grid-area: east; rotate: 90deg }
.south { grid-area: south; rotate: 180deg }
.west { grid-area: west; rotate: 270deg }
.closed { opacity: .3 }

/* The commentary goes last, so that a long one doesn't move the buttons from under a thumb. */
@media (max-width: 40rem) {
  .controls { grid-template: "beat compass" "actions actions" "status status" minmax(4rem, auto) / 1fr auto; row-gap: .6rem }
  .actions { flex-wrap: wrap; padding-left: min(50% - 8rem, 6rem) }
  .compass { margin-right: 1.5rem }
  .compass button { width: 3rem; height: 3rem }
}

/* On a short phone, the buttons keep to one row, even at the arch. */
@media (max-width: 40rem) and (max-height: 45rem) and ((orientation: portrait) or (height > 37rem)) {
  .controls { row-gap: .3rem }
  .compass button { width: 2.75rem; height: 2.75rem }
  .actions { flex-wrap: nowrap; gap: .25rem; padding-left: min(50% - 8.5rem, 6rem) }
  .actions button { gap: .2rem; padding: 0 .5rem; font-size: .9rem; line-height: 1; white-space: normal }
  .actions button:nth-child(n + 3) { flex-shrink: 1 }
  [role="status"] { align-self: start; font-size: 1rem; line-height: 1.2 }
}

@media (max-height: 37rem) and (orientation: landscape) {
  .controls { grid-area: controls; grid-template: "beat compass" "actions actions" "status status" minmax(0, 1fr) / 1fr auto; gap: .3rem }
  .beat b { font-size: 2rem }
  .compass { margin-right: 0 }
  .compass button { width: 2.5rem; height: 2.5rem }
  .actions { flex-wrap: wrap; gap: .25rem; padding-left: 0 }
  .actions button { gap: .2rem; padding-inline: .4rem; font-size: .85rem }
  [role="status"] { align-self: stretch; overflow-y: auto; font-size: .85rem; line-height: 1.15; text-wrap: wrap }
}
