/* ../layout.css has the grid that these are placed in. */
p { margin: 0; text-align: center; text-wrap: balance }

.beat { grid-area: beat; color: var(--faded-ink); font-variant: small-caps; letter-spacing: .1em }
.beat b { display: block; color: var(--ink); font-size: 2.6rem; font-weight: 400; letter-spacing: 0; line-height: 1 }

[role="status"] { grid-area: status; font-size: 1.05rem; font-style: italic; line-height: 1.25 }
.refused { color: var(--madder) }

/* The row grows at the arch. If it were centered, Start over would slide into Undo's place. */
.actions {
  grid-area: actions;
  align-self: end;
  display: flex;
  flex-wrap: wrap-reverse;
  gap: .4rem;
  padding-left: clamp(0rem, 100% - 28rem, 50% - 8rem);
}

.compass { grid-area: compass; display: grid; grid-template-areas: ". north ." "west south east"; gap: 3px }
.compass button { width: var(--compass-button); height: var(--compass-button); padding: 0; border-color: var(--faded-ink); border-radius: 50% }
.north { grid-area: north }
.east { grid-area: east; rotate: 90deg }
.south { grid-area: south; rotate: 180deg }
.west { grid-area: west; rotate: 270deg }
.closed { opacity: .3 }
