.contents { width: 58rem; max-width: calc(100vw - 1.5rem); padding-top: 0; scroll-padding-top: 4.5rem }

/* The list opens scrolled to whatever is being danced, and Close has to stay in view. */
.contents header { position: sticky; top: 0; margin-bottom: 0; padding-block: 1.5rem .6rem; background: var(--paper) }

/* The header covers the top of the leaf's frame, so it draws that part again. */
.contents header::before { content: ""; position: absolute; inset: calc(.6rem - 5px) 0 auto; border-top: 3px double var(--rule) }

.entries { display: grid; grid-template-columns: repeat(auto-fill, minmax(min(12rem, 45%), 1fr)); gap: .5rem }

.entry {
  display: flex;
  flex-direction: column;
  align-items: center;
  justify-content: start;
  gap: .1rem;
  padding: .3rem .4rem .5rem;
  border-color: transparent;
  background: none;
  text-align: center;
}

.entry[aria-current] { border-color: var(--rule); background: var(--bright-paper) }
.entry svg { width: 100%; height: auto; aspect-ratio: 8 / 5 }

.standing, .tally { color: var(--faded-ink); font-size: .82rem }
.danced { color: var(--madder) }

h3 { margin: .8rem 0 .5rem; padding-top: .6rem; border-top: 1px solid var(--rule); font-size: 1.25rem; font-style: italic; font-weight: 400 }
.grades { display: grid; grid-template-columns: repeat(auto-fit, minmax(min(14rem, 100%), 1fr)); gap: .5rem }

.grade { display: flex; flex-direction: column; align-items: center; gap: .3rem; padding: .5rem; border: 1px solid transparent; text-align: center }
.grade.open { border-color: var(--rule); background: var(--bright-paper) }
h4 { margin: 0; color: var(--madder); font-size: 1.15rem; font-variant: small-caps; font-weight: 400 }
p { margin: 0; font-size: .9rem }
.offer, form { width: 11rem }
form { display: flex; flex-direction: row; gap: .3rem; margin: 0 }
input { flex: 1; min-width: 0; border-color: var(--rule); background: var(--bright-paper); color: var(--ink); font-size: 1rem }
[role="alert"] { min-height: 1lh; color: var(--madder); font-style: italic }

/* High-contrast colors would show every grade's border. */
@media (forced-colors: active) {
  .grade { border-color: Canvas }
  .grade.open { border-color: Highlight }
}
