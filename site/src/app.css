.plate {
  display: grid;
  grid-template: auto 1fr / minmax(0, 1fr) 23rem;
  max-width: 104rem;
  min-height: 100dvh;
  margin: 0 auto;
  padding: 1.1rem 1.75rem 1.4rem;
  outline: 3px double var(--rule);
  outline-offset: -.7rem;
  background: radial-gradient(ellipse at 40% 45%, var(--paper) 55%, #f4ebd5);
  color: var(--ink);
}

header {
  grid-column: 1 / -1;
  display: flex;
  flex-wrap: wrap;
  align-items: center;
  gap: 0 1rem;
  padding-bottom: .3rem;
  border-bottom: 1px solid var(--rule);
}

h1 { margin: 0; font-size: 1rem; font-weight: 400; letter-spacing: .16em; text-transform: uppercase }
nav { display: flex; flex-wrap: wrap; justify-content: center; gap: 0; margin-left: auto }
.subtitle { margin: 0; color: var(--faded-ink); font-style: italic }

/* The street takes whatever height is left, so that the controls never scroll out of sight. */
.scene {
  display: grid;
  grid-template: auto minmax(0, 1fr) / minmax(0, 1fr);
  height: clamp(31rem, 100dvh - 5.4rem, 64rem);
  padding: .7rem 1.25rem 0 0;
}

.picture { display: contents }
hgroup { display: block; text-align: center }
h2 { margin: 0; font-size: 1.6rem; font-style: italic; font-weight: 400; letter-spacing: 0 }
.numeral { color: var(--madder); font-style: normal; font-variant: small-caps }
hgroup p { margin: .1rem 0 0; color: var(--faded-ink); font-size: 1rem; line-height: 1.3; text-wrap: balance }

aside {
  display: flex;
  flex-direction: column;
  gap: .6rem;
  margin-top: .7rem;
  padding-left: .9rem;
  border-left: 1px solid var(--rule);
}

@media (max-width: 62rem) {
  .plate { display: block; padding: 1rem .9rem 1.5rem; outline-offset: -.4rem }
  .scene { height: clamp(27rem, 100dvh - 5.4rem, 65vw + 12rem); padding-right: 0 }
  .subtitle { display: none }
  header { flex-direction: column }
  nav { margin: 0 }
  h2 { font-size: 1.3rem }
  aside { padding: .6rem 0 0; border-top: 1px solid var(--rule); border-left: 0 }
}

/* The controls are stacked here. The picture leaves room for the header, the controls at their
   tallest and three lines of commentary. A longer one runs on down the page, and moves no button. */
@media (max-width: 40rem) {
  .scene { height: auto }
  nav button:not(.icon) { padding-inline: .5rem }

  .picture {
    display: grid;
    grid-template: auto minmax(0, 1fr) / minmax(0, 1fr);
    max-height: max(17rem, 100dvh - var(--reserved, 23.5rem));
    margin-inline: -.3rem; /* The widest streets need this for their heights to be read. */
  }
}

/* On a short phone, the lettering and the margins give up room, so that the street needn't. */
@media (max-width: 40rem) and (max-height: 45rem) and ((orientation: portrait) or (height > 37rem)) {
  .plate { padding-top: .6rem }
  header { padding-bottom: 0 }
  h1 { font-size: .8rem; line-height: 1.2 }
  nav button:not(.icon) { font-size: .9rem }
  .scene { --reserved: 17.75rem; padding-top: .3rem }
  h2 { font-size: clamp(1.05rem, 3dvh, 1.3rem); line-height: 1.2 }
  hgroup p { font-size: clamp(.8rem, 2.3dvh, 1rem); line-height: 1.15 }
}

/* In a low window, the heading is brief and the controls stand beside the street. */
@media (max-height: 37rem) and (orientation: landscape) {
  .plate { padding-block: .5rem; outline-offset: -.25rem }
  header { flex-flow: row nowrap; padding-bottom: 0 }
  h1 { font-size: .8rem; letter-spacing: .06em }
  nav { flex: none; margin-left: auto }

  .scene {
    grid-template: "heading controls" auto "street controls" minmax(0, 1fr) / minmax(0, 1fr) max(12.5rem, 28%);
    column-gap: .4rem;
    height: calc(100dvh - 3.4rem);
    padding-top: .3rem;
  }

  .picture { display: contents }
  h2 { font-size: 1.05rem; line-height: 1.2 }
  hgroup p { font-size: .78rem; line-height: 1.15 }
}
