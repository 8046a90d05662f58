/* ../layout.css arranges the page, and changes some of these sizes to suit the window. */
.plate {
  max-width: 104rem;
  min-height: 100dvh;
  margin: 0 auto;
  outline: 3px double var(--rule);
  background: radial-gradient(ellipse at 40% 45%, var(--paper) 55%, #f4ebd5);
  color: var(--ink);
}

header {
  grid-column: 1 / -1;
  display: flex;
  flex-wrap: wrap;
  align-items: center;
  gap: 0 1rem;
  padding-bottom: .3rem;
  border-bottom: 1px solid var(--rule);
}

h1 { margin: 0; font-size: 1rem; font-weight: 400; letter-spacing: .16em; text-transform: uppercase }
nav { display: flex; flex-wrap: wrap; justify-content: center; gap: 0; margin-left: auto }
.subtitle { margin: 0; color: var(--faded-ink); font-style: italic }

hgroup { display: block; text-align: center }
h2 { margin: 0; font-size: 1.6rem; font-style: italic; font-weight: 400; letter-spacing: 0 }
.numeral { color: var(--madder); font-style: normal; font-variant: small-caps }
hgroup p { margin: .1rem 0 0; color: var(--faded-ink); font-size: 1rem; line-height: 1.3; text-wrap: balance }

aside {
  display: flex;
  flex-direction: column;
  gap: .6rem;
  margin-top: .7rem;
  padding-left: .9rem;
  border-left: 1px solid var(--rule);
}
