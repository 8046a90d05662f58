/* Every query about the size of the window is in this file. There are five layouts. Each begins
   from another and is written after it, so it wins wherever the two differ.

   Layout       Begins from     Window                                  What's different
   Wide         (nothing)       any                                     The margin is beside the street.
   Narrow       Wide            up to 62rem wide                        The margin is below it.
   Phone        Narrow          up to 40rem wide, unless it's Low       The controls are stacked.
   Short phone  Phone           the same, and up to 45rem high          Lettering and buttons shrink.
   Low          Wide or Narrow  on its side, and up to 37rem high       The controls are beside the street.

   After those come the adjustments to single parts, which have sizes of their own. A selector
   that begins with .plate outweighs the part's own sheet in src/, which has its look. */

/* ---- Wide ---- */

.plate {
  /* The street gets the height that's left by these. Each -room is kept for something whose height
     comes from its lettering and buttons, as they are on a touch screen. test/room.mjs fails if
     one of those outgrows its room. */
  --header-room: 5.4rem; /* From the top of the page. */
  --scene-padding: .7rem;
  --compass-button: 2.6rem;
  --controls-gap: .3rem;

  display: grid;
  grid-template: auto 1fr / minmax(0, 1fr) 23rem;
  padding: 1.1rem 1.75rem 1.4rem;
  outline-offset: -.7rem;
}

.scene {
  display: grid;
  grid-template: auto minmax(0, 1fr) / minmax(0, 1fr);
  height: clamp(31rem, 100dvh - var(--header-room), 64rem);
  padding: var(--scene-padding) 1.25rem 0 0;
}

/* The heading and the street are rows of the scene. Only a phone has to size them together. */
.picture { display: contents }

.controls {
  display: grid;
  grid-template: "beat status compass" minmax(2.7rem, auto) "beat actions compass" auto / 8rem minmax(0, 1fr) auto;
  align-items: center;
  gap: var(--controls-gap) 1rem;
}

/* ---- Narrow ---- */

@media (max-width: 62rem) {
  .plate { display: block; padding: 1rem .9rem 1.5rem; outline-offset: -.4rem }
  .scene { height: clamp(27rem, 100dvh - var(--header-room), 65vw + 12rem); padding-right: 0 }

  .plate > header { flex-direction: column }
  .plate .subtitle { display: none }
  .plate nav { margin: 0 }
  .plate hgroup h2 { font-size: 1.3rem }
  .plate aside { padding: .6rem 0 0; border-top: 1px solid var(--rule); border-left: 0 }
}

/* ---- Phone ---- */

/* A small phone on its side is this narrow too, but has no height for a stack. So the second clause
   leaves it to Low. */
@media (max-width: 40rem) and (not ((max-height: 37rem) and (orientation: landscape))) {
  .plate {
    --compass-button: 3rem;
    --controls-gap: .6rem;
    --compass-room: calc(2 * var(--compass-button) + .2rem);
    --actions-room: 6rem; /* The buttons take two rows at the arch. */
    --commentary-room: 4rem; /* Three lines. */
    --controls-room: calc(var(--compass-room) + var(--actions-room) + var(--commentary-room) + 2 * var(--controls-gap));
  }

  .scene { height: auto }

  .picture {
    display: grid;
    grid-template: auto minmax(0, 1fr) / minmax(0, 1fr);
    max-height: max(17rem, 100dvh - (var(--header-room) + var(--scene-padding) + var(--controls-room)));
    margin-inline: -.3rem; /* The widest streets need this for their heights to be read. */
  }

  /* The commentary goes last, so that a long one runs on down the page, and moves no button. */
  .controls { grid-template: "beat compass" "actions actions" "status status" minmax(var(--commentary-room), auto) / 1fr auto }

  .plate .actions { flex-wrap: wrap; padding-left: min(50% - 8rem, 6rem) }
  .plate .compass { margin-right: 1.5rem }

  /* ---- Short phone ---- */

  /* The lettering and the margins give up room, so that the street needn't. */
  @media (max-height: 45rem) {
    .plate {
      --header-room: 4.4rem;
      --scene-padding: .3rem;
      --compass-button: 2.75rem;
      --controls-gap: .3rem;
      --actions-room: 2.75rem; /* The buttons keep to one row, even at the arch. */

      padding-top: .6rem;
    }

    .plate > header { padding-bottom: 0 }
    .plate h1 { font-size: .8rem; line-height: 1.2 }
    .plate nav button:not(.icon) { font-size: .9rem }
    .plate hgroup h2 { font-size: clamp(1.05rem, 3dvh, 1.3rem); line-height: 1.2 }
    .plate hgroup p { font-size: clamp(.8rem, 2.3dvh, 1rem); line-height: 1.15 }
    .plate .actions { flex-wrap: nowrap; gap: .25rem; padding-left: min(50% - 8.5rem, 6rem) }
    .plate .actions button { gap: .2rem; padding: 0 .5rem; font-size: .9rem; line-height: 1; white-space: normal }
    .plate .actions button:nth-child(n + 3) { flex-shrink: 1 }
    .plate .controls [role="status"] { align-self: start; font-size: 1rem; line-height: 1.2 }
  }
}

/* ---- Low ---- */

@media (max-height: 37rem) and (orientation: landscape) {
  .plate {
    --header-room: 3.4rem;
    --scene-padding: .3rem;
    --compass-button: 2.5rem;

    padding-block: .5rem;
    outline-offset: -.25rem;
  }

  .scene {
    grid-template: "heading controls" auto "street controls" minmax(0, 1fr) / minmax(0, 1fr) max(12.5rem, 28%);
    column-gap: .4rem;
    height: calc(100dvh - var(--header-room));
  }

  .controls {
    grid-area: controls;
    grid-template: "beat compass" "actions actions" "status status" minmax(0, 1fr) / 1fr auto;
    column-gap: var(--controls-gap);
  }

  .plate > header { flex-flow: row nowrap; padding-bottom: 0 }
  .plate h1 { font-size: .8rem; letter-spacing: .06em }
  .plate nav { flex: none; margin-left: auto }
  .plate hgroup h2 { font-size: 1.05rem; line-height: 1.2 }
  .plate hgroup p { font-size: .78rem; line-height: 1.15 }
  .plate .beat b { font-size: 2rem }
  .plate .actions { flex-wrap: wrap; gap: .25rem; padding-left: 0 }
  .plate .actions button { gap: .2rem; padding-inline: .4rem; font-size: .85rem }
  .plate .controls [role="status"] { align-self: stretch; overflow-y: auto; font-size: .85rem; line-height: 1.15; text-wrap: wrap }
}

/* ---- Adjustments to single parts ---- */

/* The header's buttons keep to one row on a phone, whichever way up it is. */
@media (max-width: 40rem) {
  .plate nav button:not(.icon) { padding-inline: .5rem }
}

/* The smaller the street is drawn, the more of it the lettering takes, so that it can be read. */
.street { --lettering: 16px }
@media (max-width: 80rem), (max-height: 47rem) { .street { --lettering: 23px } }
@media (max-width: 43rem), (max-height: 27rem) { .street { --lettering: 32px } }

/* Beside the street there's no height to spare, so a study's button is its portrait's caption. */
@media (min-width: 62.01rem) {
  .plate .portrait { width: 74%; margin: 0 auto 1.9rem }
  .plate .lead { grid-area: 1 / 1 / span 3; align-self: end; justify-content: center; min-height: 1.9rem; font-size: .78rem; line-height: 1; text-align: center }
  .plate .lead button { width: 100%; min-height: 1.9rem; padding: 0 .1rem; line-height: 1; white-space: normal }

  /* On a laptop, four studies and the count only fit there if the studies are brief. */
  @media (max-height: 58rem) {
    .plate .studies:has(> :nth-child(4)) { row-gap: 0 }
    .plate .studies:has(> :nth-child(4)) .study { grid-template-columns: 4.2rem minmax(0, 1fr); padding-block: .1rem }
    .plate .studies:has(> :nth-child(4)) .craft { display: none }
  }
}

/* Where the margin has to scroll, the count stays nearest the street. */
@media (max-width: 62rem), (max-height: 48rem) {
  .plate .count { order: -1; padding-top: 0; border-top: 0 }
}
