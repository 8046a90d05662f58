@import "stet/look";
@import "./layout.css";

@palette { color: #9c3d2e; gray: warm }

:root {
  --paper: #fbf6e9;
  --bright-paper: #fffcf3; /* For buttons, fields and whatever is open in the list. */
  --desk: #e9e0cb;
  --ink: #382e26;
  --faded-ink: #6d5f4e;
  --rule: #cbbd9f;
  --madder: #9c3d2e;
  --font-sans: "Iowan Old Style", "Palatino Linotype", Palatino, Georgia, "Liberation Serif", serif;
  --font-heading: var(--font-sans);
  --font-size: 1rem;
  --radius: 3px;
}

body { background: var(--desk); color: var(--ink) }

/* The three depths have the same colors on the road, on the wires and in the margin. */
.needs-tall { --depth-tint: #e2eef0; --depth-ink: #42697a }
.needs-bow { --depth-tint: #f8dc9a; --depth-ink: #7d5410 }
.needs-sweep { --depth-tint: #efbcc0; --depth-ink: #8f2f45 }

.wears-odile { --cloth: #dd5a48; --trim: #f7c2a8; --skin: #74452c }
.wears-kwesi { --cloth: #356aa8; --trim: #93d0ee; --skin: #573420 }
.wears-marisol { --cloth: #b073b5; --trim: #f3cfe0; --skin: #a56d45 }
.wears-teo { --cloth: #3c9c7a; --trim: #cbe58f; --skin: #8d5936 }
.wears-imani { --cloth: #55569c; --trim: #c3e6e2; --skin: #613a25 }
.wears-anselm { --cloth: #e8b02e; --trim: #d4702f; --skin: #6b412a }

button { border: 1px solid var(--rule); background: var(--bright-paper); box-shadow: none; color: var(--ink); touch-action: manipulation }
button:hover:enabled { border-color: var(--faded-ink) }
button.primary { border-color: var(--madder); background: var(--madder); color: var(--paper) }
button.ghost { border-color: transparent; background: none }

/* A dialog is a loose leaf of the same book. */
.leaf { padding: 1.5rem; outline: 3px double var(--rule); outline-offset: -.6rem; background: var(--paper); color: var(--ink) }
.leaf header { display: flex; align-items: center; justify-content: space-between; margin-bottom: .6rem }
.leaf h2 { margin: 0; font-size: 1.5rem; font-style: italic; font-weight: 400 }
