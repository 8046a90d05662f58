@import "stet/look";

@palette { color: #9c3d2e; gray: warm }

:root {
  --paper: #fbf6e9;
  --desk: #e9e0cb;
  --ink: #382e26;
  --faded-ink: #6d5f4e;
  --rule: #cbbd9f;
  --madder: #9c3d2e;
  --font-sans: "Iowan Old Style", "Palatino Linotype", Palatino, Georgia, "Liberation Serif", serif;
  --font-heading: var(--font-sans);
  --font-size: 1rem;
  --radius: 3px;
}

body { background: var(--desk); color: var(--ink) }

/* The three depths have the same colors on the road, on the wires and in the margin. */
.needs-tall { --depth-tint: #e2eef0; --depth-ink: #42697a }
.needs-bow { --depth-tint: #f8dc9a; --depth-ink: #7d5410 }
.needs-sweep { --depth-tint: #efbcc0; --depth-ink: #8f2f45 }
