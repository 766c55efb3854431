@import "stet/look";

@palette { color: #7a62d6 }

:root {
  --font-heading: "Iowan Old Style", "Palatino Linotype", Palatino, Georgia, serif;
  --night: #17162f;
  --panel: #232145;
  --edge: #ffffff26;
  --ink: #fdf3e3;
  --faint-ink: #c9c0e4;
  --gold: #ffd27a;
}

body { background: var(--night); }

.game {
  display: grid;
  grid-template: "stage" minmax(20rem, 1fr) "desk" auto / minmax(0, 1fr);
  min-height: 100dvh;
  color: var(--ink);
}

/* The stage */

.stage { grid-area: stage; position: relative; }
.stage canvas { position: absolute; inset: 0; width: 100%; height: 100%; }

/* The heading lies over the sky, and only its buttons take the pointer. */
.top {
  grid-area: stage;
  z-index: 1;
  align-self: start;
  display: flex;
  align-items: start;
  gap: 0.5rem 1rem;
  padding: 1rem 1.25rem;
  pointer-events: none;
}
.top button { pointer-events: auto; }
.top hgroup { flex: 1; display: grid; gap: 0.125rem; }
.top h1 { font: 600 0.75rem var(--font-sans); letter-spacing: 0.14em; text-transform: uppercase; color: var(--gold); }
.top h2 { font-size: 1.875rem; line-height: 1.2; }
.top p { font-size: 0.9375rem; color: var(--faint-ink); }

.levels { display: flex; gap: 0.25rem; }
.levels button {
  display: grid;
  place-content: center;
  gap: 0;
  width: 2.5rem;
  height: 2.5rem;
  border: 1px solid var(--edge);
  border-radius: 0.625rem;
  background: #17162f99;
  font-weight: 600;
  line-height: 1.15;
  text-align: center;
}
.levels button:hover { background: #3d3672; }
.levels button[aria-current="true"] { border-color: var(--gold); background: #3d3672; }
