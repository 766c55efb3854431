@import "stet/look";

@palette { color: #7a62d6 }

:root {
  --storybook: "Iowan Old Style", "Palatino Linotype", Palatino, Georgia, serif;
  --night: #17162f;
  --panel: #232145;
  --edge: #ffffff26;
  --ink: #fdf3e3;
  --faint-ink: #c9c0e4;
  --gold: #ffd27a;
}

body { background: var(--night); }

.game {
  display: grid;
  grid-template: "stage" minmax(var(--least-stage, 20rem), 1fr) "report" auto "desk" auto / minmax(0, 1fr);
  min-height: 100dvh;
  background: var(--night);
  color: var(--ink);
}
.game :where(p, h1, h2, h3) { margin: 0; }
.game button:not(.plain, .ghost, .primary, .danger) { background: #322e60; }
.game button:not(.plain, .ghost, .primary, .danger):enabled:hover { background: #453f80; }

/* The stage */

.theater { display: contents; }
.stage { grid-area: stage; position: relative; }
.stage canvas { position: absolute; inset: 0; width: 100%; height: 100%; cursor: crosshair; touch-action: none; }

/* The heading lies over the sky, and only its buttons take the pointer. */
.top {
  grid-area: stage;
  z-index: 1;
  align-self: start;
  display: flex;
  align-items: start;
  gap: 0.5rem 1rem;
  padding: 1rem 1.25rem;
  pointer-events: none;
}
.top button { pointer-events: auto; }
.top hgroup { flex: 1; display: grid; gap: 0.125rem; }
.top h1 { font: 600 0.75rem var(--font-sans); letter-spacing: 0.14em; text-transform: uppercase; color: var(--gold); }
.top h2 { font: 600 2rem/1.15 var(--storybook); overflow-wrap: anywhere; }
.top p { font-size: 0.9375rem; color: var(--faint-ink); }
.top .standing { display: flex; align-items: center; gap: 0.75rem; font-size: 1.125rem; }
.top .hint { color: var(--gold); font-weight: 600; }

.tools { display: flex; align-items: center; height: 2.5rem; }
.tools button:not(:hover) { background: none; color: var(--ink); }

.levels { display: flex; gap: 0.25rem; }
.levels button {
  display: grid;
  place-content: center;
  gap: 0;
  width: 2.5rem;
  height: 2.5rem;
  border: 1px solid var(--edge);
  border-radius: 0.625rem;
  background: #1b1a3a;
  font-weight: 600;
  line-height: 1.15;
  text-align: center;
}
.levels .workshop { display: flex; align-items: center; gap: 0.375rem; width: auto; padding-inline: 0.625rem; }
.levels .stars { display: block; font-size: 0.625rem; }
.levels button:hover { background: #3d3672; }
.levels button[aria-current="true"] { border-color: var(--gold); background: #3d3672; }

/* The controls */

.ring-1 { --smoke: rgb(255 214 128); }
.ring-2 { --smoke: rgb(140 240 220); }
.ring-3 { --smoke: rgb(255 178 226); }

.swatch {
  flex: none;
  width: 0.7rem;
  height: 1.1rem;
  border: 3px solid var(--smoke);
  border-radius: 50%;
}

.desk, .report {
  display: grid;
  grid-template-columns: repeat(5, minmax(0, 1fr));
  gap: 0.625rem;
  width: min(100%, 90rem);
  margin-inline: auto;
  padding-inline: 1rem;
}
.desk { grid-area: desk; padding-bottom: 0.875rem; outline: none; }

/* A control that gets the focus is scrolled into view with its label, clear of anything sticky. */
.panel *, .vacancy {
  scroll-margin-block: calc(var(--covered-above, 0px) + 2rem) calc(var(--covered-below, 0px) + 0.5rem);
}
.top button { scroll-margin-bottom: var(--covered-below, 0px); }

.panel {
  display: grid;
  align-content: start;
  gap: 0.25rem;
  padding: 0.5rem 0.75rem;
  border-radius: 0.875rem;
  background: var(--panel);
}
.panel header { display: flex; flex-wrap: nowrap; align-items: center; justify-content: space-between; height: 1.75rem; }
.panel h3 { display: flex; align-items: center; gap: 0.5rem; font: 600 1.125rem var(--storybook); color: var(--smoke, var(--ink)); }
.panel .icon { width: 1.75rem; min-width: 0; height: 1.75rem; min-height: 0; margin: 0; padding: 0; touch-action: manipulation; }

.aim { container-type: inline-size; }
.aim h3 { flex: 1; }
.aim header { gap: 0; }
.aim header button { padding-inline: 0.375rem; }
@container (max-width: 11rem) { .aim header svg { display: none; } }

.foresight { margin-top: 0.125rem; color: var(--faint-ink); font-size: 0.8125rem; line-height: 1.25; }

.dial { display: grid; grid-template-columns: auto minmax(0, 1fr) auto; align-items: center; }
.dial p { grid-column: 1 / -1; display: flex; justify-content: space-between; color: var(--faint-ink); }
.dial b { color: var(--ink); font-variant-numeric: tabular-nums; }
.dial input { width: 100%; height: 1.75rem; min-height: 0; margin: 0; touch-action: pan-y; --primary-text: var(--smoke, #b9a8ff); }

.desk .vacancy {
  display: flex;
  align-items: center;
  justify-content: center;
  gap: 0.375rem;
  border: 1px dashed var(--edge);
  border-radius: 0.875rem;
}
.desk button.vacancy { border-color: #ffffff66; font-weight: 600; }
.desk button.vacancy:hover { background: var(--panel); }

.trigger { display: grid; grid-template: 1fr auto / 1fr 1fr; gap: 0.5rem; }
.trigger button { padding-inline: 0.5rem; }
.trigger [aria-pressed="true"] { border-color: var(--gold); color: var(--gold); }
.trigger .hiccup {
  grid-column: 1 / -1;
  display: grid;
  place-content: center;
  border-radius: 0.875rem;
  background: linear-gradient(#ffe2a0, #f7a85f);
  box-shadow: inset 0 -4px #0000002e;
  color: #3a1d33;
  font: 700 1.875rem var(--storybook);
  transition: filter 0.15s;
}
.trigger .hiccup:hover { filter: brightness(1.08); }
.trigger .hiccup[aria-disabled="true"] { background: var(--panel); color: var(--faint-ink); }

/* The editor. Its panels are a row above the volley's. */

.editing { --least-stage: 11rem; }
.course > input { min-width: 0; width: 100%; }
.course > p { color: var(--gold); font-size: 0.8125rem; }
.pieces, .piece { grid-column: span 2; outline: none; }
.pieces div { display: flex; flex-wrap: wrap; gap: 0.25rem; }
.pieces button { padding-inline: 0.5rem; }
.pieces [aria-pressed="true"] { border-color: var(--gold); color: var(--gold); }
.piece > div { display: grid; grid-template-columns: repeat(3, minmax(0, 1fr)); gap: 0.25rem 0.75rem; }

/* The results. The report keeps its height, so that the picture doesn't jump as it fills in. */

.report { grid-area: report; align-items: center; min-height: 3rem; line-height: 1.25; }
.report p { padding-inline: 0.75rem; }
.report small { display: block; color: var(--faint-ink); font-size: 0.8125rem; }
.report .goal { grid-column: 1 / -1; color: var(--faint-ink); font-size: 0.9375rem; text-align: center; }
.outcome { color: var(--smoke); }
.outcome.ring-2 { grid-column: 3; }
.outcome.ring-3 { grid-column: 4; }

.stars { color: #ffffff38; white-space: nowrap; }
.stars .earned { color: var(--gold); }

.game:has(.standing) { --heading-room: 9rem; }
.victory {
  position: absolute;
  inset: var(--heading-room, 7rem) auto auto 1.25rem;
  z-index: 2;
  display: flex;
  align-items: center;
  gap: 1rem;
  padding: 0.75rem 1.125rem;
  border: 1px solid #ffd27a88;
  border-radius: 1rem;
  background: #1d1b3df0;
  box-shadow: 0 0 2.5rem #ffd27a33;
}
.victory .stars { font-size: 2rem; line-height: 1; }
.victory h3 { font: 600 1.375rem var(--storybook); }
.victory p { color: var(--faint-ink); }

@media (prefers-reduced-motion: no-preference) {
  .victory { animation: arrive 0.45s cubic-bezier(0.2, 1.4, 0.5, 1); }
}
@keyframes arrive { from { opacity: 0; scale: 0.8; } }

/* The dialogs and messages */

.toasts { --toasts-inset: auto 1rem 4.5rem auto; }
.game dialog { background: var(--panel); color: var(--ink); overflow-wrap: anywhere; }
.parchment { width: min(34rem, 100vw - 2rem); font-size: 0.9375rem; }
.parchment[open] { display: grid; grid-template-columns: minmax(0, 1fr); gap: 0.875rem; }
.parchment > * { margin: 0; outline: none; }
.parchment p, .parchment kbd { color: inherit; }
.parchment h2 { font: 600 1.75rem var(--storybook); outline: none; }
.parchment header { display: flex; align-items: center; justify-content: space-between; }

.courses .row button { max-width: 100%; height: auto; white-space: normal; }
.courses ul { margin: 0; padding: 0; }
.courses li { display: flex; flex-wrap: wrap; align-items: center; gap: 0.25rem 0.75rem; margin: 0; padding-block: 0.5rem; border-top: 1px solid var(--edge); }
.courses li b { flex: 1 1 9rem; }
.courses li[aria-current="true"] b { color: var(--gold); }
.courses li div { display: flex; gap: 0.25rem; }

.share textarea { max-height: 6rem; font-size: 0.8125rem; word-break: break-all; }

.help b { color: var(--gold); }
.help ul { padding: 0; }
.help li { display: grid; grid-template-columns: 3.25rem 1fr; }

@media (max-width: 78rem) {
  .levels { flex-wrap: wrap; justify-content: end; width: 27.25rem; }
  .levels .workshop { height: 2rem; }
  .report { font-size: 0.75rem; }
  .report p { padding-inline: 0.25rem 0; }
  .report small { font-size: 0.75rem; }
}

@media (max-width: 78rem), (max-height: 34rem) {
  .piece > div { grid-template-columns: repeat(2, minmax(0, 1fr)); }
  .piece .dial:first-child { grid-column: 1 / -1; }
}

/* On a small screen the dials scroll, while the picture and the trigger both stay in view. */
@media (max-width: 60rem), (max-height: 34rem) {
  .game { --covered-below: 4rem; }
  .top { flex-wrap: wrap; padding: 0.75rem 0.75rem 0.5rem; }
  .top h2 { font-size: 1.5rem; }
  .top p { min-height: 2lh; font-size: 0.875rem; }
  .levels { order: 1; flex-wrap: wrap; width: 100%; gap: 0.125rem; }
  .levels button { flex: 1; width: auto; min-width: 0; }
  .levels .workshop { flex: 0 0 100%; grid-column: 1 / -1; height: 2rem; }

  .victory { inset: 0.5rem 0.75rem auto; gap: 0.625rem; padding: 0.5rem 0.75rem; }
  .victory div { flex: 1; }
  .victory .stars, .victory h3 { font-size: 1.125rem; }

  .desk, .report { grid-template-columns: repeat(2, minmax(0, 1fr)); gap: 0.5rem; padding: 0.5rem 0.5rem 0; }
  .desk { padding-bottom: 4.5rem; }
  .report { min-height: 5.25rem; }
  .report small { font-size: 0.6875rem; }
  .report .outcome { grid-column: auto; }
  .desk .vacancy { min-height: 3rem; }
  .desk div.vacancy { display: none; }

  .trigger {
    position: fixed;
    inset: auto 0 0 auto;
    z-index: 1;
    width: var(--desk-width, 100%);
    grid-template: 3rem / 2fr 1fr 1fr;
    align-items: stretch;
    padding: 0.5rem;
    background: var(--night);
  }
  .trigger button { height: auto; }
  .trigger .hiccup { grid-column: auto; font-size: 1.5rem; }

  .course, .pieces, .piece { grid-column: 1 / -1; }
  .editing .trigger { gap: 0.25rem; }
  .editing .trigger button { padding-inline: 0.25rem; }
  .editing .trigger .hiccup { font-size: 1.25rem; }
  .editing .trigger svg { display: none; }
}

/* Upright, the picture is above the dials. */
@media (max-width: 60rem) and (orientation: portrait) {
  .game { display: block; --stage-height: 68vw; --covered-above: var(--stage-height); }
  .stage { position: sticky; top: 0; z-index: 2; height: var(--stage-height); }
  .editing .trigger { grid-template-columns: 3fr repeat(4, 2fr); }
}

/* The editor's report is a long way above the puffs' dials, so it stays in view if there's room. */
@media (max-width: 60rem) and (max-aspect-ratio: 3 / 5) {
  .editing:has(.summary) { --covered-above: calc(var(--stage-height) + 5.25rem); }
  .editing .report:has(.summary) { position: sticky; top: var(--stage-height); z-index: 1; background: var(--night); }
}

/* Sideways, it's beside them, with the report under it. */
@media ((max-width: 60rem) or (max-height: 34rem)) and (orientation: landscape) {
  .game { --desk-width: max(15rem, 30vw); grid-template: "theater top" auto "theater desk" 1fr / minmax(0, 1fr) var(--desk-width); }
  .theater {
    grid-area: theater;
    position: sticky;
    top: 0;
    display: grid;
    grid-template: "stage" minmax(0, 1fr) "report" auto / minmax(0, 1fr);
    height: 100dvh;
    /* Scrolling rounds up to a whole pixel, which would push the picture off the top. */
    margin-bottom: -1px;
  }
  .report { padding-block: 0.25rem; row-gap: 0.25rem; }

  .top { grid-area: top; padding: 0.5rem 0.5rem 0; column-gap: 0; }
  .top h2 { font-size: 1.25rem; }
  .levels { display: grid; grid-template-columns: repeat(5, 1fr); }
  .desk, .piece > div { grid-template-columns: minmax(0, 1fr); align-content: start; }
  .trigger { gap: 0.25rem; }
  .trigger button { padding-inline: 0.25rem; }
  .trigger .hiccup { font-size: 1.25rem; }

  .editing { --covered-below: 6rem; }
  .editing .desk { padding-bottom: 6.5rem; }
  .editing .trigger { grid-template-rows: 2.5rem 2.25rem; }
  .editing .trigger > :last-child { grid-column: span 2; }
}
