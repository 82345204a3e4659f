@import "stet/look";

@palette { color: #8f3025; gray: warm }

:root {
  --font-sans: "Iowan Old Style", "Palatino Linotype", Palatino, Georgia, "Liberation Serif", serif;
  --font-heading: var(--font-sans);
  --font-size: 1.0625rem;
  --radius: 2px;
  --paper: #f3ead5;
  --ink: #2e261e;
  --faded-ink: #675a47;
  --rule: #b9aa8a;
}

/* The page is paper by night too, so Stet's parts are given its colors. */
main.light {
  --background: #f3ead5;
  --foreground: #2e261e;
  --card: #faf4e4;
  --popover: #faf4e4;
  --secondary: #ede3cb;
  --accent: #ede3cb;
  --muted: #ede3cb;
  --muted-foreground: #675a47;
  --border: #d3c5a5;
}

html, body { background: var(--paper); color: var(--ink) }

/* While a brush is down, the page has a fixed height, and doesn't scroll to follow what changes. */
.held { overflow: clip; overflow-anchor: none }

/* The plate is as large as it can be while it and its caption fit the window. */
.studio {
  display: grid;
  grid-template:
    "header plate" auto
    "actions plate" 1fr
    "rules report" auto
    / 11.5rem minmax(0, max(30rem, (100dvh - 8rem) * 16 / 9));
  justify-content: center;
  gap: 0 1.75rem;
  padding: 1.5rem;
  background: var(--paper);
  color: var(--ink);
}

.studio > header { grid-area: header }

h1 {
  margin: 0 0 1rem;
  padding: 0.7rem 0;
  border-block: 3px double var(--ink);
  font-size: 1.7rem;
  font-weight: 400;
  line-height: 1.1;
  letter-spacing: 0.13em;
  text-align: center;
  text-transform: uppercase;
}

h1 small {
  display: block;
  color: var(--faded-ink);
  font-size: 1.1rem;
  font-style: italic;
  letter-spacing: 0.03em;
  text-transform: none;
}

.tools { display: grid; gap: 0.25rem }
.tools button, .actions > button { justify-content: start; gap: 0.6rem; font-weight: 400 }
.tools button { border: 1px solid var(--rule); background: none; box-shadow: none }
.tools button:hover { border-color: var(--ink) }

.tools button[aria-pressed="true"] {
  border-color: var(--ink);
  background: var(--ink);
  color: var(--paper);
}

.hint {
  min-height: 3lh;
  margin: 0.7rem 0;
  color: var(--faded-ink);
  font-style: italic;
  line-height: 1.25;
  text-align: center;
}

.actions {
  grid-area: actions;
  display: grid;
  align-content: start;
  padding-top: 0.5rem;
  border-top: 1px solid var(--rule);
}

figure { grid-area: plate; margin: 0 }
.frame { container-type: inline-size; padding: 5px; border: 2px solid var(--ink) }

/* The zoom buttons go under the plate, where they can't get in the way of a stroke. */
.frame :has(> button) { inset: calc(100% + 1rem) -7px auto auto }

figcaption {
  margin: 0.8rem 7rem 0;
  font-size: 1.3rem;
  font-style: italic;
  line-height: 1.25;
  text-align: center;
  text-wrap: balance;
}

.plate {
  position: relative;
  width: 100cqw;
  aspect-ratio: 16 / 9;
  overflow: clip;
  user-select: none;
}

.plate svg, .mist { position: absolute; inset: 0; width: 100%; height: 100% }
.surface.drawing { cursor: crosshair; touch-action: none }
.surface { outline: none }
.surface:focus-visible { outline: 2px solid var(--primary); outline-offset: -2px }
.pencil, .nib { fill: none; stroke: #a8382c; stroke-width: 30; stroke-linejoin: round }
.surface:not(.drawing:focus-visible) .nib { display: none }
.highlight { fill: none; stroke: #f0a50099; stroke-width: 320; stroke-linejoin: round; pointer-events: none }

/* This gives each sheet a layer. Naming `transform` would too, but would blur it when zoomed. */
.sheet { overflow: visible; will-change: opacity }

/* The mist thins while the brush is down, so that it hides nothing that's being worked on. */
.mist { opacity: 0.96; transition: opacity 0.5s; animation: drift 13s ease-in-out infinite alternate }
.mist.thin { opacity: 0.2 }

.steam { fill: #fffdf6; stroke: #746c60; stroke-width: 8 }

.signpost { fill: none; stroke: var(--ink); stroke-width: 50; stroke-linecap: round }
.signboard rect { fill: #d9a679; stroke: var(--ink); stroke-width: 36 }
.signboard rect + rect { fill: #fbf6e9; stroke-width: 14 }

.signboard text {
  fill: var(--ink);
  font-size: 920px;
  font-variant-numeric: lining-nums;
  font-weight: 700;
  text-anchor: middle;
}

/* A board has room to be read on a phone, and on a larger plate it needs less. */
@container (min-width: 40rem) { .signboard { scale: 0.62 } }

.still .mist { animation-play-state: paused }

@keyframes drift { from { translate: -0.8% } to { translate: 0.8% } }

.report { grid-area: report }
.report :is(div, table, thead, tr, th, td) { background-color: transparent }
.report td { white-space: normal }
.report details { max-width: 26rem; margin-top: 1.5rem }
.company-rules { grid-area: rules }
.company-rules p { margin: 0 0 0.6rem; color: var(--faded-ink); font-size: 0.95rem; line-height: 1.3 }

h2 {
  margin: 1.6rem 0 0.6rem;
  padding-top: 0.7rem;
  border-top: 3px double var(--ink);
  font-size: 0.9rem;
  font-weight: 400;
  letter-spacing: 0.16em;
  text-transform: uppercase;
}

/* The data table turns its rows into cards at 48rem, and this width has to match that one.
   Each card has its figures on one line, and its notes on one or two. */
@media (max-width: 48rem) {
  .report tbody tr:has(.numeric) {
    display: flex;
    flex-flow: row wrap;
    align-items: baseline;
    gap: 0 0.6rem;
    padding-block: 0.5rem;

    td { flex: none; width: auto; margin: 0; padding: 0; font-size: 0.85rem; line-height: 1.4 }
    td:first-child { flex: auto }
    td:nth-child(3) { min-width: 4.8rem }
    td:nth-child(4) { min-width: 5.6rem }
    td:last-child { flex: 100% }
    &::before, &::after, td::before { content: none }
    .numeric::before { all: unset; content: attr(data-label) " "; color: var(--faded-ink); font-size: 0.75rem }
  }
}

@media (max-width: 52rem) and (orientation: portrait) {
  .studio { grid-template: "header" "plate" "actions" "report" "rules" / minmax(0, 1fr); padding: 0.6rem }
  h1 { margin-bottom: 0.6rem; font-size: 1.2rem }
  h1 small { display: inline; font-size: 1rem }
  .tools { grid-auto-flow: column; grid-auto-columns: auto; gap: 0.2rem }
  .tools button { flex-direction: column; gap: 0.1rem; min-width: 2.4rem; height: auto; padding: 0.4rem 0; font-size: 0.85rem }
  figcaption { margin-left: 0; font-size: 1rem; text-align: left }
  .hint { min-height: 2lh; align-content: center; margin: 0.3rem 0 }
  .actions { grid-template-columns: 1fr 1fr; margin-top: 0.75rem }
}
