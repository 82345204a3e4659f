@import "stet/look";

@palette { color: #8f3025; gray: warm }

:root {
  --font-sans: "Iowan Old Style", "Palatino Linotype", Palatino, Georgia, "Liberation Serif", serif;
  --font-heading: var(--font-sans);
  --font-size: 1.0625rem;
  --radius: 2px;
  --paper: #f3ead5;
  --ink: #2e261e;
  --faded-ink: #675a47;
  --rule: #b9aa8a;
}

html, body { background: var(--paper); color: var(--ink) }

/* The plate is as large as it can be while it and its caption fit the window. */
.studio {
  display: grid;
  grid-template:
    "header plate" auto
    "actions plate" 1fr
    / 11.5rem minmax(0, max(30rem, (100dvh - 8rem) * 16 / 9));
  justify-content: center;
  gap: 0 1.75rem;
  padding: 1.5rem;
  background: var(--paper);
  color: var(--ink);
}

.studio > header { grid-area: header }

h1 {
  margin: 0 0 1rem;
  padding: 0.7rem 0;
  border-block: 3px double var(--ink);
  font-size: 1.7rem;
  font-weight: 400;
  line-height: 1.1;
  letter-spacing: 0.13em;
  text-align: center;
  text-transform: uppercase;
}

h1 small {
  display: block;
  color: var(--faded-ink);
  font-size: 1.1rem;
  font-style: italic;
  letter-spacing: 0.03em;
  text-transform: none;
}

.tools { display: grid; gap: 0.25rem }
.tools button, .actions > button { justify-content: start; gap: 0.6rem; font-weight: 400 }
.tools button { border: 1px solid var(--rule); background: none; box-shadow: none }
.tools button:hover { border-color: var(--ink) }

.tools button[aria-pressed="true"] {
  border-color: var(--ink);
  background: var(--ink);
  color: var(--paper);
}

.hint {
  min-height: 3lh;
  margin: 0.7rem 0;
  color: var(--faded-ink);
  font-style: italic;
  line-height: 1.25;
  text-align: center;
}

.actions {
  grid-area: actions;
  display: grid;
  align-content: start;
  padding-top: 0.5rem;
  border-top: 1px solid var(--rule);
}

figure { grid-area: plate; margin: 0 }
.frame { padding: 5px; border: 2px solid var(--ink) }

.plate {
  position: relative;
  width: 100%;
  aspect-ratio: 16 / 9;
  overflow: clip;
  user-select: none;
}

.plate svg, .mist { position: absolute; inset: 0; width: 100%; height: 100% }
.surface { cursor: crosshair; touch-action: none }

.sheet { overflow: visible; will-change: transform }

/* The mist thins while the brush is down, so that it hides nothing that's being worked on. */
.mist { opacity: 0.96; transition: opacity 0.5s; animation: drift 13s ease-in-out infinite alternate }
.mist.thin { opacity: 0.2 }

.steam {
  fill: #fffdf6;
  stroke: #746c60;
  stroke-width: 8;
  transform-box: fill-box;
  transform-origin: center;
  animation: puff 2.4s ease-out infinite;
}

.still .mist, .still .steam { animation-play-state: paused }

@keyframes drift { from { translate: -0.8% } to { translate: 0.8% } }
@keyframes puff { from { scale: 0.2 } 60% { opacity: 0.9 } to { scale: 1.6; translate: 0 -520px; opacity: 0 } }

@media (max-width: 52rem) and (orientation: portrait) {
  .studio { grid-template: "header" "plate" "actions" / minmax(0, 1fr); padding: 0.6rem }
  h1 { margin-bottom: 0.6rem; font-size: 1.2rem }
  h1 small { display: inline; font-size: 1rem }
  .tools { grid-auto-flow: column; grid-auto-columns: 1fr }
  .tools button { flex-direction: column; gap: 0.1rem; height: auto; padding: 0.4rem 0; font-size: 0.9rem }
  .hint { min-height: 2lh; align-content: center; margin: 0.3rem 0 }
  .actions { grid-template-columns: 1fr 1fr; margin-top: 0.75rem }
}
