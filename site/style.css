@import "stet/look";

@palette { color: #8f7bff }

:root {
  --radius: 12px;
  --night: #17132e;
  --raised: #262048;
  --line: #40376f;
  --dim: #b3abd9;
  --beam: #6ed7ff;
  --go: #6dffb0;
  --gold: #ffc45e;
  --alarm: #ff8b94;
}

body { margin: 0; background: var(--night) }

button { background: var(--raised); border: 1px solid var(--line); touch-action: manipulation }
button:hover:enabled { filter: brightness(1.2) }

/* A player's name for a lot may have no spaces to break at, or a tower of accents. */
.briefing h2, .confirm h2, .mine { overflow: clip; overflow-wrap: anywhere }

/* Toasts lie over the title or the captain's words, and not over the controls. */
.toasts { --toasts-inset: 0.5rem auto auto 0.5rem }

main {
  display: grid;
  grid-template: "header stage" auto "briefing stage" 1fr "helm stage" auto / 21rem minmax(0, 1fr);
  min-height: 100dvh;
  background: var(--night);
}

/* The title */

main > header { grid-area: header; display: grid; gap: 1rem; padding: 1.5rem 1.25rem 0 }
h1 { margin: 0; color: var(--gold); font-size: 2.75rem; font-weight: 900; line-height: 1 }
h1 small { display: block; color: white; font-size: 0.45em; font-weight: 700; letter-spacing: 0 }

/* The briefing */

.briefing {
  grid-area: briefing;
  display: grid;
  grid-template-columns: 1fr auto;
  align-content: start;
  gap: 1rem;
  padding: 1.75rem 1.25rem 0;
}
.briefing hgroup { display: block }
.briefing h2, .briefing dd { margin: 0; font-size: 1.3rem; font-weight: 800; line-height: 1.25 }
.briefing dl { display: flex; gap: 1rem; margin: 0; text-align: center }
.briefing dl div { display: block }
.briefing dd { color: var(--beam); font-variant-numeric: tabular-nums }
.briefing :is(dt, small, hgroup p) {
  display: block;
  margin: 0 0 0.2rem;
  color: var(--dim);
  font-size: 0.7rem;
  font-weight: 700;
  letter-spacing: 0.08em;
  text-transform: uppercase;
}
.briefing blockquote {
  grid-column: 1 / -1;
  margin: 0;
  padding: 0.9rem 1rem;
  border: 0;
  border-radius: 4px 16px 16px;
  background: var(--raised);
  color: white;
  font-size: 1rem;
}
.briefing blockquote small { color: var(--go) }
.primer { grid-column: 1 / -1; margin: 0; color: var(--dim); font-size: 0.85rem; line-height: 1.6 }
:is(.primer, .help) strong { color: var(--beam) }

/* The lot */

.baking { grid-area: stage; place-self: center; color: var(--gold) }
.stage { grid-area: stage; position: relative; user-select: none }
.stage canvas {
  position: absolute;
  width: 100%;
  height: calc(100% - 3.5rem);
  cursor: grab;
  touch-action: none;
}
.stage canvas.dragging { cursor: grabbing }

.tugs {
  position: absolute;
  inset: auto 0 0;
  display: flex;
  align-items: center;
  justify-content: center;
  gap: 1rem;
  height: 3.5rem;
}
.tug {
  width: 44px;
  height: 44px;
  padding: 0;
  border: 2px solid var(--beam);
  border-radius: 50%;
  background: rgb(12 34 60 / 0.85);
  box-shadow: 0 0 14px rgb(110 215 255 / 0.45);
  color: white;
}
.tug svg { width: 22px; height: 22px; stroke-width: 3 }
.tug:hover { background: var(--beam); color: var(--night) }
.tug.hinted {
  border-color: white;
  background: var(--gold);
  color: var(--night);
  animation: beckon 1.1s infinite;
}
@keyframes beckon { from { box-shadow: 0 0 0 0 var(--gold) } to { box-shadow: 0 0 0 16px #0000 } }

/* The helm */

.helm { grid-area: helm; display: grid; gap: 0.6rem; padding: 1.25rem }
.helm p { display: grid; align-content: end; min-height: 3em; margin: 0; font-size: 1rem }
.helm .clear { color: var(--go) }
.helm .trapped { color: var(--alarm) }
.helm .result { gap: 0.4rem; text-align: center }
.land { width: 100%; height: 3.4rem; color: var(--dim); font-size: 1.2rem; font-weight: 800 }
.land.ready { border: 0; background: var(--go); box-shadow: 0 0 22px #6dffb055; color: var(--night) }
.tools { display: flex; gap: 0.5rem }
.tools button { flex: 1; min-height: 2.6rem; padding-inline: 0.5rem }

.stars { display: inline-flex; justify-content: center; gap: 0.1em; color: var(--line) }
.stars span { display: flex }
.stars svg { width: 1em; height: 1em; fill: currentcolor }
.stars .earned { color: var(--gold) }
.result .stars { font-size: 2.6rem; animation: pop 0.5s cubic-bezier(0.3, 1.8, 0.6, 1) }
@keyframes pop { from { scale: 0 } }

/* The workshop */

.settings {
  grid-area: briefing;
  display: grid;
  grid-template-columns: repeat(6, minmax(0, 1fr));
  align-content: start;
  gap: 0.75rem 0.5rem;
  padding: 1.5rem 1.25rem 0;
}
.settings h2 { grid-column: 1 / -1; margin: 0; font-size: 1.3rem; font-weight: 800 }
.settings label { grid-column: span 2; gap: 0.15rem; color: var(--dim); font-size: 0.75rem }
.settings label.half { grid-column: span 3 }
.settings :is(input, select) { width: 100%; min-width: 0; color: white; font-size: 0.85rem }
.settings label span { position: relative }
.settings label svg { position: absolute; right: 0.25rem; bottom: 0; fill: var(--gold) }
.palette { grid-column: 1 / -1; display: grid; grid-template-columns: repeat(4, 1fr); gap: 0.3rem }
.palette button { flex-direction: column; gap: 0.2rem; height: 3.4rem; padding: 0; font-size: 0.75rem }
.palette [aria-pressed=true] { border-color: var(--beam); background: var(--beam); color: var(--night) }
.palette span { display: flex }
.palette svg { width: 20px; height: 20px; color: inherit }
.palette .turned { rotate: 90deg }
.bench .tools button { flex: auto }
.bench .land:not(.ready) { border-color: var(--beam); color: white }

.board { grid-area: stage; position: relative; display: flex; overflow: clip; user-select: none }
.board canvas { position: absolute; width: 100%; height: 100% }
.squares { position: absolute; display: flex; flex-direction: column; touch-action: pinch-zoom }
.squares > div { display: flex; flex: 1 }
.squares button { all: unset; flex: 1; border-radius: 15%; cursor: pointer }
@media (hover: hover) {
  .squares button:hover { background: rgb(110 215 255 / 0.2) }
}
.squares button:focus-visible { outline: 3px solid var(--beam) }

/* This lies on the road, since a short window has no room for it beside the buttons. */
.test-landing {
  position: sticky;
  bottom: 0;
  align-self: end;
  margin: 0;
  padding: 0.15em 0.9em;
  border-top-right-radius: var(--radius);
  background: var(--raised);
  font-size: clamp(0.8rem, 2.2dvh, 1rem);
  font-weight: 700;
  pointer-events: none;
}
.test-landing.kept { color: var(--go) }

/* The dialogs */

dialog { width: min(46rem, 100vw - 1.5rem); max-width: none; background: var(--night) }
dialog header { display: flex; align-items: center; gap: 1rem }
dialog header h2 { flex: 1; margin: 0 }
dialog h3 { display: flex; align-items: center; gap: 0.6rem; margin: 0.4rem 0; font-size: 1rem }
dialog h3 svg { fill: var(--gold) }
.total { margin: 0; color: var(--gold) }
.lots { display: grid; grid-template-columns: repeat(auto-fit, minmax(6rem, 1fr)); gap: 0.5rem }
.lot { flex-direction: column; gap: 0.25rem; height: auto; padding: 0.6rem 0.3rem; white-space: normal }
.lot strong { color: var(--beam); font-size: 1.2rem }
.lot > span { font-size: 0.8rem }
.lot .stars { margin-top: auto; font-size: 1rem }
.my-lots { display: grid; gap: 1rem; margin: 0; padding: 0 }
.my-lots li { display: flex; flex-wrap: wrap; justify-content: end; gap: 0.3rem; margin: 0 }
.my-lots button { height: auto; min-height: 2.6rem }
.my-lots label { flex-basis: 100% }
.mine { flex: 1 1 16rem; white-space: normal }
.mine bdi { margin-right: auto; text-align: left }
:is(.lot, .mine).current { border-color: var(--beam) }
.tugs-in { color: var(--go); font-size: 0.8rem; font-weight: 700; white-space: nowrap }
.daily {
  width: 100%;
  min-height: 3rem;
  border-color: var(--gold);
  color: var(--gold);
  font-size: 1rem;
  white-space: normal;
}
.build { width: 100%; min-height: 3rem; margin-top: 0.5rem; border-color: var(--beam); font-size: 1rem }
#daily-mark { display: contents }
.daily-best { margin: 0.4rem 0 0; color: var(--gold); text-align: center }
.help p { margin-block: 0.7rem; font-size: 0.95rem }
.help dl { display: block; columns: 9rem 3; column-gap: 2.5rem }

/* The shapes of window. A window has just one of these four, and the rules above are for the first.

     Roomy      wider than it's tall, and over 37rem high    the panel is beside the lot
     Upright    no wider than it's tall                      the parts are stacked
     Sideways   wide, up to 37rem high, and 35rem or wider   the panel is beside the lot
     Cramped    wide, and under 35rem across                 the parts are stacked, and scroll

   Each block below lies inside the one that has what it shares with other shapes. */

/* Only the taller of the roomy windows have room for the primer. */
@media (height <= 40rem) {
  .primer { display: none }
}

/* Upright, sideways and cramped windows need everything smaller. */
@media (aspect-ratio <= 1) or (height <= 37rem) {
  main > header { grid-template-columns: 1fr auto; align-items: center; padding: 0.7rem 0.9rem 0 }
  nav.tools svg { display: none }
  h1 { font-size: 1.5rem }
  .briefing { gap: 0.4rem; padding: 0.6rem 0.9rem }
  .briefing h2, .briefing dd { font-size: 1.1rem }
  .briefing blockquote { padding: 0.45rem 0.7rem; font-size: 0.85rem }
  .briefing blockquote small, .primer { display: none }
  .helm { gap: 0.4rem; padding: 0.3rem 0.9rem 0.7rem }
  .helm p { align-content: center; font-size: 0.9rem; text-align: center }
  .helm .result { gap: 0 }
  .result .stars { font-size: 1.3rem }
  .land { height: 2.8rem }
  .toasts { --toasts-inset: 6.5rem auto auto 0.5rem }
  .settings { gap: 0.3rem; padding: 0.6rem 0.9rem 0.4rem }
  .settings h2 { display: none }
  .settings :is(input, select) { font-size: 1rem }
  .settings label svg { max-height: 20px }
  .palette button { flex-direction: row; height: 2.3rem }
  .palette svg { width: 14px; height: 14px }

  /* Upright. The arrows fill their row. */
  @media (aspect-ratio <= 1) {
    main { grid-template: "header" auto "briefing" auto "stage" minmax(20rem, 1fr) "helm" auto / 100% }
    .tugs { inset-inline: 0.9rem; align-items: end; gap: 0.5rem }
    .tug { flex: 1; border-radius: var(--radius); box-shadow: none }
  }

  /* Sideways and cramped windows have no height to spare, so the arrows stand beside the lot. */
  @media (aspect-ratio > 1) {
    .stage canvas { width: calc(100% - 3.5rem); height: 100% }
    .tugs { inset: 0 0 0 auto; flex-direction: column; width: 3.5rem; height: auto }
    .palette button { height: 2rem }
    .palette :is(span, svg) { display: none }
    .bench .tools button { height: 2.2rem; min-height: 0; font-size: 0.8rem }

    /* Sideways. This width leaves 200 pixels for the canvas beside the panel, which gives up the
       width of a scroll bar, since a media query doesn't count that. */
    @media (width >= 35rem) {
      main { grid-template-columns: minmax(0, 19rem) minmax(16rem, 1fr) }
      .board { position: sticky; top: 0; height: 100dvh }
    }

    /* Cramped. A finger on the lot doesn't scroll the page, so the lot never fills the window, and
       where it can, it leaves room for the status and Land. */
    @media (width < 35rem) {
      main { grid-template: "header" "briefing" "stage" 1fr "helm" / 100% }
      .stage, .board { min-height: clamp(13rem, 100svh - 7rem, 20rem) }
      .tugs { gap: 0.5rem }
      .test-landing { position: relative }
    }
  }
}

@media (prefers-reduced-motion: reduce) {
  .tug, .tug.hinted, .result .stars { animation: none; transition: none }
}
