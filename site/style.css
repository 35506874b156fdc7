@import "stet/look";

@palette { color: #2f9e8f }

:root {
  --gold: #ffd35c;
  --coral: #ff8f7d;
  --mint: #8df0b8;
  --ink: #0a1f24;
  --pale: #b7cfcc;
  --radius: 12px;
  --serif: "Iowan Old Style", "Palatino Linotype", Palatino, Georgia, serif;
}

h2, h3 { font-family: var(--serif) }

.game {
  display: grid;
  grid-template: minmax(15rem, 1fr) auto / minmax(0, 1fr);
  height: 100dvh;
  background: var(--ink);
  color: white;
  font-variant-numeric: tabular-nums;
  outline: none;
}

.glass {
  border-radius: 14px;
  background: rgb(10 31 36 / 0.8);
  box-shadow: 0 4px 18px rgb(0 0 0 / 0.2);
}

button:not(.gold, .link, .glass) { border-color: rgb(255 255 255 / 0.12); background: #1c4149; color: white }
button:not(.gold, .link, .glass):hover { background: #25525b }

.gold { border: 0; background: var(--gold); color: var(--ink); font-weight: 700 }
.gold:hover { background: #ffdf85 }

.stars { font-size: 1.15rem; line-height: 1; white-space: nowrap }
.stars i { color: rgb(255 255 255 / 0.2); font-style: normal }
.stars .lit { color: var(--gold) }

/* The pond, and what lies over it. */

.stage { position: relative; overflow: hidden; user-select: none; -webkit-user-select: none }

#pond {
  position: absolute;
  inset: 0;
  width: 100%;
  height: 100%;
  touch-action: none;
  cursor: crosshair;
}

#pond.grab { cursor: grab }

.hud {
  position: absolute;
  inset: 0 0 auto;
  display: flex;
  align-items: start;
  justify-content: space-between;
  gap: 1rem;
  padding: 0.9rem 1.1rem;
  pointer-events: none;
}

.hud button { pointer-events: auto }

.hole { display: grid; grid-template-columns: 1fr auto; align-items: center; column-gap: 0.7rem; max-width: 28rem; padding: 0.7rem 1rem 0.8rem }
.hole hgroup { margin: 0 }
.hole h1 { margin: 0; color: var(--gold); font: 700 0.7rem var(--font-sans); letter-spacing: 0.14em; text-transform: uppercase }
.hole h2 { margin: 0.1rem 0 0.2rem; font-size: 1.55rem; line-height: 1.2 }
.hole p { grid-column: 1 / -1; margin: 0; color: #dcebe8; font-size: 0.875rem; line-height: 1.35 }

.hole b { color: var(--gold) }

.standing { display: flex; gap: 0.7rem; margin: 0; text-align: center }
.standing div { display: block }
.standing dt { color: var(--pale); font-size: 0.7rem; line-height: 1.2 }
.standing dd { margin: 0; font-size: 1.3rem; font-weight: 700; line-height: 1.2 }

.corner { display: flex; gap: 0.5rem }

.menu { display: flex; gap: 0.5rem }
.menu button { height: 2.6rem; border: 0; color: white }
.menu .icon { width: 2.6rem }
.menu button:hover { background: var(--ink) }

.skips { display: flex; align-items: center; gap: 0.7rem; height: 2.6rem; padding: 0 0.9rem; font-weight: 600; white-space: nowrap }
.pips { display: flex; gap: 0.28rem }
.pips i { width: 0.8rem; height: 0.8rem; border: 2px solid var(--gold); border-radius: 50% }
.pips .lit { background: var(--gold); animation: pop 0.3s }
.pips .spare { border-color: var(--mint); background: var(--mint) }

.call span { display: inline-block; margin-top: 0.5rem; transform-origin: left; padding: 0.35rem 1.3rem; font: 700 1.4rem var(--serif); white-space: nowrap }
.call .ready { color: var(--gold) }
.call .now { background: var(--gold); color: var(--ink); scale: 1.3 }

.shelf {
  position: absolute;
  inset: auto 1.1rem 0.7rem;
  display: flex;
  align-items: end;
  justify-content: end;
  gap: 0.6rem;
  pointer-events: none;
}

.report { max-width: 32rem; pointer-events: auto }

.gauge { flex: none; min-width: 13rem; overflow: hidden }
.gauge canvas { display: block; width: 0; min-width: 100%; height: 3.8rem }
.gauge dl { display: grid; grid-template-columns: repeat(3, 1fr); gap: 0.3rem; margin: 0; padding: 0.3rem 0.4rem 0.4rem; text-align: center }
.gauge dl div { display: block }
.gauge dt { color: var(--pale); font-size: 0.7rem; line-height: 1.2 }
.gauge dd { margin: 0; font-size: 0.9rem; font-weight: 700; line-height: 1.2 }
.gauge .bad dd { color: var(--coral) }

.result, .waiting { display: flex; align-items: center; justify-content: space-between; gap: 1rem; padding: 0.75rem 1rem; animation: rise 0.25s }
.result h3 { margin: 0; color: var(--coral); font-size: 1.2rem }
.result.made h3 { color: var(--gold) }
.waiting h3 { margin: 0; color: var(--mint); font-size: 1.2rem }
.result p, .waiting p { margin: 0.1rem 0 0; color: #dcebe8; font-size: 0.875rem; line-height: 1.35 }

.result.brief { padding: 0; background: none; box-shadow: none }
.result.brief > :first-child { display: none }
.result .stars { font-size: 1.6rem }
.result .last-shot .stars { margin-right: 0.3rem; font-size: 1.1em }
.choices { display: grid; flex: none; gap: 0.4rem }
.unfold { display: none; flex: none; width: 1.9rem; min-width: 0; padding: 0 }

/* A finishing shot has three buttons, which would cover too much of the pond in a column. */
.made:not(.scored) .gold { grid-column: span 2 }

@media (max-width: 40rem), (height < 33.75rem) {
  .made:not(.scored) { flex-direction: column; align-items: stretch; gap: 0.2rem }
  .made:not(.scored, .brief) > :first-child { display: grid; grid-template-columns: auto 1fr; align-items: center; column-gap: 0.3rem }
  .made:not(.scored) h3 { grid-area: 1 / 1 / 2 / 3 }
  .made:not(.scored) .choices { display: flex; flex-wrap: wrap }
  .made:not(.scored) .choices button { flex: auto; padding-inline: 0.35rem; font-size: 0.75rem }
  .made:not(.scored) .choices svg { display: none }
}

@keyframes pop { from { scale: 1.9 } }
@keyframes rise { from { opacity: 0; translate: 0 0.6rem } }

/* The controls. */

.controls { display: flex; align-items: center; gap: 1.75rem; padding: 0.85rem 1.25rem }

.sliders { display: grid; flex: 1; grid-template-columns: repeat(4, minmax(0, 1fr)); gap: 0.4rem 1.5rem }
.slider { gap: 0.25rem }
.slider span { display: flex; justify-content: space-between; color: var(--pale); font-size: 0.85rem; white-space: nowrap }
.slider b { color: white }
.slider input { width: 100%; accent-color: var(--gold) }

.actions { display: flex; gap: 0.6rem }
.actions button { flex-direction: column; gap: 0.1rem; height: 3.6rem; user-select: none; -webkit-user-select: none }

.actions small { color: var(--gold); font-size: 0.72rem; line-height: 1 }
.actions [aria-pressed="true"] { outline: 2px solid var(--gold); outline-offset: -2px }

.swing {
  width: 9.5rem;
  font-size: 1.15rem;
  line-height: 1.1;
  touch-action: none;
}

.swing small { color: inherit; font-weight: 500; line-height: inherit }
.swing.held { background: #fff0c2 }

/* The panels. */

dialog { --background: #0e282e; --card: #0e282e; --popover: #0e282e; background: #0e282e; color: white }
dialog header { display: flex; flex-wrap: nowrap; align-items: start; justify-content: space-between; gap: 1rem }
dialog h2 { margin: 0; font-size: 1.5rem }
[role="alertdialog"] p { margin: 0 }

.replay { width: 54rem; max-width: calc(100vw - 1rem); gap: 0.7rem }
.film { display: grid; flex: none; overflow: hidden; border-radius: 10px }
.film canvas { width: 100%; min-width: 0 }
#strip { height: 4.5rem }
#closeup { height: clamp(8.5rem, 24vw, 13.5rem) }
.transport { display: flex; align-items: center; gap: 0.8rem; white-space: nowrap }
.transport input { flex: 1; min-width: 0 }

.contacts { max-height: max(7rem, 100dvh - 32rem) }
.contacts :is(tr, td, th, button) { height: 1.8rem; min-height: 0; padding-block: 0 }

.help { width: 46rem }
.help .columns { --gap: 2rem }
.help ul { display: grid; align-content: start; gap: 0.8rem; margin: 0; padding: 0; list-style: none }
.help h3 { margin: 0.5rem 0; font-size: 1.2rem }
.help b { color: var(--gold) }

.notes { width: 34rem }
.notes :is(h3, p) { margin: 0 }
.notes > :not(header) { margin-top: 0.5rem }
.notes :is(h3, b) { color: var(--gold) }

.scorecard { width: 42rem; max-width: calc(100vw - 1rem) }
.rounds { display: flex; flex-wrap: wrap; align-items: center; justify-content: space-between; gap: 0.6rem 1.5rem }
.totals { display: flex; gap: 1.4rem; margin: 0 }
.totals div { display: block }
.totals dt { color: var(--pale); font-size: 0.8rem }
.totals dd { margin: 0; font-size: 1.15rem; font-weight: 700; white-space: nowrap }
.mark { display: inline-grid; place-items: center; width: 1.8em; height: 1.8em; margin-inline-end: -0.3em; font-weight: 700; line-height: 1 }
.mark.under { border: 2px solid; border-radius: 50%; color: var(--mint) }
.mark.over { border: 2px solid; color: var(--coral) }
.legend { margin: 0; color: var(--pale); font-size: 0.8rem }
.scorecard [aria-current="true"] { color: var(--gold); font-weight: 700 }

/* A round has a fourth button to fit in. */
@media (max-width: 62rem) {
  .controls:has(#pick-up) { column-gap: 0.8rem }
  .controls:has(#pick-up) .sliders { column-gap: 1rem }
  .actions:has(#pick-up) { gap: 0.3rem }
  .actions:has(#pick-up) button { padding-inline: 0.3rem }
  .actions:has(#pick-up) .swing { width: 6.2rem; min-width: 0 }
  .actions:has(#pick-up) button:not(.swing) { min-width: 4rem; font-size: 0.8rem }
}

/* Three buttons need the same squeeze beside narrow sliders, and on the narrowest phones. */
@media (40rem < width <= 45rem), (max-width: 45rem) and (height < 33.75rem), (width < 22.5rem) {
  .controls { column-gap: 0.8rem }
  .controls .sliders { column-gap: 1rem }
  .actions { gap: 0.3rem }
  .actions button { padding-inline: 0.3rem }
  .actions .swing { width: 6.2rem; min-width: 0 }
  .actions button:not(.swing) { min-width: 4rem; font-size: 0.8rem }
}

@media (max-width: 45rem) and (height < 33.75rem) {
  .pips { display: none }
}

@media (max-width: 40rem), (height < 33.75rem) {
  .hole { column-gap: 0.4rem }
  .hole button { height: 1.9rem; min-height: 0; padding-inline: 0.6rem; font-size: 0.8rem }
  .standing { gap: 0.5rem }
  .standing dt { font-size: 0.65rem; line-height: 1.1 }
  .standing dd { font-size: 1.05rem; line-height: 1.1 }
}

/* A narrow screen stacks the controls, and shrinks what covers the pond. */

@media (max-width: 62rem) {
  .sliders { grid-template-columns: repeat(2, minmax(0, 1fr)); row-gap: 0 }
  .corner { flex-direction: column-reverse; align-items: end }
}

@media (max-width: 62rem), (height < 44rem) {
  .result, .waiting { padding: 0.5rem 0.75rem }
  .result .stars { font-size: 1.2rem }
  .report button { height: 1.9rem; min-height: 0; padding-inline: 0.6rem; font-size: 0.8rem }
  .choices { gap: 0.25rem }
}

@media (max-width: 40rem) {
  .hud { flex-direction: column-reverse; align-items: stretch; gap: 0.4rem; padding: 0.5rem }
  .corner { flex-direction: row; justify-content: space-between; font-size: 0.85rem }
  .pips { display: none }
  .hole { max-width: none; padding: 0.45rem 0.75rem 0.55rem }
  .hole h1 { font-size: 0.6rem }
  .hole h2 { margin: 0; font-size: 1.15rem }
  .hole p { font-size: 0.8rem }

  .shelf { inset: auto 0.5rem 0.4rem }
  .shelf:has(.result:not(.brief)) .gauge, .gauge canvas { display: none }
  .gauge { min-width: 10.5rem }
  .report { flex: 1 }
  .result h3 { font-size: 1.05rem }
  .result p { font-size: 0.8rem }
  .waiting { flex-wrap: wrap; gap: 0.3rem; padding: 0.4rem 0.5rem }
  .waiting h3 { font-size: 0.85rem }
  .waiting p { font-size: 0.72rem }
  .waiting button { flex: 1 }

  .controls { flex-direction: column; align-items: stretch; gap: 0.4rem; padding: 0.6rem 0.8rem 0.8rem }
  .sliders { column-gap: 1.1rem }
  .swing { flex: 1; width: auto }

  .replay, .scorecard { padding-inline: 0.9rem }
  dialog :is(td, th) { padding-inline: 0.25rem; font-size: 0.75rem }
  .replay .contacts :is(td, th), .scorecard table :is(td, th) { padding-inline: 0.25rem; white-space: normal }
  .scorecard .link { white-space: normal }
  .scorecard .stars { font-size: 0.8rem }
}

@media (max-width: 23rem) {
  .corner, .menu { gap: 0.2rem }
  .skips { padding-inline: 0.4rem }
  .menu .icon { width: 2.2rem }
  .actions .swing small { white-space: normal }
  .waiting { padding-inline: 0.3rem }
  .waiting h3 { font-size: 0.78rem }
  .mark { margin: 0 }
  .scorecard table :is(td, th) { padding-inline: 0.1rem }
}

/* The lesson takes a third line here, which mustn't reach the flag. */

@media (width < 22.5rem) {
  .hole h2 { font-size: 0.95rem }
  .menu button, .skips { height: 2.2rem; min-height: 0 }
}

/* A low window gives the pond more of its height, and keeps the skip count above the flag. */

@media (height < 40rem) {
  .controls { padding-block: 0.3rem }
  .slider { gap: 0 }
  .menu button, .skips { height: 2rem; min-height: 0 }
  .pips:has(:nth-child(4)) { zoom: 0.6 }
  .hole h2 { margin: 0; font-size: 1.15rem }
  .result h3 { font-size: 1.05rem }
  .result p { font-size: 0.8rem }
}

/* A phone on its side has little height to spare. */

@media (max-height: 30rem), (min-width: 34rem) and (height < 33.75rem) {
  .game { grid-template-rows: minmax(10rem, 1fr) auto }
  .hud { padding: 0.4rem }
  .hole { max-width: 20rem; padding: 0.3rem 0.7rem }
  .hole h1, .gauge canvas { display: none }
  .hole h2 { font-size: 1rem }
  .hole p { font-size: 0.72rem }
  .corner { flex-direction: row }

  /* The report keeps to the right, since the ring and the pebble's target start on the left. */
  .shelf { inset: auto 0.4rem 0.4rem; flex-direction: column; gap: 0.3rem }
  .report { max-width: 38vw }
  .report:has(.scored) { max-width: 52vw }
  .result, .waiting { gap: 0.5rem; padding: 0.35rem 0.6rem }
  .result h3, .result .stars { font-size: 0.95rem }
  .waiting h3 { font-size: 0.85rem }
  .result p, .waiting p { font-size: 0.72rem }

  .controls { gap: 1rem; padding-inline: 0.8rem }
}

/* Stacking would leave the smallest of those too little pond for both a report and the flag. */

@media (min-width: 34rem) and (height < 33.75rem) {
  .hud { flex-direction: row; align-items: start }
  .controls { flex-direction: row; align-items: center }
  .swing { flex: none }
}

/* Where room is shorter still, a sentence folds away behind a button that opens the notes. */

@media (height < 22.5rem), (max-width: 44rem) and (height < 40rem) {
  .shelf .report .result { flex-flow: row wrap; align-items: center; gap: 0.25rem }
  .shelf .report .result:not(.brief) { padding: 0.2rem 0.4rem }
  .shelf .report .result:not(.brief) > :first-child { display: flex; flex: 1 1 6rem; align-items: center; gap: 0.3rem }
  .shelf .report .made:not(.brief, .scored) > :first-child { flex-basis: 9.5rem }
  .result p, .waiting svg, .shelf:has(.result:not(.brief)) .gauge { display: none }
  .result h3 { font-size: 0.95rem; line-height: 1 }
  .result:not(.brief) .unfold { display: inline-flex; height: 1.6rem }
  .choices { display: flex; flex: auto }
  .choices button { flex: auto }
  .waiting { flex-wrap: nowrap; gap: 0.3rem; padding: 0.3rem 0.5rem }
  .waiting h3 { font-size: 0.78rem }
  .waiting button { flex: none }
  .gauge { min-width: 8.5rem }
}

/* On the narrowest phone on its side, the lesson folds away too. */

@media (34rem <= width < 40rem) and (height < 33.75rem) {
  .hole { grid-template-areas: "name unfold" "round round"; justify-items: start }
  .hole p { display: none }
  .hole .unfold { display: inline-flex; grid-area: unfold }
  .hole :is(.gold, .standing) { grid-area: round }
  .controls { padding-inline: 0.5rem }
  .sliders { grid-template-columns: 5fr 6fr }
  .slider span { font-size: 0.7rem }
}

@media (prefers-reduced-motion: reduce) {
  .pips .lit, .result, .waiting { animation: none }
}
