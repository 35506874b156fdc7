@import "stet/look";

/* This is only for `@custom-variant` and `@variant`, which give a window's size a name. The page
   takes none of Tailwind's classes, base styles or values. */
@import "tailwindcss/theme";
@theme { --*: initial; }

@palette { color: #2f9e8f }

/* THE WINDOWS

   Every size is set here, and nowhere else. Each rule below lists its own changes, in this order,
   and the last that matches wins. A rem is 16 pixels. README.md says which windows have to work,
   and covering.tests tries them. Its `edge_windows` follows these sizes.

   Camera.framing, in src/draw/camera.stet, keeps the course out from under what's laid out here,
   by three figures in pixels. Change each along with its rule.
   - `narrow_width`, 640, is the width of `narrow`.
   - `stacked_hud_height`, 185, is the room that it leaves for the .hud when that's `stacked`.
   - `menu_bottom`, 42, is just below the .menu's buttons when the window is `low`. */

/* Up to 992 pixels wide, four sliders don't fit in a row beside the buttons. */
@custom-variant medium (@media (width <= 62rem));

/* There, or under 704 high, a report at its full size would hide too much of the pond. */
@custom-variant snug { @media (width <= 62rem), (height < 44rem) { @slot; } }

/* A phone either way up, which is `narrow` or under 540 high. That's just less than the shortest
   upright phone that has to work, at 550. */
@custom-variant phone { @media (width <= 40rem), (height < 33.75rem) { @slot; } }

/* Up to 640 wide, the title and the menu no longer fit side by side at their full sizes. */
@custom-variant narrow (@media (width <= 40rem));

/* These take in the common 360-pixel phone, and then those that are narrower still. */
@custom-variant narrower (@media (width <= 23rem));
@custom-variant narrowest (@media (width < 22.5rem));

/* Under 640 high, the pond needs more of the height, and the flag comes close to the menu. */
@custom-variant low (@media (height < 40rem));

/* The buttons are squeezed where they would crowd the sliders, or not fit a row of their own. A
   round's four are when the window is `medium`. Three are up to 720 wide, unless they're `stacked`
   with 360 or more. This one is for .controls. */
@custom-variant squeezed {
  @media (width <= 62rem) { &:has(#pick-up) { @slot; } }
  @media (40rem < width <= 45rem), (width <= 45rem) and (height < 33.75rem), (width < 22.5rem) { @slot; }
}

/* A narrow window puts the title under the menu, and the buttons under the sliders. On a phone on
   its side that would leave too little pond. Those start at 568 wide, and 544 is just less. */
@custom-variant stacked {
  @media (width < 34rem), (width <= 40rem) and (height >= 33.75rem) { @slot; }
}

/* A phone on its side, or any window that's no more than 480 high. */
@custom-variant sideways {
  @media (width >= 34rem) and (height < 33.75rem), (height <= 30rem) { @slot; }
}

/* Up to 720 wide, such a phone's top row has no room for the skips' pips. */
@custom-variant crowded (@media (width <= 45rem) and (height < 33.75rem));

/* Under 360 high, or `low` and up to 704 wide, a whole report would reach the flag or a marker. Its
   sentence folds away, behind a button that opens the notes. */
@custom-variant folded {
  @media (height < 22.5rem), (width <= 44rem) and (height < 40rem) { @slot; }
}

/* On the narrowest phones on their sides, the lesson folds away too, and the sliders are short. */
@custom-variant cramped (@media (34rem <= width < 40rem) and (height < 33.75rem));

/* THE WHOLE PAGE */

:root {
  --gold: #ffd35c;
  --coral: #ff8f7d;
  --mint: #8df0b8;
  --ink: #0a1f24;
  --pale: #b7cfcc;
  --radius: 12px;
  --serif: "Iowan Old Style", "Palatino Linotype", Palatino, Georgia, serif;
}

h2, h3 { font-family: var(--serif) }

.game {
  display: grid;
  grid-template: minmax(15rem, 1fr) auto / minmax(0, 1fr);
  height: 100dvh;
  background: var(--ink);
  color: white;
  font-variant-numeric: tabular-nums;
  outline: none;
  @variant sideways { grid-template-rows: minmax(10rem, 1fr) auto }
}

.glass {
  border-radius: 14px;
  background: rgb(10 31 36 / 0.8);
  box-shadow: 0 4px 18px rgb(0 0 0 / 0.2);
}

button:not(.gold, .link, .glass) { border-color: rgb(255 255 255 / 0.12); background: #1c4149; color: white }
button:not(.gold, .link, .glass):hover { background: #25525b }

.gold { border: 0; background: var(--gold); color: var(--ink); font-weight: 700 }
.gold:hover { background: #ffdf85 }

.stars { font-size: 1.15rem; line-height: 1; white-space: nowrap }
.stars i { color: rgb(255 255 255 / 0.2); font-style: normal }
.stars .lit { color: var(--gold) }

/* The ⓘ button, which shows only in place of a sentence that's folded away. */
.unfold { display: none; flex: none; width: 1.9rem; min-width: 0; padding: 0 }

/* THE POND */

.stage { position: relative; overflow: hidden; user-select: none; -webkit-user-select: none }

#pond {
  position: absolute;
  inset: 0;
  width: 100%;
  height: 100%;
  touch-action: none;
  cursor: crosshair;
}

#pond.grab { cursor: grab }

/* ALONG THE POND'S TOP: the hole's title, the caddie's call, the skips and the menu */

.hud {
  position: absolute;
  inset: 0 0 auto;
  display: flex;
  align-items: start;
  justify-content: space-between;
  gap: 1rem;
  padding: 0.9rem 1.1rem;
  pointer-events: none;
  @variant narrow { gap: 0.4rem; padding: 0.5rem }
  @variant stacked { flex-direction: column-reverse; align-items: stretch }
  @variant sideways { padding: 0.4rem }
}

.hud button { pointer-events: auto }

.hole {
  display: grid;
  grid-template-columns: 1fr auto;
  align-items: center;
  column-gap: 0.7rem;
  max-width: 28rem;
  padding: 0.7rem 1rem 0.8rem;
  @variant phone {
    column-gap: 0.4rem;
    button { height: 1.9rem; min-height: 0; padding-inline: 0.6rem; font-size: 0.8rem }
  }
  @variant narrow { max-width: none; padding: 0.45rem 0.75rem 0.55rem }
  @variant sideways { max-width: 20rem; padding: 0.3rem 0.7rem }
  @variant cramped {
    grid-template-areas: "name unfold" "round round";
    justify-items: start;
    .unfold { display: inline-flex; grid-area: unfold }
    .gold, .standing { grid-area: round }
  }
}

.hole hgroup { margin: 0 }
.hole b { color: var(--gold) }

.hole h1 {
  margin: 0; color: var(--gold); font: 700 0.7rem var(--font-sans); letter-spacing: 0.14em; text-transform: uppercase;
  @variant narrow { font-size: 0.6rem }
  @variant sideways { display: none }
}

/* In the narrowest window the lesson takes a third line, which mustn't reach the flag. */
.hole h2 {
  margin: 0.1rem 0 0.2rem; font-size: 1.55rem; line-height: 1.2;
  @variant narrow { margin: 0; font-size: 1.15rem }
  @variant narrowest { font-size: 0.95rem }
  @variant low { margin: 0; font-size: 1.15rem }
  @variant sideways { font-size: 1rem }
}

.hole p {
  grid-column: 1 / -1; margin: 0; color: #dcebe8; font-size: 0.875rem; line-height: 1.35;
  @variant narrow { font-size: 0.8rem }
  @variant sideways { font-size: 0.72rem }
  @variant cramped { display: none }
}

.standing {
  display: flex; gap: 0.7rem; margin: 0; text-align: center;
  div { display: block }
  dt { color: var(--pale); font-size: 0.7rem; line-height: 1.2 }
  dd { margin: 0; font-size: 1.3rem; font-weight: 700; line-height: 1.2 }
  @variant phone {
    gap: 0.5rem;
    dt { font-size: 0.65rem; line-height: 1.1 }
    dd { font-size: 1.05rem; line-height: 1.1 }
  }
}

.call span { display: inline-block; margin-top: 0.5rem; transform-origin: left; padding: 0.35rem 1.3rem; font: 700 1.4rem var(--serif); white-space: nowrap }
.call .ready { color: var(--gold) }
.call .now { background: var(--gold); color: var(--ink); scale: 1.3 }

.corner {
  display: flex; gap: 0.5rem;
  @variant medium { flex-direction: column-reverse; align-items: end }
  @variant narrow { flex-direction: row; justify-content: space-between; font-size: 0.85rem }
  @variant narrower { gap: 0.2rem }
  @variant sideways { flex-direction: row }
}

.menu button, .skips {
  height: 2.6rem;
  @variant narrowest { height: 2.2rem; min-height: 0 }
  @variant low { height: 2rem; min-height: 0 }
}

.menu {
  display: flex; gap: 0.5rem;
  button { border: 0; color: white }
  button:hover { background: var(--ink) }
  .icon { width: 2.6rem }
  @variant narrower { gap: 0.2rem; .icon { width: 2.2rem } }
}

.skips {
  display: flex; align-items: center; gap: 0.7rem; padding: 0 0.9rem; font-weight: 600; white-space: nowrap;
  @variant narrower { padding-inline: 0.4rem }
}

.pips {
  display: flex; gap: 0.28rem;
  i { width: 0.8rem; height: 0.8rem; border: 2px solid var(--gold); border-radius: 50% }
  .lit { background: var(--gold); animation: pop 0.3s }
  .spare { border-color: var(--mint); background: var(--mint) }
  @variant narrow { display: none }
  @variant low { &:has(:nth-child(4)) { zoom: 0.6 } }
  @variant crowded { display: none }
}

/* ALONG THE POND'S BOTTOM: the gauge, and a report or the notice that the water waits */

.shelf {
  position: absolute;
  inset: auto 1.1rem 0.7rem;
  display: flex;
  align-items: end;
  justify-content: end;
  gap: 0.6rem;
  pointer-events: none;
  @variant narrow { inset: auto 0.5rem 0.4rem }
  @variant sideways { inset: auto 0.4rem 0.4rem; flex-direction: column; gap: 0.3rem }
}

.gauge {
  flex: none; min-width: 13rem; overflow: hidden;
  dl { display: grid; grid-template-columns: repeat(3, 1fr); gap: 0.3rem; margin: 0; padding: 0.3rem 0.4rem 0.4rem; text-align: center }
  dl div { display: block }
  dt { color: var(--pale); font-size: 0.7rem; line-height: 1.2 }
  dd { margin: 0; font-size: 0.9rem; font-weight: 700; line-height: 1.2 }
  .bad dd { color: var(--coral) }
  @variant narrow { min-width: 10.5rem }
  @variant folded { min-width: 8.5rem }
}

.gauge canvas {
  display: block; width: 0; min-width: 100%; height: 3.8rem;
  @variant narrow { display: none }
  @variant sideways { display: none }
}

/* Where there's no room for both, a report takes the gauge's place until it has shrunk. */
.shelf:has(.result:not(.brief)) .gauge {
  @variant narrow { display: none }
  @variant folded { display: none }
}

/* On a phone on its side, this keeps to the right, since the two markers start on the left. */
.report {
  max-width: 32rem; pointer-events: auto;
  @variant snug { button { height: 1.9rem; min-height: 0; padding-inline: 0.6rem; font-size: 0.8rem } }
  @variant narrow { flex: 1 }
  @variant sideways { max-width: 38vw; &:has(.scored) { max-width: 52vw } }
}

.result, .waiting {
  display: flex; align-items: center; justify-content: space-between; animation: rise 0.25s;
  h3 { margin: 0 }
  p { margin: 0.1rem 0 0; color: #dcebe8; line-height: 1.35 }
}

/* A report of a shot or a score. The last line here that matches gives all five of its sizes. */
.result {
                      --padding: 0.75rem 1rem;   --space: 1rem;   --heading: 1.2rem;  --sentence: 0.875rem; --stars: 1.6rem;
  @variant snug     { --padding: 0.5rem 0.75rem; --space: 1rem;   --heading: 1.2rem;  --sentence: 0.875rem; --stars: 1.2rem }
  @variant narrow   { --padding: 0.5rem 0.75rem; --space: 1rem;   --heading: 1.05rem; --sentence: 0.8rem;   --stars: 1.2rem }
  @variant low      { --padding: 0.5rem 0.75rem; --space: 1rem;   --heading: 1.05rem; --sentence: 0.8rem;   --stars: 1.2rem }
  @variant sideways { --padding: 0.35rem 0.6rem; --space: 0.5rem; --heading: 0.95rem; --sentence: 0.72rem;  --stars: 0.95rem }
}

/* It usually has its summary on the left, and a column of buttons on the right. */
.result {
  gap: var(--space); padding: var(--padding);
  h3 { color: var(--coral); font-size: var(--heading) }
  &.made h3 { color: var(--gold) }
  p { font-size: var(--sentence) }
  .stars { font-size: var(--stars) }
  .last-shot .stars { margin-right: 0.3rem; font-size: 1.1em }
}

.choices {
  display: grid; flex: none; gap: 0.4rem;
  @variant snug { gap: 0.25rem }
}

/* A finishing shot has three buttons, which would cover too much of the pond in a column. So they
   take two rows, or on a phone, one row under the summary. */
.finishing {
  .gold { grid-column: span 2 }
  @variant phone {
    flex-direction: column; align-items: stretch; gap: 0.2rem;
    .summary { display: grid; grid-template-columns: auto 1fr; align-items: center; column-gap: 0.3rem }
    h3 { grid-area: 1 / 1 / 2 / 3 }
    .choices { display: flex; flex-wrap: wrap }
    .choices button { flex: auto; padding-inline: 0.35rem; font-size: 0.75rem }
    .choices svg { display: none }
  }
}

/* Folded, any report is its heading, the ⓘ and its buttons, in a row that wraps. */
.result {
  @variant folded {
    flex-flow: row wrap; align-items: center; gap: 0.25rem; padding: 0.2rem 0.4rem;
    .summary { display: flex; flex: 1 1 6rem; align-items: center; gap: 0.3rem }
    &.finishing .summary { flex-basis: 9.5rem }
    h3 { font-size: 0.95rem; line-height: 1 }
    p { display: none }
    .unfold { display: inline-flex; height: 1.6rem }
    .choices { display: flex; flex: auto }
    .choices button { flex: auto }
  }
}

/* In any window, only the buttons are left once the player starts on the next shot. */
.result.brief {
  padding: 0; background: none; box-shadow: none;
  .summary, .unfold { display: none }
}

.waiting {
  gap: 1rem; padding: 0.75rem 1rem;
  h3 { color: var(--mint); font-size: 1.2rem }
  p { font-size: 0.875rem }
  @variant snug { padding: 0.5rem 0.75rem }
  @variant narrow {
    flex-wrap: wrap; gap: 0.3rem; padding: 0.4rem 0.5rem;
    h3 { font-size: 0.85rem }
    p { font-size: 0.72rem }
    button { flex: 1 }
  }
  @variant narrower { padding-inline: 0.3rem; h3 { font-size: 0.78rem } }
  @variant sideways {
    gap: 0.5rem; padding: 0.35rem 0.6rem;
    h3 { font-size: 0.85rem }
    p { font-size: 0.72rem }
  }
  @variant folded {
    flex-wrap: nowrap; gap: 0.3rem; padding: 0.3rem 0.5rem;
    h3 { font-size: 0.78rem }
    button { flex: none }
    svg { display: none }
  }
}

/* THE CONTROLS */

/* On a phone on its side, three squeezed buttons get the wider gap back. A round's four keep the
   squeeze's, since the #id in `squeezed` outweighs the order. */
.controls {
  display: flex; align-items: center; gap: 1.75rem; padding: 0.85rem 1.25rem;
  @variant narrow { padding: 0.6rem 0.8rem 0.8rem }
  @variant low { padding-block: 0.3rem }
  @variant squeezed {
    column-gap: 0.8rem;
    .sliders { column-gap: 1rem }
    .actions { gap: 0.3rem }
    .actions button { padding-inline: 0.3rem }
    .actions button:not(.swing) { min-width: 4rem; font-size: 0.8rem }
    .swing { width: 6.2rem; min-width: 0 }
  }
  @variant stacked { flex-direction: column; align-items: stretch; gap: 0.4rem }
  @variant sideways { gap: 1rem; padding-inline: 0.8rem }
  @variant cramped { padding-inline: 0.5rem }
}

.sliders {
  display: grid; flex: 1; grid-template-columns: repeat(4, minmax(0, 1fr)); gap: 0.4rem 1.5rem;
  @variant medium { grid-template-columns: repeat(2, minmax(0, 1fr)); row-gap: 0 }
  @variant narrow { column-gap: 1.1rem }
  @variant cramped { grid-template-columns: 5fr 6fr }
}

.slider {
  gap: 0.25rem;
  span { display: flex; justify-content: space-between; color: var(--pale); font-size: 0.85rem; white-space: nowrap }
  b { color: white }
  input { width: 100%; accent-color: var(--gold) }
  @variant low { gap: 0 }
  @variant cramped { span { font-size: 0.7rem } }
}

.actions { display: flex; gap: 0.6rem }
.actions button { flex-direction: column; gap: 0.1rem; height: 3.6rem; user-select: none; -webkit-user-select: none }
.actions small { color: var(--gold); font-size: 0.72rem; line-height: 1 }
.actions [aria-pressed="true"] { outline: 2px solid var(--gold); outline-offset: -2px }

.swing {
  width: 9.5rem; font-size: 1.15rem; line-height: 1.1; touch-action: none;
  small { color: inherit; font-weight: 500; line-height: inherit }
  &.held { background: #fff0c2 }
  @variant narrower { small { white-space: normal } }
  @variant stacked { flex: 1; width: auto }
}

/* THE PANELS */

dialog { --background: #0e282e; --card: #0e282e; --popover: #0e282e; background: #0e282e; color: white }
dialog header { display: flex; flex-wrap: nowrap; align-items: start; justify-content: space-between; gap: 1rem }
dialog h2 { margin: 0; font-size: 1.5rem }
[role="alertdialog"] p { margin: 0 }

/* These two have tables, which mustn't need scrolling sideways. */
.replay, .scorecard {
  max-width: calc(100vw - 1rem);
  @variant narrow {
    padding-inline: 0.9rem;
    table :is(td, th) { padding-inline: 0.25rem; font-size: 0.75rem; white-space: normal }
  }
}

.replay { width: 54rem; gap: 0.7rem }
.film { display: grid; flex: none; overflow: hidden; border-radius: 10px }
.film canvas { width: 100%; min-width: 0 }
#strip { height: 4.5rem }
#closeup { height: clamp(8.5rem, 24vw, 13.5rem) }
.transport { display: flex; align-items: center; gap: 0.8rem; white-space: nowrap }
.transport input { flex: 1; min-width: 0 }

.contacts { max-height: max(7rem, 100dvh - 32rem) }
.contacts :is(tr, td, th, button) { height: 1.8rem; min-height: 0; padding-block: 0 }

.scorecard {
  width: 42rem;
  [aria-current="true"] { color: var(--gold); font-weight: 700 }
  @variant narrow { .link { white-space: normal } .stars { font-size: 0.8rem } }
  @variant narrower { table :is(td, th) { padding-inline: 0.1rem } .mark { margin: 0 } }
}

.rounds { display: flex; flex-wrap: wrap; align-items: center; justify-content: space-between; gap: 0.6rem 1.5rem }
.totals { display: flex; gap: 1.4rem; margin: 0 }
.totals div { display: block }
.totals dt { color: var(--pale); font-size: 0.8rem }
.totals dd { margin: 0; font-size: 1.15rem; font-weight: 700; white-space: nowrap }
.mark { display: inline-grid; place-items: center; width: 1.8em; height: 1.8em; margin-inline-end: -0.3em; font-weight: 700; line-height: 1 }
.mark.under { border: 2px solid; border-radius: 50%; color: var(--mint) }
.mark.over { border: 2px solid; color: var(--coral) }
.legend { margin: 0; color: var(--pale); font-size: 0.8rem }

.help { width: 46rem }
.help .columns { --gap: 2rem }
.help ul { display: grid; align-content: start; gap: 0.8rem; margin: 0; padding: 0; list-style: none }
.help h3 { margin: 0.5rem 0; font-size: 1.2rem }
.help b { color: var(--gold) }

.notes { width: 34rem }
.notes :is(h3, p) { margin: 0 }
.notes > :not(header) { margin-top: 0.5rem }
.notes :is(h3, b) { color: var(--gold) }

/* MOTION */

@keyframes pop { from { scale: 1.9 } }
@keyframes rise { from { opacity: 0; translate: 0 0.6rem } }

@media (prefers-reduced-motion: reduce) {
  .pips .lit, .result, .waiting { animation: none }
}
