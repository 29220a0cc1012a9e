@import "stet/look";
@palette { color: #f0a030; gray: warm }

:root {
  --radius: 8px;
  --font-size: 14px;
  --font-heading: Georgia, "Times New Roman", serif;
  --cream: #fbf0dc;
  --faint: #cdbba2;
  --gold: #ffc14d;
  --past: #ffdca0;
  --panel: rgb(24 18 20 / 0.72);

  /* Where the board is in the window. These follow `view_for`, in art/scene.stet. */
  --cell: min(100vw / 208, 100dvh / 126);
  --board-left: calc(50vw - 36 * var(--cell));
  --board-top: calc(55dvh - 27.3 * var(--cell));
  --ground: calc(var(--board-top) + 60 * var(--cell));
}

html, body { margin: 0; height: 100%; overflow: hidden; background: #16110f; }

/* A browser takes a drag that has nowhere to scroll for Back, Forward or Reload, unless the page
   refuses it. Chromium does so regardless if a box inside keeps the drag to itself, as the look's
   dialogs would, so every box passes it on. */
html, body { overscroll-behavior: none; }
body * { overscroll-behavior: auto; }

main { color: var(--cream); }
[role="alert"] { position: fixed; inset: 40% 0 auto; text-align: center; }

canvas { position: fixed; inset: 0; width: 100%; height: 100%; touch-action: none; }
canvas.grabbing { cursor: grab; }
canvas.aiming { cursor: crosshair; }

/* The panels let the pointer through to the picture, except on their controls. */
main > footer, main > header, main > aside { position: fixed; pointer-events: none; user-select: none; }
main :is(button, [data-tip], .floating-panel) { pointer-events: auto; }
main > footer { inset: auto 0 0; display: grid; gap: 8px; justify-items: center; padding: 0 12px 10px; }

.toolbar { display: flex; flex-wrap: wrap; gap: 6px 16px; justify-content: center; }
.pack { display: flex; gap: 4px; }
.toolbar button { background: rgb(66 50 42 / 0.92); color: var(--cream); }
.toolbar button:hover { background: rgb(100 74 56); }
.toolbar button[aria-pressed="true"] { background: var(--gold); color: #2a1a08; }
.toolbar .segmented button { position: relative; }
button:has(.spoonfuls) span { margin-right: 5px; }
.spoonfuls { position: absolute; top: -8px; right: -6px; width: 18px; border-radius: 9px; background: var(--cream); color: #2a1a08; font-size: 13px; line-height: 18px; text-align: center; box-shadow: 0 0 0 1.5px #2a1a08; }
.pack button.little svg { scale: 0.75; }
.pack button.out { color: var(--gold); }

main > header { inset: 10px auto auto 14px; display: grid; gap: 6px; }
main > header .row { --gap: 6px; flex-wrap: nowrap; white-space: nowrap; }
main > header button:not(.primary) { background-color: var(--panel); color: var(--cream); }
.afternoons { display: grid; gap: 4px; }
main > header .afternoons button[aria-current="true"] { color: var(--gold); }
h1 { margin: 0; font-size: 24px; font-style: italic; text-shadow: 0 1px 6px rgb(10 20 60 / 0.7); }

.words { margin: 0; font: italic 18px/1.25 var(--font-heading); text-align: center; }

/* The columns are as wide as the places on the cutting board above them. */
.verdicts { display: flex; width: min(66vw, 108vh); margin: 0; padding: 0; list-style: none; text-shadow: 0 0 4px #000, 0 1px 2px #000; }
.verdicts li { flex: 1; display: grid; grid-template-columns: 100%; min-width: 0; min-height: 104px; margin: 0; align-content: start; text-align: center; }
.verdicts strong { font: italic 18px/1.25 var(--font-heading); }
.verdicts small { color: var(--faint); }
.times { display: flex; flex-wrap: wrap; gap: 0 10px; justify-content: center; font-size: 13px; line-height: 20px; }
.times button { max-width: 100%; min-height: 0; padding: 0; font: inherit; color: var(--gold); text-decoration: underline; white-space: normal; }
.verdicts + .toolbar { position: absolute; right: 12px; bottom: 54px; flex-direction: column; }
.stars { font-size: 22px; line-height: 1.2; letter-spacing: 3px; color: var(--gold); }

main > aside { inset: 10px 12px auto auto; display: grid; gap: 7px; width: 290px; padding: 9px 12px; border-radius: var(--radius); background: var(--panel); font-size: 12px; }
.bar { display: flex; height: 9px; overflow: hidden; border-radius: 5px; background: rgb(255 255 255 / 0.12); }
.bar > :focus-visible { outline: 2px solid var(--cream); outline-offset: -2px; }
.dinner { display: grid; gap: 1px; margin: 0; padding: 0; list-style: none; }
.dinner li { display: grid; grid-template-columns: 3.4em 1fr 3.6em; gap: 6px; align-items: center; margin: 0; }
.dinner .number { text-align: right; }
.burnt { background: #6b2a10; }
.cooked, .in-food { background: var(--gold); }
.raw { background: #b9c2a4; }
.in-gear { background: #f07030; }
.as-steam { background: #d5e0ea; }
.to-air { background: #7f9cc0; }
.to-ground { background: #4f607c; }
.sunlight p { margin: 3px 0 0; white-space: nowrap; font-variant-numeric: tabular-nums; }
.sunlight b { font-weight: normal; color: var(--gold); }
.sunlight em { font-style: normal; color: #a9c2e2; }

.timeline { display: flex; gap: 10px; align-items: center; width: min(100%, 900px); height: 32px; white-space: nowrap; }
.timeline .idle { visibility: hidden; } /* It keeps its room, so that the bar never moves under a finger. */
.timeline > button { height: 100%; }
.timeline button { min-height: 26px; padding-block: 0; }
.timeline button[aria-pressed="true"] { color: var(--gold); }
.timeline button[aria-disabled="true"] { opacity: 0.4; }
.clock { flex: none; width: 4em; white-space: nowrap; }
.forecast { position: relative; flex: 1; height: 8px; border-radius: 4px; background: linear-gradient(90deg, #ffe08a, #ffab3d); cursor: pointer; touch-action: none; }
.forecast::before { content: ""; position: absolute; inset: -13px -5px; } /* It's easier to press than it looks. */
.forecast .present { position: absolute; top: -4px; width: 2px; height: 16px; margin-left: -1px; background: var(--cream); }
.forecast i { position: absolute; height: 100%; background: #76809a; }
.forecast .front { right: 0; border-radius: 0 4px 4px 0; background: linear-gradient(90deg, #76809a, #5a4674 70%, #c2583c); }
.forecast .now { position: absolute; top: -4px; width: 16px; height: 16px; margin-left: -8px; border: 2px solid #2a1a08; border-radius: 50%; background: var(--cream); }

/* The past has a border, like an old photograph. */
.past canvas { cursor: default; outline: 5px solid var(--past); outline-offset: -5px; }
.past :is(.words, .clock) { color: var(--past); }
.past > footer > :is(.words, .toolbar) { margin-left: var(--board-left); }

/* The log lies to the left of the board, where no food can be. */
.log { position: fixed; inset: auto auto 52px 14px; display: grid; grid-template-rows: auto 1fr; gap: 5px; width: min(var(--board-left) - 22px, 440px); height: min(100vh - 136px, 40vh + 60px, 300px); margin: 0; padding: 7px 10px 6px 8px; border-radius: var(--radius); background: rgb(24 18 20 / 0.95); font-size: 12px; line-height: 1.2; user-select: none; }
.log ul { margin: 0; padding: 0; list-style: none; font-variant-numeric: tabular-nums; white-space: nowrap; }
.log li { display: flex; flex-wrap: wrap; margin: 0; }
.log b { width: 3.7em; }
.log li .heart { width: 7.8em; }
.log li span::before { content: ""; display: inline-block; width: 11px; margin-right: 3px; border-top: 2px solid; vertical-align: middle; }
.log li .hottest::before { border-top-style: dotted; }
.food-0 { color: #ff9d7a; }
.food-1 { color: #8fd8ff; }
.food-2 { color: #c4ee8a; }
.food-tag { position: fixed; width: max(3.2 * var(--cell), 9px); aspect-ratio: 1; translate: -50% -50%; border-radius: 50%; background: currentColor; box-shadow: 0 0 0 2px #16110f; pointer-events: none; }
.plot { position: relative; margin: 2px 0 14px 36px; color: var(--faint); font-size: 10px; }
.plot > *, .sunny i { position: absolute; }
.plot svg { inset: 0; width: 100%; height: 100%; overflow: visible; fill: none; stroke-linejoin: round; }
.plot :is(polyline, line) { stroke: currentColor; stroke-width: 2px; vector-effect: non-scaling-stroke; }
.plot polyline.hottest { stroke-width: 1.5px; stroke-dasharray: 2 2.5; }
.plot line.dot { stroke-width: 7px; stroke-linecap: round; }
.plot line.mark { stroke: var(--cream); stroke-width: 1px; }
.sunny { inset: 0; background: rgb(255 193 77 / 0.24); }
.sunny i { height: 100%; background: #26222c; }
.sunny .front { right: 0; }
.sunny span { position: absolute; left: 3px; color: var(--gold); }
.level { inset-inline: 0; border-top: 1px solid rgb(255 255 255 / 0.12); }
.level span { position: absolute; right: calc(100% + 3px); translate: 0 -50%; white-space: nowrap; }
.level.boiling { border-color: rgb(255 255 255 / 0.6); color: var(--cream); }
.level.boiling::after { content: "boiling"; position: absolute; right: 2px; bottom: 1px; }
.hours { inset: 100% -8px auto; display: flex; justify-content: space-between; padding-top: 2px; }
.hours span { width: 16px; display: flex; justify-content: center; white-space: nowrap; }

.legend { display: flex; justify-content: space-between; padding-top: 11px; background: linear-gradient(90deg, #25306e, #8428a0, #e23c48, #ffa01e, #fff8d8) top / 100% 9px no-repeat; }
.probe { position: fixed; translate: -80% -190%; padding: 2px 8px; border-radius: 10px; background: var(--panel); font-size: 12px; white-space: nowrap; pointer-events: none; }
.probe.keyed { translate: -80% 70%; } /* The mitt is above the cell. */
.brief { margin: 0; max-width: 22em; font-size: 13px; line-height: 1.3; text-shadow: 0 1px 4px rgb(10 20 60 / 0.9); }

.help { width: min(46rem, 92vw); max-width: none; padding-bottom: 6px; }
.help > button { position: sticky; bottom: 0; width: 100%; } /* It has the focus, so it would scroll a long sheet to its end. */
.help dl { columns: 2 16rem; display: block; margin-block: 12px; }

/* Its sizes are fixed, since a small window shrinks everything else. */
.question h2 { font-size: 22px; }
.question footer { gap: 12px; }
.question button { flex: 1; min-height: 44px; font-size: 16px; }

/* The buttons close up, since another row of them would lie over the food. */
@media (min-width: 1011px) and (max-width: 1230px) {
  .toolbar { column-gap: 10px; }
  .toolbar :is(.segmented, .pack) button { padding-inline: 8px; }
}

/* A small window gets icons without their words. */
@media (max-width: 1010px), (max-height: 560px) {
  .pack span, .toolbar .segmented span, .timeline button span { position: absolute; width: 1px; height: 1px; overflow: hidden; clip-path: inset(50%); }
  .words, .verdicts strong { font-size: 15px; }
  .verdicts + .toolbar { position: fixed; top: 64px; bottom: auto; }
}

@media (max-height: 560px) {
  :root { --font-size: 12px; }
  h1 { font-size: 16px; }
  .brief { max-width: 15em; font-size: 11px; }
  main > aside { width: 250px; padding: 5px 9px; font-size: 10.5px; }
  main > footer { display: flex; flex-wrap: wrap; gap: 2px 14px; justify-content: center; padding-bottom: 4px; }
  .words { flex: 1 1 250px; align-self: center; line-height: 1.05; }
  .timeline { width: 100%; }
  .past > footer > .words { flex-basis: 0; }
  .past > footer > .toolbar { margin-left: auto; }
  .log { bottom: 40px; font-size: 10.5px; }
  .verdicts { width: min(100%, 620px); }
  .verdicts li { min-height: 72px; }
  .verdicts li:has(.stars) { background: rgb(24 18 20 / 0.8); }
  .verdicts small { display: none; }
  .stars { font-size: 15px; }
  .times { font-size: 11px; line-height: 17px; }
}

@media (max-width: 640px) {
  main > header .row { --gap: 4px; }
  main > header .row button:not(.icon) { padding-inline: 8px; font-size: 14px; }
  main > header button:not(.icon) svg { display: none; }

  /* The help button goes up beside the title, where there's room. */
  main > header .row > .icon { position: absolute; top: -5px; right: 0; width: 36px; min-width: 0; height: 36px; min-height: 0; }
  h1 { min-height: 28px; padding-right: 44px; }
}

@media (max-width: 640px) and (orientation: portrait) {
  main > header { inset-inline: 10px; }
  main > aside { inset: 130px 10px auto; width: auto; }
  main > footer { gap: 6px; padding: 0 10px 10px; }
  .brief { max-width: none; }
  .toolbar { gap: 6px 10px; }
  .toolbar > button { font-size: 14px; }
  .pack { order: 1; }
  .pack + button { padding-inline: 8px; }
  .probe { left: 50% !important; translate: -50% -190%; } /* Anywhere else, it could run off the screen. */
  .probe.keyed { translate: -50% 70%; }

  /* The pace has a row of its own, and the clock is over the bar, so that the bar can be long. */
  .timeline { position: relative; gap: 6px; }
  .timeline:not(:has(.idle)) { margin-top: 40px; }
  .timeline > button { width: 36px; min-width: 0; padding: 0; }
  .timeline > svg { display: none; }
  .timeline .segmented { position: absolute; bottom: calc(100% + 6px); left: 50%; translate: -50%; }
  .clock { position: absolute; top: -3px; left: 50%; width: auto; translate: -25%; }
  .forecast { margin: 20px 6px 0; }
  .forecast::before { top: -22px; }

  .verdicts { width: 100%; }
  .verdicts li { min-height: 150px; padding-inline: 2px; line-height: 1.15; }
  .verdicts strong { font-size: 13px; line-height: 1.1; }
  .verdicts small, .times { font-size: 11px; line-height: 1.15; }
  .verdicts + .toolbar { position: fixed; inset: 186px 0 auto; flex-direction: row; }
  .stars { font-size: 16px; }
  .times button { min-height: 24px; }

  /* The log takes the sky, clear of the board and of a finger on the bar, so the gauges go below. */
  .log { inset: 92px 10px auto; width: auto; height: min(var(--board-top) - 94px, 300px); padding-block: 5px 3px; font-size: 11px; gap: 2px; }
  .past :is(h1, .brief) { visibility: hidden; }
  .past > footer > .words { position: fixed; top: 12px; left: 12px; margin: 0; font-size: 20px; font-weight: bold; text-shadow: 0 1px 4px #000; }
  .past > footer > .toolbar { margin: 0; }
  .past > footer > .toolbar > button { min-height: 38px; }
  .past > aside { top: calc(var(--ground) + 2px); gap: 3px; padding-block: 3px; font-size: 11px; line-height: 1.1; }
}

@media (max-width: 350px) {
  .pack + button svg { display: none; } /* That leaves room for it beside the four tools. */
}
