@import "stet/look";
@palette { color: #f0a030; gray: warm }

:root {
  --radius: 8px;
  --font-size: 14px;
  --font-heading: Georgia, "Times New Roman", serif;
  --cream: #fbf0dc;
  --faint: #cdbba2;
  --gold: #ffc14d;
  --panel: rgb(24 18 20 / 0.72);
}

html, body { margin: 0; height: 100%; overflow: hidden; background: #16110f; }
main { color: var(--cream); }
[role="alert"] { position: fixed; inset: 40% 0 auto; text-align: center; }

canvas { position: fixed; inset: 0; width: 100%; height: 100%; touch-action: none; }
canvas.grabbing { cursor: grab; }
canvas.aiming { cursor: crosshair; }

/* The panels let the pointer through to the picture, except on their controls. */
main > footer, main > header, main > aside { position: fixed; pointer-events: none; user-select: none; }
main :is(button, select, [data-tip]) { pointer-events: auto; }
main > footer { inset: auto 0 0; display: grid; gap: 8px; justify-items: center; padding: 0 12px 10px; }

.toolbar { display: flex; flex-wrap: wrap; gap: 6px 16px; justify-content: center; }
.pack { display: flex; gap: 4px; }
.toolbar button { background: var(--panel); color: var(--cream); }
.toolbar button:hover { background: rgb(80 58 44 / 0.9); }
.toolbar button[aria-pressed="true"] { background: var(--gold); color: #2a1a08; }
.pack button.out { color: var(--gold); }

main > header { inset: 10px auto auto 14px; display: grid; gap: 6px; }
main > header .row { --gap: 6px; }
main > header :is(select, button:not(.primary)) { width: auto; background-color: var(--panel); color: var(--cream); }
h1 { margin: 0; font-size: 24px; font-style: italic; text-shadow: 0 1px 6px rgb(10 20 60 / 0.7); }

.words { margin: 0; font: italic 18px/1.25 var(--font-heading); text-align: center; }

/* The columns are as wide as the places on the cutting board above them. */
.verdicts { display: flex; width: min(66vw, 108vh); margin: 0; padding: 0; list-style: none; }
.verdicts li { flex: 1; display: grid; min-height: 72px; margin: 0; align-content: start; text-align: center; }
.verdicts strong { font: italic 18px/1.25 var(--font-heading); }
.verdicts small { color: var(--faint); }
.stars { font-size: 22px; line-height: 1.2; letter-spacing: 3px; color: var(--gold); }
