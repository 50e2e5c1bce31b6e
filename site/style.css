@import "stet/look";

@palette { color: #17705a; gray: warm }

:root {
  --radius: 10px;
  --font-heading: Rockwell, "Roboto Slab", Georgia, "DejaVu Serif", serif;
  --ink: #23202e;
  --paper: light-dark(#f7f1e3, #151a19);
  --panel: light-dark(#fffdf7, #1f2625);
  --gold: #f7c231;

  /* At this height, the squares of the largest board are just over 32 pixels wide. */
  --least-board: 180px;
}

body { background: var(--paper) }
h1, h2, h3, p { margin: 0 }

/* The frame */

.app {
  display: grid;
  grid-template: auto 1fr / minmax(0, 1fr);
  gap: 12px;
  min-height: max(100dvh, 640px);
  max-width: 1320px;
  margin: auto;
  padding: 12px 20px 20px;
}

.masthead { display: flex; align-items: center; gap: 4px }
.masthead > button[aria-pressed] { color: var(--muted-foreground); background: none }
.masthead h1 { display: flex; flex: none; align-items: center; gap: 10px; font-size: 1.6rem; white-space: nowrap }
.masthead img { width: 1.35em; height: 1.35em }

main {
  display: grid;
  grid-template: 1fr / minmax(0, 1fr) 340px;
  gap: 16px;
}

/* The table may make the page taller than the window, but the panels scroll by themselves. */
aside { display: flex; flex-direction: column; gap: 12px; overflow-y: auto; contain: size }

.panel {
  display: flex;
  flex-direction: column;
  gap: 10px;
  padding: 14px 18px;
  border: 1px solid var(--border);
  border-radius: 16px;
  background: var(--panel);
}

.panel > header { display: flex; align-items: center; justify-content: space-between }
.panel h2 { font-size: 1.05rem }
.panel p { font-size: 0.85rem; line-height: 1.4 }

/* Days and scores */

.week { display: flex; align-items: center; gap: 2px; min-width: 0; margin-inline: auto }
.week-mode { flex: none; width: 5.5em; color: var(--muted-foreground); font-size: 0.75rem; line-height: 1.2; text-align: end }
.week-mode b { color: var(--foreground); white-space: nowrap }

.day {
  display: grid;
  flex: 0 1 auto;
  justify-items: center;
  gap: 2px;
  width: 62px;
  padding: 5px 0;
  border-radius: var(--radius);
  font-size: 0.8rem;
  white-space: nowrap;
}

.day:hover { background: var(--panel) }
.day[aria-pressed="true"] { color: #f4f1e6; background: #1c524a; font-weight: 600 }

.stars { display: inline-flex; gap: 1px; line-height: 0 }
.stars svg { width: 1em; height: 1em; stroke: none; fill: currentColor; opacity: 0.22 }
.stars .earned svg { fill: #f0b014; opacity: 1 }

.scoreline { display: flex; align-items: center; gap: 16px; padding-inline: 6px; white-space: nowrap }
.scoreline h2 { font-size: 1rem; color: inherit }
.scoreline .modes { margin-right: auto }
.scoreline p { color: #b9d3cb }
.scoreline b { color: #fff; font-variant-numeric: tabular-nums }
.scoreline .stars { font-size: 1.2rem }

/* The table */

.felt {
  --felt-gap: 8px;
  --rack-tile: 40px;
  --tray-padding: 4px;

  /* The rack scrolls once it has more than two rows, with their underlines and gaps. */
  --full-rack: calc(2 * var(--rack-tile) + 28px);

  display: flex;
  flex-direction: column;
  gap: var(--felt-gap);
  padding: 12px 16px 16px;
  border-radius: 20px;
  color: #f4f1e6;
  background: radial-gradient(ellipse at 50% 35%, #226056, #123835 80%);
}

/* The canvas keeps its shape and fills its element, which the pointer's arithmetic relies on. */
.stage { position: relative; flex: 1; min-height: var(--least-board) }
.stage canvas { position: absolute; inset: 0; margin: auto; max-width: 100%; max-height: 100% }
.stage canvas { outline: none; cursor: pointer; touch-action: none }

.damage { display: flex; align-items: center; justify-content: space-between; padding-block: 6px }
.unsaved { align-self: center; padding: 2px 10px; font-size: 0.8rem; text-align: center }

.commentary { min-height: 1.5em; text-align: center }
.commentary.refused { color: #ffc4b4 }

.controls { display: flex; flex-wrap: wrap; justify-content: center; align-items: center; gap: 8px 16px }
.button-set { display: flex; gap: 6px }
.controls .button-set { flex-wrap: wrap; justify-content: center }
.felt button { border-color: transparent; color: inherit; background: rgb(255 255 255 / 0.12) }
.felt button:hover:enabled { background: rgb(255 255 255 / 0.22) }

.felt :is(.tools, .modes) { gap: 0; padding: 2px; border-radius: var(--radius); background: rgb(0 0 0 / 0.25) }
.felt :is(.tools, .modes) button { background: none }
.felt :is(.tools, .modes) button[aria-pressed="true"]:enabled { color: var(--ink); background: #f4f1e6 }
.modes button { min-height: 28px; padding-block: 0 }
.felt button.ready:enabled { color: var(--ink); background: var(--gold) }

/* Letters */

.tile, .slot { flex: none; width: var(--tile); height: var(--tile); border-radius: calc(var(--tile) / 5) }

.tile {
  display: inline-grid;
  place-items: center;
  min-height: 0;
  padding: 0;
  border: 0;
  color: var(--ink);
  font: 700 calc(var(--tile) * 0.56) / 1 var(--font-heading);
  text-align: center;
  box-shadow: inset 0 -3px rgb(0 0 0 / 0.16);
}

input.tile { display: block; place-items: normal; caret-color: transparent; cursor: pointer }
input.tile::placeholder { color: rgb(35 32 46 / 0.62); font-size: 0.75em; font-weight: 400 }
input.tile::selection { background: transparent }
input.tile:focus { outline: 3px solid var(--foreground); outline-offset: 1px }

.face-number {
  position: absolute;
  inset: 2px auto auto calc(var(--tile) / 12);
  color: var(--ink);
  font-size: max(9px, var(--tile) / 5);
  line-height: 1;
  pointer-events: none;
}

.rack {
  --tile: var(--rack-tile);
  flex: none;
  display: flex;
  flex-wrap: wrap;
  align-items: start;
  justify-content: center;
  gap: 4px;
  min-height: calc(var(--tile) + 8px);
  max-height: var(--full-rack);
  padding-top: 4px;
  overflow-y: auto;
}

.group { position: relative; display: flex; gap: 4px; padding-bottom: 5px; border-bottom: 3px solid transparent }
.group.word { margin-inline: 5px; border-color: #7fe0b4 }
.group.in-word { margin-inline-end: -4px; padding-inline-end: 4px; border-color: #7fe0b4 }
.group.word-end { margin-inline-end: 8px; padding-inline-end: 0 }
.group.unreadable { border-color: #ff8a70 }
.group.unused { opacity: 0.4 }
.slot { background: rgb(0 0 0 / 0.2) }

.tray { --tile: 36px; display: flex; flex: none; align-self: center; gap: 6px; padding: var(--tray-padding) 6px; border-radius: 12px; background: rgb(0 0 0 / 0.25) }
.felt .tray button.tile:enabled { color: var(--ink); background: #f4f1e6; touch-action: manipulation }
.felt .tray button.tile[aria-pressed="true"] { background: var(--gold); opacity: 1; translate: 0 -4px }
.tray .placed { opacity: 0.4 }

.net {
  --tile: 62px;
  display: grid;
  grid-template-areas: ". top . ." "left front right back" ". bottom . .";
  justify-content: center;
  gap: 4px;
}

.net > div { position: relative; display: grid }
.net .tile { padding-bottom: 12px; font-size: 30px }
.net small { position: absolute; inset: auto 0 5px; color: var(--ink); font-size: 11px; text-align: center; pointer-events: none }
.net-refusal { display: none }
.side-top { grid-area: top }
.side-left { grid-area: left }
.side-front { grid-area: front }
.side-right { grid-area: right }
.side-back { grid-area: back }
.side-bottom { grid-area: bottom }

/* Help */

.primer { flex: 1 }
.primer ol { display: grid; gap: 4px; margin: 0; padding-left: 1.3em; font-size: 0.92rem; line-height: 1.4 }
.primer li { margin: 0 }
.primer li::marker { color: var(--primary-text); font-weight: 700 }
.primer button { margin-top: auto }

.help { width: 38rem }
.help dl { display: grid; grid-template-columns: auto 1fr; align-items: baseline; gap: 10px 16px; margin: 16px 0 0 }
.help h2 { margin-bottom: 8px; outline: none }
.help dt { color: var(--primary-text); font-weight: 700 }
.help dd { margin: 0 }

/* Hints and the result */

.hints { gap: 4px; padding-block: 10px }
.hints b { letter-spacing: 0.12em }

.result { border-color: var(--gold); background: light-dark(#fff6d6, #38321a) }
.result .button-set { flex-wrap: wrap }
.result h2, .result .stars { font-size: 1.6rem }

@media (prefers-reduced-motion: no-preference) {
  .result, .rack .tile { animation: arrive 0.25s ease-out }
}

@keyframes arrive { from { opacity: 0; translate: 0 -6px } }

/* The word list */

.word-list { flex: 1; min-height: 150px }
.word-list input { width: 170px; min-height: 32px }
.scroller { display: flex; flex-direction: column; gap: 6px; min-height: 0; overflow-y: auto }
.words { display: flex; flex-wrap: wrap; gap: 4px; margin: 0; padding: 0; list-style: none }
.words li { margin: 0; padding: 1px 6px; border-radius: 6px; background: var(--paper); font-size: 0.78rem; letter-spacing: 0.04em }
.under-way li { color: var(--ink); background: #b5efd3; font-weight: 600 }

/* Smaller windows

   The rules above are for a large window. These go from the widest to the narrowest, and a later one
   overrides an earlier. layout.tests tries windows around these sizes. */

/* The switch has a row to itself, so that a first score can't wrap the line and resize the board. */
@media (max-width: 1200px) {
  .scoreline { flex-wrap: wrap; row-gap: 4px }
  .scoreline h2 { margin-right: auto }
  .scoreline .modes { order: 1; width: 100% }
  .modes button { flex: 1 }
}

/* With room for two lines, a long sentence doesn't resize the board in the middle of a drag. */
@media (max-width: 1100px) {
  .commentary { min-height: 3em }
}

/* The week's caption goes above it, to leave the days room beside the title. */
@media (max-width: 1000px) {
  .week { position: relative; padding-top: 16px }
  .week-mode { position: absolute; inset: 0 0 auto; width: auto; text-align: center }
}

/* In a short window that isn't a phone's, the panels close up so that the hints stay in view. */
@media (min-width: 901px) and (min-height: 501px) and (max-height: 780px) {
  .panel { gap: 6px; padding-block: 8px }
  .net { --tile: 48px }
  .net .tile { font-size: 22px }
  .net small { bottom: 3px }
  .primer ol { font-size: 0.85rem }
}

/* On a phone, upright or sideways, the panels go under the table. */
@media (max-width: 900px), (max-height: 500px) {
  .app { min-height: 0; padding: 8px 8px 20px }
  main { grid-template: none / minmax(0, 1fr); gap: 12px }
  aside { contain: none }

  .masthead { flex-wrap: wrap; gap: 4px }
  .masthead h1 { margin: 0 auto 0 6px; font-size: 1.25rem }
  .week { order: 1; width: 100%; gap: 0 }
  .week .icon { width: 24px; min-width: 0; padding: 0 }
  .day { flex: 1; width: auto; font-size: 0.7rem }
  .scoreline { gap: 4px 10px; font-size: 0.8rem }
  .scoreline h2 { font-size: 0.85rem }

  .rack, .group { gap: 3px }
  .commentary { font-size: 0.9rem }
  .net-refusal { display: block }
  .scroller { max-height: 220px }
  .word-list { min-height: 0 }

  /* The board has to be in view with a full rack and the tray, so it gets the height that they leave.
     They take 88 and 48 pixels, which with two gaps comes to 152. */
  .felt {
    --rack-tile: 30px;
    --finger-tile: 40px;
    --under-board: calc(var(--full-rack) + var(--finger-tile) + 2 * var(--tray-padding) + 2 * var(--felt-gap));
    padding: 8px 8px 12px;
  }

  .stage { flex: none }
  .stage canvas { position: static; display: block; max-height: clamp(var(--least-board), 100dvh - var(--under-board), 60dvh) }

  /* 332 is --least-board (180) plus --under-board (152), written out since a query can't use a variable.
     Under that, the board can't shrink any more. So the tray's tiles aren't enlarged for a finger, and
     the gaps close up, which saves the 12 pixels that a window 320 high needs. */
  @media not all and (max-height: 332px) { .tray { --tile: var(--finger-tile) } }
  @media (max-height: 332px) { .felt { gap: 4px } }
}

/* A day's number goes under its name, so that the week fits even beside a scroll bar. */
@media (max-width: 359px) {
  .masthead h1 { font-size: 1rem }
  .day { align-self: stretch; align-content: space-between; white-space: normal; word-spacing: 100vw; text-align: center }
  .day .stars { font-size: 0.6rem }
}
