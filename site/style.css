@import "stet/look";
@palette { color: #22b6d6; gray: cool }

:root {
  --radius: 12px;
  --font-heading: "Iowan Old Style", Palatino, Georgia, serif;
  --glass: rgb(17 22 58 / 0.8);
  --solid-glass: #151a40;
  --night: #141236;
  --mist: #d0daf0;
  --sweet: #86f0e6;
  --salty: #ff9cbd;
  --sun: #ffd97a;

  /* The gap round the panels, the room that the dock keeps for its tallest panel, and the height of
     the toolbox at each end of it. Undo and the notices are placed by these. */
  --edge: 12px;
  --dock-height: 146px;
  --toolbox-height: 72px;
}

html, body { margin: 0; height: 100%; overflow: hidden; background: var(--night); }
main {
  position: fixed; inset: 0; display: grid; grid-template: auto 1fr auto / 100%; padding: var(--edge);
  color: white; background: var(--night); font-variant-numeric: tabular-nums;
}
.no-gpu { position: fixed; inset: 0; display: grid; place-items: center; margin: 0; max-width: none; background: var(--night); }

/* In a tall window, the island keeps its size and scrolls sideways. */
.window { position: absolute; inset: 0; overflow: auto hidden; container-type: size; }
.stage { position: relative; height: 100%; width: max(100%, 110cqh); user-select: none; }
canvas { display: block; width: 100%; height: 100%; touch-action: pan-x; cursor: crosshair; }

/* Labels in the picture */
.pinned { position: absolute; display: flex; translate: -50% -50%; white-space: nowrap; pointer-events: none; }
.depth-mark { font-size: 12px; color: rgb(255 255 255 / 0.7); }
.depth-mark::after { content: " —"; }
.tag {
  display: grid; place-items: center; min-width: 24px; min-height: 24px; padding: 0 5px;
  border-radius: 12px; font-size: 11px; font-weight: 600; color: white; background: var(--glass);
}
button.tag { pointer-events: auto; cursor: pointer; }
.tag svg { width: 14px; height: 14px; }
.tag.vacant { color: var(--night); background: rgb(255 255 255 / 0.75); }
.tag.resting { width: min-content; padding: 2px; font-size: 10px; line-height: 1; white-space: normal; text-align: center; background: var(--salty); }
.tag.salty { background: #c9211b; }
.tag.planned { padding-block: 2px; line-height: 1.2; }
.tag.planned:has(.cost) { translate: 18px 0; }
.cost, .price { color: var(--sun); }
.badge-price {
  position: absolute; top: -8px; left: 50%; translate: -50% 0; padding: 0 4px; border-radius: 6px;
  font-size: 10px; font-weight: 700; line-height: 12px; white-space: nowrap; color: var(--night); background: var(--sun);
}
button:has(> .badge-price) { position: relative; }
.tag[aria-pressed="true"] { box-shadow: 0 0 0 3px var(--sun); }

/* Panels over the picture. The wells are kept in the clearing between them. The dock has room for
   its tallest panel, so that the picture stays put when a well is picked. */
.clearing { pointer-events: none; }
.panel { padding: 8px; border-radius: 16px; background: var(--glass); box-shadow: inset 0 0 0 1px rgb(255 255 255 / 0.14); pointer-events: auto; }
.dock { position: relative; min-height: calc(var(--dock-height) + var(--price-line, 0px)); display: flex; gap: 10px; align-items: end; justify-content: space-between; pointer-events: none; }
.priced { --price-line: 20px; }
.toolbox { display: flex; gap: 2px; }
.dock .toolbox { min-height: var(--toolbox-height); }
.toolbox button { display: grid; justify-items: center; justify-content: center; gap: 2px; width: 58px; padding: 8px 0; border-radius: 10px; font-size: 12px; }
.toolbox svg { width: 22px; height: 22px; }
.toolbox button[aria-pressed="true"] { color: var(--night); background: var(--sweet); }

/* Undo is above the tools. It keeps one size whatever it says, so that nothing shifts after a move. */
.undo { position: absolute; left: 0; bottom: calc(var(--toolbox-height) + 8px); width: 194px; height: 52px; padding: 0; }
.undo button {
  display: flex; flex-wrap: wrap; gap: 0 4px; place-content: center; align-items: center; width: 100%; height: 100%;
  border-radius: inherit; font-size: 12px; line-height: 1.2; text-align: center;
}
.undo svg { width: 18px; height: 18px; }
.undo small { flex-basis: 100%; font-size: 11px; color: var(--sun); }

/* The selected plot's panel */
.inspector { flex: 0 1 560px; display: grid; gap: 2px; padding: 8px 14px 10px; font-size: 13px; }
.inspector header { display: flex; align-items: center; }
.inspector h2 { flex: 1; margin: 0; font-size: 16px; }
.inspector p { margin: 0; max-width: none; }
.hint { text-align: center; }
.report { color: var(--sun); }
.report.salty { color: var(--salty); }
.sliders { display: grid; grid-template-columns: 3fr 2fr auto; gap: 14px; align-items: center; }
.sliders label { gap: 0; font-size: 13px; white-space: nowrap; }
.sliders input { width: 100%; min-height: 20px; margin: 0; }
.legend {
  display: grid; grid-template-columns: 1fr auto 1fr; margin-top: 4px; padding-top: 10px; font-size: 11px;
  background: linear-gradient(90deg, #22b6d6, #86f0e6 35%, #cdeadf 49%, white 50%, #ffb199 51%, #d4549a 72%, #45308c) top / 100% 7px no-repeat;
}
.legend :last-child { text-align: end; }

/* The panels along the top */
.masthead { position: relative; display: grid; grid-template: auto 1fr / 1fr auto auto; gap: 4px 10px; place-items: start; pointer-events: none; }
.almanac { grid-row: span 2; padding: 8px 12px 10px; }
.almanac h1 { margin: 0; font-size: 20px; }
.date { margin: 0 0 4px; font-size: 13px; }
.forecast { display: flex; gap: 4px; margin: 0; padding: 0; font-size: 12px; }
.forecast li {
  display: flex; gap: 4px; align-items: center; margin: 0; padding: 2px 8px; border-radius: 8px;
  background: linear-gradient(#ffffff30, #ffffff30) no-repeat #ffffff14;
}
.forecast li:first-child { box-shadow: inset 0 0 0 1px currentColor; }
.year-wet { color: var(--sweet); }
.year-stormy { color: var(--salty); }
.year-dry { color: var(--sun); }
.year-drought { color: #ffab7a; }
.score { display: flex; gap: 0 18px; margin: 0; padding: 8px 14px; white-space: nowrap; }
.score div { display: block; }
.score dt { font-size: 11px; color: var(--mist); }
.score dd { margin: 0; font-size: 22px; font-weight: 600; line-height: 1.2; }
.score small { font-size: 12px; font-weight: 400; color: var(--mist); }

.standing { grid-area: 2 / 2 / auto / span 2; justify-self: stretch; display: flex; gap: 10px; align-items: center; justify-content: space-between; height: 30px; padding: 0 12px; font-size: 13px; white-space: nowrap; }
.standing p { margin: 0; color: var(--mist); }
.standing b { font-size: 1.2em; color: white; }
.standing .hungry b { color: var(--salty); }
.standing button { display: flex; gap: 4px; align-items: center; width: auto; min-height: 24px; font-size: inherit; font-weight: 600; color: var(--sun); }
.standing button:only-child { flex: 1; justify-content: center; }

.books { padding: 0 4px; }
.books button { width: auto; padding-inline: 5px; white-space: nowrap; }

/* Dialogs: the questions, and the books that are opened to be read */
dialog.confirm { background: var(--solid-glass); }
.book { width: 32rem; font-size: 14px; background: var(--solid-glass); pointer-events: auto; }
.book header { display: flex; align-items: center; justify-content: space-between; }
:is(.account, .years) :is(th, td) { height: auto; padding-block: 3px; background: none; }

/* The Record: a challenge's result, its tables and its chart */
.result { display: grid; gap: 4px; justify-items: center; margin-bottom: 12px; text-align: center; }
.result :is(h3, p) { margin: 0; }
.result h3 { font-size: 22px; }
.result .row { justify-content: center; margin-top: 8px; }
.stars { display: flex; gap: 4px; color: var(--sun); }
.stars svg { width: 32px; height: 32px; }
.stars .earned svg { fill: currentColor; }
.years table { table-layout: auto; min-width: 0; }
.years :is(th, td) { padding-inline: 6px; }
.chart { margin: 12px 0; }
.chart figcaption { font-size: 13px; }
.chart svg { display: block; width: 100%; font-size: 9px; text-anchor: middle; }
.chart :is(rect, text) { fill: currentColor; }

/* Notices keep to a box that's clear of the labels, above the speed buttons. The newest is first,
   and the rest scroll. */
.toasts {
  --floor: calc(var(--edge) + var(--toolbox-height));
  --toasts-inset: auto var(--edge) var(--floor) auto; --room: calc(50vh - var(--floor));
  box-sizing: border-box; max-width: 16rem; max-height: var(--room) !important; overflow: hidden auto;
}
.toast { font-size: 13px; background: var(--solid-glass); }
.toast > :is(button:empty, kbd) { display: none; }

/* In a small window, the panels are drawn tighter, and Undo joins the toolboxes in their row. */
@media (max-width: 860px), (max-height: 480px) {
  :root { --edge: 6px; --toolbox-height: 0px; }
  .masthead { gap: 4px; }
  .dock { flex-wrap: wrap; align-content: end; gap: 4px 0; }
  button.tag { width: min-content; padding: 2px; font-size: 10px; line-height: 1; white-space: normal; text-align: center; }
  .panel { border-radius: 12px; }
  .toolbox { padding: 2px; }
  .toolbox button { gap: 0; width: 52px; padding: 3px 0; font-size: 11px; }
  .toolbox svg { width: 18px; height: 18px; }
  .undo { position: static; flex: 0 1 194px; align-self: stretch; height: auto; }
  .undo small { font-size: 10px; }
  .books { gap: 0; }
  .books button { width: auto; padding-inline: 3px; font-size: 10px; }
  .almanac { display: flex; flex-wrap: wrap; gap: 0 6px; align-items: center; justify-content: space-between; padding: 4px 8px; }
  .almanac h1 { flex-basis: 100%; font-size: 16px; }
  .date { margin: 0; font-size: 11px; }
  .forecast { gap: 2px; font-size: 11px; }
  .forecast li { gap: 2px; padding-inline: 4px; }
  .score { gap: 0 8px; padding: 3px 8px; }
  .score :is(dt, small) { font-size: 10px; }
  .score dd { font-size: 14px; }
  .standing { gap: 6px; height: 24px; padding-inline: 8px; font-size: 11px; }
  .inspector { order: -1; flex-basis: 100%; gap: 0; padding: 2px 10px 6px; font-size: 12px; }
  .inspector h2 { font-size: 14px; }
  .sliders { gap: 8px; }
  .sliders label { font-size: 12px; }
  .sliders button { width: min-content; padding-inline: 8px; font-size: 11px; line-height: 1.1; white-space: normal; }
  .toast { padding-block: 2px; font-size: 12px; }
}

/* Where height is short too, the title gives its line to the island. A screen reader still has it. */
@media (max-width: 860px) and (max-height: 700px), (max-height: 480px) {
  .almanac h1 { position: absolute; clip-path: inset(50%); }
}

/* A narrow window stacks its panels, so the dock is taller, and the notices go to the top. */
@media (max-width: 860px) and (min-height: 481px) {
  :root { --dock-height: 176px; }
  .masthead { display: flex; flex-wrap: wrap; justify-content: space-between; column-gap: 0; }
  .almanac, .standing { flex-basis: 100%; }
  .toasts { --toasts-inset: 0 var(--edge) auto auto; max-width: none; --room: 80px; }
}

/* A low window has no room for the dock under the island, so it goes beside it. The notices share
   its column, below the masthead and well above Undo and the toolboxes. */
@media (max-height: 480px) {
  main { grid-template: auto minmax(0, 1fr) / minmax(0, 1fr) 200px; }
  .window { right: 212px; }
  .tag { min-width: 20px; }
  .panel { zoom: 0.8; }
  .masthead { grid-column: span 2; row-gap: 0; }
  .almanac { grid-row: 1; }
  .standing { grid-area: 2 / 1; justify-self: start; }
  .dock { min-height: 0; }
  .dock .toolbox button { width: 38px; }
  .undo { order: 1; flex-basis: 100%; height: 30px; }
  .undo button { flex-wrap: nowrap; }
  .undo small { flex-basis: auto; }
  .sliders { grid-template-columns: 1fr auto; gap: 2px 8px; }
  .sliders label + label { order: 1; grid-column: span 2; }
  .toasts {
    --ceiling: 36px; --floor: 184px; max-width: 200px;
    --toasts-inset: var(--ceiling) var(--edge) auto auto; --room: calc(100vh - var(--ceiling) - var(--floor));
  }
}

/* On a phone, the tools, Undo and the speeds fit in one row only if Undo leaves out its plot. */
@media (max-width: 560px) and (min-height: 481px) {
  .dock .toolbox button { width: clamp(38px, 11vw, 52px); }
  .undo { flex: 1 1 0; margin-inline: 2px; }
  .undo small span { position: absolute; clip-path: inset(50%); }
}

/* The Ledger's and the Record's tables have to fit across a phone. */
@media (max-width: 480px) {
  .book { padding-inline: 16px; }
  .book table { min-width: 0; }
  .account :is(th, td) { padding-inline: 4px; font-size: 12px; }
  .years :is(th, td) { padding-inline: 2px; font-size: 11px; }
  .account :is(th, td):first-child { width: 38%; }
}
