@import "stet/look";
@palette { color: #22b6d6; gray: cool }

:root {
  --radius: 12px;
  --font-heading: "Iowan Old Style", Palatino, Georgia, serif;
  --glass: rgb(17 22 58 / 0.8);
  --night: #141236;
  --sweet: #86f0e6;
  --salty: #ff9cbd;
  --sun: #ffd97a;
}

html, body { margin: 0; height: 100%; overflow: hidden; background: var(--night); }
main { position: fixed; inset: 0; color: white; background: var(--night); font-variant-numeric: tabular-nums; }
.no-gpu { position: fixed; inset: 0; display: grid; place-items: center; margin: 0; max-width: none; background: var(--night); }

/* In a tall window, the island keeps its size and scrolls sideways. */
.window { position: absolute; inset: 0; overflow: auto hidden; container-type: size; }
.stage { position: relative; height: 100%; width: max(100%, 110cqh); user-select: none; }
canvas { display: block; width: 100%; height: 100%; touch-action: pan-x; cursor: crosshair; }

/* Labels in the picture */
.pinned { position: absolute; display: flex; translate: -50% -50%; white-space: nowrap; pointer-events: none; }
.depth-mark { font-size: 12px; color: rgb(255 255 255 / 0.7); }
.depth-mark::after { content: " —"; }
.tag {
  display: grid; place-items: center; min-width: 24px; min-height: 24px; padding: 0 5px;
  border-radius: 12px; font-size: 11px; font-weight: 600; color: white; background: var(--glass);
}
button.tag { pointer-events: auto; cursor: pointer; }
.tag svg { width: 14px; height: 14px; }
.tag.vacant { color: var(--night); background: rgb(255 255 255 / 0.75); }
.tag.resting { width: min-content; padding: 2px; font-size: 10px; line-height: 1; white-space: normal; text-align: center; background: var(--salty); }
.tag.salty { background: #c9211b; }
.tag[aria-pressed="true"] { box-shadow: 0 0 0 3px var(--sun); }

/* Panels over the picture */
.panel { padding: 8px; border-radius: 16px; background: var(--glass); box-shadow: inset 0 0 0 1px rgb(255 255 255 / 0.14); pointer-events: auto; }
.dock { position: absolute; inset: auto 12px 12px; display: flex; gap: 10px; align-items: end; justify-content: space-between; pointer-events: none; }
.toolbox { display: flex; gap: 2px; }
.toolbox button { display: grid; justify-items: center; justify-content: center; gap: 2px; width: 58px; padding: 8px 0; border-radius: 10px; font-size: 12px; }
.toolbox svg { width: 22px; height: 22px; }
.toolbox button[aria-pressed="true"] { color: var(--night); background: var(--sweet); }

.inspector { flex: 0 1 560px; display: grid; gap: 2px; padding: 8px 14px 10px; font-size: 13px; }
.inspector header { display: flex; align-items: center; }
.inspector h2 { flex: 1; margin: 0; font-size: 16px; }
.inspector p { margin: 0; max-width: none; }
.hint { text-align: center; }
.report { color: var(--sun); }
.report.salty { color: var(--salty); }
.sliders { display: grid; grid-template-columns: 3fr 2fr auto; gap: 14px; align-items: center; }
.sliders label { gap: 0; font-size: 13px; white-space: nowrap; }
.sliders input { width: 100%; min-height: 20px; margin: 0; }
.legend {
  display: grid; grid-template-columns: 1fr auto 1fr; margin-top: 4px; padding-top: 10px; font-size: 11px;
  background: linear-gradient(90deg, #22b6d6, #86f0e6 35%, #cdeadf 49%, white 50%, #ffb199 51%, #d4549a 72%, #45308c) top / 100% 7px no-repeat;
}
.legend :last-child { text-align: end; }

.masthead { position: absolute; inset: 12px 12px auto; display: flex; gap: 10px; align-items: start; pointer-events: none; }
.almanac { margin-inline-end: auto; padding: 8px 12px 10px; }
.almanac h1 { margin: 0; font-size: 20px; }
.date { margin: 0 0 4px; font-size: 13px; }
.forecast { display: flex; gap: 4px; margin: 0; padding: 0; font-size: 12px; }
.forecast li {
  display: flex; gap: 4px; align-items: center; margin: 0; padding: 2px 8px; border-radius: 8px;
  background: linear-gradient(#ffffff30, #ffffff30) no-repeat #ffffff14;
}
.forecast li:first-child { box-shadow: inset 0 0 0 1px currentColor; }
.year-wet { color: var(--sweet); }
.year-stormy { color: var(--salty); }
.year-dry { color: var(--sun); }
.year-drought { color: #ffab7a; }
.score { display: flex; gap: 0 18px; margin: 0; padding: 8px 14px; white-space: nowrap; }
.score div { display: block; }
.score dt { font-size: 11px; color: #d0daf0; }
.score dd { margin: 0; font-size: 22px; font-weight: 600; line-height: 1.2; }
.score small { font-size: 12px; font-weight: 400; color: #d0daf0; }

.books { padding: 0 4px; }
.books button { width: 48px; }
.book { width: 32rem; font-size: 14px; background: #151a40; pointer-events: auto; }
.book header { display: flex; align-items: center; justify-content: space-between; }
.account :is(th, td) { height: auto; padding-block: 3px; background: none; }
.account tbody tr:last-child { font-weight: 600; color: var(--sweet); }
.toasts { --toasts-inset: auto 12px 100px auto; }
.toast { font-size: 13px; background: #151a40; }

@media (max-height: 480px) {
  .panel { zoom: 0.7; }
}

@media (max-width: 860px) and (min-height: 481px) {
  .dock { flex-wrap: wrap; gap: 6px 0; }
  .inspector { order: -1; flex-basis: 100%; }
  .toolbox { padding: 4px; }
  .toolbox button { width: 52px; }
  .sliders { grid-template-columns: 3fr 2fr; gap: 4px 14px; }
  .toasts { --toasts-inset: 12px 12px auto auto; }
  .masthead { flex-wrap: wrap; gap: 6px; }
  .score { order: 1; }
  .books { padding: 0; }
  .books button { width: 46px; }
  .almanac h1, .score dd { font-size: 16px; }
}
