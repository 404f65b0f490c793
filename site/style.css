@import "stet/look";

@palette { color: #e6b450; gray: warm }

:root {
  --font-heading: "Iowan Old Style", "Palatino Linotype", Palatino, Georgia, serif;
  --straw: #e6c069;
  --cream: #f6ead2;
  --faint: #b9a58a;
  --alarm: #ff8573;
  --earth: #1b1411;
  --panel: #2a201a;
  --edge: #46372c;
}

body { background: var(--earth); color: var(--cream) }
canvas { display: block; width: 100%; height: auto }

.game { min-height: 100dvh; background: var(--earth); color: var(--cream) }

/* A woven band runs along the top of the page. */
.game::before {
  content: "";
  display: block;
  height: 5px;
  background: repeating-linear-gradient(
    90deg, #c8372d 0 28px, #f2b134 0 36px, #1f8a8a 0 52px, #f6ead2 0 56px, #b03a7a 0 76px, #f2b134 0 84px);
}

/* The width is limited so that the gorge and the bench fit the window together. */
.game > header, main { max-width: clamp(1160px, 147dvh + 110px, 1700px); margin: 0 auto; padding: 0 16px }
.game > header { display: flex; flex-wrap: wrap; align-items: center; gap: 4px 16px; min-height: 58px }
h1 { margin: 0 auto 0 0; font-size: 1.6rem; color: var(--straw) }
p { margin: 0 }

nav { display: flex; gap: 2px; max-width: 100% }
nav button { width: auto; padding: 4px 11px; border-radius: 8px; font-size: 0.85rem; text-align: center; color: var(--faint) }
nav button:hover { color: var(--cream) }
nav button[aria-pressed=true] { background: var(--edge); color: var(--cream) }

main { display: grid; grid-template-columns: minmax(0, 1fr) 336px; gap: 12px; padding-bottom: 12px }
.pictures, .tools { display: flex; flex-direction: column; gap: 10px }
.panel, .valley { background: var(--panel); border-radius: 12px }
.panel { padding: 12px 14px }

.valley { position: relative; overflow: hidden; container-type: inline-size }

/* This is under the pile in the picture, but doesn't shrink with it past a size that can be read. */
.spare { position: absolute; top: 33.1cqw; left: 1.2cqw; padding: 0 4px; border-radius: 4px; background: #1b141180; font-size: max(0.75rem, 1.4cqw); line-height: 1.25 }
.year { position: absolute; top: 6px; left: 6px; padding: 1px 9px; border-radius: 8px; background: #1b1411c0; font: 700 0.95rem/1.4 var(--font-heading) }
.story { padding: 7px 14px; font-size: 0.82rem; color: var(--faint) }
.story b { color: var(--cream); font-weight: 500 }

.controls { padding-top: 4px }
.controls [role=tabpanel] { margin: 0; padding: 0 0 8px; border-bottom: 1px solid var(--edge) }
.slider { display: grid; grid-template-columns: 1fr auto; gap: 2px 6px; margin-top: 10px; font-size: 0.9rem }
.slider small { margin-left: 4px; font-size: 0.72rem; color: var(--faint) }
.slider span { grid-area: 1 / 1 }
.slider b { grid-area: 1 / 2; color: var(--straw); font-variant-numeric: tabular-nums }
.slider input { grid-column: 1 / -1; width: 100%; height: 22px; min-height: 0; accent-color: var(--straw) }

/* In an upkeep the sliders only show what was built, so they make room for the switches. */
.fixed .slider { grid-template-columns: 4.5em 1fr 3em; align-items: center; margin-top: 0; font-size: 0.8rem }
.fixed .slider small { display: none }
.fixed .slider input { grid-area: 1 / 2; height: 18px }
.fixed .slider b { grid-area: 1 / 3; text-align: right; color: var(--faint) }
.controls.fixed [role=tabpanel] { padding: 0; border: 0 }

.renewals { display: grid; grid-template-columns: repeat(auto-fill, minmax(136px, 1fr)); gap: 4px; min-width: 0; margin: 6px 0 8px; padding: 0; border: 0 }
.renewals legend { margin: 0 0 4px; padding: 0; font-size: 0.9rem }
.renewals legend svg { display: inline-block; margin-left: 6px; vertical-align: -2px }
.renewals label { display: flex; align-items: center; gap: 7px; min-height: 40px; margin: 0; padding: 0 6px; border: 1px solid var(--edge); border-radius: 8px; font-size: 0.85rem; line-height: 1.15; cursor: pointer }
.renewals label > span { flex: 1 }
.renewals input { flex: none; margin: 0 }
.renewals label small { display: block }
.renewals small { font-size: 0.72rem; white-space: nowrap; color: var(--faint) }
.renewals .over { border-color: var(--alarm); color: var(--alarm) }

.years { padding-block: 8px }
.years header { display: flex; flex-wrap: wrap; align-items: center; gap: 4px }
.years dl { display: grid; grid-template-columns: repeat(7, 1fr) auto; gap: 2px; margin: 6px 0 0; text-align: center; font-variant-numeric: tabular-nums }
.years dl div { border-radius: 6px }
.years dt { font-size: 0.72rem; color: var(--faint) }
.years dd { margin: 0; font-size: 0.9rem }
.years .now { background: var(--edge) }
.years .total { padding-left: 6px; font-weight: 700; color: var(--straw) }

.ledger { display: grid; grid-template-columns: 1fr auto; gap: 7px 0; font-size: 0.82rem; color: var(--faint); --fill: var(--straw) }
.ledger :is(.cost, .gauge, .targets) { grid-column: 1 / -1 }
.ledger button { grid-area: 4 / 2; align-self: start; margin: -4px 0 -4px 4px; padding-inline: 7px }
.ledger.short { --fill: var(--alarm) }
.cost b { font: 700 2rem/1 var(--font-heading); color: var(--fill) }
.gauge { height: 8px; border-radius: 4px; background: var(--earth); overflow: hidden }
.gauge div { height: 100%; background: var(--fill); transition: width 0.2s }
.targets { display: flex; gap: 10px; margin: 0; padding: 0; list-style: none; white-space: nowrap }
.targets li { display: flex; align-items: center; gap: 3px; margin: 0 }
.targets .best { margin-left: auto; color: var(--cream) }
.ledger details, .ledger summary { padding: 0; border: 0; font-weight: 400; min-height: 0 }
.ledger dl { display: grid; grid-template-columns: 1fr auto; gap: 2px; margin: 6px 0 0 }
.ledger dd { margin: 0; text-align: right; color: var(--cream); font-variant-numeric: tabular-nums }

.workbench { background: var(--panel); border-radius: 12px; overflow: hidden; container-type: inline-size }
.workbench header { display: flex; flex-wrap: wrap; align-items: center; gap: 4px 8px; min-height: 42px; padding: 4px 10px 4px 14px; font-size: 0.82rem; color: var(--faint) }
.workbench header span { flex: 1; line-height: 1.25; text-align: right; text-wrap: balance }
h2 { margin: 0 auto 0 0; font: 700 1.15rem/1.3 var(--font-heading); color: var(--cream) }
.scroller { overflow-x: auto }
.scroller:focus-visible { outline: none }
.workbench:has(.scroller:focus-visible) { outline: 2px solid var(--straw) }
.bench { position: relative; min-width: 760px; user-select: none }

/* The forecast's lines have swatches like the legend's. */
.legend, .forecast { margin: 0; padding: 0; list-style: none }
.legend { display: flex; flex-wrap: wrap; gap: 0 16px; padding: 0 14px 8px; font-size: 0.75rem; color: var(--faint) }
.legend li, .forecast li { margin: 0 }
.legend li::before, .forecast li::before { content: ""; display: inline-block; width: 10px; height: 10px; margin-right: 6px; background: #5c7f4a }
.legend .swipe, .legend .swipe::before { display: none }
.legend .pull::before { height: 2px; vertical-align: middle; background: var(--cream) }
.legend .thin::before { border: 1.5px solid white; border-radius: 50%; background: none }
.legend .wet::before { background: #3f7483 }
.legend .over::before, .forecast .over::before { background: #ff5a47 }
.legend .heat::before { width: 34px; background: linear-gradient(90deg, #b9c27a, #e6c069, #f0aa4e, #f78b3d, #ff5a47) }
.legend .past-limit::before { background: #ffe9e0 }
.legend .weathered::before { width: 34px; background: linear-gradient(90deg, #dcb25a, #a0a89e) }
.legend .slack::before { background: #6b5f55 }

/* A double tap adds a join, so it mustn't zoom. A swipe and a pinch are still the browser's. */
.handles, .workbench header { touch-action: manipulation }
.handles { position: absolute; inset: 0; -webkit-tap-highlight-color: transparent }

/* This reaches above the bench, so that it has the whole of a touch that lands beside the first cord. */
.between { position: absolute; inset: -32px 0 0 }
.handle { position: absolute; min-width: 0; min-height: 0; padding: 0; translate: 0 -50%; border: 1.5px solid #4fc1b4; border-radius: 6px; background: #4fc1b418; cursor: ew-resize; touch-action: none }
/* A join's rounded corners are still part of it. */
.handle::before { content: ""; position: absolute; inset: -1px }
.handle.kept { border-style: dashed; border-color: var(--faint); background: none; cursor: not-allowed }
.handle:hover, .handle.picked { border-color: white; background: #ffffff22 }
.picked-join { color: var(--cream) }

/* A notice is near the bench, and clear of the verdict's buttons. */
.toasts { --toasts-inset: auto auto 12px 12px }

.verdict { display: flex; flex: 1; flex-direction: column; gap: 8px }
.verdict p { margin-top: 4px; font-size: 0.85rem; line-height: 1.4 }
.verdict [role=status]:not(:has(*)) { position: absolute }
.verdict > .primary { position: sticky; bottom: 8px; margin-top: auto; min-height: 44px; font-size: 1rem; font-weight: 600 }
.verdict .over { color: var(--alarm) }
.forecast { font-size: 0.82rem }
.advice { color: var(--straw) }
.onward { display: flex; flex-wrap: wrap; gap: 8px }
.onward button { flex: 1 0 auto; padding-inline: 8px }
.next-year { border-color: var(--straw); background: #e6c06922; color: var(--straw) }
.magnify { border-color: #4fc1b4; background: #4fc1b422; color: #b8f3ea }

dialog { background: var(--panel); color: var(--cream) }
dialog header { display: flex; align-items: center; gap: 8px; margin: 0 0 8px }
.magnifier { width: min(1080px, 96vw); max-width: none; max-height: calc(100dvh - 16px); padding: 16px 20px }
.exhibit { margin: 0 0 10px }

/* The pictures are 2.5 times as wide as they're tall, and leave room for the heading and the buttons. */
.lenses { display: grid; grid-template-columns: 3fr 2fr; gap: 10px; max-width: max(2.5 * (100dvh - 9.25rem) + 10px, 380px); margin: 0 auto 16px }
.lenses figure { margin: 0 }
.lenses canvas { border-radius: 12px }
.lenses figcaption { margin-top: 4px; font-size: 0.78rem; color: var(--faint) }
.caption { min-height: 3em; color: var(--cream) }
.caption strong { color: var(--straw) }
.caption span { display: block; color: #8fe8dc }
.transport { display: flex; flex-wrap: wrap; align-items: center; gap: 8px }
.transport button { min-width: 5.5em }
.transport input { flex: 1 1 200px }

.tassels { display: inline-block; width: 36px; height: 14px; fill: #ffffff22 }
.tassels .earned:nth-child(1) { fill: #ff6b5a }
.tassels .earned:nth-child(2) { fill: #f2b134 }
.tassels .earned:nth-child(3) { fill: #4fc1b4 }
nav .name { display: block }
nav .tassels { vertical-align: top }
nav .total { display: inline-block; margin-inline: 2px; font-size: 0.72rem; line-height: 14px; vertical-align: top; white-space: nowrap; color: var(--straw) }
h2 .tassels { float: right; width: 60px; height: 24px }

.help { width: min(620px, 94vw); max-width: none }
.help dl { display: block; margin: 0 0 14px }
.help dt { margin-top: 12px; font-weight: 600; color: var(--straw) }
.help dd { margin: 0 }
.credit { font-size: 0.82rem; color: var(--faint) }

/* This lies over the page where a dialog was pressed, as views/shield.stet says. */
.shield { position: fixed; z-index: 100; aspect-ratio: 1; touch-action: manipulation }

@media (max-width: 1150px) {
  main { grid-template-columns: minmax(0, 1fr) }
  .tools { display: grid; grid-template-columns: 1fr 1fr }
  .controls { grid-row: span 2 }
  .controls.fixed { grid-row: span 3 }
  nav { order: 1; width: 100%; margin-bottom: 8px }
  h1 { padding: 10px 0 4px }
}

/* A phone, either way up. */
@media (max-width: 700px), (max-width: 1000px) and (max-height: 480px) {
  .game > header, main { padding-inline: 8px }
  h1 { font-size: 1.25rem }

  /* All six gorges fit, so the chosen one is never off the screen. */
  nav { gap: 0 }
  nav button { display: flex; flex: 1; flex-direction: column; align-items: center; justify-content: start; gap: 0; min-width: 0; padding-inline: 0; font-size: 0.78rem; line-height: 1.2 }
  nav .name { width: min-content; margin: 0 auto 2px }
  nav .total { margin: 0; font-size: 0.66rem }
  .tools { display: contents }
  .verdict { order: 1 }
  .controls, .controls.fixed { grid-row: auto }
  .legend .swipe { display: block; width: 100%; color: var(--straw) }
}

/* The bench's header is as tall with a join picked as without, so that a tap doesn't move the cords. */
@container (max-width: 860px) {
  .workbench header { column-gap: 4px }
  .workbench header button { padding-inline: 6px }
}

@container (max-width: 765px) {
  .workbench h2 { width: 100% }
  .workbench header { min-height: 94px; align-content: space-between; justify-content: end }
  .workbench header span { text-align: left }
  .workbench header .picked-join { flex-basis: 100% }
}

/* Six buttons don't fit in a row here, so Undo and Redo stand beside the words. */
@container (max-width: 400px) {
  .workbench header { min-height: 113px; column-gap: 2px }
  .workbench header .picked-join { flex-basis: calc(100% - 80px) }
  .workbench header button:not(.icon) { order: 1 }
}

/* The replay's heading and buttons stay in sight, and what's between them scrolls if it has to. */
@media (min-height: 300px) {
  .magnifier[open] { display: flex; flex-direction: column }
  .exhibit { overflow-y: auto }
}

@media (max-width: 700px), (max-height: 600px) {
  .magnifier { padding: 10px }
}

@media (max-width: 500px), (max-width: 700px) and (orientation: portrait) {
  .lenses { grid-template-columns: minmax(0, 1fr); max-width: none }
  #cut { max-width: 260px; margin: 0 auto }
}

@media (max-width: 700px) and (orientation: portrait) {
  html { scroll-padding-bottom: 140px }
  .verdict { position: sticky; bottom: 0; box-shadow: 0 -4px 16px #000a }
  .toasts { --toasts-inset: 12px auto auto 12px }
  .goal { display: none }
}

/* There's no room for the verdict under the gorge, so it stands beside the rest of the page. */
@media (max-width: 700px) and (orientation: landscape), (max-width: 1000px) and (max-height: 480px) and (orientation: landscape) {
  .game > header, main { margin-right: 248px }
  .verdict { position: fixed; inset: 13px 8px 8px auto; width: 240px; overflow-y: auto }
  .verdict [role=status] { overflow-y: auto }
  .verdict > button { flex: none }
  .verdict > .primary { bottom: 0 }
  .toasts { --toasts-inset: 13px 8px auto auto; max-width: 240px }
}
