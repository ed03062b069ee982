@import "stet/look";

@palette { color: #e0b95c }

:root {
  --gold: #e9c877;
  --text: #ece6d6;
  --faint: #a9b0c6;
  --line: #2c3657;
  --backward: #ff7a85;
  --spell-ink: #e00b2b;
  --font-size: 14px;
  --font-heading: Palatino, "Palatino Linotype", "Times New Roman", serif;

  /* A control that's scrolled into sight has room for its focus ring. */
  scroll-padding-block: 8px;
}

body { background: #0a0f20 }

main {
  display: grid;
  grid-template: "header stage commentary" auto "settings stage commentary" 1fr / 300px minmax(0, 1fr) 290px;
  gap: 0 32px;
  min-height: 100dvh;
  padding: 20px max(24px, 50vw - 900px);
  color: var(--text);
  background: radial-gradient(circle at 50% 45vh, #1e2b55, #0a0f20 70vmax);
}

main > header { grid-area: header }
.settings { grid-area: settings }
.commentary { grid-area: commentary }

.stage {
  grid-area: stage;
  position: sticky;
  top: 20px;
  place-self: start center;
  width: min(100%, max(100dvh - 140px, 420px));
}

h1 { margin-bottom: 4px; font-size: 36px; font-weight: 400; line-height: 1; color: var(--gold) }
h1 span { font-size: 20px; font-style: italic; letter-spacing: 0; white-space: nowrap }

h2 {
  padding-bottom: 4px;
  border-bottom: 1px solid var(--line);
  font-size: 14px;
  font-weight: 400;
  letter-spacing: 0.18em;
  text-transform: uppercase;
  color: var(--gold);
}

section { display: grid; gap: 8px; align-content: start; margin-bottom: 18px }

button { color: var(--text); background: #1c2749; border: 1px solid #39466f }
input[placeholder] { background: #0d142b; border-color: #6675a6 }
button:hover { border-color: var(--gold) }
button[aria-pressed="true"], button.primary { color: #20160a; background: var(--gold) }

.presets { display: flex; flex-wrap: wrap; gap: 5px; margin-top: 14px }
.presets button { padding-inline: 7px }
.actions { display: flex; gap: 8px }
.actions.stacked { flex-direction: column }
.presets button, .actions button { flex: auto }
.story { min-height: 2.6em; margin: 10px 0 14px; font: italic 15px/1.3 var(--font-heading); color: var(--faint) }

.slider { display: grid; grid-template-columns: auto auto; gap: 0 8px }
.reading { text-align: end; font-variant-numeric: tabular-nums; color: var(--gold) }
.slider input { grid-column: 1 / -1; width: 100%; height: 20px; min-height: 0; margin: 0; accent-color: var(--gold) }

#sundial { position: relative; container-type: inline-size }
#sundial .zoomable-frame { background: none }
.dial { position: relative; width: 100cqw }
.plate { display: block; width: 100% }
.shadow-layer { position: absolute; inset: 0; width: 100%; will-change: opacity }
.streak { fill: #1a1430; opacity: 0.55 }
.tip { fill: #1a1430; stroke: #fff; stroke-width: 1.5 }
.striking { fill: none; stroke: #f08a00; stroke-opacity: 0.5; stroke-width: 6; stroke-linejoin: round }

.time-bar { display: flex; flex-wrap: wrap; gap: 10px 28px; margin-top: 16px }
.time-bar > div { display: grid; flex: 1 1 240px; grid-template-columns: auto 1fr; gap: 10px; align-items: center }
.year-start { flex-basis: 100%; margin: 0; text-align: center }

/* When its height changes, the browser should hold still the slider that's being dragged. */
.daylight { margin-top: 18px; overflow-anchor: none }
.daylight > header { position: relative }
.catching-up { position: absolute; inset: 0 0 auto auto }
.daylight[aria-busy="true"] .pages { opacity: 0.35 }
.daylight .pages { display: flex; flex-wrap: wrap; gap: 14px 28px }
.daylight h3 { margin: 0; font-size: 18px; font-weight: 400; color: var(--gold) }
.daylight p { align-self: center; margin: 0 }
.daylight button { align-items: center; justify-content: start; height: auto; padding-block: 4px; text-align: start; white-space: normal }
.daylight button.is-backward { color: var(--backward); border-color: currentColor }
.today, .records, .crossings { display: grid; gap: 6px; align-content: start }
.today, .records { flex: 1 1 260px }

.chart {
  display: grid;
  flex-basis: 100%;
  grid-template: ". clock" 36px "days plot" 240px ". key" auto / 52px minmax(0, 1fr);
  font-size: 12px;
  color: var(--faint);
}

.clock-axis { grid-area: clock; position: relative; text-align: center }
.clock-axis span { position: absolute; bottom: 2px; translate: -50% }
.clock-axis span:first-of-type { translate: 0 }
.clock-axis span:last-of-type { translate: -100% }
.day-axis { grid-area: days; position: relative }
.day-axis b { position: absolute; top: 50%; left: -5px; translate: 0 -50%; rotate: -90deg }
.day-axis span { position: absolute; right: 5px; translate: 0 -50% }
.plot { grid-area: plot; position: relative; cursor: crosshair }
.plot svg { position: absolute; inset: 0; width: 100%; height: 100%; will-change: opacity }
.plot path { fill: var(--share, none); shape-rendering: crispEdges }
.spell-mark path { stroke-linecap: square; vector-effect: non-scaling-stroke }
.spell-mark.dashed { stroke-dasharray: 1 13 }
.spell-edge { stroke: #fff; stroke-width: 6 }
.spell-line { stroke: var(--spell-ink); stroke-width: 4 }
.marker-layer { overflow: visible }
.marker { fill: #fff; stroke: #0a0f20; stroke-width: 2 }
.chart-key { grid-area: key; display: flex; flex-wrap: wrap; gap: 2px 14px; margin: 8px 0 0; padding: 0 }
.chart-key li { display: flex; gap: 5px; align-items: center; margin: 0 }
.chart-key li::before { content: ""; width: 12px; height: 12px; background: var(--share) }
.chart-key .spell-key::before { height: 6px; border: 1px solid #fff; background: var(--spell-ink) }
.chart-key .marker-key::before { border-radius: 50%; background: #fff }

.faint { color: var(--faint) }

.orrery { display: grid; grid-template-columns: 110px 1fr; gap: 14px; align-items: center }
.orrery strong { display: block; color: var(--backward) }
.track { fill: none; stroke: #5b6999; stroke-width: 2 }
.backward-arc { fill: none; stroke: var(--backward); stroke-width: 6; stroke-linecap: round }
.planet { fill: #6cc7e8; stroke: #0a0f20; stroke-width: 2 }

.spell { display: flex; gap: 8px; align-items: center }
.spell p { flex: 1 }
.spell small { display: block; line-height: 1.35 }
.spell.seen .when { color: var(--backward) }

.legend { display: grid; gap: 5px; margin: 0; padding: 0 }
.legend li { display: flex; gap: 10px; align-items: center; margin: 0 }
.legend svg { flex: none; width: 40px; border-radius: 4px }
.pale-numeral { font: italic bold 17px var(--font-heading); text-anchor: middle }

.is-marked { --share: var(--gold) }
.is-off { --share: #c4794a }
.is-dark { --share: #5163a8 }
.shares { display: flex; height: 8px; overflow: hidden; border-radius: 4px }
.shares div { background: var(--share) }
.tally, .times { display: flex; justify-content: space-between; margin: 0 }
.tally div, .times div { padding-inline-start: 8px; border-inline-start: 3px solid var(--share) }
.tally dt, .times dt { font-size: 12px; color: var(--faint) }
.tally dd { margin: 0; font: 20px var(--font-heading) }
.times dd { margin: 0; font-variant-numeric: tabular-nums }
.times div { flex: 1 }

.bare-plate {
  position: absolute;
  inset: 50cqw 15% auto;
  translate: 0 -50%;
  padding: 12px 16px;
  border-radius: 8px;
  text-align: center;
  background: #13254d;
}

/* This is about Daylight's height, so the plate stays in sight until the last setting is. */
@media (width > 1150px) {
  .settings { padding-bottom: 720px }
}

@media (max-width: 1150px) {
  main { grid-template: "header stage" auto "settings stage" auto "commentary stage" 1fr / 300px minmax(0, 1fr) }
}

@media (max-width: 760px) {
  main { display: block; padding: 16px; background: none }
  .stage { display: contents }
  .time-bar { margin-bottom: 24px }

  /* The corner beside a small plate has room for one zoom button. */
  #sundial :has(> button) { flex-direction: row-reverse }
  #sundial button:is(:disabled, [aria-disabled="true"]):not(:focus-visible) { opacity: 0 }
}

/* On an upright phone, the plate stays in sight while its sliders scroll under it. */
@media (max-width: 760px) and (min-height: 600px) {
  :root { scroll-padding-top: 48svh }

  #sundial {
    position: sticky;
    top: 0;
    z-index: 2;
    margin-inline: -16px;
    padding: 6px max(8px, 50vw - 23svh);
    background: #0a0f20;
  }
}

@media (prefers-reduced-motion: no-preference) {
  .marks { animation: grow 1.2s ease-out }
}

@keyframes grow {
  from { clip-path: circle(0%) }
  to { clip-path: circle(75%) }
}
