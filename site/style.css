@import "stet/look";

@palette { color: #96debe }

:root {
  --mint: #96debe;
  --peach: #faaa80;
  --cream: #fdf1d6;
  --night: #0a242a;
  --slate: #143a3e;
  --mist: #a3c4b8;
  --gloss: inset 0 2px 0 rgb(255 255 255 / 0.45), inset 0 -3px 0 rgb(10 36 42 / 0.2);
  --font-heading: "Iowan Old Style", "Palatino Linotype", Palatino, Georgia, serif;
  --radius: 7px;
}

body { margin: 0; background: var(--night); }

main {
  display: grid;
  grid-template: 100dvh / minmax(0, 1fr) 20.5rem;
  color: var(--cream);
  background: var(--night);
}

/* The stage */

.stage { position: relative; overflow: hidden; container-type: inline-size; cursor: crosshair; }
.stage, .pads { touch-action: none; user-select: none; -webkit-user-select: none; }
.stage canvas { position: absolute; width: 100%; height: 100%; }

.ladder {
  position: absolute;
  inset: auto 0 0;
  display: grid;
  grid-auto-columns: minmax(0, 1fr);
  grid-auto-flow: column;
  margin: 0;
  padding: 0;
  list-style: none;
}

.ladder li {
  position: relative;
  display: grid;
  margin: 3px 2px;
  padding: 8px 0 4px;
  overflow: hidden;
  border-radius: var(--radius);
  color: var(--mist);
  background: var(--slate);
  font-size: 13px;
  font-variant-numeric: tabular-nums;
  line-height: 1.2;
  text-align: center;
}

.ladder i { position: absolute; inset: 0 0 auto; height: 4px; background: var(--peach); }
.ladder b { font-weight: 600; }
.ladder small { color: inherit; font-size: 12px; }
.ladder [aria-current="true"] { color: var(--night); background: var(--cream); }

.lips {
  position: absolute;
  box-sizing: border-box;
  border: 5px solid var(--peach);
  border-inline-width: 3px;
  border-radius: 50%;
  background: rgb(10 36 42 / 0.55);
  box-shadow: 0 0 0 2px var(--night);
  translate: -50% -50%;
  pointer-events: none;
}

.hint {
  position: absolute;
  inset: auto auto 58px 12px;
  max-width: max(50% - 27vh, 12rem);
  margin: 0;
  color: var(--cream);
  font: italic 1.15rem / 1.2 var(--font-heading);
  text-shadow: 0 0 4px var(--night), 0 0 8px var(--night);
  pointer-events: none;
}

.hint.invitation {
  inset: auto 8px 55px;
  width: fit-content;
  max-width: none;
  margin: auto;
  padding: 0.3em 0.9em 0.35em;
  border-radius: var(--radius);
  color: var(--night);
  background: var(--peach);
  box-shadow: var(--gloss);
  text-shadow: none;
}

@container (max-width: 680px) {
  .hint { inset: auto 8px 52px; max-width: none; font-size: 0.9rem; text-align: center; }
  .ladder .long { display: none; }
}

/* The panel */

.panel {
  display: flex;
  flex-direction: column;
  gap: 0.5rem;
  padding: 0.65rem 1rem;
  overflow-y: auto;
  border-left: 2px solid var(--slate);
}

.panel h1 { margin: 0; font-size: 1.5rem; font-weight: 400; line-height: 1.1; }
.panel > footer { margin-top: auto; color: var(--mist); font-size: 0.75rem; line-height: 1.35; }

.panel p { margin: 0; color: var(--mist); font-size: 0.8rem; line-height: 1.35; }

kbd {
  padding: 0 0.4em;
  border: 1px solid;
  border-radius: 4px;
  color: inherit;
  background: none;
  box-shadow: none;
  font: 600 0.72rem / 1.5 var(--font-sans);
}

.pads { display: grid; grid-template-columns: repeat(4, 1fr); gap: 5px; }

.pad {
  display: flex;
  flex-direction: column;
  align-items: center;
  justify-content: center;
  gap: 0.15rem 0.6rem;
  padding: 0.55rem 0;
  border-radius: var(--radius);
  color: var(--night);
  background: var(--mint);
  box-shadow: var(--gloss);
  font-size: 0.78rem;
  font-weight: 600;
}

.pad:first-child { grid-column: 1 / -1; flex-direction: row; background: var(--cream); font-size: 1rem; }
.pad:nth-child(n + 4) { background: var(--peach); }
.pad[aria-pressed="true"] { background: #ffd66e; box-shadow: 0 0 14px #ffd66e88; translate: 0 2px; }

.readout { display: grid; gap: 0.35rem; }
.readout h2 { margin: 0; color: var(--peach); font-size: 1.3rem; font-style: italic; font-weight: 400; }
.readout p { display: flex; justify-content: space-between; font-variant-numeric: tabular-nums; }

/* The mask cuts the gauge into twenty tiles. */
.gauge { height: 11px; background: var(--slate); mask: linear-gradient(90deg, #000 85%, #0000 0) 0 / 5%; }
.gauge div { height: 100%; background: var(--peach); }

.commands { display: flex; flex-wrap: wrap; gap: 5px; }
.commands .command { flex: auto; }
.command { justify-content: start; border: 0; color: var(--cream); background: var(--slate); font-size: 0.875rem; }
.command:hover:enabled { filter: brightness(1.15); }
.command kbd { margin-left: auto; }
.command.on { color: var(--night); background: var(--mint); }

.roster header { display: flex; align-items: center; justify-content: space-between; }
.roster h2 { margin: 0; font-size: 1.1rem; font-weight: 400; }
.roster small { color: var(--mist); font: 0.75rem var(--font-sans); letter-spacing: 0; white-space: nowrap; }
.roster p { margin-top: 0.6rem; }
.roster ul { margin: 0.35rem 0 0; padding: 0; list-style: none; outline: 0; }
.roster li { display: flex; flex-wrap: wrap; gap: 1px 3px; margin: 0; padding: 2px; border-radius: var(--radius); }
.roster li[aria-current="true"] { background: var(--slate); }
.roster .name { display: flex; flex: 1; align-items: center; justify-content: space-between; padding: 0 0.5rem; }
.roster .name:hover span { text-decoration: underline; }

.toggle { display: grid; place-items: center; width: 2rem; height: 1.55rem; border-radius: 5px; color: var(--mist); }
.toggle:hover:enabled { outline: 1px solid var(--mist); }
.toggle:disabled, .toggle[aria-disabled="true"] { opacity: 0.3; }
.toggle[aria-pressed="true"] { color: var(--night); background: var(--mint); }

.notes { display: flex; align-items: center; gap: 2px; touch-action: manipulation; }
.notes small { margin-right: 0.2rem; color: var(--mist); font-size: 0.75rem; white-space: nowrap; }
.notes .toggle { flex: 1; width: auto; font-size: 0.72rem; font-weight: 600; white-space: nowrap; }
.notes .toggle:first-of-type { flex: 1.4; }
.notes .toggle[aria-pressed="false"] { color: var(--cream); background: var(--slate); }

.arranger { display: flex; flex: 1 1 100%; order: 1; touch-action: manipulation; }
.arranger .toggle { flex: auto; width: 1.5rem; color: var(--peach); }

/* Once any tree has a stopping note every row leaves room for one, so the strips still line up. */
.below { display: grid; flex: 1 1 100%; grid-template-columns: 0 1fr; align-items: center; }
.below:empty { display: none; }
.below .strip { grid-column: 2; }
.roster ul:has(.stop) .below { grid-template-columns: 4.4rem 1fr; }

.stop { margin-left: 0.5rem; border: 1px solid; border-radius: 5px; font-size: 0.72rem; font-weight: 600; text-align: center; white-space: nowrap; }
.stop-to { border-style: dashed; color: var(--mist); }
.stop-at { border-color: var(--mint); color: var(--night); background: var(--mint); }
.stop-past { color: var(--peach); }

/* The strips. Each sound has its pad's color, and a shape and a height of its own. */

.strip { display: flex; flex: 1 1 100%; align-items: center; }
.strip small { width: 3.4rem; color: var(--mist); font-size: 0.75rem; text-align: end; white-space: nowrap; }
.roster .strip { padding: 0 0.25rem 1px 0.5rem; }

.round { position: relative; display: flex; flex: 1; height: 23px; overflow: hidden; contain: strict; }
.round span { flex: none; border-radius: 3px; background: #23585a; box-shadow: inset -2px 0 var(--night); }
.round span:nth-of-type(4n + 1) { background: #2f6f6a; }
.round i { position: absolute; min-width: 2px; }
.strip:not(.going) .round { opacity: 0.75; }

.mark-drone { bottom: 1px; height: 4px; background: var(--cream); }

/* A gradient draws the wedge, since hundreds of clip paths slow every frame. */
.mark-pulse {
  bottom: 5px;
  height: 8px;
  background: linear-gradient(to top right, var(--mint) 48%, #0000 56%) 0 0 / min(100%, 9px) 100% no-repeat;
}

.mark-hoot, .mark-high_hoot { box-sizing: border-box; height: 6px; border-radius: 3px; }
.mark-hoot { top: 4px; background: var(--peach); }
.mark-high_hoot { top: 0; border: 2px solid var(--peach); background: var(--night); }
.marker { position: absolute; inset: 0; border-left: 2px solid #ffd66e; will-change: translate; }

.beat { display: flex; flex: none; align-items: center; gap: 0.5rem; height: 23px; }
.lamp, .lamp div { width: 23px; height: 23px; border-radius: 5px; background: var(--slate); }
.lamp div { background: #ffd66e; box-shadow: var(--gloss); }

dialog { color: var(--cream); background: var(--slate); }
dialog p { color: var(--mist); }
dialog button { color: var(--cream); background: var(--night); }
dialog button.danger { color: var(--night); background: var(--peach); }

@media (pointer: coarse) and (max-width: 760px) {
  kbd { display: none; }
}

@media (pointer: coarse) {
  .pad { min-height: 2.9rem; }
  .toggle { width: 2.2rem; height: 2.4rem; }
}

@media (max-width: 760px) and (orientation: portrait) {
  main { grid-template: 60svh auto / minmax(0, 1fr); }
  .panel { border-left: 0; }
}

/* A wider panel has room for every strip at once. */
@media (min-width: 1300px) {
  main { grid-template-columns: minmax(0, 1fr) 30rem; }
  .panel { gap: 0.375rem; }
  .beat { display: none; }
  .pads { grid-template-columns: 2fr repeat(4, 1fr); }
  .pad { padding: 0.4rem 0; }
  .pad:first-child { grid-column: auto; }
  .commands .command { padding-inline: 0.5rem; font-size: 0.8rem; }
  .readout { grid-template: auto auto auto / 5.4rem 1fr 50%; align-items: center; gap: 0.2rem 0; }
  .readout h2 { grid-area: 1 / 1 / 3 / 3; }
  .readout p { display: contents; }
  .eaten { grid-area: 2 / 3; text-align: end; }
  .notes { grid-column: 2 / -1; }
  .arranger { flex: none; order: 0; margin-right: 0.3rem; }
  .toggle { max-height: 1.7rem; }
}
