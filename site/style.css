@import "stet/look";
@palette { color: #e9b43c; gray: warm }

html, body { margin: 0; height: 100%; overflow: hidden; background: #22301c; }
main, canvas { position: fixed; inset: 0; width: 100%; height: 100%; }
main { display: flex; flex-direction: column; justify-content: space-between; gap: 4px; padding: 8px; }
canvas { touch-action: none; cursor: grab; outline-offset: -3px; }
canvas.drawing { cursor: crosshair; }
.toasts { --toasts-inset: auto 8rem 3rem auto; }

.panel {
  display: flex;
  align-items: center;
  gap: 2px;
  padding: 4px;
  border-radius: 12px;
  color: #f6efdc;
  background: rgb(24 28 18 / 0.88);
  box-shadow: 0 2px 12px rgb(0 0 0 / 0.3);
  pointer-events: auto;
  user-select: none;
}
.panel button[aria-pressed="true"] { color: #241c08; background: #f0c250; }
.no-gpu { position: fixed; top: 50%; left: 50%; padding: 1rem 1.5rem; translate: -50% -50%; }

/* The bars themselves let the pointer through to the farm. */
.dashboard, .toolbar { position: relative; display: flex; flex-wrap: wrap; gap: 6px; pointer-events: none; }
.dashboard { justify-content: space-between; font-variant-numeric: tabular-nums; line-height: 1.25; }
.toolbar { justify-content: center; }

.squad-sizes { position: fixed; inset: 0; margin: 0; padding: 0; list-style: none; pointer-events: none; user-select: none; }
.squad-sizes li { position: absolute; width: 22px; margin: 0; border-radius: 50%; font-size: 14px; font-weight: 700; line-height: 22px; text-align: center; color: #f6efdc; background: rgb(24 28 18 / 0.88); translate: -50% -50%; }

/* The camera fits the whole map into this. */
.gap { flex: 1; pointer-events: none; }

h1 { width: 6.2em; margin: 2px 0 2px 10px; font: italic 600 16px/1.15 Georgia, serif; color: #f0c250; }
dt, .fleet small { font-size: 11px; color: inherit; opacity: 0.75; }

.ledger { display: flex; gap: 0; margin: 0 10px; }
.ledger div { position: relative; min-width: 4.2em; }
.ledger div + div { margin-left: 22px; }
.ledger div + div::before { content: "+"; position: absolute; bottom: 0; left: -17px; opacity: 0.55; }
.ledger div:last-child::before { content: "="; }
.ledger div:last-child dd { color: #f0c250; }
.ledger dd { margin: 0; font-weight: 600; }

.fleet { overflow-x: auto; scrollbar-width: none; }
.fleet button { display: grid; grid-template-columns: 1fr; gap: 1px; flex: none; width: 104px; padding: 2px 8px 4px; border-radius: 8px; font-size: 12px; white-space: nowrap; }
.tank { height: 4px; margin-top: 2px; overflow: hidden; border-radius: 2px; background: #4c4c3a; }
.tank span { display: block; height: 100%; background: #f0c250; }
[aria-pressed="true"] .tank span { background: white; }

.over-tools { display: grid; grid-template: "start hints zoom" / 1fr auto 1fr; align-items: end; gap: 6px; flex-basis: 100%; }
.hints { display: grid; grid-area: hints; align-items: end; }
.hint { grid-area: 1 / 1; visibility: hidden; }
.hint p { width: fit-content; margin: 0 auto; padding: 2px 10px; border-radius: 10px; font-size: 12px; text-align: center; color: #f6efdc; background: rgb(24 28 18 / 0.7); }
.hint .keys { margin-bottom: 4px; visibility: hidden; }
.hint.picked, canvas:focus-visible ~ .toolbar .picked .keys { visibility: visible; }
.carts { display: flex; align-items: center; justify-content: end; gap: 8px; width: 150px; margin-right: 8px; white-space: nowrap; }
.carts input { width: 84px; }

.going-back { grid-area: start; justify-self: start; padding: 2px; white-space: nowrap; }
.zoom { grid-area: zoom; justify-self: end; pointer-events: auto; }
.zoom > * { position: static; }

/* A second row would leave little of a short window for the map. */
@media (900px <= width < 1190px) and (height < 760px) {
  .dashboard { flex-wrap: nowrap; }
  h1 { display: none; }
  .ledger { font-size: 12px; }
  .ledger div { min-width: 4em; }
  .fleet button { width: 86px; padding-inline: 4px; }
}

/* This keeps the tools and the settings in one row for longer. */
@media (width < 960px) {
  .toolbar > .panel button { padding-inline: 7px; }
}

/* Here there's hardly any room between the bars, so the map goes under them. */
@media (height < 480px) {
  .gap { position: fixed; inset: 28px 0; }
}

@media (max-width: 640px) {
  .over-tools { grid-template: "hints hints" "start zoom" / 1fr auto; }
  .toasts { --toasts-inset: auto 1rem 9rem auto; }
  .carts { width: 132px; font-size: 12px; }
  h1 { display: none; }
  .dashboard .panel:first-child { flex: 1; justify-content: center; font-size: 12px; }
  .toolbar button { padding-inline: 8px; font-size: 12px; }
  .toolbar > .panel button { padding-inline: 6px; }
}
