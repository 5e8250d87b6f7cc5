@import "stet/look";
@palette { color: #1d5f7a; gray: warm }

:root {
  --radius: 10px;
  --font-size: 14px;
  --font-heading: Georgia, "Liberation Serif", serif;
  --letters: Menlo, Consolas, "DejaVu Sans Mono", monospace;
  --ink: #1f2438;
  --chalk: #fffcf2;
}

html, body { margin: 0; height: 100%; overflow: hidden; background: #174a63; }
canvas { position: fixed; inset: 0; width: 100%; height: 100%; touch-action: none; }
.no-gpu { position: fixed; top: 45%; left: 50%; translate: -50%; }

.panel {
  padding: 14px; border-radius: 14px; background: var(--chalk); color: var(--ink);
  box-shadow: 0 4px 18px #0b1f2e59; pointer-events: auto;
}

.sidebar {
  position: fixed; inset: 0 auto 0 0; width: 312px; padding: 12px; box-sizing: border-box;
  display: flex; flex-direction: column; gap: 10px; pointer-events: none;
}

.sidebar .panel { display: flex; flex-direction: column; gap: 9px; }
.sidebar :is(h1, h2, p) { margin: 0; }
h1 { font: 700 23px/1.1 var(--font-heading); }
.lede, .tally { font-size: 13px; line-height: 1.35; font-variant-numeric: tabular-nums; }
.controls, .controls label { display: flex; align-items: center; gap: 8px; min-width: 0; }
.controls > button { min-width: 76px; }
.controls > :last-child, .controls input, .controls .segmented button { flex: 1; min-width: 0; }

canvas { cursor: crosshair; }
canvas.looking { cursor: grab; }

.toolbar {
  position: fixed; inset: auto 0 10px 300px; pointer-events: none;
  display: flex; flex-direction: column; align-items: center; gap: 6px;
}

.toolbar .panel { display: flex; align-items: center; gap: 2px; padding: 5px; }
.tool[aria-pressed="true"] { background: var(--ink); color: var(--chalk); }
.gauge { width: 20px; border-radius: 2px; background: currentColor; }
.hint { margin: 0 8px; padding: 2px 12px; border-radius: 12px; font-size: 13px; text-align: center; background: #10293ae0; color: var(--chalk); }
.toolbar .draft { gap: 8px; padding-left: 14px; }
.draft input { width: 17ch; font: 700 16px var(--letters); text-transform: uppercase; }

/* Notices lie over the top of the map, where there are no controls. */
.toasts { --toasts-inset: 1rem 1rem auto auto; }
.toast :is(button:not(.toast-dismiss), kbd) { display: none; }

.help { width: 40rem; background: var(--chalk); }
.help h2 { outline: none; font: 700 20px var(--font-heading); }
.help p { color: var(--ink); }
.help dl { display: block; columns: 2 14rem; column-gap: 2rem; }

/* In a narrow or a low window, the controls shrink to leave room for the card. */
@media (max-width: 800px), (max-height: 400px) {
  .sidebar { width: 306px; padding: 6px; gap: 6px; }
  .sidebar .panel { padding: 8px 10px; gap: 5px; }
  h1 { font-size: 17px; }
  .sidebar :is(.lede, .tally) { display: none; }
  .toasts { --toasts-inset: 2px 6px auto auto; max-width: calc(100% - 12px); }
  .toast { margin: 4px 0 0; padding: 4px 4px 4px 10px; gap: 4px; font-size: 13px; line-height: 16px; }
}

/* A narrow window that's on its side has a slimmer sidebar. viewport.stet fits the map beside it. */
@media (min-width: 568px) and (max-width: 800px) and (orientation: landscape) {
  .sidebar { width: 254px; }
  h1 { font-size: 15px; }
  .controls button { padding-inline: 4px; font-size: 13px; }
  .controls .segmented button { flex: auto; }
  .toolbar { left: 248px; }
  .toasts { max-width: calc(100% - 260px); }
}

/* Any other narrow window has it as a strip along the top. */
@media (max-width: 567.9px), (max-width: 800px) and (orientation: portrait) {
  .sidebar { inset: 0 0 auto; width: auto; max-height: 40%; }
  .toolbar { left: 0; }
  .toasts { --toasts-inset: calc(40% - 4px) 6px auto; width: auto; }

  /* The menu of maps hangs below a short strip. */
  main:has([role="menu"]) .toasts { --toasts-inset: max(40% - 4px, var(--menu-foot, 294px)) 6px auto; }
}

/* The shortest strips give the title's room to the card. Screen readers still find it. */
@media (max-width: 567.9px) and (max-height: 640px), (max-height: 640px) and (orientation: portrait) {
  h1 { position: absolute; opacity: 0; pointer-events: none; }
  main { --menu-foot: 272px; }
}

/* The tools run out of room beside the sidebar a little sooner, and a touch screen's are larger. */
@media (max-width: 980px), (max-width: 1080px) and (pointer: coarse) {
  .toolbar .panel:not(.draft) { gap: 0; max-width: calc(100% - 4px); box-sizing: border-box; }
  .tool { flex: none; align-self: stretch; justify-content: end; flex-direction: column; gap: 0; height: auto; padding: 4px 6px; font-size: 11px; }
  .toolbar .icon { flex: 0 1 auto; width: 32px; min-width: 24px; }
}

@media (max-width: 390px), (min-width: 568px) and (max-width: 640px) and (orientation: landscape) {
  .tool { padding-inline: 3px; }
}
