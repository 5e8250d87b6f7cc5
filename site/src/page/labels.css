/* Lengths here are in the map's units, since the whole layer is scaled with it. */
.labels { position: fixed; top: 0; left: 0; transform-origin: 0 0; pointer-events: none; user-select: none; }
span { position: absolute; translate: -50% -50%; white-space: pre; color: var(--ink); }
.town { font: italic 700 21px var(--font-heading); -webkit-text-stroke: 5px #fffcf2d0; paint-order: stroke; }

.country {
  padding: 0 10px; border: 4px solid; border-radius: 20px; background: var(--chalk);
  font: 700 14px/22px var(--font-sans); letter-spacing: 0.1em; text-transform: uppercase;
}

.delivery {
  padding: 1px 9px; border-radius: 12px 12px 12px 2px; background: white;
  box-shadow: 0 2px 6px #1f243866; font: 700 15px/22px var(--letters);
}

.pin {
  translate: -50% -100%; padding: 1px 10px; border: 2px solid var(--ink); border-radius: 8px;
  background: #fff27a; font: 700 18px/26px var(--letters);
}

.pin::after { content: ""; position: absolute; top: 100%; left: calc(50% - 8px); border: 8px solid transparent; border-top-color: var(--ink); }
