.parcel { min-height: 0; overflow-y: auto; }
h2 { font: 700 15px/1.3 var(--font-heading); }

.layer { padding: 0 6px 6px; border-radius: 10px; color: #10131f; }
.contents { padding-bottom: 0; background: white; box-shadow: inset 0 0 0 1px #1f243840; }
.contents b { font-family: var(--letters); white-space: pre; }
.address { display: flex; justify-content: space-between; gap: 8px; padding: 3px 4px; font-size: 13px; }
.parcel > .layer > .address b::after { content: " · junctions read this"; font: italic 11px var(--font-sans); }
.parcel > .contents > .address b::after { content: none; }

/* The road is drawn behind the pieces, to the same scale. */
.pieces { position: relative; display: flex; flex: none; justify-content: safe center; gap: 4px; overflow-x: auto; }
.road { position: absolute; top: 39px; inset-inline: 0; translate: 0 -50%; border-radius: 4px; background: #343b54; }
figure { position: relative; margin: 0; display: grid; flex: none; gap: 0; justify-items: center; }
circle { stroke: #1f243880; stroke-width: 0.6; }
figcaption { margin: 0; color: var(--ink); font: 700 12px/18px var(--letters); white-space: pre; }
.numbers { order: 1; color: var(--muted-foreground); font-size: 11px; line-height: 12px; }
.missing circle { stroke: #f4584a; stroke-width: 2; stroke-dasharray: 5 3; }
.missing figcaption { color: var(--muted-foreground); font-weight: 400; }
.fit { font-size: 12px; text-align: center; }

.story { margin: 0; padding: 8px 0 0; min-height: 60px; max-height: 190px; overflow-y: auto; list-style: none; border-top: 1px solid var(--border); }
/* Spaces are letters too, so a run of them is shown in full. */
.story li { margin: 0; white-space: pre-wrap; font-size: 12.5px; line-height: 1.6; color: var(--muted-foreground); }
.story li:first-child { color: var(--ink); font-weight: 600; }

/* A small card scrolls as a whole, since it has no room for a part that scrolls by itself. A shadow
   along its foot shows while there's more below. */
@media (max-width: 800px), (max-height: 400px) {
  .parcel {
    background:
      linear-gradient(var(--chalk), var(--chalk)) bottom / 100% 16px no-repeat local,
      linear-gradient(transparent, #1f243859) bottom / 100% 16px no-repeat var(--chalk);
  }

  .story { flex: none; max-height: none; }
}
