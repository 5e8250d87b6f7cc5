# A Wrapper for Every Border

A toy for networking beginners, about messages that are carried inside other messages. Parcels roll
between the towns of an island as striped beads. Each country that a parcel enters adds a wrapper in
its own color, and takes it off again on the way out. A parcel that has grown too fat for its road
buds into separately wrapped pieces, which wait for each other at the next town.

    stet run    # serves it at http://127.0.0.1:8080, for a browser that has WebGPU

- **Look.** Tap a bead to see its layers, its pieces and its story. Drag towns, pan and zoom.
- **Draw** countries inside, beside or around others, and roads of four widths. The island grows to
  hold them. Anything can be erased or undone while the parcels keep moving.
- **Send** a message of your own, and follow it.
- Choose the speed, the amount of traffic, and one of four maps. A drawing isn't kept after a reload.

## The rules

- A letter is 1 thick, and a wrapper is 5. Roads take 12, 18, 23 or 28. A message has at most 12
  letters, so it's only ever the wrappers that make a parcel too fat.
- A parcel wears a wrapper for each country that it's in, with the smallest country's outermost. Its
  sender puts on those that it starts with, and its receiver takes off those that are left.
- A parcel or piece that's waiting in a town is in that town's countries. If they change, its wrappers
  begin to follow within a second at Steady speed, one at a time, and its story tells of it. It keeps
  its place in line so long as it needs the same road. A receiver that has begun unwrapping carries on.
- A piece that has finished its road is in the town, even where a border runs between the road's end
  and the town's middle. It takes the town's wrappers while it waits, on a map that's left alone too.
- A wrapper is addressed to the first town past its country's border, or to the destination if that
  comes first. A junction reads only the outermost address, and takes the shortest route to it.
  When the map changes, the addresses are written afresh for the next town that will read them.
- A piece is split at the place where it stops fitting, and may be split again at the next border.
  Pieces rejoin at the far end of the road, once they all wear the same countries' wrappers. Where
  wrappers alone would fill a road, it's closed.
  Nothing is split before it sets out or after it has finished its road, however thick it grows.
  A piece that has reached a town stays in it when the town is dragged, unless its road closes.
- A road is a single track, so the two directions take turns. Roads that cross don't meet.
- Borders can't cross, and countries nest up to five deep.
- Erasing loses no parcel. Pieces on an erased or closed road go back to the town that they left,
  where they're wrapped as the leading piece is and rejoin at once. An erased town's post passes to
  the nearest, and a parcel with no route waits for one. Choosing a map from the menu starts the
  post afresh.

## What's proved

`stet prove` proves these, of site/src/rules, post/trip.stet and post/traffic.stet.

- **Wrappers come off in the reverse of the order that they went on.** One is put on or taken off
  only at the outside. A split gives both pieces the same wrappers, and a rejoined parcel keeps its
  first piece's.
- **A piece is split only when it won't fit** the width that it's tried against. The front piece then
  fits exactly, and neither is empty. No piece advances while it's too thick for that width, or
  wrongly wrapped for the countries that it's said to be in.
- **Contents are complete and in order.** The pieces' letters, read in order, are always exactly the
  parcel's message, and whatever is delivered is that message.
- A tick spent in line never splits a parcel, or changes the road that it's waiting for or the time
  at which it joined the line.
- The number of parcels sent is the number delivered plus the number on their way.

## What's only tested

- That those rules are given the right road's width and length, and the right countries.
- That after a change to the map, waiting parcels and pieces soon wear the right wrappers, their
  addresses lie ahead of them, a line keeps its order, and a piece that has finished its road stays
  there uncut while that road is open.
- That a parcel does arrive, and at the right town, even while the map is changed at random.
- That junctions go by the outermost address, and that parcels don't meet on a road while the map is
  left alone.
- That borders don't cross or nest too deeply.
- The picture and the page. Tests open it with a software GPU, read its colors and its words, and use
  its tools. It hasn't been tried on a real GPU.

## The code

Start with site/src/world.stet. Beside it are these folders.

| Folder | What it has |
|-|-|
| rules | Wrappers and parcels, in whole numbers |
| map | Borders, towns, roads and routes, and how a stroke changes them |
| post | Journeys, queues, senders and reports |
| motion | The beads that follow the post smoothly |
| picture | The shaders |
| page | The controls, the labels and the card |

The page uses Stet's look, icons, menus, dialog, toasts, tooltips, shortcuts, gestures and undo. It
leaves out extra/zoomable, which is for a picture that has edges. This map has none, and the same
pointer has to draw on it.
