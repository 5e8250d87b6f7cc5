# A Wrapper for Every Border

A toy for networking beginners, about messages that are carried inside other messages. Parcels roll
between the towns of an island as striped beads. Each country that a parcel enters adds a wrapper in
its own color, and takes it off again on the way out. A parcel that has grown too fat for its road
buds into separately wrapped pieces, which wait for each other at the next town.

    stet run    # serves it at http://127.0.0.1:8080, for a browser that has WebGPU

- **Look.** Tap a bead to see its layers, its pieces and its story. Drag towns, pan and zoom.
- **Draw** countries inside, beside or around others, and roads of four widths. The island grows to
  hold them. Anything can be erased or undone while the parcels keep moving.
- **Send** a message of your own, and follow it.
- **Drop** a piece on its road, and watch the post recover, or put it back.
- Choose the speed, the amount of traffic, and one of four maps. The browser keeps the map, so it
  can be prepared before a lesson.

## The rules

- A letter is 1 thick, and a wrapper is 5. Roads take 12, 18, 23 or 28. A message has at most 12
  letters, so it's only ever the wrappers that make a parcel too fat.
- A parcel wears a wrapper for each country that it's in, with the smallest country's outermost. Its
  sender puts on those that it starts with, and its receiver takes off those that are left.
- A parcel or piece that's waiting in a town is in that town's countries. If they change, its
  wrappers begin to follow within a second at Steady speed, one at a time, and its story tells of
  it. It keeps its place in line so long as it needs the same road. A receiver that has begun
  unwrapping carries on.
- A piece that has finished its road is in the town, even where a border runs between the road's end
  and the town's middle. It takes the town's wrappers while it waits, on a map that's left alone
  too.
- A wrapper is addressed to the first town past its country's border, or to the destination if that
  comes first. A junction reads only the outermost address, and takes the shortest route to it.
  When the map changes, the addresses are written afresh for the next town that will read them.
- A piece is split at the place where it stops fitting, and may be split again at the next border.
  Pieces rejoin at the far end of the road, once they all wear the same countries' wrappers. Where
  wrappers alone would fill a road, it's closed. Nothing is split before it sets out or after it has
  finished its road, however thick it grows. A piece that has reached a town stays in it when the
  town is dragged, unless its road closes.
- In the card's story, each split names the letters of the piece that was cut, and the wrappers that
  it wore at that moment, outermost first. An erased country is "a lost country". The "Put on" and
  "Took off" lines tell only of the leading piece.
- A piece is numbered by its letters' places in the message, from 1 and counting spaces. The card
  shows the pieces in that order, and marks a space as ␣. The leading piece has the first letter.
- Drop chooses the nearest bead in reach when the pointer goes down, and loses that piece when it
  comes up, wherever it has got to. If it has been split meanwhile, the piece with its first letter
  is lost. If it wasn't on a road, or has since left that road, there's a warning instead.
- A change of tool cancels any press. A second finger cancels a press with Drop, wherever it comes
  down, but the shortcuts for Pause, Undo and Redo don't.
- A drop isn't a change to the map, so it's neither undone nor kept. The lost piece holds nothing
  up, and its parcel is still on the way.
- Three seconds later at Steady speed, the town that the piece left makes one copy of it, in that
  town's present wrappers. The copy joins the line for the same road without being read, and is then
  like any other piece. Copies join in the order of their drops, behind any parcel that joins at the
  same moment. Until its copy sets out a piece is missing, and the card gives it the thickness and
  addresses that it last had, or its copy's once that's made.
- The far town rejoins the pieces by number. If they finished the road in another order the story
  gives that, with ties by number.
- When pieces go back, any copy that's owed is made at once, and none follows. If the town that owed
  it was erased, the town that takes over its post makes it.
- With Drop in hand, Put back takes back the latest drop whose copy hasn't been made, in any parcel,
  and the card follows that parcel. It works while paused. Once a copy is made it's too late, since
  the piece would be doubled. A drop that's taken back brings no copy, and the story tells of both.
- The piece returns as far along its road as it was, with the letters, numbers and wrappers that it
  had, and is then like any other piece. If the road has since become shorter than that, the piece
  has finished it. So pausing, dropping pieces and putting them all back changes only the stories.
- If time has passed since the drop, the piece needs room: nothing may be coming the other way on
  its road, and nothing may be nearer to its place than pieces keep on that road. Its own fellows
  may be, if they're in the order of their numbers, as they are after a split.
- Put back is greyed out when there's no such drop, or while the latest has no room. It doesn't
  reach past that one to an earlier drop. Putting back is neither undone nor kept, and a reload or
  the choice of a map forgets the drops.
- A road is a single track, so the two directions take turns. Roads that cross don't meet.
- Borders can't cross or touch, and countries nest up to five deep. Where a road runs exactly along
  a border, that part of it may count as inside or outside.
- A loop is smoothed, and gives way to a border that it grazes. Its border is nowhere more than 60
  from the smoothed loop, nor that loop from it, and no town's middle changes sides. A loop that
  would have to give way more is gray while it's being drawn, and is refused.
- A pointer is needed to draw, erase, send, drop, move a town and choose a bead. A keyboard picks
  tools, pans, zooms and undoes.
- In any window, a tool's hint goes five seconds after the page opens or a tool is picked, even
  while paused.
- A tap goes to a town first, then to the nearest road, and then to the nearest border. A town
  that's being dragged is let go if anything else changes the map.
- A town is all of its square, with its rim, as large as it's drawn when the pointer goes down. A
  small one reaches 54 from its middle. A tap with Country there makes a country around the town.
- Erasing loses no parcel. Pieces on an erased or closed road go back to the town that they left,
  where they're wrapped as the leading piece is and rejoin at once. An erased town's post passes to
  the nearest, and a parcel with no route waits for one. Undoing a town's erasure doesn't give it
  back its post. Choosing a map from the menu starts the post afresh. Undoing that erases the chosen
  map, so its post passes to the earlier map's towns.
- Within a second of any change to the map, even while paused, each bead and flag is where its piece
  is: in its town's square, or at its place on its road. The post itself stays paused.
- The browser keeps the map after every change, including a town's drag, Undo, Redo and the choice
  of a map, and the page reopens on it. Parcels, Undo's history, speed, traffic and the view start
  afresh. A first visit opens Two empires.
- Each open tab carries on with its own map, and the last one changed is the one that's kept.
  Opening the page changes nothing, and nor does a tap that leaves the map as it was.
- If what was kept can't be read, or breaks a rule or a limit of the map, the page opens Two empires
  and says so. If the map can't be kept, the page says so once in that visit, and drawing goes on.
  That happens when the browser's storage is full or refused, or while something lies over
  10,000,000 units out, where its place is too rough to check. A ready-made map is 1,760 wide.
- Woods stop being planted along the roads once they cover the area of about six ready-made maps.
- In any window from 320 by 568 or 568 by 320 upward, the card shows its heading and the outermost
  address, and the rest is reached by scrolling it. It goes back to its top for each new parcel. It
  covers neither the controls nor the map as first shown.
- In those windows, warnings and notices lie over the top of the map, and cover no control. Three
  show at once, or two in a window under 680 high, and older ones wait until there's room. One
  that's repeated is shown only once at a time, and its time starts again.

### Limits

- There are 15 names and colors for countries, so two can share one.
- A name isn't something to tap. The tap goes to what's under it.
- The first view and Reset the view show where the ready-made maps lie, whatever has been drawn.
- Send, tapped on a town with no open road, delivers to that town.
- Routes are measured between towns' rims.

## What's proved

`stet prove` proves these of the post, which is the parcels and their journeys, apart from the
picture of them. They hold through every drop, every putting back, every change to the map and every
tick of the clock. A tick is a sixtieth of a second at Steady speed. Choosing a map from the menu is
left out, since it discards the parcels that were on their way.

- **Wrappers come off in the reverse of the order that they went on,** on every piece and over its
  whole journey. A split gives both pieces the same wrappers, pieces rejoin only when they all wear
  the same ones, and none is left at delivery. A dropped piece takes its wrappers with it, and its
  copy starts afresh.
- **A piece is split only when it won't fit** the road that it's on, inside the wrappers of the
  countries there. The front piece then fits exactly, and neither is empty. The split is recorded
  with that piece's own letters, wrappers and thickness, and the width of the road.
- **Contents are complete and in order.** The pieces' letters, read in order and counting any piece
  that's missing, are always exactly the parcel's message. That's also what is delivered. A piece's
  numbers are its letters' places in the message.
- **No parcel is lost or doubled.** Each one that was sent is either on its way or was delivered,
  just once, with its own sender and message.
- **Each drop that isn't taken back brings exactly one copy, and nothing else brings any.** Any
  piece on a road can be dropped, and no other can. A drop changes no other piece. The copy is made
  three seconds later at Steady speed, or at once if its parcel goes back before then. It has the
  same letters and numbers, and its town's wrappers. Until it sets out it isn't moved or split, and
  the pieces don't rejoin unless they go back.
- **Drop loses only a piece that has the pressed one's mark:** the same parcel, first letter, road
  and time of joining the line for it. It loses that piece whenever it's on the road, and otherwise
  changes nothing. That the mark stays with the pressed piece or its front part, until that leaves
  the road, is only tested.
- **Put back returns the latest dropped piece whose copy hasn't been made, and changes no other.**
  The piece has the letters, numbers and wrappers that it had, and is as far along its road.
- Put back refuses that piece just when time has passed and it has no room, as the rules above say.
  The distance that counts as too near is only tested.
- Dropping one piece and putting it straight back leaves its parcel as it was, but for the story.
  That the whole post then goes on as if untouched, after any number of drops, is only tested.
- No piece moves on while it's too thick for its road, or wrongly wrapped for where it is. A parcel
  finishes a road only when all its pieces have reached the end. A drag can bring that end to them,
  though, and they stay in the town when it's moved away again, skipping any countries between.
- In a tick, a piece gains or loses at most one wrapper, unless it's a copy that's being made. The
  change is toward the wrappers of the place where it is, or toward none once its receiver is
  unwrapping it.
- Whatever is in line for a road, or waiting for the rest of its parcel, takes such a step toward
  its town's wrappers at least once a second at Steady speed.
- A town sends a parcel on only once it's wrapped for that town, and chooses the road by the
  outermost address. While the parcel is in line it isn't split, and keeps its time of joining. That
  the line is served in that order is only tested.
- A change to the map splits nothing, and gives a parcel another receiver only if its own has gone.
  A parcel in line keeps its place just when its road is still open and still the one that it needs.
  On a road that stays open, pieces keep their letters and wrappers, and a copy keeps its turn.
- The post runs on the map as it's drawn now, with the same towns, roads and widths. It leaves out
  just the roads that wrappers alone would fill. A town is in the countries around its middle, and
  so is each part of a road between two borders.
- A new town or country is never taken for an earlier one, even after Undo, Redo or the choice of a
  map.
- A loop that's accepted makes a country around just the towns that the smoothed loop is around, and
  has passed the check that each lies within 60 of the other. That check's measuring is only tested,
  and so is that a loop which only grazes a border is accepted.
- A bare message of 12 letters fits every road.
- A map has at most 30 countries, none too small and none crossing another. Two towns have at most
  one road, and each town has a name of its own from the list of 48. This holds of a kept map too,
  whatever text the browser gives back, and one that opens has a town. That countries nest no more
  than five deep is only tested.

The rules are written out in site/src/post, in story.stet, ticks.stet, redraws.stet and losses.stet,
and in `Mark.is_on`, `draw_country`, `Network.is_of` and `Revisions`.

### Where the proofs stop

- They say what may happen to a parcel, and not that it moves on or arrives.
- They know a wrapper by its country, and take its address and the routes as given. So they don't
  say that a parcel is delivered to the right town, or that it goes by a shortest route.
- They take the geometry as given: whether a border holds a point, where it meets a road or another
  border, and which of two countries is larger. Nor do they cover a road's length, or how far along
  it each border falls.
- They stop short of the page and the picture. So they don't cover where a bead is drawn, which bead
  a tap finds, or the card's words. The page is trusted to undo and load maps only through
  `Revisions`.
- They don't rule out a crash. A few things are checked as the page runs, and stop it if they're
  false, such as that a parcel's town and road are on the map, and that a road has some length.

## What's only tested

Random tests use a row of five towns, and drawn maps that have junctions, nests and countries side
by side. map/survey.tests measures a map again with geometry and routing of its own.

- That the countries of each town and each pace of road, the closed roads and the shortest routes
  agree with that survey.
- That on a map that's left alone, each letter of a parcel is wrapped, cut, read and delivered just
  as the survey calls for. Addresses are compared too, except where two routes tie.
- That a parcel does arrive, and at the right town, even while the map is changed and pieces
  are dropped and put back at random, and that an erased town's post passes to the nearest.
- That after a change to the map, a parcel that's being sorted or has no route soon wears the right
  wrappers, addresses lie ahead of their parcels, and a piece that's wrapped as the leading one is
  has the same addresses.
- That a line of parcels and copies is served in order, that no road is used in both directions at
  once, and that parcels and copies keep their distance, even with pieces being put back.
- That copies are made in the order of their drops, that a lost piece holds nothing up, and that a
  rejoining tells the order in which the pieces finished.
- That with nothing dropped, a busy minute on each ready-made map goes just as it did before there
  were drops, tick for tick. With nothing put back, three runs of random drops go just as they did
  before there was Put back.
- That a road has the right countries even where a border is drawn along it.
- That borders are kept apart and don't nest too deeply, even if a loop is repeated exactly, and the
  other refusals of the drawing tools.
- That random ovals' borders lie within 60 of their smoothed loops as the survey measures them, and
  that a loop which strays too far is gray.
- That a map comes back from a reload just as it was drawn, and that parcels have the same stories
  on it. That the page keeps it after every kind of change, and what two tabs do.
- That a kept map is refused if it's nested too deeply, crowds its towns or is spoiled in some other
  way, and that one that opens doesn't crash the page, up to the fullest and the farthest.
- That each split's line has the letters and wrappers of the piece that was cut, on changing maps.
- That the card and the controls are in reach in small windows, with a mouse or a touch screen, and
  that notices can be read there, cover no control and aren't doubled.
- That a press goes to the town whose square it's on, whatever its size, and that another tool or a
  second finger cancels a press.
- That every bead is in its place a second after a change to the map, and the post stays paused.
- That a tap acts on the bead, road or border under it, that dropping and putting back aren't kept
  or undone, and that Undo and Redo bring back what was there.
- That a bead which is put back shows where it was, that the card follows it, and that a reload or
  the choice of a map forgets the drops.
- The picture and the page, including the words that the card makes of a parcel's events. Tests open
  it with a software GPU, read its colors and its words, and use its tools. It hasn't been tried on
  a real GPU.

## The code

Start with site/src/world.stet. Beside it are these folders.

| Folder | What it has |
|-|-|
| rules | Wrappers and parcels, in whole numbers |
| map | Borders, towns, roads and routes, how a stroke changes them, Undo, and the map as text |
| post | Journeys, queues, senders and reports, and the rules that they're proved to keep |
| motion | The beads that follow the post smoothly |
| picture | The shaders |
| page | The controls, the labels, the card, the notices, and keeping the map in the browser |

The page uses Stet's look, icons, menus, dialog, toasts, tooltips, shortcuts, gestures and undo. It
leaves out extra/zoomable, which is for a picture that has edges. This map has none, and the same
pointer has to draw on it. It also uses `Storage` in place of `storage.slot`, which makes every tab
follow one value.

saved/ records the form of a kept map, so that `stet check` refuses a form that can't read one.
