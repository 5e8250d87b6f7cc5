# Reviews

## 2027-01-08, after Put back was added

Two bugs were found. Neither breaks the order of wrappers, the splitting or a parcel's contents.

### Bugs

1. **While paused, beads stay behind when a change to the map moves their parcels.**
   - Input: set Traffic to 0 and choose Open country. Send HELLO THERE from Ashby to Brill, and
     pause after five seconds. Erase the road, and press Undo. Pick Drop, and tap the bead.
   - Right: the bead is in Ashby. README.md says that pieces on an erased road go back to the town
     that they left, and the card says "Being sorted in Ashby".
   - Seen: the bead and its flag stay out on the road, however long the pause. Tapping it gives
     "Only a piece that's on a road can be dropped." So the picture contradicts the card and the
     warning, and pausing is what the help sheet advises for dropping.
   - Another input: on a first visit, pause, choose The onion and press Undo. The 22 parcels have
     passed to towns, but their beads lie scattered over the fields and roads of Two empires.
2. **A stroke that's begun with one tool can be finished by another, and erase a town.** It takes
   the mouse and the keyboard together, so it will be rare.
   - Input: on Open country, pick Country, press on Ashby and drag upward. With the mouse still
     down, Tab to the Erase button and press Space or Enter. Let go of the mouse.
   - Right: nothing is erased, since nothing was tapped with Erase. The shortcut E ends the stroke.
   - Seen: Ashby and its road are erased, in Chromium as well as in a test's tab.

### For the owner to decide

README.md gives the first four as rules, but each could hurt a user.

- **Put back is usually greyed out unless you pause first.** On Two empires with the usual traffic,
  it was greyed out one second after 392 of 673 drops. For 128 of them it stayed so until the copy
  was made. The button doesn't say why. The ticket is about a slip that's noticed afterwards, so
  should the piece wait for room, or should a drop pause the post?
- **Choosing a map replaces the kept drawing, with no warning.** Undo brings it back, but not after
  a reload. One look at The onion can lose a map that was prepared for a lesson.
- **Erasing a town and undoing it misdelivers its post.** With HELLO THERE on its way from Ashby,
  erase Brill and press Undo. The story ends "Ashby opened “HELLO THERE”.", and no line says why.
- **Dragging a town and undoing it can carry a parcel past a country.** On Open country, make the
  road a tunnel and tap Country two thirds of the way along. Send HELLO THERE, and pause after three
  seconds. Drag Brill up to Ashby, press Undo, and play. It's delivered within two seconds, never
  wrapped or split, though the map is as it was and the road runs through Saffron.
- **A short drag with Road leaves one town and no road, and says nothing.** That was a drag of 70
  pixels over empty ground, in a window 1,180 wide. Should it say "That's too close to another town"?

### Tried, with no fault found

- 200 random sessions of 400 steps, mixing scribbled borders, roads, erasing, drags, Undo, Redo, the
  choice of a map, sends, drops and Put back, both paused and playing. Nothing panicked, no road was
  used both ways, each kept map that was reopened was the same, and every parcel with a route
  arrived.
- 100 busy maps on which up to 12 beads were dropped and all put back while paused. Each then
  matched an untouched twin for 15 seconds, tick for tick.
- Odd messages, strokes of 2,400 points, full storage, a kept map cut short, losing the GPU, and
  both smallest windows.
- In Chromium: shortcuts after Put back greys out, panning by keyboard, and a kept map of 48 towns,
  152 roads and 30 countries. That opens in 3 seconds, and each move of a dragged town takes 0.3.

Not tried: a real GPU or a real phone.

## 2027-01-08, a second look: drawing, aiming and phones

Two more bugs were found, both in Chromium. Neither breaks the order of wrappers, the splitting or a
parcel's contents, and Undo takes back what each does. The code hasn't changed since the review
above, so its findings stand too.

Places are in the map's units. In a window of 1,180 by 680, the place (x, y) is at the pixel
(330 + x / 2, 35 + y / 2).

### Bugs

1. **A loop that cuts right across borders can be accepted, as a country that wasn't drawn.**
   - Input: on Two empires, pick Country, and draw a circle of radius 350 around Ely, which is at
     (820, 250). It runs by Brill, Dent, Kew and Jura, and cuts through five countries.
   - Right: it's refused with "Borders can't cross.", as a circle of radius 300 is. README.md says
     that borders can't cross, and the tests allow a loop to give way only where it grazes one.
   - Seen: the stroke is shown in Orchid, as one that will be accepted, and there's no warning. The
     new country is a three-armed strip between Saffron and Cobalt, with under two fifths of the
     circle's area. Its only town is Jura. Ely, at the circle's center, is outside it, and a parcel
     from Brill to Ely gets no Orchid wrapper. Radii of 325 and 400 also give just Jura.
   - It can grow, too. A circle of radius 475 around Frome (470, 820) also takes in Ashby, Brill and
     Ely, which were outside it, and closes a road. An oval around Ince and Nairn gets only Ince.
   - It's common. Of 1,500 random ovals on Two empires, 558 were accepted. In those, there were 238
     cases of a town that was over 75 units from the stroke and ended on the other side of it. One
     long road and The onion do it too. Open country, which has no borders, never did.
2. **Erase on the outer part of a busy town erases the country under it.**
   - Input: on a first visit, pause after three seconds, when Brill's square has swollen to hold its
     crowd. Pick Erase, and tap the square's dark surface at (500, 160), 60 above its middle.
   - Right: Brill is erased. README.md says "A tap goes to a town first".
   - Seen: Brill stays, and Coral is erased. A tap 50 from the middle erases Brill, and taps at 56,
     60 and 66 erase Coral, though a square is drawn with a radius of up to 74. With Traffic at 8,
     about a third of this map's squares are over 60 at any time.

### For the owner to decide

- **Drop takes the bead that's there when the button comes up, and not the one that was pressed.**
  On the ticket's tunnel map, after six seconds, press on the very middle of HELLO T while it moves.
  HERE is dropped if the click lasts 83 ms or more at Fast, or 250 ms at Steady. This may be one
  reason for the ticket's "I sometimes drop the wrong one".
- **On a phone, a missed Drop covers Pause for over five seconds.** At 390 by 844 and at 320 by 568,
  the warning lies over the button, and a tap on its middle does nothing. Three misses stack three
  warnings over the controls. Pausing is what the help sheet advises for dropping.
- **Erase on a name can erase something else.** On Two empires, the right end of the label ROSE
  erases Cobalt, and that of FERN erases Rose. The name "Ely" erases Saffron.
- **A kept map can reopen as empty sea.** On Open country, pan about 5,600 to the east, lay a road
  there, erase Ashby and Brill, and reload. Nothing is in sight, even after "Reset the view" or
  zooming right out, and nothing says which way to pan. Should those views fit the map that's drawn?
- **Two nested countries can have the same name and color.** Tap out 15 countries, the first on
  Ashby, and draw a 16th around them all. A split then reads "wrapped by Saffron and Saffron".
  README.md allows 30 countries, and doesn't say that there are only 15 names.
- **Send on a town with no open road delivers the parcel to that same town,** with no word of why.
  Erase the road of Open country and tap Ashby: "Posted in Ashby.", "Ashby opened “HELLO THERE”."
- **Dragging a town can close a road with no explanation.** The Country and Road tools say "A road
  has closed" and how to open it, but a drag that pulls a lane through four countries says nothing.
- **A parcel that's sent while paused has a card, but no bead or flag** until time goes on.

### Tried, with no fault found

- Twenty minutes of post at Traffic 8 on each ready-made map. Nothing jammed: the longest wait in
  line was 41 seconds, and no parcel was on its way for more than 100.
- About 3,000 taps with Country on each of those maps. None was refused as too deep where a smaller
  country had room.
- In Chromium, with a mouse or an emulated touch screen: taps that slip by up to 4 or 10 pixels, a
  pinch that starts on a town, two fingers with each tool, and letting go over the sidebar.
- Shortcuts after using the slider, the menu and the message box, Undo's key while the help sheet is
  open, and Redo after a tap that changes nothing.
- Dark mode, a pixel ratio of 2, turning a phone, windows down to 1 by 1, and a map of one town.

Not tried: a real GPU or a real phone. Nor was a right-click's menu, which headless Chromium doesn't
show. When the release of that button was left out by hand, the map followed the mouse with no
button down, so that's worth a try in a real window.
