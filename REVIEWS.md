# Reviews

## 2027-01-08, after Put back was added

Two bugs were found. Neither breaks the order of wrappers, the splitting or a parcel's contents.

### Bugs

1. **While paused, beads stay behind when a change to the map moves their parcels.**
   - Input: set Traffic to 0 and choose Open country. Send HELLO THERE from Ashby to Brill, and
     pause after five seconds. Erase the road, and press Undo. Pick Drop, and tap the bead.
   - Right: the bead is in Ashby. README.md says that pieces on an erased road go back to the town
     that they left, and the card says "Being sorted in Ashby".
   - Seen: the bead and its flag stay out on the road, however long the pause. Tapping it gives
     "Only a piece that's on a road can be dropped." So the picture contradicts the card and the
     warning, and pausing is what the help sheet advises for dropping.
   - Another input: on a first visit, pause, choose The onion and press Undo. The 22 parcels have
     passed to towns, but their beads lie scattered over the fields and roads of Two empires.
2. **A stroke that's begun with one tool can be finished by another, and erase a town.** It takes
   the mouse and the keyboard together, so it will be rare.
   - Input: on Open country, pick Country, press on Ashby and drag upward. With the mouse still
     down, Tab to the Erase button and press Space or Enter. Let go of the mouse.
   - Right: nothing is erased, since nothing was tapped with Erase. The shortcut E ends the stroke.
   - Seen: Ashby and its road are erased, in Chromium as well as in a test's tab.

### For the owner to decide

README.md gives the first four as rules, but each could hurt a user.

- **Put back is usually greyed out unless you pause first.** On Two empires with the usual traffic,
  it was greyed out one second after 392 of 673 drops. For 128 of them it stayed so until the copy
  was made. The button doesn't say why. The ticket is about a slip that's noticed afterwards, so
  should the piece wait for room, or should a drop pause the post?
- **Choosing a map replaces the kept drawing, with no warning.** Undo brings it back, but not after
  a reload. One look at The onion can lose a map that was prepared for a lesson.
- **Erasing a town and undoing it misdelivers its post.** With HELLO THERE on its way from Ashby,
  erase Brill and press Undo. The story ends "Ashby opened “HELLO THERE”.", and no line says why.
- **Dragging a town and undoing it can carry a parcel past a country.** On Open country, make the
  road a tunnel and tap Country two thirds of the way along. Send HELLO THERE, and pause after three
  seconds. Drag Brill up to Ashby, press Undo, and play. It's delivered within two seconds, never
  wrapped or split, though the map is as it was and the road runs through Saffron.
- **A short drag with Road leaves one town and no road, and says nothing.** That was a drag of 70
  pixels over empty ground, in a window 1,180 wide. Should it say "That's too close to another town"?

### Tried, with no fault found

- 200 random sessions of 400 steps, mixing scribbled borders, roads, erasing, drags, Undo, Redo, the
  choice of a map, sends, drops and Put back, both paused and playing. Nothing panicked, no road was
  used both ways, each kept map that was reopened was the same, and every parcel with a route
  arrived.
- 100 busy maps on which up to 12 beads were dropped and all put back while paused. Each then
  matched an untouched twin for 15 seconds, tick for tick.
- Odd messages, strokes of 2,400 points, full storage, a kept map cut short, losing the GPU, and
  both smallest windows.
- In Chromium: shortcuts after Put back greys out, panning by keyboard, and a kept map of 48 towns,
  152 roads and 30 countries. That opens in 3 seconds, and each move of a dragged town takes 0.3.

Not tried: a real GPU or a real phone.
