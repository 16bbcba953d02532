# Notes
README.md explains the terms, and gives the rules that aren't here.

## Rules that must always hold
1. Two pieces of copper connect only if their shapes touch on a layer that both are on. The smallest gap is a gap, and a single shared point is a contact. Neither the zoom nor calling a via bare changes a connection, a route or a length.
2. Lighting a connection lights all of it, on every layer, and nothing else.
3. A route runs from one marked pad to the other over copper that connects, and there is one whenever the pads are connected.
4. A suggested spot is always on exposed copper, and clear of every part on the face that's named. It's on a place on the route, and never on a marked pad or a side branch. No other place that's on the route and in doubt is over 0.001 mm nearer to halfway.
5. With one break that parts the marked pads, true readings, wherever and in whatever order they're taken, are never said not to fit. They leave a cut track yellow, and a cracked via or through pad red and counted, even a marked one. That goes for readings that were kept when a mark moved, too.
6. Moving a mark never adds a reading at a place where none was given.
7. A reading that's been taken back never clears any copper.
8. Flipping the board keeps the cursor on the same physical spot, and so does zooming.
9. No lit track hides any of the yellow, whichever is in front.
10. Nothing but a suspect via or through pad is painted red.

## Other rules
### Boards
- A file with a mistake or with nothing in it is refused whole. Pads' names are unique, and a number that needs more than six decimals is refused and not rounded.
- The two words after a via's diameter are always its layers, even if one is named `bare`.
- A part conducts nothing, so there's no route through a resistor or a fuse.
- A via or a through pad is solid copper on each of its layers, and joins them. Its hole isn't cut out. Pads that merely lie on opposite faces don't connect.
- A pad's spots are its center, and then its left, right, upper and lower tips, as seen from the top. Each tip is on a center line, 0.1 mm inside the edge. A direction in which the pad measures 0.2 mm or less has none. A bare via's only spot is its center.
- A place is exposed on a face of the board if it has copper on that face, isn't listed as `covered`, and has a spot that's clear of every part on that face, edges included.

### Routes
- Any pad can be marked, even a hidden one. A bare via can't be, but otherwise a hunt treats it as a through pad. It's called `via (12.5, 0)`, by its exact center without trailing zeros.
- A route is measured along the center lines of tracks and through the centers of pads and vias. Changing layers adds no length. Lengths are compared to within about 10 nm for each piece.
- A route goes through a large pad's center, and doesn't cut across it. So it follows a track along a long pad's edge as far as the middle, and pads on that stretch are on the route, though the long pad bypasses them.
- A route changes tracks where their center lines are nearest. If they draw apart by less than 1 in 2, it may also step straight across at the first point where they touch. Unless they're parallel, that needn't be the best point, so the route back may differ in length.
- A route doesn't leap from a track's end to another track if a piece that carries on from that end brings it nearer. So it follows every piece of a finely drawn curve.
- A route leaves a track for a pad or a via beside its center. If the track doesn't touch it there, it's where the track comes nearest, and of several such points, the one nearest to the center. A place that a track only passes counts at that point too, whichever spot is probed.
- A route keeps to one layer for as long as it can. So of several vias that touch, and could each make a change, only the last is suspect.

### Readings
- `Y` and `N` read the place that the cursor points at, whichever face is in view. With no hunt, or anywhere but at an exposed place on the hunt's connection, they only give a notice.
- A place on a side branch counts at its foot, where the route to it from the hunt's start last leaves the hunt's route. That goes by center lines, so a track that's drawn along the route hasn't left it.
- A branch counts as a pad at its foot would, on the layer that it leaves by. It comes after any real pad at that spot and layer, even a marked one, but at a pad that counts as a via it goes by its layer instead. Places with one foot and one layer count as one.
- A reading that follows from the earlier ones, or from the marks being parted, is already known. One that contradicts those doesn't fit. Neither changes anything, or is there for `u` to take back.
- Any other copper that overlaps the one break is taken to be sound.

### Vias and through pads
- At a via by which the route changes layers, places on the layer that it comes in by are first, then the via itself, then those on third layers in the order in which the route meets them, and last those on the layer that it leaves by.
- A reading at the via itself leaves it suspect. So does one at a pad that touches it on both of the route's layers, or on a third layer, since the joint to an inner layer may be what has failed. Readings at the via and on its third layers say nothing about each other.
- Only a suspect via or through pad that's exposed on both faces can read both ways, whichever face is in view. Then only it stays red, and no track is yellow. Anywhere else, opposite readings don't fit.
- At a marked through pad that's suspect, even a hidden one, the route is taken to change between the layer by which it meets the pad and the pad's other exposed face. The marks being parted counts as one reading there. If the route meets it on an inner layer, and both of its faces are exposed or neither is, both count as third layers, and a reading on one third layer says nothing about another.

### Moving a mark
- Readings are carried over oldest first, each to its place or its foot on the new route. One is already known if it follows from the new marks and those kept before it.
- A reading says whether its place is on the same side of the break as the pad that it was taken against, however often the marks move. If that pad is now beyond the break, the reading counts the other way round. If the new marks and the readings leave it open which side its place is on, it's dropped.
- Two pads no longer count as parted once a mark has left one of them. So after `y` and `y` on the sample board's data line, moving A to TP5 drops both readings, since they'd be the same with the break in TP5's stub as with it past TP3.
- `Readings kept: 1 of 2.` is shown only if there were readings. Moving a mark to another connection, or `c`, discards them without a notice.
- `u` takes back kept readings as it does others, newest first. It never moves a mark or brings back a dropped reading. When it takes back a kept one, the older ones are judged again without it, against the present marks, as a move judges them. If that drops any, `Readings kept: 0 of 1.` says how many of them are left.

### The screen
- A flip turns the board from left to right, and the cursor follows its spot across the screen.
- The cursor points at any copper in its cell: the front layer's first, then pads before vias before tracks. After `p`, it points at what was suggested until it moves or `x` or `f` is pressed, though a bare via keeps it through a flip.
- `p` and the probe's flag go to the spot to probe, while `/` and Tab go to a pad's center. Tab keeps to the lit pads when there are two or more.
- Copper is drawn at least a pixel wide, so from afar, pieces may look joined that aren't.
- A suspect via shows from both sides, at any zoom, whichever layer is in front, and over any copper or name. Only the cursor and the flags may hide it.
- Advice that doesn't fit goes on to a second line, breaking at a space, and only what won't fit there is cut. That line always has its row.
