# Notes

## Rules that must always hold
1. Two pieces of copper connect only if their shapes touch on a layer that both are on. The smallest gap is a gap, a single shared point is a contact, and the zoom makes no difference.
2. Lighting a connection lights all of it, on every layer, and nothing else.
3. A route runs from one marked pad to the other over copper that connects, and there is one whenever the pads are connected.
4. A suggested spot is always on exposed copper, and clear of every part on the face that's named. It's on a pad or a bare via on the route, and never one on a side branch.
5. No other exposed pad or bare via that's on the route and in doubt is over 0.001 mm nearer to halfway than the suggested one.
6. With one break that parts the marked pads, even a crack in one of them, true readings, wherever and in whatever order they're taken, are never said not to fit, and leave the break yellow or red. That goes for readings that were kept when a mark moved, too.
7. Flipping the board keeps the cursor on the same physical spot, and so does zooming.
8. No lit track hides any of the yellow, whichever is in front. Lit pads and vias may.
9. If the one break is in a via by which the route changes layers, true readings leave that via red and counted.
10. Nothing but a suspect via is painted as one.
11. Calling a via bare changes no connection, route or length.
12. Moving a mark never adds a reading at a place where none was given.
13. A reading that's been taken back never clears any copper.

## Other rules
- One break is a hairline across one track, or a crack in one via or through pad, and any other copper that overlaps it is taken to be sound. A scratch through both arms of a narrow fork, or a gap so long that it swallows one pad's contact and most of the next one's, counts as two breaks.
- A part conducts nothing, so there's no route through a resistor or a fuse.
- A `through` pad joins layers, as a pad with a via in it would. Pads that merely lie on opposite faces don't connect.
- A pad's spots are its center, and then its left, right, upper and lower tips, as seen from the top. Each tip is on a center line, 0.1 mm inside the edge. A direction in which the pad measures 0.2 mm or less has none. A bare via's only spot is its center.
- A pad or a bare via is exposed on a face of the board if it has copper on that face, isn't listed as `covered`, and has a spot that's clear of every part on that face, edges included. `p` and the flag go to the first clear spot on the face that's named. A tip doesn't move the pad's place along the route, and `/` and Tab go to the center.
- A bare via is on the route, is suggested and stays suspect just as a through pad does. It's called `via (12.5, 0)`, by its exact center without trailing zeros. It can't be marked. Other vias, and tracks, are never suggested.
- An inner layer may be named `bare`. The two words after a via's diameter are always its layers.
- A via or a through pad is solid copper on each of its layers. Its hole isn't cut out.
- Pads' names are unique. A file with a mistake or with nothing in it is refused whole, and a number that needs more than six decimals is refused and not rounded.
- The route is the shortest one, measured along the center lines of tracks and through the centers of pads and vias. Changing layers adds no length. Lengths are compared to within about 10 nm for each piece.
- A route goes through a large pad's center, and doesn't cut across it. So it follows a track along a long pad's edge as far as the middle, and pads on that stretch are on the route, though the long pad bypasses them.
- A route changes tracks where their center lines are nearest. If they draw apart by less than 1 in 2, it may also step straight across at the first place where they touch. That needn't be the best place, so unless they're parallel, such a step can make the route about a track's width longer than the shortest, and than the route back.
- A route doesn't leap from a track's end to another track if a piece that carries on from that end brings it nearer. So it follows every piece of a finely drawn curve.
- A route leaves a track for a pad or a via beside its center. If the track doesn't touch it there, it's where the track comes nearest, and of several such places, the one nearest to the center. That's also the place along the route of a pad that a track only passes.
- A pad is on the route if the route goes through it, or if it touches a via or a stretch of track that the route uses. The marked pads are never suggested.
- After a reading, "halfway" is along the stretch that's still in doubt. Of the places that are within 0.001 mm of being the nearest to it, the earliest is suggested. At a suspect via, those on the layer that the route comes in by are first, then the via itself, then those on other layers in the order in which the route meets them, and last those on the layer that it leaves by.
- A via is suspect if the route changes layers by it, between the two pads that the break is known to lie between. A pad that touches the via is before it on the layer that the route comes in by, and after it on the layer that the route leaves by. A pad on both leaves it suspect. A pad on a third layer never clears a via, since the joint to an inner layer may be what has failed.
- A through pad by which the route changes layers counts as a via, even when it's one of those two pads.
- A marked through pad counts as a via too, even a hidden one, unless its only exposed face is the layer by which the route meets it. The route is taken to change layers there, between that layer and the pad's other exposed face. The marks being parted counts as one reading at it. It's never suggested.
- If the route meets such a pad on an inner layer, and both of its faces are exposed or neither is, both count as third layers. A reading on one third layer then says nothing about another.
- A route keeps to one layer for as long as it can. So of several vias that touch, and could each make a change, only the last is suspect.
- A suspect via shows from both sides, at any zoom, whichever layer is in front, and over any copper or name. Only the cursor and the flags may hide it.
- Every reading is taken against pad A, or against B if only B is exposed. Any pad can be marked, even a hidden one.
- All readings against one through pad are taken to be from the same face of it, though the viewer doesn't know which.
- Moving a mark to another pad on the hunt's connection carries the readings over, oldest first, each to its place or its foot on the new route. One that's already known from the new marks and those kept before it is dropped. If they don't all fit one break on the new route, all are dropped.
- A reading says whether its place is on the same side of the break as the pad that it was taken against, however often the marks move. If that pad is now beyond the break, the reading counts the other way round. If the new marks and the readings leave it open which side its place is on, it's dropped.
- Two pads no longer count as parted once a mark has left one of them. So after `y` and `y` on the sample board, moving A to TP5 drops both readings, since they'd be the same with the break in TP5's stub as with it past TP3.
- `Readings kept: 1 of 2.` says how many are left, if there were any. Moving a mark to another connection, or `c`, discards them without a notice.
- `u` takes back kept readings as it does others, newest first. It never moves a mark or brings back a dropped reading. When it takes back a kept one, the older ones are judged again without it, against the present marks, as a move judges them. If that drops any, `Readings kept: 0 of 1.` says how many of them are left.
- `Y` and `N` give a reading at the exposed pad or bare via that the cursor points at, whichever face is in view. With no hunt, anywhere else, or off the hunt's connection, they only give a notice.
- A place on the route counts where it is. One on a side branch counts at its foot, where the route to it from the hunt's start last leaves the hunt's route. That goes by center lines, so a track that's drawn along the route hasn't left it.
- A branch counts as a pad at its foot would, on the layer that it leaves by, and comes after any real one at that spot and layer, even a marked one. At a pad that counts as a via, it goes by its layer instead. Places with one foot and one layer count as one.
- A reading that follows from the earlier ones, or from the marks being parted, is already known. One that contradicts those doesn't fit. Neither changes anything, or is there for `u` to take back.
- A suspect via's two faces may read differently. So a reading at the via says nothing about a place on its third layers, nor the other way round, and each stays in doubt until it's read.
- Only a suspect via or through pad that's exposed on both faces can read both ways, whichever face is in view. That ends the hunt. Only it stays red, and no track is yellow. Anywhere else, opposite readings don't fit.
- A pad that's exposed on both sides is offered on the side that's in view, even if only a tip is clear there.
- A flip turns the board from left to right, and the cursor follows its spot across the screen.
- The cursor points at any copper in its cell: the front layer's first, then pads before vias before tracks. After `p`, it points at what was suggested until it moves, and a bare via keeps it through a flip. Copper is drawn at least a pixel wide, so from afar, pieces may look joined that aren't.
- Advice that doesn't fit goes on to a second line, breaking at a space, and only what won't fit there is cut. That line always has its row, so it never changes the zoom or the cursor's spot.
- Tab keeps to the lit pads when there are two or more.
