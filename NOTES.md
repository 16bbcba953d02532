# Notes

## Open questions
- **May a pad on a third layer clear a via?** Say that a route goes from the top to an inner layer by a via, and a pad sits on that via's bottom. Here no reading at that pad clears the via, since the joint to the inner layer may be what has failed. The alternative is to count the pad as after the via, which is right only if the barrel itself has cracked.

## Rules that must always hold
1. Two pieces of copper connect only if their shapes touch on a layer that both are on. The smallest gap is a gap, a single shared point is a contact, and the zoom makes no difference.
2. Lighting a connection lights all of it, on every layer, and nothing else.
3. A route runs from one marked pad to the other over copper that connects, and there is one whenever the pads are connected.
4. A suggested probe point is always an exposed pad on the route, and never one on a side branch.
5. No other exposed pad on the route is nearer to halfway than the suggested one.
6. With one break on the route, true readings leave it inside the suspect stretch.
7. Flipping the board keeps the cursor on the same physical spot, and so does zooming.
8. No lit track hides any of the yellow, whichever is in front. Lit pads and vias may.
9. If the one break is in a via by which the route changes layers, true readings leave that via red and counted.
10. Nothing but a suspect via is painted as one.

## Other rules
- A part conducts nothing, so there's no route through a resistor or a fuse.
- A `through` pad joins layers, as a pad with a via in it would. Pads that merely lie on opposite faces don't connect.
- A pad is exposed on a face of the board if it has copper on that face, isn't listed as `covered`, and its center isn't under a part on that face, or on the part's edge. A tip that sticks out from under a part doesn't count.
- Only pads are suggested, and never vias or tracks. List a bare via as a `through` pad to have it offered.
- A via or a through pad is solid copper on each of its layers. Its hole isn't cut out.
- Pads' names are unique. A file with a mistake or with nothing in it is refused whole, and a number that needs more than six decimals is refused and not rounded.
- The route is the shortest one, measured along the center lines of tracks and through the centers of pads and vias. Changing layers adds no length. Lengths are compared to within about 10 nm for each piece.
- A route goes through a large pad's center, and doesn't cut across it. So it follows a track along a long pad's edge as far as the middle, and pads on that stretch are on the route, though the long pad bypasses them.
- A route changes tracks where their center lines are nearest. If they draw apart by less than 1 in 2, it may also step straight across at the first place where they touch. That needn't be the best place, so unless they're parallel, such a step can make the route about a track's width longer than the shortest, and than the route back.
- A route doesn't leap from a track's end to another track if a piece that carries on from that end brings it nearer. So it follows every piece of a finely drawn curve.
- A route leaves a track for a pad or a via beside its center. If the track doesn't touch it there, it's where the track comes nearest, and of several such places, the one nearest to the center. That's also the place along the route of a pad that a track only passes.
- A pad is on the route if the route goes through it, or if it touches a via or a stretch of track that the route uses. The marked pads are never suggested.
- After a reading, "halfway" is along the stretch that's still in doubt. Of two pads that are equally near it, the earlier is suggested. Pads at a via come in the order in which the route meets their layers.
- A via is suspect if the route changes layers by it, between the two pads that the break is known to lie between. A pad that touches the via is before it on the layer that the route comes in by, and after it on the layer that the route leaves by. A pad on both, or on neither, leaves it suspect.
- A through pad by which the route changes layers counts as a via, even when it's one of those two pads. The marked pads never count.
- A route keeps to one layer for as long as it can. So of several vias that touch, and could each make a change, only the last is suspect.
- A suspect via shows from both sides, at any zoom, whichever layer is in front, and over any copper or name. Only the cursor and the flags may hide it.
 taken against pad A, or against B if only B is exposed. Any pad can be marked, even a hidden one. Moving a mark discards the readings.
- A pad that's exposed on both sides is offered on the side that's in view.
- A flip turns the board from left to right, and the cursor follows its spot across the screen.
- The cursor points at any copper in its cell: the front layer's first, then pads before vias before tracks. Copper is drawn at least a pixel wide, so from afar, pieces may look joined that aren't.
- Advice that doesn't fit goes on to a second line, breaking at a space, and only what won't fit there is cut. That line always has its row, so it never changes the zoom or the cursor's spot.
- Tab keeps to the lit pads when there are two or more.
