# Reviews

## 2027-01-08, at 0254ff0
Tried on the built program, through a terminal: the ticket's eight cases, and marks moved twice, back again, to hidden pads and to through pads. Odd numbers, names, encodings and line endings, a file cut short, and a board listed twice. The limits of zooming and panning, and screens from 0 by 0 to 300 by 100. Fine arcs, hatched and skewed pours, 100,000 tracks in a column (8 s to load), and a move with 298 readings. Also 1,500 crowded random boards with 100 random actions each, on which nothing panicked or hung.

There are two bugs. Both need a through pad that is, or was, marked.

### Bug 1: moving A off a through pad drops good readings
    pad S bottom round 0 0 1
    track bottom 0.3 0 0 10 0
    pad J through round 10 0 1.5
    part CONN top 10 0 3 3
    track top 0.3 10 0 50 0
    pad P1 top round 20 0 1
    pad P2 top round 30 0 1
    pad P3 top round 40 0 1
    pad E top round 50 0 1

- **Input:** Mark J as A and E as B. Press `y` (at P2) and `n` (at P3), which gives `The break is between P2 and P3: 10.0 mm`. Move A to S.
- **Right answer:** `Readings kept: 2 of 2.` and the same verdict. J can be probed only from the bottom, and from there P2 beeped and P3 didn't, so no other break fits. By the ticket and NOTES.md, a reading is dropped only if it's known, doesn't fit, or could be on either side.
- **What it did:** `Readings kept: 1 of 2.` and `Probe P1 on the top.` All of S to P3 is yellow, J is red, and it takes two more readings, one of them P2 again, to get the verdict back. With `Y` at P1 and P2 and `N` at P3, it keeps 1 of 3. With S and its track on the top, it keeps 2 of 2.

### Bug 2: a true reading is refused if the crack is in a marked through pad
    pad A bottom round 0 0 1
    track bottom 0.3 0 0 20 0
    pad P bottom round 10 0 1
    pad J through round 20 0 1.5
    part CONN bottom 20 0 3 3
    track bottom 0.3 20 0 20 10
    pad Q bottom round 20 10 1

- **Input:** J's barrel is cracked, and J can be probed only from the top, so it's dead from A while P and Q beep. Mark A and J, press `y` (at P), and then `Y` at Q.
- **Right answer:** The reading is taken, and points at J. NOTES.md counts a crack in a through pad as one break, and by rule 6, true readings of one break that parts the marks are never said not to fit.
- **What it did:** `That doesn't fit one break on the route.` The verdict stays `between P and J: 10.0 mm`, on a track that Q's reading has just shown to be sound.
- **It loses readings too.** Add `track top 0.3 20 0 30 0` and `pad E top round 30 0 1`, mark A and E, and give `Y` at P and Q and `N` at J. The verdict is `Q's branch and J: 0.0 mm and 1 via`. Moving B to J, the dead pin, gives `Readings kept: 0 of 3.`, and P is suggested again.
- NOTES.md also says that the marked pads never count as vias, and that a branch comes after a marked pad at its foot. Those rules and rule 6 can't all hold here.

### For the owner to decide
These follow NOTES.md, but could cost a user time or mislead her. All are on the sample board.

- **Moving A further back, or to a side branch, drops every reading if all were yes.** With TP1 and U1.2 marked, `y`, `y` and A to J1.2 keeps 0 of 2, though the ticket has each count at its place. This is the open question in NOTES.md. It also happens after `y`, `n`, B to TP3 and A to J1.2 (0 of 1), where the verdict had been reached.
- **Moving A to the last pad that beeped makes the verdict name a pad far behind it.** With J1.2 and U1.2 marked, `y`, `y` and A to TP3 turns `TP3 and U1.2: 6.7 mm` into `TP2's branch and U1.2: 6.7 mm`, though TP2 is 20 mm away. Moving A back asks for TP3 again.
- **A marked through pad is never red or counted.** With J1.2 and U1.2 marked, `n`, `n` gives `J1.2 and TP1: 7.0 mm` with no via. But J1.2 is probed from the bottom and its track is on the top, so its barrel is as suspect as any via.
- **One slip of `b` on another connection loses the whole hunt,** with no notice, and `u` can't bring it back. The ticket asks for that.
- **If both marks are hidden, the advice asks for continuity to a pad that can't be probed,** and doesn't say so. To see it, add `pad H top round 54 13.5 1` and `track top 0.2 51.5 13.5 54 13.5`, and mark TP4 and H.
- **`u` after a move can leave a reading that the move alone would have dropped.** With TP1 and U1.2 marked, `y`, `n`, A to J1.2 and `u` leaves all up to TP2 cleared, although nothing was measured between J1.2 and TP1. That's sound only if TP1 and U1.2 really were parted.

## 2027-01-08, a second review, at 39ccf5a
No new bug was found. The code hasn't changed since the review above, so its two bugs stand.

- **True readings, against a separate model of the meter,** through a caller that isn't committed. About 370,000 hunts on random boards with branches, loops, stacked and blind vias, vias in pads, wide tracks and hidden pads. Each had one cut, crack or failed inner joint, and a mix of readings, `u` and flips, and in over half, moves of either mark. No true reading was refused, and the break always stayed yellow or red. That leaves out a crack in a marked pad. With those put back, the model does report refused readings, as in bug 2.
- **Whether a move drops more than it has to,** in about 9,700 moves between pads that aren't through pads. Moving B lost nothing. About 400 moves of A dropped a reading that the model could place. I looked at the smallest few, which give the second item below.
- **Routes** on 8,000 boards of finely drawn, tangled tracks. Nothing panicked, and the two directions differed by less than a track's width. Also a coil, and pours of rings, squares and zigzags, each traced within 2 s.
- **The built program on a terminal:** Ctrl-Z and a resize during a hunt, pasted text, control and function keys, names with escape codes or wide letters, names that are keywords, and a board given by a link, a pipe or standard input. The last is refused, since the keys come from there. On 100,000 pieces, a held key takes up to 50 ms for each repeat.

### For the owner to decide
- **Copper with a second way round is treated as if one break could part it.** Below, no one break can part A from B, but nothing says so. Mark A and B and press `y`, and the verdict is `between P and B: 20.0 mm`. There has to be a second break on the way through Q, but `N` at Q is refused as not fitting, and `Y` is already known. Likewise, one of two vias side by side is red and counted, though the other bypasses it. This is likeliest on ground and power.

      pad A top round 0 0 1
      pad B top round 40 0 1
      pad P top round 20 0 1
      pad Q top round 20 10 1
      track top 0.3 0 0 40 0 40 10 0 10 0 0

- **So moving A within a loop drops readings that are sure to hold.** Below, mark A and B, press `y`, and move A to S. That gives `Readings kept: 0 of 1.` and asks for P again, though no one break could part S from A. This is a case of the open question that could be kept without any risk to rule 6.

      pad A top round 10 0 1
      pad S top round 0 5 1
      track top 0.3 0 0 10 0 10 5 0 5 0 0
      track top 0.3 10 0 50 0
      pad P top round 30 0 1
      pad B top round 50 0 1

- **Correcting a slip at a red through pad blames the pad.** Say that J changes layers, and a connector hides its top. `p`, a mistaken `y`, and then `N` gives `The break is in J.`, with nothing yellow, though J has only one face to read. NOTES.md has "whichever faces they were given on". At an ordinary pad, that `N` would be refused.
- **`x` after `p` can put a reading at another pad.** With a suggested pad P on the top and a pad Q of the same connection right under it, `p`, `x` and `Y` records Q, while the advice still says `Probe P`. The cursor's line does name Q. It looks deliberate, but NOTES.md says that the cursor points at what was suggested "until it moves".
- **The verdict says `with no exposed pad to try` when there is one on a branch.** On the sample board, it says so between TP2 and TP3, where a reading at TP5 would cut 20 mm to 14 or 6. Only the README tells her that.
- **A dense fan of tracks freezes the screen.** With 1 mm tracks from (0, 0) to points spread evenly from (100, -100) to (100, 100), and a mark at each of those corners, 800 tracks take 4 s and 1,600 take 47 s. A real board is unlikely to have that many.
