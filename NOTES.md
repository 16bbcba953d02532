# Notes

## Open questions
- **Does a through-hole pad join layers?** The spec says that only vias do, and calls them "the plated holes that join layers". A pad listed as `through` is taken to be a pad with a via in it. Pads that merely lie on opposite faces don't connect.
- **What is "exposed"?** Here, a pad is exposed on a face of the board if it has copper on that face, isn't listed as `covered`, and its center isn't under a part on that face, or on the part's edge. A pad whose tip alone sticks out from under a part isn't suggested.
- **May a via be probed?** The spec points to "an exposed pad", so vias and tracks are never suggested. List a bare via as a `through` pad to have it offered.

## Rules that must always hold
1. Two pieces of copper connect only if their shapes touch on a layer that both are on. The smallest gap is a gap, a single shared point is a contact, and the zoom makes no difference.
2. Lighting a connection lights all of it, on every layer, and nothing else.
3. A route runs from one marked pad to the other over copper that connects, and there is one whenever the pads are connected.
4. A suggested probe point is always an exposed pad on the route, and never one on a side branch.
5. No other exposed pad on the route is nearer to halfway than the suggested one.
6. Flipping the board keeps the cursor on the same physical spot, and so does zooming.
