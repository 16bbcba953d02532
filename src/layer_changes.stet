// Where the way from one of the meter's leads to the other changes layers. That's at some of the
// route's vias and through pads, and at a marked pad that's probed on another face than the
// route's.
part of route

// The leg with this number is a via or a through pad, which the route comes into by one of the
// layers `from`, and leaves by one of `to`. At an end of the route, the outer one is the face that
// the meter touches, or none if that could be either.
pub data LayerChange { leg: Int, from: Layers?, to: Layers? }

// This is 1 if a leg takes the route down through the board, -1 if up, and otherwise 0.
pub fn Route.descent_at(self, loaded: Circuit, at: Int) -> Int {
  (some(before), some(after)) = (@legs.get(at - 1), @legs.get(at + 1)) else return 0
  pieces = loaded.board.pieces
  (pieces[after.piece].layers.depth() - pieces[before.piece].layers.depth()).sign()
}

pub spec fn share_no_layer(a: Layers, b: Layers) -> Bool { a.last < b.first or b.last < a.first }

spec fn is_within(a: Layers, b: Layers) -> Bool { b.first <= a.first and a.last <= b.last }

pub spec fn Route.piece_at(self, pieces: [Piece], at: Int) -> Piece? {
  pieces.get((try @legs.get(at)).piece)
}

// Whether the pieces on the two sides of this leg have no layer in common.
pub spec fn Route.must_change_at(self, pieces: [Piece], at: Int) -> Bool {
  @piece_at(pieces, at - 1) is some(before)
    and @piece_at(pieces, at + 1) is some(after)
    and share_no_layer(before.layers, after.layers)
}

// Whether its leg is between two others, and meets them on different layers.
pub spec fn Route.is_real_change(self, pieces: [Piece], change: LayerChange) -> Bool {
  @piece_at(pieces, change.leg - 1) is some(before)
    and @piece_at(pieces, change.leg) is some(via)
    and @piece_at(pieces, change.leg + 1) is some(after)
    and change.from is some(from)
    and change.to is some(to)
    and is_within(from, before.layers)
    and is_within(from, via.layers)
    and is_within(to, via.layers)
    and is_within(to, after.layers)
    and share_no_layer(from, to)
}

// Whether the pad at leg `end` has a face that the meter may be on, and that the piece at leg
// `next` doesn't reach.
pub spec fn Route.could_crack_off(self, listed: Board, end: Int, next: Int) -> Bool {
  @piece_at(listed.pieces, end) is some(pad)
    and @piece_at(listed.pieces, next) is some(beside)
    and pad.layers.first < pad.layers.last
    and any side: Side {
      (listed.is_exposed_on(pad, side) or not listed.is_exposed(pad))
        and not beside.layers.has(listed.outer_layer(side))
    }
}

// Whether it's a real change, or at a through pad at an end of the route.
pub spec fn Route.is_metered_change(self, listed: Board, change: LayerChange) -> Bool {
  @is_real_change(listed.pieces, change)
    or (change.leg == 0 or change.leg == @legs.size - 1)
      and @piece_at(listed.pieces, change.leg) is some(pad)
      and pad.layers.first < pad.layers.last
}

// A route keeps to one layer for as long as it can. So of several vias that touch, and could each
// make a change, only the last does.
fn Route.layer_changes(self, loaded: Circuit) -> List<LayerChange> {
  claim every change in result { @is_real_change(loaded.board.pieces, change) }
  claim every at in 1..@legs.size - 1 {
    if @must_change_at(loaded.board.pieces, at) {
      any change in result { change.leg == at }
    }
  }

  var changes = List<LayerChange>(), usable = @layers_at(loaded, 0)
  for at in 0..@legs.size - 1 {
    invariant is_within(usable, @layers_at(loaded, at))
    invariant if at == 0 {
      usable == @layers_at(loaded, 0)
    } else {
      is_within(usable, @layers_at(loaded, at - 1))
    }

    onward = @layers_at(loaded, at).shared_with(@layers_at(loaded, at + 1))
      else panic("each piece joins the next")
    if not usable.overlaps(onward) {
      changes.push(LayerChange { leg: at, from: usable, to: onward })
    }

    usable = usable.shared_with(onward) else onward
  }

  changes
}

// The layers that the route can keep to from one leg to another, with no change in between.
fn Route.layers_kept(self, loaded: Circuit, first: Int, last: Int) -> Layers {
  claim every at in first..last + 1 { is_within(result, @layers_at(loaded, at)) }

  var kept = @layers_at(loaded, first)
  for at in first..last + 1 {
    kept = kept.shared_with(@layers_at(loaded, at)) else panic("there's no change in between")
  }

  kept
}

// Whether a reading at this pad may go through its barrel, if the route meets it by these layers.
fn is_read_through(listed: Board, pad: Piece, met: Layers) -> Bool {
  pad.layers.first < pad.layers.last
    and not (listed.exposed_sides(pad) is [side] and met.has(listed.outer_layer(side)))
}

// The face that such a reading is on, if only one will do. A hidden pad may be reached on either.
fn face_beyond(listed: Board, pad: Piece, met: Layers) -> Layers? {
  sides: [Side] = if listed.is_exposed(pad) { listed.exposed_sides(pad) } else { Side.all }
  [face] =
    sides.map(side => listed.outer_layer(side)).filter(layer => not met.has(layer)) else return none
  Layers.only(face)
}

// The changes on the way from one of the meter's leads to the other. Those are the route's own, and
// one at each end that may be read through its barrel.
pub fn Route.metered_changes(self, loaded: Circuit) -> List<LayerChange> {
  claim every change in result { @is_metered_change(loaded.board, change) }
  claim every at in 1..@legs.size - 1 {
    if @must_change_at(loaded.board.pieces, at) {
      any change in result { change.leg == at }
    }
  }

  claim if @could_crack_off(loaded.board, 0, 1) {
    any change in result { change.leg == 0 }
  }

  claim if @could_crack_off(loaded.board, @legs.size - 1, @legs.size - 2) {
    any change in result { change.leg == @legs.size - 1 }
  }

  (listed, last) = (loaded.board, @legs.size - 1)
  (start, end) = (listed.pieces[@legs[0].piece], listed.pieces[@legs[last].piece])
  var changes = @layer_changes(loaded)
  leaving = @layers_kept(loaded, 0, changes.first()?.leg else last)
  arriving = @layers_kept(loaded, changes.last()?.leg else 0, last)
  if is_read_through(listed, start, leaving) {
    changes.insert(0, LayerChange {
      leg: 0,
      from: face_beyond(listed, start, leaving),
      to: leaving,
    })
  }

  if is_read_through(listed, end, arriving) {
    changes.push(LayerChange { leg: last, from: arriving, to: face_beyond(listed, end, arriving) })
  }

  changes
}
