// The shortest way through the copper from one pad to another.
import ./board { Board, Layers, Piece, Side }
import ./circuit { Circuit }
import ./geometry { Point, Segment, Shape, max_coordinate }

part shortest, branch

// The route's way through one piece, which begins `distance` along the route. On a track, `line` is
// the stretch that's used, and on a pad or a via it's just the center.
pub data Leg { piece: Int, line: Segment, distance: Size }

pub data Route { legs: List<Leg>, length: Size }

// The leg with this number is a via or a through pad, which the route comes into by one of the
// layers `from`, and leaves by one of `to`. At an end of the route, the outer one is the face that
// the meter touches, or none if that could be either.
pub data LayerChange { leg: Int, from: Layers?, to: Layers? }

// The part of its piece that the leg runs over. A stretch of track is made a unit wider, since its
// ends are rounded, and it could otherwise miss a pad that the track only just touches.
pub fn Leg.copper(self, loaded: Circuit) -> Piece {
  piece = loaded.board.pieces[@piece]
  (_, radius) = piece.track() else return piece
  Piece { ..piece, shape: :stroke(@line, min(radius + 1, max_coordinate)) }
}

// What "on the route" means to the claims. It mustn't call `passes` or `copper`, which it judges.
pub spec fn is_on_leg(pieces: [Piece], leg: Leg, place: Int) -> Bool {
  if not (0 <= place < pieces.size and 0 <= leg.piece < pieces.size) { return false }
  (used, target) = (pieces[leg.piece], pieces[place])
  match (used.kind, used.shape) {
    (:pad(_, _), _) => place == leg.piece
    (:track, :stroke(_, radius)) => used.joins(target)
      and Shape.stroke(leg.line, min(radius + 1, max_coordinate)).touches(target.shape)
    else => used.joins(target)
  }
}

// Whether the leg goes through the place, or is a via or a stretch of track that it sits on.
pub fn Leg.passes(self, loaded: Circuit, place: Int) -> Bool {
  claim result == is_on_leg(loaded.board.pieces, self, place)
  claim if result { place == @piece or loaded.are_joined(@piece, place) }

  pieces = loaded.board.pieces
  if pieces[@piece].kind is :pad(_, _) { return place == @piece }
  loaded.are_joined(@piece, place) and @copper(loaded).joins(pieces[place])
}

// This is 1 if a leg takes the route down through the board, -1 if up, and otherwise 0.
pub fn Route.descent_at(self, loaded: Circuit, at: Int) -> Int {
  (some(before), some(after)) = (@legs.get(at - 1), @legs.get(at + 1)) else return 0
  pieces = loaded.board.pieces
  (pieces[after.piece].layers.depth() - pieces[before.piece].layers.depth()).sign()
}

fn Route.layers_at(self, loaded: Circuit, at: Int) -> Layers {
  loaded.board.pieces[@legs[at].piece].layers
}

pub spec fn share_no_layer(a: Layers, b: Layers) -> Bool { a.last < b.first or b.last < a.first }

spec fn is_within(a: Layers, b: Layers) -> Bool { b.first <= a.first and a.last <= b.last }

pub spec fn Route.piece_at(self, pieces: [Piece], at: Int) -> Piece? {
  pieces.get((try @legs.get(at)).piece)
}

// Whether the pieces on the two sides of this leg have no layer in common.
pub spec fn Route.must_change_at(self, pieces: [Piece], at: Int) -> Bool {
  @piece_at(pieces, at - 1) is some(before)
    and @piece_at(pieces, at + 1) is some(after)
    and share_no_layer(before.layers, after.layers)
}

// Whether its leg is between two others, and meets them on different layers.
pub spec fn Route.is_real_change(self, pieces: [Piece], change: LayerChange) -> Bool {
  @piece_at(pieces, change.leg - 1) is some(before)
    and @piece_at(pieces, change.leg) is some(via)
    and @piece_at(pieces, change.leg + 1) is some(after)
    and change.from is some(from)
    and change.to is some(to)
    and is_within(from, before.layers)
    and is_within(from, via.layers)
    and is_within(to, via.layers)
    and is_within(to, after.layers)
    and share_no_layer(from, to)
}

// Whether the pad at leg `end` has a face that the meter may be on, and that the piece at leg
// `next` doesn't reach.
pub spec fn Route.could_crack_off(self, listed: Board, end: Int, next: Int) -> Bool {
  @piece_at(listed.pieces, end) is some(pad)
    and @piece_at(listed.pieces, next) is some(beside)
    and pad.layers.first < pad.layers.last
    and any side: Side {
      (listed.is_exposed_on(pad, side) or not listed.is_exposed(pad))
        and not beside.layers.has(listed.outer_layer(side))
    }
}

// Whether it's a real change, or at a through pad at an end of the route.
pub spec fn Route.is_metered_change(self, listed: Board, change: LayerChange) -> Bool {
  @is_real_change(listed.pieces, change)
    or (change.leg == 0 or change.leg == @legs.size - 1)
      and @piece_at(listed.pieces, change.leg) is some(pad)
      and pad.layers.first < pad.layers.last
}

// A route keeps to one layer for as long as it can. So of several vias that touch, and could each
// make a change, only the last does.
fn Route.layer_changes(self, loaded: Circuit) -> List<LayerChange> {
  claim every change in result { @is_real_change(loaded.board.pieces, change) }
  claim every at in 1..@legs.size - 1 {
    if @must_change_at(loaded.board.pieces, at) {
      any change in result { change.leg == at }
    }
  }

  var changes = List<LayerChange>(), usable = @layers_at(loaded, 0)
  for at in 0..@legs.size - 1 {
    invariant is_within(usable, @layers_at(loaded, at))
    invariant if at == 0 {
      usable == @layers_at(loaded, 0)
    } else {
      is_within(usable, @layers_at(loaded, at - 1))
    }

    onward = @layers_at(loaded, at).shared_with(@layers_at(loaded, at + 1))
      else panic("each piece joins the next")
    if not usable.overlaps(onward) {
      changes.push(LayerChange { leg: at, from: usable, to: onward })
    }

    usable = usable.shared_with(onward) else onward
  }

  changes
}

// The layers that the route can keep to from one leg to another, with no change in between.
fn Route.layers_kept(self, loaded: Circuit, first: Int, last: Int) -> Layers {
  claim every at in first..last + 1 { is_within(result, @layers_at(loaded, at)) }

  var kept = @layers_at(loaded, first)
  for at in first..last + 1 {
    kept = kept.shared_with(@layers_at(loaded, at)) else panic("there's no change in between")
  }

  kept
}

// Whether a reading at this pad may go through its barrel, if the route meets it by these layers.
fn is_read_through(listed: Board, pad: Piece, met: Layers) -> Bool {
  pad.layers.first < pad.layers.last
    and not (listed.exposed_sides(pad) is [side] and met.has(listed.outer_layer(side)))
}

// The face that such a reading is on, if only one will do. A hidden pad may be reached on either.
fn face_beyond(listed: Board, pad: Piece, met: Layers) -> Layers? {
  sides: [Side] = if listed.is_exposed(pad) { listed.exposed_sides(pad) } else { Side.all }
  [face] =
    sides.map(side => listed.outer_layer(side)).filter(layer => not met.has(layer)) else return none
  Layers.only(face)
}

// The changes on the way from one of the meter's leads to the other. Those are the route's own, and
// one at each end that may be read through its barrel.
pub fn Route.metered_changes(self, loaded: Circuit) -> List<LayerChange> {
  claim every change in result { @is_metered_change(loaded.board, change) }
  claim every at in 1..@legs.size - 1 {
    if @must_change_at(loaded.board.pieces, at) {
      any change in result { change.leg == at }
    }
  }

  claim if @could_crack_off(loaded.board, 0, 1) {
    any change in result { change.leg == 0 }
  }

  claim if @could_crack_off(loaded.board, @legs.size - 1, @legs.size - 2) {
    any change in result { change.leg == @legs.size - 1 }
  }

  (listed, last) = (loaded.board, @legs.size - 1)
  (start, end) = (listed.pieces[@legs[0].piece], listed.pieces[@legs[last].piece])
  var changes = @layer_changes(loaded)
  leaving = @layers_kept(loaded, 0, changes.first()?.leg else last)
  arriving = @layers_kept(loaded, changes.last()?.leg else 0, last)
  if is_read_through(listed, start, leaving) {
    changes.insert(0, LayerChange {
      leg: 0,
      from: face_beyond(listed, start, leaving),
      to: leaving,
    })
  }

  if is_read_through(listed, end, arriving) {
    changes.push(LayerChange { leg: last, from: arriving, to: face_beyond(listed, end, arriving) })
  }

  changes
}

// The part of the route between two distances along it.
pub fn Route.legs_between(self, near: Size, far: Size) -> List<Leg> {
  @legs.filter_map(leg => {
    if leg.distance > far or leg.distance + leg.line.length() < near { return none }
    start = leg.line.point_after(near - leg.distance)
    end = leg.line.point_after(far - leg.distance)
    Leg { ..leg, line: Segment { start, end }, distance: max(leg.distance, near) }
  })
}

// Whether the route leads from one piece to the other, and each of its pieces joins the next.
pub fn Route.is_unbroken(self, loaded: Circuit, from: Int, to: Int) -> Bool {
  // The claims on routes and hunts rest on this check, so it's held to what it should mean.
  claim if result {
    @legs.size > 0
      and @legs[0].piece == from
      and @legs[@legs.size - 1].piece == to
      and every at in 0..@legs.size - 1 {
        loaded.board.pieces[@legs[at].piece].joins(loaded.board.pieces[@legs[at + 1].piece])
      }
  }

  @legs.first()?.piece == from
    and @legs.last()?.piece == to
    and @legs.all(leg => 0 <= leg.piece < loaded.board.pieces.size)
    and every at in 1..@legs.size { loaded.are_joined(@legs[at - 1].piece, @legs[at].piece) }
}

// The shortest route between two pads, or none if no copper connects them.
pub fn between(loaded: Circuit, from: Int, to: Int) -> Route? {
  claim (result is not none) == loaded.connection(from).has(to)
  claim if result is some(found) { found.is_unbroken(loaded, from, to) }

  if not loaded.connection(from).has(to) { return none }

  found = measured(shortest_way(loaded, from, to) else panic("the pads are connected"))
  if not found.is_unbroken(loaded, from, to) { panic("the search follows only real contacts") }
  found
}

fn measured(way: [Arrival]) -> Route {
  var legs = List<Leg>(), length: Size = 0
  for at, arrival in way {
    line = Segment { start: arrival.entry, end: way.get(at + 1)?.exit else arrival.entry }
    length += arrival.exit.distance_to(arrival.entry)
    legs.push(Leg { piece: arrival.piece, line, distance: length })
    length += line.length()
  }

  Route { legs, length }
}
