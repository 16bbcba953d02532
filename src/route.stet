// A route: the shortest way through the copper from one pad to another, as a list of legs.
import ./board { Board, Layers, Piece, Side }
import ./circuit { Circuit }
import ./geometry { Point, Segment, Shape, max_coordinate }

part shortest, layer_changes, branch

// The route's way through one piece, which begins `distance` along the route. On a track, `line` is
// the stretch that's used, and on a pad or a via it's just the center.
pub data Leg { piece: Int, line: Segment, distance: Size }

pub data Route { legs: List<Leg>, length: Size }

// The part of its piece that the leg runs over. A stretch of track is made a unit wider, since its
// ends are rounded, and it could otherwise miss a pad that the track only just touches.
pub fn Leg.copper(self, loaded: Circuit) -> Piece {
  piece = loaded.board.pieces[@piece]
  (_, radius) = piece.track() else return piece
  Piece { ..piece, shape: :stroke(@line, min(radius + 1, max_coordinate)) }
}

// What "on the route" means to the claims. It mustn't call `passes` or `copper`, which it judges.
pub spec fn is_on_leg(pieces: [Piece], leg: Leg, place: Int) -> Bool {
  if not (0 <= place < pieces.size and 0 <= leg.piece < pieces.size) { return false }
  (used, target) = (pieces[leg.piece], pieces[place])
  match (used.kind, used.shape) {
    (:pad(_, _), _) => place == leg.piece
    (:track, :stroke(_, radius)) => used.joins(target)
      and Shape.stroke(leg.line, min(radius + 1, max_coordinate)).touches(target.shape)
    else => used.joins(target)
  }
}

// Whether the leg goes through the place, or is a via or a stretch of track that it sits on.
pub fn Leg.passes(self, loaded: Circuit, place: Int) -> Bool {
  claim result == is_on_leg(loaded.board.pieces, self, place)
  claim if result { place == @piece or loaded.are_joined(@piece, place) }

  pieces = loaded.board.pieces
  if pieces[@piece].kind is :pad(_, _) { return place == @piece }
  loaded.are_joined(@piece, place) and @copper(loaded).joins(pieces[place])
}

fn Route.layers_at(self, loaded: Circuit, at: Int) -> Layers {
  loaded.board.pieces[@legs[at].piece].layers
}

// The part of the route between two distances along it.
pub fn Route.legs_between(self, near: Size, far: Size) -> List<Leg> {
  @legs.filter_map(leg => {
    if leg.distance > far or leg.distance + leg.line.length() < near { return none }
    start = leg.line.point_after(near - leg.distance)
    end = leg.line.point_after(far - leg.distance)
    Leg { ..leg, line: Segment { start, end }, distance: max(leg.distance, near) }
  })
}

// Whether the route leads from one piece to the other, and each of its pieces joins the next.
pub fn Route.is_unbroken(self, loaded: Circuit, from: Int, to: Int) -> Bool {
  // The claims on routes and hunts rest on this check, so it's held to what it should mean.
  claim if result {
    @legs.size > 0
      and @legs[0].piece == from
      and @legs[@legs.size - 1].piece == to
      and every at in 0..@legs.size - 1 {
        loaded.board.pieces[@legs[at].piece].joins(loaded.board.pieces[@legs[at + 1].piece])
      }
  }

  @legs.first()?.piece == from
    and @legs.last()?.piece == to
    and @legs.all(leg => 0 <= leg.piece < loaded.board.pieces.size)
    and every at in 1..@legs.size { loaded.are_joined(@legs[at - 1].piece, @legs[at].piece) }
}

// The shortest route between two pads, or none if no copper connects them.
pub fn between(loaded: Circuit, from: Int, to: Int) -> Route? {
  claim (result is not none) == loaded.connection(from).has(to)
  claim if result is some(found) { found.is_unbroken(loaded, from, to) }

  if not loaded.connection(from).has(to) { return none }

  found = measured(shortest_way(loaded, from, to) else panic("the pads are connected"))
  if not found.is_unbroken(loaded, from, to) { panic("the search follows only real contacts") }
  found
}

fn measured(way: [Arrival]) -> Route {
  var legs = List<Leg>(), length: Size = 0
  for at, arrival in way {
    line = Segment { start: arrival.entry, end: way.get(at + 1)?.exit else arrival.entry }
    length += arrival.exit.distance_to(arrival.entry)
    legs.push(Leg { piece: arrival.piece, line, distance: length })
    length += line.length()
  }

  Route { legs, length }
}
