// The shortest way through the copper from one pad to another.
import graph
import ./board { Piece }
import ./circuit { Circuit }
import ./geometry { Point, Segment, Shape, units_per_mm }

// The search counts in micrometers, so that the longest step fits in a u32.
const units_per_cost = units_per_mm / 1000

// The route's way through one piece, which begins `distance` along the route. On a track, `line` is
// the stretch that's used, and on a pad or a via it's just the center.
pub data Leg { piece: Int, line: Segment, distance: Size }

pub data Route { legs: List<Leg>, length: Size }

// The part of its piece that the leg runs over.
pub fn Leg.copper(self, loaded: Circuit) -> Piece {
  piece = loaded.board.pieces[@piece]
  (_, radius) = piece.track() else return piece
  Piece { ..piece, shape: :stroke(@line, radius) }
}

// What "on the route" means to the claims. It mustn't call `passes` or `copper`, which it judges.
pub spec fn is_on_leg(pieces: [Piece], leg: Leg, pad: Int) -> Bool {
  if not (0 <= pad < pieces.size and 0 <= leg.piece < pieces.size) { return false }
  (used, target) = (pieces[leg.piece], pieces[pad])
  match (used.kind, used.shape) {
    (:pad(_, _), _) => pad == leg.piece
    (:track, :stroke(_, radius)) =>
      used.joins(target) and Shape.stroke(leg.line, radius).touches(target.shape)
    else => used.joins(target)
  }
}

// Whether the leg goes through the pad, or is a via or a stretch of track that the pad sits on.
pub fn Leg.passes(self, loaded: Circuit, pad: Int) -> Bool {
  claim result == is_on_leg(loaded.board.pieces, self, pad)
  claim if result { pad == @piece or loaded.are_joined(@piece, pad) }

  pieces = loaded.board.pieces
  if pieces[@piece].kind is :pad(_, _) { return pad == @piece }
  loaded.are_joined(@piece, pad) and @copper(loaded).joins(pieces[pad])
}

// The part of the route between two distances along it.
pub fn Route.legs_between(self, near: Size, far: Size) -> List<Leg> {
  @legs.filter_map(leg => {
    if leg.distance > far or leg.distance + leg.line.length() < near { return none }
    start = leg.line.point_after(near - leg.distance)
    end = leg.line.point_after(far - leg.distance)
    Leg { ..leg, line: Segment { start, end }, distance: max(leg.distance, near) }
  })
}

// Whether the route leads from one piece to the other, and each of its pieces joins the next.
pub fn Route.is_unbroken(self, loaded: Circuit, from: Int, to: Int) -> Bool {
  @legs.first()?.piece == from
    and @legs.last()?.piece == to
    and @legs.all(leg => 0 <= leg.piece < loaded.board.pieces.size)
    and every at in 1..@legs.size { loaded.are_joined(@legs[at - 1].piece, @legs[at].piece) }
}

// A place where a route can enter or leave a piece. A track has one for each contact, since a
// branch can leave it anywhere, and what lies beyond that isn't on the route.
data Junction { piece: Int, point: Point }

// The graph to search. A junction's number is its position in the set.
type Roads { junctions: Set<Junction> = Set(), edges: List<(Int, Int)> = [], costs: List<u32> = [] }

fn Roads.number(edit self, junction: Junction) -> Size {
  @junctions.add(junction)
  @junctions.position(junction) else panic("it was just added")
}

fn Roads.link(edit self, a: Junction, b: Junction) {
  edge = (@number(a), @number(b))
  @edges.push(edge)

  // No step is free, so a route visits no piece that it doesn't need.
  @costs.push(u32(a.point.distance_to(b.point) / units_per_cost + 1))
}

// Where a route leaves `a` and enters `b`, which it joins.
fn contact_points(a: Piece, b: Piece) -> (Point, Point) {
  match (a.track(), b.track()) {
    (some((a_line, _)), some((b_line, _))) => {
      exit = a_line.nearest_to_line(b_line)
      (exit, b_line.nearest_to(exit))
    }
    (some((line, radius)), none) => (line.meeting_point(radius, b.shape), b.shape.center())
    (none, some((line, radius))) => (a.shape.center(), line.meeting_point(radius, a.shape))
    (none, none) => (a.shape.center(), b.shape.center())
  }
}

fn roads_through(loaded: Circuit, connection: Set<Int>) -> Roads {
  pieces = loaded.board.pieces
  var roads = Roads {}
  for a in connection {
    for b in loaded.contacts[a] {
      if b < a { continue }
      (exit, entry) = contact_points(pieces[a], pieces[b])
      roads.link(Junction { piece: a, point: exit }, Junction { piece: b, point: entry })
    }
  }

  // Each junction on a track leads to the next one along it.
  in_order = roads.junctions.keys().sorted_by(junction => {
    (line, _) = pieces[junction.piece].track() else return (junction.piece, 0)
    (junction.piece, Int(line.start.distance_to(junction.point)))
  })

  for at in 1..in_order.size {
    if in_order[at - 1].piece == in_order[at].piece { roads.link(in_order[at - 1], in_order[at]) }
  }

  roads
}

fn Route.extend_to(edit self, junction: Junction) {
  if edit @legs.last() is some(leg) {
    if leg.piece == junction.piece {
      // The leg is measured whole, since its rounded steps can add up to less.
      leg.line.end = junction.point
      @length = leg.distance + leg.line.length()
      return
    }

    @length += leg.line.end.distance_to(junction.point)
  }

  line = Segment { start: junction.point, end: junction.point }
  @legs.push(Leg { piece: junction.piece, line, distance: @length })
}

// The shortest route between two pads, or none if no copper connects them.
pub fn between(loaded: Circuit, from: Int, to: Int) -> Route? {
  claim (result is not none) == loaded.connection(from).has(to)
  claim if result is some(found) { found.is_unbroken(loaded, from, to) }

  connection = loaded.connection(from)
  if not connection.has(to) { return none }

  found = search(loaded, roads_through(loaded, connection), from, to)
  if not found.is_unbroken(loaded, from, to) { panic("the roads follow only real contacts") }
  found
}

fn search(loaded: Circuit, take roads: Roads, from: Int, to: Int) -> Route {
  start = roads.number(Junction { piece: from, point: loaded.board.pieces[from].shape.center() })
  goal = roads.number(Junction { piece: to, point: loaded.board.pieces[to].shape.center() })
  network = graph.Network.undirected(roads.junctions.size, roads.edges)
    else panic("every edge is between junctions")
  path = network.shortest_path(start, goal, roads.costs) else panic("the pads are connected")

  var found = Route { legs: [], length: 0 }
  for node in path.nodes { found.extend_to(roads.junctions.key_at(node)) }
  found
}
