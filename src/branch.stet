// Where a side branch leaves a route.
part of route

// A branch leaves the leg with this number at `point`, which is `distance` along the route, by one
// of these layers.
pub data Foot { leg: Int, distance: Size, point: Point, layers: Layers }

// The last point of `line` that's also on `other`, allowing for rounding.
fn last_shared_point(line: Segment, other: Segment) -> Point? {
  [line.end, other.start, other.end, line.nearest_to_line(other)]
    .filter(point => max(line.distance_to(point), other.distance_to(point)) <= rounding_slack)
    .max_by(point => line.start.distance_to(point))
}

// The last point where the leg `at` of `branch` is on this route. `numbers` has this route's legs
// by their pieces.
fn Route.last_meeting(
  self,
  loaded: Circuit,
  numbers: Map<Int, List<Int>>,
  branch: Route,
  at: Int,
) -> Foot? {
  leg = branch.legs[at]
  var nearby: List<Int> = [leg.piece]

  // Other copper may lie along the route, so the branch can be on it without sharing a piece.
  if not numbers.has(leg.piece) or loaded.board.pieces[leg.piece].kind is :track {
    nearby.extend(loaded.contacts[leg.piece])
  }

  meetings = nearby.flat_map(piece => copy numbers.get(piece) else []).filter_map(number => {
    point = try last_shared_point(leg.line, @legs[number].line)
    (number, point)
  })

  (number, point) =
    try meetings.max_by(((number, point)) => (leg.line.start.distance_to(point), number))
  met = @legs[number]
  leaving = if met.piece == leg.piece { at + 1 } else { at }
  layers = @layers_at(loaded, number).shared_with(branch.layers_at(loaded, leaving))
    else panic("the pieces join")
  along = met.line.start.distance_to(met.line.nearest_to(point))
  Foot { leg: number, distance: met.distance + along, point, layers }
}

// Where `branch` last leaves this route. It has the same start, and ends at a piece that's off it.
pub fn Route.foot_of(self, loaded: Circuit, branch: Route) -> Foot {
  var numbers = Map<Int, List<Int>>()
  for number, leg in @legs { numbers.get_or_insert(leg.piece, []).push(number) }
  for at in reverse 0..branch.legs.size {
    if @last_meeting(loaded, numbers, branch, at) is some(foot) { return foot }
  }

  panic("the routes have the same start")
}
