// Where along a hunt's route a reading at each place counts. A place on the route counts where it
// is, and one on a side branch counts at the branch's foot. A via has no length, so distance alone
// can't say which side of a crack a place is on. There it goes by its layers.
part of hunt

// A place, which is a pad or a bare via, and where a reading at it counts: at `position`, on the
// leg with the number `leg`. A place on a side branch has a `foot`, and counts as a pad there
// would.
pub data Stop { place: Int, leg: Int, position: Position, foot: Foot? = none }

// How far through a via a position is. These are numbers, since a variant can't be ordered.
pub type Phase = distinct Int

const before_via: Phase = 0
const via_itself: Phase = 1

// A stop is inside a via if it's on both of the route's layers there, or on neither. It's astride
// instead if the via is a marked pad that could be read from either face, which leaves the order of
// its layers unknown.
const inside_via: Phase = 2
const astride_via: Phase = 3

// No stop is here, but one may reach this far.
const end_of_via: Phase = 4

// Stops are in order of `distance` along the route, and the other fields order those at one
// distance. `via` is the leg of the first layer change there that the stop isn't past, or the
// number of legs if there's none. `depth` grows in the direction that the route takes through that
// via, and `turn` settles a tie.
pub data Position {
  distance: Size,
  via: Int = 0,
  phase: Phase = before_via,
  depth: Int = 0,
  turn: Int = 0,
}

Position is Ordered

// A branch comes after any place at its foot, even the pad at the end of the route.
const branch_turn = Int.max_value()
const last_turn = branch_turn - 1

pub fn Stop.distance(self) -> Size { @position.distance }

// A via's two faces may be on opposite sides of a crack, so it reaches past all that's inside it.
// So does a stop that's astride it. Any other is at a single position.
pub fn Stop.far_position(self) -> Position {
  is_spread = @position.phase == via_itself or @position.phase == astride_via
  if is_spread { Position { ..@position, phase: end_of_via } } else { @position }
}

// Where a reading at this piece counts. That's none unless it's exposed and on the hunt's
// connection.
pub fn Hunt.stop_for(self, loaded: Circuit, place: Int) -> Stop? {
  claim if result is some(stop) {
    stop.place == place and loaded.board.is_exposed(loaded.board.pieces[place])
  }

  if loaded.board.is_exposed(loaded.board.pieces[place]) { @stop_of(loaded, place) } else { none }
}

// The same for any place on the connection, since a hunt may have started at a hidden pad.
fn Hunt.stop_of(self, loaded: Circuit, place: Int) -> Stop? {
  claim if result is some(stop) { stop.place == place }

  if place == @from { return @first_stop }
  if place == @to { return @last_stop }
  if @stops.first_where(stop => stop.place == place) is some(stop) { return stop }

  var stop = match @route.legs.find_where(leg => leg.piece == place) {
    some(leg) => Stop { place, leg, position: Position { distance: @route.legs[leg].distance } }
    none => try @branch_to(loaded, place)
  }

  stop.position = stop.position_among(loaded, @route, @route.metered_changes(loaded), branch_turn)
  stop
}

fn Hunt.branch_to(self, loaded: Circuit, place: Int) -> Stop? {
  foot = @route.foot_of(loaded, try route.between(loaded, @from, place))

  // Rounding mustn't put a branch ahead of a place at its foot.
  beside = @stops.last_where(
    stop => stop.leg == foot.leg and 0 <= stop.distance() - foot.distance <= route.rounding_slack
  )
  distance = beside?.position.distance else foot.distance
  Stop { place, leg: foot.leg, position: Position { distance }, foot }
}

// The stops of the two marked pads. Each counts as a via if it's read through its barrel. Otherwise
// it comes before or after all of the route's other places.
fn ends_of(loaded: Circuit, traced: Route) -> (Stop, Stop) {
  (changes, last) = (traced.metered_changes(loaded), traced.legs.size - 1)
  start = Position {
    distance: 0,
    phase: if changes.first()?.leg == 0 { via_itself } else { before_via },
  }

  end = if changes.last()?.leg == last {
    Position { distance: traced.length, via: last, phase: via_itself, turn: last_turn }
  } else {
    Position { distance: traced.length, via: traced.legs.size, turn: last_turn }
  }

  (
    Stop { place: traced.legs[0].piece, leg: 0, position: start },
    Stop { place: traced.legs[last].piece, leg: last, position: end },
  )
}

fn Stop.layers(self, loaded: Circuit) -> Layers {
  @foot?.layers else loaded.board.pieces[@place].layers
}

fn Stop.sits_on(self, loaded: Circuit, via: Int) -> Bool {
  foot = @foot else return loaded.are_joined(@place, via)
  Piece { kind: :track, shape: geometry.disc(foot.point, 0), layers: foot.layers }.joins(
    loaded.board.pieces[via]
  )
}

// Whether the stop is on one side of a change. If that could be either face, it has to be on both.
fn Stop.is_on(self, loaded: Circuit, side: Layers?) -> Bool {
  layers = side else return @layers(loaded) == loaded.board.all_layers()
  @layers(loaded).overlaps(layers)
}

type Order = before | after | either

// Where a stop comes, compared with a via. One that sits on the via goes by its layers. If it's on
// both of the route's, or on neither, no reading there can clear the via.
fn Stop.order_at(self, loaded: Circuit, traced: Route, change: LayerChange) -> Order {
  if not @sits_on(loaded, traced.legs[change.leg].piece) {
    return if @leg < change.leg { :before } else { :after }
  }

  match (@is_on(loaded, change.from), @is_on(loaded, change.to)) {
    (true, false) => :before
    (false, true) => :after
    else => :either
  }
}

// The whole position of a stop that has only a distance so far. `changes` has all of the route's,
// in order.
fn Stop.position_among(
  self,
  loaded: Circuit,
  traced: Route,
  changes: [LayerChange],
  turn: Int,
) -> Position {
  claim result.distance == @distance()

  distance = @distance()
  first = changes.partition_point(change => traced.legs[change.leg].distance < distance)
  end = changes.partition_point(change => traced.legs[change.leg].distance <= distance)
  here = changes[first..end]
  if here.any(change => change.leg == @leg and traced.legs[@leg].piece == @place) {
    return Position { distance, via: @leg, phase: via_itself, turn }
  }

  for change in here {
    at_via = Position { distance, via: change.leg, turn }
    match @order_at(loaded, traced, change) {
      :before => return at_via
      :either => {
        depth = @layers(loaded).depth()
        (some(from), some(to)) = (change.from, change.to)
          else return Position { ..at_via, phase: astride_via, depth }
        descent = (to.depth() - from.depth()).sign()
        return Position { ..at_via, phase: inside_via, depth: descent * depth }
      }
      :after => {}
    }
  }

  Position { distance, via: traced.legs.size, turn }
}
