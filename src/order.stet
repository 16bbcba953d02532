// The order in which the copper reaches the stops. A via has no length, so distance alone can't say
// which side of a crack each one is on.
part of hunt

// A stop that's `inside` a via is on both of the route's layers there, or on neither. It's
// `astride` instead if the via is a marked pad that could be read from either face, which leaves
// the order of its layers unknown.
pub type Phase = before | itself | inside | astride

// Orders the stops at one distance. `via` is the leg of the first layer change there that the stop
// isn't past, or the number of legs if there's none. `depth` grows in the direction that the route
// takes through that via, and `turn` settles a tie.
pub data Rank { via: Int = 0, phase: Phase = :before, depth: Int = 0, turn: Int = 0 }

// A branch comes after any place at its foot, even the pad at the end of the route.
const branch_turn = Int.max_value()
const last_turn = branch_turn - 1

// A stop's distance and rank, in a form that can be compared.
pub data Position { distance: Size, via: Int, phase: Int, depth: Int, turn: Int }

Position is Ordered

pub fn Stop.position(self) -> Position {
  Rank { via, phase, depth, turn } = @rank
  Position { distance: @distance, via, phase: Int(phase), depth, turn }
}

// A via's two faces may be on opposite sides of a crack, so it reaches past all that's inside it.
// So does a stop that's astride it. Any other is at a single position.
pub fn Stop.far_position(self) -> Position {
  near = @position()
  if @rank.phase is :itself | :astride { Position { ..near, phase: Phase.all.size } } else { near }
}

pub fn Hunt.first_stop(self) -> Stop {
  Stop { place: @from, distance: 0, leg: 0, rank: @from_rank }
}

pub fn Hunt.last_stop(self) -> Stop {
  Stop { place: @to, distance: @route.length, leg: @route.legs.size - 1, rank: @to_rank }
}

// A marked pad ranks as a via if it's read through its barrel. Otherwise it comes before or after
// all of the route's other places.
fn ranks_of_ends(loaded: Circuit, traced: Route) -> (Rank, Rank) {
  (changes, last) = (traced.metered_changes(loaded), traced.legs.size - 1)
  (
    if changes.first()?.leg == 0 { Rank { phase: :itself } } else { Rank {} },
    if changes.last()?.leg == last {
      Rank { via: last, phase: :itself, turn: last_turn }
    } else {
      Rank { via: traced.legs.size, turn: last_turn }
    },
  )
}

fn Stop.layers(self, loaded: Circuit) -> Layers {
  @foot?.layers else loaded.board.pieces[@place].layers
}

fn Stop.sits_on(self, loaded: Circuit, via: Int) -> Bool {
  foot = @foot else return loaded.are_joined(@place, via)
  Piece { kind: :track, shape: geometry.disc(foot.point, 0), layers: foot.layers }.joins(
    loaded.board.pieces[via]
  )
}

// Whether the stop is on one side of a change. If that could be either face, it has to be on both.
fn Stop.is_on(self, loaded: Circuit, side: Layers?) -> Bool {
  layers = side else return @layers(loaded) == loaded.board.all_layers()
  @layers(loaded).overlaps(layers)
}

type Order = before | after | either

// Where a stop comes, compared with a via. One that sits on the via goes by its layers. If it's on
// both of the route's, or on neither, no reading there can clear the via.
fn Stop.order_at(self, loaded: Circuit, traced: Route, change: LayerChange) -> Order {
  if not @sits_on(loaded, traced.legs[change.leg].piece) {
    return if @leg < change.leg { :before } else { :after }
  }

  match (@is_on(loaded, change.from), @is_on(loaded, change.to)) {
    (true, false) => :before
    (false, true) => :after
    else => :either
  }
}

// `changes` has all of the route's, in order.
fn Stop.rank_among(
  self,
  loaded: Circuit,
  traced: Route,
  changes: [LayerChange],
  turn: Int,
) -> Rank {
  first = changes.partition_point(change => traced.legs[change.leg].distance < @distance)
  end = changes.partition_point(change => traced.legs[change.leg].distance <= @distance)
  here = changes[first..end]
  if here.any(change => change.leg == @leg and traced.legs[@leg].piece == @place) {
    return Rank { via: @leg, phase: :itself, turn }
  }

  for change in here {
    match @order_at(loaded, traced, change) {
      :before => return Rank { via: change.leg, turn }
      :either => {
        depth = @layers(loaded).depth()
        (some(from), some(to)) = (change.from, change.to)
          else return Rank { via: change.leg, phase: :astride, depth, turn }
        descent = (to.depth() - from.depth()).sign()
        return Rank { via: change.leg, phase: :inside, depth: descent * depth, turn }
      }
      :after => {}
    }
  }

  Rank { via: traced.legs.size, turn }
}
