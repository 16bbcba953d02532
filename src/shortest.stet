// Dijkstra's search along the copper. It works out its roads as it goes, since where a route should
// leave a track for one alongside depends on where it came in.
part of route

// A way that saves no more than these 10 nm may owe that to rounding, and isn't followed.
pub const rounding_slack = 20

// A way into a piece at `entry`, which is `offset` along it. It comes from the arrival with the
// number `previous`, and leaves that one's piece at `exit`.
data Arrival { piece: Int, entry: Point, offset: Int, cost: Cost, previous: Int?, exit: Point }

// Hops settle a tie, so that a route doesn't stray through pieces that it needn't.
data Cost { length: Int, hops: Int }

Cost is Ordered

// A point where a route can leave a piece for `next`. A track has one for each contact, since a
// branch can leave it anywhere, and what lies beyond that isn't on the route.
data Junction { exit: Point, offset: Int, next: Int, is_passed: Bool = false }

// The track `next` runs alongside between these offsets. A route that comes in there can step
// across at once, and any other finds a junction at each end. A later way in steps across only if
// it saves more than `slack`.
data Seam { first: Int, last: Int, next: Int, slack: Int }

// The search has come into a piece at `offset`, by a way of this length.
data Entry { offset: Int, length: Int }

// A track that carries on from an end of another. `line` starts at that end.
data Sequel { piece: Int, line: Segment }

// What the search knows of a piece. `junctions` and `entries` are in order along it.
data Road {
  junctions: List<Junction> = [],
  seams: List<Seam> = [],
  sequels: List<Sequel> = [],
  entries: List<Entry> = [],
}

type Move = enter(Arrival) | pass(arrival: Int, junction: Int)
data Step { cost: Cost, move: Move }

type Search {
  roads: Map<Int, Road> = Map(),
  arrivals: List<Arrival> = [],
  waiting: Heap<Step> = Heap(),
}

fn is_cheaper(a: Step, b: Step) -> Bool { a.cost < b.cost }

// How far along a track a point is. A pad or a via has just one point, its center.
fn offset_on(piece: Piece, point: Point) -> Int {
  (line, _) = piece.track() else return 0
  line.start.distance_to(point)
}

// Where `a` meets `b`, which it joins. That's on a track's center line, or at the center of a pad
// or a via.
fn contact_on(a: Piece, b: Piece) -> Point {
  (line, radius) = a.track() else return a.shape.center()
  (other, _) = b.track() else return line.meeting_point(radius, b.shape)
  line.nearest_to_line(other)
}

// Where a route that leaves `a` at `exit` enters `b`.
fn entry_to(a: Piece, exit: Point, b: Piece) -> Point {
  if a.kind is :track and b.track() is some((line, _)) {
    line.nearest_to(exit)
  } else {
    contact_on(b, a)
  }
}

// If two tracks have an end in common, this is the line of `b` from there.
fn line_onward(a: Piece, b: Piece) -> Segment? {
  ((one, _), (other, _)) = (try a.track(), try b.track())
  for line in [other, other.reversed()] {
    if line.start == one.start or line.start == one.end { return line }
  }

  none
}

fn Junction.at(piece: Piece, exit: Point, next: Int) -> Junction {
  Junction { exit, offset: offset_on(piece, exit), next }
}

fn Road.of(loaded: Circuit, at: Int) -> Road {
  piece = loaded.board.pieces[at]
  var road = Road {}
  for next in loaded.contacts[at] {
    other = loaded.board.pieces[next]
    if line_onward(piece, other) is some(line) { road.sequels.push(Sequel { piece: next, line }) }
    road.junctions.push(Junction.at(piece, contact_on(piece, other), next))
    road.add_any_seam(piece, other, next)
  }

  road.junctions.sort_by_int(junction => junction.offset)
  road
}

fn Road.add_any_seam(edit self, piece: Piece, other: Piece, next: Int) {
  (line, radius) = piece.track() else return
  (other_line, other_radius) = other.track() else return
  stretch = line.stretch_beside(other_line, radius + other_radius) else return
  (one, two) = (Junction.at(piece, stretch.start, next), Junction.at(piece, stretch.end, next))
  @junctions.extend([one, two])

  // In a fan of tracks, each step leads to many more that save a little, so the search is coarser.
  slack = if line.is_parallel_to(other_line) { rounding_slack } else { radius }
  (first, last) = (min(one.offset, two.offset), max(one.offset, two.offset))
  @seams.push(Seam { first, last, next, slack })
}

// Returns what the entry saves over coming in by an earlier one and going along the piece, or none
// if it saves nothing.
fn Road.admit(edit self, new: Entry) -> Int? {
  at = @entries.partition_point(entry => entry.offset < new.offset)
  var saving = Int.max_value()
  for entry in @entries[max(at - 1, 0)..min(at + 1, @entries.size)] {
    saving = min(saving, entry.length + (entry.offset - new.offset).abs() - new.length)
  }

  if saving <= rounding_slack { return none }
  @entries.insert(at, new)
  saving
}

// Whether the track carries on from `end` to a point nearer to `goal`, and joins `other` there.
fn Road.carries_on(self, loaded: Circuit, end: Point, goal: Point, other: Int) -> Bool {
  limit = end.distance_to(goal) - rounding_slack
  if limit <= 0 { return false }
  @sequels.any(sequel => {
    sequel.line.start == end
      and sequel.line.end.distance_to(goal) < limit
      and loaded.are_joined(sequel.piece, other)
  })
}

// Where a track's pieces are shorter than it's wide, each touches more than its neighbors. A route
// that leapt over some would leave out their copper and pads. Refusing a leap never cuts a piece
// off, since the way through the sequel has only smaller gaps.
fn Search.is_leap(self, loaded: Circuit, arrival: Arrival) -> Bool {
  from = @arrivals[arrival.previous else return false].piece
  to = arrival.piece
  [from, to].all(at => loaded.board.pieces[at].kind is :track)
    and (@roads[from].carries_on(loaded, arrival.exit, arrival.entry, to)
      or @roads[to].carries_on(loaded, arrival.entry, arrival.exit, from))
}

fn Search.enter(edit self, loaded: Circuit, arrival: Arrival) {
  pieces = loaded.board.pieces
  offset = arrival.offset
  if not @roads.has(arrival.piece) { @roads[arrival.piece] = Road.of(loaded, arrival.piece) }
  if @is_leap(loaded, arrival) { return }

  edit road = @roads[arrival.piece]
  saving = road.admit(Entry { offset, length: arrival.cost.length }) else return

  alongside = road.seams.filter(seam => seam.first < offset < seam.last and saving > seam.slack)
  ahead = road.junctions.partition_point(junction => junction.offset < offset)
  number = @arrivals.size
  @arrivals.push(arrival)
  for seam in alongside { @hop(pieces, number, arrival.entry, seam.next) }
  for at in [ahead - 1, ahead] { @head_for(number, at) }
}

// Plans to go from an arrival to a junction of its piece, if there's one still to be passed.
fn Search.head_for(edit self, number: Int, at: Int) {
  arrival = @arrivals[number]
  junction = @roads[arrival.piece].junctions.get(at) else return
  if junction.is_passed { return }

  along = (junction.offset - arrival.offset).abs()
  cost = Cost { ..arrival.cost, length: arrival.cost.length + along }
  @waiting.push(Step { cost, move: :pass(number, at) }, is_cheaper)
}

fn Search.pass(edit self, pieces: [Piece], number: Int, at: Int) {
  arrival = @arrivals[number]
  edit junction = @roads[arrival.piece].junctions[at]
  if junction.is_passed { return }

  junction.is_passed = true
  @hop(pieces, number, junction.exit, junction.next)
  for beyond in [at - 1, at + 1] { @head_for(number, beyond) }
}

// Plans to go from an arrival into the piece `next`, unless that's where it came from.
fn Search.hop(edit self, pieces: [Piece], number: Int, exit: Point, next: Int) {
  arrival = @arrivals[number]
  if arrival.previous is some(before) and @arrivals[before].piece == next { return }

  piece = pieces[arrival.piece]
  entry = entry_to(piece, exit, pieces[next])
  along = (offset_on(piece, exit) - arrival.offset).abs()
  length = arrival.cost.length + along + exit.distance_to(entry)
  cost = Cost { length, hops: arrival.cost.hops + 1 }
  offset = offset_on(pieces[next], entry)
  onward = Arrival { piece: next, entry, offset, cost, previous: number, exit }
  @waiting.push(Step { cost, move: :enter(onward) }, is_cheaper)
}

// The arrivals that lead from the start to `last`.
fn Search.way_to(self, last: Arrival) -> List<Arrival> {
  var way: List<Arrival> = [last]
  while way[way.size - 1].previous is some(number) { way.push(@arrivals[number]) }
  way.reverse()
  way
}

fn shortest_way(loaded: Circuit, from: Int, to: Int) -> List<Arrival>? {
  center = loaded.board.pieces[from].shape.center()
  offset = offset_on(loaded.board.pieces[from], center)
  cost = Cost { length: 0, hops: 0 }
  start = Arrival { piece: from, entry: center, offset, cost, previous: none, exit: center }
  var search = Search {}
  search.waiting.push(Step { cost, move: :enter(start) }, is_cheaper)
  loop {
    match (try search.waiting.pop(is_cheaper)).move {
      :enter(arrival) if arrival.piece == to => return search.way_to(arrival)
      :enter(arrival) => search.enter(loaded, arrival)
      :pass(number, at) => search.pass(loaded.board.pieces, number, at)
    }
  }
}
