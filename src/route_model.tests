// A slow model of the shortest route's length, from the rules in NOTES.md. It lists every hop from
// one piece to another, and tries them all until nothing improves. It mustn't call route.stet or
// measuring.stet, which it judges.
import ./board { Piece }
import ./geometry { Point, Segment, Shape }

data Spot { x: F64, y: F64 }

// For a step across a fork, `width` is that of the wider track.
data Hop { from: Int, exit: Point, to: Int, entry: Point, width: Int = 0 }

fn spot(point: Point) -> Spot { Spot { x: F64(point.x), y: F64(point.y) } }

fn Spot.rounded(self) -> Point {
  limit = geometry.max_coordinate
  Point { x: @x.round().to_int_clamped(-limit, limit), y: @y.round().to_int_clamped(-limit, limit) }
}

fn apart(a: Spot, b: Spot) -> F64 { ((a.x - b.x).powi(2) + (a.y - b.y).powi(2)).sqrt() }

fn along(line: Segment, share: F64) -> Spot {
  (a, b) = (spot(line.start), spot(line.end))
  Spot { x: a.x + (b.x - a.x) * share, y: a.y + (b.y - a.y) * share }
}

fn foot(line: Segment, from: Spot) -> Spot {
  (a, b) = (spot(line.start), spot(line.end))
  if line.start == line.end { return a }
  product = (from.x - a.x) * (b.x - a.x) + (from.y - a.y) * (b.y - a.y)
  along(line, (product / apart(a, b).powi(2)).clamp(0.0, 1.0))
}

// The distance to a rectangle, or to a stroke's center line.
fn gap(from: Spot, shape: Shape) -> F64 {
  match shape {
    :stroke(line, _) => apart(from, foot(line, from))
    :rect(box) => {
      (low, high) = (spot(box.low), spot(box.high))
      apart(from, Spot { x: from.x.clamp(low.x, high.x), y: from.y.clamp(low.y, high.y) })
    }
  }
}

fn lowest(line: Segment, convex: fn(Spot) -> F64) -> Spot {
  var low = 0.0, high = 1.0
  for _ in 0..50 {
    (left, right) = ((2.0 * low + high) / 3.0, (low + 2.0 * high) / 3.0)
    if convex(along(line, left)) < convex(along(line, right)) { high = right } else { low = left }
  }

  along(line, low)
}

fn center_line(piece: Piece) -> Segment? {
  if piece.kind is :track and piece.shape is :stroke(line, _) { line } else { none }
}

// Where a route leaves `piece` for `other`, unless they're parallel tracks.
fn door(piece: Piece, other: Piece) -> Point {
  (:track, :stroke(line, radius)) = (piece.kind, piece.shape) else return piece.shape.center()
  if other.kind is :track { return lowest(line, at => gap(at, other.shape)).rounded() }

  center = spot(other.shape.center())
  beside = foot(line, center).rounded()
  if geometry.disc(beside, radius).touches(other.shape) { return beside }

  // The small second term only settles ties.
  lowest(line, at => gap(at, other.shape) + 1e-7 * apart(at, center)).rounded()
}

fn are_parallel(a: Segment, b: Segment) -> Bool {
  (a.end.x - a.start.x) * (b.end.y - b.start.y) == (a.end.y - a.start.y) * (b.end.x - b.start.x)
}

fn heading(line: Segment) -> F64 {
  F64(line.end.y - line.start.y).atan2(F64(line.end.x - line.start.x))
}

// This is in whole numbers, since tracks on a grid often draw apart by exactly 1 in 2.
pub fn meet_at_shallow_angle(a: Segment, b: Segment) -> Bool {
  (ax, ay) = (a.end.x - a.start.x, a.end.y - a.start.y)
  (bx, by) = (b.end.x - b.start.x, b.end.y - b.start.y)
  0 < 2 * (ax * by - ay * bx).abs() < (ax * bx + ay * by).abs()
}

// Whether `exit` is an end of the track `from`, and another track goes on from there toward
// `entry`, and joins the track `to`.
fn skips_a_track(pieces: [Piece], from: Int, exit: Point, to: Int, entry: Point) -> Bool {
  own = center_line(pieces[from]) else return false
  if center_line(pieces[to]) is none or not [own.start, own.end].has(exit) { return false }
  for at, piece in pieces {
    line = center_line(piece) else continue
    ends = [line.start, line.end]
    gains = ends.any(end => apart(spot(end), spot(entry)) + 20.0 < apart(spot(exit), spot(entry)))
    if at != from and ends.has(exit) and gains and piece.joins(pieces[to]) { return true }
  }

  false
}

fn all_hops(pieces: [Piece], forks: [Fork]) -> List<Hop> {
  var hops = Set<Hop>(), landmarks = Set<Point>(), parallels = List<(Int, Segment, Int, Segment)>()
  for from, a in pieces {
    for to, b in pieces {
      if from == to or not a.joins(b) { continue }
      if center_line(a) is some(one)
          and center_line(b) is some(other)
          and are_parallel(one, other) {
        parallels.push((from, one, to, other))
        landmarks.extend([one.start, one.end])
      } else {
        hops.add(Hop { from, exit: door(a, b), to, entry: door(b, a) })
        landmarks.add(door(a, b))
      }
    }
  }

  // Parallel tracks can be changed anywhere, so that's tried opposite every end, door and step.
  for step in fork_steps(forks, hops.keys()) { landmarks.extend([step.exit, step.entry]) }
  for (from, one, to, other) in parallels {
    for landmark in landmarks {
      entry = foot(other, foot(one, spot(landmark)))
      hops.add(Hop { from, exit: foot(one, entry).rounded(), to, entry: entry.rounded() })
    }
  }

  allowed = hops.keys().filter(
    hop => not skips_a_track(pieces, hop.from, hop.exit, hop.to, hop.entry)
      and not skips_a_track(pieces, hop.to, hop.entry, hop.from, hop.exit)
  )
  allowed + fork_steps(forks, allowed)
}

// Two tracks that touch at a shallow angle. `reach` is the widest step that stays on their copper.
data Fork { from: Int, one: Segment, to: Int, other: Segment, reach: F64, width: Int }

fn all_forks(pieces: [Piece]) -> List<Fork> {
  var forks = List<Fork>()
  for from, a in pieces {
    for to, b in pieces {
      (:track, :stroke(one, a_radius)) = (a.kind, a.shape) else continue
      (:track, :stroke(other, b_radius)) = (b.kind, b.shape) else continue
      if a.joins(b) and meet_at_shallow_angle(one, other) {
        (reach, width) = (F64(a_radius + b_radius), 2 * max(a_radius, b_radius))
        forks.push(Fork { from, one, to, other, reach, width })
      }
    }
  }

  forks
}

// A spot as the line sees it: x along it from its start, and y to one side.
fn seen_from(line: Segment, at: Spot) -> Spot {
  (x, y, angle) = (at.x - F64(line.start.x), at.y - F64(line.start.y), heading(line))
  Spot { x: x * angle.cos() + y * angle.sin(), y: y * angle.cos() - x * angle.sin() }
}

// The step straight across from this spot, if the tracks touch there, give or take a nanometer.
fn Fork.step_from(self, exit: Spot) -> Hop? {
  (seen, length) = (seen_from(@other, exit), apart(spot(@other.start), spot(@other.end)))
  if seen.y.abs() > @reach + 2.0 or seen.x < -2.0 or seen.x > length + 2.0 { return none }
  Hop {
    from: @from,
    exit: exit.rounded(),
    to: @to,
    entry: foot(@other, exit).rounded(),
    width: @width,
  }
}

// The steps at the two ends of the stretch where the tracks touch, and those that land on a goal.
fn Fork.steps(self, goals: [Point]) -> List<Hop> {
  (first, last) = (seen_from(@other, spot(@one.start)), seen_from(@other, spot(@one.end)))
  var shares: List<F64> = [0.0, 1.0]
  for edge in [-@reach, @reach] { shares.push((edge - first.y) / (last.y - first.y)) }
  for goal in goals + [@other.start, @other.end] {
    shares.push((seen_from(@other, spot(goal)).x - first.x) / (last.x - first.x))
  }

  shares.filter(share => 0.0 <= share <= 1.0).filter_map(share => @step_from(along(@one, share)))
}

// The runs of steps that end at a fork's end, or at one of `goals`, on the first track `ahead`.
fn steps_toward(forks: [Fork], ahead: [Int], goals: [Point]) -> List<Hop> {
  forks.filter(fork => fork.to == ahead[0] and not ahead.has(fork.from)).flat_map(fork => {
    steps = fork.steps(goals)
    steps + steps_toward(forks, [fork.from] + ahead, steps.map(step => step.exit))
  })
}

// The runs of steps that begin at `entry`, on the first track `behind`.
fn steps_onward(forks: [Fork], behind: [Int], entry: Point) -> List<Hop> {
  var steps = List<Hop>()
  for fork in forks {
    if fork.from != behind[0] or behind.has(fork.to) { continue }
    step = fork.step_from(spot(entry)) else continue
    steps += [step] + steps_onward(forks, [fork.to] + behind, step.entry)
  }

  steps
}

// A way's length changes evenly as a run of steps slides along its forks. So the best place for it
// is where the way comes in, or where it goes on, or where one of the forks ends.
fn fork_steps(forks: [Fork], hops: [Hop]) -> List<Hop> {
  var steps = List<Hop>()
  for piece, leaving in hops.group_by(hop => hop.from) {
    steps += steps_toward(forks, [piece], Set.of(leaving.map(hop => hop.exit)).keys())
  }

  for (piece, entry) in Set.of((hops + steps).map(hop => (hop.to, hop.entry))) {
    steps += steps_onward(forks, [piece], entry)
  }

  Set.of(steps).keys()
}

// `widths` adds up those of the way's steps across forks.
pub data Way { length: F64, widths: Int }

// The shortest way from the pad `start` to each pad that it reaches, in board units. Without
// `crosses_forks`, tracks that aren't parallel are changed only where they're nearest.
pub fn ways_from(pieces: [Piece], start: Int, crosses_forks: Bool) -> Map<Int, Way> {
  forks = if crosses_forks { all_forks(pieces) } else { [] }
  hops = all_hops(pieces, forks).group_by(hop => hop.from)
  var best = List.filled(pieces.size, Map<Point, Way>()), waiting = Deque<(Int, Point)>()
  best[start][pieces[start].shape.center()] = Way { length: 0.0, widths: 0 }
  waiting.push_back((start, pieces[start].shape.center()))
  while waiting.pop_front() is some((piece, point)) {
    so_far = best[piece][point]
    onward = hops.get(piece) else continue
    for hop in onward {
      (exit, entry) = (spot(hop.exit), spot(hop.entry))
      length = so_far.length + apart(spot(point), exit) + apart(exit, entry)

      // It has to save a nanometer over each known way into that piece, and along it.
      if best[hop.to].all((known, way) => length + 2.0 < way.length + apart(spot(known), entry)) {
        best[hop.to][hop.entry] = Way { length, widths: so_far.widths + hop.width }
        waiting.push_back((hop.to, hop.entry))
      }
    }
  }

  var ways = Map<Int, Way>()
  for at, piece in pieces {
    if piece.kind is :pad(_, _) and best[at].get(piece.shape.center()) is some(way) {
      ways[at] = way
    }
  }

  ways
}
