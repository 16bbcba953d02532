// A slow model of the shortest route's length, from the rules in NOTES.md. It lists every hop from
// one piece to another, and tries them all until nothing improves. It mustn't call route.stet or
// measuring.stet, which it judges. It steps across only between parallel tracks, so where others
// meet at a shallow angle, a route may beat it.
import ./board { Piece }
import ./geometry { Point, Segment, Shape }

data Spot { x: F64, y: F64 }
data Hop { from: Int, exit: Point, to: Int, entry: Point }

fn spot(point: Point) -> Spot { Spot { x: F64(point.x), y: F64(point.y) } }

fn Spot.rounded(self) -> Point {
  limit = geometry.max_coordinate
  Point { x: @x.round().to_int_clamped(-limit, limit), y: @y.round().to_int_clamped(-limit, limit) }
}

fn apart(a: Spot, b: Spot) -> F64 { ((a.x - b.x).powi(2) + (a.y - b.y).powi(2)).sqrt() }

fn along(line: Segment, share: F64) -> Spot {
  (a, b) = (spot(line.start), spot(line.end))
  Spot { x: a.x + (b.x - a.x) * share, y: a.y + (b.y - a.y) * share }
}

fn foot(line: Segment, from: Spot) -> Spot {
  (a, b) = (spot(line.start), spot(line.end))
  if line.start == line.end { return a }
  product = (from.x - a.x) * (b.x - a.x) + (from.y - a.y) * (b.y - a.y)
  along(line, (product / apart(a, b).powi(2)).clamp(0.0, 1.0))
}

// The distance to a rectangle, or to a stroke's center line.
fn gap(from: Spot, shape: Shape) -> F64 {
  match shape {
    :stroke(line, _) => apart(from, foot(line, from))
    :rect(box) => {
      (low, high) = (spot(box.low), spot(box.high))
      apart(from, Spot { x: from.x.clamp(low.x, high.x), y: from.y.clamp(low.y, high.y) })
    }
  }
}

fn lowest(line: Segment, convex: fn(Spot) -> F64) -> Spot {
  var low = 0.0, high = 1.0
  for _ in 0..50 {
    (left, right) = ((2.0 * low + high) / 3.0, (low + 2.0 * high) / 3.0)
    if convex(along(line, left)) < convex(along(line, right)) { high = right } else { low = left }
  }

  along(line, low)
}

fn center_line(piece: Piece) -> Segment? {
  if piece.kind is :track and piece.shape is :stroke(line, _) { line } else { none }
}

// Where a route leaves `piece` for `other`, unless they're parallel tracks.
fn door(piece: Piece, other: Piece) -> Point {
  (:track, :stroke(line, radius)) = (piece.kind, piece.shape) else return piece.shape.center()
  if other.kind is :track { return lowest(line, at => gap(at, other.shape)).rounded() }

  center = spot(other.shape.center())
  beside = foot(line, center).rounded()
  if geometry.disc(beside, radius).touches(other.shape) { return beside }

  // The small second term only settles ties.
  lowest(line, at => gap(at, other.shape) + 1e-7 * apart(at, center)).rounded()
}

fn are_parallel(a: Segment, b: Segment) -> Bool {
  (a.end.x - a.start.x) * (b.end.y - b.start.y) == (a.end.y - a.start.y) * (b.end.x - b.start.x)
}

fn heading(line: Segment) -> F64 {
  F64(line.end.y - line.start.y).atan2(F64(line.end.x - line.start.x))
}

pub fn meet_at_shallow_angle(a: Segment, b: Segment) -> Bool {
  not are_parallel(a, b) and (heading(a) - heading(b)).tan().abs() < 0.5
}

// Whether `exit` is an end of the track `from`, and another track goes on from there toward
// `entry`, and joins the track `to`.
fn skips_a_track(pieces: [Piece], from: Int, exit: Point, to: Int, entry: Point) -> Bool {
  own = center_line(pieces[from]) else return false
  if center_line(pieces[to]) is none or not [own.start, own.end].has(exit) { return false }
  for at, piece in pieces {
    line = center_line(piece) else continue
    ends = [line.start, line.end]
    gains = ends.any(end => apart(spot(end), spot(entry)) + 20.0 < apart(spot(exit), spot(entry)))
    if at != from and ends.has(exit) and gains and piece.joins(pieces[to]) { return true }
  }

  false
}

fn all_hops(pieces: [Piece]) -> List<Hop> {
  var hops = Set<Hop>(), landmarks = Set<Point>(), parallels = List<(Int, Segment, Int, Segment)>()
  for from, a in pieces {
    for to, b in pieces {
      if from == to or not a.joins(b) { continue }
      if center_line(a) is some(one)
          and center_line(b) is some(other)
          and are_parallel(one, other) {
        parallels.push((from, one, to, other))
        landmarks.extend([one.start, one.end])
      } else {
        hops.add(Hop { from, exit: door(a, b), to, entry: door(b, a) })
        landmarks.add(door(a, b))
      }
    }
  }

  // Parallel tracks can be changed anywhere, so that's tried opposite every end and every door.
  for (from, one, to, other) in parallels {
    for landmark in landmarks {
      entry = foot(other, foot(one, spot(landmark)))
      hops.add(Hop { from, exit: foot(one, entry).rounded(), to, entry: entry.rounded() })
    }
  }

  hops.keys().filter(
    hop => not skips_a_track(pieces, hop.from, hop.exit, hop.to, hop.entry)
      and not skips_a_track(pieces, hop.to, hop.entry, hop.from, hop.exit)
  )
}

// The length of the shortest route from the pad `start` to each pad that it reaches, in board
// units.
pub fn lengths_from(pieces: [Piece], start: Int) -> Map<Int, F64> {
  hops = all_hops(pieces).group_by(hop => hop.from)
  var best = Map.of_pairs([((start, pieces[start].shape.center()), 0.0)]), has_improved = true
  while has_improved {
    has_improved = false
    for (piece, point), so_far in copy best {
      onward = hops.get(piece) else continue
      for hop in onward {
        length =
          so_far + apart(spot(point), spot(hop.exit)) + apart(spot(hop.exit), spot(hop.entry))
        if best.get((hop.to, hop.entry)) is some(known) and known <= length { continue }
        best[(hop.to, hop.entry)] = length
        has_improved = true
      }
    }
  }

  best.retain((place, _) => pieces[place.0].kind is :pad(_, _))
  Map.of_pairs(best.map((place, length) => (place.0, length)))
}
