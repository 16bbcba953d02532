// Distances and nearest points, for measuring a route. These are rounded to a unit, so they never
// decide what connects.
part of geometry

pub fn Point.distance_to(self, other: Point) -> Size {
  (across, down) = (F64(other.x - @x), F64(other.y - @y))
  across.hypot(down).round().to_int() else panic("a distance fits in an Int")
}

fn fraction_of(length: Int, share: i128, whole: i128) -> Int {
  Int(i128(length).mul_div(share, whole, :half_even) else panic("a share is at most the whole"))
}

// The point that's `share / whole` of the way from the start to the end, and not beyond them.
fn Segment.point_at(self, share: i128, whole: i128) -> Point {
  if share <= 0 { return @start }
  if share >= whole { return @end }
  @start.moved(
    fraction_of(@end.x - @start.x, share, whole),
    fraction_of(@end.y - @start.y, share, whole),
  )
}

pub fn Segment.length(self) -> Size { @start.distance_to(@end) }

pub fn Segment.reversed(self) -> Segment { Segment { start: @end, end: @start } }

// The point that's `distance` from the start. It stops at the segment's ends.
pub fn Segment.point_after(self, distance: Int) -> Point { @point_at(distance, @length()) }

pub fn Segment.nearest_to(self, point: Point) -> Point {
  @point_at(dot(@start, @end, point), squared_distance(@start, @end))
}

pub fn Segment.distance_to(self, point: Point) -> Size { @nearest_to(point).distance_to(point) }

pub fn Segment.nearest_to_line(self, other: Segment) -> Point {
  if @crosses(other) {
    before = cross(other.start, other.end, @start).abs()
    return @point_at(before, before + cross(other.start, other.end, @end).abs())
  }

  candidates = [@start, @end, @nearest_to(other.start), @nearest_to(other.end)]
  candidates.min_by(point => other.distance_to(point)) else panic("there are four candidates")
}

pub fn Segment.is_parallel_to(self, other: Segment) -> Bool {
  cross(@start, @end, other.start) == cross(@start, @end, other.end)
}

// Whether the lines draw apart by less than 1 in 2, which is about 27 degrees.
fn Segment.runs_alongside(self, other: Segment) -> Bool {
  aside = cross(@start, @end, other.end) - cross(@start, @end, other.start)
  along = dot(@start, @end, other.end) - dot(@start, @end, other.start)
  2 * aside.abs() < along.abs()
}

// Cuts off the ends where `measure`, which changes evenly along the line, is below `low` or above
// `high`. If it doesn't change, nothing is cut.
fn Segment.trimmed(self, low: i128, high: i128, measure: fn(Point) -> i128) -> Segment {
  rising = if measure(@start) <= measure(@end) { self } else { @reversed() }
  first = measure(rising.start)
  rise = measure(rising.end) - first
  if rise == 0 { return self }
  Segment { start: rising.point_at(low - first, rise), end: rising.point_at(high - first, rise) }
}

// If two lines that come within `reach` run alongside each other, this is the part of the first
// from which the other is no further than that, straight across.
pub fn Segment.stretch_beside(self, other: Segment, reach: Reach) -> Segment? {
  if not @runs_alongside(other) { return none }

  (from, to) = (other.start, other.end)
  spread = i128(reach) * other.length()
  near = @trimmed(-spread, spread, point => cross(from, to, point))
  opposite = near.trimmed(0, squared_distance(from, to), point => dot(from, to, point))
  if opposite.start == opposite.end { return none }

  // These were rounded twice, so they're put back on the line.
  Segment { start: @nearest_to(opposite.start), end: @nearest_to(opposite.end) }
}

// Where a track along this line meets a pad or a via. That's beside the pad's center, unless the
// track only catches a corner or the tip of a long pad. Then it's where the line comes nearest, and
// of several such points, the one nearest to the center.
pub fn Segment.meeting_point(self, radius: Radius, target: Shape) -> Point {
  beside = @nearest_to(target.center())
  if disc(beside, radius).touches(target) { return beside }
  match target {
    :stroke(line, _) => @nearest_to_line(line)
    :rect(rect) => {
      edges = rect.edges()
      nearest = edges.min_by(edge => {
        point = @nearest_to_line(edge)
        (edge.distance_to(point), point.distance_to(beside))
      })

      @nearest_to_line(nearest else panic("there are four edges"))
    }
  }
}
