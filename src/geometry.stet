// Shapes in board coordinates, and whether they touch. That's decided in whole numbers, so it's
// exact.
part measuring

// A unit is half a nanometer, so that half of any size in a board file is a whole number.
pub const units_per_mm = 2_000_000

// This is 500 m. It keeps the product of two lengths well inside an i128.
pub const max_coordinate = 1_000_000_000_000

pub type Coordinate = Int where -max_coordinate <= it <= max_coordinate
pub type Radius = Int where 0 <= it <= max_coordinate
pub type Reach = Int where 0 <= it <= 2 * max_coordinate

// Seen from the top of the board, x grows to the right and y grows downward.
pub data Point { x: Coordinate, y: Coordinate }
pub data Segment { start: Point, end: Point }
pub data Rect { low: Point, high: Point } where low.x <= high.x and low.y <= high.y

// A stroke is all that lies within `radius` of a line: a track, an oval or a disc. Every shape
// includes its edge.
pub type Shape = stroke(line: Segment, radius: Radius) | rect(Rect)

pub fn disc(center: Point, radius: Radius) -> Shape {
  :stroke(Segment { start: center, end: center }, radius)
}

// The shape that fills `bounds`, but for a half circle at each of its shorter ends.
pub fn oval(bounds: Rect) -> Shape {
  radius = min(bounds.width(), bounds.height()) / 2
  start = bounds.low.moved(radius, radius)
  :stroke(Segment { start, end: bounds.high.moved(-radius, -radius) }, radius)
}

// The result stops at the edge of the coordinate space.
pub fn Point.moved(self, right: Int, down: Int) -> Point {
  Point {
    x: (@x + right).clamp(-max_coordinate, max_coordinate),
    y: (@y + down).clamp(-max_coordinate, max_coordinate),
  }
}

// The dot product of the vectors from `origin` to `a` and to `b`.
fn dot(origin: Point, a: Point, b: Point) -> i128 {
  i128(a.x - origin.x) * (b.x - origin.x) + i128(a.y - origin.y) * (b.y - origin.y)
}

// Their cross product, whose sign says which side of the line through `a` has `b`.
fn cross(origin: Point, a: Point, b: Point) -> i128 {
  i128(a.x - origin.x) * (b.y - origin.y) - i128(a.y - origin.y) * (b.x - origin.x)
}

fn squared_distance(a: Point, b: Point) -> i128 { dot(a, b, b) }

// Whether some point of the segment is within `reach` of `point`.
fn Segment.reaches(self, point: Point, reach: Reach) -> Bool {
  limit = i128(reach) * reach
  along = dot(@start, @end, point)
  squared_length = squared_distance(@start, @end)
  if along <= 0 { return squared_distance(@start, point) <= limit }
  if along >= squared_length { return squared_distance(@end, point) <= limit }

  // The squared gap is a fraction. Rounding it up doesn't change whether it's above a whole number.
  aside = cross(@start, @end, point)
  aside.mul_div(aside, squared_length, :ceiling) is some(squared_gap) and squared_gap <= limit
}

// Whether the ends of `other` are on opposite sides of this segment's line, and off it.
fn Segment.divides(self, other: Segment) -> Bool {
  first = cross(@start, @end, other.start)
  second = cross(@start, @end, other.end)
  first < 0 < second or second < 0 < first
}

fn Segment.crosses(self, other: Segment) -> Bool { @divides(other) and other.divides(self) }

// Two segments that don't cross are nearest at an end of one of them.
fn Segment.is_near(self, other: Segment, reach: Reach) -> Bool {
  @reaches(other.start, reach)
    or @reaches(other.end, reach)
    or other.reaches(@start, reach)
    or other.reaches(@end, reach)
    or @crosses(other)
}

pub fn Rect.between(a: Point, b: Point) -> Rect {
  Rect {
    low: Point { x: min(a.x, b.x), y: min(a.y, b.y) },
    high: Point { x: max(a.x, b.x), y: max(a.y, b.y) },
  }
}

pub fn Rect.grown(self, margin: Radius) -> Rect {
  Rect { low: @low.moved(-margin, -margin), high: @high.moved(margin, margin) }
}

pub fn Rect.including(self, other: Rect) -> Rect {
  Rect { low: Rect.between(@low, other.low).low, high: Rect.between(@high, other.high).high }
}

pub fn Rect.width(self) -> Size { @high.x - @low.x }

pub fn Rect.height(self) -> Size { @high.y - @low.y }

pub fn Rect.center(self) -> Point {
  Point { x: (@low.x + @high.x) / 2, y: (@low.y + @high.y) / 2 }
}

pub fn Rect.contains(self, point: Point) -> Bool {
  @low.x <= point.x <= @high.x and @low.y <= point.y <= @high.y
}

pub fn Rect.overlaps(self, other: Rect) -> Bool {
  @low.x <= other.high.x
    and other.low.x <= @high.x
    and @low.y <= other.high.y
    and other.low.y <= @high.y
}

fn Rect.edges(self) -> [Segment; 4] {
  top_right = Point { x: @high.x, y: @low.y }
  bottom_left = Point { x: @low.x, y: @high.y }
  [
    Segment { start: @low, end: top_right },
    Segment { start: top_right, end: @high },
    Segment { start: @high, end: bottom_left },
    Segment { start: bottom_left, end: @low },
  ]
}

fn Rect.is_near(self, line: Segment, reach: Reach) -> Bool {
  @contains(line.start) or @edges().any(edge => edge.is_near(line, reach))
}

pub fn Shape.bounds(self) -> Rect {
  match self {
    :stroke(line, radius) => Rect.between(line.start, line.end).grown(radius)
    :rect(rect) => rect
  }
}

pub fn Shape.center(self) -> Point {
  match self {
    :stroke(line, _) => Rect.between(line.start, line.end).center()
    :rect(rect) => rect.center()
  }
}

// Whether the two shapes have at least one point in common.
pub fn Shape.touches(self, other: Shape) -> Bool {
  claim if result { @bounds().overlaps(other.bounds()) }

  if not @bounds().overlaps(other.bounds()) { return false }
  match (self, other) {
    (:stroke(a, a_radius), :stroke(b, b_radius)) => a.is_near(b, a_radius + b_radius)
    (:stroke(line, radius), :rect(rect)) => rect.is_near(line, radius)
    (:rect(rect), :stroke(line, radius)) => rect.is_near(line, radius)
    (:rect(_), :rect(_)) => true
  }
}

pub proof fn touching_is_mutual(a: Shape, b: Shape) { claim a.touches(b) == b.touches(a) }
