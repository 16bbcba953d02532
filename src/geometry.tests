import random

fn at(x: Int, y: Int) -> Point { Point { x, y } }

fn stroke(start: Point, end: Point, radius: Int) -> Shape {
  :stroke(Segment { start, end }, radius)
}

fn rect(a: Point, b: Point) -> Shape { :rect(Rect.between(a, b)) }

test "one shared point is a contact, and one unit more is a gap, at any size" {
  k = each(1, 1_000_003, max_coordinate / 10)
  (shape, center, distance) = each(
    (disc(at(0, 0), 2 * k), at(3 * k, 4 * k), 3 * k),
    (stroke(at(-8 * k, -6 * k), at(8 * k, 6 * k), k), at(-3 * k, 4 * k), 4 * k),
    (stroke(at(-9 * k, 0), at(0, 0), k), at(3 * k, 4 * k), 4 * k),
    (rect(at(-k, -k), at(0, 0)), at(3 * k, 4 * k), 5 * k),
    (rect(at(-k, -k), at(k, k)), at(0, 4 * k), 3 * k),
  )
  expect shape.touches(disc(center, distance))
  expect not shape.touches(disc(center, distance - 1))
}

test "a gap far too small for a float is still a gap" {
  // The point is less than a trillionth of a unit from the line.
  far = max_coordinate
  expect not stroke(at(0, 0), at(far, far - 1), 0).touches(disc(at(far - 1, far - 2), 0))
}

test "shapes touch where they cross, and where one is inside the other" {
  rising = stroke(at(-90, 90), at(90, -90), 1)
  expect rising.touches(stroke(at(-90, -90), at(90, 90), 1))
  expect rising.touches(rect(at(-20, -10), at(20, 10)))
  expect rising.touches(rect(at(-99, -99), at(99, 99)))
  expect disc(at(0, 0), 50).touches(rect(at(1, 1), at(2, 2)))
}

// The model works another way, in floats: it searches along one shape's line for the point that's
// nearest to the other shape. With small whole coordinates, any gap is far above its error.

fn least(convex: fn(F64) -> F64) -> F64 {
  var low = 0.0, high = 1.0
  for _ in 0..36 {
    (left, right) = (low * 0.51 + high * 0.49, low * 0.49 + high * 0.51)
    if convex(left) < convex(right) { high = right } else { low = left }
  }

  convex(low)
}

fn mix(from: Int, to: Int, share: F64) -> F64 { F64(from) + F64(to - from) * share }

fn model_gap(x: F64, y: F64, shape: Shape) -> F64 {
  match shape {
    :rect(box) => {
      across = x - x.clamp(F64(box.low.x), F64(box.high.x))
      down = y - y.clamp(F64(box.low.y), F64(box.high.y))
      (across * across + down * down).sqrt()
    }
    :stroke(line, radius) => {
      squared = least(share => {
        across = x - mix(line.start.x, line.end.x, share)
        down = y - mix(line.start.y, line.end.y, share)
        across * across + down * down
      })

      squared.sqrt() - F64(radius)
    }
  }
}

fn model_stroke_touches(line: Segment, radius: Int, other: Shape) -> Bool {
  gap = least(share => {
    model_gap(mix(line.start.x, line.end.x, share), mix(line.start.y, line.end.y, share), other)
  })

  gap <= F64(radius) + 1e-6
}

fn model_touches(a: Shape, b: Shape) -> Bool {
  match (a, b) {
    (:stroke(line, radius), _) => model_stroke_touches(line, radius, b)
    (_, :stroke(line, radius)) => model_stroke_touches(line, radius, a)
    (:rect(box), _) => {
      for x in box.low.x..=box.high.x {
        for y in box.low.y..=box.high.y {
          if model_gap(F64(x), F64(y), b) == 0.0 { return true }
        }
      }

      false
    }
  }
}

fn small_shape(edit rng: random.Rng) -> Shape {
  a = at(rng.below(17) - 8, rng.below(17) - 8)
  b = at(rng.below(17) - 8, rng.below(17) - 8)
  match rng.below(4) {
    0 => rect(a, b)
    1 => disc(a, rng.below(5))
    else => stroke(a, b, rng.below(3))
  }
}

fn Point.times(self, factor: Int) -> Point { at(@x * factor, @y * factor) }

fn Shape.times(self, factor: Int) -> Shape {
  match self {
    :stroke(line, size) => stroke(line.start.times(factor), line.end.times(factor), size * factor)
    :rect(box) => rect(box.low.times(factor), box.high.times(factor))
  }
}

test "touching matches the model, for small shapes and the same ones enlarged" {
  var rng = random.new(1), contacts = 0
  for _ in 0..5000 {
    (a, b) = (small_shape(edit rng), small_shape(edit rng))
    expected = model_touches(a, b)
    factor = 1 + rng.below(max_coordinate / 8)
    expect (a, b, a.touches(b)) == (a, b, expected)
    expect a.times(factor).touches(b.times(factor)) == expected
    if expected { contacts += 1 }
  }

  expect 1500 < contacts < 3500
}
