// Generated boards with one way from A to B, which can be broken at a chosen point.
import random
import ./geometry { Point, Segment, Shape, units_per_mm }

pub const span_count = 4
pub const steps_per_span = 20

// A cut takes one step out of a span. A crack parts the two ends of the via at a span's start.
pub type Damage = cut(span: Int, step: Int) | crack(span: Int)

// A thin track zigzags to the right, 10 mm with each span, and each corner has a via. Pads of all
// shapes are strewn along it. `heights` has the y of each corner, and `sides` the layer of each
// span.
pub type Chain { heights: List<Int>, sides: List<Text>, pads: Text = "" }

pub fn Chain.random(seed: u64) -> Chain {
  var rng = random.new(seed)
  var chain = Chain {
    heights: List.filled_by(span_count + 1, _ => rng.below(16)),
    sides: List.filled_by(span_count, _ => any_side(edit rng)),
  }

  for number in 0..40 {
    (x, y) = chain.location(rng.below(span_count), rng.below(steps_per_span))
    center = words((x + 4.0 * rng.float() - 2.0, y + 4.0 * rng.float() - 2.0))
    shape = ["rect", "oval"][rng.below(2)]
    size = ["1 1", "5 0.3", "0.3 5"][rng.below(3)]
    chain.pads.add("pad P{number} {any_side(edit rng)} {shape} {center} {size}\n")
  }

  chain
}

fn any_side(edit rng: random.Rng) -> Text { ["top", "bottom"][rng.below(2)] }

// A point in millimeters, as a board file has it.
pub fn words(point: (F64, F64)) -> Text { "{point.0.to_fixed(3)} {point.1.to_fixed(3)}" }

// The point that's so many steps along a span, in millimeters.
fn Chain.location(self, span: Int, step: Int) -> (F64, F64) {
  share = F64(step) / F64(steps_per_span)
  rise = F64(@heights[span + 1] - @heights[span])
  (10.0 * (F64(span) + share), F64(@heights[span]) + rise * share)
}

fn Chain.track(self, span: Int, first: Int, last: Int) -> Text {
  "track {@sides[span]} 0.02 {words(@location(span, first))} {words(@location(span, last))}\n"
}

fn Chain.via(self, span: Int, is_cracked: Bool) -> Text {
  disc = "{words(@location(span, 0))} 0.8"
  if not is_cracked { return "via {disc}\n" }
  "pad Upper top round {disc} covered\npad Lower bottom round {disc} covered\n"
}

pub fn Chain.text(self, damage: Damage? = none) -> Text {
  last = span_count - 1
  var text = "{@pads}pad A {@sides[0]} round {words(@location(0, 0))} 0.5\n"
  text.add("pad B {@sides[last]} round {words(@location(last, steps_per_span))} 0.5\n")
  for span in 0..span_count {
    if span > 0 { text.add(@via(span, is_cracked: damage == :crack(span))) }
    if damage is some(:cut(cut_span, step)) and cut_span == span {
      text.add(@track(span, 0, step) + @track(span, step + 1, steps_per_span))
    } else {
      text.add(@track(span, 0, steps_per_span))
    }
  }

  text
}

// The center line of the copper that's lost.
pub fn Chain.site_of(self, damage: Damage) -> Shape {
  match damage {
    :crack(span) => geometry.disc(@point(span, 0), 0)
    :cut(span, step) =>
      :stroke(Segment { start: @point(span, step), end: @point(span, step + 1) }, 0)
  }
}

fn Chain.point(self, span: Int, step: Int) -> Point {
  (x, y) = @location(span, step)
  Point { x: units(x), y: units(y) }
}

fn units(mm: F64) -> Int {
  (mm * F64(units_per_mm)).round().to_int() else panic("a chain is small")
}
