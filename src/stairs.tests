// Generated boards of four layers, on which it's known which vias lie between any two pads.
import random

const layer_names: List<Text> = ["top", "upper", "lower", "bottom"]
const span_count = 4

// A stack has a via for each step from one layer to the next.
type Joint = through_via | blind_via | stack | through_pad

// A through pad has no `layer`.
data Location { x: Int, layer: Int? }

// A via or a through pad by which the way changes layers.
data Riser { x: Int, from: Int, to: Int }

// A straight way along y = 0, from A to B. Every 10 mm it has a joint, where it may change layers.
pub type Stairs {
  pub readonly text: Text = "inner upper lower\n",
  pads: Map<Text, Location> = Map(),
  risers: List<Riser> = [],
}

pub fn Stairs.random(seed: u64) -> Stairs {
  var rng = random.new(seed), stairs = Stairs {}
  layers = List.filled_by(span_count, _ => rng.below(4))
  stairs.add_pad("A", 0, layers[0], "0 0")
  stairs.add_pad("B", 10 * span_count, layers[span_count - 1], "{10 * span_count} 0")
  for span, layer in layers {
    x = 10 * span
    stairs.text.add("track {layer_names[layer]} 0.2 {x} 0 {x + 10} 0\n")
    if rng.below(2) == 0 { stairs.add_pad("M{span}", x + 5, layer, "{x + 5} 0") }
    if span == 0 { continue }

    stairs.add_joint(Joint.all[rng.below(4)], Riser { x, from: layers[span - 1], to: layer })
    for face in [0, 3] {
      center = "{10 * x + 7 * (rng.below(3) - 1)}e-1 {7 * rng.below(2)}e-1"
      if rng.below(3) > 0 { stairs.add_pad("{layer_names[face]}{span}", x, face, center) }
    }
  }

  stairs
}

fn Stairs.add_pad(edit self, name: Str, x: Int, layer: Int, center: Str) {
  @text.add("pad {name} {layer_names[layer]} round {center} 1\n")
  @pads[name] = Location { x, layer }
}

fn Stairs.add_joint(edit self, joint: Joint, riser: Riser) {
  (x, first, last) = (riser.x, min(riser.from, riser.to), max(riser.from, riser.to))
  if joint is :through_pad {
    @text.add("pad H{x} through round {x} 0 1\n")
    @pads["H{x}"] = Location { x, layer: none }
    if first < last { @risers.push(riser) }
  } else if joint is :through_via or first == last {
    @add_via(riser, 0, 3)
  } else if joint is :blind_via {
    @add_via(riser, first, last)
  } else {
    for layer in first..last { @add_via(riser, layer, layer + 1) }
  }
}

fn Stairs.add_via(edit self, riser: Riser, first: Int, last: Int) {
  @text.add("via {riser.x} 0 1 {layer_names[first]} {layer_names[last]}\n")
  if riser.from != riser.to { @risers.push(riser) }
}

// The board with side branches on any layer, from the way's joints and from between them. Each has
// a through pad, and some come back to the way.
pub fn Stairs.with_branches(self, seed: u64) -> Text {
  var rng = random.new(seed), text = copy @text
  for number in 0..12 {
    (x, side) = (5 * rng.below(2 * span_count + 1), 2 * rng.below(2) - 1)
    start = ["{x} 0", "{x} 0", "{x}.3 0", "{x} {side * 55}e-2"][rng.below(4)]
    tip = "{x + rng.below(9) - 4} {side * (3 + rng.below(4))}"
    back = if rng.below(6) == 0 { "{x + 5} 0" } else { "" }
    text.add("track {layer_names[rng.below(4)]} 0.2 {start} {tip} {back}\n")
    text.add("pad S{number} through round {tip} 0.4\n")
  }

  text
}

// The x of each via that's suspect when the break is between these pads, the one nearer A first.
pub fn Stairs.vias_between(self, first: Str, second: Str) -> List<Int> {
  (near, far) = (@pads[first], @pads[second])
  @risers
    .filter(riser => near.x < riser.x or near.x == riser.x and near.layer != riser.to)
    .filter(riser => far.x > riser.x or far.x == riser.x and far.layer != riser.from)
    .map(riser => riser.x)
}
