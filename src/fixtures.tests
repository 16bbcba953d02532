// Boards that the tests of several modules use.
import random
import ./board { Part, Side }
import ./board_file
import ./circuit { Circuit }

pub const sensor: Str = embed "../boards/sensor.board"
pub const bare_sensor: Text = with_bare_vias(sensor)

// Two tracks that cross on opposite faces.
pub const crossing = "track top 1 -20 0 20 0\ntrack bottom 1 0 -5 0 5\n"

pub const a_to_b = "pad A top round 0 0 1\npad B top round 20 0 1\ntrack top 0.2 0 0 20 0\n"

// To add to `a_to_b`: the pad M at its middle, and a branch from there to S.
pub const stub = "pad M top round 10 0 1\npad S top round 10 3 1\ntrack top 0.2 10 0 10 3\n"

// The through pad J is reached on the bottom, where it's under a connector. It has a branch on each
// face.
pub const pin_board = """
  pad A bottom round 0 0 1
  track bottom 0.3 0 0 20 0
  pad P bottom round 10 0 1
  pad J through round 20 0 1.5
  part CONN bottom 20 0 3 3
  track bottom 0.3 20 0 20 10
  pad Q bottom round 20 10 1
  track top 0.3 20 0 30 0
  pad E top round 30 0 1
  """

// The way from S to E changes layers at the through pad J, whose top is under a connector.
pub const connector_board = """
  pad S bottom round 0 0 1
  track bottom 0.3 0 0 10 0
  pad J through round 10 0 1.5
  part CONN top 10 0 3 3
  track top 0.3 10 0 50 0
  pad P1 top round 20 0 1
  pad P2 top round 30 0 1
  pad P3 top round 40 0 1
  pad E top round 50 0 1
  """

// The same board, with no part named CONN.
pub fn without_connector(text: Str) -> Text {
  text.lines().filter(line => not line.starts_with("part CONN ")).join("\n")
}

pub fn load(text: Str) -> Circuit {
  Circuit.new(board_file.parse(text) catch problem { panic("{problem}") })
}

pub fn pad(loaded: Circuit, name: Str) -> Int {
  loaded.board.pieces.find_where(piece => piece.pad_name() == name)
    else panic("there's no pad {name}")
}

// A crowded board of three layers, with pads P0 to P11. It's all on a coarse grid, so that many
// shapes only just touch, and many tracks cross, overlap or have no length.
pub fn random_board(seed: u64) -> Text {
  var rng = random.new(seed), text = "inner middle\n"
  layers: List<Str> = ["top", "bottom", "middle", "through"]
  for number in 0..12 {
    shape = match rng.below(3) {
      0 => "round {spot(edit rng)} {1 + rng.below(2)}"
      1 => "rect {spot(edit rng)} {1 + rng.below(3)} 1"
      else => "oval {spot(edit rng)} 1 {1 + rng.below(3)}"
    }

    cover = if rng.below(6) == 0 { "covered" } else { "" }
    text.add("pad P{number} {layers[rng.below(4)]} {shape} {cover}\n")
  }

  for _ in 0..6 {
    text.add("track {layers[rng.below(3)]} 1 {spot(edit rng)} {spot(edit rng)} {spot(edit rng)}\n")
  }

  for span in ["", "top middle", "middle bottom"] { text.add("via {spot(edit rng)} 1 {span}\n") }
  for side in ["top", "bottom"] { text.add("part U{side} {side} {spot(edit rng)} 6 4\n") }
  text
}

// Pads P0 to P11 on something like a pour: parallel tracks that touch or overlap, level or
// slanting, and one track across them.
pub fn striped_board(seed: u64) -> Text {
  var rng = random.new(seed), text = ""
  (run, rise) = [(1, 0), (1, 1), (2, 1)][rng.below(3)]
  for _ in 0..9 {
    shift = rng.below(7) - 3
    ends = [rng.below(17) - 8, rng.below(17) - 8].map(at => "{at * run} {at * rise + shift}")
    text.add("track top {1 + rng.below(2)} {ends.join(" ")}\n")
  }

  for number in 0..12 {
    at = rng.below(17) - 8
    text.add("pad P{number} top round {at * run} {at * rise + rng.below(9) - 4} 1\n")
  }

  text + "track top 1 {spot(edit rng)} {spot(edit rng)}"
}

// Pads P0 to P11 on a bundle of long tracks, thin and wide, which overlap, cross or fork at shallow
// angles. P0 is far off, and has two ways into the bundle, by thin tracks.
pub fn skewed_board(seed: u64) -> Text {
  // These are all in micrometers.
  var rng = random.new(seed), text = "", y = 0, radius = 0
  var lines = List<(Int, Int)>()
  for _ in 0..2 + rng.below(3) {
    next_radius = [100, 200, 500, 1000][rng.below(4)]
    y += (radius + next_radius) * (50 + rng.below(50)) / 100
    radius = next_radius
    rise = (2 * rng.below(2) - 1) * (1 + rng.below([1, 100, 3000, 45_000][rng.below(4)]))
    start = y - rise * rng.below(101) / 100
    var ends = [rng.below(10), 100 - rng.below(10)].map(x => "{x} {100 * start + rise * x}e-5")
    rng.shuffle(edit ends)
    text.add("track top {2 * radius}e-3 {ends.join(" ")}\n")
    lines.push((start, rise))
  }

  for number in 1..12 {
    ((start, rise), x) = (lines[rng.below(lines.size)], 10 + rng.below(81))
    text.add("pad P{number} top round {x} {100 * start + rise * x}e-5 0.01\n")
  }

  (far, (start, rise)) = ("{rng.below(101)} -60", lines[0])
  for x in [10 + rng.below(40), 50 + rng.below(41)] {
    text.add("track top 0.01 {far} {x} {100 * start + rise * x}e-5\n")
  }

  text + "pad P0 top round {far} 1"
}

fn spot(edit rng: random.Rng) -> Text { "{rng.below(17) - 8} {rng.below(17) - 8}" }

// The same board, with every via bare.
pub fn with_bare_vias(text: Str) -> Text {
  text.lines()
    .map(line => if line.starts_with("via") { "{line} bare" } else { "{line}" })
    .join("\n")
}

// The same board, with a part over about a third of the faces of its vias and through pads.
pub fn with_hidden_faces(loaded: Circuit, seed: u64) -> Circuit {
  var rng = random.new(seed), listed = copy loaded.board
  for piece in loaded.board.pieces {
    if piece.layers.first == piece.layers.last { continue }
    for side in Side.all {
      if rng.below(3) > 0 { continue }
      listed.parts.push(Part { name: "Cover", side, body: piece.shape.bounds() })
    }
  }

  Circuit.new(listed)
}
