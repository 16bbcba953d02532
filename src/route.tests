import random
import ./fixtures { load, pad, random_board, skewed_board, striped_board }
import ./geometry { units_per_mm }
import ./route_model

// The length of the route from A to B, in micrometers.
fn length_of(text: Str) -> Int? {
  loaded = load(text)
  (try between(loaded, pad(loaded, "A"), pad(loaded, "B"))).length * 1000 / units_per_mm
}

const ends = "pad A top round 0 0 1\npad B top round 12 0 1\n"

test "there's no route across a gap" {
  expect length_of(ends + "track top 0.2 0 0 5 0\ntrack top 0.2 6 0 12 0") is none
}

test "a route is measured along the copper, through its vias" {
  copper =
    "track top 0.2 0 0 3 4\nvia 3 4 1\ntrack bottom 0.2 3 4 9 4\nvia 9 4 1\ntrack top 0.2 12 0 9 4"
  expect length_of(ends + copper) == 16_000
}

test "the shorter of two ways is taken, though it has more pieces" {
  long = "track top 0.2 0 0 6 8 12 0\n"
  expect length_of(ends + long) == 20_000
  expect length_of(ends + long + "track top 0.2 0 0 2 0 4 0 6 0 8 0 12 0") == 12_000
}

test "only the stretch of a track between its junctions counts" {
  copper = "track top 0.2 -50 5 50 5\ntrack top 0.2 0 0 0 5\ntrack top 0.2 12 -9 12 30"
  expect length_of(ends + copper) == 22_000
}

test "a route turns where two tracks cross, whichever way they're listed" {
  rising = each("0 0 9 12", "9 12 0 0")
  falling = each("12 0 3 12", "3 12 12 0")
  expect length_of("{ends}track top 0.2 {rising}\ntrack top 0.2 {falling}") == 20_000
}

test "tracks that overlap aren't counted twice" {
  expect length_of(ends + "track top 0.2 0 0 8 0\ntrack top 0.2 12 0 4 0") == 12_000
}

test "a route steps straight across to a track that runs alongside" {
  other = each("0 0.2 100 0.2", "100 0.2 0 0.2", "51 0.2 100 0.2")
  pads = "pad A top round 50 -0.6 1\npad B top round 52 0.8 1\n"
  expect length_of("{pads}track top 0.2 0 0 100 0\ntrack top 0.2 {other}") == 3400
}

test "a route crosses a narrow fork where its two tracks begin to touch" {
  // The tracks touch up to x = 5, where their center lines are 1.4 apart.
  text = "pad A top round 24 0 1\npad B top round 24 7 1\ntrack top 1.4 24 0 0 0 24 7"
  expect length_of(text) == 19_000 + 1400 + 20_200
}

test "a fork is narrow if its tracks draw apart by less than 1 in 2" {
  (y, length) = each((10, 21_400 + 1000 + 23_600), (12, 24_000 + 26_832))
  expect length_of("pad A top round 24 0 1\npad B top round 24 {y} 1\ntrack top 1 24 0 0 0 24 {y}")
    == length
}

test "a route steps across from a second way into a track, if that's shorter" {
  expect length_of("""
    pad A top round 20 -30 1
    pad B top round 60 1.8 1
    track top 1 0 0 100 0
    track top 1 0 0.9 100 0.901
    track top 0.2 20 0 20 -30 60 0
    """)
      is some(length)
    and 51_799 <= length <= 51_800
}

test "two wide tracks meet at their ends, though a thin one between them stops short" {
  expect length_of(ends + "track top 2 0 0 5 0\ntrack top 0.1 5 0 5.5 0\ntrack top 2 7 0 12 0")
    == 12_000
}

test "a route across a pour keeps to the copper between its pads, however its tracks are skewed" (
  seed: u64,
) {
  // Each track touches the next all along, and its ends are out of line by up to 0.1 mm.
  var rng = random.new(seed), text = ""
  for row in 0..6 {
    var points = [0, 100].map(x => "{x} {row * 1_000_000 + rng.below(10.pow(rng.below(6)))}e-6")
    rng.shuffle(edit points)
    text.add("track top 1.25 {points.join(" ")}\n")
  }

  (a, b) = (rng.below(101), rng.below(101))
  loaded = load("{text}pad A top round {a} 0 0.5\npad B top round {b} 5 0.5")
  found = between(loaded, pad(loaded, "A"), pad(loaded, "B")) else panic("the pour joins them")
  margin = units_per_mm / 10
  for leg in found.legs {
    expect min(a, b) * units_per_mm - margin <= leg.line.end.x <= max(a, b) * units_per_mm + margin
  }

  expect found.length <= ((a - b).abs() + 5) * units_per_mm + 3 * margin
}

test "a way of 1,200 pieces is taken over one of two that's 6 micrometers longer" {
  var text = "pad A top round 0 0 0.001\npad B top round 12 0 0.001\n"
  text.add("track top 0.0001 0 0 6 0.2 12 0\ntrack top 0.0001")
  for step in 0..=1200 { text.add(" {step / 100}.{(step % 100).zero_pad(2)} 0") }
  expect length_of(text) == 12_000
}

test "pads that touch need no track" {
  expect length_of("pad A top rect 0 0 2 2\npad B top rect 2 0 2 2") == 2000
}

test "a slanting track meets a long pad at the tip that it touches" {
  // That's 5 mm of track, and about 10 mm to the pad's center.
  shape = each("rect", "oval")
  text = "pad A top {shape} 0 0 20.2 0.2\npad B top round 7 4 1\ntrack top 0.2 10 0 1 12"
  expect length_of(text) is some(length) and 14_700 <= length <= 15_300
}

test "a track that cuts through a pad's tip gives the same length on a mirrored board" {
  // It crosses both long edges, and meets the pad at the crossing that's nearer to the center.
  y = each(1, -1)
  text = "pad A top rect 0 0 22 2\npad B top round 4 {5 * y} 1\ntrack top 0.2 12 {-3 * y} 4 {5 * y}"
  expect length_of(text) == 13_719
}

// Between tracks at a shallow angle, a route steps across at its first chance, and not where the
// gap is least. This adds up the widths of those tracks, which is the most that it can lose that
// way.
fn leeway(loaded: Circuit, found: Route) -> Int {
  var total = 0
  for at in 1..found.legs.size {
    (a, a_radius) = loaded.board.pieces[found.legs[at - 1].piece].track() else continue
    (b, b_radius) = loaded.board.pieces[found.legs[at].piece].track() else continue
    if route_model.meet_at_shallow_angle(a, b) { total += 2 * (a_radius + b_radius) }
  }

  total
}

test "a route stays on its tracks, and is about as long in both directions" (seed: u64) {
  check_both_ways(seed)
}

test "a step across to another track doesn't overshoot its end" {
  check_both_ways(10816798957063790720)
}

fn check_both_ways(seed: u64) {
  loaded = load(random_board(seed))
  pieces = loaded.board.pieces
  from = pad(loaded, "P0")
  for number in 1..12 {
    to = pad(loaded, "P{number}")
    found = between(loaded, from, to) else continue
    for leg in found.legs {
      (line, _) = pieces[leg.piece].track() else continue
      expect line.distance_to(leg.line.start) <= 1 and line.distance_to(leg.line.end) <= 1
    }

    for at in 1..found.legs.size {
      (before, after) = (found.legs[at - 1], found.legs[at])
      (_, one) = pieces[before.piece].track() else continue
      (_, other) = pieces[after.piece].track() else continue
      expect F64(before.line.end.distance_to(after.line.start) - one - other) < rounding
    }

    expect between(loaded, to, from) is some(back)
      and (back.length - found.length).abs()
        < units_per_mm / 20 + max(leeway(loaded, found), leeway(loaded, back))
  }
}

test "calling the vias bare changes no connection and no route" (seed: u64) {
  text = random_board(seed)
  (plain, bare) = (load(text), load(fixtures.with_bare_vias(text)))
  expect bare.contacts == plain.contacts
  for number in 1..12 {
    (from, to) = (pad(plain, "P0"), pad(plain, "P{number}"))
    expect between(bare, from, to) == between(plain, from, to)
  }
}

test "each leg begins where the distances so far put it" (seed: u64) {
  loaded = load(random_board(seed))
  from = pad(loaded, "P0")
  for number in 1..12 {
    found = between(loaded, from, pad(loaded, "P{number}")) else continue
    var here = loaded.board.pieces[from].shape.center(), walked = 0
    for leg in found.legs {
      expect leg.distance == walked + here.distance_to(leg.line.start)
      (here, walked) = (leg.line.end, leg.distance + leg.line.length())
    }

    expect found.length == walked
  }
}

test "of two ways that are equally long, the one with fewer pieces is taken" {
  (plain, broken) = each(("top", "bottom"), ("bottom", "top"))
  loaded = load("""
    pad A through round 0 0 1
    pad B through round 12 0 1
    track {plain} 0.2 0 0 9 4 12 0
    track {broken} 0.2 0 0 1.5 -2 3 -4 12 0
    """)
  (from, to) = each(("A", "B"), ("B", "A"))
  expect between(loaded, pad(loaded, from), pad(loaded, to))?.legs.size == 4
}

test "part of a route is cut at both distances, and keeps a via at either" {
  loaded = load(
    ends + """
      track top 0.2 0 0 3 0
      via 3 0 1
      track bottom 0.2 3 0 9 0
      via 9 0 1
      track top 0.2 9 0 12 0
      """
  )
  found = between(loaded, pad(loaded, "A"), pad(loaded, "B")) else panic("they're connected")
  middle = found.legs_between(4 * units_per_mm, 7 * units_per_mm)
  expect middle.map(leg => (leg.line.start.x, leg.line.end.x))
    == [(4 * units_per_mm, 7 * units_per_mm)]

  dive = found.legs_between(3 * units_per_mm, 9 * units_per_mm)
  expect dive.count(leg => loaded.board.pieces[leg.piece].kind is :via(_)) == 2
}

test "is_unbroken refuses a route that jumps a gap or stops short" {
  loaded = load(ends + "track top 0.2 0 0 12 0")
  (from, to) = (pad(loaded, "A"), pad(loaded, "B"))
  var found = between(loaded, from, to) else panic("there's a track")
  _ = found.legs.remove(each(0..3))
  expect not found.is_unbroken(loaded, from, to)
}

// Rounding, and the search's slack for it, add up to less than these 50 nm on a small board.
const rounding = 100.0

// A step at the first chance loses about a track's width. It can be a quarter more in a fork of
// nearly 1 in 2, where the step also leads backward.
const step_loss = 1.25

fn check_against_model(text: Str) {
  loaded = load(text)
  from = pad(loaded, "P0")
  shortest = route_model.ways_from(loaded.board.pieces, from, crosses_forks: true)
  plain = route_model.ways_from(loaded.board.pieces, from, crosses_forks: false)
  radii = loaded.board.pieces.filter_map(piece => piece.track()?.1)
  widest = 2 * (radii.max() else panic("there are tracks"))
  for number in 1..12 {
    to = pad(loaded, "P{number}")
    found = between(loaded, from, to)
    expect (found is not none) == shortest.has(to) and shortest.has(to) == plain.has(to)
    traced = found else continue
    (length, best) = (F64(traced.length), shortest[to])
    loss = step_loss * F64(min(best.widths, widest))
    expect best.length - rounding < length < best.length + loss + rounding

    // It steps across a fork only if that's shorter.
    expect length < plain[to].length + rounding
    if leeway(loaded, traced) == 0 { expect length > plain[to].length - rounding }
  }
}

test "a route is as short as the model's" (seed: u64) { check_against_model(random_board(seed)) }

test "a route over tracks that lie side by side or overlap is as short as the model's" (seed: u64) {
  check_against_model(striped_board(seed))
}

test "a route across skewed tracks is within a track's width of the model's" (seed: u64) {
  check_against_model(skewed_board(seed))
}

test "a step across a fork of nearly 1 in 2 loses a little more than a width" {
  check_against_model(random_board(5806))
}

test "a run of steps across forks may change between parallel tracks on its way" {
  check_against_model(skewed_board(each(19907, 27494)))
}

test "a route is as short as the model's on the board where it was once longer" {
  check_against_model(random_board(50))
}

test "generated boards have routes of many pieces" {
  is_striped = each(false, true)
  var long_routes = 0
  for seed in 0..40 {
    loaded = load(if is_striped { striped_board(u64(seed)) } else { random_board(u64(seed)) })
    for number in 1..12 {
      found = between(loaded, pad(loaded, "P0"), pad(loaded, "P{number}")) else continue
      if found.legs.size >= 5 { long_routes += 1 }
    }
  }

  expect long_routes >= 15
}

test "skewed boards have routes that step across" {
  var stepping = 0
  for seed in 0..40 {
    loaded = load(skewed_board(u64(seed)))
    found = between(loaded, pad(loaded, "P0"), pad(loaded, "P1")) else continue
    if leeway(loaded, found) > 0 { stepping += 1 }
  }

  expect stepping >= 15
}

// Where the route from A to S leaves the one from A to B, in micrometers, and by which layer.
fn foot_on(text: Str) -> (Int, Int) {
  loaded = load(text)
  from = pad(loaded, "A")
  trunk = between(loaded, from, pad(loaded, "B")) else panic("B is connected")
  branch = between(loaded, from, pad(loaded, "S")) else panic("S is connected")
  foot = trunk.foot_of(loaded, branch)
  (foot.distance * 1000 / units_per_mm, foot.layers.first)
}

test "a branch's foot is where its center line last leaves the route's" {
  (copper, spot, distance) = each(
    ("5 0 5 4", "5 4", 5000),
    ("5 0.15 5 4", "5 4", 5000),
    ("5 -3 5 4", "5 4", 5000),
    ("5 0 9 4", "9 4", 5000),
    ("0 0 -3 0", "-3 0", 0),
    ("0 0.5 0 4", "0 4", 0),
    ("12 0 15 0", "15 0", 12_000),
    ("3 0 3 4 9 4 9 0", "8 4", 3000),
    ("3 0 3 4 9 4 9 0", "9 3", 9000),
  )
  text = "{ends}track top 0.2 0 0 12 0\ntrack top 0.2 {copper}\npad S top round {spot} 1"
  expect foot_on(text) == (distance, 0)
}

test "a track that's drawn along the route hasn't left it" {
  expect foot_on("""
    pad A top round 0 0 1
    pad B top round 10 10 1
    pad S top round 15 0 1
    track top 0.2 0 0 10 0 10 10
    track top 0.2 {each("-5 0 15 0", "15 0 5 0", "5 0 15 0")}
    """)
    == (10_000, 0)
}

test "a branch on a track of the route's, beyond the stretch that's used, leaves where it parts" {
  // The way to S cuts the corner, and joins the long track after the route has left that.
  expect foot_on("""
    pad A top round 0 10 1
    pad B top round 5 -5 1
    pad S top round 30 0 1
    track top 0.2 0 10 0 0 30 0
    track top 0.2 5 0 5 -5
    track top 0.2 0 8 25 0
    """)
    == (2000, 0)
}

test "past a loop with two equal ways round, the foot is where they meet again" {
  spot = each("10 10", "14 10", "14 2")
  expect foot_on("""
    pad A top round -4 0 1
    pad B top round 20 6 1
    pad S top round {spot} 1
    track top 0.2 -4 0 0 0
    track top 0.2 {each("0 0 10 0 10 6 0 6 0 0", "0 0 0 6 10 6 10 0 0 0")}
    track top 0.2 10 6 20 6
    track top 0.2 10 6 {spot}
    """)
    == (20_000, 0)
}

test "a branch leaves a via by its own layer" {
  (layer, number) = each(("top", 0), ("mid", 1), ("bottom", 2))
  expect foot_on("""
    inner mid
    pad A top round 0 0 1
    pad B bottom round 12 0 1
    pad S {layer} round 6 5 1
    via 6 0 1
    track top 0.2 0 0 6 0
    track bottom 0.2 6 0 12 0
    track {layer} 0.2 6 {each("0", "0.5")} 6 5
    """)
    == (6000, number)
}
