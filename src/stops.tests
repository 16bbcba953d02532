// Small examples of which places are on a route, and of their order.
import random
import ./chains { words }
import ./fixtures { load, pad, random_board }

test "the marked pads are never suggested" { expect suggested(straight) is none }

test "a pad at the middle loses to one near the end, unless it's exposed and on the route" {
  middle = each(
    "pad M top round 20 0 1 covered",
    "pad M top round 20 0 1\npart U1 top 20 0 4 4",
    "pad M through round 20 0 1\npart U1 top 20 0 4 4\npart U2 bottom 20 0 4 4",
    "pad M bottom round 20 0 1",
    "pad M top round 20 0.600001 1",
    "pad M top round 20 3 1\ntrack top 0.2 20 0 20 3",
    "pad M bottom round 20 0 1\nvia 20 0 0.5",
    "via 20 0 1",
    "via 20 3 1 bare\ntrack top 0.2 20 0 20 3",
  )
  expect suggested("{straight}pad E top round 3 0 1\n{middle}") == "E"
}

test "a pad is suggested if the route only grazes it, or if it's exposed only on the other side" {
  middle = each("pad M top round 20 0.6 1", "pad M through round 20 0 1\npart U1 top 20 0 4 4")
  expect suggested("{straight}pad E top round 3 0 1\n{middle}") == "M"
}

test "a pad is on the route if it touches a slanting track at a single point" {
  expect suggested("""
    pad A top round 0.000001 0 1
    pad B top round 30 39.999997 1
    track top 1 0 0 30 40
    pad M top round {each("15.8 19.4", "14.2 20.6")} 1
    """)
    == "M"
}

test "a pad beside the route is a stop just when it's connected, at any slant" (nudges: [i8; 4]) {
  // The track is 100 mm long. These are its run and rise in tenths, and `spare` is in nanometers.
  (run, rise) = each((600, 800), (-280, 960), (936, -352), (0, 1000))
  (side, spare) = (each(-1, 1), each(-1, 0, 1))
  loaded = load("""
    track top 1 0 0 {run}e-1 {rise}e-1
    pad A top round {nudges[0]}e-6 {nudges[1]}e-6 1
    pad B top round {run * 100_000 + nudges[2]}e-6 {rise * 100_000 + nudges[3]}e-6 1
    pad M top round {50 * run + side * rise}e-3 {50 * rise - side * run}e-3 {1_000_000 + spare}e-6
    """)
  expect loaded.connection(pad(loaded, "A")).has(pad(loaded, "M")) == (spare >= 0)
  expect hunt_on(loaded).stops.is_empty() == (spare < 0)
}

test "a pad is on the route if it's on a piece of track that's shorter than it's wide" {
  expect suggested("""
    pad A top round 0 0 1
    pad B top round 22 0 1
    track top 2.2 0 0 10 0 12 0 22 0
    pad M top round 11 1.1 0.6
    """)
    == "M"
}

test "a pad is on the route if it's on a short piece that ends at the side of another track" {
  (one, other) = each(("A", "B"), ("B", "A"))
  expect suggested("""
    pad {one} top round 0 0 1
    pad {other} top round 12 5 1
    track top 2.2 0 0 10 0 12 0
    track top 2.2 12 -5 12 5
    pad M top round 11 -1.1 0.6
    """)
    == "M"
}

test "each pad on the edge of a lone track is a stop, however finely it's drawn" (seed: u64) {
  var rng = random.new(seed), x = 0.0, y = 0.0
  var heading = 6.0 * rng.float(), track = "track top 1 0 0", pads = ""
  bend = F64(rng.below(3) - 1) * 0.1
  for number in 0..40 {
    length = if number is 0 | 39 { 3.0 } else { 0.05 + rng.float() }
    (across, down) = (heading.cos(), heading.sin())
    edge = F64(rng.below(2)) - 0.5
    center =
      words((x + across * length / 2.0 + down * edge, y + down * length / 2.0 - across * edge))
    pads.add("pad P{number} top round {center} 0.01\n")
    (x, y) = (x + across * length, y + down * length)
    track.add(" {words((x, y))}")
    heading += bend * length
  }

  loaded = load("{track}\n{pads}pad A top round 0 0 1\npad B top round {words((x, y))} 1")
  expect hunt_on(loaded).stops.map(stop => name_of(loaded, stop.place))
    == List.filled_by(40, number => "P{number}")
}

const corner = """
  pad A top round 0 0 1
  pad B top round 20 20 1
  track top 0.2 0 0 30 0
  track top 0.2 20 0 20 20

  """

test "a pad beyond where the route leaves a track isn't on the route" {
  expect suggested(corner + "pad M top round 22 0 1") is none
}

test "a pad further along two tracks that lie side by side isn't on the route" {
  expect suggested("""
    pad A top round 50 -0.6 1
    pad B top round 52 0.8 1
    track top 0.2 0 0 100 0
    track top 0.2 0 0.2 100 0.2
    pad M top round {each(25, 75)} -0.6 1
    """)
    is none
}

test "a pad further along two tracks that are nearly parallel isn't on the route" {
  expect suggested("""
    pad A top round 50 -0.5 1
    pad B top round 52 0.7 1
    track top 0.2 0 0 100 0
    track top 0.2 {each("0 0.19 100 0.190001", "0 0.1 100 0.2", "0 0 100 0.45")}
    pad M top round 25 -0.5 1
    """)
    is none
}

test "the stretch that a route uses has its track's width, and a round end" {
  expect suggested(corner + "pad M top round 20.36 -0.48 1") == "M"
  expect suggested(corner + "pad M top round 20.360001 -0.48 1") is none
}

test "a pad that touches a via on the route is on it, and one that touches only a pad isn't" {
  dive = """
    pad A top round 0 0 1
    track top 0.2 0 0 5 0
    via 5 0 1
    track bottom 0.2 5 0 9 0
    pad B bottom round 9 0 1

    """
  expect suggested(dive + "pad M top round 5 1 1") == "M"
  expect suggested(dive + "pad M top round 0 1 1") is none
}

test "a pad before a crossing is on the route, and one beyond it isn't" {
  expect suggested("""
    pad A top round 0 0 1
    pad B top round 20 20 1
    track top 0.2 {each("0 0 30 0", "30 0 0 0")}
    track top 0.2 {each("20 -5 20 20", "20 20 20 -5")}
    pad Before top round 5 0 1
    pad Beyond top round 28 0 1
    """)
    == "Before"
}

test "a pad where two tracks meet is on the route, though they touch each other too" {
  expect suggested(corner + "pad M top round 20 0 1") == "M"
}

test "pads at the two ends of a via come in the route's order" {
  (near, far) = each(("top", "bottom"), ("bottom", "top"))
  loaded = load("""
    pad A {near} round 0 0 1
    track {near} 0.2 0 0 5 0
    pad top top round 5 0 1
    via 5 0 0.5
    pad bottom bottom round 5 0 1
    track {far} 0.2 5 0 9 0
    pad B {far} round 9 0 1
    """)
  expect hunt_on(loaded).stops.map(stop => name_of(loaded, stop.place)) == [near, far]
}

test "two pads that touch nothing but a via come in the route's order" {
  (near, far) = each(("top", "bottom"), ("bottom", "top"))
  loaded = load("""
    pad A {near} round 0 0 1
    track {near} 0.2 0 0 5 0
    pad top top round 5 0.9 1
    via 5 0 1
    pad bottom bottom round 5 -0.9 1
    track {far} 0.2 5 0 9 0
    pad B {far} round 9 0 1
    """)
  expect hunt_on(loaded).stops.map(stop => name_of(loaded, stop.place)) == [near, far]
}

test "a bare via comes between the pads on its two layers, and before one on a third" {
  (near, far) = each(("top", "bottom"), ("bottom", "top"))
  (last, order): (Str, List<Text>) = (each(far, "mid"), [near, "via", far])
  loaded = load("""
    inner mid
    pad A {near} round 0 0 1
    track {near} 0.2 0 0 5 0
    pad top top round 5 0.9 1
    via 5 0 1 bare
    pad bottom bottom round 5 -0.9 1
    track {last} 0.2 5 0 9 0
    pad B {last} round 9 0 1
    """)
  expect hunt_on(loaded).stops.map(stop => name_of(loaded, stop.place)) == order
}

test "a through pad that changes layers comes after a pad on the layer before it" {
  loaded = load("""
    pad A through round 0 0 1
    track top 0.2 0 0 5 0
    pad H through round 5 0 2
    pad T top round 5 0 1
    track bottom 0.2 5 0 9 0
    pad B bottom round 9 0 1
    """)
  expect hunt_on(loaded).stops.map(stop => name_of(loaded, stop.place)) == ["T", "H"]
}

test "a long pad comes where the track touches its tip, and not beside its center" {
  loaded = load("""
    pad A top round 0 0 1
    pad B top round 20 20 1
    track top 0.2 0 0 20 20
    pad Small top round 10.5 10.5 0.5
    pad Long top {each("rect", "oval")} 7 12 10 1
    """)
  expect hunt_on(loaded).stops.map(stop => name_of(loaded, stop.place)) == ["Small", "Long"]
}

test "stops are in order, within the route, and connected to its ends" (seed: u64) {
  check_stops(seed)
}

test "rounding doesn't put a stop beyond the end of the route" { check_stops(17206237890333641294) }

fn check_stops(seed: u64) {
  loaded = load(random_board(seed))
  from = pad(loaded, "P0")
  for number in 1..12 {
    begun = Hunt.between(loaded, from, pad(loaded, "P{number}")) else continue
    places = Set.of(begun.stops.map(stop => stop.place))
    expect places.size == begun.stops.size and loaded.connection(from).has_all(places)
    distances = begun.stops.map(stop => stop.distance()) + [begun.route.length]
    expect distances == distances.sorted()
  }
}
