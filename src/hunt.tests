import random
import ./board { Side }
import ./breaks { Break, Patch }
import ./chains { Chain, Damage, words }
import ./fixtures { load, pad, random_board, with_bare_vias, with_hidden_faces }
import ./stairs { Stairs }

const straight = "pad A top round 0 0 1\npad B top round 40 0 1\ntrack top 0.2 0 0 40 0\n"

fn hunt_on(loaded: Circuit) -> Hunt {
  Hunt.between(loaded, pad(loaded, "A"), pad(loaded, "B")) else panic("A and B aren't connected")
}

fn name_of(loaded: Circuit, piece: Int) -> Text {
  :pad(name, _) = loaded.board.pieces[piece].kind else return "via"
  name
}

fn suggested(text: Str) -> Text? {
  loaded = load(text)
  name_of(loaded, try hunt_on(loaded).suggested_place())
}

test "halfway is by length of copper, and not by the number of pads" {
  pads = [2, 4, 6, 8, 24].map(x => "pad X{x} top round {x} 0 1").join("\n")
  expect suggested(straight + pads) == "X24"
}

test "of two pads equally near halfway, the one nearer to the start is suggested" {
  loaded = load(straight + "pad L top round 15 0 1\npad R top round 25 0 1")
  (from, to, expected) = each(("A", "B", "L"), ("B", "A", "R"))
  expect Hunt.between(loaded, pad(loaded, from), pad(loaded, to)) is some(begun)
    and begun.suggested_place() == pad(loaded, expected)
}

test "that holds at any slant, however the distances are rounded" (run: u8, rise: u8) {
  (x, y) = (1 + Int(run), Int(rise))
  expect suggested("""
    pad A top round 0 0 0.1
    pad M top round {2 * x} {2 * y} 0.1
    pad N top round {3 * x} {3 * y} 0.1
    pad B top round {5 * x} {5 * y} 0.1
    track top 0.2 0 0 {5 * x} {5 * y}
    """)
    == "M"
}

test "the earliest is suggested of those within 0.001 mm of being the nearest" {
  (xs, expected): (List<Str>, Str) = each(
    (["14.999", "25"], "X14.999"),
    (["14.998999", "25"], "X25"),
    (["14.9985", "14.9992", "15"], "X14.9992"),
  )
  expect suggested(straight + xs.map(x => "pad X{x} top round {x} 0 1").join("\n")) == expected
}

test "the marked pads are never suggested" { expect suggested(straight) is none }

test "a pad at the middle loses to one near the end, unless it's exposed and on the route" {
  middle = each(
    "pad M top round 20 0 1 covered",
    "pad M top round 20 0 1\npart U1 top 20 0 4 4",
    "pad M through round 20 0 1\npart U1 top 20 0 4 4\npart U2 bottom 20 0 4 4",
    "pad M bottom round 20 0 1",
    "pad M top round 20 0.600001 1",
    "pad M top round 20 3 1\ntrack top 0.2 20 0 20 3",
    "pad M bottom round 20 0 1\nvia 20 0 0.5",
    "via 20 0 1",
    "via 20 3 1 bare\ntrack top 0.2 20 0 20 3",
  )
  expect suggested("{straight}pad E top round 3 0 1\n{middle}") == "E"
}

test "a pad counts if the route only grazes it, or if it's exposed only on the other side" {
  middle = each("pad M top round 20 0.6 1", "pad M through round 20 0 1\npart U1 top 20 0 4 4")
  expect suggested("{straight}pad E top round 3 0 1\n{middle}") == "M"
}

test "a pad counts if it touches a slanting track at a single point" {
  expect suggested("""
    pad A top round 0.000001 0 1
    pad B top round 30 39.999997 1
    track top 1 0 0 30 40
    pad M top round {each("15.8 19.4", "14.2 20.6")} 1
    """)
    == "M"
}

test "a pad beside the route is a stop just when it's connected, at any slant" (nudges: [i8; 4]) {
  // The track is 100 mm long. These are its run and rise in tenths, and `spare` is in nanometers.
  (run, rise) = each((600, 800), (-280, 960), (936, -352), (0, 1000))
  (side, spare) = (each(-1, 1), each(-1, 0, 1))
  loaded = load("""
    track top 1 0 0 {run}e-1 {rise}e-1
    pad A top round {nudges[0]}e-6 {nudges[1]}e-6 1
    pad B top round {run * 100_000 + nudges[2]}e-6 {rise * 100_000 + nudges[3]}e-6 1
    pad M top round {50 * run + side * rise}e-3 {50 * rise - side * run}e-3 {1_000_000 + spare}e-6
    """)
  expect loaded.connection(pad(loaded, "A")).has(pad(loaded, "M")) == (spare >= 0)
  expect hunt_on(loaded).stops.is_empty() == (spare < 0)
}

test "a pad counts if it's on a piece of track that's shorter than it's wide" {
  expect suggested("""
    pad A top round 0 0 1
    pad B top round 22 0 1
    track top 2.2 0 0 10 0 12 0 22 0
    pad M top round 11 1.1 0.6
    """)
    == "M"
}

test "so does one on a short piece that ends at the side of another track" {
  (one, other) = each(("A", "B"), ("B", "A"))
  expect suggested("""
    pad {one} top round 0 0 1
    pad {other} top round 12 5 1
    track top 2.2 0 0 10 0 12 0
    track top 2.2 12 -5 12 5
    pad M top round 11 -1.1 0.6
    """)
    == "M"
}

test "each pad on the edge of a lone track is a stop, however finely it's drawn" (seed: u64) {
  var rng = random.new(seed), x = 0.0, y = 0.0
  var heading = 6.0 * rng.float(), track = "track top 1 0 0", pads = ""
  bend = F64(rng.below(3) - 1) * 0.1
  for number in 0..40 {
    length = if number is 0 | 39 { 3.0 } else { 0.05 + rng.float() }
    (across, down) = (heading.cos(), heading.sin())
    edge = F64(rng.below(2)) - 0.5
    center =
      words((x + across * length / 2.0 + down * edge, y + down * length / 2.0 - across * edge))
    pads.add("pad P{number} top round {center} 0.01\n")
    (x, y) = (x + across * length, y + down * length)
    track.add(" {words((x, y))}")
    heading += bend * length
  }

  loaded = load("{track}\n{pads}pad A top round 0 0 1\npad B top round {words((x, y))} 1")
  expect hunt_on(loaded).stops.map(stop => name_of(loaded, stop.place))
    == List.filled_by(40, number => "P{number}")
}

const corner = """
  pad A top round 0 0 1
  pad B top round 20 20 1
  track top 0.2 0 0 30 0
  track top 0.2 20 0 20 20

  """

test "a pad beyond where the route leaves a track isn't on the route" {
  expect suggested(corner + "pad M top round 22 0 1") is none
}

test "a pad further along two tracks that lie side by side isn't on the route" {
  expect suggested("""
    pad A top round 50 -0.6 1
    pad B top round 52 0.8 1
    track top 0.2 0 0 100 0
    track top 0.2 0 0.2 100 0.2
    pad M top round {each(25, 75)} -0.6 1
    """)
    is none
}

test "nor is it if they're not quite parallel" {
  expect suggested("""
    pad A top round 50 -0.5 1
    pad B top round 52 0.7 1
    track top 0.2 0 0 100 0
    track top 0.2 {each("0 0.19 100 0.190001", "0 0.1 100 0.2", "0 0 100 0.45")}
    pad M top round 25 -0.5 1
    """)
    is none
}

test "the stretch that's used has the track's width, and a round end" {
  expect suggested(corner + "pad M top round 20.36 -0.48 1") == "M"
  expect suggested(corner + "pad M top round 20.360001 -0.48 1") is none
}

test "a pad that touches a via on the route is on it, and one that touches only a pad isn't" {
  dive = """
    pad A top round 0 0 1
    track top 0.2 0 0 5 0
    via 5 0 1
    track bottom 0.2 5 0 9 0
    pad B bottom round 9 0 1

    """
  expect suggested(dive + "pad M top round 5 1 1") == "M"
  expect suggested(dive + "pad M top round 0 1 1") is none
}

test "a pad before a crossing is on the route, and one beyond it isn't" {
  expect suggested("""
    pad A top round 0 0 1
    pad B top round 20 20 1
    track top 0.2 {each("0 0 30 0", "30 0 0 0")}
    track top 0.2 {each("20 -5 20 20", "20 20 20 -5")}
    pad Before top round 5 0 1
    pad Beyond top round 28 0 1
    """)
    == "Before"
}

test "a pad where two tracks meet is on the route, though they touch each other too" {
  expect suggested(corner + "pad M top round 20 0 1") == "M"
}

test "pads at the two ends of a via come in the route's order" {
  (near, far) = each(("top", "bottom"), ("bottom", "top"))
  loaded = load("""
    pad A {near} round 0 0 1
    track {near} 0.2 0 0 5 0
    pad top top round 5 0 1
    via 5 0 0.5
    pad bottom bottom round 5 0 1
    track {far} 0.2 5 0 9 0
    pad B {far} round 9 0 1
    """)
  expect hunt_on(loaded).stops.map(stop => name_of(loaded, stop.place)) == [near, far]
}

test "so do two that touch nothing but the via" {
  (near, far) = each(("top", "bottom"), ("bottom", "top"))
  loaded = load("""
    pad A {near} round 0 0 1
    track {near} 0.2 0 0 5 0
    pad top top round 5 0.9 1
    via 5 0 1
    pad bottom bottom round 5 -0.9 1
    track {far} 0.2 5 0 9 0
    pad B {far} round 9 0 1
    """)
  expect hunt_on(loaded).stops.map(stop => name_of(loaded, stop.place)) == [near, far]
}

test "a bare via comes between the pads on its two layers, and before one on a third" {
  (near, far) = each(("top", "bottom"), ("bottom", "top"))
  (last, order): (Str, List<Text>) = (each(far, "mid"), [near, "via", far])
  loaded = load("""
    inner mid
    pad A {near} round 0 0 1
    track {near} 0.2 0 0 5 0
    pad top top round 5 0.9 1
    via 5 0 1 bare
    pad bottom bottom round 5 -0.9 1
    track {last} 0.2 5 0 9 0
    pad B {last} round 9 0 1
    """)
  expect hunt_on(loaded).stops.map(stop => name_of(loaded, stop.place)) == order
}

test "a through pad that changes layers comes after a pad on the layer before it" {
  loaded = load("""
    pad A through round 0 0 1
    track top 0.2 0 0 5 0
    pad H through round 5 0 2
    pad T top round 5 0 1
    track bottom 0.2 5 0 9 0
    pad B bottom round 9 0 1
    """)
  expect hunt_on(loaded).stops.map(stop => name_of(loaded, stop.place)) == ["T", "H"]
}

test "a long pad comes where the track touches its tip, and not beside its center" {
  loaded = load("""
    pad A top round 0 0 1
    pad B top round 20 20 1
    track top 0.2 0 0 20 20
    pad Small top round 10.5 10.5 0.5
    pad Long top {each("rect", "oval")} 7 12 10 1
    """)
  expect hunt_on(loaded).stops.map(stop => name_of(loaded, stop.place)) == ["Small", "Long"]
}

test "stops are in order, within the route, and connected to its ends" (seed: u64) {
  check_stops(seed)
}

test "rounding doesn't put a stop beyond the end of the route" { check_stops(17206237890333641294) }

fn check_stops(seed: u64) {
  loaded = load(random_board(seed))
  from = pad(loaded, "P0")
  for number in 1..12 {
    begun = Hunt.between(loaded, from, pad(loaded, "P{number}")) else continue
    places = Set.of(begun.stops.map(stop => stop.place))
    expect places.size == begun.stops.size and loaded.connection(from).has_all(places)
    distances = begun.stops.map(stop => stop.distance()) + [begun.route.length]
    expect distances == distances.sorted()
  }
}

// A pad every 2 mm, from X2 to X38.
fn dotted_track() -> Circuit {
  var text: Text = straight
  for x in 2..40 by 2 { text.add("pad X{x} top round {x} 0 1\n") }
  load(text)
}

fn x_mm(loaded: Circuit, piece: Int) -> Int {
  loaded.board.pieces[piece].shape.center().x / geometry.units_per_mm
}

test "five readings close in on a break anywhere among 19 pads" {
  break_mm = 2 * each(0..20) + 1
  loaded = dotted_track()
  var search = hunt_on(loaded), readings = 0
  while search.suggested_place() is some(probed) {
    search.record(loaded, x_mm(loaded, probed) < break_mm)
    readings += 1
  }

  (good, bad) = search.suspect_stretch()
  expect (x_mm(loaded, good.place), x_mm(loaded, bad.place)) == (break_mm - 1, break_mm + 1)
  expect readings <= 5
}

test "readings can be taken back, the latest first" {
  loaded = dotted_track()
  begun = hunt_on(loaded)
  var search = copy begun
  search.record(loaded, true)
  after_one = search
  search.record(loaded, false)
  search.undo_reading(loaded)
  expect search == after_one
  search.undo_reading(loaded)
  expect search == begun and not search.has_readings()
}

// Plays a hunt with the readings that a meter would give on `damaged`, whose break is at `site`.
// Returns false if a pad bridges the break.
fn check_hunt(sound: Circuit, damaged: Circuit, site: geometry.Shape) -> Bool {
  live = damaged.connection(pad(damaged, "A"))
  if live.has(pad(damaged, "B")) { return false }

  var search = hunt_on(sound)
  readings = search.stops.map(stop => live.has(pad(damaged, name_of(sound, stop.place))))
  while search.suggestion() is some(at) { search.record(sound, readings[at]) }

  (good, bad) = search.suspect_stretch()
  suspect = search.route.legs_between(good.distance(), bad.distance())
  expect suspect.any(leg => leg.copper(sound).shape.touches(site))

  // No pad that was passed over had more to tell.
  for at, has_continuity in readings {
    expect search.fit_of(Reading.at(sound, search.stops[at], has_continuity)) == :known
  }

  true
}

test "wherever a track is cut, true readings lead to the cut" {
  var hunts = 0
  for seed in 0..60 {
    chain = Chain.random(u64(seed))
    sound = load(chain.text())
    for span in 0..chains.span_count {
      for step in 1..chains.steps_per_span - 1 {
        damage = Damage.cut(span, step)
        if check_hunt(sound, load(chain.text(damage)), chain.site_of(damage)) { hunts += 1 }
      }
    }
  }

  expect hunts > 2000
}

test "whichever via is cracked, true readings lead to it" {
  var hunts = 0
  for seed in 0..1000 {
    chain = Chain.random(u64(seed))
    sound = load(chain.text())
    for span in 1..chains.span_count {
      damage = Damage.crack(span)
      if check_hunt(sound, load(chain.text(damage)), chain.site_of(damage)) { hunts += 1 }
    }
  }

  expect hunts > 1000
}

fn Hunt.shows(self, loaded: Circuit, broken: Break) -> Bool {
  :cut(site) = broken.harm else return @suspect_vias(loaded).has(broken.piece)
  @suspect_legs().any(leg => leg.piece == broken.piece and leg.line.distance_to(site) <= 2)
}

// The faces from which a probe can touch a piece.
fn faces_of(loaded: Circuit, piece: Int) -> List<Patch> {
  listed = loaded.board
  Side.all
    .filter(side => listed.is_exposed_on(listed.pieces[piece], side))
    .map(side => Patch { piece, layer: listed.outer_layer(side) })
}

// Where a meter could be on a marked pad. If it's hidden, that's either end of it.
fn contacts_of(loaded: Circuit, piece: Int) -> List<Patch> {
  (faces, layers) = (faces_of(loaded, piece), loaded.board.pieces[piece].layers)
  if not faces.is_empty() { return faces }
  Set.of([layers.first, layers.last]).map(layer => Patch { piece, layer })
}

// For each break that parts the two pads, even one in them, gives every true reading on their
// connection, from each face, in a random order and mixed with the suggested ones. Returns how many
// breaks there were.
fn check_own_readings(loaded: Circuit, begun: Hunt, seed: u64) -> Int {
  members = loaded.connection(begun.from).keys()
  var places = List<(Stop, Patch)>()
  for piece in members {
    (stop, faces) = (begun.stop_for(loaded, piece), faces_of(loaded, piece))
    expect (stop is none) == faces.is_empty()
    for face in faces { places.push((stop else continue, face)) }
  }

  var rng = random.new(seed), hunts = 0
  for broken in breaks.breaks_in(loaded, members) {
    for lead in contacts_of(loaded, begun.from) {
      live = broken.live_from(loaded, lead)
      if contacts_of(loaded, begun.to).all(face => live.has(face)) { continue }

      var search = copy begun
      rng.shuffle(edit places)
      for (stop, patch) in places {
        if rng.below(4) == 0 and search.suggested_place() is some(asked) {
          search.record(loaded, live.has(faces_of(loaded, asked)[0]))
        }

        expect search.offer(Reading.at(loaded, stop, live.has(patch))) != :conflict
        expect search.shows(loaded, broken)
      }

      // Every place has been read, so the search is over, and a via is named if its faces differ.
      faces = faces_of(loaded, broken.piece).map(face => live.has(face))
      expect search.suggestion() is none
      expect (search.cracked_via() is not none) == (faces.has(true) and faces.has(false))
      hunts += 1
    }
  }

  hunts
}

fn check_readings_between(text: Str, a: Str, b: Str, seed: u64) -> Int {
  loaded = load(with_bare_vias(text))
  begun = Hunt.between(loaded, pad(loaded, a), pad(loaded, b)) else return 0
  check_own_readings(loaded, begun, seed)
}

// Checks a few hunts that begin or end at a through pad.
fn check_through_marks(loaded: Circuit, seed: u64) -> Int {
  var rng = random.new(seed)
  var hunts = hunts_on(loaded, edit rng).filter(
    begun => [begun.from, begun.to].any(
      end => loaded.board.pieces[end].layers == loaded.board.all_layers()
    )
  )
  rng.shuffle(edit hunts)
  hunts.first_items(4).sum(begun => check_own_readings(loaded, begun, seed))
}

fn check_readings_on(kind: Int, seed: u64) -> Int {
  (a, b) = if seed % 2 == 0 { ("A", "B") } else { ("B", "A") }
  match kind {
    0 => check_readings_between(Stairs.random(seed).with_branches(seed), a, b, seed)
    1 => check_readings_between(Chain.random(seed).text(), a, b, seed)
    2 => List
      .filled_by(11, at => at + 1)
      .sum(far => check_readings_between(random_board(seed), "P0", "P{far}", seed))
    else => check_through_marks(partly_hidden_board(kind - 3, seed), seed)
  }
}

test "true readings, wherever and in whatever order, fit and leave the break yellow or red" (
  seed: u64,
) {
  _ = check_readings_on(each(0..5), seed)
}

test "generated boards have many breaks that part the marked pads" {
  (kind, boards) = each((0, 150), (1, 150), (2, 150), (3, 30), (4, 150))
  expect List.filled_by(boards, seed => check_readings_on(kind, u64(seed))).sum() > 300
}

fn Hunt.moved_to(self, loaded: Circuit, from: Int, to: Int) -> Hunt {
  var moved = Hunt.between(loaded, from, to) else panic("the pads are connected")
  moved.carry_over(loaded, @measurements())
  moved
}

// Moves the hunt's ends among a connection's pads, whether or not the break parts them, and gives
// true readings in between. Returns how many were kept on moves that ended across the break.
fn check_moves(loaded: Circuit, start: Int, broken: Break, edit rng: random.Rng) -> Int {
  members = loaded.connection(start).keys()
  faces = members.flat_map(piece => faces_of(loaded, piece))
  var pads = members.filter(at => loaded.board.pieces[at].kind is :pad(_, _))
  if pads.size < 2 or faces.is_empty() { return 0 }

  // The lead always goes back to the same face of a pad, and a hidden pad is reached only there.
  leads = Map.of(pads, at => (at, rng.choice(contacts_of(loaded, at)) else panic("it has a face")))
  var search = Hunt.between(loaded, pads[0], pads[1]) else panic("the pads are connected")
  var kept = 0
  for _ in 0..8 {
    rng.shuffle(edit pads)
    (from, to) = [(pads[0], search.to), (search.from, pads[0]), (search.to, pads[0])][rng.below(3)]
    if from == to { continue }

    given = search.measurements()
    search = search.moved_to(loaded, from, to)
    expect given.filter(each => search.measurements().has(each)) == search.measurements()

    live = broken.live_from(loaded, leads[from])
    is_parted = (faces_of(loaded, to) + [leads[to]]).any(face => not live.has(face))
    if is_parted {
      expect search.shows(loaded, broken)
      kept += search.readings.size
    }

    for _ in 0..rng.below(4) {
      face = faces[rng.below(faces.size)]
      stop = search.stop_for(loaded, face.piece) else panic("it's exposed")
      fit = search.offer(Reading.at(loaded, stop, live.has(face)))
      if is_parted { expect fit != :conflict and search.shows(loaded, broken) }
    }
  }

  kept
}

fn check_moves_on(kind: Int, seed: u64) -> Int {
  (loaded, start) = match kind {
    0 => (load(with_bare_vias(Stairs.random(seed).with_branches(seed))), "A")
    1 => (load(with_bare_vias(Chain.random(seed).text())), "A")
    2 => (load(with_bare_vias(random_board(seed))), "P0")
    else => (partly_hidden_board(0, seed), "A")
  }

  var rng = random.new(seed)
  breaks.breaks_in(loaded, loaded.connection(pad(loaded, start)).keys())
    .sum(broken => check_moves(loaded, pad(loaded, start), broken, edit rng))
}

test "however the marks move, no reading is added, and true ones leave the break yellow or red" (
  seed: u64,
) {
  set_time_limit(120s)
  _ = check_moves_on(each(0..4), seed)
}

test "generated moves keep many readings" {
  (kind, boards) = each((0, 5), (1, 5), (2, 100), (3, 5))
  expect List.filled_by(boards, seed => check_moves_on(kind, u64(seed))).sum() > 100
}

// After a hunt with true readings, moves either end to each pad on its own side of the break, and
// counts from either. Returns how many moves there were.
fn check_nothing_is_lost(loaded: Circuit, begun: Hunt) -> Int {
  members = loaded.connection(begun.from).keys()
  var moves = 0
  for broken in breaks.breaks_in(loaded, members) {
    live = broken.live_from(loaded, contacts_of(loaded, begun.from)[0])
    if broken.harm is not :cut(_) or live.any(patch => patch.piece == begun.to) { continue }

    var search = copy begun
    while search.suggested_place() is some(asked) {
      search.record(loaded, live.has(faces_of(loaded, asked)[0]))
    }

    if search.readings.all(each => each.has_continuity) { continue }
    for moved in members {
      if loaded.board.pieces[moved].kind is not :pad(_, _) { continue }
      is_live = live.any(patch => patch.piece == moved)
      (near, far) = if is_live { (moved, begun.to) } else { (begun.from, moved) }
      for (from, to) in [(near, far), (far, near)] {
        after = search.moved_to(loaded, from, to)
        for each in search.readings {
          stop = after.stop_for(loaded, each.stop.place) else panic("it's exposed")
          has_continuity = each.has_continuity == (from == near)
          expect after.fit_of(Reading.at(loaded, stop, has_continuity)) == :known
        }

        moves += 1
      }
    }
  }

  moves
}

test "once a place has read as dead, no move on either side of the break loses a reading" {
  kind = each(0..2)
  var moves = 0
  for number in 0..10 {
    seed = u64(number)
    loaded = load(match kind {
      0 => Stairs.random(seed).with_branches(seed)
      else => Chain.random(seed).text()
    })

    moves += check_nothing_is_lost(loaded, hunt_on(loaded))
  }

  expect moves > 1000
}

test "nor does one if the hunt began at a through pad" {
  var moves = 0
  for number in 0..12 {
    loaded = partly_hidden_board(0, u64(number))
    (joint_names, end_names) = (["H10", "H20", "H30"], ["A", "B"])
    for from in loaded.board.select(piece => joint_names.any(name => piece.pad_name() == name)) {
      for end in end_names {
        begun = Hunt.between(loaded, from, pad(loaded, end)) else panic("the way is whole")
        moves += check_nothing_is_lost(loaded, begun)
      }
    }
  }

  expect moves > 1000
}

// A board whose vias and through pads have both faces exposed, or one, or neither.
fn partly_hidden_board(kind: Int, seed: u64) -> Circuit {
  text = if kind == 0 { Stairs.random(seed).with_branches(seed) } else { random_board(seed) }
  with_hidden_faces(load(with_bare_vias(text)), seed)
}

// Hunts from each pad to one other on its connection.
fn hunts_on(loaded: Circuit, edit rng: random.Rng) -> List<Hunt> {
  pads = loaded.board.select(piece => piece.kind is :pad(_, _))
  pads.filter_map(from => {
    members = loaded.connection(from)
    Hunt.between(loaded, from, try rng.choice(pads.filter(to => to != from and members.has(to))))
  })
}

test "whatever the readings, only a suspect via with two exposed faces can read both ways" (
  seed: u64,
) {
  check_opposites(each(0..2), seed)
}

test "even that can't, once a through pad that overlaps it has read" { check_opposites(1, 36) }

fn check_opposites(kind: Int, seed: u64) {
  loaded = partly_hidden_board(kind, seed)
  var rng = random.new(seed)
  for begun in hunts_on(loaded, edit rng) {
    var search = copy begun, places = loaded.connection(search.from).keys()
    rng.shuffle(edit places)
    for place in places {
      stop = search.stop_for(loaded, place) else continue
      has_continuity = rng.below(2) == 0
      if search.offer(Reading.at(loaded, stop, has_continuity)) is :conflict { continue }

      fit = search.fit_of(Reading.at(loaded, stop, not has_continuity))

      // A pad that sits on a via may leave it suspect, and yet settle how it reads.
      is_settled =
        search.readings.any(each => each.stop.sits_on(loaded, place) and each.forces(stop))
      if search.suspect_vias(loaded).has(place)
          and faces_of(loaded, place).size == 2
          and not is_settled {
        // The marks being parted is a reading at each of them.
        is_given = place == if has_continuity { search.to } else { search.from }
        expect fit == if is_given { :known } else { :news }
      } else {
        expect fit == :conflict
      }
    }
  }
}

// Gives some true readings and then a mistaken one, moves an end or two among the pads that the
// break parts, and takes the mistake back. Returns whether it had been kept until then.
fn check_slip(loaded: Circuit, broken: Break, edit rng: random.Rng) -> Bool {
  var search = hunt_on(loaded)
  members = loaded.connection(search.from).keys()
  faces = members.flat_map(piece => faces_of(loaded, piece))
  pads = members.filter(at => loaded.board.pieces[at].kind is :pad(_, _))
  var live = broken.live_from(loaded, contacts_of(loaded, search.from)[0])
  if live.has(contacts_of(loaded, search.to)[0]) or faces.is_empty() { return false }

  for is_true in [true, true, true, false] {
    face = faces[rng.below(faces.size)]
    stop = search.stop_for(loaded, face.piece) else panic("it's exposed")
    fit = search.offer(Reading.at(loaded, stop, live.has(face) == is_true))
    if not is_true and fit is not :news { return false }
  }

  slip = search.measurements().last()
  for _ in 0..1 + rng.below(2) {
    from = pads[rng.below(pads.size)]
    live = broken.live_from(loaded, contacts_of(loaded, from)[0])
    dead = pads.filter(at => not live.has(contacts_of(loaded, at)[0]))
    to = if dead.has(search.to) { search.to } else { rng.choice(dead) else return false }
    search = search.moved_to(loaded, from, to)
  }

  if search.measurements().last() != slip { return false }
  search.undo_reading(loaded)
  expect search.shows(loaded, broken)
  true
}

fn check_slips_on(kind: Int, seed: u64) -> Int {
  loaded = if kind == 0 { partly_hidden_board(0, seed) } else { load(Chain.random(seed).text()) }
  var rng = random.new(seed)
  breaks.breaks_in(loaded, loaded.connection(pad(loaded, "A")).keys())
    .count(broken => check_slip(loaded, broken, edit rng))
}

test "once a mistake is taken back, the break is yellow or red, however the marks have moved" (
  seed: u64,
) {
  _ = check_slips_on(each(0..2), seed)
}

test "many generated mistakes outlast a move" {
  kind = each(0..2)
  expect List.filled_by(200, seed => check_slips_on(kind, u64(seed))).sum() > 100
}
