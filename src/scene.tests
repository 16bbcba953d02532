// Reads the colors of the finished screen, and compares each pixel with the copper at that spot.
import ./board { Layers, Piece }
import ./chains { Chain }
import ./circuit { Circuit }
import ./stairs { Stairs }
import ./camera { Camera, Cell, Screen }
import ./fixtures { load, pad, random_board }
import ./geometry { Point, Segment, Shape, units_per_mm }
import ./wording

// The inks of a light and of a suspect stretch. Each may cover those before it, except that a
// lit track gives way wherever there's yellow behind it.
const highlights: List<Ink> = [
  :far_lit,
  :far_suspect,
  :far_lit_pad,
  :lit,
  :suspect,
  :lit_pad,
  :suspect_via,
]

data Highlight { shape: Shape, ink: Ink }

// A point in millimeters.
fn point_at(x: Int, y: Int) -> Point { Point { x: x * units_per_mm, y: y * units_per_mm } }

// A disc at a point in millimeters, with its diameter in tenths of one.
fn via_at(x: Int, y: Int, tenths: Int) -> Shape {
  geometry.disc(point_at(x, y), tenths * units_per_mm / 20)
}

// A stretch of the sensor board's data line.
fn track_between(from: (Int, Int), to: (Int, Int), ink: Ink) -> Highlight {
  line = Segment { start: point_at(from.0, from.1), end: point_at(to.0, to.1) }
  Highlight { shape: :stroke(line, units_per_mm / 5), ink }
}

// The light on the connection of the pad with this name.
fn expected_light(state: App, name: Str) -> List<Highlight> {
  state.circuit.connection(pad(state.circuit.value, name)).map(at => {
    piece = state.piece(at)
    (near, far): (Ink, Ink) = if piece.kind is :track {
      (:lit, :far_lit)
    } else {
      (:lit_pad, :far_lit_pad)
    }

    Highlight { shape: piece.shape, ink: if piece.layers.has(state.layer) { near } else { far } }
  })
}

fn expected_stretch(state: App) -> List<Highlight> {
  search = state.hunt else return []
  (good, bad) = search.suspect_stretch()
  search.route.legs.filter_map(leg => {
    first = max(good.distance() - leg.distance, 0)
    last = min(bad.distance() - leg.distance, leg.line.length())
    if first > last { return none }

    piece = state.piece(leg.piece)
    used = Segment { start: point_along(leg.line, first), end: point_along(leg.line, last) }
    Highlight {
      shape: if piece.track() is some((_, radius)) { :stroke(used, radius) } else { piece.shape },
      ink: if piece.layers.has(state.layer) { :suspect } else { :far_suspect },
    }
  })
}

fn expected_vias(state: App) -> List<Highlight> {
  search = state.hunt else return []
  search.suspect_vias(state.circuit.value)
    .map(via => Highlight { shape: state.piece(via).shape, ink: :suspect_via })
}

fn point_along(line: Segment, distance: Int) -> Point {
  if distance == 0 { return line.start }
  line.start.moved(
    (line.end.x - line.start.x) * distance / line.length(),
    (line.end.y - line.start.y) * distance / line.length(),
  )
}

// The spot on the board at a pixel's center. It counts from the cursor, as drawing doesn't.
fn spot_at(view: Camera, x: Int, y: Int) -> Point {
  (cursor, scale) = (view.cursor_cell(), view.scale())
  columns = if view.side is :top { x - cursor.column } else { cursor.column - x }
  view.under_cursor().low
    .moved(columns * scale + scale / 2, (y - 2 * cursor.row) * scale + scale / 2)
}

fn drawn(state: App, has_color: Bool) -> Frame {
  var frame = Frame.new((state.camera.screen.columns, state.camera.screen.rows))
  draw(edit frame, state, has_color)
  frame
}

// The character and the style in each cell of the screen.
fn cells_of(state: App, has_color: Bool) -> List<(Cell, Char, Style)> {
  var cells = List<(Cell, Char, Style)>()
  for row, runs in drawn(state, has_color).runs() {
    chars = runs.flat_map(run => run.text.char_list().map(char => (char, run.style)))
    for column, (char, style) in chars { cells.push((Cell { column, row }, char, style)) }
  }

  cells
}

// Each pixel's spot and highlight, but for those under a name, a flag or the cursor.
fn shown(state: App) -> List<(Point, Ink?)> {
  var pixels = List<(Point, Ink?)>()
  for (cell, char, style) in cells_of(state, has_color: true) {
    if char is not ' ' | '▀' or style.bold { continue }
    upper = if char == '▀' { style.color } else { style.background }
    for half, color in [upper, style.background] {
      ink: Ink? = highlights.first_where(known => color == :numbered(known.color))
      pixels.push((spot_at(state.camera, cell.column, 2 * cell.row + half), ink))
    }
  }

  pixels
}

fn shows_yellow(state: App) -> Bool {
  shown(state).any(((_, ink)) => ink is some(:suspect | :far_suspect))
}

// Whether each cell has any red, but for those under a flag or the cursor.
fn redness(state: App, has_color: Bool) -> Map<Cell, Bool> {
  var is_red = Map<Cell, Bool>()
  for (cell, char, style) in cells_of(state, has_color) {
    if style.bold or style.reverse { continue }
    is_red[cell] = char == '@' or [style.color, style.background].has(:numbered(196))
  }

  is_red
}

// Floats may put a spot that's on the very edge on either side of it.
fn is_well_inside(spot: Point, shape: Shape) -> Bool {
  [(-1, 0), (1, 0), (0, -1), (0, 1)].all(
    ((x, y)) => shape.touches(geometry.disc(spot.moved(x, y), 0))
  )
}

fn strength(ink: Ink?) -> Int { highlights.find_where(known => ink == known) else -1 }

fn may_cover(ink: Ink?, under: Ink, is_near_yellow: Bool) -> Bool {
  match (ink, under) {
    (some(:lit), :far_suspect) => false
    (some(:far_suspect | :far_lit_pad), :lit) => is_near_yellow
    else => strength(ink) >= strength(under)
  }
}

fn check_screen(state: App, expected: [Highlight]) {
  for (spot, ink) in shown(state) {
    nearby = expected.filter(near => near.shape.touches(geometry.disc(spot, state.camera.scale())))
    expect ink is none or nearby.any(near => ink == near.ink)
    is_near_yellow = nearby.any(near => near.ink is :far_suspect)
    for near in nearby {
      if not may_cover(ink, near.ink, is_near_yellow) {
        expect not is_well_inside(spot, near.shape)
      }
    }
  }
}

// Checks that these shapes are red, and nothing else is, both in color and in shades.
fn check_red(state: App, vias: [Shape]) {
  view = state.camera
  for has_color in [true, false] {
    cells = redness(state, has_color)
    for via in vias { expect cells.get(view.cell_of(via.center())) != false }
    for cell, is_red in cells {
      if not is_red { continue }
      around = geometry.disc(spot_at(view, cell.column, 2 * cell.row), 2 * view.scale())
      expect vias.any(via => via.touches(around))
    }
  }
}

// The number of vias that the verdict gives.
fn counted_vias(state: App) -> Int {
  verdict = wording.advice(state)
  expect verdict.starts_with("The break is between")
  (_, some(count)) = verdict.cut_text(" mm and ") else return 0
  count.cut(' ').0.to_int() else panic("there's no count in {verdict}")
}

fn viewer(text: Str) -> App {
  var state = App.of(load(text)) else panic("the board is empty")
  state.camera.resize(Screen { columns: 40, rows: 16 }, state.outline)
  state
}

fn App.mark_named(edit self, mark: app.Mark, name: Str) {
  @find(name)
  @mark(mark)
}

fn hunting(text: Str, a: Str = "A", b: Str = "B") -> App {
  var state = viewer(text)
  state.mark_named(:a, a)
  state.mark_named(:b, b)
  state
}

fn App.give_readings(edit self, keys: Str) {
  for key in keys.chars {
    if key == 'u' { @undo_reading() } else { @record_reading(key == 'y') }
  }
}

fn App.read_at(edit self, name: Str, has_continuity: Bool) {
  @find(name)
  @record_at_cursor(has_continuity)
}

// A hunt along the sensor board's data line, after these keys.
fn data_line_after(keys: Str, text: Str = fixtures.sensor) -> App {
  var state = hunting(text, "J1.2", "U1.2")
  state.give_readings(keys)
  state
}

data Look { is_flipped: Bool, layer_steps: u8, zoom: u8 }

fn App.look(edit self, look: Look) {
  if look.is_flipped { @flip() }
  for _ in 0..look.layer_steps % 3 { @next_layer() }
  @camera.zoom(Int(look.zoom % 4) - 1)
}

test "the screen lights all of a connection, on every layer, and nothing else" (
  seed: u64,
  look: Look,
) {
  var state = viewer(random_board(seed))
  state.find("P0")
  state.light()
  state.look(look)
  check_screen(state, expected_light(state, "P0"))
}

fn random_hunt(seed: u64, reading: Bool?, look: Look) -> App {
  var state = viewer(random_board(seed))
  start = pad(state.circuit.value, "P0")
  pads = state.circuit.connection(start).filter_map(at => state.piece(at).pad_name())
  farthest: Text = pads[pads.size - 1]
  state.mark_named(:a, "P0")
  state.mark_named(:b, farthest)
  if reading is some(has_continuity) { state.record_reading(has_continuity) }
  state.look(look)
  state
}

test "the screen shows all of the suspect stretch, on every layer, and nothing else" (
  seed: u64,
  reading: Bool?,
  look: Look,
) {
  state = random_hunt(seed, reading, look)
  check_screen(state, expected_light(state, "P0") + expected_stretch(state) + expected_vias(state))
}

fn unlit(state: App) -> App {
  var dark = copy state
  dark.camera.pan(100, 0)
  dark.light()
  dark.camera = state.camera
  expect dark.lit.is_empty()
  dark
}

test "the light changes none of the yellow, but for what its pads and vias cover" (
  seed: u64,
  look: Look,
) {
  state = random_hunt(seed, none, look)
  dark = unlit(state)
  pixels = shown(state)
  for at, (_, ink) in shown(dark) {
    if ink is some(:suspect | :far_suspect) {
      expect pixels[at].1 == ink or pixels[at].1 is some(:lit_pad | :far_lit_pad)
    }
  }

  rows = drawn(state, has_color: false).text().lines().map(line => line.char_list())
  for row, line in drawn(dark, has_color: false).text().lines() {
    for column, shade in line.char_list() {
      if shade is '#' | '=' { expect [shade, '█', '*'].has(rows[row][column]) }
    }
  }
}

test "a route and its branch on an inner layer show, whichever layer is in front" {
  var state = viewer("""
    inner middle
    pad A through round 0 0 1
    pad B through round 20 0 1
    track middle 1 0 0 20 0
    track middle 1 10 0 10 8
    """)
  state.mark_named(:a, "A")
  state.mark_named(:b, "B")
  state.look(Look { is_flipped: each(false, true), layer_steps: each(0, 1, 2), zoom: 1 })
  inks = Set.of(shown(state).filter_map(((_, ink)) => ink))
  tracks: List<Ink> = if state.layer == 1 { [:lit, :suspect] } else { [:far_lit, :far_suspect] }
  expect inks == Set.of(tracks + [:suspect_via])
}

const dive_under_branch = """
  pad A top round 0 0 1
  pad B top round 20 0 1
  via 2 0 0.6
  via 18 0 0.6
  track top 0.2 0 0 2 0
  track bottom 0.2 2 0 18 0
  track top 0.2 18 0 20 0
  track top 1 2 0 16 0
  """

// The runs of highlight along y = 0, between two values of x in millimeters.
fn inks_between(state: App, left: Int, right: Int) -> List<Ink?> {
  var inks = shown(state)
    .filter(((spot, _)) => spot.y == 0 and left * units_per_mm <= spot.x <= right * units_per_mm)
    .map(((_, ink)) => ink)
  inks.dedup()
  inks
}

test "the yellow shows through a lit branch that lies in front of it" {
  state = hunting(dive_under_branch)
  expect inks_between(state, 3, 17) == [:far_suspect]
  expect inks_between(state, 1, 19)
    == [:suspect, :suspect_via, :far_suspect, :suspect_via, :suspect]
  expect wording.advice(state).contains("20.0 mm and 2 vias,")
}

test "each highlight has a color and a shade of its own" {
  ink = each(highlights)
  expect Ink.all.filter(other => other.color == ink.color or other.shade == ink.shade) == [ink]
}

test "a via between two pads is red and counted for as long as it's suspect" {
  var state = hunting("""
    pad A top round 0 0 1
    pad T top round 10 0 1
    pad U bottom round 10 0 1
    pad B bottom round 20 0 1
    via 10 0 0.6
    track top 0.2 0 0 10 0
    track bottom 0.2 10 0 20 0
    """)
  (readings, is_red, advice) = each(
    ("yn", true, "The break is between T and U: 0.0 mm and 1 via, with no exposed pad to try."),
    ("", true, "Probe T on the top. Is there continuity to A? (y/n)"),
    ("n", false, "The break is between A and T: 10.0 mm with no exposed pad to try."),
    ("yy", false, "The break is between U and B: 10.0 mm with no exposed pad to try."),
    ("yyu", true, "Probe U on the bottom. Is there continuity to A? (y/n)"),
  )
  state.give_readings(readings)
  if each(false, true) { state.flip() }
  expect wording.advice(state) == advice
  expect redness(state, each(false, true)).values().has(true) == is_red
}

test "on the sensor board, a via is red if the route changes layers by it" {
  square_pin = Shape.rect(via_at(4, 9, 26).bounds())
  (a, b, readings, words, vias): (Str, Str, Str, Str, List<Shape>) = each(
    ("J1.2", "U1.2", "", "Probe TP2", [via_at(4, 13, 26), via_at(20, 9, 12), via_at(29, 13, 12)]),
    ("J1.2", "U1.2", "y", "Probe TP3", [via_at(29, 13, 12)]),
    ("J1.2", "U1.2", "yn", "TP2 and TP3: 20.0 mm and 1 via,", [via_at(29, 13, 12)]),
    ("J1.1", "U1.1", "", "54.6 mm and 2 vias,", [square_pin, via_at(46, 4, 14)]),
    ("C1.1", "D1.2", "", "24.2 mm and 2 vias,", [via_at(46, 4, 14), via_at(34, 4, 14)]),
  )
  var state = hunting(fixtures.sensor, a, b)
  state.give_readings(readings)
  if each(false, true) { state.flip() }
  expect wording.advice(state).contains(words)
  check_red(state, vias)
}

// A route from A on the top, by the through pad T, to B on this side.
fn by_through_pad(side: Str) -> Text {
  """
    pad A top round 0 0 1
    pad T through round 10 0 1
    pad B {side} round 20 0 1
    track top 0.2 0 0 10 0
    track {side} 0.2 10 0 20 0
    """
}

test "a through pad that changes layers stays suspect, whatever it reads" {
  (reading, ends) = each(("y", "T and B"), ("n", "A and T"))
  (side, count) = each(("bottom", " and 1 via,"), ("top", ""))
  var state = hunting(by_through_pad(side))
  state.give_readings(reading)
  expect wording.advice(state).contains("{ends}: 10.0 mm{count} with")
  expect redness(state, each(false, true)).values().has(true) == (side == "bottom")
}

test "a through pad that reads both ways is all that stays red, and nothing is yellow" {
  // The tracks are wider than the pad, so it wouldn't hide any yellow on their ends.
  var state = hunting("""
    inner upper lower
    pad A top round 0 0 1
    track top 0.2 0 0 5 0
    via 5 0 1
    track upper 3 5 0 10 0
    pad T through round 10 0 1
    track lower 3 10 0 15 0
    via 15 0 1 bare
    track bottom 0.2 15 0 20 0
    pad B bottom round 20 0 1
    """)
  first = each(false, true)
  state.read_at("T", first)
  state.read_at("T", not first)
  state.camera.move_cursor(0, 3)
  expect wording.advice(state) == "The break is in T." and state.probe() is none
  check_red(state, [via_at(10, 0, 10)])
  expect not shows_yellow(state)
}

test "a bare via that reads both ways is all that stays red, and nothing is yellow" {
  var state = data_line_after("yn", fixtures.bare_sensor)
  state.go_to_probe()
  state.give_readings("y")
  state.flip()
  state.record_at_cursor(false)
  state.camera.move_cursor(0, 3)
  check_red(state, [via_at(29, 13, 12)])
  expect not shows_yellow(state)
}

test "opposite readings don't fit a through pad that isn't suspect" {
  (side, extra) = each(("top", "A"), ("bottom", "M"))
  var state = hunting(by_through_pad(side) + "\npad M {side} round 15 0 1")
  state.read_at("T", true)
  state.read_at(extra, true)
  state.read_at("T", false)
  expect state.notice == "That doesn't fit one break on the route."
}

test "after a reading on a branch, the yellow begins at its foot and keeps off the branch" {
  var state = data_line_after("yn")
  state.read_at("TP5", true)
  state.camera.zoom(each(0, 2, 4))
  check_red(state, [])

  yellow = track_between((39, 13), (45, 13), :suspect)
  check_screen(state, expected_light(state, "TP5") + [yellow])
}

test "when B moves to a stub, that turns yellow, and the track beyond it doesn't stay so" {
  var state = data_line_after("y")
  state.mark_named(:b, "TP5")
  state.camera.zoom(each(0, 2))
  check_red(state, [via_at(29, 13, 12)])

  yellow = [
    track_between((25, 13), (29, 13), :far_suspect),
    track_between((29, 13), (39, 13), :suspect),
    track_between((39, 13), (39, 17), :suspect),
  ]
  light = expected_light(state, "TP5")
  check_screen(state, light + yellow + expected_vias(state))
}

test "a stub is yellow, though a reading that was taken back had cleared it" {
  var state = data_line_after("yn")
  state.mark_named(:a, "TP5")
  state.give_readings("un")
  state.camera.zoom(each(0, 2, 4, 6))
  yellow = [
    track_between((39, 17), (39, 13), :suspect),
    track_between((39, 13), (45, 13), :suspect),
  ]
  check_screen(state, expected_light(state, "TP5") + yellow)
}

test "no via is red once the kept readings have cleared them" {
  var state = data_line_after("yy")
  state.mark_named(:b, "TP5")
  expect counted_vias(state) == 0
  check_red(state, [])
}

test "a marked through pad counts at either end of the route" {
  (a, b) = each(("A", "T"), ("T", "B"))
  state = hunting(by_through_pad("bottom"), a, b)
  expect counted_vias(state) == 1
  check_red(state, [via_at(10, 0, 10)])
}

test "a marked through pad is red, unless it can be probed only on the route's layer" {
  (parts, is_red) = each(
    ("", true),
    ("part U bottom 20 0 3 3", true),
    ("part U top 20 0 3 3", false),
    ("part U top 20 0 3 3\npart V bottom 20 0 3 3", true),
  )
  (a, b, reading) = each(("A", "J", "y"), ("J", "A", "n"))
  var state = hunting("{fixtures.without_connector(fixtures.pin_board)}\n{parts}", a, b)

  // A hunt doesn't start at a hidden pad.
  state.give_readings(if parts.contains("part V") { "y" } else { reading })
  state.camera.move_cursor(0, 3)
  expect counted_vias(state) == if is_red { 1 } else { 0 }
  check_red(state, if is_red { [via_at(20, 0, 15)] } else { [] })
}

test "on the sensor board, the connector's pin is red until a reading clears it" {
  (readings, verdict, via) = each(
    ("nn", "J1.2 and TP1: 7.0 mm and 1 via,", via_at(4, 13, 26)),
    ("nnuy", "TP1 and TP2: 17.3 mm and 1 via,", via_at(20, 9, 12)),
  )
  var state = data_line_after(readings)
  expect wording.advice(state).contains(verdict)
  check_red(state, [via])
}

test "of two vias that touch, the last changes layers, if either has to" {
  side = each("top", "bottom")
  state = hunting("""
    pad A top round 0 0 1
    track top 0.2 0 0 8 0
    via 8 0 4
    via 12 0 4
    track {side} 0.2 12 0 20 0
    pad B {side} round 20 0 1
    """)
  check_red(state, if side == "top" { [] } else { [via_at(12, 0, 40)] })
}

test "a via shows over a name at any zoom, and doesn't turn the name red" {
  var state = hunting("""
    pad A top round 0 0 1
    pad B bottom round 20 0 1
    via 10 0 0.01
    track top 0.2 0 0 10 0
    track bottom 0.2 10 0 20 0
    {each("part REGULATOR_U12 top 10 0 16 4", "pad THERMAL_U12.9 top rect 10 0 16 4 covered")}
    """)
  state.camera.jump_to(state.outline.center())
  state.camera.zoom(each(0, 3, 20))
  cell = state.camera.cursor_cell()
  state.camera.move_cursor(0, 3)
  expect redness(state, each(false, true)).get(cell) == true
  check_red(state, [geometry.disc(state.outline.center(), units_per_mm / 200)])
}

test "just the vias that change layers between the two pads are red and counted" (
  seed: u64,
  readings: [Bool; 12],
  look: Look,
) {
  way = Stairs.random(seed)
  var state = hunting(way.text)
  state.camera.jump_to(state.outline.center())
  state.look(look)
  for has_continuity in readings {
    search = state.hunt else panic("A and B are connected")
    (good, bad) = search.suspect_stretch()
    (near, far) = if state.marks.get(:a) == search.from { (good, bad) } else { (bad, good) }
    vias =
      way.vias_between(wording.place_name(state, near.place), wording.place_name(state, far.place))
    check_red(state, vias.map(x => via_at(x, 0, 10)))
    if state.probe() is none {
      expect counted_vias(state) == vias.size
      return
    }

    state.record_reading(has_continuity)
  }
}

// The names of the pads that still reach `start`, with a via or a through pad cracked below a
// layer.
fn live_pads(sound: Circuit, via: Int, layer: Size, start: Str) -> List<Text> {
  var listed = sound.board
  whole = sound.board.pieces[via]
  listed.pieces[via].layers = Layers { ..whole.layers, last: layer }
  listed.pieces.push(Piece {
    ..whole,
    kind: :via(false),
    layers: Layers { ..whole.layers, first: layer + 1 },
  })

  damaged = Circuit.new(listed)
  damaged.connection(pad(damaged, start))
    .filter_map(at => damaged.board.pieces[at].pad_name())
    .map(name => "{name}")
}

// Hunts for each crack that parts the two pads, and returns how many there are.
fn check_cracks(text: Str, a: Str, b: Str) -> Int {
  begun = hunting(text, a, b)
  search = begun.hunt else return 0
  var hunts = 0
  for via, piece in begun.board().pieces {
    if via == search.from or via == search.to { continue }
    for layer in piece.layers.first..piece.layers.last {
      live = live_pads(begun.circuit.value, via, layer, wording.place_name(begun, search.from))
      if live.has(wording.place_name(begun, search.to)) { continue }

      var state = copy begun
      while state.probe() is some(next) {
        state.record_reading(live.has(wording.place_name(state, next.place)))
      }

      expect counted_vias(state) > 0
      expect redness(state, has_color: false).get(state.camera.cell_of(piece.shape.center()))
        != false
      hunts += 1
    }
  }

  hunts
}

type Layout = stairs | chain | crowded

test "whichever via is cracked, true readings leave it red and counted" {
  layout = each(Layout.all)
  var hunts = 0
  for seed in 0..200 {
    hunts += match layout {
      :stairs => check_cracks(Stairs.random(u64(seed)).text, "A", "B")
      :chain => check_cracks(Chain.random(u64(seed)).text(), "A", "B")
      :crowded => List
        .filled_by(11, at => at + 1)
        .sum(far => check_cracks(random_board(u64(seed)), "P0", "P{far}"))
    }
  }

  expect hunts > 30
}
