// What the screen shows, and what each key does.
import extra/term_ui as ui
import extra/tui { Frame, Key, Style }
import unicode/wrapping
import ./app { App }
import ./camera { Screen }
import ./hunt { Hunt }
import ./scene
import ./wording { millimeters }

const browsing_keys = "+/- zoom  f flip  Space light  Tab pad  / find  a/b mark  ? help  q quit"
const hunting_keys = "p go to probe  u undo reading  c clear  +/- zoom  f flip  ? help  q quit"

const help_text = """
  Arrows, h j k l   move the cursor, or with Shift, pan
  + - 0             zoom in, zoom out, show the whole board
  f                 flip the board
  x                 bring the next layer to the front
  Tab, Shift-Tab    go to the next pad, among the lit ones if any
  /                 find a pad or a part by its name
  Space             light the connection at the cursor
  a b               mark two pads that should be connected
  p                 go to the pad to probe
  y n               say whether the meter found continuity there
  Y N               the same, for the pad or bare via at the cursor
  u                 take back a reading
  c                 clear the marks and the light
  q                 quit

  A lit connection is blue. The stretch with the break is yellow.
  Both are darker on other layers.
  A via that may be the break is red. Esc closes this page.
  """

table Direction | arrow: Key | letter: Char | capital: Char | columns: Int | rows: Int {
  left          | :left      | 'h'          | 'H'           | -1           | 0
  down          | :down      | 'j'          | 'J'           | 0            | 1
  up            | :up        | 'k'          | 'K'           | 0            | -1
  right         | :right     | 'l'          | 'L'           | 1            | 0
}

// This runs again after every key, and several times for each.
pub fn show(edit state: App, has_color: Bool) {
  ui.with_size((columns, rows) => {
    if columns == 0 or rows == 0 { return }
    screen = Screen { columns, rows }
    if screen != state.camera.screen { state.camera.resize(screen, state.outline) }
    ui.canvas((edit frame) => scene.draw(edit frame, state, has_color))
  })

  status_bar(state)
  ui.label(cursor_line(state))
  connection_line(state)
  advice_lines(wording.advice(state))
  if state.query is some(query) { return find_prompt(edit state, query) }

  bottom_line(edit state)
  camera_keys(edit state)
  copper_keys(edit state)
  hunt_keys(edit state)
  if is_typed('q') { ui.quit() }
  if is_typed('?') { state.shows_help = true }
  if state.shows_help { help_dialog(edit state) }
}

fn help_dialog(edit state: App) {
  ui.dialog("help", "Follow the Copper", width: :fixed(72), () => {
    for line in help_text.lines() { ui.label(" {line}") }
    if ui.is_pressed(:escape) or is_typed('?') or is_typed('q') { state.shows_help = false }
  })
}

fn find_prompt(edit state: App, take query: Text) {
  var is_entered = false
  ui.row(gap: 1, () => {
    ui.label("Find a pad or part:")
    is_entered = ui.text_input("query", edit query)
  })

  if is_entered and not query.is_blank() { state.find(query.trim()) }
  is_canceled = ui.is_pressed(:escape)
  state.query = if is_entered or is_canceled { none } else { query }
}

// The second line keeps its row even when it's blank, so that it never resizes or covers the board.
fn advice_lines(advice: Str) {
  ui.with_size(height: :fixed(2), (columns, _) => {
    rows = wrapping.at_spaces(advice, F64(columns), word => F64(tui.display_width(word)))
    for line in [rows[0], rows[1..].join(" ")] { ui.label(line, style: Style { bold: true }) }
  })
}

// Lists the main keys, unless there's a notice. That stays until the next key.
fn bottom_line(edit state: App) {
  keys = if state.hunt is none { browsing_keys } else { hunting_keys }
  notice = state.notice else return ui.label(keys, style: Style { dim: true })
  ui.label(notice, style: Style { color: :red, bold: true })
  ui.intercept_keys(_ => {
    state.notice = none
    false
  })
}

fn status_bar(state: App) {
  view = state.camera
  side = view.side.name.upper_ascii()
  coordinates = "x {millimeters(view.cursor.x, 3)}  y {millimeters(view.cursor.y, 3)}"
  width = millimeters(view.scale() * view.screen.columns, 3)
  ui.row(style: Style { reverse: true }, () => {
    ui.label(" {side} side, layer {state.board().layer_names()[state.layer]}", width: :fill)
    ui.label("{coordinates}   {width} mm across ")
  })
}

fn cursor_line(state: App) -> Text {
  at = state.piece_at_cursor() else return "No copper here"
  wording.describe(state.board(), state.piece(at))
}

// Shows the route, unless another connection has been lit since it was traced.
fn connection_line(state: App) {
  if state.hunt is some(search) and (state.lit.is_empty() or state.lit.has(search.from)) {
    ui.row(gap: 1, () => {
      ui.label("Route: {wording.place_name(state, search.from)}")
      ui.canvas(height: :fixed(1), (edit frame) => draw_route_strip(edit frame, search))
      ui.label("{wording.place_name(state, search.to)}, {millimeters(search.route.length, 1)} mm")
    })
  } else if state.lit.is_empty() {
    ui.label("Space lights everything that's connected to the copper at the cursor.")
  } else {
    ui.label(wording.describe_connection(state.board(), state.lit))
  }
}

// The route pulled straight, with its stops, and a heavy line where the break may be.
fn draw_route_strip(edit frame: Frame, search: Hunt) {
  (good, bad) = search.suspect_stretch()
  frame.put(0, 0, "─".repeat(frame.columns), Style { color: :cyan })
  for column in strip_column(frame, search, good)..=strip_column(frame, search, bad) {
    frame.put(column, 0, "━", Style { color: :yellow })
  }

  for stop in search.stops {
    frame.put(strip_column(frame, search, stop), 0, "●", Style {})
  }

  if search.suggestion() is some(at) {
    frame.put(strip_column(frame, search, search.stops[at]), 0, "◆", Style {
      color: :red,
      bold: true,
    })
  }
}

fn strip_column(frame: Frame, search: Hunt, stop: hunt.Stop) -> Int {
  stop.distance().mul_div(frame.columns, search.route.length + 1, :floor)
    else panic("a stop is within the route")
}

fn is_typed(key: Char) -> Bool { ui.is_pressed(:char(key)) }

fn camera_keys(edit state: App) {
  for way in Direction.all {
    if ui.is_pressed(way.arrow) or is_typed(way.letter) {
      state.camera.move_cursor(way.columns, way.rows)
    }

    if ui.is_pressed(way.arrow, mods: :shift) or is_typed(way.capital) {
      state.camera.pan(way.columns, way.rows)
    }
  }

  if is_typed('+') or is_typed('=') { state.camera.zoom(1) }
  if is_typed('-') { state.camera.zoom(-1) }
  if is_typed('0') { state.camera.fit(state.outline) }
  if is_typed('f') { state.flip() }
  if is_typed('x') { state.next_layer() }
}

fn copper_keys(edit state: App) {
  if is_typed(' ') { state.light() }
  if ui.is_pressed(:tab) { state.visit_next_pad(true) }
  if ui.is_pressed(:tab, mods: :shift) { state.visit_next_pad(false) }
  if is_typed('/') { state.query = "" }
}

fn hunt_keys(edit state: App) {
  if is_typed('a') { state.mark(:a) }
  if is_typed('b') { state.mark(:b) }
  if is_typed('c') { state.clear() }
  if is_typed('p') { state.go_to_probe() }
  if is_typed('y') { state.record_reading(true) }
  if is_typed('n') { state.record_reading(false) }
  if is_typed('Y') { state.record_at_cursor(true) }
  if is_typed('N') { state.record_at_cursor(false) }
  if is_typed('u') { state.undo_reading() }
}
