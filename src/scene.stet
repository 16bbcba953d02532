// Draws the board as the camera sees it.
import extra/tui { Frame, Style }
import ./app { App }
import ./board { Kind }
import ./geometry { Point }
import ./picture { Ink, Picture }

const cursor_style = Style { color: :numbered(207), background: :numbered(16), reverse: true }
const mark_style = Style { color: :numbered(231), background: :numbered(21), bold: true }
const probe_style = Style { color: :numbered(231), background: :numbered(161), bold: true }

pub fn draw(edit frame: Frame, state: App, has_color: Bool) {
  canvas = painted(state)
  canvas.put_on(edit frame, has_color)
  put_names(edit frame, state, canvas, has_color)
  canvas.put_on(edit frame, has_color, having: :suspect_via)  // No name may hide one.
  put_flags(edit frame, state)
  cursor = state.camera.cursor_cell()
  frame.put(cursor.column, cursor.row, "+", cursor_style)
}

spec fn is_light(ink: Ink) -> Bool { ink is :lit | :far_lit | :lit_pad | :far_lit_pad }

fn painted(state: App) -> Picture {
  // Every lit piece is painted with light, whatever its layers, and nothing else is.
  claim every at, piece in state.board().pieces {
    if state.lit.has(at) {
      any Picture.fill(_, shape, ink) returned _ { shape == piece.shape and is_light(ink) }
    }
  }

  claim before Picture.fill(_, shape, ink) {
    if is_light(ink) {
      any at in state.lit { state.piece(at).shape == shape }
    }
  }

  // Every leg of the suspect stretch is painted as suspect, whatever its layers.
  claim if state.hunt is some(search) {
    every leg in search.suspect_legs() {
      any Picture.fill(_, shape, ink) returned _ {
        shape == leg.copper(state.circuit.value).shape and ink is :suspect | :far_suspect
      }
    }
  }

  // Every suspect via is painted as one, and nothing else is.
  claim if state.hunt is some(search) {
    every via in search.suspect_vias(state.circuit.value) {
      any Picture.fill(_, shape, ink) returned _ {
        shape == state.piece(via).shape and ink is :suspect_via
      }
    }
  }

  claim before Picture.fill(_, shape, ink) {
    if ink is :suspect_via {
      state.hunt is some(search)
        and any via in search.suspect_vias(state.circuit.value) { state.piece(via).shape == shape }
    }
  }

  var canvas = Picture.new(state.camera)
  canvas.fill(:rect(state.outline), :substrate)
  for part in state.board().parts {
    if part.side == state.camera.side { canvas.fill(:rect(part.body), :body) }
  }

  for at, piece in state.board().pieces {
    ink = copper_ink(piece.kind, piece.layers.has(state.layer), state.lit.has(at))
    canvas.fill(piece.shape, ink)
  }

  if state.hunt is some(search) {
    for leg in search.suspect_legs() {
      copper = leg.copper(state.circuit.value)
      canvas.fill(
        copper.shape,
        if copper.layers.has(state.layer) { :suspect } else { :far_suspect },
      )
    }

    for via in search.suspect_vias(state.circuit.value) {
      canvas.fill(state.piece(via).shape, :suspect_via)
    }
  }

  canvas
}

table copper_ink(kind: Kind, is_in_front: Bool, is_lit: Bool) -> Ink {
  :track         | true  | true  => :lit
  :track         | false | true  => :far_lit
  _              | true  | true  => :lit_pad
  _              | false | true  => :far_lit_pad
  _              | false | false => :far_copper
  :track         | true  | false => :track
  :via(_)        | true  | false => :via
  :pad(_, true)  | true  | false => :covered_pad
  :pad(_, false) | true  | false => :pad
}

fn put_names(edit frame: Frame, state: App, canvas: Picture, has_color: Bool) {
  for part in state.board().parts {
    if part.side == state.camera.side {
      canvas.put_name(edit frame, part.name, part.body, has_color)
    }
  }

  for piece in state.board().pieces {
    if piece.layers.has(state.layer) and piece.pad_name() is some(name) {
      canvas.put_name(edit frame, name, piece.shape.bounds(), has_color)
    }
  }
}

fn put_flags(edit frame: Frame, state: App) {
  for mark, pad in state.marks {
    put_flag(edit frame, state, state.piece(pad).shape.center(), mark.letter, mark_style)
  }

  if state.probe() is some(next) {
    text = if next.side == state.camera.side { "probe" } else { "probe (flip)" }
    put_flag(edit frame, state, next.spot, text, probe_style)
  }
}

// A flag stands beside its spot, so as not to hide it. If that is off the screen, the flag is at
// the edge, with an arrow.
fn put_flag(edit frame: Frame, state: App, spot: Point, text: Str, style: Style) {
  target = state.camera.cell_of(spot)
  cell = state.camera.screen.nearest(target)
  (row, pointer) = match ((target.column - cell.column).sign(), (target.row - cell.row).sign()) {
    (-1, _) => (cell.row, "←")
    (1, _) => (cell.row, "→")
    (_, -1) => (cell.row, "↑")
    (_, 1) => (cell.row, "↓")
    else => if cell.row == 0 { (1, "▲") } else { (cell.row - 1, "▼") }
  }

  width = tui.display_width(text)
  if cell.column + width < frame.columns {
    frame.put(cell.column, row, "{pointer}{text}", style)
  } else {
    frame.put(cell.column - width, row, "{text}{pointer}", style)
  }
}
