// Draws the board as the camera sees it.
import extra/tui { Frame, Style }
import ./app { App }
import ./board { Piece }
import ./picture { Ink, Picture }

const cursor_style = Style { color: :numbered(231), background: :numbered(16), reverse: true }

pub fn draw(edit frame: Frame, state: App, has_color: Bool) {
  painted(state).put_on(edit frame, has_color)
  cursor = state.camera.cursor_cell()
  frame.put(cursor.column, cursor.row, "+", cursor_style)
}

fn painted(state: App) -> Picture {
  var canvas = Picture.new(state.camera)
  canvas.fill(:rect(state.outline), :substrate)
  for part in state.board().parts {
    if part.side == state.camera.side { canvas.fill(:rect(part.body), :body) }
  }

  for at, piece in state.board().pieces {
    ink = if state.lit.has(at) {
      lit_ink(piece, state.layer)
    } else {
      copper_ink(piece, state.layer)
    }

    canvas.fill(piece.shape, ink)
  }

  canvas
}

fn copper_ink(piece: Piece, front_layer: Int) -> Ink {
  if not piece.layers.has(front_layer) { return :far_copper }
  match piece.kind {
    :pad(_, is_covered) => if is_covered { :covered_pad } else { :pad }
    :track => :track
    :via => :via
  }
}

fn lit_ink(piece: Piece, front_layer: Int) -> Ink {
  if not piece.layers.has(front_layer) { return :far_lit }
  if piece.kind is :track { :lit } else { :lit_pad }
}
