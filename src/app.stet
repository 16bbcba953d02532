// The viewer's state, and what the user can do to it. This module draws nothing.
import ./board { Board, Kind, Piece }
import ./camera { Camera, Screen }
import ./circuit { Circuit }
import ./geometry { Rect }

// `outline` is the edge of the board, and `layer` is the one that's drawn in front.
pub type App {
  pub readonly circuit: Frozen<Circuit>,
  pub readonly outline: Rect,
  pub camera: Camera,
  pub readonly layer: Size = 0,
  pub readonly lit: Set<Int> = Set(),
}

// Returns none for a board with nothing on it.
pub fn App.of(take loaded: Circuit) -> App? {
  bounds = try loaded.board.bounds()
  outline = bounds.grown(max(bounds.width(), bounds.height()) / 40)

  // The view gives the real size before it draws anything.
  view = Camera.new(outline, Screen { columns: 80, rows: 20 })
  App { circuit: Frozen.of(loaded), outline, camera: view }
}

pub fn App.board(self) -> read Board { @circuit.board }

pub fn App.piece(self, at: Int) -> read Piece { @circuit.board.pieces[at] }

pub fn App.flip(edit self) {
  claim @camera.side != old @camera.side
  claim @camera.cursor == old @camera.cursor and @camera.cell == old @camera.cell
  claim @lit == old @lit

  @camera.flip()
  @layer = @board().outer_layer(@camera.side)
}

// Brings the next layer down to the front, counting from the side that's in view.
pub fn App.next_layer(edit self) {
  step = if @camera.side is :top { 1 } else { -1 }
  @layer = (@layer + step).floor_mod(@board().layer_names().size)
}

table picking_order(kind: Kind) -> Int {
  :pad(_, _) => 0
  :via       => 1
  :track     => 2
}

// The copper that the cursor's cell shows. If there's a choice, the front layer comes first, then
// pads before vias before tracks, and then whatever is at the cursor's exact spot.
pub fn App.piece_at_cursor(self) -> Int? {
  cell = @camera.under_cursor()
  var shown = List<Int>()
  for at, piece in @board().pieces {
    if piece.shape.touches(:rect(cell)) { shown.push(at) }
  }

  shown.min_by(at => {
    piece = @piece(at)
    is_behind = not piece.layers.has(@layer)
    is_beside = not piece.shape.touches(geometry.disc(@camera.cursor, 0))
    (
      is_behind,
      picking_order(piece.kind),
      is_beside,
      piece.shape.center().distance_to(@camera.cursor),
    )
  })
}

// Lights the connection at the cursor. Over bare board, it puts the light out.
pub fn App.light(edit self) {
  @lit = if @piece_at_cursor() is some(at) { @circuit.connection(at) } else { Set() }
}
