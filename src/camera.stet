// How the board is laid on the screen. The cursor is kept as an exact point on the board, and not
// as a cell, so zooming and flipping have no reason to move it.
import ./board { Side }
import ./geometry { Point, Rect }

// Each cell shows two square pixels, one above the other.
pub const pixels_per_row = 2

// From 2 nm a pixel to a pixel that holds the largest board. Four levels double the scale.
const farthest_level = 151
const levels_per_zoom = 2

type Level = Int where 0 <= it <= farthest_level
pub type Extent = Size where it >= 1
pub data Screen { columns: Extent, rows: Extent }
pub data Cell { column: Int, row: Int }

pub fn Screen.has(self, cell: Cell) -> Bool {
  0 <= cell.column < @columns and 0 <= cell.row < @rows
}

pub fn Screen.nearest(self, cell: Cell) -> Cell {
  Cell { column: cell.column.clamp(0, @columns - 1), row: cell.row.clamp(0, @rows - 1) }
}

pub type Camera {
  pub readonly cursor: Point,
  pub readonly side: Side,  // the one that faces the user
  pub readonly screen: Screen,
  center: Point,  // shown by the upper pixel of the middle cell
  level: Level,
}

// A view of all of `area` from the top, with the cursor in the middle.
pub fn Camera.new(area: Rect, screen: Screen) -> Camera {
  var fitted = Camera { cursor: area.center(), side: :top, screen, center: area.center(), level: 0 }
  fitted.fit(area)
  fitted
}

// The width of a pixel, in board units.
pub fn Camera.scale(self) -> Int { (4 + @level % 4) << (@level / 4) }

// A length on the board, to the nearest pixel.
pub fn Camera.pixels_in(self, length: Int) -> Int {
  (2 * length + @scale()).floor_div(2 * @scale())
}

// The board turns over from left to right, so x runs the other way on the bottom.
pub fn Camera.x_direction(self) -> Int {
  if @side is :top { 1 } else { -1 }
}

// With an even number of columns, the middle one from below is the mirror image of that from above.
fn Camera.middle(self) -> Cell {
  half = @screen.columns / 2
  Cell {
    column: if @side is :top { half } else { @screen.columns - 1 - half },
    row: @screen.rows / 2,
  }
}

// Where a point is drawn. The centers of pixels are at whole numbers.
pub fn Camera.pixel_of(self, point: Point) -> (F64, F64) {
  across = F64((point.x - @center.x) * @x_direction()) / F64(@scale())
  down = F64(point.y - @center.y) / F64(@scale())
  (F64(@middle().column) + across, F64(@middle().row * pixels_per_row) + down)
}

pub fn Camera.cell_of(self, point: Point) -> Cell {
  Cell {
    column: @middle().column + @pixels_in(point.x - @center.x) * @x_direction(),
    row: @middle().row + @pixels_in(point.y - @center.y).floor_div(pixels_per_row),
  }
}

pub fn Camera.cursor_cell(self) -> Cell { @cell_of(@cursor) }

// The point that's drawn this many cells to the right of `point`, and below it.
fn Camera.shifted(self, point: Point, columns: Int, rows: Int) -> Point {
  point.moved(columns * @x_direction() * @scale(), rows * pixels_per_row * @scale())
}

// The part of the board that the cursor's cell shows.
pub fn Camera.under_cursor(self) -> Rect {
  (cell, middle) = (@cursor_cell(), @middle())
  upper = @shifted(@center, cell.column - middle.column, cell.row - middle.row)
  Rect.between(upper, upper.moved(0, @scale())).grown(@scale() / 2)
}

pub fn Camera.flip(edit self) {
  claim @side != old @side and @cursor == old @cursor

  // Every spot on the board moves to its mirror image on the screen, so none goes out of view.
  claim every spot: Point {
    @cell_of(spot).row == (old self).cell_of(spot).row
      and @cell_of(spot).column + (old self).cell_of(spot).column == @screen.columns - 1
  }

  @side = @side.opposite()
}

// Zooms in, or out if `steps` is negative, around the cursor's pixel.
pub fn Camera.zoom(edit self, steps: Int) {
  claim @cursor == old @cursor and @side == old @side

  (across, down) = (@pixels_in(@cursor.x - @center.x), @pixels_in(@cursor.y - @center.y))
  @level = (@level - steps * levels_per_zoom).clamp(0, farthest_level)
  @center = @cursor.moved(-across * @scale(), -down * @scale())
}

fn Camera.scroll_to_cursor(edit self) {
  cell = @cursor_cell()
  edge = @screen.nearest(cell)
  @center = @shifted(@center, cell.column - edge.column, cell.row - edge.row)
}

pub fn Camera.move_cursor(edit self, columns: Int, rows: Int) {
  @cursor = @shifted(@cursor, columns, rows)
  @scroll_to_cursor()
}

// Slides the board under the cursor, by quarters of the screen.
pub fn Camera.pan(edit self, across: Int, down: Int) {
  (columns, rows) = (across * @screen.columns.ceil_div(4), down * @screen.rows.ceil_div(4))
  @center = @shifted(@center, columns, rows)
  @move_cursor(columns, rows)
}

// Puts the cursor exactly on `point`, and brings that to the middle if it's off the screen.
pub fn Camera.jump_to(edit self, point: Point) {
  @cursor = point
  if not @screen.has(@cursor_cell()) { @center = point }
}

// Shows all of `area`. The cursor stays on its spot, if that's in view.
pub fn Camera.fit(edit self, area: Rect) {
  @level = 0
  while @level < farthest_level and not @has_room_for(area) { @level += 1 }

  @center = area.center()
  if not @screen.has(@cursor_cell()) { @cursor = @center }
}

fn Camera.has_room_for(self, area: Rect) -> Bool {
  @pixels_in(area.width()) <= @screen.columns
    and @pixels_in(area.height()) <= @screen.rows * pixels_per_row
}

// If the view was fitted to `area`, it's fitted again. Otherwise the scale stays as it is.
pub fn Camera.resize(edit self, screen: Screen, area: Rect) {
  var fitted = copy self
  fitted.fit(area)
  was_fitted = fitted == self
  @screen = screen
  if was_fitted { @fit(area) } else { @scroll_to_cursor() }
}
