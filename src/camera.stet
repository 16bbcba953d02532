// How the board is laid on the screen. The cursor is kept as an exact point on the board, and the
// picture is placed around it, so zooming and flipping have no reason to move it.
import ./board { Side }
import ./geometry { Point, Rect }

// Each cell shows two square pixels, one above the other. The cursor is in its cell's upper one.
pub const pixels_per_row = 2

// From 2 nm a pixel to a pixel that holds the largest board. Four levels double the scale.
const farthest_level = 151
const levels_per_zoom = 2

type Level = Int where 0 <= it <= farthest_level
pub type Extent = Size where it >= 1
pub data Screen { columns: Extent, rows: Extent }
pub data Cell { column: Int, row: Int }

pub fn Screen.has(self, cell: Cell) -> Bool {
  0 <= cell.column < @columns and 0 <= cell.row < @rows
}

pub fn Screen.nearest(self, cell: Cell) -> Cell {
  Cell { column: cell.column.clamp(0, @columns - 1), row: cell.row.clamp(0, @rows - 1) }
}

fn Screen.middle(self) -> Cell { Cell { column: @columns / 2, row: @rows / 2 } }

// `side` faces the user, and `cell` is where the cursor is on the screen.
pub type Camera {
  pub readonly cursor: Point,
  pub readonly cell: Cell,
  pub readonly side: Side,
  pub readonly screen: Screen,
  level: Level,
}
  claim @screen.has(@cell)

// The width of a pixel, in board units.
pub fn Camera.scale(self) -> Int { (4 + @level % 4) << (@level / 4) }

// The board turns over from left to right, so x runs the other way on the bottom.
pub fn Camera.x_direction(self) -> Int {
  if @side is :top { 1 } else { -1 }
}

// A view of all of `area` from the top, with the cursor in the middle.
pub fn Camera.new(area: Rect, screen: Screen) -> Camera {
  var fitted = Camera { cursor: area.center(), cell: screen.middle(), side: :top, screen, level: 0 }
  fitted.fit(area)
  fitted
}

pub fn Camera.point_at(self, cell: Cell) -> Point {
  across = (cell.column - @cell.column) * @x_direction()
  down = (cell.row - @cell.row) * pixels_per_row
  @cursor.moved(across * @scale(), down * @scale())
}

// The part of the board that the cursor's cell shows.
pub fn Camera.under_cursor(self) -> Rect {
  Rect.between(@cursor, @cursor.moved(0, @scale())).grown(@scale() / 2)
}

// Where a point is drawn. The centers of pixels are at whole numbers.
pub fn Camera.pixel_of(self, point: Point) -> (F64, F64) {
  across = F64((point.x - @cursor.x) * @x_direction()) / F64(@scale())
  down = F64(point.y - @cursor.y) / F64(@scale())
  (F64(@cell.column) + across, F64(@cell.row * pixels_per_row) + down)
}

pub fn Camera.cell_of(self, point: Point) -> Cell {
  across = @pixels_in((point.x - @cursor.x) * @x_direction())
  down = @pixels_in(point.y - @cursor.y)
  Cell { column: @cell.column + across, row: @cell.row + down.floor_div(pixels_per_row) }
}

// A length on the board, to the nearest pixel.
pub fn Camera.pixels_in(self, length: Int) -> Int {
  (2 * length + @scale()).floor_div(2 * @scale())
}

pub fn Camera.flip(edit self) {
  claim @side != old @side
  claim self == Camera { ..old self, side: @side }

  // The spot that's under the cursor on the screen is the same one too.
  claim @point_at(@cell) == old @cursor

  @side = @side.opposite()
}

// Zooms in, or out if `steps` is negative.
pub fn Camera.zoom(edit self, steps: Int) {
  claim @cursor == old @cursor and @cell == old @cell and @side == old @side

  @level = (@level - steps * levels_per_zoom).clamp(0, farthest_level)
}

// Moves the cursor over the board. The picture scrolls when it reaches the edge of the screen.
pub fn Camera.move_cursor(edit self, columns: Int, rows: Int) {
  target = Cell { column: @cell.column + columns, row: @cell.row + rows }
  @cursor = @point_at(target)
  @cell = @screen.nearest(target)
}

// Slides the board under the cursor, by quarters of the screen.
pub fn Camera.pan(edit self, across: Int, down: Int) {
  column = @cell.column + across * @screen.columns.ceil_div(4)
  @cursor = @point_at(Cell { column, row: @cell.row + down * @screen.rows.ceil_div(4) })
}

// Puts the cursor exactly on `point`, and brings that to the middle if it's off the screen.
pub fn Camera.jump_to(edit self, point: Point) {
  cell = @cell_of(point)
  @cell = if @screen.has(cell) { cell } else { @screen.middle() }
  @cursor = point
}

// Shows all of `area`. The cursor stays on its spot, if that's in the area.
pub fn Camera.fit(edit self, area: Rect) {
  @level = 0
  while @level < farthest_level and not @has_room_for(area) { @level += 1 }

  spot = @cursor
  (@cursor, @cell) = (area.center(), @screen.middle())
  if area.contains(spot) { @jump_to(spot) }
}

fn Camera.has_room_for(self, area: Rect) -> Bool {
  @pixels_in(area.width()) <= @screen.columns
    and @pixels_in(area.height()) <= @screen.rows * pixels_per_row
}

// If the view was fitted to `area`, it's fitted again. Otherwise the scale stays as it is.
pub fn Camera.resize(edit self, screen: Screen, area: Rect) {
  var fitted = copy self
  fitted.fit(area)
  was_fitted = fitted == self
  self = Camera { ..self, screen, cell: screen.nearest(@cell) }
  if was_fitted { @fit(area) }
}
