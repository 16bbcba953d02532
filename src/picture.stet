// Draws shapes as pixels, and pixels as cells. A picture is only for looking at: copper that's
// thinner than a pixel is drawn a pixel wide, so pieces may merge here that don't touch.
import extra/tui { Frame, Style }
import ./camera { Camera, Cell, pixels_per_row }
import ./geometry { Rect, Segment, Shape }

// An ink covers those above it in this table, whichever is drawn first, with one exception in
// `Inks.visible`. `color` is one of the terminal's 256, and `shade` is for a terminal without them.
pub table Ink | color: u8 | shade: Str {
  bench       | 232       | " "
  substrate   | 22        | " "
  body        | 235       | " "
  far_copper  | 28        | "·"
  track       | 130       | "░"
  covered_pad | 95        | "░"
  via         | 245       | "o"
  pad         | 180       | "▒"
  far_lit     | 31        | "~"
  far_suspect | 142       | "="
  far_lit_pad | 110       | "*"
  lit         | 51        | "▓"
  suspect     | 226       | "#"
  lit_pad     | 231       | "█"
  suspect_via | 196       | "@"
}

// All that has been painted on a pixel or a cell, with a bit for each ink.
data Inks { bits: u16 }

fn Inks.only(ink: Ink) -> Inks { Inks { bits: 1 << Int(ink) } }

fn Inks.has(self, ink: Ink) -> Bool { (@bits & Inks.only(ink).bits) != 0 }

fn Inks.union(self, other: Inks) -> Inks { Inks { bits: @bits | other.bits } }

fn Inks.without(self, ink: Ink) -> Inks { Inks { bits: @bits & ~Inks.only(ink).bits } }

// A lit track gives way to the yellow behind it. No order of the inks could say so, since that
// track covers a far pad, and a far pad covers that yellow.
fn Inks.visible(self) -> Ink {
  // No lit track hides any of the yellow.
  claim if @has(:suspect) or @has(:far_suspect) { result is not :lit | :far_lit }

  // Nothing hides a suspect via, or looks like one.
  claim (result is :suspect_via) == @has(:suspect_via)

  showing = if @has(:far_suspect) { @without(:lit) } else { self }
  Ink.all[showing.bits.bit_width() - 1]
}

pub type Picture { view: Camera, pixels: List<Inks> }

pub fn Picture.new(view: Camera) -> Picture {
  count = view.screen.columns * view.screen.rows * pixels_per_row
  Picture { view, pixels: List.filled(count, Inks.only(:bench)) }
}

fn Picture.width(self) -> Int { @view.screen.columns }

fn Picture.height(self) -> Int { @view.screen.rows * pixels_per_row }

fn Picture.inks_at(self, x: Int, y: Int) -> Inks { @pixels[y * @width() + x] }

fn Picture.paint(edit self, x: Int, y: Int, ink: Ink) {
  @pixels[y * @width() + x] = @inks_at(x, y).union(Inks.only(ink))
}

// The pixels of `0..count` whose centers are between two coordinates, give or take `margin`, as a
// first and an end. If there's no center in between, it's the nearest pixel.
fn span(a: F64, b: F64, margin: F64, count: Int) -> (Int, Int) {
  middle = (a + b) / 2.0
  reach = max((a - b).abs() / 2.0 + margin, 0.5)
  first = (middle - reach).floor() + 1.0
  end = (middle + reach).floor() + 1.0
  (first.to_int_clamped(0, count), end.to_int_clamped(0, count))
}

pub fn Picture.fill(edit self, shape: Shape, ink: Ink) {
  match shape {
    :rect(rect) => @fill_rect(rect, ink)
    :stroke(line, radius) => @fill_stroke(line, radius, ink)
  }
}

fn Picture.fill_rect(edit self, rect: Rect, ink: Ink) {
  (low, high) = (@view.pixel_of(rect.low), @view.pixel_of(rect.high))
  (left, right) = span(low.0, high.0, 0.0, @width())
  (top, bottom) = span(low.1, high.1, 0.0, @height())
  for y in top..bottom {
    for x in left..right { @paint(x, y, ink) }
  }
}

fn Picture.fill_stroke(edit self, line: Segment, radius: Int, ink: Ink) {
  ((x0, y0), (x1, y1)) = (@view.pixel_of(line.start), @view.pixel_of(line.end))
  (across, down) = (x1 - x0, y1 - y0)
  reach = max(F64(radius) / F64(@view.scale()), 0.5)
  (top, bottom) = span(y0, y1, reach, @height())
  for y in top..bottom {
    // Only the part of the line that's within reach of this row needs to be searched.
    below = F64(y) - y0
    enters = if down == 0.0 { 0.0 } else { ((below - reach) / down).clamp(0.0, 1.0) }
    leaves = if down == 0.0 { 1.0 } else { ((below + reach) / down).clamp(0.0, 1.0) }
    (left, right) = span(x0 + across * enters, x0 + across * leaves, reach, @width())
    for x in left..right {
      if squared_gap(F64(x) - x0, below, across, down) <= reach * reach { @paint(x, y, ink) }
    }
  }

  // A small disc can fall between the centers of four pixels.
  @fill_rect(Rect { low: line.start, high: line.start }, ink)
}

// From (x, y) to the line between (0, 0) and (across, down).
fn squared_gap(x: F64, y: F64, across: F64, down: F64) -> F64 {
  along = x * across + y * down
  share = if along <= 0.0 { 0.0 } else { min(along / (across * across + down * down), 1.0) }
  (x - across * share).powi(2) + (y - down * share).powi(2)
}

fn Picture.inks_in(self, cell: Cell) -> (Inks, Inks) {
  y = cell.row * pixels_per_row
  (@inks_at(cell.column, y), @inks_at(cell.column, y + 1))
}

// Puts down each cell that has this ink on it. Every cell has the bench.
pub fn Picture.put_on(self, edit frame: Frame, has_color: Bool, having: Ink = :bench) {
  for row in 0..@view.screen.rows {
    for column in 0..@view.screen.columns {
      (upper, lower) = @inks_in(Cell { column, row })
      both = upper.union(lower)
      if not both.has(having) { continue }
      if has_color {
        (above, below) = (upper.visible(), lower.visible())
        style = Style { color: :numbered(above.color), background: :numbered(below.color) }
        frame.put(column, row, if above == below { " " } else { "▀" }, style)
      } else {
        frame.put(column, row, both.visible().shade, Style {})
      }
    }
  }
}

// Writes a name in the middle of its area, if the zoom leaves room for it there.
pub fn Picture.put_name(self, edit frame: Frame, name: Str, area: Rect, has_color: Bool) {
  if tui.display_width(name) >= @view.pixels_in(area.width()) { return }
  cell = @view.cell_of(area.center())
  if not @view.screen.has(cell) { return }

  // A name can be wider than a via under it, so it mustn't take the via's red.
  (upper, lower) = @inks_in(cell)
  ground = upper.union(lower).without(:suspect_via).visible()
  color: tui.Color = if ground is :body { :numbered(250) } else { :numbered(16) }
  style = if has_color { Style { color, background: :numbered(ground.color) } } else { Style {} }
  frame.put(cell.column - tui.display_width(name) / 2, cell.row, name, style)
}
