import ./camera { Screen }
import ./geometry { Point }

// Nine columns and four rows, at 8 units a pixel, with the origin at pixel (4, 4).
fn small_view() -> Camera {
  area = Rect.between(Point { x: -36, y: 0 }, Point { x: 36, y: 0 })
  Camera.new(area, Screen { columns: 9, rows: 4 })
}

fn drawn(view: Camera, shape: Shape) -> Picture {
  var picture = Picture.new(view)
  picture.fill(shape, :pad)
  picture
}

type Near = Int where -60 <= it <= 60

test "a stroke has the pixels whose centers it covers, on either side" (
  ends: [Near; 4],
  extra: u8,
  is_flipped: Bool,
) {
  var view = small_view()
  if is_flipped { view.flip() }
  line = Segment { start: Point { x: ends[0], y: ends[1] }, end: Point { x: ends[2], y: ends[3] } }
  radius = 6 + Int(extra) % 20
  picture = drawn(view, :stroke(line, radius))
  for y in 0..8 {
    for x in 0..9 {
      center =
        geometry.disc(Point { x: 8 * if is_flipped { 4 - x } else { x - 4 }, y: 8 * (y - 4) }, 0)

      // Floats may put a center that's on the very edge on either side of it.
      if center.touches(:stroke(line, radius - 1)) {
        expect picture.inks_at(x, y).visible() == :pad
      }

      if not center.touches(:stroke(line, radius)) {
        expect picture.inks_at(x, y).visible() == :bench
      }
    }
  }
}

test "the smallest pad still shows, in the cell that the camera says it's in" {
  spot = Point { x: each(-8..8), y: each(-8..8) }
  shape: Shape = each(geometry.disc(spot, 1), :rect(Rect.between(spot, spot)))
  var frame = Frame.new((9, 4))
  drawn(small_view(), shape).put_on(edit frame, false)
  cell = small_view().cell_of(spot)
  expect frame.text().lines()[cell.row].char_list()[cell.column] == '▒'
}

test "in color, a cell shows its two pixels separately" {
  var frame = Frame.new((9, 4))
  bar = Rect.between(Point { x: -9, y: -1 }, Point { x: 9, y: 1 })
  drawn(small_view(), :rect(bar)).put_on(edit frame, true)
  style = Style { color: :numbered(Ink.pad.color), background: :numbered(Ink.bench.color) }
  expect frame.runs()[2][1].text == "▀▀▀" and frame.runs()[2][1].style == style
}

test "a far pad still shows over its yellow, and not over a lit track" {
  (under, shown): (Ink, Ink) = each((:far_suspect, :far_lit_pad), (:lit, :lit))
  expect Inks.only(:far_lit_pad).union(Inks.only(under)).visible() == shown
}
