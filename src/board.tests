import ./board_file

fn piece_at(x: Int, first: Size, last: Size, kind: Kind = :pad("P", false)) -> Piece {
  Piece { kind, shape: geometry.disc(Point { x, y: 0 }, 5), layers: Layers { first, last } }
}

// Four layers, with a part on top that reaches to x = 10.
fn exposed_sides(piece: Piece) -> List<Side> {
  body = Rect.between(Point { x: -10, y: -10 }, Point { x: 10, y: 10 })
  board = Board { inner_layers: ["a", "b"], parts: [Part { name: "U1", side: :top, body }] }
  Side.all.filter(side => board.is_exposed_on(piece, side))
}

test "copper joins only where it touches on a layer that both pieces are on" {
  expect piece_at(0, 0, 0).joins(piece_at(10, 0, 0))
  expect not piece_at(0, 0, 0).joins(piece_at(11, 0, 0))
  expect not piece_at(0, 0, 0).joins(piece_at(0, 1, 1))
}

test "a blind via joins only the layers that it passes through" {
  layer = each(0..4)
  expect piece_at(0, 0, 2, :via(false)).joins(piece_at(0, layer, layer)) == (layer <= 2)
}

test "a pad is exposed on the faces that it reaches" {
  expect exposed_sides(piece_at(11, 0, 0)) == [:top]
  expect exposed_sides(piece_at(11, 3, 3)) == [:bottom]
  expect exposed_sides(piece_at(11, 0, 3)) == [:top, :bottom]
  expect exposed_sides(piece_at(11, 1, 2)) == []
}

test "a part hides pads on its own side, up to its edge" {
  expect exposed_sides(piece_at(10, 0, 0)) == []
  expect exposed_sides(piece_at(0, 0, 3)) == [:bottom]
}

test "a part hides a pad on each of its four edges, and not beyond them" {
  (x, y) = each((1, 0), (-1, 0), (0, 1), (0, -1))
  distance = each(10, 11)
  shape = geometry.disc(Point { x: x * distance, y: y * distance }, 5)
  expect exposed_sides(Piece { ..piece_at(0, 0, 0), shape }).is_empty() == (distance == 10)
}

test "covered pads, tracks and vias that aren't bare are never exposed" {
  kind: Kind = each(:pad("P", true), :track, :via(false))
  expect exposed_sides(piece_at(50, 0, 3, kind)) == []
}

fn micrometers(spot: Point) -> (Int, Int) {
  (spot.x * 1000 / units_per_mm, spot.y * 1000 / units_per_mm)
}

test "a pad's spots are its center and its tips, in each direction that's over 0.2 mm" {
  (shape, spots): (Str, List<(Int, Int)>) = each(
    ("round 0 0 1", [(0, 0), (-400, 0), (400, 0), (0, -400), (0, 400)]),
    ("oval 1 2 3 1", [(1000, 2000), (-400, 2000), (2400, 2000), (1000, 1600), (1000, 2400)]),
    ("rect 0 0 0.202 0.2", [(0, 0), (-1, 0), (1, 0)]),
    ("rect 0 0 0.2 0.202", [(0, 0), (0, -1), (0, 1)]),
    ("round 0 0 0.2", [(0, 0)]),
    ("round 0 0 1 covered", []),
  )
  expect board_file.parse("pad P top {shape}").pieces[0].spots().map(micrometers) == spots
}

test "each spot is on its pad's copper" (width: u16, height: u16) {
  size = "{Int(width) + 1}e-4 {Int(height) + 1}e-4"
  shape = each("round 3 -7 {Int(width) + 1}e-4", "rect 3 -7 {size}", "oval 3 -7 {size}")
  piece = board_file.parse("pad P top {shape}").pieces[0]
  expect piece.spots().all(spot => piece.shape.touches(geometry.disc(spot, 0)))
}

test "a spot has to be clear of every part on its face, and of their edges" {
  covers = ["0 0", "-0.5 0", "0.5 0", "0 -0.5", "0 0.5"]
  count = each(0..=5)
  parts = covers[..count].map(center => "part U top {center} 0.2 0.2").join("\n")
  listed = board_file.parse("pad P through round 0 0 1\n{parts}")
  piece = listed.pieces[0]
  expect listed.spot_on(piece, :top) == piece.spots().get(count)
  expect listed.spot_on(piece, :bottom) == piece.shape.center()
}

test "a bare via is exposed on the faces that it reaches, unless a part hides its center" {
  expect exposed_sides(piece_at(11, 0, 3, :via(true))) == [:top, :bottom]
  expect exposed_sides(piece_at(11, 0, 2, :via(true))) == [:top]
  expect exposed_sides(piece_at(11, 1, 2, :via(true))) == []

  listed = board_file.parse("via 0 0 5 bare\npart U1 top 0.5 0 1 1")
  expect Side.all.filter(side => listed.is_exposed_on(listed.pieces[0], side)) == [:bottom]
}
