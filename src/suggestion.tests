// Small examples of which place is nearest to halfway.
import ./fixtures { load, pad }

test "halfway is by length of copper, and not by the number of pads" {
  pads = [2, 4, 6, 8, 24].map(x => "pad X{x} top round {x} 0 1").join("\n")
  expect suggested(straight + pads) == "X24"
}

test "of two pads equally near halfway, the one nearer to the start is suggested" {
  loaded = load(straight + "pad L top round 15 0 1\npad R top round 25 0 1")
  (from, to, expected) = each(("A", "B", "L"), ("B", "A", "R"))
  expect Hunt.between(loaded, pad(loaded, from), pad(loaded, to)) is some(begun)
    and begun.suggested_place() == pad(loaded, expected)
}

test "a tie goes to the earlier pad at any slant, however the distances are rounded" (
  run: u8,
  rise: u8,
) {
  (x, y) = (1 + Int(run), Int(rise))
  expect suggested("""
    pad A top round 0 0 0.1
    pad M top round {2 * x} {2 * y} 0.1
    pad N top round {3 * x} {3 * y} 0.1
    pad B top round {5 * x} {5 * y} 0.1
    track top 0.2 0 0 {5 * x} {5 * y}
    """)
    == "M"
}

test "the earliest is suggested of those within 0.001 mm of being the nearest" {
  (xs, expected): (List<Str>, Str) = each(
    (["14.999", "25"], "X14.999"),
    (["14.998999", "25"], "X25"),
    (["14.9985", "14.9992", "15"], "X14.9992"),
  )
  expect suggested(straight + xs.map(x => "pad X{x} top round {x} 0 1").join("\n")) == expected
}

fn x_mm(loaded: Circuit, piece: Int) -> Int {
  loaded.board.pieces[piece].shape.center().x / geometry.units_per_mm
}

test "five readings close in on a break anywhere among 19 pads" {
  break_mm = 2 * each(0..20) + 1
  loaded = dotted_track()
  var search = hunt_on(loaded), readings = 0
  while search.suggested_place() is some(probed) {
    search.record(loaded, x_mm(loaded, probed) < break_mm)
    readings += 1
  }

  (good, bad) = search.suspect_stretch()
  expect (x_mm(loaded, good.place), x_mm(loaded, bad.place)) == (break_mm - 1, break_mm + 1)
  expect readings <= 5
}
