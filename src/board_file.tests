fn mm(x: Int, y: Int) -> Point { Point { x: x * units_per_mm, y: y * units_per_mm } }

fn stroke(start: Point, end: Point) -> Shape { :stroke(Segment { start, end }, units_per_mm) }

test "every kind of line is read" {
  read = parse("""
    inner ground power  # from the top down

    part U1 bottom 5 5 4 2
    pad RESET# through round 1 -2 2
    pad U1.1 bottom rect 5 5 2 4 covered
    pad U1.2 top oval 0 0 2 6
    track power 2  0 0  3 0  3 4
    via 7 8 2
    via 7 8 2 power top
    """)
  through = Layers { first: 0, last: 3 }
  expect read.layer_names() == ["top", "ground", "power", "bottom"]
  expect read.parts == [Part { name: "U1", side: :bottom, body: Rect.between(mm(3, 4), mm(7, 6)) }]
  expect read.pieces == [
    Piece { kind: :pad("RESET#", false), shape: stroke(mm(1, -2), mm(1, -2)), layers: through },
    Piece {
      kind: :pad("U1.1", true),
      shape: :rect(Rect.between(mm(4, 3), mm(6, 7))),
      layers: Layers.only(3),
    },
    Piece { kind: :pad("U1.2", false), shape: stroke(mm(0, -2), mm(0, 2)), layers: Layers.only(0) },
    Piece { kind: :track, shape: stroke(mm(0, 0), mm(3, 0)), layers: Layers.only(2) },
    Piece { kind: :track, shape: stroke(mm(3, 0), mm(3, 4)), layers: Layers.only(2) },
    Piece { kind: :via(false), shape: stroke(mm(7, 8), mm(7, 8)), layers: through },
    Piece {
      kind: :via(false),
      shape: stroke(mm(7, 8), mm(7, 8)),
      layers: Layers { first: 0, last: 2 },
    },
  ]
}

test "a via's line may end with bare, even if a layer has that name" {
  (words, is_bare, first, last) = each(
    ("bare", true, 0, 2),
    ("bare # not tented", true, 0, 2),
    ("top bottom bare", true, 0, 2),
    ("top bare", false, 0, 1),
    ("bare bottom", false, 1, 2),
    ("top bare bare", true, 0, 1),
  )
  via = parse("inner bare\nvia 0 0 1 {words}").pieces[0]
  expect via.kind == :via(is_bare) and via.layers == Layers { first, last }
}

test "a file from Windows is read" {
  expect parse("\u{feff}via 0 0 1\r\nvia\t1\t1\t1\r\n").pieces.size == 2
}

test "half a nanometer isn't rounded away" {
  (width, touches) = each(("0.1", true), ("0.099999", false))
  pieces = parse("pad A top rect 0.1 0 0.3 1\npad B top rect 0.3 0 {width} 1").pieces
  expect pieces[0].joins(pieces[1]) == touches
}

test "the largest shape isn't cut short" {
  shape = parse("pad A top rect 100000 -100000 100000 100000").pieces[0].shape
  expect shape.bounds() == Rect.between(mm(50_000, -150_000), mm(150_000, -50_000))
}

test "a mistake is reported with its line" {
  range = "has to be in millimeters from -100000 to 100000, with at most 6 decimals"
  (line, reason): (Str, Text) = each(
    ("wire 1", "a line begins with pad, track, via, part or inner, not wire"),
    ("pad A top round 9 9 1", "there's already a pad A"),
    ("pad B middle round 0 0 1", "there's no layer middle, only top, bottom"),
    ("pad B top star 0 0 1", "a pad is round, rect or oval, not star"),
    ("pad B top rect 0 0 1", "the height is missing"),
    ("pad B top round 0 0 1 coverd", "didn't expect coverd"),
    ("part U1 through 0 0 1 1", "a part is on the top or bottom, not through"),
    ("track top 0 0 0 1 1", "the width has to be more than 0"),
    ("track top 1 0 0", "x is missing"),
    ("track top 1 0 0 1 1 2", "y is missing"),
    ("via 0 0 1 top", "the last layer is missing"),
    ("via 0 0 1 top bare", "there's no layer bare, only top, bottom"),
    ("via 0 0 1 top top", "a via has to join different layers"),
    ("via 0.0000001 0 1", "x {range}, not 0.0000001"),
    ("via 0 -100000.000001 1", "y {range}, not -100000.000001"),
    ("via 0 0 wide", "the diameter {range}, not wide"),
    ("inner ground", "inner layers have to be listed before any copper"),
  )
  _ = parse("pad A top round 0 0 1\n\n{line}") catch problem {
    expect problem == InvalidLine { line_number: 3, reason }
    return
  }

  expect false
}

test "an inner layer needs a name of its own" {
  expect parse(each("inner", "inner a a", "inner bottom", "inner through")) fails InvalidLine {
    line_number: 1,
    ..,
  }
}

test "a line of any numbers is read or refused, without a panic" (numbers: [Millimeters; 4]) {
  for start in ["pad A top oval", "pad A top rect", "part U1 top", "track top 1"] {
    _ = parse("{start} {numbers.map(number => "{number}").join(" ")}") catch problem {
      expect problem.reason.contains("has to be")
    }
  }
}
