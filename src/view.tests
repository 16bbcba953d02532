import ./fixtures {
  a_to_b, bare_sensor, connector_board, crossing, pin_board, sensor, stub, without_connector,
}
import ./typing {
  advice_after, advice_in, after, check_kept, check_strip, check_verdict, data_line, known, marks,
  no_place, screen_after, to_pin, unfit,
}

test "the cursor points at the copper on the side that's in view" {
  expect screen_after("", crossing).contains("Track on top")
  expect screen_after("f", crossing).contains("Track on bottom")
  expect screen_after("jj", crossing).contains("Track on bottom")
  expect screen_after("jjlll", crossing).contains("No copper here")
}

test "the cursor points at a pad before a via, and at a via before a track" {
  under = "track top 1 -20 0 20 0\nvia 1 0 4\n"
  expect screen_after("", under).contains("Via from top")
  expect screen_after("", under + "pad P top round 2 0 6").contains("Pad P on top")
}

test "x steps through the layers from the side that's in view" {
  expect screen_after("x").contains("TOP side, layer ground")
  expect screen_after("xfx").contains("BOTTOM side, layer power")
  expect screen_after("xxxx") == screen_after("")
}

test "f keeps the cursor on its spot, and a second f restores the screen" {
  keys = each("", "+++hhhk", "--LLJ", "\x1b[1;2D\x1b[A+0")
  expect after(keys + "f").0.camera.cursor == after(keys).0.camera.cursor
  expect screen_after(keys + "f") != screen_after(keys)
  expect screen_after(keys + "ff") == screen_after(keys)
}

test "the arrows do what the letters do" {
  expect screen_after("\x1b[A\x1b[C\x1b[1;2B\x1b[1;2D") == screen_after("klJH")
}

test "the board fills a screen of any size at the start" {
  expect after("", size: (160, 48)).0.camera.scale() * 2 == after("").0.camera.scale()
}

test "zooming and panning stop at their limits" {
  zoom = each("+", "-").repeat(90)
  expect screen_after("{zoom}LLLJJJfl0").contains("BOTTOM")
}

test "Space lights a connection on every layer, and it stays lit as the view changes" {
  keys = each(" ", " f", " ++", " L", " x-")
  screen = screen_after(keys, crossing + "via 0 0 1\npad TP1 bottom round 0 4 1")
  expect screen.contains("Lit: 1 pad and 1 via  TP1")
  expect screen.contains("▓") and screen.contains("~")
  expect not screen.contains("░") and not screen.contains("·")
}

test "copper that merges on the screen is lit separately, at any zoom" {
  zoom = each("", "-----", "++++++++")
  tracks = ["-0.200001", "0", "0.200001"].map(y => "track top 0.2 -20 {y} 20 {y}").join("\n")
  (state, _) = after("{zoom} ", tracks)
  expect state.lit.map(at => state.piece(at).shape.center().y) == [0]
}

test "Space over bare board puts the light out" {
  expect screen_after(" jjlll ", crossing) == screen_after("jjlll", crossing)
}

test "/ finds a pad or a part, and turns the board over if it has to" {
  (name, side, described) = each(
    ("tp1", "TOP", "Pad TP1 on top, exposed on the top"),
    ("TP2", "BOTTOM", "Pad TP2 on bottom, exposed on the bottom"),
    ("j1.2", "BOTTOM", "Pad J1.2 from top to bottom, exposed on the bottom"),
    ("OUT1", "TOP", "Pad OUT1 from top to bottom, exposed on both sides"),
    ("D1.1", "TOP", "Pad D1.1 on top, not exposed"),
    ("c1", "BOTTOM", "x 56.000  y 4.000"),
  )
  screen = screen_after("+++++/{name}\r")
  expect screen.contains(side) and screen.contains(described)
}

test "/ brings a hidden pad's layer to the front" {
  text = "inner middle\npad I middle round 0 0 1\npad C bottom round 5 0 1 covered"
  expect screen_after("/I\r", text).contains("TOP side, layer middle")
  expect screen_after("/C\r", text).contains("BOTTOM side, layer bottom")
}

test "an exact name wins, even if another pad lies over it" {
  name = each("v", "V")
  expect screen_after("/{name}\r", "pad v top round 0 0 1\npad V top round 0 0 1")
    .contains("Pad {name} ")
}

test "letters in a name aren't commands, and a failed search changes nothing" {
  expect screen_after("/fq+\r").contains("No pad or part is named fq+.")
  expect screen_after("/fq+\rl") == screen_after("l")
  expect screen_after("/TP1\x1bl") == screen_after("l")
}

fn pad_after(keys: Str, text: Str = sensor) -> Text? {
  (state, _) = after(keys, text)
  state.piece(try state.piece_at_cursor()).pad_name()
}

test "Tab goes right on the screen, and keeps to the lit pads" {
  expect pad_after("/TP4\r\t") == "TP6" and pad_after("/TP4\r \t") == "TP2"
  expect pad_after("/TP4\r\x1b[Z") == "TP1" and pad_after("/TP4\rf\t") == "TP1"
  expect pad_after("/U1.2\r \t") == "J1.2"
}

test "Tab keeps to two lit pads, but leaves a lone one" {
  text =
    "pad L top round 0 0 1\npad M top round 5 3 1\npad R top round 9 0 1\ntrack top 0.2 0 0 9 0"
  expect pad_after("/L\r \t", text) == "R" and pad_after("/M\r \t", text) == "R"
}

test "Tab reaches each of several pads at one spot" {
  stack = "pad A top round 0 0 1\npad B bottom round 0 0 1\npad C top round 0 0 1"
  expect [1, 2, 3].filter_map(count => pad_after("\t".repeat(count), stack)) == ["B", "C", "A"]
}

test "each reading leads to the next pad, and then to the break" {
  (readings, advice) = each(
    ("", "Probe TP2 on the bottom. Is there continuity to J1.2?"),
    ("y", "Probe TP3 on the top. Is there continuity to J1.2?"),
    ("n", "Probe TP1 on the top."),
    ("yy", "The break is between TP3 and U1.2: 6.7 mm"),
    ("yn", "The break is between TP2 and TP3: 20.0 mm"),
    ("ny", "The break is between TP1 and TP2: 17.3 mm"),
    ("nn", "The break is between J1.2 and TP1: 7.0 mm"),
    ("nny", "There's no pad to probe."),
    ("nnyu", "Probe TP1 on the top."),
    ("u", "There's no reading to take back."),
  )
  expect screen_after(data_line + readings).contains(advice)
}

test "a route steps straight from a wide track to a thin one, and keeps off the dead end" {
  text = """
    pad A top round 50 -1 1
    pad B top round 50 1.6 1
    pad F top round 5 -1 1
    track top 2 0 0 100 0
    track top 0.4 0 1 100 1.001
    """
  expect advice_in(screen_after("/A\ra/B\rb", text))
    == ["The break is between A and B: 2.6 mm with no exposed pad to try."]
}

test "p goes to the suggested pad, on the side where it's exposed" {
  screen = screen_after(data_line + "+++++p")
  expect screen.contains("BOTTOM side") and screen.contains("Pad TP2 on bottom")
}

test "a pad that's exposed on both sides is offered on the one in view" {
  text =
    "pad L top round 0 0 1\npad M through round 5 0 1\npad R top round 9 0 1\ntrack top 0.2 0 0 9 0"
  (keys, side) = each(("", "top"), ("f", "bottom"))
  screen = screen_after("/L\ra/R\rb{keys}{each("", "p")}", text)
  expect screen.contains("Probe M on the {side}.") and screen.contains("{side.upper_ascii()} side")
  expect not screen.contains("(flip)")
}

test "moving a mark against the readings starts the hunt again, and c ends it" {
  expect screen_after(data_line + "yy/TP2\rb").contains("Probe TP1 on the top.")
  expect screen_after(data_line + "yc0") == screen_after("/U1.2\r0")
}

test "a mark takes the light from another connection" {
  keys = each("/TP6\r ", "/TP6\ra", "/TP6\rb") + "/TP1\r" + each("a", "b")
  expect after(keys).0.lit == after("/TP1\r ").0.lit
}

test "there's no route through a part" {
  screen = screen_after(data_line + "/J1.3\ra/U1.3\rb")
  expect screen.contains("No copper connects J1.3 and U1.3") and not screen.contains("Probe")
}

test "readings are taken from B if only it is exposed" {
  expect screen_after("/D1.1\ra/TP1\rb")
    .contains("Probe TP2 on the bottom. Is there continuity to TP1?")
}

test "readings are taken from A in every other case" {
  (a_cover, b_cover) = each(("", ""), ("", "covered"), ("covered", "covered"))
  text = """
    pad L top round 0 0 1 {a_cover}
    pad M top round 5 0 1
    pad R top round 9 0 1 {b_cover}
    track top 0.2 0 0 9 0
    """
  expect screen_after(each("/L\ra/R\rb", "/R\rb/L\ra"), text).contains("continuity to L?")
}

test "only a pad can be marked, and only once" {
  expect screen_after("a", crossing).contains("Only a pad can be marked.")
  expect screen_after("/TP1\rab").contains("That pad is already marked.")
}

test "flags point to the marks and the probe, even from off the screen" {
  (keys, flag) = each(
    ("", "▼A"),
    ("", "▼B"),
    ("", "▼probe (flip)"),
    ("p+++++", "▼probe"),
    ("p+++++", "A→"),
    ("p+++++", "←B"),
  )
  expect screen_after(data_line + keys).contains(flag)
}

test "the probe's flag stands over its pad" {
  (state, screen) = after(data_line + each("", "y", "n") + "p++++")
  cell = state.camera.cursor_cell()
  above = screen.lines()[cell.row - 1].char_list()
  expect above[cell.column..].first_items(6) == "▼probe".char_list()
}

test "the strip shows the stops, the probe and the suspect stretch" {
  (readings, strip) = each(("", "━━●━━◆━━●━━━"), ("y", "──●──●━━◆━━━"), ("n", "━━◆━━●──●───"))
  check_strip(readings, strip)
}

test "lighting another connection names it in place of the route" {
  screen = screen_after(data_line + "/TP6\r ")
  expect screen.contains("Lit: 3 pads") and not screen.contains("Route:")
}

type Choices = List<u8> where it.size <= 24

test "looking around changes neither the light, nor the marks, nor the readings" (
  choices: Choices,
) {
  looks: List<Str> = ["h", "K", "+", "-", "0", "f", "x", "\t", "p", "/C1\r", "/TP6\r", "??"]
  (before, _) = after(data_line + "y")
  (state, _) = after(data_line + "y" + choices.map(choice => looks[choice % looks.size]).join(""))
  expect state.lit == before.lit and state.marks == before.marks and state.hunt == before.hunt
}

test "the suspect stretch stands out from a branch, and from what a reading has cleared" {
  text = """
    pad L top rect 0 0 1 1
    pad M top rect 18 0 1 1
    pad R top rect 36 0 1 1
    track top 0.2 0 0 36 0
    track top 0.2 27 0 27 4
    """
  (_, screen) = after("/L\ra/R\rby", text, (40, 12))
  expect screen.lines()[1..5] == [
    "   ▼A                                ▼B",
    "   █▓▓▓▓▓▓▓▓▓▓▓▓▓▓▓▓█################+",
    "                             ▓",
    "                             ▓",
  ]
}

test "no keys make it panic, on any board or screen" (
  seed: u64,
  choices: List<u8>,
  columns: u8,
  rows: u8,
) {
  keys = "hjklHJKL+-0fx \t\t\taabbcpynYYNNu/\r\x1b?".char_list()
  var typed = ""
  for choice in choices { typed.push_char(keys[choice % keys.size]) }
  (state, _) = after(typed, fixtures.random_board(seed), (columns % 50, rows % 16))
  expect state.camera.screen.has(state.camera.cursor_cell())
}

test "parts and pads on the side in view are named when there's room" {
  expect screen_after("").contains("U1") and not screen_after("").contains("C1")
  expect screen_after("f").contains("C1") and not screen_after("f").contains("U1")
  expect screen_after("++").contains("TP5") and not screen_after("").contains("TP5")
}

test "? lists the keys, which do nothing until the list is closed" {
  expect screen_after("?").contains("flip the board")
  expect screen_after("?").contains("Y N ")
  expect screen_after("?").contains("A via that may be the break is red.")
  expect screen_after("?f\x1b") == screen_after("")
}

test "a lit pad on the far side stands out from its track" {
  expect screen_after(data_line).contains("*") and not screen_after("/TP6\r ").contains("*")
}

// Three pads on a track, and the keys that mark the first and go to the last.
fn three_pads(first: Str, middle: Str, last: Str) -> (Text, Text) {
  text = """
    pad {first} top round 0 0 1
    pad {middle} top round 10 0 1
    pad {last} top round 20 0 1
    track top 0.2 0 0 20 0
    """
  (text, "/{first}\ra/{last}\r")
}

fn status_in(screen: Str) -> Text {
  screen.lines().first_where(line => line.contains("mm across")) else panic("there's no status bar")
}

test "advice with long names goes on to a second line" {
  (text, keys) = three_pads("CONNECTOR_MAIN_J1.12", "TP_VBUS_SENSE_DIV_01", "U_POWER_MANAGER.A12")
  screen = screen_after(keys + "b", text)
  expect advice_in(screen) == [
    "Probe TP_VBUS_SENSE_DIV_01 on the top. Is there continuity to",
    "CONNECTOR_MAIN_J1.12? (y/n)",
  ]
  expect status_in(screen) == status_in(screen_after(keys, text))
  expect advice_in(screen_after(keys + "bn", text)) == [
    "The break is between CONNECTOR_MAIN_J1.12 and TP_VBUS_SENSE_DIV_01: 10.0 mm with",
    "no exposed pad to try.",
  ]
}

type NameLength = Int where 1 <= it <= 30
type Columns = Int where 60 <= it <= 100

test "any advice is whole as far as two lines go, and moves nothing" (
  lengths: [NameLength; 3],
  columns: Columns,
) {
  // A name isn't broken, even at a hyphen or between wide characters.
  letter = each("x", "-", "端")
  (pads, keys) = three_pads(
    "L" + letter.repeat(lengths[0]),
    "M" + letter.repeat(lengths[1]),
    "R" + letter.repeat(lengths[2]),
  )

  // The board is tall, so that one row less could change the zoom.
  text = "{pads}\nvia 0 40 1"
  (state, screen) = after(keys + each("b", "bn"), text, (columns, 12))
  expect state.camera == after(keys, text, (columns, 12)).0.camera

  (whole, lines) = (wording.advice(state), advice_in(screen))
  if tui.display_width(whole) <= columns {
    expect lines == [whole]
    return
  }

  expect whole.starts_with("{lines[0]} ")
  rest = whole[lines[0].size + 1..]
  expect lines[1..] == [tui.truncate(rest, columns)]
  expect tui.display_width("{lines[0]} {rest.cut(' ').0}") > columns
}

// A chip capacitor's pad at the middle of the track, under a part of this size.
fn capacitor(size: Str) -> Text {
  "{a_to_b}pad C1.1 top rect 10 0 0.62 0.56\npart C1 top 10 0.48 {size}\n"
}

test "a pad whose center is under a part is probed at its first clear tip" {
  (size, coordinates) = each(("0.5 1", "x 10.000  y -0.180"), ("0.4 1", "x 9.790  y 0.000"))
  text = capacitor(size)
  expect advice_after(marks, text)
    == "Probe the tip of C1.1 on the top. Is there continuity to A? (y/n)"
  screen = screen_after(marks + "p", text)
  expect screen.contains(coordinates) and screen.contains("Pad C1.1 on top, exposed on the top")
  expect advice_after(marks + "n", text)
    == "The break is between A and C1.1: 10.0 mm with no exposed pad to try."
}

test "a tip on a part's edge is hidden" {
  expect advice_after(marks, capacitor("0.5 1.32"))
    == "The break is between A and B: 20.0 mm with no exposed pad to try."
}

test "the flag stands over the tip, and the cursor points at its pad though another is there" {
  text = capacitor("0.5 1") + "pad Over top round 10 -0.18 0.1 covered"
  (state, screen) = after(marks + "p" + "+".repeat(10), text)
  cell = state.camera.cursor_cell()
  expect screen.lines()[cell.row - 1].char_list()[cell.column] == '▼'
  expect screen.contains("Pad C1.1 on top")
}

test "a tip on the face in view is offered before a center on the other" {
  text = a_to_b + "pad M through round 10 0 1\npart U1 top 10 0 0.5 2"
  expect advice_after(marks, text).starts_with("Probe the tip of M on the top.")
  expect advice_after(marks + "f", text).starts_with("Probe M on the bottom.")
}

test "readings are taken from A if only its tip is exposed" {
  text = a_to_b + "pad M top round 10 0 1\npart U1 top 0 0 0.5 2"
  expect advice_after(marks, text).contains("continuity to A?")
}

test "a bare via is suggested, and stays suspect whatever it reads" {
  (keys, advice) = each(
    ("", "Probe TP2 "),
    ("y", "Probe TP3 "),
    ("yn", "Probe via (29, 13) on the top. Is there continuity to J1.2? (y/n)"),
    ("ynn", "The break is between TP2 and via (29, 13): 4.0 mm and 1 via,"),
    ("ynpy", "The break is between via (29, 13) and TP3: 16.0 mm and 1 via,"),
  )
  expect advice_after(data_line + keys, bare_sensor).starts_with(advice)
}

test "the cursor's line says where a bare via is exposed, and it can't be marked" {
  expect screen_after(data_line + "ynp", bare_sensor)
    .contains("Via from top to bottom, exposed on both sides")
  expect screen_after(data_line + "ynpa", bare_sensor).contains("Only a pad can be marked.")
  expect not screen_after("", "via 0 0 1").contains("exposed")
}

test "a bare via is offered on a face that it reaches, where no part hides it" {
  text = """
    inner mid
    pad A top round 0 0 1
    pad B top round 20 0 1
    track top 0.2 0 0 6 0
    track mid 0.2 6 0 12.5 0
    track top 0.2 12.5 0 20 0
    via 6 0 0.6 top mid bare
    via 12.50 0 0.6 bare
    part U1 top 12.5 0 2 2

    """
  (parts, advice) = each(
    ("", "Probe via (12.5, 0) on the bottom."),
    ("part U2 bottom 12.5 0 2 2", "Probe via (6, 0) on the top."),
    (
      "part U2 bottom 12.5 0 2 2\npart U3 top 6 0 2 2",
      "The break is between A and B: 20.0 mm and 2 vias, with no exposed pad to try.",
    ),
  )
  expect advice_after(marks + each("", "f"), text + parts).starts_with(advice)
}

test "a bare via's name has its exact center" {
  (x, y) = each(("-0.000001", "100"), ("99999.999999", "-0.5"), ("0", "-100000"))
  (state, _) = after("", "via {x} {y} 1 bare")
  expect wording.place_name(state, 0) == "via ({x}, {y})"
}

test "Y and N at the suggested pad do what y and n do" {
  (own, asked) = each(("Y", "y"), ("N", "n"))
  expect screen_after("{data_line}p{own}") == screen_after("{data_line}p{asked}")
}

test "the suggestion and the strip follow a reading anywhere on the route, and u takes it back" {
  (keys, strip) = each(
    ("/X10\rY", "──●━━◆━━●━━━"),
    ("/X30\rN", "━━◆━━●━━●───"),
    ("/X30\rN/X10\rY", "──●━━◆━━●───"),
    ("/X30\rN/X10\rYy", "──●──●━━●───"),
    ("/X30\rN/X10\rYu", "━━◆━━●━━●───"),
  )
  check_strip(keys, strip)
}

test "a reading that's known, doesn't fit or has no place changes nothing" {
  (keys, notice) = each(
    ("/TP1\rY", known),
    ("/U1.2\rN", known),
    ("/TP2\rY", known),
    ("/J1.2\rY", known),
    ("/TP1\rN", unfit),
    ("/U1.2\rY", unfit),
    ("/TP2\rN", unfit),
    ("/J1.2\rN", unfit),
    ("/TP4\rY", no_place),
    ("/D1.1\rY", no_place),
    ("/TP6\rY", no_place),
    ("/D1\rN", no_place),
  )
  (state, screen) = after("{data_line}y{keys}")
  expect screen.contains(notice) and screen.contains("Probe TP3")
  expect state.hunt == after("{data_line}y").0.hunt
  expect advice_after("{data_line}y{keys}u").starts_with("Probe TP2")
}

test "a via that isn't bare takes no reading" {
  // A part of no real size gives the cursor a way to the via.
  text = "{sensor}part Spot top 20 9 0.001 0.001"
  screen = screen_after("{data_line}y/Spot\rY", text)
  expect screen.contains("Via from top to bottom") and screen.contains(no_place)
  expect advice_after("{data_line}y/Spot\rYu", text).starts_with("Probe TP2")
}

test "Y and N need a hunt" {
  keys = each("", "/TP1\ra", "/J1.3\ra/U1.3\rb", data_line + "c")
  expect screen_after("{keys}/TP3\r{each("Y", "N")}").contains(no_place)
}

test "Y and N are against B if only it is exposed" {
  check_verdict("/D1.1\ra/TP1\rb/TP2\rN", "TP1 and TP2:")
}

test "opposite readings at a bare via put the break in it, and u takes that back" {
  (first, second, before) = each(
    ("y", "N", "via (29, 13) and TP3: 16.0 mm and 1 via,"),
    ("n", "Y", "TP2 and via (29, 13): 4.0 mm and 1 via,"),
  )
  keys = "{data_line}ynp{first}f{second}"
  expect advice_after(keys, bare_sensor) == "The break is in via (29, 13)."
  check_verdict(keys + "u", before, bare_sensor)
  expect screen_after(keys + each("Y", "N"), bare_sensor).contains(known)
}

test "a reading on a side branch counts at its foot" {
  (keys, advice) = each(
    ("yn", "The break is between TP2 and TP3: 20.0 mm and 1 via,"),
    ("yn/TP5\rY", "The break is between TP5's branch and TP3: 6.0 mm with no exposed pad to try."),
    ("yn/TP5\rYuN", "The break is between TP2 and TP5's branch: 14.0 mm and 1 via,"),
    ("/TP5\rY", "Probe TP3 "),
    ("/TP5\rN", "Probe TP2 "),
  )
  expect advice_after(data_line + keys).starts_with(advice)
}

const star = """
  inner mid
  via 10 0 0.6
  pad A top round 0 0 1
  pad T top round 10 5 1
  pad B bottom round 20 0 1
  pad U bottom round 10 -5 1
  pad V through round 14 4 1
  track top 0.2 10 0 0 0
  track top 0.2 10 0 10 5
  track bottom 0.2 10 0 20 0
  track bottom 0.2 10 0 10 -5
  track mid 0.2 10 0 14 4
  """

test "a branch from a via counts on the layer that it leaves by" {
  (keys, verdict) = each(
    ("/T\rY/U\rN", "T's branch and U's branch: 0.0 mm and 1 via,"),
    ("/U\rN/T\rY", "T's branch and U's branch: 0.0 mm and 1 via,"),
    ("/T\rN", "A and T's branch: 10.0 mm with"),
    ("/U\rY", "U's branch and B: 10.0 mm with"),
    ("/V\rY", "V's branch and B: 10.0 mm and 1 via,"),
    ("/V\rN", "A and V's branch: 10.0 mm and 1 via,"),
  )
  check_verdict(marks + keys, verdict, star)
}

test "branches from a via are in the order of their layers" {
  (keys, notice) = each(
    ("/V\rY/T\rY", known),
    ("/V\rN/U\rN", known),
    ("/V\rY/T\rN", unfit),
    ("/V\rN/U\rY", unfit),
    ("/V\rYfN", unfit),
  )
  expect screen_after(marks + keys, star).contains(notice)
}

test "a bare via may read either way, whatever a branch on its third layer reads" {
  text = star.replace("via 10 0 0.6", "via 10 0 0.6 bare")
  check_verdict(marks + "/V\rYn", "V's branch and via (10, 0): 0.0 mm and 1 via,", text)
  check_verdict(marks + "/V\rNy", "via (10, 0) and V's branch: 0.0 mm and 1 via,", text)
  check_verdict(marks + "n/V\rY", "V's branch and via (10, 0): 0.0 mm and 1 via,", text)
  check_verdict(marks + "y/V\rN", "via (10, 0) and V's branch: 0.0 mm and 1 via,", text)
}

test "a pad on a loop counts where the route to it last leaves the hunt's" {
  text = """
    pad A top round 0 0 1
    pad B top round 30 0 1
    pad P top round 19 5 1
    pad Q top round 20 3 1
    track top 0.2 0 0 30 0
    track top 0.2 10 0 10 5 20 5 20 0
    """
  check_verdict(marks + "/P\rY", "P's branch and B: 20.0 mm with", text)
  check_verdict(marks + "/Q\rY", "Q's branch and B: 10.0 mm with", text)
}

test "a branch comes after the pad at its foot" {
  check_verdict(marks + "/S\rY", "S's branch and B: 10.0 mm with", a_to_b + stub)
  expect advice_after(marks + "/S\rN", a_to_b + stub).starts_with("Probe M ")
  check_verdict(
    marks + "/S\rNy",
    "M and S's branch: 0.0 mm with no exposed pad to try.",
    a_to_b + stub,
  )
}

test "it does on a slanting track too, however the distances are rounded" (nudges: [u8; 3]) {
  foot = "10.{Int(nudges[0]).zero_pad(6)} 3.{Int(nudges[1]).zero_pad(4)}"
  text = """
    pad A top round 0.3 0 1
    pad B top round 20 6.1 1
    track top 0.2 0 0 23 6.9{nudges[2]}
    pad M top round {foot} 1
    pad S top round 10 9 1
    track top 0.2 {foot} 10 9
    """
  expect advice_after(marks + "/S\rN", text).starts_with("Probe M ")
}

test "a branch comes after a marked pad at its foot" {
  text = a_to_b + "pad S top round 0 3 1\npad T top round 25 0 1\ntrack top 0.2 0 3 0 0 25 0"
  check_verdict(marks + "/S\rN", "A and S's branch: 0.0 mm with", text)
  expect screen_after(marks + "/T\rN", text).contains(known)
  expect screen_after(marks + "/T\rY", text).contains(unfit)
}

test "two places on one branch read alike" {
  text = a_to_b + stub + "pad T top round 15 3 1\ntrack top 0.2 10 3 15 3"
  (first, second, notice) =
    each(("Y", "Y", known), ("N", "N", known), ("Y", "N", unfit), ("N", "Y", unfit))
  expect screen_after("{marks}/S\r{first}/T\r{second}", text).contains(notice)
}

test "after p, a flip keeps the cursor on a bare via, though a pad shares its cell" {
  text = """
    pad A top round 0 0 1
    pad B bottom round 200 0 1
    pad Near bottom round 100.7 0 0.5
    via 100 0 0.6 bare
    track top 0.2 0 0 100 0
    track bottom 0.2 100 0 200 0
    """
  expect advice_after(marks + "fpyfN", text) == "The break is in via (100, 0)."
}

test "when B moves, each reading counts at its place or its foot on the new route" {
  (keys, counts, verdict) = each(
    ("y/TP5\rb", "1 of 1", "TP2 and TP5: 18.0 mm and 1 via,"),
    ("yn/TP5\rb", "2 of 2", "TP2 and TP3's branch: 14.0 mm and 1 via,"),
    ("yn/TP5\rb/U1.2\rb", "2 of 2", "TP2 and TP3: 20.0 mm and 1 via,"),
    ("yy/TP5\rb", "2 of 2", "TP3's branch and TP5: 4.0 mm with no exposed pad to try."),
  )
  check_kept(data_line + keys, counts, "The break is between {verdict}")
}

test "a reading is dropped if the new marks or an older reading make it known" {
  check_kept(data_line + "yn/TP3\rb", "1 of 2", "between TP2 and TP3: 20.0 mm and 1 via,")

  // TP3 and End come to share a foot, so the older reading makes the newer one known.
  text = sensor + "pad End top round 49 13.5 1"
  keys = data_line + "/End\rN/TP3\rN/TP5\rb"
  check_kept(keys, "1 of 2", "Probe TP2 ", text)
  check_verdict(keys + "y", "TP2 and End's branch:", text)
}

test "if one reading doesn't fit the new route, all are dropped" {
  check_kept(data_line + "/TP1\rY/TP2\rYb", "0 of 2", "Probe TP1 ")
}

test "u takes back the kept readings, newest first, but no mark and no dropped reading" {
  (keys, b, advice) = each(
    ("y/TP5\rbu", "TP5", "Probe TP2 "),
    ("yn/TP5\rb/U1.2\rbu", "U1.2", "Probe TP3 "),
    ("yn/TP3\rbu", "TP3", "Probe TP2 "),
  )
  (state, screen) = after(data_line + keys)
  expect screen.contains(advice)
  expect state.marks.get(:b) == fixtures.pad(state.circuit.value, b)
  expect screen_after(data_line + "yn/TP3\rbuu").contains("There's no reading to take back.")
}

test "a via that has read both ways is still named after B moves" {
  keys = data_line + "ynpyfN/TP5\rb"
  check_kept(keys, "4 of 4", "The break is in via (29, 13).", bare_sensor)
  check_verdict(keys + "u", "via (29, 13) and TP3's branch: 10.0 mm and 1 via,", bare_sensor)
}

test "there's no notice without readings, and another connection or c discards them" {
  (keys, advice) = each(
    ("/TP5\rb", "Probe TP2 "),
    ("yu/TP5\rb", "Probe TP2 "),
    ("y/TP6\rb", "No copper connects J1.2 and TP6, even on a sound board."),
    ("y/TP6\rb/U1.2\rb", "Probe TP2 "),
    ("y/TP6\rb/U1.2\rb/TP5\rb", "Probe TP2 "),
    ("yc" + data_line, "Probe TP2 "),
  )
  (state, screen) = after(data_line + keys)
  expect screen.contains(advice) and state.notice is none
}

test "when A moves to a pad on its own side of the break, the readings count against that" {
  (keys, counts, advice) = each(
    ("yn/TP1\ra", "2 of 2", "The break is between TP2 and TP3: 20.0 mm and 1 via,"),
    ("yn/TP5\ra", "2 of 2", "The break is between TP2's branch and TP3: 6.0 mm with"),
    ("y/TP1\ra", "1 of 1", "Probe TP3 on the top. Is there continuity to TP1?"),
    ("y/TP3\ra", "1 of 1", "The break is between TP2's branch and U1.2: 6.7 mm with"),
    ("n/TP1\ra", "1 of 1", "The break is between TP1 and TP2: 17.3 mm and 1 via,"),
    ("yy/TP2\ra", "1 of 2", "The break is between TP3 and U1.2: 6.7 mm with"),
  )
  check_kept(data_line + keys, counts, advice)
  expect advice_after(data_line + "yn/TP1\rau")
    == "Probe TP3 on the top. Is there continuity to TP1? (y/n)"
}

test "readings that put the break off the new route are all dropped" {
  (keys, counts) = each(("n", "0 of 1"), ("yn", "0 of 2"), ("ny", "0 of 2"))
  check_kept("{data_line}{keys}/TP3\ra", counts, "between TP3 and U1.2: 6.7 mm with")
}

test "readings count the other way round when the hunt comes to start from the other mark" {
  (keys, counts, advice) = each(
    (data_line + "y/TP4\ra", "1 of 1", "Probe TP3 on the top. Is there continuity to U1.2?"),
    (data_line + "yn/TP4\ra", "2 of 2", "between TP3 and TP2: 20.0 mm and 1 via,"),
    (data_line + "yn/TP4\ra/J1.2\ra", "2 of 2", "between TP2 and TP3: 20.0 mm and 1 via,"),
    ("/D1.1\ra/TP1\rby/TP3\ra", "1 of 1", "between TP3 and TP2: 20.0 mm and 1 via,"),
    ("/D1.1\ra/TP1\rby/TP4\rb", "1 of 1", "between D1.1 and TP2: 9.0 mm and 1 via,"),
  )
  check_kept(keys, counts, advice)
}

test "so does one against a pad that turns out to be beyond the break" {
  keys = "/TP2\ra/U1.2\rb/TP1\rN/J1.2\ra"
  check_kept(keys, "1 of 1", "Probe TP2 ")
  check_verdict(keys + "n", "TP1 and TP2:")
}

test "a reading is dropped if the break could be between the old A and the new one" {
  // With the break in TP5's stub, TP2 and TP3 would have continuity to J1.2, and none to TP5.
  check_kept(data_line + "yy/TP5\ra", "0 of 2", "Probe TP3 on the top. Is there continuity to TP5?")
  check_kept("/TP1\ra/U1.2\rby/J1.2\ra", "0 of 1", "Probe TP2 ")
}

test "a reading stays against the pad that it was taken against, through any moves" {
  check_kept(data_line + "y/TP1\ra/J1.2\ra", "1 of 1", "Probe TP3 ")

  // TP2 never had continuity to TP3, though it counted so while B was on U1.2.
  check_kept(data_line + "y/TP3\ra/TP1\rb", "1 of 1", "between TP3 and TP2: 20.0 mm and 1 via,")
}

test "a reading against one pad can tell which side another was on" {
  keys = data_line + "y/TP1\ran/TP5\ra"
  check_kept(keys, "2 of 2", "between TP2's branch and TP3: 6.0 mm with")
}

test "readings against a hidden pad are kept when the route comes to go through it" {
  text = """
    pad A top round 0 0 1 covered
    pad H through round 10 0 1 covered
    pad M bottom round 15 0 1
    pad B bottom round 20 0 1 covered
    track top 0.2 0 0 10 0
    track bottom 0.2 10 0 20 0
    """
  check_kept("/H\ra/B\rbn/A\ra", "1 of 1", "between A and M: 15.0 mm and 1 via,", text)
}

test "readings that leave no copper between two places are kept as they were given" {
  text = "{a_to_b}{stub}pad L top round 3 0 1\npad R top round 17 0 1"
  keys = "{marks}/M\rY/S\rN{each("/L\ra", "/R\rb")}"
  check_kept(keys, "2 of 2", "between M and S's branch: 0.0 mm with", text)
}

test "a through pad reads both ways only if both of its faces are exposed" {
  keys = "/S\ra/P1\rbpyN"
  expect screen_after(keys, connector_board).contains(unfit)
  check_verdict(keys + "0", "J and P1: 10.0 mm and 1 via,", connector_board)
  expect advice_after(keys + "u", connector_board).starts_with("Probe J ")
  expect advice_after(keys, without_connector(connector_board)) == "The break is in J."
}

test "moving A off a through pad keeps the readings that were taken against it" {
  text = each(connector_board, without_connector(connector_board))
  verdict = "between P2 and P3: 10.0 mm with no"
  (readings, counts, advice) = each(
    ("yn", "2 of 2", verdict),
    ("/P1\rY/P2\rY/P3\rN", "3 of 3", verdict),
    ("y", "0 of 1", "Probe P1 "),
  )
  keys = "/J\ra/E\rb{readings}/S\ra"
  check_kept(keys, counts, advice, text)
  expect screen_after(keys, text).contains("@") == (readings == "y")
}

test "a marked through pad is suspect, and a branch from it counts on its layer" {
  (keys, verdict) = each(
    (to_pin + "y", "P and J: 10.0 mm and 1 via,"),
    (to_pin + "y/Q\rY", "Q's branch and J: 0.0 mm and 1 via,"),
    (to_pin + "y/Q\rN", "P and Q's branch: 10.0 mm with no"),
    ("/J\ra/A\rbn/Q\rN", "J and Q's branch: 0.0 mm and 1 via,"),
    ("/J\ra/A\rbn/Q\rY", "Q's branch and P: 10.0 mm with no"),
  )
  check_verdict(keys, verdict, pin_board)
}

test "the marks being parted is a reading at a marked through pad, and on the face beyond it" {
  (keys, notice) = each(
    (to_pin + "y/J\rY", unfit),
    (to_pin + "y/J\rN", known),
    (to_pin + "y/E\rY", unfit),
    (to_pin + "y/E\rN", known),
    ("/J\ra/A\rbn/J\rN", unfit),
    ("/J\ra/A\rbn/E\rN", unfit),
    ("/J\ra/A\rbn/E\rY", known),
  )
  expect screen_after(keys, pin_board).contains(notice)
}

test "moving B to a cracked pin keeps the readings that led to it" {
  keys = "/A\ra/E\rb/P\rY/Q\rY/J\rN/J\rb"
  check_kept(keys, "2 of 3", "between Q's branch and J: 0.0 mm and 1 via,", pin_board)
}

test "a marked through pad isn't suspect if it can be probed only on the route's layer" {
  text = pin_board.replace("CONN bottom", "CONN top")
  check_verdict(to_pin + "y", "P and J: 10.0 mm with no", text)
  expect screen_after(to_pin + "y/Q\rY", text).contains(unfit)
}

test "a marked through pad with two exposed faces can read both ways" {
  (keys, opposite, verdict) = each(
    (to_pin + "y", "/J\rY", "P and J: 10.0 mm and 1 via,"),
    ("/J\ra/A\rbn", "/J\rN", "J and P: 10.0 mm and 1 via,"),
  )
  text = without_connector(pin_board)
  expect advice_after(keys + opposite, text) == "The break is in J."
  check_verdict(keys + each("", opposite + "u"), verdict, text)
}

// The route meets J on an inner layer, and both of J's faces are exposed and have branches.
const inner_pin = """
  inner mid
  pad A through round 0 0 1
  pad J through round 20 0 1.5
  pad T top round 20 5 1
  pad T2 top round 20 10 1
  pad U bottom round 20 -5 1
  pad V through round 25 0 1
  track mid 0.3 0 0 20 0 25 0
  track top 0.3 20 0 20 10
  track bottom 0.3 20 0 20 -5
  """

test "if the route meets a marked pad on an inner layer, either face may be the dead one" {
  (live, dead) = each(("T", "U"), ("U", "T"))
  keys = each(to_pin, "/J\ra/A\rb") + each("/{live}\rY/{dead}\rN", "/{dead}\rN/{live}\rY")
  check_verdict(keys, "{live}'s branch and {dead}'s branch: 0.0 mm and 1 via,", inner_pin)
}

test "there, one branch still reads alike, and only the route's layer clears the pad" {
  (keys, shown) = each(
    ("/T\rY/T2\rY", known),
    ("/T\rY/T2\rN", unfit),
    ("/T\rN/T2\rY", unfit),
    ("/T\rN", "A and T's branch: 20.0 mm and 2 vias,"),
    ("/V\rN", "A and V's branch: 20.0 mm and 1 via,"),
  )
  expect screen_after(to_pin + keys, inner_pin).contains(shown)
}

test "a reading that's taken back after a move no longer places the older ones" {
  keys = data_line + "yn/TP5\rau"
  check_kept(keys, "0 of 1", "Probe TP3 ")
  check_verdict(keys + "n", "TP5 and TP3: 10.0 mm with no")
  expect after(keys + "n").0.hunt == after(data_line + "y/TP5\ran").0.hunt
  check_kept("/TP1\ra/U1.2\rbyn/J1.2\rau", "0 of 1", "Probe TP2 ")
}

test "u gives no notice if the older readings all stand" {
  (state, screen) = after(data_line + each("yn/TP1\rau", "y/TP1\ranu"))
  expect state.notice is none and screen.contains("Probe TP3 ")
}

test "a tie on a slanting track goes to the earlier pad" {
  (n, keys, advice) = each(
    ("3 3", marks, "Probe M "),
    ("3 3", "/B\ra/A\rb", "Probe N "),
    ("2.99 2.99", marks, "Probe N "),
  )
  text = """
    pad A top round 0 0 1
    pad M top round 2 2 1
    pad N top round {n} 1
    pad B top round 5 5 1
    track top 0.2 0 0 5 5
    """
  expect advice_after(keys, text).starts_with(advice)
}

test "a branch from a via on the power line counts on its layer, and u takes its reading back" {
  keys = "/J1.1\ra/U1.1\rb/C1.1\rY"
  check_verdict(keys, "C1.1's branch and U1.1: 10.5 mm and 1 via,")
  check_verdict(keys + "uN", "J1.1 and C1.1's branch: 44.1 mm and 2 vias,")
}

test "a branch from a via that the ground line only passes counts at that via" {
  (keys, verdict) = each(
    ("", "J1.4 and C1.2: 87.6 mm and 2 vias,"),
    ("/U1.4\rY", "U1.4's branch and C1.2: 38.1 mm and 1 via,"),
    ("/U1.4\rYuN", "J1.4 and U1.4's branch: 49.6 mm and 1 via,"),
  )
  check_verdict("/J1.4\ra/C1.2\rb{keys}", verdict)
}

test "N at A puts the break in it if it's a through pad with two faces, and u takes that back" {
  keys = "/OUT1\ra/U1.8\rb"
  check_verdict(keys, "OUT1 and U1.8: 9.5 mm and 1 via,")
  expect advice_after(keys + "/OUT1\rN") == "The break is in OUT1."
  expect advice_after(keys + "/OUT1\rNu") == advice_after(keys)
}

test "if both marks are hidden, the advice still asks for continuity to A" {
  text = "{sensor}pad H top round 54 13.5 1\ntrack top 0.2 51.5 13.5 54 13.5"
  keys = "/TP4\ra/H\rb"
  expect advice_after(keys, text) == "Probe TP2 on the bottom. Is there continuity to TP4? (y/n)"
  expect advice_after(keys + "y", text).starts_with("Probe TP3 ")
}

test "a second way round isn't noticed, so the verdict speaks only of the shortest route" {
  text = """
    pad A top round 0 0 1
    pad B top round 40 0 1
    pad P top round 20 0 1
    pad Q top round 20 10 1
    track top 0.3 0 0 40 0 40 10 0 10 0 0
    """
  check_verdict(marks + "y", "P and B: 20.0 mm with no", text)
  expect screen_after(marks + "y/Q\rN", text).contains(unfit)
  expect screen_after(marks + "y/Q\rY", text).contains(known)
}

test "until both marks are set, the advice says which are missing" {
  (keys, advice) = each(
    ("", "Press a and b on two pads that should be connected."),
    ("/TP1\rb", "B is TP1. Press a on the pad that it should reach."),
    ("/TP1\ra", "A is TP1. Press b on the pad that it should reach."),
  )
  expect screen_after(keys).lines().has(advice)
}

test "with only one mark, p and y have no pad to probe" {
  expect screen_after("/TP1\rb{each("p", "y")}").contains("There's no pad to probe.")
}

test "= zooms in as + does" {
  expect screen_after("=") == screen_after("+") and screen_after("=") != screen_after("")
}

test "/ ignores spaces around a name, and does nothing with only spaces" {
  expect screen_after("/ tp1 \r") == screen_after("/TP1\r")
  expect screen_after("/  \r") == screen_after("")
}

test "q closes the help" { expect screen_after("?q") == screen_after("") }
