// Following the viewer's suggestions, with p, y and n.
import extra/tui
import ./fixtures { a_to_b, bare_sensor }
import ./typing {
  advice_after, advice_in, after, check_kept, check_strip, data_line, marks, screen_after,
}
import ./wording

type NameLength = Int where 1 <= it <= 30
type Columns = Int where 60 <= it <= 100

// A chip capacitor's pad at the middle of the track, under a part of this size.
fn capacitor(size: Str) -> Text {
  "{a_to_b}pad C1.1 top rect 10 0 0.62 0.56\npart C1 top 10 0.48 {size}\n"
}

// Three pads on a track, and the keys that mark the first and go to the last.
fn three_pads(first: Str, middle: Str, last: Str) -> (Text, Text) {
  text = """
    pad {first} top round 0 0 1
    pad {middle} top round 10 0 1
    pad {last} top round 20 0 1
    track top 0.2 0 0 20 0
    """
  (text, "/{first}\ra/{last}\r")
}

fn status_in(screen: Str) -> Text {
  screen.lines().first_where(line => line.contains("mm across")) else panic("there's no status bar")
}

test "the README's first hunt goes as it's shown" {
  (own, moved) = ("pyn/TP5\rY", "pyn/TP5\rYub")
  (keys, advice) = each(
    ("", "Probe TP2 on the bottom. Is there continuity to J1.2? (y/n)"),
    ("py", "Probe TP3 on the top. Is there continuity to J1.2? (y/n)"),
    ("pyn", "The break is between TP2 and TP3: 20.0 mm and 1 via, with no exposed pad to try."),
    (own, "The break is between TP5's branch and TP3: 6.0 mm with no exposed pad to try."),
  )
  expect advice_after(data_line + keys) == advice
  verdict = "TP2 and TP3's branch: 14.0 mm and 1 via, with no exposed pad to try."
  check_kept(data_line + moved, "2 of 2", "The break is between {verdict}")
}

// Probing a pad.

test "each reading leads to the next pad, and then to the break" {
  (readings, advice) = each(
    ("", "Probe TP2 on the bottom. Is there continuity to J1.2?"),
    ("y", "Probe TP3 on the top. Is there continuity to J1.2?"),
    ("n", "Probe TP1 on the top."),
    ("yy", "The break is between TP3 and U1.2: 6.7 mm"),
    ("yn", "The break is between TP2 and TP3: 20.0 mm"),
    ("ny", "The break is between TP1 and TP2: 17.3 mm"),
    ("nn", "The break is between J1.2 and TP1: 7.0 mm"),
    ("nny", "There's no pad to probe."),
    ("nnyu", "Probe TP1 on the top."),
    ("u", "There's no reading to take back."),
  )
  expect screen_after(data_line + readings).contains(advice)
}

test "a tie on a slanting track goes to the earlier pad" {
  (n, keys, advice) = each(
    ("3 3", marks, "Probe M "),
    ("3 3", "/B\ra/A\rb", "Probe N "),
    ("2.99 2.99", marks, "Probe N "),
  )
  text = """
    pad A top round 0 0 1
    pad M top round 2 2 1
    pad N top round {n} 1
    pad B top round 5 5 1
    track top 0.2 0 0 5 5
    """
  expect advice_after(keys, text).starts_with(advice)
}

test "p goes to the suggested pad, on the side where it's exposed" {
  screen = screen_after(data_line + "+++++p")
  expect screen.contains("BOTTOM side") and screen.contains("Pad TP2 on bottom")
}

test "a pad that's exposed on both sides is offered on the one in view" {
  text =
    "pad L top round 0 0 1\npad M through round 5 0 1\npad R top round 9 0 1\ntrack top 0.2 0 0 9 0"
  (keys, side) = each(("", "top"), ("f", "bottom"))
  screen = screen_after("/L\ra/R\rb{keys}{each("", "p")}", text)
  expect screen.contains("Probe M on the {side}.") and screen.contains("{side.upper_ascii()} side")
  expect not screen.contains("(flip)")
}

test "the probe's flag stands over its pad" {
  (state, screen) = after(data_line + each("", "y", "n") + "p++++")
  cell = state.camera.cursor_cell()
  above = screen.lines()[cell.row - 1].char_list()
  expect above[cell.column..].first_items(6) == "▼probe".char_list()
}

// Probing a pad's tip.

test "a pad whose center is under a part is probed at its first clear tip" {
  (size, coordinates) = each(("0.5 1", "x 10.000  y -0.180"), ("0.4 1", "x 9.790  y 0.000"))
  text = capacitor(size)
  expect advice_after(marks, text)
    == "Probe the tip of C1.1 on the top. Is there continuity to A? (y/n)"
  screen = screen_after(marks + "p", text)
  expect screen.contains(coordinates) and screen.contains("Pad C1.1 on top, exposed on the top")
  expect advice_after(marks + "n", text)
    == "The break is between A and C1.1: 10.0 mm with no exposed pad to try."
}

test "a tip on a part's edge is hidden" {
  expect advice_after(marks, capacitor("0.5 1.32"))
    == "The break is between A and B: 20.0 mm with no exposed pad to try."
}

test "the flag stands over the tip, and the cursor points at its pad though another is there" {
  text = capacitor("0.5 1") + "pad Over top round 10 -0.18 0.1 covered"
  (state, screen) = after(marks + "p" + "+".repeat(10), text)
  cell = state.camera.cursor_cell()
  expect screen.lines()[cell.row - 1].char_list()[cell.column] == '▼'
  expect screen.contains("Pad C1.1 on top")
}

test "a tip on the face in view is offered before a center on the other" {
  text = a_to_b + "pad M through round 10 0 1\npart U1 top 10 0 0.5 2"
  expect advice_after(marks, text).starts_with("Probe the tip of M on the top.")
  expect advice_after(marks + "f", text).starts_with("Probe M on the bottom.")
}

// Probing a bare via.

test "a bare via is suggested, and stays suspect whatever it reads" {
  (keys, advice) = each(
    ("", "Probe TP2 "),
    ("y", "Probe TP3 "),
    ("yn", "Probe via (29, 13) on the top. Is there continuity to J1.2? (y/n)"),
    ("ynn", "The break is between TP2 and via (29, 13): 4.0 mm and 1 via,"),
    ("ynpy", "The break is between via (29, 13) and TP3: 16.0 mm and 1 via,"),
  )
  expect advice_after(data_line + keys, bare_sensor).starts_with(advice)
}

test "a bare via is offered on a face that it reaches, where no part hides it" {
  text = """
    inner mid
    pad A top round 0 0 1
    pad B top round 20 0 1
    track top 0.2 0 0 6 0
    track mid 0.2 6 0 12.5 0
    track top 0.2 12.5 0 20 0
    via 6 0 0.6 top mid bare
    via 12.50 0 0.6 bare
    part U1 top 12.5 0 2 2

    """
  (parts, advice) = each(
    ("", "Probe via (12.5, 0) on the bottom."),
    ("part U2 bottom 12.5 0 2 2", "Probe via (6, 0) on the top."),
    (
      "part U2 bottom 12.5 0 2 2\npart U3 top 6 0 2 2",
      "The break is between A and B: 20.0 mm and 2 vias, with no exposed pad to try.",
    ),
  )
  expect advice_after(marks + each("", "f"), text + parts).starts_with(advice)
}

test "a bare via's name has its exact center" {
  (x, y) = each(("-0.000001", "100"), ("99999.999999", "-0.5"), ("0", "-100000"))
  (state, _) = after("", "via {x} {y} 1 bare")
  expect wording.place_name(state, 0) == "via ({x}, {y})"
}

test "the cursor's line says where a bare via is exposed, and the via can't be marked" {
  expect screen_after(data_line + "ynp", bare_sensor)
    .contains("Via from top to bottom, exposed on both sides")
  expect screen_after(data_line + "ynpa", bare_sensor).contains("Only a pad can be marked.")
  expect not screen_after("", "via 0 0 1").contains("exposed")
}

// Seeing how the hunt stands.

test "the strip shows the stops, the probe and the suspect stretch" {
  (readings, strip) = each(("", "━━●━━◆━━●━━━"), ("y", "──●──●━━◆━━━"), ("n", "━━◆━━●──●───"))
  check_strip(readings, strip)
}

test "the suspect stretch stands out from a branch, and from what a reading has cleared" {
  text = """
    pad L top rect 0 0 1 1
    pad M top rect 18 0 1 1
    pad R top rect 36 0 1 1
    track top 0.2 0 0 36 0
    track top 0.2 27 0 27 4
    """
  (_, screen) = after("/L\ra/R\rby", text, (40, 12))
  expect screen.lines()[1..5] == [
    "   ▼A                                ▼B",
    "   █▓▓▓▓▓▓▓▓▓▓▓▓▓▓▓▓█################+",
    "                             ▓",
    "                             ▓",
  ]
}

test "advice with long names goes on to a second line" {
  (text, keys) = three_pads("CONNECTOR_MAIN_J1.12", "TP_VBUS_SENSE_DIV_01", "U_POWER_MANAGER.A12")
  screen = screen_after(keys + "b", text)
  expect advice_in(screen) == [
    "Probe TP_VBUS_SENSE_DIV_01 on the top. Is there continuity to",
    "CONNECTOR_MAIN_J1.12? (y/n)",
  ]
  expect status_in(screen) == status_in(screen_after(keys, text))
  expect advice_in(screen_after(keys + "bn", text)) == [
    "The break is between CONNECTOR_MAIN_J1.12 and TP_VBUS_SENSE_DIV_01: 10.0 mm with",
    "no exposed pad to try.",
  ]
}

test "any advice is whole as far as two lines go, and moves nothing" (
  lengths: [NameLength; 3],
  columns: Columns,
) {
  // A name isn't broken, even at a hyphen or between wide characters.
  letter = each("x", "-", "端")
  (pads, keys) = three_pads(
    "L" + letter.repeat(lengths[0]),
    "M" + letter.repeat(lengths[1]),
    "R" + letter.repeat(lengths[2]),
  )

  // The board is tall, so that one row less could change the zoom.
  text = "{pads}\nvia 0 40 1"
  (state, screen) = after(keys + each("b", "bn"), text, (columns, 12))
  expect state.camera == after(keys, text, (columns, 12)).0.camera

  (whole, lines) = (wording.advice(state), advice_in(screen))
  if tui.display_width(whole) <= columns {
    expect lines == [whole]
    return
  }

  expect whole.starts_with("{lines[0]} ")
  rest = whole[lines[0].size + 1..]
  expect lines[1..] == [tui.truncate(rest, columns)]
  expect tui.display_width("{lines[0]} {rest.cut(' ').0}") > columns
}
