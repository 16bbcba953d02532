// Marking two pads with a and b, which traces a route and begins a hunt.
import ./fixtures { a_to_b, crossing, sensor }
import ./typing {
  advice_after, advice_in, after, check_verdict, data_line, known, marks, screen_after, unfit,
}

test "only a pad can be marked, and only once" {
  expect screen_after("a", crossing).contains("Only a pad can be marked.")
  expect screen_after("/TP1\rab").contains("That pad is already marked.")
}

test "until both marks are set, the advice says which are missing" {
  (keys, advice) = each(
    ("", "Press a and b on two pads that should be connected."),
    ("/TP1\rb", "B is TP1. Press a on the pad that it should reach."),
    ("/TP1\ra", "A is TP1. Press b on the pad that it should reach."),
  )
  expect screen_after(keys).lines().has(advice)
}

test "with only one mark, p and y have no pad to probe" {
  expect screen_after("/TP1\rb{each("p", "y")}").contains("There's no pad to probe.")
}

test "a mark takes the light from another connection" {
  keys = each("/TP6\r ", "/TP6\ra", "/TP6\rb") + "/TP1\r" + each("a", "b")
  expect after(keys).0.lit == after("/TP1\r ").0.lit
}

test "lighting another connection names it in place of the route" {
  screen = screen_after(data_line + "/TP6\r ")
  expect screen.contains("Lit: 3 pads") and not screen.contains("Route:")
}

test "flags point to the marks and the probe, even from off the screen" {
  (keys, flag) = each(
    ("", "▼A"),
    ("", "▼B"),
    ("", "▼probe (flip)"),
    ("p+++++", "▼probe"),
    ("p+++++", "A→"),
    ("p+++++", "←B"),
  )
  expect screen_after(data_line + keys).contains(flag)
}

// Tracing the route.

test "there's no route through a part" {
  screen = screen_after(data_line + "/J1.3\ra/U1.3\rb")
  expect screen.contains("No copper connects J1.3 and U1.3") and not screen.contains("Probe")
}

test "a route steps straight from a wide track to a thin one, and keeps off the dead end" {
  text = """
    pad A top round 50 -1 1
    pad B top round 50 1.6 1
    pad F top round 5 -1 1
    track top 2 0 0 100 0
    track top 0.4 0 1 100 1.001
    """
  expect advice_in(screen_after("/A\ra/B\rb", text))
    == ["The break is between A and B: 2.6 mm with no exposed pad to try."]
}

test "a second way round isn't noticed, so the verdict speaks only of the shortest route" {
  text = """
    pad A top round 0 0 1
    pad B top round 40 0 1
    pad P top round 20 0 1
    pad Q top round 20 10 1
    track top 0.3 0 0 40 0 40 10 0 10 0 0
    """
  check_verdict(marks + "y", "P and B: 20.0 mm with no", text)
  expect screen_after(marks + "y/Q\rN", text).contains(unfit)
  expect screen_after(marks + "y/Q\rY", text).contains(known)
}

// Choosing the pad for the meter's other lead.

test "readings are taken from B if only it is exposed" {
  expect screen_after("/D1.1\ra/TP1\rb")
    .contains("Probe TP2 on the bottom. Is there continuity to TP1?")
}

test "readings are taken from A if it's exposed, or if B is hidden too" {
  (a_cover, b_cover) = each(("", ""), ("", "covered"), ("covered", "covered"))
  text = """
    pad L top round 0 0 1 {a_cover}
    pad M top round 5 0 1
    pad R top round 9 0 1 {b_cover}
    track top 0.2 0 0 9 0
    """
  expect screen_after(each("/L\ra/R\rb", "/R\rb/L\ra"), text).contains("continuity to L?")
}

test "readings are taken from A if only its tip is exposed" {
  text = a_to_b + "pad M top round 10 0 1\npart U1 top 0 0 0.5 2"
  expect advice_after(marks, text).contains("continuity to A?")
}

test "if both marks are hidden, the advice still asks for continuity to A" {
  text = "{sensor}pad H top round 54 13.5 1\ntrack top 0.2 51.5 13.5 54 13.5"
  keys = "/TP4\ra/H\rb"
  expect advice_after(keys, text) == "Probe TP2 on the bottom. Is there continuity to TP4? (y/n)"
  expect advice_after(keys + "y", text).starts_with("Probe TP3 ")
}
