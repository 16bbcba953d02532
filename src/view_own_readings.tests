// Giving a reading of one's own, with Y and N.
import ./fixtures { a_to_b, bare_sensor, sensor, stub }
import ./typing {
  advice_after, after, check_strip, check_verdict, data_line, known, marks, no_place, screen_after,
  unfit,
}

// The route from A to B changes layers at a via, which has a branch on each of three layers.
const star = """
  inner mid
  via 10 0 0.6
  pad A top round 0 0 1
  pad T top round 10 5 1
  pad B bottom round 20 0 1
  pad U bottom round 10 -5 1
  pad V through round 14 4 1
  track top 0.2 10 0 0 0
  track top 0.2 10 0 10 5
  track bottom 0.2 10 0 20 0
  track bottom 0.2 10 0 10 -5
  track mid 0.2 10 0 14 4
  """

// On the route.

test "Y and N at the suggested pad do what y and n do" {
  (own, asked) = each(("Y", "y"), ("N", "n"))
  expect screen_after("{data_line}p{own}") == screen_after("{data_line}p{asked}")
}

test "Y and N need a hunt" {
  keys = each("", "/TP1\ra", "/J1.3\ra/U1.3\rb", data_line + "c")
  expect screen_after("{keys}/TP3\r{each("Y", "N")}").contains(no_place)
}

test "Y and N are against B if only it is exposed" {
  check_verdict("/D1.1\ra/TP1\rb/TP2\rN", "TP1 and TP2:")
}

test "the suggestion and the strip follow a reading anywhere on the route, and u takes it back" {
  (keys, strip) = each(
    ("/X10\rY", "──●━━◆━━●━━━"),
    ("/X30\rN", "━━◆━━●━━●───"),
    ("/X30\rN/X10\rY", "──●━━◆━━●───"),
    ("/X30\rN/X10\rYy", "──●──●━━●───"),
    ("/X30\rN/X10\rYu", "━━◆━━●━━●───"),
  )
  check_strip(keys, strip)
}

test "a reading that's known, doesn't fit or has no place changes nothing" {
  (keys, notice) = each(
    ("/TP1\rY", known),
    ("/U1.2\rN", known),
    ("/TP2\rY", known),
    ("/J1.2\rY", known),
    ("/TP1\rN", unfit),
    ("/U1.2\rY", unfit),
    ("/TP2\rN", unfit),
    ("/J1.2\rN", unfit),
    ("/TP4\rY", no_place),
    ("/D1.1\rY", no_place),
    ("/TP6\rY", no_place),
    ("/D1\rN", no_place),
  )
  (state, screen) = after("{data_line}y{keys}")
  expect screen.contains(notice) and screen.contains("Probe TP3")
  expect state.hunt == after("{data_line}y").0.hunt
  expect advice_after("{data_line}y{keys}u").starts_with("Probe TP2")
}

// At a via.

test "a via that isn't bare takes no reading" {
  // A part of no real size gives the cursor a way to the via.
  text = "{sensor}part Spot top 20 9 0.001 0.001"
  screen = screen_after("{data_line}y/Spot\rY", text)
  expect screen.contains("Via from top to bottom") and screen.contains(no_place)
  expect advice_after("{data_line}y/Spot\rYu", text).starts_with("Probe TP2")
}

test "opposite readings at a bare via put the break in it, and u takes that back" {
  (first, second, before) = each(
    ("y", "N", "via (29, 13) and TP3: 16.0 mm and 1 via,"),
    ("n", "Y", "TP2 and via (29, 13): 4.0 mm and 1 via,"),
  )
  keys = "{data_line}ynp{first}f{second}"
  expect advice_after(keys, bare_sensor) == "The break is in via (29, 13)."
  check_verdict(keys + "u", before, bare_sensor)
  expect screen_after(keys + each("Y", "N"), bare_sensor).contains(known)
}

test "after p, a flip keeps the cursor on a bare via, though a pad shares its cell" {
  text = """
    pad A top round 0 0 1
    pad B bottom round 200 0 1
    pad Near bottom round 100.7 0 0.5
    via 100 0 0.6 bare
    track top 0.2 0 0 100 0
    track bottom 0.2 100 0 200 0
    """
  expect advice_after(marks + "fpyfN", text) == "The break is in via (100, 0)."
}

// On a side branch.

test "a reading on a side branch counts at its foot" {
  (keys, advice) = each(
    ("yn", "The break is between TP2 and TP3: 20.0 mm and 1 via,"),
    ("yn/TP5\rY", "The break is between TP5's branch and TP3: 6.0 mm with no exposed pad to try."),
    ("yn/TP5\rYuN", "The break is between TP2 and TP5's branch: 14.0 mm and 1 via,"),
    ("/TP5\rY", "Probe TP3 "),
    ("/TP5\rN", "Probe TP2 "),
  )
  expect advice_after(data_line + keys).starts_with(advice)
}

test "two places on one branch read alike" {
  text = a_to_b + stub + "pad T top round 15 3 1\ntrack top 0.2 10 3 15 3"
  (first, second, notice) =
    each(("Y", "Y", known), ("N", "N", known), ("Y", "N", unfit), ("N", "Y", unfit))
  expect screen_after("{marks}/S\r{first}/T\r{second}", text).contains(notice)
}

test "a pad on a loop counts where the route to it last leaves the hunt's" {
  text = """
    pad A top round 0 0 1
    pad B top round 30 0 1
    pad P top round 19 5 1
    pad Q top round 20 3 1
    track top 0.2 0 0 30 0
    track top 0.2 10 0 10 5 20 5 20 0
    """
  check_verdict(marks + "/P\rY", "P's branch and B: 20.0 mm with", text)
  check_verdict(marks + "/Q\rY", "Q's branch and B: 10.0 mm with", text)
}

test "a branch comes after the pad at its foot" {
  check_verdict(marks + "/S\rY", "S's branch and B: 10.0 mm with", a_to_b + stub)
  expect advice_after(marks + "/S\rN", a_to_b + stub).starts_with("Probe M ")
  check_verdict(
    marks + "/S\rNy",
    "M and S's branch: 0.0 mm with no exposed pad to try.",
    a_to_b + stub,
  )
}

test "a branch comes after the pad at its foot on a slanting track, however the distances are rounded" (
  nudges: [u8; 3],
) {
  foot = "10.{Int(nudges[0]).zero_pad(6)} 3.{Int(nudges[1]).zero_pad(4)}"
  text = """
    pad A top round 0.3 0 1
    pad B top round 20 6.1 1
    track top 0.2 0 0 23 6.9{nudges[2]}
    pad M top round {foot} 1
    pad S top round 10 9 1
    track top 0.2 {foot} 10 9
    """
  expect advice_after(marks + "/S\rN", text).starts_with("Probe M ")
}

test "a branch comes after a marked pad at its foot" {
  text = a_to_b + "pad S top round 0 3 1\npad T top round 25 0 1\ntrack top 0.2 0 3 0 0 25 0"
  check_verdict(marks + "/S\rN", "A and S's branch: 0.0 mm with", text)
  expect screen_after(marks + "/T\rN", text).contains(known)
  expect screen_after(marks + "/T\rY", text).contains(unfit)
}

// On a branch from a via.

test "a branch from a via counts on the layer that it leaves by" {
  (keys, verdict) = each(
    ("/T\rY/U\rN", "T's branch and U's branch: 0.0 mm and 1 via,"),
    ("/U\rN/T\rY", "T's branch and U's branch: 0.0 mm and 1 via,"),
    ("/T\rN", "A and T's branch: 10.0 mm with"),
    ("/U\rY", "U's branch and B: 10.0 mm with"),
    ("/V\rY", "V's branch and B: 10.0 mm and 1 via,"),
    ("/V\rN", "A and V's branch: 10.0 mm and 1 via,"),
  )
  check_verdict(marks + keys, verdict, star)
}

test "branches from a via are in the order of their layers" {
  (keys, notice) = each(
    ("/V\rY/T\rY", known),
    ("/V\rN/U\rN", known),
    ("/V\rY/T\rN", unfit),
    ("/V\rN/U\rY", unfit),
    ("/V\rYfN", unfit),
  )
  expect screen_after(marks + keys, star).contains(notice)
}

test "a branch on the power via's third layer leaves that via suspect, whatever it reads" {
  keys = "/J1.1\ra/U1.1\rb/C1.1\rY"
  check_verdict(keys, "C1.1's branch and U1.1: 10.5 mm and 1 via,")
  check_verdict(keys + "uN", "J1.1 and C1.1's branch: 44.1 mm and 2 vias,")
}

test "a branch from a via that the ground line only passes counts at that via" {
  (keys, verdict) = each(
    ("", "J1.4 and C1.2: 87.6 mm and 2 vias,"),
    ("/U1.4\rY", "U1.4's branch and C1.2: 38.1 mm and 1 via,"),
    ("/U1.4\rYuN", "J1.4 and U1.4's branch: 49.6 mm and 1 via,"),
  )
  check_verdict("/J1.4\ra/C1.2\rb{keys}", verdict)
}

test "a bare via may read either way, whatever a branch on its third layer reads" {
  text = star.replace("via 10 0 0.6", "via 10 0 0.6 bare")
  check_verdict(marks + "/V\rYn", "V's branch and via (10, 0): 0.0 mm and 1 via,", text)
  check_verdict(marks + "/V\rNy", "via (10, 0) and V's branch: 0.0 mm and 1 via,", text)
  check_verdict(marks + "n/V\rY", "V's branch and via (10, 0): 0.0 mm and 1 via,", text)
  check_verdict(marks + "y/V\rN", "via (10, 0) and V's branch: 0.0 mm and 1 via,", text)
}
