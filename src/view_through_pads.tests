// Probing and marking through pads, whose barrels may be cracked.
import ./fixtures { connector_board, pin_board, without_connector }
import ./typing { advice_after, check_kept, check_verdict, known, screen_after, to_pin, unfit }

// The route meets J on an inner layer, and both of J's faces are exposed and have branches.
const inner_pin = """
  inner mid
  pad A through round 0 0 1
  pad J through round 20 0 1.5
  pad T top round 20 5 1
  pad T2 top round 20 10 1
  pad U bottom round 20 -5 1
  pad V through round 25 0 1
  track mid 0.3 0 0 20 0 25 0
  track top 0.3 20 0 20 10
  track bottom 0.3 20 0 20 -5
  """

test "a through pad reads both ways only if both of its faces are exposed" {
  keys = "/S\ra/P1\rbpyN"
  expect screen_after(keys, connector_board).contains(unfit)
  check_verdict(keys + "0", "J and P1: 10.0 mm and 1 via,", connector_board)
  expect advice_after(keys + "u", connector_board).starts_with("Probe J ")
  expect advice_after(keys, without_connector(connector_board)) == "The break is in J."
}

// Marking one.

test "a marked through pad is suspect, and a branch from it counts on its layer" {
  (keys, verdict) = each(
    (to_pin + "y", "P and J: 10.0 mm and 1 via,"),
    (to_pin + "y/Q\rY", "Q's branch and J: 0.0 mm and 1 via,"),
    (to_pin + "y/Q\rN", "P and Q's branch: 10.0 mm with no"),
    ("/J\ra/A\rbn/Q\rN", "J and Q's branch: 0.0 mm and 1 via,"),
    ("/J\ra/A\rbn/Q\rY", "Q's branch and P: 10.0 mm with no"),
  )
  check_verdict(keys, verdict, pin_board)
}

test "a marked through pad isn't suspect if it can be probed only on the route's layer" {
  text = pin_board.replace("CONN bottom", "CONN top")
  check_verdict(to_pin + "y", "P and J: 10.0 mm with no", text)
  expect screen_after(to_pin + "y/Q\rY", text).contains(unfit)
}

test "the marks being parted is a reading at a marked through pad, and on the face beyond it" {
  (keys, notice) = each(
    (to_pin + "y/J\rY", unfit),
    (to_pin + "y/J\rN", known),
    (to_pin + "y/E\rY", unfit),
    (to_pin + "y/E\rN", known),
    ("/J\ra/A\rbn/J\rN", unfit),
    ("/J\ra/A\rbn/E\rN", unfit),
    ("/J\ra/A\rbn/E\rY", known),
  )
  expect screen_after(keys, pin_board).contains(notice)
}

test "a marked through pad with two exposed faces can read both ways" {
  (keys, opposite, verdict) = each(
    (to_pin + "y", "/J\rY", "P and J: 10.0 mm and 1 via,"),
    ("/J\ra/A\rbn", "/J\rN", "J and P: 10.0 mm and 1 via,"),
  )
  text = without_connector(pin_board)
  expect advice_after(keys + opposite, text) == "The break is in J."
  check_verdict(keys + each("", opposite + "u"), verdict, text)
}

test "N at A puts the break in it if it's a through pad with two faces, and u takes that back" {
  keys = "/OUT1\ra/U1.8\rb"
  check_verdict(keys, "OUT1 and U1.8: 9.5 mm and 1 via,")
  expect advice_after(keys + "/OUT1\rN") == "The break is in OUT1."
  expect advice_after(keys + "/OUT1\rNu") == advice_after(keys)
}

test "if the route meets a marked pad on an inner layer, either face may be the dead one" {
  (live, dead) = each(("T", "U"), ("U", "T"))
  keys = each(to_pin, "/J\ra/A\rb") + each("/{live}\rY/{dead}\rN", "/{dead}\rN/{live}\rY")
  check_verdict(keys, "{live}'s branch and {dead}'s branch: 0.0 mm and 1 via,", inner_pin)
}

test "at a marked pad met on an inner layer, one branch reads alike, and only that layer clears it" {
  (keys, shown) = each(
    ("/T\rY/T2\rY", known),
    ("/T\rY/T2\rN", unfit),
    ("/T\rN/T2\rY", unfit),
    ("/T\rN", "A and T's branch: 20.0 mm and 2 vias,"),
    ("/V\rN", "A and V's branch: 20.0 mm and 1 via,"),
  )
  expect screen_after(to_pin + keys, inner_pin).contains(shown)
}

// Moving a mark to one, or off it.

test "moving B to a cracked pin keeps the readings that led to it" {
  keys = "/A\ra/E\rb/P\rY/Q\rY/J\rN/J\rb"
  check_kept(keys, "2 of 3", "between Q's branch and J: 0.0 mm and 1 via,", pin_board)
}

test "moving A off a through pad keeps the readings that were taken against it" {
  text = each(connector_board, without_connector(connector_board))
  verdict = "between P2 and P3: 10.0 mm with no"
  (readings, counts, advice) = each(
    ("yn", "2 of 2", verdict),
    ("/P1\rY/P2\rY/P3\rN", "3 of 3", verdict),
    ("y", "0 of 1", "Probe P1 "),
  )
  keys = "/J\ra/E\rb{readings}/S\ra"
  check_kept(keys, counts, advice, text)
  expect screen_after(keys, text).contains("@") == (readings == "y")
}

test "readings against a hidden pad are kept when the route comes to go through it" {
  text = """
    pad A top round 0 0 1 covered
    pad H through round 10 0 1 covered
    pad M bottom round 15 0 1
    pad B bottom round 20 0 1 covered
    track top 0.2 0 0 10 0
    track bottom 0.2 10 0 20 0
    """
  check_kept("/H\ra/B\rbn/A\ra", "1 of 1", "between A and M: 15.0 mm and 1 via,", text)
}
