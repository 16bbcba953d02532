// Moving a mark partway through a hunt, which carries the readings over.
import ./fixtures { a_to_b, bare_sensor, sensor, stub }
import ./typing { advice_after, after, check_kept, check_verdict, data_line, marks, screen_after }

test "moving a mark against the readings starts the hunt again, and c ends it" {
  expect screen_after(data_line + "yy/TP2\rb").contains("Probe TP1 on the top.")
  expect screen_after(data_line + "yc0") == screen_after("/U1.2\r0")
}

test "a move gives no notice without readings, and another connection or c discards them" {
  (keys, advice) = each(
    ("/TP5\rb", "Probe TP2 "),
    ("yu/TP5\rb", "Probe TP2 "),
    ("y/TP6\rb", "No copper connects J1.2 and TP6, even on a sound board."),
    ("y/TP6\rb/U1.2\rb", "Probe TP2 "),
    ("y/TP6\rb/U1.2\rb/TP5\rb", "Probe TP2 "),
    ("yc" + data_line, "Probe TP2 "),
  )
  (state, screen) = after(data_line + keys)
  expect screen.contains(advice) and state.notice is none
}

// Moving B.

test "when B moves, each reading counts at its place or its foot on the new route" {
  (keys, counts, verdict) = each(
    ("y/TP5\rb", "1 of 1", "TP2 and TP5: 18.0 mm and 1 via,"),
    ("yn/TP5\rb", "2 of 2", "TP2 and TP3's branch: 14.0 mm and 1 via,"),
    ("yn/TP5\rb/U1.2\rb", "2 of 2", "TP2 and TP3: 20.0 mm and 1 via,"),
    ("yy/TP5\rb", "2 of 2", "TP3's branch and TP5: 4.0 mm with no exposed pad to try."),
  )
  check_kept(data_line + keys, counts, "The break is between {verdict}")
}

test "a reading is dropped if the new marks or an older reading make it known" {
  check_kept(data_line + "yn/TP3\rb", "1 of 2", "between TP2 and TP3: 20.0 mm and 1 via,")

  // TP3 and End come to share a foot, so the older reading makes the newer one known.
  text = sensor + "pad End top round 49 13.5 1"
  keys = data_line + "/End\rN/TP3\rN/TP5\rb"
  check_kept(keys, "1 of 2", "Probe TP2 ", text)
  check_verdict(keys + "y", "TP2 and End's branch:", text)
}

test "if one reading doesn't fit the route after a move, all are dropped" {
  check_kept(data_line + "/TP1\rY/TP2\rYb", "0 of 2", "Probe TP1 ")
}

test "a via that has read both ways is still named after B moves" {
  keys = data_line + "ynpyfN/TP5\rb"
  check_kept(keys, "4 of 4", "The break is in via (29, 13).", bare_sensor)
  check_verdict(keys + "u", "via (29, 13) and TP3's branch: 10.0 mm and 1 via,", bare_sensor)
}

// Moving A, or either mark.

test "when A moves to a pad on its own side of the break, the readings count against that" {
  (keys, counts, advice) = each(
    ("yn/TP1\ra", "2 of 2", "The break is between TP2 and TP3: 20.0 mm and 1 via,"),
    ("yn/TP5\ra", "2 of 2", "The break is between TP2's branch and TP3: 6.0 mm with"),
    ("y/TP1\ra", "1 of 1", "Probe TP3 on the top. Is there continuity to TP1?"),
    ("y/TP3\ra", "1 of 1", "The break is between TP2's branch and U1.2: 6.7 mm with"),
    ("n/TP1\ra", "1 of 1", "The break is between TP1 and TP2: 17.3 mm and 1 via,"),
    ("yy/TP2\ra", "1 of 2", "The break is between TP3 and U1.2: 6.7 mm with"),
  )
  check_kept(data_line + keys, counts, advice)
  expect advice_after(data_line + "yn/TP1\rau")
    == "Probe TP3 on the top. Is there continuity to TP1? (y/n)"
}

test "readings that put the break off the new route are all dropped" {
  (keys, counts) = each(("n", "0 of 1"), ("yn", "0 of 2"), ("ny", "0 of 2"))
  check_kept("{data_line}{keys}/TP3\ra", counts, "between TP3 and U1.2: 6.7 mm with")
}

test "readings count the other way round when the hunt comes to start from the other mark" {
  (keys, counts, advice) = each(
    (data_line + "y/TP4\ra", "1 of 1", "Probe TP3 on the top. Is there continuity to U1.2?"),
    (data_line + "yn/TP4\ra", "2 of 2", "between TP3 and TP2: 20.0 mm and 1 via,"),
    (data_line + "yn/TP4\ra/J1.2\ra", "2 of 2", "between TP2 and TP3: 20.0 mm and 1 via,"),
    ("/D1.1\ra/TP1\rby/TP3\ra", "1 of 1", "between TP3 and TP2: 20.0 mm and 1 via,"),
    ("/D1.1\ra/TP1\rby/TP4\rb", "1 of 1", "between D1.1 and TP2: 9.0 mm and 1 via,"),
  )
  check_kept(keys, counts, advice)
}

test "a reading counts the other way round if it was against a pad that's now beyond the break" {
  keys = "/TP2\ra/U1.2\rb/TP1\rN/J1.2\ra"
  check_kept(keys, "1 of 1", "Probe TP2 ")
  check_verdict(keys + "n", "TP1 and TP2:")
}

test "a reading is dropped if the break could be between the old A and the new one" {
  // With the break in TP5's stub, TP2 and TP3 would have continuity to J1.2, and none to TP5.
  check_kept(data_line + "yy/TP5\ra", "0 of 2", "Probe TP3 on the top. Is there continuity to TP5?")
  check_kept("/TP1\ra/U1.2\rby/J1.2\ra", "0 of 1", "Probe TP2 ")
}

test "a reading stays against the pad that it was taken against, through any moves" {
  check_kept(data_line + "y/TP1\ra/J1.2\ra", "1 of 1", "Probe TP3 ")

  // TP2 never had continuity to TP3, though it counted so while B was on U1.2.
  check_kept(data_line + "y/TP3\ra/TP1\rb", "1 of 1", "between TP3 and TP2: 20.0 mm and 1 via,")
}

test "a reading against one pad can tell which side of the break another pad was on" {
  keys = data_line + "y/TP1\ran/TP5\ra"
  check_kept(keys, "2 of 2", "between TP2's branch and TP3: 6.0 mm with")
}

test "readings that leave no copper between two places are kept as they were given" {
  text = "{a_to_b}{stub}pad L top round 3 0 1\npad R top round 17 0 1"
  keys = "{marks}/M\rY/S\rN{each("/L\ra", "/R\rb")}"
  check_kept(keys, "2 of 2", "between M and S's branch: 0.0 mm with", text)
}

// Taking back a kept reading.

test "u takes back the kept readings, newest first, but no mark and no dropped reading" {
  (keys, b, advice) = each(
    ("y/TP5\rbu", "TP5", "Probe TP2 "),
    ("yn/TP5\rb/U1.2\rbu", "U1.2", "Probe TP3 "),
    ("yn/TP3\rbu", "TP3", "Probe TP2 "),
  )
  (state, screen) = after(data_line + keys)
  expect screen.contains(advice)
  expect state.marks.get(:b) == fixtures.pad(state.circuit.value, b)
  expect screen_after(data_line + "yn/TP3\rbuu").contains("There's no reading to take back.")
}

test "a reading that's taken back after a move no longer places the older ones" {
  keys = data_line + "yn/TP5\rau"
  check_kept(keys, "0 of 1", "Probe TP3 ")
  check_verdict(keys + "n", "TP5 and TP3: 10.0 mm with no")
  expect after(keys + "n").0.hunt == after(data_line + "y/TP5\ran").0.hunt
  check_kept("/TP1\ra/U1.2\rbyn/J1.2\rau", "0 of 1", "Probe TP2 ")
}

test "u gives no notice if the older readings all stand" {
  (state, screen) = after(data_line + each("yn/TP1\rau", "y/TP1\ranu"))
  expect state.notice is none and screen.contains("Probe TP3 ")
}
