// Looking around a board. The tests of a hunt's keys are in the files named view_….tests.
import ./fixtures { crossing, sensor }
import ./typing { after, data_line, screen_after }

type Choices = List<u8> where it.size <= 24

fn pad_after(keys: Str, text: Str = sensor) -> Text? {
  (state, _) = after(keys, text)
  state.piece(try state.piece_at_cursor()).pad_name()
}

// Moving, zooming and flipping.

test "the board fills a screen of any size at the start" {
  expect after("", size: (160, 48)).0.camera.scale() * 2 == after("").0.camera.scale()
}

test "the cursor points at the copper on the side that's in view" {
  expect screen_after("", crossing).contains("Track on top")
  expect screen_after("f", crossing).contains("Track on bottom")
  expect screen_after("jj", crossing).contains("Track on bottom")
  expect screen_after("jjlll", crossing).contains("No copper here")
}

test "the cursor points at a pad before a via, and at a via before a track" {
  under = "track top 1 -20 0 20 0\nvia 1 0 4\n"
  expect screen_after("", under).contains("Via from top")
  expect screen_after("", under + "pad P top round 2 0 6").contains("Pad P on top")
}

test "the arrows do what the letters do" {
  expect screen_after("\x1b[A\x1b[C\x1b[1;2B\x1b[1;2D") == screen_after("klJH")
}

test "= zooms in as + does" {
  expect screen_after("=") == screen_after("+") and screen_after("=") != screen_after("")
}

test "zooming and panning stop at their limits" {
  zoom = each("+", "-").repeat(90)
  expect screen_after("{zoom}LLLJJJfl0").contains("BOTTOM")
}

test "f keeps the cursor on its spot, and a second f restores the screen" {
  keys = each("", "+++hhhk", "--LLJ", "\x1b[1;2D\x1b[A+0")
  expect after(keys + "f").0.camera.cursor == after(keys).0.camera.cursor
  expect screen_after(keys + "f") != screen_after(keys)
  expect screen_after(keys + "ff") == screen_after(keys)
}

test "x steps through the layers from the side that's in view" {
  expect screen_after("x").contains("TOP side, layer ground")
  expect screen_after("xfx").contains("BOTTOM side, layer power")
  expect screen_after("xxxx") == screen_after("")
}

test "parts and pads on the side in view are named when there's room" {
  expect screen_after("").contains("U1") and not screen_after("").contains("C1")
  expect screen_after("f").contains("C1") and not screen_after("f").contains("U1")
  expect screen_after("++").contains("TP5") and not screen_after("").contains("TP5")
}

// Lighting a connection.

test "Space lights a connection on every layer, and it stays lit as the view changes" {
  keys = each(" ", " f", " ++", " L", " x-")
  screen = screen_after(keys, crossing + "via 0 0 1\npad TP1 bottom round 0 4 1")
  expect screen.contains("Lit: 1 pad and 1 via  TP1")
  expect screen.contains("▓") and screen.contains("~")
  expect not screen.contains("░") and not screen.contains("·")
}

test "copper that merges on the screen is lit separately, at any zoom" {
  zoom = each("", "-----", "++++++++")
  tracks = ["-0.200001", "0", "0.200001"].map(y => "track top 0.2 -20 {y} 20 {y}").join("\n")
  (state, _) = after("{zoom} ", tracks)
  expect state.lit.map(at => state.piece(at).shape.center().y) == [0]
}

test "Space over bare board puts the light out" {
  expect screen_after(" jjlll ", crossing) == screen_after("jjlll", crossing)
}

test "a lit pad on the far side stands out from its track" {
  expect screen_after(data_line).contains("*") and not screen_after("/TP6\r ").contains("*")
}

// Going to a pad or a part.

test "/ finds a pad or a part, and turns the board over if it has to" {
  (name, side, described) = each(
    ("tp1", "TOP", "Pad TP1 on top, exposed on the top"),
    ("TP2", "BOTTOM", "Pad TP2 on bottom, exposed on the bottom"),
    ("j1.2", "BOTTOM", "Pad J1.2 from top to bottom, exposed on the bottom"),
    ("OUT1", "TOP", "Pad OUT1 from top to bottom, exposed on both sides"),
    ("D1.1", "TOP", "Pad D1.1 on top, not exposed"),
    ("c1", "BOTTOM", "x 56.000  y 4.000"),
  )
  screen = screen_after("+++++/{name}\r")
  expect screen.contains(side) and screen.contains(described)
}

test "/ brings a hidden pad's layer to the front" {
  text = "inner middle\npad I middle round 0 0 1\npad C bottom round 5 0 1 covered"
  expect screen_after("/I\r", text).contains("TOP side, layer middle")
  expect screen_after("/C\r", text).contains("BOTTOM side, layer bottom")
}

test "/ ignores spaces around a name, and does nothing with only spaces" {
  expect screen_after("/ tp1 \r") == screen_after("/TP1\r")
  expect screen_after("/  \r") == screen_after("")
}

test "an exact name wins, even if another pad lies over it" {
  name = each("v", "V")
  expect screen_after("/{name}\r", "pad v top round 0 0 1\npad V top round 0 0 1")
    .contains("Pad {name} ")
}

test "letters in a name aren't commands, and a failed search changes nothing" {
  expect screen_after("/fq+\r").contains("No pad or part is named fq+.")
  expect screen_after("/fq+\rl") == screen_after("l")
  expect screen_after("/TP1\x1bl") == screen_after("l")
}

test "Tab goes right on the screen, and keeps to the lit pads" {
  expect pad_after("/TP4\r\t") == "TP6" and pad_after("/TP4\r \t") == "TP2"
  expect pad_after("/TP4\r\x1b[Z") == "TP1" and pad_after("/TP4\rf\t") == "TP1"
  expect pad_after("/U1.2\r \t") == "J1.2"
}

test "Tab keeps to two lit pads, but leaves a lone one" {
  text =
    "pad L top round 0 0 1\npad M top round 5 3 1\npad R top round 9 0 1\ntrack top 0.2 0 0 9 0"
  expect pad_after("/L\r \t", text) == "R" and pad_after("/M\r \t", text) == "R"
}

test "Tab reaches each of several pads at one spot" {
  stack = "pad A top round 0 0 1\npad B bottom round 0 0 1\npad C top round 0 0 1"
  expect [1, 2, 3].filter_map(count => pad_after("\t".repeat(count), stack)) == ["B", "C", "A"]
}

// Asking for help.

test "? lists the keys, which do nothing until the list is closed" {
  expect screen_after("?").contains("flip the board")
  expect screen_after("?").contains("Y N ")
  expect screen_after("?").contains("A via that may be the break is red.")
  expect screen_after("?f\x1b") == screen_after("")
}

test "q closes the help" { expect screen_after("?q") == screen_after("") }

// Typing any keys at all.

test "looking around changes neither the light, nor the marks, nor the readings" (
  choices: Choices,
) {
  looks: List<Str> = ["h", "K", "+", "-", "0", "f", "x", "\t", "p", "/C1\r", "/TP6\r", "??"]
  (before, _) = after(data_line + "y")
  (state, _) = after(data_line + "y" + choices.map(choice => looks[choice % looks.size]).join(""))
  expect state.lit == before.lit and state.marks == before.marks and state.hunt == before.hunt
}

test "no keys make it panic, on any board or screen" (
  seed: u64,
  choices: List<u8>,
  columns: u8,
  rows: u8,
) {
  keys = "hjklHJKL+-0fx \t\t\taabbcpynYYNNu/\r\x1b?".char_list()
  var typed = ""
  for choice in choices { typed.push_char(keys[choice % keys.size]) }
  (state, _) = after(typed, fixtures.random_board(seed), (columns % 50, rows % 16))
  expect state.camera.screen.has(state.camera.cursor_cell())
}
