// A Session runs the view with no terminal.
import ./fixtures { load, sensor }

fn after(keys: Str, text: Str = sensor, size: (Int, Int) = (80, 24)) -> (App, Text) {
  var state = App.of(load(text)) else panic("the board is empty")
  var session = ui.Session.new(size)
  session.send_keys(keys, uses_alt: false)
  frame =
    session.render((edit provider) => with ui.View = edit provider { show(edit state, false) })
  (state, frame.text())
}

fn screen_after(keys: Str, text: Str = sensor) -> Text { after(keys, text).1 }

const crossing = "track top 1 -20 0 20 0\ntrack bottom 1 0 -5 0 5\n"

test "the cursor points at the copper on the side that's in view" {
  expect screen_after("", crossing).contains("Track on top")
  expect screen_after("f", crossing).contains("Track on bottom")
  expect screen_after("jj", crossing).contains("Track on bottom")
  expect screen_after("jjlll", crossing).contains("No copper here")
}

test "x steps through the layers from the side that's in view" {
  expect screen_after("x").contains("TOP side, layer ground")
  expect screen_after("xfx").contains("BOTTOM side, layer power")
  expect screen_after("xxxx") == screen_after("")
}

test "f keeps the cursor on its spot, and a second f restores the screen" {
  keys = each("", "+++hhhk", "--LLJ", "\x1b[1;2D\x1b[A+0")
  expect after(keys + "f").0.camera.cursor == after(keys).0.camera.cursor
  expect screen_after(keys + "f") != screen_after(keys)
  expect screen_after(keys + "ff") == screen_after(keys)
}

test "the arrows do what the letters do" {
  expect screen_after("\x1b[A\x1b[C\x1b[1;2B\x1b[1;2D") == screen_after("klJH")
}

test "the board fills a screen of any size at the start" {
  expect after("", size: (160, 48)).0.camera.scale() * 2 == after("").0.camera.scale()
}

test "zooming and panning stop at their limits" {
  zoom = each("+", "-").repeat(90)
  expect screen_after("{zoom}LLLJJJfl0").contains("BOTTOM")
}

test "Space lights a connection on every layer, and it stays lit as the view changes" {
  keys = each(" ", " f", " ++", " L", " x-")
  screen = screen_after(keys, crossing + "via 0 0 1\npad TP1 bottom round 0 4 1")
  expect screen.contains("Lit: 1 pad and 1 via  TP1")
  expect screen.contains("▓") and screen.contains("~")
  expect not screen.contains("░") and not screen.contains("·")
}

test "copper that merges on the screen is lit separately, at any zoom" {
  zoom = each("", "-----", "++++++++")
  tracks = ["-0.200001", "0", "0.200001"].map(y => "track top 0.2 -20 {y} 20 {y}").join("\n")
  (state, _) = after("{zoom} ", tracks)
  expect state.lit.map(at => state.piece(at).shape.center().y) == [0]
}

test "Space over bare board puts the light out" {
  expect screen_after(" jjlll ", crossing) == screen_after("jjlll", crossing)
}
