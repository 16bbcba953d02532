// Types keys into the view and reads the screen back, for the view's tests. A Session runs the view
// with no terminal.
import extra/term_ui as ui
import ./app { App }
import ./fixtures { load, sensor }
import ./view

// Keys that mark the ends of the sensor board's data line, the pads A and B, and the pads A and J.
pub const data_line = "/J1.2\ra/U1.2\rb"
pub const marks = "/A\ra/B\rb"
pub const to_pin = "/A\ra/J\rb"

// The notices for a reading that's refused.
pub const no_place = "Y and N need a hunt, and an exposed pad or bare via on its connection."
pub const known = "That's already known."
pub const unfit = "That doesn't fit one break on the route."

// The state and the screen after these keys, on the board that `text` lists.
pub fn after(keys: Str, text: Str = sensor, size: (Int, Int) = (80, 24)) -> (App, Text) {
  var state = App.of(load(text)) else panic("the board is empty")
  var session = ui.Session.new(size)
  session.send_keys(keys, uses_alt: false)
  frame =
    session.render((edit provider) => with ui.View = edit provider { view.show(edit state, false) })
  (state, frame.text())
}

pub fn screen_after(keys: Str, text: Str = sensor) -> Text { after(keys, text).1 }

// The lines between the route and the keys.
pub fn advice_in(screen: Str) -> List<Text> {
  lines = screen.lines()
  route = lines.find_where(line => line.starts_with("Route:")) else panic("there's no route")
  keys = lines.find_where(line => line.starts_with("p go to")) else panic("there are no keys")
  lines[route + 1..keys].filter(line => not line.is_blank()).map(line => "{line}")
}

pub fn advice_after(keys: Str, text: Str = sensor) -> Text {
  advice_in(screen_after(keys, text)).join(" ")
}

// Checks how the verdict goes on after "The break is between".
pub fn check_verdict(keys: Str, start: Str, text: Str = sensor) {
  expect advice_after(keys, text).starts_with("The break is between {start}")
}

// Checks the notice that the last key gave, and that the advice has these words.
pub fn check_kept(keys: Str, counts: Str, advice: Str, text: Str = sensor) {
  expect screen_after(keys, text).contains("Readings kept: {counts}.")
  expect advice_after(keys + "0", text).contains(advice)
}

// Checks the route's strip in a hunt along five pads, X0 to X40, after these keys.
pub fn check_strip(keys: Str, strip: Str) {
  pads = [0, 10, 20, 30, 40].map(x => "pad X{x} top round {x} 0 1").join("\n")
  (_, screen) = after("/X0\ra/X40\rb{keys}", "track top 0.2 0 0 40 0\n{pads}", (35, 11))
  expect screen.contains("Route: X0 {strip} X40, 40.0 mm")
}
