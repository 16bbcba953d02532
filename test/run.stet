// Hunts for a break on a board of 100,000 pieces of copper, and on large pours, by typing into the
// built program, PROGRAM, on a terminal of its own.
import exec
import io
import net
import settings
import tasks
import extra/tui

// Plays the program's output on `screen`, which is a terminal emulator, until that shows `text`.
fn wait_for(terminal: net.Conn, edit screen: tui.Pane, text: Str) {
  while not screen.frame(0).text().contains(text) {
    output = tasks.limit_waits(10s, () => terminal.next()) catch _ { none }
    _ = screen.push(output else panic("it didn't show {text}, but {screen.frame(0).text()}"))
  }
}

// One connection that winds through pads P0 to P19999, in 100 rows, and dives under the board
// after each. Every fourth pad is under a part.
fn winding_board() -> Text {
  var text = ""
  for number in 0..20_000 {
    (x, y) = pad_center(number)
    (next_x, next_y) = pad_center(number + 1)
    text.add("pad P{number} top round {x} {y} 1\n")
    text.add("track top 0.2 {x} {y} {x + 1} {y + 1}\nvia {x + 1} {y + 1} 0.5\n")
    text.add("track bottom 0.2 {x + 1} {y + 1} {next_x} {next_y}\nvia {next_x} {next_y} 0.5\n")
    if number % 4 == 2 { text.add("part U{number} top {x} {y} 2 2\n") }
  }

  text
}

fn pad_center(number: Int) -> (Int, Int) {
  (row, step) = (number / 200, number % 200)
  (3 * if row % 2 == 0 { step } else { 199 - step }, 3 * row)
}

// Both sides are poured with 1,000 overlapping tracks, and stitched by 4,900 vias. Pad M is on the
// way from A to B, and pad Edge is where the tracks begin.
fn poured_board() -> Text {
  var text = "pad A top round 500 0 1\npad B top round 500 999 1\n"
  text.add("pad M top round 500 300 1\npad Edge top round 0 500 1\n")
  for y in 0..1000 {
    for side in ["top", "bottom"] { text.add("track {side} 1.25 0 {y} 1000 {y}\n") }
  }

  for number in 0..4900 {
    text.add("via {14 * (number % 70)} {14 * (number / 70)} 3\n")
  }

  text
}

// A pour of 400 tracks that fan out from one point, with a pad at each outer corner.
fn fanned_board() -> Text {
  var text = "pad A top round 100 -200 1\npad B top round 100 199 1\n"
  for y in -200..200 { text.add("track top 1 0 0 100 {y}\n") }
  text
}

fn main() {
  play(winding_board(), [
    ("/P0\ra/P19200\rb", "Probe P9600 on the top"),
    ("yn", "Probe P12000 on the top"),
    ("f", "BOTTOM"),
    ("nnnnnnnnnnnn", "P9600 and P9601: 3.7 mm and 2 vias,"),
    ("/P9000\ra", "Readings kept: 14 of 14."),
    ("/P9700\rb", "Readings kept: 8 of 14."),
    ("/P9602\ra", "Readings kept: 0 of 8."),
  ])

  // Every via is bare, and the pads past the second mark are on a branch of 45,000 pieces.
  play(winding_board().replace(" 0.5\n", " 0.5 bare\n"), [
    ("/P0\ra/P11000\rb", "Probe via (297, 81) on the top"),
    ("/P19999\rN", "That's already known."),
    ("/P9600\rY/P9601\rN", "Probe via (1, 145) on the top"),
    ("pyfN", "The break is in via (1, 145)."),
    ("/P19999\rb", "Readings kept: 4 of 4."),
  ])

  // The marks are through pads. After the move, one reading is placed only by the next.
  pins = "pad In through round -5 0 1\npad Out through round -5 297 1\n"
  leads = "track top 0.2 -5 0 0 0\ntrack top 0.2 -5 297 0 297\n"
  play(winding_board() + pins + leads, [
    ("/In\ra/Out\rb", "continuity to In?"),
    ("/In\rN", "The break is in In."),
    ("u/P1\ra", "continuity to P1?"),
    ("yn/In\ra", "Readings kept: 2 of 2."),
    ("u", "Readings kept: 0 of 1."),
    ("/Out\rY", "The break is in Out."),
  ])

  play(poured_board(), [
    ("/A\ra/B\rb", "Probe M on the top"),
    ("p", "B, 999.0 mm"),
    ("y/Edge\rN", "M and Edge's branch: 199.0 mm"),
    ("b", "Readings kept: 1 of 2."),
  ])

  play(fanned_board(), [("/A\ra/B\rb", "The break is between A and B")])
}

// Each step has some keys to type, and a text that the screen then has to show.
fn play(board: Str, steps: [(Str, Str)]) {
  program = settings.program("PROGRAM") else panic("PROGRAM isn't set")
  options = exec.Start {
    input: :terminal,
    output: :terminal,
    rows: 24,
    columns: 80,
    input_permit: exec.any_input(),
  }

  io.save("a.board", board)
  :started(child) = exec.start("{program} a.board", options) else panic("it didn't start")
  terminal = Exec.stream(child, :input) else panic("it has no terminal")
  var screen = tui.Pane.new(80, 24, 0)
  wait_for(terminal, edit screen, "TOP")
  for (keys, shown) in steps {
    terminal.add(keys.bytes)
    wait_for(terminal, edit screen, shown)
  }

  terminal.add("q".bytes)

  // Read to the end, since it can't end while the terminal's buffer is full.
  while tasks.limit_waits(10s, () => terminal.next()) is not none {}
  if not exec.wait_for_end(child) is :exited(0) { panic("it didn't end cleanly") }
}
