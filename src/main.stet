// copper FILE
//
// Loads a board, and shows it on the terminal until the user quits.
import cli
import io
import screen_io { ScreenIo }
import system
import terminal
import extra/term_ui as ui
import ./app { App }
import ./board_file
import ./circuit { Circuit }
import ./view

// Shows a circuit board, follows its copper, and suggests where to probe for a break.
data Options {
  file: cli.File,  // the board's pads, tracks, parts and vias
}

Options is cli.Cli { file as "FILE" }

// How long the program has to finish after a signal such as SIGTERM.
const time_to_stop = 5s

// Takes over the terminal, runs the view until it ends, and then puts the terminal back.
fn run_on_screen(edit app: App) -> ui.Ending {
  has_color = terminal.palette(:output) is :ansi256 | :true_color
  options = ui.Options { uses_mouse: false, uses_alt: false }
  (ending, received) = terminal.full_screen(time_to_stop, screen => with ScreenIo = screen.io() {
    ui.run(edit app, options, (edit draft, edit provider) => with ui.View = edit provider {
      view.show(edit draft, has_color)
    })
  })

  // If a signal stopped the program, it exits by that signal once main has returned.
  if received is some(signal) { Signals.exit_with_signal(signal) }
  ending
}

fn main() -> u8 {
  options = cli.read<Options>("copper") catch e { return cli.report(e) }
  text = io.read_text(options.file.path()) catch e { return io.report(1, "copper: {e}") }
  listed = board_file.parse(text) catch e {
    return io.report(1, "copper: line {e.line_number}: {system.unquoted_line(e.reason)}")
  }

  var app = App.of(Circuit.new(listed)) else return io.report(1, "copper: the board is empty")
  ending = run_on_screen(edit app) catch e {
    return io.report(1, "copper: can't use the terminal: {e}")
  }

  match ending {
    :quit => 0
    :interrupted => 130  // as a shell reports Ctrl-C
  }
}
