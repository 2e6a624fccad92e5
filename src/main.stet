// reach MAP
//
// Shows how many residents live within a walk of the bus, as a planner moves stops and draws
// crossings.
import cli
import io
import screen_io { ScreenIo }
import system
import terminal
import extra/term_ui as ui
import ./app { App }
import ./storage
import ./view

// Shows how many residents live within a walk of the bus.
data Options {
  map: cli.File,  // a folder of CSV sheets
}

Options is cli.Cli { map as "MAP" }

// How long the program has to finish after a signal such as SIGTERM.
const time_to_stop = 5s

// Takes over the terminal, runs the view until it ends, and then puts the terminal back.
fn run_on_screen(edit app: App, folder: Path) -> ui.Ending {
  keys_only = ui.Options { uses_mouse: false, uses_alt: false }
  (ending, received) = terminal.full_screen(time_to_stop, screen => with ScreenIo = screen.io() {
    ui.run(edit app, keys_only, (edit draft, edit provider) => with ui.View = edit provider {
      view.show(edit draft, folder)
    })
  })

  // If a signal stopped the program, it exits by that signal once main has returned.
  if received is some(signal) { Signals.exit_with_signal(signal) }
  ending
}

fn main() -> u8 {
  options = cli.read<Options>("reach") catch e { return cli.report(e) }
  folder = options.map.path()
  town = storage.load_town(folder) catch e {
    return io.report(1, "reach: {system.unquoted_line(e.message)}")
  }

  var app = App.new(town)
  ending = run_on_screen(edit app, folder) catch e {
    return io.report(1, "reach: can't use the terminal: {e}")
  }

  match ending {
    :quit => 0
    :interrupted => 130  // as a shell reports Ctrl-C
  }
}
