// idioms
//
// Plays Nothing to Declare but Idioms on the terminal.
import cli
import io
import screen_io { ScreenIo }
import terminal
import extra/term_ui as ui
import ./app { App, fresh_seeds }
import ./posting { Posting }
import ./puzzle { Seed }
import ./view

// A language puzzle at a customs desk.
data Options {
  posting: Posting = :footbridge,  // how hard the language is
  seed: Seed?,                     // play the language with this number
}

Options is cli.Cli { posting as "--posting" }

// How long the program has to finish after a signal such as SIGTERM.
const time_to_stop = 5s

const keys_only = ui.Options { uses_mouse: false, uses_alt: false }

// Takes over the terminal, runs the view until it ends, and then puts the terminal back.
fn run_on_screen(edit app: App) -> ui.Ending {
  (ending, received) = terminal.full_screen(time_to_stop, screen => with ScreenIo = screen.io() {
    ui.run(edit app, keys_only, (edit draft, edit provider) => with ui.View = edit provider {
      view.show(edit draft)
    })
  })

  // If a signal stopped the program, it exits by that signal once main has returned.
  if received is some(signal) { Signals.exit_with_signal(signal) }
  ending
}

fn main() -> u8 {
  options = cli.read<Options>("idioms") catch e { return cli.report(e) }
  var app = App.new(options.posting, options.seed else Random.below(fresh_seeds))
  ending = run_on_screen(edit app) catch e {
    return io.report(1, "idioms: can't use the terminal: {e}")
  }

  match ending {
    :quit => 0
    :interrupted => 130  // as a shell reports Ctrl-C
  }
}
