// neon [SEED]
//
// Plays Secondhand Neon on the terminal.
import cli
import io
import screen_io { ScreenIo }
import terminal
import unix { SignalKind }
import extra/term_ui as ui
import ./app { App }
import ./palette { Colors }
import ./view

// Secondhand Neon: an anagram game played with the strokes of letters.
data Options {
  seed: Int?,  // start from this seed, to replay a game or to share one
}

Options is cli.Cli { seed as "SEED" }

// A seed that we choose is short, so that it's easy to pass on.
const fresh_seeds = 1_000_000

// How long the program has to finish after a signal such as SIGTERM.
const time_to_stop = 5s

fn run_view(edit app: App) -> ui.Ending {
  options = ui.Options { theme: palette.ui_theme(), uses_mouse: false, uses_alt: false }
  ui.run(edit app, options, (edit draft, edit provider) => with ui.View = edit provider {
    view.show(edit draft)
  })
}

// Takes over the terminal, runs the view until it ends, and then puts the terminal back. Returns
// how it ended, and any signal that stopped it.
fn run_on_screen(edit app: App) -> (ui.Ending, SignalKind?) {
  scheme = palette.scheme_for(terminal.palette(:output))
  terminal.full_screen(time_to_stop, screen => with ScreenIo = screen.io(), Colors = scheme {
    run_view(edit app)
  })
}

fn main() -> u8 {
  options = cli.read<Options>("neon") catch e { return cli.report(e) }
  var app = App(options.seed else Random.below(fresh_seeds))
  (how_it_ended, received) = run_on_screen(edit app) catch e {
    return io.report(1, "neon: can't use the terminal: {e}")
  }

  match received {
    // The program exits by that signal once main has returned.
    some(signal) => Signals.exit_with_signal(signal)
    // A player who left is given the seed, to start that game again.
    none => Console.print("Seed {app.seed}.")
  }

  match how_it_ended {
    :quit => 0
    :interrupted => 130  // as a shell reports Ctrl-C
  }
}
