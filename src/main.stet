// districts [--map N] [--seed N]
//
// Runs the puzzle on the terminal until the player quits.
import cli
import io
import screen_io { ScreenIo }
import terminal
import extra/term_ui as ui
import ./app { App }
import ./level { Level }
import ./view

// Draw the Districts: trade cells between districts to change who wins.
data Options {
  map: Int = 1,  // start at this map
  seed: u32?,    // get the same counties as everyone else with this seed
}

Options is cli.Cli { map as "--map N", seed as "--seed N" }

// A seed that the program picks is short, so that it's easy to read out to a class.
const picked_seeds = 100_000

// How long the program has to finish after a signal such as SIGTERM.
const time_to_stop = 5s

// Takes over the terminal, runs the view until it ends, and then puts the terminal back.
fn run_on_screen(edit app: App) -> ui.Ending {
  (ending, received) = terminal.full_screen(time_to_stop, screen => with ScreenIo = screen.io() {
    ui.run(
      edit app,
      ui.Options { uses_mouse: false, uses_alt: false },
      (edit draft, edit provider) => with ui.View = edit provider { view.show(edit draft) },
    )
  })

  // If a signal stopped the program, it exits by that signal once main has returned.
  if received is some(signal) { Signals.exit_with_signal(signal) }
  ending
}

fn main() -> u8 {
  options = cli.read<Options>("districts") catch e { return cli.report(e) }
  first_level = Level.numbered(options.map)
    else return cli.report(cli.invalid("districts", "--map has to be from 1 to {Level.all.size}"))

  var app = App(first_level, options.seed else u32(Random.below(picked_seeds)))
  app.shows_help = true
  ending = run_on_screen(edit app) catch e {
    return io.report(1, "districts: can't use the terminal: {e}")
  }

  match ending {
    :quit => 0
    :interrupted => 130  // as a shell reports Ctrl-C
  }
}
