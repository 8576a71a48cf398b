// One sitting at the terminal, from its first save to its last.
import io
import screen_io { ScreenIo }
import system { unquoted_line }
import terminal
import extra/term_ui as ui
import ./app { App }
import ./autosave
import ./save_file { SaveFile, Unusable }

// How long the program has to finish after a signal such as SIGTERM.
const time_to_stop = 5s

// Plays until the player leaves, and returns the exit code. Fails if the first save does.
pub fn play(take app: App, take file: SaveFile?) -> u8 {
  app.shows_help = true
  ending = run_on_screen(edit app, edit file) catch e {
    if e is Unusable(refusal) { fail refusal }
    return io.report(1, "districts: can't use the terminal: {e}")
  }

  if edit file is some(save) {
    save.finish(app.progress())
    if save.saving is :failed(reason) {
      return io.report(1, "districts: your work isn't saved: {unquoted_line(reason)}")
    }
  }

  match ending {
    :quit => 0
    :interrupted => 130  // as a shell reports Ctrl-C
  }
}

// Takes over the terminal, runs the view until it ends, and then puts the terminal back.
fn run_on_screen(edit app: App, edit file: SaveFile?) -> ui.Ending {
  (ending, received) = terminal.full_screen(time_to_stop, screen => with ScreenIo = screen.io() {
    // This waits until there's a terminal, so that a game that can't start changes no file.
    if edit file is some(save) { save.start(app.progress()) }
    autosave.run_view(edit app, edit file)
  })

  // If a signal stopped the program, it exits by that signal once main has returned.
  if received is some(signal) { Signals.exit_with_signal(signal) }
  ending
}
