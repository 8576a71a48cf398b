// Lends the save file to the view, so that each change is saved before it's drawn.
import extra/term_ui as ui
import ./app { App }
import ./background
import ./save_file { SaveFile, Saving }

// How long leaving waits for a search, so that the last keys are saved too.
const time_to_catch_up = 1.5s

// The view runs as a task, which can only reach the save file through a port. A port's methods
// can't wait for the disk, so the file is taken out for each use, and put back.
shared port Saves = Slot { exchange }

type Slot { file: SaveFile? }

fn Slot.exchange(edit self, take file: SaveFile?) -> SaveFile? { replace(edit @file, file) }

// Runs the view until it ends. With no file, nothing is saved, and leaving waits for nothing.
pub fn run_view(edit app: App, edit file: SaveFile?) -> ui.Ending {
  wait = if file is none { none } else { time_to_catch_up }
  with Saves = Slot { file: file.take() } {
    ending = background.run_view(edit app, wait, shown => save(shown))
    file = Saves.exchange(none)
    ending
  }
}

fn save(app: App) -> Saving {
  var file = Saves.exchange(none) else return :off
  file.keep(app.progress())
  saving = copy file.saving
  _ = Saves.exchange(file)
  saving
}
