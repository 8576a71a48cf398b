// A job that may take seconds, and what the screen says meanwhile. A key only asks for a search,
// and src/background runs it.
import extra/term_ui as ui
import extra/tui { Run }
import ./app { App }
import ./palette

// A quicker search says nothing, so that the screen doesn't flicker.
const slow_search = 750ms

pub table Job    | sought: Str {
  another_county | "a county"
  next_map       | "a county"
  previous_map   | "a county"
  hint           | "a hint"
}

pub fn Job.run(self, take app: App) -> App {
  match self {
    :another_county => app.another_county()
    :next_map => app.next_map()
    :previous_map => app.previous_map()
    :hint => app.game.ask_for_hint()
  }

  app
}

// A job that's been asked for, and hasn't ended yet.
pub type Search { pub readonly job: Job, is_slow: Bool = false }

pub fn Search.new(job: Job) -> Search { Search { job } }

// The notice covers the line of keys, which do nothing for now. The largest map leaves no row free.
pub fn Search.show_notice(edit self) {
  if ui.every("slow search", slow_search) { @is_slow = true }
  if not @is_slow { return }

  ui.overlay(:bottom_left, width: :fill, () => {
    ui.styled_text([
      Run { text: "Looking for {@job.sought}...", style: palette.strong },
      Run { text: "  q quit", style: palette.faint },
    ])
  })
}
