// Runs the App's search on another thread, so that the view goes on reading keys.
//
// The search works on a copy of the App, which then takes its place. So the view mustn't change
// anything that matters while there's a search.
import cores
import tasks
import extra/term_ui as ui
import ./app { App }

// This is woken when a search starts or ends.
pub const changed = tasks.Notify.new()

pub shared port Searches = Handoff { start, take_started, finish, take_finished, is_busy }

pub type Handoff { started: App? = none, finished: App? = none, is_searching: Bool = false }

pub fn Handoff.new() -> Handoff { Handoff {} }

fn Handoff.start(edit self, take app: App) {
  (@started, @is_searching) = (app, true)
  changed.wake_all()
}

fn Handoff.finish(edit self, take app: App) {
  (@finished, @is_searching) = (app, false)
  changed.wake_all()
}

fn Handoff.take_started(edit self) -> App? { @started.take() }

fn Handoff.take_finished(edit self) -> App? { @finished.take() }

fn Handoff.is_busy(self) -> Bool { @is_searching }

// Does each search until it's canceled, which also stops one that's under way.
pub fn work() {
  while changed.wait_for_item(() => Searches.take_started()) is :ok(app) {
    // As with a panic in the view, one here costs the player just that key.
    found = tasks.isolated(() => cores.compute(() => searched(app))) catch _ { given_up(app) }
    Searches.finish(found else return)
  }
}

fn searched(take app: App) -> App {
  app.run_search()
  app
}

fn given_up(take app: App) -> App {
  app.search = none
  app
}

// Call this in each pass of the view. The timer is an event of its own, so the App isn't replaced
// halfway through a key.
pub fn attend(edit app: App) {
  if app.search is not none and not Searches.is_busy() and ui.every("search", 1ms) {
    advance(edit app)
  }
}

// Waits for the search once the view has ended, and gives up if it takes longer than `time`.
pub fn catch_up(edit app: App, time: Duration) {
  tasks.limit_waits(time, () => {
    while app.search is not none and changed.wait_until(() => not Searches.is_busy()) {
      advance(edit app)
    }
  })
}

fn advance(edit app: App) {
  if Searches.take_finished() is some(found) { app = found }
  if app.search is not none { Searches.start(app) }
}
