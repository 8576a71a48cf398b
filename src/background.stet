// Runs the App's search on another thread, so that the view goes on reading keys.
//
// The search works on a copy of the App, which then takes its place. So the view mustn't change
// anything that matters while there's a search. The keys that it holds back are kept here, and
// given to it afterward.
import cores
import screen_io { ScreenIo }
import tasks
import extra/term_ui as ui
import extra/tui { Event }
import ./app { App }
import ./view

// This is woken when a search starts or ends.
pub const changed = tasks.Notify.new()

pub shared port Searches = Handoff {
  start,
  take_started,
  finish,
  take_finished,
  is_busy,
  keep_key,
  next_key,
  drop_keys,
}

// What a key does can depend on the size of the terminal that it was typed at.
pub type TypedKey { event: Event, size: (Int, Int) }

pub type Handoff {
  started: App? = none,
  finished: App? = none,
  is_searching: Bool = false,
  keys: Deque<TypedKey> = Deque(),
}

pub fn Handoff.new() -> Handoff { Handoff {} }

fn Handoff.start(edit self, take app: App) {
  (@started, @is_searching) = (app, true)
  changed.wake_all()
}

fn Handoff.finish(edit self, take app: App) {
  (@finished, @is_searching) = (app, false)
  changed.wake_all()
}

fn Handoff.take_started(edit self) -> App? { @started.take() }

fn Handoff.take_finished(edit self) -> App? { @finished.take() }

fn Handoff.is_busy(self) -> Bool { @is_searching }

fn Handoff.keep_key(edit self, take key: TypedKey) { @keys.push_back(key) }

fn Handoff.next_key(edit self) -> TypedKey? { @keys.pop_front() }

fn Handoff.drop_keys(edit self) { @keys.clear() }

// Does each search until it's canceled, which also stops one that's under way.
pub fn work() {
  while changed.wait_for_item(() => Searches.take_started()) is :ok(app) {
    // As with a panic in the view, one here costs the player just that key.
    found = tasks.isolated(() => cores.compute(() => searched(app))) catch _ { given_up(app) }
    Searches.finish(found else return)
  }
}

fn searched(take app: App) -> App {
  app.run_search()
  app
}

fn given_up(take app: App) -> App {
  app.search = none
  app
}

// Call this at the start of each pass of the view.
pub fn attend(edit app: App) {
  ui.intercept_keys(event => {
    if app.search is not none { Searches.keep_key(TypedKey { event, size: ScreenIo.size() }) }
    false
  })

  // A timer is an event of its own, so the App isn't replaced halfway through a key.
  if app.search is not none and not Searches.is_busy() and ui.every("search", 1ms) {
    advance(edit app)
  }
}

// Once the view has ended, this finishes the search and the keys behind it, for at most `time`.
pub fn catch_up(edit app: App, time: Duration) {
  tasks.limit_waits(time, () => {
    while app.search is not none and changed.wait_until(() => not Searches.is_busy()) {
      advance(edit app)
    }
  })
}

// Takes up what was found, and plays the keys that have waited, until one needs another search.
fn advance(edit app: App) {
  if Searches.take_finished() is some(found) {
    // These were typed for a county that hadn't been seen, and a held c would pile up.
    if app.search is :another_county { Searches.drop_keys() }
    app = found
  }

  while app.search is none and tasks.yield_now() and Searches.next_key() is some(key) {
    press(edit app, key)
  }

  if app.search is not none { Searches.start(app) }
}

// Gives the key to a view that's off the screen.
fn press(edit app: App, key: TypedKey) {
  var session = ui.Session.new(key.size)
  session.send_event(key.event)
  _ = session.render((edit provider) => with ui.View = edit provider { view.show(edit app) })
}
