// Runs the view, and its searches on another thread, so that it goes on reading keys.
//
// A search works on a copy of the App, which then takes its place. So no key may change the App
// meanwhile. Keys are held back here, and given to the view afterward.
import cores
import screen_io { ScreenIo }
import tasks
import extra/term_ui as ui
import extra/tui { Event }
import ./app { App }
import ./save_file { Saving }
import ./search { Job, Search }
import ./solver
import ./view

// All that a pass of the view may change.
type ViewState { app: App, search: Search? = none }

// How far the other thread has got with the view's search.
type Stage = idle | started(Job, App) | running | finished(App)

// What a key does can depend on the size of the terminal that it was typed at.
type TypedKey { event: Event, size: (Int, Int) }

// The keys aren't in the ViewState, since that's copied for every event.
type Handoff { stage: Stage = :idle, keys: Deque<TypedKey> = Deque() }

shared port Searches = Handoff {
  start,
  take_started,
  finish,
  take_finished,
  is_busy,
  keep_key,
  next_key,
  drop_keys,
}

// This is woken when a search starts or finishes.
const changed = tasks.Notify.new()

fn Handoff.start(edit self, job: Job, take app: App) {
  @stage = :started(job, app)
  changed.wake_all()
}

fn Handoff.take_started(edit self) -> (Job, App)? {
  if @stage is :started(_, _) and replace(edit @stage, :running) is :started(job, app) {
    return (job, app)
  }

  none
}

fn Handoff.finish(edit self, take app: App) {
  @stage = :finished(app)
  changed.wake_all()
}

fn Handoff.take_finished(edit self) -> App? {
  if @stage is :finished(_) and replace(edit @stage, :idle) is :finished(app) { return app }
  none
}

fn Handoff.is_busy(self) -> Bool { @stage is :started(_, _) | :running }

fn Handoff.keep_key(edit self, take key: TypedKey) { @keys.push_back(key) }

fn Handoff.next_key(edit self) -> TypedKey? { @keys.pop_front() }

fn Handoff.drop_keys(edit self) { @keys.clear() }

// Runs the view until it ends. A search that's under way then, and the keys behind it, get
// `time_to_catch_up` to finish, if that's given. Whatever is left is dropped.
pub fn run_view(
  edit app: App,
  time_to_catch_up: Duration?,
  save: concurrent fn(App) -> Saving,
) -> ui.Ending {
  options = ui.Options {
    uses_mouse: false,
    uses_alt: false,
    redraw_on: changed,
    // A search's result is only taken up after a redraw. The usual pause between redraws would be
    // added to every quick search, and keys that are typed ahead would wait for all those pauses.
    frame_interval: 0ms,
  }

  var state = ViewState { app }
  ending = with Searches = Handoff {} {
    tasks.cancel_when(() => {
      ended = ui.run(edit state, options, (edit draft, edit provider) => {
        run_pass(edit draft, edit provider, save)
      })

      if time_to_catch_up is some(time) { catch_up(edit state, time) }
      ended
    }, run_searches)
  }

  app = state.app
  ending
}

// Runs each search until it's canceled, which also stops one that's under way.
fn run_searches() {
  while changed.wait_for_item(() => Searches.take_started()) is :ok((job, app)) {
    // As with a panic in the view, one here costs the player just that key.
    found = tasks.isolated(() => cores.compute(() => job.run(app))) catch _ { app }
    Searches.finish(found else return)
  }
}

fn run_pass(edit state: ViewState, edit provider: ui.ViewProvider, save: fn(App) -> Saving) {
  // This holds for the keys that have waited, too, or q would have to wait for their searches.
  claim solver.solve never called

  with ui.View = edit provider {
    ui.intercept_keys(event => state.search is not none and hold_back(event))

    // A timer is an event of its own, so the App isn't replaced halfway through a key.
    if state.search is not none and not Searches.is_busy() and ui.every("search", 1ms) {
      advance(edit state)
    }

    // This comes before drawing, so the screen is never ahead of the file without saying so.
    saving = save(state.app)
    view.show(edit state.app, edit state.search, saving)
  }
}

// Keeps the key for after the search, and returns whether to hide it from the view until then. Only
// q and control keys, such as Ctrl-C, go through at once. They're kept as well, because any key
// that follows a waiting r has to withdraw its question.
fn hold_back(event: Event) -> Bool {
  Searches.keep_key(TypedKey { event, size: ScreenIo.size() })
  event is not :key(:char('q'), :plain) | :key(_, :ctrl)
}

fn catch_up(edit state: ViewState, time: Duration) {
  tasks.limit_waits(time, () => {
    while state.search is not none and changed.wait_until(() => not Searches.is_busy()) {
      advance(edit state)
    }
  })
}

// Takes up what was found, and plays the keys that have waited, until one needs another search.
fn advance(edit state: ViewState) {
  if Searches.take_finished() is some(found) {
    // These were typed for a county that hadn't been seen, and a held c would pile up.
    if state.search?.job == :another_county { Searches.drop_keys() }
    state = ViewState { app: found }
  }

  while state.search is none and tasks.yield_now() and Searches.next_key() is some(key) {
    press(edit state, key)
  }

  if state.search is some(asked) { Searches.start(asked.job, state.app) }
}

// Gives the key to a view that's off the screen.
fn press(edit state: ViewState, key: TypedKey) {
  var session = ui.Session.new(key.size)
  session.send_event(key.event)
  _ = session.render((edit provider) => with ui.View = edit provider {
    view.show(edit state.app, edit state.search)
  })
}
