// The screen and the keys during a search. No thread runs searches here, so one lasts until the
// test finishes it.
import ./helpers/screens { after_one_trade, smallest_session, type_keys, win_by_keys }

fn ViewState.screen(edit self, edit session: ui.Session) -> Text {
  session.render((edit provider) => run_pass(edit self, edit provider, _ => :off)).text()
}

with Searches = Handoff {}

test "within a second, a search says so until it ends, and covers only the line of keys" {
  set_time_limit(120s)
  var state = ViewState { app: App(each(:first_trade, :landslide), 42) }
  var session = smallest_session()
  _ = type_keys(edit state.app, "c")
  (key, sought, is_won) = each(("c", "county", false), ("c", "county", true), ("h", "hint", false))
  if is_won { _ = win_by_keys(edit state.app) }

  before = state.screen(edit session)
  session.send_keys(key)
  expect state.screen(edit session) == before
  for _ in 0..3 {
    session.advance(1s)
    screen = state.screen(edit session)
    expect screen.lines()[..21] == before.lines()[..21]
    expect screen.lines()[21] == "Looking for a {sought}...  q quit"
  }

  (job, app) = Searches.take_started() else panic("the search wasn't handed over")
  Searches.finish(job.run(app))
  _ = state.screen(edit session)
  session.advance(1ms)
  expect not state.screen(edit session).contains("Looking")
}

test "no key changes anything during a search, and q still quits" (
  choices: List<u8>,
  is_won: Bool,
) {
  var state = ViewState { app: after_one_trade() }, session = smallest_session()
  if is_won { _ = win_by_keys(edit state.app) }
  _ = state.screen(edit session)
  events = session.active_events()

  expected = ViewState { ..state, search: Search(:another_county) }
  for _ in 0..=choices.size { ScreenIo.size.answer_next((80, 22)) }  // Each key that waits asks.
  session.send_keys("c")
  for choice in choices { session.send_event(events[choice % events.size]) }
  session.send_keys("q")
  _ = state.screen(edit session)
  expect state == expected and session.has_quit()
}
