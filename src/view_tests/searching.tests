// The screen and the keys during a search.
import ../app { App }
import ../helpers/screens { after_one_trade, render, smallest_session, type_keys, win_by_keys }

test "within a second, a search says so until it ends, and covers only the line of keys" {
  set_time_limit(120s)
  var state = App(each(:first_trade, :landslide), 42)
  var session = smallest_session()
  _ = type_keys(edit state, "c")
  (key, sought, is_won) = each(("c", "county", false), ("c", "county", true), ("h", "hint", false))
  if is_won { _ = win_by_keys(edit state) }

  before = render(edit session, edit state)
  session.send_keys(key)
  expect render(edit session, edit state, ends_searches: false) == before
  for _ in 0..3 {
    session.advance(1s)
    screen = render(edit session, edit state, ends_searches: false)
    expect screen.lines()[..21] == before.lines()[..21]
    expect screen.lines()[21] == "Looking for a {sought}...  q quit"
  }

  state.run_search()
  expect not render(edit session, edit state).contains("Looking")
}

test "no key changes anything during a search, and q still quits" (
  choices: List<u8>,
  is_won: Bool,
) {
  var state = after_one_trade(), session = smallest_session()
  if is_won { _ = win_by_keys(edit state) }
  _ = render(edit session, edit state)
  events = session.active_events()

  var expected = copy state
  expected.search = :another_county
  session.send_keys("c")
  for choice in choices { session.send_event(events[choice % events.size]) }
  session.send_keys("q")
  _ = render(edit session, edit state, ends_searches: false)
  expect state == expected and session.has_quit()
}
