// The frame around every screen: what fits, and the warning about saving. The rest of the view is
// tested in view_tests/, by subject.
import ./helpers/keys { with_arrows }
import ./helpers/screens { pick_by_keys, render, smallest_session, type_keys, win_by_keys }

test "every map fits the smallest terminal, with all of its voters and races" {
  level = each(Level.all)
  var state = App(level, 1)
  screen = type_keys(edit state, "")

  expect screen.lines()[1] == "Goal: {lesson.goal_text(state.game)}"

  // The legend has one dot of each kind.
  expect screen.count("●") == level.gold + 1
  expect screen.count("●") + screen.count("○") == 3 * level.width * level.height + 2
  expect screen.count("–") == level.districts + 1 and not screen.contains("…")
}

test "a terminal that's too small says so, and takes no key but q" {
  var state = App(:first_trade, 1), session = ui.Session.new((79, 24))
  session.send_keys(with_arrows("> nq"))
  expect render(edit session, edit state).contains("Enlarge the terminal")
  expect state == App(:first_trade, 1) and session.has_quit()
}

test "a screen of any size can be drawn" (columns: u8, rows: u8) {
  var state = App(:pack, 1), session = ui.Session.new((Int(columns), Int(rows)))
  session.send_keys(with_arrows(" >"))
  _ = render(edit session, edit state)
}

test "work that isn't saved is said to be, in play and after a win, and hides nothing" {
  set_time_limit(120s)
  var state = App(each(Level.all), 4_000_000_000)
  state.another_county()
  if each(false, true) { _ = win_by_keys(edit state) }

  saved = type_keys(edit state, "", :saved)
  unsaved = type_keys(edit state, "", :failed("full"))
  expect unsaved.lines()[0] == "{saved.lines()[0]}  Work isn't saved!"
  expect unsaved.lines()[1..] == saved.lines()[1..] and not saved.contains("saved")

  var narrow = ui.Session.new((40, min_rows))
  expect render(edit narrow, edit state, :failed("full")).contains("Work isn't saved!")
}

test "the warning fits after the longest top line" {
  titles = Level.all.map(level => lesson.title(level).size)
  longest = "Map 8 of 8: {"x".repeat(titles.max() else 0)}  Stonebrook County, seed 4294967295"
  expect "{longest}  {unsaved_warning}".size <= min_columns
}

test "no keys at all can spoil the screen" (choices: List<u8>) {
  var state = App(:first_trade, 1), session = smallest_session()
  _ = render(edit session, edit state)
  for choice in choices {
    events = session.active_events()
    session.send_event(events[choice % events.size])
    screen = render(edit session, edit state)
    expect not screen.contains("…")
    expect screen.contains("You won") == (state.game.is_won() and not state.shows_help)
  }
}

test "the terminal can be resized during play and after a win" (
  sizes: List<(u8, u8)>,
  is_won: Bool,
) {
  var state = App(:first_trade, 1), session = smallest_session()
  trade = state.game.puzzle.solution[0]
  _ = pick_by_keys(edit state, trade.first)
  if is_won { _ = pick_by_keys(edit state, trade.second) }

  first_screen = render(edit session, edit state)
  for (columns, rows) in sizes {
    session.resize((Int(columns), Int(rows)))
    expect render(edit session, edit state).contains("Goal:") == (columns >= 80 and rows >= 22)
  }

  session.resize((min_columns, min_rows))
  expect render(edit session, edit state) == first_screen
}
