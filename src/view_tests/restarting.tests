// Restarting a county with r, and the question that comes first.
import extra/term_ui as ui
import ../helpers/screens {
  after_one_trade, is_on_first_map, render, restart_question, screen_after, smallest_session,
  top_line_after, trade_at, type_keys,
}

test "r asks before it drops a trade, and only y straight after it restarts" {
  var state = after_one_trade()
  asked = type_keys(edit state, "r")
  expect asked.contains("{restart_question} You would lose 1 trade.\nPress y to restart.")
  expect asked.contains("Trades 1,")

  cursor = state.game.cursor
  moved = type_keys(edit state, ">")
  expect not moved.contains(restart_question) and state.game.cursor == cursor + 1
  expect type_keys(edit state, "y") == moved
  expect type_keys(edit state, "rr").contains(restart_question) and state.game.history.size == 1
  expect not type_keys(edit state, "y").contains(restart_question) and is_on_first_map(state)
}

test "the question counts the trades that haven't been undone" {
  var state = after_one_trade()
  for _ in 0..2 { _ = trade_at(edit state, (1, 3), (2, 2)) }
  expect type_keys(edit state, "ur").contains("You would lose 2 trades.")
}

test "any other key withdraws the question, and does just what it would have done" {
  // The last few have no job: x, Y, Tab, Ctrl-Y, F1 and a pasted y.
  key = each(
    "<",
    " ",
    "\r",
    "\x1b",
    "u",
    "h",
    "n",
    "p",
    "c",
    "?",
    "x",
    "Y",
    "\t",
    "\x19",
    "\x1bOP",
    "\x1b[200~y\x1b[201~",
  )
  var asked = after_one_trade()
  _ = type_keys(edit asked, each("", " "))
  var never_asked = copy asked
  expect type_keys(edit asked, "r{key}") == type_keys(edit never_asked, key)
  _ = type_keys(edit asked, "y")
  expect asked == never_asked
}

test "with no trades, r restarts without asking" { expect screen_after("> r") == screen_after("") }

test "a restart leaves the other counties alone" {
  var state = after_one_trade()
  _ = type_keys(edit state, "c")
  _ = trade_at(edit state, (2, 4), (3, 3))
  expect top_line_after(edit state, "ry").ends_with("seed 43") and is_on_first_map(state)
  expect type_keys(edit state, "np").contains("Trades 1,")
  expect type_keys(edit state, "c").contains("Trades 0,")
}

test "q quits at once, even while r is asking" {
  var state = after_one_trade(), session = smallest_session()
  session.send_keys(each("q", "rq"))
  _ = render(edit session, edit state)
  expect session.has_quit()
}

test "a question that a small terminal hides can't be answered" {
  var state = after_one_trade(), session = ui.Session.new((79, 24))
  asked = type_keys(edit state, "r")
  session.send_keys("y")
  _ = render(edit session, edit state)
  expect type_keys(edit state, "") == asked
}
