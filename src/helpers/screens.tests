// Types keys into the whole view, with no terminal, and returns the text on its screen.
import extra/term_ui as ui
import ../app { App }
import ../plan { Trade }
import ../save_file { Saving }
import ../search { Search }
import ../view
import ./keys { Place, keys_to_pick, keys_to_trade, place_of, with_arrows }

pub const restart_question = "Restart this county?"

// The smallest terminal that's allowed.
pub fn smallest_session() -> ui.Session { ui.Session.new((80, 22)) }

// Here each search ends before the next key.
pub fn render(edit session: ui.Session, edit state: App, saving: Saving = :off) -> Text {
  frame = session.render((edit provider) => with ui.View = edit provider {
    var search: Search? = none
    view.show(edit state, edit search, saving)
    if search is some(asked) { state = asked.job.run(state) }
  })

  frame.text()
}

pub fn type_keys(edit state: App, keys: Str, saving: Saving = :off) -> Text {
  var session = smallest_session()
  _ = render(edit session, edit state, saving)
  session.send_keys(with_arrows(keys))
  render(edit session, edit state, saving)
}

pub fn screen_after(keys: Str) -> Text {
  var state = App(:first_trade, 1)
  type_keys(edit state, keys)
}

pub fn top_line_after(edit state: App, keys: Str) -> Text { type_keys(edit state, keys).lines()[0] }

pub fn pick_by_keys(edit state: App, cell: Size) -> Text {
  type_keys(edit state, keys_to_pick(place_of(state.game.current.grid, cell)))
}

pub fn trade_by_keys(edit state: App, trade: Trade) -> Text {
  _ = pick_by_keys(edit state, trade.first)
  pick_by_keys(edit state, trade.second)
}

pub fn trade_at(edit state: App, first: Place, second: Place) -> Text {
  type_keys(edit state, keys_to_trade(first, second))
}

pub fn win_by_keys(edit state: App) -> Text {
  for trade in copy state.game.route { _ = trade_by_keys(edit state, trade) }
  type_keys(edit state, "")
}

// The first map of seed 42, after a trade that doesn't win.
pub fn after_one_trade() -> App {
  var state = App(:first_trade, 42)
  _ = trade_at(edit state, (1, 3), (2, 2))
  state
}

pub fn is_on_first_map(state: App) -> Bool {
  state.game.current == state.game.puzzle.start and state.game.history.is_empty()
}
