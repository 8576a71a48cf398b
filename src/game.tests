import ./generator
import ./helpers/moves { legal_trade, make_trade, pick_cell }
import ./helpers/sketches { plan_of, three_row_puzzle }
import ./level { Level }
import ./progress { no_work }

fn after_picking(cells: [Size]) -> Game {
  var played = Game(three_row_puzzle())
  for cell in cells { pick_cell(edit played, cell) }
  played
}

test "the cursor stays on the map" {
  var played = after_picking([])
  played.move_cursor(-1, 0)
  played.move_cursor(0, -1)
  expect played.cursor == 0
  for _ in 0..9 { played.move_cursor(1, 0) }
  for _ in 0..9 { played.move_cursor(0, 1) }
  expect played.cursor == 14
}

test "two picks make a trade" {
  played = after_picking([4, 5])
  expect played.current == plan_of(["AAAAB", "ABBBB", "CCCCC"])
  expect played.held is none and played.history.size == 1 and not played.is_won()
}

test "picking the held cell puts it down, and picking another of its district holds that one" {
  expect after_picking([4, 4]).held is none
  expect after_picking([4, 3]).held == 3
}

test "a refused trade changes no district, and the cell is still held" {
  played = after_picking([1, 9])
  expect played.outcome == :refused([0]) and played.held == 1
  expect played.current == played.puzzle.start and played.history.is_empty()
}

test "a win ends the trading" {
  expect after_picking([0, 9]).is_won()
  expect after_picking([0, 9, 0, 9])
    == Game { ..after_picking([0, 9]), cursor: 9, outcome: :nothing }
}

test "undo and restart go back to the first map" {
  var played = after_picking([4, 5])
  played.undo()
  expect played.current == played.puzzle.start and played.outcome == :undone
  played.undo()
  expect played.outcome == :nothing_to_undo

  played = after_picking([4, 5, 0])
  played.restart()
  expect played == after_picking([])
}

test "the preview is the count that the trade would give" {
  var played = after_picking([0])
  expect played.preview() is none
  played.move_cursor(4, 1)
  expect played.preview() == after_picking([0, 9]).races()
}

test "a hint stays while the cursor moves, and goes after a trade" {
  var played = after_picking([2])
  played.ask_for_hint()
  played.move_cursor(1, 0)
  expect played.hint == Trade { first: 0, second: 9 } and played.held is none
  pick_cell(edit played, 4)
  pick_cell(edit played, 5)
  expect played.hint is none
}

test "a hint counts unless one is marked already, and undo and restart keep the count" {
  var played = after_picking([])
  for _ in 0..2 { played.ask_for_hint() }
  played.undo()  // There's nothing to undo, so the mark stays.
  played.ask_for_hint()
  expect played.record.hints == 1

  for cell in [4, 5] { pick_cell(edit played, cell) }
  played.ask_for_hint()
  played.undo()
  expect played.record.hints == 2
  played.ask_for_hint()
  played.restart()
  expect played.record.hints == 3
}

test "a won map gives no hint, and counts none" {
  var played = after_picking([0, 9])
  played.ask_for_hint()
  expect played.record.hints == 0
}

// Restarts, picks these cells, which have to win, and returns the best win's trades and hints.
fn Game.best_after(edit self, cells: [Size]) -> (List<Size>, Size) {
  @restart()
  for cell in cells { pick_cell(edit self, cell) }
  expect @is_won()
  best = @record.best else panic("the win wasn't recorded")
  (best.trades.flat_map(trade => [trade.first, trade.second]), best.hints)
}

test "the best win has the fewest hints, then the fewest trades, and then is the earliest" {
  var played = after_picking([])
  expect played.best_after([4, 5, 4, 5, 4, 5, 4, 5, 0, 9]).0.size == 10
  expect played.best_after([4, 5, 4, 5, 0, 9]) == ([4, 5, 4, 5, 0, 9], 0)
  expect played.best_after([5, 4, 5, 4, 9, 0]) == ([4, 5, 4, 5, 0, 9], 0)

  played.restart()
  played.ask_for_hint()
  expect played.best_after([0, 9]) == ([4, 5, 4, 5, 0, 9], 0)
}

test "a win's hints include those from before a restart" {
  var played = after_picking([])
  played.ask_for_hint()
  expect played.best_after([0, 9]) == ([0, 9], 1)
}

const idle = Trade { first: 4, second: 5 }
const winning = Trade { first: 0, second: 9 }

test "work with a trade that no player could make isn't resumed" {
  // These split a district, stay in one, leave the map, and come after the win.
  trades: List<Trade> = match each(0..4) {
    0 => [Trade { first: 1, second: 9 }]
    1 => [idle, idle, Trade { first: 0, second: 1 }, winning]
    2 => [Trade { first: 0, second: 15 }]
    else => [winning, winning, winning]
  }

  best = Work { trades: [], record: Record { hints: 0, best: Win { trades, hints: 0 } } }
  expect Game.resume(three_row_puzzle(), Work { ..no_work, trades }) fails :illegal_trade
  expect Game.resume(three_row_puzzle(), best) fails :illegal_trade
}

fn resume_with(trades: [Trade], best: Win?) -> Game {
  Game.resume(three_row_puzzle(), Work { trades, record: Record { hints: 1, best } })
}

test "work with a false win isn't resumed" {
  expect resume_with([], Win { trades: [], hints: 0 }) fails :false_win
  expect resume_with([], Win { trades: [idle], hints: 0 }) fails :false_win
  expect resume_with([], Win { trades: [winning], hints: 2 }) fails :false_win

  // The win on the map would have been the best.
  expect resume_with([winning], none) fails :false_win
  expect resume_with([winning], Win { trades: [idle, idle, winning], hints: 1 }) fails :false_win
  expect resume_with([winning], Win { trades: [idle, idle, winning], hints: 0 }).is_won()
}

test "a file's count of hints is trusted, and even the largest leaves h working" {
  record = Record { hints: Size.largest(), best: none }
  var played = Game.resume(three_row_puzzle(), Work { trades: [], record })
  played.ask_for_hint()
  expect played.hint == winning and played.record == record
}

type Step = trade(u8) | pick(u8) | undo | hint

fn Game.take_step(edit self, step: Step) {
  match step {
    :trade(choice) => {
      @put_down()
      make_trade(edit self, legal_trade(@current, choice))
    }
    :pick(cell) => pick_cell(edit self, cell % @current.owners.size)
    :undo => @undo()
    :hint => @ask_for_hint()
  }
}

fn expect_hints_to_win(edit played: Game) {
  for _ in 0..played.route.size {
    played.ask_for_hint()
    hint = played.hint else break
    pick_cell(edit played, hint.second)
    pick_cell(edit played, hint.first)
  }

  expect played.is_won()
}

test "after any play, the hints win, and undoing everything gives the first map" (
  seed: u8,
  steps: List<Step>,
) {
  var played = Game(generator.generate(:pack, Int(seed)))
  for step in steps { played.take_step(step) }
  expect_hints_to_win(edit played)

  while not played.history.is_empty() { played.undo() }
  expect played.current == played.puzzle.start
}

test "any play can be resumed, and then the hints still win" (seed: u8, steps: List<Step>) {
  var played = Game(generator.generate(:first_trade, Int(seed)))
  for step in steps {
    if played.is_won() { played.restart() }
    played.take_step(step)
  }

  var resumed = Game.resume(played.puzzle, played.work())
  expect resumed.current == played.current and resumed.work() == played.work()
  expect_hints_to_win(edit resumed)
}

test "the hints win every level after a long wander" {
  set_time_limit(120s)
  var played = Game(generator.generate(each(Level.all), 3))
  for turn in 0..60 { played.take_step(:trade(u8(turn * 37 % 256))) }
  expect_hints_to_win(edit played)
}
