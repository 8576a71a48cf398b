// Random keys, checked against a model of each county's trades and record.
import ../app { App }
import ../generator
import ../helpers/counts { can_shut_gold_out }
import ../helpers/moves { challenged, legal_trade }
import ../helpers/races { true_races }
import ../helpers/screens { restart_question, trade_by_keys, type_keys }
import ../level { Level }
import ../plan { Trade }
import ../puzzle { Puzzle }
import ../record { Record, Win }

// The rules for moving between counties and restarting them, written from README.md and NOTES.md,
// and not from src/app. It remembers each county as a list of trades, a count of hints and a list
// of every win.
type Model {
  run_seed: u32,
  shuts_gold_out: Bool = false,  // Whether the run began with --map 1 --seats 0.
  map: Int = 1,
  seed: u32,
  trades: Map<(Int, u32), List<Trade>> = Map(),
  hints: Map<(Int, u32), Int> = Map(),
  marked: Set<(Int, u32)> = Set(),
  wins: Map<(Int, u32), List<Win>> = Map(),
  is_asking: Bool = false,
}

fn Model.puzzle(self) -> Puzzle { generator.generate(Level.all[@map - 1], Int(@seed)) }

fn Model.is_challenge(self) -> Bool { @shuts_gold_out and @map == 1 }

fn Model.made(self) -> List<Trade> { @trades.get((@map, @seed)) else [] }

fn Model.set_trades(edit self, take trades: List<Trade>) {
  @trades[(@map, @seed)] = trades
  _ = @marked.swap_remove((@map, @seed))
}

fn Model.record(self) -> Record {
  wins = @wins.get((@map, @seed)) else []
  Record {
    hints: @hints.get((@map, @seed)) else 0,
    best: wins.sorted_by(win => (win.hints, win.trades.size)).first(),
  }
}

fn Model.press(edit self, key: Str, is_won: Bool) {
  was_asking = replace(edit @is_asking, false)
  match key {
    "n" => (@map, @seed) = (@map % 8 + 1, @run_seed)
    "p" => (@map, @seed) = (max(@map - 1, 1), @run_seed)
    "c" => {
      voters = @puzzle().voters
      while @puzzle().voters == voters or (@is_challenge() and not can_shut_gold_out(@puzzle())) {
        @seed = @seed +% 1
      }
    }
    "h" if not is_won => if @marked.add((@map, @seed)) { @hints.increment((@map, @seed)) }
    "u" if not is_won and not @made().is_empty() => @set_trades(@made()[..@made().size - 1])
    "r" if not is_won and not @made().is_empty() => @is_asking = true
    "r" => @set_trades([])
    "y" if was_asking => @set_trades([])
    else => {}
  }
}

type Step = trade(u8) | follow_route | n | p | c | h | u | r | y | r_then_y | other(u8)
type Steps = List<Step> where it.size <= 30

fn take_step(edit state: App, edit model: Model, step: Step) {
  keys: List<Text> = match step {
    :trade(_) | :follow_route => ["\x1b"]
    :n => ["n"]
    :p => ["p"]
    :c => ["c"]
    :h => ["h"]
    :u => ["u"]
    :r => ["r"]
    :y => ["y"]
    :r_then_y => ["r", "y"]
    :other(choice) => [["h", "s", "x", ">", "??"][choice % 5]]
  }

  for key in keys {
    model.press(key, state.game.is_won())
    _ = type_keys(edit state, key)
  }

  if state.game.is_won() { return }
  trade = match step {
    :trade(choice) => legal_trade(state.game.current, choice)
    :follow_route => state.game.route[0]
    else => return
  }

  model.set_trades(model.made() + [trade])
  if trade_by_keys(edit state, trade).contains("You won") {
    win = Win { trades: model.made(), hints: model.record().hints }
    model.wins.get_or_insert((model.map, model.seed), []).push(win)
  }
}

test "after any keys, each county has just the trades and record that the model kept for it" (
  wraps_around: Bool,
  steps: Steps,
) {
  set_time_limit(120s)
  seed: u32 = if wraps_around { u32.max_value() } else { 4674 }
  var state = App(:first_trade, seed), model = Model { run_seed: seed, seed }
  for step in steps {
    take_step(edit state, edit model, step)
    expect state.game.puzzle == model.puzzle() and state.game.history == model.made()
    expect state.game.record == model.record()

    screen = type_keys(edit state, "")
    expect screen.starts_with("Map {model.map} ") and screen.lines()[0].ends_with(" {model.seed}")
    expect screen.contains("go back to seed {seed}.") == (model.seed != seed)
    expect screen.contains(restart_question) == model.is_asking
  }
}

test "after any keys, a challenge's goal is on its map alone, in the counties that the model gives" (
  steps: Steps,
) {
  set_time_limit(120s)
  seed: u32 = 45  // The next seed's county can't be won.
  var state = challenged(:first_trade, 0, seed)
  var model = Model { run_seed: seed, seed, shuts_gold_out: true }
  for step in steps {
    take_step(edit state, edit model, step)
    (made, usual) = (state.game.puzzle, model.puzzle())
    expect made.start == usual.start and made.voters == usual.voters
    expect state.game.history == model.made() and state.game.record == model.record()

    screen = type_keys(edit state, "")
    expect screen.starts_with("Map {model.map} ") and screen.lines()[0].ends_with(" {model.seed}")
    expect screen.contains("Challenge") == model.is_challenge() and not screen.contains("…")
    if model.is_challenge() {
      races = true_races(state.game.current, made.voters)
      expect screen.contains("You won") == races.all(race => race.ends_with("Purple"))
    } else {
      expect made == usual
    }
  }
}
