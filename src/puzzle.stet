// A puzzle that's fit to offer. It can only be made along with the trades that win it, so nothing
// here depends on the solver or the generator being right.
import ./election { GoldVotes, count_races }
import ./goal { Goal }
import ./plan { Plan, Trade }

pub type Puzzle {
  pub readonly start: Plan,
  pub readonly voters: List<GoldVotes>,
  pub readonly goal: Goal,
  pub readonly solution: List<Trade>,
}
  claim @voters.size == @start.owners.size

  // It can be won, and isn't won already.
  claim wins(@start, @voters, @goal, @solution)
  claim not wins(@start, @voters, @goal, [])

// Returns whether each trade is legal in its turn, and the goal is met after the last.
pub fn wins(start: Plan, voters: [GoldVotes], goal: Goal, trades: [Trade]) -> Bool {
  var current = start
  for trade in trades { current = current.after(trade) else return false }
  voters.size == current.owners.size and goal.is_met(count_races(current, voters))
}

pub fn Puzzle.of(start: Plan, voters: [GoldVotes], goal: Goal, solution: [Trade]) -> Puzzle? {
  if voters.size != start.owners.size { return none }
  if wins(start, voters, goal, []) or not wins(start, voters, goal, solution) { return none }
  Puzzle { start, voters, goal, solution }
}
