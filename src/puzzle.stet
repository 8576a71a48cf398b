// A puzzle that's fit to offer. It can only be made along with the trades that win it, so nothing
// here depends on the solver or the generator being right.
import ./election { GoldVotes, count_races, races_of }
import ./goal { Goal, meets }
import ./plan { Plan, Trade }
import ./replay { after_trades, replayed }

pub type Puzzle {
  pub readonly start: Plan,
  pub readonly voters: List<GoldVotes>,
  pub readonly goal: Goal,
  pub readonly solution: List<Trade>,
}
  claim @voters.size == @start.owners.size

  // It can be won, and isn't won already.
  claim is_way_to_win(@start, @voters, @goal, @solution)
  claim not is_way_to_win(@start, @voters, @goal, [])

// Whether each trade is legal in its turn, and the true count meets the goal after the last.
pub spec fn is_way_to_win(start: Plan, voters: [GoldVotes], goal: Goal, trades: [Trade]) -> Bool {
  replayed(start.grid, start.owners, trades) is some(end)
    and meets(races_of(start.grid, end, start.district_count, voters), goal)
}

pub fn wins(start: Plan, voters: [GoldVotes], goal: Goal, trades: [Trade]) -> Bool {
  claim result == (voters.size == start.owners.size and is_way_to_win(start, voters, goal, trades))

  end = after_trades(start, trades) else return false
  voters.size == end.owners.size and goal.is_met(count_races(end, voters))
}

pub fn Puzzle.of(start: Plan, voters: [GoldVotes], goal: Goal, solution: [Trade]) -> Puzzle? {
  claim (result is not none)
    == (voters.size == start.owners.size
      and is_way_to_win(start, voters, goal, solution)
      and not is_way_to_win(start, voters, goal, []))
  claim if result is some(made) {
    made.start == start
      and made.voters == voters
      and made.goal == goal
      and made.solution == solution
  }

  if voters.size != start.owners.size { return none }
  if wins(start, voters, goal, []) or not wins(start, voters, goal, solution) { return none }
  Puzzle { start, voters, goal, solution }
}
