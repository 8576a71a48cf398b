// Playing a list of trades: what that means, the code that does it, and the facts that proofs need.
import ./grid { Grid, all_connected }
import ./plan { Plan, Trade, is_legal, swapped }

// The owners after each trade is made in its turn, or none if one of them isn't legal by then.
pub spec fn replayed(grid: Grid, owners: [Size], trades: [Trade]) -> [Size]? {
  claim if result is some(end) and all_connected(grid, owners) { all_connected(grid, end) }

  last = trades.last() else return owners
  before = try replayed(grid, owners, trades[..trades.size - 1])
  if is_legal(grid, before, last) { swapped(before, last) } else { none }
}

// Returns the plan that the trades lead to, or none if one of them isn't legal in its turn.
pub fn after_trades(start: Plan, trades: [Trade]) -> Plan? {
  claim (result is none) == (replayed(start.grid, start.owners, trades) is none)
  claim if result is some(end) {
    replayed(start.grid, start.owners, trades) == end.owners
      and end.grid == start.grid
      and end.district_count == start.district_count
  }

  var current = start
  for at, trade in trades {
    invariant replayed(start.grid, start.owners, trades[..at]) == current.owners
    invariant current.grid == start.grid and current.district_count == start.district_count

    proof replay_in_parts(start.grid, start.owners, trades[..at + 1], trades[at + 1..])
    current = try current.after(trade)
  }

  current
}

// Making a legal trade again is legal, and undoes it.
pub proof fn trade_undoes_itself(grid: Grid, owners: [Size], trade: Trade) {
  require all_connected(grid, owners) and is_legal(grid, owners, trade)
  claim swapped(swapped(owners, trade), trade) == owners
  claim is_legal(grid, swapped(owners, trade), trade)
}

// Trades can be replayed in two parts.
pub proof fn replay_in_parts(grid: Grid, owners: [Size], early: [Trade], late: [Trade]) {
  claim replayed(grid, owners, early + late)
    == if replayed(grid, owners, early) is some(middle) {
      replayed(grid, middle, late)
    } else {
      none
    }

  if late.size > 0 { replay_in_parts(grid, owners, early, late[..late.size - 1]) }
}
