// What it means for a list of trades to be played, and the facts that proofs need about that.
import ./grid { Grid, all_connected }
import ./plan { Trade, is_legal, swapped }

// The owners after each trade is made in its turn, or none if one of them isn't legal by then.
pub spec fn replayed(grid: Grid, owners: [Size], trades: [Trade]) -> [Size]? {
  claim if result is some(end) and all_connected(grid, owners) { all_connected(grid, end) }

  last = trades.last() else return owners
  before = try replayed(grid, owners, trades[..trades.size - 1])
  if is_legal(grid, before, last) { swapped(before, last) } else { none }
}

// Making a legal trade again is legal, and undoes it.
pub proof fn trade_undoes_itself(grid: Grid, owners: [Size], trade: Trade) {
  require all_connected(grid, owners) and is_legal(grid, owners, trade)
  claim swapped(swapped(owners, trade), trade) == owners
  claim is_legal(grid, swapped(owners, trade), trade)
}

// Trades can be replayed in two parts.
pub proof fn replay_in_parts(grid: Grid, owners: [Size], early: [Trade], late: [Trade]) {
  claim replayed(grid, owners, early + late)
    == if replayed(grid, owners, early) is some(middle) {
      replayed(grid, middle, late)
    } else {
      none
    }

  if late.size > 0 { replay_in_parts(grid, owners, early, late[..late.size - 1]) }
}
