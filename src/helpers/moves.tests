// Starts and plays games with no keys and no screen.
import ../app { App }
import ../challenge { Challenge }
import ../game { Game }
import ../level { Level }
import ../plan { Plan, Trade }
import ../solver

// A run as `--map`, `--seats` and `--seed` start it.
pub fn challenged(level: Level, seats: Int, seed: u32) -> App {
  App.with_challenge(Challenge(level, seats), seed, :thorough) else panic("it can be won")
}

// Moves the cursor to the cell, and picks it.
pub fn pick_cell(edit played: Game, cell: Size) {
  shape = played.current.grid
  across = shape.column_of(cell) - shape.column_of(played.cursor)
  down = shape.row_of(cell) - shape.row_of(played.cursor)
  played.move_cursor(across, down)
  played.pick()
}

pub fn make_trade(edit played: Game, trade: Trade) {
  for cell in [trade.first, trade.second] { pick_cell(edit played, cell) }
}

// Turns a number that a test has drawn into one of the map's legal trades.
pub fn legal_trade(districts: Plan, choice: u8) -> Trade {
  legal = solver.border_trades(districts).filter(trade => districts.after(trade) is not none)
  legal[choice % legal.size]
}
