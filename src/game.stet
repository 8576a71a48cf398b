// One puzzle being played. This module knows nothing about the screen.
import ./election { Race, count_races }
import ./plan { Plan, Trade }
import ./puzzle { Puzzle }

// What came of the player's last action.
pub type Outcome = nothing | traded | refused(stranded: List<Size>) | undone | nothing_to_undo

// A trade takes two steps: the player picks up a cell, which is then `held`, and picks its partner.
pub type Game {
  pub readonly puzzle: Puzzle,
  pub readonly current: Plan,
  pub readonly history: List<Trade> = [],
  pub readonly cursor: Size = 0,
  pub readonly held: Size? = none,
  pub readonly outcome: Outcome = :nothing,
}
  claim @current.grid == @puzzle.start.grid
  claim @current.district_count == @puzzle.start.district_count

  // Playing never changes the voters, the goal or the first map.
  claim every method { @puzzle == old @puzzle }

pub fn Game.new(take puzzle: Puzzle) -> Game { Game { current: puzzle.start, puzzle } }

pub fn Game.races(self) -> List<Race> { count_races(@current, @puzzle.voters) }

pub fn Game.is_won(self) -> Bool { @puzzle.goal.is_met(@races()) }

// The cursor stops at the edge of the map.
pub fn Game.move_cursor(edit self, across: Int, down: Int) {
  grid = @current.grid
  @cursor = grid.cell_at(grid.column_of(@cursor) + across, grid.row_of(@cursor) + down) else return
  @outcome = :nothing
}

// Picks up the cell under the cursor, or trades it for the one that's held.
pub fn Game.pick(edit self) {
  if @is_won() { return }
  @outcome = :nothing
  first = @held else {
    @held = @cursor
    return
  }

  trade = Trade { first, second: @cursor }
  @current.trade(trade) catch refusal {
    match refusal {
      :same_district => @held = if first == @cursor { none } else { @cursor }
      :splits(stranded) => @outcome = :refused(stranded)
    }

    return
  }

  @history.push(trade)
  @held = none
  @outcome = :traded
}

pub fn Game.put_down(edit self) {
  @held = none
  @outcome = :nothing
}

pub fn Game.undo(edit self) {
  @held = none
  trade = @history.pop() else {
    @outcome = :nothing_to_undo
    return
  }

  @current = @current.after(trade) else panic("a trade is its own inverse")
  @outcome = :undone
}

pub fn Game.restart(edit self) { self = Game(@puzzle) }

// Returns the races as they'd be if the held cell were traded for the one under the cursor.
pub fn Game.preview(self) -> List<Race>? {
  next = try @current.after(Trade { first: try @held, second: @cursor })
  count_races(next, @puzzle.voters)
}
