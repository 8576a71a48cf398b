// One puzzle being played. This module knows nothing about the screen.
import ./election { Race, count_races, races_of }
import ./goal { meets }
import ./plan { Plan, Trade, is_legal, swapped }
import ./puzzle { Puzzle }
import ./solver

// What came of the player's last action.
pub type Outcome = nothing | traded | refused(stranded: List<Size>) | undone | nothing_to_undo

// A trade takes two steps: the player picks up a cell, which is then `held`, and picks its partner.
pub type Game {
  pub readonly puzzle: Puzzle,
  pub readonly current: Plan,
  pub readonly history: List<Trade> = [],
  pub readonly cursor: Size = 0,
  pub readonly held: Size? = none,
  pub readonly outcome: Outcome = :nothing,
  // Trades that win from the current plan. It's kept up to date so that there's always a hint, even
  // where the solver finds nothing.
  pub readonly route: List<Trade>,
  pub readonly hint: Trade? = none,
}
  claim @current.grid == @puzzle.start.grid
  claim @current.district_count == @puzzle.start.district_count

  // Playing never changes the voters, the goal or the first map.
  claim every method { @puzzle == old @puzzle }

// The true count of this puzzle's voters, if `owners` gave the district of each cell.
spec fn Game.count_for(self, owners: [Size]) -> [Race] {
  races_of(@puzzle.start.grid, owners, @puzzle.start.district_count, @puzzle.voters)
}

pub fn Game.new(take puzzle: Puzzle) -> Game {
  Game { current: puzzle.start, route: puzzle.solution, puzzle }
}

pub fn Game.races(self) -> List<Race> {
  claim result == @count_for(@current.owners)

  count_races(@current, @puzzle.voters)
}

pub fn Game.is_won(self) -> Bool {
  claim result == meets(@count_for(@current.owners), @puzzle.goal)

  @puzzle.goal.is_met(@races())
}

// The cursor stops at the edge of the map.
pub fn Game.move_cursor(edit self, across: Int, down: Int) {
  grid = @current.grid
  @cursor = grid.cell_at(grid.column_of(@cursor) + across, grid.row_of(@cursor) + down) else return
  @outcome = :nothing
}

// Picks up the cell under the cursor, or trades it for the one that's held.
pub fn Game.pick(edit self) {
  // Until the game is won, a legal trade is always made. No other pick moves a border.
  claim if old @held is some(first)
      and not (old self).is_won()
      and is_legal(@current.grid, old @current.owners, Trade { first, second: @cursor }) {
    @current.owners == swapped(old @current.owners, Trade { first, second: @cursor })
  } else {
    @current == old @current
  }

  if @is_won() { return }
  @outcome = :nothing
  first = @held else {
    @held = @cursor
    return
  }

  trade = Trade { first, second: @cursor }
  @current.trade(trade) catch refusal {
    match refusal {
      :same_district => @held = if first == @cursor { none } else { @cursor }
      :splits(stranded) => @outcome = :refused(stranded)
    }

    return
  }

  @history.push(trade)
  @update_route(trade)
  @held = none
  @outcome = :traded
}

pub fn Game.put_down(edit self) {
  @held = none
  @outcome = :nothing
}

pub fn Game.undo(edit self) {
  @held = none
  trade = @history.pop() else {
    @outcome = :nothing_to_undo
    return
  }

  @current = @current.after(trade) else panic("a trade is its own inverse")
  @update_route(trade)
  @outcome = :undone
}

pub fn Game.restart(edit self) { self = Game(@puzzle) }

// Returns the races as they'd be if the held cell were traded for the one under the cursor.
pub fn Game.preview(self) -> List<Race>? {
  claim if @held is some(first)
      and is_legal(@current.grid, @current.owners, Trade { first, second: @cursor }) {
    result is some(races)
      and races == @count_for(swapped(@current.owners, Trade { first, second: @cursor }))
  } else {
    result is none
  }

  next = try @current.after(Trade { first: try @held, second: @cursor })
  count_races(next, @puzzle.voters)
}

// Shows the next trade of the shortest known way to win. That way never grows while the player
// follows it, so hints can't lead in a circle.
pub fn Game.ask_for_hint(edit self) {
  if @is_won() { return }
  if solver.solve(@current, @puzzle.voters, @puzzle.goal, @route.size - 1) is some(shorter) {
    @route = shorter
  }

  @put_down()
  @hint = @route[0]
}

// After a trade that leaves the route, the same trade leads back to it.
fn Game.update_route(edit self, made: Trade) {
  @hint = none
  mirrored = Trade { first: made.second, second: made.first }
  if @route.first() == made or @route.first() == mirrored {
    _ = @route.remove(0)
  } else {
    @route.insert(0, made)
  }
}
