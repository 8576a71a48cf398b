// One puzzle being played. This module knows nothing about the screen.
import ./election { Race, count_races, races_of }
import ./goal { meets }
import ./grid { Grid, all_connected }
import ./pieces { lists_stranded }
import ./plan { Plan, Trade, is_legal, swapped }
import ./progress { Work }
import ./puzzle { Puzzle, is_way_to_win }
import ./record { Record, Win, blank_record, is_better, keeps_record }
import ./replay { after_trades, replay_in_parts, replayed, trade_undoes_itself }
import ./solver

// What came of the player's last action.
pub type Outcome = nothing | traded | refused(stranded: List<Size>) | undone | nothing_to_undo

// Why some work can't have come from playing.
pub table Flaw  | text: LogLine {
  illegal_trade | "an illegal trade"
  false_win     | "a false win"
}

// A trade takes two steps: the player picks up a cell, which is then `held`, and picks its partner.
pub type Game {
  pub readonly puzzle: Puzzle,
  pub readonly current: Plan,
  pub readonly history: List<Trade> = [],
  pub readonly cursor: Size = 0,
  pub readonly held: Size? = none,
  pub readonly outcome: Outcome = :nothing,
  // Trades that win from the current plan. It's kept up to date so that there's always a hint, even
  // where the solver finds nothing.
  pub readonly route: List<Trade>,
  pub readonly hint: Trade? = none,
  pub readonly record: Record = blank_record,
}
  claim @current.grid == @puzzle.start.grid
  claim @current.district_count == @puzzle.start.district_count

  // The map is always the first one after the legal trades in `history`, and `route` wins from it.
  claim replayed(@current.grid, @puzzle.start.owners, @history) == @current.owners
  claim is_way_to_win(@current, @puzzle.voters, @puzzle.goal, @route)
  claim @hint is none or @hint == @route.first()

  // The cursor and the held cell are on the map.
  claim @cursor < @current.owners.size
  claim if @held is some(cell) { cell < @current.owners.size }

  // The outcome is never stale. Any stranded cells are those of the held cell and the cursor's.
  claim if @outcome is :traded { not @history.is_empty() }
  claim if @outcome is :refused(stranded) {
    @held is some(first)
      and not stranded.is_empty()
      and lists_stranded(
        @current.grid,
        swapped(@current.owners, Trade { first, second: @cursor }),
        stranded,
      )
  }

  // Playing never changes the voters, the goal or the first map.
  claim every method { @puzzle == old @puzzle }

  // The best win is a true one, and playing never lowers the hints or worsens that win.
  claim if @record.best is some(best) {
    is_way_to_win(@puzzle.start, @puzzle.voters, @puzzle.goal, best.trades)
      and best.hints <= @record.hints
  }
  claim every method { keeps_record(old @record, @record) }

// The true count of this puzzle's voters, if `owners` gave the district of each cell.
spec fn Game.count_for(self, owners: [Size]) -> [Race] {
  races_of(@puzzle.start.grid, owners, @puzzle.start.district_count, @puzzle.voters)
}

pub fn Game.new(take puzzle: Puzzle) -> Game {
  claim result.puzzle == puzzle and result.current == puzzle.start and result.history.is_empty()
  claim result.record == blank_record

  Game { current: puzzle.start, route: puzzle.solution, puzzle }
}

// Takes up earlier work by playing its trades again, and those of its best win.
pub fn Game.resume(puzzle: Puzzle, work: Work) -> Game {
  claim if succeeds {
    result.puzzle == puzzle and result.work() == work and result.held is none
  }

  played = after_playing(puzzle, work.trades) else fail Flaw.illegal_trade
  if work.record.best is some(best) {
    won = after_playing(puzzle, best.trades) else fail Flaw.illegal_trade
    if not won.is_won() or best.hints > work.record.hints { fail Flaw.false_win }
  }

  // A win that's still on the map was recorded when it was made, unless there was one as good.
  var record = copy work.record
  if played.is_won() { record.add_win(work.trades) }
  if record != work.record { fail Flaw.false_win }

  Game { ..played, record, outcome: :nothing }
}

// Returns none if a player couldn't have made one of the trades. `after_trades` won't do here,
// since no trade may follow a win, and each has to update the route that hints follow.
fn after_playing(puzzle: Puzzle, trades: [Trade]) -> Game? {
  claim if result is some(played) {
    played.puzzle == puzzle and played.history == trades and played.held is none
  }

  var played = Game(puzzle)
  for trade in trades {
    is_on_map = max(trade.first, trade.second) < played.current.owners.size
    if played.is_won() or not is_on_map { return none }
    played.make_trade(trade) catch _ { return none }
  }

  played
}

pub fn Game.work(self) -> Work { Work { trades: @history, record: @record } }

// Returns the final map of the best win, if there's been a win.
pub fn Game.best_map(self) -> Plan? {
  claim (result is none) == (@record.best is none)
  claim if result is some(last) and @record.best is some(best) {
    replayed(@puzzle.start.grid, @puzzle.start.owners, best.trades) == last.owners
      and last.grid == @puzzle.start.grid
      and last.district_count == @puzzle.start.district_count
      and meets(races_of(last.grid, last.owners, last.district_count, @puzzle.voters), @puzzle.goal)
  }

  best = try @record.best
  after_trades(@puzzle.start, best.trades) else panic("a win's trades are legal")
}

pub fn Game.races(self) -> List<Race> {
  claim result == @count_for(@current.owners)

  count_races(@current, @puzzle.voters)
}

pub fn Game.is_won(self) -> Bool {
  claim result == meets(@count_for(@current.owners), @puzzle.goal)

  @puzzle.goal.is_met(@races())
}

// The cursor stops at the edge of the map.
pub fn Game.move_cursor(edit self, across: Int, down: Int) {
  claim self == Game { ..old self, cursor: @cursor, outcome: @outcome }

  grid = @current.grid
  @cursor = grid.cell_at(grid.column_of(@cursor) + across, grid.row_of(@cursor) + down) else return
  @outcome = :nothing
}

// Picks up the cell under the cursor, or trades it for the one that's held.
pub fn Game.pick(edit self) {
  claim if old @held is none and not (old self).is_won() { @held == @cursor }

  // Until the game is won, a legal trade is always made. No other pick moves a border.
  claim if old @held is some(first)
      and not (old self).is_won()
      and is_legal(@current.grid, old @current.owners, Trade { first, second: @cursor }) {
    @current.owners == swapped(old @current.owners, Trade { first, second: @cursor })
  } else {
    @current == old @current
  }

  // A trade that would split a district is refused, and no other pick is.
  claim if not (old self).is_won() {
    (@outcome is :refused(_))
      == (old @held is some(first)
        and old @current.owners[first] != old @current.owners[@cursor]
        and not all_connected(@current.grid, swapped(old @current.owners, Trade {
          first,
          second: @cursor,
        })))
  }

  claim if @outcome is :refused(_) { @held == old @held }
  claim @cursor == old @cursor

  // A trade that's made is recorded, so that it can be undone.
  claim if @current == old @current {
    @history == old @history and @route == old @route and @hint == old @hint
  } else {
    old @held is some(first) and @history == old @history + [Trade { first, second: @cursor }]
  }

  // Making the hinted trade, in either order, brings the win one trade nearer.
  claim if old @hint is some(hinted)
      and old @held is some(first)
      and is_same_trade(hinted, Trade { first, second: @cursor })
      and not (old self).is_won() {
    @route.size == old @route.size - 1
  }

  // A win becomes the best unless there's one as good, and nothing else changes the record.
  claim @record.hints == old @record.hints
  claim if @is_won()
      and not (old self).is_won()
      and (old @record.best is none
        or (old @record.best is some(was)
          and is_better(Win { trades: @history, hints: @record.hints }, was))) {
    @record.best == Win { trades: @history, hints: @record.hints }
  } else {
    @record.best == old @record.best
  }

  if @is_won() { return }
  @outcome = :nothing
  first = @held else {
    @held = @cursor
    return
  }

  @make_trade(Trade { first, second: @cursor }) catch refusal {
    match refusal {
      :same_district => @held = if first == @cursor { none } else { @cursor }
      :splits(stranded) => @outcome = :refused(stranded)
    }
  }
}

// Trades two cells of the map and records that, or fails with the refusal and changes nothing.
fn Game.make_trade(edit self, trade: Trade) {
  proof if not @route.is_empty() {
    replay_in_parts(@current.grid, @current.owners, @route[..1], @route[1..])
  }

  @current.trade(trade)

  proof route_ends_as_before(@current.grid, old @current.owners, @route, trade)
  @history.push(trade)
  update_route(edit @route, trade)
  @hint = none
  @held = none
  @outcome = :traded
  if @is_won() { @record.add_win(@history) }
}

pub fn Game.put_down(edit self) {
  claim self == Game { ..old self, held: none, outcome: :nothing }

  @held = none
  @outcome = :nothing
}

pub fn Game.undo(edit self) {
  claim never panics

  // It takes back just the last trade, if there is one.
  claim @history == (old @history)[..max(old @history.size - 1, 0)]
  claim @record == old @record

  @held = none
  trade = @history.pop() else {
    @outcome = :nothing_to_undo
    return
  }

  // The last trade was legal when it was made, so making it again is too.
  proof if replayed(@current.grid, @puzzle.start.owners, @history) is some(before) {
    trade_undoes_itself(@current.grid, before, trade)
  }

  proof route_ends_as_before(@current.grid, @current.owners, @route, trade)
  @current = @current.after(trade) else panic("a trade is its own inverse")
  update_route(edit @route, trade)
  @hint = none
  @outcome = :undone
}

pub fn Game.restart(edit self) {
  claim @current == @puzzle.start and @history.is_empty() and @record == old @record

  self = Game { ..Game(@puzzle), record: @record }
}

pub spec fn Game.restarted(self) -> Game { Game { ..Game(@puzzle), record: @record } }

// Returns the races as they'd be if the held cell were traded for the one under the cursor.
pub fn Game.preview(self) -> List<Race>? {
  claim if @held is some(first)
      and is_legal(@current.grid, @current.owners, Trade { first, second: @cursor }) {
    result is some(races)
      and races == @count_for(swapped(@current.owners, Trade { first, second: @cursor }))
  } else {
    result is none
  }

  next = try @current.after(Trade { first: try @held, second: @cursor })
  count_races(next, @puzzle.voters)
}

// Shows the next trade of the shortest known way to win. That way never grows while the player
// follows it, so hints can't lead in a circle.
pub fn Game.ask_for_hint(edit self) {
  claim @current == old @current and @history == old @history
  claim @is_won() or @hint is not none
  claim @route.size <= old @route.size

  // It counts when it marks a trade, unless one is marked already. Only an edited file could bring
  // the count to the largest Size, where it stays.
  claim @record.hints
    == if old @hint is none and not @is_won() {
      min(old @record.hints + 1, Size.largest())
    } else {
      old @record.hints
    }

  claim @record.best == old @record.best

  if @is_won() { return }
  @put_down()
  if @hint is not none { return }  // Searching the same map again would find nothing shorter.

  if @record.hints < Size.largest() { @record.hints += 1 }
  if solver.solve(@current, @puzzle.voters, @puzzle.goal, @route.size - 1) is some(shorter) {
    @route = shorter
  }

  prove not @route.is_empty()  // The route can't run out before the win, so this never panics.
  @hint = @route[0]
}

// After a trade that leaves the route, the same trade leads back to it.
fn update_route(edit route: List<Trade>, made: Trade) {
  claim route == rerouted(old route, made)

  mirrored = Trade { first: made.second, second: made.first }
  if route.first() == made or route.first() == mirrored {
    _ = route.remove(0)
  } else {
    route.insert(0, made)
  }
}

spec fn rerouted(route: [Trade], made: Trade) -> [Trade] {
  if route.first() is some(next) and is_same_trade(next, made) {
    route[1..]
  } else {
    [made] + route
  }
}

spec fn is_same_trade(a: Trade, b: Trade) -> Bool {
  a == b or (a.first == b.second and a.second == b.first)
}

// After any legal trade, the updated route ends at the same map as before.
proof fn route_ends_as_before(grid: Grid, owners: [Size], route: [Trade], made: Trade) {
  require all_connected(grid, owners) and is_legal(grid, owners, made)
  claim replayed(grid, swapped(owners, made), rerouted(route, made))
    == replayed(grid, owners, route)

  if route.first() is some(next) and is_same_trade(next, made) {
    prove swapped(owners, next) == swapped(owners, made)
    replay_in_parts(grid, owners, [next], route[1..])  // The rest of the route follows.
  } else {
    trade_undoes_itself(grid, owners, made)  // The new first trade leads back to `owners`.
    replay_in_parts(grid, swapped(owners, made), [made], route)  // The old route follows.
  }
}
