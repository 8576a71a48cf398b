// Invents counties, and keeps the first that the solver wins in the level's number of trades.
import random { Rng }
import ./election { GoldVotes, voters_per_cell }
import ./grid { Grid }
import ./level { Level }
import ./plan { Plan }
import ./progress { County }
import ./puzzle { Puzzle }
import ./replay { after_trades }
import ./solver

// How many trades may be spent on giving Gold the seats that it starts with.
const max_setup_trades = 8

// The puzzle that a county has, unless a challenge changes its goal.
pub fn usual_puzzle(county: County) -> Puzzle { generate(county.level, Int(county.seed)) }

// The same level and seed always give the same puzzle. Nothing limits the number of tries, so after
// changing a level, test that suitable counties are still common. Use only those methods of Rng
// whose results `stet doc random` promises to keep from one release to the next.
pub fn generate(level: Level, seed: Int) -> Puzzle {
  claim result.goal == level.goal and result.solution.size == level.par

  var rng = random.stream(seed, level.number())
  loop {
    if try_county(level, edit rng) is some(found) { return found }
  }
}

fn try_county(level: Level, edit rng: Rng) -> Puzzle? {
  grid = Grid(level.width, level.height)
  voters = settle_voters(level, grid, edit rng)

  tidy = tidy_plan(grid, level.districts, edit rng)
  setup = try solver.solve(tidy, voters, :gold_seats(level.held), max_setup_trades)
  start = after_trades(tidy, setup) else panic("the solver's trades are legal")

  solution = try solver.solve(start, voters, level.goal, level.par)
  if solution.size < level.par { return none }
  Puzzle.of(start, voters, level.goal, solution)
}

// Gold's voters live mostly around one or two towns.
fn settle_voters(level: Level, grid: Grid, edit rng: Rng) -> List<GoldVotes> {
  towns = List.filled_by(1 + rng.below(2), _ => Size(rng.below(grid.cell_count())))
  (group_size, scatter) = (level.voting.group_size, level.voting.scatter)

  // A group is voters of one cell who vote together. Those who feel nearest to town are for Gold.
  var groups = List<(Size, F64)>()
  for cell in 0..grid.cell_count() {
    to_town = towns.map(town => distance(grid, cell, town)).min() else panic("there's a town")
    for _ in 0..voters_per_cell / group_size {
      groups.push((cell, to_town + scatter * rng.float()))
    }
  }

  groups.sort_by(group => group.1)
  var voters = List.filled(grid.cell_count(), GoldVotes(0))
  for (cell, _) in groups[..level.gold / group_size] { voters[cell] += group_size }
  voters
}

fn distance(grid: Grid, a: Size, b: Size) -> F64 {
  across = grid.column_of(a) - grid.column_of(b)
  down = grid.row_of(a) - grid.row_of(b)
  F64(across * across + down * down).sqrt()
}

// Returns districts that look as if they were drawn in good faith, with short borders.
fn tidy_plan(grid: Grid, district_count: Size, edit rng: Rng) -> Plan {
  var current = winding_plan(grid, district_count)

  // The first trades may lengthen the borders, or every county would begin with the same stripes.
  for _ in 0..grid.cell_count() { trade_at_random(edit current, grid.sides.size, edit rng) }
  for _ in 0..grid.cell_count() {
    trade_at_random(edit current, border_length(current), edit rng)
  }

  current
}

// Makes one legal trade, if there's any that keeps the borders within `max_length`.
fn trade_at_random(edit districts: Plan, max_length: Int, edit rng: Rng) {
  var trades = solver.border_trades(districts)
  rng.shuffle(edit trades)
  for trade in trades {
    if districts.after(trade) is some(next) and border_length(next) <= max_length {
      districts = next
      return
    }
  }
}

// Cuts a path that winds back and forth along the rows into equal lengths.
fn winding_plan(grid: Grid, district_count: Size) -> Plan {
  owners = List.filled_by(grid.cell_count(), cell => {
    (column, row) = (grid.column_of(cell), grid.row_of(cell))
    along = row * grid.width + if row % 2 == 0 { column } else { grid.width - 1 - column }
    Size(along * district_count / grid.cell_count())
  })

  Plan.of(grid, owners, district_count) else panic("a level's districts divide its cells evenly")
}

fn border_length(districts: Plan) -> Int {
  districts.grid.sides.count(side => districts.owners[side.first] != districts.owners[side.second])
}
