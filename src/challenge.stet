// A teacher's own goal for one map: Gold wins just so many seats, and Purple wins all the others.
import ./election { largest_minority, smallest_majority, voters_per_cell }
import ./generator
import ./goal { Goal }
import ./level { Level }
import ./progress { County }
import ./puzzle { Puzzle }
import ./solver

// Some counties can't be won, so a search has to give up. On the largest map, these let a quick one
// do so in a fraction of a second, and a thorough one in a few seconds.
const max_par = 40
const wide_beam_width = 400

pub type Effort = quick | thorough

// Why a number of seats can't be the goal in any of a map's counties.
pub type Unfit = out_of_range | won_already | too_few_votes | too_many_votes

pub type Challenge { pub readonly level: Level, pub readonly seats: Size }

pub fn Challenge.new(level: Level, seats: Int) -> Challenge {
  claim if succeeds { result.level == level and result.seats == seats }

  if seats < 0 or seats > level.districts { fail Unfit.out_of_range }
  if seats == level.held { fail Unfit.won_already }

  // These count groups of voters, since no border can divide one.
  gold = level.gold / level.voting.group_size
  district =
    level.width * level.height * voters_per_cell / level.voting.group_size / level.districts
  if gold < seats * smallest_majority(district) { fail Unfit.too_few_votes }
  if gold > seats * district + (level.districts - seats) * largest_minority(district) {
    fail Unfit.too_many_votes
  }

  Challenge { level, seats }
}

// Whether the puzzle has this goal, and the voters and first map that the seed usually gives.
pub spec fn Challenge.is_set_by(self, puzzle: Puzzle, seed: u32) -> Bool {
  usual = generator.generate(@level, Int(seed))
  puzzle.start == usual.start
    and puzzle.voters == usual.voters
    and puzzle.goal == :gold_seats(@seats)
}

// Returns the seed's county with this goal, or none if no way to win it is found. A thorough search
// begins with the quick one, so that a county's par doesn't depend on the effort.
pub fn Challenge.puzzle(self, seed: u32, effort: Effort) -> Puzzle? {
  claim if result is some(made) { @is_set_by(made, seed) }

  usual = generator.usual_puzzle(County { level: @level, seed })
  goal = Goal.gold_seats(@seats)
  var solution = solver.solve(usual.start, usual.voters, goal, max_par)
  if solution is none and effort is :thorough {
    solution = solver.solve(usual.start, usual.voters, goal, max_par, wide_beam_width)
  }

  Puzzle.of(usual.start, usual.voters, goal, try solution)
}
