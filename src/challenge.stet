// A teacher's own goal for one map: Gold wins just so many seats, and Purple wins all the others.
import ./election { voters_per_cell }
import ./level { Level }

// Why a number of seats can't be the goal in any of a map's counties.
pub type Unfit = out_of_range | won_already | too_few_votes | too_many_votes

pub type Challenge { pub readonly level: Level, pub readonly seats: Size }

pub fn Challenge.new(level: Level, seats: Int) -> Challenge {
  claim if succeeds { result.level == level and result.seats == seats }

  if seats < 0 or seats > level.districts { fail Unfit.out_of_range }
  if seats == level.held { fail Unfit.won_already }

  // These count groups of voters, since no border can divide one.
  gold = level.gold / level.voting.group_size
  district =
    level.width * level.height * voters_per_cell / level.voting.group_size / level.districts
  (least_to_win, most_to_lose) = (district / 2 + 1, (district - 1) / 2)
  if gold < seats * least_to_win { fail Unfit.too_few_votes }
  if gold > seats * district + (level.districts - seats) * most_to_lose {
    fail Unfit.too_many_votes
  }

  Challenge { level, seats }
}
