import ./election { count_races, count_seats, county_vote }

test "each level's puzzle is as its row says, and its solution can be played" {
  set_time_limit(120s)
  level = each(Level.all)
  made = generate(level, each(0..8))
  races = count_races(made.start, made.voters)
  seats = count_seats(races)
  expect races.size == level.districts and county_vote(races).gold == level.gold
  expect seats.gold == level.held and seats.tied == 0 and not level.goal.is_met(races)
  expect level.voting is not :solid or made.voters.all(gold => gold is 0 | 3)
  expect made.solution.size == level.par

  var current = made.start
  for trade in made.solution { current.trade(trade) }
  expect level.goal.is_met(count_races(current, made.voters))
}

test "Gold is always behind, and well under half when it's to win" {
  level = each(Level.all)
  voters = level.width * level.height * voters_per_cell
  expect 100 * level.gold <= voters * if level.goal is :close_races { 44 } else { 42 }
}

test "a seed repeats its puzzle, and another seed gives another" {
  expect generate(:pack, 7) == generate(:pack, 7)
  expect generate(:pack, 7).voters != generate(:pack, 8).voters
}

test "any seed will do" (seed: Int) { expect generate(:first_trade, seed).solution.size == 1 }
