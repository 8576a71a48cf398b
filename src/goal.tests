// Each district has 10 voters, of whom this many are for Gold.
fn races(gold: [Size]) -> List<Race> { gold.map(votes => Race { gold: votes, purple: 10 - votes }) }

test "the most seats means more than Purple, and ties count for neither" {
  expect Goal.most_seats.is_met(races([6, 6, 0]))
  expect Goal.most_seats.is_met(races([6, 6, 5, 0]))
  expect not Goal.most_seats.is_met(races([6, 5, 0]))
  expect not Goal.most_seats.is_met(races([5, 5, 5]))
}

test "a fair share has to be right for both parties" {
  expect Goal.fair_share.is_met(races([7, 7, 2, 2, 2]))
  expect not Goal.fair_share.is_met(races([6, 6, 6, 1, 1]))
  expect not Goal.fair_share.is_met(races([8, 3, 3, 3, 3]))
  expect not Goal.fair_share.is_met(races([7, 7, 5, 1, 0]))
}

test "a close race may reach 60% for either party, but not pass it" {
  expect Goal.close_races.is_met(races([4, 5, 6]))
  expect not Goal.close_races.is_met(races([4, 5, 7]))
  expect not Goal.close_races.is_met(races([3, 5, 6]))
}

test "a tie spoils a sweep" {
  expect Goal.gold_seats(0).is_met(races([4, 4, 4]))
  expect not Goal.gold_seats(0).is_met(races([4, 5, 3]))
}
