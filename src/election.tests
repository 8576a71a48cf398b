import ./helpers/sketches { plan_of, voters_of }

test "the same voters elect different winners under different plans" {
  voters = voters_of(["33300", "33300", "00000"])
  rows = count_races(plan_of(["AAAAA", "BBBBB", "CCCCC"]), voters)
  blocks = count_races(plan_of(["AAABB", "AACBB", "CCCCB"]), voters)
  expect count_seats(rows) == Seats { gold: 2, purple: 1, tied: 0 }
  expect count_seats(blocks) == Seats { gold: 1, purple: 2, tied: 0 }
  expect county_vote(rows) == Race { gold: 18, purple: 27 }
  expect county_vote(blocks) == county_vote(rows)
}

test "votes decide a seat, and not cells" {
  races = count_races(plan_of(["AAA"]), voters_of(["220"]))
  expect races == [Race { gold: 4, purple: 5 }] and races[0].winner() == :purple
}

test "a tied district goes to neither party" {
  races = count_races(plan_of(["AA", "BB"]), voters_of(["21", "31"]))
  expect races[0].winner() is none
  expect count_seats(races) == Seats { gold: 1, purple: 0, tied: 1 }
}

test "only a tie lies between the largest minority and the smallest majority" {
  expect (largest_minority(15), smallest_majority(15)) == (7, 8)
  expect (largest_minority(18), smallest_majority(18)) == (8, 10)
}
