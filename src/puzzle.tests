import ./sketches { plan_of, voters_of }

// Gold has one seat of three, and takes a second if cells 0 and 9 are traded.
fn puzzle_with(goal: Goal, solution: [(Size, Size)]) -> Puzzle? {
  trades = solution.map(((first, second)) => Trade { first, second })
  Puzzle.of(
    plan_of(["AAAAA", "BBBBB", "CCCCC"]),
    voters_of(["33330", "33000", "00000"]),
    goal,
    trades,
  )
}

test "a puzzle comes with trades that win it" {
  expect puzzle_with(:most_seats, [(0, 9)]) is not none
}

test "trades that fall short, or win and then lose, don't make a puzzle" {
  expect puzzle_with(:most_seats, []) is none
  expect puzzle_with(:most_seats, [(4, 5)]) is none
  expect puzzle_with(:most_seats, [(0, 9), (0, 9)]) is none
}

test "nor does a win that splits a district on the way, or leaves the map" {
  expect puzzle_with(:most_seats, [(1, 9)]) is none
  expect puzzle_with(:most_seats, [(2, 7), (2, 7), (0, 9)]) is none
  expect puzzle_with(:most_seats, [(0, 15), (0, 9)]) is none
}

test "nor does a map that's won already" { expect puzzle_with(:gold_seats(1), []) is none }
