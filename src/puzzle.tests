import ./helpers/sketches { puzzle_with }

test "a puzzle comes with trades that win it" {
  expect puzzle_with(:most_seats, [(0, 9)]) is not none
}

test "trades that fall short, or win and then lose, don't make a puzzle" {
  expect puzzle_with(:most_seats, []) is none
  expect puzzle_with(:most_seats, [(4, 5)]) is none
  expect puzzle_with(:most_seats, [(0, 9), (0, 9)]) is none
}

test "nor does a win that splits a district on the way, or leaves the map" {
  expect puzzle_with(:most_seats, [(1, 9)]) is none
  expect puzzle_with(:most_seats, [(2, 7), (2, 7), (0, 9)]) is none
  expect puzzle_with(:most_seats, [(0, 15), (0, 9)]) is none
}

test "nor does a map that's won already" { expect puzzle_with(:gold_seats(1), []) is none }
