import ./helpers/sketches { plan_of, voters_of }

fn blocks() -> Plan { plan_of(["AAABB", "AACBB", "CCCCB"]) }

fn two_rows_of_gold() -> List<GoldVotes> { voters_of(["33300", "33300", "00000"]) }

test "the trades that it finds are legal, and reach the goal" {
  goal = each(Goal.most_seats, Goal.gold_seats(0))
  trades = solve(blocks(), two_rows_of_gold(), goal, 8) else panic("it found no way")
  var current = blocks()
  for trade in trades { current.trade(trade) }
  expect goal.is_met(count_races(current, two_rows_of_gold()))
}

test "a goal that's met needs no trades" {
  expect solve(blocks(), two_rows_of_gold(), :gold_seats(1), 8) == List<Trade>()
}

test "it gives up on a goal that's out of reach" {
  expect solve(blocks(), two_rows_of_gold(), :gold_seats(3), 8) is none
}

test "every legal trade is a border trade" {
  trades = border_trades(blocks())
  for first in 0..15 {
    for second in blocks().partners(first) {
      expect trades.has(Trade { first, second })
        or trades.has(Trade { first: second, second: first })
    }
  }
}

test "a tie can be the nearest way to the most seats" {
  expect gap_to_most_seats([6, 6, 5, 0], 10) == 0
  expect gap_to_most_seats([6, 6, 4, 0], 10) == 1
  expect gap_to_most_seats([6, 4, 0], 9) == 1
}
