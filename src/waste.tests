fn waste_in(gold: Size, purple: Size) -> (Int, Int) {
  waste = count_waste([Race { gold, purple }])
  (waste.gold, waste.purple)
}

test "a winner wastes the votes beyond the smallest majority, and a loser wastes all" {
  expect waste_in(8, 7) == (0, 7) and waste_in(3, 12) == (3, 4) and waste_in(15, 0) == (7, 0)
  expect waste_in(10, 8) == (0, 8) and waste_in(0, 18) == (0, 8)
}

test "both parties waste all their votes in a tie" { expect waste_in(9, 9) == (9, 9) }

test "the gap is rounded to the nearest percent, halves up, whichever party it favors" {
  expect efficiency_gap(Waste { gold: 2, purple: 19 }, 45) == Gap { percent: 38, favors: :gold }
  expect efficiency_gap(Waste { gold: 10, purple: 11 }, 45) == Gap { percent: 2, favors: :gold }

  // 21 of 168 is 12.5%.
  expect efficiency_gap(Waste { gold: 9, purple: 30 }, 168) == Gap { percent: 13, favors: :gold }
  expect efficiency_gap(Waste { gold: 30, purple: 9 }, 168) == Gap { percent: 13, favors: :purple }
  expect efficiency_gap(Waste { gold: 9, purple: 9 }, 18) == Gap { percent: 0, favors: none }
}
