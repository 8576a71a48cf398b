import ./helpers/sketches { plan_of, three_rows, try_plan }

test "a plan needs equal, connected districts" {
  expect try_plan(["AAB", "ABB"]) is not none
  expect try_plan(["AAA", "ABB"]) is none
  expect try_plan(["AB", "BA"]) is none
  expect try_plan(["AC"]) is none
  expect Plan.of(Grid(2, 1), [0], 1) is none and Plan.of(Grid(1, 1), [0], 0) is none
}

test "the cells of a trade needn't touch each other" {
  var current = three_rows()
  current.trade(Trade { first: 0, second: 9 })
  expect current == plan_of(["BAAAA", "BBBBA", "CCCCC"])
}

test "a trade within a district is refused" {
  var current = three_rows()
  expect current.trade(Trade { first: 0, second: 1 }) fails :same_district
}

test "a trade that cuts a district is refused, and names the smaller piece" {
  var current = three_rows()
  expect current.trade(Trade { first: 1, second: 9 }) fails :splits([0])
  expect current == three_rows()
}

test "between equal pieces, the one that starts first in reading order stays" {
  var current = three_rows()
  expect current.trade(Trade { first: 2, second: 14 }) fails :splits([2, 3, 4, 14])

  // A's piece on the left starts before the one on the right, though it ends after it.
  current = plan_of(["AAAA", "ABBB", "CCBB", "CCCD", "DDDD"])
  expect current.trade(Trade { first: 1, second: 16 }) fails :splits([1, 2, 3, 16])
}

test "cells that would hang on by a corner are stranded" {
  var current = three_rows()
  expect current.trade(Trade { first: 0, second: 5 }) fails :splits([0, 5])
}

test "cells of districts that don't meet would both be stranded" {
  var current = three_rows()
  expect current.trade(Trade { first: 0, second: 14 }) fails :splits([0, 14])
}

expect three_rows().partners(0) == [9] and three_rows().partners(2).is_empty()

test "the first and last cells of the map can be partners" {
  expect three_rows().partners(9) == [0, 10] and three_rows().partners(5) == [4, 14]
}

test "a refusal strands just what lies outside each largest piece" (picks: List<(u8, u8)>) {
  var current = plan_of(["AAABBB", "AAABBB", "CCCDDD", "CCCDDD"])
  for (a, b) in picks {
    // Few random trades are legal, so make one that is, to reach ragged plans.
    first = Size(a % 24)
    partners = current.partners(first)
    if not partners.is_empty() {
      current.trade(Trade { first, second: partners[b % partners.size] })
    }

    trade = Trade { first, second: Size(b % 24) }
    if current.after(trade) is none { expect_right_stranded(current, trade) }
  }
}

fn expect_right_stranded(current: Plan, trade: Trade) {
  stranded = current.stranded_by(trade)
  expect stranded.is_empty() == (current.owners[trade.first] == current.owners[trade.second])

  owners = current.owners_after(trade)
  labels = current.grid.pieces(owners)
  kept = List.filled_by(owners.size, cell => Size(cell)).filter(cell => not stranded.has(cell))
  for cell, owner in owners {
    main_piece = kept.filter(other => owners[other] == owner).map(other => labels[other])
    expect Set.of(main_piece).size == 1 and main_piece.has(labels[cell]) == kept.has(cell)
    expect labels.count(label => label == labels[cell]) <= main_piece.size

    // A label is the first cell of its piece.
    if labels.count(label => label == labels[cell]) == main_piece.size {
      expect main_piece[0] <= labels[cell]
    }
  }
}
