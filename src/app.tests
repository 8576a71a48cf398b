test "the maps run in order, and then begin again with new counties" {
  var state = App(:first_trade, 5)
  state.previous_map()
  expect state == App(:first_trade, 5)
  for level in Level.all {
    expect state.level == level and state.seed == 5
    state.next_map()
  }

  expect state == App(:first_trade, 6)
}

test "going back gives the same county, and asking for another doesn't" {
  var state = App(:first_trade, u32.max_value())
  first = state.game.puzzle
  state.next_map()
  state.previous_map()
  expect state.game.puzzle == first
  state.another_county()
  expect state.game.puzzle != first and state.level == :first_trade
}
