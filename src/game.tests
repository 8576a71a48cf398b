import ./sketches { plan_of, three_row_puzzle }

fn Game.pick_at(edit self, cell: Size) {
  @cursor = cell
  @pick()
}

fn after_picking(cells: [Size]) -> Game {
  var played = Game(three_row_puzzle())
  for cell in cells { played.pick_at(cell) }
  played
}

test "the cursor stays on the map" {
  var played = after_picking([])
  played.move_cursor(-1, 0)
  played.move_cursor(0, -1)
  expect played.cursor == 0
  for _ in 0..9 { played.move_cursor(1, 0) }
  for _ in 0..9 { played.move_cursor(0, 1) }
  expect played.cursor == 14
}

test "two picks make a trade" {
  played = after_picking([4, 5])
  expect played.current == plan_of(["AAAAB", "ABBBB", "CCCCC"])
  expect played.held is none and played.history.size == 1 and not played.is_won()
}

test "picking the held cell puts it down, and picking another of its district holds that one" {
  expect after_picking([4, 4]).held is none
  expect after_picking([4, 3]).held == 3
}

test "a refused trade changes no district, and the cell is still held" {
  played = after_picking([1, 9])
  expect played.outcome == :refused([0]) and played.held == 1
  expect played.current == played.puzzle.start and played.history.is_empty()
}

test "a win ends the trading" {
  expect after_picking([0, 9]).is_won()
  expect after_picking([0, 9, 0, 9]) == Game { ..after_picking([0, 9]), cursor: 9 }
}

test "undo and restart go back to the first map" {
  var played = after_picking([4, 5])
  played.undo()
  expect played.current == played.puzzle.start and played.outcome == :undone
  played.undo()
  expect played.outcome == :nothing_to_undo

  played = after_picking([4, 5, 0])
  played.restart()
  expect played == after_picking([])
}

test "the preview is the count that the trade would give" {
  var played = after_picking([0])
  expect played.preview() is none
  played.move_cursor(4, 1)
  expect played.preview() == after_picking([0, 9]).races()
}
