expect Grid(3, 2).sides.size == 7
expect Grid(3, 2).cell_at(2, 1) == 5 and Grid(3, 2).cell_at(3, 0) is none

test "touching at a corner isn't connected" {
  expect not Grid(2, 2).is_connected([0, 1, 1, 0])
  expect Grid(2, 2).is_connected([0, 1, 0, 1])
}

test "the end of a row doesn't touch the start of the next" {
  expect not Grid(3, 2).is_connected([0, 0, 1, 1, 0, 0])
}

test "a district may wind back on itself, or surround another" {
  expect Grid(5, 3).is_connected([0, 1, 0, 0, 0, 0, 1, 0, 2, 0, 0, 0, 0, 2, 0])
  expect Grid(3, 3).is_connected([0, 0, 0, 0, 1, 0, 0, 0, 0])
}

// Walks the district step by step, without using the grid's list of sides.
fn reachable(width: Int, owners: [Size], start: Int) -> List<Int> {
  var found: List<Int> = [start], next = 0
  while next < found.size {
    at = found[next]
    next += 1
    for cell, owner in owners {
      is_beside = cell / width == at / width and (cell - at).abs() == 1
      if owner == owners[start] and (is_beside or (cell - at).abs() == width) {
        found.push_unique(cell)
      }
    }
  }

  found
}

test "pieces match a plain walk on every small map of two districts" {
  width = each(1, 3, 4)
  grid = Grid(width, 3)
  for bits in 0..1 << grid.cell_count() {
    owners = List.filled_by(grid.cell_count(), cell => Size((bits >> cell) & 1))
    labels = grid.pieces(owners)
    for cell, label in labels { expect reachable(width, owners, cell).min() == label }
    expect grid.is_connected(owners) == (Set.of(labels).size == Set.of(owners).size)
  }
}
