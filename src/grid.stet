// The shape of a map, and what it means for a district to be in one piece.
//
// Cells are numbered from 0, row by row. In this module `owners` gives the district of each cell.

pub type Length = Int where 1 <= it <= 100

// Two cells that share a side.
pub data Side { first: Size, second: Size }

pub type Grid {
  pub readonly width: Length,
  pub readonly height: Length,
  pub readonly sides: List<Side>,
}
  claim every side in @sides {
    side.first < side.second < @width * @height and are_neighbors(@width, side.first, side.second)
  }
  claim every second in 0..@width * @height {
    every first in 0..second {
      if are_neighbors(@width, first, second) { @sides.has(Side { first, second }) }
    }
  }

// Neighbors are one step apart, across or down. Cells that touch at a corner are two steps apart.
pub spec fn are_neighbors(width: Length, a: Int, b: Int) -> Bool {
  (a % width - b % width).abs() + (a / width - b / width).abs() == 1
}

// Whether `paint`, which gives each cell a color, never changes between neighbors in one district.
pub spec fn flows(grid: Grid, owners: [Size], paint: [Size]) -> Bool {
  paint.size == owners.size and every b in 0..owners.size {
    every a in 0..b {
      if are_neighbors(grid.width, a, b) and owners[a] == owners[b] { paint[a] == paint[b] }
    }
  }
}

// Whether `paint` gives each district a single color.
pub spec fn fills(owners: [Size], paint: [Size]) -> Bool {
  paint.size == owners.size and every b in 0..owners.size {
    every a in 0..b {
      if owners[a] == owners[b] { paint[a] == paint[b] }
    }
  }
}

// Every district is in one piece if paint that flows from neighbor to neighbor has to fill it.
pub spec fn all_connected(grid: Grid, owners: [Size]) -> Bool {
  every paint: List<Size> {
    if flows(grid, owners, paint) { fills(owners, paint) }
  }
}

pub fn Grid.new(width: Length, height: Length) -> Grid {
  claim result.width == width and result.height == height

  var sides = List<Side>()
  for second in 0..width * height {
    if second % width > 0 { sides.push(Side { first: second - 1, second }) }
    if second >= width { sides.push(Side { first: second - width, second }) }
  }

  Grid { width, height, sides }
}

pub fn Grid.cell_count(self) -> Size { @width * @height }

pub fn Grid.column_of(self, cell: Size) -> Size { cell % @width }

pub fn Grid.row_of(self, cell: Size) -> Size { cell / @width }

// Returns none beyond the edge of the map.
pub fn Grid.cell_at(self, column: Int, row: Int) -> Size? {
  if 0 <= column < @width and 0 <= row < @height { row * @width + column } else { none }
}

// Labels each cell with the lowest cell that can be reached from it without leaving its district.
// So two cells have the same label exactly when they're in the same piece.
pub fn Grid.pieces(self, owners: [Size]) -> List<Size> {
  require owners.size == @cell_count()
  claim flows(self, owners, result)
  claim every paint: List<Size> {
    if flows(self, owners, paint) {
      every cell, label in result { label < paint.size and paint[label] == paint[cell] }
    }
  }

  var labels = List.filled_by(owners.size, cell => Size(cell))
  loop {
    var is_settled = true
    for side in @sides {
      Side { first, second } = side
      if owners[first] == owners[second] and labels[first] != labels[second] {
        lower = min(labels[first], labels[second])
        labels[first] = lower
        labels[second] = lower
        is_settled = false
      }
    }

    if is_settled { return labels }
  }
}

pub fn Grid.is_connected(self, owners: [Size]) -> Bool {
  require owners.size == @cell_count()
  claim result == all_connected(self, owners)

  labels = @pieces(owners)
  for b in 0..owners.size {
    for a in 0..b {
      if owners[a] == owners[b] and labels[a] != labels[b] { return false }
    }
  }

  true
}
