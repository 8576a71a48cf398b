// Which cells are stranded when a district is in more than one piece.
import ./grid { Grid, all_connected, flows }

// Two cells are in one piece if paint that flows from neighbor to neighbor can't tell them apart.
pub spec fn same_piece(grid: Grid, owners: [Size], a: Int, b: Int) -> Bool {
  0 <= a < owners.size and 0 <= b < owners.size and every paint: List<Size> {
    if flows(grid, owners, paint) { paint[a] == paint[b] }
  }
}

spec fn piece_size(grid: Grid, owners: [Size], cell: Int) -> Int {
  range_list(0, owners.size).count(other => same_piece(grid, owners, cell, other))
}

// A district's anchor is the first of its cells, in reading order, to lie in a largest piece.
spec fn is_anchor(grid: Grid, owners: [Size], cell: Int) -> Bool {
  0 <= cell < owners.size and every other in 0..owners.size {
    if owners[other] == owners[cell] {
      piece_size(grid, owners, other) < piece_size(grid, owners, cell)
        or (piece_size(grid, owners, other) == piece_size(grid, owners, cell) and cell <= other)
    }
  }
}

// A cell is stranded if it's cut off from its district's anchor.
pub spec fn is_stranded(grid: Grid, owners: [Size], cell: Int) -> Bool {
  0 <= cell < owners.size and every anchor in 0..owners.size {
    if owners[anchor] == owners[cell] and is_anchor(grid, owners, anchor) {
      not same_piece(grid, owners, anchor, cell)
    }
  }
}

// Whether `cells` has each stranded cell once, in reading order, and no other.
pub spec fn lists_stranded(grid: Grid, owners: [Size], cells: [Size]) -> Bool {
  cells == range_list(0, owners.size).filter(cell => is_stranded(grid, owners, cell))
}

// Returns the cells that lie outside the largest piece of their district. Between equal pieces, the
// one that starts first in reading order stays.
pub fn stranded_cells(grid: Grid, owners: [Size]) -> List<Size> {
  require owners.size == grid.cell_count()
  claim lists_stranded(grid, owners, result)

  // A split is never left unmarked.
  claim if not all_connected(grid, owners) { not result.is_empty() }

  // Only a split district has marks, and some of it always stays.
  claim every cell in result {
    any other in 0..owners.size {
      owners[other] == owners[cell]
        and not same_piece(grid, owners, other, cell)
        and not is_stranded(grid, owners, other)
    }
  }

  labels = grid.pieces(owners)

  // A label stands for a piece.
  prove every a in 0..owners.size {
    every b in 0..owners.size { same_piece(grid, owners, a, b) == (labels[a] == labels[b]) }
  }

  sizes = labels.map(label => labels.count(other => other == label))
  prove every cell in 0..owners.size { sizes[cell] == piece_size(grid, owners, cell) }

  var stranded = List<Size>()
  for cell in 0..owners.size {
    invariant stranded == range_list(0, cell).filter(done => is_stranded(grid, owners, done))
    invariant if stranded.is_empty() {
      every done in 0..cell {
        every anchor in 0..owners.size {
          if owners[anchor] == owners[done] and is_anchor(grid, owners, anchor) {
            labels[anchor] == labels[done]
          }
        }
      }
    }

    invariant if stranded.is_empty() {
      every b in 0..cell {
        every a in 0..b {
          if owners[a] == owners[b] { labels[a] == labels[b] }
        }
      }
    }

    anchor = anchor_of(owners, sizes, cell)
    prove is_anchor(grid, owners, anchor)
    prove is_stranded(grid, owners, cell) == (labels[anchor] != labels[cell])
    if labels[anchor] != labels[cell] { stranded.push(cell) }
  }

  stranded
}

// Returns the anchor of the district that `cell` is in. `sizes` has the size of each cell's piece.
fn anchor_of(owners: [Size], sizes: [Int], cell: Size) -> Size {
  require sizes.size == owners.size and cell < owners.size
  claim result < owners.size and owners[result] == owners[cell]
  claim every other in 0..owners.size {
    if owners[other] == owners[cell] {
      sizes[other] < sizes[result] or (sizes[other] == sizes[result] and result <= other)
    }
  }

  var anchor = cell
  for other in 0..owners.size {
    if owners[other] == owners[cell] and (sizes[other], -other) > (sizes[anchor], -anchor) {
      anchor = other
    }
  }

  anchor
}
