// Spells the keys that a player types. In tests, ^, v, < and > stand for the arrows.
import ../grid { Grid }

// A cell's row and column, counted from 1.
pub type Place = (Int, Int)

// Each picks from a test's own list of keys.
pub type Choices = List<u8> where it.size <= 12

// This reaches the top left cell from anywhere on the largest map.
const to_corner = "^^^^^^<<<<<<<"

// Turns each of ^, v, < and > into what the terminal sends for that arrow.
pub fn with_arrows(keys: Str) -> Text {
  keys.replace("^", "\x1b[A").replace("v", "\x1b[B").replace(">", "\x1b[C").replace("<", "\x1b[D")
}

pub fn place_of(shape: Grid, cell: Size) -> Place {
  (shape.row_of(cell) + 1, shape.column_of(cell) + 1)
}

pub fn keys_to_pick(place: Place) -> Text {
  (row, column) = place
  "{to_corner}{"v".repeat(row - 1)}{">".repeat(column - 1)} "
}

pub fn keys_to_trade(first: Place, second: Place) -> Text {
  keys_to_pick(first) + keys_to_pick(second)
}
