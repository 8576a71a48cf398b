// Draws a county: a tile for each cell, and heavy lines between districts.
import extra/tui { Frame, Style }
import ./election { GoldVotes, Race, count_races, voters_per_cell }
import ./grid { Grid }
import ./palette
import ./plan { Plan }
import ./wording { district_name, dots }

// How many columns and rows of the screen a cell takes, counting the gap on its left and above it.
pub data Scale { across: Int, down: Int }

// The least that shows a cell's voters.
pub const smallest = Scale { across: voters_per_cell + 1, down: 2 }

// Returns the largest scale at which the map fits, unless that would stretch its cells too far.
pub fn fit(shape: Grid, columns: Int, rows: Int) -> Scale {
  claim if columns > 0 and rows > 0 {
    shape.width * result.across < columns and shape.height * result.down < rows
  }

  // A cell gets room for its voters if the screen has it, and likewise for its marks.
  claim if columns > 4 * shape.width and rows > 2 * shape.height {
    result.across >= 4 and result.down >= 2
  }

  claim if columns > 6 * shape.width and rows > 2 * shape.height { result.across >= 6 }

  down = (rows - 1) / shape.height
  across = min((columns - 1) / shape.width, 4 * down)

  // An even width lets the voters sit in the middle.
  Scale { across: across - across % 2, down: min(down, across * 2 / 3) }
}

pub fn Scale.columns(self, shape: Grid) -> Int { shape.width * @across + 1 }

pub fn Scale.rows(self, shape: Grid) -> Int { shape.height * @down + 1 }

pub fn draw(districts: Plan, voters: [GoldVotes], scale: Scale) -> Frame {
  shape = districts.grid
  races = count_races(districts, voters)
  var frame = Frame.new((scale.columns(shape), scale.rows(shape)))
  for cell, gold in voters {
    (left, top) = corner(shape, cell, scale)
    ground = palette.ground(races[districts.owners[cell]].winner())
    for row in 0..scale.down { frame.put(left, top + row, " ".repeat(scale.across), ground) }
    draw_tile(edit frame, left, top, scale, gold, palette.cell(gold))
  }

  for row in 0..=shape.height {
    for column in 0..=shape.width { draw_borders(edit frame, districts, column, row, scale) }
  }

  for district, race in races { draw_name(edit frame, districts, district, race, scale) }
  frame
}

// The place on the screen where the gaps above a cell and on its left meet.
fn corner(shape: Grid, cell: Size, scale: Scale) -> (Int, Int) {
  (shape.column_of(cell) * scale.across, shape.row_of(cell) * scale.down)
}

fn draw_tile(edit frame: Frame, left: Int, top: Int, scale: Scale, gold: GoldVotes, style: Style) {
  for row in 1..scale.down {
    frame.put(left + 1, top + row, " ".repeat(scale.across - 1), style)
  }

  frame.put(left + scale.across / 2 - voters_per_cell / 2, top + scale.down / 2, dots(gold), style)
}

fn owner_at(districts: Plan, column: Int, row: Int) -> Size? {
  districts.owners[try districts.grid.cell_at(column, row)]
}

// Draws the borders that run right and down from the top left corner of a cell.
fn draw_borders(edit frame: Frame, districts: Plan, column: Int, row: Int, scale: Scale) {
  (north_west, north_east) =
    (owner_at(districts, column - 1, row - 1), owner_at(districts, column, row - 1))
  (south_west, south_east) =
    (owner_at(districts, column - 1, row), owner_at(districts, column, row))
  (goes_right, goes_down) = (north_east != south_east, south_west != south_east)
  (left, top) = (column * scale.across, row * scale.down)

  if junction(north_west != north_east, goes_down, north_west != south_west, goes_right)
      is some(glyph) {
    frame.put(left, top, glyph, palette.border)
  }

  if goes_right {
    frame.put(left + 1, top, "━".repeat(scale.across - 1), palette.border)
  }

  if goes_down {
    for step in 1..scale.down { frame.put(left, top + step, "┃", palette.border) }
  }
}

// A border can't end at a corner, so no corner has just one arm.
table junction(up: Bool, down: Bool, left: Bool, right: Bool) -> Str? {
  true  | true  | true  | true  => "╋"
  true  | true  | true  | false => "┫"
  true  | true  | false | true  => "┣"
  true  | true  | false | false => "┃"
  true  | false | true  | true  => "┻"
  true  | false | true  | false => "┛"
  true  | false | false | true  => "┗"
  false | true  | true  | true  => "┳"
  false | true  | true  | false => "┓"
  false | true  | false | true  => "┏"
  false | false | true  | true  => "━"
  _     | _     | _     | _     => none
}

// The name goes in the gap between two of the district's cells, as near its middle as possible.
fn draw_name(edit frame: Frame, districts: Plan, district: Size, race: Race, scale: Scale) {
  shape = districts.grid
  gaps = shape.sides.filter_map(side => {
    if districts.owners[side.first] != district or districts.owners[side.second] != district {
      return none
    }

    (left, top) = corner(shape, side.second, scale)
    is_side_by_side = shape.row_of(side.first) == shape.row_of(side.second)
    if is_side_by_side { (left, top + scale.down / 2) } else { (left + scale.across / 2, top) }
  })

  // A row of the screen is about twice as tall as a column is wide.
  (column, row) =
    gaps.min_by(((x, y)) => gaps.sum(gap => (gap.0 - x).abs() + 2 * (gap.1 - y).abs())) else return
  frame.put(column, row, district_name(district), palette.ground(race.winner()))
}

// Marks go on both sides of a cell's voters, so they need a wider tile than `smallest` has.
pub table Mark | glyph: Str | style: Style {
  held         | "#"        | palette.held
  partner      | "+"        | palette.partner
  hinted       | "?"        | palette.hinted
  stranded     | "X"        | palette.stranded
}

// Draws a cell's mark, and the cursor if it's there. A cell that has both shows one on each side.
pub fn draw_mark(
  edit frame: Frame,
  shape: Grid,
  cell: Size,
  scale: Scale,
  mark: Mark?,
  has_cursor: Bool,
) {
  cursor = if has_cursor { ("»", palette.cursor) } else { none }
  marked = mark.map(shown => (shown.glyph, shown.style))
  (left_glyph, left_style) = (cursor else marked) else return
  (right_glyph, right_style) = marked else ("«", palette.cursor)

  (left, top) = corner(shape, cell, scale)
  for row in top + 1..top + scale.down {
    frame.put(left + 1, row, left_glyph, left_style)
    frame.put(left + scale.across - 1, row, right_glyph, right_style)
  }
}
