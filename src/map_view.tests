import ./election { Party }
import ./helpers/sketches { plan_of, voters_of }
import ./plan { Trade }

fn sample() -> Frame {
  draw(plan_of(["AAABB", "AACBB", "CCCCB"]), voters_of(["33210", "33300", "00000"]), smallest)
}

test "borders run between districts, and each district is named" {
  expect sample().text() == """
    ┏━━━━━━━━━━━┳━━━━━━━┓
    ┃●●●A●●● ●●○┃●○○ ○○○┃
    ┃       ┏━━━┫       ┃
    ┃●●● ●●●┃●●●┃○○○B○○○┃
    ┣━━━━━━━┛   ┗━━━┓   ┃
    ┃○○○ ○○○C○○○ ○○○┃○○○┃
    ┗━━━━━━━━━━━━━━━┻━━━┛
    """
}

test "a cell is colored by its voters, and the ground by its district's winner" {
  top_row = sample().runs()[1]
  expect top_row.any(run => run.text == "●●○" and run.style == palette.cell(2))
  expect top_row[2].style == palette.ground(:gold)
  expect top_row[top_row.size - 3].style == palette.ground(:purple)
}

test "the map grows with the screen, and stays inside it" {
  shape = Grid(8, 7)
  (columns, rows) = (each(49, 50, 100, 300), each(15, 16, 40, 90))
  scale = fit(shape, columns, rows)
  expect scale.columns(shape) <= columns and scale.rows(shape) <= rows
  expect scale.across >= 6 and scale.down >= 2
  expect fit(shape, 100, 40) == Scale { across: 12, down: 5 }
}

test "a tied district has a ground of its own" {
  frame = draw(plan_of(["AA", "BB", "CC"]), voters_of(["31", "21", "20"]), smallest)
  grounds = [1, 3, 5].map(row => spots_of(frame)[row][smallest.across].style.background)
  expect grounds == [Party.gold, none, :purple].map(winner => palette.ground(winner).background)
  expect grounds.all(color => grounds.count(other => other == color) == 1)
}

// One place on the screen.
data Spot { char: Char, style: Style }

fn spots_of(frame: Frame) -> List<List<Spot>> {
  frame.runs().map(row => {
    row.flat_map(run => run.text.char_list().map(char => Spot { char, style: run.style }))
  })
}

// Counts a district's voters, without using src/election.
fn winner_of(district: Size, owners: [Size], voters: [GoldVotes]) -> Party? {
  var lead = 0
  for cell, gold in voters {
    if owners[cell] == district { lead += gold - (3 - gold) }
  }

  if lead > 0 { :gold } else if lead < 0 { :purple } else { none }
}

// Returns the district of each cell whose tile a place on the screen is in, or is next to. Beyond
// the map's edge that's none.
fn owners_around(districts: Plan, scale: Scale, x: Int, y: Int) -> List<Size?> {
  var found = List<Size?>()
  for row in (y - 1).floor_div(scale.down)..=y / scale.down {
    for column in (x - 1).floor_div(scale.across)..=x / scale.across {
      found.push(districts.grid.cell_at(column, row).map(cell => districts.owners[cell]))
    }
  }

  found
}

// The glyph has an arm toward just those of its neighbors that are borders too.
fn expect_joined(spots: [List<Spot>], x: Int, y: Int) {
  for (across, down, with_arm) in [
    (0, -1, "┃┗┛┣┫┻╋"),
    (0, 1, "┃┏┓┣┫┳╋"),
    (-1, 0, "━┓┛┫┳┻╋"),
    (1, 0, "━┏┗┣┳┻╋"),
  ] {
    is_border = spots.get(y + down)?.get(x + across)?.style == palette.border
    expect with_arm.char_list().has(spots[y][x].char) == is_border
  }
}

type Trades = List<(u8, u8)> where it.size <= 16

test "every place on a map shows its cell's voters, its district's winner or a border" (
  voters: [GoldVotes; 24],
  trades: Trades,
  is_large: Bool,
) {
  var districts = plan_of(["AAABBB", "AAABBB", "CCCDDD", "CCCDDD"])
  for (a, b) in trades {
    first = Size(a % 24)
    partners = districts.partners(first)
    if not partners.is_empty() {
      districts.trade(Trade { first, second: partners[b % partners.size] })
    }
  }

  scale = if is_large { Scale { across: 8, down: 3 } } else { smallest }
  spots = spots_of(draw(districts, voters, scale))
  var names = List<Char>()
  for y in 0..=4 * scale.down {
    for x in 0..=6 * scale.across {
      spot = spots[y][x]
      around = owners_around(districts, scale, x, y)
      if around.size == 1 {
        expect spot.style == palette.cell(voters[y / scale.down * 6 + x / scale.across])
      } else if around[0] is some(district) and around.all(other => other == district) {
        expect spot.style == palette.ground(winner_of(district, districts.owners, voters))
        expect spot.char == ' ' or spot.char == "ABCD".char_list()[district]
        if spot.char != ' ' { names.push(spot.char) }
      } else {
        expect spot.style == palette.border
        expect_joined(spots, x, y)
      }
    }
  }

  expect names.sorted() == "ABCD".char_list()
}
