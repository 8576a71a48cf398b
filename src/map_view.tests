import ./sketches { plan_of, voters_of }

fn sample() -> Frame {
  draw(plan_of(["AAABB", "AACBB", "CCCCB"]), voters_of(["33210", "33300", "00000"]), smallest)
}

test "borders run between districts, and each district is named" {
  expect sample().text() == """
    ┏━━━━━━━━━━━┳━━━━━━━┓
    ┃●●●A●●● ●●○┃●○○ ○○○┃
    ┃       ┏━━━┫       ┃
    ┃●●● ●●●┃●●●┃○○○B○○○┃
    ┣━━━━━━━┛   ┗━━━┓   ┃
    ┃○○○ ○○○C○○○ ○○○┃○○○┃
    ┗━━━━━━━━━━━━━━━┻━━━┛
    """
}

test "a cell is colored by its voters, and the ground by its district's winner" {
  top_row = sample().runs()[1]
  expect top_row.any(run => run.text == "●●○" and run.style == palette.cell(2))
  expect top_row[2].style == palette.ground(:gold)
  expect top_row[top_row.size - 3].style == palette.ground(:purple)
}

test "the map grows with the screen, and stays inside it" {
  shape = Grid(8, 7)
  (columns, rows) = (each(49, 50, 100, 300), each(15, 16, 40, 90))
  scale = fit(shape, columns, rows)
  expect scale.columns(shape) <= columns and scale.rows(shape) <= rows
  expect scale.across >= 6 and scale.down >= 2
  expect fit(shape, 100, 40) == Scale { across: 12, down: 5 }
}
