// The screen on which trades are made, and the keys that make them.
import extra/term_ui as ui
import extra/tui { Frame }
import ./election { Race }
import ./game { Game }
import ./map_view { Mark }
import ./palette
import ./panel
import ./plan { Trade, is_legal }
import ./wording { race_text }

const message_rows = 2

pub fn show(edit played: Game, advice: Str, way_back: Text? = none, asks_to_restart: Bool = false) {
  ui.row(height: :fill, gap: 1, () => {
    ui.canvas((edit frame) => draw_map(edit frame, played))
    panel.show(played)
  })

  ui.label(advice, style: palette.advice)
  ui.column(height: :fixed(message_rows), () => {
    if asks_to_restart {
      ui.text(restart_question(played), style: palette.warning)
    } else {
      style = if played.outcome is :refused(_) { palette.warning } else { palette.plain }
      ui.text(message(played), style: style)
    }
  })

  if way_back is some(notice) { ui.label(notice, style: palette.advice) }
  ui.label(
    "arrows move  space pick  u undo  h hint  r restart  n next  ? help  q quit",
    style: palette.faint,
  )

  if ui.is_pressed(:left) { played.move_cursor(-1, 0) }
  if ui.is_pressed(:right) { played.move_cursor(1, 0) }
  if ui.is_pressed(:up) { played.move_cursor(0, -1) }
  if ui.is_pressed(:down) { played.move_cursor(0, 1) }
  if ui.is_pressed(:char(' ')) or ui.is_pressed(:enter) { played.pick() }
  if ui.is_pressed(:escape) { played.put_down() }
  if ui.is_pressed(:char('u')) { played.undo() }
}

fn draw_map(edit frame: Frame, played: Game) {
  shape = played.current.grid
  scale = map_view.fit(shape, frame.columns, frame.rows)
  var map = map_view.draw(played.current, played.puzzle.voters, scale)
  for cell, mark in marks(played) {
    map_view.draw_mark(edit map, shape, cell, scale, mark, cell == played.cursor)
  }

  frame.put_frame((frame.columns - map.columns) / 2, (frame.rows - map.rows) / 2, map)
}

// Where a cell could have several marks, the earlier here matters more.
spec fn mark_for(played: Game, cell: Size) -> Mark? {
  if played.outcome is :refused(stranded) and stranded.has(cell) { return :stranded }
  if played.held == cell { return :held }
  if played.hint is some(hint) and (cell == hint.first or cell == hint.second) { return :hinted }

  first = try played.held
  if is_legal(played.current.grid, played.current.owners, Trade { first, second: cell }) {
    :partner
  } else {
    none
  }
}

// Returns each cell's mark.
fn marks(played: Game) -> List<Mark?> {
  claim result.size == played.current.owners.size
  claim every cell, mark in result { mark == mark_for(played, cell) }

  var found = List<Mark?>.filled(played.current.owners.size, none)
  if played.held is some(held) {
    partners = played.current.partners(held)
    for at, cell in partners {
      invariant every other, mark in found {
        mark == if partners[..at].has(other) { :partner } else { none }
      }

      found[cell] = :partner
    }
  }

  if played.hint is some(hint) { (found[hint.first], found[hint.second]) = (:hinted, :hinted) }
  if played.held is some(held) { found[held] = :held }

  if played.outcome is :refused(stranded) {
    spec before = found
    for at, cell in stranded {
      invariant every other, mark in found {
        mark == if stranded[..at].has(other) { :stranded } else { before[other] }
      }

      found[cell] = :stranded
    }
  }

  found
}

fn restart_question(played: Game) -> Text {
  trades = played.history.size.with_noun("trade", "trades")
  "Restart this county? You would lose {trades}.\nPress y to restart. Any other key cancels."
}

fn message(played: Game) -> Text {
  match played.outcome {
    :refused(stranded) => {
      cells = stranded.size.with_noun("cell", "cells")
      "Refused: that would split a district, and strand the {cells} marked X. "
        + "A district has to hold together side to side. Corners don't count."
    }
    :traded => "Traded. {results(played)}"
    :undone => "That trade is undone."
    :nothing_to_undo => "There's no trade to undo."
    :nothing => instruction(played)
  }
}

fn instruction(played: Game) -> Text {
  if played.held is some(held) and played.preview() is some(races) {
    return "Press Space to trade: {describe(played, races, held, played.cursor)}"
  }

  if played.hint is not none {
    // There may be a shorter way than the route.
    left = if played.route.size == 1 { "1 trade" } else { "at most {played.route.size} trades" }
    return "Hint: trade the cells marked ? for each other.\nYou can win in {left}."
  }

  held = played.held else return "Move to a cell on a border, and press Space to pick it up."
  if played.current.partners(held).is_empty() {
    return "No trade for this cell keeps every district whole. Press Esc to put it down."
  }

  "Move to a cell marked +, and press Space to trade. Esc puts this one down."
}

fn results(played: Game) -> Text {
  trade = played.history.last() else panic("a trade was just made")
  describe(played, played.races(), trade.second, trade.first)
}

// Says how the districts of two cells vote in `races`.
fn describe(played: Game, races: [Race], first: Size, second: Size) -> Text {
  parts = [first, second].map(cell => {
    district = played.current.owners[cell]
    race_text(district, races[district])
  })

  "{parts.join(", ")}."
}
