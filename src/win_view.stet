// The screen after a win, which shows the first and final maps together, and each one's races.
import extra/term_ui as ui
import extra/tui { Frame, Run }
import ./election { GoldVotes, Race, count_races, count_seats, county_vote }
import ./game { Game }
import ./map_view
import ./palette
import ./panel
import ./plan { Plan }
import ./wording { district_name }

// What each half of the screen has below its caption.
type Layout = races_under | races_beside | map_only | races_only

const footer_rows = 4
const race_width = "A 10–14 Purple".char_count()
const race_gap = 3
const notice_gap = 2

// `shows_races` chooses between the maps and the races, if there's no room for both.
pub fn show(played: Game, edit shows_races: Bool, takeaway: Str, way_back: Text? = none) {
  ui.with_size((columns, rows) => {
    // Each half leaves a column free, to keep it apart from the other, and a row for its caption.
    (half, height) = (columns / 2, rows - footer_rows)
    together = layout_for_both(played.current, half - 1, height - 1)
    layout = together else if shows_races { :races_only } else { :map_only }

    ui.canvas((edit frame) => {
      sides = [("First map", played.puzzle.start), ("Final map", played.current)]
      for at, (name, districts) in sides {
        side = captioned(name, districts, played.puzzle.voters, layout, half, height)
        frame.put_frame(at * half, 0, side)
      }
    })

    show_footer(played, layout, takeaway, way_back, columns)
    if together is none and ui.is_pressed(:char('s')) { shows_races = not shows_races }
  })
}

// Returns none if the map would have no room for its voters.
fn layout_for_both(districts: Plan, columns: Int, rows: Int) -> Layout? {
  map_columns = map_view.smallest.columns(districts.grid)
  map_rows = map_view.smallest.rows(districts.grid)
  if map_rows + districts.district_count.ceil_div(races_per_line(columns)) <= rows {
    :races_under
  } else if map_columns + 1 + race_width <= columns {
    :races_beside
  } else {
    none
  }
}

fn races_per_line(columns: Int) -> Int { (columns + race_gap) / (race_width + race_gap) }

fn show_footer(played: Game, layout: Layout, takeaway: Str, way_back: Text?, columns: Int) {
  room = if way_back is some(notice) { columns - notice.size - notice_gap } else { columns }
  ui.row(gap: notice_gap, () => {
    ui.label(score(played, room), style: palette.strong)

    // On the smallest terminal, the tallest maps leave this no row of its own.
    if way_back is some(notice) { ui.label(notice, style: palette.advice) }
  })

  vote = panel.vote_runs(county_vote(played.races()))
  ui.styled_text([Run { text: "Same voters, different winners. Both maps vote " }] + vote)
  ui.label(takeaway)
  ui.styled_text([
    Run { text: switch_key(layout), style: palette.strong },
    Run { text: "n next map  c another county  r play again  q quit", style: palette.faint },
  ])
}

// It's said more briefly if it would take more than `room` columns.
fn score(played: Game, room: Int) -> Text {
  trades = played.history.size.with_noun("trade", "trades")
  hints = played.record.hints.with_noun("hint", "hints")
  par = played.puzzle.solution.size
  in_full = "You won in {trades}. Par is {par}. You took {hints}."
  if in_full.size <= room { in_full } else { "You won in {trades}, {hints}, par {par}" }
}

table switch_key(layout: Layout) -> Str {
  :map_only                     => "s show the races  "
  :races_only                   => "s show the maps  "
  :races_under or :races_beside => ""
}

// Returns a frame of this size, with the map and its races in the middle and its seats above them.
fn captioned(
  name: Str,
  districts: Plan,
  voters: [GoldVotes],
  layout: Layout,
  columns: Size,
  rows: Size,
) -> Frame {
  races = count_races(districts, voters)
  (across, down) = (columns - 1, rows - 1)
  body = match layout {
    :races_under => {
      list = race_list(races, races_per_line(across))
      stacked(fitted_map(districts, voters, across, down - list.rows), list)
    }
    :races_beside => {
      side_by_side(
        fitted_map(districts, voters, across - 1 - race_width, down),
        race_list(races, 1),
      )
    }
    :map_only => fitted_map(districts, voters, across, down)
    :races_only => race_list(races, 1)
  }

  caption = [Run { text: "{name}: ", style: palette.strong }] + panel.seat_runs(count_seats(races))
  var frame = Frame.new((columns, rows))
  top = (down - body.rows) / 2
  frame.put_row((columns - caption.sum(run => run.text.char_count())) / 2, top, caption)
  frame.put_frame((columns - body.columns) / 2, top + 1, body)
  frame
}

fn fitted_map(districts: Plan, voters: [GoldVotes], columns: Int, rows: Int) -> Frame {
  map_view.draw(districts, voters, map_view.fit(districts.grid, columns, rows))
}

fn race_list(races: [Race], per_line: Int) -> Frame {
  step = race_width + race_gap
  var frame =
    Frame.new((min(per_line, races.size) * step - race_gap, races.size.ceil_div(per_line)))
  for district, race in races {
    runs = [Run { text: district_name(district), style: palette.strong }] + panel.result_runs(race)
    frame.put_row(district % per_line * step, district / per_line, runs)
  }

  frame
}

fn stacked(upper: Frame, lower: Frame) -> Frame {
  var frame = Frame.new((max(upper.columns, lower.columns), upper.rows + lower.rows))
  frame.put_frame((frame.columns - upper.columns) / 2, 0, upper)
  frame.put_frame((frame.columns - lower.columns) / 2, upper.rows, lower)
  frame
}

fn side_by_side(left: Frame, right: Frame) -> Frame {
  var frame = Frame.new((left.columns + 1 + right.columns, max(left.rows, right.rows)))
  frame.put_frame(0, (frame.rows - left.rows) / 2, left)
  frame.put_frame(left.columns + 1, (frame.rows - right.rows) / 2, right)
  frame
}
