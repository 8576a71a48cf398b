// The screen after a win, which shows the first and final maps together.
import extra/term_ui as ui
import extra/tui { Frame, Run }
import ./election { GoldVotes, count_races, count_seats, county_vote }
import ./game { Game }
import ./map_view
import ./palette
import ./panel
import ./plan { Plan }

pub fn show(played: Game, takeaway: Str, way_back: Text? = none) {
  ui.canvas((edit frame) => {
    half = frame.columns / 2
    voters = played.puzzle.voters
    frame.put_frame(0, 0, captioned("First map", played.puzzle.start, voters, half, frame.rows))
    frame.put_frame(half, 0, captioned("Final map", played.current, voters, half, frame.rows))
  })

  trades = played.history.size.with_noun("trade", "trades")
  ui.row(gap: 2, () => {
    ui.label("You won in {trades}. Par is {played.puzzle.solution.size}.", style: palette.strong)

    // On the smallest terminal, the tallest maps leave this no row of its own.
    if way_back is some(notice) { ui.label(notice, style: palette.advice) }
  })

  vote = panel.vote_runs(county_vote(played.races()))
  ui.styled_text([Run { text: "Same voters, different winners. Both maps vote " }] + vote)
  ui.label(takeaway)
  ui.label("n next map  c another county  r play again  q quit", style: palette.faint)
}

// Returns a frame of this size, with the map in its middle and the map's seats above that.
fn captioned(name: Str, districts: Plan, voters: [GoldVotes], columns: Size, rows: Size) -> Frame {
  map = map_view.draw(districts, voters, map_view.fit(districts.grid, columns - 1, rows - 1))
  seats = count_seats(count_races(districts, voters))
  caption = [Run { text: "{name}: ", style: palette.strong }] + panel.seat_runs(seats)

  var frame = Frame.new((columns, rows))
  top = (rows - 1 - map.rows) / 2
  frame.put_row((columns - caption.sum(run => run.text.char_count())) / 2, top, caption)
  frame.put_frame((columns - map.columns) / 2, top + 1, map)
  frame
}
