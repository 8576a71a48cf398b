// The side panel, which recounts every race.
import extra/term_ui as ui
import extra/tui { Run }
import ./election { Race, Seats, count_seats, county_vote }
import ./game { Game }
import ./goal { is_close }
import ./palette
import ./wording { district_name, winner_name }

pub const width = 30

const bar_width = 8

pub fn show(played: Game) {
  races = played.races()
  ui.column(width: :fixed(width), () => {
    ui.label(" Races   Gold–Purple", style: palette.faint)
    for district, race in races {
      pointer = if played.current.owners[played.cursor] == district { "»" } else { " " }
      is_safe = played.puzzle.goal is :close_races and not is_close(race)
      ui.styled_text(
        [Run { text: "{pointer}{district_name(district)} ", style: palette.strong }]
          + race_runs(race)
          + [Run { text: if is_safe { " safe" } else { "" } }]
      )
    }

    ui.label("")
    ui.styled_text([Run { text: " Votes " }] + vote_runs(county_vote(races)))
    ui.styled_text([Run { text: " Seats " }] + seat_runs(count_seats(races)))
    ui.label(" Trades {played.history.size}, par {played.puzzle.solution.size}")
    ui.label("")
    ui.label(" ● Gold voter  ○ Purple voter", style: palette.faint)
  })
}

fn race_runs(race: Race) -> List<Run> {
  gold_part = gold_bar_width(race)
  [
    Run { text: "█".repeat(gold_part), style: palette.party(:gold) },
    Run { text: "▒".repeat(bar_width - gold_part), style: palette.party(:purple) },
  ] + result_runs(race)
}

// A race's votes and its winner, spaced so that they line up in a list.
pub fn result_runs(race: Race) -> List<Run> {
  [
    Run { text: " {"{race.gold}".pad_start(2)}–{"{race.purple}".pad_end(2)} " },
    Run { text: winner_name(race), style: palette.party(race.winner()) },
  ]
}

// Only a tie splits the bar evenly, however close the race is.
fn gold_bar_width(race: Race) -> Int {
  rounded = rounded_share(race, bar_width)
  if 2 * rounded == bar_width { rounded + (race.gold - race.purple).sign() } else { rounded }
}

pub fn vote_runs(vote: Race) -> List<Run> {
  percent = rounded_share(vote, 100)
  [
    Run { text: "Gold {percent}%", style: palette.party(:gold) },
    Run { text: " Purple {100 - percent}%", style: palette.party(:purple) },
  ]
}

pub fn seat_runs(seats: Seats) -> List<Run> {
  [
    Run { text: "Gold {seats.gold}", style: palette.party(:gold) },
    Run { text: " Purple {seats.purple}", style: palette.party(:purple) },
    Run {
      text: if seats.tied > 0 { " Tied {seats.tied}" } else { "" },
      style: palette.party(none),
    },
  ]
}

// Gold's share of the votes, out of `whole`.
fn rounded_share(race: Race, whole: Int) -> Int {
  (2 * whole * race.gold + race.total()) / (2 * race.total())
}
