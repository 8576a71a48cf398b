// The plain text that a student hands in.
import ./app { App, name_of }
import ./election { GoldVotes, Race, count_races, count_seats, county_vote }
import ./game { Game }
import ./lesson
import ./level { Level }
import ./plan { Plan }
import ./progress { County, no_work }
import ./waste { count_waste, efficiency_gap }
import ./wording { district_name, dots, race_text }

// Any more might not fit in 80 columns.
const races_per_line = 4

const explanation = """
  Each cell of a map is its district's letter, and then its voters: ● for Gold
  and ○ for Purple. Each race gives Gold's votes, Purple's, and the winner.

  Wasted votes don't help to win a seat. A party wastes all its votes in a
  district that it loses or ties. Where it wins, it wastes those beyond the
  smallest majority, such as 8 of 15 or 10 of 18.

  The efficiency gap is the difference between the parties' wasted votes, as a
  share of all votes, to the nearest percent. It favors the one that wasted fewer.
  """

pub fn report(run: App) -> Text {
  maps = Level.all.map(level => County { level, seed: run.run_seed })
  worked_on = run.progress().counties
  others = worked_on.keys()
    .filter(county => county.seed != run.run_seed)
    .sorted_by(county => (county.level.number(), county.seed))
  won = maps.count(county => worked_on.get(county) is some(work) and work.record.best is not none)

  var parts: List<Text> = ["Draw the Districts\nSeed {run.run_seed}: {won} of {maps.size} maps won"]
  parts.push(explanation)
  for county in maps { parts.push(county_part(county, run.game_in(county))) }
  if not others.is_empty() { parts.push("Counties of other seeds") }
  for county in others { parts.push(county_part(county, run.game_in(county))) }
  "{parts.join("\n\n")}\n"
}

fn county_part(county: County, played: Game) -> Text {
  map = "Map {county.level.number()}: {lesson.title(county.level)}"
  """
    {map}, in {name_of(county)}, seed {county.seed}
    Goal: {lesson.goal_text(played)} Par is {played.puzzle.solution.size}.
    {standing(played)}
    """
}

fn standing(played: Game) -> Text {
  if played.work() == no_work { return "Status: not started" }
  best = played.record.best
    else return "Status: {tally(played.history.size, played.record.hints)} so far"
  final = played.best_map() else panic("a win has a final map")
  """
    Best win: {tally(best.trades.size, best.hints)}

    {map_part("First map", played.puzzle.start, played.puzzle.voters)}

    {map_part("Final map", final, played.puzzle.voters)}
    """
}

fn tally(trades: Int, hints: Int) -> Text {
  "{trades.with_noun("trade", "trades")} and {hints.with_noun("hint", "hints")}"
}

fn map_part(name: Str, districts: Plan, voters: [GoldVotes]) -> Text {
  cells = List.filled_by(voters.size, cell => {
    district_name(districts.owners[cell]) + dots(voters[cell])
  })

  rows = cells.chunks(districts.grid.width).map(row => "  {row.join(" ")}")
  lines = ["{name}"] + rows + figures(count_races(districts, voters))
  lines.map(line => "  {line}").join("\n")
}

fn figures(races: [Race]) -> List<Text> {
  results = List.filled_by(races.size, district => race_text(district, races[district]))
  var lines = List<Text>()
  for some_results in results.chunks(races_per_line) {
    lines.push("{if lines.is_empty() { "Races:" } else { "      " }} {some_results.join(", ")}")
  }

  (seats, waste) = (count_seats(races), count_waste(races))
  gap = efficiency_gap(waste, county_vote(races).total())
  ties = if seats.tied > 0 { ", tied {seats.tied}" } else { "" }
  lines.push("Seats: Gold {seats.gold}, Purple {seats.purple}{ties}")
  lines.push("Wasted votes: Gold {waste.gold}, Purple {waste.purple}")
  lines.push("Efficiency gap: {gap.percent}% for {gap.favors?.title else "neither party"}")
  lines
}
