// Finds the counts that a map could have, for the tests of several modules.
import ../election { Race, count_races, voters_per_cell }
import ../level { Level }
import ../plan { Plan, Trade }
import ../puzzle { Puzzle }

// Returns every way to write `total` as `count` multiples of `step`, from largest to smallest.
fn splits(total: Int, count: Int, most: Int, step: Int) -> List<List<Int>> {
  if total < 0 or total > count * most { return [] }
  if count == 0 { return [[]] }

  var found = List<List<Int>>()
  for groups in 0..=most / step {
    first = groups * step
    for rest in splits(total - first, count - 1, first, step) { found.push([first] + rest) }
  }

  found
}

expect splits(6, 2, 6, 3) == [[3, 3], [6, 0]]

// Every count that a level's voters could give, wherever they live and however the lines are drawn.
pub fn possible_counts(level: Level) -> List<List<Race>> {
  voters = level.width * level.height * voters_per_cell / level.districts
  splits(level.gold, level.districts, voters, level.voting.group_size)
    .map(split => { split.map(gold => Race { gold, purple: voters - gold }) })
}

// Tries every trade on every map that can be reached, without the solver.
pub fn can_shut_gold_out(made: Puzzle) -> Bool {
  var waiting: List<Plan> = [made.start], seen = Set.of([made.start.owners])
  while waiting.pop() is some(current) {
    if count_races(current, made.voters).all(race => race.purple > race.gold) { return true }
    for first in 0..made.voters.size {
      for second in 0..first {
        next = current.after(Trade { first, second }) else continue
        if seen.add(next.owners) { waiting.push(next) }
      }
    }
  }

  false
}
