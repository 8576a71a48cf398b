// Lists the counts that a map could have, for the tests of several modules.
import ./election { Race, voters_per_cell }
import ./level { Level }

// Returns every way to write `total` as `count` multiples of `step`, from largest to smallest.
fn splits(total: Int, count: Int, most: Int, step: Int) -> List<List<Int>> {
  if total < 0 or total > count * most { return [] }
  if count == 0 { return [[]] }

  var found = List<List<Int>>()
  for groups in 0..=most / step {
    first = groups * step
    for rest in splits(total - first, count - 1, first, step) { found.push([first] + rest) }
  }

  found
}

expect splits(6, 2, 6, 3) == [[3, 3], [6, 0]]

// Every count that a level's voters could give, wherever they live and however the lines are drawn.
pub fn possible_counts(level: Level) -> List<List<Race>> {
  voters = level.width * level.height * voters_per_cell / level.districts
  splits(level.gold, level.districts, voters, level.voting.group_size)
    .map(split => { split.map(gold => Race { gold, purple: voters - gold }) })
}
