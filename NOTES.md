# Notes

## Open questions
- Does "the most seats" mean more than the other party, or more than half of all seats? They differ
  only when a district is tied. We take it as more than the other party. Map 5 couldn't be won the
  other way.
- Do the two cells of a trade have to touch each other? We say no: they may be anywhere along the
  border between their two districts.
- Should r, n, p and c ask before they drop a student's trades? They don't, and undo can't bring
  them back.
- Should there be a way back from c? It changes the seed for all eight maps, so a student who
  presses it has to start the program again to rejoin the class.
- Should the win screen show each race? It shows the two maps and their seats, so the final margins
  never appear, and without color it doesn't say who won which district.

## Rules that must always hold
1. Every puzzle that I'm offered can be won by legal trades from its starting map, and isn't won
   already.
2. Every district always has the same number of cells, and is in one piece. Touching at a corner
   doesn't count.
3. A trade that would split a district is refused, changes nothing, and shows me the stranded
   cells. Any other trade between two districts is allowed.
4. A seat goes to the party with more votes in that district, and a tied district goes to neither.
5. I win exactly when the count meets the goal.
6. The voters never change: my first and final maps differ only in their borders.
7. A seed gives the same counties to everyone, and in every release, so that a lesson that a teacher
   has prepared on it still works.

## Other rules
- When a trade would split a district, its largest piece counts as the district, and the other
  pieces are stranded. Between equal pieces, the one that starts first in reading order stays.
- After a refusal the cell is still held, and the stranded marks stay until the cursor moves or the
  player does something else. Picking another cell of the same district holds that one instead.
- A cell shows one mark. Stranded comes first, then held, then hinted, then can be traded for.
- Gold has at most 42% of the vote, apart from 44% on the map that asks for close races.
- A race is close if neither party has over 60% of it. A fair share has to be exact, with no ties.
- Par is the number of trades that the solver needed, so a player may be able to beat it.
- A won map takes no more trades or undos until it's restarted.
- Any map can be skipped. Leaving or restarting one drops its trades without asking, and nothing is
  saved between runs.
- Asking for another county moves on to the next seed that puts this map's voters somewhere else.
  Going past the last map does the same for the first map.
- A terminal that's too small shows only a request to enlarge it, and the game waits as it was.
