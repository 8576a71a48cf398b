# Notes

## Open questions
- Does "the most seats" mean more than the other party, or more than half of all seats? They differ
  only when a district is tied. We take it as more than the other party.
- Do the two cells of a trade have to touch each other? We say no: they may be anywhere along the
  border between their two districts.

## Rules that must always hold
1. Every puzzle that I'm offered can be won by legal trades from its starting map, and isn't won
   already.
2. Every district always has the same number of cells, and is in one piece. Touching at a corner
   doesn't count.
3. A trade that would split a district is refused, changes nothing, and shows me the stranded
   cells. Any other trade between two districts is allowed.
4. A seat goes to the party with more votes in that district, and a tied district goes to neither.
5. I win exactly when the count meets the goal.
6. The voters never change: my first and final maps differ only in their borders.
