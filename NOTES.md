# Notes

## Open questions
None.

## Rules that must always hold
1. Every puzzle that I'm offered can be won by legal trades from its starting map, and isn't won
   already.
2. Every district always has the same number of cells, and is in one piece. Touching at a corner
   doesn't count.
3. A trade that would split a district is refused, changes nothing, and shows me the stranded
   cells. Any other trade between two districts is allowed.
4. A seat goes to the party with more votes in that district, and a tied district goes to neither.
5. I win exactly when the count meets the goal.
6. The voters never change: my first and final maps differ only in their borders.
7. A seed gives the same counties to everyone, and in every release, so that a lesson that a teacher
   has prepared on it still works.
8. Until I quit, I lose a trade only by undoing it or by restarting that county, and nothing that I
   do in one county changes another. A county is a map number and a seed.
9. Whatever I've pressed, n and p only ever open counties of the seed that the run started with.
10. The races on the win screen are the true counts of the two maps that it shows.

## Other rules
- "The most seats" means more than the other party, which needn't be over half if there's a tie.
- The two cells of a trade needn't touch. They may be anywhere along their districts' border.
- When a trade would split a district, its largest piece counts as the district, and the other
  pieces are stranded. Between equal pieces, the one that starts first in reading order stays.
- After a refusal the cell is still held, and the stranded marks stay until the cursor moves or the
  player does something else. Picking another cell of the same district holds that one instead.
- A cell shows one mark. Stranded comes first, then held, then hinted, then can be traded for.
- Gold has at most 42% of the vote, apart from 44% on the map that asks for close races.
- A race is close if neither party has over 60% of it. A fair share has to be exact, with no ties.
- Par is the number of trades that the solver needed, so a player may be able to beat it.
- A won map takes no more trades or undos until it's restarted.
- A hint's number of trades is an upper limit, so it says "at most", unless the number is 1.
- Any map can be skipped. A county comes back as it was left, with its cursor and any hint, but with
  no cell held. A won one comes back on its win screen. Nothing is saved between runs, and q quits
  without asking.
- On a county that has trades and isn't won, r asks first, and says how many trades would go. Then y
  restarts that county alone. Any other key, even a capital Y, withdraws the question and does its
  usual job. Otherwise r restarts at once, and y does nothing.
- After map 8, n opens map 1. On map 1, p does nothing, even in a county of another seed.
- c changes the open map's county alone. It counts on from that county's seed, to the next one that
  puts this map's voters somewhere else.
- The top line shows the open county's seed. If that isn't the run's seed, the screen also says that
  n and p go back to the run's, and gives it, both in play and after a win.
- The win screen gives each district's letter, votes and winner in words, for both maps. It always
  opens on the maps. Where the races don't fit with them, s switches between maps and races.
- A terminal that's too small shows only a request to enlarge it, and the game waits as it was,
  along with any question.
