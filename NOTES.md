# Notes

## Rules that must always hold
1. Every puzzle that I'm offered can be won by legal trades from its starting map, and isn't won
   already.
2. Every district always has the same number of cells, and is in one piece. Touching at a corner
   doesn't count.
3. A trade that would split a district is refused, changes nothing, and shows me the stranded
   cells. Any other trade between two districts is allowed.
4. A seat goes to the party with more votes in that district, and a tied district goes to neither.
5. I win exactly when the count meets the goal.
6. The voters never change: my first and final maps differ only in their borders.
7. A seed gives the same counties to everyone, and in every release, so that a lesson that a teacher
   has prepared on it still works.
8. Until I quit, I lose a trade only by undoing it or by restarting that county, and nothing that I
   do in one county changes another. A county is a map number and a seed.
9. Whatever I've pressed, n and p only ever open counties of the seed that the run started with.
10. The races on the win screen are the true counts of the two maps that it shows.
11. With a save file, every trade, hint count and win that I last saw is there next time, however
    the program ended, unless the screen said that it wasn't saved.
12. Nothing that I press lowers a county's hints or worsens its best win.
13. Every reported win is reached by legal trades from that county's first map, and its figures are
    the true counts.
14. With `--seats N`, I win that map exactly when Gold has N seats and Purple has all the others.
15. A county has the same name, voters and first map with `--seats` as without it.
16. The game never writes over work that it finds someone else has put in my save's place.
17. When I leave, my work is under the name that I gave, or I'm told that it isn't saved.
18. I can always leave within a few seconds, whatever I've pressed.

## Other rules
- "The most seats" means more than the other party, which needn't be over half if there's a tie.
- The two cells of a trade needn't touch. They may be anywhere along their districts' border.
- When a trade would split a district, its largest piece counts as the district, and the other
  pieces are stranded. Between equal pieces, the one that starts first in reading order stays.
- After a refusal the cell is still held, and the stranded marks stay until the cursor moves or the
  player does something else. Picking another cell of the same district holds that one instead.
- A cell shows one mark. Stranded comes first, then held, then hinted, then can be traded for.
- Gold has at most 42% of the vote, apart from 44% on the map that asks for close races.
- A race is close if neither party has over 60% of it. A fair share has to be exact, with no ties.
- Par is the number of trades that the solver needed, so a player may be able to beat it.
- A won map takes no more trades or undos until it's restarted.
- A hint's number of trades is an upper limit, so it says "at most", unless the number is 1.
- Any map can be skipped. A county comes back as it was left, with its cursor and any hint, but with
  no cell held. A won one comes back on its win screen. q quits without asking.
- On a county that has trades and isn't won, r asks first, and says how many trades would go. Then y
  restarts that county alone. Any other key, even a capital Y, withdraws the question and does its
  usual job. Otherwise r restarts at once, and y does nothing.
- After map 8, n opens map 1. On map 1, p opens map 1 of the run's seed, and does nothing if that's
  open already.
- c changes the open map's county alone. It counts on from that county's seed, to the next one that
  puts this map's voters somewhere else.
- The top line shows the open county's seed. If that isn't the run's seed, the screen also says that
  n and p go back to the run's, and gives it, both in play and after a win.
- The win screen gives each district's letter, votes and winner in words, for both maps. It always
  opens on the maps. Where the races don't fit with them, s switches between maps and races.
- A terminal that's too small shows only a request to enlarge it, and the game waits as it was,
  along with any question.

### Searching
- c, h, and n or p to a map that hasn't been opened, each need a search. From three quarters of a
  second until it ends, the bottom line says "Looking for a county...", or "Looking for a hint...".
- Keys that are pressed before c's county opens are dropped, including c. Those pressed during any
  other search wait for it, and then do their usual jobs in order.
- q and Ctrl-C end the game within three seconds, even during a search. With a save file, the search
  and the keys that are waiting first get a second and a half to finish, and what they do in that
  time is saved. Any that are still waiting then, or at a signal, are dropped without a warning.

### Choosing the seats
- `--seats N` needs `--map`, and doesn't go with `--save` or `--report`. The goal stays with that
  map number for the whole run, in every county, and par and hints go by it.
- That map is titled "Challenge", with its own goal, advice and closing line, even if N is what its
  usual goal asks for.
- N is refused if it's below 0 or above the number of districts, if Gold has N seats on the first
  map, or if Gold has too few votes or too many to win just N seats with no tie.
- With `--seed`, N is also refused if the solver finds no way to win that county in 40 trades. It
  searches harder before it refuses, but may still miss a way, so it only says that it found none.
- c, and the choice of a seed when there's no `--seed`, pass over each county that the solver's
  first, quick search doesn't win. A county has the same par however it's reached.
- Every refusal comes before the game starts, gives its reason, exits nonzero and touches no file.

### The record
- h counts as one hint when it marks a trade, unless one is marked already. A trade, an undo, a
  restart or starting the program again takes the mark away, so the next h counts.
- A win's hints are all those taken in that county until then, and the win screen gives their
  number.
- The best win has the fewest hints, then the fewest trades, and then is the earliest. Its trades
  are those that stood when it was won, so undone ones don't count.

### Saving
- `--save` starts afresh on a file that's missing or empty. Otherwise it goes on, after the help, in
  the county that was open, with every county's trades and record, but no cursor or marked hint.
- `--map` opens that map with the run's seed. A `--seed` other than the file's is refused, and the
  refusal names the file's.
- The file is saved as the game starts, and after each change, before the screen shows that change.
  The help says whether work is being saved.
- A second game on a file that's in use is refused, by whatever path or symbolic link it's named.
- If a save fails during play, the game goes on, and every screen says that the work isn't saved
  until it is. The help gives the reason. Each later change tries again, and so does leaving, by q,
  Ctrl-C or a signal, which says so and exits nonzero if it still fails.
- Each save goes by what the name that was given leads to at that moment, and so does leaving, even
  if nothing has changed. If that's missing, empty or just what this game last wrote, the work is
  saved there, and a second game is still kept out. Anything else, even a damaged file or an earlier
  save of this game's, is left untouched, and the save fails. So does a file that another game is
  using. A missing folder isn't made again.
- A file is refused if it can't be read, created or saved, isn't a regular file, isn't a whole save,
  or holds an illegal trade or a false win. A trade after a win is illegal, and a best win is false
  if it has more hints than its county, or is worse than the win on that county's map. Every refusal
  gives its reason, exits nonzero and leaves the file untouched.
- A game that can't start, for want of a terminal, changes no save. If the file was missing, it
  leaves an empty one.

### The report
- `--report` takes no other option, needs no terminal, changes nothing, and works while a game has
  the file. It refuses a missing or empty file. It's at most 80 columns wide.
- It gives the run's seed, and how many of that seed's eight maps have been won. Those eight follow
  in order, and then any other county with a trade, hint or win, by map and then seed.
- A county shows its best win, or else its trades and hints so far. With none of those it's "not
  started", even if it was opened, or had trades that were undone.
- A party wastes all its votes in a district that it loses or ties. Where it wins, it wastes those
  beyond the smallest majority, such as 8 of 15 or 10 of 18.
- The efficiency gap is the difference in wasted votes, as a share of all votes, to the nearest
  percent, halves up. It favors the party that wasted fewer, or neither.
