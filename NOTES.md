# Notes

## Rules that must always hold
A county is a map number and a seed.

1. Every puzzle that I'm offered can be won by legal trades from its starting map, and isn't won
   already.
2. Every district always has the same number of cells, and is in one piece. Touching at a corner
   doesn't count.
3. A trade that would split a district is refused, changes nothing, and shows me the stranded
   cells. Any other trade between two districts is allowed.
4. A seat goes to the party with more votes in that district, and a tied district goes to neither.
5. I win exactly when the count meets the goal. With `--seats N`, that map's goal is N seats for
   Gold and all the others for Purple.
6. The voters never change: my first and final maps differ only in their borders.
7. A county has the same name, voters and first map for everyone, in every release, and with or
   without `--seats`, so that a lesson that a teacher has prepared on it still works.
8. Until I quit, I lose a trade only by undoing it or by restarting that county, and nothing that I
   do in one county changes another.
9. Whatever I've pressed, n and p only ever open counties of the seed that the run started with.
10. Every win that's shown or reported is reached by legal trades from that county's first map, and
    its races and figures are the true counts of its two maps.
11. With a save file, every trade, hint count and win that I last saw is there next time, under the
    name that I gave and however the program ended, unless I was told that it wasn't saved. Saving
    never writes over work that it finds someone else has put there.
12. Nothing that I press lowers a county's hints or worsens its best win.
13. I can always leave within three seconds, by q or Ctrl-C, whatever I've pressed.

## Other rules
These are the ones that neither SPEC.md nor README.md gives.

### Playing
- "The most seats" means more than the other party, which needn't be over half if there's a tie.
- A race is close if neither party has over 60% of it. A fair share has to be exact, with no ties.
- Gold has at most 42% of the vote, apart from 44% on the map that asks for close races.
- Par is the number of trades that the solver needed, so a player may be able to beat it.
- The two cells of a trade needn't touch. They may be anywhere along their districts' border.
- After a refusal the cell is still held, and the stranded marks stay until the cursor moves or the
  player does something else. Picking another cell of the same district holds that one instead.
- A cell shows one mark. Stranded comes first, then held, then hinted, then can be traded for.
- A hint's number of trades is an upper limit, so it says "at most", unless the number is 1.
- r's question says how many trades would go. A key that withdraws it, as even a capital Y does,
  also does its usual job. With no question, y does nothing. q quits without asking.
- Any map can be skipped. A won county comes back on its win screen.
- p does nothing if map 1 of the run's seed is open already.
- c counts on from the open county's seed, to the next that puts this map's voters somewhere else.

### The screen
- Space, Enter, Esc or ? closes the help. The game's other keys do nothing there, apart from q.
- The top line shows the open county's seed. If that isn't the run's seed, the screen also says that
  n and p go back to the run's, and gives it, both in play and after a win.
- The win screen gives each district's letter, votes and winner in words. It always opens on the
  maps.
- A terminal that's too small shows only a request to enlarge it, and the game waits as it was,
  along with any question. A search that's under way goes on.

### Searching
- c, h, and n or p to a map that hasn't been opened, each need a search. From three quarters of a
  second until it ends, the bottom line says "Looking for a county...", or "Looking for a hint...".
- Keys that are pressed during a search for h, n or p wait for it, and then do their usual jobs in
  order.
- Keys that are still waiting on a search when the game ends are dropped, without a warning. With a
  save file, q and Ctrl-C first give the search and those keys a second and a half to finish, and
  what they do in that time is saved. A signal gives them no time.

### Choosing the seats
- A challenge's par and hints go by its goal. It has its own title, goal, advice and closing line,
  even if N is what the map's usual goal asks for.
- The solver looks for a win of at most 40 trades. It searches harder before it refuses a `--seed`,
  and then only says that it found no way.
- Every refusal comes before the game starts, gives its reason, exits nonzero and touches no file.

### The record
- A trade, an undo, a restart or starting the program again takes a hint's mark away, so the next h
  counts.
- A win's hints are all those taken in that county until then, and the win screen gives their
  number. Its trades are those that stood when it was won, so undone ones don't count.

### Saving
- `--save` starts afresh on a file that's missing or empty. Otherwise it goes on, after the help, in
  the county that was open. Each county's cursor is back on the top left cell.
- `--map` opens that map with the run's seed. A `--seed` other than the file's is refused, and the
  refusal names the file's.
- The file is first saved as the game starts. A game that can't start, for want of a terminal,
  changes no save. If the file was missing, it leaves an empty one.
- The help says whether work is being saved, and gives the reason if a save has failed.
- Leaving by Ctrl-C or a signal saves just as q does.
- A file that another game is using is refused at the start, and fails a save later, by whatever
  path or symbolic link it's named. A missing folder fails a save too, and isn't made again.
- A file is also refused if it can't be read, created or saved, or isn't a regular file. Every
  refusal gives its reason, exits nonzero and leaves the file untouched.
- In a file, a trade after a win is illegal. A best win is false if it has more hints than its
  county, or is worse than the win on that county's map.

### The report
- `--report` takes no other option, needs no terminal, changes nothing, and works while a game has
  the file. It refuses a missing or empty file. It's at most 80 columns wide.
- It gives the run's seed, and how many of that seed's eight maps have been won. Those eight follow
  in order, and then any other county with a trade, hint or win, by map and then seed.
- A county shows its best win, or else its trades and hints so far. With none of those it's "not
  started", even if it was opened, or had trades that were undone.
- If the parties waste equally many votes, the efficiency gap favors "neither party".
