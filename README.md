# Draw the Districts

A terminal puzzle for civics students. Gold has well under half the vote in an invented county, and
you trade cells between equal, connected districts until it holds the most seats anyway. A win shows
the first and final maps together, with each district's race: the same voters, and different
winners.

There are eight maps, which grow from one trade to nine. Later ones change the goal: match seats to
vote share, shut a party out, use a tie, or make every race close.

## Running it

    stet build
    tmp/main
    tmp/main --map 3 --seed 42

A class that shares a seed gets the same counties. The terminal needs UTF-8, and at least 80 columns
and 22 rows. The game can be played without color. Each county stays as it was left until you quit,
and nothing is saved between runs.

| Key | What it does |
|-|-|
| arrows | Move the cursor |
| Space or Enter | Pick up a cell, or trade the held cell for this one |
| Esc | Put the cell down |
| u | Undo a trade |
| r | Restart this county. If it has trades and isn't won, r asks first, and y says yes |
| h | Mark the next trade of a way to win |
| n, p | Go to the next map or the previous one, with the seed that the run started with |
| c | Open another county for this map alone |
| s | After a win, switch between the maps and their races, if they don't fit together |
| ?, q | Show the rules, or quit |

Each cell holds three voters, `●` for Gold and `○` for Purple. The held cell is marked `#`, the cells
that it can be traded for `+`, a hint `?`, and the cells that a refused trade would strand `X`.

## How sure it is

**Proved:**
- Every district always has the same number of cells, and is in one piece. Corners don't count.
- Until the map is won, a trade between two districts is made exactly when it leaves every district
  in one piece. It moves just those two cells, and a refused trade moves none.
- A refusal strands at least one cell, and just those outside the largest piece of their district.
  Between equal pieces, the one that starts first in reading order stays.
- Each cell is given the right mark. `X` is for the cells that the refused trade would strand, and
  `+` for all those that the held cell can be traded for, unless they have another mark.
- Each race counts the voters of its own cells, once each, and so does the preview of a trade. The
  party with more votes gets the seat, and a tie goes to neither.
- A map is won exactly when that count meets its goal, for each of the four kinds of goal.
- Every puzzle can be won by legal trades in par, has its level's goal, and isn't won already. The
  generator checks each one as it's made and drops any that fails, and that check is proved right.
- Playing a puzzle never changes its voters, its goal or its first map.
- The map is always the first one after the trades that haven't been undone. Undo takes back just
  the last of them and can't panic, and restart goes back to the first map.
- Until the map is won there's always a trade to hint, and it begins a legal way to win. Making it
  leaves one trade fewer on that way, and asking again never adds any.
- Asking for another county never gives the same voters in the same places. Each is checked as it's
  made, and skipped if it's a repeat.
- Going to another map or county leaves every county with its own puzzle and the trades that it had,
  and no cell is held on arrival.
- The next map and the previous one always open with the seed that the run started with. The first
  map comes after the last, and going back from the first changes nothing.
- A restart asks first exactly when the county has trades and isn't won, and then only a yes drops
  them. It changes no other county.
- The size that's chosen for a map's cells fits the space, with room for their voters and marks if
  that space has it.

**Where the proofs stop:** they end at the state of play, the list of marks and the size of a cell,
so they don't cover which key does what, or how any of it is drawn. Apart from undo's, they're about
calls that return. It isn't proved that the search for a county ever ends, and nothing limits its
tries. Nor is it proved that counting and the solver can't overflow or index out of range, which is
checked as the program runs.

**Only tested:**
- That the generator soon finds a puzzle, with the level's size, first seats and share of the vote.
- That a seed keeps its counties. Those of four seeds, on every map, are in src/golden.
- That the goal in words is the goal that wins, on every count that each map's voters could give.
- The keys, including that a won map takes no undo, and that every key but y withdraws the question
  about restarting. Random keys are checked against a model of each county's trades.
- That a county comes back with its cursor and its hint.
- All that's drawn. Borders, colors, voters, marks and races are read back from the screen after
  random trades. The win screen's races come from the proved count, but that each is drawn with the
  right map is only tested, against a separate count, on every map at 54 sizes of terminal.

## The code

| In src/ | What it has |
|-|-|
| grid, pieces, plan, election, goal, puzzle | The rules |
| replay | What it means to play a list of trades, for the proofs |
| level, generator, solver | Inventing counties that can be won |
| game, app | The state of play, in one county and in the whole run |
| view, play_view, win_view, help_view | The screens and their keys |
| map_view, panel, palette, lesson | Their parts, colors and words |
