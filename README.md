# Draw the Districts

A terminal puzzle for civics students. Gold has well under half the vote in an invented county, and
you trade cells between equal, connected districts until it holds the most seats anyway. A win shows
the first and final maps together, with each district's race: the same voters, and different
winners.

There are eight maps, which grow from one trade to nine. Later ones change the goal: match seats to
vote share, shut a party out, use a tie, or make every race close.

## Running it

    stet build
    tmp/main
    tmp/main --map 3 --seed 42
    tmp/main --map 2 --seats 2 --seed 42
    tmp/main --seed 42 --save ada.json
    tmp/main --report ada.json > ada.txt

A class that shares a seed gets the same counties. The terminal needs UTF-8, and at least 80 columns
and 22 rows. The game can be played without color. Each county stays as it was left until you quit,
and without `--save` nothing is written.

| Key | What it does |
|-|-|
| arrows | Move the cursor |
| Space or Enter | Pick up a cell, or trade the held cell for this one |
| Esc | Put the cell down |
| u | Undo a trade |
| r | Restart this county. If it has trades and isn't won, r asks first, and y says yes |
| h | Mark the next trade of a way to win |
| n, p | Go to the next map or the previous one, with the seed that the run started with |
| c | Open another county for this map alone |
| s | After a win, switch between the maps and their races, if they don't fit together |
| ?, q | Show the rules, or quit |

Each cell holds three voters, `●` for Gold and `○` for Purple. The held cell is marked `#`, the
cells that it can be traded for `+`, a hint `?`, and the cells that a refused trade would strand
`X`.

Finding a county can take several seconds, and then the screen says "Looking for a county...". You
can quit at any time, but other keys that follow c are dropped until its county opens.

## Drawing one county several ways

`--seats N` gives the map that `--map` names a new goal: Gold wins exactly N seats, and Purple wins
all the others. The voters and the first map stay the same, so a class can draw one county three
ways:

    tmp/main --map 2 --seed 42 --seats 3    # for Gold
    tmp/main --map 2 --seed 42 --seats 0    # for Purple
    tmp/main --map 2 --seed 42 --seats 2    # fairly

That map is a "Challenge" for the whole run, in every county, and the other seven are as usual. The
option is for a demonstration, so it doesn't go with `--save` or `--report`.

Every puzzle has to be winnable, and not won already. So N is refused if Gold has that many seats on
the first map, or has too few votes or too many. That leaves these:

| Map | 1 | 2 | 3 | 4 | 5 | 6 | 7 | 8 |
|-|-|-|-|-|-|-|-|-|
| N | 0, 2 | 0, 2, 3 | 1, 2, 3 | 0, 1, 3 | 1, 3 | 0, 1, 3, 4 | 0, 1, 3, 4 | 0, 1, 3, 4, 5 |

A map's lowest or highest N can still be impossible in a county, because of where its voters live.
A `--seed` is refused if the solver finds no way to win, which can take a few seconds, and once in a
while it misses a way that exists. c goes on to a county for which it quickly finds one, and so does
starting with no `--seed`.

## Saving and handing in

`--save FILE` saves each change as it's made, so a student can just close the window, and go on next
lesson by naming the same file. Only one game can use a file at a time. If saving fails, the game
goes on, and the screen says "Work isn't saved!" until a later change is saved.

At each save, and on leaving, the game looks at what that name leads to now. If it's missing, empty
or just what the game last wrote, the work is saved there. Anything else is left untouched, and the
save fails. Leaving with work that isn't saved says so, and exits nonzero.

Each county counts its hints and remembers its best win, which has the fewest hints, and then the
fewest trades. `--report FILE` prints those as plain text in UTF-8. For each best win it draws the
first and final maps, with their races, seats, wasted votes and efficiency gap.

A file's trades and wins are played again whenever it's read, and it's refused if one is illegal or
false. **The count of hints is taken on trust:** a student who edits the file can change it.

## Limits

- A hard link to a save counts as a separate copy.
- A change to the file at the very moment of a save may be missed.
- A challenge's par can be far above the shortest way.

## How sure it is

**Proved:**
- Every district always has the same number of cells, and is in one piece. Corners don't count.
- Until the map is won, a trade between two districts is made exactly when it leaves every district
  in one piece. It moves just those two cells, and a refused trade moves none.
- A refused trade names the cells that it would strand, and there's at least one. They're all those
  outside their district's largest piece. Between equal pieces, the one that starts first in reading
  order counts as the largest.
- Each cell is given the right mark. `X` is for the cells that the refused trade would strand, and
  `+` for all those that the held cell can be traded for, unless they have another mark.
- Each race counts the voters of its own cells, once each, and so does the preview of a trade. The
  party with more votes gets the seat, and a tie goes to neither.
- A map is won exactly when that count meets its goal, for each of the four kinds of goal.
- Every puzzle can be won by legal trades in par, and isn't won already. Each one is checked as it's
  made and dropped if it fails, and that check is proved right.
- A challenge's map is won exactly when Gold has the chosen seats and Purple all the others, in each
  of its counties. Those have their usual voters and first map. Every other map has its usual
  puzzle, with its level's goal.
- Playing a puzzle never changes its voters, its goal or its first map.
- The map is always the first one after the trades that haven't been undone. Undo takes back just
  the last of them and can't panic, and restart goes back to the first map.
- Until the map is won there's always a trade to hint, and it begins a legal way to win. Making that
  trade shortens the way by one, and asking for another hint never lengthens it.
- Asking for another county never gives the same voters in the same places as the one being left.
  Each is checked against that one alone, so an earlier county's voters can come up again.
- Going to another map or county leaves every county with its own voters, first map and goal, and
  the trades, hint count and best win that it had. No cell is held on arrival.
- The next map and the previous one always open with the seed that the run started with. The first
  map comes after the last, and going back from the first stays on the first.
- A restart asks first exactly when the county has trades and isn't won, and then only a yes drops
  them. It changes no other county.
- No move in a county, including undo and restart, lowers its count of hints or worsens its best
  win. Asking for a hint adds one to the count, unless one is showing already or the map is won.
- A win becomes the best exactly when it's the first, or has fewer hints than the best so far, or as
  many hints and fewer trades.
- A best win is reached by legal trades from its county's first map, even if it came from a file.
  The final map that's worked out for the report is the one after those trades, and meets the goal.
- The text of a save has the run's seed, the open county, and every county's trades, hint count and
  best win. If the game accepts that text later, it gets just those back, each in its own county.
- A party's wasted votes are all those in districts that it loses or ties, and those beyond the
  smallest majority where it wins. The efficiency gap is their difference as a share of all votes,
  to the nearest percent, halves up, and favors the party that wasted fewer.
- The size that's chosen for a map's cells fits the space, with room for their voters and marks if
  that space has it.
- The code that draws the screens and handles their keys never runs the solver itself.

**Where the proofs stop:** they end at the state of play, the text of a save, the report's figures,
the list of marks and the size of a cell. So they don't cover which key does what, the disk, or how
anything is drawn or printed. They say what's true once an action has finished, and only undo is
proved never to panic. It isn't proved that the search for a county ever ends, and nothing limits
its tries. Nor is it proved that counting and the solver can't overflow or index out of range, which
is checked as the program runs.

**Only tested:**
- That the generator soon finds a puzzle, with the level's size, first seats and share of the vote.
- That a seed keeps its counties. Those of four seeds, on every map, are in src/golden.
- That the goal in words is the goal that wins, on every count that each map's voters could give,
  with or without `--seats`.
- That `--seats` reaches the game, which values of it are refused, and that a county is soon found
  for each of the others. That a county is passed over only if it can't be won is tested on map 1
  alone, against a search of every map that can be reached. It isn't always so on larger maps.
- That a challenge's county has its usual name, and the same par however it's reached.
- The keys, including that a won map takes no undo, and that every key but y withdraws the question
  about restarting. Random keys are checked against a model of each county's trades and record.
- That a county comes back with its cursor and its hint.
- That each change reaches the file before the screen, or else the screen says so. That's tried on
  random keys, and with kills, power cuts and a failing disk.
- That every file that the game writes is accepted, that a cut or damaged one is refused, and that a
  second game is kept out, even in the middle of a save.
- That a save, or leaving, never writes over another's work, and otherwise puts the work under the
  name that was given. That's tried on random deletions, copies, moves, links and second games.
- That a search's result reaches the game, and which keys wait for it or are dropped. The built
  program is timed, to see that a slow search says so, and that leaving takes under three seconds.
- The report's text: which counties it lists, how many are won, and that each map is printed with
  its own figures. Those are counted again from the printed maps, for a win on every map of two
  seeds.
- All that's drawn. Borders, colors, voters, marks and races are read back from the screen after
  random trades. The win screen's races come from the proved count, but that each is drawn with the
  right map is only tested, against a separate count, on every map at 54 sizes of terminal.

## The code

| In src/ | What it has |
|-|-|
| grid, pieces, plan, election, goal, puzzle | The rules |
| replay | What it means to play a list of trades, for the proofs |
| level, generator, solver | Inventing counties that can be won |
| challenge | The goal that `--seats` sets, and which counties can have it |
| game, record, app | The state of play, in one county and in the whole run |
| background | Searching on another thread, and the keys that wait for it |
| progress, save_file, locked_file | What's saved, and the file that keeps it |
| report, waste | The report, and its wasted votes and efficiency gap |
| view, play_view, win_view, help_view | The screens and their keys |
| map_view, panel, palette, lesson | Their parts, colors and words |
