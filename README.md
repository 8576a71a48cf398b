# Draw the Districts

This is a terminal puzzle that shows civics students how district lines can decide an election. Gold
has well under half the vote in an invented county, and you trade cells between equal, connected
districts until it holds the most seats anyway. A win shows the first and final maps together, with
the same voters and different winners. A student can save their work, and hand in a report on it.

There are eight maps, which grow from one trade to nine. Later ones change the goal: match seats to
vote share, shut a party out, use a tie, or make every race close.

## A first game

The terminal needs UTF-8, and at least 80 columns and 22 rows. It doesn't need color. Build the
program, and start a game that's saved in a new file:

    stet build
    tmp/main --seed 42 --save ada.json

A class that shares a seed gets the same counties, so yours will be the one below. Each cell holds
three voters, `●` for Gold and `○` for Purple, and heavy lines divide the districts.

1. Press Space to close the help. The cursor, `»`, is on the top left cell.
2. Press Right three times, and then Space, to pick up a Gold cell that district B can spare.
3. Press Down twice, to reach a Purple cell of district A. The screen says what the trade would do.

```
Map 1 of 8: One trade  Wrenford County, seed 42
Goal: Win Gold more seats than Purple.
    ┏━━━━━━━━━━━━━━━┳━━━━━━━┳━━━━━━━━━━━━━━━┓      Races   Gold–Purple
    ┃               ┃       ┃#     #        ┃     »A ███▒▒▒▒▒  6–9  Purple
    ┃  ○○○     ○○○  ┃  ○○○  ┃# ●●● #   ●●●  ┃      B ██████▒▒ 12–3  Gold
    ┃               ┃       ┃#     #        ┃      C ▒▒▒▒▒▒▒▒  0–15 Purple
    ┃               ┃       ┃#     #        ┃
    ┃   C           ┃       ┃               ┃      Votes Gold 40% Purple 60%
    ┃               ┃       ┃               ┃      Seats Gold 1 Purple 2
    ┃  ○○○     ○○○  ┃  ●●●  ┃  ●●●  B  ●●●  ┃      Trades 0, par 1
    ┃               ┃       ┃               ┃
    ┃               ┃       ┃               ┃      ● Gold voter  ○ Purple voter
    ┃       ┏━━━━━━━┛   A   ┗━━━━━━━┓       ┃
    ┃       ┃                »     +┃       ┃
    ┃  ○○○  ┃  ○○○     ●●●   » ○○○ +┃  ○○○  ┃
    ┃       ┃                »     +┃       ┃
    ┃       ┃                »     +┃       ┃
    ┗━━━━━━━┻━━━━━━━━━━━━━━━━━━━━━━━┻━━━━━━━┛
One trade is enough. Which Gold cell isn't helping to win a seat?
Press Space to trade: B 9–6 Gold, A 9–6 Gold.

arrows move  space pick  u undo  h hint  r restart  n next  ? help  q quit
```

4. Press Space to make the trade, which wins the map.

```
Map 1 of 8: One trade  Wrenford County, seed 42
Goal: Win Gold more seats than Purple.
       First map: Gold 1 Purple 2              Final map: Gold 2 Purple 1
    ┏━━━━━━━━━━━┳━━━━━┳━━━━━━━━━━━┓         ┏━━━━━━━━━━━┳━━━━━━━━━━━┳━━━━━┓
    ┃           ┃     ┃           ┃         ┃           ┃           ┃     ┃
    ┃ ○○○   ○○○ ┃ ○○○ ┃ ●●●   ●●● ┃         ┃ ○○○   ○○○ ┃ ○○○   ●●● ┃ ●●● ┃
    ┃           ┃     ┃           ┃         ┃           ┃           ┃     ┃
    ┃  C        ┃     ┃        B  ┃         ┃  C        ┃  A  ┏━━━━━┛     ┃
    ┃           ┃     ┃           ┃         ┃           ┃     ┃           ┃
    ┃ ○○○   ○○○ ┃ ●●● ┃ ●●●   ●●● ┃         ┃ ○○○   ○○○ ┃ ●●● ┃ ●●●   ●●● ┃
    ┃           ┃     ┃           ┃         ┃           ┃     ┃           ┃
    ┃     ┏━━━━━┛  A  ┗━━━━━┓     ┃         ┃     ┏━━━━━┛     ┃        B  ┃
    ┃     ┃                 ┃     ┃         ┃     ┃           ┃           ┃
    ┃ ○○○ ┃ ○○○   ●●●   ○○○ ┃ ○○○ ┃         ┃ ○○○ ┃ ○○○   ●●● ┃ ○○○   ○○○ ┃
    ┃     ┃                 ┃     ┃         ┃     ┃           ┃           ┃
    ┗━━━━━┻━━━━━━━━━━━━━━━━━┻━━━━━┛         ┗━━━━━┻━━━━━━━━━━━┻━━━━━━━━━━━┛
    A  6–9  Purple   B 12–3  Gold           A  9–6  Gold     B  9–6  Gold
    C  0–15 Purple                          C  0–15 Purple
You won in 1 trade. Par is 1. You took 0 hints.
Same voters, different winners. Both maps vote Gold 40% Purple 60%
Nobody changed a vote. Drawing lines to pick the winner is gerrymandering.
n next map  c another county  r play again  q quit
```

5. Press q to quit, and then print the report.

```
tmp/main --report ada.json
```

The report says "Seed 42: 1 of 8 maps won", explains its figures, and then goes through the maps. To
hand it in as a file, add `> ada.txt` to the command. This is its part on map 1:

```
Map 1: One trade, in Wrenford County, seed 42
Goal: Win Gold more seats than Purple. Par is 1.
Best win: 1 trade and 0 hints

  First map
    C○○○ C○○○ A○○○ B●●● B●●●
    C○○○ C○○○ A●●● B●●● B●●●
    C○○○ A○○○ A●●● A○○○ B○○○
  Races: A 6–9 Purple, B 12–3 Gold, C 0–15 Purple
  Seats: Gold 1, Purple 2
  Wasted votes: Gold 10, Purple 11
  Efficiency gap: 2% for Gold

  Final map
    C○○○ C○○○ A○○○ A●●● B●●●
    C○○○ C○○○ A●●● B●●● B●●●
    C○○○ A○○○ A●●● B○○○ B○○○
  Races: A 9–6 Gold, B 9–6 Gold, C 0–15 Purple
  Seats: Gold 2, Purple 1
  Wasted votes: Gold 2, Purple 19
  Efficiency gap: 38% for Gold
```

## Playing

With no options, `tmp/main` picks a seed and starts at map 1. To start at map 3, add `--map 3`. Each
county stays as it was left until you quit, and without `--save` nothing is written.

| Key | What it does |
|-|-|
| arrows | Move the cursor |
| Space or Enter | Pick up a cell, or trade the held cell for this one |
| Esc | Put the cell down |
| u | Undo a trade |
| r | Restart this county. If it has trades and isn't won, r asks first, and y says yes |
| h | Mark the next trade of a way to win |
| n, p | Go to the next map or the previous one, with the seed that the run started with |
| c | Open another county for this map alone |
| s | After a win, switch between the maps and their races, if they don't fit together |
| ?, q | Show the rules, or quit |

The held cell is marked `#`, the cells that it can be traded for `+`, a hint `?`, and the cells that
a refused trade would strand `X`. A won map takes no more trades or undos until it's restarted.

Finding a county can take several seconds, and then the screen says "Looking for a county...". You
can quit at any time, but any other key that follows c, even another c, is dropped until its county
opens.

## Drawing one county several ways

`--seats N` gives the map that `--map` names a new goal: Gold wins exactly N seats, and Purple wins
all the others. The voters and the first map stay the same, so a class can draw one county three
ways:

    tmp/main --map 2 --seed 42 --seats 3    # for Gold
    tmp/main --map 2 --seed 42 --seats 0    # for Purple
    tmp/main --map 2 --seed 42 --seats 2    # fairly

That map is a "Challenge" for the whole run, in every county, and the other seven are as usual. The
option is for a demonstration, so it doesn't go with `--save` or `--report`.

Every puzzle has to be winnable, and not won already. So N is refused if Gold has that many seats on
the first map, or has too few votes or too many. That leaves these:

| Map | 1 | 2 | 3 | 4 | 5 | 6 | 7 | 8 |
|-|-|-|-|-|-|-|-|-|
| N | 0, 2 | 0, 2, 3 | 1, 2, 3 | 0, 1, 3 | 1, 3 | 0, 1, 3, 4 | 0, 1, 3, 4 | 0, 1, 3, 4, 5 |

A map's lowest or highest N can still be impossible in a county, because of where its voters live.
A `--seed` is refused if the solver finds no way to win, which can take a few seconds, and once in a
while it misses a way that exists. c goes on to a county for which it quickly finds one, and so does
starting with no `--seed`.

## Saving and handing in

`--save FILE` saves each change as it's made, so a student can just close the window, and go on next
lesson by naming the same file. Only one game can use a file at a time. If saving fails, the game
goes on, and the screen says "Work isn't saved!" until a later change is saved.

At each save, and on leaving, the game looks at what that name leads to now. If it's missing, empty
or just what the game last wrote, the work is saved there. Anything else is left untouched, and the
save fails. Leaving with work that isn't saved says so, and exits nonzero.

Each county counts its hints and remembers its best win, which has the fewest hints, then the fewest
trades, and then is the earliest. `--report FILE` prints those as plain text in UTF-8. For each best
win it draws the first and final maps, with their races, seats, wasted votes and efficiency gap.

A file's trades and wins are played again whenever it's read, and it's refused if one is illegal or
false. **The count of hints is taken on trust:** a student who edits the file can change it.

## Limits

- A hard link to a save counts as a separate copy.
- A change to the file at the very moment of a save may be missed.
- A challenge's par can be far above the shortest way.

## What is proved, and what is only tested

The rules of trading, counting and winning are *proved*, which means that the compiler has shown
them to hold in every possible game. The screen, the keys and the disk are *only tested*, which
means that they've been tried on many examples. `stet prove` checks the proofs, and
`stet test --scripts` runs the tests.

### Can every puzzle be won?

These are proved:
- Every puzzle can be won by legal trades in par, and isn't won already. Each one is checked as it's
  made and dropped if it fails, and that check is proved right.
- Until the map is won there's always a trade to hint, and it begins a legal way to win. Making that
  trade shortens the way by one, and asking for another hint never lengthens it.

It's only tested that a puzzle is soon found, with its map's size, first seats and share of the
vote. So is the rule that a seed keeps its counties from one release to the next. Those of four
seeds, on every map, are in src/golden.

### Are the trades fair?

These are proved:
- Every district always has the same number of cells, and is in one piece. Corners don't count.
- Until the map is won, a trade between two districts is made exactly when it leaves every district
  in one piece. It moves just those two cells, and a refused trade moves none.
- A refused trade names the cells that it would strand, and there's at least one. They're all those
  outside their district's largest piece. Between equal pieces, the one that starts first in reading
  order counts as the largest.
- Playing a puzzle never changes its voters, its goal or its first map.
- The map is always the first one after the trades that haven't been undone. Undo takes back just
  the last of them and can't panic, and restart goes back to the first map.

### Is the count right?

These are proved:
- Each race counts the voters of its own cells, once each, and so does the preview of a trade. The
  party with more votes gets the seat, and a tie goes to neither.
- A map is won exactly when that count meets its goal, for each of the four kinds of goal.
- A challenge's map is won exactly when Gold has the chosen seats and Purple all the others, in each
  of its counties. Those have their usual voters and first map. Every other map has its usual
  puzzle, with its level's goal.

These are only tested:
- The goal in words is the goal that wins. That's tried on every count that each map's voters could
  give, with or without `--seats`.
- `--seats` reaches the game, the right values of it are refused, and a county is soon found for
  each of the others. That county has its usual name, and the same par however it's reached.
- On map 1, a challenge passes over a county only if it can't be won. That's checked against a
  search of every map that can be reached. It isn't always so on larger maps.

### Can a student lose work?

These are proved:
- Going to another map or county leaves every county with its own voters, first map and goal, and
  the trades, hint count and best win that it had. No cell is held on arrival.
- A restart asks first exactly when the county has trades and isn't won, and then only a yes drops
  them. It changes no other county.
- The text of a save has the run's seed, the open county, and every county's trades, hint count and
  best win. If the game accepts that text later, it gets just those back, each in its own county.

These are only tested:
- A county comes back with its cursor and its hint, until the game is left.
- Each change reaches the file before the screen, or else the screen says so. That's tried on random
  keys, and with kills, power cuts and a failing disk.
- Every file that the game writes is accepted, a cut or damaged one is refused, and a second game is
  kept out, even in the middle of a save.
- A save, or leaving, never writes over another's work, and otherwise puts the work under the name
  that was given. That's tried on random deletions, copies, moves, links and second games.

### Can I trust a report?

These are proved:
- No move in a county, including undo and restart, lowers its count of hints or worsens its best
  win. Asking for a hint adds one to the count, unless one is showing already or the map is won.
- A win becomes the best exactly when it's the first, or has fewer hints than the best so far, or as
  many hints and fewer trades.
- A best win is reached by legal trades from its county's first map, even if it came from a file.
  The final map that's worked out for the report is the one after those trades, and meets the goal.
- A party's wasted votes are all those in districts that it loses or ties, and those beyond the
  smallest majority where it wins. The efficiency gap is their difference as a share of all votes,
  to the nearest percent, halves up, and favors the party that wasted fewer.

The report's text is only tested: which counties it lists, how many are won, and that each map is
printed with its own figures. Those are counted again from the printed maps, for a win on every map
of two seeds. A file's count of hints is taken on trust.

### Do the screen and the keys do what they say?

These are proved:
- Each cell is given the right mark. `X` is for the cells that the refused trade would strand, and
  `+` for all those that the held cell can be traded for, unless they have another mark.
- The size that's chosen for a map's cells fits the space, with room for their voters and marks if
  that space has it.
- The next map and the previous one always open with the seed that the run started with. The first
  map comes after the last, and going back from the first stays on the first.
- Asking for another county never gives the same voters in the same places as the one being left.
  Each is checked against that one alone, so an earlier county's voters can come up again.
- The code that draws the screens and handles their keys never runs the solver itself.

These are only tested:
- Each key does its job. A won map takes no undo, and every key but y withdraws the question about
  restarting. Random keys are checked against a model of each county's trades and record.
- The screen shows the true borders, colors, voters, marks and races. They're read back from it
  after random trades.
- The win screen draws each race with the right map. The races come from the proved count, and are
  compared with a separate one, on every map at 54 sizes of terminal.
- A search's result reaches the game, and the right keys wait for it or are dropped. The built
  program is timed, to see that a slow search says so, and that leaving takes under three seconds.
- The first game above gives the screens and the report that this page shows.

### Where the proofs stop

The proofs end at the state of play, the text of a save, the report's figures, the list of marks and
the size of a cell. So they don't cover which key does what, the disk, or how anything is drawn or
printed. They say what's true once an action has finished, and only undo is proved never to panic.
It isn't proved that the search for a county ever ends, and nothing limits its tries. Nor is it
proved that counting and the solver can't overflow or index out of range, which is checked as the
program runs.

## The code

| In src/ | What it has |
|-|-|
| grid, pieces, plan, election, goal, puzzle | The rules |
| replay | Playing a list of trades, and what that means for the proofs |
| level, generator, solver | Inventing counties that can be won |
| challenge | The goal that `--seats` sets, and which counties can have it |
| game, record, app | The state of play, in one county and in the whole run |
| main, command_line, sitting | Starting a run, its options, and taking over the terminal |
| search, background | Slow jobs, the thread that runs them, and the keys that wait for them |
| progress, save_file, locked_file | What's saved, and the file that keeps it |
| autosave | Lending that file to the view |
| report, waste | The report, and its wasted votes and efficiency gap |
| view, play_view, win_view, help_view | The screens and their keys |
| map_view, panel, palette | Their parts and colors |
| lesson, wording | The words that the screens and the report share |

A module's tests are beside it, in a .tests file of the same name. The others are in these folders:

| Folder | What it has |
|-|-|
| src/view_tests | Keys typed into the whole view, with no terminal |
| src/whole_runs | The whole program, on a simulated machine with a disk and terminals |
| src/helpers | What several files of tests share |
| test | Scripts that run the built program on a real terminal and disk |
