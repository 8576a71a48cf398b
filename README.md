# Draw the Districts

A terminal puzzle for civics students. Gold has well under half the vote in an invented county, and
you trade cells between equal, connected districts until it holds the most seats anyway. A win shows
the first and final maps together: the same voters, and different winners.

There are eight maps, which grow from one trade to nine. Later ones change the goal: match seats to
vote share, shut a party out, use a tie, or make every race close.

## Running it

    stet build
    tmp/main
    tmp/main --map 3 --seed 42

A class that shares a seed gets the same counties. The terminal needs UTF-8, and at least 80 columns
and 22 rows. The game can be played without color.

| Key | What it does |
|-|-|
| arrows | Move the cursor |
| Space or Enter | Pick up a cell, or trade the held cell for this one |
| Esc | Put the cell down |
| u, r | Undo a trade, or restart the map |
| h | Mark the next trade of a way to win |
| n, p, c | Go to the next map, the previous one, or another county for this one |
| ?, q | Show the rules, or quit |

Each cell holds three voters, `●` for Gold and `○` for Purple. The held cell is marked `#`, the cells
that it can be traded for `+`, a hint `?`, and the cells that a refused trade would strand `X`.

## How sure it is

**Proved:**
- Every district always has the same number of cells, and is in one piece. Corners don't count.
- Until the map is won, a trade between two districts is made exactly when it leaves every district
  in one piece. It moves just those two cells, and a refused trade moves none.
- Each race counts the voters of its own cells, once each. The party with more votes gets the seat,
  and a tie goes to neither.
- Each of the four kinds of goal is met exactly when that count says so.
- Playing a puzzle never changes its voters, its goal or its first map.

**Checked for every puzzle, as it's made:** it isn't won already, and a solution is replayed from
its first map under the same rules as the player's trades. It's proved that no puzzle skips this.

**Only tested:** which cells are marked as stranded, that the generator soon finds a puzzle, Gold's
share of the vote, undo and restart, that hints lead to a win, the keys, and all that's drawn.

## The code

| In src/ | What it has |
|-|-|
| grid, plan, election, goal, puzzle | The rules |
| level, generator, solver | Inventing counties that can be won |
| game, app | The state of play |
| view, play_view, win_view, help_view | The screens and their keys |
| map_view, panel, palette, lesson | Their parts, colors and words |
