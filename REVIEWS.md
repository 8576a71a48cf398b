# Reviews

## 2027-01-06, at 783fdb3

### Bug: a save that's copied over the open file is overwritten, with no warning

Input, where a cell is (row, column), counted from 1:
1. Run `tmp/main --seed 42 --save home.json`. Press Space, trade (1,4) for (3,4), which wins, and
   quit.
2. Run `tmp/main --seed 42 --save ada.json`, press Space, and leave it open.
3. In another terminal, run `cp home.json ada.json`, as a student would to bring in work from home.
   `tmp/main --report ada.json` now says "1 of 8 maps won".
4. In the game, press n, and then q.

The right answer: ada.json keeps the win, the screen says "Work isn't saved!", and q says so and
exits nonzero. NOTES.md says "If another file has taken its place, with something else in it, that's
left alone and the save fails." That's what happens if step 3 uses `mv`.

What it did: it gave no warning and exited with 0. The report on ada.json says "0 of 8 maps won", so
the work that was copied in is gone from it.

### For the owner to decide
- **Quitting doesn't notice that the save has gone.** With `--seed 42 --save a`, win map 1, delete
  `a`, and press q. It exits with 0 and no warning, and there's no file, so the win is lost. The win
  is lost in the same way if `a` is replaced or cut short. Meanwhile the help says "Next time, every
  county will be as you left it." NOTES.md only promises to write a deleted file "at the next
  change", but rule 11 promises the work unless the screen warns. Should quitting check the file?
- **A challenge that can be won may be refused,** as README.md says. `--map 8 --seats 0 --seed 37`
  is refused after 4 s, but a separate search won it by legal trades, though by a very long way. Of
  seeds 30 to 59 on maps 7 and 8, `--seats 0` was refused for 27 of the 60, and that search won just
  this one. So a teacher's seed often can't be drawn for Purple on those maps.
- **c can look as if it has hung.** With `--map 8 --seats 0`, the slowest of 12 presses took 4.5 s,
  with nothing on screen to say that it was searching. No other challenge took over 2 s.
- **Hints can be edited away,** as README.md says. Changing each `"hints":1` to `"hints":0` in a
  save turns its report's "1 trade and 1 hint" into "1 trade and 0 hints".

### What else was tried, with no bug found
All of it was with the built program, on a terminal from 80 by 22 to 211 by 57.
- 49 games, on every map, and with every N that `--seats` takes on seed 42: up to 40 random trades,
  and then hints to the win. Borders, races, stranded cells, the moment of winning, the hint count
  and the report's wasted votes all matched a separate model.
- Reports on 1,001 seeds, including 0 and the largest. All eight counties took 3 s at worst.
- N from 0 to 7 on every map, against README.md's table, and the ticket's refusals.
- Saves that are damaged, doubled, reformatted or false; links, pipes, devices and folders; and long
  or odd names.
- A failed save followed by q, Ctrl-C, four signals or closing the terminal, with the folder back
  and with it still away. Also 45 kills and signals while saving, each of which left a whole file.
- The restart question with other keys, a paste and a resize, and keys typed ahead of a win.

Not tried: a full disk, and a file that the player has no permission to write.

## 2027-01-06, a second review, at b2a018c

This looked where the review above didn't. The code hasn't changed since, so its bug is still open.

### Bug: after c is held down, Ctrl-C doesn't stop the game for a minute and a half

Input:
1. Run `tmp/main --map 8 --seats 0 --seed 42`, at 80 by 22, and press Space.
2. Hold c for four seconds, which was sent as 120 presses, 30 a second.
3. Press Ctrl-C.

The right answer: the game ends within a few seconds. Ctrl-C is how a teacher gets out of a program
that seems stuck, and nobody will play the counties that it's still searching for.

What it did: it ended 87 s after Ctrl-C. Its top line changed once in that time, and not at all for
the last 74 s. With q in place of Ctrl-C it took 86 s, and without `--seats` it took 14 s. It's only
a wait, and no work was seen to be lost.

### For the owner to decide
- **A challenge's par can be three times the shortest way.** `--map 5 --seats 1 --seed 93` has par
  40, and a separate search won it in 13. `--map 3 --seats 3 --seed 24` has par 16, and takes 7.
  NOTES.md says that par may be beaten, but a teacher might judge a lesson's length by it.
- **README.md's three-way lesson on map 2 works for under half of the seeds tried.** `--map 2
  --seats 0` was refused for 55 of seeds 0 to 99, and rightly, since none of those can be won. The
  refusal says "try another seed". Should it name one that works?
- **A link that's changed during play isn't noticed.** Run `--seed 42 --save link`, where `link` is
  a symbolic link to `d/b`. Delete the link, point it elsewhere or move another save over it, and
  press n, h and q. There's no warning, and it exits with 0. The work is safe in `d/b`, but `link`
  no longer leads to it. Does rule 11 promise the work under the name that was given?
- **A hard link to a save is left behind.** After `ln a b`, a game on `b` leaves `a` with the old
  work, and a game on one doesn't keep out a game on the other. NOTES.md says "by whatever path".

### What else was tried, with no bug found
All of it was with the built program.
- 1,500 challenges: every N that maps 2 to 6 take, on seeds 0 to 99, against a separate search of
  every map that can be reached. Each one offered can be won within par, and has its usual voters
  and first map. None of the 97 that were refused can be won.
- 30 long games on maps 4 to 8. Nine were won by chance. The others had 100 to 1,000 random trades,
  were quit and resumed with the same borders, and were won by hints, which took about 0.1 s at
  worst. Their reports gave the right numbers of trades and hints.
- A full or failing disk, by injecting errors into writing, syncing and renaming (51 runs), and by
  a limit on file size. A file or folder that can't be read or written, at the start and in play.
  Each was refused or warned of, and the work was saved once the fault had gone.
- Three games started at once on one file, 100 times, of which just one ran each time.
- Signals and closing the terminal while keys were waiting, chains of links, paths with `.` and
  `..`, a save's mode, closed or redirected input and output, and a report piped into a report.
- Terminals from 1 by 1 to 1,000 by 400, in play and after a win; 16 colors and none; and other
  terminals' key codes, mouse reports, bad UTF-8 and control keys.

Not tried: a save on a network drive, or on a FAT memory stick.
