# Reviews

## 2027-01-06, at 783fdb3

### Bug: a save that's copied over the open file is overwritten, with no warning

Input, where a cell is (row, column), counted from 1:
1. Run `tmp/main --seed 42 --save home.json`. Press Space, trade (1,4) for (3,4), which wins, and
   quit.
2. Run `tmp/main --seed 42 --save ada.json`, press Space, and leave it open.
3. In another terminal, run `cp home.json ada.json`, as a student would to bring in work from home.
   `tmp/main --report ada.json` now says "1 of 8 maps won".
4. In the game, press n, and then q.

The right answer: ada.json keeps the win, the screen says "Work isn't saved!", and q says so and
exits nonzero. NOTES.md says "If another file has taken its place, with something else in it, that's
left alone and the save fails." That's what happens if step 3 uses `mv`.

What it did: it gave no warning and exited with 0. The report on ada.json says "0 of 8 maps won", so
the work that was copied in is gone from it.

### For the owner to decide
- **Quitting doesn't notice that the save has gone.** With `--seed 42 --save a`, win map 1, delete
  `a`, and press q. It exits with 0 and no warning, and there's no file, so the win is lost. The win
  is lost in the same way if `a` is replaced or cut short. Meanwhile the help says "Next time, every
  county will be as you left it." NOTES.md only promises to write a deleted file "at the next
  change", but rule 11 promises the work unless the screen warns. Should quitting check the file?
- **A challenge that can be won may be refused,** as README.md says. `--map 8 --seats 0 --seed 37`
  is refused after 4 s, but a separate search won it by legal trades, though by a very long way. Of
  seeds 30 to 59 on maps 7 and 8, `--seats 0` was refused for 27 of the 60, and that search won just
  this one. So a teacher's seed often can't be drawn for Purple on those maps.
- **c can look as if it has hung.** With `--map 8 --seats 0`, the slowest of 12 presses took 4.5 s,
  with nothing on screen to say that it was searching. No other challenge took over 2 s.
- **Hints can be edited away,** as README.md says. Changing each `"hints":1` to `"hints":0` in a
  save turns its report's "1 trade and 1 hint" into "1 trade and 0 hints".

### What else was tried, with no bug found
All of it was with the built program, on a terminal from 80 by 22 to 211 by 57.
- 49 games, on every map, and with every N that `--seats` takes on seed 42: up to 40 random trades,
  and then hints to the win. Borders, races, stranded cells, the moment of winning, the hint count
  and the report's wasted votes all matched a separate model.
- Reports on 1,001 seeds, including 0 and the largest. All eight counties took 3 s at worst.
- N from 0 to 7 on every map, against README.md's table, and the ticket's refusals.
- Saves that are damaged, doubled, reformatted or false; links, pipes, devices and folders; and long
  or odd names.
- A failed save followed by q, Ctrl-C, four signals or closing the terminal, with the folder back
  and with it still away. Also 45 kills and signals while saving, each of which left a whole file.
- The restart question with other keys, a paste and a resize, and keys typed ahead of a win.

Not tried: a full disk, and a file that the player has no permission to write.
