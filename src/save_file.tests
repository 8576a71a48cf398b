import system { FakeDisk }
import ./plan { Trade }
import ./sketches { make_trade }

with Fs, Disk, FileInfo, FileControl = FakeDisk.new()

// Map 1 of seed 42, won with a hint and then restarted, and with a trade that doesn't win.
fn some_work() -> App {
  var state = App(:first_trade, 42)
  state.game.ask_for_hint()
  make_trade(edit state.game, Trade { first: 3, second: 13 })
  state.request_restart()
  make_trade(edit state.game, Trade { first: 2, second: 6 })
  state
}

// Later releases have to read this too.
const some_work_saved = `{"run_seed":42,"open":{"level":"first_trade","seed":42},"counties":[[`
  + `{"level":"first_trade","seed":42},{"trades":[{"first":2,"second":6}],`
  + `"record":{"hints":1,"best":{"trades":[{"first":3,"second":13}],"hints":1}}}]]}`

test "progress is saved, and read back" {
  var (file, resumed) = open("a")
  expect resumed is none
  file.keep(some_work().progress())
  expect file.saving == :saved and io.read_text("a") == some_work_saved

  _ = take file
  expect open("a").1?.progress() == some_work().progress()
}

fn refusal_of(contents: [u8]) -> Text {
  _ = decode(contents) catch e { return e.reason }
  "none"
}

test "no part of a save is taken for a whole one" {
  for end in 0..some_work_saved.size {
    expect refusal_of(some_work_saved.bytes[..end]).starts_with("it isn't a whole save")
  }
}

fn refusal_with(part: Str, replacement: Str) -> Text {
  expect some_work_saved.contains(part)
  refusal_of(some_work_saved.replace(part, replacement))
}

test "a save that has been tampered with is refused, with the reason" {
  expect refusal_with(`"second":6`, `"second":99`) == "it holds an illegal trade on map 1, seed 42"
  expect refusal_with(`3,"second":13`, `2,"second":6`) == "it holds a false win on map 1, seed 42"

  again = `[{"level":"first_trade","seed":42},{"trades":[],"record":{"hints":0}}]`
  for (part, replacement) in [
    (`"hints":1,`, ""),
    (`"hints":1,`, `"hints":-1,`),
    (`"best"`, `"bets"`),
    ("first_trade", "ninth"),
    ("]]}", "],{again}]}"),
    ("]]}", "]]}hello"),
  ] {
    expect refusal_with(part, replacement).starts_with("it isn't a whole save")
  }
}

test "after a failure, a change tries again and so does finishing, but nothing else does" {
  var (file, _) = open("a")
  var state = some_work()
  Fs.free_bytes = 0
  file.keep(state.progress())
  expect file.saving is :failed(_)

  Fs.free_bytes = 1_000_000
  file.keep(state.progress())
  expect file.saving is :failed(_) and io.read_text("a") == ""

  if each(true, false) {
    state.next_map()
    file.keep(state.progress())
  } else {
    file.finish(state.progress())
  }

  expect file.saving == :saved and decode(io.read("a")).progress() == state.progress()
}
