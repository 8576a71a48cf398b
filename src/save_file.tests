import system { FakeDisk, FakeEnv }
import ./helpers/disks { write_in_place }
import ./helpers/moves { make_trade }
import ./plan { Trade }

with Fs, Disk, FileInfo, FileControl = FakeDisk.new(), Env = FakeEnv.new()

data Arguments { save: cli.File }
Arguments is cli.Cli

// Only a command line can name a file.
fn save_name() -> cli.File {
  Env.arguments = ["--save", "a"]
  (cli.given<Arguments>() catch _ { panic("that's a fair name") }).save
}

// Map 1 of seed 42, won with a hint and then restarted, and with a trade that doesn't win.
fn some_work() -> App {
  var state = App(:first_trade, 42)
  state.game.ask_for_hint()
  make_trade(edit state.game, Trade { first: 3, second: 13 })
  state.request_restart()
  make_trade(edit state.game, Trade { first: 2, second: 6 })
  state
}

// Later releases have to read this too.
const some_work_saved = `{"run_seed":42,"open":{"level":"first_trade","seed":42},"counties":[[`
  + `{"level":"first_trade","seed":42},{"trades":[{"first":2,"second":6}],`
  + `"record":{"hints":1,"best":{"trades":[{"first":3,"second":13}],"hints":1}}}]]}`

test "progress is saved, and read back" {
  var (file, resumed) = open(save_name())
  expect resumed is none
  file.keep(some_work().progress())
  expect file.saving == :saved and io.read_text("a") == some_work_saved

  _ = take file
  expect open(save_name()).1?.progress() == some_work().progress()
}

fn refusal_of(contents: [u8]) -> Text {
  _ = decode(save_name(), contents) catch e { return e.reason }
  "none"
}

test "no part of a save is taken for a whole one" {
  for end in 0..some_work_saved.size {
    expect refusal_of(some_work_saved.bytes[..end]).starts_with("it isn't a whole save")
  }
}

fn refusal_with(part: Str, replacement: Str) -> Text {
  expect some_work_saved.contains(part)
  refusal_of(some_work_saved.replace(part, replacement))
}

test "a save that has been tampered with is refused, with the reason" {
  expect refusal_with(`"second":6`, `"second":99`) == "it holds an illegal trade on map 1, seed 42"
  expect refusal_with(`3,"second":13`, `2,"second":6`) == "it holds a false win on map 1, seed 42"

  again = `[{"level":"first_trade","seed":42},{"trades":[],"record":{"hints":0}}]`
  for (part, replacement) in [
    (`"hints":1,`, ""),
    (`"hints":1,`, `"hints":-1,`),
    (`"best"`, `"bets"`),
    ("first_trade", "ninth"),
    ("]]}", "],{again}]}"),
    ("]]}", "]]}hello"),
  ] {
    expect refusal_with(part, replacement).starts_with("it isn't a whole save")
  }
}

test "after a failure, a change tries again and so does finishing, but nothing else does" {
  var (file, _) = open(save_name())
  var state = some_work()
  Fs.free_bytes = 0
  file.keep(state.progress())
  expect file.saving is :failed(_)

  Fs.free_bytes = 1_000_000
  file.keep(state.progress())
  expect file.saving is :failed(_) and io.read_text("a") == ""

  if each(true, false) {
    state.next_map()
    file.keep(state.progress())
  } else {
    file.finish(state.progress())
  }

  expect file.saving == :saved and decode(save_name(), io.read("a")).progress() == state.progress()
}

test "finishing needs no room on the disk if the work is still there" {
  var (file, _) = open(save_name())
  file.keep(some_work().progress())
  Fs.free_bytes = 0
  file.finish(some_work().progress())
  expect file.saving == :saved
}

// What someone else might put in the save's place.
type Contents = empty | latest | earlier | cut_short | added_to | same_size | another_run

table Target | path: Path {
  b          | "b"
  c          | "c"
}

type Step =
  | play
  | delete
  | copy_in(Contents)
  | move_in(Contents)
  | link_to(Target)
  | delete_target(Target)
  | start_rival
  | stop_rival

type Steps = List<Step> where it.size <= 20

// A game that's saving to "a", and what's needed to say whether it may. `rival` is a second game.
type Desk {
  file: SaveFile,
  progress: Progress,
  written: List<Text>,
  rival: (LockedFile, io.File)? = none,
}

fn Desk.new() -> Desk {
  var (file, _) = open(save_name())
  progress = some_work().progress()
  file.keep(progress)
  Desk { file, progress, written: [some_work_saved] }
}

fn Desk.latest(self) -> Text { @written[@written.size - 1] }

fn Desk.text_of(self, contents: Contents) -> Text {
  match contents {
    :empty => ""
    :latest => @latest()
    :earlier => @written[max(@written.size - 2, 0)]
    :cut_short => @latest()[..20]
    :added_to => @latest() + "\n"
    :same_size => @latest().replace(`"hints":1`, `"hints":0`)
    :another_run => encode(App(:first_trade, 7).progress())
  }
}

fn text_at(path: Path) -> Text {
  io.read_text(path) catch io.Error { reason: :missing, .. } { "" }
}

fn Desk.may_save(self) -> Bool {
  if @rival is some((_, used)) and io.stat("a") is some(found) and found.is_same_file(used.stat()) {
    return false
  }

  text_at("a") == "" or text_at("a") == @latest()
}

// Either the work is under its name and others are kept out, or that's untouched and the save
// fails.
fn Desk.check_save(edit self, save: fn(edit SaveFile, Progress)) {
  (before, may_save) = (text_at("a"), @may_save())
  save(edit @file, @progress)
  if may_save {
    expect @file.saving == :saved and text_at("a") == encode(@progress)
    expect LockedFile.open("a") fails :in_use
    @written.push(encode(@progress))
  } else {
    expect @file.saving is :failed(_) and text_at("a") == before
  }
}

fn Desk.take_step(edit self, step: Step) {
  match step {
    :play => {
      @progress.open.seed += 1
      @check_save((edit file, progress) => file.keep(progress))
    }
    :delete => io.remove("a")
    :copy_in(contents) => write_in_place("a", @text_of(contents))
    :move_in(contents) => {
      io.save("moved", @text_of(contents))
      io.rename("moved", "a")
    }
    :link_to(target) => {
      io.remove("a")
      file_details.make_symlink(target.path, "a")
    }
    :delete_target(target) => io.remove(target.path)
    :start_rival => @rival = (LockedFile.open("a") catch :in_use { return }, io.open("a"))
    :stop_rival => @rival = none
  }
}

test "whatever is done to the file, the work is saved there unless that would lose another's" (
  link: Target?,
  steps: Steps,
) {
  if link is some(target) { file_details.make_symlink(target.path, "a") }
  var desk = Desk()
  for step in steps { desk.take_step(step) }
  if each(true, false) { desk.take_step(:play) }
  desk.check_save((edit file, progress) => file.finish(progress))
}
