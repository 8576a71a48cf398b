import system { FakeDisk }
import tasks
import ./helpers/disks { write_in_place }

with Fs, Disk, FileInfo, FileControl = FakeDisk.new()

fn holding(path: Path, contents: Str) -> LockedFile {
  var file = LockedFile.open(path)
  file.replace(contents)
  file
}

test "a file is kept from others by any name, but not from readers, until it's dropped" {
  file_details.make_symlink("a", "link")
  var first = holding(each("a", "link"), "one")
  first.replace("two")
  expect LockedFile.open("a") fails :in_use
  expect LockedFile.open("link") fails :in_use
  expect io.read_text("a") == "two" and io.list_names(".") == ["a", "link"]

  _ = take first
  expect LockedFile.open("a").contents == "two".bytes
}

test "there's no moment during a save at which another can take the file" {
  var first = holding("a", "one"), was_taken = false
  simulate(only: [], () => {
    (_, taken) = tasks.all(
      () => for contents in ["two", "three"] { first.replace(contents) },
      () => [1, 2, 3].any(_ => can_open()),
    )
    was_taken = taken
  })

  expect not was_taken and io.read_text("a") == "three"
}

fn can_open() -> Bool {
  _ = tasks.yield_now()
  _ = LockedFile.open("a") catch :in_use { return false }
  true
}

test "a save fails while the folder is away, and works once it's back" {
  io.make_folders("work")
  var file = holding("work/a", "one")
  io.rename("work", "away")
  expect file.replace("two") fails io.Error { reason: :missing, .. }
  expect io.read_text("away/a") == "one"

  io.rename("away", "work")
  file.replace("three")
  expect io.read_text("work/a") == "three"
}

test "a file that's deleted, or replaced by a copy, is taken back" {
  var file = holding("a", "one")
  if each(true, false) { io.remove("a") } else { io.save("a", "one") }
  file.replace("two")
  expect io.read_text("a") == "two"
  expect LockedFile.open("a") fails :in_use
}

test "another's file that has taken the name is left alone" {
  var first = holding("a", "one")
  io.remove("a")
  second = holding("a", "theirs")
  expect first.replace("two") fails :in_use
  _ = take second
  expect first.replace("two") fails :replaced
  expect io.read_text("a") == "theirs"
}

test "what was last written is still known after a save to an emptied file has failed" {
  var file = holding("a", "one")
  write_in_place("a", "")
  Fs.free_bytes = 0
  expect file.replace("two") fails io.Error { reason: :full, .. }

  Fs.free_bytes = 1_000_000
  write_in_place("a", "one")
  file.replace("three")
  expect io.read_text("a") == "three"
}

test "wherever a save fails, the file is whole, and the next save works" {
  var file = holding("a", "one")
  Fs.failing_changes = [each(0..8)]
  saved = {
    file.replace("two")
    true
  } catch _ {
    false
  }

  expect io.read_text("a") == "two" or (not saved and io.read_text("a") == "one")

  Fs.failing_changes = []
  file.replace("three")
  expect io.read_text("a") == "three"
  expect LockedFile.open("a") fails :in_use
}

test "a power cut leaves the old contents or the new, and the new if the save returned" {
  var file = holding("a", "one")
  Disk.power_loss_after = each(0..8)
  saved = {
    file.replace("two")
    true
  } catch _ {
    false
  }

  Disk.restart(each(0..10))
  expect io.read_text("a") == "two" or (not saved and io.read_text("a") == "one")
}
