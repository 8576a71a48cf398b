// Keeps a run's progress in a file, as JSON, and reads it back.
import cli
import file_details
import io
import json
import ./app { App, FlawedCounty }
import ./locked_file { Conflict, LockedFile }
import ./progress { Progress }

// What the screen has to say about the work that it shows.
pub type Saving = off | saved | failed(reason: Text)

// A file that can't be used, and why. It has the name as it was typed, which a Path doesn't keep.
pub data Unusable { name: cli.File, reason: Text }

pub type SaveFile {
  name: cli.File,
  file: LockedFile,
  // The last progress that it was given. `saving` says what came of that.
  latest: Progress? = none,
  pub readonly saving: Saving = :off,
}

// Returns the file, which no other game can now open, and its run unless it's missing or empty.
pub fn open(name: cli.File) -> (SaveFile, App?) {
  file = with_reason(name, () => LockedFile.open(name.path()))
  resumed = if file.contents.is_empty() { none } else { decode(name, file.contents) }
  (SaveFile { name, file }, resumed)
}

// This needs no lock, and works while a game has the file.
pub fn read_run(name: cli.File) -> App {
  decode(name, with_reason(name, () => file_details.open_regular_file(name.path()).read_all()))
}

// Makes the first save. Unlike a later one, it fails if it can't be made.
pub fn SaveFile.start(edit self, progress: Progress) {
  @save(progress)
  if @saving is :failed(reason) { fail Unusable { name: @name, reason } }
}

// Saves the progress if it has changed. So after a failure, it's the next change that tries again.
pub fn SaveFile.keep(edit self, progress: Progress) {
  if progress != @latest { @save(progress) }
}

// Saves the progress unless it's been saved already, and is still there.
pub fn SaveFile.finish(edit self, progress: Progress) {
  if progress != @latest or @saving is not :saved or not @file.is_intact() { @save(progress) }
}

fn SaveFile.save(edit self, progress: Progress) {
  @saving = {
    with_reason(@name, () => @file.replace(encode(progress)))
    Saving.saved
  } catch e {
    :failed(e.reason)
  }

  @latest = progress
}

// There's no newline at the end, so that any file that's been cut short is refused.
fn encode(progress: Progress) -> Text {
  claim json.means_as_saved(result, progress)

  json.encode(progress)
}

fn decode(name: cli.File, contents: [u8]) -> App {
  claim if succeeds {
    every saved: Progress {
      if json.means_as_saved(contents, saved) { result.resumes(saved) }
    }
  }

  saved = json.decode_saved<Progress>(contents) catch e {
    fail Unusable { name, reason: "it isn't a whole save ({e})" }
  }

  App.resume(saved) catch FlawedCounty { county, flaw } {
    fail Unusable {
      name,
      reason: "it holds {flaw.text} on map {county.level.number()}, seed {county.seed}",
    }
  }
}

// Puts a failure of the file into words.
fn with_reason<T: Owned>(name: cli.File, work: fn() -> T fails io.Error | Conflict) -> T {
  work() catch e {
    fail match e {
      io.Error(error) => Unusable { name, reason: "{error.reason}" }
      Conflict(conflict) => Unusable { name, reason: "{conflict.text}" }
    }
  }
}
