// A file that one program has to itself, and that's only ever replaced whole. So a reader needs no
// lock, and a crash leaves the old contents or the new.
//
// Replacing a file gives its name to a new one, so the new one is locked first. That leaves no
// moment at which another program could take it. Those locks are shared, so that one handle can
// take over from another, and a newcomer asks for an exclusive one, which any of them keeps out.
import file_changes { SaveOptions }
import file_details
import io
import system

pub table Conflict | text: LogLine {
  in_use           | "another game is using it"
  replaced         | "another file has taken its place"
}

// The lock is on a byte that's far past the contents, since on some disks it would keep readers
// out.
const lock_offset = 1 << 61

pub type LockedFile {
  name: Path,  // It may be a link, and lead somewhere else each time.
  file: io.File,
  pub readonly contents: List<u8>,
  last_tried: List<u8> = [],  // A replacement that failed may still have taken the name.
}

// Creates an empty file if there's none.
pub fn LockedFile.open(name: Path) -> LockedFile {
  file = open_alone(file_details.resolve_link(name))
  LockedFile { name, contents: file.read_all(), file }
}

// Whether the name is known to lead to this file, with just what was last written.
pub fn LockedFile.is_intact(self) -> Bool {
  (is_at(@file, @name) and @file.read_all(max_bytes: @contents.size) == @contents) catch _ { false }
}

// Fails, and changes nothing, if that would lose what someone else has written.
pub fn LockedFile.replace(edit self, contents: [u8]) {
  path = file_details.resolve_link(@name)  // It's the link's target that has to be replaced.
  if is_at(@file, path) {
    @contents = @check_contents(@file)
  } else {
    // The file has been moved, deleted or replaced. Another's is left unlocked, for them to use.
    file = open_alone(path)
    @contents = @check_contents(file)
    @file = file
  }

  @last_tried = contents
  @file = file_details.with_parent(path, (folder, name) => {
    file_changes.with_uncommitted_file_in(folder, name, SaveOptions { mode: 0o666 }, pending => {
      if Disk.lock(pending.file, lock_offset, 1, :shared) is :failed(reason) { fail reason }
      if Disk.write_at(pending.file, 0, contents) is :failed(reason) { fail reason }
      pending.commit()

      file = folder.open(name)
      if Disk.lock(file.handle, lock_offset, 1, :shared) is :failed(reason) { fail reason }
      file
    })
  })

  @contents = contents
}

// Fails unless the file is empty or has just what was last written, which it returns. A lock only
// keeps other games out, so even the file that's held may have been written to, as cp does.
fn LockedFile.check_contents(self, file: io.File) -> List<u8> {
  max_bytes = max(@contents.size, @last_tried.size)
  found = file.read_all(max_bytes) catch io.Error { reason: :too_large, .. } {
    fail Conflict.replaced
  }

  if found.is_empty() { return @contents }
  if found != @contents and found != @last_tried { fail Conflict.replaced }
  found
}

fn open_alone(path: Path) -> io.File {
  file = io.open_to_write(path)
  if file.stat().kind is not :file { fail file.error(:not_file) }
  match Disk.lock(file.handle, lock_offset, 1, :exclusive) {
    :done => {}
    :failed(:busy) => fail Conflict.in_use
    :failed(reason) => fail file.error(reason)
  }

  // Its owner may have replaced it since it was opened, and so have given up this one's lock.
  if not is_at(file, path) { fail Conflict.in_use }
  file
}

fn is_at(file: io.File, path: Path) -> Bool {
  io.stat(path) is some(found) and found.is_same_file(file.stat())
}
