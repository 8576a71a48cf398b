// A file that one program has to itself, and that's only ever replaced whole. So a reader needs no
// lock, and a crash leaves the old contents or the new.
//
// Replacing a file gives its name to a new one, so the new one is locked first. That leaves no
// moment at which another program could take it. Those locks are shared, so that one handle can
// take over from another, and a newcomer asks for an exclusive one, which any of them keeps out.
import file_changes { SaveOptions }
import file_details
import io
import system

pub table Conflict | text: LogLine {
  in_use           | "another game is using it"
  replaced         | "another file has taken its place"
}

// The lock is on a byte that's far past the contents, since on some disks it would keep readers
// out.
const lock_offset = 1 << 61

pub type LockedFile {
  name: Path,  // It may be a link, and lead somewhere else each time.
  file: io.File,
  pub readonly contents: List<u8>,  // What it was opened with, or is last known to have written.
  attempted: List<u8> = [],  // The last replacement, which may have taken the name and then failed.
}

// What's in a file, compared with what a LockedFile remembers.
type Found = empty | contents | attempted | unknown

// Creates an empty file if there's none.
pub fn LockedFile.open(name: Path) -> LockedFile {
  file = open_alone(file_details.resolve_link(name))
  LockedFile { name, contents: file.read_all(), file }
}

// Whether the name is known to lead to this file, with just what was last written.
pub fn LockedFile.is_intact(self) -> Bool {
  (is_at(@file, @name) and @file.read_all(max_bytes: @contents.size) == @contents) catch _ { false }
}

// Fails, and changes nothing, if that would lose what someone else has written.
pub fn LockedFile.replace(edit self, contents: [u8]) {
  path = file_details.resolve_link(@name)  // It's the link's target that has to be replaced.
  @take_over(path)

  @attempted = contents
  @file = file_details.with_parent(path, (folder, name) => {
    file_changes.with_uncommitted_file_in(folder, name, SaveOptions { mode: 0o666 }, pending => {
      if Disk.lock(pending.file, lock_offset, 1, :shared) is :failed(reason) { fail reason }
      if Disk.write_at(pending.file, 0, contents) is :failed(reason) { fail reason }
      pending.commit()

      file = folder.open(name)
      if Disk.lock(file.handle, lock_offset, 1, :shared) is :failed(reason) { fail reason }
      file
    })
  })

  @contents = contents
}

// Holds whatever file is at the path now, since this one may have been moved, deleted or replaced.
// If someone else has written it, this fails, and takes no new lock that would keep them out.
fn LockedFile.take_over(edit self, path: Path) {
  other = if is_at(@file, path) { none } else { open_alone(path) }
  found = if other is some(file) { @recognize(file) } else { @recognize(@file) }
  match found {
    :unknown => fail Conflict.replaced
    :attempted => @contents = @attempted
    :contents => {}
    :empty => {}  // `contents` stays, so that a copy of it is still known if this save fails.
  }

  if take other is some(file) { @file = file }
}

// A lock only keeps other games out, so even the file that's held may have been written to, as cp
// does.
fn LockedFile.recognize(self, file: io.File) -> Found {
  max_bytes = max(@contents.size, @attempted.size)
  bytes = file.read_all(max_bytes) catch io.Error { reason: :too_large, .. } { return :unknown }
  if bytes.is_empty() { return :empty }
  if bytes == @contents { :contents } else if bytes == @attempted { :attempted } else { :unknown }
}

fn open_alone(path: Path) -> io.File {
  file = io.open_to_write(path)
  if file.stat().kind is not :file { fail file.error(:not_file) }
  match Disk.lock(file.handle, lock_offset, 1, :exclusive) {
    :done => {}
    :failed(:busy) => fail Conflict.in_use
    :failed(reason) => fail file.error(reason)
  }

  // Its owner may have replaced it since it was opened, and so have given up this one's lock.
  if not is_at(file, path) { fail Conflict.in_use }
  file
}

fn is_at(file: io.File, path: Path) -> Bool {
  io.stat(path) is some(found) and found.is_same_file(file.stat())
}
