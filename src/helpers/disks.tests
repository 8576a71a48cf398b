// Changes files as other programs do, for the tests of several modules.
import io

// Like cp, and unlike `io.save`, this keeps the file and changes what's in it.
pub fn write_in_place(path: Path, contents: [u8]) {
  file = io.open_to_write(path)
  file.resize(0)
  file.write_at(0, contents)
}
