// Reads back the small files that the advisor keeps in the commands folder.
//
// Both functions return none for a file that's missing or damaged, as by being too large or not
// text. One that can't be read might say anything, so that fails. They differ in what they make of
// something that isn't a file.
import file_details
import io

// A folder or a pipe in the file's place can't be read.
pub fn read(path: Path, max_bytes: Int) -> Text? {
  contents = io.read(path, max_bytes) catch e {
    if e.reason is :missing | :too_large { return none }
    fail e
  }

  contents.into_text()
}

// A folder or a pipe in the file's place is damage.
pub fn read_if_regular(path: Path, max_bytes: Int) -> Text? {
  contents = file_details.open_regular_file(path).read_all(max_bytes) catch e {
    if e.reason is :missing | :too_large | :is_folder | :not_file { return none }
    fail e
  }

  contents.into_text()
}
