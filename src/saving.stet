// Saves a table safely: whole or not at all, never over the tutor's own files, and leaving nothing
// unfinished behind.
import file_details
import file_trees
import io
import system
import unix { FileInfo }
import ./board { Board }
import ./page { page_size }
import ./search { Survey }
import ./stopping
import ./table_file

part leftovers

// Where a table goes. The name is as it was typed, for messages.
pub data Destination { path: Path, name: Text }
pub data WouldOverwrite { name: Text }

// Fails now, and changes nothing, if `save_table` would be refused or couldn't begin.
pub fn check_destination(destination: Destination) {
  refuse_overwrite(destination)
  try_saving(destination.path)
}

pub fn save_table(destination: Destination, board: Board, survey: Survey) {
  // Until now a signal could simply end the program, but a save has a file to remove.
  stopping.with_signals_held(stop_if_asked => {
    io.save_with(destination.path, add => {
      _ = table_file.write(board, survey, page => {
        stop_if_asked()
        add(page)
      })

      refuse_overwrite(destination)
    })
  })

  remove_leftovers(destination.path)
}

type Abandoned {}

// Begins a save and gives it up, so this fails just as the real one would, and changes nothing.
fn try_saving(path: Path) {
  stopping.with_signals_held(_ => {
    io.save_with(path, _ => fail Abandoned {}) catch Abandoned(_) {}
  })
}

fn refuse_overwrite(destination: Destination) {
  if not may_replace(destination.path) { fail WouldOverwrite { name: destination.name } }
}

// A slip in the arguments mustn't cost the tutor a board, or any other file.
fn may_replace(path: Path) -> Bool {
  // Plain text is never given up: the file is missing or empty, or else it has a zero byte.
  claim every contents: List<u8> {
    if succeeds and result and io.holds(path.display(), contents) {
      contents.has(0) or any io.stat(_) returned found { found is none or found?.size == 0 }
    }
  }

  existing = io.stat(path) else return true
  if existing.kind is not :file { return false }
  if existing.size == 0 { return true }

  file = io.open(path)
  table_file.has_signature(file) and content_of(file) is :binary
}

type Content = empty | text | binary

// Every table has a zero byte, in its first page's number, and no plain text does. This reads until
// it finds one, so a long text is read whole unless only the first page is asked about.
fn content_of(file: io.File, first_page_only: Bool = false) -> Content {
  var chunk = [u8(0); page_size], at: Size = 0
  loop {
    count = file.read_at(at, edit chunk)
    if chunk[..count].has(0) { return :binary }
    at += count
    if at == 0 { return :empty }
    if count == 0 or first_page_only { return :text }
  }
}
