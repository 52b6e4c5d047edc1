// A table on disk. Its first pages hold the signature, the header's size in 32 bits and the header.
// The packed marks begin on the next page.
import bytes { Bytes }
import crc
import io
import ./board { Board }
import ./marks { Mark, mark_at, marks_per_byte }
import ./page { page_size, payload_size }
import ./search { Level, Survey }

// Change the version if places or pages are ever laid out differently.
const signature = "slide table 1\n"
const header_at = signature.size + 4
const marks_per_page = payload_size * marks_per_byte

data Header { board: Text, levels: List<Level> }

Header is Bytes { is_saved = true }

pub type BadTable = not_a_table | other_board | wrong_size | damaged_page(Size) | inconsistent

pub BadTable is Shown {
  fn text(self) -> Text {
    match self {
      :not_a_table => "that file isn't a table, or its first page is damaged"
      :other_board => "the table was made for another board"
      :wrong_size => "the table was cut short or added to. Build it again"
      :damaged_page(number) => "page {number} of the table is damaged. Build it again"
      :inconsistent => "the table contradicts itself. Build it again"
    }
  }
}

fn id_of(board: Board) -> u64 { crc.crc64(0, board.description()) }

// Passes the table to `add`, a page at a time.
pub fn write<E>(board: Board, survey: Survey, add: fn([u8]) fails E) {
  header = bytes.encode(Header { board: board.description(), levels: survey.levels })
  front = concat([signature, u32(header.size).le_bytes(), header])
  board_id = id_of(board)
  var number = 0
  for section in [front[..], survey.marks[..]] {
    for payload in section.chunks(payload_size) {
      add(page.seal(payload, board_id, number))
      number += 1
    }
  }
}

// The only way to a page's bytes, so that none is used without being checked.
type Pages { file: io.File, board_id: u64 }

fn Pages.payload(self, number: Size) -> List<u8> {
  sealed = @file.read_exact(number * page_size, page_size) else fail BadTable.wrong_size
  payload = page.unseal(sealed, @board_id, number) catch fault {
    // The first page says whose table this is. After that, another board's page is damage.
    if number == 0 and fault is :other_board { fail BadTable.other_board }
    fail BadTable.damaged_page(number)
  }

  payload
}

// An open table that's known to be this board's.
pub type Table {
  pub readonly board: Board,
  pub readonly levels: List<Level>,
  pub readonly page_count: Size,
  header_pages: Size,
  pages: Pages,

  // The payloads that have been read so far, by their pages' numbers.
  checked: Map<Int, List<u8>> = Map(),
}

pub fn has_signature(file: io.File) -> Bool {
  file.read_exact(0, signature.size) is some(start) and start == signature.bytes
}

// Reads only the header. The other pages are read and checked as they're needed.
pub fn Table.open(path: Path, take board: Board) -> Table {
  pages = Pages { file: io.open(path), board_id: id_of(board) }
  if not has_signature(pages.file) { fail BadTable.not_a_table }

  var front = pages.payload(0)
  header_end = header_at + Int(front.load_le32(signature.size))
  header_pages = header_end.ceil_div(payload_size)
  for number in 1..header_pages { front.append(pages.payload(number)) }
  header = bytes.try_decode<Header>(front[header_at..header_end]) else fail BadTable.not_a_table

  // Two boards could share an id, but not a description.
  if header.board != board.description() { fail BadTable.other_board }

  page_count = header_pages + board.numbering.size().ceil_div(marks_per_page)
  if pages.file.size() != page_count * page_size { fail BadTable.wrong_size }
  Table { board, levels: header.levels, page_count, header_pages, pages }
}

pub fn Table.mark(edit self, place: Size) -> Mark {
  require place < @board.numbering.size()

  number = @header_pages + place / marks_per_page
  payload = @checked.get_or_insert_by(number, () => @pages.payload(number))
  mark_at(payload, place % marks_per_page)
}

pub fn Table.check_every_page(self) {
  for number in 0..@page_count { _ = @pages.payload(number) }
}
