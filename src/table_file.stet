// A table on disk. Its first pages hold the signature, the header's size in 32 bits and the header.
// A board with large tiles may have spare places, so its number of arrangements follows, in 32
// bits. As a field of the header, that would change every other board's table too. The packed marks
// begin on the next page.
import bytes { Bytes }
import crc
import io
import ./board { Board }
import ./distances { is_true_mark }
import ./marks { Mark, mark_at, marks_per_byte, packed_mark }
import ./numbering
import ./page { is_sound, page_size, payload_size }
import ./search { Level, Survey, has_true_marks }
import ./tiling { Position }

part proofs/table_file

// Change the version if places or pages are ever laid out differently.
const signature = "slide table 1\n"
const header_at = signature.size + 4
pub const marks_per_page = payload_size * marks_per_byte

data Header { board: Text, levels: List<Level> }

Header is Bytes { is_saved = true }

pub type BadTable = not_a_table | other_board | wrong_size | damaged_page(Size) | inconsistent

pub BadTable is Shown {
  fn text(self) -> Text {
    match self {
      :not_a_table => "that file isn't a table, or its first page is damaged"
      :other_board => "the table was made for another board"
      :wrong_size => "the table was cut short or added to. Build it again"
      :damaged_page(number) => "page {number} of the table is damaged. Build it again"
      :inconsistent => "the table contradicts itself. Build it again"
    }
  }
}

fn id_of(board: Board) -> u64 { crc.crc64(0, board.description()) }

// The payload of one page of a file, or none if that page is missing or fails its check.
spec fn sound_payload(contents: [u8], board_id: u64, number: Int) -> [u8]? {
  if not (0 <= number < contents.size / page_size and number <= 1 << 56) { return none }
  sealed = contents[number * page_size..(number + 1) * page_size]
  if is_sound(sealed, board_id, number) { sealed[..payload_size] } else { none }
}

// The mark that a file holds for a place, or none if its page isn't sound. The marks fill the
// file's last pages.
pub spec fn saved_mark(contents: [u8], board: Board, board_id: u64, place: Int) -> Int? {
  first_page = contents.size / page_size - board.numbering.size().ceil_div(marks_per_page)
  payload = try sound_payload(contents, board_id, first_page + place / marks_per_page)
  packed_mark(payload, place % marks_per_page)
}

// Each mark on the file's sound pages is true. Any number of its pages may fail their checks.
pub spec fn is_true_file(contents: [u8], board: Board, board_id: u64) -> Bool {
  every position: Position {
    if board.is_arrangement(position)
        and saved_mark(contents, board, board_id, board.place(position)) is some(mark) {
      is_true_mark(board, position, mark)
    }
  }
}

// A file stays true if each page that's changed then fails its check.
pub proof fn damage_only_hides_marks(good: [u8], damaged: [u8], board: Board, board_id: u64) {
  require is_true_file(good, board, board_id), damaged.size == good.size
  require every number in 0..good.size / page_size {
    sound_payload(damaged, board_id, number) is none
      or sound_payload(damaged, board_id, number) == sound_payload(good, board_id, number)
  }

  claim is_true_file(damaged, board, board_id)
}

// Passes the table to `add`, a page at a time. The result stands for all that was passed.
pub fn write<E>(board: Board, survey: Survey, add: fn([u8]) fails E) -> ProofOnly<List<u8>> {
  require survey.marks.size == board.numbering.size().ceil_div(marks_per_byte)
  claim if succeeds {
    every place in 0..board.numbering.size() {
      saved_mark(result, board, id_of(board), place) == packed_mark(survey.marks, place)
    }
  }

  claim if succeeds and has_true_marks(board, survey.marks) {
    is_true_file(result, board, id_of(board))
  }

  header = bytes.encode(Header { board: board.description(), levels: survey.levels })
  var front = concat([signature, u32(header.size).le_bytes(), header])
  if board.tiling.has_large_tiles { front.put_le32(u32(survey.arrangements)) }
  var output = Output { board_id: id_of(board) }
  output.add_section(front, add)
  spec first_page = output.page_count
  output.add_section(survey.marks, add)
  prove every place in 0..board.numbering.size() {
    saved_mark(output.written, board, output.board_id, place) == packed_mark(survey.marks, place)
  } by {
    mark_is_on_its_page(output.written, output.board_id, first_page, survey.marks, place)
  }

  prove every position: Position {
    if board.is_arrangement(position) { 0 <= board.place(position) < board.numbering.size() }
  } by {
    numbering.place_stands_for_order(board.numbering, board.tiling.pieces(position))
  }

  output.written
}

type Output { board_id: u64, page_count: Size = 0, written: ProofOnly<List<u8>> = proof_only([]) }
  claim @written.size == @page_count * page_size

// A section begins on a new page.
fn Output.add_section<E>(edit self, section: [u8], add: fn([u8]) fails E) {
  claim if succeeds {
    @page_count == old @page_count + section.size.ceil_div(payload_size)
      and every index in 0..section.size.ceil_div(payload_size) {
        has_piece(@written, @board_id, old @page_count, section, index)
      }
  }

  for index in 0..section.size.ceil_div(payload_size) {
    invariant @page_count == old @page_count + index
    invariant every done in 0..index {
      has_piece(@written, @board_id, old @page_count, section, done)
    }

    sealed =
      page.seal(section[index * payload_size..].first_items(payload_size), @board_id, @page_count)
    add(sealed)
    @written = proof_only(@written + sealed)
    @page_count += 1
  }
}

// The only way to a page's bytes, so that none is used without being checked.
type Pages { file: io.File, board_id: u64 }

fn Pages.payload(self, number: Size) -> List<u8> {
  claim every contents: List<u8> {
    if succeeds and io.holds(@file.name, contents) {
      sound_payload(contents, @board_id, number) == result
    }
  }

  // A sound page is never called damaged.
  claim every contents: List<u8> {
    if fails BadTable and io.holds(@file.name, contents) {
      sound_payload(contents, @board_id, number) is none
    }
  }

  sealed = @file.read_exact(number * page_size, page_size) else fail BadTable.wrong_size
  payload = page.unseal(sealed, @board_id, number) catch fault {
    // The first page says whose table this is. After that, another board's page is damage.
    if number == 0 and fault is :other_board { fail BadTable.other_board }
    fail BadTable.damaged_page(number)
  }

  payload
}

// An open table that's known to be this board's.
pub type Table {
  pub readonly board: Board,
  pub readonly levels: List<Level>,
  pub readonly arrangements: Size,
  pub readonly page_count: Size,
  header_pages: Size,
  pages: Pages,

  // The payloads that have been read so far, by their pages' numbers.
  checked: Map<Int, List<u8>> = Map(),
}
  claim @page_count == @header_pages + @board.numbering.size().ceil_div(marks_per_page)

  // A page that's been read is never forgotten, and each comes from the file.
  claim every method { @follows(old self) }

pub spec fn Table.file_holds(self, contents: [u8]) -> Bool { io.holds(@pages.file.name, contents) }

// The table is as long as these contents, and each page that it has read is one of their sound
// ones.
pub spec fn Table.is_from(self, contents: [u8]) -> Bool {
  contents.size == @page_count * page_size and every number, payload in @checked {
    sound_payload(contents, @pages.board_id, number) == payload
  }
}

// The mark for a place, if its page has been read.
pub spec fn Table.seen_mark(self, place: Int) -> Int? {
  packed_mark(try @checked.get(@header_pages + place / marks_per_page), place % marks_per_page)
}

// This is the earlier table, after some more reading.
pub spec fn Table.follows(self, earlier: Table) -> Bool {
  @board == earlier.board
    and @levels == earlier.levels
    and @header_pages == earlier.header_pages
    and @pages.file.name == earlier.pages.file.name
    and @pages.board_id == earlier.pages.board_id
    and (every number, payload in earlier.checked { @checked.get(number) == payload })
    and every contents: List<u8> {
      if @file_holds(contents) and earlier.is_from(contents) { @is_from(contents) }
    }
}

// Every mark on the pages that have been read is true.
pub spec fn Table.is_truthful(self) -> Bool {
  every position: Position {
    if @board.is_arrangement(position) and @seen_mark(@board.place(position)) is some(mark) {
      is_true_mark(@board, position, mark)
    }
  }
}

// The table's reads have all been of one true file, such as `write` makes, whether damaged or not.
pub spec fn Table.reads_true_file(self) -> Bool {
  any contents: List<u8> {
    @file_holds(contents) and @is_from(contents) and is_true_file(contents, @board, @pages.board_id)
  }
}

pub fn has_signature(file: io.File) -> Bool {
  file.read_exact(0, signature.size) is some(start) and start == signature.bytes
}

// Reads only the header. The other pages are read and checked as they're needed.
pub fn Table.open(path: Path, take board: Board) -> Table {
  claim if succeeds {
    result.board == board and result.pages.board_id == id_of(board)
  }

  claim every contents: List<u8> {
    if succeeds and result.file_holds(contents) { result.is_from(contents) }
  }

  pages = Pages { file: io.open(path), board_id: id_of(board) }
  if not has_signature(pages.file) { fail BadTable.not_a_table }

  var front = pages.payload(0)
  header_end = header_at + Int(front.load_le32(signature.size))
  has_count = board.tiling.has_large_tiles
  header_pages = (if has_count { header_end + 4 } else { header_end }).ceil_div(payload_size)
  for number in 1..header_pages { front.append(pages.payload(number)) }
  header = bytes.try_decode<Header>(front[header_at..header_end]) else fail BadTable.not_a_table

  // Two boards could share an id, but not a description.
  if header.board != board.description() { fail BadTable.other_board }

  page_count = header_pages + board.numbering.size().ceil_div(marks_per_page)
  if pages.file.size() != page_count * page_size { fail BadTable.wrong_size }
  arrangements = if has_count { Int(front.load_le32(header_end)) } else { board.numbering.size() }
  Table { board, levels: header.levels, arrangements, page_count, header_pages, pages }
}

pub fn Table.mark(edit self, place: Size) -> Mark {
  require place < @board.numbering.size()
  claim if succeeds { @seen_mark(place) == Int(result) }

  // The mark is the one that the file holds for this place, on a sound page.
  claim every contents: List<u8> {
    if succeeds and @file_holds(contents) and (old self).is_from(contents) {
      saved_mark(contents, @board, @pages.board_id, place) == Int(result)
    }
  }

  number = @header_pages + place / marks_per_page
  payload = @checked.get_or_insert_by(number, () => @pages.payload(number))
  mark_at(payload, place % marks_per_page)
}

// One page's worth of packed marks. It isn't kept, since a caller may go through them all.
pub fn Table.page_of_marks(self, index: Size) -> List<u8> { @pages.payload(@header_pages + index) }

pub fn Table.check_every_page(self) {
  for number in 0..@page_count { _ = @pages.payload(number) }
}
