import codec
import sha256
import system { FakeDisk }

with Fs, Disk, FileInfo, FileControl = FakeDisk.new()

// Each has two pages for its header, and three for its marks.
const ours = "1 2 3 4\n5 6 7 ."
const theirs = "1 2 3 4\n5 6 . 7"

fn table_bytes(picture: Str) -> List<u8> {
  board = Board.parse(picture)
  var contents = List<u8>()
  _ = write(board, search.explore(board), sealed => contents.extend(sealed))
  contents
}

fn open_bytes(contents: [u8], picture: Str = ours) -> Table {
  io.save("table", contents)
  Table.open("table", Board.parse(picture))
}

test "every mark and level reads back" {
  survey = search.explore(Board.parse(ours))
  var table = open_bytes(table_bytes(ours))
  table.check_every_page()
  expect table.page_count == 5
  expect table.levels == survey.levels
  for place in 0..40_320 { expect table.mark(place) == mark_at(survey.marks, place) }
}

test "the number of arrangements reads back, wherever on a page the header ends" {
  // The label comes five times in the header, so these lengths take it across a page's end.
  var page_counts = Set<Int>()
  for length in 780..820 {
    label = "A".repeat(length)
    picture = "{label} {label}\n. .\n{label} = 1x2"
    table = open_bytes(table_bytes(picture), picture)
    expect (table.arrangements, table.board.numbering.size()) == (2, 3)
    page_counts.add(table.page_count)
  }

  expect page_counts.keys() == [2, 3]
}

// If places or marks were laid out another way, old tables would pass their checks and mislead. So
// if that's why this fails, change the version in the signature as well as the hash.
test "a table's bytes are the same as in the first version" {
  expect codec.hex(sha256.sha256(table_bytes("R R # B\nR . . B\n# Y B #")))
    == "f251c7b00eaa1fcb59d747f82c373a47ddde082649d5a267c9abe167e8d9060a"
}

test "a table is refused for a board that differs in its goal, labels, shape or walls" {
  other = each("A B\n. C", "A B\nD .", "B A\nC .", "A B C .", "A B #\nC . #", "A A\nC .")
  expect open_bytes(table_bytes("A B\nC ."), other) fails BadTable.other_board
}

test "a table is refused for another board even if their ids are the same" {
  var forged = List<u8>()
  for number, sealed in table_bytes(theirs).chunks(page_size).list() {
    forged.append(page.seal(sealed[..payload_size], id_of(Board.parse(ours)), number))
  }

  expect open_bytes(forged) fails BadTable.other_board
}

type Damage = flipped_bit | zeroed | other_page | other_table

test "a damaged page gives no mark, and the others still do" {
  good = table_bytes(ours)
  var contents = copy good
  edit victim = contents[3 * page_size..4 * page_size]
  match each(Damage.all) {
    :flipped_bit => victim[1000] ^= 4
    :zeroed => victim.fill(0)
    :other_page => victim.copy_from(good.chunk(2, page_size))
    :other_table => victim.copy_from(table_bytes(theirs).chunk(3, page_size))
  }

  var table = open_bytes(contents)
  expect table.mark(marks_per_page) fails BadTable.damaged_page(3)
  expect table.mark(2 * marks_per_page - 1) fails BadTable.damaged_page(3)
  expect table.check_every_page() fails BadTable.damaged_page(3)
  expect table.mark(table.board.place_of(table.board.goal)) == 0
}

test "a file of the wrong size or kind, or with a damaged header, doesn't open" {
  var contents = table_bytes(ours)
  expect open_bytes(each("", ours)) fails BadTable.not_a_table
  expect open_bytes(contents[..each(100, page_size, contents.size - 1)]) fails BadTable.wrong_size
  expect open_bytes(contents + [0]) fails BadTable.wrong_size
  number = each(0, 1)
  contents[number * page_size + header_at] ^= 1
  expect open_bytes(contents) fails BadTable.damaged_page(number)
}

test "a table that has lost or gained a whole page doesn't open" {
  contents = table_bytes(ours)
  number = each(2..5)
  (before, after) = (contents[..number * page_size], contents[(number + 1) * page_size..])
  sealed = contents.chunk(number, page_size)
  expect open_bytes(concat([before, after])) fails BadTable.wrong_size
  expect open_bytes(concat([before, sealed, sealed, after])) fails BadTable.wrong_size
}
