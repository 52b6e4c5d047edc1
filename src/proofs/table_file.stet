part of table_file

// One of a section's pages is sound, and begins with its share of the section.
spec fn has_piece(
  contents: [u8],
  board_id: u64,
  first_page: Int,
  section: [u8],
  index: Int,
) -> Bool {
  0 <= index * payload_size <= section.size
    and sound_payload(contents, board_id, first_page + index) is some(payload)
    and section[index * payload_size..min((index + 1) * payload_size, section.size)].is_prefix_of(
      payload
    )
}

proof fn mark_is_on_its_page(
  contents: [u8],
  board_id: u64,
  first_page: Int,
  packed: [u8],
  place: Int,
) {
  require 0 <= place < marks_per_byte * packed.size
  require has_piece(contents, board_id, first_page, packed, place / marks_per_page)
  claim sound_payload(contents, board_id, first_page + place / marks_per_page) is some(payload)
    and packed_mark(payload, place % marks_per_page) == packed_mark(packed, place)
}

proof fn true_file_makes_truthful_table(table: Table, contents: [u8]) {
  about table.is_from(contents), table.is_truthful()
  claim if table.is_from(contents) and is_true_file(contents, table.board, table.pages.board_id) {
    table.is_truthful()
  }
}
