// A table's file is made of pages. Each ends with three little-endian 64-bit numbers: its board's
// id, its own number and a CRC-64 of all that comes before. So a page that's whole, but was copied
// from another table or to the wrong spot, is caught as well as one that's damaged.
import crc

pub const page_size = 4096
pub const payload_size = page_size - 24
const number_at = page_size - 16
const checksum_at = page_size - 8

pub type Fault = damaged | other_board | misplaced

pub spec fn is_sound(page: [u8], board_id: u64, number: Size) -> Bool {
  page.size == page_size
    and page.le64(payload_size) == board_id
    and page.le64(number_at) == u64(number)
    and page.le64(checksum_at) == crc.crc64_of(0, page[..checksum_at])
}

// A short payload is padded with zeros.
pub fn seal(payload: [u8], board_id: u64, number: Size) -> List<u8> {
  require payload.size <= payload_size
  claim is_sound(result, board_id, number) and result[..payload.size] == payload

  var page = copy payload
  page.grow_to(payload_size, 0)
  page.put_le64(board_id)
  page.put_le64(u64(number))
  page.put_le64(crc.crc64(0, page))
  page
}

// Returns the payload, if this is the page that was asked for and it's whole.
pub fn unseal(page: [u8], board_id: u64, number: Size) -> [u8] {
  claim succeeds == is_sound(page, board_id, number)
  claim if succeeds { result == page[..payload_size] }

  if not is_whole(page) { fail Fault.damaged }
  if page.le64(payload_size) != board_id { fail Fault.other_board }
  if page.le64(number_at) != u64(number) { fail Fault.misplaced }
  page[..payload_size]
}

fn is_whole(page: [u8]) -> Bool {
  page.size == page_size and page.le64(checksum_at) == crc.crc64(0, page[..checksum_at])
}

pub proof fn changed_byte_is_caught(page: [u8], board_id: u64, number: Size, at: Size, byte: u8) {
  require is_sound(page, board_id, number), at < page_size, byte != page[at]
  claim not is_sound(page.with_item_at(at, byte), board_id, number)

  if at < checksum_at { crc.crc64_shows_change(0, page[..checksum_at], at, byte) }
}
