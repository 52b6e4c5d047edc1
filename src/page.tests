test "a page gives back its payload, padded" {
  expect unseal(seal("abc", 7, 2), 7, 2) == concat(["abc", List.filled(payload_size - 3, u8(0))])
}

test "a page from another board or another spot is refused" {
  page = seal("abc", 7, 2)
  expect unseal(page, 8, 2) fails :other_board
  expect unseal(page, 7, 3) fails :misplaced
}

test "a page with any one bit flipped is refused" {
  var page = seal("abc", 7, 2)
  for bit in 0..page_size * 8 {
    page[bit / 8] ^= u8(1) << (bit % 8)
    expect unseal(page, 7, 2) fails :damaged
    page[bit / 8] ^= u8(1) << (bit % 8)
  }
}

test "a wiped or short page is refused" {
  expect unseal(List.filled(page_size, each(u8(0), u8(0xff))), 0, 0) fails :damaged
  expect unseal(seal("abc", 7, 2)[..100], 7, 2) fails :damaged
}
