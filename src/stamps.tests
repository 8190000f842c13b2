import ./page_files { max_page_bytes }

test "a stamped block gives back even a full page, under its own stamp only" {
  block = blocks.seal(7, List.filled(each(0, max_page_bytes), u8(255)))
  stamped = add(5, block)
  expect stamped.size == blocks.size and remove(5, stamped) == block
  expect is_blank(remove(3, stamped)) and is_blank(remove(5, block))
}

test "a file goes by most of its legible stamps, and a tie is in its favor" {
  page = blocks.seal(7, "chest")
  (own, other, junk) = (add(5, page), add(3, page), List.filled(blocks.size, u8(1)))
  expected = Stamps { current: 5 }
  expect expected.accepts(:slow, [other, own, own]) and expected.accepts(:slow, [junk, junk, own])
  expect expected.accepts(:slow, [own, page])
  expect not expected.accepts(:slow, [other, other, own])
    and not expected.accepts(:slow, [junk, junk, page])
  expect not expected.accepts(:slow, [junk, junk, junk])
}
