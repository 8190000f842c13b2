import ./page_files { max_page_bytes }

test "a stamped block gives back even a full page, under its own stamp only" {
  block = blocks.seal(7, List.filled(each(0, max_page_bytes), u8(255)))
  stamped = add(5, block)
  expect stamped.size == blocks.size and remove(5, stamped) == block
  expect is_blank(remove(3, stamped)) and is_blank(remove(5, block))
}
