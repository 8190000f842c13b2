test "a payload reads back, under its own label only" (label: u32, other: u32, payload: List<u8>) {
  sealed = seal(label, payload)
  expect sealed.size % size == 0
  expect unseal(label, sealed) == payload[..]
  if other != label { expect unseal(other, sealed) is none }
}

test "a payload takes as many blocks as it needs" {
  expect seal(1, []).size == 4096
  expect seal(1, List.filled(4084, u8(7))).size == 4096
  expect seal(1, List.filled(4085, u8(7))).size == 8192
}

test "a changed or missing byte is noticed" {
  var sealed = seal(1, "chest")
  expect unseal(1, sealed[..each(0, 3, 12, 4095)]) is none

  sealed[each(0..17)] ^= 0x80
  expect unseal(1, sealed) is none
}

expect unseal(0, List.filled(size, u8(0))) is none
