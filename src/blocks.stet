// Everything on disk is sealed in whole blocks: a checksum, a length, the payload and padding.
//
// The checksum also covers a label that isn't stored, such as the page's number. So a block that's
// whole but belongs somewhere else is rejected, just as a damaged one is.
import crc

pub const size = 4096

const checksum_size = 4
pub const header_size = checksum_size + 8

// Pages and the journal's entries and marks have labels that come from random numbers, or in an
// older store from the page's number alone. These three are fixed, and are part of the format.
pub table Reserved | label: u64 {
  journal_header   | u64.max_value()
  counts           | u64.max_value() - 1
  stamp            | u64.max_value() - 2
}

// They have to differ, or one kind of block could pass for another.
claim every kind: Reserved { Reserved.all.count(other => other.label == kind.label) == 1 }

// The bytes that a payload of this size takes once it's sealed.
pub fn sealed_size(payload_size: Size) -> Int { (header_size + payload_size).round_up(size) }

pub fn seal(label: u64, payload: [u8]) -> List<u8> {
  var sealed = List.filled(header_size, u8(0))
  sealed.store_be64(checksum_size, u64(payload.size))
  sealed.extend(payload)
  sealed.store_be32(0, checksum(label, sealed[checksum_size..]))
  sealed.grow_to(sealed_size(payload.size), 0)
  sealed
}

// Returns the payload that's sealed at the start of these bytes, or none if it isn't intact.
pub fn unseal(label: u64, sealed: [u8]) -> [u8]? {
  payload_size = try Size.of(try sealed.be64(checksum_size))
  if sealed_size(payload_size) > sealed.size { return none }

  end = header_size + payload_size
  if sealed.be32(0) != checksum(label, sealed[checksum_size..end]) { return none }
  sealed[header_size..end]
}

// Whether the block has the shape of a seal that leaves it partly empty, under any label.
pub fn is_padded(block: [u8]) -> Bool {
  payload_size = Size.of(block.load_be64(checksum_size)) else return false
  end = header_size + payload_size
  end < block.size and block[end..].all(byte => byte == 0)
}

fn checksum(label: u64, data: [u8]) -> u32 { crc.crc32c(crc.crc32c(0, label.be_bytes()), data) }
