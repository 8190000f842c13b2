// A stamp is a random number that ties the page files to their journal, which has it too. It's
// replaced before the files are changed, so an older copy has another, as does a copy that has
// changed since.
//
// The fast file has no block to spare, so a stamp shares its block with a page. The page's sealed
// block is sealed again, with the stamp in place of the end of its padding.
import ./blocks { Reserved }
import ./homes { Tier }
import ./older_formats { no_stamp }

pub type Stamp = u64

const stamp_size = 8

// How much of a page's sealed block is kept.
const room = blocks.size - blocks.header_size - stamp_size

pub fn fresh() -> Stamp {
  claim not older_formats.is_shared(result)

  // Ending in the bits 10 makes it even and never zero, so it isn't taken for an older format's.
  Random.bytes(8).load_be64(0) / 4 * 4 + 2
}

// Each file has its own form of the journal's stamp, so that neither can pass for the other.
pub fn for_file(stamp: Stamp, tier: Tier) -> Stamp {
  if tier is :slow or older_formats.is_shared(stamp) { stamp } else { ~stamp }
}

// A file's first two blocks and its last are stamped. So one stray block is outvoted, a file that's
// partly overwritten by another is refused, and damage at one end leaves a stamp at the other.
pub fn is_stamped(index: Int, file_blocks: Int) -> Bool { index <= 1 or index == file_blocks - 1 }

pub fn stamped_indexes(file_blocks: Int) -> List<Int> {
  claim if file_blocks >= 1 {
    every index: Int {
      result.has(index) == (0 <= index < file_blocks and is_stamped(index, file_blocks))
    }
  }

  match file_blocks {
    1 => [0]
    2 => [0, 1]
    else => [0, 1, file_blocks - 1]
  }
}

pub fn add(stamp: Stamp, block: [u8]) -> List<u8> {
  require block.size == blocks.size

  blocks.seal(Reserved.stamp.label, concat([block[..room], stamp.be_bytes()]))
}

// Undoes `add`. A block that's damaged or has another stamp gives a blank one, which holds no page.
pub fn remove(stamp: Stamp, stamped: [u8]) -> List<u8> {
  var block = List<u8>()
  if unseal(stamped) is some((kept, found)) and found == stamp { block.extend(kept) }
  block.grow_to(blocks.size, 0)
  block
}

fn unseal(stamped: [u8]) -> ([u8], Stamp)? {
  payload = try blocks.unseal(Reserved.stamp.label, stamped)
  stamp = try payload.be64(room)
  (payload[..room], stamp)
}

pub fn is_blank(block: [u8]) -> Bool { block.all(byte => byte == 0) }

// This is none if the block is blank or damaged.
pub fn stamp_in(block: [u8]) -> Stamp? {
  if unseal(block) is some((_, stamp)) { return stamp }

  // An unstamped page's seal can't be checked without its number, but its shape gives it away.
  if blocks.is_padded(block) and not is_blank(block) { no_stamp } else { none }
}

pub fn is_garbled(block: [u8]) -> Bool { stamp_in(block) is none and not is_blank(block) }

// What a journal expects of its page files.
pub data Stamps {
  original: Stamp = no_stamp,  // the one that the store was created with
  current: Stamp = no_stamp,
  earlier: List<Stamp> = [],  // those of files that the journal's writes would bring up to date
  is_changing: Bool = false,  // true from a new stamp until the next checkpoint
}

pub fn of_new_store() -> Stamps {
  stamp = fresh()
  Stamps { original: stamp, current: stamp }
}

// What a page is sealed with, so that even a single block of another store fails its checksum.
pub fn Stamps.label_of(self, page: Int) -> u64 { @original ^ u64(page) }

pub fn Stamps.current_for(self, tier: Tier) -> Stamp { for_file(@current, tier) }

pub fn Stamps.renewed(self) -> Stamps {
  Stamps { ..self, current: fresh(), earlier: @earlier + [@current], is_changing: true }
}

pub fn Stamps.at_rest(self) -> Stamps { Stamps { original: @original, current: @current } }

pub fn Stamps.has(self, stamp: Stamp) -> Bool { stamp == @current or @earlier.has(stamp) }
