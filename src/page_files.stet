// The fast file and the slow file, each a row of blocks with one page in each.
import io
import ./blocks
import ./homes { Place, Tier }
import ./layout { Layout }
import ./stamps { Stamp, Stamps, no_stamp }

// This leaves room in a block for the seal, and for a stamp or, in the journal, the page's number.
pub const max_page_bytes = 4000

pub data Damaged { what: Text }

// What a place holds: the block that some place had when the files were opened, or a later write.
pub type Held = original(Place) | written(page: Int, contents: List<u8>)

pub unique type PageFiles {
  layout: Layout,
  fast: io.File,
  slow: io.File,
  pub readonly stamps: Stamps,
  changes: ProofOnly<SpecMap<Place, Held>> = proof_only(SpecMap<Place, Held>()),
}

// This supposes that the disk reads back what was written. It says nothing once a write has failed.
pub spec fn PageFiles.held_at(self, place: Place) -> Held {
  opaque
  @changes.get(place) else :original(place)
}

pub fn path_of(folder: Path, tier: Tier) -> Path {
  match tier {
    :fast => "{folder}/fast.pages"
    :slow => "{folder}/slow.pages"
  }
}

// Writes both files out at their full size, with every page empty and at home in the slow file.
// Leaving holes would be quicker, but a confirmed write could then find the disk full.
pub fn create(folder: Path, layout: Layout, first: Stamps) {
  unused = List.filled(blocks.size, u8(0))
  save_blocks(path_of(folder, :fast), layout.fast_size(), first.current, _ => unused)
  save_blocks(
    path_of(folder, :slow),
    layout.slow_size(),
    first.current,
    page => blocks.seal(first.label_of(page), []),
  )
}

fn save_blocks(path: Path, count: Int, stamp: Stamp, block_at: fn(Int) -> List<u8>) {
  io.save_with(
    path,
    add => for index in 0..count {
      block = block_at(index)
      if stamps.is_stamped(index, count) { add(stamps.add(stamp, block)) } else { add(block) }
    },
  )
}

// Changes neither file.
pub fn open(folder: Path, layout: Layout, expected: Stamps) -> PageFiles {
  files = PageFiles {
    layout,
    fast: io.open_to_write(path_of(folder, :fast), create: false),
    slow: io.open_to_write(path_of(folder, :slow), create: false),
    stamps: expected,
  }

  files.verify(expected)
  files
}

// Fails unless both files belong with a journal that expects these stamps.
pub fn PageFiles.verify(self, expected: Stamps) {
  claim if succeeds {
    PageFiles.belongs(_, :fast, expected) returned true
      and PageFiles.belongs(_, :slow, expected) returned true
  }

  strays = match (@belongs(:fast, expected), @belongs(:slow, expected)) {
    (true, true) => return
    (false, true) => "fast.pages doesn't"
    (true, false) => "slow.pages doesn't"
    (false, false) => "fast.pages and slow.pages don't"
  }

  fail Damaged { what: "{strays} match the journal" }
}

fn PageFiles.belongs(self, tier: Tier, expected: Stamps) -> Bool {
  if @file(tier).size() != @size(tier) * blocks.size { return false }

  // A bad sector doesn't keep the store from opening, if another block has a stamp to go by.
  var stamped = List<List<u8>>(), failure: io.Error? = none
  for place in @stamped_places_in(tier) {
    stamped.push(@read_block(place)) catch io.Error(e) { failure = e }
  }

  if failure is some(e) and stamped.all(block => stamps.stamp_in(block) is none) { fail e }
  expected.accepts(stamped)
}

pub fn PageFiles.stamped_places(self) -> List<Place> {
  @stamped_places_in(:fast) + @stamped_places_in(:slow)
}

fn PageFiles.stamped_places_in(self, tier: Tier) -> List<Place> {
  stamps.stamped_indexes(@size(tier)).map(index => Place { tier, index })
}

pub fn PageFiles.read(self, page: Int, place: Place) -> List<u8> {
  // All that's handed out is what this place holds under an intact seal with this page's number.
  claim if succeeds {
    any PageFiles.load(_, from) returned block {
      from == place
        and blocks.unseal(@stamps.label_of(page), block) is some(intact)
        and intact == result
    }
  }

  block = @load(place)
  contents = blocks.unseal(@stamps.label_of(page), block)
    else fail Damaged { what: "page {page} in the {place.tier.name} file fails its checksum" }
  copy contents
}

pub fn PageFiles.write(edit self, page: Int, place: Place, contents: [u8]) {
  require contents.size <= max_page_bytes
  claim if succeeds { PageFiles.put returned _ }
  claim before PageFiles.put(_, to, block) {
    to == place and blocks.seal((old @stamps).label_of(page), contents) returned block
  }

  claim if succeeds { @held_at(place) == :written(page, contents) }
  claim every other: Place {
    if fails or other != place { @held_at(other) == (old self).held_at(other) }
  }

  @put(place, blocks.seal(@stamps.label_of(page), contents))
  @changes = proof_only(@changes.with_entry(place, :written(page, contents)))
}

// The seal is copied unchecked, so a damaged page stays damaged and doesn't hold up its group.
pub fn PageFiles.copy_page(edit self, from: Place, to: Place) {
  claim if succeeds { PageFiles.put returned _ }
  claim before PageFiles.put(_, place, block) {
    place == to and PageFiles.load(_, from) returned block
  }

  @put(to, @load(from))
  @changes = proof_only(@changes.with_entry(to, @held_at(from)))
}

// A power cut can tear the pages that share the stamped blocks, so the journal has to have them.
pub fn PageFiles.restamp(edit self, renewed: Stamps) {
  claim before PageFiles.put(_, to, block) { PageFiles.load(_, to) returned block }
  claim if succeeds { @stamps == renewed }
  claim if succeeds {
    after PageFiles.put returned _ {
      PageFiles.sync(tier: :fast) returned _ and PageFiles.sync(tier: :slow) returned _
    }
  }

  loaded = @stamped_places().map(place => (place, @load(place)))
  @stamps = renewed
  for (place, block) in loaded { @put(place, block) }
  @sync(:fast)
  @sync(:slow)
}

pub fn PageFiles.sync(self, tier: Tier) {
  claim if succeeds {
    any io.File.sync(file) returned _ { file.name == @name_of(tier) }
  }

  @file(tier).sync()
}

fn PageFiles.has_stamp_at(self, place: Place) -> Bool {
  @stamps.current != no_stamp and stamps.is_stamped(place.index, @size(place.tier))
}

// The sealed page that's at this place, without any stamp.
fn PageFiles.load(self, place: Place) -> List<u8> {
  claim if succeeds {
    any PageFiles.read_block(_, from) returned block {
      from == place
        and if @has_stamp_at(place) {
          stamps.remove(@stamps.current, block) returned result
        } else {
          result == block
        }
    }
  }

  block = @read_block(place)
  if @has_stamp_at(place) { stamps.remove(@stamps.current, block) } else { block }
}

// Writes a sealed page, with the stamp if this place has one.
fn PageFiles.put(self, place: Place, sealed: [u8]) {
  claim if succeeds { PageFiles.write_block returned _ }
  claim before PageFiles.write_block(_, to, block) {
    to == place
      and if @has_stamp_at(place) {
        stamps.add(@stamps.current, sealed) returned block
      } else {
        block == sealed
      }
  }

  if @has_stamp_at(place) {
    @write_block(place, stamps.add(@stamps.current, sealed))
  } else {
    @write_block(place, sealed)
  }
}

fn PageFiles.read_block(self, place: Place) -> List<u8> {
  claim before io.File.read_exact(file, at, size) {
    file.name == @name_of(place.tier) and at == place.index * 4096 and size == 4096
  }

  claim if succeeds { io.File.read_exact returned some(result) }

  @file(place.tier).read_exact(place.index * blocks.size, blocks.size)
    else fail Damaged { what: "the {place.tier.name} file has been cut short" }
}

// This is the only write to either file once it exists, so neither can grow.
fn PageFiles.write_block(self, place: Place, block: [u8]) {
  require 0 <= place.index < @size(place.tier), block.size == blocks.size
  claim if succeeds { io.File.write_at returned _ }
  claim before io.File.write_at(file, at, data) {
    file.name == @name_of(place.tier) and at == place.index * 4096 and data == block
  }

  claim before io.File.write_at(_, at, data) {
    place.tier is :slow or at + data.size <= @layout.fast_limit * 4096
  }

  @file(place.tier).write_at(place.index * blocks.size, block)
}

spec fn PageFiles.name_of(self, tier: Tier) -> Str {
  if tier is :fast { @fast.name } else { @slow.name }
}

fn PageFiles.file(self, tier: Tier) -> read io.File {
  match tier {
    :fast => @fast
    :slow => @slow
  }
}

fn PageFiles.size(self, tier: Tier) -> Int {
  match tier {
    :fast => @layout.fast_size()
    :slow => @layout.slow_size()
  }
}
