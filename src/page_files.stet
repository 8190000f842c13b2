// The fast file and the slow file, each a row of blocks with one page in each.
import io
import ./blocks
import ./damage { Damaged }
import ./homes { Homes, Place, Shift, Tier }
import ./layout { Layout }
import ./older_formats { no_stamp }
import ./resize_stage { ResizeStage }
import ./stamps { Stamps }
import ./turn { Turn }

// This leaves room in a block for the seal, and for a stamp or, in the journal, the page's number.
pub const max_page_bytes = 4000

// What a place holds: the block that some place had when the files were opened, or a later write.
pub type Held = original(Place) | written(page: Int, contents: List<u8>)

pub unique type PageFiles {
  pub readonly layout: Layout,
  pub readonly resize: ResizeStage?,
  fast: io.File,
  slow: io.File,
  pub readonly stamps: Stamps,
  changes: ProofOnly<SpecMap<Place, Held>> = proof_only(SpecMap<Place, Held>()),
}

// This supposes that the disk reads back what was written. It says nothing once a write has failed.
pub spec fn PageFiles.held_at(self, place: Place) -> Held {
  opaque
  @changes.get(place) else :original(place)
}

pub fn file_name(tier: Tier) -> Literal {
  match tier {
    :fast => "fast.pages"
    :slow => "slow.pages"
  }
}

// Writes both files out at their full size, with every page empty and at home in the slow file.
// Leaving holes would be quicker, but a confirmed write could then find the disk full.
pub fn create(turn: Turn, layout: Layout, first: Stamps) {
  for tier in Tier.all {
    count = size_in(layout, tier)
    turn.save_with(
      file_name(tier),
      add => for index in 0..count { add(new_block(Place { tier, index }, count, first)) },
    )
  }
}

// What a new file of this many blocks has at this place.
fn new_block(place: Place, count: Int, own: Stamps) -> List<u8> {
  block = match place.tier {
    :fast => List.filled(blocks.size, u8(0))
    :slow => blocks.seal(own.label_of(place.index), [])
  }

  if stamps.is_stamped(place.index, count) {
    stamps.add(own.current_for(place.tier), block)
  } else {
    block
  }
}

// This doesn't look at the files. `matching.open_files` checks that they're the store's own.
pub fn open(
  turn: Turn,
  layout: Layout,
  expected: Stamps,
  resize: ResizeStage? = none,
) -> PageFiles {
  PageFiles {
    layout,
    resize,
    fast: turn.open_to_write(file_name(:fast)),
    slow: turn.open_to_write(file_name(:slow)),
    stamps: expected,
  }
}

fn PageFiles.places_to_restamp(self) -> List<Place> {
  Tier.all.flat_map(tier => stamped_places_in_file(tier, @size(tier), @capacity(tier)))
}

// Where the stamps are when a store with this layout isn't being resized.
pub fn stamped_places_at_rest(layout: Layout) -> List<Place> {
  Tier.all.flat_map(
    tier => stamped_places_in_file(tier, size_in(layout, tier), size_in(layout, tier))
  )
}

// A second block counts even if it's spare, or a longer file could pass for a damaged one-block
// one.
pub fn stamped_places_in_file(tier: Tier, size: Int, size_with_spare: Int) -> List<Place> {
  stamps.stamped_indexes(max(size, min(size_with_spare, 2))).map(index => Place { tier, index })
}

pub fn PageFiles.read(self, page: Int, place: Place) -> List<u8> {
  // All that's handed out is what this place holds under an intact seal with this page's number.
  claim if succeeds {
    any PageFiles.load(_, from) returned block {
      from == place
        and blocks.unseal(@stamps.label_of(page), block) is some(intact)
        and intact == result
    }
  }

  block = @load(place)
  contents = blocks.unseal(@stamps.label_of(page), block)
    else fail Damaged { what: "page {page} in the {place.tier.name} file fails its checksum" }
  copy contents
}

// This passes a damaged block, and fails only if the disk can't read it.
pub fn PageFiles.check_readable(self, place: Place) { _ = @read_block(place) }

pub fn PageFiles.write(edit self, page: Int, place: Place, contents: [u8]) {
  require contents.size <= max_page_bytes
  claim if succeeds { PageFiles.put returned _ }
  claim before PageFiles.put(_, to, block) {
    to == place and blocks.seal((old @stamps).label_of(page), contents) returned block
  }

  claim if succeeds { @held_at(place) == :written(page, contents) }
  claim every other: Place {
    if fails or other != place { @held_at(other) == (old self).held_at(other) }
  }

  @put(place, blocks.seal(@stamps.label_of(page), contents))
  @changes = proof_only(@changes.with_entry(place, :written(page, contents)))
}

// The seal is copied unchecked, so a damaged page stays damaged and doesn't hold up its group.
pub fn PageFiles.copy_page(edit self, from: Place, to: Place) {
  claim if succeeds { PageFiles.put returned _ }
  claim before PageFiles.put(_, place, block) {
    place == to and PageFiles.load(_, from) returned block
  }

  claim if succeeds { @held_at(to) == (old self).held_at(from) }
  claim every other: Place {
    if fails or other != to { @held_at(other) == (old self).held_at(other) }
  }

  @put(to, @load(from))
  @changes = proof_only(@changes.with_entry(to, @held_at(from)))
}

// Wipes out whatever an abandoned move may have left in the fast file.
pub fn PageFiles.clear_lowest_free_slot(self, homes: Homes) {
  claim before PageFiles.put(_, place, _) { homes.page_at(place) is none }

  slot = homes.lowest_free_slot() else return
  for offset in 0..homes.layout.group_pages {
    place = Place { tier: :fast, index: slot * homes.layout.group_pages + offset }
    @put(place, List.filled(blocks.size, u8(0)))
  }
}

// A power cut can tear the pages that share the stamped blocks, so the journal has to have them.
pub fn PageFiles.restamp(edit self, renewed: Stamps) {
  claim before PageFiles.put(_, to, block) { PageFiles.load(_, to) returned block }
  claim if succeeds { @stamps == renewed }
  claim if succeeds {
    after PageFiles.put returned _ {
      PageFiles.sync(tier: :fast) returned _ and PageFiles.sync(tier: :slow) returned _
    }
  }

  loaded = @places_to_restamp().map(place => (place, @load(place)))
  @stamps = renewed
  for (place, block) in loaded { @put(place, block) }
  @sync(:fast)
  @sync(:slow)
}

// The current stamp has to be durable. No earlier one will do for a file that may be cut short.
pub fn PageFiles.allow_spare(edit self, other: Layout) {
  @resize = :spare(other)
  @stamps.earlier = []
}

// Adds the blocks that `create` would write past each file's end for this layout.
pub fn PageFiles.grow(self, layout: Layout) {
  require @resize == :spare(layout)
  claim before PageFiles.write_block(_, place, _) { place.index >= @size(place.tier) }

  for tier in Tier.all {
    count = size_in(layout, tier)
    for index in @size(tier)..count {
      place = Place { tier, index }
      @write_block(place, new_block(place, count, @stamps))
    }
  }
}

// This moves each file's last stamp, so the pages at its old and new places have to be rewritten.
pub fn PageFiles.adopt(edit self, layout: Layout, shifts: [Shift]) {
  require @resize == :spare(layout)

  @resize = :committed(@layout, copy shifts)
  @layout = layout
}

// Gives back the spare blocks, which ends a resize or undoes it.
pub fn PageFiles.trim(edit self) {
  require @resize is some(:spare(_))
  claim before io.File.resize(file, length) {
    any tier in Tier.all {
      file.name == (old self).name_of(tier) and length == (old self).size(tier) * 4096
    }
  }

  for tier in Tier.all {
    @file(tier).resize(@size(tier) * blocks.size)
    @sync(tier)
  }

  @resize = none
}

pub fn PageFiles.sync(self, tier: Tier) {
  claim if succeeds {
    any io.File.sync(file) returned _ { file.name == @name_of(tier) }
  }

  @file(tier).sync()
}

fn PageFiles.has_stamp_at(self, place: Place) -> Bool {
  @stamps.current != no_stamp and stamps.is_stamped(place.index, @size(place.tier))
}

// The sealed page that's at this place, without any stamp.
fn PageFiles.load(self, place: Place) -> List<u8> {
  claim if succeeds {
    any PageFiles.read_block(_, from) returned block {
      from == place
        and if @has_stamp_at(place) {
          stamps.remove(@stamps.current_for(place.tier), block) returned result
        } else {
          result == block
        }
    }
  }

  block = @read_block(place)
  if @has_stamp_at(place) { stamps.remove(@stamps.current_for(place.tier), block) } else { block }
}

// Writes a sealed page, with the stamp if this place has one.
fn PageFiles.put(self, place: Place, sealed: [u8]) {
  claim if succeeds { PageFiles.write_block returned _ }
  claim before PageFiles.write_block(_, to, block) {
    to == place
      and if @has_stamp_at(place) {
        stamps.add(@stamps.current_for(place.tier), sealed) returned block
      } else {
        block == sealed
      }
  }

  if @has_stamp_at(place) {
    @write_block(place, stamps.add(@stamps.current_for(place.tier), sealed))
  } else {
    @write_block(place, sealed)
  }
}

pub fn PageFiles.read_block(self, place: Place) -> List<u8> {
  claim before io.File.read_exact(file, at, size) {
    file.name == @name_of(place.tier) and at == place.index * 4096 and size == 4096
  }

  claim if succeeds { io.File.read_exact returned some(result) }

  @file(place.tier).read_exact(place.index * blocks.size, blocks.size)
    else fail Damaged { what: "the {place.tier.name} file has been cut short" }
}

// This is the only write to either file once it exists, so neither can grow except in a resize.
fn PageFiles.write_block(self, place: Place, block: [u8]) {
  require 0 <= place.index < @capacity(place.tier), block.size == blocks.size
  claim if succeeds { io.File.write_at returned _ }
  claim before io.File.write_at(file, at, data) {
    file.name == @name_of(place.tier) and at == place.index * 4096 and data == block
  }

  claim before io.File.write_at(_, at, data) {
    place.tier is :slow
      or at + data.size <= max(@layout.fast_limit, @other_layout().fast_limit) * 4096
  }

  @file(place.tier).write_at(place.index * blocks.size, block)
}

spec fn PageFiles.name_of(self, tier: Tier) -> Str {
  if tier is :fast { @fast.name } else { @slow.name }
}

fn PageFiles.file(self, tier: Tier) -> read io.File {
  match tier {
    :fast => @fast
    :slow => @slow
  }
}

// How many bytes the file has on the disk.
pub fn PageFiles.length(self, tier: Tier) -> Int { @file(tier).size() }

// How many blocks the layout gives the file.
pub fn PageFiles.size(self, tier: Tier) -> Int { size_in(@layout, tier) }

// The most blocks that the file may have. That's its size, unless it's being resized.
pub fn PageFiles.capacity(self, tier: Tier) -> Int {
  max(@size(tier), size_in(@other_layout(), tier))
}

fn PageFiles.other_layout(self) -> Layout {
  if @resize is some(:spare(other) | :committed(other, _)) { other } else { @layout }
}

fn size_in(layout: Layout, tier: Tier) -> Int {
  match tier {
    :fast => layout.fast_size()
    :slow => layout.slow_size()
  }
}
