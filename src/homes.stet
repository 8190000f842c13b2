// The map that gives each page its single official home.
import ./layout { Layout }

pub type Tier = fast | slow

// A position in one of the two files, counted in pages.
pub data Place { tier: Tier, index: Int }

// A promotion takes a group from the slow file to a slot, and a demotion takes it back.
pub data Move { group: Int, slot: Int, to: Tier }

// In a resize, a group whose slot is past the fast file's new end may take another.
pub data Shift { from_slot: Int, to_slot: Int }

// Only the groups in the fast file are listed. All others are at home in the slow file.
pub type Homes {
  pub readonly layout: Layout,
  pub readonly slot_of: Map<Int, Int>,
  occupant_of: Map<Int, Int>,
}
  // The two maps mirror each other, so no slot holds two groups.
  claim every group, slot in @slot_of { @occupant_of.get(slot) == group }
  claim every slot, group in @occupant_of { @slot_of.get(group) == slot }
  claim every group, slot in @slot_of {
    0 <= group < @layout.groups() and 0 <= slot < @layout.slots()
  }

pub fn Homes.new(layout: Layout) -> Homes { Homes { layout, slot_of: Map(), occupant_of: Map() } }

pub fn Homes.tier_of(self, page: Int) -> Tier {
  if @slot_of.has(@layout.group_of(page)) { :fast } else { :slow }
}

pub fn Homes.home_of(self, page: Int) -> Place {
  require @layout.has_page(page)
  claim if result.tier is :fast { 0 <= result.index < @layout.fast_limit }

  slot = @slot_of.get(@layout.group_of(page)) else return Place { tier: :slow, index: page }
  Place { tier: :fast, index: slot * @layout.group_pages + page % @layout.group_pages }
}

// The page whose home this is.
pub fn Homes.page_at(self, place: Place) -> Int? {
  claim every page in 0..@layout.pages { (result == page) == (@home_of(page) == place) }

  group = match place.tier {
    :fast => try @occupant_of.get(place.index / @layout.group_pages)
    :slow => place.index / @layout.group_pages
  }

  page = @layout.first_page(group) + place.index % @layout.group_pages
  if @layout.has_page(page) and @home_of(page) == place { page } else { none }
}

pub fn Homes.is_occupied(self, slot: Int) -> Bool { @occupant_of.has(slot) }

pub spec fn Homes.is_free(self, slot: Int) -> Bool {
  0 <= slot < @layout.slots() and not @occupant_of.has(slot)
}

// Each group that was fast is still in the same slot.
pub spec fn Homes.only_adds_to(self, earlier: Homes) -> Bool {
  every group, slot in earlier.slot_of { @slot_of.get(group) == slot }
}

pub fn Homes.free_slots(self) -> List<Int> {
  claim every slot: Int { result.has(slot) == @is_free(slot) }

  var free = List<Int>()
  for slot in 0..@layout.slots() {
    if not @occupant_of.has(slot) { free.push(slot) }
  }

  free
}

pub fn Homes.lowest_free_slot(self) -> Int? { @free_slots().first() }

// A promotion needs a slot that's already free. So a swap is a demotion and then a promotion, and
// takes no space beyond the slot that changes hands.
pub fn Homes.allows(self, move: Move) -> Bool {
  match move.to {
    :fast => 0 <= move.group < @layout.groups()
      and 0 <= move.slot < @layout.slots()
      and not @slot_of.has(move.group)
      and not @occupant_of.has(move.slot)
    :slow => @slot_of.get(move.group) == move.slot
  }
}

// Where the group's page at this offset is, or would be, in one of the two files.
pub fn Move.place(self, layout: Layout, tier: Tier, offset: Int) -> Place {
  start = match tier {
    :fast => @slot
    :slow => @group
  }

  Place { tier, index: start * layout.group_pages + offset }
}

pub fn Move.from(self) -> Tier {
  match @to {
    :fast => :slow
    :slow => :fast
  }
}

pub fn Shift.from(self, layout: Layout, offset: Int) -> Place {
  Place { tier: :fast, index: @from_slot * layout.group_pages + offset }
}

pub fn Shift.to(self, layout: Layout, offset: Int) -> Place {
  Place { tier: :fast, index: @to_slot * layout.group_pages + offset }
}

pub fn Homes.apply(edit self, move: Move) {
  require @allows(move)
  claim @layout == old @layout
  claim @slot_of.get(move.group) == if move.to is :fast { some(move.slot) } else { none }
  claim every other: Int {
    other == move.group or @slot_of.get(other) == (old @slot_of).get(other)
  }

  // The group's pages are now at home where the move copied them, and all others stay put.
  claim every page in 0..@layout.pages {
    spec offset = page - @layout.first_page(move.group)
    @home_of(page)
      == if 0 <= offset < @layout.group_pages {
        move.place(@layout, move.to, offset)
      } else {
        (old self).home_of(page)
      }
  }

  match move.to {
    :fast => {
      @slot_of[move.group] = move.slot
      @occupant_of[move.slot] = move.group
    }
    :slow => {
      _ = @slot_of.swap_remove(move.group)
      _ = @occupant_of.swap_remove(move.slot)
    }
  }
}

pub proof fn no_two_pages_share_a_home(homes: Homes, page: Int, other: Int) {
  require homes.layout.has_page(page), homes.layout.has_page(other), page != other

  claim homes.home_of(page) != homes.home_of(other)
}

// A move that's abandoned halfway has overwritten no page, and hasn't gone past the fast limit.
pub proof fn a_move_copies_into_spare_room(homes: Homes, move: Move, offset: Int, page: Int) {
  require homes.allows(move), 0 <= offset < homes.layout.group_pages, homes.layout.has_page(page)

  claim move.place(homes.layout, move.to, offset) != homes.home_of(page)
  claim 0 <= move.place(homes.layout, :fast, offset).index < homes.layout.fast_limit
}

// A move copies each page of its group from that page's home, and copies no other page.
pub proof fn a_move_copies_from_home(homes: Homes, move: Move, offset: Int, page: Int) {
  require homes.allows(move), 0 <= offset < homes.layout.group_pages, homes.layout.has_page(page)

  claim (move.place(homes.layout, move.from(), offset) == homes.home_of(page))
    == (page == homes.layout.first_page(move.group) + offset)
}
