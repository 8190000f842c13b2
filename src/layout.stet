// The shape of a store, which only a resize changes.
//
// Neighboring pages form a group, and a group is what moves. The slow file has room for every
// group. The fast file is divided into slots, each of which holds one group.

// The upper limit keeps file offsets and simulated costs within 64 bits.
pub type PageCount = Int where 1 <= it <= 1_000_000_000

pub data Layout {
  pages: PageCount,
  fast_limit: PageCount,  // the most pages that the fast file may hold
  group_pages: PageCount,
} where group_pages <= fast_limit, "the fast file needs room for one group of pages"

pub fn Layout.has_page(self, page: Int) -> Bool { 0 <= page < @pages }

pub fn Layout.group_of(self, page: Int) -> Int { page / @group_pages }

pub fn Layout.first_page(self, group: Int) -> Int { group * @group_pages }

pub fn Layout.last_page(self, group: Int) -> Int { min(@first_page(group + 1), @pages) - 1 }

pub fn Layout.groups(self) -> Int { @pages.ceil_div(@group_pages) }

pub fn Layout.slots(self) -> Int { min(@fast_limit / @group_pages, @groups()) }

// The size of the fast file, in pages.
pub fn Layout.fast_size(self) -> Int {
  claim result <= @fast_limit
  claim result + @group_pages > @fast_limit or result >= @pages  // No usable room is left out.

  @slots() * @group_pages
}

// The size of the slow file, in pages. The last group is padded, so that all are the same size.
pub fn Layout.slow_size(self) -> Int { @groups() * @group_pages }
