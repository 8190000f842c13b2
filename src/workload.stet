// Made-up traffic. A workload is a few phases, and its size follows the store's.
import random
import ./demand
import ./layout { Layout }

pub type Workload =
  | steady  // one working set
  | scan    // a pass through the whole archive, between spells of steady use
  | shift   // half of the working set is replaced
  | burst   // brief, heavy use of a few other pages
  | crowd   // a working set twice the size of the fast file
  | noise   // no working set at all

// Which page each use is of.
pub type Traffic =
  | working_set(groups: List<Int>)  // Nine uses in ten are in these groups, and the rest anywhere.
  | only(group: Int)
  | pass
  | anywhere

pub data Phase { title: Text, uses: Int, traffic: Traffic }

pub fn Workload.phases(self, layout: Layout, edit rng: random.Rng) -> List<Phase> {
  var groups = List.filled_by(layout.groups(), group => group)
  rng.shuffle(edit groups)

  slots = layout.slots()
  round = demand.round_length(layout)
  spell = 20 * round  // This is long enough for the counts to settle.
  usual = Phase { title: "steady use", uses: spell, traffic: :working_set(copy groups[..slots]) }
  again = Phase { ..usual, title: "steady use again" }
  match self {
    :steady => [usual, again]
    :scan => [usual, Phase { title: "one pass", uses: layout.pages, traffic: :pass }, again]
    :shift => {
      shifted = copy groups.first_items(slots + slots.ceil_div(2)).last_items(slots)
      [usual, Phase { title: "shifted use", uses: 2 * spell, traffic: :working_set(shifted) }]
    }
    :burst => {
      burst = Phase { title: "a burst", uses: round / 2, traffic: :only(groups[groups.size - 1]) }
      [usual, burst, again]
    }
    :crowd => {
      traffic = Traffic.working_set(copy groups.first_items(2 * slots))
      crowded = Phase { title: "crowded use", uses: spell, traffic }
      [crowded, Phase { ..crowded, title: "crowded use again" }]
    }
    :noise => [Phase { title: "random use", uses: 2 * spell, traffic: :anywhere }]
  }
}

// The page for the phase's use with this index.
pub fn Traffic.page(self, layout: Layout, index: Int, edit rng: random.Rng) -> Int {
  match self {
    :working_set(groups) => if rng.below(10) == 0 {
      rng.below(layout.pages)
    } else {
      page_in(layout, groups[rng.below(groups.size)], edit rng)
    }
    :only(group) => page_in(layout, group, edit rng)
    :pass => index
    :anywhere => rng.below(layout.pages)
  }
}

fn page_in(layout: Layout, group: Int, edit rng: random.Rng) -> Int {
  rng.between(layout.first_page(group), layout.last_page(group))
}
