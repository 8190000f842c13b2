// The wording of what the commands print.
import ./costs { Costs }
import ./demand { Demand }
import ./engine { Engine, Outcome, ResizeSummary, Tally }
import ./fading { one_use }
import ./homes { Homes }
import ./layout { Layout }
import ./policy { Proposal }

// Milliseconds, cut to a tenth.
pub fn cost(micros: Int) -> Text {
  sign = if micros < 0 { "-" } else { "" }
  "{sign}{(micros.abs() / 1000).with_commas()}.{micros.abs() / 100 % 10} ms"
}

// A group's pages, and its count in whole uses.
pub fn group(layout: Layout, number: Int, count: Int) -> Text {
  first = layout.first_page(number)
  last = layout.last_page(number)
  pages = if first == last { "page {first}" } else { "pages {first}-{last}" }
  "{pages} (count {count / one_use})"
}

pub fn proposal(layout: Layout, proposed: Proposal) -> Text {
  place = if proposed.evicts is some(evicted) {
    "in place of {group(layout, evicted, proposed.evicted_count)}"
  } else {
    "into a free slot"
  }

  figures = "to save {cost(proposed.savings)} at a cost of {cost(proposed.cost)}"
  "{group(layout, proposed.group, proposed.count)} {place}, {figures}"
}

pub fn outcome(layout: Layout, done: Outcome) -> Text {
  moved = "moved {proposal(layout, done.proposal)}"
  if done.writes_meanwhile == 0 { return moved }
  "{moved}; {done.writes_meanwhile.with_noun("write", "writes")} arrived meanwhile"
}

pub fn resized(done: ResizeSummary) -> Text {
  ResizeSummary { before, after, sent_back } = done
  var text = ""
  for sent in sent_back {
    text.add("moved {group(after, sent.group, sent.count)} out to the slow file\n")
  }

  text.add("pages: {before.pages} -> {after.pages}\n")
  text + "fast pages: {before.fast_limit} -> {after.fast_limit}\n"
}

// Compares what was spent with what the slow file alone would have cost.
pub fn tally(spent: Tally, costs: Costs) -> Text {
  require spent.uses > 0

  uses = "{spent.uses.with_commas()} uses ({100 * spent.fast_uses / spent.uses}% fast)"
  moves = spent.promotions.with_noun("move", "moves")
  "{uses} cost {cost(spent.use_cost)} and {moves} {cost(spent.move_cost)}, "
    + "against {cost(spent.uses * costs.slow)} with no fast file"
}

pub fn fast_file(homes: Homes) -> Text {
  held = homes.slot_of.size * homes.layout.group_pages
  "the fast file holds {held} of at most {homes.layout.fast_limit} pages"
}

// The store's shape, what's in each used slot, and the move that's closest to being made.
pub fn status(opened: Engine) -> Text {
  homes = opened.store.homes
  layout = homes.layout
  costs = opened.store.costs
  counted = opened.planner.demand
  var text = "{layout.pages.with_noun("page", "pages")} in groups of {layout.group_pages}\n"
  text.add("a fast page costs {costs.fast} us to use, and a slow one {costs.slow} us\n")
  text.add("{fast_file(homes)}\n")
  for entry in homes.slot_of.entry_list().sorted_by(entry => entry.value) {
    text.add("  slot {entry.value}: {group(layout, entry.key, counted.count(entry.key))}\n")
  }

  best = policy.proposals(counted, homes, costs).first()
    else return text + "no slow page is in lasting demand\n"
  text + "{verdict(best, counted, costs)}: {proposal(layout, best)}\n"
}

fn verdict(proposed: Proposal, counted: Demand, costs: Costs) -> Str {
  if not proposed.pays() { return "not worth moving" }
  if proposed.is_confirmed(counted, costs) { "worth moving" } else { "worth moving if it lasts" }
}
