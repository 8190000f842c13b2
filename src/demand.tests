// A round here is 64 uses, and a page is remembered for 256.
const archive = Layout { pages: 10_000, fast_limit: 16, group_pages: 4 }

// Uses the pages in this range once each, as slow pages.
fn Demand.scan(edit self, from: Int, to: Int) {
  for page in from..to { _ = @record(page, :slow) }
}

test "a slow page is counted once it has been in use for a round" {
  var demand = Demand(archive)
  for _ in 0..64 { _ = demand.record(5, :slow) }
  expect demand.count(1) == 0

  _ = demand.record(5, :slow)
  expect demand.count(1) == 100
}

test "a slow page is remembered for four rounds" {
  var demand = Demand(archive)
  _ = demand.record(5, :slow)
  others = each(255, 256, 1000)
  demand.scan(100, 100 + others)
  _ = demand.record(5, :slow)
  expect demand.count(1) == if others == 255 { 100 } else { 0 }
}

test "counts fade by an eighth each round, and are dropped in the end" {
  var demand = Demand(archive)
  for use in 1..=64 { expect demand.record(0, :fast) == (use == 64) }
  expect demand.count(0) == 5600

  for _ in 0..64 { _ = demand.record(4, :fast) }
  expect demand.count(0) == 4900

  for _ in 0..64 * 60 { _ = demand.record(4, :fast) }
  expect demand.counts.keys() == [1]
}

test "scans change no count, even if they're repeated or use each page several times" {
  var demand = Demand(archive)
  for _ in 0..10 { _ = demand.record(0, :fast) }

  uses_of_each = each(1, 2, 10)
  for _ in 0..2 {
    for page in 4..2000 {
      for _ in 0..uses_of_each { _ = demand.record(page, :slow) }
    }
  }

  expect demand.counts == Map.of_pairs([(0, 1000)])
}

test "a scan of the whole archive doesn't fill memory" {
  var demand = Demand(archive)
  demand.scan(0, 10_000)
  expect demand.stretches.size <= 2 * 256
}

test "a trial counts a page from its second round, fades, and starts again once it has ended" {
  var demand = Demand(archive)
  for _ in 0..128 { _ = demand.record(5, :slow) }
  demand.set_on_trial(Set.of([1]))
  for _ in 0..64 { _ = demand.record(5, :slow) }
  expect demand.trial_count(1) == 0

  for _ in 0..64 { _ = demand.record(5, :slow) }
  _ = demand.record(6, :slow)
  demand.set_on_trial(Set.of([1, 2]))
  expect demand.trial_count(1) == 5600 and demand.trial_count(2) == 0

  demand.set_on_trial(Set.of([2]))
  demand.set_on_trial(Set.of([1]))
  _ = demand.record(5, :slow)
  expect demand.trial_count(1) == 0
}

test "a fast page's first visit is left out of the lasting count until its next, however late" {
  var demand = Demand(archive)
  for _ in 0..10 { _ = demand.record(0, :fast) }
  expect demand.count(0) == 1000 and demand.lasting_count(0) == 0

  others = each(64, 1000)
  demand.scan(100, 100 + others)
  _ = demand.record(0, :fast)
  expect demand.lasting_count(0) == if others == 64 { 1100 } else { 1000 }
}

test "a resize ends trials, forgets what's dropped, and sets the length of the round" {
  var demand = Demand(archive)
  for use in 0..126 { _ = demand.record([4, 5, 8][use % 3], :fast) }
  demand.set_on_trial(Set.of([1]))

  var cut =
    demand.resized(Layout { ..archive, pages: 5 }).resized(Layout { ..archive, fast_limit: 40 })
  expect cut.counts == Map.of_pairs([(1, demand.count(1))]) and not cut.is_on_trial(1)
  expect cut.lasting.counts == Map.of_pairs([(1, demand.lasting_count(1))])

  // Of these, only page 4 is still in use. That makes 63 of the round's 80 uses.
  for page in [4, 5, 8] { _ = cut.record(page, :slow) }
  expect cut.counts == Map.of_pairs([(1, demand.count(1) + 100)])
  for use in 64..=80 { expect cut.record(0, :fast) == (use == 80) }
}
