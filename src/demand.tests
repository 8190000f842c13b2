import codec

// A round here is 64 uses, and a page is remembered for 256.
const archive = Layout { pages: 10_000, fast_limit: 16, group_pages: 4 }

// Uses the pages in this range once each, as slow pages.
fn Demand.scan(edit self, from: Int, to: Int) {
  for page in from..to { _ = @record(page, :slow) }
}

test "a slow page is counted once it has been in use for a round" {
  var demand = Demand(archive)
  for _ in 0..64 { _ = demand.record(5, :slow) }
  expect demand.count(1) == 0

  _ = demand.record(5, :slow)
  expect demand.count(1) == 100
}

test "a slow page is remembered for four rounds" {
  var demand = Demand(archive)
  _ = demand.record(5, :slow)
  others = each(255, 256, 1000)
  demand.scan(100, 100 + others)
  _ = demand.record(5, :slow)
  expect demand.count(1) == if others == 255 { 100 } else { 0 }
}

test "counts fade by an eighth each round, and are dropped in the end" {
  var demand = Demand(archive)
  for use in 1..=64 { expect demand.record(0, :fast) == (use == 64) }
  expect demand.count(0) == 5600

  for _ in 0..64 { _ = demand.record(4, :fast) }
  expect demand.count(0) == 4900

  for _ in 0..64 * 60 { _ = demand.record(4, :fast) }
  expect demand.counts.keys() == [1]
}

test "scans change no count, even if they're repeated or use each page several times" {
  var demand = Demand(archive)
  for _ in 0..10 { _ = demand.record(0, :fast) }

  uses_of_each = each(1, 2, 10)
  for _ in 0..2 {
    for page in 4..2000 {
      for _ in 0..uses_of_each { _ = demand.record(page, :slow) }
    }
  }

  expect demand.counts == Map.of_pairs([(0, 1000)])
}

test "a scan of the whole archive doesn't fill memory" {
  var demand = Demand(archive)
  demand.scan(0, 10_000)
  expect demand.stretches.size <= 2 * 256
}

test "a trial leaves out one round of steady use, fades, and starts again once it has ended" {
  var demand = Demand(archive)
  for _ in 0..128 { _ = demand.record(5, :slow) }
  demand.set_on_trial(Set.of([1]))
  for _ in 0..64 { _ = demand.record(5, :slow) }
  expect demand.trial_count(1) == 0

  for _ in 0..64 { _ = demand.record(5, :slow) }
  _ = demand.record(6, :slow)
  demand.set_on_trial(Set.of([1, 2]))
  expect demand.trial_count(1) == 5600 and demand.trial_count(2) == 0

  demand.set_on_trial(Set.of([2]))
  demand.set_on_trial(Set.of([1]))
  _ = demand.record(5, :slow)
  expect demand.trial_count(1) == 0
}

test "a trial leaves out a page's busiest round, wherever it begins" {
  var demand = Demand(archive)
  demand.set_on_trial(Set.of([1]))
  for uses in [1, 2, each(3, 40), 1, 3] {
    for _ in 0..uses { _ = demand.record(5, :fast) }
    demand.scan(100 + demand.now, 100 + demand.now + each(64, 90))
  }

  expect demand.trial_count(1) == 700
}

test "an older build's counts are kept, and its trial starts again" {
  hex = "883d15f14d46b23eb6b3c13ccf4ed87ae2620282656c45e46205194101193011e019ac01832f3ebf9706ae0602"
    + "02829f507ae260640119a70e0219f34a182c640282c090f8bb0118800582c090f8bb188119ac01640119a70e02"
    + "19f34a"
  saved = codec.from_hex(hex) else panic("that's hex")
  older = bytes.try_decode<Demand>(saved) else panic("older counts still load")
  expect older.count(2) == 19_187 and older.is_on_trial(2) and older.trial_count(2) == 0
}

test "a fast page's first visit is left out of the lasting count until its next, however late" {
  var demand = Demand(archive)
  for _ in 0..10 { _ = demand.record(0, :fast) }
  expect demand.count(0) == 1000 and demand.lasting_count(0) == 0

  others = each(64, 1000)
  demand.scan(100, 100 + others)
  _ = demand.record(0, :fast)
  expect demand.lasting_count(0) == if others == 64 { 1100 } else { 1000 }
}

test "a resize ends trials, forgets what's dropped, and sets the length of the round" {
  var demand = Demand(archive)
  for use in 0..126 { _ = demand.record([4, 5, 8][use % 3], :fast) }
  demand.set_on_trial(Set.of([1]))

  var cut =
    demand.resized(Layout { ..archive, pages: 5 }).resized(Layout { ..archive, fast_limit: 40 })
  expect cut.counts == Map.of_pairs([(1, demand.count(1))]) and not cut.is_on_trial(1)
  expect cut.lasting.counts == Map.of_pairs([(1, demand.lasting_count(1))])

  // Of these, only page 4 is still in use. That makes 63 of the round's 80 uses.
  for page in [4, 5, 8] { _ = cut.record(page, :slow) }
  expect cut.counts == Map.of_pairs([(1, demand.count(1) + 100)])
  for use in 64..=80 { expect cut.record(0, :fast) == (use == 80) }
}
