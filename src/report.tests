test cost {
  0          => "0.0 ms"
  45_899     => "45.8 ms"
  -1_234_567 => "-1,234.5 ms"
}

const uneven = Layout { pages: 9, fast_limit: 4, group_pages: 4 }

test "a swap is explained with both counts, and a short last group by its real pages" {
  swap = Proposal {
    group: 1,
    slot: 0,
    evicts: 2,
    count: 5250,
    evicted_count: 99,
    savings: 232_700,
    cost: 50_800,
  }

  expect outcome(uneven, Outcome { proposal: swap, writes_meanwhile: 1 })
    == "moved pages 4-7 (count 52) in place of page 8 (count 0), to save 232.7 ms at a cost of "
      + "50.8 ms; 1 write arrived meanwhile"
}
