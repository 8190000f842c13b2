// The unit that every count of use is kept in, and how counts fade.

// Counts are kept in hundredths of a use, so that small ones fade smoothly.
pub const one_use = 100

// Losing an eighth each round makes a steady count equal to the uses of the last seven rounds.
pub fn faded(count: Size) -> Size { count * 7 / 8 }

pub fn fade(edit counts: Map<Int, Size>) {
  claim every group: Int {
    (counts.get(group) else 0) == faded((old counts).get(group) else 0)
  }

  for _, edit count in counts { count = faded(count) }
  counts.retain((_, count) => count > 0)
}

// What a use makes of a count.
pub spec fn next_count(count: Int, gains_a_use: Bool, ends_round: Bool) -> Int {
  raised = if gains_a_use { count + 100 } else { count }
  if ends_round { raised * 7 / 8 } else { raised }
}
