// The simulated costs of the two files. Nothing really waits for them.
import ./homes { Tier }
import ./layout { Layout }

// The upper limit, a second, keeps savings and totals within 64 bits.
pub type Micros = Int where 0 <= it <= 1_000_000

// The time that it takes to read or write one page.
pub data Costs { fast: Micros = 100, slow: Micros = 5000 }
  where fast <= slow, "the fast file can't cost more than the slow one"

pub fn Costs.of(self, tier: Tier) -> Micros {
  match tier {
    :fast => @fast
    :slow => @slow
  }
}

// Each page is read from one file and written to the other, and the journal's entry is charged as
// one slow write.
pub fn Costs.of_move(self, layout: Layout) -> Int { layout.group_pages * (@fast + @slow) + @slow }
