type Few = Int where 1 <= it <= 20

test "every workload stays inside a store of any shape" (
  workload: Workload,
  pages: Few,
  group_pages: Few,
  spare_pages: Few,
  seed: u8,
) {
  layout = Layout { pages, fast_limit: group_pages + spare_pages - 1, group_pages }
  var rng = random.new(seed)
  for phase in workload.phases(layout, edit rng) {
    for index in 0..phase.uses {
      expect layout.has_page(phase.traffic.page(layout, index, edit rng))
    }
  }
}

test "a shift keeps half of the working set" {
  var rng = random.new(1)
  phases = Workload.shift.phases(Layout { pages: 100, fast_limit: 8, group_pages: 2 }, edit rng)
  [:working_set(before), :working_set(after)] =
    phases.map(phase => phase.traffic) else panic("a shift is from one working set to another")
  expect after.size == 4 and after.count(group => before.has(group)) == 2
}
