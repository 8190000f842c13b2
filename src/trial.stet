// A trial is a second count for a group that seems worth a swap. It starts from nothing, and leaves
// out each page's busiest round so far, wherever that begins. A pass's visit fits in one round, so
// however many uses it has, as many are left out. A pass can therefore make a swap look worthwhile,
// but can't confirm it too.
import bytes { Bytes }
import ./fading { faded, next_count, one_use }

pub data Trial { pages: Map<Int, PageTrial> = Map() }

// An older build's trial may have counted a pass, so it starts again (older_formats.stet).
pub Trial is Bytes { removed = ["count", "first_uses"] }

spec fn Trial.share(self, page: Int) -> PageTrial { @pages.get(page) else PageTrial {} }

pub fn Trial.record(edit self, page: Int, now: Size, round: Int) {
  @pages.get_or_insert(page, PageTrial {}).record(now, round)
}

fn Trial.end_round(edit self) {
  claim every page: Int { @share(page).has_faded_from((old self).share(page)) }

  for _, edit share in @pages { share.end_round() }
}

pub spec fn share_in(trials: Map<Int, Trial>, group: Int, page: Int) -> PageTrial {
  running = trials.get(group) else return PageTrial {}
  running.share(page)
}

pub fn fade_trials(edit trials: Map<Int, Trial>) {
  claim every group: Int {
    trials.has(group) == (old trials).has(group) and every page: Int {
      share_in(trials, group, page).has_faded_from(share_in(old trials, group, page))
    }
  }

  for _, edit trial in trials { trial.end_round() }
}

pub data Use { at: Size, total_before: Size }

// One page's share of its group's trial.
pub data PageTrial {
  count: Size = 0,
  total: Size = 0,               // the count with nothing left out
  latest: Deque<Use> = Deque(),  // the last uses, as many as the busiest round had
}

// If the busiest round so far had N uses, `latest` holds the last N. A new use makes a busier round
// only if it and those N all fit in one, so just the oldest has to be looked at. If they do, all
// are kept, and N has grown by one. Otherwise the oldest is dropped, and N stays as it was.
pub fn PageTrial.record(edit self, now: Size, round: Int) {
  claim @follows(old self, now, round, is_used: true, ends_round: false)

  @latest.push_back(Use { at: now, total_before: @total })
  @total += one_use

  // A tie goes to the earlier round. So what steady use leaves out fades, and only delays its swap.
  is_busiest = now - @latest[0].at < round
  if is_busiest {
    @count = @latest[0].total_before
  } else {
    @count += one_use
    _ = @latest.pop_front()
  }
}

pub fn PageTrial.end_round(edit self) {
  claim @has_faded_from(old self)

  @count = faded(@count)
  @total = faded(@total)
  for index in 0..@latest.size {
    invariant @latest.size == (old @latest).size and every other in 0..@latest.size {
      spec was = (old @latest)[other]
      @latest[other].at == was.at
        and @latest[other].total_before == next_count(was.total_before, false, other < index)
    }

    @latest[index].total_before = faded(@latest[index].total_before)
  }
}

// A use adds one to the count, unless it makes this round the busiest. The count is then that of
// all the uses before this round.
pub spec fn PageTrial.follows(
  self,
  last: PageTrial,
  now: Int,
  round: Int,
  is_used: Bool,
  ends_round: Bool,
) -> Bool {
  opaque
  spec is_empty = @count == 0 and @total == 0 and @latest.size == 0
  claim if identical(self, last) and not is_used and (is_empty or not ends_round) { result }

  is_busiest = is_used and now - last.time_of(0, now) < round
  gains = is_used and not is_busiest
  dropped = if gains { 1 } else { 0 }
  @count
      == next_count(if is_busiest { last.total_before(0) } else { last.count }, gains, ends_round)
    and @total == next_count(last.total, is_used, ends_round)
    and @latest.size == last.latest.size + (if is_busiest { 1 } else { 0 })
    and every index in 0..@latest.size {
      @latest[index].at == last.time_of(index + dropped, now)
        and @latest[index].total_before
          == next_count(last.total_before(index + dropped), false, ends_round)
    }
}

pub spec fn PageTrial.has_faded_from(self, last: PageTrial) -> Bool {
  @follows(last, 0, 0, is_used: false, ends_round: true)
}

pub proof fn PageTrial.fades_after_use(
  self,
  unfaded: PageTrial,
  last: PageTrial,
  now: Int,
  round: Int,
  is_used: Bool,
) {
  require unfaded.follows(last, now, round, is_used, ends_round: false), @has_faded_from(unfaded)

  claim @follows(last, now, round, is_used, ends_round: true)
}

// In these two, the index after the latest uses is that of the next one.
spec fn PageTrial.time_of(self, index: Int, now: Int) -> Int {
  if 0 <= index < @latest.size { @latest[index].at } else { now }
}

spec fn PageTrial.total_before(self, index: Int) -> Int {
  if 0 <= index < @latest.size { @latest[index].total_before } else { @total }
}

// The count owes nothing to a visit that began at `visit`, if the page has had this many other
// uses.
pub spec fn PageTrial.is_earned(self, others: Int, visit: Int, now: Int, round: Int) -> Bool {
  opaque
  any visited in 0..=@latest.size { @allows_for(others, visited, visit, now, round) }
}

// The busiest round is left out of all the uses. While the visit lasts, its uses are the latest.
spec fn PageTrial.allows_for(
  self,
  others: Int,
  visited: Int,
  visit: Int,
  now: Int,
  round: Int,
) -> Bool {
  uses = others + visited
  @count <= 100 * (uses - @latest.size)
    and @total <= 100 * uses
    and every index in 0..@latest.size {
      since = @latest.size - index
      @latest[index].total_before <= 100 * (uses - since)
        and (since > visited
          or (visit <= now and (now >= visit + round or @latest[index].at >= visit)))
    }
}

pub proof fn PageTrial.counts_only_others(self, others: Int, visit: Int, now: Int, round: Int) {
  claim if @is_earned(others, visit, now, round) { @count <= 100 * others }
}

pub proof fn PageTrial.starts_earned(self, others: Int, visit: Int, now: Int, round: Int) {
  claim if @count == 0 and @total == 0 and @latest.size == 0 and others >= 0 {
    @is_earned(others, visit, now, round)
  }
}

pub proof fn PageTrial.stays_earned(
  self,
  last: PageTrial,
  others: Int,
  more: Int,
  visit: Int,
  now: Int,
  round: Int,
  is_used: Bool,
  ends_round: Bool,
) {
  require round > 0,
    last.is_earned(others, visit, now - 1, round),
    @follows(last, now, round, is_used, ends_round)
  require more >= others + if is_used and not (visit <= now < visit + round) { 1 } else { 0 }

  claim @is_earned(more, visit, now, round)

  spec gain = if is_used and visit <= now < visit + round { 1 } else { 0 }
  prove every visited in 0..=last.latest.size {
    if last.allows_for(others, visited, visit, now - 1, round) {
      visited + gain <= @latest.size and @allows_for(more, visited + gain, visit, now, round)
    }
  }
}
