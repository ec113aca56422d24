// The steps from the clocks to the claims on `Timers.observe`.
part of grace

spec fn overdue_of(findings: [Finding], ages: [Duration], grace: Duration) -> [Finding] {
  range_list(0, min(findings.size, ages.size))
    .filter(at => ages[at] >= grace)
    .map(at => findings[at])
}

spec fn clocks_of(running: Map<Concern, List<MonotonicTime>>, concern: Concern) -> [MonotonicTime] {
  running.get(concern) else []
}

spec fn are_true(clocks: [MonotonicTime], looks: [Look], concern: Concern) -> Bool {
  clocks.size == latest_count(concern, looks)
    and every count, time in clocks { start_of(:more_than(count, concern), looks) == time }
}

spec fn are_kept(
  clocks: [MonotonicTime],
  earlier: [MonotonicTime],
  count: Int,
  now: MonotonicTime,
) -> Bool {
  clocks.size == count and every at, time in clocks { time == (earlier.get(at) else now) }
}

spec fn positions_of(concern: Concern, concerns: [Concern], order: [Int]) -> [Int] {
  order.filter(at => concerns.get(at) == concern)
}

spec fn count_as_old(
  concern: Concern,
  concerns: [Concern],
  ages: [Duration],
  span: Duration,
) -> Int {
  positions_of(concern, concerns, range_list(0, concerns.size))
    .count(at => ages.get(at) is some(age) and age >= span)
}

proof fn order_is_ignored(
  concern: Concern,
  concerns: [Concern],
  order: [Int],
  times: [MonotonicTime],
  now: MonotonicTime,
  span: Duration,
) {
  require is_permutation(order, range_list(0, concerns.size)), times.size == concerns.size

  claim count_as_old(concern, concerns, times.map(time => now - time), span)
    == positions_of(concern, concerns, order).map(at => times[at]).count(time => now - time >= span)

  permutation_filter(order, range_list(0, concerns.size), at => concerns.get(at) == concern)
}

proof fn counts_overdue(
  concern: Concern,
  findings: [Finding],
  concerns: [Concern],
  ages: [Duration],
  span: Duration,
  roles: [Role],
  seen: Snapshot,
) {
  require ages.size == findings.size,
    concerns == findings.map(finding => concern_for(finding, roles, seen))

  claim count_about(concern, overdue_of(findings, ages, span), roles, seen)
    == count_as_old(concern, concerns, ages, span)
  claim count_as_old(concern, concerns, ages, span) <= count_about(concern, findings, roles, seen)
}

proof fn counts_raised(
  concern: Concern,
  findings: [Finding],
  concerns: [Concern],
  concern_ages: [Duration],
  ages: [Duration],
  span: Duration,
  roles: [Role],
  seen: Snapshot,
  looks: [Look],
) {
  require ages.size == findings.size,
    concern_ages.size == findings.size,
    concerns == findings.map(finding => concern_for(finding, roles, seen)),
    every at, finding in findings {
      (ages[at] >= span) == (concern_ages[at] >= span or is_old_fault(finding, seen, looks, span))
    }

  claim count_others(concern, overdue_of(findings, ages, span), roles, seen, looks, span)
    <= count_as_old(concern, concerns, concern_ages, span)
  claim count_as_old(concern, concerns, concern_ages, span)
    <= count_as_old(concern, concerns, ages, span)
}

proof fn counts_lasting(
  concern: Concern,
  clocks: [MonotonicTime],
  looks: [Look],
  now: MonotonicTime,
  span: Duration,
) {
  require are_true(clocks, looks, concern), looks.last() is some(latest) and latest.time == now

  claim lasting_count(concern, looks, span) == clocks.count(time => now - time >= span)
}

proof fn hiccup_has_not_lasted(looks: [Look], good: Int, now: MonotonicTime, grace: Duration) {
  require is_hiccup(looks, good, now, grace), looks.last() is some(latest) and latest.time == now
  require looks[good].culprits.is_empty()

  claim not has_lasted(:unmet, looks, grace * 2) and not has_lasted(:wrong, looks, grace * 2)
  claim every concern: Concern { lasting_count(concern, looks, grace) == 0 }
  claim every process: Identity { not has_lasted(:at_fault(process), looks, grace) }
}

proof fn constant_has_lasted(
  concern: Concern,
  looks: [Look],
  first: Int,
  now: MonotonicTime,
  grace: Duration,
) {
  require is_constant(concern, looks, first, now, grace),
    looks.last() is some(latest) and latest.time == now

  claim lasting_count(concern, looks, grace) > 0

  prove has_lasted(:more_than(0, concern), looks, grace)
}

// The rest shows that a finding which stays never loses its age to a newer one. Each count is of
// one concern's clocks that started no later than `limit`.

spec fn earliest(held: Map<Label, Deque<MonotonicTime>>, label: Label) -> MonotonicTime? {
  queue = held.get(label) else return none
  queue.first()
}

spec fn count_until(times: [MonotonicTime], limit: MonotonicTime) -> Int {
  times.count(time => time <= limit)
}

spec fn held_count(
  held: Map<Label, Deque<MonotonicTime>>,
  concern: Concern,
  limit: MonotonicTime,
) -> Int {
  held.entry_list().sum(entry => if entry.key.concern == concern {
    entry.value.count(time => time <= limit)
  } else {
    0
  })
}

spec fn queued_count(
  queues: Map<Concern, Deque<MonotonicTime>>,
  concern: Concern,
  limit: MonotonicTime,
) -> Int {
  queue = queues.get(concern) else return 0
  queue.count(time => time <= limit)
}

spec fn entry_count(
  entries: [(MonotonicTime, Label)],
  concern: Concern,
  limit: MonotonicTime,
) -> Int {
  entries.count(entry => entry.1.concern == concern and entry.0 <= limit)
}

spec fn stands_by(
  at: Int,
  since: [MonotonicTime?],
  concerns: [Concern],
  concern: Concern,
  limit: MonotonicTime,
) -> Bool {
  concerns.get(at) == concern and since.get(at) is some(some(time)) and time <= limit
}

spec fn standing_count(
  since: [MonotonicTime?],
  concerns: [Concern],
  concern: Concern,
  limit: MonotonicTime,
) -> Int {
  range_list(0, concerns.size).count(at => stands_by(at, since, concerns, concern, limit))
}

spec fn ascend(times: [MonotonicTime], now: MonotonicTime) -> Bool {
  every at in 0..times.size {
    times[at] <= now and every before in 0..at { times[before] <= times[at] }
  }
}

spec fn all_ascend(running: Map<Concern, List<MonotonicTime>>, now: MonotonicTime) -> Bool {
  every concern: Concern { ascend(clocks_of(running, concern), now) }
}

proof fn one_more_stands(
  since: [MonotonicTime?],
  concerns: [Concern],
  at: Int,
  time: MonotonicTime?,
) {
  require since.size == concerns.size, 0 <= at < since.size, since[at] is none

  claim every concern: Concern {
    every limit: MonotonicTime {
      standing_count(since.with_item_at(at, time), concerns, concern, limit)
        == standing_count(since, concerns, concern, limit)
          + Int(concerns[at] == concern and time is some(start) and start <= limit)
    }
  } by {
    count_differs_at(
      range_list(0, concerns.size),
      at,
      one => stands_by(one, since, concerns, concern, limit),
      one => stands_by(one, since.with_item_at(at, time), concerns, concern, limit),
    )
  }
}

proof fn rank_is_early(
  clocks: [MonotonicTime],
  now: MonotonicTime,
  rank: Int,
  limit: MonotonicTime,
) {
  require ascend(clocks, now)

  claim if 0 <= rank < count_until(clocks, limit) { rank < clocks.size and clocks[rank] <= limit }
}

proof fn rank_is_counted(
  since: [MonotonicTime?],
  concerns: [Concern],
  concern: Concern,
  order: [Int],
  now: MonotonicTime,
  rank: Int,
) {
  require since.size == concerns.size, is_permutation(order, range_list(0, concerns.size))
  require every later in 0..order.size {
    every sooner in 0..later {
      (since[order[sooner]] else now) <= (since[order[later]] else now)
    }
  }

  spec positions = positions_of(concern, concerns, order)
  claim if 0 <= rank < positions.size and since[positions[rank]] is some(time) and time < now {
    rank < standing_count(since, concerns, concern, time)
  }

  if 0 <= rank < positions.size and since[positions[rank]] is some(time) and time < now {
    prove every at in positions[..rank + 1] { stands_by(at, since, concerns, concern, time) }
    prove positions[..rank + 1].count(at => stands_by(at, since, concerns, concern, time))
      == rank + 1
  }
}

proof fn counts_unshifted(
  concern: Concern,
  findings: [Finding],
  concerns: [Concern],
  concern_ages: [Duration],
  ages: [Duration],
  span: Duration,
  roles: [Role],
  seen: Snapshot,
  looks: [Look],
) {
  require ages.size == findings.size,
    concern_ages.size == findings.size,
    concerns == findings.map(finding => concern_for(finding, roles, seen)),
    every at, finding in findings {
      ages[at] < span or concern_ages[at] >= span or has_shifted(finding, roles, seen, looks, span)
    }

  claim count_unshifted(concern, overdue_of(findings, ages, span), roles, seen, looks, span)
    <= count_as_old(concern, concerns, concern_ages, span)
}

proof fn brief_is_not_due(
  brief: Finding,
  lasting: Finding,
  calm: Int,
  due: [Finding],
  roles: [Role],
  seen: Snapshot,
  looks: [Look],
  grace: Duration,
) {
  require is_brief_beside(brief, lasting, calm, roles, seen, looks, grace), due.has(lasting)

  spec concern = concern_for(lasting, roles, seen)

  require count_unshifted(concern, due, roles, seen, looks, grace)
    <= lasting_count(concern, looks, grace)

  claim not due.has(brief)

  prove lasting_count(concern, looks, grace) <= 1
}
