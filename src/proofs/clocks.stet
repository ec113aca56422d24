// The steps to the claims on `Clocks.carry_over`.
part of clocks

proof fn order_is_ignored(
  concern: Concern,
  concerns: [Concern],
  order: [Int],
  times: [MonotonicTime],
  now: MonotonicTime,
  span: Duration,
) {
  require is_permutation(order, range_list(0, concerns.size)), times.size == concerns.size

  claim count_as_old(concern, concerns, times.map(time => now - time), span)
    == positions_of(concern, concerns, order).map(at => times[at]).count(time => now - time >= span)

  permutation_filter(order, range_list(0, concerns.size), at => concerns.get(at) == concern)
}

// The rest shows that a finding which stays never loses its age to a newer one. Each count is of
// one concern's clocks that started no later than `limit`.

spec fn count_until(times: [MonotonicTime], limit: MonotonicTime) -> Int {
  times.count(time => time <= limit)
}

spec fn held_count(
  held: Map<Label, Deque<MonotonicTime>>,
  concern: Concern,
  limit: MonotonicTime,
) -> Int {
  held.entry_list().sum(entry => if entry.key.concern == concern {
    entry.value.count(time => time <= limit)
  } else {
    0
  })
}

spec fn queued_count(
  queues: Map<Concern, Deque<MonotonicTime>>,
  concern: Concern,
  limit: MonotonicTime,
) -> Int {
  queue = queues.get(concern) else return 0
  queue.count(time => time <= limit)
}

spec fn entry_count(
  entries: [(MonotonicTime, Label)],
  concern: Concern,
  limit: MonotonicTime,
) -> Int {
  entries.count(entry => entry.1.concern == concern and entry.0 <= limit)
}

spec fn stands_by(
  at: Int,
  since: [MonotonicTime?],
  concerns: [Concern],
  concern: Concern,
  limit: MonotonicTime,
) -> Bool {
  concerns.get(at) == concern and since.get(at) is some(some(time)) and time <= limit
}

spec fn standing_count(
  since: [MonotonicTime?],
  concerns: [Concern],
  concern: Concern,
  limit: MonotonicTime,
) -> Int {
  range_list(0, concerns.size).count(at => stands_by(at, since, concerns, concern, limit))
}

proof fn one_more_stands(
  since: [MonotonicTime?],
  concerns: [Concern],
  at: Int,
  time: MonotonicTime?,
) {
  require since.size == concerns.size, 0 <= at < since.size, since[at] is none

  claim every concern: Concern {
    every limit: MonotonicTime {
      standing_count(since.with_item_at(at, time), concerns, concern, limit)
        == standing_count(since, concerns, concern, limit)
          + Int(concerns[at] == concern and time is some(start) and start <= limit)
    }
  } by {
    count_differs_at(
      range_list(0, concerns.size),
      at,
      one => stands_by(one, since, concerns, concern, limit),
      one => stands_by(one, since.with_item_at(at, time), concerns, concern, limit),
    )
  }
}

proof fn rank_is_early(
  clocks: [MonotonicTime],
  now: MonotonicTime,
  rank: Int,
  limit: MonotonicTime,
) {
  require ascend(clocks, now)

  claim if 0 <= rank < count_until(clocks, limit) { rank < clocks.size and clocks[rank] <= limit }
}

proof fn rank_is_counted(
  since: [MonotonicTime?],
  concerns: [Concern],
  concern: Concern,
  order: [Int],
  now: MonotonicTime,
  rank: Int,
) {
  require since.size == concerns.size, is_permutation(order, range_list(0, concerns.size))
  require every later in 0..order.size {
    every sooner in 0..later {
      (since[order[sooner]] else now) <= (since[order[later]] else now)
    }
  }

  spec positions = positions_of(concern, concerns, order)
  claim if 0 <= rank < positions.size and since[positions[rank]] is some(time) and time < now {
    rank < standing_count(since, concerns, concern, time)
  }

  if 0 <= rank < positions.size and since[positions[rank]] is some(time) and time < now {
    prove every at in positions[..rank + 1] { stands_by(at, since, concerns, concern, time) }
    prove positions[..rank + 1].count(at => stands_by(at, since, concerns, concern, time))
      == rank + 1
  }
}
