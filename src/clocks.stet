// Deals out the clocks of each concern to its findings, so that a finding which replaces another
// takes over its age.
part proofs/clocks

import ./audit { Finding }
import ./snapshot { Identity, Snapshot }
import ./topics { Concern }

// Names a finding from one look to the next.
pub data Label { concern: Concern, process: Identity? }

pub type Clocks {
  // For each concern, since when every look has had one finding of it, since when two, and so on.
  pub readonly running: Map<Concern, List<MonotonicTime>> = Map(),
  // Which of those each of the last look's findings had, earliest first. A role's vacancies share a
  // label.
  pub readonly held: Map<Label, Deque<MonotonicTime>> = Map(),
}
  claim every concern: Concern {
    every limit: MonotonicTime {
      held_count(@held, concern, limit) <= count_until(clocks_of(@running, concern), limit)
    }
  }

pub fn Clocks.new() -> Clocks {
  claim result.running.is_empty() and result.held.is_empty()

  Clocks {}
}

// Returns how long each of this look's findings has lasted.
pub fn Clocks.carry_over(
  edit self,
  findings: [Finding],
  concerns: [Concern],
  seen: Snapshot,
  now: MonotonicTime,
) -> List<Duration> {
  require concerns.size == findings.size

  claim result.size == concerns.size
  claim every concern: Concern {
    are_kept(
      clocks_of(@running, concern),
      clocks_of(old @running, concern),
      concerns.count_of(concern),
      now,
    )
  }

  claim every concern: Concern {
    every span: Duration {
      count_as_old(concern, concerns, result, span)
        == clocks_of(@running, concern).count(time => now - time >= span)
    }
  }

  // A finding that was there at the last look keeps its age, or takes a greater one.
  spec labels = labels_for(findings, concerns, seen)
  claim every at in 0..labels.size {
    if is_unique(labels, at) {
      earliest(@held, labels[at]) is some(time) and result[at] == now - time
    }
  }

  claim if all_ascend(old @running, now) {
    all_ascend(@running, now) and every at in 0..labels.size {
      result[at] >= 0s
        and if is_unique(labels, at) and earliest(old @held, labels[at]) is some(time) {
          result[at] >= now - time
        } else {
          true
        }
    }
  }

  order = by_seniority(replace(edit @held, Map()), findings, concerns, seen, now)
  times = deal_clocks(edit @running, concerns, order, now)
  @held = by_label(times, order, findings, concerns, seen)
  prove every at in 0..labels.size {
    if all_ascend(old @running, now) {
      times[at] <= now
        and if is_unique(labels, at) and earliest(old @held, labels[at]) is some(time) {
          times[at] <= time
        } else {
          true
        }
    }
  } by {
    spec positions = positions_of(concerns[at], concerns, order)
    prove order.has(at)
    spec rank = positions.find(at) else 0

    // A finding gets the clock of its rank, or a new one if there are too few.
    prove times[at] == (clocks_of(old @running, concerns[at]).get(rank) else now)
    if earliest(old @held, labels[at]) is some(time) {
      rank_is_early(clocks_of(old @running, concerns[at]), now, rank, time)
    }
  }

  ages = times.map(time => now - time)
  prove every concern: Concern {
    every span: Duration {
      count_as_old(concern, concerns, ages, span)
        == clocks_of(@running, concern).count(time => now - time >= span)
    }
  } by {
    order_is_ignored(concern, concerns, order, times, now, span)
  }

  ages
}

// Gives each concern's earliest clocks to its findings, in this order, and starts new ones if there
// are too few. Returns each finding's clock. Those that are left over are forgotten.
fn deal_clocks(
  edit clocks: Map<Concern, List<MonotonicTime>>,
  concerns: [Concern],
  order: [Size],
  now: MonotonicTime,
) -> List<MonotonicTime> {
  proved require is_permutation(order, range_list(0, concerns.size))

  claim result.size == concerns.size
  claim every concern: Concern {
    are_kept(
      clocks_of(clocks, concern),
      clocks_of(old clocks, concern),
      concerns.count_of(concern),
      now,
    )
  }

  claim every concern: Concern {
    clocks_of(clocks, concern) == positions_of(concern, concerns, order).map(at => result[at])
  }

  earlier = replace(edit clocks, Map())
  var times = List.filled(concerns.size, now)
  for done, at in order {
    invariant times.size == concerns.size
    invariant every rest in done..order.size { times[order[rest]] == now }
    invariant every other: Concern {
      clocks_of(clocks, other)
        == positions_of(other, concerns, order[..done]).map(one => times[one])
    }

    invariant every other: Concern {
      are_kept(
        clocks_of(clocks, other),
        clocks_of(earlier, other),
        positions_of(other, concerns, order[..done]).size,
        now,
      )
    }

    concern = concerns[at]
    edit dealt = clocks.get_or_insert(concern, [])
    if earlier.get(concern) is some(running) and dealt.size < running.size {
      times[at] = running[dealt.size]
    }

    dealt.push(times[at])
  }

  times
}

// Files each finding's clock under its label.
fn by_label(
  times: [MonotonicTime],
  order: [Size],
  findings: [Finding],
  concerns: [Concern],
  seen: Snapshot,
) -> Map<Label, Deque<MonotonicTime>> {
  require concerns.size == findings.size, times.size == findings.size
  proved require is_permutation(order, range_list(0, findings.size))

  spec labels = labels_for(findings, concerns, seen)
  claim every at in 0..labels.size {
    if is_unique(labels, at) { earliest(result, labels[at]) == times[at] }
  }

  claim every concern: Concern {
    every limit: MonotonicTime {
      held_count(result, concern, limit)
        == count_until(positions_of(concern, concerns, order).map(at => times[at]), limit)
    }
  }

  var held = Map<Label, Deque<MonotonicTime>>()
  for done, at in order {
    invariant every one in 0..labels.size {
      if is_unique(labels, one) {
        earliest(held, labels[one]) == if order[..done].has(one) { times[one] } else { none }
      }
    }

    invariant every concern: Concern {
      every limit: MonotonicTime {
        held_count(held, concern, limit) == count_until(
          positions_of(concern, concerns, order[..done]).map(one => times[one]),
          limit,
        )
      }
    }

    spec before = held
    held.get_or_insert(label_of(findings[at], concerns[at], seen), Deque()).push_back(times[at])
    prove every concern: Concern {
      every limit: MonotonicTime {
        held_count(held, concern, limit)
          == held_count(before, concern, limit)
            + Int(concerns[at] == concern and times[at] <= limit)
      }
    }

    prove every concern: Concern {
      positions_of(concern, concerns, order[..done + 1])
        == positions_of(concern, concerns, order[..done])
          + if concerns[at] == concern { [at] } else { [] }
    }
  }

  held
}

// Returns the findings' positions, the longest-standing first. A new finding stands where one that
// has just ended did. This only decides which of a concern's findings are due, and not how many.
fn by_seniority(
  take earlier: Map<Label, Deque<MonotonicTime>>,
  findings: [Finding],
  concerns: [Concern],
  seen: Snapshot,
  now: MonotonicTime,
) -> List<Size> {
  require concerns.size == findings.size

  claim is_permutation(result, range_list(0, findings.size))

  // A finding that was there before has no more ahead of it than there were clocks as old as its
  // own.
  spec labels = labels_for(findings, concerns, seen)
  claim every concern: Concern {
    every rank, at in positions_of(concern, concerns, result) {
      if is_unique(labels, at) and earliest(old earlier, labels[at]) is some(time) and time < now {
        rank < held_count(old earlier, concern, time)
      }
    }
  }

  since = standings(earlier, findings, concerns, seen)
  var order = List.filled_by(findings.size, at => Size(at))
  order.sort_by(at => since[at] else now)
  prove every concern: Concern {
    every rank, at in positions_of(concern, concerns, order) {
      if since[at] is some(time) and time < now {
        rank < standing_count(since, concerns, concern, time)
      }
    }
  } by {
    rank_is_counted(since, concerns, concern, order, now, rank)
  }

  order
}

// Returns the clock that each finding had, or else one that has just been given up, if any has.
fn standings(
  take earlier: Map<Label, Deque<MonotonicTime>>,
  findings: [Finding],
  concerns: [Concern],
  seen: Snapshot,
) -> List<MonotonicTime?> {
  require concerns.size == findings.size

  spec labels = labels_for(findings, concerns, seen)
  claim result.size == findings.size
  claim every at in 0..labels.size {
    if is_unique(labels, at) and earliest(old earlier, labels[at]) is some(time) {
      result[at] == time
    }
  }

  // No clock is given out twice.
  claim every concern: Concern {
    every limit: MonotonicTime {
      standing_count(result, concerns, concern, limit) <= held_count(old earlier, concern, limit)
    }
  }

  var since = List<MonotonicTime?>.filled(findings.size, none)
  for at, finding in findings {
    invariant since.size == findings.size
    invariant every rest in at..since.size { since[rest] is none }
    invariant every one in 0..labels.size {
      if is_unique(labels, one) {
        earliest(old earlier, labels[one])
          == if one < at { since[one] } else { earliest(earlier, labels[one]) }
      }
    }

    invariant every concern: Concern {
      every limit: MonotonicTime {
        standing_count(since, concerns, concern, limit) + held_count(earlier, concern, limit)
          <= held_count(old earlier, concern, limit)
      }
    }

    spec before = earlier
    time = take_earliest(edit earlier, label_of(finding, concerns[at], seen))
    prove every concern: Concern {
      every limit: MonotonicTime {
        held_count(earlier, concern, limit)
            + Int(concerns[at] == concern and time is some(taken) and taken <= limit)
          == held_count(before, concern, limit)
      }
    }

    proof one_more_stands(since, concerns, at, time)
    since[at] = time
  }

  spec own = since
  var ended = by_concern(earlier)
  for at, concern in concerns {
    invariant since.size == findings.size
    invariant every one in 0..own.size { own[one] is none or since[one] == own[one] }
    invariant every other: Concern {
      every limit: MonotonicTime {
        standing_count(since, concerns, other, limit) + queued_count(ended, other, limit)
          <= held_count(old earlier, other, limit)
      }
    }

    if since[at] is not none { continue }
    spec before = ended
    time = take_earliest(edit ended, concern)
    prove every other: Concern {
      every limit: MonotonicTime {
        queued_count(ended, other, limit)
            + Int(concern == other and time is some(taken) and taken <= limit)
          == queued_count(before, other, limit)
      }
    }

    proof one_more_stands(since, concerns, at, time)
    since[at] = time
  }

  since
}

// Each concern's clocks, earliest first.
fn by_concern(held: Map<Label, Deque<MonotonicTime>>) -> Map<Concern, Deque<MonotonicTime>> {
  claim every concern: Concern {
    every limit: MonotonicTime {
      queued_count(result, concern, limit) == held_count(held, concern, limit)
    }
  }

  entries = in_order_of_time(held)
  var queues = Map<Concern, Deque<MonotonicTime>>()
  for done, (time, label) in entries {
    invariant every concern: Concern {
      every limit: MonotonicTime {
        queued_count(queues, concern, limit) == entry_count(entries[..done], concern, limit)
      }
    }

    queues.get_or_insert(label.concern, Deque()).push_back(time)
  }

  queues
}

fn take_earliest<K: Key + Copy>(
  edit times: Map<K, Deque<MonotonicTime>>,
  key: K,
) -> MonotonicTime? {
  edit queue = times.get(key) else return none
  queue.pop_front()
}

fn in_order_of_time(began: Map<Label, Deque<MonotonicTime>>) -> List<(MonotonicTime, Label)> {
  claim every concern: Concern {
    every limit: MonotonicTime {
      entry_count(result, concern, limit) == held_count(began, concern, limit)
    }
  }

  var entries = List<(MonotonicTime, Label)>()
  for label, times in began {
    invariant every concern: Concern {
      every limit: MonotonicTime {
        entry_count(entries, concern, limit)
            + began.entry_list()
              .sum(entry => if entry.key.concern == concern and _rest.has(entry.key) {
                entry.value.count(time => time <= limit)
              } else {
                0
              })
          == held_count(began, concern, limit)
      }
    }

    spec before = entries
    for done, time in times {
      invariant entries == before + times.map(one => (one, label))[..done]

      entries.push((time, label))
    }
  }

  entries.sorted_by(entry => entry.0)
}

fn label_of(finding: Finding, concern: Concern, seen: Snapshot) -> Label {
  claim result == label_for(finding, concern, seen)

  process: Identity? = match finding {
    :unfilled(_, at, _) | :extra(at, _) | :intruder(_, at) => seen.processes[at].id
    :unreadable(pid) => Identity { started: 0, pid }
    :vacancy(_) | :ban_in_doubt(_) | :hidden_processes | :fleeting_processes => none
  }

  Label { concern, process }
}

// The rest is for the claims.

pub spec fn is_unique(labels: [Label], at: Int) -> Bool {
  0 <= at < labels.size
    and every other in 0..labels.size { other == at or labels[other] != labels[at] }
}

pub spec fn labels_for(findings: [Finding], concerns: [Concern], seen: Snapshot) -> [Label] {
  range_list(0, min(findings.size, concerns.size))
    .map(at => label_for(findings[at], concerns[at], seen))
}

pub spec fn label_for(finding: Finding, concern: Concern, seen: Snapshot) -> Label {
  process: Identity? = match finding {
    :unfilled(_, at, _) | :extra(at, _) | :intruder(_, at) => seen.processes.get(at)?.id
    :unreadable(pid) => Identity { started: 0, pid }
    :vacancy(_) | :ban_in_doubt(_) | :hidden_processes | :fleeting_processes => none
  }

  Label { concern, process }
}

pub spec fn clocks_of(
  running: Map<Concern, List<MonotonicTime>>,
  concern: Concern,
) -> [MonotonicTime] {
  running.get(concern) else []
}

pub spec fn are_kept(
  clocks: [MonotonicTime],
  earlier: [MonotonicTime],
  count: Int,
  now: MonotonicTime,
) -> Bool {
  clocks.size == count and every at, time in clocks { time == (earlier.get(at) else now) }
}

pub spec fn positions_of(concern: Concern, concerns: [Concern], order: [Int]) -> [Int] {
  order.filter(at => concerns.get(at) == concern)
}

pub spec fn count_as_old(
  concern: Concern,
  concerns: [Concern],
  ages: [Duration],
  span: Duration,
) -> Int {
  positions_of(concern, concerns, range_list(0, concerns.size))
    .count(at => ages.get(at) is some(age) and age >= span)
}

pub spec fn earliest(held: Map<Label, Deque<MonotonicTime>>, label: Label) -> MonotonicTime? {
  queue = held.get(label) else return none
  queue.first()
}

spec fn ascend(times: [MonotonicTime], now: MonotonicTime) -> Bool {
  every at in 0..times.size {
    times[at] <= now and every before in 0..at { times[before] <= times[at] }
  }
}

pub spec fn all_ascend(running: Map<Concern, List<MonotonicTime>>, now: MonotonicTime) -> Bool {
  every concern: Concern { ascend(clocks_of(running, concern), now) }
}
