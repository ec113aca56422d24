// Says, for the claims in grace.stet, what has lasted how long. It reads back through every look,
// and none of it runs.
part of grace

spec data Look {
  time: MonotonicTime,
  concerns: List<Concern>,
  culprits: List<Identity>,
  labels: List<Label>,
}

spec type Symptom =
  | unmet
  | wrong
  | more_than(count: Int, concern: Concern)
  | at_fault(Identity)
  | same(Label)

spec fn shows(look: Look, symptom: Symptom) -> Bool {
  match symptom {
    :unmet => not look.concerns.is_empty()
    :wrong => look.concerns.any(concern => not concern.is_doubt)
    :more_than(count, concern) => look.concerns.count_of(concern) > count
    :at_fault(process) => look.culprits.has(process)
    :same(label) => any at in 0..look.labels.size {
      look.labels[at] == label and is_unique(look.labels, at)
    }
  }
}

// The time of the earliest look from which every look has shown the symptom, if the latest does.
spec fn start_of(symptom: Symptom, looks: [Look]) -> MonotonicTime? {
  claim (result is not none) == (looks.last() is some(latest) and shows(latest, symptom))
  claim if result is some(start) {
    any first in 0..looks.size {
      looks[first].time == start
        and (every at in first..looks.size { shows(looks[at], symptom) })
        and (first == 0 or not shows(looks[first - 1], symptom))
    }
  }

  latest = looks.last() else return none
  if not shows(latest, symptom) { return none }
  start_of(symptom, looks[..looks.size - 1]) else latest.time
}

spec fn has_lasted(symptom: Symptom, looks: [Look], span: Duration) -> Bool {
  latest = looks.last() else return false
  start_of(symptom, looks) is some(start) and latest.time - start >= span
}

spec fn lasting_count(concern: Concern, looks: [Look], span: Duration) -> Int {
  range_list(0, latest_count(concern, looks))
    .count(count => has_lasted(:more_than(count, concern), looks, span))
}

// The finding is about a process that has been stopped, misplaced or extra at every look of `span`.
spec fn is_old_fault(finding: Finding, seen: Snapshot, looks: [Look], span: Duration) -> Bool {
  culprit_for(finding, seen) is some(process) and has_lasted(:at_fault(process), looks, span)
}

// Every look of `span` has had this one finding, with the same concern and the same process.
spec fn is_steady(
  finding: Finding,
  roles: [Role],
  seen: Snapshot,
  looks: [Look],
  span: Duration,
) -> Bool {
  has_lasted(:same(label_for(finding, concern_for(finding, roles, seen), seen)), looks, span)
}

// Its process has been at fault all through `span`, but not always under this concern.
spec fn has_shifted(
  finding: Finding,
  roles: [Role],
  seen: Snapshot,
  looks: [Look],
  span: Duration,
) -> Bool {
  is_old_fault(finding, seen, looks, span) and not is_steady(finding, roles, seen, looks, span)
}

// The rule for trouble that keeps moving doesn't apply: it's too soon, or a mismatch has lasted.
spec fn is_settled(looks: [Look], grace: Duration) -> Bool {
  (grace > 0s
      and not has_lasted(:unmet, looks, grace * 2)
      and not has_lasted(:wrong, looks, grace * 2))
    or any concern: Concern {
      not concern.is_doubt and lasting_count(concern, looks, grace) > 0
    }
}

// The clock has never gone backward.
spec fn are_in_order(looks: [Look]) -> Bool {
  every later in 0..looks.size {
    every sooner in 0..later { looks[sooner].time <= looks[later].time }
  }
}

spec fn culprit_for(finding: Finding, seen: Snapshot) -> Identity? {
  if finding is :unfilled(_, at, _) | :extra(at, _) and not finding.is_doubt() {
    seen.processes.get(at)?.id
  } else {
    none
  }
}

spec fn latest_count(concern: Concern, looks: [Look]) -> Int {
  latest = looks.last() else return 0
  latest.concerns.count_of(concern)
}

// The look at `good` found nothing, and all those after it were within the grace period.
spec fn is_hiccup(looks: [Look], good: Int, now: MonotonicTime, grace: Duration) -> Bool {
  0 <= good < looks.size
    and looks[good].concerns.is_empty()
    and every at in good + 1..looks.size { 0s <= now - looks[at].time < grace }
}

// `lasting` has been there all through the grace period, and had its concern to itself at the look
// `calm` within it. `brief` has that concern too, and isn't about a process that was long at fault.
spec fn is_brief_beside(
  brief: Finding,
  lasting: Finding,
  calm: Int,
  roles: [Role],
  seen: Snapshot,
  looks: [Look],
  grace: Duration,
) -> Bool {
  concern = concern_for(lasting, roles, seen)
  are_in_order(looks)
    and not concern.is_doubt
    and is_steady(lasting, roles, seen, looks, grace)
    and 0 <= calm < looks.size
    and looks[looks.size - 1].time - looks[calm].time < grace
    and looks[calm].concerns.count_of(concern) == 1
    and brief != lasting
    and concern_for(brief, roles, seen) == concern
    and not is_old_fault(brief, seen, looks, grace)
}

// Every look has had this concern, from one that was before the grace period.
spec fn is_constant(
  concern: Concern,
  looks: [Look],
  first: Int,
  now: MonotonicTime,
  grace: Duration,
) -> Bool {
  0 <= first < looks.size
    and (every at in 0..=first { now - looks[at].time >= grace })
    and every at in first..looks.size { looks[at].concerns.has(concern) }
}

spec fn shortage(role: Size) -> Concern { Concern { topic: :places(role), is_doubt: false } }

spec fn count_about(concern: Concern, findings: [Finding], roles: [Role], seen: Snapshot) -> Int {
  findings.count(finding => concern_for(finding, roles, seen) == concern)
}

// The same, but without the old faults.
spec fn count_others(
  concern: Concern,
  findings: [Finding],
  roles: [Role],
  seen: Snapshot,
  looks: [Look],
  span: Duration,
) -> Int {
  findings.count(finding => {
    concern_for(finding, roles, seen) == concern and not is_old_fault(finding, seen, looks, span)
  })
}

// The same, but with the old faults that have kept to one concern.
spec fn count_unshifted(
  concern: Concern,
  findings: [Finding],
  roles: [Role],
  seen: Snapshot,
  looks: [Look],
  span: Duration,
) -> Int {
  findings.count(finding => {
    concern_for(finding, roles, seen) == concern
      and not has_shifted(finding, roles, seen, looks, span)
  })
}

pub spec fn due_in(verdict: Verdict) -> [Finding] {
  if verdict is :due(findings) { findings } else { [] }
}
