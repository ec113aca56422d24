// Times each finding from one look to the next, and decides which have lasted long enough to
// report.
part grace_terms, proofs/grace

import ./audit { Finding }
import ./clocks { Clocks, Label, all_ascend, clocks_of, count_as_old, earliest, is_unique }
import ./clocks { label_for, labels_for, positions_of }
import ./roster { Role }
import ./snapshot { Identity, Snapshot }
import ./topics { Concern, concern_for, concern_of }

pub type Verdict = met | waiting | due(List<Finding>)

pub type Timers {
  grace: Duration,
  clocks: Clocks,
  // A stray process is an extra or has a place, as others come and go, so it has a clock of its
  // own.
  at_fault_since: Map<Identity, MonotonicTime> = Map(),
  unmet_since: MonotonicTime? = none,  // every look since then has had a finding
  wrong_since: MonotonicTime? = none,  // and every look since then, one that's more than a doubt
  // every look so far, which the program doesn't keep
  looks: ProofOnly<List<Look>> = proof_only([]),
}
  claim every concern: Concern {
    are_true(clocks_of(@clocks.running, concern), @looks, concern)
  }
  claim every process: Identity {
    @at_fault_since.get(process) == start_of(:at_fault(process), @looks)
  }
  claim if are_in_order(@looks) and @looks.last() is some(latest) {
    all_ascend(@clocks.running, latest.time)
  }
  claim every label: Label {
    if are_in_order(@looks) and start_of(:same(label), @looks) is some(start) {
      earliest(@clocks.held, label) is some(time) and time <= start
    }
  }
  claim every look in @looks { look.culprits.size <= look.concerns.size }
  claim @unmet_since == start_of(:unmet, @looks)
  claim @wrong_since == start_of(:wrong, @looks)

pub fn Timers.new(grace: Duration) -> Timers {
  claim result.grace == grace and result.looks.is_empty()

  Timers { grace, clocks: Clocks.new() }
}

pub fn Timers.observe(
  edit self,
  roles: [Role],
  seen: Snapshot,
  take findings: List<Finding>,
  now: MonotonicTime,
) -> Verdict {
  claim (result is :met) == findings.is_empty()
  claim result is not :due([])
  claim every finding in due_in(result) { findings.has(finding) }
  claim @grace == old @grace
  claim @looks.size == (old @looks).size + 1 and (old @looks).is_prefix_of(@looks)
  claim @looks.last() is some(look)
    and look.time == now
    and look.concerns == findings.map(finding => concern_for(finding, roles, seen))
    and look.culprits == findings.filter_map(finding => culprit_for(finding, seen))
    and look.labels == labels_for(findings, look.concerns, seen)

  // As many of a concern's findings are due as were there at every look of the grace period.
  // Apart from those of a process that was at fault at all those looks, no more are, until the
  // roster has been unmet for twice that long.
  claim every concern: Concern {
    count_about(concern, due_in(result), roles, seen) >= lasting_count(concern, @looks, @grace)
  }

  claim if @grace > 0s
      and not has_lasted(:unmet, @looks, @grace * 2)
      and not has_lasted(:wrong, @looks, @grace * 2) {
    every concern: Concern {
      count_others(concern, due_in(result), roles, seen, @looks, @grace)
        <= lasting_count(concern, @looks, @grace)
    }
  }

  // A process that has had the same concern all along is one of those that have lasted, and never
  // comes on top of them. Beside a lasting mismatch, that holds however long it has gone on.
  claim every concern: Concern {
    if are_in_order(@looks) and is_settled(@looks, @grace) {
      count_unshifted(concern, due_in(result), roles, seen, @looks, @grace)
        <= lasting_count(concern, @looks, @grace)
    }
  }

  claim every finding in findings {
    if are_in_order(@looks) and is_steady(finding, roles, seen, @looks, @grace) {
      due_in(result).has(finding)
        and lasting_count(concern_for(finding, roles, seen), @looks, @grace) > 0
    }
  }

  claim if has_lasted(:wrong, @looks, @grace * 2) {
    due_in(result).any(finding => not finding.is_doubt())
  }

  // Nobody is called out for a hiccup on a site that's otherwise well.
  claim every good in 0..@looks.size {
    if is_hiccup(@looks, good, now, @grace) { result is not :due(_) }
  }

  // Nor for a brief extra beside a lasting one, or a brief vacancy beside a role's lasting fault.
  claim every brief in findings {
    every lasting in findings {
      every calm in 0..@looks.size {
        if is_brief_beside(brief, lasting, calm, roles, seen, @looks, @grace) {
          not due_in(result).has(brief)
        }
      }
    }
  } by {
    brief_is_not_due(brief, lasting, calm, due_in(result), roles, seen, @looks, @grace)
  }

  // And a sign that has been dark all through the grace period is never kept quiet.
  claim every role: Size {
    every first in 0..@looks.size {
      if is_constant(shortage(role), @looks, first, now, @grace) {
        due_in(result)
          .any(finding => finding is :vacancy(short) | :unfilled(short, _, _) and short == role)
      }
    }
  }

  // Nor is a process that has been at fault all through it, whatever it was at each look.
  claim every finding in findings {
    if is_old_fault(finding, seen, @looks, @grace) { due_in(result).has(finding) }
  }

  concerns = findings.map(finding => concern_of(finding, roles, seen))
  spec earlier_looks = @looks
  spec labels = labels_for(findings, concerns, seen)
  var ages = @clocks.carry_over(findings, concerns, seen, now)
  culprits = findings.filter_map(finding => culprit_of(finding, seen))
  @at_fault_since = keep_times(@at_fault_since, culprits, now)
  @looks = proof_only(@looks + [Look { time: now, concerns, culprits, labels }])
  spec concern_ages = ages
  prove if are_in_order(@looks) {
    are_in_order(earlier_looks) and all_ascend(old @clocks.running, now)
  }

  prove every at in 0..findings.size {
    if are_in_order(@looks) and start_of(:same(labels[at]), @looks) is some(start) {
      is_unique(labels, at) and concern_ages[at] >= now - start
    }
  }

  prove every at, finding in findings {
    if are_in_order(@looks) and is_steady(finding, roles, seen, @looks, @grace) {
      concern_ages[at] >= @grace
    }
  }

  raise_ages(edit ages, findings, seen, @at_fault_since, now)
  prove every at, finding in findings {
    (ages[at] >= @grace)
      == (concern_ages[at] >= @grace or is_old_fault(finding, seen, @looks, @grace))
  }

  prove every at in 0..findings.size {
    if concern_ages[at] >= @grace { lasting_count(concerns[at], @looks, @grace) > 0 }
  } by {
    counts_lasting(concerns[at], clocks_of(@clocks.running, concerns[at]), @looks, now, @grace)
    prove positions_of(concerns[at], concerns, range_list(0, concerns.size)).has(at)
    prove count_as_old(concerns[at], concerns, concern_ages, @grace) > 0
  }

  spec overdue = overdue_of(findings, ages, @grace)
  prove every concern: Concern {
    count_others(concern, overdue, roles, seen, @looks, @grace)
      <= lasting_count(concern, @looks, @grace)
      <= count_about(concern, overdue, roles, seen)
      <= count_about(concern, findings, roles, seen)
  } by {
    counts_overdue(concern, findings, concerns, ages, @grace, roles, seen)
    counts_raised(concern, findings, concerns, concern_ages, ages, @grace, roles, seen, @looks)
    counts_lasting(concern, clocks_of(@clocks.running, concern), @looks, now, @grace)
  }

  prove every concern: Concern {
    if are_in_order(@looks) {
      count_unshifted(concern, overdue, roles, seen, @looks, @grace)
        <= lasting_count(concern, @looks, @grace)
    }
  } by {
    counts_unshifted(concern, findings, concerns, concern_ages, ages, @grace, roles, seen, @looks)
    counts_lasting(concern, clocks_of(@clocks.running, concern), @looks, now, @grace)
  }

  is_wrong = findings.any(finding => not finding.is_doubt())
  @unmet_since = if findings.is_empty() { none } else { @unmet_since else now }
  @wrong_since = if is_wrong { @wrong_since else now } else { none }
  if findings.is_empty() { return :met }

  unmet_for = now - (@unmet_since else now)
  wrong_for = now - (@wrong_since else now)
  due = choose_due(findings, ages, unmet_for, wrong_for, @grace)
  prove every concern: Concern {
    if not concern.is_doubt and lasting_count(concern, @looks, @grace) > 0 { due == overdue }
  } by {
    prove count_about(concern, overdue, roles, seen) > 0
    prove overdue.any(finding => not finding.is_doubt())
  }

  prove if is_settled(@looks, @grace) { due == overdue }
  prove every good in 0..@looks.size {
    if is_hiccup(@looks, good, now, @grace) { due.is_empty() }
  } by {
    hiccup_has_not_lasted(@looks, good, now, @grace)
    if due.first() is some(finding) {
      prove not is_old_fault(finding, seen, @looks, @grace)
      prove count_others(concern_for(finding, roles, seen), due, roles, seen, @looks, @grace) > 0
    }
  }

  prove every role: Size {
    every first in 0..@looks.size {
      if is_constant(shortage(role), @looks, first, now, @grace) {
        count_about(shortage(role), due, roles, seen) > 0
      }
    }
  } by {
    constant_has_lasted(shortage(role), @looks, first, now, @grace)
  }

  if due.is_empty() { :waiting } else { :due(due) }
}

// Keeps the times of these processes alone, and starts those that have none.
fn keep_times(
  earlier: Map<Identity, MonotonicTime>,
  processes: [Identity],
  now: MonotonicTime,
) -> Map<Identity, MonotonicTime> {
  claim every process: Identity {
    result.get(process) == if processes.has(process) { earlier.get(process) else now } else { none }
  }

  Map.of(processes, process => (process, earlier.get(process) else now))
}

// A finding is at least as old as its process has been at fault.
fn raise_ages(
  edit ages: [Duration],
  findings: [Finding],
  seen: Snapshot,
  at_fault_since: Map<Identity, MonotonicTime>,
  now: MonotonicTime,
) {
  require ages.size == findings.size

  claim every at, finding in findings {
    ages[at]
      == if culprit_for(finding, seen) is some(process)
          and at_fault_since.get(process) is some(since) {
            max((old ages)[at], now - since)
          } else {
            (old ages)[at]
          }
  }

  for at, finding in findings {
    process = culprit_of(finding, seen) else continue
    since = at_fault_since.get(process) else panic("every culprit has a time")
    ages[at] = max(ages[at], now - since)
  }
}

// Trouble that moves from role to role could stay young forever, so after twice the grace period
// it's reported as it stands.
fn choose_due(
  take findings: List<Finding>,
  ages: [Duration],
  unmet_for: Duration,
  wrong_for: Duration,
  grace: Duration,
) -> List<Finding> {
  require ages.size == findings.size

  claim every at in 0..findings.size {
    if ages[at] >= grace { result.has(findings[at]) }
  }

  claim if unmet_for < grace * 2 and wrong_for < grace * 2 {
    every reported in result {
      any at in 0..findings.size { findings[at] == reported and ages[at] >= grace }
    }
  }

  claim every finding in result { findings.has(finding) }
  claim if unmet_for < grace * 2 and wrong_for < grace * 2 {
    result == overdue_of(findings, ages, grace)
  }

  claim result == overdue_of(findings, ages, grace)
    or result == findings
    or overdue_of(findings, ages, grace).is_empty()

  claim if overdue_of(findings, ages, grace).any(finding => not finding.is_doubt()) {
    result == overdue_of(findings, ages, grace)
  }

  // However its findings come and go, a site that stays broken isn't passed over in silence.
  claim if wrong_for >= grace * 2 and findings.any(finding => not finding.is_doubt()) {
    result.any(finding => not finding.is_doubt())
  }

  // There may be millions, so they aren't copied if they needn't be.
  if ages.all(age => age >= grace) { return findings }

  var overdue = List<Finding>()
  for at, finding in findings {
    if ages[at] >= grace { overdue.push(finding) }
  }

  if wrong_for >= grace * 2 and overdue.all(finding => finding.is_doubt()) { return findings }
  if unmet_for >= grace * 2 and overdue.is_empty() {
    return findings.filter(finding => finding.is_doubt())
  }

  overdue
}

// The process that's stopped, misplaced or extra, if the finding has one.
fn culprit_of(finding: Finding, seen: Snapshot) -> Identity? {
  claim result == culprit_for(finding, seen)

  if finding.is_doubt() { return none }
  if finding is :unfilled(_, at, _) | :extra(at, _) { seen.processes[at].id } else { none }
}
