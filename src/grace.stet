// Times each finding from one look to the next, and decides which have lasted long enough to
// report.
part grace_rules, grace_terms, proofs/grace

import ./audit { Finding }
import ./clocks { Clocks, Label, all_ascend, clocks_of, count_as_old, earliest, is_unique }
import ./clocks { label_for, labels_for, positions_of }
import ./roster { Role }
import ./snapshot { Identity, Snapshot }
import ./topics { Concern, concern_for, concern_of }

pub type Verdict = met | waiting | due(List<Finding>)

pub type Timers {
  grace: Duration,
  clocks: Clocks,
  // A stray process is an extra or has a place, as others come and go, so it has a clock of its
  // own.
  at_fault_since: Map<Identity, MonotonicTime> = Map(),
  unmet_since: MonotonicTime? = none,  // every look since then has had a finding
  wrong_since: MonotonicTime? = none,  // and every look since then, one that's more than a doubt
  // every look so far, which the program doesn't keep
  looks: ProofOnly<List<Look>> = proof_only([]),
}
  claim every concern: Concern {
    are_true(clocks_of(@clocks.running, concern), @looks, concern)
  }
  claim every process: Identity {
    @at_fault_since.get(process) == start_of(:at_fault(process), @looks)
  }
  claim if are_in_order(@looks) and @looks.last() is some(latest) {
    all_ascend(@clocks.running, latest.time)
  }
  claim every label: Label {
    if are_in_order(@looks) and start_of(:same(label), @looks) is some(start) {
      earliest(@clocks.held, label) is some(time) and time <= start
    }
  }
  claim every look in @looks { look.culprits.size <= look.concerns.size }
  claim @unmet_since == start_of(:unmet, @looks)
  claim @wrong_since == start_of(:wrong, @looks)

pub fn Timers.new(grace: Duration) -> Timers {
  claim result.grace == grace and result.looks.is_empty()

  Timers { grace, clocks: Clocks.new() }
}

pub fn Timers.observe(
  edit self,
  roles: [Role],
  seen: Snapshot,
  take findings: List<Finding>,
  now: MonotonicTime,
) -> Verdict {
  claim (result is :met) == findings.is_empty()
  claim result is not :due([])
  claim every finding in due_in(result) { findings.has(finding) }
  claim @grace == old @grace
  claim @looks.size == (old @looks).size + 1 and (old @looks).is_prefix_of(@looks)
  claim ends_with_look(@looks, findings, roles, seen, now)

  // Lasting trouble is due, and a hiccup isn't. grace_rules.stet spells each of these out.
  claim has_all_that_lasted(due_in(result), roles, seen, @looks, @grace)
  claim has_steady_findings(due_in(result), findings, roles, seen, @looks, @grace)
  claim has_old_faults(due_in(result), findings, seen, @looks, @grace)
  claim has_constant_shortages(due_in(result), @looks, now, @grace)
  claim has_restless_mismatch(due_in(result), @looks, @grace)
  claim adds_only_old_faults(due_in(result), roles, seen, @looks, @grace)
  claim adds_only_shifted_faults(due_in(result), roles, seen, @looks, @grace)
  claim spares_hiccups(result, @looks, now, @grace)
  claim spares_brief_beside_lasting(due_in(result), findings, roles, seen, @looks, @grace)

  ages = @record(roles, seen, findings, now)
  unmet_for = now - (@unmet_since else return :met)
  wrong_for = now - (@wrong_since else now)
  due = choose_due(findings, ages, unmet_for, wrong_for, @grace)
  proof due_keeps_rules(due, old findings, ages, roles, seen, @looks, now, @grace)
  if due.is_empty() { :waiting } else { :due(due) }
}

// Moves every clock on to this look, and returns how long each of its findings has lasted.
fn Timers.record(
  edit self,
  roles: [Role],
  seen: Snapshot,
  findings: [Finding],
  now: MonotonicTime,
) -> List<Duration> {
  claim @grace == old @grace
  claim @looks.size == (old @looks).size + 1 and (old @looks).is_prefix_of(@looks)
  claim ends_with_look(@looks, findings, roles, seen, now)
  claim are_ages(result, findings, roles, seen, @looks, @grace)

  concerns = findings.map(finding => concern_of(finding, roles, seen))
  culprits = findings.filter_map(finding => culprit_of(finding, seen))
  is_wrong = findings.any(finding => not finding.is_doubt())
  @at_fault_since = keep_times(@at_fault_since, culprits, now)
  @unmet_since = if findings.is_empty() { none } else { @unmet_since else now }
  @wrong_since = if is_wrong { @wrong_since else now } else { none }
  var ages = @clocks.carry_over(findings, concerns, seen, now)
  spec concern_ages = ages
  raise_ages(edit ages, findings, seen, @at_fault_since, now)

  // The rest is only for the proof.
  spec labels = labels_for(findings, concerns, seen)
  @looks = proof_only(@looks + [Look { time: now, concerns, culprits, labels }])
  prove if are_in_order(@looks) {
    are_in_order(old @looks) and all_ascend(old @clocks.running, now)
  }

  prove every at in 0..findings.size {
    if are_in_order(@looks) and start_of(:same(labels[at]), @looks) is some(start) {
      is_unique(labels, at) and concern_ages[at] >= now - start
    }
  }

  proof ages_are_true(
    ages, concern_ages, @clocks.running, findings, roles, seen, @looks, now, @grace,
  )
  ages
}

// Keeps the times of these processes alone, and starts those that have none.
fn keep_times(
  earlier: Map<Identity, MonotonicTime>,
  processes: [Identity],
  now: MonotonicTime,
) -> Map<Identity, MonotonicTime> {
  claim every process: Identity {
    result.get(process) == if processes.has(process) { earlier.get(process) else now } else { none }
  }

  Map.of(processes, process => (process, earlier.get(process) else now))
}

// A finding is at least as old as its process has been at fault.
fn raise_ages(
  edit ages: [Duration],
  findings: [Finding],
  seen: Snapshot,
  at_fault_since: Map<Identity, MonotonicTime>,
  now: MonotonicTime,
) {
  require ages.size == findings.size

  claim every at, finding in findings {
    ages[at]
      == if culprit_for(finding, seen) is some(process)
          and at_fault_since.get(process) is some(since) {
            max((old ages)[at], now - since)
          } else {
            (old ages)[at]
          }
  }

  for at, finding in findings {
    process = culprit_of(finding, seen) else continue
    since = at_fault_since.get(process) else panic("every culprit has a time")
    ages[at] = max(ages[at], now - since)
  }
}

// Trouble that moves from role to role could stay young forever, so after twice the grace period
// it's reported as it stands.
fn choose_due(
  take findings: List<Finding>,
  ages: [Duration],
  unmet_for: Duration,
  wrong_for: Duration,
  grace: Duration,
) -> List<Finding> {
  require ages.size == findings.size

  claim every at in 0..findings.size {
    if ages[at] >= grace { result.has(findings[at]) }
  }

  claim if unmet_for < grace * 2 and wrong_for < grace * 2 {
    every reported in result {
      any at in 0..findings.size { findings[at] == reported and ages[at] >= grace }
    }
  }

  claim every finding in result { findings.has(finding) }
  claim if unmet_for < grace * 2 and wrong_for < grace * 2 {
    result == overdue_of(findings, ages, grace)
  }

  claim result == overdue_of(findings, ages, grace)
    or result == findings
    or overdue_of(findings, ages, grace).is_empty()

  claim if overdue_of(findings, ages, grace).any(finding => not finding.is_doubt()) {
    result == overdue_of(findings, ages, grace)
  }

  // However its findings come and go, a site that stays broken isn't passed over in silence.
  claim if wrong_for >= grace * 2 and findings.any(finding => not finding.is_doubt()) {
    result.any(finding => not finding.is_doubt())
  }

  // There may be millions, so they aren't copied if they needn't be.
  if ages.all(age => age >= grace) { return findings }

  var overdue = List<Finding>()
  for at, finding in findings {
    if ages[at] >= grace { overdue.push(finding) }
  }

  if wrong_for >= grace * 2 and overdue.all(finding => finding.is_doubt()) { return findings }
  if unmet_for >= grace * 2 and overdue.is_empty() {
    return findings.filter(finding => finding.is_doubt())
  }

  overdue
}

// The process that's stopped, misplaced or extra, if the finding has one.
fn culprit_of(finding: Finding, seen: Snapshot) -> Identity? {
  claim result == culprit_for(finding, seen)

  if finding.is_doubt() { return none }
  if finding is :unfilled(_, at, _) | :extra(at, _) { seen.processes[at].id } else { none }
}
