// Times each finding from one look to the next, and decides which have lasted long enough to
// report.
import ./audit { Finding }
import ./fit
import ./roster { Role }
import ./snapshot { Identity, Snapshot }

pub type Verdict = met | waiting | due(List<Finding>)

// What a finding is about. A process that keeps crashing has a new pid at every look, so the clocks
// belong to the topic, and pass from one of its findings to the next. A surplus is of a program,
// which goes by the first role that has it.
type Topic = places(role: Size) | surplus(role: Size) | visibility

// A doubt never hands its clock to a mismatch, or an unreadable member's quick restart would count
// as a long vacancy.
data Concern { topic: Topic, is_doubt: Bool }

data Label { concern: Concern, process: Identity? }

type Clocks {
  // For each concern, since when every look has had one finding of it, since when two, and so on.
  running: Map<Concern, List<MonotonicTime>> = Map(),
  // Which of those each of the last look's findings had, earliest first. A role's vacancies share a
  // label.
  held: Map<Label, Deque<MonotonicTime>> = Map(),
}

pub type Timers {
  grace: Duration,
  clocks: Clocks = Clocks {},
  unmet_since: MonotonicTime? = none,  // every look since then has had a finding
  wrong_since: MonotonicTime? = none,  // and every look since then, one that's more than a doubt
}

pub fn Timers.new(grace: Duration) -> Timers { Timers { grace } }

pub fn Timers.observe(
  edit self,
  roles: [Role],
  seen: Snapshot,
  take findings: List<Finding>,
  now: MonotonicTime,
) -> Verdict {
  claim (result is :met) == findings.is_empty()

  concerns = findings.map(finding => concern_of(finding, roles, seen))
  ages = @clocks.carry_over(findings, concerns, seen, now)
  is_wrong = findings.any(finding => not finding.is_doubt())
  @unmet_since = if findings.is_empty() { none } else { @unmet_since else now }
  @wrong_since = if is_wrong { @wrong_since else now } else { none }
  if findings.is_empty() { return :met }

  unmet_for = now - (@unmet_since else now)
  wrong_for = now - (@wrong_since else now)
  due = choose_due(findings, ages, unmet_for, wrong_for, @grace)
  if due.is_empty() { :waiting } else { :due(due) }
}

// Trouble that moves from role to role could stay young forever, so after twice the grace period
// it's reported as it stands.
fn choose_due(
  take findings: List<Finding>,
  ages: [Duration],
  unmet_for: Duration,
  wrong_for: Duration,
  grace: Duration,
) -> List<Finding> {
  require ages.size == findings.size

  claim every at in 0..findings.size {
    if ages[at] >= grace { result.has(findings[at]) }
  }

  claim if unmet_for < grace * 2 and wrong_for < grace * 2 {
    every reported in result {
      any at in 0..findings.size { findings[at] == reported and ages[at] >= grace }
    }
  }

  // However its findings come and go, a site that stays broken isn't passed over in silence.
  claim if wrong_for >= grace * 2 and findings.any(finding => not finding.is_doubt()) {
    result.any(finding => not finding.is_doubt())
  }

  // There may be millions, so they aren't copied if they needn't be.
  if ages.all(age => age >= grace) { return findings }

  var overdue = List<Finding>()
  for at, finding in findings {
    if ages[at] >= grace { overdue.push(finding) }
  }

  if wrong_for >= grace * 2 and overdue.all(finding => finding.is_doubt()) { return findings }
  if unmet_for >= grace * 2 and overdue.is_empty() {
    return findings.filter(finding => finding.is_doubt())
  }

  overdue
}

// Returns how long each of this look's findings has lasted.
fn Clocks.carry_over(
  edit self,
  findings: [Finding],
  concerns: [Concern],
  seen: Snapshot,
  now: MonotonicTime,
) -> List<Duration> {
  order = by_seniority(replace(edit @held, Map()), findings, concerns, seen, now)
  times = deal_clocks(edit @running, concerns, order, now)
  for at in order {
    label = label_of(findings[at], concerns[at], seen)
    @held.get_or_insert(label, Deque()).push_back(times[at])
  }

  times.map(time => now - time)
}

// Gives each concern's earliest clocks to its findings, in this order, and starts new ones if there
// are too few. Returns each finding's clock. Those that are left over are forgotten.
fn deal_clocks(
  edit clocks: Map<Concern, List<MonotonicTime>>,
  concerns: [Concern],
  order: [Size],
  now: MonotonicTime,
) -> List<MonotonicTime> {
  earlier = replace(edit clocks, Map())
  var times = List.filled(concerns.size, now)
  for at in order {
    concern = concerns[at]
    edit dealt = clocks.get_or_insert(concern, [])
    if earlier.get(concern) is some(running) and dealt.size < running.size {
      times[at] = running[dealt.size]
    }

    dealt.push(times[at])
  }

  times
}

// Returns the findings' positions, the longest-standing first. A new finding stands where one that
// has just ended did. This only decides which of a concern's findings are due, and not how many.
fn by_seniority(
  take earlier: Map<Label, Deque<MonotonicTime>>,
  findings: [Finding],
  concerns: [Concern],
  seen: Snapshot,
  now: MonotonicTime,
) -> List<Size> {
  var since = List.filled_by(
    findings.size,
    at => take_earliest(edit earlier, label_of(findings[at], concerns[at], seen)),
  )

  var ended = Map<Concern, Deque<MonotonicTime>>()
  for (time, label) in in_order_of_time(earlier) {
    ended.get_or_insert(label.concern, Deque()).push_back(time)
  }

  for at, concern in concerns {
    if since[at] is none { since[at] = take_earliest(edit ended, concern) }
  }

  var order = List.filled_by(findings.size, at => Size(at))
  order.sort_by(at => since[at] else now)
  order
}

fn take_earliest<K: Key + Copy>(
  edit times: Map<K, Deque<MonotonicTime>>,
  key: K,
) -> MonotonicTime? {
  edit queue = times.get(key) else return none
  queue.pop_front()
}

fn in_order_of_time(began: Map<Label, Deque<MonotonicTime>>) -> List<(MonotonicTime, Label)> {
  var entries = List<(MonotonicTime, Label)>()
  for label, times in began {
    for time in times { entries.push((time, label)) }
  }

  entries.sorted_by(entry => entry.0)
}

fn concern_of(finding: Finding, roles: [Role], seen: Snapshot) -> Concern {
  topic: Topic = match finding {
    :vacancy(role) | :unfilled(role, _, _) => :places(role)
    :extra(at, _) => {
      role = roles.find_where(each_one => fit.runs_program(seen.processes[at], each_one.program))
        else panic("an extra answers to some role")
      :surplus(role)
    }
    :unreadable(_) | :hidden_processes => :visibility
  }

  Concern { topic, is_doubt: finding.is_doubt() }
}

fn label_of(finding: Finding, concern: Concern, seen: Snapshot) -> Label {
  process: Identity? = match finding {
    :unfilled(_, at, _) | :extra(at, _) => seen.processes[at].id
    :unreadable(pid) => Identity { started: 0, pid }
    :vacancy(_) | :hidden_processes => none
  }

  Label { concern, process }
}
