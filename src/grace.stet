// Times each finding from one look to the next, and decides which have lasted long enough to
// report.
import ./audit { Finding }
import ./fit
import ./roster { Role }
import ./snapshot { Identity, Snapshot }

pub type Verdict = met | waiting | due(List<Finding>)

// What a finding is about. A process that keeps crashing has a new pid at every look, so a new
// finding takes over the clock of one that has just ended on the same topic.
type Topic = places(role: Size) | surplus(role: Size) | visibility

// A doubt never hands its clock to a mismatch, or an unreadable member's quick restart would count
// as a long vacancy.
data Concern { topic: Topic, is_doubt: Bool }

data Label { concern: Concern, process: Identity? }

pub type Timers {
  grace: Duration,
  // When each of the last look's findings began, earliest first. A role's vacancies share a label.
  began: Map<Label, Deque<MonotonicTime>> = Map(),
  unmet_since: MonotonicTime? = none,  // every look since then has had a finding
  wrong_since: MonotonicTime? = none,  // and every look since then, one that's more than a doubt
}

pub fn Timers.new(grace: Duration) -> Timers { Timers { grace } }

pub fn Timers.observe(
  edit self,
  roles: [Role],
  seen: Snapshot,
  findings: [Finding],
  now: MonotonicTime,
) -> Verdict {
  claim (result is :met) == findings.is_empty()

  ages = @carry_over(findings.map(finding => label_of(finding, roles, seen)), now)
  is_wrong = findings.any(finding => not finding.is_doubt())
  @unmet_since = if findings.is_empty() { none } else { @unmet_since else now }
  @wrong_since = if is_wrong { @wrong_since else now } else { none }
  if findings.is_empty() { return :met }

  unmet_for = now - (@unmet_since else now)
  wrong_for = now - (@wrong_since else now)
  due = choose_due(findings, ages, unmet_for, wrong_for, @grace)
  if due.is_empty() { :waiting } else { :due(due) }
}

// Trouble that moves from role to role could stay young forever, so after twice the grace period
// it's reported as it stands.
fn choose_due(
  findings: [Finding],
  ages: [Duration],
  unmet_for: Duration,
  wrong_for: Duration,
  grace: Duration,
) -> List<Finding> {
  require ages.size == findings.size

  claim every at in 0..findings.size {
    if ages[at] >= grace { result.has(findings[at]) }
  }

  claim if unmet_for < grace * 2 and wrong_for < grace * 2 {
    every reported in result {
      any at in 0..findings.size { findings[at] == reported and ages[at] >= grace }
    }
  }

  // However its findings come and go, a site that stays broken isn't passed over in silence.
  claim if wrong_for >= grace * 2 and findings.any(finding => not finding.is_doubt()) {
    result.any(finding => not finding.is_doubt())
  }

  var overdue = List<Finding>()
  for at, finding in findings {
    if ages[at] >= grace { overdue.push(finding) }
  }

  if wrong_for >= grace * 2 and overdue.all(finding => finding.is_doubt()) { return findings }
  if unmet_for >= grace * 2 and overdue.is_empty() {
    return findings.filter(finding => finding.is_doubt())
  }

  overdue
}

// Returns how long each of this look's findings has lasted, and forgets those that have ended.
fn Timers.carry_over(edit self, labels: [Label], now: MonotonicTime) -> List<Duration> {
  var earlier = replace(edit @began, Map())
  continued = labels.map(label => take_earliest(edit earlier, label))

  var ended = Map<Concern, Deque<MonotonicTime>>()
  for (time, label) in in_order_of_time(earlier) {
    ended.get_or_insert(label.concern, Deque()).push_back(time)
  }

  var ages = List<Duration>()
  for at, label in labels {
    time = continued[at] else take_earliest(edit ended, label.concern) else now
    @began.get_or_insert(label, Deque()).push_back(time)
    ages.push(now - time)
  }

  ages
}

fn take_earliest<K: Key + Copy>(
  edit times: Map<K, Deque<MonotonicTime>>,
  key: K,
) -> MonotonicTime? {
  edit queue = times.get(key) else return none
  queue.pop_front()
}

fn in_order_of_time(began: Map<Label, Deque<MonotonicTime>>) -> List<(MonotonicTime, Label)> {
  var entries = List<(MonotonicTime, Label)>()
  for label, times in began {
    for time in times { entries.push((time, label)) }
  }

  entries.sorted_by(entry => entry.0)
}

fn label_of(finding: Finding, roles: [Role], seen: Snapshot) -> Label {
  (topic, process): (Topic, Identity?) = match finding {
    :vacancy(role) => (:places(role), none)
    :unfilled(role, at, _) => (:places(role), seen.processes[at].id)
    :extra(at, _) => {
      role = roles.find_where(each_one => fit.answers_to(seen.processes[at], each_one))
        else panic("an extra answers to some role")
      (:surplus(role), seen.processes[at].id)
    }
    :unreadable(pid) => (:visibility, Identity { started: 0, pid })
    :hidden_processes => (:visibility, none)
  }

  Label { concern: Concern { topic, is_doubt: finding.is_doubt() }, process }
}
