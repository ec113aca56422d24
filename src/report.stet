// Puts a roll call into words. Each line of trouble begins with vacant, extra, misplaced, intruder
// or unverified.
import printf
import ./audit { Finding }
import ./bans
import ./fit { Flaw }
import ./roster { BanId, Role }
import ./snapshot { Process, Snapshot }
import ./topics { Topic }

pub table Outcome | exit_code: u8 | headline: Str {
  met             | 0             | "ok: the roster is met"
  unmet           | 1             | "mismatch: the roster isn't met"
  unverified      | 3             | "unsure: the roster can't be verified"
}

pub type Word = present | vacant | extra | misplaced | intruder | unverified | note

// Every line has a `trouble`, apart from the notes and those that say who's present.
pub data Line { word: Word, detail: Text, trouble: Trouble? = none }

// What a line tells, for code that compares lines, so that none has to read the wording.
pub data Trouble {
  topic: Topic,
  gist: Gist,
  count: Int = 1,  // how many findings it tells of
  points_to_zombie: Bool = false,
}

// All that a line says, apart from its pids and any zombie. Lines with one gist are alike.
pub type Gist =
  | vacancy(role: Size, empty: Int)
  | unfit(role: Size, faults: List<Flaw>, wrong_parent_name: Text?)
  | extra(roles: List<Size>, is_stopped: Bool, breaches: List<Flaw>)
  | doubts(roles: List<Size>, flaws: List<Flaw>)  // of a member or an extra
  | intruder(ban: BanId, name: Text, is_writing: Bool)
  | ban_in_doubt(BanId)
  | unreadable
  | hidden_processes
  | fleeting_processes(programs: List<Text>)

// Leaves out the lines that aren't of trouble.
pub fn by_gist(lines: [Line]) -> Map<Gist, List<Line>> {
  var groups = Map<Gist, List<Line>>()
  for line in lines {
    if line.trouble is some(trouble) { groups.get_or_insert(trouble.gist, []).push(line) }
  }

  groups
}

// A process chooses its own name, which mustn't be able to forge a line.
pub fn Line.text(self) -> Text {
  claim result.starts_with(spelling(@word))
  claim not result.has('\n')
  claim if not @detail.chars.any(char => char.is_unsafe_to_print()) {
    result == spelling(@word) + @detail.bytes
  }

  "{@word.name}: {printf.replace_control_chars(@detail)}"
}

pub type Report { pub readonly outcome: Outcome, pub readonly lines: List<Line> }
  // The headline agrees with the lines below it.
  claim (@outcome is :unmet)
    == @lines.any(line => line.word is :vacant | :extra | :misplaced | :intruder)
  claim if @outcome is :met { @lines.all(line => line.word is :present) }
  claim if @outcome is not :met { not @lines.any(line => line.word is :present) }

pub fn Report.text(self) -> Text {
  claim result == opening(@outcome) + @lines.flat_map(line => "  {line.text()}\n".bytes)

  "{@outcome.headline}\n" + @lines.map(line => "  {line.text()}\n").join("")
}

// Follows a report, to tell of trouble that came and went in the gap before it.
pub fn postscript(missed: [Line]) -> Text {
  claim result == missed.flat_map(line => "  earlier: {line.text()}\n".bytes)

  missed.map(line => "  earlier: {line.text()}\n").join("")
}

// A member that restarts within the grace period changes the attendance, but that's no news.
pub fn Report.is_news_after(self, earlier: Report) -> Bool {
  claim result == not says_the_same(self, earlier)

  @outcome != earlier.outcome or (@outcome is not :met and @wording() != earlier.wording())
}

fn Report.wording(self) -> List<(Word, Text)> { @lines.map(line => (line.word, line.detail)) }

pub fn met(roles: [Role], seen: Snapshot, seats: [Size?]) -> Report {
  claim result.outcome is :met

  Report { outcome: :met, lines: attendance(roles, seen, seats) }
}

pub fn unmet(roles: [Role], seen: Snapshot, findings: [Finding], is_smallest: Bool) -> Report {
  claim tells(result, findings, roles, seen)
  claim result.lines.any(line => line.word is :note) == not is_smallest

  outcome: Outcome = if findings.all(finding => finding.is_doubt()) { :unverified } else { :unmet }
  var lines = troubles(roles, seen, findings)
  if not is_smallest {
    lines.push(Line {
      word: :note,
      detail: "the search was cut short, so less than this may be wrong",
    })
  }

  Report { outcome, lines }
}

// Says who fills each role, for a roll call with no findings.
fn attendance(roles: [Role], seen: Snapshot, seats: [Size?]) -> List<Line> {
  claim result.all(line => line.word is :present)

  var pids = List.filled(roles.size, List<Int>())
  for at, seat in seats {
    if seat is some(role) { pids[role].push(seen.processes[at].id.pid) }
  }

  var lines = List<Line>()
  for position, role in roles {
    if role.count > 0 {
      lines.push(Line { word: :present, detail: "{role.name}: {pid_list(pids[position])}" })
    }
  }

  lines
}

pub fn troubles(roles: [Role], seen: Snapshot, findings: [Finding]) -> List<Line> {
  claim every finding in findings { is_told(finding, result, findings, roles, seen) }
  claim every line in result { has_cause(line, findings, roles, seen) }

  var vacancies = Map<Size, Int>(), unreadable_pids = List<Int>(), details = List<Line>()
  for done, finding in findings {
    invariant every role: Size {
      (vacancies.get(role) else 0) == audit.vacancy_count(findings[..done], role)
    }

    invariant every role, _ in vacancies { findings.has(:vacancy(role)) }

    invariant every earlier in findings[..done] {
      earlier is :vacancy(_) | :unreadable(_) or is_told(earlier, details, findings, roles, seen)
    }

    match finding {
      :vacancy(role) => vacancies.increment(role)
      :unfilled(role, at, flaws) => details += unfilled_lines(roles, seen, role, at, flaws)
      :extra(at, flaws) => details += extra_lines(roles, seen, at, flaws)
      :intruder(ban, at) => details.push(intruder_line(roles, seen, ban, at))
      :ban_in_doubt(ban) => details.push(ban_doubt_line(roles, ban))
      :unreadable(pid) => unreadable_pids.push(pid)
      :hidden_processes => details.push(hidden_line())
      :fleeting_processes => details.push(fleeting_line(roles, seen))
    }
  }

  var lines = vacancies.map((role, empty) => vacancy_line(roles, seen, role, empty))
  prove every role, empty in vacancies {
    any line in lines {
      line.word is :vacant and counts_empty(line, roles[role], empty)
    }
  }

  prove every finding in findings {
    if finding is :vacancy(role) {
      vacancies.has(role) and is_told(finding, lines, findings, roles, seen)
    }
  }

  prove every line in lines { has_cause(line, findings, roles, seen) }
  lines += details

  prove every finding in findings {
    if finding is :unreadable(pid) { unreadable_pids.has(pid) }
  }

  if not unreadable_pids.is_empty() {
    prove findings.has(:unreadable(unreadable_pids[0]))
    lines.push(unreadable_line(unreadable_pids))
  }

  lines
}

fn unreadable_line(pids: [Int]) -> Line {
  claim result.word is :unverified
  claim every pid in pids { mentions(result, pid) }

  Line {
    word: :unverified,
    detail: "{pid_list(pids)} can't be read at all",
    trouble: Trouble { topic: :visibility, gist: :unreadable, count: pids.size },
  }
}

fn hidden_line() -> Line {
  claim result.word is :unverified and result.detail.starts_with("/proc hides")

  Line {
    word: :unverified,
    detail: "/proc hides other users' processes",
    trouble: Trouble { topic: :visibility, gist: :hidden_processes },
  }
}

// It has no pids, so that it stays the same as processes come and go.
fn fleeting_line(roles: [Role], seen: Snapshot) -> Line {
  claim result.word is :unverified and result.detail.starts_with("processes change")

  fleeting = seen.processes.filter(process => process.is_fleeting)
  var programs = List<Text>()
  for role in roles {
    if fleeting.any(process => fit.answers_to(process, role)) { programs.push_unique(role.program) }
  }

  Line {
    word: :unverified,
    detail: "processes change too quickly to be counted: {programs.join(", ")}",
    trouble: Trouble { topic: :visibility, gist: :fleeting_processes(programs) },
  }
}

fn vacancy_line(roles: [Role], seen: Snapshot, position: Size, empty: Int) -> Line {
  claim result.word is :vacant and counts_empty(result, roles[position], empty)

  role = roles[position]
  var detail =
    "{role.name}: nobody fills {empty.with_commas()} of {role.count.with_noun("place", "places")}"
  zombie = seen.processes.last_where(process => {
    process.state is :zombie and fit.runs_program(process, role.program)
  })

  if zombie is some(process) { detail.add(" (pid {process.id.pid} is a zombie)") }
  trouble = Trouble {
    topic: :places(position),
    gist: :vacancy(position, empty),
    count: empty,
    points_to_zombie: zombie is not none,
  }

  Line { word: :vacant, detail, trouble }
}

fn unfilled_lines(
  roles: [Role],
  seen: Snapshot,
  role: Size,
  at: Size,
  flaws: List<Flaw>,
) -> List<Line> {
  claim is_told(:unfilled(role, at, flaws), result, [], roles, seen)
  claim every line in result { has_cause(line, [:unfilled(role, at, flaws)], roles, seen) }

  var lines = List<Line>()
  topic = Topic.places(role)
  faults = flaws.filter(flaw => not flaw.is_doubt())
  if not faults.is_empty() {
    word: Word = if faults.has(:not_running) { :vacant } else { :misplaced }
    lines.push(Line {
      word,
      detail: "{roles[role].name}: {explain(roles, seen, at, faults)}",
      trouble: Trouble { topic, gist: :unfit(role, faults, wrong_parent_name(seen, at, faults)) },
    })
  }

  if doubt_line([role], roles[role].name, topic, roles, seen, at, flaws) is some(line) {
    lines.push(line)
  }

  lines
}

fn extra_lines(roles: [Role], seen: Snapshot, at: Size, flaws: List<Flaw>) -> List<Line> {
  claim is_told(:extra(at, flaws), result, [], roles, seen)
  claim every line in result { has_cause(line, [:extra(at, flaws)], roles, seen) }

  process = seen.processes[at]
  topic = topics.surplus_of(process, roles)
  answered = roles_of(process, roles)
  names = answered.map(role => roles[role].name).join(" or ")
  is_stopped = process.state is :stopped
  state = if is_stopped { ", and is stopped" } else { "" }
  breaches = flaws.filter(flaw => not flaw.is_doubt())
  reasons = breaches.map(flaw => "; {reason(flaw, process, roles, seen)}").join("")
  var lines: List<Line> = [
    Line {
      word: :extra,
      detail: "{names}: pid {process.id.pid} has no place{state}{reasons}",
      trouble: Trouble { topic, gist: :extra(answered, is_stopped, breaches) },
    },
  ]
  if doubt_line(answered, names, topic, roles, seen, at, flaws) is some(line) { lines.push(line) }
  lines
}

fn roles_of(process: Process, roles: [Role]) -> List<Size> {
  var answered = List<Size>()
  for position, role in roles {
    if fit.answers_to(process, role) { answered.push(position) }
  }

  answered
}

// Says what couldn't be checked about a member or an extra. `names` names its `own_roles`.
fn doubt_line(
  own_roles: [Size],
  names: Str,
  topic: Topic,
  roles: [Role],
  seen: Snapshot,
  at: Size,
  flaws: [Flaw],
) -> Line? {
  claim (result is not none) == flaws.any(flaw => flaw.is_doubt())
  claim if result is some(line) {
    line.word is :unverified
      and (names.bytes + ": ".bytes + pid_of(at, seen)).is_prefix_of(line.detail.bytes)
      and line.detail.bytes.contains(pid_of(at, seen))
  }

  doubts = flaws.filter(flaw => flaw.is_doubt())
  if doubts.is_empty() { return none }
  Line {
    word: :unverified,
    detail: "{names}: {explain(roles, seen, at, doubts)}",
    trouble: Trouble { topic, gist: :doubts(own_roles, doubts) },
  }
}

fn intruder_line(roles: [Role], seen: Snapshot, ban: BanId, at: Size) -> Line {
  claim result.word is :intruder and names_intruder(result, ban, at, roles, seen)

  process = seen.processes[at]
  path = bans.ban_at(ban, roles).path
  is_writing = seen.target(path) is :found(file) and process.written_files.has(file)
  how = if is_writing { " for writing" } else { "" }
  who = "pid {process.id.pid} ({process.name.utf8_lossy()})"
  Line {
    word: :intruder,
    detail: "{roles[ban.role].name}: {who} has {path} open{how}",
    trouble: Trouble { topic: :ban(ban), gist: :intruder(ban, printed_name(process), is_writing) },
  }
}

// It has no pids, so that it stays the same as processes come and go.
fn ban_doubt_line(roles: [Role], ban: BanId) -> Line {
  claim result.word is :unverified and doubts_ban(result, ban, roles)

  path = bans.ban_at(ban, roles).path
  Line {
    word: :unverified,
    detail: "{roles[ban.role].name}: {path} may be open in a process that can't be read",
    trouble: Trouble { topic: :ban(ban), gist: :ban_in_doubt(ban) },
  }
}

fn explain(roles: [Role], seen: Snapshot, at: Size, flaws: [Flaw]) -> Text {
  claim result.starts_with(pid_of(at, seen))

  process = seen.processes[at]
  reasons = flaws.map(flaw => reason(flaw, process, roles, seen))
  "pid {process.id.pid} {reasons.join("; ")}"
}

fn reason(flaw: Flaw, process: Process, roles: [Role], seen: Snapshot) -> Text {
  match flaw {
    :not_running => "is stopped"
    :wrong_parent(role) =>
      "has {parent_of(process, seen)} as its parent, not a member of {roles[role].name}"
    :wrong_folder(path) => "isn't working in {path}"
    :not_holding(path) => "doesn't hold {path} open"
    :not_writing(path) => "doesn't hold {path} open for writing"
    :missing_path(path) => "needs {path}, which doesn't exist"
    :breaking(ban) => "has {bans.ban_at(ban, roles).path} open, which is {roles[ban.role].name}'s"
    :unread_folder => "has a working folder that can't be read"
    :unread_files(path) => "has open files that can't be read, so may not hold {path}"
    :unread_path(path) => "needs {path}, which can't be looked up"
  }
}

fn parent_of(process: Process, seen: Snapshot) -> Text {
  at = process.parent else return "pid {process.parent_pid}"
  "pid {process.parent_pid} ({seen.processes[at].name.utf8_lossy()})"
}

fn wrong_parent_name(seen: Snapshot, at: Size, faults: [Flaw]) -> Text? {
  if not faults.any(flaw => flaw is :wrong_parent(_)) { return none }
  printed_name(seen.processes[try seen.processes[at].parent])
}

fn printed_name(process: Process) -> Text {
  printf.replace_control_chars(process.name.utf8_lossy())
}

fn pid_list(pids: [Int]) -> Text {
  claim every pid in pids { result.contains(signed_decimal(pid)) }

  noun = if pids.size == 1 { "pid" } else { "pids" }
  "{noun} {pids.map(pid => "{pid}").join(", ")}"
}

// The rest says, for the claims, what a report has to tell. It follows the README.

// Each finding is there under the right word, no line is there without cause, and it's a mismatch
// unless every finding is only a doubt.
pub spec fn tells(report: Report, findings: [Finding], roles: [Role], seen: Snapshot) -> Bool {
  report.outcome is not :met
    and (report.outcome is :unmet) == findings.any(finding => not finding.is_doubt())
    and (every finding in findings { is_told(finding, report.lines, findings, roles, seen) })
    and every line in report.lines { line.word is :note or has_cause(line, findings, roles, seen) }
}

spec fn is_told(
  finding: Finding,
  lines: [Line],
  all: [Finding],
  roles: [Role],
  seen: Snapshot,
) -> Bool {
  every word: Word {
    if calls_for(finding, word) {
      any line in lines {
        line.word == word and is_about(line, finding, all, roles, seen)
      }
    }
  }
}

spec fn has_cause(line: Line, findings: [Finding], roles: [Role], seen: Snapshot) -> Bool {
  any finding in findings {
    calls_for(finding, line.word) and is_about(line, finding, findings, roles, seen)
  }
}

spec fn calls_for(finding: Finding, word: Word) -> Bool {
  match finding {
    :vacancy(_) => word is :vacant
    :unfilled(_, _, flaws) => match word {
      :vacant => flaws.has(:not_running)
      :misplaced => not flaws.has(:not_running) and flaws.any(flaw => not flaw.is_doubt())
      :unverified => flaws.any(flaw => flaw.is_doubt())
      :present | :extra | :intruder | :note => false
    }
    :extra(_, flaws) =>
      word is :extra or (word is :unverified and flaws.any(flaw => flaw.is_doubt()))
    :intruder(_, _) => word is :intruder
    :ban_in_doubt(_) | :unreadable(_) | :hidden_processes | :fleeting_processes =>
      word is :unverified
  }
}

spec fn is_about(
  line: Line,
  finding: Finding,
  all: [Finding],
  roles: [Role],
  seen: Snapshot,
) -> Bool {
  match finding {
    :vacancy(role) =>
      role < roles.size and counts_empty(line, roles[role], audit.vacancy_count(all, role))
    :unfilled(role, at, _) => role < roles.size
      and (roles[role].name.bytes + ": ".bytes + pid_of(at, seen)).is_prefix_of(line.detail.bytes)
    :extra(at, _) => line.detail.bytes.contains(pid_of(at, seen))
    :intruder(ban, at) => names_intruder(line, ban, at, roles, seen)
    :ban_in_doubt(ban) => doubts_ban(line, ban, roles)
    :unreadable(pid) => mentions(line, pid)
    :hidden_processes => line.detail.starts_with("/proc hides")
    :fleeting_processes => line.detail.starts_with("processes change")
  }
}

spec fn mentions(line: Line, pid: Int) -> Bool {
  opaque
  line.detail.contains(signed_decimal(pid))
}

spec fn names_intruder(line: Line, ban: BanId, at: Int, roles: [Role], seen: Snapshot) -> Bool {
  opaque
  owner = roles.get(ban.role) else return false
  banned = owner.bans.get(ban.at) else return false
  (owner.name.bytes + ": ".bytes + pid_of(at, seen)).is_prefix_of(line.detail.bytes)
    and line.detail.bytes.contains(banned.path.bytes)
}

spec fn doubts_ban(line: Line, ban: BanId, roles: [Role]) -> Bool {
  opaque
  owner = roles.get(ban.role) else return false
  banned = owner.bans.get(ban.at) else return false
  line.detail.bytes
    == owner.name.bytes
      + ": ".bytes
      + banned.path.bytes
      + " may be open in a process that can't be read".bytes
}

spec fn counts_empty(line: Line, role: Role, empty: Int) -> Bool {
  (
    role.name.bytes + ": nobody fills ".bytes + decimal_with_commas(empty) + " of ".bytes
  ).is_prefix_of(line.detail.bytes)
}

spec fn pid_of(at: Int, seen: Snapshot) -> [u8] {
  process = seen.processes.get(at) else return []
  "pid ".bytes + signed_decimal(process.id.pid) + " ".bytes
}

spec fn spelling(word: Word) -> [u8] {
  match word {
    :present => "present: "
    :vacant => "vacant: "
    :extra => "extra: "
    :misplaced => "misplaced: "
    :intruder => "intruder: "
    :unverified => "unverified: "
    :note => "note: "
  }
}

spec fn opening(outcome: Outcome) -> [u8] {
  match outcome {
    :met => "ok: the roster is met\n"
    :unmet => "mismatch: the roster isn't met\n"
    :unverified => "unsure: the roster can't be verified\n"
  }
}

pub spec fn says_the_same(report: Report, earlier: Report) -> Bool {
  report.outcome == earlier.outcome
    and (report.outcome is :met
      or report.lines.map(line => (line.word, line.detail))
        == earlier.lines.map(line => (line.word, line.detail)))
}
