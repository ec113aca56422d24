// Puts a roll call into words. Each line of trouble begins with vacant, extra, misplaced or
// unverified.
import printf
import ./audit { Finding }
import ./fit { Flaw }
import ./roster { Role }
import ./snapshot { Process, Snapshot }

pub table Outcome | exit_code: u8 | headline: Str {
  met             | 0             | "ok: the roster is met"
  unmet           | 1             | "mismatch: the roster isn't met"
  unverified      | 3             | "unsure: the roster can't be verified"
}

pub type Word = present | vacant | extra | misplaced | unverified | note

pub data Line { word: Word, detail: Text }

// A process chooses its own name, which mustn't be able to forge a line.
pub fn Line.text(self) -> Text { "{@word.name}: {printf.replace_control_chars(@detail)}" }

pub data Report { outcome: Outcome, lines: List<Line> }

pub fn Report.text(self) -> Text {
  "{@outcome.headline}\n" + @lines.map(line => "  {line.text()}\n").join("")
}

// A member that restarts within the grace period changes the attendance, but that's no news.
pub fn Report.is_news_after(self, earlier: Report) -> Bool {
  if @outcome is :met { earlier.outcome is not :met } else { self != earlier }
}

pub fn met(roles: [Role], seen: Snapshot, seats: [Size?]) -> Report {
  Report { outcome: :met, lines: attendance(roles, seen, seats) }
}

pub fn unmet(roles: [Role], seen: Snapshot, findings: [Finding], is_smallest: Bool) -> Report {
  outcome: Outcome = if findings.all(finding => finding.is_doubt()) { :unverified } else { :unmet }
  var lines = troubles(roles, seen, findings)
  if not is_smallest {
    lines.push(Line {
      word: :note,
      detail: "the search was cut short, so less than this may be wrong",
    })
  }

  Report { outcome, lines }
}

// Says who fills each role, for a roll call with no findings.
fn attendance(roles: [Role], seen: Snapshot, seats: [Size?]) -> List<Line> {
  var pids = List.filled(roles.size, List<Int>())
  for at, seat in seats {
    if seat is some(role) { pids[role].push(seen.processes[at].id.pid) }
  }

  var lines = List<Line>()
  for position, role in roles {
    if role.count > 0 {
      lines.push(Line { word: :present, detail: "{role.name}: {pid_list(pids[position])}" })
    }
  }

  lines
}

fn troubles(roles: [Role], seen: Snapshot, findings: [Finding]) -> List<Line> {
  var vacancies = Map<Size, Int>(), unreadable_pids = List<Int>(), details = List<Line>()
  for finding in findings {
    match finding {
      :vacancy(role) => vacancies.increment(role)
      :unfilled(role, at, flaws) => details += unfilled_lines(roles, seen, role, at, flaws)
      :extra(at, doubts) => details += extra_lines(roles, seen, at, doubts)
      :unreadable(pid) => unreadable_pids.push(pid)
      :hidden_processes =>
        details.push(Line { word: :unverified, detail: "/proc hides other users' processes" })
    }
  }

  var lines = vacancies.map((role, empty) => vacancy_line(roles[role], seen, empty)) + details
  if not unreadable_pids.is_empty() {
    lines.push(Line {
      word: :unverified,
      detail: "{pid_list(unreadable_pids)} can't be read at all",
    })
  }

  lines
}

fn vacancy_line(role: Role, seen: Snapshot, empty: Int) -> Line {
  var detail =
    "{role.name}: nobody fills {empty.with_commas()} of {role.count.with_noun("place", "places")}"
  zombie = seen.processes.last_where(process => {
    process.state is :zombie and fit.runs_program(process, role.program)
  })

  if zombie is some(process) { detail.add(" (pid {process.id.pid} is a zombie)") }
  Line { word: :vacant, detail }
}

fn unfilled_lines(
  roles: [Role],
  seen: Snapshot,
  role: Size,
  at: Size,
  flaws: [Flaw],
) -> List<Line> {
  var lines = List<Line>()
  faults = flaws.filter(flaw => not flaw.is_doubt())
  doubts = flaws.filter(flaw => flaw.is_doubt())
  if not faults.is_empty() {
    word: Word = if faults.has(:not_running) { :vacant } else { :misplaced }
    lines.push(Line { word, detail: "{roles[role].name}: {explain(roles, seen, at, faults)}" })
  }

  if not doubts.is_empty() {
    lines.push(Line {
      word: :unverified,
      detail: "{roles[role].name}: {explain(roles, seen, at, doubts)}",
    })
  }

  lines
}

fn extra_lines(roles: [Role], seen: Snapshot, at: Size, doubts: [Flaw]) -> List<Line> {
  process = seen.processes[at]
  names = roles.filter(role => fit.answers_to(process, role)).map(role => role.name).join(" or ")
  state = if process.state is :stopped { ", and is stopped" } else { "" }
  var lines: List<Line> = [
    Line { word: :extra, detail: "{names}: pid {process.id.pid} has no place{state}" },
  ]
  if not doubts.is_empty() {
    lines.push(Line { word: :unverified, detail: "{names}: {explain(roles, seen, at, doubts)}" })
  }

  lines
}

fn explain(roles: [Role], seen: Snapshot, at: Size, flaws: [Flaw]) -> Text {
  process = seen.processes[at]
  reasons = flaws.map(flaw => match flaw {
    :not_running => "is stopped"
    :wrong_parent(role) =>
      "has {parent_of(process, seen)} as its parent, not a member of {roles[role].name}"
    :wrong_folder(path) => "isn't working in {path}"
    :not_holding(path) => "doesn't hold {path} open"
    :missing_path(path) => "needs {path}, which doesn't exist"
    :unread_folder => "has a working folder that can't be read"
    :unread_files(path) => "has open files that can't be read, so may not hold {path}"
    :unread_path(path) => "needs {path}, which can't be looked up"
  })

  "pid {process.id.pid} {reasons.join("; ")}"
}

fn parent_of(process: Process, seen: Snapshot) -> Text {
  at = process.parent else return "pid {process.parent_pid}"
  "pid {process.parent_pid} ({seen.processes[at].name.utf8_lossy()})"
}

fn pid_list(pids: [Int]) -> Text {
  noun = if pids.size == 1 { "pid" } else { "pids" }
  "{noun} {pids.map(pid => "{pid}").join(", ")}"
}
