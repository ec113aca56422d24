import random
import ./samples { locked, process, report_on, snapshot_of }
import ./snapshot { Process, Snapshot }

const causeway = """
  role logger
    program log
    writes-alone /log
  role writer
    program sign
    count 2
    folder /srv
  """

fn logger(pid: Int = 10) -> Process { process(pid, "log", writes: ["/log"]) }

fn writer(pid: Int) -> Process { process(pid, "sign", folder: "/srv") }

fn stopped(running: Process) -> Process { Process { ..running, state: :stopped } }

fn writers() -> List<Process> { [writer(11), writer(12)] }

fn healthy() -> List<Process> { [logger()] + writers() }

fn look_at(processes: [Process], unreadable_pids: [Int] = []) -> Report {
  report_on(causeway, Snapshot { ..snapshot_of(processes), unreadable_pids })
}

// The first report is printed, the last comes after the gap, and the others fall within it. No
// line stands for a grace period of its own.
fn missed_among(reports: [Report]) -> List<Line> {
  var backlog = Backlog.new(reports[0])
  for found in reports[1..reports.size - 1] { backlog.hold(found, []) }
  backlog.release(reports[reports.size - 1])
}

fn missed(looks: [List<Process>]) -> List<Text> {
  missed_among(looks.map(processes => look_at(processes))).map(line => line.text())
}

test "each trouble that comes and goes within a gap is kept, as it was when it fell due" {
  expect missed([
    healthy(),
    writers(),
    writers() + [process(13, "log")],
    healthy() + [process(14, "tee", writes: ["/log"])],
    [locked(logger())] + writers(),
    healthy() + [writer(15)],
    healthy(),
  ])
    == [
      "vacant: logger: nobody fills 1 of 1 place",
      "intruder: logger: pid 14 (tee) has /log open for writing",
      "unverified: logger: pid 10 has open files that can't be read, so may not hold /log",
      "extra: writer: pid 15 has no place",
    ]
}

test "a fault that goes on under changing pids isn't missed, whichever report tells of it" {
  restarts = [writers() + [process(20, "log")], writers(), writers() + [process(21, "log")]]
  expect missed(restarts + [healthy()]) == []
  expect missed([healthy()] + restarts + [writers()]) == []
}

test "trouble that keeps coming back alike is listed once, or not at all if it's told anyway" {
  relapses = [healthy(), healthy() + [writer(20)], healthy(), healthy() + [writer(21)], healthy()]
  expect missed(relapses) == ["extra: writer: pid 20 has no place"]
  expect missed([healthy() + [writer(19)]] + relapses) == []
  expect missed(relapses + [healthy() + [writer(22)]]) == []
}

test "another fault of a role that was reported and then mended is missed" {
  expect missed([[stopped(logger())] + writers(), healthy(), writers(), healthy()])
    == ["vacant: logger: nobody fills 1 of 1 place"]
}

test "trouble beside a lasting fault is missed, and that fault isn't said twice" {
  one_extra = healthy() + [writer(20)]
  expect missed([one_extra, one_extra + [writer(21)], one_extra])
    == ["extra: writer: pid 21 has no place"]
  expect missed([[logger(), writer(11)], [logger()], [logger(), writer(11)]])
    == ["vacant: writer: nobody fills 2 of 2 places"]
}

test "a fault isn't hidden by a later one that overlaps it" {
  astray = process(12, "sign")
  expect missed([
    healthy(),
    [logger(), stopped(writer(11)), writer(12)],
    [logger(), stopped(writer(11)), astray],
    [logger(), writer(11), astray],
  ]) == ["vacant: writer: pid 11 is stopped"]
}

test "a vacancy that comes back is listed at its largest, with a zombie and without" {
  zombie = process(20, "sign", state: :zombie)
  expect missed([
    healthy(),
    [logger(), writer(11)],
    [logger()],
    healthy(),
    [logger(), writer(11), zombie],
    healthy(),
  ])
    == [
      "vacant: writer: nobody fills 2 of 2 places",
      "vacant: writer: nobody fills 1 of 2 places (pid 20 is a zombie)",
    ]
}

test "one unreadable process is listed apart from the most that there were" {
  looks: List<List<Int>> = [[], [4], [], [5, 6], [], [7, 8, 9], []]
  expect missed_among(looks.map(pids => look_at(healthy(), pids))).map(line => line.text()) == [
    "unverified: logger: /log may be open in a process that can't be read",
    "unverified: pid 4 can't be read at all",
    "unverified: pids 7, 8, 9 can't be read at all",
  ]
}

fn newcomer(edit rng: random.Rng, pid: Int) -> Process {
  started = match rng.below(6) {
    0 => logger(pid)
    1 => process(pid, "log")
    2 => process(pid, "sign")
    3 => process(pid, "tee", writes: ["/log"])
    else => writer(pid)
  }

  match rng.below(6) {
    0 => stopped(started)
    1 => locked(started)
    else => started
  }
}

fn count_like(line: Line, lines: [Line]) -> Int {
  lines
    .filter(other => {
      other.trouble?.topic == line.trouble?.topic
        and (other.word is :unverified) == (line.word is :unverified)
    })
    .sum(other => other.trouble?.count else panic("only trouble has a topic"))
}

test "a gap never hides how much was wrong, and nothing is made up" (seed: u32) {
  var rng = random.new(seed), processes = healthy(), reports = List<Report>()
  for pid in 20..22 + rng.below(12) {
    processes.retain(_ => rng.below(5) > 0)
    if rng.below(4) > 0 { processes.push(newcomer(edit rng, pid)) }
    if rng.below(6) == 0 { processes = healthy() }
    reports.push(look_at(processes))
  }

  told = reports[0].lines + reports[reports.size - 1].lines
  earlier = missed_among(reports)
  for line in earlier {
    expect reports.any(found => found.lines.has(line)) and not told.has(line)
  }

  for found in reports {
    for line in found.lines.filter(line => line.word is not :present) {
      expect count_like(line, told + earlier) >= count_like(line, found.lines)
    }
  }
}
