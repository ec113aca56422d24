import random
import ./report
import ./roll
import ./samples { locked, process, snapshot_of, trouble_in }
import ./snapshot { Process }

const two_roles = "role reader\nprogram tide\nfolder /srv\nrole writer\nprogram sign\ncount 2"

fn reader(pid: Int = 10) -> Process { process(pid, "tide", folder: "/srv") }

fn writers(count: Int = 2) -> List<Process> {
  List.filled_by(count, at => process(20 + at, "sign"))
}

// Looks once a second with a grace period of 10 seconds. Returns each change in what's reported.
fn changes(seconds: Int, running: fn(Int) -> List<Process>, text: Str = two_roles) -> List<Text> {
  roles = roster.parse(text)
  start = Clock.monotonic()
  var timers = Timers.new(10s), found = List<Text>(), last = "ok"
  for second in 0..seconds {
    seen = snapshot_of(running(second))
    findings = roll.call(roles, seen).findings
    said = match timers.observe(roles, seen, findings, start + 1s * second) {
      :met => "ok"
      :waiting => continue
      :due(due) => trouble_in(report.unmet(roles, seen, due, true)).join(" + ")
    }

    if said != last { found.push("{second} {said}") }
    last = said
  }

  found
}

test "a vacancy is reported once it has lasted the grace period, and no sooner" {
  expect changes(30, now => if 5 <= now < 15 { writers() } else { writers() + [reader()] }) == []
  expect changes(30, now => if 5 <= now < 16 { writers() } else { writers() + [reader()] })
    == ["15 vacant: reader: nobody fills 1 of 1 place", "16 ok"]
}

test "one good look starts the grace period again" {
  expect changes(100, now => if now % 10 == 0 { writers() + [reader()] } else { writers() }) == []
}

test "each place has its own clock" {
  expect changes(40, now => [reader()] + writers(if now < 25 { 1 } else { 0 })) == [
    "10 vacant: writer: nobody fills 1 of 2 places",
    "35 vacant: writer: nobody fills 2 of 2 places",
  ]
}

test "a hiccup isn't reported along with a lasting mismatch" {
  expect changes(60, now => writers(if 40 <= now < 45 { 3 } else { 2 }))
    == ["10 vacant: reader: nobody fills 1 of 1 place"]
}

test "a member that keeps restarting in the wrong folder is reported on time" {
  expect changes(
    11,
    now => writers() + if now % 3 == 0 { [] } else { [process(100 + now, "tide")] },
  ) == ["10 misplaced: reader: pid 110 isn't working in /srv"]
}

test "a duplicate that keeps restarting is reported on time" {
  expect changes(11, now => writers() + [reader(), reader(100 + now)])
    == ["10 extra: reader: pid 110 has no place"]
}

test "a newer extra doesn't take over the clock of one that's still there" {
  expect changes(14, now => {
    writers() + [reader(), reader(50)] + if now >= 8 { [reader(40)] } else { [] }
  }) == ["10 extra: reader: pid 50 has no place"]
}

test "a brief extra isn't reported beside a lasting one, however long that has lasted" {
  (start, pid) = (each(5, 15, 40), each(40, 60))
  expect changes(60, now => {
    writers() + [reader(), reader(50)] + if start <= now < start + 10 { [reader(pid)] } else { [] }
  }) == ["10 extra: reader: pid 50 has no place"]
}

test "a brief vacancy isn't reported beside its role's lasting fault" {
  start = each(5, 15, 40)
  stopped = process(30, "sign", state: :stopped)
  expect changes(
    60,
    now => [reader(), stopped] + writers(if start <= now < start + 10 { 0 } else { 1 }),
  ) == ["10 vacant: writer: pid 30 is stopped"]
}

test "a replacement counts from the oldest that it replaced, ahead of a newer extra" {
  expect changes(
    11,
    now => writers() + [reader()] + match now {
      0..=2 => [reader(30)]
      3..=4 => [reader(30), reader(40)]
      5..=7 => [reader(30), reader(40), reader(50)]
      else => [reader(40), reader(60)]
    },
  ) == ["10 extra: reader: pid 60 has no place"]
}

test "duplicates that overlap are reported on time" {
  // Each lasts seven seconds, and the next starts after five.
  expect changes(11, now => {
    writers()
      + [reader(), reader(100 + now / 5)]
      + if now >= 5 and now % 5 < 2 { [reader(99 + now / 5)] } else { [] }
  }) == ["10 extra: reader: pid 101 has no place"]
}

test "a role that's short all along is reported on time, however its places come and go" {
  text = "role reader\nprogram tide\nfolder /srv\ncount 2"
  expect changes(
    11,
    now => match now {
      0..=4 => [reader(), process(11, "tide")]
      5..=6 => [process(11, "tide")]
      7 => []
      else => [reader()]
    },
    text,
  ) == ["10 vacant: reader: nobody fills 1 of 2 places"]
}

test "a program that always has an extra is reported on time, whichever role that answers to" {
  text = "role north\nprogram sign\narguments -n\nrole south\nprogram sign\narguments -s"
  members = [process(2, "sign -n"), process(3, "sign -s")]
  expect changes(
    11,
    now => members + [process(100 + now, if now % 2 == 0 { "sign -n" } else { "sign -s" })],
    text,
  ) == ["10 extra: north: pid 110 has no place"]
}

test "trouble that keeps moving is reported after twice the grace period" {
  expect changes(21, now => if now % 2 == 0 { writers() } else { writers(1) + [reader()] })
    == ["20 vacant: reader: nobody fills 1 of 1 place"]
}

// It's an extra while the good reader is up, and has the reader's place while that's down.
test "a process that's at fault all along is reported on time, even beside another mismatch" {
  stray = each(process(5, "tide"), Process { ..reader(5), state: :stopped })
  expect changes(
    11,
    now => writers(1) + [stray] + if now % 4 < 2 { [] } else { [reader(100 + now / 4)] },
  )
    == [
      "10 vacant: writer: nobody fills 1 of 2 places + extra: reader: pid 5 has no place"
        + if stray.state is :stopped { ", and is stopped" } else { "" },
    ]
}

test "an unreadable member's quick restart isn't a mismatch" {
  expect changes(60, now => writers() + if 40 <= now < 43 { [] } else { [locked(reader())] })
    == ["10 unverified: reader: pid 10 has a working folder that can't be read"]
}

test "an unreadable member that keeps crashing is still reported" {
  expect changes(22, now => writers() + if now % 2 == 0 { [] } else { [locked(reader())] })
    == ["21 unverified: reader: pid 10 has a working folder that can't be read"]
}

test "of two processes that can't be read, the one that has lasted is named" {
  start = Clock.monotonic()
  seen = snapshot_of([])
  var timers = Timers.new(10s)
  expect timers.observe([], seen, [:unreadable(7)], start) == :waiting
  expect timers.observe([], seen, [:unreadable(4), :unreadable(7)], start + 10s)
    == :due([:unreadable(7)])
}

const two_bans = "role old\nprogram old\ncount 0\nholds-alone /log\nholds-alone /tide"

test "a brief backup is a hiccup, even beside a lasting intruder" {
  backup = process(5, "tar", holds: ["/log", "/tide"])
  expect changes(60, now => if 20 <= now < 30 { [backup] } else { [] }, two_bans) == []
  expect changes(
    60,
    now => [process(9, "cu", holds: ["/tide"])] + if 25 <= now < 35 { [backup] } else { [] },
    two_bans,
  ) == ["10 intruder: old: pid 9 (cu) has /tide open"]
}

test "an intruder that keeps being replaced is reported on time" {
  expect changes(11, now => [process(100 + now, "cu", holds: ["/tide"])], two_bans)
    == ["10 intruder: old: pid 110 (cu) has /tide open"]
}

test "an intruder's time is counted for each path" {
  expect changes(
    19,
    now => [process(9, "cu", holds: [if now < 8 { "/log" } else { "/tide" }])],
    two_bans,
  ) == ["18 intruder: old: pid 9 (cu) has /tide open"]
}

test "a ban's doubt is said once as processes come and go, and hands no time to an intruder" {
  expect changes(
    60,
    now => List.filled_by(1 + now % 3, at => locked(process(100 + now + at, "cron")))
      + if 40 <= now < 45 { [process(5, "tar", holds: ["/tide"])] } else { [] },
    "role old\nprogram old\ncount 0\nholds-alone /tide",
  ) == ["10 unverified: old: /tide may be open in a process that can't be read"]
}

type Staff = Int where 0 <= it <= 4
type Spell = Int where 1 <= it <= 12
type History = List<(Staff, Spell)> where it.size <= 8

test "as many vacancies are due as were there at every look of the grace period" (
  history: History,
) {
  roles = roster.parse("role writer\nprogram sign\ncount 4")
  start = Clock.monotonic()
  var timers = Timers.new(10s), empty = List<Int>()
  for (staff, seconds) in history {
    seen = snapshot_of(writers(staff))
    for _ in 0..seconds {
      empty.push(4 - staff)
      verdict =
        timers.observe(roles, seen, roll.call(roles, seen).findings, start + 1s * empty.size)
      lasting = if empty.size > 10 { empty.last_items(11).min() else 0 } else { 0 }
      expect (if verdict is :due(due) { due.size } else { 0 }) == lasting
    }
  }
}

// The rest compares drawn histories of every kind of finding with a model. The model has no clocks:
// it keeps every look, and reads back through them.

const mixed_roles = """
  role north
    program sign
    arguments -n
  role reader
    program tide
    folder /srv
    count 2
  role south
    program sign
    arguments -s
  """

// A finding, as the technician would name it: what's the matter, and with which pid, if any.
data Entry { matter: Text, pid: Int? = none, is_intruder: Bool = false }

data Page { second: Int, entries: List<Entry> }

fn entry_for(finding: Finding, seen: Snapshot) -> Entry {
  match finding {
    :vacancy(role) => Entry { matter: "role {role} is short" }
    :unfilled(role, at, flaws) => Entry {
      matter: if flaws == [:unread_folder] {
        "unsure of role {role}"
      } else {
        "role {role} is short"
      },
      pid: seen.processes[at].id.pid,
    }
    :extra(at, _) => Entry {
      matter: "an extra {seen.processes[at].name.utf8_lossy()}",
      pid: seen.processes[at].id.pid,
    }
    :intruder(ban, at) => Entry {
      matter: "an intruder on {ban}",
      pid: seen.processes[at].id.pid,
      is_intruder: true,
    }
    :ban_in_doubt(ban) => Entry { matter: "unsure of {ban}" }
    :unreadable(pid) => Entry { matter: "unsure of /proc", pid }
    :hidden_processes | :fleeting_processes => Entry { matter: "unsure of /proc" }
  }
}

fn Entry.is_unsure(self) -> Bool { @matter.starts_with("unsure") }

// It's about a process that's stopped, misplaced or extra.
fn Entry.is_fault(self) -> Bool { @pid is not none and not @is_unsure() and not @is_intruder }

// The fewest such entries at any look, back to one that's `seconds` before the latest.
fn lasting(diary: [Page], seconds: Int, is_counted: fn(Entry) -> Bool) -> Int {
  now = diary[diary.size - 1].second
  first = diary.find_last_where(page => now - page.second >= seconds) else return 0
  diary[first..].map(page => page.entries.count(is_counted)).min() else panic("there's a page")
}

// What's new at the latest look, if it has replaced something that was there for `seconds`.
fn heirs(diary: [Page], seconds: Int, matter: Text) -> List<Entry> {
  [.., before, latest] = diary else return []
  has_lost_one = before.entries.any(entry => {
    entry.matter == matter
      and not latest.entries.has(entry)
      and lasting(diary[..diary.size - 1], seconds, one => one == entry) > 0
  })

  latest.entries.filter(
    entry => has_lost_one and entry.matter == matter and not before.entries.has(entry)
  )
}

// Its process has been at fault all through `seconds`, though not always in this way.
fn has_shifted(entry: Entry, diary: [Page], seconds: Int) -> Bool {
  entry.is_fault()
    and lasting(diary, seconds, one => one.pid == entry.pid and one.is_fault()) > 0
    and lasting(diary, seconds, one => one == entry) == 0
}

fn expect_due(due: [Entry], diary: [Page], grace: Int) {
  current = diary[diary.size - 1].entries
  shifted = current.filter(entry => has_shifted(entry, diary, grace))
  persistent =
    shifted + current.filter(entry => lasting(diary, grace, one => one.matter == entry.matter) > 0)
  if persistent.all(entry => entry.is_unsure())
      and lasting(diary, 2 * grace, one => not one.is_unsure()) > 0 {
    expect due == current
  } else if persistent.is_empty() and lasting(diary, 2 * grace, _ => true) > 0 {
    expect due == current.filter(entry => entry.is_unsure())
  } else {
    expect due.all(entry => current.has(entry))
    expect shifted.all(entry => due.has(entry))
    for entry in current {
      // One that has shifted may be among those that have lasted, or on top of them.
      alike = due.filter(one => one.matter == entry.matter)
      lasted = lasting(diary, grace, one => one.matter == entry.matter)
      expect alike.count(one => not shifted.has(one)) <= lasted <= alike.size

      // A process that has been at fault all along is named, and not a newcomer in its place.
      expect due.count(one => one == entry) >= lasting(diary, grace, one => one == entry)

      successors = heirs(diary, grace, entry.matter)
      expect successors.is_empty() or due.any(one => successors.has(one))
    }
  }
}

fn newcomer(edit rng: random.Rng, pid: Int) -> Process {
  match rng.below(9) {
    0 => process(pid, "sign -n")
    1 => process(pid, "sign -s")
    2 => process(pid, "tide")
    3 => locked(reader(pid))
    4 => Process { ..reader(pid), state: :stopped }
    5 => process(pid, "cu", holds: ["/tide"])
    6 => process(pid, "tar", holds: ["/log", "/tide"])
    else => reader(pid)
  }
}

// Makes one random change to the machine. `pid` is one that hasn't been used.
fn disturb(edit rng: random.Rng, edit seen: Snapshot, pid: Int) {
  match rng.below(12) {
    0..=2 => seen.processes.push(newcomer(edit rng, pid))
    3 => seen.unreadable_pids = if rng.below(2) == 0 {
      []
    } else {
      seen.unreadable_pids.last_items(1) + [pid]
    }
    4 => seen.is_partial = rng.below(3) == 0
    5 => seen = healthy()
    _ if seen.processes.is_empty() => {}
    6..=8 => _ = seen.processes.remove(rng.below(seen.processes.size))
    9 => {
      edit member = seen.processes[rng.below(seen.processes.size)]
      member.state = if member.state is :running { :stopped } else { :running }
    }
    else => {
      ended = seen.processes.remove(rng.below(seen.processes.size))
      seen.processes.push(Process { ..ended, id: Identity { started: pid, pid } })
    }
  }
}

fn healthy() -> Snapshot {
  snapshot_of([process(2, "sign -n"), process(3, "sign -s"), reader(4), reader(5)])
}

test "what's due is what was there at every look of the grace period" (seed: u32) {
  var rng = random.new(seed)
  roles = roster.parse(each(mixed_roles, "{mixed_roles}\n{two_bans}"))
  grace = [0, 1, 4, 7][rng.below(4)]
  start = Clock.monotonic()
  var timers = Timers.new(1s * grace), seen = healthy(), diary = List<Page>(), second = 0
  for look in 0..60 {
    for change in 0..rng.below(3) { disturb(edit rng, edit seen, 100 + 2 * look + change) }
    second += [0, 1, 1, 1, 2, 5][rng.below(6)]
    findings = roll.call(roles, seen).findings
    diary.push(Page { second, entries: findings.map(finding => entry_for(finding, seen)) })
    verdict = timers.observe(roles, seen, findings, start + 1s * second)
    due: List<Finding> = if verdict is :due(some_due) { some_due } else { [] }
    expect_due(due.map(finding => entry_for(finding, seen)), diary, grace)
  }
}
