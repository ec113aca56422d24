import ./report
import ./roll
import ./samples { locked, process, snapshot_of }
import ./snapshot { Process }

const two_roles = "role reader\nprogram tide\nfolder /srv\nrole writer\nprogram sign\ncount 2"

fn reader(pid: Int = 10) -> Process { process(pid, "tide", folder: "/srv") }

fn writers(count: Int = 2) -> List<Process> {
  List.filled_by(count, at => process(20 + at, "sign"))
}

// Looks once a second with a grace period of 10 seconds. Returns each change in what's reported.
fn changes(seconds: Int, running: fn(Int) -> List<Process>, text: Str = two_roles) -> List<Text> {
  roles = roster.parse(text)
  start = Clock.monotonic()
  var timers = Timers.new(10s), found = List<Text>(), last = "ok"
  for second in 0..seconds {
    seen = snapshot_of(running(second))
    findings = roll.call(roles, seen).findings
    said = match timers.observe(roles, seen, findings, start + 1s * second) {
      :met => "ok"
      :waiting => continue
      :due(due) => report.unmet(roles, seen, due, true).lines.join(" + ")
    }

    if said != last { found.push("{second} {said}") }
    last = said
  }

  found
}

test "a vacancy is reported once it has lasted the grace period, and no sooner" {
  expect changes(30, now => if 5 <= now < 15 { writers() } else { writers() + [reader()] }) == []
  expect changes(30, now => if 5 <= now < 16 { writers() } else { writers() + [reader()] })
    == ["15 vacant: reader: nobody fills 1 of 1 place", "16 ok"]
}

test "one good look starts the grace period again" {
  expect changes(100, now => if now % 10 == 0 { writers() + [reader()] } else { writers() }) == []
}

test "each place has its own clock" {
  expect changes(40, now => [reader()] + writers(if now < 25 { 1 } else { 0 })) == [
    "10 vacant: writer: nobody fills 1 of 2 places",
    "35 vacant: writer: nobody fills 2 of 2 places",
  ]
}

test "a hiccup isn't reported along with a lasting mismatch" {
  expect changes(60, now => writers(if 40 <= now < 45 { 3 } else { 2 }))
    == ["10 vacant: reader: nobody fills 1 of 1 place"]
}

test "a member that keeps restarting in the wrong folder is reported on time" {
  expect changes(
    11,
    now => writers() + if now % 3 == 0 { [] } else { [process(100 + now, "tide")] },
  ) == ["10 misplaced: reader: pid 110 isn't working in /srv"]
}

test "a duplicate that keeps restarting is reported on time" {
  expect changes(11, now => writers() + [reader(), reader(100 + now)])
    == ["10 extra: reader: pid 110 has no place"]
}

test "a newer extra doesn't take over the clock of one that's still there" {
  expect changes(14, now => {
    writers() + [reader(), reader(50)] + if now >= 8 { [reader(40)] } else { [] }
  }) == ["10 extra: reader: pid 50 has no place"]
}

test "trouble that keeps moving is reported after twice the grace period" {
  expect changes(21, now => if now % 2 == 0 { writers() } else { writers(1) + [reader()] })
    == ["20 vacant: reader: nobody fills 1 of 1 place"]
}

test "an unreadable member's quick restart isn't a mismatch" {
  expect changes(60, now => writers() + if 40 <= now < 43 { [] } else { [locked(reader())] })
    == ["10 unverified: reader: pid 10 has a working folder that can't be read"]
}

test "an unreadable member that keeps crashing is still reported" {
  expect changes(22, now => writers() + if now % 2 == 0 { [] } else { [locked(reader())] })
    == ["21 unverified: reader: pid 10 has a working folder that can't be read"]
}

type Staff = Int where 0 <= it <= 4
type Spell = Int where 1 <= it <= 12
type History = List<(Staff, Spell)> where it.size <= 8

test "as many vacancies are due as were there at every look of the grace period" (
  history: History,
) {
  roles = roster.parse("role writer\nprogram sign\ncount 4")
  start = Clock.monotonic()
  var timers = Timers.new(10s), empty = List<Int>()
  for (staff, seconds) in history {
    seen = snapshot_of(writers(staff))
    for _ in 0..seconds {
      empty.push(4 - staff)
      verdict =
        timers.observe(roles, seen, roll.call(roles, seen).findings, start + 1s * empty.size)
      lasting = if empty.size > 10 { empty.last_items(11).min() else 0 } else { 0 }
      expect (if verdict is :due(due) { due.size } else { 0 }) == lasting
    }
  }
}
