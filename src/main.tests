// These tests run the real main on a fake /proc. The scripts in test/ use real processes.
import clock { FakeClock }
import random
import shlex
import sim
import system { FakeDisk, FakeEnv, FakeLog, FakeStdout }
import tasks
import ./fake_proc { boot, end, set_state, start, wait, write }
import ./samples
import ./sites

with Env = FakeEnv.new(),
  Fs, Disk, FileInfo, FileControl = FakeDisk.new(),
  Stdout, Console = FakeStdout.new(),
  Log = FakeLog.new()

const causeway = """
  role reader
    program tide
    holds /srv/tide
  role writer
    program sign
    count 2
    parent reader
  """

const all_present = """
  ok: the roster is met
    present: reader: pid 10
    present: writer: pids 11, 12

  """

fn open_causeway() {
  boot()
  write("/etc/roster", causeway)
  start(10, "tide", holds: ["/srv/tide"])
  start(11, "sign", parent: 10)
  start(12, "sign", parent: 10)
}

// Returns the exit code and the output.
fn rollcall(arguments: Str) -> (u8, Text) {
  Env.arguments = shlex.split(arguments) else panic("the quotes are closed")
  exit_code = main()
  (exit_code, Stdout.out.utf8_lossy())
}

test "a roster that's met exits with 0" {
  open_causeway()
  expect rollcall("check /etc/roster") == (0, all_present)
}

test "a mismatch exits with 1, even beside something unverified" {
  open_causeway()
  end(12)
  Fs.denied = ["/proc/1/stat"]
  expected = """
    mismatch: the roster isn't met
      vacant: writer: nobody fills 1 of 2 places
      unverified: pid 1 can't be read at all

    """
  expect rollcall("check /etc/roster") == (1, expected)
}

test "a member that can't be read exits with 3" {
  open_causeway()
  Fs.denied = ["/proc/10/fd"]
  expected = """
    unsure: the roster can't be verified
      unverified: reader: pid 10 has open files that can't be read, so may not hold /srv/tide

    """
  expect rollcall("check /etc/roster") == (3, expected)
}

test "a /proc that hides other users' processes exits with 3" {
  open_causeway()
  end(1)
  expect rollcall("check /etc/roster")
    == (
      3,
      "unsure: the roster can't be verified\n  unverified: /proc hides other users' processes\n",
    )
}

test "a drawn site gets the exit code and the headline that the model gives it" (seed: u32) {
  var rng = random.new(seed)
  var site = sites.random_site(edit rng, has_bans: each(false, true))
  for edit worker in site.workers {
    if rng.below(8) == 0 { worker.is_readable = false }
  }

  boot()
  fake_proc.staff(site)
  write("/etc/roster", sites.shuffled_roster(edit rng, site))

  (exit_code, output) = rollcall("check /etc/roster --grace 2s")
  words = output.lines().map(line => line.trim().cut(':').0)
  if sites.can_be_met(site) {
    expect exit_code == 0 and words[0] == "ok"
    expect words[1..] == site.wishes.map(_ => "present")
  } else if sites.might_be_met(site) {
    expect exit_code == 3 and words[0] == "unsure"
    expect words.size > 1 and words[1..].all(word => word == "unverified")
  } else {
    expect exit_code == 1 and words[0] == "mismatch"
    expect words[1..].any(word => word is "vacant" | "extra" | "misplaced" | "intruder")
  }
}

test "a report that's lost exits with 2" {
  open_causeway()
  Stdout.write_unbuffered.answer_next(:failed(:full))
  expect rollcall("{each("check", "watch")} /etc/roster") == (2, "")
}

test "a roster that's missing or has a mistake exits with 2" {
  expect rollcall("check /etc/roster") == (2, "")
  write("/etc/roster", "")
  expect rollcall("check /etc/roster") == (2, "")
  write("/etc/roster", "role a\nprogram a\nparent b\n")
  expect rollcall("check /etc/roster") == (2, "")
  expect Log.lines == [
    "rollcall: /etc/roster: no such file or folder",
    "rollcall: /etc/roster: there are no roles",
    "rollcall: /etc/roster:3: there's no role b",
  ]
}

test "a machine with no /proc exits with 2" {
  write("/etc/roster", causeway)
  io.make_folders("/proc")
  expect rollcall("check /etc/roster") == (2, "")
  expect Log.lines == ["rollcall: can't list the processes: /proc isn't mounted"]
}

// Returns the exit code, and the output or else the error.
fn check_now(lines: [Str]) -> (u8, Text) {
  boot()
  write("/etc/roster", lines.join("\n"))
  (exit_code, output) = rollcall("check /etc/roster --grace 0s")
  (exit_code, output + Log.lines.join(""))
}

fn all_vacant(names: [Str]) -> (u8, Text) {
  lines = names.map(name => "  vacant: {name}: nobody fills 1 of 1 place\n")
  (1, "mismatch: the roster isn't met\n{lines.join("")}")
}

test "a role may both hold and write a file alone, and another may read what one writes" {
  expect check_now([
    "role writer\nprogram writer\nholds-alone /no/sign\nwrites-alone /no/sign",
    "role logger\nprogram logger\nwrites-alone /no/tide.log",
    "role viewer\nprogram viewer\nholds /no/tide.log",
  ]) == all_vacant(["logger", "viewer", "writer"])
}

test "a retired role's ban only clashes with a role that has places" {
  (count, expected) = each(
    (0, (0, "ok: the roster is met\n")),
    (
      1,
      (
        2,
        "rollcall: /etc/roster:8: role terminal has to hold /no/gauge, but role old-reader bans that",
      ),
    ),
  )
  (exit_code, output) = check_now([
    "role old-reader\nprogram reader\ncount 0\nholds-alone /no/gauge",
    "role terminal\nprogram terminal\ncount {count}\nholds /no/gauge",
  ])
  expect exit_code == expected.0 and output == expected.1
}

test "two roles that write a file alone both have to share it" {
  expect check_now([
    "role logger\nprogram logger\nwrites-alone /no/tide.log\nshares-with wrapper",
    "role wrapper\nprogram wrapper\nwrites-alone /no/tide.log",
  ])
    == (
      2,
      "rollcall: /etc/roster:3: role logger has to write /no/tide.log, but role wrapper bans that",
    )
}

const sharing_reader = "role reader\nprogram reader\nholds-alone /no/gauge\nshares-with writer"

test "a role may hold what's shared with it" {
  expect check_now([sharing_reader, "role writer\nprogram writer\nparent reader\nholds /no/gauge"])
    == all_vacant(["reader", "writer"])
}

test "a role can't pass on what's shared with it" {
  expect check_now([
    sharing_reader,
    "role writer\nprogram writer\nholds /no/gauge\nshares-with viewer",
    "role viewer\nprogram viewer\nholds /no/gauge",
  ])
    == (2, "rollcall: /etc/roster:11: role viewer has to hold /no/gauge, but role reader bans that")
}

test "sharing with a role that isn't there exits with 2" {
  expect check_now([sharing_reader]) == (2, "rollcall: /etc/roster:4: there's no role writer")
}

test "two spellings of one path aren't refused" {
  expect check_now([
    "role north\nprogram writer\nholds-alone /no/sign",
    "role south\nprogram writer\nholds-alone /no/./sign",
  ]) == all_vacant(["north", "south"])
}

test "two names for one file show up at the look" {
  start(10, "tide", holds: ["/srv/tide"])
  start(11, "view", holds: ["/srv/tide"])
  expect check_now([
    "role reader\nprogram tide\nholds-alone /srv/tide",
    "role viewer\nprogram view\nholds /srv/./tide",
  ])
    == (
      1,
      "mismatch: the roster isn't met\n  misplaced: viewer: pid 11 has /srv/tide open, which is reader's\n",
    )
}

test "every place of an empty site is vacant, under a ban or in a large pool" {
  (text, lines) = each(
    (
      "role logger\nprogram log\nwrites-alone /no/tide.log\nrole sign\nprogram sign\ncount 2",
      ["logger: nobody fills 1 of 1 place", "sign: nobody fills 2 of 2 places"],
    ),
    (
      "role sign\nprogram sign\nrole worker\nprogram work\ncount 1000\nholds /dev/null",
      ["sign: nobody fills 1 of 1 place", "worker: nobody fills 1,000 of 1,000 places"],
    ),
    (
      "role sign\nprogram script\narguments 2\nrole logger\nprogram script\narguments 1",
      ["logger: nobody fills 1 of 1 place", "sign: nobody fills 1 of 1 place"],
    ),
  )
  boot()
  write("/etc/roster", text)
  expect rollcall("check /etc/roster --grace 300ms --interval 50ms {each("", "--gap 5s")}")
    == (1, "mismatch: the roster isn't met\n  vacant: {lines[0]}\n  vacant: {lines[1]}\n")
}

test "families that are all missing are vacant in order of name" {
  (family_count, setting, child_program, brood) =
    each((40, "folder", "sign", 1), (20, "holds", "tide", 4))
  numbers = List.filled_by(family_count, at => (at + 1).zero_pad(2))
  places = brood.with_noun("place", "places")
  (exit_code, output) = check_now([
    numbers.reversed()
      .map(number => """
        role reader-{number}
          program tide
          {setting} /no/{number}
        role writer-{number}
          program {child_program}
          count {brood}
          parent reader-{number}
        """)
      .join("\n"),
  ])
  expect exit_code == 1
  expect output.lines()[1..].map(line => copy line)
    == numbers.map(number => "  vacant: reader-{number}: nobody fills 1 of 1 place")
      + numbers.map(number => "  vacant: writer-{number}: nobody fills {brood} of {places}")
}

test "a retired role whose banned path doesn't exist is met" {
  expect check_now(["role terminal\nprogram terminal\ncount 0\nholds-alone /no/port"])
    == (0, "ok: the roster is met\n")
}

test "a check waits no longer than it has to" {
  sim.set_max_delay(0ms)
  (options, is_met, expected) = each(
    ("", true, 0s),
    ("", false, 10s),
    ("--grace 0s", false, 0s),
    ("--grace 1m --interval 25s", false, 75s),
  )
  open_causeway()
  if not is_met { end(12) }
  began = Clock.monotonic()
  expect rollcall("check /etc/roster {options}").0 == if is_met { 0 } else { 1 }
  expect Clock.monotonic() - began == expected
}

test "a member that comes back within the grace period passes the check" {
  open_causeway()
  end(12)
  (result, _) = tasks.all(
    () => rollcall("check /etc/roster"),
    () => {
      _ = tasks.sleep(9.5s)
      start(12, "sign", parent: 10)
    },
  )
  expect result == (0, all_present)
}

test "a grace period or an interval that makes no sense exits with 2" {
  open_causeway()
  option = each("--grace=-1s", "--grace soon", "--interval 0s")
  expect rollcall("check /etc/roster {option}") == (2, "")
}

// Watches the causeway while `events` runs, and returns the output without its dates.
fn watch_during(events: concurrent fn() fails io.Error, options: Str = "") -> Text {
  sim.set_max_delay(0ms)
  open_causeway()
  watch_site_during(events, options)
}

// The same, for a site that has been laid out already.
fn watch_site_during(events: concurrent fn() fails io.Error, options: Str) -> Text {
  today = time.format_ms(Clock.now()).cut('T').0
  ((_, output), _) = tasks.race(
    () => rollcall("watch /etc/roster {options}"),
    () => {
      events() catch e { panic("the fake /proc wasn't changed: {e}") }
    },
  )
  output.replace("{today}T", "")
}

test "a watch prints each lasting change once, and no hiccup" {
  output = watch_during(() => {
    wait(4.5s)
    end(12)
    wait(5s)
    start(13, "sign", parent: 10)
    wait(20s)
    start(14, "tide", holds: ["/srv/tide"])
    wait(60s)
    end(14)
    wait(60s)
  })

  expect output == """
    09:00:00.000Z ok: the roster is met
      present: reader: pid 10
      present: writer: pids 11, 12
    09:00:40.000Z mismatch: the roster isn't met
      extra: reader: pid 14 has no place
    09:01:30.000Z ok: the roster is met
      present: reader: pid 10
      present: writer: pids 11, 13

    """
}

test "a watch notices that a held file has been replaced" {
  output = watch_during(() => {
    wait(500ms)
    io.rename("/srv/tide", "/srv/tide.old")
    io.remove("/proc/10/fd/0")
    fake_proc.link("/proc/10/fd/0", "/srv/tide.old")
    write("/srv/tide", "")
    wait(20s)
  })

  expect output.ends_with("misplaced: reader: pid 10 doesn't hold /srv/tide open\n")
}

// The roster wants two writers.
type Writers = Int where 0 <= it <= 3
type Spell = Int where 1 <= it <= 5
type Shifts = List<(Writers, Spell)> where it.size <= 10

// What a watch with a grace period of 3 seconds has to say, given the writers at each second so
// far.
fn status_after(writers: [Int]) -> Text? {
  now = writers[writers.size - 1]
  if now == 2 { return all_present }

  recent = writers.last_items(4)
  is_restless = writers.size >= 7 and not writers.last_items(7).has(2)
  lasting = if recent.all(count => count < 2) {
    try recent.max()
  } else if recent.all(count => count == 3) or is_restless {
    now
  } else {
    return none
  }

  "mismatch: the roster isn't met\n  {line_for(lasting)}\n"
}

fn line_for(writer_count: Int) -> Text {
  if writer_count == 3 { return "extra: writer: pid 13 has no place" }
  "vacant: writer: nobody fills {2 - writer_count} of 2 places"
}

fn writers_in(shifts: Shifts) -> List<Int> {
  var writers: List<Int> = [2]
  for (count, seconds) in shifts { writers.grow_by(seconds, count) }
  writers
}

// The writers change half a second before each look.
fn watch_writers(writers: [Int], options: Str) -> Text {
  watch_during(() => {
    wait(500ms)
    for second in 1..writers.size {
      for at in writers[second]..writers[second - 1] { end(11 + at) }
      for at in writers[second - 1]..writers[second] { start(11 + at, "sign", parent: 10) }
      wait(1s)
    }
  }, options)
}

test "a watch prints every change in a drawn history, at its time, and nothing else" (
  shifts: Shifts,
) {
  writers = writers_in(shifts)
  output = watch_writers(writers, "--grace 3s")

  var expected = "", last_status = ""
  for second in 0..writers.size {
    status = status_after(writers[..second + 1]) else continue
    if status != last_status { expected.add("09:00:{second.zero_pad(2)}.000Z {status}") }
    last_status = status
  }

  expect output == expected
}

const logger_and_writers = """
  role logger
    program rc-no-logger
    holds /no-such-site/tide.log
  role writer
    program rc-no-writer
    count 2
  """

const no_terminal = "role terminal\nprogram rc-no-terminal\ncount 0"

test "a check ignores the gap" {
  sim.set_max_delay(0ms)
  (options, duration) =
    each(("--grace 0s --gap 5m", 0s), ("--gap 1h30m --grace 300ms --interval 100ms", 300ms))
  boot()
  write("/etc/roster", logger_and_writers)
  expected = """
    mismatch: the roster isn't met
      vacant: logger: nobody fills 1 of 1 place
      vacant: writer: nobody fills 2 of 2 places

    """
  began = Clock.monotonic()
  expect rollcall("check /etc/roster {options}") == (1, expected)
  expect Clock.monotonic() - began == duration
}

test "a gap may be 0s" {
  boot()
  write("/etc/roster", no_terminal)
  expect rollcall("check /etc/roster --grace 0s --gap 0s") == (0, "ok: the roster is met\n")
}

test "a gap that's missing, negative or no length of time exits with 2" {
  boot()
  write("/etc/roster", no_terminal)
  option = each("--gap -1s", "--gap=-1s", "--gap soon", "--gap")
  expect rollcall("{each("check", "watch")} /etc/roster {option}") == (2, "")
  expect Log.lines.size == 1 and Log.lines[0].starts_with("rollcall: --gap ")
}

test "a gap doesn't hold back a mistake in the roster" {
  write("/etc/roster", "role writer\nprogram rc-no-writer\nparent gauge-reader")
  expect rollcall("watch /etc/roster --gap 5m") == (2, "")
  expect Log.lines == ["rollcall: /etc/roster:3: there's no role gauge-reader"]
}

fn start_logger_without_log() {
  sim.set_max_delay(0ms)
  boot()
  write("/etc/roster", "role logger\nprogram logger\nholds /srv/log")
  start(20, "logger")
}

// Every 20 seconds, one look finds its place vacant, and the next finds a new pid.
fn watch_logger_restart(grace: Duration) -> Text {
  start_logger_without_log()
  watch_site_during(
    () => {
      wait(5s)
      for pid in 20..41 {
        end(pid)
        wait(10s)
        start(pid + 1, "logger")
        wait(10s)
      }

      end(41)
      start(42, "logger", holds: ["/srv/log"])
      wait(10m)
    },
    "--gap 5m --grace {grace} --interval 10s",
  )
}

test "a logger that keeps restarting without its log is reported once in each gap" {
  expect watch_logger_restart(15s) == """
    09:00:20.000Z mismatch: the roster isn't met
      misplaced: logger: pid 21 doesn't hold /srv/log open
    09:05:20.000Z mismatch: the roster isn't met
      misplaced: logger: pid 36 doesn't hold /srv/log open
    09:10:20.000Z ok: the roster is met
      present: logger: pid 42

    """
}

test "if each restart outlasts the grace period, that's told too, in the same reports" {
  expect watch_logger_restart(0s) == """
    09:00:00.000Z mismatch: the roster isn't met
      misplaced: logger: pid 20 doesn't hold /srv/log open
    09:05:00.000Z mismatch: the roster isn't met
      misplaced: logger: pid 35 doesn't hold /srv/log open
      earlier: vacant: logger: nobody fills 1 of 1 place
    09:10:00.000Z ok: the roster is met
      present: logger: pid 42
      earlier: vacant: logger: nobody fills 1 of 1 place

    """
}

test "grace periods run during a gap, and only printing starts another" {
  output = watch_during(() => {
    wait(24.5s)
    end(12)
    wait(50s)
    start(13, "sign", parent: 10)
    wait(5s)
  }, "--gap 30s")

  expect output == """
    09:00:00.000Z ok: the roster is met
      present: reader: pid 10
      present: writer: pids 11, 12
    09:00:35.000Z mismatch: the roster isn't met
      vacant: writer: nobody fills 1 of 2 places
    09:01:15.000Z ok: the roster is met
      present: reader: pid 10
      present: writer: pids 11, 13

    """
}

test "setting the clock doesn't lengthen or shorten a gap" with Clock = FakeClock.new() {
  (jump, time_printed) = each((1h, "10:00:30"), (-1h, "08:00:30"))
  Clock.jump_after(15s, jump)
  output = watch_during(() => {
    wait(500ms)
    end(12)
    wait(40s)
  }, "--gap 30s")

  expect output == """
    09:00:00.000Z {all_present}{time_printed}.000Z mismatch: the roster isn't met
      vacant: writer: nobody fills 1 of 2 places

    """
}

test "a mismatch that comes and goes within a gap is told after it, and a hiccup isn't" {
  output = watch_during(() => {
    wait(30.5s)
    start(13, "tide", holds: ["/srv/tide"])
    wait(5s)
    end(13)
    wait(30s)
    end(12)
    wait(2m)
    start(14, "sign", parent: 10)
    wait(10m)
  }, "--gap 5m")

  expect output == """
    09:00:00.000Z {all_present}09:05:00.000Z ok: the roster is met
      present: reader: pid 10
      present: writer: pids 11, 14
      earlier: vacant: writer: nobody fills 1 of 2 places

    """
}

type GapSeconds = Int where 0 <= it <= 20

// The `earlier` lines for the statuses from one that was printed to the first after its gap, in
// the order that their kinds of trouble began.
fn earlier_lines(statuses: [Text]) -> Text {
  vacancies = statuses.map(status => {
    if status.contains("fills 2") { 2 } else { Int(status.contains("fills 1")) }
  })

  extras = statuses.map(status => Int(status.contains("extra")))
  var lines = List<(Int, Text)>()
  for counts in [vacancies, extras] {
    worst = counts.max() else panic("there are statuses")
    if worst > counts[0] and worst > counts[counts.size - 1] {
      var began = 1
      while counts[began] <= counts[began - 1] { began += 1 }
      status = statuses[counts.find(worst) else panic("it's the largest")]
      lines.push((began, "  earlier: {status.lines()[1].trim()}\n"))
    }
  }

  lines.sorted().map(((_, line)) => line).join("")
}

// The lines that were true, or were reported, at each of the last four seconds.
fn lasting_lines(writers: [Int]) -> List<Text> {
  [0, 1, 3]
    .filter(count => {
      [0, 1, 2, 3].all(age => {
        so_far = writers[..max(writers.size - age, 1)]
        so_far.last() == count or (status_after(so_far) else "").contains(line_for(count))
      })
    })
    .map(count => line_for(count))
}

test "a watch with a gap prints what a drawn history calls for, and ends with how it stands" (
  shifts: Shifts,
  gap: GapSeconds,
) {
  // The site settles for long enough that the grace period and then a gap can pass.
  var writers = writers_in(shifts)
  writers.grow_by(4 + gap, writers[writers.size - 1])
  output = watch_writers(writers, "--grace 3s --gap {gap}s")

  var expected = "09:00:00.000Z {all_present}", printed_at = 0
  var statuses: List<Text> = [all_present], lasting = List<Text>()
  for second in 1..writers.size {
    status = status_after(writers[..second + 1]) else continue
    statuses.push(status)
    if second - printed_at < gap {
      lasting += lasting_lines(writers[..second + 1])
      continue
    }

    var earlier = earlier_lines(statuses)
    for line in replace(edit lasting, []) {
      if not "{statuses[0]}{status}{earlier}".contains(line) { earlier.add("  earlier: {line}\n") }
    }

    if status != statuses[0] or not earlier.is_empty() {
      expected.add(
        "09:{(second / 60).zero_pad(2)}:{(second % 60).zero_pad(2)}.000Z {status}{earlier}"
      )
      printed_at = second
    }

    statuses = [status]
  }

  expect output == expected
  last_report = output.split_text("Z ").last() else panic("there's a report")
  expect status_after(writers) == last_report.cut_text("  earlier: ").0
}

const shared_program = """
  role logger
    program script
    arguments 1
    holds-alone /srv/log
  role sign
    program script
    arguments 2
    count 2
    folder /srv
  """

fn open_shared_site() {
  sim.set_max_delay(0ms)
  boot()
  write("/etc/roster", shared_program)
  start(10, "script 1", holds: ["/srv/log"])
  for pid in [11, 12] { start(pid, "script 2", folder: "/srv") }
}

// The `earlier` lines of a watch whose first gap outlasts `events`. Those begin after its first
// report, and just after a look.
fn earlier_after(events: concurrent fn() fails io.Error) -> List<Text> {
  output = watch_site_during(
    () => {
      wait(1.01s)
      events()
      wait(10s)
    },
    "--grace 300ms --interval 50ms --gap 5s",
  )
  output.lines().filter_map(line => copy try line.strip_prefix("  earlier: "))
}

test "a duplicate that takes over from another of its program is told after the gap" {
  open_shared_site()
  start(20, "script 1")
  expect earlier_after(() => {
    start(21, "script 2", folder: "/srv")
    wait(100ms)
    end(20)
    wait(each(3s, 250ms))
    end(21)
  }) == ["extra: sign: pid 21 has no place"]
}

test "an intruder that takes over from another is told after the gap" {
  open_shared_site()
  expect earlier_after(() => {
    start(20, "cat", holds: ["/srv/log"])
    wait(900ms)
    start(21, "minicom", writes: ["/srv/log"])
    wait(100ms)
    end(20)
    wait(2.4s)
    end(21)
  })
    == [
      "intruder: logger: pid 20 (cat) has /srv/log open",
      "intruder: logger: pid 21 (minicom) has /srv/log open for writing",
    ]
}

test "a member that dies as a stopped one is resumed is told of after the gap" {
  open_shared_site()
  set_state(11, "T")
  expect earlier_after(() => {
    end(12)
    wait(100ms)
    set_state(11, "S")
    wait(3s)
    start(20, "script 2", folder: "/srv")
  }) == ["vacant: sign: nobody fills 1 of 2 places"]
}

test "a misplaced member that dies is told of after the gap, unless it's back within the grace period" {
  (dead_for, expected) = each((3s, 1), (200ms, 0))
  open_shared_site()
  io.remove("/proc/10/fd/0")
  expect earlier_after(() => {
    end(10)
    wait(dead_for)
    start(20, "script 1", holds: ["/srv/log"])
  }) == List<Text>.filled(expected, "vacant: logger: nobody fills 1 of 1 place")
}

fn start_newcomer(edit rng: random.Rng, pid: Int) {
  match rng.below(7) {
    0 => start(pid, "script 1", holds: ["/srv/log"])
    1 => start(pid, "script 1")
    2 => start(pid, "script 2")
    3 => start(pid, "cat", holds: ["/srv/log"])
    4 => start(pid, "minicom", writes: ["/srv/log"])
    else => start(pid, "script 2", folder: "/srv", state: if rng.below(3) == 0 { "T" } else { "S" })
  }
}

fn without_pid(line: Str) -> Text {
  (before, after) = line.cut_text("pid ")
  before + (after else "").trim_chars(ascii_set("0123456789"))
}

// What a check with no grace period says is wrong just now.
fn trouble_now() -> List<Text> {
  var lookout = Monitor.new(roster.parse(shared_program), 0s, 1s) catch _ { panic("it's a roster") }
  found = (lookout.next_report() catch _ { none }) else panic("the fake /proc can be read")
  samples.trouble_in(found).map(line => without_pid(line))
}

// Starts and ends processes at random. Returns what's wrong at first, and after each change.
fn play_history(seed: u32, pause: Duration) -> List<List<Text>> {
  var rng = random.new(seed), pids: List<Int> = [10, 11, 12], looks: List<List<Text>> = [[]]
  for pid in 20..44 {
    if rng.below(2) == 0 and not pids.is_empty() { end(pids.remove(rng.below(pids.size))) }
    if rng.below(2) == 0 {
      start_newcomer(edit rng, pid)
      pids.push(pid)
    }

    looks.push(trouble_now())
    wait(pause)
  }

  looks
}

test "any line that stands for the grace period is in the report before or the one after" (
  seed: u32,
  gap: GapSeconds,
) {
  open_shared_site()
  looks = play_history(seed, 0s)

  // It's played again under a watch, with each change half a second before a look.
  io.remove_tree("/proc")
  open_shared_site()
  output = watch_site_during(() => {
    wait(500ms)
    _ = play_history(seed, 1s)
    wait(30s)
  }, "--grace 2s --gap {gap}s")

  // Each report begins with its time, as in 09:00:07.000Z.
  reports = output.split_text("09:00:").list()[1..].map(text => {
    lines = text.lines()[1..].map(line => without_pid(line.trim().trim_prefix("earlier: ")))
    (text[..2].to_int() else panic("it's the seconds"), lines)
  })

  for second in 2..looks.size {
    before = reports.last_where(((time, _)) => time < second) else panic("the first is at once")
    after = reports.first_where(((time, _)) => time >= second) else before
    for line in looks[second] {
      if looks[second - 2..second].all(earlier => earlier.has(line)) {
        expect before.1.has(line) or after.1.has(line)
      }
    }
  }
}
