// Runs the real main on a fake /proc, as whole_rosters.tests and watch.tests also do. The scripts
// in test/ use real processes.
import random
import shlex
import sim
import system { FakeDisk, FakeEnv, FakeLog, FakeStdout }
import tasks
import ./fake_proc { boot, end, start, write }
import ./sites

with Env = FakeEnv.new(),
  Fs, Disk, FileInfo, FileControl = FakeDisk.new(),
  Stdout, Console = FakeStdout.new(),
  Log = FakeLog.new()

const causeway = """
  role reader
    program tide
    holds /srv/tide
  role writer
    program sign
    count 2
    parent reader
  """

pub const all_present = """
  ok: the roster is met
    present: reader: pid 10
    present: writer: pids 11, 12

  """

pub fn open_causeway() {
  boot()
  write("/etc/roster", causeway)
  start(10, "tide", holds: ["/srv/tide"])
  start(11, "sign", parent: 10)
  start(12, "sign", parent: 10)
}

// Returns the exit code and the output.
pub fn rollcall(arguments: Str) -> (u8, Text) {
  Env.arguments = shlex.split(arguments) else panic("the quotes are closed")
  exit_code = main()
  (exit_code, Stdout.out.utf8_lossy())
}

// Exit codes.

test "a roster that's met exits with 0" {
  open_causeway()
  expect rollcall("check /etc/roster") == (0, all_present)
}

test "a mismatch exits with 1, even beside something unverified" {
  open_causeway()
  end(12)
  Fs.denied = ["/proc/1/stat"]
  expected = """
    mismatch: the roster isn't met
      vacant: writer: nobody fills 1 of 2 places
      unverified: pid 1 can't be read at all

    """
  expect rollcall("check /etc/roster") == (1, expected)
}

test "a member that can't be read exits with 3" {
  open_causeway()
  Fs.denied = ["/proc/10/fd"]
  expected = """
    unsure: the roster can't be verified
      unverified: reader: pid 10 has open files that can't be read, so may not hold /srv/tide

    """
  expect rollcall("check /etc/roster") == (3, expected)
}

test "a /proc that hides other users' processes exits with 3" {
  open_causeway()
  end(1)
  expect rollcall("check /etc/roster")
    == (
      3,
      "unsure: the roster can't be verified\n  unverified: /proc hides other users' processes\n",
    )
}

test "a drawn site gets the exit code and the headline that the model gives it" (seed: u32) {
  var rng = random.new(seed)
  var site = sites.random_site(edit rng, has_bans: each(false, true))
  for edit worker in site.workers {
    if rng.below(8) == 0 { worker.is_readable = false }
  }

  boot()
  fake_proc.staff(site)
  write("/etc/roster", sites.shuffled_roster(edit rng, site))

  (exit_code, output) = rollcall("check /etc/roster --grace 2s")
  words = output.lines().map(line => line.trim().cut(':').0)
  if sites.can_be_met(site) {
    expect exit_code == 0 and words[0] == "ok"
    expect words[1..] == site.wishes.map(_ => "present")
  } else if sites.might_be_met(site) {
    expect exit_code == 3 and words[0] == "unsure"
    expect words.size > 1 and words[1..].all(word => word == "unverified")
  } else {
    expect exit_code == 1 and words[0] == "mismatch"
    expect words[1..].any(word => word is "vacant" | "extra" | "misplaced" | "intruder")
  }
}

test "a report that's lost exits with 2" {
  open_causeway()
  Stdout.write_unbuffered.answer_next(:failed(:full))
  expect rollcall("{each("check", "watch")} /etc/roster") == (2, "")
}

test "a machine with no /proc exits with 2" {
  write("/etc/roster", causeway)
  io.make_folders("/proc")
  expect rollcall("check /etc/roster") == (2, "")
  expect Log.lines == ["rollcall: can't list the processes: /proc isn't mounted"]
}

// Options.

test "a check waits no longer than it has to" {
  sim.set_max_delay(0ms)
  (options, is_met, expected) = each(
    ("", true, 0s),
    ("", false, 10s),
    ("--grace 0s", false, 0s),
    ("--grace 1m --interval 25s", false, 75s),
  )
  open_causeway()
  if not is_met { end(12) }
  began = Clock.monotonic()
  expect rollcall("check /etc/roster {options}").0 == if is_met { 0 } else { 1 }
  expect Clock.monotonic() - began == expected
}

test "a member that comes back within the grace period passes the check" {
  open_causeway()
  end(12)
  (result, _) = tasks.all(
    () => rollcall("check /etc/roster"),
    () => {
      _ = tasks.sleep(9.5s)
      start(12, "sign", parent: 10)
    },
  )
  expect result == (0, all_present)
}

test "a grace period or an interval that makes no sense exits with 2" {
  open_causeway()
  option = each("--grace=-1s", "--grace soon", "--interval 0s")
  expect rollcall("check /etc/roster {option}") == (2, "")
}

const logger_and_writers = """
  role logger
    program rc-no-logger
    holds /no-such-site/tide.log
  role writer
    program rc-no-writer
    count 2
  """

const no_terminal = "role terminal\nprogram rc-no-terminal\ncount 0"

test "a check ignores the gap" {
  sim.set_max_delay(0ms)
  (options, duration) =
    each(("--grace 0s --gap 5m", 0s), ("--gap 1h30m --grace 300ms --interval 100ms", 300ms))
  boot()
  write("/etc/roster", logger_and_writers)
  expected = """
    mismatch: the roster isn't met
      vacant: logger: nobody fills 1 of 1 place
      vacant: writer: nobody fills 2 of 2 places

    """
  began = Clock.monotonic()
  expect rollcall("check /etc/roster {options}") == (1, expected)
  expect Clock.monotonic() - began == duration
}

test "a watch with no interval exits with 2" {
  boot()
  write("/etc/roster", no_terminal)
  expect rollcall("watch /etc/roster --interval 0s") == (2, "")
  expect Log.lines == ["rollcall: --interval: has to be more than 0s (see --help)"]
}

test "a gap may be 0s" {
  boot()
  write("/etc/roster", no_terminal)
  expect rollcall("check /etc/roster --grace 0s --gap 0s") == (0, "ok: the roster is met\n")
}

test "a gap that's missing, negative or no length of time exits with 2" {
  boot()
  write("/etc/roster", no_terminal)
  option = each("--gap -1s", "--gap=-1s", "--gap soon", "--gap")
  expect rollcall("{each("check", "watch")} /etc/roster {option}") == (2, "")
  expect Log.lines.size == 1 and Log.lines[0].starts_with("rollcall: --gap ")
}
