// These tests take looks at a fake /proc. procfs.tests has the reading of each process.
import io
import random
import sim
import system { At, FakeDisk }
import tasks
import ./fake_proc { boot, end, exec, set_state, start, status_line, wait, write }
import ./monitor { Monitor }
import ./roster

with Fs, Disk, FileInfo, FileControl = FakeDisk.new()

const reader = Role { name: "reader", program: "tide", folder: "/srv", holds: ["/srv/tide"] }

test "a process that can't be read at all is listed as unreadable" {
  boot()
  start(20, "tide")
  start(21, "tide")
  Fs.denied = [each("/proc/20/stat", "/proc/20/cmdline")]
  write("/proc/21/stat", "21 (tide) S 1")
  seen = take_snapshot([reader])
  expect seen.processes.size == 1 and seen.unreadable_pids == [20, 21]
}

test "a process that ends after the listing is left out" {
  boot()
  Fs.list.answer_next(:ok(["1", "20"]))
  seen = take_snapshot([reader])
  expect seen.processes.size == 1 and seen.unreadable_pids == []
}

test "a process that replaces another during the look is read too" {
  boot()
  logger = roster.parse("role logger\nprogram log\nwrites-alone /srv/log")[0]
  start(21, "tee", writes: ["/srv/log"])
  Fs.list.answer_next(:ok(["1", "20"]))
  expect take_snapshot([each(reader, logger)]).processes.map(process => process.id.pid) == [1, 21]
}

test "a /proc that hides processes, or isn't mounted, is noticed" {
  io.make_folders("/proc")
  expect take_snapshot([reader]) fails procfs.NotMounted {}
  start(20, "tide")
  expect take_snapshot([reader]).is_partial
}

// The rest change /proc while it's being read.

// Reading a file or listing a folder takes a millisecond, so other tasks get a turn within a look.
type SlowDisk {}

SlowDisk is Fs {
  fn read(self, at: At, max_bytes: Int) -> Fs.read {
    _ = tasks.sleep(1ms)
    Fs.read(at, max_bytes)
  }

  fn list(self, at: At) -> Fs.list {
    _ = tasks.sleep(1ms)
    Fs.list(at)
  }

  forward begin, write, list_with_stat, stat_path, prefetch, mkdir, mkdir_above, rename, remove
}

// The first report on this roster, while `events` runs.
fn report_during(text: Str, grace: Duration, events: concurrent fn() fails io.Error) -> Text {
  sim.set_max_delay(0ms)
  var lookout = Monitor.new(roster.parse(text), grace, 100ms)
  (found, _) = tasks.race(
    () => with Fs = SlowDisk {} {
      lookout.next_report() catch e { panic("{e}") }
    },
    () => {
      events() catch e {
        if not tasks.is_canceled() { panic("the fake /proc wasn't changed: {e}") }
      }

      _ = tasks.sleep(1h)
    },
  )
  (found else panic("there's a report within an hour")).text()
}

fn start_strangers(count: Int) {
  for pid in 100..100 + count { start(pid, "idle") }
}

const logger_and_signs = """
  role logger
    program log
    writes-alone /srv/log
  role sign
    program sign
    count 2
  """

test "a member and its replacement aren't both counted" {
  boot()
  start(10, "log", writes: ["/srv/log"])
  start(11, "sign")
  start_strangers(20)
  found = report_during(logger_and_signs, 300ms, () => {
    wait(40.5ms)
    end(11)
    wait(20ms)
    start(200, "sign")
  })

  expect found == "mismatch: the roster isn't met\n  vacant: sign: nobody fills 1 of 2 places\n"
}

test "a duplicate that keeps being replaced is an extra" {
  boot()
  start(10, "sign")
  start(200, "sign")
  start_strangers(50)
  found = report_during("role sign\nprogram sign", 300ms, () => {
    wait(500us)
    for pid in 200..300 {
      wait(40ms)
      start(pid + 1, "sign")
      end(pid)
    }
  })

  expect found.lines().size == 2 and found.lines()[1].starts_with("  extra: sign: pid 2")
}

test "a pool whose members are replaced at once is never short" {
  boot()
  for pid in 200..220 { start(pid, "work", holds: ["/srv/log"]) }
  found = report_during("role worker\nprogram work\ncount 20\nholds /srv/log", 0s, () => {
    wait(500us)
    for pid in 219..300 {
      wait(40ms)
      end(pid)
      start(pid + 1, "work", holds: ["/srv/log"])
    }
  })

  expect found.starts_with("ok: ")
}

test "an intruder that keeps being replaced is named once, though each opens the file late" {
  lag = each(0ms, 10ms, 25ms)
  boot()
  start(10, "log", writes: ["/srv/log"])
  start(200, "tee", writes: ["/srv/log"])
  start_strangers(20)
  found = report_during("role logger\nprogram log\nwrites-alone /srv/log", 1s, () => {
    wait(500us)
    for pid in 200..300 {
      start(pid + 1, "tee")
      wait(lag)
      fake_proc.open(pid + 1, 0, "/srv/log", "01")
      end(pid)
      wait(30ms)
    }
  })

  expect found.lines().size == 2 and found.lines()[1].starts_with("  intruder: logger: pid 2")
}

test "a newcomer isn't blamed for having been read before it opened its files" {
  boot()
  start(10, "log", holds: ["/srv/log"])
  start_strangers(20)
  found = report_during("role logger\nprogram log\nholds /srv/log", 0s, () => {
    wait(20.5ms)
    end(10)
    start(200, "log")
    wait(25ms)
    fake_proc.open(200, 0, "/srv/log", "0")
  })

  expect found == "ok: the roster is met\n  present: logger: pid 200\n"
}

test "a pool that changes faster than it can be read is unverified, beside any other trouble" {
  boot()
  for pid in 200..203 { start(pid, "sign") }
  found = report_during("role logger\nprogram log\nrole sign\nprogram sign\ncount 3", 0s, () => {
    wait(500us)
    for pid in 200..9000 {
      wait(3ms)
      end(pid)
      start(pid + 3, "sign")
    }
  })

  expect found == """
    mismatch: the roster isn't met
      vacant: logger: nobody fills 1 of 1 place
      unverified: processes change too quickly to be counted: sign

    """
}

// The rest draws pools whose members keep being replaced.

data Turnover {
  size: Int,
  starts_first: Bool,    // the pool is briefly one too large, and not one too small
  is_hectic: Bool,       // several members are replaced within each look
  leaves_zombies: Bool,  // each is reaped when the next one ends
  has_launcher: Bool,    // each begins as a shell, which becomes the worker
}

// Gives out each pid once. They wrap around, as Linux's do.
fn pid_for(turn: Int) -> Int { 1000 + (turn + 990) % 1000 }

fn keep_replacing(seed: u32, turnover: Turnover) {
  var rng = random.new(seed), zombie: Int? = none
  var members = List.filled_by(turnover.size, turn => pid_for(turn))
  for turn in turnover.size..1000 {
    pause = if turnover.is_hectic { 8ms + 1ms * rng.below(8) } else { 150ms + 1ms * rng.below(150) }
    newcomer = pid_for(turn)
    if turnover.has_launcher { start(newcomer, "sh") }
    wait(pause)

    for is_start in [turnover.starts_first, not turnover.starts_first] {
      if is_start {
        if turnover.has_launcher { exec(newcomer, "work") } else { start(newcomer, "work") }
      } else {
        if zombie.take() is some(pid) { end(pid) }
        pid = members.remove(rng.below(members.size))
        if turnover.leaves_zombies {
          set_state(pid, "Z")
          zombie = pid
        } else {
          end(pid)
        }
      }

      wait(1ms * rng.below(3))
    }

    members.push(newcomer)
  }
}

// Most of these are gone before they can be read, and no two listings are the same.
fn keep_passing_by() {
  for pid in 2000..4000 {
    io.make_folders("/proc/{pid}/fd")
    Fs.files["/proc/{pid}/stat"] = status_line(pid, "cron", started: pid).bytes
    wait(1ms)
    end(pid)
  }
}

test "however a pool's members are replaced, the report says what was so all along" (seed: u32) {
  var rng = random.new(seed)
  surplus = rng.below(3) - 1
  turnover = Turnover {
    size: 1 + rng.below(4),
    starts_first: if surplus == 0 { rng.below(2) == 0 } else { surplus > 0 },
    is_hectic: rng.below(2) == 0,
    leaves_zombies: rng.below(2) == 0,
    has_launcher: rng.below(2) == 0,
  }

  has_logger = rng.below(4) > 0
  has_passers_by = rng.below(3) == 0
  text = """
    role logger
      program log
      {if rng.below(2) == 0 { "holds" } else { "writes-alone" }} /srv/log
    role worker
      program work
      count {turnover.size - surplus}
    """
  boot()
  if has_logger { start(10, "log", writes: ["/srv/log"]) }
  for turn in 0..turnover.size { start(pid_for(turn), "work") }
  start_strangers(rng.below(10))
  found = report_during(text, 600ms, () => {
    wait(500us)
    _ = tasks.all(
      () => keep_replacing(seed, turnover),
      () => if has_passers_by { keep_passing_by() },
    )
  })

  // Whatever the pace, there's no false ok, no false alarm, and other trouble is still told.
  is_short = found.contains("vacant: worker: nobody fills 1 of")
  has_extra = found.contains("extra: worker")
  expect not found.starts_with("ok") or (surplus == 0 and has_logger)
  expect found.contains("vacant: worker") == is_short and not found.contains("misplaced")
  expect (surplus < 0 or not is_short) and (surplus > 0 or not has_extra)
  expect found.contains("vacant: logger") == not has_logger

  // At a pace that a look can keep up with, the answer is exact.
  if not turnover.is_hectic {
    expect is_short == (surplus < 0) and has_extra == (surplus > 0)
    expect found.starts_with("ok") == (surplus == 0 and has_logger)
  }
}
