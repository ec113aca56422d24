// Runs `watch` while a fake /proc changes. watch_model.tests does that with drawn histories.
import clock { FakeClock }
import io
import sim
import system { FakeDisk, FakeEnv, FakeLog, FakeStdout }
import tasks
import time
import ./fake_proc { boot, end, set_state, start, wait, write }
import ./main { all_present, open_causeway, rollcall }

with Env = FakeEnv.new(),
  Fs, Disk, FileInfo, FileControl = FakeDisk.new(),
  Stdout, Console = FakeStdout.new(),
  Log = FakeLog.new()

// Watches the causeway while `events` runs, and returns the output without its dates.
pub fn watch_during(events: concurrent fn() fails io.Error, options: Str = "") -> Text {
  sim.set_max_delay(0ms)
  open_causeway()
  watch_site_during(events, options)
}

// The same, for a site that has been laid out already.
pub fn watch_site_during(events: concurrent fn() fails io.Error, options: Str) -> Text {
  today = time.format_ms(Clock.now()).cut('T').0
  ((_, output), _) = tasks.race(
    () => rollcall("watch /etc/roster {options}"),
    () => {
      events() catch e { panic("the fake /proc wasn't changed: {e}") }
    },
  )
  output.replace("{today}T", "")
}

test "a watch prints each lasting change once, and no hiccup" {
  output = watch_during(() => {
    wait(4.5s)
    end(12)
    wait(5s)
    start(13, "sign", parent: 10)
    wait(20s)
    start(14, "tide", holds: ["/srv/tide"])
    wait(60s)
    end(14)
    wait(60s)
  })

  expect output == """
    09:00:00.000Z ok: the roster is met
      present: reader: pid 10
      present: writer: pids 11, 12
    09:00:40.000Z mismatch: the roster isn't met
      extra: reader: pid 14 has no place
    09:01:30.000Z ok: the roster is met
      present: reader: pid 10
      present: writer: pids 11, 13

    """
}

test "a watch notices that a held file has been replaced" {
  output = watch_during(() => {
    wait(500ms)
    io.rename("/srv/tide", "/srv/tide.old")
    io.remove("/proc/10/fd/0")
    fake_proc.link("/proc/10/fd/0", "/srv/tide.old")
    write("/srv/tide", "")
    wait(20s)
  })

  expect output.ends_with("misplaced: reader: pid 10 doesn't hold /srv/tide open\n")
}

// Gaps between reports.

test "grace periods run during a gap, and only printing starts another" {
  output = watch_during(() => {
    wait(24.5s)
    end(12)
    wait(50s)
    start(13, "sign", parent: 10)
    wait(5s)
  }, "--gap 30s")

  expect output == """
    09:00:00.000Z ok: the roster is met
      present: reader: pid 10
      present: writer: pids 11, 12
    09:00:35.000Z mismatch: the roster isn't met
      vacant: writer: nobody fills 1 of 2 places
    09:01:15.000Z ok: the roster is met
      present: reader: pid 10
      present: writer: pids 11, 13

    """
}

test "setting the clock doesn't lengthen or shorten a gap" with Clock = FakeClock.new() {
  (jump, time_printed) = each((1h, "10:00:30"), (-1h, "08:00:30"))
  Clock.jump_after(15s, jump)
  output = watch_during(() => {
    wait(500ms)
    end(12)
    wait(40s)
  }, "--gap 30s")

  expect output == """
    09:00:00.000Z {all_present}{time_printed}.000Z mismatch: the roster isn't met
      vacant: writer: nobody fills 1 of 2 places

    """
}

fn start_logger_without_log() {
  sim.set_max_delay(0ms)
  boot()
  write("/etc/roster", "role logger\nprogram logger\nholds /srv/log")
  start(20, "logger")
}

// Every 20 seconds, one look finds its place vacant, and the next finds a new pid.
fn watch_logger_restart(grace: Duration) -> Text {
  start_logger_without_log()
  watch_site_during(
    () => {
      wait(5s)
      for pid in 20..41 {
        end(pid)
        wait(10s)
        start(pid + 1, "logger")
        wait(10s)
      }

      end(41)
      start(42, "logger", holds: ["/srv/log"])
      wait(10m)
    },
    "--gap 5m --grace {grace} --interval 10s",
  )
}

test "a logger that keeps restarting without its log is reported once in each gap" {
  expect watch_logger_restart(15s) == """
    09:00:20.000Z mismatch: the roster isn't met
      misplaced: logger: pid 21 doesn't hold /srv/log open
    09:05:20.000Z mismatch: the roster isn't met
      misplaced: logger: pid 36 doesn't hold /srv/log open
    09:10:20.000Z ok: the roster is met
      present: logger: pid 42

    """
}

// Trouble that comes and goes within a gap.

test "a mismatch that comes and goes within a gap is told after it, and a hiccup isn't" {
  output = watch_during(() => {
    wait(30.5s)
    start(13, "tide", holds: ["/srv/tide"])
    wait(5s)
    end(13)
    wait(30s)
    end(12)
    wait(2m)
    start(14, "sign", parent: 10)
    wait(10m)
  }, "--gap 5m")

  expect output == """
    09:00:00.000Z {all_present}09:05:00.000Z ok: the roster is met
      present: reader: pid 10
      present: writer: pids 11, 14
      earlier: vacant: writer: nobody fills 1 of 2 places

    """
}

test "if each restart outlasts the grace period, that's told too, in the same reports" {
  expect watch_logger_restart(0s) == """
    09:00:00.000Z mismatch: the roster isn't met
      misplaced: logger: pid 20 doesn't hold /srv/log open
    09:05:00.000Z mismatch: the roster isn't met
      misplaced: logger: pid 35 doesn't hold /srv/log open
      earlier: vacant: logger: nobody fills 1 of 1 place
    09:10:00.000Z ok: the roster is met
      present: logger: pid 42
      earlier: vacant: logger: nobody fills 1 of 1 place

    """
}

pub const shared_program = """
  role logger
    program script
    arguments 1
    holds-alone /srv/log
  role sign
    program script
    arguments 2
    count 2
    folder /srv
  """

pub fn open_shared_site() {
  sim.set_max_delay(0ms)
  boot()
  write("/etc/roster", shared_program)
  start(10, "script 1", holds: ["/srv/log"])
  for pid in [11, 12] { start(pid, "script 2", folder: "/srv") }
}

// The `earlier` lines of a watch whose first gap outlasts `events`. Those begin after its first
// report, and just after a look.
fn earlier_after(events: concurrent fn() fails io.Error) -> List<Text> {
  output = watch_site_during(
    () => {
      wait(1.01s)
      events()
      wait(10s)
    },
    "--grace 300ms --interval 50ms --gap 5s",
  )
  output.lines().filter_map(line => copy try line.strip_prefix("  earlier: "))
}

test "a duplicate that takes over from another of its program is told after the gap" {
  open_shared_site()
  start(20, "script 1")
  expect earlier_after(() => {
    start(21, "script 2", folder: "/srv")
    wait(100ms)
    end(20)
    wait(each(3s, 250ms))
    end(21)
  }) == ["extra: sign: pid 21 has no place"]
}

test "an intruder that takes over from another is told after the gap" {
  open_shared_site()
  expect earlier_after(() => {
    start(20, "cat", holds: ["/srv/log"])
    wait(900ms)
    start(21, "minicom", writes: ["/srv/log"])
    wait(100ms)
    end(20)
    wait(2.4s)
    end(21)
  })
    == [
      "intruder: logger: pid 20 (cat) has /srv/log open",
      "intruder: logger: pid 21 (minicom) has /srv/log open for writing",
    ]
}

test "a member that dies as a stopped one is resumed is told of after the gap" {
  open_shared_site()
  set_state(11, "T")
  expect earlier_after(() => {
    end(12)
    wait(100ms)
    set_state(11, "S")
    wait(3s)
    start(20, "script 2", folder: "/srv")
  }) == ["vacant: sign: nobody fills 1 of 2 places"]
}

test "a misplaced member that dies is told of after the gap, unless it's back within the grace period" {
  (dead_for, expected) = each((3s, 1), (200ms, 0))
  open_shared_site()
  io.remove("/proc/10/fd/0")
  expect earlier_after(() => {
    end(10)
    wait(dead_for)
    start(20, "script 1", holds: ["/srv/log"])
  }) == List<Text>.filled(expected, "vacant: logger: nobody fills 1 of 1 place")
}
