// These tests change a fake /proc while it's being read.
import io
import sim
import system { At, FakeDisk }
import tasks
import ./fake_proc { boot, end, start }
import ./roster

with Fs, Disk, FileInfo, FileControl = FakeDisk.new()

// Reading a file or listing a folder takes a millisecond, so other tasks get a turn within a look.
type SlowDisk {}

SlowDisk is Fs {
  fn read(self, at: At, max_bytes: Int) -> Fs.read {
    _ = tasks.sleep(1ms)
    Fs.read(at, max_bytes)
  }

  fn list(self, at: At) -> Fs.list {
    _ = tasks.sleep(1ms)
    Fs.list(at)
  }

  forward begin, write, list_with_stat, stat_path, prefetch, mkdir, mkdir_above, rename, remove
}

fn wait(pause: Duration) -> Bool { tasks.sleep(pause) == :woke }

// The first report on this roster, while `events` runs.
fn report_during(text: Str, grace: Duration, events: concurrent fn() fails io.Error) -> Text {
  sim.set_max_delay(0ms)
  var lookout = Monitor.new(roster.parse(text), grace, 100ms)
  (found, _) = tasks.race(
    () => with Fs = SlowDisk {} {
      lookout.next_report() catch e { panic("{e}") }
    },
    () => {
      events() catch e {
        if not tasks.is_canceled() { panic("the fake /proc wasn't changed: {e}") }
      }

      _ = wait(1h)
    },
  )
  (found else panic("there's a report within an hour")).text()
}

fn start_strangers(count: Int) {
  for pid in 100..100 + count { start(pid, "idle") }
}

const logger_and_signs = """
  role logger
    program log
    writes-alone /srv/log
  role sign
    program sign
    count 2
  """

test "a member and its replacement aren't both counted" {
  boot()
  start(10, "log", writes: ["/srv/log"])
  start(11, "sign")
  start_strangers(20)
  found = report_during(logger_and_signs, 300ms, () => {
    _ = wait(40.5ms)
    end(11)
    _ = wait(20ms)
    start(200, "sign")
  })

  expect found == "mismatch: the roster isn't met\n  vacant: sign: nobody fills 1 of 2 places\n"
}

test "a duplicate that keeps being replaced is an extra" {
  boot()
  start(10, "sign")
  start(200, "sign")
  start_strangers(50)
  found = report_during("role sign\nprogram sign", 300ms, () => {
    _ = wait(500us)
    for pid in 200..300 {
      if not wait(40ms) { return }
      start(pid + 1, "sign")
      end(pid)
    }
  })

  expect found.lines().size == 2 and found.lines()[1].starts_with("  extra: sign: pid 2")
}

test "a pool whose members are replaced at once is never short" {
  boot()
  for pid in 200..220 { start(pid, "work", holds: ["/srv/log"]) }
  found = report_during("role worker\nprogram work\ncount 20\nholds /srv/log", 0s, () => {
    _ = wait(500us)
    for pid in 219..300 {
      if not wait(40ms) { return }
      end(pid)
      start(pid + 1, "work", holds: ["/srv/log"])
    }
  })

  expect found.starts_with("ok: ")
}
