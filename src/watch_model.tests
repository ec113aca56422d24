// Runs `watch` on drawn histories, and compares what it prints with plain models.
import io
import random
import system { FakeDisk, FakeEnv, FakeLog, FakeStdout }
import ./fake_proc { end, start, wait }
import ./main { all_present }
import ./monitor { Monitor }
import ./roster
import ./samples
import ./watch { open_shared_site, shared_program, watch_during, watch_site_during }

with Env = FakeEnv.new(),
  Fs, Disk, FileInfo, FileControl = FakeDisk.new(),
  Stdout, Console = FakeStdout.new(),
  Log = FakeLog.new()

// The roster wants two writers.
type Writers = Int where 0 <= it <= 3
type Spell = Int where 1 <= it <= 5
type Shifts = List<(Writers, Spell)> where it.size <= 10

// What a watch with a grace period of 3 seconds has to say, given the writers at each second so
// far.
fn status_after(writers: [Int]) -> Text? {
  now = writers[writers.size - 1]
  if now == 2 { return all_present }

  recent = writers.last_items(4)
  is_restless = writers.size >= 7 and not writers.last_items(7).has(2)
  lasting = if recent.all(count => count < 2) {
    try recent.max()
  } else if recent.all(count => count == 3) or is_restless {
    now
  } else {
    return none
  }

  "mismatch: the roster isn't met\n  {line_for(lasting)}\n"
}

fn line_for(writer_count: Int) -> Text {
  if writer_count == 3 { return "extra: writer: pid 13 has no place" }
  "vacant: writer: nobody fills {2 - writer_count} of 2 places"
}

fn writers_in(shifts: Shifts) -> List<Int> {
  var writers: List<Int> = [2]
  for (count, seconds) in shifts { writers.grow_by(seconds, count) }
  writers
}

// The writers change half a second before each look.
fn watch_writers(writers: [Int], options: Str) -> Text {
  watch_during(() => {
    wait(500ms)
    for second in 1..writers.size {
      for at in writers[second]..writers[second - 1] { end(11 + at) }
      for at in writers[second - 1]..writers[second] { start(11 + at, "sign", parent: 10) }
      wait(1s)
    }
  }, options)
}

test "a watch prints every change in a drawn history, at its time, and nothing else" (
  shifts: Shifts,
) {
  writers = writers_in(shifts)
  output = watch_writers(writers, "--grace 3s")

  var expected = "", last_status = ""
  for second in 0..writers.size {
    status = status_after(writers[..second + 1]) else continue
    if status != last_status { expected.add("09:00:{second.zero_pad(2)}.000Z {status}") }
    last_status = status
  }

  expect output == expected
}

// The same histories, with a gap.

type GapSeconds = Int where 0 <= it <= 20

// The `earlier` lines for the statuses from one that was printed to the first after its gap, in
// the order that their kinds of trouble began.
fn earlier_lines(statuses: [Text]) -> Text {
  vacancies = statuses.map(status => {
    if status.contains("fills 2") { 2 } else { Int(status.contains("fills 1")) }
  })

  extras = statuses.map(status => Int(status.contains("extra")))
  var lines = List<(Int, Text)>()
  for counts in [vacancies, extras] {
    worst = counts.max() else panic("there are statuses")
    if worst > counts[0] and worst > counts[counts.size - 1] {
      var began = 1
      while counts[began] <= counts[began - 1] { began += 1 }
      status = statuses[counts.find(worst) else panic("it's the largest")]
      lines.push((began, "  earlier: {status.lines()[1].trim()}\n"))
    }
  }

  lines.sorted().map(((_, line)) => line).join("")
}

// The lines that were true, or were reported, at each of the last four seconds.
fn lasting_lines(writers: [Int]) -> List<Text> {
  [0, 1, 3]
    .filter(count => {
      [0, 1, 2, 3].all(age => {
        so_far = writers[..max(writers.size - age, 1)]
        so_far.last() == count or (status_after(so_far) else "").contains(line_for(count))
      })
    })
    .map(count => line_for(count))
}

test "a watch with a gap prints what a drawn history calls for, and ends with how it stands" (
  shifts: Shifts,
  gap: GapSeconds,
) {
  // The site settles for long enough that the grace period and then a gap can pass.
  var writers = writers_in(shifts)
  writers.grow_by(4 + gap, writers[writers.size - 1])
  output = watch_writers(writers, "--grace 3s --gap {gap}s")

  var expected = "09:00:00.000Z {all_present}", printed_at = 0
  var statuses: List<Text> = [all_present], lasting = List<Text>()
  for second in 1..writers.size {
    status = status_after(writers[..second + 1]) else continue
    statuses.push(status)
    if second - printed_at < gap {
      lasting += lasting_lines(writers[..second + 1])
      continue
    }

    var earlier = earlier_lines(statuses)
    for line in replace(edit lasting, []) {
      if not "{statuses[0]}{status}{earlier}".contains(line) { earlier.add("  earlier: {line}\n") }
    }

    if status != statuses[0] or not earlier.is_empty() {
      expected.add(
        "09:{(second / 60).zero_pad(2)}:{(second % 60).zero_pad(2)}.000Z {status}{earlier}"
      )
      printed_at = second
    }

    statuses = [status]
  }

  expect output == expected
  last_report = output.split_text("Z ").last() else panic("there's a report")
  expect status_after(writers) == last_report.cut_text("  earlier: ").0
}

// Histories of every kind of fault, with bans.

fn start_newcomer(edit rng: random.Rng, pid: Int) {
  match rng.below(7) {
    0 => start(pid, "script 1", holds: ["/srv/log"])
    1 => start(pid, "script 1")
    2 => start(pid, "script 2")
    3 => start(pid, "cat", holds: ["/srv/log"])
    4 => start(pid, "minicom", writes: ["/srv/log"])
    else => start(pid, "script 2", folder: "/srv", state: if rng.below(3) == 0 { "T" } else { "S" })
  }
}

fn without_pid(line: Str) -> Text {
  (before, after) = line.cut_text("pid ")
  before + (after else "").trim_chars(ascii_set("0123456789"))
}

// What a check with no grace period says is wrong just now.
fn trouble_now() -> List<Text> {
  var lookout = Monitor.new(roster.parse(shared_program), 0s, 1s) catch _ { panic("it's a roster") }
  found = (lookout.next_report() catch _ { none }) else panic("the fake /proc can be read")
  samples.trouble_in(found).map(line => without_pid(line))
}

// Starts and ends processes at random. Returns what's wrong at first, and after each change.
fn play_history(seed: u32, pause: Duration) -> List<List<Text>> {
  var rng = random.new(seed), pids: List<Int> = [10, 11, 12], looks: List<List<Text>> = [[]]
  for pid in 20..44 {
    if rng.below(2) == 0 and not pids.is_empty() { end(pids.remove(rng.below(pids.size))) }
    if rng.below(2) == 0 {
      start_newcomer(edit rng, pid)
      pids.push(pid)
    }

    looks.push(trouble_now())
    wait(pause)
  }

  looks
}

test "any line that stands for the grace period is in the report before or the one after" (
  seed: u32,
  gap: GapSeconds,
) {
  open_shared_site()
  looks = play_history(seed, 0s)

  // It's played again under a watch, with each change half a second before a look.
  io.remove_tree("/proc")
  open_shared_site()
  output = watch_site_during(() => {
    wait(500ms)
    _ = play_history(seed, 1s)
    wait(30s)
  }, "--grace 2s --gap {gap}s")

  // Each report begins with its time, as in 09:00:07.000Z.
  reports = output.split_text("09:00:").list()[1..].map(text => {
    lines = text.lines()[1..].map(line => without_pid(line.trim().trim_prefix("earlier: ")))
    (text[..2].to_int() else panic("it's the seconds"), lines)
  })

  for second in 2..looks.size {
    before = reports.last_where(((time, _)) => time < second) else panic("the first is at once")
    after = reports.first_where(((time, _)) => time >= second) else before
    for line in looks[second] {
      if looks[second - 2..second].all(earlier => earlier.has(line)) {
        expect before.1.has(line) or after.1.has(line)
      }
    }
  }
}
