// rollcall check|watch ROSTER [--grace DURATION] [--interval DURATION] [--gap DURATION]
import cli
import io
import system
import time
import ./backlog { Backlog }
import ./monitor { Monitor }
import ./report { Line, Report }
import ./roster { Role }

// Checks the running processes against a roster. Exits with 0 if it's met, 1 if it isn't, 2 if the
// check can't be made, and 3 if the only trouble is that something can't be read.
data Options {
  grace: Period = 10s,      // how long a mismatch may last before it's reported
  interval: Interval = 1s,  // the pause between two looks
  gap: Period = 0s,         // how long watch keeps quiet after each report
  command: Command,
}

Options is cli.Cli {
  grace as "--grace DURATION"
  interval as "--interval DURATION"
  gap as "--gap DURATION"
  command as "COMMAND"
}

type Period = Duration where it >= 0s, "can't be negative"
type Interval = Duration where it > 0s, "has to be more than 0s"

type Command =
  | check(roster: cli.File)  // say whether the roster is met, and exit
  | watch(roster: cli.File)  // keep looking, and print each change

type Failure { message: Text }

fn load_roster(file: cli.File) -> List<Role> {
  text = io.read_text(file.path()) catch e { fail Failure { message: e.unquoted() } }
  roster.parse(text) catch e {
    line = if e.line_number > 0 { ":{e.line_number}" } else { "" }
    fail Failure { message: "{file.text()}{line}: {e.message}" }
  }
}

fn next_report(edit lookout: Monitor) -> Report? {
  lookout.next_report() catch e { fail Failure { message: "can't list the processes: {e}" } }
}

fn print(text: Str) {
  io.write_stdout(text) catch e { fail Failure { message: "the report was lost: {e}" } }
}

fn check(take lookout: Monitor) -> u8 {
  claim Monitor.next_report.calls.size <= 1
  claim if succeeds {
    last Monitor.next_report returned some(found)
      and io.printed() == found.text().bytes
      and result == match found.outcome {
        :met => 0
        :unmet => 1
        :unverified => 3
      }
  }

  found = next_report(edit lookout) else fail Failure { message: "the check was interrupted" }
  print(found.text())
  found.outcome.exit_code
}

// Returns when the report was written, which is later than its look if the reader is slow.
fn announce(found: Report, missed: List<Line>) -> MonotonicTime {
  claim if succeeds {
    last Clock.now returned now
      and io.printed()
        == time.format_ms(now).bytes
          + " ".bytes
          + found.text().bytes
          + report.postscript(missed).bytes
  }

  claim before Clock.monotonic { print returned _ }
  claim if succeeds { last Clock.monotonic returned written and result == written }

  print("{time.format_ms(Clock.now())} {found.text()}{report.postscript(missed)}")
  Clock.monotonic()
}

data Printed { report: Report, written: MonotonicTime, backlog: Backlog }

fn watch(take lookout: Monitor, gap: Duration) -> u8 {
  // By the time of the next look, what was printed last says what was found last, unless its gap
  // hadn't passed.
  claim before Monitor.next_report(_) {
    if last Monitor.next_report returned some(found) {
      last announce(said) returned written
        and (report.says_the_same(found, said)
          or (gap > 0s and last Clock.monotonic returned now and now - written < gap))
    }
  }

  // It only prints what it has just found, and never the same thing twice in a row, unless there's
  // trouble that the gap would have hidden.
  claim before announce(said, missed) {
    last Monitor.next_report returned some(found)
      and said == found
      and (gap > 0s or missed.is_empty())
      and not (missed.is_empty()
        and last announce(earlier) returned _
        and report.says_the_same(said, earlier))
  }

  // The earlier lines are the backlog's, and none of those is dropped.
  claim before announce(_, missed) {
    missed.is_empty() or last Backlog.release returned lines and missed == lines
  }

  claim before Monitor.next_report(_) {
    if last Backlog.release returned lines and not lines.is_empty() {
      last announce(_, missed) returned _ and missed == lines
    }
  }

  // However the site behaves, two reports are a whole gap apart.
  claim before announce(_, _) {
    if gap > 0s and last announce returned written {
      last Clock.monotonic returned now and now - written >= gap
    }
  }

  claim never uses Stdout except [announce]

  // It goes on for as long as there are reports.
  claim if succeeds { last Monitor.next_report returned none }

  var shown: Printed? = none
  while next_report(edit lookout) is some(found) {
    invariant if shown is some(kept) {
      last announce(said) returned written
        and said == kept.report
        and written == kept.written
        and (gap > 0s or kept.backlog.is_empty())
    } else {
      announce never called
    }

    var missed = List<Line>()
    if edit shown is some(earlier) {
      if gap > 0s and Clock.monotonic() - earlier.written < gap {
        earlier.backlog.hold(found, lookout.lasting())
        continue
      }

      missed = earlier.backlog.release(found)
      if missed.is_empty() and not found.is_news_after(earlier.report) { continue }
    }

    written = announce(found, missed)
    shown = Printed { report: found, written, backlog: Backlog.new(found) }
  }

  0
}

fn run(options: Options) -> u8 {
  match options.command {
    :check(file) => check(Monitor.new(load_roster(file), options.grace, options.interval))
    :watch(file) =>
      watch(Monitor.new(load_roster(file), options.grace, options.interval), options.gap)
  }
}

fn main() -> u8 {
  options = cli.read<Options>("rollcall") catch e { return cli.report(e) }
  run(options) catch e { io.report(2, "rollcall: {system.unquoted_line(e.message)}") }
}
