// Looks at the machine again and again, until there's something to say.
import tasks
import ./audit
import ./census
import ./grace { Timers }
import ./line_timers { LineTimers }
import ./report { Line, Report }
import ./roll
import ./roster { Role }

pub type Monitor {
  roles: List<Role>,
  timers: Timers,
  line_timers: LineTimers,
  lasting_lines: List<Line> = [],
  interval: Duration,
  has_looked: Bool = false,
}

pub fn Monitor.new(take roles: List<Role>, grace_period: Duration, interval: Duration) -> Monitor {
  Monitor {
    roles,
    timers: Timers.new(grace_period),
    line_timers: LineTimers.new(grace_period),
    interval,
  }
}

// The latest look's lines that have stood for the grace period, whether or not they were due.
pub fn Monitor.lasting(self) -> [Line] { @lasting_lines }

// Returns at the next look that finds the roster met, or a finding that has outlasted the grace
// period. Returns none if the task is canceled first.
pub fn Monitor.next_report(edit self) -> Report? {
  claim @roles == old @roles

  // Each step works on what the one before it has just returned.
  claim before census.take_snapshot(roles) { roles == old @roles }
  claim before roll.call(roles, seen) {
    roles == old @roles and last census.take_snapshot returned latest and identical(latest, seen)
  }

  claim before Timers.observe(_, roles, seen, findings, now) {
    roles == old @roles
      and last census.take_snapshot returned latest
      and identical(latest, seen)
      and last roll.call returned taken
      and findings == taken.findings
      and last Clock.monotonic returned time
      and time == now
  }

  claim before report.unmet(_, _, _, is_smallest) {
    last roll.call returned taken and is_smallest == taken.is_smallest
  }

  // It never looks again when there's something to say.
  claim before census.take_snapshot(_) {
    every Timers.observe returned verdict { verdict is :waiting }
  }

  // It says ok only of a look that satisfies the roster, and otherwise tells all that's due.
  claim if succeeds and result is some(found) {
    last census.take_snapshot returned seen
      and last roll.call returned taken
      and last Timers.observe returned verdict
      and (found.outcome is :met) == audit.satisfies(@roles, seen, taken.seats)
      and (found.outcome is :met
        or (verdict is :due(due) and report.tells(found, due, @roles, seen)))
  }

  loop {
    if @has_looked and tasks.sleep(@interval) is not :woke { return none }
    @has_looked = true

    seen = census.take_snapshot(@roles)
    if tasks.is_canceled() { return none }  // That makes every process seem unreadable.
    taken = roll.call(@roles, seen)
    lines = report.troubles(@roles, seen, taken.findings)
    now = Clock.monotonic()
    found = match @timers.observe(@roles, seen, taken.findings, now) {
      :met => report.met(@roles, seen, taken.seats)
      :due(findings) => report.unmet(@roles, seen, findings, taken.is_smallest)
      :waiting => {
        @lasting_lines = @line_timers.observe([], lines, now)
        continue
      }
    }

    @lasting_lines = @line_timers.observe(found.lines, lines, now)
    return found
  }
}
