// Looks at the machine again and again, until there's something to say.
import tasks
import ./grace { Timers }
import ./procfs
import ./report { Report }
import ./roll
import ./roster { Role }

pub type Monitor { roles: List<Role>, timers: Timers, interval: Duration, has_looked: Bool = false }

pub fn Monitor.new(take roles: List<Role>, grace_period: Duration, interval: Duration) -> Monitor {
  Monitor { roles, timers: Timers.new(grace_period), interval }
}

// Returns at the next look that finds the roster met, or a finding that has outlasted the grace
// period. Returns none if the task is canceled first.
pub fn Monitor.next_report(edit self) -> Report? {
  loop {
    if @has_looked and tasks.sleep(@interval) is not :woke { return none }
    @has_looked = true

    seen = procfs.take_snapshot(@roles)
    if tasks.is_canceled() { return none }  // That makes every process seem unreadable.
    taken = roll.call(@roles, seen)
    match @timers.observe(@roles, seen, taken.findings, Clock.monotonic()) {
      :met => return report.met(@roles, seen, taken.seats)
      :due(findings) => return report.unmet(@roles, seen, findings, taken.is_smallest)
      :waiting => {}
    }
  }
}
