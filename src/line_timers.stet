// Times each line of trouble by its gist. A finding can take over another's grace period, so being
// due doesn't say how long its own line has stood.
import ./report { Gist, Line }

pub type LineTimers {
  grace: Duration,
  // For each gist, since when every look has had one such line, since when two, and so on.
  since: Map<Gist, List<MonotonicTime>> = Map(),
}

pub fn LineTimers.new(grace: Duration) -> LineTimers { LineTimers { grace } }

// Returns this look's lines that have stood all through the grace period. `reported` has the lines
// of its report, if it has one, and `all` those of all its findings. Of lines that are alike, those
// in the report count as the older.
pub fn LineTimers.observe(
  edit self,
  reported: [Line],
  all: [Line],
  now: MonotonicTime,
) -> List<Line> {
  earlier = replace(edit @since, Map())
  told = Set.of(reported)
  var lasting = List<Line>()
  for gist, lines in report.by_gist(reported + all.filter(line => not told.has(line))) {
    var times = copy (earlier.get(gist) else []).first_items(lines.size)
    times.grow_to(lines.size, now)
    lasting.extend(lines[..times.count(time => now - time >= @grace)])
    @since[gist] = times
  }

  lasting
}
