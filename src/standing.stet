// Times each line of trouble by its words. A finding can take over another's grace period, so being
// due doesn't say how long its own line has stood.
import ./report { Line }

pub type Standing {
  grace: Duration,
  // For each likeness, since when every look has had one such line, since when two, and so on.
  since: Map<Text, List<MonotonicTime>> = Map(),
  // The latest look's lines that have stood all through the grace period, by likeness.
  pub readonly lasting: Map<Text, List<Line>> = Map(),
}

pub fn Standing.new(grace: Duration) -> Standing { Standing { grace } }

// `reported` has the lines of the look's report, if it has one, and `all` those of all its
// findings. Of lines that are alike, those in the report count as the older.
pub fn Standing.observe(edit self, reported: [Line], all: [Line], now: MonotonicTime) {
  earlier = replace(edit @since, Map())
  @lasting = Map()
  told = Set.of(reported)
  for likeness, lines in by_likeness(reported + all.filter(line => not told.has(line))) {
    var times = copy (earlier.get(likeness) else []).first_items(lines.size)
    times.grow_to(lines.size, now)
    @lasting[likeness] = copy lines[..times.count(time => now - time >= @grace)]
    @since[likeness] = times
  }
}

// Groups the lines of trouble that are alike but for their pids.
pub fn by_likeness(lines: [Line]) -> Map<Text, List<Line>> {
  lines.filter(line => line.topic is not none).group_by(line => likeness_of(line.text()))
}

// A zombie that a vacancy points to is only one more pid.
fn likeness_of(text: Str) -> Text {
  var kept = List<Str>()
  for word in (if text.ends_with(" is a zombie)") { text.cut_last('(').0 } else { text }).words() {
    if kept.last() == "pid" and is_number(word) { continue }
    kept.push(if word == "pids" { "pid" } else { word })
  }

  kept.join(" ")
}

pub fn is_number(word: Str) -> Bool { word.bytes.all(byte => byte.is_digit() or byte == ',') }

test likeness_of {
  "pids 4, 17 can't be read"                       => "pid can't be read"
  "pid 4 has pid 1 (init) as its parent"           => "pid has pid (init) as its parent"
  "pid 4 isn't working in /site 2"                 => "pid isn't working in /site 2"
  "nobody fills 1 of 2 places (pid 4 is a zombie)" => "nobody fills 1 of 2 places"
}
