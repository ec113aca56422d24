// Keeps the trouble that falls due while `watch` is quiet, so that none goes unreported for having
// ended before the gap did.
import ./report { Line, Report }
import ./standing
import ./topics { Concern }

pub type Backlog {
  printed: Report,
  latest: Tally,
  held: Map<Kind, Held> = Map(),  // the trouble that was new
  // The lines that have stood for the grace period, by likeness, when there were the most of them.
  lasting: Map<Text, List<Line>> = Map(),
}

// Lines of one kind are alike but for their pids, or their number of empty places.
data Kind { concern: Concern, wording: Text }

// One report's lines of a kind, and how many findings they tell of.
data Trouble { lines: List<Line> = [], count: Int = 0 }

data Held {
  trouble: Trouble = Trouble {},
  level: Int = 0,  // it lasts while its concern has this many findings
  is_over: Bool = false,
}

data Tally { levels: Map<Concern, Int> = Map(), troubles: Map<Kind, Trouble> = Map() }

// Begins the gap that follows this report.
pub fn Backlog.new(printed: Report) -> Backlog {
  claim result.is_empty()

  Backlog { printed, latest: tally_of(printed) }
}

pub fn Backlog.is_empty(self) -> Bool { @held.is_empty() and @lasting.is_empty() }

// Takes note of a report that falls within the gap, and of that look's lasting lines.
pub fn Backlog.hold(edit self, found: Report, lasting: Map<Text, List<Line>>) {
  for likeness, lines in lasting {
    if lines.size > count_in(@lasting, likeness) { @lasting[likeness] = lines }
  }

  // A fault may change its pid and its wording as it goes on, so a line that hasn't lasted is only
  // kept when its concern has more findings than before.
  now = tally_of(found)
  for kind, edit held in @held { held.is_over = held.is_over_in(now, kind) }
  for kind, trouble in now.troubles {
    level = now.level(kind.concern)
    if level <= @latest.level(kind.concern) { continue }

    edit held = @held.get_or_insert(kind, Held {})
    held.level = level
    if trouble.count > held.trouble.count { held.trouble = trouble }
  }

  @latest = now
}

// Given the first report after the gap, returns the lines of the trouble that came and went, and
// that neither this report nor the last one printed tells of.
pub fn Backlog.release(edit self, found: Report) -> List<Line> {
  claim @is_empty()
  claim if (old self).is_empty() { result.is_empty() }

  if @is_empty() { return [] }

  before = tally_of(@printed)
  now = tally_of(found)
  var missed = List<Line>()
  for kind, held in replace(edit @held, Map()) {
    told_count = max(before.trouble(kind).count, now.trouble(kind).count)
    if held.is_over_in(now, kind) and held.trouble.count > told_count {
      missed += held.trouble.lines
    }
  }

  tellings = [@printed.lines, found.lines, missed].map(lines => standing.by_likeness(lines))
  for likeness, lines in replace(edit @lasting, Map()) {
    if tellings.all(telling => count_in(telling, likeness) < lines.size) { missed += lines }
  }

  Set.of(missed).difference(Set.of(@printed.lines + found.lines)).keys()
}

fn count_in(groups: Map<Text, List<Line>>, likeness: Str) -> Int {
  groups.get(likeness)?.size else 0
}

fn Held.is_over_in(self, now: Tally, kind: Kind) -> Bool {
  @is_over or now.level(kind.concern) < @level
}

fn Tally.level(self, concern: Concern) -> Int { @levels.get(concern) else 0 }

fn Tally.trouble(self, kind: Kind) -> Trouble { @troubles.get(kind) else Trouble {} }

fn tally_of(found: Report) -> Tally {
  var tally = Tally {}
  for line in found.lines {
    topic = line.topic else continue
    concern = Concern { topic, is_doubt: line.word is :unverified }
    tally.levels.get_or_insert(concern, 0) += line.count

    kind = Kind { concern, wording: without_numbers(line.text()) }
    edit trouble = tally.troubles.get_or_insert(kind, Trouble {})
    trouble.lines.push(line)
    trouble.count += line.count
  }

  tally
}

// Digits that are part of a name or a path stay.
fn without_numbers(text: Str) -> Text {
  text.words().filter(word => not standing.is_number(word)).join(" ")
}

expect without_numbers("pids 4, 17 (python3) hold /dev/ttyUSB0")
  == "pids (python3) hold /dev/ttyUSB0"
