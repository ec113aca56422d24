// Keeps the trouble that falls due while `watch` is quiet, so that none goes unreported for having
// ended before the gap did.
//
// A fault may change its pid and its wording as it goes on, so not every line is worth keeping. One
// is kept if it has stood for the grace period, or if it's new, which means that its concern has
// more findings than in the report before.
import ./report { Gist, Line, Report }
import ./topics { Concern }

pub type Backlog {
  printed: Report,
  levels: Levels,        // of the latest report
  kept: Groups = Map(),  // each group as it was at its largest
  // The new trouble that hasn't ended yet. It goes on while its concern is at this level.
  ongoing: Map<Kind, Int> = Map(),
}

// How many findings each concern has.
type Levels = Map<Concern, Int>

type Groups = Map<Group, List<Line>>

// Lines that are kept or left out together, and why they would be kept.
type Group = new(Kind) | lasting(Gist)

// New trouble goes by its concern and its rough gist. Even so, a vacancy that points to a zombie is
// of another kind than one that doesn't, and so are several unreadable processes than just one.
data Kind { concern: Concern, gist: Gist, points_to_zombie: Bool, are_several_unreadable: Bool }

// Begins the gap that follows this report.
pub fn Backlog.new(printed: Report) -> Backlog {
  claim result.is_empty()

  Backlog { printed, levels: levels_of(by_kind(printed.lines)) }
}

pub fn Backlog.is_empty(self) -> Bool { @kept.is_empty() }

// Takes note of a report that falls within the gap, and of that look's lasting lines.
pub fn Backlog.hold(edit self, found: Report, lasting: [Line]) {
  for gist, lines in report.by_gist(lasting) { @keep(:lasting(gist), lines) }

  kinds = by_kind(found.lines)
  earlier = @levels
  @move_to(levels_of(kinds))
  for kind, lines in kinds {
    level = level_in(@levels, kind)
    if level <= level_in(earlier, kind) { continue }

    // Trouble that has ended once has come and gone, even if it comes back.
    if @ongoing.has(kind) or not @kept.has(:new(kind)) { @ongoing[kind] = level }
    @keep(:new(kind), lines)
  }
}

// Given the first report after the gap, returns the lines of the trouble that came and went, and
// that neither this report nor the last one printed tells of.
pub fn Backlog.release(edit self, found: Report) -> List<Line> {
  claim @is_empty()
  claim if (old self).is_empty() { result.is_empty() }

  if @is_empty() { return [] }

  @move_to(levels_of(by_kind(found.lines)))
  told = [groups_of(@printed.lines), groups_of(found.lines)]
  ended = @untold(told, group => group is :new(kind) and not @ongoing.has(kind))
  lasting = @untold(told + [groups_of(ended)], group => group is :lasting(_))
  @kept.clear()
  @ongoing.clear()
  Set.of(ended + lasting).difference(Set.of(@printed.lines + found.lines)).keys()
}

fn Backlog.keep(edit self, group: Group, lines: [Line]) {
  if group.size_of(lines) > group.size_in(@kept) { @kept[group] = lines }
}

fn Backlog.move_to(edit self, take levels: Levels) {
  @ongoing.retain((kind, level) => level_in(levels, kind) >= level)
  @levels = levels
}

// The lines of each chosen group that's larger than in any of the tellings.
fn Backlog.untold(self, tellings: [Groups], is_chosen: fn(Group) -> Bool) -> List<Line> {
  var missed = List<Line>()
  for group, lines in @kept {
    if is_chosen(group) and tellings.all(told => group.size_in(told) < group.size_of(lines)) {
      missed += lines
    }
  }

  missed
}

fn Group.size_of(self, lines: [Line]) -> Int {
  match self {
    :new(_) => finding_count(lines)
    :lasting(_) => lines.size
  }
}

fn Group.size_in(self, groups: Groups) -> Int { @size_of(groups.get(self) else return 0) }

// Each line of trouble is in two groups.
fn groups_of(lines: [Line]) -> Groups {
  var groups = Groups()
  for kind, alike in by_kind(lines) { groups[:new(kind)] = alike }
  for gist, alike in report.by_gist(lines) { groups[:lasting(gist)] = alike }
  groups
}

fn by_kind(lines: [Line]) -> Map<Kind, List<Line>> {
  var kinds = Map<Kind, List<Line>>()
  for line in lines {
    trouble = line.trouble else continue
    kind = Kind {
      concern: Concern { topic: trouble.topic, is_doubt: line.word is :unverified },
      gist: rough(trouble.gist),
      points_to_zombie: trouble.points_to_zombie,
      are_several_unreadable: trouble.gist is :unreadable and trouble.count > 1,
    }

    kinds.get_or_insert(kind, []).push(line)
  }

  kinds
}

// Leaves out the number of empty places, and any count in a process's name.
fn rough(gist: Gist) -> Gist {
  match gist {
    :vacancy(role, _) => :vacancy(role, 0)
    :unfit(role, faults, parent) => :unfit(role, faults, parent.map(name => without_counts(name)))
    :intruder(ban, name, is_writing) => :intruder(ban, without_counts(name), is_writing)
    :extra(_, _, _) | :doubts(_, _) | :ban_in_doubt(_) => gist
    :unreadable | :hidden_processes | :fleeting_processes(_) => gist
  }
}

// A count is a number between two words. The brackets keep one that begins or ends the name.
fn without_counts(name: Str) -> Text {
  "({name})".words().filter(word => not word.bytes.all(byte => byte is '0'..='9' | ',')).join(" ")
}

expect without_counts("copy 3 of 40") == "(copy of 40)"

fn levels_of(kinds: Map<Kind, List<Line>>) -> Levels {
  var levels = Levels()
  for kind, lines in kinds {
    levels.get_or_insert(kind.concern, 0) += finding_count(lines)
  }

  levels
}

fn level_in(levels: Levels, kind: Kind) -> Int { levels.get(kind.concern) else 0 }

fn finding_count(lines: [Line]) -> Int { lines.sum(line => line.trouble?.count else 0) }
