// Processes, snapshots and reports for the other tests.
import random
import ./fit
import ./report { Report }
import ./roll
import ./roster
import ./snapshot { FileId, Identity, Process, Snapshot, State, Target }

const existing_paths: List<Text> = ["/", "/srv", "/tide", "/north", "/south", "/log"]

pub fn file(path: Str) -> FileId {
  FileId { device: 1, inode: existing_paths.find(path) else panic("it's one of existing_paths") }
}

// A process that could be read in full. One with a higher pid started later.
pub fn process(
  pid: Int,
  command: Str,
  parent: Int = 1,
  folder: Str = "/",
  holds: [Str] = [],
  state: State = :running,
  writes: [Str] = [],
) -> Process {
  words: List<Text> = command.words().map(word => copy word)
  Process {
    id: Identity { started: pid, pid },
    parent_pid: parent,
    state,
    name: copy fit.short_name(words[0]),
    command_line: if state is :zombie { [] } else { words },
    folder: file(folder),
    open_files: Set.of((holds + writes).map(path => file(path))),
    written_files: Set.of(writes.map(path => file(path))),
    has_unread_files: false,
  }
}

// The same process as another user sees it.
pub fn locked(readable: Process) -> Process {
  Process {
    ..readable,
    folder: none,
    open_files: Set(),
    written_files: Set(),
    has_unread_files: true,
  }
}

pub fn snapshot_of(processes: [Process]) -> Snapshot {
  var targets = Map<Text, Target>()
  for path in existing_paths { targets[path] = :found(file(path)) }
  targets["/gone"] = :missing
  targets["/private"] = :unreadable
  Snapshot { processes: snapshot.family_tree(processes), targets }
}

// What one look at this roster reports, if there's no grace period.
pub fn report_on(text: Str, seen: Snapshot) -> Report {
  roles = roster.parse(text)
  taken = roll.call(roles, seen)
  if taken.findings.is_empty() { return report.met(roles, seen, taken.seats) }
  report.unmet(roles, seen, taken.findings, taken.is_smallest)
}

// A report's lines, apart from those that say who's present.
pub fn trouble_in(found: Report) -> List<Text> {
  found.lines.filter(line => line.word is not :present).map(line => line.text())
}

pub fn trouble_with(text: Str, processes: [Process]) -> List<Text> {
  trouble_in(report_on(text, snapshot_of(processes)))
}

pub fn pick(edit rng: random.Rng, words: [Str]) -> Text { words[rng.below(words.size)] }
