// How well one process fits one role.
import ./roster { Role }
import ./snapshot { Process, Snapshot, max_name_bytes }

// A reason why a process doesn't fill a place. Each text is a path from the roster.
pub type Flaw =
  | not_running
  | wrong_parent(role: Size)
  | wrong_folder(Text)
  | not_holding(Text)
  | missing_path(Text)
  | unread_folder
  | unread_files(Text)
  | unread_path(Text)

// Whether this only says that something couldn't be checked, and not that it's wrong.
pub fn Flaw.is_doubt(self) -> Bool {
  match self {
    :not_running | :wrong_parent(_) | :wrong_folder(_) | :not_holding(_) | :missing_path(_) => false
    :unread_folder | :unread_files(_) | :unread_path(_) => true
  }
}

// The name that Linux gives a process that runs this program.
pub fn short_name(program: Str) -> [u8] { program.bytes.first_items(max_name_bytes) }

pub fn runs_program(process: Process, program: Str) -> Bool {
  if process.name != short_name(program) { return false }
  if process.name.size < max_name_bytes { return true }

  // The name may have been cut. The command line usually has the rest: in its first word, or for a
  // script, after the interpreter.
  for word in process.command_line {
    file_name = word.cut_last('/').1 else word
    if file_name.bytes.starts_with(process.name) { return file_name == program }
  }

  true
}

// Whether the process claims to be in this role, by its program and its arguments. If it does, it's
// the roster's business: it either takes some place or is an extra.
pub fn answers_to(process: Process, role: Role) -> Bool {
  claim if process.state is :zombie { not result }

  process.state is not :zombie
    and runs_program(process, role.program)
    and role.arguments.all(words => has_arguments(process.command_line, words))
}

fn has_arguments(command_line: [Text], words: [Text]) -> Bool {
  for start in 1..command_line.size {
    if command_line[start..].starts_with(words) { return true }
  }

  false
}

// The process was seen running, in the role's folder and with each of the role's files open.
pub spec fn is_seen_at_work(process: Process, role: Role, seen: Snapshot) -> Bool {
  process.state is :running
    and (if role.folder is some(path) { is_seen_in(process, path, seen) } else { true })
    and every path in role.holds { is_seen_holding(process, path, seen) }
}

spec fn is_seen_in(process: Process, path: Str, seen: Snapshot) -> Bool {
  seen.targets.get(path) is some(:found(folder)) and process.folder == folder
}

spec fn is_seen_holding(process: Process, path: Str, seen: Snapshot) -> Bool {
  seen.targets.get(path) is some(:found(file)) and process.open_files.has(file)
}

// Leaves out the parent, since that depends on where the other processes are placed.
pub fn flaws(process: Process, role: Role, seen: Snapshot) -> List<Flaw> {
  claim result.is_empty() == is_seen_at_work(process, role, seen)

  var found = List<Flaw>()
  if process.state is not :running { found.push(:not_running) }
  if role.folder is some(path) and folder_flaw(process, path, seen) is some(flaw) {
    found.push(flaw)
  }

  found + role.holds.filter_map(path => file_flaw(process, path, seen))
}

fn folder_flaw(process: Process, path: Str, seen: Snapshot) -> Flaw? {
  match seen.target(path) {
    :missing => :missing_path(path)
    :unreadable => :unread_path(path)
    :found(_) if process.folder is none => :unread_folder
    :found(folder) => if process.folder == folder { none } else { :wrong_folder(path) }
  }
}

fn file_flaw(process: Process, path: Str, seen: Snapshot) -> Flaw? {
  match seen.target(path) {
    :missing => :missing_path(path)
    :unreadable => :unread_path(path)
    :found(file) if process.open_files.has(file) => none
    :found(_) => if process.has_unread_files { :unread_files(path) } else { :not_holding(path) }
  }
}
