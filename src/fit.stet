// How well one process fits one role.
import ./roster { BanId, Role }
import ./snapshot { Process, Snapshot, max_name_bytes }

// A reason why a process doesn't fill a place. Each text is a path from the roster.
pub type Flaw =
  | not_running
  | wrong_parent(role: Size)
  | wrong_folder(Text)
  | not_holding(Text)
  | not_writing(Text)
  | missing_path(Text)
  | breaking(BanId)
  | unread_folder
  | unread_files(Text)
  | unread_path(Text)

// Whether this only says that something couldn't be checked, and not that it's wrong.
pub fn Flaw.is_doubt(self) -> Bool {
  match self {
    :not_running | :wrong_parent(_) | :wrong_folder(_) => false
    :not_holding(_) | :not_writing(_) | :missing_path(_) | :breaking(_) => false
    :unread_folder | :unread_files(_) | :unread_path(_) => true
  }
}

// Which processes are the roster's business, in the README's words. The claims use this and not
// `answers_to`, so that a slip there can't hide a duplicate from them too.
pub spec fn is_candidate(process: Process, role: Role) -> Bool {
  process.state is :running | :stopped
    and is_called(process, role.program)
    and every words in role.arguments { are_side_by_side(words, process.command_line) }
}

// Linux keeps 15 bytes of a name, unless it's a kernel thread's. If the process's title doesn't
// have the whole name, the first word that may have the rest decides, if there is one.
pub spec fn is_called(process: Process, program: Str) -> Bool {
  if process.name.size != 15 { return process.name == program.bytes }
  if not process.name.is_prefix_of(program.bytes) { return false }
  words = process.command_line
  title = words.first() else return true
  if any start in 0..title.size { is_named_at(start, title, program) } { return true }
  deciding = words.first_where(word => may_have_rest(word, process)) else return true
  last_part(deciding) == program.bytes
    or (is_alias(title, process) and program.bytes.is_prefix_of(last_part(deciding)))
}

// The name is here, at the start of the title or of a file name in it, and goes no further.
spec fn is_named_at(start: Int, title: [u8], program: Str) -> Bool {
  0 <= start <= title.size
    and (start == 0 or title[start - 1] == '/')
    and program.bytes.is_prefix_of(title[start..])
    and not (title.get(start + program.size) is some(next) and continues_path(next))
}

// The title is neither the program's path nor an interpreter's, which Linux gives in full.
spec fn is_alias(title: [u8], process: Process) -> Bool {
  folder_size = (title[..title.find_or_end(' ')].find_last('/') else -1) + 1
  title.first() != '/' and not process.name.is_prefix_of(title[folder_size..])
}

spec fn may_have_rest(word: Str, process: Process) -> Bool {
  process.name.is_prefix_of(last_part(word))
}

spec fn last_part(path: [u8]) -> [u8] { path[(path.find_last('/') else -1) + 1..] }

// The first word of a command line is the program, and not an argument.
spec fn are_side_by_side(words: [Text], command_line: [Text]) -> Bool {
  any start in 1..command_line.size {
    start + words.size <= command_line.size and command_line[start..start + words.size] == words
  }
}

// The name that Linux gives a process that runs this program.
pub fn short_name(program: Str) -> [u8] { program.bytes.first_items(max_name_bytes) }

// Whether a process of this name could be running the program. A kernel thread's name isn't cut.
pub fn may_run(name: [u8], program: Str) -> Bool {
  name == short_name(program) or name == program.bytes
}

pub fn runs_program(process: Process, program: Str) -> Bool {
  claim result == is_called(process, program)

  if not may_run(process.name, program) { return false }
  if process.name.size != max_name_bytes { return true }

  // The name may have been cut. The rest is usually in the first word, which a daemon may have made
  // into a title such as `NAME: idle`.
  title = process.command_line.first() else return true
  if has_whole_name(title, program) { return true }

  // A script's is after the interpreter. Under an alias, NAME.conf is just a file of the program's.
  for word in process.command_line {
    file = file_name(word)
    if file.bytes.starts_with(process.name) {
      return file == program or (file.starts_with(program) and goes_by_alias(process, title))
    }
  }

  true
}

fn has_whole_name(title: [u8], program: Str) -> Bool {
  claim result == any start in 0..title.size { is_named_at(start, title, program) }

  for start in 0..title.size {
    if start > 0 and title[start - 1] != '/' { continue }
    rest = title[start..].strip_prefix(program) else continue
    if rest.is_empty() or not continues_path(rest[0]) { return true }
  }

  false
}

// Whether a name that's followed by this byte is only the start of a longer name, or a folder.
fn continues_path(byte: u8) -> Bool {
  byte is 'a'..='z' | 'A'..='Z' | '0'..='9' | '-' | '_' | '.' | '+' | '~' | '/' | 128..=255
}

fn goes_by_alias(process: Process, title: Str) -> Bool {
  claim result == is_alias(title, process)

  path = title.cut(' ').0
  from_file_name = title.bytes[path.size - file_name(path).size..]
  not title.starts_with("/") and not from_file_name.starts_with(process.name)
}

fn file_name(path: Str) -> Str { path.cut_last('/').1 else path }

// Whether the process claims to be in this role, by its program and its arguments. If it does, it's
// the roster's business: it either takes some place or is an extra.
pub fn answers_to(process: Process, role: Role) -> Bool {
  claim result == is_candidate(process, role)
  claim if process.state is :zombie { not result }

  // One that was started just as the roster says is never overlooked, however long its name is.
  claim if process.state is not :zombie
      and process.name == role.program.bytes.first_items(15)
      and process.command_line.first() == role.program
      and not role.program.has('/')
      and role.arguments.all(words => not words.is_empty() and process.command_line[1..] == words) {
    result
  }

  process.state is not :zombie
    and runs_program(process, role.program)
    and role.arguments.all(words => has_arguments(process.command_line, words))
}

fn has_arguments(command_line: [Text], words: [Text]) -> Bool {
  claim result == are_side_by_side(words, command_line)

  for start in 1..command_line.size {
    if command_line[start..].starts_with(words) { return true }
  }

  false
}

// The process was seen running, in the role's folder and with each of the role's files open.
pub spec fn is_seen_at_work(process: Process, role: Role, seen: Snapshot) -> Bool {
  process.state is :running
    and (if role.folder is some(path) { is_seen_in(process, path, seen) } else { true })
    and (every path in role.holds { is_seen_holding(process, path, seen) })
    and every path in role.writes { is_seen_writing(process, path, seen) }
}

spec fn is_seen_in(process: Process, path: Str, seen: Snapshot) -> Bool {
  seen.targets.get(path) is some(:found(folder)) and process.folder == folder
}

spec fn is_seen_holding(process: Process, path: Str, seen: Snapshot) -> Bool {
  seen.targets.get(path) is some(:found(file)) and process.open_files.has(file)
}

spec fn is_seen_writing(process: Process, path: Str, seen: Snapshot) -> Bool {
  seen.targets.get(path) is some(:found(file)) and process.written_files.has(file)
}

// The role asks about a folder or a file, and whether the process has it couldn't be read.
pub spec fn is_unread(process: Process, role: Role, seen: Snapshot) -> Bool {
  (role.folder is some(path) and is_folder_unread(process, path, seen))
    or (any path in role.holds { is_file_unread(process, path, seen) })
    or any path in role.writes { is_writing_unread(process, path, seen) }
}

// What could be read is enough to show that the process isn't at work in the role.
pub spec fn is_seen_failing(process: Process, role: Role, seen: Snapshot) -> Bool {
  process.state is not :running
    or (role.folder is some(path)
      and not is_seen_in(process, path, seen)
      and not is_folder_unread(process, path, seen))
    or (any path in role.holds {
      not is_seen_holding(process, path, seen) and not is_file_unread(process, path, seen)
    })
    or any path in role.writes {
      not is_seen_writing(process, path, seen) and not is_writing_unread(process, path, seen)
    }
}

spec fn is_folder_unread(process: Process, path: Str, seen: Snapshot) -> Bool {
  target = seen.targets.get(path)
  target is some(:unreadable) or (target is some(:found(_)) and process.folder is none)
}

spec fn is_file_unread(process: Process, path: Str, seen: Snapshot) -> Bool {
  target = seen.targets.get(path)
  target is some(:unreadable)
    or (target is some(:found(file))
      and process.has_unread_files
      and not process.open_files.has(file))
}

spec fn is_writing_unread(process: Process, path: Str, seen: Snapshot) -> Bool {
  target = seen.targets.get(path)
  target is some(:unreadable)
    or (target is some(:found(file))
      and process.has_unread_files
      and not process.written_files.has(file))
}

// Leaves out the parent, since that depends on where the other processes are placed, and the other
// roles' bans.
pub fn flaws(process: Process, role: Role, seen: Snapshot) -> List<Flaw> {
  claim result.is_empty() == is_seen_at_work(process, role, seen)
  claim result.any(flaw => flaw.is_doubt()) == is_unread(process, role, seen)
  claim result.any(flaw => not flaw.is_doubt()) == is_seen_failing(process, role, seen)
  claim result.has(:not_running) == (process.state is not :running)
  claim every flaw in result { flaw is not :breaking(_) }

  var found = List<Flaw>()
  if process.state is not :running { found.push(:not_running) }
  if role.folder is some(path) and folder_flaw(process, path, seen) is some(flaw) {
    found.push(flaw)
  }

  found
    + role.holds.filter_map(path => file_flaw(process, path, seen, must_write: false))
    + role.writes.filter_map(path => file_flaw(process, path, seen, must_write: true))
}

fn folder_flaw(process: Process, path: Str, seen: Snapshot) -> Flaw? {
  match seen.target(path) {
    :missing => :missing_path(path)
    :unreadable => :unread_path(path)
    :found(_) if process.folder is none => :unread_folder
    :found(folder) => if process.folder == folder { none } else { :wrong_folder(path) }
  }
}

fn file_flaw(process: Process, path: Str, seen: Snapshot, must_write: Bool) -> Flaw? {
  held = if must_write { process.written_files } else { process.open_files }
  match seen.target(path) {
    :missing => :missing_path(path)
    :unreadable => :unread_path(path)
    :found(file) if held.has(file) => none
    :found(_) if process.has_unread_files => :unread_files(path)
    :found(_) => if must_write { :not_writing(path) } else { :not_holding(path) }
  }
}
