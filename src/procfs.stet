// Reads processes from /proc. They come and go while it's being read, so any file there may
// vanish, and a pid may pass to another process.
import file_details
import io
import system
import ./fit
import ./roster { Role }
import ./snapshot { FileId, Identity, Process, State, Target, Targets }

pub data NotMounted {}

pub NotMounted is Shown {
  fn text(self) -> LogLine { "/proc isn't mounted" }
}

// The fields that matter in /proc/PID/stat.
data Status {
  name: List<u8>,
  state: State,
  is_kernel_thread: Bool = false,
  parent_pid: Int,
  thread_count: Int,
  started: Int,
}

// PF_KTHREAD, in a process's flags.
const kernel_thread_flag = 0x20_0000

// Reads no more than the roster asks about. That's quicker, and unless a file is banned, it keeps
// an unrelated process that's stuck on a dead disk from holding up the checker.
pub type Reader { pub readonly roles: [Role], pub readonly targets: Targets, banned: Set<FileId> }

// A process without its folder and its files, which take far longer to read.
pub type Outline { pub readonly process: Process, thread: Path, has_first_thread: Bool }

pub fn Reader.new(roles: [Role]) -> Reader {
  targets = look_up_paths(roles)
  Reader { roles, banned: banned_files(roles, targets), targets }
}

pub fn list_pids() -> List<Int> {
  pids = list_numbers("/proc")
  if pids.is_empty() { fail NotMounted {} }
  pids
}

fn list_numbers(folder: Path) -> List<Int> {
  io.list_names(folder).filter_map(name => name.to_int()).sorted()
}

// Reading a process as it ends fails in several ways, so the error itself can't settle this.
pub fn has_gone(pid: Int) -> Bool {
  not (io.exists("/proc/{pid}") catch _ { true })
}

fn look_up_paths(roles: [Role]) -> Targets {
  claim never uses files except [file_details.metadata]

  var targets = Targets()
  for role in roles {
    if role.folder is some(path) { targets[path] = look_up(system.any_path(path)) }

    // A role only bans what it holds or writes.
    for path in role.holds + role.writes { targets[path] = look_up(system.any_path(path)) }
  }

  targets
}

fn banned_files(roles: [Role], targets: Targets) -> Set<FileId> {
  var files = Set<FileId>()
  for role in roles {
    for ban in role.bans {
      if targets[ban.path] is :found(file) { files.add(file) }
    }
  }

  files
}

// Never opens the file, since opening a serial port can reset what's attached to it.
fn look_up(path: Path) -> Target {
  claim never uses files except [file_details.metadata]

  found = file_details.metadata(path.any_links(), true) catch _ { return :unreadable }
  metadata = found else return :missing
  :found(FileId { device: metadata.device, inode: metadata.inode })
}

fn Reader.searches(self, process: Process) -> Bool {
  not @banned.is_empty() and not process.is_kernel_thread
}

pub fn Reader.read_outline(self, pid: Int) -> Outline {
  var thread: Path = "/proc/{pid}"
  Status { name, state, is_kernel_thread, parent_pid, thread_count, started } = read_status(thread)
  var process = Process { id: Identity { started, pid }, parent_pid, state, is_kernel_thread, name }
  is_named = @roles.any(role => fit.may_run(process.name, role.program))

  // If only its first thread has ended, a process looks like a zombie but is still at work.
  if state is :zombie
      and thread_count > 1
      and (is_named or @searches(process))
      and live_thread(thread) is some(other) {
    thread = other
    process.state = read_status(thread).state
  }

  if is_named {
    process.command_line = split_command_line(io.read("{thread}/cmdline"))
  }

  Outline { process, thread, has_first_thread: state is not :zombie }
}

pub fn Reader.read_details(self, outline: Outline) -> Process {
  var process = outline.process
  claimed = @roles.filter(role => fit.answers_to(process, role))
  is_searched = @searches(process)
  if claimed.is_empty() and not is_searched { return process }

  thread = outline.thread
  if claimed.any(role => role.folder is not none) and look_up("{thread}/cwd") is :found(folder) {
    process.folder = folder
  }

  if is_searched or claimed.any(role => not role.holds.is_empty() or not role.writes.is_empty()) {
    read_open_files(thread, @banned, edit process)
  }

  // If the pid has passed on, some of those details belong to another process.
  home: Path = "/proc/{process.id.pid}"
  latest = read_status(home)
  if latest.started != process.id.started { fail io.error(home, :changed) }

  // A thread that ended meanwhile showed no files, though another thread may still have them.
  if is_searched and latest.state is :zombie and outline.has_first_thread {
    return @read_details(@read_outline(process.id.pid))
  }

  process
}

fn live_thread(home: Path) -> Path? {
  for thread_id in list_numbers("{home}/task") {
    thread: Path = "{home}/task/{thread_id}"
    status = read_status(thread) catch io.Error { reason: :missing, .. } { continue }
    if status.state is not :zombie { return thread }
  }

  none
}

fn read_open_files(thread: Path, banned: Set<FileId>, edit process: Process) {
  descriptors = list_numbers("{thread}/fd") catch _ {
    process.has_unread_files = true
    return
  }

  process.has_unread_files = false
  for descriptor in descriptors {
    match look_up("{thread}/fd/{descriptor}") {
      :found(file) if banned.has(file) => read_banned_file(thread, descriptor, file, edit process)
      :found(file) => process.open_files.add(file)
      :missing => {}  // It has been closed since the listing.
      :unreadable => process.has_unread_files = true
    }
  }
}

// A banned file takes one more read, to tell whether it's open for writing.
fn read_banned_file(thread: Path, descriptor: Int, file: FileId, edit process: Process) {
  info = io.read("{thread}/fdinfo/{descriptor}") catch _ { List<u8>() }

  // If the descriptor has been closed or reused since, that says nothing of this file.
  target = look_up("{thread}/fd/{descriptor}")
  if target is :missing or (target is :found(other) and other != file) { return }

  process.open_files.add(file)
  match is_for_writing(info) {
    some(is_writing) => if is_writing { process.written_files.add(file) }
    none => process.has_unread_files = true
  }
}

// The line is `flags: OCTAL`, as in proc_pid_fdinfo(5). Its low bits are 1 for O_WRONLY, and 2 for
// O_RDWR. Appending needs one of those.
fn is_for_writing(info: [u8]) -> Bool? {
  line = try info.split('\n').first_where(each_one => each_one.starts_with("flags:"))
  flags = try (try line.cut(':').1).trim().parse_digits(8)
  flags % 4 is 1 | 2
}

fn read_status(folder: Path) -> Status {
  path: Path = "{folder}/stat"
  parse_status(io.read(path)) else fail io.error(path, :invalid)
}

// The line is `PID (NAME) STATE PARENT …`, as in proc_pid_stat(5). A process chooses its own name,
// which may have spaces, parentheses and line breaks in it.
fn parse_status(line: [u8]) -> Status? {
  (name, rest) = (try line.cut('(').1).cut_last(')')
  fields = (try rest).words().list()
  if fields.size < 20 { return none }
  Status {
    name,
    state: state_of(fields[0][0]),
    is_kernel_thread: ((try fields[6].to_int()) & kernel_thread_flag) != 0,
    parent_pid: try fields[1].to_int(),
    thread_count: try fields[17].to_int(),
    started: try fields[19].to_int(),
  }
}

table state_of(letter: u8) -> State {
  'T' or 't'        => :stopped
  'Z' or 'X' or 'x' => :zombie
  else              => :running
}

fn split_command_line(bytes: [u8]) -> List<Text> {
  if bytes.is_empty() { return [] }
  (bytes.strip_suffix([0]) else bytes).split(0).map(word => system.decode_file_name(word))
}
