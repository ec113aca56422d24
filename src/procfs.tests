import random
import system { FakeDisk }
import ./census { take_snapshot }
import ./fake_proc { boot, link, start, status_line, write }
import ./roll
import ./samples
import ./sites

with Fs, Disk, FileInfo, FileControl = FakeDisk.new()

const reader = Role { name: "reader", program: "tide", folder: "/srv", holds: ["/srv/tide"] }

// The flaws of the process that was started after init.
fn flaws_as(role: Role) -> List<fit.Flaw> {
  seen = take_snapshot([role])
  fit.flaws(seen.processes[1], role, seen)
}

test "a real status line is read" {
  line = "2321 (sleep) S 2315 2315 1422 0 -1 4194304 358 174 0 0 0 0 0 0 20 0 1 0 10238 2990080 405"
  expect parse_status(line) == Status {
    name: "sleep".bytes,
    state: :running,
    parent_pid: 2315,
    thread_count: 1,
    started: 10238,
  }
}

test "no name can pass for the fields after it" (name: Text) {
  for whole in [name, "{name}) R 9 ("] {
    expect parse_status(status_line(5, whole, "T", parent: 4))
      == Status { name: whole.bytes, state: :stopped, parent_pid: 4, thread_count: 1, started: 100 }
  }
}

test "a command line keeps its empty words" {
  expect split_command_line("a\0\0b c\0") == ["a", "", "b c"]
  expect split_command_line("a title") == ["a title"]
  expect split_command_line("") == []
}

test "a process is read with its parent, folder and files" {
  boot()
  start(20, "tide -v", folder: "/srv", holds: ["/srv/log", "/srv/tide"])
  write("/proc/uptime", "1 1")
  seen = take_snapshot([reader])
  expect seen.processes.map(process => process.id.pid) == [1, 20]
  expect seen.processes[1].parent_pid == 1 and seen.processes[1].command_line == ["tide", "-v"]
  expect seen.unreadable_pids == [] and not seen.is_partial
  expect flaws_as(reader) == []
}

test "each state letter is understood" {
  boot()
  for at, letter in ["R", "D", "I", "T", "t", "Z", "X"] { start(2 + at, "tide", state: letter) }
  expect take_snapshot([reader]).processes[1..].map(process => process.state)
    == [:running, :running, :running, :stopped, :stopped, :zombie, :zombie]
}

test "a kernel thread's name isn't cut" {
  boot()
  start(20, "placeholder")
  write("/proc/20/stat", status_line(20, "pool_workqueue_release", "I"))
  write("/proc/20/cmdline", "")
  role = Role { name: "pool", program: "pool_workqueue_release", folder: "/" }
  expect roll.call([role], take_snapshot([role])).findings == []
}

test "a name that /proc gives in full is found at any length, and isn't taken for a longer one" {
  name = "k".repeat(each(1..64))
  boot()
  start(20, "placeholder")
  write("/proc/20/stat", status_line(20, name))
  write("/proc/20/cmdline", "")
  role = Role { name: "thread", program: name, folder: "/" }
  expect roll.call([role], take_snapshot([role])).findings == []

  // Only a name of just 15 bytes may have been cut.
  longer = Role { ..role, program: "{name}2" }
  expect (roll.call([longer], take_snapshot([longer])).findings == []) == (name.size == 15)
}

test "a file is the same by any name" {
  boot()
  start(20, "tide", folder: "/srv", holds: ["/srv/tide"])
  link("/gauge", "/srv/tide")
  expect flaws_as(Role { ..reader, folder: "/srv/../srv/", holds: ["/gauge"] }) == []
  expect flaws_as(Role { ..reader, folder: "/", holds: ["/srv/log", "/srv/none"] })
    == [:wrong_folder("/"), :not_holding("/srv/log"), :missing_path("/srv/none")]
}

test "details that are denied are unread, and not wrong" {
  boot()
  start(20, "tide", folder: "/srv", holds: ["/srv/tide"])
  io.remove("/proc/20/cwd")
  file_details.chmod("/proc/20/fd", each(0, 0o400))
  expect flaws_as(reader) == [:unread_folder, :unread_files("/srv/tide")]
}

test "a pid that passes to another process while it's read isn't trusted" {
  boot()
  start(20, "tide", folder: "/srv", holds: ["/srv/tide"])
  Fs.read.answer_next(:ok(status_line(1, "init").bytes))
  Fs.read.answer_next(:ok(status_line(20, "tide", started: 7).bytes))
  seen = take_snapshot([reader])
  expect seen.processes.size == 1 and seen.unreadable_pids == [20]
}

test "a process whose first thread has ended is read through another" {
  boot()
  start(20, "tide", state: "Z")
  write("/proc/20/stat", status_line(20, "tide", "Z", threads: 2))
  write("/proc/20/task/20/stat", status_line(20, "tide", "Z", threads: 2))
  write("/proc/20/task/21/stat", status_line(21, "worker", threads: 2, started: 200))
  write("/proc/20/task/21/cmdline", "tide\0")
  link("/proc/20/task/21/cwd", "/srv")
  expect flaws_as(Role { ..reader, holds: [] }) == []
}

// A snapshot leaves out what the roster doesn't ask about, which mustn't change the answer.
test "a site that's read from /proc has the findings that it would if all were known" (seed: u32) {
  var rng = random.new(seed)
  site = sites.random_site(edit rng, has_bans: each(false, true))
  roles = roster.parse(sites.shuffled_roster(edit rng, site))
  boot()
  fake_proc.staff(site)
  known = [samples.process(1, "init", parent: 0)] + site.workers.map(one => sites.process_of(one))
  expect roll.call(roles, take_snapshot(roles)) == roll.call(roles, samples.snapshot_of(known))
}

test "a process whose threads have all ended is a zombie, even if one ends after the listing" {
  boot()
  start(20, "tide", state: "Z")
  write("/proc/20/stat", status_line(20, "tide", "Z", threads: 2))
  write("/proc/20/task/20/stat", status_line(20, "tide", "Z", threads: 2))
  io.make_folders("/proc/20/task/21")
  expect take_snapshot([reader]).processes[1].state == :zombie
}

fn logger() -> Role {
  roster.parse("role logger\nprogram log\nwrites-alone /srv/log")[0]
}

test "write-only, read-write and append are writing, and nothing else is" {
  (flags, is_writing) = each(
    ("0100001", true),
    ("02100002", true),
    ("0102001", true),
    ("0100000", false),
    ("0102000", false),    // O_APPEND, but read-only
    ("010000000", false),  // O_PATH
    ("0100003", false),    // only for ioctl
  )
  boot()
  start(20, "log", holds: ["/srv/log"], writes: ["/srv/tide"])
  fake_proc.open(20, 7, "/srv/log", flags)
  fake_proc.open(20, 8, "/srv/log", "0100000")
  expect flaws_as(logger()) == if is_writing { [] } else { [:not_writing("/srv/log")] }
}

test "a file whose flags can't be read is neither written nor not" {
  boot()
  start(20, "log", writes: ["/srv/log"])
  if each(true, false) {
    io.remove("/proc/20/fdinfo/0")
  } else {
    write("/proc/20/fdinfo/0", "pos:")
  }

  expect flaws_as(logger()) == [:unread_files("/srv/log")]
}

test "the flags of a descriptor that has been reused aren't taken for the banned file's" {
  boot()
  start(20, "log", writes: ["/srv/tide"])
  var process = samples.process(20, "log")
  read_banned_file("/proc/20", each(0, 1), log_file(), edit process)
  expect process == samples.process(20, "log")
}

fn log_file() -> FileId {
  :found(file) = look_up("/srv/log") else panic("it exists")
  file
}

test "a ban has every process's files read, by any name, but not its command line" {
  boot()
  link("/journal", "/srv/log")
  start(20, "tee -a", state: each("S", "T"), writes: ["/journal"])
  stranger = take_snapshot([logger()]).processes[1]
  expect stranger.written_files.keys() == [log_file()] and not stranger.has_unread_files
  expect stranger.command_line == []
}

test "without a ban on a file that exists, only a stranger's status is read" {
  boot()
  start(20, "tee", writes: ["/srv/log"])
  io.remove("/srv/log")
  _ = take_snapshot([each(reader, logger())])

  // There are two processes, and each is read before and after the second listing.
  expect Fs.read.calls.size == 4 and Fs.list.calls.size == 2
}

test "a stranger whose files are denied isn't wholly unreadable" {
  boot()
  start(20, "tee", writes: ["/srv/log"])
  file_details.chmod("/proc/20/fd", each(0, 0o400))
  seen = take_snapshot([logger()])
  expect seen.processes[1].has_unread_files and seen.unreadable_pids == []
}

test "a kernel thread is known by its flags, and not by its name or its parent" {
  boot()
  write("/proc/20/stat", status_line(20, "kworker", "I", parent: 2, flags: 0x420_8060))
  start(21, "kworker", parent: 2)
  expect take_snapshot([logger()]).processes
      .filter(one => one.is_kernel_thread)
      .map(one => one.id.pid)
    == [20]
}

test "a stranger's files are found though its first thread has ended, even during the look" {
  boot()
  start(20, "tee", state: "Z")
  write("/proc/20/stat", status_line(20, "tee", "Z", threads: 2))
  write("/proc/20/task/21/stat", status_line(21, "worker", threads: 2))
  write("/proc/20/task/21/fdinfo/3", "flags:\t01\n")
  io.make_folders("/proc/20/task/21/fd")
  link("/proc/20/task/21/fd/3", "/srv/log")
  if each(false, true) {
    Fs.read.answer_next(:ok(status_line(20, "tee", threads: 2).bytes))
  }

  roles = [logger()]
  files = Reader.new(roles)
  stranger = files.read_details(files.read_outline(20))
  expect stranger.state == :running and stranger.written_files.keys() == [log_file()]
}
