// Lays out processes on a fake disk, as Linux shows them in /proc.
import file_details
import io
import system
import tasks
import ./fit
import ./sites { Site }

pub fn status_line(
  pid: Int,
  name: Str,
  state: Str = "S",
  parent: Int = 1,
  threads: Int = 1,
  started: Int = 100,
  flags: Int = 0x40_0000,
) -> Text {
  "{pid} ({name}) {state} {parent} 7 7 0 -1 {flags} 3 1 0 0 0 0 0 0 20 0 {threads} 0 {started} 29 4\n"
}

pub fn write(path: Str, contents: [u8]) {
  io.make_folders(system.any_path("{path.cut_last('/').0}/"))
  io.save(system.any_path(path), contents)
}

pub fn link(path: Str, target: Str) {
  file_details.make_symlink(system.any_path(target), system.any_path(path))
}

// A machine with only its first process, and the causeway's files.
pub fn boot() {
  for path in ["/srv/tide", "/srv/north", "/srv/south", "/srv/log"] { write(path, "") }
  start(1, "init", parent: 0)
}

// One with a higher pid started later.
pub fn start(
  pid: Int,
  command: Str,
  parent: Int = 1,
  folder: Str = "/",
  holds: [Str] = [],
  state: Str = "S",
  writes: [Str] = [],
) {
  exec(pid, command, parent, state)
  link("/proc/{pid}/cwd", folder)
  io.make_folders("/proc/{pid}/fd")
  for descriptor, path in holds { open(pid, descriptor, path, "0100000") }
  for at, path in writes { open(pid, holds.size + at, path, "0100001") }
}

// Has a process run another program, with the same folder and files.
pub fn exec(pid: Int, command: Str, parent: Int = 1, state: Str = "S") {
  name = fit.short_name(command.cut(' ').0).utf8_lossy()
  write("/proc/{pid}/stat", status_line(pid, name, state, parent, started: pid))
  write("/proc/{pid}/cmdline", if state == "Z" { "" } else { "{command} ".replace(" ", "\0") })
}

pub fn set_state(pid: Int, letter: Str) {
  (head, some(fields)) = io.read_text("/proc/{pid}/stat").cut_last(')') else panic("it has a name")
  write("/proc/{pid}/stat", "{head}) {letter}{fields[2..]}")
}

// The flags are open(2)'s, in octal.
pub fn open(pid: Int, descriptor: Int, path: Str, flags: Str) {
  link("/proc/{pid}/fd/{descriptor}", path)
  write("/proc/{pid}/fdinfo/{descriptor}", "pos:\t0\nflags:\t{flags}\nmnt_id:\t25\n")
}

pub fn end(pid: Int) { io.remove_tree("/proc/{pid}") }

// Lets time pass between two changes. It fails if it's canceled, as they would.
pub fn wait(pause: Duration) {
  if tasks.sleep(pause) is not :woke { fail io.error("/proc", :canceled) }
}

// Starts each of a drawn site's workers, on a machine that has been booted.
pub fn staff(site: Site) {
  for path in ["/north", "/south"] { write(path, "") }
  for worker in site.workers {
    pid = worker.pid
    process = sites.process_of(worker)
    state = match worker.state {
      :running => "S"
      :stopped => "T"
      :zombie => "Z"
    }

    start(
      pid,
      "placeholder",
      folder: worker.folder,
      holds: worker.holds.map(path => path[..]),
      writes: worker.writes.map(path => path[..]),
    )

    // A name that's cut in the middle of a character isn't text, so it goes in as bytes.
    line = status_line(pid, "NAME", state, worker.parent_pid)
    write("/proc/{pid}/stat", line.bytes.replace("NAME", process.name))
    write("/proc/{pid}/cmdline", process.command_line.map(word => "{word}\0").join(""))
    if not worker.is_readable {
      io.remove("/proc/{pid}/cwd")
      file_details.chmod("/proc/{pid}/fd", 0)
    }
  }
}
