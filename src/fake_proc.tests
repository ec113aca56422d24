// Lays out processes on a fake disk, as Linux shows them in /proc.
import file_details
import io
import system
import ./fit

pub fn status_line(
  pid: Int,
  name: Str,
  state: Str = "S",
  parent: Int = 1,
  threads: Int = 1,
  started: Int = 100,
) -> Text {
  "{pid} ({name}) {state} {parent} 7 7 0 -1 4194304 3 1 0 0 0 0 0 0 20 0 {threads} 0 {started} 29 4\n"
}

pub fn write(path: Str, contents: Str) {
  io.make_folders(system.any_path(path.cut_last('/').0))
  io.save(system.any_path(path), contents)
}

pub fn link(path: Str, target: Str) {
  file_details.make_symlink(system.any_path(target), system.any_path(path))
}

// A machine with only its first process, and the causeway's files.
pub fn boot() {
  for path in ["/srv/tide", "/srv/north", "/srv/south", "/srv/log"] { write(path, "") }
  start(1, "init", parent: 0)
}

// One with a higher pid started later.
pub fn start(
  pid: Int,
  command: Str,
  parent: Int = 1,
  folder: Str = "/",
  holds: [Str] = [],
  state: Str = "S",
) {
  name = fit.short_name(command.cut(' ').0).utf8_lossy()
  write("/proc/{pid}/stat", status_line(pid, name, state, parent, started: pid))
  write("/proc/{pid}/cmdline", if state == "Z" { "" } else { "{command} ".replace(" ", "\0") })
  link("/proc/{pid}/cwd", folder)
  io.make_folders("/proc/{pid}/fd")
  for descriptor, path in holds { link("/proc/{pid}/fd/{descriptor}", path) }
}

pub fn end(pid: Int) { io.remove_tree("/proc/{pid}") }
