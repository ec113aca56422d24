// What one look at the machine found.

// Linux keeps only this much of a process's name.
pub const max_name_bytes = 15

// Files are compared by what they are and not by name, so a link or a second mount makes no
// difference, and a file that has been deleted or replaced isn't taken for the new one.
pub data FileId { device: Int, inode: Int }

pub type State = running | stopped | zombie

// Linux reuses pids, so it takes the start time as well to name one process.
pub data Identity { started: Int, pid: Int }

pub data Process {
  id: Identity,
  parent_pid: Int,
  parent: Size? = none,  // the parent's position in the snapshot, if it's there
  state: State = :running,
  is_kernel_thread: Bool = false,
  name: List<u8>,
  command_line: List<Text> = [],
  folder: FileId? = none,  // none if it wasn't read
  open_files: Set<FileId> = Set(),
  written_files: Set<FileId> = Set(),  // those open for writing, of the files that have a ban
  has_unread_files: Bool = true,
  // It answers to a role, but ended or changed as the look was closing, so it may not have been
  // there with the others.
  is_fleeting: Bool = false,
}

// What a path in the roster leads to.
pub type Target = found(FileId) | missing | unreadable

pub type Targets = Map<Text, Target>

pub data Snapshot {
  processes: List<Process>,  // as `family_tree` returns them
  targets: Targets,
  // Processes that exist, but might be running anything.
  unreadable_pids: List<Int> = [],
  // True if /proc leaves out other users' processes, as it does under hidepid=invisible.
  is_partial: Bool = false,
}

pub fn Snapshot.target(self, path: Str) -> Target { target_of(path, @targets) }

pub fn target_of(path: Str, targets: Targets) -> Target {
  targets.get(path) else panic("every path in the roster is looked up")
}

// Puts the oldest process first, whatever order they were listed in, and links each to its parent.
pub fn family_tree(take processes: List<Process>) -> List<Process> {
  // Nobody is dropped, added or changed, apart from the link.
  claim is_permutation(result.map(one => unlinked(one)), (old processes).map(one => unlinked(one)))

  // A link leads to the parent, and never to a younger process that has inherited its pid.
  claim if (old processes).all(one => one.parent is none) {
    every child in result {
      if child.parent is some(at) { at < result.size and is_parent_of(result[at], child) }
    }
  }

  // And a parent that's in the list is found, if no pid is listed twice.
  claim every at, parent in result {
    if every other in 0..result.size { other == at or result[other].id.pid != parent.id.pid } {
      every child in result {
        if is_parent_of(parent, child) { child.parent == at }
      }
    }
  }

  processes.sort_by(process => (process.id.started, process.id.pid))
  var positions = Map<Int, Size>()
  for at, process in processes {
    invariant every pid, found in positions { found < at and processes[found].id.pid == pid }
    invariant every done in 0..at { positions.has(processes[done].id.pid) }

    positions[process.id.pid] = at
  }

  spec sorted = processes
  for at in 0..processes.size {
    invariant every other in 0..sorted.size {
      identical(unlinked(processes[other]), unlinked(sorted[other]))
    }

    invariant every other in 0..sorted.size {
      processes[other].parent
        == if other < at
            and positions.get(sorted[other].parent_pid) is some(found)
            and is_parent_of(sorted[found], sorted[other]) {
              found
            } else {
              sorted[other].parent
            }
    }

    parent = positions.get(processes[at].parent_pid) else continue

    // One that's younger than the child has only inherited the parent's pid.
    if processes[parent].id.started <= processes[at].id.started { processes[at].parent = parent }
  }

  processes
}

spec fn is_parent_of(parent: Process, child: Process) -> Bool {
  parent.id.pid == child.parent_pid and parent.id.started <= child.id.started
}

spec fn unlinked(process: Process) -> Process { Process { ..process, parent: none } }
