// Finds out who was on the machine at one moment, though /proc can only be read a process at a
// time.
//
// It reads everyone, and lists /proc again until nobody has come or gone. Then it checks on
// everyone once more. Whoever is the same before and after that last listing was there at the time
// of it.
import ./bans
import ./fit
import ./procfs { Reader }
import ./roster { BanId, Role }
import ./snapshot { Process, Snapshot }

// A busy machine may never hold still, so a look has to end without that.
const max_listings = 40  // in each try
const max_tries = 10

// A process that's in no more listings than this could easily have been missed.
const brief_listings = 3

type Entry {
  process: Process,
  is_claimed: Bool,  // it answers to a role
  arrival: Int,      // how many listings came before its first
}

type Census {
  reader: read Reader,
  listing: List<Int>,
  listing_count: Int = 1,
  known: Map<Int, Entry> = Map(),
  unreadable: Set<Int> = Set(),
  ended_strangers: List<Process> = [],
  brief_members: List<Process> = [],
  // How many of the latest listing have ended unidentified, or might have become a member first.
  missed_count: Int = 0,
}

pub fn take_snapshot(roles: [Role]) -> Snapshot {
  listing = procfs.list_pids()
  is_partial = not listing.has(1)  // There's always a pid 1, so it's only left out when others are.
  reader = Reader.new(roles)
  var census = Census { reader, listing }
  for pid in listing { census.admit(pid, arrival: 0) }

  var fleeting = List<Process>()
  for _ in 0..max_tries {
    fleeting = census.settle()
    if fleeting.is_empty() { break }
  }

  census.read_newcomers_again()
  var found = Map.of(census.known.values(), entry => (entry.process.id.pid, entry.process))
  for process in census.lost_intruders() { found[process.id.pid] = process }
  for process in fleeting {
    found[process.id.pid] = Process { ..process, is_fleeting: true }
  }

  Snapshot {
    processes: snapshot.family_tree(found.values()),
    targets: reader.targets,
    unreadable_pids: census.unreadable.keys().sorted(),
    is_partial,
  }
}

// One try. Returns those that answer to a role, and may or may not have been there at its last
// listing.
fn Census.settle(edit self) -> List<Process> {
  for _ in 0..max_listings {
    if not @catch_up() { break }
  }

  // Only a member's end spoils a try, and newcomers are the likeliest to end, so those go first.
  order = @known.map((pid, entry) => (entry.arrival == 0, not entry.is_claimed, pid))
  var changed = List<Process>()
  for (_, _, pid) in order.sorted() {
    missed_before = @missed_count
    changed.push(@check_on(pid) else continue)
    @missed_count = missed_before  // This one is known.
  }

  // Nothing says what the missed were. They're unrelated, unless members are seen to be as brief.
  brief = @brief_members.filter(one => changed.all(other => other.id != one.id))
  changed + brief.last_items(@missed_count)
}

// Lists /proc again, and returns whether anyone has come or gone.
fn Census.catch_up(edit self) -> Bool {
  @missed_count = 0
  earlier = Set.of(@listing)
  listing = procfs.list_pids()
  if listing == @listing { return false }

  // Oldest first, so that if an intruder ends before its turn, its replacement has the file by
  // then.
  for pid in listing {
    if not earlier.has(pid) { @admit(pid, @listing_count) }
  }

  for pid in earlier.difference(Set.of(listing)) {
    _ = @unreadable.swap_remove(pid)
    if @known.swap_remove(pid) is some(entry) { @note_end(entry.process, entry.arrival) }
  }

  // A newcomer is often a copy of its parent at first, and only then becomes a member.
  for pid in listing {
    if @known.get(pid) is some(entry) and entry.arrival > 0 and not entry.is_claimed {
      _ = @check_on(pid)
    }
  }

  @listing = listing
  @listing_count += 1
  true
}

fn Census.admit(edit self, pid: Int, arrival: Int) {
  outline = @reader.read_outline(pid) catch _ {
    if procfs.has_gone(pid) { @missed_count += 1 } else { @unreadable.add(pid) }
    return
  }

  if outline.process.state is :zombie { @missed_count += 1 }
  process = @reader.read_details(outline) catch _ {
    if procfs.has_gone(pid) {
      @missed_count += 1
      @note_end(outline.process, arrival)
    } else {
      @unreadable.add(pid)
    }

    return
  }

  @known[pid] = Entry { is_claimed: @is_claimed(process), process, arrival }
}

// A zombie that's left over still tells what it was, unless that takes its arguments.
fn Census.note_end(edit self, process: Process, arrival: Int) {
  // It may have been read before it opened its files, or after it closed them.
  alive = Process { ..process, state: :running, has_unread_files: true }
  if not @is_claimed(alive) {
    @ended_strangers.push(process)
  } else if arrival > 0 and @listing_count - arrival <= brief_listings {
    @brief_members.push_unique(alive)
  }
}

fn Census.is_claimed(self, process: Process) -> Bool {
  @reader.roles.any(role => fit.answers_to(process, role))
}

// Reads the process again if it has changed. Then returns it, if it answers to a role or did.
fn Census.check_on(edit self, pid: Int) -> Process? {
  if @is_unchanged(pid) { return none }

  before = @known.swap_remove(pid) else panic("only a known process is checked on")
  @admit(pid, before.arrival)
  if @known.get(pid) is some(entry) and entry.process.state is not :zombie {
    if entry.is_claimed { return entry.process }
  } else {
    @note_end(before.process, before.arrival)
  }

  if before.is_claimed { before.process } else { none }
}

fn Census.is_unchanged(self, pid: Int) -> Bool {
  outline = @reader.read_outline(pid) catch _ { return false }
  are_alike(@known[pid].process, outline.process, @reader.roles)
}

// A daemon may keep changing its title, which only matters if that changes its roles.
fn are_alike(before: Process, after: Process, roles: [Role]) -> Bool {
  before.id == after.id
    and before.state == after.state
    and before.parent_pid == after.parent_pid
    and before.name == after.name
    and (before.command_line == after.command_line
      or roles.all(role => fit.answers_to(before, role) == fit.answers_to(after, role)))
}

// A member that was read as soon as it appeared hadn't had time to open its files.
fn Census.read_newcomers_again(edit self) {
  for pid, edit entry in @known {
    if entry.arrival == 0 or not entry.is_claimed { continue }
    process = @reader.read_details(@reader.read_outline(pid)) catch _ { continue }
    if are_alike(entry.process, process, @reader.roles) { entry.process = process }
  }
}

// An intruder that has ended still counts if no other breaks its ban, since its replacement may
// have been read before it opened the file.
fn Census.lost_intruders(self) -> List<Process> {
  roles = @reader.roles
  ids = bans.listed(roles)
  var broken = Set<BanId>(), lost = List<Process>()
  for _, entry in @known {
    if not entry.is_claimed {
      broken.extend(bans.broken_by(entry.process, none, ids, roles, @reader.targets))
    }
  }

  for _, process in reverse @ended_strangers {
    breaches = bans.broken_by(process, none, ids, roles, @reader.targets)
    if breaches.all(ban => broken.has(ban)) { continue }
    broken.extend(breaches)
    lost.push(process)
  }

  lost
}
