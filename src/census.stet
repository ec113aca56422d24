// Finds out who was on the machine at one moment, though /proc can only be read a process at a
// time.
//
// It reads everyone, and lists /proc again until nobody has come or gone. Then it checks on
// everyone once more. Whoever is the same before and after that last listing was there at the time
// of it.
//
// Here a member is any process that answers to a role. The census has three words for the rest:
// - A *fleeting* member may or may not have been there at the last listing. The snapshot marks it.
// - An *unidentified* process was listed, but ended before it could be told whether it was a
//   member.
// - A *brief* member came and went within a few listings. It shows that an unidentified process
//   could have been a member, and then stands in for one, as fleeting.
import ./bans
import ./fit
import ./procfs { Reader }
import ./roster { BanId, Role }
import ./snapshot { Process, Snapshot }

// A busy machine may never hold still, so a look has to end without that.
const max_listings = 40  // in each try
const max_tries = 10

// A member that's in no more listings than this is brief.
const brief_listings = 3

type Entry {
  process: Process,
  is_member: Bool,
  arrival: Int,  // how many listings came before its first
}

type Census {
  reader: read Reader,
  listing: List<Int>,
  listing_count: Int = 1,
  known: Map<Int, Entry> = Map(),
  unreadable: Set<Int> = Set(),
  ended_strangers: List<Process> = [],
  brief_members: List<Process> = [],
}

// What came of reading one process.
data Reading { fate: Fate, was_zombie: Bool = false }

type Fate = present(Process) | gone(outline: Process?) | unreadable

pub fn take_snapshot(roles: [Role]) -> Snapshot {
  listing = procfs.list_pids()
  is_partial = not listing.has(1)  // There's always a pid 1, so it's only left out when others are.
  reader = Reader.new(roles)
  var census = Census { reader, listing }
  for pid in listing { census.admit(pid, read_process(reader, pid), arrival: 0) }

  var fleeting = List<Process>()
  for _ in 0..max_tries {
    fleeting = census.try_to_count()
    if fleeting.is_empty() { break }
  }

  census.read_newcomers_again()
  var found = Map.of(census.known.values(), entry => (entry.process.id.pid, entry.process))
  for process in census.lost_intruders() { found[process.id.pid] = process }
  for process in fleeting {
    found[process.id.pid] = Process { ..process, is_fleeting: true }
  }

  Snapshot {
    processes: snapshot.family_tree(found.values()),
    targets: reader.targets,
    unreadable_pids: census.unreadable.keys().sorted(),
    is_partial,
  }
}

// Returns the fleeting members, which are none if this try has succeeded.
fn Census.try_to_count(edit self) -> List<Process> {
  var unidentified_count = @catch_up(), fleeting = List<Process>()

  // Only a member's end spoils a try, and newcomers are the likeliest to end, so those go first.
  order = @known.map((pid, entry) => (entry.arrival == 0, not entry.is_member, pid))
  for (_, _, pid) in order.sorted() {
    if @is_unchanged(pid) { continue }
    before = @known[pid]
    reading = read_process(@reader, pid)
    @update(pid, reading)
    match member_among(before, @known.get(pid)) {
      some(member) => fleeting.push(member)
      none => unidentified_count += reading.unidentified_count()
    }
  }

  brief = @brief_members.filter(one => fleeting.all(other => other.id != one.id))
  fleeting + brief.last_items(unidentified_count)
}

// The process as it was when it last answered to a role, if it ever did.
fn member_among(before: Entry, after: read Entry?) -> Process? {
  if after is some(entry) and entry.is_member { return entry.process }
  if before.is_member { before.process } else { none }
}

// Lists /proc until nobody has come or gone. Returns how many in the last listing are unidentified.
fn Census.catch_up(edit self) -> Int {
  var unidentified_count = 0
  for _ in 0..max_listings {
    listing = procfs.list_pids()
    if listing == @listing { return 0 }
    unidentified_count = @move_to(listing).sum(reading => reading.unidentified_count())
  }

  unidentified_count
}

// Brings the census up to date with a new listing, and returns the readings that this took.
fn Census.move_to(edit self, take listing: List<Int>) -> List<Reading> {
  earlier = Set.of(@listing)
  var readings = List<Reading>()

  // Oldest first, so that if an intruder ends before its turn, its replacement has the file by
  // then.
  for pid in listing {
    if earlier.has(pid) { continue }
    reading = read_process(@reader, pid)
    @admit(pid, reading, @listing_count)
    readings.push(reading)
  }

  for pid in earlier.difference(Set.of(listing)) {
    _ = @unreadable.swap_remove(pid)
    if @known.swap_remove(pid) is some(entry) { @note_end(entry.process, entry.arrival) }
  }

  // A newcomer is often a copy of its parent at first, and only then becomes a member.
  for pid in listing {
    is_new_stranger = @known.get(pid) is some(entry) and entry.arrival > 0 and not entry.is_member
    if not is_new_stranger or @is_unchanged(pid) { continue }
    reading = read_process(@reader, pid)
    @update(pid, reading)
    readings.push(reading)
  }

  @listing = listing
  @listing_count += 1
  readings
}

fn read_process(reader: Reader, pid: Int) -> Reading {
  outline = reader.read_outline(pid) catch _ { return Reading { fate: unread_fate(pid, none) } }
  was_zombie = outline.process.state is :zombie
  process = reader.read_details(outline) catch _ {
    return Reading { fate: unread_fate(pid, outline.process), was_zombie }
  }

  Reading { fate: :present(process), was_zombie }
}

fn unread_fate(pid: Int, take outline: Process?) -> Fate {
  if procfs.has_gone(pid) { :gone(outline) } else { :unreadable }
}

// One that has ended might have become a member first. A zombie that's reaped while it's being read
// counts twice, which can only add to the doubt.
fn Reading.unidentified_count(self) -> Int { Int(@was_zombie) + Int(@fate is :gone(_)) }

fn Census.admit(edit self, pid: Int, take reading: Reading, arrival: Int) {
  match take reading.fate {
    :present(process) => @known[pid] = Entry { is_member: @is_member(process), process, arrival }
    :gone(outline) => if outline is some(process) { @note_end(process, arrival) }
    :unreadable => @unreadable.add(pid)
  }
}

// Replaces what's known of a process that has changed.
fn Census.update(edit self, pid: Int, reading: Reading) {
  before = @known.swap_remove(pid) else panic("only a known process is updated")
  @admit(pid, reading, before.arrival)
  is_alive = reading.fate is :present(process) and process.state is not :zombie
  if not is_alive { @note_end(before.process, before.arrival) }
}

// A zombie that's left over still tells what it was, unless that takes its arguments.
fn Census.note_end(edit self, process: Process, arrival: Int) {
  // It may have been read before it opened its files, or after it closed them.
  alive = Process { ..process, state: :running, has_unread_files: true }
  if not @is_member(alive) {
    @ended_strangers.push(process)
  } else if arrival > 0 and @listing_count - arrival <= brief_listings {
    @brief_members.push_unique(alive)
  }
}

fn Census.is_member(self, process: Process) -> Bool {
  @reader.roles.any(role => fit.answers_to(process, role))
}

fn Census.is_unchanged(self, pid: Int) -> Bool {
  outline = @reader.read_outline(pid) catch _ { return false }
  are_alike(@known[pid].process, outline.process, @reader.roles)
}

// A daemon may keep changing its title, which only matters if that changes its roles.
fn are_alike(before: Process, after: Process, roles: [Role]) -> Bool {
  before.id == after.id
    and before.state == after.state
    and before.parent_pid == after.parent_pid
    and before.name == after.name
    and (before.command_line == after.command_line
      or roles.all(role => fit.answers_to(before, role) == fit.answers_to(after, role)))
}

// A member that was read as soon as it appeared hadn't had time to open its files.
fn Census.read_newcomers_again(edit self) {
  for pid, edit entry in @known {
    if entry.arrival == 0 or not entry.is_member { continue }
    process = @reader.read_details(@reader.read_outline(pid)) catch _ { continue }
    if are_alike(entry.process, process, @reader.roles) { entry.process = process }
  }
}

// An intruder that has ended still counts if no other breaks its ban, since its replacement may
// have been read before it opened the file.
fn Census.lost_intruders(self) -> List<Process> {
  roles = @reader.roles
  ids = bans.listed(roles)
  var broken = Set<BanId>(), lost = List<Process>()
  for _, entry in @known {
    if not entry.is_member {
      broken.extend(bans.broken_by(entry.process, none, ids, roles, @reader.targets))
    }
  }

  for _, process in reverse @ended_strangers {
    breaches = bans.broken_by(process, none, ids, roles, @reader.targets)
    if breaches.all(ban => broken.has(ban)) { continue }
    broken.extend(breaches)
    lost.push(process)
  }

  lost
}
