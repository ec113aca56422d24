// Lists all that's wrong with a seating. The search only proposes the seats, and this decides
// whether they fill the roster.
import ./fit { Flaw }
import ./roster { Role }
import ./snapshot { Process, Snapshot }

// A process is named by its position in the snapshot, and a role by its position in the roster.
pub type Finding =
  | vacancy(role: Size)                                // one place, with nobody for it
  | unfilled(role: Size, at: Size, flaws: List<Flaw>)  // one place, and who should be filling it
  | extra(at: Size, doubts: List<Flaw>)
  | unreadable(pid: Int)
  | hidden_processes

// Whether this only says that something couldn't be checked, and not that it's wrong.
pub fn Finding.is_doubt(self) -> Bool {
  match self {
    :vacancy(_) | :extra(_, _) => false
    :unfilled(_, _, flaws) => flaws.all(flaw => flaw.is_doubt())
    :unreadable(_) | :hidden_processes => true
  }
}

// `seats` has one entry for each process, so no process can have two places.
pub spec fn satisfies(roles: [Role], seen: Snapshot, seats: [Size?]) -> Bool {
  seats.size == seen.processes.size
    and seen.unreadable_pids.is_empty()
    and not seen.is_partial
    and (every role in 0..roles.size { seats.count(seat => seat == role) == roles[role].count })
    and every at in 0..seats.size { is_in_order(roles, seen, seats, at) }
}

// The process fills its place, or else has none and is no business of the roster's.
pub spec fn is_in_order(roles: [Role], seen: Snapshot, seats: [Size?], at: Int) -> Bool {
  process = seen.processes.get(at) else return false
  seat = seats.get(at) else return false
  position = seat else return every role in roles { not fit.is_candidate(process, role) }
  wanted = roles.get(position) else return false
  fit.is_candidate(process, wanted)
    and fit.is_seen_at_work(process, wanted, seen)
    and is_under(process, wanted.parent, seats)
}

spec fn is_under(process: Process, parent_role: Size?, seats: [Size?]) -> Bool {
  role = parent_role else return true
  process.parent is some(parent) and parent < seats.size and seats[parent] == role
}

pub fn findings(roles: [Role], seen: Snapshot, seats: [Size?]) -> List<Finding> {
  require seats.size == seen.processes.size

  claim result.is_empty() == satisfies(roles, seen, seats)

  var found = vacancies(roles, seats) + judge_all(roles, seen, seats)
  for pid in seen.unreadable_pids { found.push(:unreadable(pid)) }
  if seen.is_partial { found.push(:hidden_processes) }
  found
}

fn vacancies(roles: [Role], seats: [Size?]) -> List<Finding> {
  claim result.is_empty()
    == every role in 0..roles.size { seats.count(seat => seat == role) == roles[role].count }

  var found = List<Finding>()
  for role in 0..roles.size {
    empty = Size.of(roles[role].count - seats.count(seat => seat == role))
      else panic("no role is given more members than it has places")
    found.grow_by(empty, :vacancy(role))
  }

  found
}

fn judge_all(roles: [Role], seen: Snapshot, seats: [Size?]) -> List<Finding> {
  require seats.size == seen.processes.size

  claim result.is_empty() == every at in 0..seats.size { is_in_order(roles, seen, seats, at) }

  var found = List<Finding>()
  for at in 0..seats.size {
    if judge(roles, seen, seats, at) is some(finding) { found.push(finding) }
  }

  found
}

fn judge(roles: [Role], seen: Snapshot, seats: [Size?], at: Size) -> Finding? {
  require at < seats.size, seats.size == seen.processes.size

  claim (result is none) == is_in_order(roles, seen, seats, at)

  process = seen.processes[at]
  position = seats[at] else {
    if not roles.any(role => fit.answers_to(process, role)) { return none }
    return :extra(at, doubts_about(process, roles, seen))
  }

  wanted = roles[position]
  if not fit.answers_to(process, wanted) { panic("a process only sits in a role it answers to") }
  var flaws = fit.flaws(process, wanted, seen)
  if wanted.parent is some(parent_role) {
    has_parent = process.parent is some(parent) and seats[parent] == parent_role
    if not has_parent { flaws.push(:wrong_parent(parent_role)) }
  }

  if flaws.is_empty() { none } else { :unfilled(position, at, flaws) }
}

// What couldn't be checked, for any of the roles that the process answers to.
fn doubts_about(process: Process, roles: [Role], seen: Snapshot) -> List<Flaw> {
  var doubts = List<Flaw>()
  for role in roles {
    if not fit.answers_to(process, role) { continue }
    for flaw in fit.flaws(process, role, seen) {
      if flaw.is_doubt() { doubts.push_unique(flaw) }
    }
  }

  doubts
}
