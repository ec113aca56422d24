// Lists all that's wrong with a seating. The search only proposes the seats, and this decides
// whether they fill the roster.
import ./bans
import ./fit { Flaw }
import ./roster { BanId, Role }
import ./snapshot { Process, Snapshot }

// A process is named by its position in the snapshot, and a role by its position in the roster.
pub type Finding =
  | vacancy(role: Size)                                // one place, with nobody for it
  | unfilled(role: Size, at: Size, flaws: List<Flaw>)  // one place, and who should be filling it
  | extra(at: Size, flaws: List<Flaw>)                 // the bans that it breaks, and its doubts
  | intruder(ban: BanId, at: Size)                     // a process that answers to no role
  | ban_in_doubt(BanId)
  | unreadable(pid: Int)
  | hidden_processes
  | fleeting_processes

// Whether this only says that something couldn't be checked, and not that it's wrong.
pub fn Finding.is_doubt(self) -> Bool {
  match self {
    :vacancy(_) | :extra(_, _) | :intruder(_, _) => false
    :unfilled(_, _, flaws) => flaws.all(flaw => flaw.is_doubt())
    :ban_in_doubt(_) | :unreadable(_) | :hidden_processes | :fleeting_processes => true
  }
}

// `seats` has one entry for each process, so no process can have two places.
pub spec fn satisfies(roles: [Role], seen: Snapshot, seats: [Size?]) -> Bool {
  seats.size == seen.processes.size
    and seen.unreadable_pids.is_empty()
    and not seen.is_partial
    and not has_fleeting(seen)
    and (every role in 0..roles.size { seats.count(seat => seat == role) == roles[role].count })
    and (every at in 0..seats.size { is_in_order(roles, seen, seats, at) })
    and are_bans_clear(roles, seen, seats)
}

spec fn has_fleeting(seen: Snapshot) -> Bool {
  any process in seen.processes { process.is_fleeting }
}

// No ban has an intruder or is in doubt. A member that breaks one isn't in order.
spec fn are_bans_clear(roles: [Role], seen: Snapshot, seats: [Size?]) -> Bool {
  not has_intruder(roles, seen, seats)
    and every ban: BanId { not bans.may_be_broken(ban, roles, seen, seats) }
}

// The process fills its place, or else has none and is fleeting or no business of the roster's.
pub spec fn is_in_order(roles: [Role], seen: Snapshot, seats: [Size?], at: Int) -> Bool {
  process = seen.processes.get(at) else return false
  seat = seats.get(at) else return false
  position = seat else return not is_extra(roles, seen, seats, at)
  wanted = roles.get(position) else return false
  fit.is_candidate(process, wanted)
    and fit.is_seen_at_work(process, wanted, seen)
    and is_under(process, wanted.parent, seats)
    and not breaks_a_ban(process, seat, roles, seen)
}

spec fn breaks_a_ban(process: Process, seat: Size?, roles: [Role], seen: Snapshot) -> Bool {
  any ban: BanId { bans.is_broken_by(ban, process, seat, roles, seen.targets) }
}

spec fn is_under(process: Process, parent_role: Size?, seats: [Size?]) -> Bool {
  role = parent_role else return true
  process.parent is some(parent) and parent < seats.size and seats[parent] == role
}

pub fn findings(roles: [Role], seen: Snapshot, seats: [Size?]) -> List<Finding> {
  require seats.size == seen.processes.size

  claim result.is_empty() == satisfies(roles, seen, seats)
  claim every finding in result { is_true(finding, roles, seen, seats) }
  claim is_complete(result, roles, seen, seats)

  // A real mismatch is never played down as a doubt, and nobody is blamed for being unreadable.
  claim result.any(finding => not finding.is_doubt()) == is_known_wrong(roles, seen, seats)

  ban_ids = bans.listed(roles)
  found = vacancies(roles, seats)
    + judge_all(roles, seen, seats, ban_ids)
    + judge_bans(roles, seen, seats, ban_ids)

  // Only `vacancies` makes a vacancy, so nothing else changes their count.
  prove every role in 0..roles.size {
    vacancy_count(found, role) == empty_places(roles, seats, role)
  }

  prove found.any(finding => not finding.is_doubt()) == is_known_wrong(roles, seen, seats)
  prove has_ban_findings(found, roles, seen, seats)
  prove every finding in found { is_true(finding, roles, seen, seats) }
  found + blind_spots(seen)
}

// What the look couldn't read or count at all.
fn blind_spots(seen: Snapshot) -> List<Finding> {
  claim result.is_empty()
    == (seen.unreadable_pids.is_empty() and not seen.is_partial and not has_fleeting(seen))
  claim every finding in result {
    (finding is :unreadable(pid) and seen.unreadable_pids.has(pid))
      or (finding is :hidden_processes and seen.is_partial)
      or (finding is :fleeting_processes and has_fleeting(seen))
  }

  claim every pid in seen.unreadable_pids { result.has(:unreadable(pid)) }
  claim if seen.is_partial { result.has(:hidden_processes) }
  claim if has_fleeting(seen) { result.has(:fleeting_processes) }

  var found = seen.unreadable_pids.map(pid => Finding.unreadable(pid))
  if seen.is_partial { found.push(:hidden_processes) }
  if seen.processes.any(process => process.is_fleeting) { found.push(:fleeting_processes) }
  found
}

fn vacancies(roles: [Role], seats: [Size?]) -> List<Finding> {
  claim result.is_empty()
    == every role in 0..roles.size { seats.count(seat => seat == role) == roles[role].count }
  claim every finding in result { finding is :vacancy(role) and role < roles.size }
  claim every role in 0..roles.size {
    vacancy_count(result, role) == empty_places(roles, seats, role)
  }

  var found = List<Finding>()
  for role in 0..roles.size {
    invariant every other in 0..roles.size {
      vacancy_count(found, other)
        == if other < role { empty_places(roles, seats, other) } else { 0 }
    }

    empty = Size.of(roles[role].count - seats.count(seat => seat == role))
      else panic("no role is given more members than it has places")
    found.grow_by(empty, :vacancy(role))
  }

  found
}

fn judge_all(roles: [Role], seen: Snapshot, seats: [Size?], ban_ids: [BanId]) -> List<Finding> {
  require seats.size == seen.processes.size
  proved require bans.are_all(ban_ids, roles)

  claim result.is_empty() == every at in 0..seats.size { is_in_order(roles, seen, seats, at) }
  claim result.any(finding => not finding.is_doubt()) == any at in 0..seats.size {
    is_extra(roles, seen, seats, at) or is_unfit(roles, seen, seats, at)
  }

  claim every finding in result {
    finding is :unfilled(_, at, _) | :extra(at, _) and describes(finding, roles, seen, seats, at)
  }

  claim every at in 0..seats.size {
    is_in_order(roles, seen, seats, at)
      or any finding in result { describes(finding, roles, seen, seats, at) }
  }

  var found = List<Finding>()
  for at in 0..seats.size {
    if judge(roles, seen, seats, ban_ids, at) is some(finding) { found.push(finding) }
  }

  found
}

fn judge(roles: [Role], seen: Snapshot, seats: [Size?], ban_ids: [BanId], at: Size) -> Finding? {
  require at < seats.size, seats.size == seen.processes.size
  proved require bans.are_all(ban_ids, roles)

  claim (result is none) == is_in_order(roles, seen, seats, at)
  claim if result is some(finding) { describes(finding, roles, seen, seats, at) }

  process = seen.processes[at]
  position = seats[at] else {
    if process.is_fleeting or not roles.any(role => fit.answers_to(process, role)) { return none }
    return :extra(
      at,
      breaches(process, none, ban_ids, roles, seen) + doubts_about(process, roles, seen),
    )
  }

  wanted = roles[position]
  if not fit.answers_to(process, wanted) { panic("a process only sits in a role it answers to") }
  var flaws = fit.flaws(process, wanted, seen) + breaches(process, position, ban_ids, roles, seen)
  if wanted.parent is some(parent_role) {
    has_parent = process.parent is some(parent) and seats[parent] == parent_role
    if not has_parent { flaws.push(:wrong_parent(parent_role)) }
  }

  if flaws.is_empty() { none } else { :unfilled(position, at, flaws) }
}

fn breaches(
  process: Process,
  seat: Size?,
  ban_ids: [BanId],
  roles: [Role],
  seen: Snapshot,
) -> List<Flaw> {
  proved require bans.are_all(ban_ids, roles)

  claim every flaw in result { flaw is :breaking(_) }
  claim result.is_empty() == not breaks_a_ban(process, seat, roles, seen)
  claim has_breaches(result, process, seat, roles, seen)

  bans.broken_by(process, seat, ban_ids, roles, seen.targets).map(ban => Flaw.breaking(ban))
}

// What couldn't be checked, for any of the roles that the process answers to.
fn doubts_about(process: Process, roles: [Role], seen: Snapshot) -> List<Flaw> {
  claim result.all(flaw => flaw.is_doubt())
  claim result.is_empty() == not is_in_doubt(process, roles, seen)

  var doubts = List<Flaw>()
  for role in roles {
    if not fit.answers_to(process, role) { continue }
    flaws = fit.flaws(process, role, seen)
    spec had_none = doubts.is_empty()
    for done, flaw in flaws {
      invariant doubts.is_empty() == (had_none and not flaws[..done].any(one => one.is_doubt()))

      if flaw.is_doubt() { doubts.push_unique(flaw) }
    }
  }

  doubts
}

// Every ban's intruders, and then the bans that are in doubt.
fn judge_bans(roles: [Role], seen: Snapshot, seats: [Size?], ban_ids: [BanId]) -> List<Finding> {
  require seats.size == seen.processes.size
  proved require bans.are_all(ban_ids, roles)

  claim result.is_empty() == are_bans_clear(roles, seen, seats)
  claim result.any(finding => not finding.is_doubt()) == has_intruder(roles, seen, seats)
  claim every finding in result {
    finding is :intruder(_, _) | :ban_in_doubt(_) and is_true(finding, roles, seen, seats)
  }

  claim has_ban_findings(result, roles, seen, seats)

  var found = List<Finding>()
  for done, ban in ban_ids {
    invariant every finding in found {
      finding is :intruder(named, at) and is_intruder(named, roles, seen, seats, at)
    }

    invariant every earlier in ban_ids[..done] {
      every at in 0..seats.size {
        if is_intruder(earlier, roles, seen, seats, at) { found.has(:intruder(earlier, at)) }
      }
    }

    found += intruders(ban, roles, seen, seats)
  }

  doubted = ban_ids.filter(ban => bans.is_in_doubt(ban, roles, seen, seats))
  found + doubted.map(ban => Finding.ban_in_doubt(ban))
}

// In order of pid.
fn intruders(ban: BanId, roles: [Role], seen: Snapshot, seats: [Size?]) -> List<Finding> {
  require seats.size == seen.processes.size

  claim every finding in result {
    finding is :intruder(named, at) and named == ban and is_intruder(ban, roles, seen, seats, at)
  }

  claim every at in 0..seats.size {
    if is_intruder(ban, roles, seen, seats, at) { result.has(:intruder(ban, at)) }
  }

  var found = List<Size>()
  for at, process in seen.processes {
    invariant every other: Size {
      found.has(other) == (other < at and is_intruder(ban, roles, seen, seats, other))
    }

    if seats[at] is none
        and bans.uses_file(process, bans.ban_at(ban, roles), seen.targets)
        and not roles.any(role => fit.answers_to(process, role)) {
      found.push(at)
    }
  }

  found.sort_by(at => seen.processes[at].id.pid)
  found.map(at => Finding.intruder(ban, at))
}

// The rest says, for the claims above, which findings a seating should have.

// Something is wrong with this seating, whatever the parts that couldn't be read would show.
pub spec fn is_known_wrong(roles: [Role], seen: Snapshot, seats: [Size?]) -> Bool {
  (any role in 0..roles.size { empty_places(roles, seats, role) > 0 })
    or has_intruder(roles, seen, seats)
    or any at in 0..seats.size {
      is_extra(roles, seen, seats, at) or is_unfit(roles, seen, seats, at)
    }
}

spec fn has_intruder(roles: [Role], seen: Snapshot, seats: [Size?]) -> Bool {
  any ban: BanId {
    any at in 0..seats.size { is_intruder(ban, roles, seen, seats, at) }
  }
}

spec fn is_intruder(ban: BanId, roles: [Role], seen: Snapshot, seats: [Size?], at: Int) -> Bool {
  process = seen.processes.get(at) else return false
  seats.get(at) is some(none)
    and (every role in roles { not fit.is_candidate(process, role) })
    and bans.is_broken_by(ban, process, none, roles, seen.targets)
}

spec fn is_extra(roles: [Role], seen: Snapshot, seats: [Size?], at: Int) -> Bool {
  process = seen.processes.get(at) else return false
  seats.get(at) is some(none)
    and not process.is_fleeting
    and any role in roles { fit.is_candidate(process, role) }
}

// The process has a place, but is stopped or misplaced.
spec fn is_unfit(roles: [Role], seen: Snapshot, seats: [Size?], at: Int) -> Bool {
  process = seen.processes.get(at) else return false
  some(some(position)) = seats.get(at) else return false
  wanted = roles.get(position) else return false
  fit.is_seen_failing(process, wanted, seen)
    or not is_under(process, wanted.parent, seats)
    or breaks_a_ban(process, position, roles, seen)
}

// The flaws name each ban that the process breaks, and no other.
spec fn has_breaches(
  flaws: [Flaw],
  process: Process,
  seat: Size?,
  roles: [Role],
  seen: Snapshot,
) -> Bool {
  every ban: BanId {
    flaws.has(:breaking(ban)) == bans.is_broken_by(ban, process, seat, roles, seen.targets)
  }
}

// An extra might take any role that it answers to, so it's in doubt over all of them.
spec fn is_in_doubt(process: Process, roles: [Role], seen: Snapshot) -> Bool {
  any role in roles {
    fit.is_candidate(process, role) and fit.is_unread(process, role, seen)
  }
}

spec fn empty_places(roles: [Role], seats: [Size?], role: Int) -> Int {
  wanted = roles.get(role) else return 0
  wanted.count - seats.count(seat => seat == role)
}

// Whether this is the right finding for the process at `at`.
spec fn describes(
  finding: Finding,
  roles: [Role],
  seen: Snapshot,
  seats: [Size?],
  at: Int,
) -> Bool {
  process = seen.processes.get(at) else return false
  match finding {
    :extra(named, flaws) => named == at
      and is_extra(roles, seen, seats, at)
      and flaws.all(flaw => flaw.is_doubt() or flaw is :breaking(_))
      and flaws.any(flaw => flaw.is_doubt()) == is_in_doubt(process, roles, seen)
      and has_breaches(flaws, process, none, roles, seen)
    :unfilled(role, named, flaws) => named == at
      and seats.get(at) is some(some(seat))
      and seat == role
      and role < roles.size
      and not flaws.is_empty()
      and flaws.has(:not_running) == (process.state is not :running)
      and flaws.any(flaw => not flaw.is_doubt()) == is_unfit(roles, seen, seats, at)
      and flaws.any(flaw => flaw.is_doubt()) == fit.is_unread(process, roles[role], seen)
      and has_breaches(flaws, process, role, roles, seen)
    :vacancy(_) | :intruder(_, _) | :ban_in_doubt(_) | :unreadable(_) => false
    :hidden_processes | :fleeting_processes => false
  }
}

pub spec fn is_true(finding: Finding, roles: [Role], seen: Snapshot, seats: [Size?]) -> Bool {
  match finding {
    :vacancy(role) => role < roles.size and empty_places(roles, seats, role) > 0
    :unfilled(_, at, _) | :extra(at, _) => describes(finding, roles, seen, seats, at)
    :intruder(ban, at) => is_intruder(ban, roles, seen, seats, at)
    :ban_in_doubt(ban) => bans.may_be_broken(ban, roles, seen, seats)
    :unreadable(pid) => seen.unreadable_pids.has(pid)
    :hidden_processes => seen.is_partial
    :fleeting_processes => has_fleeting(seen)
  }
}

// Each empty place has a finding, as does each process that's out of order or couldn't be read. So
// does each ban that's in doubt, and each of its intruders.
pub spec fn is_complete(found: [Finding], roles: [Role], seen: Snapshot, seats: [Size?]) -> Bool {
  (every role in 0..roles.size {
    vacancy_count(found, role) == empty_places(roles, seats, role)
  })
    and (every at in 0..seats.size {
      is_in_order(roles, seen, seats, at)
        or any finding in found { describes(finding, roles, seen, seats, at) }
    })
    and has_ban_findings(found, roles, seen, seats)
    and (every pid in seen.unreadable_pids { found.has(:unreadable(pid)) })
    and (not seen.is_partial or found.has(:hidden_processes))
    and (not has_fleeting(seen) or found.has(:fleeting_processes))
}

spec fn has_ban_findings(found: [Finding], roles: [Role], seen: Snapshot, seats: [Size?]) -> Bool {
  (every ban: BanId {
    every at in 0..seats.size {
      if is_intruder(ban, roles, seen, seats, at) { found.has(:intruder(ban, at)) }
    }
  })
    and every ban: BanId {
      if bans.may_be_broken(ban, roles, seen, seats) { found.has(:ban_in_doubt(ban)) }
    }
}

pub spec fn vacancy_count(found: [Finding], role: Int) -> Int {
  found.count(finding => finding is :vacancy(empty) and empty == role)
}

// What a seating that satisfies the roster means for one ban and one process.
pub proof fn keeps_ban(roles: [Role], seen: Snapshot, seats: [Size?], ban: BanId, at: Int) {
  require satisfies(roles, seen, seats), 0 <= at < seats.size

  claim not bans.is_broken_by(ban, seen.processes[at], seats[at], roles, seen.targets)
  claim not bans.may_be_broken(ban, roles, seen, seats)
}
