// Which bans a process breaks, and which can't be checked. That depends on its own seat, and on no
// other process's.
import ./roster { Ban, BanId, Role }
import ./snapshot { Process, Snapshot, Targets }

// Every ban, in order of role and then of path.
pub fn listed(roles: [Role]) -> List<BanId> {
  claim are_all(result, roles)

  var ids = List<BanId>()
  for position, role in roles {
    for at in 0..role.bans.size {
      invariant every id: BanId {
        ids.has(id)
          == (exists(id, roles) and (id.role < position or (id.role == position and id.at < at)))
      }

      ids.push(BanId { role: position, at })
    }
  }

  ids
}

pub fn ban_at(id: BanId, roles: [Role]) -> read Ban { roles[id.role].bans[id.at] }

// Whether the ban covers a process that has this seat.
pub fn covers(id: BanId, seat: Size?, roles: [Role]) -> Bool {
  claim result == is_covered(id, seat, roles)

  roles[id.role].bans_cover(id.role, seat)
}

// Whether the process has the file open in a way that the ban forbids to those that it covers.
pub fn uses_file(process: Process, ban: Ban, targets: Targets) -> Bool {
  claim result == is_seen_using(process, ban, targets)

  :found(file) = snapshot.target_of(ban.path, targets) else return false
  can_hold_files(process)
    and (process.written_files.has(file)
      or (not ban.allows_reading and process.open_files.has(file)))
}

// The bans that the process breaks, if it has this seat. `ids` is every ban.
pub fn broken_by(
  process: Process,
  seat: Size?,
  ids: [BanId],
  roles: [Role],
  targets: Targets,
) -> List<BanId> {
  claim if are_all(ids, roles) {
    every id: BanId {
      result.has(id) == is_broken_by(id, process, seat, roles, targets)
    }
  }

  ids.filter(id => uses_file(process, ban_at(id, roles), targets) and covers(id, seat, roles))
}

pub fn hides_files(process: Process) -> Bool {
  can_hold_files(process) and process.has_unread_files
}

fn can_hold_files(process: Process) -> Bool {
  process.state is not :zombie and not process.is_kernel_thread
}

// Whether a process that the ban covers might be breaking it unseen.
pub fn is_in_doubt(id: BanId, roles: [Role], seen: Snapshot, seats: [Size?]) -> Bool {
  require seats.size == seen.processes.size

  claim result == may_be_broken(id, roles, seen, seats)

  match seen.target(ban_at(id, roles).path) {
    :missing => return false
    :unreadable => return true
    :found(_) => {}
  }

  for at, process in seen.processes {
    if hides_files(process) and covers(id, seats[at], roles) { return true }
  }

  seen.is_partial or not seen.unreadable_pids.is_empty()
}

// The rest says it in the README's words, for the claims.

pub spec fn exists(id: BanId, roles: [Role]) -> Bool {
  id.role < roles.size and id.at < roles[id.role].bans.size
}

pub spec fn are_all(ids: [BanId], roles: [Role]) -> Bool {
  every id: BanId { ids.has(id) == exists(id, roles) }
}

// The process, sitting where it does, was seen breaking the ban.
pub spec fn is_broken_by(
  id: BanId,
  process: Process,
  seat: Size?,
  roles: [Role],
  targets: Targets,
) -> Bool {
  exists(id, roles)
    and is_covered(id, seat, roles)
    and is_seen_using(process, roles[id.role].bans[id.at], targets)
}

// The path may exist, and either it or a process that the ban covers is hidden or couldn't be read.
pub spec fn may_be_broken(id: BanId, roles: [Role], seen: Snapshot, seats: [Size?]) -> Bool {
  if not exists(id, roles) { return false }
  target = seen.targets.get(roles[id.role].bans[id.at].path)
  target is not some(:missing)
    and (target is not some(:found(_))
      or seen.is_partial
      or not seen.unreadable_pids.is_empty()
      or any at, process in seen.processes {
        has_files(process)
          and process.has_unread_files
          and at < seats.size
          and is_covered(id, seats[at], roles)
      })
}

// Only the role's own members are exempt, and those of the roles that it shares with.
spec fn is_covered(id: BanId, seat: Size?, roles: [Role]) -> Bool {
  owner = roles.get(id.role) else return false
  seat != id.role and every sharer in owner.shares_with { seat != sharer }
}

spec fn is_seen_using(process: Process, ban: Ban, targets: Targets) -> Bool {
  some(:found(file)) = targets.get(ban.path) else return false
  is_writing = process.written_files.has(file)
  is_open = is_writing or process.open_files.has(file)
  has_files(process) and if ban.allows_reading { is_writing } else { is_open }
}

spec fn has_files(process: Process) -> Bool {
  process.state is :running | :stopped and not process.is_kernel_thread
}
