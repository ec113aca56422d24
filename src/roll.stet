// One roll call: seats the processes of a snapshot, and says what's wrong.
import ./audit { Finding }
import ./bans
import ./fit
import ./puzzle { Choice, Member, Post, Puzzle }
import ./roster { BanId, Role }
import ./seating { Seating }
import ./snapshot { Process, Snapshot }

// `seats` has each process's role. A process only fills that place if no finding names it.
// Unless `is_smallest`, another seating might have fewer findings, though some in any case.
pub data Roll { seats: List<Size?>, findings: List<Finding>, is_smallest: Bool }

pub fn call(roles: [Role], seen: Snapshot) -> Roll {
  claim result.findings.is_empty() == audit.satisfies(roles, seen, result.seats)
  claim every finding in result.findings { audit.is_true(finding, roles, seen, result.seats) }
  claim audit.is_complete(result.findings, roles, seen, result.seats)
  claim result.findings.any(finding => not finding.is_doubt())
    == audit.is_known_wrong(roles, seen, result.seats)

  // Whatever the rules above come to say, a sign that's dark or unseen never passes as working.
  claim if result.findings.is_empty() {
    every at in 0..seen.processes.size {
      if result.seats[at] is some(role) {
        seen.processes[at].state is :running
          and (roles[role].folder is none or seen.processes[at].folder is not none)
          and (roles[role].holds.is_empty() or not seen.processes[at].open_files.is_empty())
      }
    }
  }

  // Nor does an ok rest on a process that may not have been there with the others.
  claim if result.findings.is_empty() { seen.processes.all(process => not process.is_fleeting) }

  // Nor does a second copy of a member pass unnoticed: it has to have a place of its own.
  claim if result.findings.is_empty() {
    every first, member in seen.processes {
      every second, other in seen.processes {
        if result.seats[first] is not none
            and other.state is not :zombie
            and other.name == member.name
            and other.command_line == member.command_line {
          result.seats[second] is not none
        }
      }
    }
  }

  // And whoever has a file that a role keeps to itself, or can't be read and so might, is one of
  // that role's own or a member of a role that it shares with.
  claim every owner, role in roles {
    every position, ban in role.bans {
      every at, process in seen.processes {
        if result.findings.is_empty()
            and seen.targets.get(ban.path) is some(:found(file))
            and process.state is not :zombie
            and not process.is_kernel_thread
            and (process.has_unread_files
              or process.written_files.has(file)
              or (process.open_files.has(file) and not ban.allows_reading)) {
          result.seats[at] is some(seat) and (seat == owner or role.shares_with.has(seat))
        }
      }
    }
  } by {
    audit.keeps_ban(roles, seen, result.seats, BanId { role: owner, at: position }, at)
  }

  Seating { seats, is_best } = propose_seats(roles, seen)
  Roll { findings: audit.findings(roles, seen, seats), seats, is_smallest: is_best }
}

fn propose_seats(roles: [Role], seen: Snapshot) -> Seating {
  posts = roles.map(role => Post { count: role.count, parent: role.parent })
  ban_ids = bans.listed(roles).filter(ban => seen.target(bans.ban_at(ban, roles).path) is :found(_))
  ban_counts =
    List.filled_by(roles.size, seat => ban_ids.count(ban => bans.covers(ban, Size(seat), roles)))
  members = seen.processes.map(process => {
    Member {
      parent: process.parent,
      choices: choices_of(process, roles, seen, ban_ids, ban_counts),
    }
  })

  seating.search(Puzzle { posts, members })
}

// `ban_ids` are the bans on files that were found, and `ban_counts` how many cover each role.
fn choices_of(
  process: Process,
  roles: [Role],
  seen: Snapshot,
  ban_ids: [BanId],
  ban_counts: [Int],
) -> List<Choice> {
  broken_as_extra = bans.broken_by(process, none, ban_ids, roles, seen.targets)
  var choices = List<Choice>()
  for position, role in roles {
    if not fit.answers_to(process, role) { continue }
    flaws = fit.flaws(process, role, seen)

    // A path is one condition, however many roles ban it.
    var paths = Set<Text>()
    for ban in broken_as_extra {
      if bans.covers(ban, position, roles) { paths.add(bans.ban_at(ban, roles).path) }
    }

    // Its seat decides which bans an unreadable process leaves in doubt, if any.
    doubt_count = if bans.hides_files(process) { ban_counts[position] } else { 0 }
    is_wrong = not paths.is_empty() or flaws.any(flaw => not flaw.is_doubt())

    // A fleeting process can't be an extra, so it gives way to one that can.
    choices.push(Choice {
      role: position,
      flaw_count: flaws.size + paths.size + doubt_count + Int(process.is_fleeting),
      is_wrong,
    })
  }

  choices
}
