// One roll call: seats the processes of a snapshot, and says what's wrong.
import ./audit { Finding }
import ./fit
import ./puzzle { Choice, Member, Post, Puzzle }
import ./roster { Role }
import ./seating { Seating }
import ./snapshot { Process, Snapshot }

// `seats` has each process's role. A process only fills that place if no finding names it.
// Unless `is_smallest`, another seating might have fewer findings, though some in any case.
pub data Roll { seats: List<Size?>, findings: List<Finding>, is_smallest: Bool }

pub fn call(roles: [Role], seen: Snapshot) -> Roll {
  claim result.findings.is_empty() == audit.satisfies(roles, seen, result.seats)
  claim every finding in result.findings { audit.is_true(finding, roles, seen, result.seats) }
  claim audit.is_complete(result.findings, roles, seen, result.seats)
  claim result.findings.any(finding => not finding.is_doubt())
    == audit.is_known_wrong(roles, seen, result.seats)

  // Whatever the rules above come to say, a sign that's dark or unseen never passes as working.
  claim if result.findings.is_empty() {
    every at in 0..seen.processes.size {
      if result.seats[at] is some(role) {
        seen.processes[at].state is :running
          and (roles[role].folder is none or seen.processes[at].folder is not none)
          and (roles[role].holds.is_empty() or not seen.processes[at].open_files.is_empty())
      }
    }
  }

  // Nor does a second copy of a member pass unnoticed: it has to have a place of its own.
  claim if result.findings.is_empty() {
    every first, member in seen.processes {
      every second, other in seen.processes {
        if result.seats[first] is not none
            and other.state is not :zombie
            and other.name == member.name
            and other.command_line == member.command_line {
          result.seats[second] is not none
        }
      }
    }
  }

  Seating { seats, is_best } = propose_seats(roles, seen)
  Roll { findings: audit.findings(roles, seen, seats), seats, is_smallest: is_best }
}

fn propose_seats(roles: [Role], seen: Snapshot) -> Seating {
  posts = roles.map(role => Post { count: role.count, parent: role.parent })
  members = seen.processes.map(process => {
    Member { parent: process.parent, choices: choices_of(process, roles, seen) }
  })

  seating.search(Puzzle { posts, members })
}

fn choices_of(process: Process, roles: [Role], seen: Snapshot) -> List<Choice> {
  var choices = List<Choice>()
  for position, role in roles {
    if not fit.answers_to(process, role) { continue }
    flaws = fit.flaws(process, role, seen)
    is_wrong = flaws.any(flaw => not flaw.is_doubt())
    choices.push(Choice { role: position, flaw_count: flaws.size, is_wrong })
  }

  choices
}
