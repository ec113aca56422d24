// Sorts findings into the groups that are counted and timed together.
import ./audit { Finding }
import ./fit
import ./roster { BanId, Role }
import ./snapshot { Process, Snapshot }

// What a finding is about. A process that keeps crashing has a new pid at every look, so the clocks
// belong to the topic, and pass from one of its findings to the next. A surplus is of a program,
// which goes by the first role that has it.
pub type Topic = places(role: Size) | surplus(role: Size) | ban(BanId) | visibility

// A doubt never hands its clock to a mismatch, or an unreadable member's quick restart would count
// as a long vacancy.
pub data Concern { topic: Topic, is_doubt: Bool }

pub fn concern_of(finding: Finding, roles: [Role], seen: Snapshot) -> Concern {
  claim result == concern_for(finding, roles, seen)

  topic: Topic = match finding {
    :vacancy(role) | :unfilled(role, _, _) => :places(role)
    :extra(at, _) => surplus_of(seen.processes[at], roles)
    :intruder(ban, _) | :ban_in_doubt(ban) => :ban(ban)
    :unreadable(_) | :hidden_processes | :fleeting_processes => :visibility
  }

  Concern { topic, is_doubt: finding.is_doubt() }
}

pub fn surplus_of(extra: Process, roles: [Role]) -> Topic {
  role = roles.find_where(each_one => fit.runs_program(extra, each_one.program))
    else panic("an extra answers to some role")
  :surplus(role)
}

// The rest says the same for the claims.

pub spec fn concern_for(finding: Finding, roles: [Role], seen: Snapshot) -> Concern {
  topic: Topic = match finding {
    :vacancy(role) | :unfilled(role, _, _) => :places(role)
    :extra(at, _) => :surplus(program_of(at, roles, seen))
    :intruder(ban, _) | :ban_in_doubt(ban) => :ban(ban)
    :unreadable(_) | :hidden_processes | :fleeting_processes => :visibility
  }

  Concern { topic, is_doubt: finding.is_doubt() }
}

spec fn program_of(at: Int, roles: [Role], seen: Snapshot) -> Size {
  process = seen.processes.get(at) else return 0
  first = roles.find_where(role => fit.is_called(process, role.program)) else return 0
  Size.of(first) else 0
}
