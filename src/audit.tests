import ./samples { locked, process, snapshot_of }
import ./snapshot { Identity }

const roles: List<Role> = [
  Role { name: "reader", program: "tide", holds: ["/tide"] },
  Role { name: "writer", program: "sign", count: 2, parent: 0 },
]

fn causeway() -> List<Process> {
  [
    process(1, "init", parent: 0),
    process(10, "tide", holds: ["/tide"]),
    process(11, "sign", parent: 10),
    process(12, "sign", parent: 10),
  ]
}

test "a seating that fills the roster has no findings" {
  expect findings(roles, snapshot_of(causeway()), [none, 0, 1, 1]) == []
}

test "each empty place is a vacancy, and each member without a place is an extra" {
  expect findings(roles, snapshot_of(causeway()), [none, 0, none, none])
    == [:vacancy(1), :vacancy(1), :extra(2, []), :extra(3, [])]
}

test "a stopped parent is the only finding, and its children aren't blamed" {
  var processes = causeway()
  processes[1].state = :stopped
  expect findings(roles, snapshot_of(processes), [none, 0, 1, 1])
    == [:unfilled(0, 1, [:not_running])]
}

test "a process that has inherited the parent's pid isn't the parent" {
  var processes = causeway()
  processes[1].id = Identity { started: 50, pid: 10 }
  expect findings(roles, snapshot_of(processes), [none, 1, 1, 0])
    == [:unfilled(1, 1, [:wrong_parent(0)]), :unfilled(1, 2, [:wrong_parent(0)])]
}

test "whatever couldn't be read is a finding" {
  processes = causeway() + [locked(process(13, "tide"))]
  seen = Snapshot { ..snapshot_of(processes), unreadable_pids: [14], is_partial: true }
  expect findings(roles, seen, [none, 0, 1, 1, none])
    == [:extra(4, [:unread_files("/tide")]), :unreadable(14), :hidden_processes]
}
