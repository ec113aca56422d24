// The twins of member 0, where each member has a parent and a single choice.
fn twins_in(family: [(Size?, Size)], held: Size? = none) -> List<Size> {
  members = family.map(((parent, role)) => Member { parent, choices: [Choice { role }] })
  traits =
    List.filled_by(members.size, at => Traits { choices: members[at].choices, is_held: held == at })
  twins_of(0, members, traits)
}

test "twins have the same descendants, in any order" {
  expect twins_in([(none, 0), (none, 0), (0, 1), (0, 2), (1, 2), (1, 1)]) == [0, 1]
  expect twins_in([(none, 0), (none, 0), (0, 1), (1, 1), (1, 1)]) == [0]
  expect twins_in([(none, 0), (none, 0), (0, 1), (1, 1), (2, 1), (3, 2)]) == [0]
}

test "twins have the same parent" {
  expect twins_in([(3, 1), (3, 1), (4, 1), (none, 0), (none, 0)]) == [0, 1]
}

test "a member that's held, or has a child that is, isn't the twin of one that's free" {
  expect twins_in([(none, 0), (none, 0), (0, 1), (1, 1)], held: Size(each(1, 3))) == [0]
}

test "members whose parents form a loop have no twins" { expect twins_in([(1, 0), (0, 0)]) == [0] }
