// Finds members that could trade places, each taking its descendants along, without changing the
// cost of any seating. What the search has ruled out for one of them is ruled out for all.
import ./lineage { Lineage }
import ./puzzle { Choice, Member }

// All that the search knows of a member, apart from its family.
pub data Traits { choices: List<Choice>, is_held: Bool }

// Returns `member`, and each of its siblings whose whole subtree has the same traits.
pub fn twins_of(member: Size, members: [Member], traits: [Traits]) -> List<Size> {
  tree = Lineage.of(members.map(one => one.parent)) else return [member]
  var numbers = Map<(Traits, List<Size>), Size>(), shapes = List.filled(members.size, Size(0))
  for _, at in reverse tree.parents_first {
    unused = numbers.size
    child_shapes = tree.children[at].map(child => shapes[child]).sorted()
    shapes[at] = numbers.get_or_insert((copy traits[at], child_shapes), unused)
  }

  var twins = List<Size>()
  for at, other in members {
    if other.parent == members[member].parent and shapes[at] == shapes[member] { twins.push(at) }
  }

  twins
}
