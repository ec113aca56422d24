// Finds members that could trade places, each taking its descendants along, without changing the
// cost of any seating. What the search has ruled out for one of them is ruled out for all.
import graph
import ./puzzle { Choice, Member }

// All that the search knows of a member, apart from its family.
pub data Traits { choices: List<Choice>, is_held: Bool }

// Returns `member`, and each of its siblings whose whole subtree has the same traits.
pub fn twins_of(member: Size, members: [Member], traits: [Traits]) -> List<Size> {
  parents = graph.Graph.of(members, (edges, child) => {
    if child.parent is some(parent) { edges.add(parent) }
  })

  // A snapshot isn't taken in one instant, so a reused pid could make a loop.
  parents_first = parents.reverse_toposort() catch _ { return [member] }

  var numbers = Map<(Traits, List<Size>), Size>()
  var shapes = List.filled(members.size, 0), child_shapes = List.filled(members.size, List<Size>())
  for _, at in reverse parents_first {
    unused = numbers.size
    shape = numbers.get_or_insert((copy traits[at], child_shapes[at].sorted()), unused)
    shapes[at] = shape
    if members[at].parent is some(parent) { child_shapes[parent].push(shape) }
  }

  var twins = List<Size>()
  for at, other in members {
    if other.parent == members[member].parent and shapes[at] == shapes[member] { twins.push(at) }
  }

  twins
}
