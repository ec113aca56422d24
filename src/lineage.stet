// Who descends from whom, among members that are named by their positions.
import graph

pub type Lineage {
  pub readonly parents: List<Size?>,
  pub readonly children: List<List<Size>>,
  pub readonly parents_first: List<Size>,  // every member, each before its children
}

// Returns none if the parents form a loop. A snapshot isn't taken in one instant, so a reused pid
// could make one.
pub fn Lineage.of(take parents: List<Size?>) -> Lineage? {
  var children = List.filled(parents.size, List<Size>())
  for child, parent in parents {
    if parent is some(at) { children[at].push(child) }
  }

  descent = graph.Graph.of(children, (edges, brood) => for child in brood { edges.add(child) })
  children_first = descent.reverse_toposort() catch _ { return none }
  Lineage { parents, children, parents_first: children_first.reversed().map(at => Size(at)) }
}

expect Lineage.of([2, none, 1])?.parents_first == [1, 2, 0]
expect Lineage.of([1, 0]) is none
