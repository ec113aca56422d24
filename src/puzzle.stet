// The seating problem in numbers alone. Roles and members are named by their positions.
import graph
import ./roster { Count }

// What a role needs: so many members, each with its parent seated in another role.
pub data Post { count: Count, parent: Size? = none }

// A role that a member could take, and how badly it would fit, apart from its parent. If it has
// flaws but isn't wrong, it's only unverified.
pub data Choice { role: Size, flaw_count: Size = 0, is_wrong: Bool = false }

// A process, which is only a bystander if it has no choices.
pub data Member { parent: Size? = none, choices: List<Choice> }

pub data Puzzle { posts: List<Post>, members: List<Member> }

pub fn Puzzle.place_count(self) -> Int { @posts.sum(post => Int(post.count)) }

pub fn Puzzle.choice_count(self) -> Int { @members.sum(member => member.choices.size) }

// Whether the member has the parent that this role asks for, going by `sits_in(member, role)`.
pub fn Puzzle.has_parent(self, member: Size, role: Size, sits_in: fn(Size, Size) -> Bool) -> Bool {
  parent_role = @posts[role].parent else return true
  @members[member].parent is some(parent) and sits_in(parent, parent_role)
}

// A puzzle of its own, and the positions that its roles and members have in the whole.
pub data Part { puzzle: Puzzle, roles: List<Size>, members: List<Size> }

// Splits the puzzle into parts that have no bearing on each other. A member with no choices is in
// none of them.
pub fn Puzzle.parts(self) -> List<Part> {
  var linked = graph.UnionFind.new()
  for role, post in @posts {
    if post.parent is some(parent_role) { _ = linked.union(role, parent_role) }
  }

  for member in @members {
    for choice in member.choices { _ = linked.union(choice.role, member.choices[0].role) }
  }

  var roles = Map<Size, List<Size>>(), members = Map<Size, List<Size>>()
  for role in 0..@posts.size { roles.get_or_insert(linked.find(role), []).push(role) }
  for at, member in @members {
    if member.choices.first() is some(choice) {
      members.get_or_insert(linked.find(choice.role), []).push(at)
    }
  }

  members.map((root, kept) => @part(roles.get(root) else panic("a root is a role"), kept))
}

fn Puzzle.part(self, roles: [Size], members: [Size]) -> Part {
  new_role = positions_in(roles)
  new_member = positions_in(members)
  posts =
    roles.map(role => Post { ..@posts[role], parent: renumber(@posts[role].parent, new_role) })
  renumbered = members.map(at => {
    choices = @members[at].choices.map(choice => {
      Choice { ..choice, role: new_role.get(choice.role) else panic("a part has all its roles") }
    })

    Member { parent: renumber(@members[at].parent, new_member), choices }
  })

  Part { puzzle: Puzzle { posts, members: renumbered }, roles, members }
}

fn positions_in(kept: [Size]) -> Map<Size, Size> {
  var positions = Map<Size, Size>()
  for position, item in kept { positions[item] = position }
  positions
}

fn renumber(item: Size?, positions: Map<Size, Size>) -> Size? { positions.get(try item) }
