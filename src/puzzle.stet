// The seating problem in numbers alone. Roles and members are named by their positions.
import ./roster { Count }

// What a role needs: so many members, each with its parent seated in another role.
pub data Post { count: Count, parent: Size? = none }

// A role that a member could take, and how badly it would fit, apart from its parent. If it has
// flaws but isn't wrong, it's only unverified.
pub data Choice { role: Size, flaw_count: Size = 0, is_wrong: Bool = false }

// `parent` is none if the parent isn't a member.
pub data Member { parent: Size? = none, choices: List<Choice> }

pub data Puzzle { posts: List<Post>, members: List<Member> }

pub fn Puzzle.place_count(self) -> Int { @posts.sum(post => Int(post.count)) }

// Whether the member has the parent that this role asks for, going by `sits_in(member, role)`.
pub fn Puzzle.has_parent(self, member: Size, role: Size, sits_in: fn(Size, Size) -> Bool) -> Bool {
  parent_role = @posts[role].parent else return true
  @members[member].parent is some(parent) and sits_in(parent, parent_role)
}

// The same puzzle with just these members, numbered in this order.
pub fn Puzzle.only(self, kept: [Size]) -> Puzzle {
  var positions = Map<Size, Size>()
  for position, member in kept { positions[member] = position }

  members = kept.map(member => {
    parent: Size? = if @members[member].parent is some(at) { positions.get(at) } else { none }
    Member { parent, choices: @members[member].choices }
  })

  Puzzle { posts: @posts, members }
}
