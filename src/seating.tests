import random
import ./dynasties { Layout }
import ./puzzle { Member, Post }

fn member(roles: [Size], parent: Size? = none) -> Member {
  Member { parent, choices: roles.map(role => Choice { role }) }
}

test "parents that look alike are told apart by their children" {
  posts: List<Post> = [
    Post { count: 1 },
    Post { count: 1 },
    Post { count: 1, parent: 0 },
    Post { count: 1, parent: 1 },
  ]
  members: List<Member> = [member([0, 1]), member([0, 1]), member([3], 0), member([2], 1)]
  expect search(Puzzle { posts, members }).seats == [1, 0, 3, 2]
}

test "of two parents for one place, the one with the children keeps it" {
  posts: List<Post> = [Post { count: 1 }, Post { count: 2, parent: 0 }]
  members: List<Member> = [member([0]), member([0]), member([1], 1), member([1], 1)]
  expect search(Puzzle { posts, members }).seats == [none, 0, 1, 1]
}

test "with no members, there's nothing to seat" {
  expect search(Puzzle { posts: [Post { count: 3 }], members: [] }).seats == []
}

// The mismatches and the flaws of a seating, or none if it overfills a role.
fn score(given: Puzzle, seats: [Size?]) -> (Int, Int)? {
  bystanders = given.members.count(sitter => sitter.choices.is_empty())
  var mismatches = seats.count(seat => seat is none) - bystanders, flaws = 0
  for role, post in given.posts {
    taken = seats.count(seat => seat == role)
    if taken > post.count { return none }
    mismatches += post.count - taken
  }

  for at, sitter in given.members {
    role = seats[at] else continue
    choice = try sitter.choices.first_where(each_one => each_one.role == role)
    parent_seat = if sitter.parent is some(parent) { seats[parent] } else { none }
    is_astray = given.posts[role].parent is not none and parent_seat != given.posts[role].parent
    if choice.is_wrong or is_astray { mismatches += 1 }
    flaws += choice.flaw_count + if is_astray { 1 } else { 0 }
  }

  (mismatches, flaws)
}

// Tries every seating that begins with `seats`.
fn least_score(given: Puzzle, seats: [Size?]) -> (Int, Int)? {
  next = given.members.get(seats.size) else return score(given, seats)
  var options: List<Size?> = [none]
  for choice in next.choices { options.push(choice.role) }
  options.filter_map(seat => least_score(given, seats + [seat])).min()
}

// Most choices are flawless, so that it's often the parents that decide.
fn random_puzzle(edit rng: random.Rng) -> Puzzle {
  var posts = List<Post>(), members = List<Member>()
  for role in 0..2 + rng.below(3) {
    parent: Size? = if role > 0 and rng.below(4) > 0 { rng.below(role) } else { none }
    posts.push(Post { count: rng.below(3), parent })
  }

  for at in 0..rng.below(8) {
    var choices = List<Choice>()
    for role in 0..posts.size {
      if rng.below(2) == 0 { continue }
      flaw_count = if rng.below(5) == 0 { 1 + rng.below(3) } else { 0 }
      choices.push(Choice { role, flaw_count, is_wrong: flaw_count > 0 and rng.below(2) == 0 })
    }

    parent: Size? = if at > 0 and rng.below(4) > 0 { rng.below(at) } else { none }
    members.push(Member { parent, choices })
  }

  Puzzle { posts, members }
}

test "trying every seating finds none better" (seed: u32) {
  var rng = random.new(seed)
  for _ in 0..20 {
    given = random_puzzle(edit rng)
    expect score(given, search(given).seats) == least_score(given, [])
  }
}

// Adds pools of parents and their children. Nothing tells one pool's processes from another's.
// `pools` has each pool's counts of parents and of children, and `broods` each parent's children.
fn add_pools(edit given: Puzzle, pools: [(Int, Int)], broods: [Int]) {
  var parent_roles = List<Size>(), child_roles = List<Size>()
  for (parents, children) in pools {
    role = given.posts.size
    given.posts.push(Post { count: parents })
    given.posts.push(Post { count: children, parent: role })
    parent_roles.push(role)
    child_roles.push(role + 1)
  }

  for brood in broods {
    parent = given.members.size
    given.members.push(member(parent_roles))
    given.members.grow_by(brood, member(child_roles, parent))
  }
}

test "parts of a roster that have nothing in common don't slow each other" {
  var given = Puzzle { posts: [], members: [] }
  for _ in 0..200 { add_pools(edit given, [(1, 1), (1, 3)], [2, 2]) }
  expect score(given, search(given).seats) == (200, 200)
}

test "many parents that are alike aren't tried in every combination" {
  var given = Puzzle { posts: [], members: [] }
  add_pools(edit given, [(20, 51), (20, 29)], List.filled(20, 1) + List.filled(20, 3))
  expect score(given, search(given).seats) == (1, 1)
}

// The puzzles above seldom have twins, so these have little else.
test "trying every seating of pools finds none better" (seed: u32) {
  var rng = random.new(seed), given = Puzzle { posts: [], members: [] }
  pools = List.filled_by(2, _ => (1 + rng.below(2), rng.below(4)))
  add_pools(edit given, pools, List.filled_by(3, _ => rng.below(2)) + [rng.below(3)])
  expect score(given, search(given).seats) == least_score(given, [])
}

test "with no effort to spare, a flawless seating is still found" (seed: u32) {
  var rng = random.new(seed)
  for _ in 0..20 {
    given = random_puzzle(edit rng)
    found = search(given, effort: 0)
    least = least_score(given, [])
    expect score(given, found.seats) is not none
    if found.is_best or least == (0, 0) { expect score(given, found.seats) == least }
    if least is some((0, _)) { expect score(given, found.seats) is some((0, _)) }
  }
}

test "of too many parents, those with the most children are seated" {
  var given = Puzzle { posts: [], members: [] }
  add_pools(edit given, [(10, 1000)], List.filled_by(40, at => at))
  found = search(given)
  expect score(given, found.seats) == (685, 435) and found.is_best
}

// Each pool has an odd number of places, and each brood is even, which no matching can see.
test "the search says when it has given up on a smaller mismatch" {
  var given = Puzzle { posts: [], members: [] }
  add_pools(edit given, [(7, 127), (7, 127), (7, 167)], List.filled_by(21, at => 2 * at))
  expect not search(given).is_best
}

test "pools that can be filled are filled, however they were dealt" (seed: u32) {
  var rng = random.new(seed), given = Puzzle { posts: [], members: [] }
  var broods = List.filled_by(12, _ => 1 + rng.below(5))
  pools = broods.chunks(3).map(dealt => (dealt.size, dealt.sum()))
  rng.shuffle(edit broods)
  add_pools(edit given, pools, broods)
  expect score(given, search(given, effort: 0).seats) == (0, 0)
}

test "with no effort to spare, what can't be read never turns into a mismatch" (seed: u32) {
  var rng = random.new(seed), given = Puzzle { posts: [], members: [] }
  var broods = List.filled_by(12, _ => 1 + rng.below(5))
  pools = broods.chunks(2 + rng.below(3)).map(dealt => (dealt.size, dealt.sum()))
  rng.shuffle(edit broods)
  add_pools(edit given, pools, broods)
  for edit one in given.members {
    if rng.below(4) > 0 { continue }
    for edit choice in one.choices { choice.flaw_count = rng.below(3) }
  }

  expect score(given, search(given, effort: 0).seats) is some((0, _))
}

test "one child too many is one extra, however many parents look alike" {
  var given = Puzzle { posts: [], members: [] }
  parent_roles = List.filled_by(100, pool => Size(2 * pool))
  for role in parent_roles {
    given.posts += [Post { count: 1 }, Post { count: 2, parent: role }]
  }

  for _, role in reverse parent_roles {
    parent = given.members.size
    given.members.push(member(parent_roles))
    given.members.grow_by(if role == 0 { 3 } else { 2 }, member([role + 1], parent))
  }

  expect score(given, search(given, effort: 1).seats) == (1, 0)
}

test "a bad first guess doesn't use up the effort" {
  var rng = random.new(7), given = Puzzle { posts: [], members: [] }
  var broods = List.filled_by(20, _ => 1 + rng.below(8))
  pools = broods.map(brood => (1, brood))
  broods[0] += 1
  rng.shuffle(edit broods)
  add_pools(edit given, pools, broods)
  expect score(given, search(given).seats) == (1, 0)
}

test "two pools are filled promptly, though one needs all the largest broods" {
  var given = Puzzle { posts: [], members: [] }
  add_pools(edit given, [(20, 210), (20, 610)], List.filled_by(40, at => (at + 1) * 11 % 41))
  expect score(given, search(given).seats) == (0, 0)
}

// The more the deal goes by size, the fewer seatings fit, so a blind search would run out of time.
test "two pools of forty parents are filled promptly, however unevenly they were dealt" (
  seed: u32,
) {
  var rng = random.new(seed), given = Puzzle { posts: [], members: [] }
  var broods = List.filled_by(40, _ => 1 + rng.below(40)).sorted()
  for _ in 0..rng.below(8) { broods.swap(rng.below(40), rng.below(40)) }
  split = 5 + rng.below(31)
  var pools: List<(Int, Int)> = [
    (split, broods[..split].sum()),
    (40 - split, broods[split..].sum()),
  ]
  rng.shuffle(edit pools)
  rng.shuffle(edit broods)
  add_pools(edit given, pools, broods)
  expect score(given, search(given).seats) == (0, 0)
}

test "one missing child is one vacancy, in its own family" {
  (layout, family_count) = each(
    (Layout { counts: [1, 1], marked: [0] }, 40),
    (Layout { counts: [1, 4], marked: [0], is_one_program: true }, 20),
  )
  var rng = random.new(1)
  var people = dynasties.staff(edit rng, layout, family_count)
  last_child = people.find_last_where(person => person.family == 3) else panic("it's staffed")
  people[last_child].is_gone = true

  given = dynasties.puzzle_of(layout, family_count, people)
  found = search(given)
  expect score(given, found.seats) == (1, 0) and found.is_best
  expect found.seats.count(seat => seat == 7) == layout.counts[1] - 1
}

test "where families can be told apart, the search blames no more than went wrong" (seed: u32) {
  var rng = random.new(seed)
  layout = dynasties.layouts[rng.below(dynasties.layouts.size)]
  family_count = 20 + rng.below(10)
  var people = dynasties.staff(edit rng, layout, family_count)
  fault_count = rng.below(3)
  for _ in 0..fault_count { dynasties.spoil(edit rng, layout, edit people) }

  given = dynasties.puzzle_of(layout, family_count, people)
  found = search(given)
  as_started = score(given, dynasties.own_seats(layout, people)) else panic("there's room")
  expect score(given, found.seats) is some(least) and least <= as_started

  // With several faults, it may stop short of showing that nothing is smaller, where parents share
  // a role or only their own parents tell them apart.
  is_plain = layout.counts.size == 2 and layout.counts[0] == 1
  expect found.is_best or (fault_count > 1 and not is_plain)
}

test "in any family, the newest duplicate is the extra" (seed: u32) {
  var rng = random.new(seed)
  layout = dynasties.layouts[rng.below(dynasties.layouts.size)]
  var people = dynasties.staff(edit rng, layout, 4)
  people.push(people[rng.below(people.size)])
  seats = search(dynasties.puzzle_of(layout, 4, people)).seats
  expect seats.find(none) == people.size - 1
}
