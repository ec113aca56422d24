// Searches for the best way to seat processes in roles.
//
// Without parents this would be one matching. With them, what a process costs in a role depends on
// where its parent sits. So the search makes a matching that assumes the best of every parent,
// which no real seating can beat. If it leaned on a parent that ended up elsewhere, the search
// tries again with that parent held in the role, and then with it kept out. That's slow for
// many parents, so families.stet first seats those that can be told apart.
part families

import ./lineage { Lineage }
import ./matching
import ./puzzle { Choice, Puzzle }
import ./twins

// How many choices the search of one part may weigh while it improves on a seating that's bound to
// have a finding. That takes a fraction of a second.
const usual_effort = 500_000

// `seats` has each member's role, or none if it has no place. If `is_best`, no other seating has
// fewer mismatches, or as many with fewer flaws.
pub data Seating { seats: List<Size?>, is_best: Bool }

// Whatever the effort, this finds a flawless seating if there is one, or else one with no mismatch
// if there is one.
pub fn search(puzzle: Puzzle, effort: Int = usual_effort) -> Seating {
  var seats = List<Size?>.filled(puzzle.members.size, none), is_best = true

  // Searched together, each part's guesses would multiply the work of the others.
  for part in puzzle.parts() {
    var state = Search.new(part.puzzle, effort)
    if not state.run() { is_best = false }
    for member, seat in state.best {
      seats[part.members[member]] = seat.map(role => part.roles[role])
    }
  }

  Seating { seats, is_best }
}

// What one branch of the search has decided. A seat is a role, or none for no place.
type Limits {
  held: Map<Size, Size?> = Map(),      // the seat that a member has to take
  barred: Set<(Size, Size?)> = Set(),  // a member, and a seat that it can't take
}

// No seating within its limits costs less than `cost`. `lean` is a member and the role that its
// child was wrongly assumed to find it in. If there's none, the seats really cost that little.
type Estimate { seats: List<Size?>, cost: Int, lean: (Size, Size)? }

type Search {
  puzzle: read Puzzle,
  // A flaw costs 1, and a mismatch costs more than all the flaws that there could be.
  mismatch_cost: Int,
  effort_left: Int,
  matchings_left: Int = 0,  // for seating families
  // The first descent has an effort of its own, so that there's a fair seating to fall back on.
  descent_left: Int = 10 * usual_effort,
  floor: Int = 0,  // no seating costs less
  best: List<Size?> = [],
  best_cost: Int = Int.max_value(),
  ceiling: Int = 0,  // the highest estimate that this round follows
  // The lowest estimate of a branch that this round didn't follow.
  least_skipped: Int = Int.max_value(),
}

fn Search.new(puzzle: Puzzle, effort: Int) -> Search {
  most_flaws = puzzle.members.sum(member => {
    1 + (member.choices.map(choice => choice.flaw_count).max() else 0)
  })

  Search { puzzle, mismatch_cost: most_flaws + 1, effort_left: effort }
}

// Looks for a flawless seating, and then in each round for the next cheapest that's possible, so
// that the effort isn't all spent below one bad guess. Returns whether the best was found for
// certain.
fn Search.run(edit self) -> Bool {
  first = @estimate(Limits {}) else panic("everyone may stay outside")
  @floor = first.cost
  if @consider(first.seats) > @floor { @seat_families() }
  if @best_cost <= @floor { return true }

  loop {
    @explore(Limits {})
    if @least_skipped >= @best_cost { return true }
    if @effort_left <= 0 { return false }
    @ceiling = replace(edit @least_skipped, Int.max_value())
  }
}

fn Search.explore(edit self, take limits: Limits) {
  loop {
    @descent_left -= @puzzle.choice_count()
    if @ceiling > 0 { @effort_left -= @puzzle.choice_count() }

    estimate = @estimate(limits) else return
    _ = @consider(estimate.seats)
    if not @goes_on_with(estimate) { return }
    (member, role) = estimate.lean else panic("the seats cost more than was assumed")
    var holding = limits
    holding.held[member] = role
    @explore(holding)
    @descent_left = 0

    if not @goes_on_with(estimate) { return }
    for twin in @twins_of(member, limits) { limits.barred.add((twin, role)) }
  }
}

fn Search.goes_on_with(edit self, estimate: Estimate) -> Bool {
  // A branch that may have a flawless seating is never given up until one has been found.
  claim if estimate.cost == 0 and @best_cost > 0 { result }

  // Nor is one that may have only doubts, while the best so far blames somebody.
  claim if estimate.cost < @mismatch_cost <= @best_cost { result }

  if estimate.cost >= @best_cost { return false }
  if estimate.cost == 0 or @descent_left > 0 { return true }
  if estimate.cost < @mismatch_cost <= @best_cost { return true }
  if estimate.cost <= @ceiling and @effort_left > 0 { return true }
  @least_skipped = min(@least_skipped, estimate.cost)
  false
}

fn Search.twins_of(self, member: Size, limits: Limits) -> List<Size> {
  open = @open_choices(limits)
  traits = List.filled_by(open.size, at => twins.Traits {
    choices: open[at],
    is_held: limits.held.has(at),
  })

  twins.twins_of(member, @puzzle.members, traits)
}

// Returns none if no seating keeps to the limits.
fn Search.estimate(self, limits: Limits) -> Estimate? {
  open = @open_choices(limits)
  open_roles = @open_roles(open)
  var bidders = List<List<matching.Bid>>()
  for member, choices in open {
    var bids = choices.map(choice => {
      has_parent =
        @puzzle.has_parent(member, choice.role, (parent, role) => open_roles[parent].has(role))

      matching.Bid { slot: choice.role, cost: u32(@price(choice, has_parent)) }
    })

    if not limits.held.has(member) {
      bids.push(matching.Bid { slot: none, cost: u32(@outside_price()) })
    }

    bidders.push(bids)
  }

  won = try matching.cheapest(@capacities(), bidders)
  seats = won.map(bid => bid.slot)
  cost = won.sum(bid => Int(bid.cost)) + @spare_place_cost()
  least_cost = max(max(cost, @floor), @shortfall(open, open_roles, limits) * @mismatch_cost)
  Estimate { cost: least_cost, lean: @find_lean(seats, open, limits), seats }
}

// How many places can't be filled under the right parent, even if each role's room goes to the
// parents with the most children. The matching can't see this, since it leans on them all at once.
fn Search.shortfall(self, open: [List<Choice>], open_roles: [Set<Size>], limits: Limits) -> Int {
  var broods = List.filled(@puzzle.posts.size, Map<Size, Int>())
  for member, choices in open {
    parent = @puzzle.members[member].parent else continue
    for choice in choices {
      parent_role = @puzzle.posts[choice.role].parent else continue
      if open_roles[parent].has(parent_role) { broods[choice.role].increment(parent) }
    }
  }

  room = @room(limits)
  var short = 0
  for role, post in @puzzle.posts {
    parent_role = post.parent else continue
    var assured = 0, offers = List<Int>()
    for parent, children in broods[role] {
      if limits.held.has(parent) { assured += children } else { offers.push(children) }
    }

    short += max(post.count - assured - offers.sorted().last_items(room[parent_role]).sum(), 0)
  }

  short
}

fn Search.capacities(self) -> List<Size> { @puzzle.posts.map(post => Size(post.count)) }

// How many of each role's places aren't held.
fn Search.room(self, limits: Limits) -> List<Int> {
  var room = @capacities().map(places => Int(places))
  for _, seat in limits.held { room[seat else continue] -= 1 }
  room
}

// The choices that the limits leave to each member.
fn Search.open_choices(self, limits: Limits) -> List<List<Choice>> {
  room = @room(limits)
  List.filled_by(@puzzle.members.size, member => {
    @puzzle.members[member].choices.filter(choice => match limits.held.get(member) {
      some(seat) => seat == choice.role
      none => room[choice.role] > 0 and not limits.barred.has((member, choice.role))
    })
  })
}

// The roles among each parent's open choices.
fn Search.open_roles(self, open: [List<Choice>]) -> List<Set<Size>> {
  var roles = List.filled(open.size, Set<Size>())
  for parent in Set.of(@puzzle.members.filter_map(member => member.parent)) {
    roles[parent] = Set.of(open[parent].map(choice => choice.role))
  }

  roles
}

// Picks the role with the least room, or of those the one that needs the most children, and for it
// the parent with the most children. Settling one role before the next, hardest first, shows up a
// wrong guess while it's still recent.
fn Search.find_lean(self, seats: [Size?], open: [List<Choice>], limits: Limits) -> (Size, Size)? {
  var leans = List<(Size, Size)>(), child_counts = List.filled(seats.size, 0)
  for member, seat in seats {
    role = seat else continue
    parent_role = @puzzle.posts[role].parent else continue
    parent = @puzzle.members[member].parent else continue
    child_counts[parent] += 1
    if seats[parent] != parent_role and open[parent].any(choice => choice.role == parent_role) {
      leans.push((parent, parent_role))
    }
  }

  room = @room(limits)
  var needs = List.filled(room.size, 0)
  for post in @puzzle.posts {
    if post.parent is some(role) { needs[role] += post.count }
  }

  leans.min_by(((parent, role)) => (room[role], -needs[role], role, -child_counts[parent]))
}

fn Search.price(self, choice: Choice, has_parent: Bool) -> Int {
  if not has_parent { return @mismatch_cost + choice.flaw_count + 1 }
  if choice.is_wrong { @mismatch_cost + choice.flaw_count } else { choice.flaw_count }
}

// One that stays outside is an extra, and leaves one more place empty than if it had sat down.
fn Search.outside_price(self) -> Int { 2 * @mismatch_cost }

// What the empty places would cost if everyone sat down.
fn Search.spare_place_cost(self) -> Int {
  (@puzzle.place_count() - @puzzle.members.size) * @mismatch_cost
}

fn Search.paid(self, member: Size, seats: [Size?]) -> Int {
  role = seats[member] else return @outside_price()
  choice = @puzzle.members[member].choices.first_where(each_one => each_one.role == role)
    else panic("a member only bids for its choices")
  @price(choice, @puzzle.has_parent(member, role, (parent, wanted) => seats[parent] == wanted))
}

// Keeps the seating if it's the best so far, and returns its cost.
fn Search.consider(edit self, seats: [Size?]) -> Int {
  var cost = @spare_place_cost()
  for member in 0..seats.size { cost += @paid(member, seats) }
  if cost < @best_cost {
    @best = seats
    @best_cost = cost
  }

  cost
}
