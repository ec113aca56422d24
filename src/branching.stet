// Seats anyone, by trying each doubtful parent in a role and then out of it.
//
// It makes a matching that assumes the best of every parent, which no real seating can beat. If
// that leaned on a parent that ended up elsewhere, it tries again with that parent held in the
// role, and then with it kept out. This always gets there in the end, but is slow for many parents.
part of seating

// How many choices the first descent may weigh. It's the same whatever the search's effort, so that
// there's always a fair seating to fall back on.
const descent_effort = 10 * usual_effort

// A matching in which each child pays as if its parent sat wherever suits it. No seating within its
// limits costs less than `cost`. `lean` is a member and the role that its child was wrongly assumed
// to find it in. If there's none, the seats really cost that little.
type HopefulMatch { seats: List<Size?>, cost: Int, lean: (Size, Size)? }

type Branching {
  effort_left: Int,  // for the rounds after the first
  descent_left: Int = descent_effort,
  ceiling: Int = 0,  // the highest cost of a branch that this round follows
  // The lowest cost of a branch that this round didn't follow.
  least_skipped: Int = Int.max_value(),
}

// Looks for a flawless seating, and then in each round for the next cheapest that's possible, so
// that the effort isn't all spent below one bad choice. Returns whether the best was found for
// certain.
fn branch_on_parents(edit board: Board, effort: Int) -> Bool {
  var branching = Branching { effort_left: effort }
  loop {
    branching.explore(edit board, Limits {})
    if branching.least_skipped >= board.best_cost { return true }
    if branching.effort_left <= 0 { return false }
    branching.ceiling = replace(edit branching.least_skipped, Int.max_value())
  }
}

fn Branching.explore(edit self, edit board: Board, take limits: Limits) {
  loop {
    @descent_left -= board.puzzle.choice_count()
    if @ceiling > 0 { @effort_left -= board.puzzle.choice_count() }

    hopeful = board.match_hopefully(limits) else return
    _ = board.consider(hopeful.seats)
    if not @goes_on_with(hopeful.cost, board) { return }
    (member, role) = hopeful.lean else panic("the seats cost more than was assumed")
    var holding = limits
    holding.held[member] = role
    @explore(edit board, holding)

    // Backing up ends the first descent. Whatever it has left would let later branches ignore the
    // ceiling.
    @descent_left = 0

    if not @goes_on_with(hopeful.cost, board) { return }
    for twin in board.twins_of(member, limits) { limits.barred.add((twin, role)) }
  }
}

// Whether to follow a branch whose seatings cost at least this much.
fn Branching.goes_on_with(edit self, cost: Int, board: Board) -> Bool {
  // A branch that may have a flawless seating is never given up until one has been found.
  claim if cost == 0 and board.best_cost > 0 { result }

  // Nor is one that may have only doubts, while the best so far blames somebody.
  claim if cost < board.mismatch_cost <= board.best_cost { result }

  if cost >= board.best_cost { return false }
  if cost == 0 or @descent_left > 0 { return true }
  if cost < board.mismatch_cost <= board.best_cost { return true }
  if cost <= @ceiling and @effort_left > 0 { return true }
  @least_skipped = min(@least_skipped, cost)
  false
}

fn Board.twins_of(self, member: Size, limits: Limits) -> List<Size> {
  open = @open_choices(limits)
  traits = List.filled_by(open.size, at => twins.Traits {
    choices: open[at],
    is_held: limits.held.has(at),
  })

  twins.twins_of(member, @puzzle.members, traits)
}

// Returns none if no seating keeps to the limits.
fn Board.match_hopefully(self, limits: Limits) -> HopefulMatch? {
  open = @open_choices(limits)
  open_roles = @open_roles(open)
  var bidders = List<List<matching.Bid>>()
  for member, choices in open {
    var bids = choices.map(choice => {
      has_parent =
        @puzzle.has_parent(member, choice.role, (parent, role) => open_roles[parent].has(role))

      matching.Bid { slot: choice.role, cost: u32(@price(choice, has_parent)) }
    })

    if not limits.held.has(member) {
      bids.push(matching.Bid { slot: none, cost: u32(@outside_price()) })
    }

    bidders.push(bids)
  }

  won = try matching.cheapest(@capacities(), bidders)
  seats = won.map(bid => bid.slot)
  cost = won.sum(bid => Int(bid.cost)) + @spare_place_cost()
  least_cost = max(max(cost, @floor), @shortfall(open, open_roles, limits) * @mismatch_cost)
  HopefulMatch { cost: least_cost, lean: @find_lean(seats, open, limits), seats }
}

// How many places can't be filled under the right parent, even if each role's room goes to the
// parents with the most children. The matching can't see this, since it leans on them all at once.
fn Board.shortfall(self, open: [List<Choice>], open_roles: [Set<Size>], limits: Limits) -> Int {
  var broods = List.filled(@puzzle.posts.size, Map<Size, Int>())
  for member, choices in open {
    parent = @puzzle.members[member].parent else continue
    for choice in choices {
      parent_role = @puzzle.posts[choice.role].parent else continue
      if open_roles[parent].has(parent_role) { broods[choice.role].increment(parent) }
    }
  }

  room = @room(limits)
  var short = 0
  for role, post in @puzzle.posts {
    parent_role = post.parent else continue
    var assured = 0, offers = List<Int>()
    for parent, children in broods[role] {
      if limits.held.has(parent) { assured += children } else { offers.push(children) }
    }

    short += max(post.count - assured - offers.sorted().last_items(room[parent_role]).sum(), 0)
  }

  short
}

// Picks the role with the least room, or of those the one that needs the most children, and for it
// the parent with the most children. Settling one role before the next, hardest first, shows up a
// wrong guess while it's still recent.
fn Board.find_lean(self, seats: [Size?], open: [List<Choice>], limits: Limits) -> (Size, Size)? {
  var leans = List<(Size, Size)>(), child_counts = List.filled(seats.size, 0)
  for member, seat in seats {
    role = seat else continue
    parent_role = @puzzle.posts[role].parent else continue
    parent = @puzzle.members[member].parent else continue
    child_counts[parent] += 1
    if seats[parent] != parent_role and open[parent].any(choice => choice.role == parent_role) {
      leans.push((parent, parent_role))
    }
  }

  room = @room(limits)
  var needs = List.filled(room.size, 0)
  for post in @puzzle.posts {
    if post.parent is some(role) { needs[role] += post.count }
  }

  leans.min_by(((parent, role)) => (room[role], -needs[role], role, -child_counts[parent]))
}
