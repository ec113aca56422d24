// Seats parents by what their children stand to gain.
//
// The hopeful matching in branching.stet lets every child assume the best of its parent, so it
// can't see that a parent belongs in just one role. Here a child pays as if it were astray, and its
// parent gets a rebate in each role for the children that it could save there. No real seating
// beats this matching either, and where parents can be told apart, it seats them all at once.
part of seating

// How many matchings one search of the families may take. More seldom helps.
const max_matchings = 40

type FamilySearch { tree: Lineage, matchings_left: Int = 0 }

// A matching in which children pay stakes and parents get rebates. `won` has each member's term. No
// seating within its limits costs less than `cost`.
type RebatedMatch { won: List<Term>, cost: Int }

fn RebatedMatch.seats(self) -> List<Size?> { @won.map(term => term.seat) }

// What a member pays in a seat. The price includes any stake, and the rebate is for its own
// children's.
data Term { seat: Size?, price: Int, stake: Int? = none, rebate: Int = 0, is_wrong: Bool = false }

// What a child pays in a role on top of its price, and its parent may get back.
data Stake { role: Size, amount: Int }

// Improves on the best seating, and raises the floor.
fn seat_families(edit board: Board) {
  var families = FamilySearch { tree: board.lineage() else return }
  first =
    board.match_with_rebates(families.tree, Limits {}, []) else panic("everyone may stay outside")
  board.floor = max(board.floor, first.cost)
  _ = families.follow(edit board, first, Limits {}, [])

  // Showing that there's some mismatch comes first, since the branching never gives up on that.
  for goal in [board.mismatch_cost, Int.max_value()] {
    if board.floor >= min(goal, board.best_cost) { continue }
    families.matchings_left = max_matchings
    least_open = families.explore(edit board, Limits {}, goal)
    board.floor = max(board.floor, min(least_open, board.best_cost))
    if board.floor < goal { return }
  }
}

// Leaves out each child whose price doesn't depend on its parent.
fn Board.lineage(self) -> Lineage? {
  Lineage.of(@puzzle.members.map(member => {
    if member.choices.any(choice => @puzzle.posts[choice.role].parent is not none) {
      member.parent
    } else {
      none
    }
  }))
}

// The parents that aren't held, each before its children.
fn Limits.free_parents(self, tree: Lineage) -> List<Size> {
  tree.parents_first.filter(at => not tree.children[at].is_empty() and not @held.has(at))
}

// Whether the member's parent is held, if it has one.
fn Limits.is_next(self, member: Size, tree: Lineage) -> Bool {
  @held.has(tree.parents[member] else return true)
}

// Follows the branches that cost less than `goal`. Returns the least cost of one that's left open.
fn FamilySearch.explore(edit self, edit board: Board, take limits: Limits, goal: Int) -> Int {
  var least_open = Int.max_value()
  loop {
    @matchings_left -= 1
    near = board.best
    rebated = board.match_with_rebates(@tree, limits, near) else return least_open
    if rebated.cost >= min(goal, board.best_cost) { return min(least_open, rebated.cost) }

    seats = @follow(edit board, rebated, limits, near)
    if max(rebated.cost, board.floor) >= board.best_cost { return least_open }
    if @matchings_left <= 0 { return min(least_open, rebated.cost) }

    (member, seat) =
      board.find_misjudged(rebated, seats, @tree, limits) else return min(least_open, rebated.cost)
    var holding = limits
    holding.held[member] = seat
    least_open = min(least_open, @explore(edit board, holding, goal))
    limits.barred.add((member, seat))
  }
}

// Makes a real seating of a matching, and keeps it if it's the best. A child that pays as if it
// were astray sits anywhere, so the parents are held a generation at a time, and the rest matched
// again.
fn FamilySearch.follow(
  edit self,
  edit board: Board,
  take rebated: RebatedMatch,
  take limits: Limits,
  near: [Size?],
) -> List<Size?> {
  loop {
    seats = rebated.seats()
    if board.consider(seats) <= rebated.cost { return seats }

    free = limits.free_parents(@tree)
    if free.is_empty() { return seats }

    next = free.filter(at => limits.is_next(at, @tree))
    held_count = limits.held.size
    for member in free {
      seat = seats[member] else continue
      is_at_home = board.puzzle.has_parent(member, seat, (parent, role) => seats[parent] == role)
      if is_at_home and limits.is_next(member, @tree) { limits.held[member] = seats[member] }
    }

    // Those that are astray come last, to take the places that the other families leave over.
    if limits.held.size == held_count {
      for member in next { limits.held[member] = seats[member] }
    }

    @matchings_left -= 1
    rebated =
      board.match_with_rebates(@tree, limits, near) else panic("they're held where they sat")
  }
}

// Picks a member, and a seat to hold it in or keep it out of. That's a child whose parent gets back
// a stake that it never paid, or else the parent whose children were most misjudged.
fn Board.find_misjudged(
  self,
  rebated: RebatedMatch,
  seats: [Size?],
  tree: Lineage,
  limits: Limits,
) -> (Size, Size?)? {
  free = limits.free_parents(tree)
  for parent in free {
    brood = tree.children[parent]
    if rebated.won[parent].rebate <= brood.sum(child => rebated.won[child].stake else 0) {
      continue
    }

    if brood.first_where(one => rebated.won[one].stake is none and not limits.held.has(one))
        is some(child) {
      return (child, rebated.won[child].seat)
    }
  }

  parent = try free.max_by(at => {
    error = tree.children[at].sum(child => @paid(child, seats) - rebated.won[child].price)
    (error + rebated.won[at].rebate).abs()
  })

  (parent, seats[parent])
}

// Returns none if no seating keeps to the limits. Of matchings that cost the same, it takes the one
// that moves the fewest from the seating `near`, so that each move points to a misjudged member.
// If that's empty, it takes the one with the fewest parents out of place.
fn Board.match_with_rebates(self, tree: Lineage, limits: Limits, near: [Size?]) -> RebatedMatch? {
  terms = @terms(tree, limits)
  scale = terms.size + 1  // More than all the tie-breaks together.
  least = terms.map(own => own.map(term => term.price - term.rebate).min() else 0)
  bidders = List.filled_by(terms.size, member => {
    terms[member].map(term => {
      is_unlikely = match near.get(member) {
        some(seat) => term.seat != seat
        none => term.is_wrong and not tree.children[member].is_empty()
      }

      cost = (term.price - term.rebate - least[member]) * scale + Int(is_unlikely)

      // A lower bound may always be too low, so a bid that doesn't fit is lowered.
      matching.Bid { slot: term.seat, cost: u32.of(cost) else u32.max_value() }
    })
  })

  won = try matching.cheapest(@capacities(), bidders)
  cost = won.sum(bid => Int(bid.cost)) / scale + least.sum() + @spare_place_cost()
  chosen = List.filled_by(won.size, member => {
    terms[member].first_where(one => one.seat == won[member].slot) else panic("it bid for its seat")
  })

  RebatedMatch { won: chosen, cost }
}

// What each member would pay in each seat that's open to it, and get back.
fn Board.terms(self, tree: Lineage, limits: Limits) -> List<List<Term>> {
  open = @open_choices(limits)
  open_roles = @open_roles(open)
  var terms = List.filled(open.size, List<Term>()), stakes = List.filled(open.size, List<Stake>())
  for _, member in reverse tree.parents_first {
    rebates = @rebates(tree.children[member], stakes)
    best_rebate = open[member].filter_map(choice => rebates.get(choice.role)).max() else 0
    terms[member].reserve(open[member].size + 1)
    for choice in open[member] {
      has_parent =
        @puzzle.has_parent(member, choice.role, (parent, role) => open_roles[parent].has(role))
      rebate = rebates.get(choice.role) else 0
      var price = @price(choice, has_parent), stake: Int? = none

      // Any stake up to the cost of being astray is safe. It's less where the member's own children
      // would do worse, so that they can tell their grandparents apart.
      if has_parent
          and @puzzle.posts[choice.role].parent is not none
          and tree.parents[member] is some(parent)
          and not limits.held.has(parent) {
        amount = max(@price(choice, false) - price - (best_rebate - rebate), 0)
        stakes[member].push(Stake { role: choice.role, amount })
        price += amount
        stake = amount
      }

      terms[member].push(Term {
        seat: choice.role,
        price,
        stake,
        rebate,
        is_wrong: choice.is_wrong,
      })
    }

    if limits.held.get(member) is not some(some(_)) and not limits.barred.has((member, none)) {
      terms[member].push(Term { seat: none, price: @outside_price() })
    }
  }

  terms
}

// For each role, the most that these children could get back with their parent in it. Each child
// has one place, and each of their roles only so many.
fn Board.rebates(self, children: [Size], stakes: [List<Stake>]) -> Map<Size, Int> {
  var by_child = Map<Size, Int>()
  for child in children {
    var largest = Map<Size, Int>()
    for stake in stakes[child] {
      edit amount = largest.get_or_insert(@parent_role(stake), 0)
      amount = max(amount, stake.amount)
    }

    for role, amount in largest { by_child.get_or_insert(role, 0) += amount }
  }

  var by_place = Map<Size, Int>()
  all = children.flat_map(child => stakes[child]).sorted_by(stake => (stake.role, -stake.amount))
  for rivals in all.chunks_by(stake => stake.role) {
    winners = rivals.first_items(@puzzle.posts[rivals[0].role].count)
    by_place.get_or_insert(@parent_role(rivals[0]), 0) += winners.sum(stake => stake.amount)
  }

  for role, edit amount in by_place { amount = min(amount, by_child[role]) }
  by_place
}

fn Board.parent_role(self, stake: Stake) -> Size {
  @puzzle.posts[stake.role].parent else panic("a stake is in a role that asks for a parent")
}
