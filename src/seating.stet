// Searches for the best way to seat processes in roles.
//
// Without parents this would be one matching. With them, what a process costs in a role depends on
// where its parent sits, and two searches take turns on one board. families.stet quickly seats the
// parents that can be told apart, and branching.stet tries the rest in turn.
part branching, families

import ./lineage { Lineage }
import ./matching
import ./puzzle { Choice, Puzzle }
import ./twins

// How many choices the branching may weigh in one part, while it improves on a seating that's bound
// to have a finding. That takes a fraction of a second.
const usual_effort = 500_000

// `seats` has each member's role, or none if it has no place. If `is_best`, no other seating has
// fewer mismatches, or as many with fewer flaws.
pub data Seating { seats: List<Size?>, is_best: Bool }

// Whatever the effort, this finds a flawless seating if there is one, or else one with no mismatch
// if there is one.
pub fn search(puzzle: Puzzle, effort: Int = usual_effort) -> Seating {
  var seats = List<Size?>.filled(puzzle.members.size, none), is_best = true

  // Searched together, each part's guesses would multiply the work of the others.
  for part in puzzle.parts() {
    var board = Board.new(part.puzzle)
    if not solve(edit board, effort) { is_best = false }
    for member, seat in board.best {
      seats[part.members[member]] = seat.map(role => part.roles[role])
    }
  }

  Seating { seats, is_best }
}

// Returns whether the best seating was found for certain.
fn solve(edit board: Board, effort: Int) -> Bool {
  first = board.match_hopefully(Limits {}) else panic("everyone may stay outside")
  board.floor = first.cost
  if board.consider(first.seats) > board.floor { seat_families(edit board) }
  board.best_cost <= board.floor or branch_on_parents(edit board, effort)
}

// What one branch of a search has decided. A seat is a role, or none for no place.
type Limits {
  held: Map<Size, Size?> = Map(),      // the seat that a member has to take
  barred: Set<(Size, Size?)> = Set(),  // a member, and a seat that it can't take
}

// What both searches share: the prices, and what's known so far of the best seating.
type Board {
  puzzle: read Puzzle,
  // A flaw costs 1, and a mismatch costs more than all the flaws that there could be.
  mismatch_cost: Int,
  floor: Int = 0,  // no seating costs less
  best: List<Size?> = [],
  best_cost: Int = Int.max_value(),
}

fn Board.new(puzzle: Puzzle) -> Board {
  most_flaws = puzzle.members.sum(member => {
    1 + (member.choices.map(choice => choice.flaw_count).max() else 0)
  })

  Board { puzzle, mismatch_cost: most_flaws + 1 }
}

fn Board.capacities(self) -> List<Size> { @puzzle.posts.map(post => Size(post.count)) }

// How many of each role's places aren't held.
fn Board.room(self, limits: Limits) -> List<Int> {
  var room = @capacities().map(places => Int(places))
  for _, seat in limits.held { room[seat else continue] -= 1 }
  room
}

// The choices that the limits leave to each member.
fn Board.open_choices(self, limits: Limits) -> List<List<Choice>> {
  room = @room(limits)
  List.filled_by(@puzzle.members.size, member => {
    choices = @puzzle.members[member].choices
    if limits.held.get(member) is some(seat) { return choices.filter(one => seat == one.role) }
    choices.filter(one => room[one.role] > 0 and not limits.barred.has((member, one.role)))
  })
}

// The roles among each parent's open choices.
fn Board.open_roles(self, open: [List<Choice>]) -> List<Set<Size>> {
  var roles = List.filled(open.size, Set<Size>())
  for parent in Set.of(@puzzle.members.filter_map(member => member.parent)) {
    roles[parent] = Set.of(open[parent].map(choice => choice.role))
  }

  roles
}

fn Board.price(self, choice: Choice, has_parent: Bool) -> Int {
  if not has_parent { return @mismatch_cost + choice.flaw_count + 1 }
  if choice.is_wrong { @mismatch_cost + choice.flaw_count } else { choice.flaw_count }
}

// One that stays outside is an extra, and leaves one more place empty than if it had sat down.
fn Board.outside_price(self) -> Int { 2 * @mismatch_cost }

// What the empty places would cost if everyone sat down.
fn Board.spare_place_cost(self) -> Int {
  (@puzzle.place_count() - @puzzle.members.size) * @mismatch_cost
}

fn Board.paid(self, member: Size, seats: [Size?]) -> Int {
  role = seats[member] else return @outside_price()
  choice = @puzzle.members[member].choices.first_where(each_one => each_one.role == role)
    else panic("a member only bids for its choices")
  @price(choice, @puzzle.has_parent(member, role, (parent, wanted) => seats[parent] == wanted))
}

// Keeps the seating if it's the best so far, and returns its cost.
fn Board.consider(edit self, seats: [Size?]) -> Int {
  var cost = @spare_place_cost()
  for member in 0..seats.size { cost += @paid(member, seats) }
  if cost < @best_cost {
    @best = seats
    @best_cost = cost
  }

  cost
}
