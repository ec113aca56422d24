// Sites of many families that run the same programs, and that only their own roles tell apart.
import random
import ./puzzle { Choice, Member, Post, Puzzle }

// Each family has a role for each generation, whose parent is the one before.
pub data Layout {
  counts: List<Int>,
  marked: List<Int>,  // the generations whose role asks for something that no other family has
  is_one_program: Bool = false,  // in which case children inherit what their parents have
}

pub data Person {
  family: Int,
  generation: Int,
  parent: Size?,
  is_stopped: Bool = false,
  is_gone: Bool = false,
}

// A healthy site, whose families start in shuffled order.
pub fn staff(edit rng: random.Rng, layout: Layout, family_count: Int) -> List<Person> {
  var order = List.filled_by(family_count, family => family), people = List<Person>()
  rng.shuffle(edit order)
  for family in order { add_family(edit people, layout, family) }
  people
}

fn add_family(edit people: List<Person>, layout: Layout, family: Int) {
  for generation, count in layout.counts {
    elders = layout.counts.get(generation - 1)
    first = people.size
    for at in 0..count {
      people.push(Person {
        family,
        generation,
        parent: elders.map(size => Size(first - 1 - at % size)),
      })
    }
  }
}

pub fn puzzle_of(layout: Layout, family_count: Int, people: [Person]) -> Puzzle {
  depth = layout.counts.size
  posts = List.filled_by(family_count * depth, role => Post {
    count: layout.counts[role % depth],
    parent: if role % depth == 0 { none } else { role - 1 },
  })

  Puzzle { posts, members: people.map(person => member_of(person, layout, posts.size)) }
}

// One that's gone is only a bystander, with no choices.
fn member_of(person: Person, layout: Layout, role_count: Int) -> Member {
  var choices = List<Choice>()
  for role in 0..role_count {
    family = role / layout.counts.size
    generation = role % layout.counts.size
    if person.is_gone or (generation != person.generation and not layout.is_one_program) {
      continue
    }

    has_mark = family == person.family and generation <= person.generation
    flaw_count = Int(layout.marked.has(generation) and not has_mark) + Int(person.is_stopped)
    choices.push(Choice { role, flaw_count, is_wrong: flaw_count > 0 })
  }

  Member { parent: person.parent, choices }
}

// Spoils one thing.
pub fn spoil(edit rng: random.Rng, layout: Layout, edit people: List<Person>) {
  at = rng.below(people.size)
  victim = people[at]
  match rng.below(7) {
    0 => people[at].is_gone = true
    1 => people[at].is_stopped = true
    2 => people.push(victim)
    3 => people[at].parent = none
    4 => if victim.parent is not none {
      other = rng.below(people.size)
      if people[other].generation == victim.generation - 1 { people[at].parent = other }
    }
    5 => for edit person in people {
      if person.family == victim.family { person.is_gone = true }
    }
    else => add_family(edit people, layout, victim.family)
  }
}

// Seats each person in the role that they were started for, while it has room.
pub fn own_seats(layout: Layout, people: [Person]) -> List<Size?> {
  var taken = Map<Int, Int>(), seats = List<Size?>()
  for person in people {
    role = person.family * layout.counts.size + person.generation
    is_seated = not person.is_gone and (taken.get(role) else 0) < layout.counts[person.generation]
    if is_seated { taken.increment(role) }
    seats.push(if is_seated { Size(role) } else { none })
  }

  seats
}

pub const layouts: List<Layout> = [
  Layout { counts: [1, 1], marked: [0] },
  Layout { counts: [1, 1], marked: [1] },
  Layout { counts: [1, 1], marked: [0, 1] },
  Layout { counts: [1, 4], marked: [0] },
  Layout { counts: [1, 3], marked: [1] },
  Layout { counts: [1, 4], marked: [0], is_one_program: true },
  Layout { counts: [2, 3], marked: [0] },
  Layout { counts: [1, 1, 2], marked: [0] },
  Layout { counts: [1, 1, 2], marked: [2] },
  Layout { counts: [1, 2, 2], marked: [0, 1] },
  Layout { counts: [1, 1, 2], marked: [0], is_one_program: true },
]
