// Sites of many families that run the same programs, and that only their own roles tell apart.
import random
import ./puzzle { Choice, Member, Post, Puzzle }

// Each family has a role for each generation, whose parent is the one before.
pub data Layout {
  counts: List<Int>,
  marked: List<Int>,  // the generations whose role asks for something that no other family has
  is_one_program: Bool = false,  // in which case children inherit what their parents have
}

pub data Person {
  family: Int,
  generation: Int,
  parent: Size?,
  is_stopped: Bool = false,
  is_gone: Bool = false,
}

// A healthy site, whose families start in shuffled order.
pub fn staff(edit rng: random.Rng, layout: Layout, family_count: Int) -> List<Person> {
  var order = List.filled_by(family_count, family => family), people = List<Person>()
  rng.shuffle(edit order)
  for family in order { add_family(edit people, layout, family) }
  people
}

fn add_family(edit people: List<Person>, layout: Layout, family: Int) {
  for generation, count in layout.counts {
    elders = layout.counts.get(generation - 1)
    first = people.size
    for at in 0..count {
      people.push(Person {
        family,
        generation,
        parent: elders.map(size => Size(first - 1 - at % size)),
      })
    }
  }
}

pub fn puzzle_of(layout: Layout, family_count: Int, people: [Person]) -> Puzzle {
  depth = layout.counts.size
  posts = List.filled_by(family_count * depth, role => Post {
    count: layout.counts[role % depth],
    parent: if role % depth == 0 { none } else { role - 1 },
  })

  Puzzle { posts, members: people.map(person => member_of(person, layout, posts.size)) }
}

// One that's gone is only a bystander, with no choices.
fn member_of(person: Person, layout: Layout, role_count: Int) -> Member {
  var choices = List<Choice>()
  for role in 0..role_count {
    family = role / layout.counts.size
    generation = role % layout.counts.size
    if person.is_gone or (generation != person.generation and not layout.is_one_program) {
      continue
    }

    has_mark = family == person.family and generation <= person.generation
    flaw_count = Int(layout.marked.has(generation) and not has_mark) + Int(person.is_stopped)
    choices.push(Choice { role, flaw_count, is_wrong: flaw_count > 0 })
  }

  Member { parent: person.parent, choices }
}
