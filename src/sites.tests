// Random sites, and a model of the roll call that's written from the spec's words. The model knows
// each worker's whole program name, and calls none of the real code.
import random
import ./samples { locked, pick, process }
import ./snapshot { Identity, Process, State }

pub data Wish {
  name: Text,
  program: Text,
  arguments: List<Text>,  // each is one `arguments` line
  count: Int,
  parent: Int?,
  folder: Text?,
  holds: List<Text>,
  holds_alone: List<Text> = [],
  writes_alone: List<Text> = [],
  shares_with: List<Int> = [],
}

// How the program's name appears in the command line.
pub type Launch = by_name | by_path | as_script | with_title

pub data Worker {
  pid: Int,
  program: Text,
  launch: Launch,
  arguments: Text,
  parent_pid: Int,
  folder: Text,
  holds: List<Text>,
  writes: List<Text> = [],
  state: State = :running,
  is_readable: Bool = true,
}

pub data Site { wishes: List<Wish>, workers: List<Worker> }

fn applies_for(worker: Worker, wish: Wish) -> Bool {
  worker.program == wish.program
    and wish.arguments.all(line => " {worker.arguments} ".contains(" {line} "))
}

fn can_fill(worker: Worker, wish: Wish) -> Bool {
  applies_for(worker, wish)
    and worker.state == :running
    and (worker.is_readable or (wish.folder is none and wish.files().is_empty()))
    and (wish.folder is none or wish.folder == worker.folder)
    and wish.files().all(path => worker.has_open(path))
    and wish.writes_alone.all(path => worker.writes.has(path))
}

fn Wish.files(self) -> List<Text> { @holds + @holds_alone + @writes_alone }

fn Worker.has_open(self, path: Text) -> Bool { @holds.has(path) or @writes.has(path) }

// Whether a worker in this place, or in none, keeps off the files that aren't for it.
fn keeps_off(worker: Worker, place: Int?, wishes: [Wish], is_trusting: Bool) -> Bool {
  for at, wish in wishes {
    if worker.state == :zombie or place == at or wish.shares_with.any(other => place == other) {
      continue
    }

    is_off = if worker.is_readable {
      not wish.holds_alone.any(path => worker.has_open(path))
        and not wish.writes_alone.any(path => worker.writes.has(path))
    } else {
      is_trusting or (wish.holds_alone + wish.writes_alone).is_empty()
    }

    if not is_off { return false }
  }

  true
}

fn might_fill(worker: Worker, wish: Wish) -> Bool {
  applies_for(worker, wish) and worker.state == :running and not worker.is_readable
}

pub fn can_be_met(site: Site) -> Bool {
  can_be_completed(site.wishes, site.workers, [], is_trusting: false)
}

// Whether it could be met, if each unreadable worker turned out to be just as a role wants.
pub fn might_be_met(site: Site) -> Bool {
  can_be_completed(site.wishes, site.workers, [], is_trusting: true)
}

// Whether `given`, which has a wish or none for the first few workers, can be completed.
fn can_be_completed(wishes: [Wish], workers: [Worker], given: [Int?], is_trusting: Bool) -> Bool {
  worker = workers.get(given.size) else return is_complete(wishes, workers, given, is_trusting)
  if worker.state == :zombie or wishes.all(wish => not applies_for(worker, wish)) {
    return can_be_completed(wishes, workers, given + [none], is_trusting)
  }

  for at, wish in wishes {
    fits = can_fill(worker, wish) or (is_trusting and might_fill(worker, wish))
    if fits and can_be_completed(wishes, workers, given + [at], is_trusting) { return true }
  }

  false
}

fn is_complete(wishes: [Wish], workers: [Worker], given: [Int?], is_trusting: Bool) -> Bool {
  for at, wish in wishes {
    if given.count(place => place == at) != wish.count { return false }
  }

  for at, worker in workers {
    if not keeps_off(worker, given[at], wishes, is_trusting) { return false }
    wanted = wishes[given[at] else continue].parent else continue
    parent = workers.find_where(other => other.pid == worker.parent_pid) else return false
    if given[parent] != wanted { return false }
  }

  true
}

fn some_files(edit rng: random.Rng) -> List<Text> {
  ["/north", "/south"].filter_map(path => if rng.below(4) == 0 { copy path } else { none })
}

// Names that are easily confused. The second pair have 14 and 15 bytes, and Linux cuts the last
// pair in the middle of a character.
const program_pairs: List<[Str; 2]> = [
  ["tide", "tides"],
  ["causeway-sign-", "causeway-sign-w"],
  ["causeway-sign-w", "causeway-sign-writer"],
  ["causeway-sign-writer", "causeway-sign-watcher"],
  ["causeway-sign-été", "causeway-sign-écran"],
]

fn some_arguments(edit rng: random.Rng) -> List<Text> {
  ["--id 1", "--id 2", "-q"].filter_map(line => if rng.below(5) == 0 { copy line } else { none })
}

// Two wishes that can't both be met, unless the first shares with the second.
fn clashes(owner: Wish, other: Wish) -> Bool {
  owner.holds_alone.any(path => other.files().has(path))
    or owner.writes_alone.any(path => other.writes_alone.has(path))
}

// Shares where the roster would otherwise be refused, and at random. Then perhaps lets a stranger
// in, or changes what a worker writes.
fn vary_bans(edit rng: random.Rng, edit site: Site) {
  for owner in 0..site.wishes.size {
    for other in 0..site.wishes.size {
      if clashes(site.wishes[owner], site.wishes[other]) or rng.below(2) == 0 {
        if other != owner { site.wishes[owner].shares_with.push(other) }
      }
    }
  }

  victim = rng.below(site.workers.size + 1)
  if rng.below(4) == 0 and edit site.workers.get(victim) is some(worker) {
    worker.writes = some_files(edit rng)
  }

  if rng.below(2) == 0 { return }
  site.workers.push(Worker {
    pid: 98,
    program: "minicom",
    launch: :by_name,
    arguments: "",
    parent_pid: 1,
    folder: "/",
    holds: some_files(edit rng),
    writes: some_files(edit rng),
    state: State.all[rng.below(State.all.size)],
    is_readable: rng.below(4) > 0,
  })
}

// Makes a roster, staffs it, and then perhaps spoils one thing.
pub fn random_site(edit rng: random.Rng, has_bans: Bool) -> Site {
  programs = program_pairs[rng.below(program_pairs.size)]
  var wishes = List<Wish>(), workers = List<Worker>(), staff = List<List<Int>>()
  for at in 0..1 + rng.below(4) {
    wish = Wish {
      name: "role{at}",
      program: pick(edit rng, programs),
      arguments: some_arguments(edit rng),
      count: 1 + rng.below(2),
      parent: if at > 0 and rng.below(3) > 0 { rng.below(at) } else { none },
      folder: if rng.below(4) == 0 { "/srv" } else { none },
      holds: some_files(edit rng),
      holds_alone: if has_bans and rng.below(2) == 0 { some_files(edit rng) } else { [] },
      writes_alone: if has_bans { some_files(edit rng) } else { [] },
    }

    staff.push([])
    for _ in 0..wish.count {
      pid = 2 + workers.size
      parent_pid = if wish.parent is some(role) {
        staff[role][rng.below(staff[role].size)]
      } else {
        1 + rng.below(pid - 1)
      }

      folder = wish.folder else pick(edit rng, ["/", "/srv"])
      var arguments = wish.arguments + some_arguments(edit rng)
      rng.shuffle(edit arguments)
      workers.push(Worker {
        pid,
        program: wish.program,
        launch: Launch.all[rng.below(Launch.all.size)],
        arguments: arguments.join(" "),
        parent_pid,
        folder,
        holds: wish.holds + wish.holds_alone + some_files(edit rng),
        writes: wish.writes_alone,
      })

      staff[at].push(pid)
    }

    wishes.push(wish)
  }

  victim = rng.below(workers.size)
  match rng.below(14) {
    0 => workers[victim].state = :stopped
    1 => workers[victim].state = :zombie
    2 => workers[victim].is_readable = false
    3 => workers[victim].folder = "/"
    4 => workers[victim].holds = []
    5 => workers[victim].parent_pid = 1 + rng.below(victim + 1)
    6 => workers.push(Worker { ..workers[victim], pid: 99 })
    7 => _ = workers.remove(victim)
    8 => workers[victim].arguments = pick(edit rng, ["", "--id -q 1", "1 --id", "--id 12 -q"])
    9 => workers[victim].program = pick(edit rng, programs)
    10 => workers.push(Worker { ..workers[victim], pid: 99, program: pick(edit rng, programs) })
    else => {}
  }

  var site = Site { wishes, workers }
  if has_bans { vary_bans(edit rng, edit site) }
  site
}

// The same site, with the roles' names and the workers' pids dealt out again.
pub fn relabeled(edit rng: random.Rng, site: Site) -> Site {
  var names = site.wishes.map(wish => wish.name), pids = site.workers.map(worker => worker.pid)
  rng.shuffle(edit names)
  rng.shuffle(edit pids)
  new_pids = Map.of_pairs(List.filled_by(pids.size, at => (site.workers[at].pid, pids[at])))

  var other = site
  for at, name in names { other.wishes[at].name = name }
  for edit worker in other.workers {
    worker.pid = new_pids[worker.pid]
    worker.parent_pid = new_pids.get(worker.parent_pid) else worker.parent_pid
  }

  other
}

pub fn shuffled_roster(edit rng: random.Rng, site: Site) -> Text {
  var paragraphs = site.wishes.map(wish => {
    var text = "role {wish.name}\nprogram {wish.program}\ncount {wish.count}\n"
    for line in wish.arguments { text.add("arguments {line}\n") }
    if wish.parent is some(at) { text.add("parent {site.wishes[at].name}\n") }
    if wish.folder is some(path) { text.add("folder {path}\n") }
    for path in wish.holds { text.add("holds {path}\n") }
    for path in wish.holds_alone { text.add("holds-alone {path}\n") }
    for path in wish.writes_alone { text.add("writes-alone {path}\n") }
    for at in wish.shares_with { text.add("shares-with {site.wishes[at].name}\n") }
    text
  })

  rng.shuffle(edit paragraphs)
  paragraphs.join("")
}

// All the workers started in the same tick of the clock, so a child's pid may be below its
// parent's.
pub fn process_of(worker: Worker) -> Process {
  holds = worker.holds.map(path => path[..])
  writes = worker.writes.map(path => path[..])
  var made = process(
    worker.pid, worker.program, worker.parent_pid, worker.folder, holds, worker.state, writes,
  )
  made.id = Identity { started: 100, pid: worker.pid }
  if worker.state is not :zombie { made.command_line = command_line_of(worker) }
  if worker.is_readable { made } else { locked(made) }
}

fn command_line_of(worker: Worker) -> List<Text> {
  start: List<Text> = match worker.launch {
    :by_name => [worker.program]
    :by_path => ["/opt/{worker.program}"]
    :as_script => ["/bin/sh", "./{worker.program}"]
    :with_title => ["{worker.program}: idle"]
  }

  start + worker.arguments.words().map(word => copy word)
}
