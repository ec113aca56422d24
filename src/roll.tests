import random
import ./samples { locked, process, snapshot_of }
import ./snapshot { State }

fn findings_of(text: Str, processes: [Process]) -> List<Finding> {
  call(roster.parse(text), snapshot_of(processes)).findings
}

test "a process that fits two roles leaves one to the process that fits only that" {
  text = "role any\nprogram sign\nrole north\nprogram sign\nholds /north"
  (first, second) = each((2, 3), (3, 2))
  expect findings_of(text, [process(first, "sign", holds: ["/north"]), process(second, "sign")])
    == []
}

test "one process doesn't fill two places, even if it fits both" {
  text = "role north\nprogram sign\nholds /north\nrole south\nprogram sign\nholds /south"
  expect findings_of(text, [process(2, "sign", holds: ["/north", "/south"])]) == [:vacancy(1)]
}

test "the newest duplicate is the extra" {
  expect findings_of("role a\nprogram tide", [process(9, "tide"), process(2, "tide")])
    == [:extra(1, [])]
}

test "a count of 0 forbids a program" {
  expect findings_of("role a\nprogram tide\ncount 0", []) == []
  expect findings_of("role a\nprogram tide\ncount 0", [process(2, "tide")]) == [:extra(0, [])]
}

test "a stopped duplicate is an extra, and a zombie is nothing" {
  text = "role a\nprogram tide"
  expect findings_of(text, [process(2, "tide", state: :stopped), process(3, "tide")])
    == [:extra(0, [])]
  expect findings_of(text, [process(2, "tide", state: :zombie), process(3, "tide")]) == []
  expect findings_of(text, [process(2, "tide", state: :zombie)]) == [:vacancy(0)]
}

test "a misplaced process is put in the role that it comes closest to" {
  text = "role a\nprogram sign\nholds /north\nholds /log\nrole b\nprogram sign\nholds /south"
  expect findings_of(text, [process(2, "sign")])
    == [:vacancy(0), :unfilled(1, 0, [:not_holding("/south")])]
}

test "an unreadable process isn't blamed, and doesn't displace one that's known to fit" {
  text = "role north\nprogram sign\nholds /north\nrole south\nprogram sign\nholds /south"
  expect findings_of(text, [locked(process(2, "sign")), process(3, "sign", holds: ["/north"])])
    == [:unfilled(1, 0, [:unread_files("/south")])]
}

// The rest compares whole roll calls with a model that's written from the spec's words.

data Wish { name: Text, program: Text, count: Int, parent: Int?, folder: Text?, holds: List<Text> }

data Worker {
  pid: Int,
  program: Text,
  parent_pid: Int,
  folder: Text,
  holds: List<Text>,
  state: State = :running,
  is_readable: Bool = true,
}

fn can_fill(worker: Worker, wish: Wish) -> Bool {
  worker.program == wish.program
    and worker.state == :running
    and (worker.is_readable or (wish.folder is none and wish.holds.is_empty()))
    and (wish.folder is none or wish.folder == worker.folder)
    and wish.holds.all(path => worker.holds.has(path))
}

// Whether `given`, which has a wish or none for the first few workers, can be completed.
fn can_be_met(wishes: [Wish], workers: [Worker], given: [Int?]) -> Bool {
  worker = workers.get(given.size) else return is_complete(wishes, workers, given)
  if worker.state == :zombie or wishes.all(wish => wish.program != worker.program) {
    return can_be_met(wishes, workers, given + [none])
  }

  for at, wish in wishes {
    if can_fill(worker, wish) and can_be_met(wishes, workers, given + [at]) { return true }
  }

  false
}

fn is_complete(wishes: [Wish], workers: [Worker], given: [Int?]) -> Bool {
  for at, wish in wishes {
    if given.count(place => place == at) != wish.count { return false }
  }

  for at, worker in workers {
    wanted = wishes[given[at] else continue].parent else continue
    parent = workers.find_where(other => other.pid == worker.parent_pid) else return false
    if given[parent] != wanted { return false }
  }

  true
}

fn pick(edit rng: random.Rng, words: [Str]) -> Text { words[rng.below(words.size)] }

fn some_files(edit rng: random.Rng) -> List<Text> {
  ["/north", "/south"].filter_map(path => if rng.below(4) == 0 { copy path } else { none })
}

// Makes a roster, staffs it, and then perhaps spoils one thing.
fn random_site(edit rng: random.Rng) -> (List<Wish>, List<Worker>) {
  var wishes = List<Wish>(), workers = List<Worker>(), staff = List<List<Int>>()
  for at in 0..1 + rng.below(4) {
    wish = Wish {
      name: "role{at}",
      program: pick(edit rng, ["tide", "sign"]),
      count: 1 + rng.below(2),
      parent: if at > 0 and rng.below(3) > 0 { rng.below(at) } else { none },
      folder: if rng.below(4) == 0 { "/srv" } else { none },
      holds: some_files(edit rng),
    }

    staff.push([])
    for _ in 0..wish.count {
      pid = 2 + workers.size
      parent_pid = if wish.parent is some(role) {
        staff[role][rng.below(staff[role].size)]
      } else {
        1 + rng.below(pid - 1)
      }

      folder = wish.folder else pick(edit rng, ["/", "/srv"])
      workers.push(Worker {
        pid,
        program: wish.program,
        parent_pid,
        folder,
        holds: wish.holds + some_files(edit rng),
      })

      staff[at].push(pid)
    }

    wishes.push(wish)
  }

  victim = rng.below(workers.size)
  match rng.below(10) {
    0 => workers[victim].state = :stopped
    1 => workers[victim].state = :zombie
    2 => workers[victim].is_readable = false
    3 => workers[victim].folder = "/"
    4 => workers[victim].holds = []
    5 => workers[victim].parent_pid = 1 + rng.below(victim + 1)
    6 => workers.push(Worker { ..workers[victim], pid: 99 })
    7 => _ = workers.remove(victim)
    else => {}
  }

  (wishes, workers)
}

fn call_shuffled(edit rng: random.Rng, wishes: [Wish], workers: [Worker]) -> Roll {
  var paragraphs = wishes.map(wish => {
    var text = "role {wish.name}\nprogram {wish.program}\ncount {wish.count}\n"
    if wish.parent is some(at) { text.add("parent {wishes[at].name}\n") }
    if wish.folder is some(path) { text.add("folder {path}\n") }
    for path in wish.holds { text.add("holds {path}\n") }
    text
  })

  var processes = workers.map(worker => {
    holds = worker.holds.map(path => path[..])
    made =
      process(worker.pid, worker.program, worker.parent_pid, worker.folder, holds, worker.state)
    if worker.is_readable { made } else { locked(made) }
  })

  rng.shuffle(edit paragraphs)
  rng.shuffle(edit processes)
  call(roster.parse(paragraphs.join("")), snapshot_of(processes))
}

test "the roster is met just when some assignment meets it, in any listing order" (seed: u32) {
  var rng = random.new(seed)
  for _ in 0..10 {
    (wishes, workers) = random_site(edit rng)
    taken = call_shuffled(edit rng, wishes, workers)
    expect taken.findings.is_empty() == can_be_met(wishes, workers, [])
    expect call_shuffled(edit rng, wishes, workers) == taken
  }
}
