import random
import ./samples { locked, process, snapshot_of }
import ./sites { Site }

fn findings_of(text: Str, processes: [Process]) -> List<Finding> {
  call(roster.parse(text), snapshot_of(processes)).findings
}

test "a process that fits two roles leaves one to the process that fits only that" {
  text = "role any\nprogram sign\nrole north\nprogram sign\nholds /north"
  (first, second) = each((2, 3), (3, 2))
  expect findings_of(text, [process(first, "sign", holds: ["/north"]), process(second, "sign")])
    == []
}

test "one process doesn't fill two places, even if it fits both" {
  text = "role north\nprogram sign\nholds /north\nrole south\nprogram sign\nholds /south"
  expect findings_of(text, [process(2, "sign", holds: ["/north", "/south"])]) == [:vacancy(1)]
}

test "the newest duplicate is the extra" {
  expect findings_of("role a\nprogram tide", [process(9, "tide"), process(2, "tide")])
    == [:extra(1, [])]
}

test "a count of 0 forbids a program" {
  expect findings_of("role a\nprogram tide\ncount 0", []) == []
  expect findings_of("role a\nprogram tide\ncount 0", [process(2, "tide")]) == [:extra(0, [])]
}

test "a stopped duplicate is an extra, and a zombie is nothing" {
  text = "role a\nprogram tide"
  expect findings_of(text, [process(2, "tide", state: :stopped), process(3, "tide")])
    == [:extra(0, [])]
  expect findings_of(text, [process(2, "tide", state: :zombie), process(3, "tide")]) == []
  expect findings_of(text, [process(2, "tide", state: :zombie)]) == [:vacancy(0)]
}

test "a misplaced process is put in the role that it comes closest to" {
  text = "role a\nprogram sign\nholds /north\nholds /log\nrole b\nprogram sign\nholds /south"
  expect findings_of(text, [process(2, "sign")])
    == [:vacancy(0), :unfilled(1, 0, [:not_holding("/south")])]
}

test "an unreadable process isn't blamed, and doesn't displace one that's known to fit" {
  text = "role north\nprogram sign\nholds /north\nrole south\nprogram sign\nholds /south"
  expect findings_of(text, [locked(process(2, "sign")), process(3, "sign", holds: ["/north"])])
    == [:unfilled(1, 0, [:unread_files("/south")])]
}

// Five pools of three bosses. Each boss has a brood, and only the totals show which pool it's in.
test "a healthy site that can't be read is unverified, and nobody in it is blamed" {
  var text = "", processes = List<Process>()
  for pool, workers in [21, 22, 31, 33, 31] {
    text.add("role boss{pool}\nprogram boss\ncount 3\n")
    text.add("role sign{pool}\nprogram sign\ncount {workers}\nparent boss{pool}\nholds /log\n")
  }

  for brood in [10, 4, 11, 4, 7, 12, 6, 14, 11, 9, 11, 11, 3, 15, 10] {
    boss = 2 + processes.size
    processes.push(process(boss, "boss"))
    for at in 1..=brood {
      processes.push(locked(process(boss + at, "sign", parent: boss)))
    }
  }

  findings = findings_of(text, processes)
  expect findings.count(finding => not finding.is_doubt()) == 0
  expect findings.size == 138
}

// The rest compares whole roll calls with the model in sites.tests.

fn call_shuffled(edit rng: random.Rng, site: Site) -> Roll {
  var processes = site.workers.map(worker => sites.process_of(worker))
  rng.shuffle(edit processes)
  call(roster.parse(sites.shuffled_roster(edit rng, site)), snapshot_of(processes))
}

test "the roster is met just when some assignment meets it, in any listing order" (seed: u32) {
  var rng = random.new(seed)
  for round in 0..20 {
    site = sites.random_site(edit rng, has_bans: round >= 10)
    taken = call_shuffled(edit rng, site)
    expect taken.findings.is_empty() == sites.can_be_met(site)
    expect call_shuffled(edit rng, site) == taken
  }
}

// Roles are sorted by name and processes by age, so only new names and pids reorder the search.
test "other names and pids make the mismatch no larger or smaller" (seed: u32) {
  var rng = random.new(seed)
  for round in 0..20 {
    site = sites.random_site(edit rng, has_bans: round >= 10)
    findings = call_shuffled(edit rng, site).findings
    others = call_shuffled(edit rng, sites.relabeled(edit rng, site)).findings
    expect others.is_empty() == findings.is_empty()
    expect others.count(one => not one.is_doubt()) == findings.count(one => not one.is_doubt())
  }
}
