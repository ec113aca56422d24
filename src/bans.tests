import ./samples { locked, process, report_on, snapshot_of, trouble_in, trouble_with }

const site = """
  role reader
    program tide
    holds-alone /tide
  role logger
    program log
    writes-alone /log
  """

fn staff() -> List<Process> {
  [process(10, "tide", holds: ["/tide"]), process(11, "log", writes: ["/log"])]
}

fn lines_for(processes: [Process], text: Str = site) -> List<Text> { trouble_with(text, processes) }

test "a stranger with a banned file is an intruder, even if it's stopped" {
  expect lines_for(
    staff() + [process(977, "minicom", holds: ["/tide"], state: each(:running, :stopped))]
  ) == ["intruder: reader: pid 977 (minicom) has /tide open"]
}

test "others may read what a role writes alone" {
  expect lines_for(staff() + [process(20, "tail", holds: ["/log"])]) == []
  expect lines_for(staff() + [process(20, "tee", writes: ["/log"])])
    == ["intruder: logger: pid 20 (tee) has /log open for writing"]
}

test "a ban stands while its role is vacant, or has a count of 0" {
  text = "role reader\nprogram tide\nholds-alone /tide"
  strangers = [process(20, "cat", holds: ["/tide"])]
  line = "intruder: reader: pid 20 (cat) has /tide open"
  expect lines_for(strangers, text) == ["vacant: reader: nobody fills 1 of 1 place", line]
  expect lines_for(strangers, "{text}\ncount 0") == [line]
}

test "an intruder has one line for each role and path, in order of role, path and pid" {
  text = """
    role b
      program b
      count 0
      holds-alone /north
    role a
      program a
      count 0
      writes-alone /south
      holds-alone /south
      holds-alone /north
    """
  var older = process(100, "old", holds: ["/north"], writes: ["/south"])
  older.id.started = 1
  expect lines_for([older, process(99, "new", holds: ["/north"])], text) == [
    "intruder: a: pid 99 (new) has /north open",
    "intruder: a: pid 100 (old) has /north open",
    "intruder: a: pid 100 (old) has /south open for writing",
    "intruder: b: pid 99 (new) has /north open",
    "intruder: b: pid 100 (old) has /north open",
  ]
}

const log_doubt = "unverified: logger: /log may be open in a process that can't be read"
const tide_doubt = "unverified: reader: /tide may be open in a process that can't be read"

test "a ban has one doubt, however many processes can't be read" {
  strangers = List.filled_by(each(1, 3), at => locked(process(20 + at, "sshd")))
  expect lines_for(staff() + strangers) == [log_doubt, tide_doubt]
}

test "a process that's hidden or wholly unreadable leaves every ban in doubt" {
  expect trouble_in(report_on(site, Snapshot { ..snapshot_of(staff()), is_partial: true }))
    == [log_doubt, tide_doubt, "unverified: /proc hides other users' processes"]
  expect trouble_in(report_on(site, Snapshot { ..snapshot_of(staff()), unreadable_pids: [7] }))
    == [log_doubt, tide_doubt, "unverified: pid 7 can't be read at all"]
}

test "an unreadable member only leaves the bans that cover it in doubt" {
  text = "{site}\nshares-with viewer\nrole viewer\nprogram view"
  expect lines_for(staff() + [locked(process(20, "view"))], text) == [tide_doubt]
}

test "zombies, kernel threads and paths that don't exist raise no doubt" {
  zombie = locked(process(20, "sshd", state: :zombie))
  thread = Process { ..locked(process(21, "kworker")), is_kernel_thread: true }
  expect lines_for(staff() + [zombie, thread]) == []
  expect lines_for([locked(process(20, "sshd"))], "role a\nprogram a\ncount 0\nholds-alone /gone")
    == []
}

test "a banned path that can't be looked up is in doubt, even with no member to need it" {
  expect lines_for([process(20, "sh")], "role a\nprogram a\ncount 0\nholds-alone /private")
    == ["unverified: a: /private may be open in a process that can't be read"]
}

const signs = """
  role north
    program sign
    holds-alone /north
  role south
    program sign
    holds-alone /south
  """

test "writers that both hold both signs are both misplaced" {
  both = [
    process(2, "sign", holds: ["/north", "/south"]),
    process(3, "sign", holds: ["/north", "/south"]),
  ]
  expect lines_for(both, signs) == [
    "misplaced: north: pid 2 has /south open, which is south's",
    "misplaced: south: pid 3 has /north open, which is north's",
  ]
}

test "a stopped member is within its own role, and still breaks another's ban" {
  stopped = process(3, "sign", holds: ["/north", "/south"], state: :stopped)
  expect lines_for([process(2, "sign", holds: ["/north"]), stopped], signs)
    == ["vacant: south: pid 3 is stopped; has /north open, which is north's"]
}

test "a misplaced member is within its role, and in what's shared with that" {
  text = "role a\nprogram a\nholds-alone /tide\nshares-with b\nrole b\nprogram b\nfolder /srv"
  expect lines_for([process(2, "a", holds: ["/tide"]), process(3, "b", holds: ["/tide"])], text)
    == ["misplaced: b: pid 3 isn't working in /srv"]
}

test "an extra stays one extra, and its line names the paths" {
  expect lines_for(staff() + [process(20, "log", holds: ["/tide"], writes: ["/log"])]) == [
    "extra: logger: pid 20 has no place; has /log open, which is logger's; "
      + "has /tide open, which is reader's",
  ]
}

test "an extra isn't a member of a role that's shared with" {
  text = "role a\nprogram a\ncount 0\nholds-alone /tide\nshares-with b\nrole b\nprogram b"
  expect lines_for([process(2, "b", holds: ["/tide"]), process(3, "b", holds: ["/tide"])], text)
    == ["extra: b: pid 3 has no place; has /tide open, which is a's"]
}

test "of two duplicates, the one that breaks a ban is the extra, even if it's older" {
  expect lines_for(staff() + [process(5, "tide", holds: ["/tide"], writes: ["/log"])]) == [
    "extra: reader: pid 5 has no place; has /log open, which is logger's; "
      + "has /tide open, which is reader's",
  ]
}

test "sharing goes one way, and isn't passed on" {
  text = """
    role a
      program a
      holds-alone /north
      shares-with b
    role b
      program b
      holds-alone /south
      shares-with c
    role c
      program c
    """
  expect lines_for(
    ["a", "b", "c"].map(name => process(Int(name[0]), name, holds: ["/north", "/south"])),
    text,
  )
    == [
      "misplaced: a: pid 97 has /south open, which is b's",
      "misplaced: c: pid 99 has /north open, which is a's",
    ]
}

test "a process that has a banned file, or might, is seated where that's allowed" {
  (allowed, barred) = each(("b", "c"), ("c", "b"))
  (pid, other_pid) = each((2, 3), (3, 2))
  text = "role a\nprogram a\ncount 0\nholds-alone /tide\nshares-with {allowed}\n"
    + "role {allowed}\nprogram x\nrole {barred}\nprogram x"
  holder = each(process(pid, "x", holds: ["/tide"]), locked(process(pid, "x")))
  expect lines_for([holder, process(other_pid, "x")], text) == []
}

// Pid 2 fails two of the role's own conditions. Pid 3 fails none, but has banned files.
test "each banned path is one unmet condition, however many roles ban it" {
  ban = "program old\ncount 0\nholds-alone /north\nholds-alone /south\nholds-alone /tide"
  text = "role x\nprogram x\nfolder /srv\nholds /log\nrole a\n{ban}\nrole b\n{ban}\nrole c\n{ban}"
  (held, extra_pid) = each((2, 2), (4, 3))
  holds = ["/log", "/north", "/south", "/tide"][..held]
  lines = lines_for([process(2, "x"), process(3, "x", folder: "/srv", holds: holds)], text)
  expect lines.size == 2 and lines.any(line => line.starts_with("extra: x: pid {extra_pid} "))
}
