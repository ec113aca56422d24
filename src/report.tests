import ./roll
import ./samples { locked, process, report_on, snapshot_of, trouble_with }

const causeway = """
  role reader
    program tide
    folder /srv
    holds /tide
  role writer
    program sign
    count 2
    parent reader
  """

fn reader() -> Process { process(10, "tide", folder: "/srv", holds: ["/tide"]) }

fn writers() -> List<Process> {
  [process(11, "sign", parent: 10), process(12, "sign", parent: 10)]
}

fn lines_for(processes: [Process], text: Str = causeway) -> List<Text> {
  trouble_with(text, processes)
}

test "a full roster lists who is present" {
  text = "{causeway}\nrole retired\nprogram old\ncount 0"
  expect report_on(text, snapshot_of([reader()] + writers())).lines.map(line => line.text())
    == ["present: reader: pid 10", "present: writer: pids 11, 12"]
}

test "a role's vacancies share a line, which points out a zombie" {
  expect lines_for([process(11, "sign", state: :zombie)]) == [
    "vacant: reader: nobody fills 1 of 1 place",
    "vacant: writer: nobody fills 2 of 2 places (pid 11 is a zombie)",
  ]
}

test "a stopped member leaves its place vacant" {
  expect lines_for([Process { ..reader(), state: :stopped }] + writers())
    == ["vacant: reader: pid 10 is stopped"]
}

test "a misplaced member is one line, with every reason" {
  expect lines_for([process(10, "tide")] + writers())
    == ["misplaced: reader: pid 10 isn't working in /srv; doesn't hold /tide open"]
  expect lines_for([process(2, "a")], "role a\nprogram a\nholds /gone")
    == ["misplaced: a: pid 2 needs /gone, which doesn't exist"]
  expect lines_for([process(2, "a")], "role a\nprogram a\nholds /log\nwrites-alone /log")
    == ["misplaced: a: pid 2 doesn't hold /log open for writing"]
}

test "a path that can't be looked up leaves the member unverified" {
  expect lines_for([process(2, "a")], "role a\nprogram a\nholds /private")
    == ["unverified: a: pid 2 needs /private, which can't be looked up"]
}

test "a wrong parent is named, and its name can't forge a line" {
  shell = Process { ..process(5, "sh"), name: "sh\nok".bytes }
  expect lines_for([
    shell,
    reader(),
    process(11, "sign", parent: 5),
    process(12, "sign", parent: 3),
  ])
    == [
      "misplaced: writer: pid 11 has pid 5 (sh\u{fffd}ok) as its parent, not a member of reader",
      "misplaced: writer: pid 12 has pid 3 as its parent, not a member of reader",
    ]
}

test "an extra is listed under each role that it answers to" {
  processes = [process(2, "x"), process(3, "x"), process(4, "x", state: :stopped)]
  expect lines_for(processes, "role a\nprogram x\nrole b\nprogram x")
    == ["extra: a or b: pid 4 has no place, and is stopped"]
}

test "an unreadable process is unverified, whatever else is wrong with it" {
  text = "role a\nprogram x\nfolder /srv"
  doubt = "unverified: a: pid 2 has a working folder that can't be read"
  expect lines_for([locked(process(2, "x"))], text) == [doubt]
  expect lines_for([locked(process(2, "x", state: :stopped))], text)
    == ["vacant: a: pid 2 is stopped", doubt]
  expect lines_for([locked(process(2, "x")), process(3, "x", folder: "/srv")], text)
    == ["extra: a: pid 2 has no place", doubt]
}

test "what can't be seen at all is unverified" {
  expect troubles([], snapshot_of([]), [:unreadable(4), :unreadable(7), :hidden_processes])
      .map(line => line.text())
    == [
      "unverified: /proc hides other users' processes",
      "unverified: pids 4, 7 can't be read at all",
    ]
}

test "a fleeting process is neither missed nor an extra, and hides no other trouble" {
  doubt = "unverified: processes change too quickly to be counted: sign"
  fleeting = Process { ..process(each(10, 13), "sign", parent: 9), is_fleeting: true }
  others = [Process { ..reader(), id: snapshot.Identity { started: 9, pid: 9 } }, fleeting]
  signs = [11, 12, 14].map(pid => process(pid, "sign", parent: 9))
  expect lines_for(others) == ["vacant: writer: nobody fills 1 of 2 places", doubt]
  expect lines_for(others + signs[..each(1, 2)]) == [doubt]
  expect lines_for(others + signs) == ["extra: writer: pid 14 has no place", doubt]
}

test "a report says if a smaller mismatch may have been missed" {
  expect unmet([], snapshot_of([]), [:unreadable(4)], is_smallest: false).lines
      .map(line => line.text())
      .last()
    == "note: the search was cut short, so less than this may be wrong"
}

test "a line of trouble knows what it's about, and how many findings it tells of" {
  roles = roster.parse("{causeway}\nrole zone\nprogram old\ncount 0\nholds-alone /log")
  seen = snapshot_of([locked(reader()), process(20, "old"), process(21, "cat", holds: ["/log"])])
  findings = roll.call(roles, seen).findings + [:unreadable(4), :unreadable(7), :hidden_processes]
  ban = Topic.ban(BanId { role: 2, at: 0 })
  lines = troubles(roles, seen, findings)
  expect lines.map(line => (line.word, line.trouble?.topic, line.trouble?.count)) == [
    (:vacant, :places(1), 2),
    (:unverified, :places(0), 1),
    (:extra, :surplus(2), 1),
    (:intruder, ban, 1),
    (:unverified, ban, 1),
    (:unverified, :visibility, 1),
    (:unverified, :visibility, 2),
  ]
}

// Whether the last lines of two looks are alike.
fn are_alike(first: Snapshot, second: Snapshot, text: Str = causeway) -> Bool {
  gists = [first, second].map(seen => {
    report_on(text, seen).lines.last()?.trouble?.gist else panic("there's trouble")
  })

  gists[0] == gists[1]
}

test "lines are alike whatever their pids, and however many can't be read" {
  one = Snapshot { ..snapshot_of([]), unreadable_pids: [4] }
  expect are_alike(one, Snapshot { ..one, unreadable_pids: [5, 17] })
}

fn writer_under(pid: Int, name: Str) -> Snapshot {
  snapshot_of([process(pid, name), process(pid + 1, "sign", parent: pid)])
}

test "a wrong parent's name makes another line, and its pid doesn't" {
  expect are_alike(writer_under(4, "init"), writer_under(6, "init"))
  expect not are_alike(writer_under(4, "init"), writer_under(4, "sh"))
}

test "another number of empty places makes another line, and a zombie doesn't" {
  short = [reader(), process(11, "sign", parent: 10)]
  expect are_alike(snapshot_of(short), snapshot_of(short + [process(12, "sign", state: :zombie)]))
  expect not are_alike(snapshot_of(short), snapshot_of([reader()]))
}

test "a number in a path makes another line" {
  var seen = snapshot_of([process(2, "a")])
  for at, path in ["/log", "/tide"] { seen.targets["/site {at}"] = :found(samples.file(path)) }
  looks = ["/log", "/tide"].map(path => {
    Snapshot { ..seen, processes: [process(2, "a", holds: [path])] }
  })

  expect not are_alike(looks[0], looks[1], "role a\nprogram a\nholds '/site 0'\nholds '/site 1'")
}

test "a member's doubts and an extra's are alike" {
  unread = locked(process(2, "x"))
  expect are_alike(
    snapshot_of([unread]),
    snapshot_of([unread, process(3, "x", folder: "/srv")]),
    "role a\nprogram x\nfolder /srv",
  )
}
