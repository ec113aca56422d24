// Runs main on whole rosters, to see which are refused and what the others report.
import system { FakeDisk, FakeEnv, FakeLog, FakeStdout }
import ./fake_proc { boot, start, write }
import ./main { rollcall }

with Env = FakeEnv.new(),
  Fs, Disk, FileInfo, FileControl = FakeDisk.new(),
  Stdout, Console = FakeStdout.new(),
  Log = FakeLog.new()

// Returns the exit code, and the output or else the error.
fn check_now(lines: [Str]) -> (u8, Text) {
  boot()
  write("/etc/roster", lines.join("\n"))
  (exit_code, output) = rollcall("check /etc/roster --grace 0s")
  (exit_code, output + Log.lines.join(""))
}

fn all_vacant(names: [Str]) -> (u8, Text) {
  lines = names.map(name => "  vacant: {name}: nobody fills 1 of 1 place\n")
  (1, "mismatch: the roster isn't met\n{lines.join("")}")
}

// Mistakes.

test "a roster that's missing or has a mistake exits with 2" {
  expect rollcall("check /etc/roster") == (2, "")
  write("/etc/roster", "")
  expect rollcall("check /etc/roster") == (2, "")
  write("/etc/roster", "role a\nprogram a\nparent b\n")
  expect rollcall("check /etc/roster") == (2, "")
  expect Log.lines == [
    "rollcall: /etc/roster: no such file or folder",
    "rollcall: /etc/roster: there are no roles",
    "rollcall: /etc/roster:3: there's no role b",
  ]
}

test "a gap doesn't hold back a mistake in the roster" {
  write("/etc/roster", "role writer\nprogram rc-no-writer\nparent gauge-reader")
  expect rollcall("watch /etc/roster --gap 5m") == (2, "")
  expect Log.lines == ["rollcall: /etc/roster:3: there's no role gauge-reader"]
}

test "a roster is refused with the line of its mistake" {
  (text, message) = each(
    (
      "role reader\n  program rc-no-reader\n  parent writer\nrole writer\n  program rc-no-writer\n  parent reader\n",
      ":3: role reader is its own ancestor",
    ),
    (
      "role worker\n  program rc-no-worker\n  count 4194305\n",
      ":3: expected a count from 0 to 4194304",
    ),
    (
      "role logger\n  program rc-no-logger\nrole logger\n  program rc-no-script\n",
      ":3: there's already a role logger",
    ),
    (
      "role logger\n  program rc-no-logger\n  holds tide.log\n",
      ":3: expected a path that begins with /",
    ),
    ("# Nobody has been hired yet.\n", ": there are no roles"),
  )
  expect check_now([text]) == (2, "rollcall: /etc/roster{message}")
}

// Empty sites.

test "a roster may be saved on Windows, and quote its names" {
  expected = """
    mismatch: the roster isn't met
      vacant: north #1: nobody fills 2 of 2 places
      vacant: south writer: nobody fills 1 of 1 place

    """
  expect check_now([
    "\u{feff}# Saved on Windows\r\nrole 'south writer'  # by the slipway\r",
    "  program rc-no-writer\r\n  arguments --sign \"south end\"\r\n\r",
    "role \"north #1\"\r\n  program rc-no-writer\r\n  count 2\r\n",
  ]) == (1, expected)
}

test "a role is vacant even if its parent's role has no places" {
  expect check_now([
    "role writer\n  program rc-no-writer\n  parent reader",
    "role reader\n  program rc-no-reader\n  parent keeper",
    "role keeper\n  program rc-no-keeper\n  count 0\n",
  ]) == all_vacant(["reader", "writer"])
}

test "every place of an empty site is vacant, under a ban or in a large pool" {
  (text, lines) = each(
    (
      "role logger\nprogram log\nwrites-alone /no/tide.log\nrole sign\nprogram sign\ncount 2",
      ["logger: nobody fills 1 of 1 place", "sign: nobody fills 2 of 2 places"],
    ),
    (
      "role sign\nprogram sign\nrole worker\nprogram work\ncount 1000\nholds /dev/null",
      ["sign: nobody fills 1 of 1 place", "worker: nobody fills 1,000 of 1,000 places"],
    ),
    (
      "role sign\nprogram script\narguments 2\nrole logger\nprogram script\narguments 1",
      ["logger: nobody fills 1 of 1 place", "sign: nobody fills 1 of 1 place"],
    ),
  )
  boot()
  write("/etc/roster", text)
  expect rollcall("check /etc/roster --grace 300ms --interval 50ms {each("", "--gap 5s")}")
    == (1, "mismatch: the roster isn't met\n  vacant: {lines[0]}\n  vacant: {lines[1]}\n")
}

test "families that are all missing are vacant in order of name" {
  (family_count, setting, child_program, brood) =
    each((40, "folder", "sign", 1), (20, "holds", "tide", 4))
  numbers = List.filled_by(family_count, at => (at + 1).zero_pad(2))
  places = brood.with_noun("place", "places")
  (exit_code, output) = check_now([
    numbers.reversed()
      .map(number => """
        role reader-{number}
          program tide
          {setting} /no/{number}
        role writer-{number}
          program {child_program}
          count {brood}
          parent reader-{number}
        """)
      .join("\n"),
  ])
  expect exit_code == 1
  expect output.lines()[1..].map(line => copy line)
    == numbers.map(number => "  vacant: reader-{number}: nobody fills 1 of 1 place")
      + numbers.map(number => "  vacant: writer-{number}: nobody fills {brood} of {places}")
}

test "a retired role whose banned path doesn't exist is met" {
  expect check_now(["role terminal\nprogram terminal\ncount 0\nholds-alone /no/port"])
    == (0, "ok: the roster is met\n")
}

// Bans that clash, and those that don't.

test "a role may both hold and write a file alone, and another may read what one writes" {
  expect check_now([
    "role writer\nprogram writer\nholds-alone /no/sign\nwrites-alone /no/sign",
    "role logger\nprogram logger\nwrites-alone /no/tide.log",
    "role viewer\nprogram viewer\nholds /no/tide.log",
  ]) == all_vacant(["logger", "viewer", "writer"])
}

test "a retired role's ban only clashes with a role that has places" {
  (count, expected) = each(
    (0, (0, "ok: the roster is met\n")),
    (
      1,
      (
        2,
        "rollcall: /etc/roster:8: role terminal has to hold /no/gauge, but role old-reader bans that",
      ),
    ),
  )
  (exit_code, output) = check_now([
    "role old-reader\nprogram reader\ncount 0\nholds-alone /no/gauge",
    "role terminal\nprogram terminal\ncount {count}\nholds /no/gauge",
  ])
  expect exit_code == expected.0 and output == expected.1
}

test "two roles that write a file alone both have to share it" {
  expect check_now([
    "role logger\nprogram logger\nwrites-alone /no/tide.log\nshares-with wrapper",
    "role wrapper\nprogram wrapper\nwrites-alone /no/tide.log",
  ])
    == (
      2,
      "rollcall: /etc/roster:3: role logger has to write /no/tide.log, but role wrapper bans that",
    )
}

const sharing_reader = "role reader\nprogram reader\nholds-alone /no/gauge\nshares-with writer"

test "a role may hold what's shared with it" {
  expect check_now([sharing_reader, "role writer\nprogram writer\nparent reader\nholds /no/gauge"])
    == all_vacant(["reader", "writer"])
}

test "a role can't pass on what's shared with it" {
  expect check_now([
    sharing_reader,
    "role writer\nprogram writer\nholds /no/gauge\nshares-with viewer",
    "role viewer\nprogram viewer\nholds /no/gauge",
  ])
    == (2, "rollcall: /etc/roster:11: role viewer has to hold /no/gauge, but role reader bans that")
}

test "sharing with a role that isn't there exits with 2" {
  expect check_now([sharing_reader]) == (2, "rollcall: /etc/roster:4: there's no role writer")
}

test "two spellings of one path aren't refused" {
  expect check_now([
    "role north\nprogram writer\nholds-alone /no/sign",
    "role south\nprogram writer\nholds-alone /no/./sign",
  ]) == all_vacant(["north", "south"])
}

test "two names for one file show up at the look" {
  start(10, "tide", holds: ["/srv/tide"])
  start(11, "view", holds: ["/srv/tide"])
  expect check_now([
    "role reader\nprogram tide\nholds-alone /srv/tide",
    "role viewer\nprogram view\nholds /srv/./tide",
  ])
    == (
      1,
      "mismatch: the roster isn't met\n  misplaced: viewer: pid 11 has /srv/tide open, which is reader's\n",
    )
}
