const example: [u8] = embed "../causeway.roster"

const sample = """
  # The causeway's signs
  role writer
    program sign-writer   # one for each end
    arguments --sign "north end"
    arguments -q
    count 2
    parent reader
    folder /srv/causeway
    holds /dev/sign
    holds '/var/log/sign writer.log'
    holds /dev/sign

  role reader
    program tide-reader
  """

test "every setting is read, and the roles come back in order of name" {
  expect parse(sample) == [
    Role { name: "reader", program: "tide-reader" },
    Role {
      name: "writer",
      program: "sign-writer",
      arguments: [["--sign", "north end"], ["-q"]],
      count: 2,
      parent: 0,
      folder: "/srv/causeway",
      holds: ["/dev/sign", "/var/log/sign writer.log"],
    },
  ]
}

test "a roster may have been saved on Windows" {
  expect parse("\u{feff}role a\r\nprogram b\r\n") == [Role { name: "a", program: "b" }]
}

fn refusal(text: Str) -> Text {
  _ = parse(text) catch e { return "{e.line_number}: {e.message}" }
  "accepted"
}

test "a mistake is refused with its line" {
  expect refusal("# nothing") == "0: there are no roles"
  expect refusal("program a") == "1: expected `role NAME` first"
  expect refusal("role a b") == "1: expected `role NAME`"
  expect refusal("role ''") == "1: a role's name can't be empty"
  expect refusal("role 'a") == "1: a quote or a backslash is left open"
  expect refusal("\nrole a") == "2: role a needs a `program` line"
  expect refusal("role a\nprogram a\nrole a\nprogram b") == "3: there's already a role a"
  expect refusal("role a\nprogram a\nprogram b") == "3: role a already has a `program` line"
  expect refusal("role a\nprogram /bin/a") == "2: expected the program's name, without its folder"
  expect refusal("role a\nholds") == "2: expected `holds PATH`"
  expect refusal("role a\nholds /a b") == "2: expected `holds PATH`"
  expect refusal("role a\nfolder srv") == "2: expected a path that begins with /"
  expect refusal("role a\nhold /a")
    == "2: `hold` isn't one of: role, program, arguments, count, parent, folder, holds, "
      + "holds-alone, writes-alone, shares-with"
}

test "a count is a whole number that Linux could run" {
  expect refusal("role a\nprogram a\ncount {each("0", "4194304")}") == "accepted"
  expect refusal("role a\ncount {each("-1", "4194305", "99999999999999999999", "two", "1.0")}")
    == "2: expected a count from 0 to 4194304"
}

test "a parent has to be another role, above this one" {
  expect refusal("role a\nprogram a\nparent b") == "3: there's no role b"
  expect refusal("role a\nprogram a\nparent a") == "3: role a is its own ancestor"
  expect refusal("role a\nprogram a\nparent b\nrole b\nprogram b\nparent a")
    == "3: role a is its own ancestor"
}

const banning = """
  role writer
    program sign
    writes-alone /sign
    holds /sign
    holds-alone /lock
    holds /font
    writes-alone /log
    holds-alone /log
    shares-with reader
    shares-with reader
  role reader
    program tide
  """

test "each path is one need and one ban, the strictest that was given" {
  expect parse(banning)[1] == Role {
    name: "writer",
    program: "sign",
    holds: ["/lock", "/font"],
    writes: ["/sign", "/log"],
    bans: [
      Ban { path: "/lock" },
      Ban { path: "/log" },
      Ban { path: "/sign", allows_reading: true },
    ],
    shares_with: [0],
  }
}

test "a ban needs an absolute path, and is shared with a role of the roster" {
  expect refusal("role a\n{each("holds-alone", "writes-alone")} log")
    == "2: expected a path that begins with /"
  expect refusal("role a\nshares-with b c") == "2: expected `shares-with ROLE`"
  expect refusal("role a\nprogram a\nshares-with b\nshares-with a") == "3: there's no role b"
}

// Role a's lines start at line 3, and role b's two lines after them.
fn refusal_of_pair(of_a: Str, of_b: Str) -> Text {
  refusal("role a\nprogram a\n{of_a}\nrole b\nprogram b\n{of_b}")
}

test "a role can't be asked to open what another bans for it" {
  expect refusal_of_pair("holds-alone /x", "holds /x")
    == "6: role b has to hold /x, but role a bans that"
  expect refusal_of_pair("holds-alone /x", "holds-alone /x")
    == "3: role a has to hold /x, but role b bans that"
  expect refusal_of_pair("count 0\n{each("holds", "writes")}-alone /x", "writes-alone /x")
    == "7: role b has to write /x, but role a bans that"
  expect refusal_of_pair("holds /x\nwrites-alone /x", "writes-alone /x")
    == "4: role a has to write /x, but role b bans that"
}

test "reading, sharing, a count of 0 or another spelling is no clash" {
  expect refusal_of_pair("writes-alone /x", "holds /x") == "accepted"
  expect refusal_of_pair("holds-alone /x\nshares-with b", "holds /x") == "accepted"
  expect refusal_of_pair("holds-alone /x", "holds /x\ncount 0") == "accepted"
  expect refusal_of_pair("holds-alone /x", "holds-alone /./x") == "accepted"
}

test "sharing goes one way, and isn't passed on" {
  expect refusal_of_pair("writes-alone /x\nshares-with b", "writes-alone /x")
    == "3: role a has to write /x, but role b bans that"
  expect refusal_of_pair(
    "holds-alone /x\nshares-with b",
    "shares-with c\nrole c\nprogram c\nholds /x",
  ) == "10: role c has to hold /x, but role a bans that"
}

test "a damaged roster is read or refused, and never crashes" (position: u16, new_byte: u8?) {
  var bytes = copy each(sample, banning).bytes
  index = Int(position) % bytes.size
  if new_byte is some(byte) { bytes[index] = byte } else { bytes.truncate(index) }
  roles = parse(bytes.utf8_lossy()) catch _ { return }
  expect roles.all(role => not role.program.is_empty() and (role.parent else 0) < roles.size)
}

test "the example roster is accepted" {
  expect parse(example.utf8_lossy()).map(role => role.name)
    == ["logger", "north-writer", "reader", "south-writer"]
  expect parse(example.utf8_lossy()).all(role => role.bans.size == 1)
}
