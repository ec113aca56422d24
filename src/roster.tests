const example: [u8] = embed "../causeway.roster"

const sample = """
  # The causeway's signs
  role writer
    program sign-writer   # one for each end
    arguments --sign "north end"
    arguments -q
    count 2
    parent reader
    folder /srv/causeway
    holds /dev/sign
    holds '/var/log/sign writer.log'
    holds /dev/sign

  role reader
    program tide-reader
  """

test "every setting is read, and the roles come back in order of name" {
  expect parse(sample) == [
    Role { name: "reader", program: "tide-reader" },
    Role {
      name: "writer",
      program: "sign-writer",
      arguments: [["--sign", "north end"], ["-q"]],
      count: 2,
      parent: 0,
      folder: "/srv/causeway",
      holds: ["/dev/sign", "/var/log/sign writer.log"],
    },
  ]
}

test "a roster may have been saved on Windows" {
  expect parse("\u{feff}role a\r\nprogram b\r\n") == [Role { name: "a", program: "b" }]
}

fn refusal(text: Str) -> Text {
  _ = parse(text) catch e { return "{e.line_number}: {e.message}" }
  "accepted"
}

test "a mistake is refused with its line" {
  expect refusal("# nothing") == "0: there are no roles"
  expect refusal("program a") == "1: expected `role NAME` first"
  expect refusal("role a b") == "1: expected `role NAME`"
  expect refusal("role ''") == "1: a role's name can't be empty"
  expect refusal("role 'a") == "1: a quote or a backslash is left open"
  expect refusal("\nrole a") == "2: role a needs a `program` line"
  expect refusal("role a\nprogram a\nrole a\nprogram b") == "3: there's already a role a"
  expect refusal("role a\nprogram a\nprogram b") == "3: role a already has a `program` line"
  expect refusal("role a\nprogram /bin/a") == "2: expected the program's name, without its folder"
  expect refusal("role a\nholds") == "2: expected `holds PATH`"
  expect refusal("role a\nholds /a b") == "2: expected `holds PATH`"
  expect refusal("role a\nfolder srv") == "2: expected a path that begins with /"
  expect refusal("role a\nhold /a")
    == "2: `hold` isn't one of: role, program, arguments, count, parent, folder, holds"
}

test "a count is a whole number that Linux could run" {
  expect refusal("role a\nprogram a\ncount {each("0", "4194304")}") == "accepted"
  expect refusal("role a\ncount {each("-1", "4194305", "99999999999999999999", "two", "1.0")}")
    == "2: expected a count from 0 to 4194304"
}

test "a parent has to be another role, above this one" {
  expect refusal("role a\nprogram a\nparent b") == "3: there's no role b"
  expect refusal("role a\nprogram a\nparent a") == "3: role a is its own ancestor"
  expect refusal("role a\nprogram a\nparent b\nrole b\nprogram b\nparent a")
    == "3: role a is its own ancestor"
}

test "a damaged roster is read or refused, and never crashes" (position: u16, new_byte: u8?) {
  var bytes = copy sample.bytes
  index = Int(position) % bytes.size
  if new_byte is some(byte) { bytes[index] = byte } else { bytes.truncate(index) }
  roles = parse(bytes.utf8_lossy()) catch _ { return }
  expect roles.all(role => not role.program.is_empty() and (role.parent else 0) < roles.size)
}

test "the example roster is accepted" {
  expect parse(example.utf8_lossy()).map(role => role.name)
    == ["logger", "north-writer", "reader", "south-writer"]
}
