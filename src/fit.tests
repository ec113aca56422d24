import random
import ./samples { locked, pick, process, snapshot_of }

const writer = Role { name: "writer", program: "sign", folder: "/srv", holds: ["/north", "/log"] }

fn flaws_as(role: Role, candidate: Process) -> List<Flaw> {
  flaws(candidate, role, snapshot_of([]))
}

test "a process answers to a role by its whole name" {
  expect answers_to(process(2, "sign --fast"), writer)
  expect answers_to(process(2, "sign", state: :stopped), writer)
  expect not answers_to(process(2, each("signs", "sig", "less sign")), writer)
  expect not answers_to(process(2, "sign", state: :zombie), writer)
}

test "the words of an arguments line have to be side by side" {
  role = Role { name: "north", program: "sign", arguments: [["--id", "1"], ["-q"]] }
  expect answers_to(process(2, each("sign --id 1 -q", "sign -q --port 2 --id 1")), role)
  expect not answers_to(process(2, each("sign --id 1", "sign -q --id 2 --port 1", "sign")), role)
  expect not answers_to(process(2, "sign"), Role { ..role, arguments: [["sign"]] })
}

fn is_sign_writer(command_line: [Text]) -> Bool {
  candidate = Process { ..process(2, "causeway-sign-w"), command_line }
  runs_program(candidate, "causeway-sign-writer")
}

test "long names that Linux cuts alike are told apart by the command line" {
  expect is_sign_writer(["causeway-sign-writer"])
  expect is_sign_writer(["/bin/sh", "/opt/causeway-sign-writer"])
  expect is_sign_writer(["a title of its own"])
  expect not is_sign_writer(["causeway-sign-watcher", "/opt/causeway-sign-writer"])
  expect not runs_program(process(2, "causeway-sign-writer"), "causeway-sign-w")
}

test "a title that begins with the whole name doesn't hide a process" {
  expect is_sign_writer(["causeway-sign-writer: north"])
  expect is_sign_writer(["/opt/causeway-sign-writer --config /etc/causeway-sign-writer.conf"])
  expect not is_sign_writer([each("causeway-sign-watcher: north", "causeway-sign-writer2 -q")])
}

test "a title needn't have a space after the name" {
  expect is_sign_writer([each("causeway-sign-writer:north", "causeway-sign-writer[2]")])
}

test "a file that's named after the program doesn't hide a process" {
  expect is_sign_writer(["north", "/etc/causeway-sign-writer.conf"])
  expect is_sign_writer(["north: reading /etc/causeway-sign-writer.conf"])
}

test "a script or a program whose name only begins with the whole name is another program" {
  other = "causeway-sign-writer{each(".sh", "2", "-test", "_old", "~", "+", "é")}"
  expect not is_sign_writer(["/bin/sh", "/opt/{other}"])
  expect not is_sign_writer([each(other, "./{other}", "./{other} -c /etc/{other}.conf")])
}

// A command line that a process running `program` could have, with its name in it somewhere.
fn command_line_for(edit rng: random.Rng, program: Str) -> List<Text> {
  path = pick(edit rng, ["", "./", "/opt/", "/opt/sign tools/", "/opt/{program}/bin/"]) + program
  own_file = "/etc/{program}{pick(edit rng, [".conf", "-north.ini", "2", "_log"])}"
  status = pick(edit rng, ["", "2", " idle", " reading {own_file}"])
  marks = " :,;([<#@=|"
  match rng.below(5) {
    0 => [path, own_file]
    1 => ["/bin/sh", "-e", path, own_file]
    2 => ["{path}{Char(marks[rng.below(marks.size)])}{status}"]
    3 => ["north", "--config", own_file]
    else => ["north: reading {own_file}"]
  }
}

test "however a program is started or titled, it's known by its own name and no other" (seed: u32) {
  var rng = random.new(seed)
  (program, other) = each(
    ("causeway-sign-writer", "causeway-sign-watcher"),
    ("causeway sign writer", "causeway sign watcher"),
    ("causeway-sign-été", "causeway-sign-écran"),
  )

  candidate = Process {
    ..process(2, "x"),
    name: copy short_name(program),
    command_line: command_line_for(edit rng, program),
  }

  expect runs_program(candidate, program)
  expect not runs_program(candidate, other)
}

test "each condition that isn't met is a flaw" {
  expect flaws_as(writer, process(2, "sign", folder: "/srv", holds: ["/log", "/tide", "/north"]))
    == []
  expect flaws_as(writer, process(2, "sign", holds: ["/log"], state: :stopped))
    == [:not_running, :wrong_folder("/srv"), :not_holding("/north")]
}

test "what couldn't be read is a doubt, if the role asks for it" {
  hidden = locked(process(2, "sign"))
  expect flaws_as(writer, hidden)
    == [:unread_folder, :unread_files("/north"), :unread_files("/log")]
  expect flaws_as(writer, hidden).all(flaw => flaw.is_doubt())
  expect flaws_as(Role { name: "any", program: "sign" }, hidden) == []
}

test "a path that's missing can't be held, and one that can't be looked up is a doubt" {
  expect flaws_as(Role { ..writer, folder: "/gone", holds: ["/private"] }, process(2, "sign"))
    == [:missing_path("/gone"), :unread_path("/private")]
  expect flaws_as(Role { ..writer, folder: "/private", holds: ["/gone"] }, process(2, "sign"))
    == [:unread_path("/private"), :missing_path("/gone")]
}

test "a file that the role writes has to be open for writing" {
  logger = Role { name: "logger", program: "log", writes: ["/log"] }
  expect flaws_as(logger, process(2, "log", writes: ["/log"])) == []
  expect flaws_as(logger, process(2, "log", holds: [each("/log", "/tide")], writes: ["/north"]))
    == [:not_writing("/log")]
  expect flaws_as(logger, locked(process(2, "log"))) == [:unread_files("/log")]
  expect flaws_as(Role { ..logger, writes: ["/gone", "/private"] }, process(2, "log"))
    == [:missing_path("/gone"), :unread_path("/private")]
}
