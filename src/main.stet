// rollcall check ROSTER
import cli
import io
import system
import ./procfs
import ./report { Report }
import ./roll
import ./roster { Role }

// Checks the running processes against a roster. Exits with 0 if it's met, 1 if it isn't, 2 if the
// check can't be made, and 3 if the only trouble is that something can't be read.
data Options { command: Command }

Options is cli.Cli { command as "COMMAND" }

type Command =
  | check(roster: cli.File)  // say whether the roster is met, and exit

type Failure { message: Text }

fn load_roster(file: cli.File) -> List<Role> {
  text = io.read_text(file.path()) catch e { fail Failure { message: e.unquoted() } }
  roster.parse(text) catch e {
    line = if e.line_number > 0 { ":{e.line_number}" } else { "" }
    fail Failure { message: "{file.text()}{line}: {e.message}" }
  }
}

fn look(roles: [Role]) -> Report {
  seen = procfs.take_snapshot(roles) catch e {
    fail Failure { message: "can't list the processes: {e}" }
  }

  taken = roll.call(roles, seen)
  if taken.findings.is_empty() { return report.met(roles, seen, taken.seats) }
  report.unmet(roles, seen, taken.findings)
}

fn print(text: Str) {
  io.write_stdout(text) catch e { fail Failure { message: "the report was lost: {e}" } }
}

fn check(file: cli.File) -> u8 {
  found = look(load_roster(file))
  print(found.text())
  found.outcome.exit_code
}

fn main() -> u8 {
  options = cli.read<Options>("rollcall") catch e { return cli.report(e) }
  :check(file) = options.command
  check(file) catch e { io.report(2, "rollcall: {system.unquoted_line(e.message)}") }
}
