// rollcall check ROSTER
import cli
import io
import system
import ./roster

// Checks the running processes against a roster.
data Options { command: Command }

Options is cli.Cli { command as "COMMAND" }

type Command =
  | check(roster: cli.File)  // read the roster, and list its roles

fn cannot_run(message: Str) -> u8 { io.report(2, "rollcall: {system.unquoted_line(message)}") }

fn main() -> u8 {
  options = cli.read<Options>("rollcall") catch e { return cli.report(e) }
  :check(file) = options.command
  text = io.read_text(file.path()) catch e { return cannot_run(e.unquoted()) }
  roles = roster.parse(text) catch e {
    line = if e.line_number > 0 { ":{e.line_number}" } else { "" }
    return cannot_run("{file.text()}{line}: {e.message}")
  }

  for role in roles { Console.print("{role.name}: {role.count}") }
  0
}
