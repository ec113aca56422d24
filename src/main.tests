// These tests run the real main on a simulated machine.
import server/scenarios { CommandResult, run_command, write_file }

test "a roster that's missing or has a mistake exits with 2" with scenarios {
  scenarios.run(main, autostart: false, () => {
    expect run_command("check roster")
      == CommandResult { exit_code: 2, stderr: "rollcall: roster: no such file or folder\n" }
    write_file("roster", "")
    expect run_command("check roster")
      == CommandResult { exit_code: 2, stderr: "rollcall: roster: there are no roles\n" }
    write_file("roster", "role a\nprogram a\nparent b\n")
    expect run_command("check roster")
      == CommandResult { exit_code: 2, stderr: "rollcall: roster:3: there's no role b\n" }
  })
}
