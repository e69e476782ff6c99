// The command line is read before the terminal is touched, so these run main without one.
import server/scenarios { CommandResult, run_command }
import ./main

test "--help prints the usage and the description" with scenarios {
  scenarios.run(main.main, autostart: false, () => {
    stdout = "usage: satellite\n"
      + "Guard the Satellite's Bits: a puzzle about designing parity checks.\n"
      + "  -h, --help\n"
    expect run_command("--help") == CommandResult { exit_code: 0, stdout }
  })
}

test "an unknown option is refused" with scenarios {
  scenarios.run(main.main, autostart: false, () => {
    stderr = "satellite: unknown option --fast (see --help)\n"
    expect run_command("--fast") == CommandResult { exit_code: 2, stderr }
  })
}
