// The command line. The tests of the game are in the file for their subject, such as
// refusals.tests.
import server/scenarios { CommandResult, run_command }

// Runs the real main on a simulated machine. Only this file can name it, so playing.tests calls
// this.
pub fn run_main(arguments: Str, input: Str = "") -> CommandResult {
  var ran = CommandResult {}
  scenarios.run(main, autostart: false, () => { ran = run_command(arguments, input: input) })
  ran
}

test "a wrong argument exits with 2" with scenarios {
  for arguments in ["mayor", "--town geese", "--level fowl"] {
    expect run_main(arguments).exit_code == 2
  }
}

test "--help lists the options, and exits with 0" with scenarios {
  ran = run_main("--help")
  expect ran.exit_code == 0
  expect ran.stdout.lines().first() == "usage: limping-correction [options] [ROLE]"
  expect ran.stdout.contains("--town NUMBER") and ran.stdout.contains("easy, normal, hard")
}
