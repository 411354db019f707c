// The command's options and exit codes. Its other tests are in tests/command/, and use these two
// helpers to run the real main on a simulated machine.
import server/scenarios { CommandResult, run_command }

with scenarios

// Runs the command on a new machine, whose disk has these files.
pub fn pressrun(arguments: Str, files: [(Str, [u8])] = []) -> CommandResult {
  var result = CommandResult {}
  scenarios.run(main, autostart: false, files: files, () => { result = run_command(arguments) })
  result
}

pub fn play(script: Str, options: Str = "") -> CommandResult {
  pressrun("--script night.txt {options}", [("night.txt", script.bytes)])
}

test "each option goes to its own part of the plan" {
  options = Options {
    pages: 1,
    publishers: 2,
    plants: 3,
    rush: 4s,
    loss: 5,
    repeats: 6,
    late: 7,
    delay: 8ms,
    crashes: 9,
    lose_publishers: true,
    script: none,
    trace: false,
    messages: false,
    show: false,
  }

  network = Network { loss: 5, repeats: 6, late: 7, delay: 8ms }
  expect options.read_plan() == Plan {
    pages: 1,
    publishers: 2,
    plants: 3,
    network,
    workload: :rush(Rush { length: 4s, crashes: 9, loses_publishers: true }),
  }
}

test "an option that's out of range exits with 2" {
  result = pressrun(
    each(
      "--loss 101",
      "--pages 0",
      "--plants 0",
      "--plants 92337203685477580",
      "--delay=-1s",
      "--what",
    )
  )
  expect result.exit_code == 2 and result.stdout == ""
}

test "the error for a percentage says what it may be" {
  result = pressrun("--loss 101")
  expect result.exit_code == 2 and result.stdout == "" and result.stderr.contains("from 0 to 100")
}

test "the made-up rush's options have no effect on a script" {
  script = "story flood 1 5\ncorrect 1 flood: a|b\norder 1 5 1\nwait 3s"
  options = each("--rush 0s", "--rush 1h", "--crashes 100", "--crashes 100 --lose-publishers")
  expect play(script, "--messages {options}") == play(script, "--messages")
  expect play(script, "--messages --seed 2") != play(script, "--messages")
}

test "a broken rule is reported with its seed, on standard error" {
  scenarios.run(
    () => report_broken_rule(7, narration.describe_stall(:never_settled)),
    autostart: false,
    () => {
      stderr = "pressrun: a rule was broken with seed 7: the cluster didn't settle once the faults had stopped\n"
      expect run_command("") == CommandResult { exit_code: 1, stderr }
    },
  )
}
