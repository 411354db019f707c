// A bad script exits with 2, and prints only its error. scripts.tests has each kind of mistake.
import server/scenarios { CommandResult }
import /src/main { play, pressrun }

with scenarios

test "a script that can't be read exits with 2" {
  path = each("missing.txt", "latin.txt", ".")
  result = pressrun("--script {path}", [("latin.txt", [0x23, 0xe9])])
  expect result.exit_code == 2 and result.stdout == "" and result.stderr.starts_with("pressrun: ")
}

test "only a script's first mistake is printed, and nothing is played" {
  script = """
    story flood 1 5
    correct 1 flood: Opening | Continuation

    # This would put a new opening with the old continuation.
    correct 1 flood: Just the opening
    order 1 7
    """
  stderr = "pressrun: line 5: expected one text for each of the story's pages\n"
  expect play(script, "--trace") == CommandResult { exit_code: 2, stderr }
}

test "a correction can't work from another story's" {
  script = """
    story flood 1 5
    story trial 1 3
    correct 1 flood: Opening | Continuation
    correct 2 trial after r1.1: Guilty | Sentence to come
    """
  stderr = "pressrun: line 4: that isn't an earlier correction of this story\n"
  expect play(script) == CommandResult { exit_code: 2, stderr }
}

test "a correction after an extend needs a text for the new page" {
  script = """
    story flood 1 5
    correct 1 flood: River rises | Roads are shut
    extend flood 6
    correct 1 flood: River bursts banks | Town is cut off
    """
  stderr = "pressrun: line 4: expected one text for each of the story's pages\n"
  expect play(script) == CommandResult { exit_code: 2, stderr }
}

test "a story can't be extended to one page twice" {
  script = """
    story flood 1 5
    extend flood 6
    extend flood 6
    extend trial 2
    """
  stderr = "pressrun: line 3: the story already has that page\n"
  expect play(script) == CommandResult { exit_code: 2, stderr }
}

test "a script can't wait on the new page for an earlier correction" {
  script = """
    story flood 1 5
    correct 1 flood: River rises | Roads are shut
    extend flood 6
    wait r1.1 5
    wait r1.1 6
    """
  stderr = "pressrun: line 5: that isn't an earlier correction of this page\n"
  expect play(script) == CommandResult { exit_code: 2, stderr }
}
