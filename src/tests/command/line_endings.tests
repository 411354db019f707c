// A script's line ends at a line feed, a carriage return, or the two together.
import server/scenarios { CommandResult }
import /src/main { play }

with scenarios

test "a script whose lines end in carriage returns is played" {
  script = "# Saved with carriage returns.\rstory flood 1 5\rcorrect 1 flood: River rises | Roads are shut\rwait 2s\rorder 1 1 5\rwait 1s\r"
  stdout = """
    r1.1 published
    o1.1 accepted
      page 1 v1
        flood: River rises
      page 5 v1
        flood: Roads are shut
    every rule held

    """
  expect play(script, "--loss 0 --late 0") == CommandResult { stdout }
}

test "each kind of line ending counts once in a mistake's line number" {
  script =
    "# Three kinds of line ending, and one name twice.\nstory café 1\r\n\rstory cafe\u{301} 2\n"
  stderr = "pressrun: line 4: this story has already been declared\n"
  expect play(script) == CommandResult { exit_code: 2, stderr }
}
