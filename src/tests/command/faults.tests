// Rules 1, 2, 5 and 6: what becomes of a script's work when nodes crash and links are cut.
import server/scenarios { CommandResult }
import /src/main { play }

with scenarios

test "a publisher dies between pages 1 and 5, and no plant gets half of its correction" {
  script = """
    # The publisher dies between pages 1 and 5, and page 5 can't ask what was decided.
    story flood 1 5
    correct 1 flood: Old opening | Old continuation
    wait 2s
    correct 1 flood: New opening | New continuation
    wait r1.2 1
    crash publisher 1
    cut server 1 server 5
    order 1 1 5
    order 2 5
    wait 10s
    mend server 5 server 1
    wait 2s
    order 1 1 5
    """
  stdout = """
    r1.1 published
    r1.2 orphan finished
    o1.1 failed
    o2.1 accepted
      page 5 v1
        flood: Old continuation
    o1.2 accepted
      page 1 v2
        flood: New opening
      page 5 v2
        flood: New continuation
    every rule held

    """
  expect play(script, "--loss 0 --late 0") == CommandResult { stdout }
}

test "a publisher that comes back reports its correction published, though it has been replaced" {
  script = """
    # A publisher comes back to find its own correction finished, and then replaced.
    story flood 1 5
    correct 1 flood after nothing: First | First, continued
    wait r1.1 1
    crash publisher 1
    wait 2s
    correct 2 flood after r1.1: Second | Second, continued
    wait 2s
    crash server 1
    wait 1s
    restart server 1
    restart server 1
    restart publisher 1
    wait 2s
    order 1 1 5
    """
  stdout = """
    r1.1 published
    r2.1 published
    o1.1 accepted
      page 1 v2
        flood: Second
      page 5 v2
        flood: Second, continued
    every rule held

    """
  expect play(script, "--loss 0 --late 0") == CommandResult { stdout }
}

test "work waits for a busy or crashed node, and a crashed publisher's is never sent" {
  script = """
    story flood 1 5
    story trial 2 3
    crash server 5
    correct 1 flood: River rises | Roads are shut
    correct 2 trial: Verdict due | Jury is out
    crash publisher 2
    correct 2 trial: Guilty | Sentence to come
    order 1 1 5
    order 1 1 2
    wait r1.1 5
    crash plant 2
    order 2 5
    """
  stdout = """
    r1.1 abandoned
    r2.1 orphan abandoned
    r2.2 unsent
    o1.1 failed
    o1.2 accepted
      page 1 v0
      page 2 v0
    o2.1 accepted
      page 5 v0
    every rule held

    """
  expect play(script, "--loss 0 --late 0") == CommandResult { stdout }
}

test "a script's faults stop at its last line, before its last work can meet them" {
  script = """
    # Nothing waits, so the crash is over before it can matter.
    story flood 1 5
    crash server 5
    crash server 2
    correct 1 flood: River rises | Roads are shut
    order 1 2
    """
  stdout = """
    r1.1 published
    o1.1 accepted
      page 2 v0
    every rule held

    """
  expect play(script, "--loss 0 --late 0") == CommandResult { stdout }
}

test "a closing wait lets a script's last work meet its faults" {
  script = """
    # The same work meets the crash, since a wait follows it.
    story flood 1 5
    crash server 5
    crash server 2
    correct 1 flood: River rises | Roads are shut
    order 1 2
    wait 10s
    """
  stdout = """
    r1.1 abandoned
    o1.1 failed
    every rule held

    """
  expect play(script, "--loss 0 --late 0") == CommandResult { stdout }
}
