// Rule 10: a story may gain pages, and each correction has those that it had at that line.
import server/scenarios { CommandResult }
import /src/main { play }

with scenarios

test "a story reaches its new page when a later correction does" {
  script = """
    story flood 1 5
    correct 1 flood: River rises | Roads are shut
    wait 2s
    extend flood 6
    order 1 1 5 6
    wait 2s
    correct 2 flood after r1.1: River bursts banks | Town is cut off | Shelters open
    wait 2s
    order 1 1 5 6
    """
  stdout = """
    r1.1 published
    o1.1 accepted
      page 1 v1
        flood: River rises
      page 5 v1
        flood: Roads are shut
      page 6 v0
    r2.1 published
    o1.2 accepted
      page 1 v2
        flood: River bursts banks
      page 5 v2
        flood: Town is cut off
      page 6 v1
        flood: Shelters open
    every rule held

    """
  expect play(script, "--loss 0 --late 0") == CommandResult { stdout }
}

test "a story may grow twice before its first take, and on to another story's page" {
  script = """
    # The derby grows twice before its first take, and ends beside the trial.
    story derby 6
    story trial 4
    correct 2 trial: Jury is out
    extend derby 3
    extend derby 4
    correct 1 derby after nothing: City win | First half | Second half
    wait 3s
    """
  stdout = """
    r2.1 published
    r1.1 published
    last edition
      page 1 v0
      page 2 v0
      page 3 v1
        derby: First half
      page 4 v2
        derby: Second half
        trial: Jury is out
      page 5 v0
      page 6 v1
        derby: City win
    every rule held

    """
  expect play(script, "--loss 0 --late 0 --show") == CommandResult { stdout }
}

test "corrections that are waiting keep the texts that they were written with" {
  script = """
    # One publisher has three takes waiting, each longer than the last.
    story flood 1
    crash publisher 1
    correct 1 flood: Flash
    extend flood 5
    correct 1 flood after r1.1: River rises | Roads are shut
    extend flood 3
    correct 1 flood after r1.2: River bursts banks | Town is cut off | Shelters open
    restart publisher 1
    wait 5s
    order 2 1 5 3
    """
  stdout = """
    r1.1 published
    r1.2 published
    r1.3 published
    o2.1 accepted
      page 1 v3
        flood: River bursts banks
      page 5 v2
        flood: Town is cut off
      page 3 v1
        flood: Shelters open
    every rule held

    """
  expect play(script, "--loss 0 --late 0 --repeats 100") == CommandResult { stdout }
}

test "a publisher dies just as the new page gets the story" {
  script = """
    # The publisher dies just as the new page gets the story.
    story flood 1 5
    correct 1 flood: River rises | Roads are shut
    extend flood 6
    correct 1 flood: River bursts banks | Town is cut off | Shelters open
    wait r1.2 6
    crash publisher 1
    order 1 6 5 1
    """
  stdout = """
    r1.1 published
    r1.2 orphan finished
    o1.1 accepted
      page 6 v1
        flood: Shelters open
      page 5 v2
        flood: Town is cut off
      page 1 v2
        flood: River bursts banks
    every rule held

    """
  expect play(script, "--loss 0 --late 0") == CommandResult { stdout }
}

test "only the longer correction is abandoned if the new page's server is down" {
  script = """
    # The new page's server is down.
    story flood 1 5
    crash server 6
    correct 1 flood: River rises | Roads are shut
    extend flood 6
    correct 1 flood: River bursts banks | Town is cut off | Shelters open
    wait 10s
    restart server 6
    order 1 1 5 6
    """
  stdout = """
    r1.1 published
    r1.2 abandoned
    o1.1 accepted
      page 1 v1
        flood: River rises
      page 5 v1
        flood: Roads are shut
      page 6 v0
    every rule held

    """
  expect play(script, "--loss 0 --late 0") == CommandResult { stdout }
}
