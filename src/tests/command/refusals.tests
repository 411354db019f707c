// Which corrections are refused, and what follows from a refusal.
import server/scenarios { CommandResult }
import /src/main { play }

with scenarios

// Rules 8 and 9: a correction only lands on what it names, and only if it covers the whole story.

test "a late correction is refused, and doesn't overwrite a newer one" {
  script = """
    # Two editors work from one take, and the first one's is held up.
    story flood 1 5
    story trial 1
    correct 1 flood after nothing: 2 missing | Search goes on
    wait 2s
    cut publisher 2 server 1
    correct 2 flood after r1.1: 3 missing | Search widens
    correct 3 trial after nothing: Jury is out
    correct 3 flood after r1.1: All found | Search ends
    wait 3s
    mend publisher 2 server 1
    wait 2s
    correct 1 flood after r2.1: 4 missing | Search widens again
    correct 2 flood after nothing: Flood feared | Rain is due
    wait 2s
    order 1 1 5
    """
  stdout = """
    r1.1 published
    r2.1 refused
    r3.1 published
    r3.2 published
    r1.2 refused
    r2.2 refused
    o1.1 accepted
      page 1 v3
        flood: All found
        trial: Jury is out
      page 5 v2
        flood: Search ends
    every rule held

    """
  expect play(script, "--loss 0 --late 0") == CommandResult { stdout }
}

test "a correction that names a take too early stays refused, on each of several nights" {
  script = """
    # r2.1 names a take that hasn't landed yet. It stays refused once that take does land.
    story by-election 12 3
    crash publisher 1
    correct 1 by-election: Count begins | Turnout is low
    correct 2 by-election after r1.1: Recount | Margin is 12
    wait 5s
    restart publisher 1
    wait 20s
    order 1 3 12
    """
  stdout = """
    seed 7
    r1.1 published
    r2.1 refused
    o1.1 accepted
      page 3 v1
        by-election: Turnout is low
      page 12 v1
        by-election: Count begins
    seed 8
    r1.1 published
    r2.1 refused
    o1.1 accepted
      page 3 v1
        by-election: Turnout is low
      page 12 v1
        by-election: Count begins
    every rule held

    """
  expect play(
    script,
    "--seed 7 --nights 2 --pages 12 --loss 10 --repeats 100 --late 0 --crashes 100 --rush 1ms",
  ) == CommandResult { stdout }
}

test "`after` goes by the story, and not by the lower page that it runs on to" {
  script = """
    story derby 6
    correct 1 derby: Kick-off
    extend derby 2
    correct 1 derby after nothing: Preview | Teams
    correct 1 derby after r1.1: City win | Report
    correct 1 derby after r1.1: City lead | First half
    wait 1s
    order 1 6 2
    """
  stdout = """
    r1.1 published
    r1.2 refused
    r1.3 published
    r1.4 refused
    o1.1 accepted
      page 6 v2
        derby: City win
      page 2 v1
        derby: Report
    every rule held

    """
  expect play(script, "--loss 0 --late 0") == CommandResult { stdout }
}

test "a correction from before an extend doesn't put its opening with a later one's ending" {
  script = """
    story flood 1 5
    crash publisher 1
    correct 1 flood: River rises | Roads are shut
    extend flood 6
    correct 2 flood: River bursts banks | Town is cut off | Shelters open
    wait 2s
    restart publisher 1
    wait 2s
    order 1 1 6
    """
  stdout = """
    r1.1 refused
    r2.1 published
    o1.1 accepted
      page 1 v1
        flood: River bursts banks
      page 6 v1
        flood: Shelters open
    every rule held

    """
  expect play(script, "--loss 0 --late 0") == CommandResult { stdout }
}

// Rule 11: a refused correction soon stops holding its pages.

test "a refused correction frees its pages, though its publisher is cut off" {
  script = """
    # The publisher loses touch with page 2 just as page 5 refuses its correction.
    story flood 5 6
    story trial 1 2
    correct 1 flood: River rises | Roads are shut
    wait 2s
    extend flood 2
    correct 1 flood after nothing: Flood feared | Rain is due | Sandbags are out
    wait 3ms
    cut publisher 1 server 2
    wait 1s
    correct 2 trial: Guilty | Sentence to come
    wait 10s
    order 1 1 2 5
    wait 1s
    """
  stdout = """
    r1.1 published
    r1.2 refused
    r2.1 published
    o1.1 accepted
      page 1 v1
        trial: Guilty
      page 2 v1
        trial: Sentence to come
      page 5 v1
        flood: River rises
    every rule held

    """
  expect play(script, "--loss 0 --late 0 --delay 1ms") == CommandResult { stdout }
}

test "an outgrown correction frees its pages, though its publisher is dead" {
  script = """
    # The story has outgrown r1.1, whose publisher dies for good with pages 2 and 3 reserved.
    story flood 5
    story trial 1 3
    extend flood 2
    extend flood 3
    crash publisher 1
    correct 1 flood: River rises | Roads are shut | Rain is due
    extend flood 6
    correct 2 flood: River bursts banks | Town is cut off | Shelters open | How to help
    wait 2s
    restart publisher 1
    wait 5ms
    crash publisher 1
    wait 1s
    correct 3 trial: Guilty | Sentence to come
    wait 1s
    order 1 1 2 3
    wait 10s
    """
  stdout = """
    r1.1 orphan abandoned
    r2.1 published
    r3.1 published
    o1.1 accepted
      page 1 v1
        trial: Guilty
      page 2 v1
        flood: Town is cut off
      page 3 v2
        flood: Shelters open
        trial: Sentence to come
    every rule held

    """
  expect play(script, "--loss 0 --late 0 --delay 1ms") == CommandResult { stdout }
}

// Rule 12: how a refused correction is reported.

test "a publisher that was down for a refusal reports it when it's back" {
  script = """
    # The publisher crashes just before it would hear of the refusal, and is down for 10 s.
    story flood 5 6
    correct 1 flood: River rises | Roads are shut
    wait 2s
    extend flood 2
    correct 2 flood after nothing: Flood feared | Rain is due | Sandbags are out
    wait 3ms
    crash publisher 2
    wait 10s
    restart publisher 2
    wait 2s
    order 1 5 2
    wait 1s
    """
  stdout = """
    r1.1 published
    r2.1 refused
    o1.1 accepted
      page 5 v1
        flood: River rises
      page 2 v0
    every rule held

    """
  expect play(script, "--loss 0 --late 0 --delay 1ms") == CommandResult { stdout }
}

test "a refused correction whose publisher never hears so is an abandoned orphan" {
  script = """
    story flood 1 5
    correct 1 flood: Opening | Continuation
    wait 2s
    correct 1 flood after nothing: Late | Later
    crash publisher 1
    """
  stdout = "r1.1 published\nr1.2 orphan abandoned\nevery rule held\n"
  expect play(script, "--loss 0 --late 0") == CommandResult { stdout }
}

test "word of a refusal isn't relayed around a cut, so the report may be `abandoned`" {
  script = """
    # Page 5 refuses r2.1, but page 2 hears from neither it nor the publisher until time has run out.
    story flood 5
    correct 1 flood: Flash
    wait 2s
    extend flood 2
    extend flood 3
    cut server 2 server 5
    correct 2 flood after nothing: Flood feared | Rain is due | Sandbags are out
    wait 5ms
    crash publisher 2
    wait 10s
    restart publisher 2
    wait 2s
    order 1 2 3 5
    wait 1s
    """
  stdout = """
    r1.1 published
    r2.1 abandoned
    o1.1 accepted
      page 2 v0
      page 3 v0
      page 5 v1
        flood: Flash
    every rule held

    """
  expect play(script, "--loss 0 --late 0 --delay 1ms") == CommandResult { stdout }
}
