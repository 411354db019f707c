// What a seed gives.
import server/scenarios { CommandResult }
import /src/main { play, pressrun }

with scenarios

test "each of several nights is the one that its seed gives alone" {
  both = pressrun("--rush 2s --seed 7 --nights 2 --trace").stdout
  (second, _) = pressrun("--rush 2s --seed 8 --trace").stdout.cut_text("revisions  ")
  expect both.starts_with("seed 7\n") and both.contains("seed 8\n{second}revisions  ")
}

test "each night can be run again by the seed that's printed for it" {
  first = each(Int.min_value(), -1, Int.max_value() - 1, Int.max_value())
  (trace, _) =
    pressrun("--rush 1s --seed {first} --nights 3 --trace").stdout.cut_text("revisions  ")
  nights = trace.split_text("seed ").list()
  expect nights.size == 4
  for night in nights[1..] {
    (seed, some(lines)) = night.cut('\n') else panic("a seed has a line to itself")
    alone = pressrun("--rush 1s --seed {seed} --trace")
    expect alone.stderr == "" and alone.stdout.starts_with("{lines}revisions  ")
  }
}

// The rest of this file fixes what some seeds give. These tests fail if a night makes one random
// draw more or fewer, or makes its draws in another order.

test "a seed gives its rush's stories, work and crashes" {
  stdout = """
       0.021  publisher 2 sends out r2.1: budget on pages [1, 2]
       0.121  publisher 2 crashes
       0.127  plant 1 orders o1.1: pages [1, 2, 3]
       0.364  publisher 1 sends out r1.1: flood on pages [1]
       0.373  plant 1 accepts o1.1: page 1 v1, page 2 v1, page 3 v0
       0.446  publisher 1 reports r1.1 published
       0.516  server 2 crashes
       0.605  server 3 crashes
       0.864  publisher 1 crashes
       1.127  plant 1 orders o1.2: pages [1, 2, 3]
       1.500  the rush is over, and the faults stop
       2.039  server 2 restarts
       3.263  server 3 restarts
       3.343  plant 1 accepts o1.2: page 1 v2, page 2 v1, page 3 v0
       4.500  plant 1 orders o1.3: pages [1, 2, 3]
       4.515  plant 1 accepts o1.3: page 1 v2, page 2 v1, page 3 v0
       4.600  r2.1 lost its publisher, and was finished
    last edition
      page 1 v2
        budget: take 1 opens, see page 2
        flood: take 2 opens, ends
      page 2 v1
        budget: take 1 continues, ends
      page 3 v0
    revisions  1 published, 0 abandoned
    orphans    1 finished, 0 abandoned
    editions   3 accepted, 0 failed, 0 requests for a page that was behind
    messages   69 sent, 2 lost, 3 repeated
    crashes    4
    every rule held

    """
  options = "--seed 35 --rush 1500ms --pages 3 --publishers 2 --plants 1 --crashes 30 --lose-publishers --trace --show"
  expect pressrun(options) == CommandResult { stdout }
}

test "a seed gives its stormy nights' counts" {
  stdout = """
    revisions  400 published, 4 abandoned
    editions   478 accepted, 4 failed, 927 requests for a page that was behind
    messages   43785 sent, 18543 lost, 9030 repeated
    crashes    372
    every rule held

    """
  options = "--seed 5 --nights 20 --rush 20s --loss 45 --repeats 40 --late 15 --crashes 10"
  expect pressrun(options) == CommandResult { stdout }
}

test "a seed gives its scripted night's times" {
  script = """
    story flood 1 5
    correct 1 flood: River rises | Roads are shut
    wait r1.1 1
    crash publisher 1
    crash server 5
    cut plant 1 server 1
    order 1 1 5
    wait 1s
    """
  stdout = """
       0.000  publisher 1 sends out r1.1: flood on pages [1, 5]
       0.173  publisher 1 crashes
       0.173  server 5 crashes
       0.173  the link between plant 1 and server 1 is cut
       0.173  plant 1 orders o1.1: pages [1, 5]
       1.173  the rush is over, and the faults stop
       1.173  the link between plant 1 and server 1 is mended
       1.173  server 5 restarts
       1.200  plant 1 accepts o1.1: page 1 v1, page 5 v1
       8.673  plant 1 orders o1.2: pages [1, 2, 3, 4, 5, 6]
       8.689  plant 1 accepts o1.2: page 1 v1, page 2 v0, page 3 v0, page 4 v0, page 5 v1, page 6 v0
       8.773  r1.1 lost its publisher, and was finished
    r1.1 orphan finished
    o1.1 accepted
      page 1 v1
        flood: River rises
      page 5 v1
        flood: Roads are shut
    every rule held

    """
  expect play(script, "--seed 3 --plants 1 --trace") == CommandResult { stdout }
}

test "a seed gives each message of a refusal, and of the last order" {
  script = """
    story flood 2
    correct 1 flood: Flash
    extend flood 1
    correct 1 flood after nothing: Flood feared | Rain is due
    wait 1s
    """
  stdout = """
       0.000  publisher 1 sends out r1.1: flood on pages [2]
       0.000    sent: to server 2, prepare r1.1
       0.001    delivered: to server 2, prepare r1.1
       0.001    sent: to publisher 1, r1.1 is prepared on page 2
       0.002    delivered: to publisher 1, r1.1 is prepared on page 2
       0.002    sent: to server 2, commit r1.1
       0.003    delivered: to server 2, commit r1.1
       0.003    sent: to publisher 1, r1.1 is applied on page 2
       0.004    delivered: to publisher 1, r1.1 is applied on page 2
       0.004  publisher 1 reports r1.1 published
       0.004  publisher 1 sends out r1.2: flood on pages [1, 2]
       0.004    sent: to server 1, prepare r1.2
       0.005    delivered: to server 1, prepare r1.2
       0.005    sent: to publisher 1, r1.2 is prepared on page 1
       0.006    delivered: to publisher 1, r1.2 is prepared on page 1
       0.006    sent: to server 2, prepare r1.2
       0.007    delivered: to server 2, prepare r1.2
       0.007    sent: to publisher 1, r1.2 is refused on page 2
       0.007    sent: to server 1, refuse r1.2
       0.008    delivered: to publisher 1, r1.2 is refused on page 2
       0.008    sent: to server 1, refuse r1.2
       0.008  publisher 1 reports r1.2 refused
       0.008    delivered: to server 1, refuse r1.2
       0.009    delivered: to server 1, refuse r1.2
       1.000  the rush is over, and the faults stop
       1.000  plant 1 orders o1.1: pages [1, 2]
       1.000    sent: to server 1, fetch the newest version for o1.1
       1.000    sent: to server 2, fetch the newest version for o1.1
       1.003    delivered: to server 1, fetch the newest version for o1.1
       1.003    sent: to plant 1, page 1 v0 for o1.1
       1.008    sent: to server 1, fetch the newest version for o1.1
       1.008    sent: to server 2, fetch the newest version for o1.1
       1.009    delivered: to server 2, fetch the newest version for o1.1
       1.009    sent: to plant 1, page 2 v1 for o1.1
       1.009    delivered: to plant 1, page 1 v0 for o1.1
       1.011    delivered: to plant 1, page 2 v1 for o1.1
       1.011  plant 1 accepts o1.1: page 1 v0, page 2 v1
       1.012    delivered: to server 1, fetch the newest version for o1.1
       1.012    sent: to plant 1, page 1 v0 for o1.1
       1.013    delivered: to plant 1, page 1 v0 for o1.1
       1.014    delivered: to server 2, fetch the newest version for o1.1
       1.014    sent: to plant 1, page 2 v1 for o1.1
       1.024    delivered: to plant 1, page 2 v1 for o1.1
    r1.1 published
    r1.2 refused
    every rule held

    """
  options =
    "--pages 2 --publishers 1 --plants 1 --loss 0 --repeats 0 --late 0 --delay 1ms --messages"
  expect play(script, options) == CommandResult { stdout }
}
