// These tests run the real main on a simulated machine.
import server/scenarios { CommandResult, run_command }

with scenarios

// Runs the command on a new machine, whose disk has these files.
pub fn pressrun(arguments: Str, files: [(Str, [u8])] = []) -> CommandResult {
  var result = CommandResult {}
  scenarios.run(main, autostart: false, files: files, () => { result = run_command(arguments) })
  result
}

pub fn play(script: Str, options: Str = "") -> CommandResult {
  pressrun("--script night.txt {options}", [("night.txt", script.bytes)])
}

test "a night with no rush has just the plants' last orders" {
  expected = """
    last edition
      page 1 v0
      page 2 v0
    revisions  0 published, 0 abandoned
    editions   3 accepted, 0 failed, 0 requests for a page that was behind
    messages   12 sent, 0 lost, 0 repeated
    crashes    0
    every rule held

    """
  expect pressrun("--rush 0s --pages 2 --plants 3 --show") == CommandResult { stdout: expected }
}

test "the trace agrees with the summary, and only --messages shows messages" {
  plain = pressrun("--rush 5s").stdout
  traced = pressrun("--rush 5s --trace").stdout
  full = pressrun("--rush 5s --messages").stdout
  expect traced.ends_with(plain) and full.ends_with(plain)
  expect plain.contains("revisions  {traced.count(" published\n")} published")
  expect plain.contains("editions   {traced.count(" accepts ")} accepted")
  expect plain.contains(" sent, {full.count("lost: ")} lost, {full.count("sent twice: ")} repeated")
  expect not traced.contains("delivered") and full.contains("delivered")
}

test "each of several nights is the one that its seed gives alone" {
  both = pressrun("--rush 2s --seed 7 --nights 2 --trace").stdout
  (second, _) = pressrun("--rush 2s --seed 8 --trace").stdout.cut_text("revisions  ")
  expect both.starts_with("seed 7\n") and both.contains("seed 8\n{second}revisions  ")
}

test "each night can be run again by the seed that's printed for it" {
  first = each(Int.min_value(), -1, Int.max_value() - 1, Int.max_value())
  (trace, _) =
    pressrun("--rush 1s --seed {first} --nights 3 --trace").stdout.cut_text("revisions  ")
  nights = trace.split_text("seed ").list()
  expect nights.size == 4
  for night in nights[1..] {
    (seed, some(lines)) = night.cut('\n') else panic("a seed has a line to itself")
    alone = pressrun("--rush 1s --seed {seed} --trace")
    expect alone.stderr == "" and alone.stdout.starts_with("{lines}revisions  ")
  }
}

test "an option that's out of range is refused" {
  result = pressrun(
    each(
      "--loss 101",
      "--pages 0",
      "--plants 0",
      "--plants 92337203685477580",
      "--delay=-1s",
      "--what",
    )
  )
  expect result.exit_code == 2 and result.stdout == ""
}

test "a broken rule is reported with its seed, on standard error" {
  scenarios.run(
    () => report_broken_rule(7, narration.describe_stall(:never_settled)),
    autostart: false,
    () => {
      stderr = "pressrun: a rule was broken with seed 7: the cluster didn't settle once the faults had stopped\n"
      expect run_command("") == CommandResult { exit_code: 1, stderr }
    },
  )
}

test "each option goes to its own part of the plan" {
  options = Options {
    pages: 1,
    publishers: 2,
    plants: 3,
    rush: 4s,
    loss: 5,
    repeats: 6,
    late: 7,
    delay: 8ms,
    crashes: 9,
    lose_publishers: true,
    script: none,
    trace: false,
    messages: false,
    show: false,
  }

  network = Network { loss: 5, repeats: 6, late: 7, delay: 8ms }
  expect options.plan() == Plan {
    pages: 1,
    publishers: 2,
    plants: 3,
    rush: 4s,
    network,
    crashes: 9,
    loses_publishers: true,
  }
}

test "the summary counts every kind of outcome that the trace shows" {
  out = pressrun("--rush 20s --nights 6 --loss 60 --crashes 10 --lose-publishers --messages").stdout
  counts = [
    " published\n", "reports r", "was finished\n", "was abandoned\n", " accepts ", " failed\n",
    "lost: ", "sent twice: ", " sent: ", " crashes\n",
  ].map(words => out.count(words))
  [published, reported, finished, abandoned, accepted, failed, lost, twice, once, crashes] =
    counts else panic("there are ten")
  refetches =
    out.lines().count(line => line.contains("version after") and not line.contains("delivered"))
  expect counts.all(count => count > 0) and reported > published and refetches > 0
  summary = """
    revisions  {published} published, {reported - published} abandoned
    orphans    {finished} finished, {abandoned} abandoned
    editions   {accepted} accepted, {failed} failed, {refetches} requests for a page that was behind
    messages   {lost + once + twice} sent, {lost} lost, {twice} repeated
    crashes    {crashes}
    every rule held

    """
  expect out.last_bytes(summary.size) == summary
}

test "--show prints the last edition that was accepted" {
  lines = pressrun("--rush 5s --trace --show").stdout.lines()
  accepted = lines.last_where(line => line.contains(" accepts ")) else panic("each plant gets one")
  shown = lines.filter(line => line.starts_with("  page ")).map(line => line.trim())
  expect shown.size == 6 and accepted.ends_with(": {shown.join(", ")}")
}

test "a script's corrections and orders are printed in its order, before the last edition" {
  script = """
    # The flood leads, and the derby jumps in from the back page.
    story flood 1 5
    story derby 6 5

    correct 1 flood: River at 4 m | Roads are shut
    correct 2 derby:City win 2-1|  Goal #3 stands
    correct 1 flood after r1.1: River at 5 m | Update: bridges too
    wait 5s
    order 2 6 5 2
    """
  stdout = """
    r1.1 published
    r2.1 published
    r1.2 published
    o2.1 accepted
      page 6 v1
        derby: City win 2-1
      page 5 v3
        derby: Goal #3 stands
        flood: Update: bridges too
      page 2 v0
    last edition
      page 1 v2
        flood: River at 5 m
      page 2 v0
      page 3 v0
      page 4 v0
      page 5 v3
        derby: Goal #3 stands
        flood: Update: bridges too
      page 6 v1
        derby: City win 2-1
    every rule held

    """
  expect play(script, "--loss 0 --late 0 --show") == CommandResult { stdout }
}

test "a publisher dies between pages 1 and 5, and no plant gets half of its correction" {
  script = """
    # The publisher dies between pages 1 and 5, and page 5 can't ask what was decided.
    story flood 1 5
    correct 1 flood: Old opening | Old continuation
    wait 2s
    correct 1 flood: New opening | New continuation
    wait r1.2 1
    crash publisher 1
    cut server 1 server 5
    order 1 1 5
    order 2 5
    wait 10s
    mend server 5 server 1
    wait 2s
    order 1 1 5
    """
  stdout = """
    r1.1 published
    r1.2 orphan finished
    o1.1 failed
    o2.1 accepted
      page 5 v1
        flood: Old continuation
    o1.2 accepted
      page 1 v2
        flood: New opening
      page 5 v2
        flood: New continuation
    every rule held

    """
  expect play(script, "--loss 0 --late 0") == CommandResult { stdout }
}

test "a late correction is refused, and doesn't overwrite a newer one" {
  script = """
    # Two editors work from one take, and the first one's is held up.
    story flood 1 5
    story trial 1
    correct 1 flood after nothing: 2 missing | Search goes on
    wait 2s
    cut publisher 2 server 1
    correct 2 flood after r1.1: 3 missing | Search widens
    correct 3 trial after nothing: Jury is out
    correct 3 flood after r1.1: All found | Search ends
    wait 3s
    mend publisher 2 server 1
    wait 2s
    correct 1 flood after r2.1: 4 missing | Search widens again
    correct 2 flood after nothing: Flood feared | Rain is due
    wait 2s
    order 1 1 5
    """
  stdout = """
    r1.1 published
    r2.1 refused
    r3.1 published
    r3.2 published
    r1.2 refused
    r2.2 refused
    o1.1 accepted
      page 1 v3
        flood: All found
        trial: Jury is out
      page 5 v2
        flood: Search ends
    every rule held

    """
  expect play(script, "--loss 0 --late 0") == CommandResult { stdout }
}

test "a publisher that comes back reports its correction published, though it has been replaced" {
  script = """
    # A publisher comes back to find its own correction finished, and then replaced.
    story flood 1 5
    correct 1 flood after nothing: First | First, continued
    wait r1.1 1
    crash publisher 1
    wait 2s
    correct 2 flood after r1.1: Second | Second, continued
    wait 2s
    crash server 1
    wait 1s
    restart server 1
    restart server 1
    restart publisher 1
    wait 2s
    order 1 1 5
    """
  stdout = """
    r1.1 published
    r2.1 published
    o1.1 accepted
      page 1 v2
        flood: Second
      page 5 v2
        flood: Second, continued
    every rule held

    """
  expect play(script, "--loss 0 --late 0") == CommandResult { stdout }
}

test "work waits for a busy or crashed node, and a crashed publisher's is never sent" {
  script = """
    story flood 1 5
    story trial 2 3
    crash server 5
    correct 1 flood: River rises | Roads are shut
    correct 2 trial: Verdict due | Jury is out
    crash publisher 2
    correct 2 trial: Guilty | Sentence to come
    order 1 1 5
    order 1 1 2
    wait r1.1 5
    crash plant 2
    order 2 5
    """
  stdout = """
    r1.1 abandoned
    r2.1 orphan abandoned
    r2.2 unsent
    o1.1 failed
    o1.2 accepted
      page 1 v0
      page 2 v0
    o2.1 accepted
      page 5 v0
    every rule held

    """
  expect play(script, "--loss 0 --late 0") == CommandResult { stdout }
}

test "a correction that names a take too early stays refused, on each of several nights" {
  script = """
    # r2.1 names a take that hasn't landed yet. It stays refused once that take does land.
    story by-election 12 3
    crash publisher 1
    correct 1 by-election: Count begins | Turnout is low
    correct 2 by-election after r1.1: Recount | Margin is 12
    wait 5s
    restart publisher 1
    wait 20s
    order 1 3 12
    """
  stdout = """
    seed 7
    r1.1 published
    r2.1 refused
    o1.1 accepted
      page 3 v1
        by-election: Turnout is low
      page 12 v1
        by-election: Count begins
    seed 8
    r1.1 published
    r2.1 refused
    o1.1 accepted
      page 3 v1
        by-election: Turnout is low
      page 12 v1
        by-election: Count begins
    every rule held

    """
  expect play(
    script,
    "--seed 7 --nights 2 --pages 12 --loss 10 --repeats 100 --late 0 --crashes 100 --rush 1ms",
  ) == CommandResult { stdout }
}

test "only a script's first mistake is printed, and nothing is played" {
  script = """
    story flood 1 5
    correct 1 flood: Opening | Continuation

    # This would put a new opening with the old continuation.
    correct 1 flood: Just the opening
    order 1 7
    """
  stderr = "pressrun: line 5: expected one text for each of the story's pages\n"
  expect play(script, "--trace") == CommandResult { exit_code: 2, stderr }
}

test "a correction can't work from another story's" {
  script = """
    story flood 1 5
    story trial 1 3
    correct 1 flood: Opening | Continuation
    correct 2 trial after r1.1: Guilty | Sentence to come
    """
  stderr = "pressrun: line 4: that isn't an earlier correction of this story\n"
  expect play(script) == CommandResult { exit_code: 2, stderr }
}

test "a script that can't be read exits with 2" {
  path = each("missing.txt", "latin.txt", ".")
  result = pressrun("--script {path}", [("latin.txt", [0x23, 0xe9])])
  expect result.exit_code == 2 and result.stdout == "" and result.stderr.starts_with("pressrun: ")
}

test "the made-up rush's options have no effect on a script" {
  script = "story flood 1 5\ncorrect 1 flood: a|b\norder 1 5 1\nwait 3s"
  options = each("--rush 0s", "--rush 1h", "--crashes 100", "--crashes 100 --lose-publishers")
  expect play(script, "--messages {options}") == play(script, "--messages")
  expect play(script, "--messages --seed 2") != play(script, "--messages")
}

test "a script's lines are printed after its trace" {
  script = """
    story flood 1
    cut plant 1 server 1
    correct 1 flood after nothing: Same
    correct 1 flood: Same
    correct 1 flood after r1.1: Same again
    wait 1s
    """
  result = play(script, "--trace --pages 1 --plants 1 --loss 0 --repeats 0 --late 0 --delay 1ms")
  (trace, lines) = result.stdout.cut_text("page 1 v2\n")
  expect lines == "r1.1 published\nr1.2 published\nr1.3 refused\nevery rule held\n"
  expect trace.starts_with("   0.000  the link between plant 1 and server 1 is cut\n")
  expect trace.contains("   0.010  publisher 1 reports r1.3 refused\n")
  expect trace.contains("   1.000  the link between plant 1 and server 1 is mended\n")
}

test "a refused correction whose publisher never hears so is an abandoned orphan" {
  script = """
    story flood 1 5
    correct 1 flood: Opening | Continuation
    wait 2s
    correct 1 flood after nothing: Late | Later
    crash publisher 1
    """
  stdout = "r1.1 published\nr1.2 orphan abandoned\nevery rule held\n"
  expect play(script, "--loss 0 --late 0") == CommandResult { stdout }
}

test "a story reaches its new page when a later correction does" {
  script = """
    story flood 1 5
    correct 1 flood: River rises | Roads are shut
    wait 2s
    extend flood 6
    order 1 1 5 6
    wait 2s
    correct 2 flood after r1.1: River bursts banks | Town is cut off | Shelters open
    wait 2s
    order 1 1 5 6
    """
  stdout = """
    r1.1 published
    o1.1 accepted
      page 1 v1
        flood: River rises
      page 5 v1
        flood: Roads are shut
      page 6 v0
    r2.1 published
    o1.2 accepted
      page 1 v2
        flood: River bursts banks
      page 5 v2
        flood: Town is cut off
      page 6 v1
        flood: Shelters open
    every rule held

    """
  expect play(script, "--loss 0 --late 0") == CommandResult { stdout }
}

test "a story may grow twice before its first take, and on to another story's page" {
  script = """
    # The derby grows twice before its first take, and ends beside the trial.
    story derby 6
    story trial 4
    correct 2 trial: Jury is out
    extend derby 3
    extend derby 4
    correct 1 derby after nothing: City win | First half | Second half
    wait 3s
    """
  stdout = """
    r2.1 published
    r1.1 published
    last edition
      page 1 v0
      page 2 v0
      page 3 v1
        derby: First half
      page 4 v2
        derby: Second half
        trial: Jury is out
      page 5 v0
      page 6 v1
        derby: City win
    every rule held

    """
  expect play(script, "--loss 0 --late 0 --show") == CommandResult { stdout }
}

test "corrections that are waiting keep the texts that they were written with" {
  script = """
    # One publisher has three takes waiting, each longer than the last.
    story flood 1
    crash publisher 1
    correct 1 flood: Flash
    extend flood 5
    correct 1 flood after r1.1: River rises | Roads are shut
    extend flood 3
    correct 1 flood after r1.2: River bursts banks | Town is cut off | Shelters open
    restart publisher 1
    wait 5s
    order 2 1 5 3
    """
  stdout = """
    r1.1 published
    r1.2 published
    r1.3 published
    o2.1 accepted
      page 1 v3
        flood: River bursts banks
      page 5 v2
        flood: Town is cut off
      page 3 v1
        flood: Shelters open
    every rule held

    """
  expect play(script, "--loss 0 --late 0 --repeats 100") == CommandResult { stdout }
}

test "a publisher dies just as the new page gets the story" {
  script = """
    # The publisher dies just as the new page gets the story.
    story flood 1 5
    correct 1 flood: River rises | Roads are shut
    extend flood 6
    correct 1 flood: River bursts banks | Town is cut off | Shelters open
    wait r1.2 6
    crash publisher 1
    order 1 6 5 1
    """
  stdout = """
    r1.1 published
    r1.2 orphan finished
    o1.1 accepted
      page 6 v1
        flood: Shelters open
      page 5 v2
        flood: Town is cut off
      page 1 v2
        flood: River bursts banks
    every rule held

    """
  expect play(script, "--loss 0 --late 0") == CommandResult { stdout }
}

test "only the longer correction is abandoned if the new page's server is down" {
  script = """
    # The new page's server is down.
    story flood 1 5
    crash server 6
    correct 1 flood: River rises | Roads are shut
    extend flood 6
    correct 1 flood: River bursts banks | Town is cut off | Shelters open
    wait 10s
    restart server 6
    order 1 1 5 6
    """
  stdout = """
    r1.1 published
    r1.2 abandoned
    o1.1 accepted
      page 1 v1
        flood: River rises
      page 5 v1
        flood: Roads are shut
      page 6 v0
    every rule held

    """
  expect play(script, "--loss 0 --late 0") == CommandResult { stdout }
}

test "a correction after an extend needs a text for the new page" {
  script = """
    story flood 1 5
    correct 1 flood: River rises | Roads are shut
    extend flood 6
    correct 1 flood: River bursts banks | Town is cut off
    """
  stderr = "pressrun: line 4: expected one text for each of the story's pages\n"
  expect play(script) == CommandResult { exit_code: 2, stderr }
}

test "a story can't be extended to one page twice" {
  script = """
    story flood 1 5
    extend flood 6
    extend flood 6
    extend trial 2
    """
  stderr = "pressrun: line 3: the story already has that page\n"
  expect play(script) == CommandResult { exit_code: 2, stderr }
}

test "a script can't wait on the new page for an earlier correction" {
  script = """
    story flood 1 5
    correct 1 flood: River rises | Roads are shut
    extend flood 6
    wait r1.1 5
    wait r1.1 6
    """
  stderr = "pressrun: line 5: that isn't an earlier correction of this page\n"
  expect play(script) == CommandResult { exit_code: 2, stderr }
}

test "a correction from before an extend doesn't put its opening with a later one's ending" {
  script = """
    story flood 1 5
    crash publisher 1
    correct 1 flood: River rises | Roads are shut
    extend flood 6
    correct 2 flood: River bursts banks | Town is cut off | Shelters open
    wait 2s
    restart publisher 1
    wait 2s
    order 1 1 6
    """
  stdout = """
    r1.1 refused
    r2.1 published
    o1.1 accepted
      page 1 v1
        flood: River bursts banks
      page 6 v1
        flood: Shelters open
    every rule held

    """
  expect play(script, "--loss 0 --late 0") == CommandResult { stdout }
}

test "`after` goes by the story, and not by the lower page that it runs on to" {
  script = """
    story derby 6
    correct 1 derby: Kick-off
    extend derby 2
    correct 1 derby after nothing: Preview | Teams
    correct 1 derby after r1.1: City win | Report
    correct 1 derby after r1.1: City lead | First half
    wait 1s
    order 1 6 2
    """
  stdout = """
    r1.1 published
    r1.2 refused
    r1.3 published
    r1.4 refused
    o1.1 accepted
      page 6 v2
        derby: City win
      page 2 v1
        derby: Report
    every rule held

    """
  expect play(script, "--loss 0 --late 0") == CommandResult { stdout }
}

test "a refused correction frees its pages, though its publisher is cut off" {
  script = """
    # The publisher loses touch with page 2 just as page 5 refuses its correction.
    story flood 5 6
    story trial 1 2
    correct 1 flood: River rises | Roads are shut
    wait 2s
    extend flood 2
    correct 1 flood after nothing: Flood feared | Rain is due | Sandbags are out
    wait 3ms
    cut publisher 1 server 2
    wait 1s
    correct 2 trial: Guilty | Sentence to come
    wait 10s
    order 1 1 2 5
    wait 1s
    """
  stdout = """
    r1.1 published
    r1.2 refused
    r2.1 published
    o1.1 accepted
      page 1 v1
        trial: Guilty
      page 2 v1
        trial: Sentence to come
      page 5 v1
        flood: River rises
    every rule held

    """
  expect play(script, "--loss 0 --late 0 --delay 1ms") == CommandResult { stdout }
}

test "an outgrown correction frees its pages, though its publisher is dead" {
  script = """
    # The story has outgrown r1.1, whose publisher dies for good with pages 2 and 3 reserved.
    story flood 5
    story trial 1 3
    extend flood 2
    extend flood 3
    crash publisher 1
    correct 1 flood: River rises | Roads are shut | Rain is due
    extend flood 6
    correct 2 flood: River bursts banks | Town is cut off | Shelters open | How to help
    wait 2s
    restart publisher 1
    wait 5ms
    crash publisher 1
    wait 1s
    correct 3 trial: Guilty | Sentence to come
    wait 1s
    order 1 1 2 3
    wait 10s
    """
  stdout = """
    r1.1 orphan abandoned
    r2.1 published
    r3.1 published
    o1.1 accepted
      page 1 v1
        trial: Guilty
      page 2 v1
        flood: Town is cut off
      page 3 v2
        flood: Shelters open
        trial: Sentence to come
    every rule held

    """
  expect play(script, "--loss 0 --late 0 --delay 1ms") == CommandResult { stdout }
}

test "a publisher that was down for a refusal reports it when it's back" {
  script = """
    # The publisher crashes just before it would hear of the refusal, and is down for 10 s.
    story flood 5 6
    correct 1 flood: River rises | Roads are shut
    wait 2s
    extend flood 2
    correct 2 flood after nothing: Flood feared | Rain is due | Sandbags are out
    wait 3ms
    crash publisher 2
    wait 10s
    restart publisher 2
    wait 2s
    order 1 5 2
    wait 1s
    """
  stdout = """
    r1.1 published
    r2.1 refused
    o1.1 accepted
      page 5 v1
        flood: River rises
      page 2 v0
    every rule held

    """
  expect play(script, "--loss 0 --late 0 --delay 1ms") == CommandResult { stdout }
}

test "a story may be named in any alphabet" {
  script = """
    story चुनाव-२ 1
    story বন্যা 2
    story வெள்ளம் 3
    story น้ำท่วม 4
    story 第２版 5
    story آتش\u{200c}سوزی 6
    correct 1 चुनाव-२: A
    correct 1 বন্যা: B
    correct 1 வெள்ளம்: C
    correct 1 น้ำท่วม: D
    correct 1 第２版: E
    correct 1 آتش\u{200c}سوزی: F
    wait 5s
    """
  stdout = """
    r1.1 published
    r1.2 published
    r1.3 published
    r1.4 published
    r1.5 published
    r1.6 published
    last edition
      page 1 v1
        चुनाव-२: A
      page 2 v1
        বন্যা: B
      page 3 v1
        வெள்ளம்: C
      page 4 v1
        น้ำท่วม: D
      page 5 v1
        第２版: E
      page 6 v1
        آتش\u{200c}سوزی: F
    every rule held

    """
  expect play(script, "--loss 0 --late 0 --show") == CommandResult { stdout }
}

test "a name's equivalent spellings are one story, which is printed as it was declared" {
  script = """
    story cafe\u{301} 1
    correct 1 café: Closing
    extend café 5
    correct 1 cafe\u{301} after r1.1: Saved | Buyer is found
    wait 3s
    order 1 1 5
    wait 1s
    """
  stdout = """
    r1.1 published
    r1.2 published
    o1.1 accepted
      page 1 v2
        cafe\u{301}: Saved
      page 5 v1
        cafe\u{301}: Buyer is found
    every rule held

    """
  expect play(script, "--loss 0 --late 0") == CommandResult { stdout }
}

test "a name can't begin with an accent" {
  script = """
    story चुनाव 1 5
    story \u{301}a 2
    """
  stderr = "pressrun: line 2: a story's name can only have letters, digits and hyphens\n"
  expect play(script) == CommandResult { exit_code: 2, stderr }
}

test "a script whose lines end in carriage returns is played" {
  script = "# Saved with carriage returns.\rstory flood 1 5\rcorrect 1 flood: River rises | Roads are shut\rwait 2s\rorder 1 1 5\rwait 1s\r"
  stdout = """
    r1.1 published
    o1.1 accepted
      page 1 v1
        flood: River rises
      page 5 v1
        flood: Roads are shut
    every rule held

    """
  expect play(script, "--loss 0 --late 0") == CommandResult { stdout }
}

test "each kind of line ending counts once in a mistake's line number" {
  script =
    "# Three kinds of line ending, and one name twice.\nstory café 1\r\n\rstory cafe\u{301} 2\n"
  stderr = "pressrun: line 4: this story has already been declared\n"
  expect play(script) == CommandResult { exit_code: 2, stderr }
}
