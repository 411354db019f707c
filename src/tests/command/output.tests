// What the command prints of a night, and in what order.
import server/scenarios { CommandResult }
import /src/main { play, pressrun }

with scenarios

test "a night with no rush has just the plants' last orders" {
  expected = """
    last edition
      page 1 v0
      page 2 v0
    revisions  0 published, 0 abandoned
    editions   3 accepted, 0 failed, 0 requests for a page that was behind
    messages   12 sent, 0 lost, 0 repeated
    crashes    0
    every rule held

    """
  expect pressrun("--rush 0s --pages 2 --plants 3 --show") == CommandResult { stdout: expected }
}

test "the trace agrees with the summary, and only --messages shows messages" {
  plain = pressrun("--rush 5s").stdout
  traced = pressrun("--rush 5s --trace").stdout
  full = pressrun("--rush 5s --messages").stdout
  expect traced.ends_with(plain) and full.ends_with(plain)
  expect plain.contains("revisions  {traced.count(" published\n")} published")
  expect plain.contains("editions   {traced.count(" accepts ")} accepted")
  expect plain.contains(" sent, {full.count("lost: ")} lost, {full.count("sent twice: ")} repeated")
  expect not traced.contains("delivered") and full.contains("delivered")
}

test "the summary counts every kind of outcome that the trace shows" {
  out = pressrun("--rush 20s --nights 6 --loss 60 --crashes 10 --lose-publishers --messages").stdout
  counts = [
    " published\n", "reports r", "was finished\n", "was abandoned\n", " accepts ", " failed\n",
    "lost: ", "sent twice: ", " sent: ", " crashes\n",
  ].map(words => out.count(words))
  [published, reported, finished, abandoned, accepted, failed, lost, twice, once, crashes] =
    counts else panic("there are ten")
  refetches =
    out.lines().count(line => line.contains("version after") and not line.contains("delivered"))
  expect counts.all(count => count > 0) and reported > published and refetches > 0
  summary = """
    revisions  {published} published, {reported - published} abandoned
    orphans    {finished} finished, {abandoned} abandoned
    editions   {accepted} accepted, {failed} failed, {refetches} requests for a page that was behind
    messages   {lost + once + twice} sent, {lost} lost, {twice} repeated
    crashes    {crashes}
    every rule held

    """
  expect out.last_bytes(summary.size) == summary
}

test "--show prints the last edition that was accepted" {
  lines = pressrun("--rush 5s --trace --show").stdout.lines()
  accepted = lines.last_where(line => line.contains(" accepts ")) else panic("each plant gets one")
  shown = lines.filter(line => line.starts_with("  page ")).map(line => line.trim())
  expect shown.size == 6 and accepted.ends_with(": {shown.join(", ")}")
}

test "a script's corrections and orders are printed in its order, before the last edition" {
  script = """
    # The flood leads, and the derby jumps in from the back page.
    story flood 1 5
    story derby 6 5

    correct 1 flood: River at 4 m | Roads are shut
    correct 2 derby:City win 2-1|  Goal #3 stands
    correct 1 flood after r1.1: River at 5 m | Update: bridges too
    wait 5s
    order 2 6 5 2
    """
  stdout = """
    r1.1 published
    r2.1 published
    r1.2 published
    o2.1 accepted
      page 6 v1
        derby: City win 2-1
      page 5 v3
        derby: Goal #3 stands
        flood: Update: bridges too
      page 2 v0
    last edition
      page 1 v2
        flood: River at 5 m
      page 2 v0
      page 3 v0
      page 4 v0
      page 5 v3
        derby: Goal #3 stands
        flood: Update: bridges too
      page 6 v1
        derby: City win 2-1
    every rule held

    """
  expect play(script, "--loss 0 --late 0 --show") == CommandResult { stdout }
}

test "a script's lines are printed after its trace" {
  script = """
    story flood 1
    cut plant 1 server 1
    correct 1 flood after nothing: Same
    correct 1 flood: Same
    correct 1 flood after r1.1: Same again
    wait 1s
    """
  result = play(script, "--trace --pages 1 --plants 1 --loss 0 --repeats 0 --late 0 --delay 1ms")
  (trace, lines) = result.stdout.cut_text("page 1 v2\n")
  expect lines == "r1.1 published\nr1.2 published\nr1.3 refused\nevery rule held\n"
  expect trace.starts_with("   0.000  the link between plant 1 and server 1 is cut\n")
  expect trace.contains("   0.010  publisher 1 reports r1.3 refused\n")
  expect trace.contains("   1.000  the link between plant 1 and server 1 is mended\n")
}

test "README.md's night prints what's shown there" {
  stdout = """
    revisions  193 published, 0 abandoned
    editions   168 accepted, 0 failed, 71 requests for a page that was behind
    messages   6407 sent, 663 lost, 554 repeated
    crashes    12
    every rule held

    """
  expect pressrun("") == CommandResult { stdout }
}

test "README.md's script prints what's shown there" {
  script = """
    # The publisher dies once page 1 has its second correction, and before page 5 does.
    story flood 1 5
    correct 1 flood: River rises | Roads are shut
    wait 2s
    correct 1 flood after r1.1: River bursts banks | Town is cut off
    wait r1.2 1
    crash publisher 1
    order 1 1 5
    wait 10s
    """
  stdout = """
    r1.1 published
    r1.2 orphan finished
    o1.1 accepted
      page 1 v2
        flood: River bursts banks
      page 5 v2
        flood: Town is cut off
    every rule held

    """
  expect play(script) == CommandResult { stdout }
}
