// These tests run the real main on a simulated machine.
import server/scenarios { CommandResult, run_command }

fn with_tool(scene: fn()) { scenarios.run(main, autostart: false, scene) }

test "a night with no rush has just the plants' last orders" with scenarios {
  with_tool(() => {
    expected = """
      last edition
        page 1 v0
        page 2 v0
      revisions  0 published, 0 abandoned
      editions   3 accepted, 0 failed, 0 requests for a page that was behind
      messages   12 sent, 0 lost, 0 repeated
      crashes    0
      every rule held

      """
    expect run_command("--rush 0s --pages 2 --plants 3 --show")
      == CommandResult { stdout: expected }
  })
}

test "the trace agrees with the summary, and only --messages shows messages" with scenarios {
  with_tool(() => {
    plain = run_command("--rush 5s").stdout
    traced = run_command("--rush 5s --trace").stdout
    full = run_command("--rush 5s --messages").stdout
    expect traced.ends_with(plain) and full.ends_with(plain)
    expect plain.contains("revisions  {traced.count(" published\n")} published")
    expect plain.contains("editions   {traced.count(" accepts ")} accepted")
    expect plain.contains(
      " sent, {full.count("lost: ")} lost, {full.count("sent twice: ")} repeated"
    )
    expect not traced.contains("delivered") and full.contains("delivered")
  })
}

test "each of several nights is the one that its seed gives alone" with scenarios {
  with_tool(() => {
    both = run_command("--rush 2s --seed 7 --nights 2 --trace").stdout
    (second, _) = run_command("--rush 2s --seed 8 --trace").stdout.cut_text("revisions  ")
    expect both.starts_with("seed 7\n") and both.contains("seed 8\n{second}revisions  ")
  })
}

test "each night can be run again by the seed that's printed for it" with scenarios {
  with_tool(() => {
    first = each(Int.min_value(), -1, Int.max_value() - 1, Int.max_value())
    (trace, _) =
      run_command("--rush 1s --seed {first} --nights 3 --trace").stdout.cut_text("revisions  ")
    nights = trace.split_text("seed ").list()
    expect nights.size == 4
    for night in nights[1..] {
      (seed, some(lines)) = night.cut('\n') else panic("a seed has a line to itself")
      alone = run_command("--rush 1s --seed {seed} --trace")
      expect alone.stderr == "" and alone.stdout.starts_with("{lines}revisions  ")
    }
  })
}

test "an option that's out of range is refused" with scenarios {
  with_tool(() => {
    result = run_command(
      each(
        "--loss 101",
        "--pages 0",
        "--plants 0",
        "--plants 92337203685477580",
        "--delay=-1s",
        "--what",
      )
    )
    expect result.exit_code == 2 and result.stdout == ""
  })
}

test "a broken rule is reported with its seed, on standard error" with scenarios {
  scenarios.run(
    () => report_broken_rule(7, narration.describe_stall(:never_settled)),
    autostart: false,
    () => {
      stderr = "pressrun: a rule was broken with seed 7: the cluster didn't settle once the faults had stopped\n"
      expect run_command("") == CommandResult { exit_code: 1, stderr }
    },
  )
}

test "each option goes to its own part of the plan" {
  options = Options {
    pages: 1,
    publishers: 2,
    plants: 3,
    rush: 4s,
    loss: 5,
    repeats: 6,
    late: 7,
    delay: 8ms,
    crashes: 9,
    lose_publishers: true,
    trace: false,
    messages: false,
    show: false,
  }

  network = Network { loss: 5, repeats: 6, late: 7, delay: 8ms }
  expect options.plan() == Plan {
    pages: 1,
    publishers: 2,
    plants: 3,
    rush: 4s,
    network,
    crashes: 9,
    loses_publishers: true,
  }
}

test "the summary counts every kind of outcome that the trace shows" with scenarios {
  with_tool(() => {
    out = run_command(
      "--rush 20s --nights 6 --loss 60 --crashes 10 --lose-publishers --messages"
    ).stdout
    counts = [
      " published\n", "reports r", "was finished\n", "was abandoned\n", " accepts ", " failed\n",
      "lost: ", "sent twice: ", " sent: ", " crashes\n",
    ].map(words => out.count(words))
    [published, reported, finished, abandoned, accepted, failed, lost, twice, once, crashes] =
      counts else panic("there are ten")
    refetches =
      out.lines().count(line => line.contains("version after") and not line.contains("delivered"))
    expect counts.all(count => count > 0) and reported > published and refetches > 0
    summary = """
      revisions  {published} published, {reported - published} abandoned
      orphans    {finished} finished, {abandoned} abandoned
      editions   {accepted} accepted, {failed} failed, {refetches} requests for a page that was behind
      messages   {lost + once + twice} sent, {lost} lost, {twice} repeated
      crashes    {crashes}
      every rule held

      """
    expect out.last_bytes(summary.size) == summary
  })
}

test "--show prints the last edition that was accepted" with scenarios {
  with_tool(() => {
    lines = run_command("--rush 5s --trace --show").stdout.lines()
    accepted =
      lines.last_where(line => line.contains(" accepts ")) else panic("each plant gets one")
    shown = lines.filter(line => line.starts_with("  page ")).map(line => line.trim())
    expect shown.size == 6 and accepted.ends_with(": {shown.join(", ")}")
  })
}
