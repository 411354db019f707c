// These tests run the real main on a simulated machine.
import server/scenarios { CommandResult, run_command }

fn with_tool(scene: fn()) { scenarios.run(main, autostart: false, scene) }

test "a night with no rush has just the plants' last orders" with scenarios {
  with_tool(() => {
    expected = """
      last edition
        page 1 v0
        page 2 v0
      revisions  0 published, 0 abandoned
      editions   3 accepted, 0 failed, 0 requests for a page that was behind
      messages   12 sent, 0 lost, 0 repeated
      crashes    0
      every rule held

      """
    expect run_command("--rush 0s --pages 2 --plants 3 --show")
      == CommandResult { stdout: expected }
  })
}

test "the trace agrees with the summary, and only --messages shows messages" with scenarios {
  with_tool(() => {
    plain = run_command("--rush 5s").stdout
    traced = run_command("--rush 5s --trace").stdout
    full = run_command("--rush 5s --messages").stdout
    expect traced.ends_with(plain) and full.ends_with(plain)
    expect plain.contains("revisions  {traced.count(" published\n")} published")
    expect plain.contains("editions   {traced.count(" accepts ")} accepted")
    expect plain.contains(
      " sent, {full.count("lost: ")} lost, {full.count("sent twice: ")} repeated"
    )
    expect not traced.contains("delivered") and full.contains("delivered")
  })
}

test "each of several nights is the one that its seed gives alone" with scenarios {
  with_tool(() => {
    both = run_command("--rush 2s --seed 7 --nights 2 --trace").stdout
    (second, _) = run_command("--rush 2s --seed 8 --trace").stdout.cut_text("revisions  ")
    expect both.starts_with("seed 7\n") and both.contains("seed 8\n{second}revisions  ")
  })
}

test "an option that's out of range is refused" with scenarios {
  with_tool(() => {
    result = run_command(
      each(
        "--loss 101",
        "--pages 0",
        "--plants 0",
        "--plants 92337203685477580",
        "--delay=-1s",
        "--what",
      )
    )
    expect result.exit_code == 2 and result.stdout == ""
  })
}
