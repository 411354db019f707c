// The command: it simulates some nights at the paper, and says what happened.
import cli
import io
import ./audits { Violation }
import ./narration
import ./networks { Network, Percent }
import ./scripts { Mistake, Sizes }
import ./simulations { Count, Plan, Rush, Stall, Workload }
import ./summaries { Outcomes, Summary, Tally }
import ./versions { Version }

// Simulates publishers, page servers and print plants on an unreliable network, and checks that no
// plant ever accepts half of a revision.
data Options {
  seed: Int = 1,           // the same seed always gives the same night
  nights: Count = 1,       // run this many nights, with one seed after another
  pages: Count = 6,        // pages in the paper, each on its own server
  publishers: Count = 3,   // nodes that send out revisions
  plants: Count = 2,       // nodes that fetch editions
  rush: Duration = 60s,    // how long the work and the faults go on, in simulated time
  loss: Percent = 10,      // percent of messages that are lost
  repeats: Percent = 10,   // percent of the rest that arrive twice
  late: Percent = 2,       // percent that are held up for as much as 10s more
  delay: Duration = 40ms,  // the longest that any other message takes, during the rush
  crashes: Percent = 3,    // each node's average crashes for every 100s that it's up
  lose_publishers: Bool,   // a publisher that crashes never restarts
  script: cli.File?,       // play this file's work and faults, in place of the made-up rush
  trace: Bool,             // print each revision, order, report and crash
  messages: Bool,          // print those, and each message too
  show: Bool,              // print each night's last edition
}

Options is cli.Cli

fn Options.read_workload(self) -> Workload {
  file = @script
    else return :rush(Rush { length: @rush, crashes: @crashes, loses_publishers: @lose_publishers })

  sizes = Sizes { pages: @pages, publishers: @publishers, plants: @plants }
  :script(scripts.parse(io.read_text(file.path()), sizes))
}

fn Options.read_plan(self) -> Plan {
  Plan {
    pages: @pages,
    publishers: @publishers,
    plants: @plants,
    network: Network { loss: @loss, repeats: @repeats, late: @late, delay: @delay },
    workload: @read_workload(),
  }
}

fn run_night(options: Options, plan: Plan, seed: Int, edit summary: any Summary) {
  var last_edition = List<Version>()
  if options.nights > 1
      and (summary.is_nightly() or options.trace or options.messages or options.show) {
    Console.print("seed {seed}")
  }

  simulations.run(plan, seed, (time, event) => {
    summary.add(event)
    if options.messages or (options.trace and event is not :sent(_, _) | :delivered(_)) {
      Console.print(narration.trace_line(time, event))
    }

    if options.show and event is :reported(:accepted(_, edition)) { last_edition = edition }
  })

  for line in summary.end_night() { Console.print(line) }
  if options.show {
    Console.print("last edition")
    for line in narration.edition_lines(last_edition) { Console.print(line) }
  }
}

// Says why a night failed, and returns the exit code.
fn report_broken_rule(seed: Int, reason: Str) -> u8 {
  io.print_error("pressrun: a rule was broken with seed {seed}: {reason}")
  1
}

fn print_verdict(closing_lines: [Text]) {
  for line in closing_lines { Console.print(line) }
  Console.print("every rule held")
}

// Returns the exit code.
fn run_nights(options: Options, plan: Plan, take summary: any Summary) -> u8 {
  claim simulations.run never failed or result == 1
  claim result != 0 or print_verdict called
  claim before print_verdict(_) {
    simulations.run never failed and simulations.run.calls.size == options.nights
  }

  for night in 0..options.nights {
    seed = options.seed +% night  // It wraps, so that --seed accepts every night's.
    run_night(options, plan, seed, edit summary) catch problem {
      reason = match problem {
        Violation(violation) => narration.describe_violation(violation)
        Stall(stall) => narration.describe_stall(stall)
      }

      return report_broken_rule(seed, reason)
    }
  }

  print_verdict(summary.closing_lines())
  0
}

fn main() -> u8 {
  // A correct cluster never fails a night, so no test of the command could show these.
  claim simulations.run never failed or result == 1
  claim result != 0 or print_verdict called or cli.read<Options> failed _
  claim before print_verdict(_) {
    simulations.run never failed
      and any cli.read<Options> returned options { simulations.run.calls.size == options.nights }
  }

  options = cli.read<Options>("pressrun") catch e { return cli.report(e) }
  plan = options.read_plan() catch e {
    return match e {
      io.Error(reason) => io.report(2, "pressrun: {reason}")
      Mistake(mistake) =>
        io.report(2, "pressrun: line {mistake.line_number}: {mistake.problem.message}")
    }
  }

  match plan.workload {
    :rush(_) => run_nights(options, plan, Tally())
    :script(script) => run_nights(options, plan, Outcomes(script))
  }
}
