// When each of a script's steps takes effect, and for how long.
import /src/networks { Network }
import /src/samples { revision }
import /src/scripts { Step }
import /src/simulations { Event, Plan }
import ./plans { events_of, quiet, stormy, timed_events_of }

const no_delay = Network { ..networks.healthy, delay: 1ms }

// Plays the lines after `story flood 1 2`. Unless it's told otherwise, each message takes 1 ms.
fn scripted(lines: Str, network: Network = no_delay) -> List<(Duration, Event)> {
  script = scripts.parse("story flood 1 2\n{lines}", scripts.Sizes {
    pages: 2,
    publishers: 1,
    plants: 1,
  }) catch mistake {
    panic("line {mistake.line_number} is wrong")
  }

  timed_events_of(Plan { ..quiet, network, workload: :script(script) }, 1)
}

fn times_of(events: [(Duration, Event)], is_wanted: fn(Event) -> Bool) -> List<Duration> {
  events.filter(((_, event)) => is_wanted(event)).map(((time, _)) => time)
}

fn length_of(lines: Str) -> Duration { times_of(scripted(lines), event => event is :calmed)[0] }

// Page 1 applies a correction with its fifth message, and page 2 with its seventh.
test length_of {
  "correct 1 flood: a|b\norder 1 1\ncrash plant 1\ncut server 1 server 2" => 0s
  "wait 2s\nwait 250ms"               => 2250ms
  "correct 1 flood: a|b\nwait r1.1 1" => 5ms
  "correct 1 flood: a|b\nwait r1.1 2" => 7ms
  "correct 1 flood: a|b\ncorrect 1 flood: a|b\nwait 1s\nwait r1.1 2" => 1s
  "crash publisher 1\ncorrect 1 flood: a|b\nwait 1s\nwait r1.1 1" => 61s
  "crash server 1\ncrash server 2\ncrash plant 1\ncrash publisher 1\nwait 1s" => 1s
}

test "work starts at the moment that its node is up and free" {
  events = scripted("""
    crash plant 1
    order 1 1
    order 1 2
    correct 1 flood: a|b
    correct 1 flood: c|d
    wait 1s
    restart plant 1
    wait 1s
    """)
  expect times_of(events, event => event is :submitted(_)) == [0s, 8ms]
  expect times_of(events, event => event is :ordered(_)) == [1s, 1002ms, 2s]
}

test "a cut drops what would arrive during it, either way, whenever that was sent" {
  link = each("plant 1 server 1", "server 1 plant 1")
  repeating = Network { ..no_delay, repeats: 100 }
  for time in ["0s", "1500us"] {
    events = scripted("order 1 1\nwait {time}\ncut {link}\nwait 6s", repeating)
    expect events.any(((_, event)) => event is :reported(:failed(_)))
  }

  mended = scripted("cut plant 1 server 1\norder 1 1\nmend {link}\nwait 1s")
  elsewhere = scripted("cut {link}\norder 1 2\nwait 1s")
  for events in [mended, elsewhere] {
    expect times_of(events, event => event is :reported(:accepted(_, _)))[0] == 2ms
  }
}

test "a needless crash, restart, cut or mend changes nothing" {
  start = "correct 1 flood: a|b\norder 1 1 2\ncrash server 2\ncut server 1 plant 1\nwait 150ms"
  needless = each(
    "crash server 2",
    "restart publisher 1",
    "restart plant 1",
    "cut plant 1 server 1",
    "mend server 1 server 2",
  )
  end = "wait 1s\nrestart server 2\nmend server 1 plant 1\nwait 1s"
  expect scripted("{start}\n{needless}\n{end}", stormy.network)
    == scripted("{start}\n{end}", stormy.network)
}

test "crashes that take no time don't hurry a node's clock" {
  blinks = "crash plant 1\nrestart plant 1\n".repeat(60)
  events = scripted("crash server 1\norder 1 1\n{blinks}wait 6s")
  expect times_of(events, event => event is :reported(:failed(_))) is [time] and 4900ms < time <= 5s
}

test "the network's faults last as long as the script, and then the remaining work is done" {
  work = "correct 1 flood: a|b\norder 1 2 1\n".repeat(4000)
  lines = "crash server 2\ncrash plant 1\ncut publisher 1 server 1\n{work}wait 1s"
  events = scripted(lines, Network { ..no_delay, loss: 100 })
  for (time, event) in events {
    if event is :sent(_, copies) {
      expect copies == if time < 1s { 0 } else { 1 }
    }
  }

  expect events.count(((_, event)) => event is :reported(:published(_))) == 4000
  expect events.count(((_, event)) => event is :reported(:accepted(_, _))) == 4001
}

test "a night waits for the orphan of a long story to time out" {
  pages = List.filled_by(40, index => index + 1)
  script: List<Step> = [:work(:correct(revision(1, 1, "flood", pages))), :crash(:publisher(1))]
  events = events_of(Plan { ..quiet, pages: 40, workload: :script(script) }, 1)
  expect events.last() is some(:orphaned(_, false))
}
