// Plans for the tests of whole nights, and the events that they lead to.
import /src/networks { Network, Percent }
import /src/simulations { Event, Plan, Rush, Workload }

// What's left out is as on a stormy night.
pub fn rush(
  length: Duration = 20s,
  crashes: Percent = 10,
  loses_publishers: Bool = false,
) -> Workload {
  :rush(Rush { length, crashes, loses_publishers })
}

pub const stormy = Plan {
  pages: 4,
  publishers: 3,
  plants: 2,
  network: Network { loss: 15, repeats: 15, late: 5, delay: 40ms },
  workload: rush(),
}

pub const quiet = Plan {
  pages: 2,
  publishers: 1,
  plants: 1,
  network: networks.healthy,
  workload: rush(0s, crashes: 0),
}

pub fn timed_events_of(plan: Plan, seed: Int) -> List<(Duration, Event)> {
  var events = List<(Duration, Event)>()
  simulations.run(plan, seed, (time, event) => events.push((time, event)))
  events
}

pub fn events_of(plan: Plan, seed: Int) -> List<Event> {
  timed_events_of(plan, seed).map(((_, event)) => event)
}
