// Plans for the tests of whole nights, and the events that they lead to.
import /src/networks { Network }
import /src/simulations { Event, Plan }

pub const stormy = Plan {
  pages: 4,
  publishers: 3,
  plants: 2,
  rush: 20s,
  network: Network { loss: 15, repeats: 15, late: 5, delay: 40ms },
  crashes: 10,
  loses_publishers: false,
}

pub const quiet = Plan {
  pages: 2,
  publishers: 1,
  plants: 1,
  rush: 0s,
  network: networks.healthy,
  crashes: 0,
  loses_publishers: false,
}

pub fn timed_events_of(plan: Plan, seed: Int) -> List<(Duration, Event)> {
  var events = List<(Duration, Event)>()
  simulations.run(plan, seed, (time, event) => events.push((time, event)))
  events
}

pub fn events_of(plan: Plan, seed: Int) -> List<Event> {
  timed_events_of(plan, seed).map(((_, event)) => event)
}
