// Rules 1, 5, 6 and 7 on made-up nights. The audit watches each of them for the other rules too.
import /src/networks { Network, Percent }
import /src/simulations { Plan }
import ./plans { events_of, rush, stormy }

type Small = Int where 1 <= it <= 4

test "no rule is broken on any network, and all work gets an answer" (
  seed: u32,
  sizes: [Small; 3],
  chances: [Percent; 4],
  delay_ms: u8,
  loses_publishers: Bool,
) {
  [pages, publishers, plants] = sizes
  [loss, repeats, late, crashes] = chances
  network = Network { loss, repeats, late, delay: Duration.from_ms(delay_ms) }
  plan = Plan { pages, publishers, plants, network, workload: rush(5s, crashes, loses_publishers) }
  events = events_of(plan, seed)
  expect events.count(event => event is :submitted(_))
    == events.count(event => event is :reported(:published(_) | :abandoned(_)) | :orphaned(_, _))
  expect events.count(event => event is :ordered(_))
    == events.count(event => event is :reported(:accepted(_, _) | :failed(_)))
  expect loses_publishers or not events.any(event => event is :orphaned(_, _))
}

test "every story in an accepted edition is of one take" (seed: u32) {
  for event in events_of(stormy, seed) {
    :reported(:accepted(_, edition)) = event else continue
    var takes = Map<Text, Text>()
    for version in edition {
      for story, shown in version.stories {
        number = shown.text.words().get(1) else panic("a text names its take")
        expect takes.get_or_insert(story, number) == number
      }
    }
  }
}

test "with no faults, everything is published and accepted" (seed: u32) {
  plan = Plan { ..stormy, network: networks.healthy, workload: rush(5s, crashes: 0) }
  events = events_of(plan, seed)
  expect not events.any(event => event is :reported(:abandoned(_) | :failed(_)))
  expect events.any(event => event is :reported(:published(_)))
}

test "a stormy night has every outcome, and its seed repeats it" {
  // Plants hardly ever fail unless about half of the messages are lost.
  network = Network { ..stormy.network, loss: 50 }
  plan = Plan { ..stormy, network, workload: rush(120s, crashes: 20) }
  events = events_of(plan, 1)
  expect events.any(event => event is :reported(:published(_)))
  expect events.any(event => event is :reported(:abandoned(_)))
  expect events.any(event => event is :reported(:accepted(_, _)))
  expect events.any(event => event is :reported(:failed(_)))
  expect events.any(event => event is :sent(:to_server(_, :fetch(_, :after(_))), _))
  expect events == events_of(plan, 1) and events != events_of(plan, 2)
}

test "the servers finish some of the lost publishers' revisions, and abandon the others" {
  var outcomes = Set<Bool>()
  for seed in 1..=10 {
    for event in events_of(Plan { ..stormy, workload: rush(loses_publishers: true) }, seed) {
      if event is :orphaned(_, was_finished) { outcomes.add(was_finished) }
    }
  }

  expect outcomes.size == 2
}
