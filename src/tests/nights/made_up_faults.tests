// A rush's faults have to be real, and to stop when it does, or a night would show nothing.
import /src/clusters { Cluster, Node }
import /src/messages { Message, Order, OrderId, Request }
import /src/networks { Network }
import /src/simulations { Event, Plan }
import ./plans { events_of, quiet, rush, stormy, timed_events_of }

// The messages that were sent in the same step as this event.
fn sent_after(events: [Event], index: Int) -> List<Message> {
  var messages = List<Message>()
  for event in events[index + 1..] {
    :sent(message, _) = event else break
    messages.push(message)
  }

  messages
}

test "a publisher or a plant that crashes loses its progress, and starts its work over" {
  events = events_of(Plan { ..stormy, workload: rush(60s, crashes: 30) }, 1)
  var opening = Map<Node, List<Message>>(), started_over = Set<Node>()
  for index, event in events {
    match event {
      :submitted(revision) => opening[:publisher(revision.id.publisher)] = [
        :to_server(revision.deciding_page(), :prepare(revision)),
      ]
      :ordered(order) => opening[:plant(order.id.plant)] =
        order.pages.map(page => Message.to_server(page, :fetch(order.id, :newest)))
      :reported(:published(revision) | :abandoned(revision)) => {
        opening.swap_remove(:publisher(revision.id.publisher))
      }
      :reported(:accepted(order, _) | :failed(order)) => opening.swap_remove(:plant(order.id.plant))
      :restarted(node) => if opening.get(node) is some(expected) {
        // It may crash again at once, or be out of time.
        if events[index + 1] is :crashed(_) | :reported(:failed(_)) { continue }
        expect sent_after(events, index).first_items(expected.size) == expected
        started_over.add(node)
      }
      else => {}
    }
  }

  expect started_over.size == stormy.publishers + stormy.plants
}

// Returns none for a decision, which doesn't name its sender.
fn sender(message: Message) -> Node? {
  match message {
    :to_publisher(answer) => :server(answer.page)
    :to_plant(_, version) => :server(version.page)
    :to_server(_, :ask(_, asker)) => :server(asker)
    :to_server(_, :prepare(revision)) => :publisher(revision.id.publisher)
    :to_server(_, :fetch(order, _)) => :plant(order.plant)
    :to_server(_, :commit(_) | :abandon(_) | :refuse(_)) => none
  }
}

test "a node that's down hears and says nothing, and is back in 3 s unless it's lost" {
  loses_publishers = each(true, false)
  plan = Plan { ..stormy, workload: rush(crashes: 30, loses_publishers: loses_publishers) }
  var down_since = Map<Node, Duration>(), longest = 0s
  for (time, event) in timed_events_of(plan, 1) {
    match event {
      :crashed(node) => expect down_since.put(node, time) is none
      :restarted(node) => {
        longest = max(longest, time - (down_since.swap_remove(node) else panic("it had crashed")))
        expect not (loses_publishers and node is :publisher(_))
      }
      :delivered(message) => expect not down_since.has(clusters.recipient(message))
      :sent(message, _) => if sender(message) is some(node) { expect not down_since.has(node) }
      else => {}
    }
  }

  expect 2500ms < longest <= 3s
  expect down_since.size == if loses_publishers { stormy.publishers } else { 0 }
}

test "each kind of node crashes as often as the plan says" {
  // With 1.5 s of downtime for every 5 s that it's up, a node crashes about 46 times in 300 s.
  network = Network { ..networks.healthy, loss: 100 }
  events = events_of(Plan { ..quiet, network, workload: rush(300s, crashes: 20) }, 1)
  for node in Cluster(2, 1, 1).nodes() {
    expect 30 < events.count(event => event == :crashed(node)) < 62
  }
}

test "every copy of a message is delivered, and the faults stop when the rush does" {
  var copies_sent = List<Int>(), delivered = 0, calmed_at: Duration? = none
  for (time, event) in timed_events_of(Plan { ..stormy, workload: rush(crashes: 0) }, 1) {
    match event {
      :sent(_, copies) => {
        expect calmed_at is none or copies == 1
        copies_sent.push(copies)
      }
      :delivered(_) => delivered += 1
      :calmed => calmed_at = time
      else => {}
    }
  }

  expect copies_sent.has(0) and copies_sent.has(2) and delivered == copies_sent.sum()
  expect calmed_at == 20s
}

test "no node crashes after a rush that ends between two steps" {
  events = timed_events_of(Plan { ..quiet, workload: rush(1ms, crashes: 100) }, 24)
  expect events.first() == (1ms, :calmed)
}

test "the rush lasts just as long as the plan says, and has all the faults and corrections" (
  seed: u32,
  rush_ms: u8,
) {
  length = Duration.from_ms(rush_ms)
  events = timed_events_of(Plan { ..stormy, workload: rush(length, crashes: 100) }, seed)
  expect events.has((length, :calmed))
  expect events.map(((time, _)) => time).is_sorted()
  for (time, event) in events {
    if event is :crashed(_) | :submitted(_) | :sent(_, 0 | 2) { expect time < length }
  }
}

test "a late message really is held up, for longer than any node would wait" {
  network = Network { ..networks.healthy, late: 20 }
  var last_sent = Map<Request, Duration>(), longest = 0s
  for (time, event) in timed_events_of(Plan { ..stormy, network, workload: rush(crashes: 0) }, 1) {
    if event is :sent(:to_server(_, request), _) { last_sent[request] = time }
    if event is :delivered(:to_server(_, request)) {
      longest = max(longest, time - last_sent[request])
    }
  }

  expect 6s < longest <= 10s + network.delay
}

test "with no answers, a plant asks every 100 ms and gives up after 5 s" {
  network = Network { ..networks.healthy, loss: 100 }
  plan = Plan { ..quiet, pages: 1, network, workload: rush(10s, crashes: 0) }
  events = timed_events_of(plan, 1)
  (ordered_at, _) = events.first_where(((_, event)) => event is :ordered(_)) else panic("it's busy")
  id = OrderId { plant: 1, number: 1 }
  fetch = Event.sent(:to_server(1, :fetch(id, :newest)), 0)
  asked_at = events.filter(((_, event)) => event == fetch).map(((time, _)) => time - ordered_at)
  expect asked_at == List.filled_by(50, index => 100ms * index)
  expect events.has((ordered_at + 5s, :reported(:failed(Order { id, pages: [1] }))))
}
