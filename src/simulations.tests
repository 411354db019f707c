import ./audits { Violation }
import ./messages { OrderId }
import ./samples { correction, revision }

const stormy = Plan {
  pages: 4,
  publishers: 3,
  plants: 2,
  rush: 20s,
  network: Network { loss: 15, repeats: 15, late: 5, delay: 40ms },
  crashes: 10,
  loses_publishers: false,
}

fn events_of(plan: Plan, seed: i128) -> List<Event> {
  var events = List<Event>()
  run(plan, seed, (_, event) => events.push(event))
  events
}

type Small = Int where 1 <= it <= 4

test "no rule is broken on any network, and all work gets an answer" (
  seed: u32,
  sizes: [Small; 3],
  chances: [Percent; 4],
  delay_ms: u8,
  loses_publishers: Bool,
) {
  [pages, publishers, plants] = sizes
  [loss, repeats, late, crashes] = chances
  network = Network { loss, repeats, late, delay: Duration.from_ms(delay_ms) }
  plan = Plan { pages, publishers, plants, rush: 5s, network, crashes, loses_publishers }
  events = events_of(plan, seed)
  expect events.count(event => event is :submitted(_))
    == events.count(event => event is :reported(:published(_) | :abandoned(_)) | :orphaned(_, _))
  expect events.count(event => event is :ordered(_))
    == events.count(event => event is :reported(:accepted(_, _) | :failed(_)))
  expect loses_publishers or not events.any(event => event is :orphaned(_, _))
}

test "every story in an accepted edition is of one take" (seed: u32) {
  for event in events_of(stormy, seed) {
    :reported(:accepted(_, edition)) = event else continue
    var takes = Map<Text, Text>()
    for version in edition {
      for story, text in version.stories {
        number = text.words().get(1) else panic("a text names its take")
        expect takes.get_or_insert(story, number) == number
      }
    }
  }
}

test "with no faults, everything is published and accepted" (seed: u32) {
  events = events_of(Plan { ..stormy, rush: 5s, network: networks.healthy, crashes: 0 }, seed)
  expect not events.any(event => event is :reported(:abandoned(_) | :failed(_)))
  expect events.any(event => event is :reported(:published(_)))
}

test "a stormy night has every outcome, and its seed repeats it" {
  // Plants hardly ever fail unless about half of the messages are lost.
  plan = Plan { ..stormy, rush: 120s, crashes: 20, network: Network { ..stormy.network, loss: 50 } }
  events = events_of(plan, 1)
  expect events.any(event => event is :reported(:published(_)))
  expect events.any(event => event is :reported(:abandoned(_)))
  expect events.any(event => event is :reported(:accepted(_, _)))
  expect events.any(event => event is :reported(:failed(_)))
  expect events.any(event => event is :sent(:to_server(_, :fetch(_, :after(_))), _))
  expect events == events_of(plan, 1) and events != events_of(plan, 2)
}

test "the servers finish some of the lost publishers' revisions, and abandon the others" {
  var outcomes = Set<Bool>()
  for seed in 1..=10 {
    for event in events_of(Plan { ..stormy, loses_publishers: true }, seed) {
      if event is :orphaned(_, was_finished) { outcomes.add(was_finished) }
    }
  }

  expect outcomes.size == 2
}

// A correct cluster never fails a night, so the rest of this file tampers with one before it
// starts.
const quiet = Plan {
  pages: 2,
  publishers: 1,
  plants: 1,
  rush: 0s,
  network: networks.healthy,
  crashes: 0,
  loses_publishers: false,
}

const flood = revision(1, 1, "flood", [1, 2])

fn Night.finish(edit self) {
  @play((_, _) => {})
}

// Delivers the messages that this many steps lead to, and loses the rest. The audit sees none of
// it.
fn Night.relay(edit self, steps: Int) {
  for _ in 0..steps {
    ticket = @cluster.in_flight.keys().min() else panic("there's another step")
    _ = @cluster.deliver(ticket)
    @cluster.discard(ticket)
  }

  for ticket in @cluster.in_flight.keys() { @cluster.discard(ticket) }
}

// The node gets no more ticks, though it still gets its messages.
fn Night.stop_clock(edit self, stopped: Node) {
  @agenda = Heap()
  for node in @cluster.nodes() {
    if node != stopped { @schedule(tick_interval, :tick(node)) }
  }
}

// The publisher has `flood` pending, and this many of its messages have arrived.
fn with_flood(steps: Int, plan: Plan = quiet) -> Night {
  var night = Night(plan, 1)
  _ = night.cluster.submit(1, flood.correction)
  night.audit.note_revision(flood)
  night.relay(steps)
  night
}

fn Night.lose_publisher(edit self) {
  @plan.loses_publishers = true
  @down.add(:publisher(1))
  @stop_clock(:publisher(1))
}

test "the tampering alone breaks no rule" {
  var night = with_flood(each(0..=5))
  if each(true, false) { night.lose_publisher() }
  expect night.finish() succeeds
}

test "a page that says what nobody wrote fails the night" {
  var night = with_flood(0)
  night.audit = Audit(2)
  expect night.finish() fails Violation.wrong_text(1)
}

test "a revision that's reported as published too soon fails the night" {
  var night = with_flood(0)
  night.audit.note_revision(revision(1, 1, "flood", [1, 2, 3]))
  var events = List<Event>()
  expect night.play((_, event) => events.push(event)) fails Violation.incomplete(flood.id)

  // The trace goes right up to the broken rule.
  expect events.last() == :reported(:published(flood))
}

test "a second report of an abandoned revision fails the night" {
  var night = with_flood(1)
  for _ in 0..40 { _ = night.cluster.tick(:server(1)) }
  night.relay(0)
  night.audit.check_report(:abandoned(flood))
  expect night.finish() fails Violation.reported_twice(flood.id)
}

test "an edition or a failure that nobody ordered fails the night" {
  var night = Night(quiet, 1)
  _ = night.cluster.order(1, [1])
  if each(true, false) {
    for _ in 1..plants.patience { _ = night.cluster.tick(:plant(1)) }
  }

  night.relay(0)
  expect night.finish() fails Violation.not_ordered(OrderId { plant: 1, number: 1 })
}

test "an order that's never answered fails the night" {
  var night = Night(quiet, 1)
  id = OrderId { plant: 1, number: 99 }
  night.audit.note_order(Order { id, pages: [1] })
  expect night.finish() fails Violation.unanswered(id)
}

test "a revision that's left half applied fails the night, though nobody reports or fetches it" {
  var night = with_flood(5)
  night.lose_publisher()
  night.audit.note_revision(revision(1, 1, "flood", [1, 2, 3]))
  expect night.finish() fails Violation.incomplete(flood.id)
}

test "a page that stays reserved fails the night" {
  var night = with_flood(3)
  night.lose_publisher()
  night.agenda = Heap()
  night.schedule(tick_interval, :tick(:server(each(1, 2))))
  expect night.finish() fails Stall.never_settled
}

test "a publisher that's up and never reports fails the night" {
  var night = with_flood(0)
  night.stop_clock(:publisher(1))
  expect night.finish() fails Stall.never_settled
}

test "a plant that never answers fails the night" {
  var night = Night(quiet, 1)
  _ = night.cluster.order(1, [1])
  night.relay(0)
  night.stop_clock(:plant(1))
  expect night.finish() fails Stall.never_settled
}

test "a night isn't over while a message is on its way, or a node has yet to restart" {
  var night = Night(quiet, 1)
  if each(true, false) {
    night.down.add(night.cluster.nodes()[each(0..4)])
  } else {
    _ = night.cluster.order(1, [1])
    for _ in 0..plants.patience { _ = night.cluster.tick(:plant(1)) }
  }

  expect night.finish() fails Stall.never_settled
}

test "a plant that gives up on its last order fails the night" {
  var night = Night(quiet, 1)
  for _ in 0..plants.patience { night.schedule(0s, :tick(:plant(1))) }
  expect night.finish() fails Stall.last_order_failed
}
