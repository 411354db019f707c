// A correct cluster never fails a night, so these tests tamper with one before it starts. The tests
// of nights that are left alone are in tests/nights/.
import ./audits { Violation }
import ./messages { OrderId }
import ./samples { flood, long_flood }
import ./tests/nights/plans { quiet }

const four_pages = Plan { ..quiet, pages: 4 }
const flood_id = RevisionId { publisher: 1, number: 1 }

fn new_night(plan: Plan = quiet) -> Night { Night(plan, random.new(1)) }

// Plays a rush that takes no time, and so needs no layout, and then closes the night.
fn Night.watch(edit self, observe: fn(Duration, Event)) { @play(quiet.workload, [], observe) }

fn Night.finish(edit self) {
  @watch((_, _) => {})
}

// Delivers the messages that this many steps lead to, and loses the rest. The audit sees none of
// it.
fn Night.relay(edit self, steps: Int) {
  for _ in 0..steps {
    ticket = @cluster.in_flight.keys().min() else panic("there's another step")
    _ = @cluster.deliver(ticket)
    @cluster.discard(ticket)
  }

  for ticket in @cluster.in_flight.keys() { @cluster.discard(ticket) }
}

// The node gets no more ticks, though it still gets its messages.
fn Night.stop_clock(edit self, stopped: Node) {
  @agenda = Heap()
  for node in @cluster.nodes() {
    if node != stopped { @schedule(tick_interval, :tick(node)) }
  }
}

// The publisher has `flood` pending, and this many of its messages have arrived.
fn with_flood(steps: Int) -> Night {
  var night = new_night(four_pages)
  _ = night.cluster.submit(1, flood().correction)
  night.audit.note_revision(flood())
  night.relay(steps)
  night
}

fn Night.lose_publisher(edit self) {
  @down.add(:publisher(1))
  @lost.add(:publisher(1))
  @stop_clock(:publisher(1))
}

test "the tampering alone breaks no rule" {
  var night = with_flood(each(0..=5))
  if each(true, false) { night.lose_publisher() }
  expect night.finish() succeeds
}

test "an orphan is finished just if its commit had arrived" {
  steps = each(0..=5)
  var night = with_flood(steps), events = List<Event>()
  night.lose_publisher()
  night.watch((_, event) => events.push(event))
  expect events.last() == :orphaned(flood(), steps == 5)
}

test "a page that says what nobody wrote fails the night" {
  var night = with_flood(0)
  night.audit = Audit(4)
  expect night.finish() fails Violation.wrong_text(1)
}

test "a revision that's reported as published too soon fails the night" {
  var night = with_flood(0)
  night.audit.note_revision(long_flood())
  var events = List<Event>()
  expect night.watch((_, event) => events.push(event)) fails Violation.incomplete(flood_id)

  // The trace goes right up to the broken rule.
  expect events.last() == :reported(:published(flood()))
}

test "a second report of an abandoned revision fails the night" {
  var night = with_flood(1)
  for _ in 0..40 { _ = night.cluster.tick(:server(1)) }
  night.relay(0)
  night.audit.check_report(:abandoned(flood()))
  expect night.finish() fails Violation.reported_twice(flood_id)
}

test "an edition or a failure that nobody ordered fails the night" {
  var night = new_night()
  _ = night.cluster.order(1, [1])
  if each(true, false) {
    for _ in 1..plants.patience { _ = night.cluster.tick(:plant(1)) }
  }

  night.relay(0)
  expect night.finish() fails Violation.not_ordered(OrderId { plant: 1, number: 1 })
}

test "an order that's never answered fails the night" {
  var night = new_night()
  id = OrderId { plant: 1, number: 99 }
  night.audit.note_order(Order { id, pages: [1] })
  expect night.finish() fails Violation.unanswered(id)
}

test "a revision that's left half applied fails the night, though nobody reports or fetches it" {
  var night = with_flood(5)
  night.lose_publisher()
  night.audit.note_revision(long_flood())
  expect night.finish() fails Violation.incomplete(flood_id)
}

test "a page that stays reserved fails the night" {
  var night = with_flood(3)
  night.lose_publisher()
  night.agenda = Heap()
  night.schedule(tick_interval, :tick(:server(each(1, 4))))
  expect night.finish() fails Stall.never_settled
}

test "a publisher that's up and never reports fails the night" {
  var night = with_flood(0)
  night.stop_clock(:publisher(1))
  expect night.finish() fails Stall.never_settled
}

test "a plant that never answers fails the night" {
  var night = new_night()
  _ = night.cluster.order(1, [1])
  night.relay(0)
  night.stop_clock(:plant(1))
  expect night.finish() fails Stall.never_settled
}

test "a night isn't over while a message is on its way, or a node has yet to restart" {
  var night = new_night()
  if each(true, false) {
    night.down.add(night.cluster.nodes()[each(0..4)])
  } else {
    _ = night.cluster.order(1, [1])
    for _ in 0..plants.patience { _ = night.cluster.tick(:plant(1)) }
  }

  expect night.finish() fails Stall.never_settled
}

test "a plant that gives up on its last order fails the night" {
  var night = new_night()
  for _ in 0..plants.patience { night.schedule(0s, :tick(:plant(1))) }
  expect night.finish() fails Stall.last_order_failed
}
