import ./samples { revision }

const flood = revision(1, 1, "flood", [1, 4])
const next_flood = revision(1, 2, "flood", [1, 4])
const budget = revision(2, 1, "budget", [1, 2])

fn says(page: Page, about: Revision, status: Status) -> Message {
  :to_publisher(Answer { id: about.id, page, status })
}

fn reserved(page: Page, holder: Revision) -> Server {
  var server = Server(page)
  expect server.receive(:prepare(holder)) == says(page, holder, :prepared)
  server
}

test "a revision only shows once it's committed, and repeats change nothing" {
  var server = reserved(4, flood)
  expect server.receive(:prepare(flood)) == says(4, flood, :prepared)
  expect server.current.stories.is_empty()

  repeats: List<Request> = [:commit(flood.id), :commit(flood.id), :prepare(flood)]
  for request in repeats { expect server.receive(request) == says(4, flood, :applied) }
  expect server.receive(:abandon(flood.id)) is none
  expect server.current.number == 1 and server.current.stories["flood"].text == "r1.1"
  expect server.reserved_for is none
}

test "a second revision waits for the first" {
  var server = reserved(1, flood)
  expect server.receive(:prepare(budget)) is none
  expect server.receive(:commit(budget.id)) is none
  _ = server.receive(:commit(flood.id))
  expect server.receive(:prepare(budget)) == says(1, budget, :prepared)
}

test "the deciding page abandons a revision that takes too long, for good" {
  var server = reserved(1, flood)
  for _ in 1..40 { expect server.tick() is none }
  expect server.receive(:ask(flood.id, 4)) is none
  expect server.tick() == says(1, flood, :abandoned)

  expect server.receive(:prepare(flood)) == says(1, flood, :abandoned)
  expect server.receive(:commit(flood.id)) == says(1, flood, :abandoned)
  expect server.receive(:ask(flood.id, 4)) == :to_server(4, :abandon(flood.id))
  expect server.current.number == 0
}

test "any other page keeps its reservation, and asks" {
  var server = reserved(4, flood)
  for _ in 0..1000 { expect server.tick() == :to_server(1, :ask(flood.id, 4)) }
  expect server.receive(:abandon(flood.id)) is none
  expect server.reserved_for is none and server.tick() is none
}

test "the deciding page tells an asker to commit, until the publisher has moved on" {
  var server = reserved(1, flood)
  _ = server.receive(:commit(flood.id))
  expect server.receive(:ask(flood.id, 4)) == :to_server(4, :commit(flood.id))

  _ = server.receive(:prepare(next_flood))
  _ = server.receive(:commit(next_flood.id))
  expect server.receive(:ask(flood.id, 4)) == :to_server(4, :abandon(flood.id))
  expect server.receive(:prepare(flood)) is none
  expect server.reserved_for is none and server.current.stories["flood"].text == "r1.2"
}

test "old versions are cleaned up, and a plant that wants one gets the next that's left" {
  var server = Server(1)
  for number in 1..=20 {
    next = revision(1, number, "flood", [1])
    _ = server.receive(:prepare(next))
    _ = server.receive(:commit(next.id))
  }

  expect server.earlier.size == 8 and server.closed.size == 1
  order = OrderId { plant: 1, number: 1 }
  cases: List<(Wanted, Int)> = [(:newest, 20), (:after(19), 20), (:after(14), 15), (:after(3), 12)]
  for (wanted, number) in cases {
    expect server.receive(:fetch(order, wanted)) is some(:to_plant(_, sent))
      and sent.stories["flood"].text == "r1.{number}"
  }

  expect server.receive(:fetch(order, :after(20))) is none
}
