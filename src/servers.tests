import ./revisions { Base }
import ./samples { based_on, budget, flood, long_flood, next_flood, revision, with_home }

fn says(page: Page, about: Revision, status: Status) -> List<Message> {
  [:to_publisher(Answer { id: about.id, page, status })]
}

fn reserved(page: Page, holder: Revision) -> Server {
  var server = Server(page)
  expect server.receive(:prepare(holder)) == says(page, holder, :prepared)
  server
}

// Rules 3, 4 and 5: reserving, committing and timing out.

test "a revision only shows once it's committed, and repeats change nothing" {
  var server = reserved(4, flood())
  expect server.receive(:prepare(flood())) == says(4, flood(), :prepared)
  expect server.current.stories.is_empty()

  repeats: List<Request> = [:commit(flood().id), :commit(flood().id), :prepare(flood())]
  for request in repeats { expect server.receive(request) == says(4, flood(), :applied) }
  expect server.receive(:abandon(flood().id)) == []
  expect server.current.number == 1 and server.current.stories["flood"].text.value == "r1.1"
  expect server.reserved_for is none
}

test "a second revision waits for the first" {
  var server = reserved(1, flood())
  expect server.receive(:prepare(budget())) == []
  expect server.receive(:commit(budget().id)) == []
  _ = server.receive(:commit(flood().id))
  expect server.receive(:prepare(budget())) == says(1, budget(), :prepared)
}

test "the deciding page abandons a revision that takes too long, for good" {
  var server = reserved(1, flood())
  for _ in 1..40 { expect server.tick() == [] }
  expect server.receive(:ask(flood().id, 4)) == []
  expect server.tick() == says(1, flood(), :abandoned)

  expect server.receive(:prepare(flood())) == says(1, flood(), :abandoned)
  expect server.receive(:commit(flood().id)) == says(1, flood(), :abandoned)
  expect server.receive(:ask(flood().id, 4)) == [:to_server(4, :abandon(flood().id))]
  expect server.current.number == 0
}

test "any other page keeps its reservation, and asks" {
  var server = reserved(4, flood())
  for _ in 0..1000 { expect server.tick() == [:to_server(1, :ask(flood().id, 4))] }
  expect server.receive(:abandon(flood().id)) == []
  expect server.reserved_for is none and server.tick() == []
}

test "the deciding page tells an asker to commit, until the publisher has moved on" {
  var server = reserved(1, flood())
  _ = server.receive(:commit(flood().id))
  expect server.receive(:ask(flood().id, 4)) == [:to_server(4, :commit(flood().id))]

  _ = server.receive(:prepare(next_flood()))
  _ = server.receive(:commit(next_flood().id))
  expect server.receive(:ask(flood().id, 4)) == [:to_server(4, :abandon(flood().id))]
  expect server.receive(:prepare(flood())) == []
  expect server.reserved_for is none and server.current.stories["flood"].text.value == "r1.2"
}

test "old versions are cleaned up, and a plant that wants one gets the next that's left" {
  var server = Server(1)
  for number in 1..=20 {
    next = revision(1, number, "flood", [1])
    _ = server.receive(:prepare(next))
    _ = server.receive(:commit(next.id))
  }

  expect server.earlier.size == 8 and server.closed.size == 1
  order = OrderId { plant: 1, number: 1 }
  cases: List<(Wanted, Int)> = [(:newest, 20), (:after(19), 20), (:after(14), 15), (:after(3), 12)]
  for (wanted, number) in cases {
    expect server.receive(:fetch(order, wanted)) is [:to_plant(_, sent)]
      and sent.stories["flood"].text.value == "r1.{number}"
  }

  expect server.receive(:fetch(order, :after(20))) == []
}

// Rules 8 and 9: what the home page refuses.

fn Server.publish(edit self, sent: Revision) {
  _ = @receive(:prepare(sent))
  expect @receive(:commit(sent.id)) == says(@page(), sent, :applied)
}

test "a correction is reserved just if its story stands at what it names" {
  bases: List<Base> = [:nothing, :revision(flood().id), :revision(next_flood().id), :anything]
  (applied, named) = (each(0..=2), each(0..=3))
  var server = Server(1)
  for earlier in [flood(), next_flood()][..applied] { server.publish(earlier) }
  server.publish(budget())  // Another story on the page makes no difference.

  late = based_on(bases[named], revision(3, 1, "flood", [1, 4]))
  is_in_turn = named == applied or bases[named] == :anything
  expect server.receive(:prepare(late))
    == says(1, late, if is_in_turn { :prepared } else { :refused })
  expect (server.reserved_for == late) == is_in_turn
}

test "a correction is refused once its story has outgrown it, whatever it names" {
  longer = revision(2, 1, "flood", [1, 4, 6])
  short = based_on(each<Base>(:anything, :revision(longer.id)), flood())
  var server = Server(1)
  server.publish(longer)
  expect server.receive(:prepare(short)) == says(1, short, :refused)
}

test "a longer correction that was abandoned, or is of another story, outgrows nothing" {
  var server = reserved(1, revision(2, 1, "flood", [1, 4, 6]))
  for _ in 0..60 { _ = server.tick() }
  server.publish(revision(2, 2, "budget", [1, 4, 6]))
  server.publish(flood())
}

test "a correction isn't judged while the page is taken, nor again once it's applied" {
  next = based_on(:revision(flood().id), revision(2, 1, "flood", [1, 4]))
  var server = reserved(1, flood())
  expect server.receive(:prepare(next)) == []
  _ = server.receive(:commit(flood().id))
  server.publish(next)
  expect server.receive(:prepare(next)) == says(1, next, :applied)
}

test "a refusal is for good, though the story comes to stand at what was named" {
  early = based_on(:revision(flood().id), revision(2, 1, "flood", [1, 4]))
  var server = Server(1)
  expect server.receive(:prepare(early)) == says(1, early, :refused)
  server.publish(flood())
  expect server.receive(:prepare(early)) == says(1, early, :refused)
  expect server.receive(:commit(early.id)) == says(1, early, :refused)
  expect server.reserved_for is none and server.current.number == 1
}

// Rules 11 and 12: how word of a refusal gets to the other pages.

test "only the story's home page refuses, whether or not it's the deciding page" {
  (home, other) = each((1, 4), (4, 1))
  early = with_home(home, based_on(:revision(flood().id), next_flood()))
  expect reserved(other, early).reserved_for is not none
  var server = Server(home)
  told: List<Message> = if home == 4 { [:to_server(1, :refuse(early.id))] } else { [] }
  expect server.receive(:prepare(early)) == says(home, early, :refused) + told
}

test "a deciding page below the home page asks that one, until its time is up" {
  var server = reserved(1, with_home(4, flood()))
  for _ in 1..40 { expect server.tick() == [:to_server(4, :ask(flood().id, 1))] }
  expect server.tick() == says(1, flood(), :abandoned)
}

test "a page that's told of a refusal tells whoever asks, and doesn't time it out" {
  late = with_home(6, long_flood())
  var server = reserved(1, late)
  expect server.receive(:refuse(late.id)) == [] and server.reserved_for is none
  for _ in 0..100 { expect server.tick() == [] }
  expect server.receive(:prepare(late)) == says(1, late, :refused)
  expect server.receive(:ask(late.id, 4)) == [:to_server(4, :refuse(late.id))]
}
