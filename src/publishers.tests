import ./messages { Status }
import ./samples { long_flood, with_home }

fn prepare(page: Page) -> Message { :to_server(page, :prepare(long_flood())) }
fn commit(page: Page) -> Message { :to_server(page, :commit(long_flood().id)) }

fn Publisher.hear(edit self, page: Page, status: Status) -> Output {
  @receive(Answer { id: long_flood().id, page, status })
}

fn started() -> Publisher {
  var publisher = Publisher(1)
  expect publisher.submit(long_flood().correction) == Output { messages: [prepare(1)] }
  publisher
}

test "pages are reserved in order, and it's published once all have applied it" {
  var publisher = started()
  expect publisher.hear(1, :prepared) == Output { messages: [prepare(4)] }
  expect publisher.hear(4, :prepared) == Output { messages: [prepare(6)] }
  expect publisher.hear(6, :prepared) == Output { messages: [commit(1)] }
  expect publisher.tick() == Output { messages: [commit(1)] }
  expect publisher.hear(1, :applied) == Output { messages: [commit(4), commit(6)] }
  expect publisher.hear(6, :applied) == Output {}
  expect publisher.hear(6, :applied) == Output {}
  expect publisher.tick() == Output { messages: [commit(4)] }
  expect publisher.hear(4, :applied) == Output { report: :published(long_flood()) }
  expect publisher.hear(4, :applied) == Output {} and publisher.tick() == Output {}
}

test "a repeated answer doesn't count for another page" {
  var publisher = started()
  _ = publisher.hear(1, :prepared)
  expect publisher.hear(1, :prepared) == Output {} and publisher.hear(6, :prepared) == Output {}
  expect publisher.tick() == Output { messages: [prepare(4), prepare(1)] }
}

test "after a crash, it finds out that the revision was committed, and finishes it" {
  var publisher = started()
  for page in long_flood().pages() { _ = publisher.hear(page, :prepared) }
  publisher.restart()
  expect publisher.tick() == Output { messages: [prepare(1)] }
  expect publisher.hear(1, :applied) == Output { messages: [commit(4), commit(6)] }
}

test "an abandoned revision is reported, and its late answers don't touch the next" {
  var publisher = started()
  expect publisher.hear(1, :abandoned) == Output { report: :abandoned(long_flood()) }
  publisher.restart()
  _ = publisher.submit(long_flood().correction)
  expect publisher.hear(1, each(Status.all)) == Output {}
  expect publisher.pending?.id == RevisionId { publisher: 1, number: 2 }
}

test "a refused revision is reported once, and isn't sent again" {
  var publisher = started()
  expect publisher.hear(1, :refused) == Output { report: :refused(long_flood()) }
  expect publisher.hear(1, :refused) == Output {} and publisher.tick() == Output {}
}

test "a refusal frees the pages that were reserved before it" {
  var publisher = Publisher(1)
  _ = publisher.submit(with_home(6, long_flood()).correction)
  for page in [1, 4] { _ = publisher.hear(page, :prepared) }
  expect publisher.hear(6, :refused) == Output {
    messages: [:to_server(1, :refuse(long_flood().id)), :to_server(4, :refuse(long_flood().id))],
    report: :refused(with_home(6, long_flood())),
  }
}
