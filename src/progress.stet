// Proofs that a cluster can't get stuck. Each function here drives one by its public methods, from
// any state that it could be in, and claims where that ends. The command doesn't call them.
part of clusters

// Rule 5. The servers get their ticks and hear each other, one page after another. No publisher
// takes part, and no message that was sent earlier has to arrive.
pub fn let_servers_settle(edit cluster: Cluster) {
  claim terminates
  claim every server in cluster.servers { server.reserved_for is none }
  claim cluster.has_nothing_half_done()

  for index in 0..cluster.servers.size {
    // A revision's deciding page comes first, so it has decided by the time that another asks.
    invariant every done in 0..index { cluster.servers[done].reserved_for is none }

    settle_page(edit cluster, index + 1)
  }

  proof settled_once_free(cluster)
}

fn settle_page(edit cluster: Cluster, page: Page) {
  proved require 1 <= page <= cluster.servers.size
  proved require every index in 0..page - 1 { cluster.servers[index].reserved_for is none }
  claim terminates
  claim cluster.servers.size == (old cluster).servers.size
  claim every index in 0..page { cluster.servers[index].reserved_for is none }

  revision = cluster.servers[page - 1].reserved_for else return
  if revision.deciding_page() == page {
    time_out(edit cluster, page)
  } else {
    ask_deciding_page(edit cluster, page)
  }
}

fn time_out(edit cluster: Cluster, page: Page) {
  proved require 1 <= page <= cluster.servers.size and cluster.servers[page - 1].ticks_left() > 0
  claim terminates
  claim cluster.keeps_servers(old cluster, besides: page)
    and cluster.servers[page - 1].reserved_for is none

  while cluster.servers[page - 1].reserved_for is not none {
    invariant cluster.servers[page - 1].reserved_for is none
      or cluster.servers[page - 1].ticks_left() > 0
    decreases cluster.servers[page - 1].ticks_left()

    _ = cluster.tick(:server(page))
  }
}

fn ask_deciding_page(edit cluster: Cluster, page: Page) {
  proved require 1 <= page <= cluster.servers.size
  proved require cluster.servers[page - 1].reserved_for is some(revision)
    and revision.deciding_page() < page
  proved require every index in 0..page - 1 { cluster.servers[index].reserved_for is none }
  claim terminates
  claim cluster.keeps_servers(old cluster, besides: page)
    and cluster.servers[page - 1].reserved_for is none

  spec revision = cluster.servers[page - 1].reserved_for else never
  [question] = cluster.tick(:server(page)).sent else return
  prove cluster.in_flight.get(question)
    == :to_server(revision.deciding_page(), :ask(revision.id, page))
  [decision] = cluster.deliver(question).sent else return
  prove cluster.keeps_servers(old cluster, besides: page)
  _ = cluster.deliver(decision)
}

// Rule 11. Each page that's holding a refused revision gets just one tick, and the servers hear
// each other. No publisher takes part, and no message that was sent earlier has to arrive.
pub fn let_refusal_spread(edit cluster: Cluster, refused: Revision) {
  proved require cluster.bears_out(:refused(refused))
  claim terminates
  claim every server in cluster.servers { server.reserved_for != refused }

  for index in 0..cluster.servers.size {
    // The deciding page comes first, so it has heard by the time that another asks.
    invariant every done in 0..index { cluster.servers[done].reserved_for != refused }

    if cluster.servers[index].reserved_for == refused {
      ask_about_refusal(edit cluster, index + 1, refused)
    }
  }
}

fn ask_about_refusal(edit cluster: Cluster, page: Page, refused: Revision) {
  proved require cluster.bears_out(:refused(refused))
  proved require 1 <= page <= cluster.servers.size
    and cluster.servers[page - 1].reserved_for == refused
  proved require every index in 0..page - 1 { cluster.servers[index].reserved_for != refused }
  claim terminates
  claim cluster.bears_out(:refused(refused))
  claim cluster.keeps_servers(old cluster, besides: page)
    and cluster.servers[page - 1].reserved_for is none

  // The deciding page asks the home page, and the others ask the deciding page.
  sent = cluster.tick(:server(page)).sent
  if cluster.servers[page - 1].reserved_for is none { return }  // Its time was up anyway.
  [question] = sent else return
  [decision] = cluster.deliver(question).sent else return
  _ = cluster.deliver(decision)
}

// Rule 7. No page is reserved, the story stands at whatever the correction names and hasn't
// outgrown it, and the first message of each of the publisher's ticks gets through.
pub fn publish_in_peace(
  edit cluster: Cluster,
  publisher: PublisherId,
  correction: Correction,
) -> Report? {
  require every part in correction.parts { 1 <= part.page <= cluster.servers.size }
  proved require every server in cluster.servers { server.reserved_for is none }
  proved require cluster.servers[
    correction.parts[correction.home_part].page - 1
  ].current.is_ready_for(correction)
  claim terminates
  claim result is some(:published(revision)) and revision.correction == correction

  _ = cluster.submit(publisher, correction)
  loop {
    // Nothing else happens, so no other revision takes a page and no page runs out of patience.
    invariant cluster.has_a_clear_way(publisher)
    decreases cluster.publishers[publisher - 1].answers_needed()

    if ask_next_page(edit cluster, publisher) is some(report) { return report }
  }
}

fn ask_next_page(edit cluster: Cluster, publisher: PublisherId) -> Report? {
  proved require cluster.has_a_clear_way(publisher)
  spec before = (old cluster).publishers[publisher - 1]
  claim terminates
  claim if result is some(report) {
    report is :published(revision) and before.pending == revision
  } else {
    cluster.has_a_clear_way(publisher)
      and cluster.publishers[publisher - 1].pending == before.pending
      and cluster.publishers[publisher - 1].answers_needed() < before.answers_needed()
  }

  [request, ..] = cluster.tick(:publisher(publisher)).sent else return none
  [answer] = cluster.deliver(request).sent else return none
  cluster.deliver(answer).report
}

// Rule 6. No page is reserved, and the order's messages get through.
pub fn fetch_in_peace(edit cluster: Cluster, plant: PlantId, pages: [Page]) -> Report? {
  require every page in pages { 1 <= page <= cluster.servers.size }
  proved require every server in cluster.servers { server.reserved_for is none }
  claim terminates
  claim result is some(:accepted(_, edition)) and edition.map(version => version.page) == pages

  requests = cluster.order(plant, pages).sent
  spec ordered = cluster
  for index, request in requests {
    invariant identical(cluster.servers, ordered.servers) and cluster.keeps_messages(ordered)
    invariant cluster.plants.size == ordered.plants.size
    invariant cluster.plants[plant - 1].pending == ordered.plants[plant - 1].pending
    invariant cluster.plants[plant - 1].is_on_course(cluster.history.log)
    invariant every page: Page {
      if cluster.plants[plant - 1].awaits(page) {
        any later in index..requests.size {
          ordered.in_flight.get(requests[later]) is some(:to_server(to, _)) and to == page
        }
      }
    }

    if fetch_page(edit cluster, plant, request) is some(report) { return report }
  }

  none
}

fn fetch_page(edit cluster: Cluster, plant: PlantId, request: Ticket) -> Report? {
  proved require every server in cluster.servers { server.reserved_for is none }
  proved require 1 <= plant <= cluster.plants.size
    and cluster.plants[plant - 1].is_on_course(cluster.history.log)
  proved require cluster.in_flight.get(request) is some(:to_server(_, :fetch(id, :newest)))
    and cluster.plants[plant - 1].pending?.id == id
  claim terminates
  claim identical(cluster.servers, (old cluster).servers) and cluster.keeps_messages(old cluster)
  claim cluster.plants.size == (old cluster).plants.size
  claim if result is some(report) {
    report is :accepted(order, _)
      and (old cluster).plants[plant - 1].pending == order
      and cluster.bears_out(report)
  } else {
    cluster.plants[plant - 1].pending == (old cluster).plants[plant - 1].pending
      and cluster.plants[plant - 1].is_on_course(cluster.history.log)
      and every page: Page {
        if cluster.plants[plant - 1].awaits(page) {
          (old cluster).plants[plant - 1].awaits(page)
            and recipient((old cluster).in_flight[request]) != :server(page)
        }
      }
  }

  [reply] = cluster.deliver(request).sent else return none
  cluster.deliver(reply).report
}

// The rest of this file says what a step does, in as much detail as those proofs need.

pub spec fn Cluster.keeps_messages(self, before: Cluster) -> Bool {
  every ticket, message in before.in_flight {
    @in_flight.get(ticket) is some(kept) and identical(kept, message)
  }
}

spec fn Cluster.has_a_new_revision(self, id: PublisherId) -> Bool {
  publisher = @publishers.get(id - 1) else return false
  revision = publisher.pending else return false
  publisher.is_starting() and every server in @servers {
    if server.reserved_for is none { server.is_open_to(revision.id) }
  }
}

// Each page that the publisher still needs is free for its revision, or is already holding it.
spec fn Cluster.has_a_clear_way(self, id: PublisherId) -> Bool {
  publisher = @publishers.get(id - 1) else return false
  revision = publisher.pending else return false
  publisher.next_page() is not none and every page: Page {
    if publisher.has_yet_to_commit(page) {
      @servers.get(page - 1) is some(server)
        and if publisher.has_yet_to_reserve(page) {
          server.is_open_to(revision.id) and not server.must_refuse(revision)
        } else {
          server.reserved_for == revision
        }
    }
  }
}

spec fn Cluster.has_heard(self, before: Cluster, answer: Answer, report: Report?) -> Bool {
  publisher = @publishers.get(answer.id.publisher - 1) else return false
  was = before.publishers.get(answer.id.publisher - 1) else return false
  identical(@servers, before.servers)
    and if was.hopes_for(answer) { publisher.moves_on(was, answer.page, report) }
}

spec fn Cluster.has_asked_for_pages(self, id: PlantId, tickets: [Ticket]) -> Bool {
  plant = @plants.get(id - 1) else return false
  plant.is_on_course(@history.log)
    and every ticket in tickets {
      @in_flight.get(ticket) is some(:to_server(_, :fetch(order, :newest)))
        and plant.pending?.id == order
    }
    and every page: Page {
      if plant.awaits(page) {
        any index in 0..tickets.size {
          @in_flight.get(tickets[index]) is some(:to_server(to, _)) and to == page
        }
      }
    }
}

spec fn Cluster.has_collected(
  self,
  before: Cluster,
  order: OrderId,
  version: Version,
  report: Report?,
) -> Bool {
  plant = @plants.get(order.plant - 1) else return false
  was = before.plants.get(order.plant - 1) else return false
  identical(@servers, before.servers)
    and @history.log == before.history.log
    and plant.collects(was, order, version, report, @history.log)
}

// The page's server has taken this request, or a tick if there's none, and sent these messages.
spec fn Cluster.has_stepped(
  self,
  before: Cluster,
  page: Page,
  request: Request?,
  sent: [Message],
) -> Bool {
  server = @servers.get(page - 1) else return false
  was = before.servers.get(page - 1) else return false
  @keeps_servers(before, besides: page)
    and identical(@publishers, before.publishers)
    and identical(@plants, before.plants)
    and (request is not some(:fetch(_, _)) or @history.log == before.history.log)
    and if request is some(given) {
      server.does_its_part(was, given, sent)
    } else {
      server.presses_on(was, sent)
    }
}

spec fn Cluster.has_stepped_and_sent(
  self,
  before: Cluster,
  page: Page,
  request: Request?,
  tickets: [Ticket],
) -> Bool {
  any sent: List<Message> {
    @has_sent(tickets, sent) and @has_stepped(before, page, request, sent)
  }
}

spec fn Cluster.keeps_servers(self, before: Cluster, besides: Page) -> Bool {
  @servers.size == before.servers.size and every index, server in @servers {
    index + 1 == besides or identical(server, before.servers[index])
  }
}

spec fn Cluster.first_message(self, tickets: [Ticket]) -> Message? {
  @in_flight.get(try tickets.first())
}
