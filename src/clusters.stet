// All the nodes, and the messages between them. Whoever drives a Cluster chooses what happens next,
// and may deliver any message late, again or never, and tick or restart any node at any time.
// promises.stet says what's proved of all such runs, and progress.stet that none gets stuck.
import ./histories { Change, History }
import ./messages { Answer, Message, Order, OrderId, Output, PlantId, Report, Request }
import ./plants { Plant }
import ./publishers { Publisher }
import ./revisions { Correction, Page, PublisherId, Revision, RevisionId }
import ./servers { Server }
import ./versions { Version }

part promises, progress, proofs/clusters

pub type Node = server(Page) | publisher(PublisherId) | plant(PlantId)

// Names a message that's in flight.
pub type Ticket = Int

pub data Effects { sent: List<Ticket>, report: Report? }

pub type Cluster {
  pub readonly servers: List<Server>,
  pub readonly publishers: List<Publisher>,
  pub readonly plants: List<Plant>,
  pub readonly in_flight: Map<Ticket, Message> = Map(),
  next_ticket: Ticket = 0,
  history: ProofOnly<History> = proof_only(History.empty()),
}
  claim @history.is_sound()
  claim every index, server in @servers { server.page() == index + 1 and server.fits(@history) }
  claim every index, publisher in @publishers {
    publisher.id == index + 1 and publisher.fits(@history)
  }
  claim every index, plant in @plants { plant.id == index + 1 and plant.fits(@history) }
  claim every _, message in @in_flight { @history.backs(message) }
  claim every ticket, _ in @in_flight { ticket < @next_ticket }
  claim every method except [discard] { @keeps_messages(old self) }
  claim every method { @comes_after(old self) }
  claim every method { @refuses_rightly(old self) }
  claim every method { @times_out_rightly(old self) }
  claim every method {
    every index, server in @servers { server.gains_no_time((old @servers)[index]) }
  }
  claim every method except [submit] { @history.submitted == (old @history).submitted }
  claim every pub method except [submit, order, deliver, tick] {
    @accounts_for_work(old self, none)
  }

pub fn Cluster.new(page_count: Size, publisher_count: Size, plant_count: Size) -> Cluster {
  Cluster {
    servers: List.filled_by(page_count, index => Server(index + 1)),
    publishers: List.filled_by(publisher_count, index => Publisher(index + 1)),
    plants: List.filled_by(plant_count, index => Plant(index + 1)),
  }
}

pub fn Cluster.nodes(self) -> List<Node> {
  @servers.map(server => Node.server(server.page()))
    + @publishers.map(publisher => Node.publisher(publisher.id))
    + @plants.map(plant => Node.plant(plant.id))
}

pub fn recipient(message: Message) -> Node {
  match message {
    :to_server(page, _) => :server(page)
    :to_publisher(answer) => :publisher(answer.id.publisher)
    :to_plant(order, _) => :plant(order.plant)
  }
}

// The publisher must have nothing pending.
pub fn Cluster.submit(edit self, publisher: PublisherId, correction: Correction) -> Effects {
  require every part in correction.parts { 1 <= part.page <= @servers.size }
  claim result.report is none
  claim @publishers[publisher - 1].pending is some(revision)
    and revision.correction == correction
    and @history.submitted == (old @history).submitted.with_entry(revision.id, revision)
  claim @keeps_orders(old self, besides: none) and @keeps_revisions(old self, besides: publisher)
  claim identical(@servers, old @servers) and @has_a_new_revision(publisher)

  output = @publishers[publisher - 1].submit(correction)
  spec change = submitting(@publishers[publisher - 1])
  @history = proof_only(@history.after(change))
  @send(output)
}

// The plant must have nothing pending.
pub fn Cluster.order(edit self, plant: PlantId, pages: [Page]) -> Effects {
  require every page in pages { 1 <= page <= @servers.size }
  claim result.report is none
  claim @plants[plant - 1].pending is some(order)
    and order.pages == pages
    and @has_just_taken(order)
  claim @keeps_orders(old self, besides: plant) and @keeps_revisions(old self, besides: none)
  claim identical(@servers, old @servers) and @has_asked_for_pages(plant, result.sent)

  spec before = self
  output = @plants[plant - 1].order(pages)
  spec change = ordering(@plants[plant - 1], @servers)
  proof others_still_fit(before, change)
  @history = proof_only(@history.after(change))
  @send(output)
}

// The message stays in flight until it's discarded, so it can be delivered again.
pub fn Cluster.deliver(edit self, ticket: Ticket) -> Effects {
  claim if (old @in_flight).get(ticket) is some(:to_plant(order, version)) {
    @has_collected(old self, order, version, result.report)
  }

  claim if (old @in_flight).get(ticket) is some(:to_publisher(answer)) {
    @has_heard(old self, answer, result.report)
  }

  claim if (old @in_flight).get(ticket) is some(:to_server(page, request)) {
    @has_stepped_and_sent(old self, page, request, result.sent)
  }

  claim @accounts_for_work(old self, result.report)
  claim if result.report is some(report) { @bears_out(report) }

  output = match @in_flight[ticket] {
    :to_server(page, request) => @step_server(page, request)
    :to_publisher(answer) => @publishers[answer.id.publisher - 1].receive(answer)
    :to_plant(order, version) => @plants[order.plant - 1].receive(order, version)
  }

  @send(output)
}

pub fn Cluster.discard(edit self, ticket: Ticket) { @in_flight.swap_remove(ticket) }

pub fn Cluster.tick(edit self, node: Node) -> Effects {
  claim if node is :server(page) { @has_stepped_and_sent(old self, page, none, result.sent) }

  claim if node is :publisher(id) {
    identical(@servers, old @servers)
      and identical(@publishers, old @publishers)
      and @publishers[id - 1].leads_with(@first_message(result.sent))
  }

  claim @accounts_for_work(old self, result.report)
  claim if node is :plant(id) and @plants[id - 1].pending is not none {
    @plants[id - 1].ticks_left() < (old @plants)[id - 1].ticks_left()
  }

  claim if result.report is some(report) { @bears_out(report) }

  output = match node {
    :server(page) => @step_server(page, none)
    :publisher(id) => @publishers[id - 1].tick()
    :plant(id) => @plants[id - 1].tick()
  }

  @send(output)
}

// The node loses all that it hadn't saved. While it's down, it just gets no messages or ticks.
pub fn Cluster.restart(edit self, node: Node) {
  match node {
    :server(_) => {}  // It's assumed to have saved everything, as README.md says.
    :publisher(id) => @publishers[id - 1].restart()
    :plant(id) => @plants[id - 1].restart()
  }
}

// Gives the server a request, or a tick if there's none.
fn Cluster.step_server(edit self, page: Page, request: Request?) -> Output {
  proved require if request is some(given) { @history.backs_request(page, given) }
  claim @history.backs_output(result) and result.report is none
  claim @has_stepped(old self, page, request, result.messages)

  spec before = self
  edit server = @servers[page - 1]
  sent = if request is some(given) { server.receive(given) } else { server.tick() }
  spec change = servers.change_between(before.servers[page - 1], request, @servers[page - 1])
  proof others_still_fit(before, change)
  @history = proof_only(@history.after(change))
  Output { messages: sent }
}

fn Cluster.send(edit self, output: Output) -> Effects {
  proved require @history.backs_output(output)
  claim identical(result.report, output.report) and @has_sent(result.sent, output.messages)
  claim if result.report is some(report) { @bears_out(report) } by {
    if result.report is some(made) { reports_are_true(self, made) }
  }

  var sent = List<Ticket>()
  for index, message in output.messages {
    invariant @has_sent(sent, output.messages[..index])
    invariant every ticket, _ in @in_flight { ticket < @next_ticket }
    invariant @keeps_messages(old self)

    @in_flight[@next_ticket] = message
    sent.push(@next_ticket)
    @next_ticket += 1
  }

  Effects { sent, report: output.report }
}
