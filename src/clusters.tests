import ./audits { Audit }
import ./revisions { Base }
import ./samples { Spread, based_on, correction, revision, with_home }

// A cluster with four pages, two publishers and one plant, whose messages arrive in order.
type Scene {
  cluster: Cluster = Cluster(4, 2, 1),
  down: List<Node> = [],
  lost: Ticket? = none,
  reports: List<Text> = [],
}

fn text_of(version: Version) -> Text {
  version.stories.map((_, shown) => shown.text.value).join("+")
}

fn Scene.note(edit self, effects: Effects) {
  report = effects.report else return
  @reports.push(match report {
    :published(revision) => "published {revision.id}"
    :abandoned(revision) => "abandoned {revision.id}"
    :refused(revision) => "refused {revision.id}"
    :accepted(_, edition) => edition.map(text_of).join("|")
    :failed(_) => "failed"
  })
}

fn Scene.submit(
  edit self,
  publisher: Int,
  story: Str,
  pages: [Page],
  text: Str,
  after: Base = :anything,
) {
  @note(@cluster.submit(publisher, Correction { ..correction(story, pages, text), after }))
}

fn Scene.deliver(edit self, limit: Int = 1000) {
  for _ in 0..limit {
    ticket = @cluster.in_flight.keys().min() else return
    if @lost != ticket and not @down.has(recipient(@cluster.in_flight[ticket])) {
      @note(@cluster.deliver(ticket))
    }

    @cluster.discard(ticket)
  }
}

fn Scene.wait(edit self, ticks: Int) {
  for _ in 0..ticks {
    @deliver()
    for node in @cluster.nodes() {
      if not @down.has(node) { @note(@cluster.tick(node)) }
    }
  }

  @deliver()
}

fn Scene.fetch(edit self, pages: [Page]) -> Text {
  @note(@cluster.order(1, pages))
  while @cluster.plants[0].pending is not none { @wait(1) }
  @reports.pop() else panic("an order ends with a report")
}

fn with_old_story() -> Scene {
  var scene = Scene {}
  scene.submit(1, "flood", [1, 3, 4], "old")
  scene.deliver()
  expect scene.reports.take() == ["published r1.1"]
  scene
}

// Rules 1, 2, 5, 6 and 7: publishing and fetching while nodes are down or busy.

// Once six messages have arrived, the publisher has sent the one that commits.
test "a publisher that dies at any point leaves the story all old or all new" {
  delivered = each(0..=12)
  var scene = with_old_story()
  scene.submit(1, "flood", [1, 3, 4], "new")
  scene.deliver(delivered)
  scene.down = [:publisher(1)]
  expected = if delivered >= 6 { "new|new|new" } else { "old|old|old" }
  scene.wait(61)
  expect scene.cluster.servers.all(server => server.reserved_for is none)
  expect scene.fetch([1, 3, 4]) == expected

  scene.down = []
  scene.cluster.restart(:publisher(1))
  scene.wait(1)
  expect scene.reports == [if delivered >= 6 { "published r1.2" } else { "abandoned r1.2" }]
  expect scene.fetch([1, 3, 4]) == expected
}

test "a plant that fetches while the continuation is still old waits for the new one" {
  var scene = with_old_story()
  scene.submit(1, "flood", [1, 3, 4], "new")
  scene.deliver(7)
  scene.down = [:publisher(1)]
  expect scene.cluster.servers.map(server => server.current.number) == [2, 0, 1, 1]
  expect scene.fetch([1, 4]) == "new|new"
}

test "a plant reports failure if the page that it needs is cut off" {
  var scene = with_old_story()
  scene.down = [:server(4)]
  expect scene.fetch([1, 4]) == "failed" and scene.fetch([1, 3]) == "old|old"
}

test "two publishers that share the front page both get through, and it shows both stories" {
  var scene = Scene {}
  scene.submit(1, "flood", [1, 4], "a")
  scene.submit(2, "budget", [1, 2, 4], "b")
  scene.wait(1)
  expect scene.reports == ["published r1.1", "published r2.1"]
  expect scene.fetch([1, 2, 3, 4]) == "a+b|b||a+b"
}

test "a server that's down doesn't hold up revisions of other pages for long" {
  var scene = Scene { down: [:server(4)] }
  scene.submit(1, "flood", [1, 2, 4], "a")
  scene.wait(61)
  scene.submit(1, "budget", [1, 2], "b")
  scene.wait(2)
  expect scene.reports == ["abandoned r1.1", "published r1.2"]
}

// A server's restart does nothing, so this can't show that a server keeps its page through a crash.
test "a published revision can be fetched after its publisher and the plant have restarted" {
  var scene = with_old_story()
  for node in scene.cluster.nodes() { scene.cluster.restart(node) }
  expect scene.fetch([4, 1]) == "old|old"
}

// Rules 8, 9 and 10: which corrections land.

test "of two corrections that work from one take, only the first lands" {
  var scene = with_old_story()
  old_take = Base.revision(RevisionId { publisher: 1, number: 1 })
  scene.submit(1, "flood", [1, 3, 4], "a", after: old_take)
  scene.deliver(each(0..=12))
  scene.submit(2, "flood", [1, 3, 4], "b", after: old_take)
  scene.wait(2)
  expect scene.reports.sorted() == ["published r1.2", "refused r2.1"]
  expect scene.fetch([1, 3, 4]) == "a|a|a"
}

test "a correction with fewer pages than its story has reached is refused" {
  var scene = with_old_story()
  scene.submit(1, "flood", [1, 3], "new")
  scene.deliver()
  expect scene.reports == ["refused r1.2"] and scene.fetch([1, 3, 4]) == "old|old|old"
}

// This is why neither a newsroom nor a script can take a page from a story.
test "a correction that swaps one of its story's pages for another leaves the old text there" {
  var scene = with_old_story()
  scene.submit(1, "flood", [1, 2, 3], "new")
  scene.deliver()
  expect scene.fetch([1, 2, 3, 4]) == "new|new|new|old"
}

// Rules 11 and 12: what follows a refusal.

// A story has run on from this page to all four, and its home page has just refused r2.1. By then,
// page 1 has had this many of its 80 ticks.
fn with_refusal(home: Page, ticks: Int = 0) -> Scene {
  var scene = Scene {}
  scene.submit(1, "flood", [home], "old")
  scene.deliver()
  late = with_home(home, based_on(:nothing, revision(2, 1, "flood", [1, 2, 3, 4])))
  scene.note(scene.cluster.submit(2, late.correction))
  scene.deliver(2 * home - 2)
  for _ in 0..ticks {
    for ticket in scene.cluster.tick(:server(1)).sent { scene.cluster.discard(ticket) }
  }

  scene.deliver(1)
  expect scene.reports.take() == ["published r1.1"]
  expect scene.cluster.servers.count(server => server.reserved_for == late) == home - 1
  scene
}

// Counting from 0, with the messages that are already on their way.
fn Scene.lose_message(edit self, index: Int) {
  @lost = @cluster.next_ticket - @cluster.in_flight.size + index
}

test "a refused correction holds no page after 1 s, whichever message or publisher is lost" {
  var scene = with_refusal(home: each(1..=4))
  scene.lose_message(each(0..20))
  if each(true, false) { scene.down = [:publisher(2)] }
  scene.wait(10)
  expect scene.cluster.servers.all(server => server.reserved_for is none)
}

test "a refusal is reported as one, whichever message is lost and however long its publisher is down" {
  var scene = with_refusal(home: each(1..=4))
  scene.lose_message(each(0..20))
  scene.down = [:publisher(2)]
  scene.wait(each(0, 1, 2, 100))
  scene.down = []
  scene.cluster.restart(:publisher(2))
  scene.wait(10)
  expect scene.reports == ["refused r2.1"]
}

test "a refusal is only reported as abandoned if time runs out before word can get through" {
  (home, can_get_through) = (each(2..=4), each(true, false))
  var scene = with_refusal(home, ticks: each(0, 78, 79))
  scene.down = if can_get_through { [:publisher(2)] } else { [:publisher(2), :server(1)] }
  scene.deliver()
  scene.down = [:publisher(2), :server(home)]
  scene.wait(80)
  scene.down = [:server(home)]
  scene.cluster.restart(:publisher(2))
  scene.wait(1)
  expect scene.reports == [if can_get_through { "refused r2.1" } else { "abandoned r2.1" }]
}

test "the run that's proved to free a refused revision's pages gets to its end" {
  var scene = with_refusal(home: each(2..=4))
  refused = scene.cluster.servers[0].reserved_for else panic("it's below the home page")
  let_refusal_spread(edit scene.cluster, refused)
  expect scene.cluster.servers.all(server => server.reserved_for is none)
}

// The rest of this file lets the test generator play the network, with no clock to keep it fair.
// It checks rules 5, 6 and 7, and the audit watches for the others.

// One story begins on page 2, and runs on to page 3 and then to page 1.
table Growth | pages: List<Page> | home_part: Size {
  flash      | [2]               | 0
  longer     | [2, 3]            | 0
  longest    | [1, 2, 3]         | 1
}

type One = Int where 1 <= it <= 2

// What an editor works from: the blank story, its take on one of its pages, or any revision at all.
type Seen = blank | lowest_page | highest_page | guess(publisher: One, number: One)

type Move =
  | submit(One, story: One, Spread)
  | submit_after(One, Spread, Seen)
  | submit_growing(One, Growth, Seen?)
  | order(One, Spread)
  | deliver_recent(u8)
  | deliver_any(u8)
  | run_without(node: u8)  // Everything gets through, except to this node.
  | tick(node: u8)
  | time_out(node: u8)
  | restart(node: u8)

// No message is ever discarded, so each can come back at any later time.
type Game {
  cluster: Cluster = Cluster(3, 2, 2),
  audit: Audit = Audit(3),
  undelivered: List<Ticket> = [],
  takes: Int = 0,
}

fn Game.check(edit self, effects: Effects) {
  @undelivered.extend(effects.sent)
  for server in @cluster.servers { @audit.check_page(server.current) }
  if effects.report is some(report) { @audit.check_report(report) }
}

fn Game.node(self, choice: u8) -> Node { @cluster.nodes()[Int(choice) % 7] }

fn Game.run(edit self, reachable: [Node]) {
  loop {
    next = @undelivered.find_where(ticket => reachable.has(recipient(@cluster.in_flight[ticket])))
    index = next else return
    @check(@cluster.deliver(@undelivered.remove(index)))
  }
}

fn Game.settle(edit self, nodes: [Node], ticks: Int) {
  for _ in 0..ticks {
    for node in nodes { @check(@cluster.tick(node)) }
    @run(nodes)
  }
}

fn Game.submit(edit self, id: One, story: Str, pages: [Page], after: Base, home_part: Size = 0) {
  if @cluster.publishers[id - 1].pending is not none { return }
  @takes += 1
  sent = Correction { ..correction(story, pages, "take {@takes}"), after, home_part }
  effects = @cluster.submit(id, sent)
  @audit.note_revision(@cluster.publishers[id - 1].pending else panic("it was submitted"))
  @check(effects)
}

fn Game.base(self, story: Str, pages: [Page], seen: Seen) -> Base {
  page = match seen {
    :blank => return :nothing
    :guess(publisher, number) => return :revision(RevisionId { publisher, number })
    :lowest_page => pages[0]
    :highest_page => pages[pages.size - 1]
  }

  shown = @cluster.servers[page - 1].current.stories.get(story) else return :nothing
  :revision(shown.source)
}

fn Game.play(edit self, move: Move) {
  match move {
    :submit(id, story, spread) => @submit(id, "{spread.name} {story}", spread.pages, :anything)
    :submit_after(id, spread, seen) =>
      @submit(id, spread.name, spread.pages, @base(spread.name, spread.pages, seen))
    :submit_growing(id, growth, seen) => {
      after = seen.map(named => @base("growing", growth.pages, named)) else :anything
      @submit(id, "growing", growth.pages, after, growth.home_part)
    }
    :order(id, spread) => if @cluster.plants[id - 1].pending is none {
      effects = @cluster.order(id, spread.pages)
      @audit.note_order(@cluster.plants[id - 1].pending else panic("it was ordered"))
      @check(effects)
    }
    :deliver_recent(back) => if not @undelivered.is_empty() {
      index = @undelivered.size - 1 - Int(back) % @undelivered.size
      @check(@cluster.deliver(@undelivered.remove(index)))
    }
    :deliver_any(choice) => if not @cluster.in_flight.is_empty() {
      @check(@cluster.deliver(Int(choice) % @cluster.in_flight.size))
    }
    :run_without(node) => @run(@cluster.nodes().filter(other => other != @node(node)))
    :tick(node) => @check(@cluster.tick(@node(node)))
    :time_out(node) => for _ in 0..60 { @check(@cluster.tick(@node(node))) }
    :restart(node) => @cluster.restart(@node(node))
  }
}

test "whatever has happened, the servers can settle it alone, and then everyone can finish" (
  moves: [Move; 120],
) {
  var game = Game {}
  for move in moves { game.play(move) }

  servers_only: List<Node> = [:server(1), :server(2), :server(3)]
  game.undelivered.clear()
  game.settle(servers_only, ticks: 61)
  expect game.cluster.servers.all(server => server.reserved_for is none)
  game.audit.check_settled()

  game.settle(game.cluster.nodes(), ticks: 3)
  expect game.cluster.publishers.all(publisher => publisher.pending is none)
  expect game.cluster.plants.all(plant => plant.pending is none)
  game.audit.check_answered()
}

// Their claims are about the calls that return, so this shows that they do.
test "the runs that are proved to settle a cluster and fetch its pages get to their ends" (
  moves: [Move; 120],
) {
  var game = Game {}
  for move in moves { game.play(move) }
  let_servers_settle(edit game.cluster)
  for server in game.cluster.servers { game.audit.check_page(server.current) }
  expect game.audit.check_settled() succeeds

  for _ in 0..plants.patience { _ = game.cluster.tick(:plant(1)) }
  expect fetch_in_peace(edit game.cluster, 1, [3, 1, 3]) is some(:accepted(_, edition))
    and edition == [3, 1, 3].map(page => game.cluster.servers[page - 1].current)
}

test "the run that's proved to publish a revision gets to its end, and a plant then has it" (
  moves: [Move; 120],
  spread: Spread,
) {
  var game = Game {}
  for move in moves { game.play(move) }
  game.settle(game.cluster.nodes(), ticks: 125)
  let_servers_settle(edit game.cluster)

  late_news = correction("late news", spread.pages, "stop press")
  expect publish_in_peace(edit game.cluster, 1, late_news) is some(:published(_))
  expect fetch_in_peace(edit game.cluster, 1, spread.pages) is some(:accepted(_, edition))
    and edition.all(version => version.stories.get("late news")?.text.value == "stop press")
}
