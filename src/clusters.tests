import ./samples { correction }

// A cluster with four pages, two publishers and one plant, whose messages arrive in order.
type Scene { cluster: Cluster = Cluster(4, 2, 1), down: List<Node> = [], reports: List<Text> = [] }

fn Scene.note(edit self, effects: Effects) {
  report = effects.report else return
  @reports.push(match report {
    :published(revision) => "published {revision.id}"
    :abandoned(revision) => "abandoned {revision.id}"
    :accepted(_, edition) => edition.map(version => version.stories.values().join("+")).join("|")
    :failed(_) => "failed"
  })
}

fn Scene.submit(edit self, publisher: Int, story: Str, pages: [Page], text: Str) {
  @note(@cluster.submit(publisher, correction(story, pages, text)))
}

fn Scene.deliver(edit self, limit: Int = 1000) {
  for _ in 0..limit {
    ticket = @cluster.in_flight.keys().min() else return
    if not @down.has(recipient(@cluster.in_flight[ticket])) { @note(@cluster.deliver(ticket)) }
    @cluster.discard(ticket)
  }
}

fn Scene.wait(edit self, ticks: Int) {
  for _ in 0..ticks {
    @deliver()
    for node in @cluster.nodes() {
      if not @down.has(node) { @note(@cluster.tick(node)) }
    }
  }

  @deliver()
}

fn Scene.fetch(edit self, pages: [Page]) -> Text {
  @note(@cluster.order(1, pages))
  while @cluster.plants[0].pending is not none { @wait(1) }
  @reports.pop() else panic("an order ends with a report")
}

fn with_old_story() -> Scene {
  var scene = Scene {}
  scene.submit(1, "flood", [1, 3, 4], "old")
  scene.deliver()
  expect scene.reports.take() == ["published r1.1"]
  scene
}

// Once six messages have arrived, the publisher has sent the one that commits.
test "a publisher that dies at any point leaves the story all old or all new" {
  delivered = each(0..=12)
  var scene = with_old_story()
  scene.submit(1, "flood", [1, 3, 4], "new")
  scene.deliver(delivered)
  scene.down = [:publisher(1)]
  expected = if delivered >= 6 { "new|new|new" } else { "old|old|old" }
  scene.wait(61)
  expect scene.cluster.servers.all(server => server.reserved_for is none)
  expect scene.fetch([1, 3, 4]) == expected

  scene.down = []
  scene.cluster.restart(:publisher(1))
  scene.wait(1)
  expect scene.reports == [if delivered >= 6 { "published r1.2" } else { "abandoned r1.2" }]
  expect scene.fetch([1, 3, 4]) == expected
}

test "a plant that fetches while the continuation is still old waits for the new one" {
  var scene = with_old_story()
  scene.submit(1, "flood", [1, 3, 4], "new")
  scene.deliver(7)
  scene.down = [:publisher(1)]
  expect scene.cluster.servers.map(server => server.current.number) == [2, 0, 1, 1]
  expect scene.fetch([1, 4]) == "new|new"
}

test "a plant reports failure if the page that it needs is cut off" {
  var scene = with_old_story()
  scene.down = [:server(4)]
  expect scene.fetch([1, 4]) == "failed" and scene.fetch([1, 3]) == "old|old"
}

test "two publishers that share the front page both get through, and it shows both stories" {
  var scene = Scene {}
  scene.submit(1, "flood", [1, 4], "a")
  scene.submit(2, "budget", [1, 2, 4], "b")
  scene.wait(1)
  expect scene.reports == ["published r1.1", "published r2.1"]
  expect scene.fetch([1, 2, 3, 4]) == "a+b|b||a+b"
}

test "a server that's down doesn't hold up revisions of other pages for long" {
  var scene = Scene { down: [:server(4)] }
  scene.submit(1, "flood", [1, 2, 4], "a")
  scene.wait(61)
  scene.submit(1, "budget", [1, 2], "b")
  scene.wait(2)
  expect scene.reports == ["abandoned r1.1", "published r1.2"]
}

test "a published revision survives a crash of every node" {
  var scene = with_old_story()
  for node in scene.cluster.nodes() { scene.cluster.restart(node) }
  expect scene.fetch([4, 1]) == "old|old"
}
