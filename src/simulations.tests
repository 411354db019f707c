import ./audits { Violation }
import ./messages { OrderId, Request }
import ./revisions { Base }
import ./samples { correction, revision }

const stormy = Plan {
  pages: 4,
  publishers: 3,
  plants: 2,
  rush: 20s,
  network: Network { loss: 15, repeats: 15, late: 5, delay: 40ms },
  crashes: 10,
  loses_publishers: false,
}

const quiet = Plan {
  pages: 2,
  publishers: 1,
  plants: 1,
  rush: 0s,
  network: networks.healthy,
  crashes: 0,
  loses_publishers: false,
}

fn events_of(plan: Plan, seed: Int) -> List<Event> {
  var events = List<Event>()
  run(plan, seed, (_, event) => events.push(event))
  events
}

type Small = Int where 1 <= it <= 4

test "no rule is broken on any network, and all work gets an answer" (
  seed: u32,
  sizes: [Small; 3],
  chances: [Percent; 4],
  delay_ms: u8,
  loses_publishers: Bool,
) {
  [pages, publishers, plants] = sizes
  [loss, repeats, late, crashes] = chances
  network = Network { loss, repeats, late, delay: Duration.from_ms(delay_ms) }
  plan = Plan { pages, publishers, plants, rush: 5s, network, crashes, loses_publishers }
  events = events_of(plan, seed)
  expect events.count(event => event is :submitted(_))
    == events.count(event => event is :reported(:published(_) | :abandoned(_)) | :orphaned(_, _))
  expect events.count(event => event is :ordered(_))
    == events.count(event => event is :reported(:accepted(_, _) | :failed(_)))
  expect loses_publishers or not events.any(event => event is :orphaned(_, _))
}

test "every story in an accepted edition is of one take" (seed: u32) {
  for event in events_of(stormy, seed) {
    :reported(:accepted(_, edition)) = event else continue
    var takes = Map<Text, Text>()
    for version in edition {
      for story, shown in version.stories {
        number = shown.text.words().get(1) else panic("a text names its take")
        expect takes.get_or_insert(story, number) == number
      }
    }
  }
}

test "with no faults, everything is published and accepted" (seed: u32) {
  events = events_of(Plan { ..stormy, rush: 5s, network: networks.healthy, crashes: 0 }, seed)
  expect not events.any(event => event is :reported(:abandoned(_) | :failed(_)))
  expect events.any(event => event is :reported(:published(_)))
}

test "a stormy night has every outcome, and its seed repeats it" {
  // Plants hardly ever fail unless about half of the messages are lost.
  plan = Plan { ..stormy, rush: 120s, crashes: 20, network: Network { ..stormy.network, loss: 50 } }
  events = events_of(plan, 1)
  expect events.any(event => event is :reported(:published(_)))
  expect events.any(event => event is :reported(:abandoned(_)))
  expect events.any(event => event is :reported(:accepted(_, _)))
  expect events.any(event => event is :reported(:failed(_)))
  expect events.any(event => event is :sent(:to_server(_, :fetch(_, :after(_))), _))
  expect events == events_of(plan, 1) and events != events_of(plan, 2)
}

test "the servers finish some of the lost publishers' revisions, and abandon the others" {
  var outcomes = Set<Bool>()
  for seed in 1..=10 {
    for event in events_of(Plan { ..stormy, loses_publishers: true }, seed) {
      if event is :orphaned(_, was_finished) { outcomes.add(was_finished) }
    }
  }

  expect outcomes.size == 2
}

// The faults have to be real, or a night would show nothing.
fn timed_events_of(plan: Plan, seed: Int) -> List<(Duration, Event)> {
  var events = List<(Duration, Event)>()
  run(plan, seed, (time, event) => events.push((time, event)))
  events
}

// The messages that were sent in the same step as this event.
fn sent_after(events: [Event], index: Int) -> List<Message> {
  var messages = List<Message>()
  for event in events[index + 1..] {
    :sent(message, _) = event else break
    messages.push(message)
  }

  messages
}

test "a publisher or a plant that crashes loses its progress, and starts its work over" {
  events = events_of(Plan { ..stormy, rush: 60s, crashes: 30 }, 1)
  var opening = Map<Node, List<Message>>(), started_over = Set<Node>()
  for index, event in events {
    match event {
      :submitted(revision) => opening[:publisher(revision.id.publisher)] = [
        :to_server(revision.deciding_page(), :prepare(revision)),
      ]
      :ordered(order) => opening[:plant(order.id.plant)] =
        order.pages.map(page => Message.to_server(page, :fetch(order.id, :newest)))
      :reported(:published(revision) | :abandoned(revision)) => {
        opening.swap_remove(:publisher(revision.id.publisher))
      }
      :reported(:accepted(order, _) | :failed(order)) => opening.swap_remove(:plant(order.id.plant))
      :restarted(node) => if opening.get(node) is some(expected) {
        // It may crash again at once, or be out of time.
        if events[index + 1] is :crashed(_) | :reported(:failed(_)) { continue }
        expect sent_after(events, index).first_items(expected.size) == expected
        started_over.add(node)
      }
      else => {}
    }
  }

  expect started_over.size == stormy.publishers + stormy.plants
}

// Returns none for a decision, which doesn't name its sender.
fn sender(message: Message) -> Node? {
  match message {
    :to_publisher(answer) => :server(answer.page)
    :to_plant(_, version) => :server(version.page)
    :to_server(_, :ask(_, asker)) => :server(asker)
    :to_server(_, :prepare(revision)) => :publisher(revision.id.publisher)
    :to_server(_, :fetch(order, _)) => :plant(order.plant)
    :to_server(_, :commit(_) | :abandon(_) | :refuse(_)) => none
  }
}

test "a node that's down hears and says nothing, and is back in 3 s unless it's lost" {
  loses_publishers = each(true, false)
  var down_since = Map<Node, Duration>(), longest = 0s
  for (time, event) in timed_events_of(Plan { ..stormy, crashes: 30, loses_publishers }, 1) {
    match event {
      :crashed(node) => expect down_since.put(node, time) is none
      :restarted(node) => {
        longest = max(longest, time - (down_since.swap_remove(node) else panic("it had crashed")))
        expect not (loses_publishers and node is :publisher(_))
      }
      :delivered(message) => expect not down_since.has(clusters.recipient(message))
      :sent(message, _) => if sender(message) is some(node) { expect not down_since.has(node) }
      else => {}
    }
  }

  expect 2500ms < longest <= 3s
  expect down_since.size == if loses_publishers { stormy.publishers } else { 0 }
}

test "each kind of node crashes as often as the plan says" {
  // With 1.5 s of downtime for every 5 s that it's up, a node crashes about 46 times in 300 s.
  network = Network { ..networks.healthy, loss: 100 }
  events = events_of(Plan { ..quiet, rush: 300s, network, crashes: 20 }, 1)
  for node in Cluster(2, 1, 1).nodes() {
    expect 30 < events.count(event => event == :crashed(node)) < 62
  }
}

test "every copy of a message is delivered, and the faults stop when the rush does" {
  var copies_sent = List<Int>(), delivered = 0, calmed_at: Duration? = none
  for (time, event) in timed_events_of(Plan { ..stormy, crashes: 0 }, 1) {
    match event {
      :sent(_, copies) => {
        expect calmed_at is none or copies == 1
        copies_sent.push(copies)
      }
      :delivered(_) => delivered += 1
      :calmed => calmed_at = time
      else => {}
    }
  }

  expect copies_sent.has(0) and copies_sent.has(2) and delivered == copies_sent.sum()
  expect calmed_at == 20s
}

test "no node crashes after a rush that ends between two steps" {
  events = timed_events_of(Plan { ..quiet, rush: 1ms, crashes: 100 }, 24)
  expect events.first() == (1ms, :calmed)
}

test "the rush lasts just as long as the plan says, and has all the faults and corrections" (
  seed: u32,
  rush_ms: u8,
) {
  plan = Plan { ..stormy, rush: Duration.from_ms(rush_ms), crashes: 100 }
  events = timed_events_of(plan, seed)
  expect events.has((plan.rush, :calmed))
  expect events.map(((time, _)) => time).is_sorted()
  for (time, event) in events {
    if event is :crashed(_) | :submitted(_) | :sent(_, 0 | 2) { expect time < plan.rush }
  }
}

test "a late message really is held up, for longer than any node would wait" {
  network = Network { ..networks.healthy, late: 20 }
  var last_sent = Map<Request, Duration>(), longest = 0s
  for (time, event) in timed_events_of(Plan { ..stormy, network, crashes: 0 }, 1) {
    if event is :sent(:to_server(_, request), _) { last_sent[request] = time }
    if event is :delivered(:to_server(_, request)) {
      longest = max(longest, time - last_sent[request])
    }
  }

  expect 6s < longest <= 10s + network.delay
}

test "with no answers, a plant asks every 100 ms and gives up after 5 s" {
  network = Network { ..networks.healthy, loss: 100 }
  events = timed_events_of(Plan { ..quiet, pages: 1, rush: 10s, network }, 1)
  (ordered_at, _) = events.first_where(((_, event)) => event is :ordered(_)) else panic("it's busy")
  id = OrderId { plant: 1, number: 1 }
  fetch = Event.sent(:to_server(1, :fetch(id, :newest)), 0)
  asked_at = events.filter(((_, event)) => event == fetch).map(((time, _)) => time - ordered_at)
  expect asked_at == List.filled_by(50, index => 100ms * index)
  expect events.has((ordered_at + 5s, :reported(:failed(Order { id, pages: [1] }))))
}

const no_delay = Network { ..networks.healthy, delay: 1ms }

// Plays the lines after `story flood 1 2`. Unless it's told otherwise, each message takes 1 ms.
fn scripted(lines: Str, network: Network = no_delay) -> List<(Duration, Event)> {
  script = scripts.parse("story flood 1 2\n{lines}", scripts.Sizes {
    pages: 2,
    publishers: 1,
    plants: 1,
  }) catch mistake {
    panic("line {mistake.line_number} is wrong")
  }

  timed_events_of(Plan { ..quiet, network, script }, 1)
}

fn times_of(events: [(Duration, Event)], is_wanted: fn(Event) -> Bool) -> List<Duration> {
  events.filter(((_, event)) => is_wanted(event)).map(((time, _)) => time)
}

fn length_of(lines: Str) -> Duration { times_of(scripted(lines), event => event is :calmed)[0] }

// Page 1 applies a correction with its fifth message, and page 2 with its seventh.
test length_of {
  "correct 1 flood: a|b\norder 1 1\ncrash plant 1\ncut server 1 server 2" => 0s
  "wait 2s\nwait 250ms"               => 2250ms
  "correct 1 flood: a|b\nwait r1.1 1" => 5ms
  "correct 1 flood: a|b\nwait r1.1 2" => 7ms
  "correct 1 flood: a|b\ncorrect 1 flood: a|b\nwait 1s\nwait r1.1 2" => 1s
  "crash publisher 1\ncorrect 1 flood: a|b\nwait 1s\nwait r1.1 1" => 61s
  "crash server 1\ncrash server 2\ncrash plant 1\ncrash publisher 1\nwait 1s" => 1s
}

test "work starts at the moment that its node is up and free" {
  events = scripted("""
    crash plant 1
    order 1 1
    order 1 2
    correct 1 flood: a|b
    correct 1 flood: c|d
    wait 1s
    restart plant 1
    wait 1s
    """)
  expect times_of(events, event => event is :submitted(_)) == [0s, 8ms]
  expect times_of(events, event => event is :ordered(_)) == [1s, 1002ms, 2s]
}

test "a cut drops what would arrive during it, either way, whenever that was sent" {
  link = each("plant 1 server 1", "server 1 plant 1")
  slow = Network { ..no_delay, repeats: 100 }
  for time in ["0s", "1500us"] {
    events = scripted("order 1 1\nwait {time}\ncut {link}\nwait 6s", slow)
    expect events.any(((_, event)) => event is :reported(:failed(_)))
  }

  mended = scripted("cut plant 1 server 1\norder 1 1\nmend {link}\nwait 1s")
  elsewhere = scripted("cut {link}\norder 1 2\nwait 1s")
  for events in [mended, elsewhere] {
    expect times_of(events, event => event is :reported(:accepted(_, _)))[0] == 2ms
  }
}

test "a needless crash, restart, cut or mend changes nothing" {
  start = "correct 1 flood: a|b\norder 1 1 2\ncrash server 2\ncut server 1 plant 1\nwait 150ms"
  needless = each(
    "crash server 2",
    "restart publisher 1",
    "restart plant 1",
    "cut plant 1 server 1",
    "mend server 1 server 2",
  )
  end = "wait 1s\nrestart server 2\nmend server 1 plant 1\nwait 1s"
  expect scripted("{start}\n{needless}\n{end}", stormy.network)
    == scripted("{start}\n{end}", stormy.network)
}

test "crashes that take no time don't hurry a node's clock" {
  blinks = "crash plant 1\nrestart plant 1\n".repeat(60)
  events = scripted("crash server 1\norder 1 1\n{blinks}wait 6s")
  expect times_of(events, event => event is :reported(:failed(_))) is [time] and 4900ms < time <= 5s
}

test "the network's faults last as long as the script, and then the remaining work is done" {
  work = "correct 1 flood: a|b\norder 1 2 1\n".repeat(4000)
  lines = "crash server 2\ncrash plant 1\ncut publisher 1 server 1\n{work}wait 1s"
  events = scripted(lines, Network { ..no_delay, loss: 100 })
  for (time, event) in events {
    if event is :sent(_, copies) {
      expect copies == if time < 1s { 0 } else { 1 }
    }
  }

  expect events.count(((_, event)) => event is :reported(:published(_))) == 4000
  expect events.count(((_, event)) => event is :reported(:accepted(_, _))) == 4001
}

test "a night waits for the orphan of a long story to time out" {
  pages = List.filled_by(40, index => index + 1)
  script: List<Step> = [:correct(revision(1, 1, "flood", pages)), :crash(:publisher(1))]
  events = events_of(Plan { ..quiet, pages: 40, script }, 1)
  expect events.last() is some(:orphaned(_, false))
}

table Beat | pages: List<Page> {
  flood    | [3, 1]
  trial    | [1, 2, 3]
  derby    | [2, 3]
  brief    | [3]
}

type Three = Int where 1 <= it <= 3
type Kind = server | publisher | plant

// `back` counts back through the story's earlier corrections, and then comes the blank story.
type Line =
  | correct(Three, Beat)
  | correct_after(Three, Beat, back: Three)
  | extend(Beat, page: Three)
  | order(Three, Beat)
  | crash(Kind, Three)
  | restart(Kind, Three)
  | cut(Kind, Three, server: Three)
  | mend(Kind, Three, server: Three)
  | wait(u8)
  | wait_for_latest(Beat, Three)

// Each text is its correction's number, and the page that it's meant for.
fn write_script(lines: [Line]) -> Text {
  var written =
    Beat.all.map(beat => "story {beat.name} {beat.pages.map(page => "{page}").join(" ")}")
  var numbers = Map<Int, Int>(), takes = Map<Beat, List<Text>>()
  var layout = Map.of(Beat.all, beat => (beat, copy beat.pages)), latest = Map<Beat, List<Page>>()
  for line in lines {
    match line {
      :correct(publisher, beat) | :correct_after(publisher, beat, _) => {
        numbers.increment(publisher)
        id = "r{publisher}.{numbers[publisher]}"
        edit earlier = takes.get_or_insert(beat, [])
        clause = if line is :correct_after(_, _, back) {
          "after {earlier.get(earlier.size - back) else "nothing"}"
        } else {
          ""
        }

        texts = layout[beat].map(page => "{id} for {page}")
        written.push("correct {publisher} {beat.name} {clause}: {texts.join("|")}")
        earlier.push(id)
        latest[beat] = layout[beat]
      }
      :extend(beat, page) => if not layout[beat].has(page) {
        layout[beat].push(page)
        written.push("extend {beat.name} {page}")
      }
      :order(plant, beat) =>
        written.push("order {plant} {beat.pages.map(page => "{page}").join(" ")}")
      :crash(kind, number) | :restart(kind, number) =>
        written.push("{line.name} {kind.name} {number}")
      :cut(kind, number, page) | :mend(kind, number, page) => if kind != :server or number != page {
        written.push("{line.name} {kind.name} {number} server {page}")
      }
      :wait(length) => written.push("wait {Int(length) * 4}ms")
      :wait_for_latest(beat, choice) => if takes.get(beat)?.last() is some(id) {
        written.push("wait {id} {latest[beat][choice % latest[beat].size]}")
      }
    }
  }

  written.join("\n")
}

// Whether the event is the landing of a longer correction of the same story.
fn outgrows(event: Event, short: Correction) -> Bool {
  event is :reported(:published(sent)) | :orphaned(sent, true)
    and sent.correction.story == short.story
    and sent.correction.parts.size > short.parts.size
}

// This goes only by the events, so it doesn't rely on the audit, which watches too.
test "no script breaks a rule, and all of its work is answered unless a publisher stays down" (
  seed: u32,
  lines: [Line; 45],
  chances: [Percent; 3],
) {
  [loss, repeats, late] = chances
  script = scripts.parse(write_script(lines), scripts.Sizes { pages: 3, publishers: 3, plants: 3 })
  network = Network { loss: loss / 2, repeats, late: late / 4, delay: 40ms }
  events = events_of(Plan { ..quiet, pages: 3, publishers: 3, plants: 3, network, script }, seed)

  var down = Set<Node>(), answered = Set<Text>(), built_on = Set<(Text, Base)>()
  var shown = Set<Text>(), dropped = Set<Text>(), submitted = Map<RevisionId, Revision>()
  for event in events {
    match event {
      :submitted(sent) => submitted[sent.id] = sent
      :crashed(node) => down.add(node)
      :restarted(node) => down.swap_remove(node)
      :reported(:published(sent)) | :orphaned(sent, true) => {
        expect answered.add("{sent.id}")
        Correction { story, after, .. } = sent.correction
        expect after == :anything or built_on.add((story, after))
      }
      :reported(:abandoned(sent) | :refused(sent)) | :orphaned(sent, false) => {
        expect answered.add("{sent.id}")
        if event is :reported(:refused(_)) and sent.correction.after == :anything {
          expect events.any(other => outgrows(other, sent.correction))
        }

        dropped.add("{sent.id}")
      }
      :reported(:failed(order)) => expect answered.add("{order.id}")
      :reported(:accepted(order, edition)) => {
        expect answered.add("{order.id}")
        for beat in Beat.all {
          sources = edition.filter_map(version => version.stories.get(beat.name)?.source)
          id = sources.first() else continue
          shown.add("{id}")
          for version in edition {
            meant = if submitted[id].covers(version.page) { "{id} for {version.page}" } else { "" }
            expect (version.stories.get(beat.name)?.text.value else "") == meant
          }
        }
      }
      else => {}
    }
  }

  expect not dropped.any(id => shown.has(id))
  for step in script {
    if step is :correct(sent) {
      expect answered.has("{sent.id}") or down.has(:publisher(sent.id.publisher))
      if sent.correction.after is :revision(named) and dropped.has("{named}") {
        expect not shown.has("{sent.id}")
      }
    }

    if step is :order(order) { expect answered.has("{order.id}") }
  }
}

// A correct cluster never fails a night, so the rest of this file tampers with one before it
// starts.
fn flood() -> Revision { revision(1, 1, "flood", [1, 2]) }
const flood_id = RevisionId { publisher: 1, number: 1 }

fn Night.finish(edit self) {
  @play((_, _) => {})
}

// Delivers the messages that this many steps lead to, and loses the rest. The audit sees none of
// it.
fn Night.relay(edit self, steps: Int) {
  for _ in 0..steps {
    ticket = @cluster.in_flight.keys().min() else panic("there's another step")
    _ = @cluster.deliver(ticket)
    @cluster.discard(ticket)
  }

  for ticket in @cluster.in_flight.keys() { @cluster.discard(ticket) }
}

// The node gets no more ticks, though it still gets its messages.
fn Night.stop_clock(edit self, stopped: Node) {
  @agenda = Heap()
  for node in @cluster.nodes() {
    if node != stopped { @schedule(tick_interval, :tick(node)) }
  }
}

// The publisher has `flood` pending, and this many of its messages have arrived.
fn with_flood(steps: Int, plan: Plan = quiet) -> Night {
  var night = Night(plan, 1)
  _ = night.cluster.submit(1, flood().correction)
  night.audit.note_revision(flood())
  night.relay(steps)
  night
}

fn Night.lose_publisher(edit self) {
  @plan.loses_publishers = true
  @down.add(:publisher(1))
  @stop_clock(:publisher(1))
}

test "the tampering alone breaks no rule" {
  var night = with_flood(each(0..=5))
  if each(true, false) { night.lose_publisher() }
  expect night.finish() succeeds
}

test "an orphan is finished just if its commit had arrived" {
  steps = each(0..=5)
  var night = with_flood(steps), events = List<Event>()
  night.lose_publisher()
  night.play((_, event) => events.push(event))
  expect events.last() == :orphaned(flood(), steps == 5)
}

test "a page that says what nobody wrote fails the night" {
  var night = with_flood(0)
  night.audit = Audit(2)
  expect night.finish() fails Violation.wrong_text(1)
}

test "a revision that's reported as published too soon fails the night" {
  var night = with_flood(0)
  night.audit.note_revision(revision(1, 1, "flood", [1, 2, 3]))
  var events = List<Event>()
  expect night.play((_, event) => events.push(event)) fails Violation.incomplete(flood_id)

  // The trace goes right up to the broken rule.
  expect events.last() == :reported(:published(flood()))
}

test "a second report of an abandoned revision fails the night" {
  var night = with_flood(1)
  for _ in 0..40 { _ = night.cluster.tick(:server(1)) }
  night.relay(0)
  night.audit.check_report(:abandoned(flood()))
  expect night.finish() fails Violation.reported_twice(flood_id)
}

test "an edition or a failure that nobody ordered fails the night" {
  var night = Night(quiet, 1)
  _ = night.cluster.order(1, [1])
  if each(true, false) {
    for _ in 1..plants.patience { _ = night.cluster.tick(:plant(1)) }
  }

  night.relay(0)
  expect night.finish() fails Violation.not_ordered(OrderId { plant: 1, number: 1 })
}

test "an order that's never answered fails the night" {
  var night = Night(quiet, 1)
  id = OrderId { plant: 1, number: 99 }
  night.audit.note_order(Order { id, pages: [1] })
  expect night.finish() fails Violation.unanswered(id)
}

test "a revision that's left half applied fails the night, though nobody reports or fetches it" {
  var night = with_flood(5)
  night.lose_publisher()
  night.audit.note_revision(revision(1, 1, "flood", [1, 2, 3]))
  expect night.finish() fails Violation.incomplete(flood_id)
}

test "a page that stays reserved fails the night" {
  var night = with_flood(3)
  night.lose_publisher()
  night.agenda = Heap()
  night.schedule(tick_interval, :tick(:server(each(1, 2))))
  expect night.finish() fails Stall.never_settled
}

test "a publisher that's up and never reports fails the night" {
  var night = with_flood(0)
  night.stop_clock(:publisher(1))
  expect night.finish() fails Stall.never_settled
}

test "a plant that never answers fails the night" {
  var night = Night(quiet, 1)
  _ = night.cluster.order(1, [1])
  night.relay(0)
  night.stop_clock(:plant(1))
  expect night.finish() fails Stall.never_settled
}

test "a night isn't over while a message is on its way, or a node has yet to restart" {
  var night = Night(quiet, 1)
  if each(true, false) {
    night.down.add(night.cluster.nodes()[each(0..4)])
  } else {
    _ = night.cluster.order(1, [1])
    for _ in 0..plants.patience { _ = night.cluster.tick(:plant(1)) }
  }

  expect night.finish() fails Stall.never_settled
}

test "a plant that gives up on its last order fails the night" {
  var night = Night(quiet, 1)
  for _ in 0..plants.patience { night.schedule(0s, :tick(:plant(1))) }
  expect night.finish() fails Stall.last_order_failed
}
