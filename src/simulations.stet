// One night at the paper, in simulated time. The same plan and seed always give the same night.
//
// First, editors and plants keep the cluster busy while messages go astray and nodes crash. That's
// either a made-up rush, in rushes.stet, or a script, in playback.stet. Then the faults stop, and
// the cluster has to settle. Last, each plant has to get the whole paper. The audit watches every
// step.
import random { Rng }
import ./audits { Audit }
import ./clusters { Cluster, Effects, Node, Ticket }
import ./messages { Message, Order, Report }
import ./networks { Network, Percent }
import ./newsrooms { Layout, Newsroom }
import ./plants
import ./revisions { Correction, Page, Revision, RevisionId }
import ./scripts { Step, Work }
import ./servers

part rushes, playback

const tick_interval = 100ms

// The upper limit is the most that a Map can hold. Memory runs out long before that.
pub type Count = Int where 1 <= it <= 4_294_967_295

pub data Plan {
  pages: Count,
  publishers: Count,
  plants: Count,
  network: Network,
  workload: Workload,
}

// Where a night's work and crashes come from.
pub type Workload = rush(Rush) | script(List<Step>)

pub type Event =
  | submitted(Revision)
  | ordered(Order)
  | reported(Report)
  | sent(Message, copies: Int)
  | delivered(Message)
  | crashed(Node)
  | restarted(Node)
  | cut(Node, Node)
  | mended(Node, Node)
  | calmed
  | orphaned(Revision, was_finished: Bool)  // Its publisher never came back.

// Progress that should have been made once the faults had stopped, and wasn't.
pub type Stall = never_settled | last_order_failed

type Action = tick(Node) | restart(Node) | arrive(Ticket, from: Node, is_last_copy: Bool)
data Scheduled { time: Duration, sequence: Int, action: Action }
type Stage = faulty | settling | last_orders

type Night {
  network: Network,  // How messages fare until the faults stop.
  rng: Rng,
  cluster: Cluster,
  audit: Audit,
  stage: Stage = :faulty,
  now: Duration = 0s,
  agenda: Heap<Scheduled> = Heap(),
  scheduled_count: Int = 0,
  down: Set<Node> = Set(),
  lost: Set<Node> = Set(),                  // Those that are down, and will never restart.
  cut_links: Set<(Node, Node)> = Set(),     // Each is here in both directions.
  waiting: Map<Node, Deque<Work>> = Map(),  // Only nodes that have work waiting are here.
  assigned_ticks: Int = 0,                  // Enough for all work that has waited to time out.
  events: List<Event> = [],
}

// Fails with a Violation or a Stall if the cluster breaks a rule, once `observe` has seen all the
// events that led to it.
pub fn run(plan: Plan, seed: Int, observe: fn(Duration, Event)) {
  claim if succeeds { Night.play returned _ }
  claim never uses Cluster.deliver except [Night.deliver]
  claim never uses Cluster.tick except [Night.give_tick]

  // Every random choice in a night comes from this one generator, so a draw that's added, dropped
  // or moved changes what each seed gives. That's why the layout is drawn even for a script, which
  // has no use for it.
  var rng = random.new(seed)
  layout = newsrooms.draw_layout(plan.pages, edit rng)
  var night = Night(plan, rng)
  night.play(plan.workload, layout, observe)
}

fn Night.new(plan: Plan, take rng: Rng) -> Night {
  cluster = Cluster(plan.pages, plan.publishers, plan.plants)
  var night = Night { network: plan.network, rng, cluster, audit: Audit(plan.pages) }
  for node in night.cluster.nodes() {
    night.schedule(networks.up_to(tick_interval, edit night.rng), :tick(node))
  }

  night
}

fn Night.play(edit self, workload: Workload, take layout: Layout, observe: fn(Duration, Event)) {
  claim if succeeds { audit_found_nothing() }
  claim if succeeds {
    Audit.check_settled returned _ and Audit.check_answered returned _
  }

  {
    match workload {
      :rush(rush) => @play_rush(rush, layout, observe)
      :script(script) => @play_script(script, observe)
    }

    @close(observe)
  } catch problem {
    @flush(observe)  // The trace goes right up to the broken rule.
    fail problem
  }
}

// A rush or a script calls this as it ends.
fn Night.calm(edit self) {
  @stage = :settling
  @events.push(:calmed)
}

fn Night.close(edit self, observe: fn(Duration, Event)) {
  claim if succeeds { audit_found_nothing() }
  claim if succeeds {
    Audit.check_settled returned _ and Audit.check_answered returned _
  }

  @settle(observe)

  @stage = :last_orders
  whole_paper = @cluster.servers.map(server => server.page())
  for plant in 1..=@cluster.plants.size { @order(plant, whole_paper) }
  @settle(observe)
  @audit.check_settled()
  @audit.check_answered()
  for publisher in @cluster.publishers {
    revision = publisher.pending else continue
    observe(@now, :orphaned(revision, @audit.is_on_any_page(revision.id)))
  }
}

spec fn audit_found_nothing() -> Bool {
  Audit.check_page never failed and Audit.check_report never failed
}

// No node did anything unwatched.
spec fn all_was_followed_up() -> Bool {
  Night.follow_up.calls.size
    == Cluster.deliver.calls.size
      + Cluster.tick.calls.size
      + Cluster.submit.calls.size
      + Cluster.order.calls.size
}

fn Night.run_for(edit self, length: Duration, observe: fn(Duration, Event)) {
  claim if succeeds { audit_found_nothing() }

  end = @now + length
  @flush(observe)
  while @next_time() < end { @step(observe) }
  @now = end
}

fn Night.step(edit self, observe: fn(Duration, Event)) {
  claim if succeeds { audit_found_nothing() and all_was_followed_up() }

  if @advance() is some(node) { @tick(node) }
  if not @events.is_empty() { @flush(observe) }
}

fn Night.flush(edit self, observe: fn(Duration, Event)) {
  for event in @events { observe(@now, event) }
  @events.clear()
}

// Runs until nothing is left to do, and no old message is left that could stir anything up.
fn Night.settle(edit self, observe: fn(Duration, Event)) {
  claim if succeeds { audit_found_nothing() }

  deadline = @now + @settling_time()
  while not @is_settled() {
    if @now > deadline { fail Stall.never_settled }

    // Looking at every node is too much to do after each step.
    @run_for(tick_interval, observe)
  }
}

// At worst, the last late message arrives, and then each publisher's revision times out in turn.
// So may all of the work that had to wait its turn.
fn Night.settling_time(self) -> Duration {
  ticks_per_revision = servers.patience_per_page * newsrooms.most_pages_per_story
  ticks = plants.patience + (@cluster.publishers.size + 1) * ticks_per_revision + @assigned_ticks
  @network.delay + networks.longest_lateness + longest_downtime + tick_interval * ticks
}

fn Night.is_settled(self) -> Bool {
  @cluster.in_flight.is_empty()
    and @down.all(node => @lost.has(node))
    and @waiting.all((node, _) => @down.has(node))
    and @cluster.servers.all(server => server.reserved_for is none)
    and @cluster.plants.all(plant => plant.pending is none)
    and @cluster.publishers.all(publisher => {
      publisher.pending is none or @down.has(:publisher(publisher.id))
    })
}

fn comes_first(a: Scheduled, b: Scheduled) -> Bool { (a.time, a.sequence) < (b.time, b.sequence) }

fn Night.schedule(edit self, delay: Duration, action: Action) {
  @agenda.push(Scheduled { time: @now + delay, sequence: @scheduled_count, action }, comes_first)
  @scheduled_count += 1
}

fn Night.next_time(self) -> Duration {
  @agenda.peek()?.time else panic("every server has a tick or a restart to come")
}

// Moves on to the next thing on the agenda. If a node is then due a tick, that's returned for the
// caller to give, since a rush's ticks do more than others.
fn Night.advance(edit self) -> Node? {
  claim if succeeds { audit_found_nothing() and all_was_followed_up() }

  next = @agenda.pop(comes_first) else panic("every server has a tick or a restart to come")
  @now = next.time
  match next.action {
    :tick(node) => node
    :restart(node) => {
      @restart(node)
      node
    }
    :arrive(ticket, from, is_last_copy) => {
      to = clusters.recipient(@cluster.in_flight[ticket])
      if not @down.has(to) and (@cut_links.is_empty() or not @cut_links.has((from, to))) {
        @deliver(ticket)
        if not @waiting.is_empty() { @start_waiting_work(to) }
      }

      if is_last_copy { @cluster.discard(ticket) }
      none
    }
  }
}

fn Night.crash(edit self, node: Node) {
  if @down.add(node) { @events.push(:crashed(node)) }
}

fn Night.restart(edit self, node: Node) {
  if not @down.has(node) { return }
  @down.swap_remove(node)
  @cluster.restart(node)
  @events.push(:restarted(node))
}

fn Night.tick(edit self, node: Node) {
  claim if succeeds { audit_found_nothing() and all_was_followed_up() }

  // A script's crash leaves the node's clock running, so that a restart needn't start another.
  // Nearly every step is a tick, so this and `step` don't look into what's empty.
  if @down.is_empty() or not @down.has(node) {
    @give_tick(node)
    if not @waiting.is_empty() { @start_waiting_work(node) }
  }

  @schedule(tick_interval, :tick(node))
}

// Only these two functions make a node take a step.
fn Night.deliver(edit self, ticket: Ticket) {
  claim if succeeds { audit_found_nothing() and all_was_followed_up() }
  claim if succeeds and (old @cluster).in_flight.get(ticket) is some(:to_server(page, _)) {
    was_page_audited(@cluster, page)
  }

  claim if succeeds {
    after Cluster.deliver(_, _) returned effects { was_report_audited(effects.report) }
  }

  message = @cluster.in_flight[ticket]
  @events.push(:delivered(message))
  @follow_up(clusters.recipient(message), @cluster.deliver(ticket))
}

fn Night.give_tick(edit self, node: Node) {
  claim if succeeds { audit_found_nothing() and all_was_followed_up() }
  claim if succeeds and node is :server(page) { was_page_audited(@cluster, page) }
  claim if succeeds {
    after Cluster.tick(_, _) returned effects { was_report_audited(effects.report) }
  }

  @follow_up(node, @cluster.tick(node))
}

spec fn was_page_audited(cluster: Cluster, page: Page) -> Bool {
  any Audit.check_page(_, version) returned _ {
    cluster.servers.get(page - 1) is some(server) and identical(version, server.current)
  }
}

spec fn was_report_audited(made: Report?) -> Bool {
  made is none or any Audit.check_report(_, report) returned _ { identical(made, some(report)) }
}

fn Night.is_busy(self, node: Node) -> Bool {
  match node {
    :server(_) => false
    :publisher(id) => @cluster.publishers[id - 1].pending is not none
    :plant(id) => @cluster.plants[id - 1].pending is not none
  }
}

fn Night.submit(edit self, publisher: Int, correction: Correction) {
  // allow(slow-guard): checking the pages costs less than sending to them.
  effects = @cluster.submit(publisher, correction)
  revision = @cluster.publishers[publisher - 1].pending else panic("it has just been submitted")
  @audit.note_revision(revision)
  @events.push(:submitted(revision))
  @follow_up(:publisher(publisher), effects)
}

fn Night.order(edit self, plant: Int, pages: [Page]) {
  claim if succeeds { audit_found_nothing() }

  // allow(slow-guard): checking the pages costs less than sending to them.
  effects = @cluster.order(plant, pages)
  order = @cluster.plants[plant - 1].pending else panic("it has just been ordered")
  @audit.note_order(order)
  @events.push(:ordered(order))
  @follow_up(:plant(plant), effects)
}

// Puts what a node sent on the network, and audits what it did.
fn Night.follow_up(edit self, node: Node, effects: Effects) {
  claim if succeeds and node is :server(page) { was_page_audited(@cluster, page) }
  claim if succeeds { was_report_audited(effects.report) }

  for ticket in effects.sent { @transmit(node, ticket) }
  if node is :server(page) { @audit.check_page(@cluster.servers[page - 1].current) }
  report = effects.report else return
  @events.push(:reported(report))
  @audit.check_report(report)
  if @stage == :last_orders and report is :failed(_) { fail Stall.last_order_failed }
}

fn Night.transmit(edit self, from: Node, ticket: Ticket) {
  network = if @stage == :faulty { @network } else { networks.healthy }
  delays = network.delays(edit @rng)
  @events.push(:sent(@cluster.in_flight[ticket], delays.size))
  if delays.is_empty() { @cluster.discard(ticket) }
  for index, delay in delays {
    @schedule(delay, :arrive(ticket, from, index == delays.size - 1))
  }
}
