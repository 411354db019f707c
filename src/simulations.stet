// One night at the paper, in simulated time. The same plan and seed always give the same night.
//
// During the rush, editors and plants keep the cluster busy while messages go astray and nodes
// crash. Then the faults stop, and the cluster has to settle. Last, each plant has to get the whole
// paper. The audit watches every step.
//
// A script takes the place of the rush's made-up work and crashes. playback.stet plays it.
import random { Rng }
import ./audits { Audit }
import ./clusters { Cluster, Effects, Node, Ticket }
import ./messages { Message, Order, Report }
import ./networks { Network, Percent }
import ./newsrooms { Newsroom }
import ./plants
import ./revisions { Correction, Page, Revision, RevisionId }
import ./scripts { Step, Work }
import ./servers

part playback

const tick_interval = 100ms
const longest_downtime = 3s

// The chance, at each tick, that an idle publisher or plant is given something to do.
const work_chance = 20

// The upper limit is the most that a Map can hold. Memory runs out long before that.
pub type Count = Int where 1 <= it <= 4_294_967_295

pub data Plan {
  pages: Count,
  publishers: Count,
  plants: Count,
  rush: Duration,
  network: Network,
  crashes: Percent,  // How often each node crashes on average, in 100 s of being up.
  loses_publishers: Bool,
  script: List<Step>? = none,  // With one, `rush`, `crashes` and `loses_publishers` have no effect.
}

pub type Event =
  | submitted(Revision)
  | ordered(Order)
  | reported(Report)
  | sent(Message, copies: Int)
  | delivered(Message)
  | crashed(Node)
  | restarted(Node)
  | cut(Node, Node)
  | mended(Node, Node)
  | calmed
  | orphaned(Revision, was_finished: Bool)  // Its publisher never came back.

// Progress that should have been made once the faults had stopped, and wasn't.
pub type Stall = never_settled | last_order_failed

type Action = tick(Node) | restart(Node) | arrive(Ticket, from: Node, is_last_copy: Bool)
data Scheduled { time: Duration, sequence: Int, action: Action }
type Stage = rush | script | settling | last_orders

type Night {
  plan: Plan,
  rng: Rng,
  newsroom: Newsroom,
  cluster: Cluster,
  audit: Audit,
  stage: Stage = :rush,
  now: Duration = 0s,
  agenda: Heap<Scheduled> = Heap(),
  scheduled_count: Int = 0,
  down: Set<Node> = Set(),
  cut_links: Set<(Node, Node)> = Set(),     // Each is here in both directions.
  waiting: Map<Node, Deque<Work>> = Map(),  // Only nodes that have work waiting are here.
  events: List<Event> = [],
}

// Fails with a Violation or a Stall if the cluster breaks a rule, once `observe` has seen all the
// events that led to it.
pub fn run(plan: Plan, seed: Int, observe: fn(Duration, Event)) {
  claim if succeeds { Night.play returned _ }
  claim never uses Cluster.deliver except [Night.deliver]
  claim never uses Cluster.tick except [Night.give_tick]

  var night = Night(plan, seed)
  night.play(observe)
}

fn Night.new(plan: Plan, seed: Int) -> Night {
  var rng = random.new(seed)
  newsroom = Newsroom(plan.pages, edit rng)
  cluster = Cluster(plan.pages, plan.publishers, plan.plants)
  var night = Night { plan, rng, newsroom, cluster, audit: Audit(plan.pages) }
  for node in night.cluster.nodes() {
    night.schedule(networks.up_to(tick_interval, edit night.rng), :tick(node))
  }

  night
}

fn Night.play(edit self, observe: fn(Duration, Event)) {
  claim if succeeds { audit_found_nothing() }
  claim if succeeds {
    Audit.check_settled returned _ and Audit.check_answered returned _
  }

  if @plan.script is some(script) {
    @play_script(script, observe)
  } else {
    @run_for(@plan.rush, observe)
  }

  @stage = :settling
  @events.push(:calmed)
  if @plan.script is not none { @undo_scripted_faults() }
  @settle(observe)

  @stage = :last_orders
  for plant in 1..=@plan.plants { @order(plant, @newsroom.all_pages()) }
  @settle(observe)
  @audit.check_settled()
  @audit.check_answered()
  for publisher in @cluster.publishers {
    revision = publisher.pending else continue
    observe(@now, :orphaned(revision, @audit.is_on_any_page(revision.id)))
  }
}

spec fn audit_found_nothing() -> Bool {
  Audit.check_page never failed and Audit.check_report never failed
}

// No node did anything unwatched.
spec fn all_was_followed_up() -> Bool {
  Night.follow_up.calls.size
    == Cluster.deliver.calls.size
      + Cluster.tick.calls.size
      + Cluster.submit.calls.size
      + Cluster.order.calls.size
}

fn Night.run_for(edit self, length: Duration, observe: fn(Duration, Event)) {
  claim if succeeds { audit_found_nothing() }

  end = @now + length
  @flush(observe)
  while @next_time() < end { @step_and_flush(observe) }
  @now = end
}

fn Night.step_and_flush(edit self, observe: fn(Duration, Event)) {
  claim if succeeds { audit_found_nothing() }

  @step() catch problem {
    @flush(observe)
    fail problem
  }

  if not @events.is_empty() { @flush(observe) }
}

fn Night.flush(edit self, observe: fn(Duration, Event)) {
  for event in @events { observe(@now, event) }
  @events.clear()
}

// Runs until nothing is left to do, and no old message is left that could stir anything up.
fn Night.settle(edit self, observe: fn(Duration, Event)) {
  claim if succeeds { audit_found_nothing() }

  deadline = @now + @plan.settling_time()
  while not @is_settled() {
    if @now > deadline { fail Stall.never_settled }

    // Looking at every node is too much to do after each step.
    @run_for(tick_interval, observe)
  }
}

// At worst, the last late message arrives, and then each publisher's revision times out in turn.
// So may all of a script's work.
fn Plan.settling_time(self) -> Duration {
  ticks_per_revision = servers.patience_per_page * newsrooms.most_pages_per_story
  scripted_ticks = if @script is some(script) { script.sum(ticks_to_time_out) } else { 0 }
  @network.delay
    + networks.longest_lateness
    + longest_downtime
    + tick_interval * (plants.patience + (@publishers + 1) * ticks_per_revision + scripted_ticks)
}

fn Night.is_settled(self) -> Bool {
  @cluster.in_flight.is_empty()
    and @down.all(node => @is_lost(node))
    and @waiting.all((node, _) => @down.has(node))
    and @cluster.servers.all(server => server.reserved_for is none)
    and @cluster.plants.all(plant => plant.pending is none)
    and @cluster.publishers.all(publisher => {
      publisher.pending is none or @down.has(:publisher(publisher.id))
    })
}

fn Night.is_lost(self, crashed: Node) -> Bool {
  (@plan.loses_publishers or @plan.script is not none) and crashed is :publisher(_)
}

fn comes_first(a: Scheduled, b: Scheduled) -> Bool { (a.time, a.sequence) < (b.time, b.sequence) }

fn Night.schedule(edit self, delay: Duration, action: Action) {
  @agenda.push(Scheduled { time: @now + delay, sequence: @scheduled_count, action }, comes_first)
  @scheduled_count += 1
}

fn Night.next_time(self) -> Duration {
  @agenda.peek()?.time else panic("every server has a tick or a restart to come")
}

fn Night.step(edit self) {
  claim if succeeds { audit_found_nothing() and all_was_followed_up() }

  next = @agenda.pop(comes_first) else panic("every server has a tick or a restart to come")
  @now = next.time
  match next.action {
    :tick(node) => @tick(node)
    :restart(node) => {
      @restart(node)
      @tick(node)
    }
    :arrive(ticket, from, is_last_copy) => {
      to = clusters.recipient(@cluster.in_flight[ticket])
      if not @down.has(to) and (@cut_links.is_empty() or not @cut_links.has((from, to))) {
        @deliver(ticket)
        if not @waiting.is_empty() { @start_waiting_work(to) }
      }

      if is_last_copy { @cluster.discard(ticket) }
    }
  }
}

fn Night.crash(edit self, node: Node) {
  if @down.add(node) { @events.push(:crashed(node)) }
}

fn Night.restart(edit self, node: Node) {
  if not @down.has(node) { return }
  @down.swap_remove(node)
  @cluster.restart(node)
  @events.push(:restarted(node))
}

fn Night.tick(edit self, node: Node) {
  claim if succeeds { audit_found_nothing() and all_was_followed_up() }

  if @stage == :rush and @rng.below(100 * 1s.ms()) < @plan.crashes * tick_interval.ms() {
    @crash(node)
    if not @is_lost(node) {
      @schedule(networks.up_to(longest_downtime, edit @rng), :restart(node))
    }

    return
  }

  if @plan.script is none {
    @give_tick(node)
  } else if not @down.has(node) {
    // A script's crash leaves the node's clock running, so that a restart needn't start another.
    @give_tick(node)
    @start_waiting_work(node)
  }

  if @stage == :rush and networks.happens(work_chance, edit @rng) { @offer_work(node) }
  @schedule(tick_interval, :tick(node))
}

// Only these two functions make a node take a step.
fn Night.deliver(edit self, ticket: Ticket) {
  claim if succeeds { audit_found_nothing() and all_was_followed_up() }
  claim if succeeds and (old @cluster).in_flight.get(ticket) is some(:to_server(page, _)) {
    was_page_audited(@cluster, page)
  }

  claim if succeeds {
    after Cluster.deliver(_, _) returned effects { was_report_audited(effects.report) }
  }

  message = @cluster.in_flight[ticket]
  @events.push(:delivered(message))
  @follow_up(clusters.recipient(message), @cluster.deliver(ticket))
}

fn Night.give_tick(edit self, node: Node) {
  claim if succeeds { audit_found_nothing() and all_was_followed_up() }
  claim if succeeds and node is :server(page) { was_page_audited(@cluster, page) }
  claim if succeeds {
    after Cluster.tick(_, _) returned effects { was_report_audited(effects.report) }
  }

  @follow_up(node, @cluster.tick(node))
}

spec fn was_page_audited(cluster: Cluster, page: Page) -> Bool {
  any Audit.check_page(_, version) returned _ {
    cluster.servers.get(page - 1) is some(server) and identical(version, server.current)
  }
}

spec fn was_report_audited(made: Report?) -> Bool {
  made is none or any Audit.check_report(_, report) returned _ { identical(made, some(report)) }
}

fn Night.offer_work(edit self, node: Node) {
  if @is_busy(node) { return }
  match node {
    :server(_) => {}
    :publisher(id) => @submit(id, @newsroom.correct(edit @rng))
    :plant(id) => @order(id, @newsroom.pages_to_order(edit @rng))
  }
}

fn Night.is_busy(self, node: Node) -> Bool {
  match node {
    :server(_) => false
    :publisher(id) => @cluster.publishers[id - 1].pending is not none
    :plant(id) => @cluster.plants[id - 1].pending is not none
  }
}

fn Night.submit(edit self, publisher: Int, correction: Correction) {
  // allow(slow-guard): checking the pages costs less than sending to them.
  effects = @cluster.submit(publisher, correction)
  revision = @cluster.publishers[publisher - 1].pending else panic("it has just been submitted")
  @audit.note_revision(revision)
  @events.push(:submitted(revision))
  @follow_up(:publisher(publisher), effects)
}

fn Night.order(edit self, plant: Int, pages: [Page]) {
  claim if succeeds { audit_found_nothing() }

  // allow(slow-guard): checking the pages costs less than sending to them.
  effects = @cluster.order(plant, pages)
  order = @cluster.plants[plant - 1].pending else panic("it has just been ordered")
  @audit.note_order(order)
  @events.push(:ordered(order))
  @follow_up(:plant(plant), effects)
}

// Puts what a node sent on the network, and audits what it did.
fn Night.follow_up(edit self, node: Node, effects: Effects) {
  claim if succeeds and node is :server(page) { was_page_audited(@cluster, page) }
  claim if succeeds { was_report_audited(effects.report) }

  for ticket in effects.sent { @transmit(node, ticket) }
  if node is :server(page) { @audit.check_page(@cluster.servers[page - 1].current) }
  report = effects.report else return
  @events.push(:reported(report))
  @audit.check_report(report)
  if @stage == :last_orders and report is :failed(_) { fail Stall.last_order_failed }
}

fn Night.transmit(edit self, from: Node, ticket: Ticket) {
  network = if @stage is :rush | :script { @plan.network } else { networks.healthy }
  delays = network.delays(edit @rng)
  @events.push(:sent(@cluster.in_flight[ticket], delays.size))
  if delays.is_empty() { @cluster.discard(ticket) }
  for index, delay in delays {
    @schedule(delay, :arrive(ticket, from, index == delays.size - 1))
  }
}
