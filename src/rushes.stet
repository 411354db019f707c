// Plays a rush on a night: it makes up the work and the crashes as it goes.
part of simulations

const longest_downtime = 3s

// The chance, at each tick, that an idle publisher or plant is given something to do.
const work_chance = 20

pub data Rush {
  length: Duration,
  crashes: Percent,  // How often each node crashes on average, in 100 s of being up.
  loses_publishers: Bool,
}

fn Night.play_rush(edit self, rush: Rush, take layout: Layout, observe: fn(Duration, Event)) {
  claim if succeeds { audit_found_nothing() and all_was_followed_up() }

  var newsroom = Newsroom(@cluster.servers.size, layout)
  while @next_time() < rush.length {
    if @advance() is some(node) { @tick_in_rush(node, rush, edit newsroom) }
    if not @events.is_empty() { @flush(observe) }
  }

  @now = rush.length
  @calm()
}

fn Night.tick_in_rush(edit self, node: Node, rush: Rush, edit newsroom: Newsroom) {
  claim if succeeds { audit_found_nothing() and all_was_followed_up() }

  if @rng.below(100 * 1s.ms()) < rush.crashes * tick_interval.ms() {
    @crash_in_rush(node, rush)
    return
  }

  @give_tick(node)
  if networks.happens(work_chance, edit @rng) { @offer_work(node, edit newsroom) }
  @schedule(tick_interval, :tick(node))
}

// The node's clock stops, and its restart starts it again.
fn Night.crash_in_rush(edit self, node: Node, rush: Rush) {
  @crash(node)
  if rush.loses_publishers and node is :publisher(_) {
    @lost.add(node)
  } else {
    @schedule(networks.up_to(longest_downtime, edit @rng), :restart(node))
  }
}

fn Night.offer_work(edit self, node: Node, edit newsroom: Newsroom) {
  if @is_busy(node) { return }
  match node {
    :server(_) => {}
    :publisher(id) => @submit(id, newsroom.correct(edit @rng))
    :plant(id) => @order(id, newsroom.pages_to_order(edit @rng))
  }
}
