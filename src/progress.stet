// Proofs that a cluster can't get stuck. Each function here drives one by its public methods, from
// any state that it could be in, and claims where that ends. The command doesn't call them.
part of clusters

// Rule 5. The servers get their ticks and hear each other, one page after another. No publisher
// takes part, and no message that was sent earlier has to arrive.
pub fn let_servers_settle(edit cluster: Cluster) {
  claim terminates
  claim every server in cluster.servers { server.reserved_for is none }
  claim cluster.has_nothing_half_done()

  for index in 0..cluster.servers.size {
    invariant cluster.servers.size == (old cluster).servers.size
    invariant every done in 0..index { cluster.servers[done].reserved_for is none }

    settle_page(edit cluster, index + 1)
  }

  proof settled_once_free(cluster)
}

fn settle_page(edit cluster: Cluster, page: Page) {
  proved require 1 <= page <= cluster.servers.size
  proved require every index in 0..page - 1 { cluster.servers[index].reserved_for is none }
  claim terminates
  claim cluster.servers.size == (old cluster).servers.size
  claim every index in 0..page { cluster.servers[index].reserved_for is none }

  revision = cluster.servers[page - 1].reserved_for else return
  if revision.deciding_page() == page {
    time_out(edit cluster, page)
  } else {
    ask_decider(edit cluster, page)
  }
}

fn time_out(edit cluster: Cluster, page: Page) {
  proved require 1 <= page <= cluster.servers.size and cluster.servers[page - 1].ticks_left() > 0
  claim terminates
  claim cluster.keeps_servers(old cluster, besides: page)
    and cluster.servers[page - 1].reserved_for is none

  while cluster.servers[page - 1].reserved_for is not none {
    invariant cluster.keeps_servers(old cluster, besides: page)
    invariant cluster.servers[page - 1].reserved_for is none
      or cluster.servers[page - 1].ticks_left() > 0
    decreases cluster.servers[page - 1].ticks_left()

    _ = cluster.tick(:server(page))
  }
}

fn ask_decider(edit cluster: Cluster, page: Page) {
  proved require 1 <= page <= cluster.servers.size
  proved require cluster.servers[page - 1].reserved_for is some(revision)
    and revision.deciding_page() < page
  proved require every index in 0..page - 1 { cluster.servers[index].reserved_for is none }
  claim terminates
  claim cluster.keeps_servers(old cluster, besides: page)
    and cluster.servers[page - 1].reserved_for is none

  [question] = cluster.tick(:server(page)).sent else return
  [decision] = cluster.deliver(question).sent else return
  _ = cluster.deliver(decision)
}

// The page's server has taken this request, or a tick if there's none, and sent this message.
spec fn Cluster.has_stepped(
  self,
  before: Cluster,
  page: Page,
  request: Request?,
  sent: Message?,
) -> Bool {
  server = @servers.get(page - 1) else return false
  was = before.servers.get(page - 1) else return false
  @keeps_servers(before, besides: page)
    and if request is some(given) {
      server.does_its_part(was, given, sent)
    } else {
      server.presses_on(was, sent)
    }
}

spec fn Cluster.keeps_servers(self, before: Cluster, besides: Page) -> Bool {
  @servers.size == before.servers.size and every index, server in @servers {
    index + 1 == besides or identical(server, before.servers[index])
  }
}

spec fn Cluster.first_message(self, tickets: [Ticket]) -> Message? {
  @in_flight.get(try tickets.first())
}
