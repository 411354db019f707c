part of clusters

spec fn submitting(publisher: Publisher) -> Change {
  if publisher.pending is some(revision) { :submit(revision) } else { :nothing }
}

spec fn ordering(plant: Plant, all: List<Server>) -> Change {
  order = plant.pending else return :nothing
  :order(order, all.map(server => server.current.number))
}

// One node's step leaves every other node fitting, and every message true.
proof fn others_still_fit(cluster: Cluster, change: Change) {
  require cluster.history.allows(change)
  require if change is :order(_, floors) {
    floors == cluster.servers.map(server => server.current.number)
  }

  spec next = cluster.history.after(change)
  claim next.is_sound() by {
    // A history only allows changes that keep it sound.
    histories.stays_sound(cluster.history, change)
  }

  claim every server in cluster.servers {
    if not server.makes(change) { server.fits(next) }
  } by {
    servers.still_fits(server, cluster.history, change)
  }

  claim every publisher in cluster.publishers {
    if not (change is :submit(revision) and revision.id.publisher == publisher.id) {
      publisher.fits(next)
    }
  } by {
    // A publisher only relies on reservations and decisions, and the history keeps those.
    publishers.still_fits(publisher, cluster.history, change)
  }

  claim every plant in cluster.plants {
    if not (change is :order(order, _) and order.id.plant == plant.id) { plant.fits(next) }
  } by {
    // A plant only holds versions, and those stay true as the log grows.
    plants.still_fits(plant, cluster.history, change)
  }

  claim every _, message in cluster.in_flight { next.backs(message) } by {
    // This is why a late or repeated message does no harm.
    histories.stays_backed(cluster.history, change, message)
  }
}

proof fn reports_are_true(cluster: Cluster, report: Report) {
  require cluster.history.backs_report(report)
  claim cluster.bears_out(report)

  log = cluster.history.log
  if report is :accepted(_, edition) {
    prove every a in edition {
      every b in edition { are_whole(a, b, log) }
    } by {
      matching_is_whole(a, b, log)
    }
  }
}

proof fn matching_is_whole(a: Version, b: Version, log: [Revision]) {
  require a.follows(log), b.follows(log), a.matches(b), versions.each_may_land(log)
  claim are_whole(a, b, log)

  prove every revision: Revision {
    if revision.covers(a.page) and revision.covers(b.page) {
      a.shows(log, revision) == b.shows(log, revision)
    }
  } by {
    versions.all_or_none(a, b, log, revision)
  }

  prove every story: Text {
    if versions.is_revised_together(log, story, a.page, b.page) {
      have_one_source(story, a, b, log)
    }
  } by {
    versions.same_source(a, b, log, story)
    versions.latest_is_in(versions.covering(log, a.page)[..a.number], story)
  }

  prove every story: Text {
    if versions.is_only_extended(log, story) { a.continues_on(b, story, log) }
  } by {
    versions.only_grows(log, story)
    versions.one_take(a, b, log, story)
  }
}

spec fn Cluster.has_sent(self, tickets: [Ticket], sent: [Message]) -> Bool {
  tickets.size == sent.size and every index, ticket in tickets {
    @in_flight.get(ticket) is some(message) and identical(message, sent[index])
  }
}
