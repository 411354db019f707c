part of clusters

spec fn submitting(publisher: Publisher) -> Change {
  if publisher.pending is some(revision) { :submit(revision) } else { :nothing }
}

spec fn ordering(plant: Plant, all: List<Server>) -> Change {
  order = plant.pending else return :nothing
  :order(order.id, all.map(server => server.current.number))
}

// One node's step leaves every other node fitting, and every message true.
proof fn others_still_fit(cluster: Cluster, change: Change) {
  require cluster.history.allows(change)
  require if change is :order(_, floors) {
    floors == cluster.servers.map(server => server.current.number)
  }

  spec next = cluster.history.after(change)
  claim next.is_sound() by { histories.stays_sound(cluster.history, change) }
  claim every server in cluster.servers {
    if not server.makes(change) { server.fits(next) }
  } by {
    servers.still_fits(server, cluster.history, change)
  }

  claim every publisher in cluster.publishers {
    if not (change is :submit(revision) and revision.id.publisher == publisher.id) {
      publisher.fits(next)
    }
  } by {
    publishers.still_fits(publisher, cluster.history, change)
  }

  claim every plant in cluster.plants {
    if not (change is :order(id, _) and id.plant == plant.id) { plant.fits(next) }
  } by {
    plants.still_fits(plant, cluster.history, change)
  }

  claim every _, message in cluster.in_flight { next.backs(message) } by {
    histories.stays_backed(cluster.history, change, message)
  }
}
