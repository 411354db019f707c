part of servers

// Whether the change is one that only this server could make.
pub spec fn Server.makes(self, change: Change) -> Bool {
  match change {
    :nothing | :submit(_) | :order(_, _) => false
    :reserve(_, page) | :apply(_, page) => page == @page()
    :commit(revision) | :time_out(revision) => revision.deciding_page() == @page()
    :refuse(revision) => revision.home_page() == @page()
  }
}

// Other nodes' steps leave a server fitting.
pub proof fn still_fits(server: Server, history: History, change: Change) {
  require history.is_sound(), history.allows(change), server.fits(history), not server.makes(change)
  require if change is :order(_, floors) {
    every index, floor in floors {
      if index + 1 == server.page() { floor <= server.current.number }
    }
  }

  claim server.fits(history.after(change))

  histories.stays_following(history, change, server.current)
}

pub proof fn shows_or_awaits(server: Server, history: History, revision: Revision) {
  require server.fits(history), history.log.has(revision), revision.covers(server.page())
  claim server.current.shows(history.log, revision) or server.reserved_for == revision
}
