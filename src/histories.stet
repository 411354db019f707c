// What has happened in the whole cluster so far. No node knows this, and it only exists in proofs.
//
// Each node's module says what it means for the node to fit a History, and claims that its steps
// keep it so. A message only says things that stay true, so it does no harm late or twice.
import ./messages { Answer, Message, Order, OrderId, Output, Report, Request, Wanted }
import ./revisions { Page, PublisherId, Revision, RevisionId }
import ./versions { Version }

part proofs/histories

pub spec data History {
  submitted: SpecMap<RevisionId, Revision>,
  // These two keep an entry after the page has moved on.
  reserved: SpecSet<(RevisionId, Page)>,
  applied: SpecSet<(RevisionId, Page)>,
  // Whether each decided revision was committed. If not, it's aborted.
  decisions: SpecMap<RevisionId, Bool>,
  // Those that were aborted because their home page refused them.
  refused: SpecSet<RevisionId>,
  // Those that their deciding page held until their time ran out. They may have been refused too.
  timed_out: SpecSet<RevisionId>,
  // The committed revisions, in the order that they were decided.
  log: List<Revision>,
  // Each order, with the pages that were asked for.
  orders: SpecMap<OrderId, Order>,
  // The version numbers that the servers were at when each order was placed.
  floors: SpecMap<OrderId, List<Int>>,
}

pub type Change =
  | nothing
  | submit(Revision)
  | reserve(Revision, Page)
  | commit(Revision)       // The deciding page applies it.
  | apply(Revision, Page)  // Another page does.
  | time_out(Revision)
  | refuse(Revision)
  | order(Order, floors: List<Int>)

pub spec fn History.empty() -> History {
  History {
    submitted: SpecMap<RevisionId, Revision>(),
    reserved: SpecSet<(RevisionId, Page)>(),
    applied: SpecSet<(RevisionId, Page)>(),
    decisions: SpecMap<RevisionId, Bool>(),
    refused: SpecSet<RevisionId>(),
    timed_out: SpecSet<RevisionId>(),
    log: [],
    orders: SpecMap<OrderId, Order>(),
    floors: SpecMap<OrderId, List<Int>>(),
  }
}

pub spec fn History.allows(self, change: Change) -> Bool {
  match change {
    :nothing => true
    :reserve(revision, page) => @is_submitted(revision)
      and every id: RevisionId { not @holds(id, page) }
      and if page == revision.home_page() {
        versions.may_land(@log, revision) and not @refused.has(revision.id)
      }
    :submit(revision) => every id: RevisionId {
      if @submitted.has(id) and id.publisher == revision.id.publisher {
        id.number < revision.id.number and @is_over(id)
      }
    }
    :commit(revision) =>
      @is_undecided(revision) and @has_reserved(revision) and versions.may_land(@log, revision)
    :apply(revision, _) => @is_submitted(revision) and @is_committed(revision.id)
    :time_out(revision) => @is_submitted(revision) and not @is_committed(revision.id)
    :refuse(revision) => @is_open_to_refusal(revision)
      and not @reserved.has((revision.id, revision.home_page()))
      and (revision.home_page() == revision.deciding_page() or @has_reached_deciding_page(revision))
      and not versions.may_land(@log, revision)
    :order(order, _) => not @floors.has(order.id)
  }
}

pub spec fn History.after(self, change: Change) -> History {
  match change {
    :nothing => self
    :submit(revision) => History { ..self, submitted: @submitted.with_entry(revision.id, revision) }
    :reserve(revision, page) => History {
      ..self,
      reserved: @reserved.with_key((revision.id, page)),
    }
    :commit(revision) => History {
      ..self,
      applied: @applied.with_key((revision.id, revision.deciding_page())),
      decisions: @decisions.with_entry(revision.id, true),
      log: @log + [revision],
    }
    :apply(revision, page) => History { ..self, applied: @applied.with_key((revision.id, page)) }
    :time_out(revision) => History {
      ..self,
      decisions: @decisions.with_entry(revision.id, false),
      timed_out: @timed_out.with_key(revision.id),
    }
    :refuse(revision) => History {
      ..self,
      decisions: @decisions.with_entry(revision.id, false),
      refused: @refused.with_key(revision.id),
    }
    :order(order, floors) => History {
      ..self,
      orders: @orders.with_entry(order.id, order),
      floors: @floors.with_entry(order.id, floors),
    }
  }
}

pub spec fn History.is_sound(self) -> Bool {
  every id: RevisionId {
    if @submitted.get(id) is some(revision) { revision.id == id }
  }
    and every id: RevisionId {
      if @decisions.has(id) { @submitted.has(id) }
    }
    and every revision in @log { @is_submitted(revision) and @is_committed(revision.id) }
    and every id: RevisionId {
      if @is_committed(id) { @submitted.get(id) is some(revision) and @log.has(revision) }
    }
    and @has_no_repeats()
    and @takes_turns()
    and versions.each_may_land(@log)
    and every id: RevisionId {
      if @refused.has(id) { @is_aborted(id) }
    }
    and @reservations_are_exclusive()
    and @home_pages_keep_still()
}

pub spec fn History.holds(self, id: RevisionId, page: Page) -> Bool {
  @reserved.has((id, page)) and not @decisions.has(id)
}

pub spec fn History.reservations_are_exclusive(self) -> Bool {
  every id: RevisionId {
    every page: Page {
      if @holds(id, page) {
        @submitted.has(id) and every other: RevisionId { other == id or not @holds(other, page) }
      }
    }
  }
}

// What a home page found stays true until the revision is decided, so another page can commit it.
pub spec fn History.home_pages_keep_still(self) -> Bool {
  every id: RevisionId {
    if @submitted.get(id) is some(revision) and @reserved.has((id, revision.home_page())) {
      not @refused.has(id) and (@decisions.has(id) or versions.may_land(@log, revision))
    }
  }
}

pub spec fn History.has_no_repeats(self) -> Bool {
  every j in 0..@log.size {
    every i in 0..j { @log[i].id != @log[j].id }
  }
}

// A publisher only starts a revision when its earlier ones are over.
pub spec fn History.takes_turns(self) -> Bool {
  every earlier: RevisionId {
    every later: RevisionId {
      if @submitted.has(earlier)
          and @submitted.has(later)
          and earlier.publisher == later.publisher
          and earlier.number < later.number {
        @is_over(earlier)
      }
    }
  }
}

pub spec fn History.is_submitted(self, revision: Revision) -> Bool {
  @submitted.get(revision.id) == revision
}

pub spec fn History.is_undecided(self, revision: Revision) -> Bool {
  @is_submitted(revision) and not @decisions.has(revision.id)
}

pub spec fn History.is_committed(self, id: RevisionId) -> Bool { @decisions.get(id) == true }

// It timed out or was refused, and so will never be committed.
pub spec fn History.is_aborted(self, id: RevisionId) -> Bool { @decisions.get(id) == false }

pub spec fn History.is_refused(self, id: RevisionId) -> Bool {
  @is_aborted(id) and @refused.has(id)
}

// A home page that isn't the deciding page can't know if that one has just timed out.
pub spec fn History.is_open_to_refusal(self, revision: Revision) -> Bool {
  @is_undecided(revision)
    or (@is_submitted(revision)
      and @is_aborted(revision.id)
      and revision.home_page() != revision.deciding_page())
}

pub spec fn History.has_reserved(self, revision: Revision) -> Bool {
  every part in revision.correction.parts { @reserved.has((revision.id, part.page)) }
}

// Its deciding page has reserved it, and so will decide it sooner or later.
pub spec fn History.has_reached_deciding_page(self, revision: Revision) -> Bool {
  @reserved.has((revision.id, revision.deciding_page()))
}

pub spec fn History.is_published(self, id: RevisionId) -> Bool {
  @is_committed(id)
    and @submitted.get(id) is some(revision)
    and every part in revision.correction.parts { @applied.has((id, part.page)) }
}

pub spec fn History.is_over(self, id: RevisionId) -> Bool { @is_aborted(id) or @is_published(id) }

// It timed out, or else its publisher has moved on, and won't report whatever it hears of this one.
pub spec fn History.has_lapsed(self, id: RevisionId) -> Bool {
  @timed_out.has(id) or any later: RevisionId {
    @submitted.has(later) and later.publisher == id.publisher and later.number > id.number
  }
}

pub spec fn History.is_placed(self, order: Order) -> Bool {
  @orders.get(order.id) == order and @floors.has(order.id)
}

// The page's server had no later version than this when the order was placed.
pub spec fn History.is_fresh(self, order: OrderId, page: Page, number: Int) -> Bool {
  @floors.get(order) is some(floors) and every index, floor in floors {
    if index + 1 == page { floor <= number }
  }
}

pub spec fn History.backs(self, message: Message) -> Bool {
  match message {
    :to_server(page, request) => @backs_request(page, request)
    :to_publisher(answer) => @backs_answer(answer)
    :to_plant(order, version) => @backs_version(order, version)
  }
}

pub spec fn History.backs_request(self, page: Page, request: Request) -> Bool {
  match request {
    :prepare(revision) => @is_submitted(revision)
      and revision.covers(page)
      and (page == revision.deciding_page() or @has_reached_deciding_page(revision))
    :commit(id) => @is_committed(id)
      or (@submitted.get(id) is some(revision)
        and page == revision.deciding_page()
        and @has_reserved(revision))
    :abandon(id) => @is_over(id) and @has_lapsed(id)
    :refuse(id) => @is_refused(id)
    :ask(id, _) => @submitted.has(id)
    :fetch(order, wanted) => @backs_wanted(order, page, wanted)
  }
}

pub spec fn History.backs_wanted(self, order: OrderId, page: Page, wanted: Wanted) -> Bool {
  if wanted is :after(number) { @is_fresh(order, page, number) } else { @floors.has(order) }
}

pub spec fn History.backs_answer(self, answer: Answer) -> Bool {
  match answer.status {
    :prepared => @reserved.has((answer.id, answer.page))
    :applied => @is_committed(answer.id) and @applied.has((answer.id, answer.page))
    :abandoned => @is_aborted(answer.id) and @has_lapsed(answer.id)
    :refused => @is_refused(answer.id)
  }
}

pub spec fn History.backs_version(self, order: OrderId, version: Version) -> Bool {
  version.follows(@log) and @is_fresh(order, version.page, version.number)
}

pub spec fn History.backs_report(self, report: Report) -> Bool {
  match report {
    :published(revision) => @is_submitted(revision) and @is_published(revision.id)
    :abandoned(revision) =>
      @is_submitted(revision) and @is_aborted(revision.id) and @timed_out.has(revision.id)
    :refused(revision) => @is_submitted(revision) and @is_refused(revision.id)
    :accepted(order, edition) => @is_placed(order)
      and edition.size == order.pages.size
      and every index, version in edition {
        version.page == order.pages[index] and @backs_version(order.id, version)
      }
      and every a in edition {
        every b in edition { a.matches(b) }
      }
    :failed(order) => @is_placed(order)
  }
}

pub spec fn History.backs_output(self, output: Output) -> Bool {
  every message in output.messages { @backs(message) }
    and if output.report is some(report) { @backs_report(report) }
}
