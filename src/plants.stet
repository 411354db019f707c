// The rules of a print plant, which fetches one edition at a time.
//
// It asks for the newest version of each page, and then moves each page that's behind forward by a
// version at a time, until they match. Asking for the newest again could go on forever on a busy
// night, since each new version may put another page behind.
must only panic explicitly

import ./histories { Change, History }
import ./messages { Message, Order, OrderId, Output, PlantId, Report, Wanted }
import ./revisions { Page, Revision }
import ./versions { Version }

// How many ticks a plant spends on an order before it reports failure.
pub const patience = 50

// Each page of the order is either held or awaited.
type Progress { held: Map<Page, Version> = Map(), awaited: Map<Page, Wanted> = Map() }

// A plant saves its changes before it sends anything. Only `progress` is lost in a crash.
pub type Plant {
  pub readonly id: PlantId,
  pub readonly last_number: Int = 0,
  pub readonly pending: Order? = none,
  ticks_spent: Int = 0,  // This is saved, or a plant that kept crashing would never give up.
  progress: Progress = Progress {},
}
  claim if @pending is some(order) { order.id.plant == @id and 0 <= @ticks_spent < patience }
  claim if @pending is some(order) {
    every page in order.pages { @progress.has(page) }
  }
  claim every method { @id == old @id }
  claim every method except [order, tick] { @ticks_spent == old @ticks_spent }

pub fn Plant.new(id: PlantId) -> Plant {
  claim result.id == id and result.fits(History.empty())

  Plant { id }
}

pub fn Plant.restart(edit self) {
  claim @keeps_order(old self)
  claim every history: History {
    if (old self).fits(history) { @fits(history) }
  }

  if @pending is some(order) { @progress = Progress.new(order) }
}

pub fn Plant.order(edit self, pages: [Page]) -> Output {
  require @pending is none and pages.size > 0
  claim @pending is some(order)
    and order.pages == pages
    and order.id.plant == @id
    and @ticks_left() == patience
    and result.report is none
  claim @is_starting(result.messages)
  claim every history: History {
    every floors: List<Int> {
      if (old self).fits(history) and @pending is some(order) {
        next = history.after(:order(order, floors))
        history.allows(:order(order, floors)) and @fits(next) and next.backs_output(result)
      }
    }
  }

  @last_number += 1
  order = Order { id: OrderId { plant: @id, number: @last_number }, pages }
  @pending = order
  @ticks_spent = 0
  @progress = Progress.new(order)
  Output { messages: @progress.requests(order.id) }
}

pub fn Plant.receive(edit self, id: OrderId, version: Version) -> Output {
  claim @answers_or_keeps(old self, result.report) and result.report is not some(:failed(_))
  claim every history: History { @collects(old self, id, version, result.report, history.log) }
  claim every history: History {
    if (old self).fits(history) and history.backs_version(id, version) {
      @fits(history) and history.backs_output(result)
    }
  }

  order = @pending else return Output {}
  if id != order.id or not @progress.awaits(version) { return Output {} }
  @progress.hold(version)
  if not @progress.awaited.is_empty() { return Output {} }

  prove every history: History {
    every page: Page {
      if @progress.is_up_to_date(history.log) { not versions.lags(page, @progress.held) }
    }
  } by {
    if @progress.is_up_to_date(history.log) {
      versions.none_lags(@progress.held, history.log, page)
    }
  }

  behind = versions.pages_behind(@progress.held)
  if behind.is_empty() {
    // `order` is only borrowed if its last use comes before `pending` changes.
    report = Report.accepted(order, order.pages.map(page => @progress.held[page]))
    @pending = none
    return Output { report }
  }

  @progress.await_next(behind)
  Output { messages: @progress.requests(order.id) }
}

// Asks again for whatever hasn't come, or gives up.
pub fn Plant.tick(edit self) -> Output {
  claim @answers_or_keeps(old self, result.report)
  claim @pending is none or @ticks_left() == (old self).ticks_left() - 1
  claim result.report is none or (old self).ticks_left() == 1
  claim every history: History {
    if (old self).fits(history) { @fits(history) and history.backs_output(result) }
  }

  order = @pending else return Output {}
  @ticks_spent += 1
  if @ticks_spent < patience { return Output { messages: @progress.requests(order.id) } }
  report = Report.failed(order)
  @pending = none
  Output { report }
}

fn Progress.new(order: Order) -> Progress {
  claim result.held.is_empty() and every _, wanted in result.awaited { wanted is :newest }
  claim every page: Page { result.awaited.has(page) == order.pages.has(page) }

  var progress = Progress {}
  for page in order.pages { progress.awaited[page] = :newest }
  progress
}

fn Progress.awaits(self, version: Version) -> Bool {
  wanted = @awaited.get(version.page) else return false
  match wanted {
    :newest => true
    :after(number) => version.number > number
  }
}

fn Progress.hold(edit self, version: Version) {
  @awaited.swap_remove(version.page)
  @held[version.page] = version
}

fn Progress.await_next(edit self, behind: Set<Page>) {
  proved require every page in behind { @held.has(page) }
  claim every page: Page {
    if (old self).has(page) { @has(page) }
  }

  claim every history: History {
    every id: OrderId {
      if (old self).fits(id, history) { @fits(id, history) }
    }
  }

  for page in behind {
    invariant every later: Page {
      if _rest.has(later) { @held.has(later) }
    }

    stale = @held.swap_remove(page) else never
    @awaited[page] = :after(stale.number)
  }
}

fn Progress.requests(self, id: OrderId) -> List<Message> {
  claim every history: History {
    if @fits(id, history) {
      every message in result { history.backs(message) }
    }
  }

  @awaited.map((page, wanted) => Message.to_server(page, :fetch(id, wanted)))
}

// The rest of this file says what a plant owes, and how its state relates to the cluster's history.

pub spec fn Plant.ticks_left(self) -> Int { patience - @ticks_spent }

pub spec fn Plant.keeps_order(self, before: Plant) -> Bool {
  @pending == before.pending and @ticks_left() <= before.ticks_left()
}

pub spec fn Plant.answers_or_keeps(self, before: Plant, report: Report?) -> Bool {
  if report is none { return @keeps_order(before) }
  before.pending is some(order) and messages.answered_order(report) == order and @pending is none
}

pub spec fn Plant.awaits(self, page: Page) -> Bool {
  @pending is not none and @progress.awaited.has(page)
}

// It holds no page yet, and these messages ask for the newest version of each.
pub spec fn Plant.is_starting(self, sent: [Message]) -> Bool {
  order = @pending else return false
  @progress.held.is_empty()
    and not @progress.awaited.is_empty()
    and every page, wanted in @progress.awaited {
      wanted is :newest and sent.has(:to_server(page, :fetch(order.id, :newest)))
    }
    and every message in sent {
      message is :to_server(_, :fetch(id, :newest)) and id == order.id
    }
}

// It's waiting for some pages, and those that it has are up to date.
pub spec fn Plant.is_on_course(self, log: [Revision]) -> Bool {
  @pending is not none and not @progress.awaited.is_empty() and @progress.is_up_to_date(log)
}

// A plant that only gets up-to-date pages takes each one, and accepts them once it has them all.
pub spec fn Plant.collects(
  self,
  before: Plant,
  id: OrderId,
  version: Version,
  report: Report?,
  log: [Revision],
) -> Bool {
  if before.is_on_course(log) and before.pending?.id == id and version.is_up_to_date(log) {
    (report is some(:accepted(order, _)) and before.pending == order)
      or (report is none and @is_on_course(log) and every page: Page {
        if @awaits(page) { before.awaits(page) and page != version.page }
      })
  }
}

spec fn Progress.has(self, page: Page) -> Bool { @held.has(page) or @awaited.has(page) }

spec fn Progress.is_up_to_date(self, log: [Revision]) -> Bool {
  every page, version in @held { version.page == page and version.is_up_to_date(log) }
    and every _, wanted in @awaited { wanted is :newest }
}

pub spec fn Plant.fits(self, history: History) -> Bool {
  every id: OrderId {
    if history.floors.has(id) and id.plant == @id { id.number <= @last_number }
  }
    and if @pending is some(order) {
      history.is_placed(order) and @progress.fits(order.id, history)
    }
}

spec fn Progress.fits(self, id: OrderId, history: History) -> Bool {
  history.floors.has(id)
    and every page, version in @held { version.page == page and history.backs_version(id, version) }
    and every page, wanted in @awaited { history.backs_wanted(id, page, wanted) }
}

// Other nodes' steps leave a plant fitting.
pub proof fn still_fits(plant: Plant, history: History, change: Change) {
  require history.allows(change), plant.fits(history)
  require if change is :order(order, _) { order.id.plant != plant.id }
  claim plant.fits(history.after(change))
}
