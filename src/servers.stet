// The rules of a page server, which keeps one page.
//
// A revision first reserves each of its pages, and is then applied to each. The lowest-numbered is
// its deciding page: the revision is committed at the moment that page's server applies it, and
// abandoned if that server gets tired of waiting first. The other servers ask that one, so nothing
// depends on a publisher coming back.
//
// A story's home page refuses a revision, in place of reserving it, if the story doesn't stand at
// what it names, or has outgrown it. Every correction of the story needs that page, so the story
// can't move while it's reserved, and a revision that it has refused can never be committed.
// It tells any lower pages, and in case that's lost, the deciding page keeps asking it. They all
// remember the refusal, since a publisher that missed it may hear from any of them.
must only panic explicitly

import ./histories { Change, History }
import ./messages { Answer, Message, OrderId, Request, Status, Wanted }
import ./revisions { Page, PublisherId, Revision, RevisionId }
import ./versions { Version }

part proofs/servers

// How long the deciding page waits for a revision to be committed, for each page that it covers.
pub const patience_per_page = 20

// How many replaced versions a server keeps, for plants that are partway through an edition.
pub const earlier_versions_kept = 8

// The latest revision of one publisher that this page is done with. That's all that has to be
// remembered, since a publisher doesn't start a revision until its last one is abandoned or
// refused, or is applied everywhere.
data Closed { number: Int, status: Status }

// A server is assumed to save all of this before it sends anything, so a crash only costs it time
// and messages. That includes `ticks_reserved`, or a deciding page that kept crashing would never
// give up.
pub type Server {
  pub readonly current: Version,
  earlier: List<Version> = [],  // The oldest is first.
  pub readonly reserved_for: Revision? = none,
  closed: Map<PublisherId, Closed> = Map(),
  ticks_reserved: Int = 0,
}
  claim @ticks_reserved >= 0
  claim @earlier.size <= 8
  claim if @reserved_for is some(revision) { revision.covers(@current.page) }

pub fn Server.new(page: Page) -> Server {
  claim result.page() == page and result.fits(History.empty())

  Server { current: Version.blank(page) }
}

pub fn Server.page(self) -> Page { @current.page }

pub fn Server.receive(edit self, request: Request) -> List<Message> {
  proved require if request is :prepare(revision) { revision.covers(@page()) }
  claim @page() == old @page() and @gains_no_time(old self)
  claim @does_its_part(old self, request, result)
  claim every history: History {
    if history.is_sound() and (old self).fits(history) and history.backs_request(@page(), request) {
      is_safe_step(history, old self, request, self, result)
    }
  }

  match request {
    :prepare(revision) => if @refuses(revision) {
      // This is saved, or a repeat of the request could be taken once the story had caught up.
      @close(revision.id, :refused)
      @answer(revision.id) + messages.word_of_refusal(revision)
    } else {
      // If the page is taken, the publisher gets no answer, and asks again later.
      if @is_free_for(revision.id) { @reserve(revision) }
      @answer(revision.id)
    }
    :commit(id) => {
      if @is_reserved_for(id) { @apply() }
      @answer(id)
    }
    :abandon(id) => {
      if @is_reserved_for(id) { @release(:abandoned) }
      []
    }
    :refuse(id) => {
      if @is_reserved_for(id) { @release(:refused) }
      []
    }
    :ask(id, asker) => [:to_server(asker, @decision(id) else return [])]
    :fetch(order, wanted) => [:to_plant(order, @find(wanted) else return [])]
  }
}

pub fn Server.tick(edit self) -> List<Message> {
  claim @page() == old @page() and @gains_no_time(old self)
  claim @presses_on(old self, result)
  claim every history: History {
    if history.is_sound() and (old self).fits(history) {
      is_safe_step(history, old self, none, self, result)
    }
  }

  revision = @reserved_for else return []
  @ticks_reserved += 1
  if revision.deciding_page() != @page() { return @ask(revision.deciding_page(), revision.id) }
  if @ticks_reserved >= patience_per_page * revision.correction.parts.size {
    @release(:abandoned)
    return @answer(revision.id)
  }

  if revision.home_page() == @page() { [] } else { @ask(revision.home_page(), revision.id) }
}

fn Server.ask(self, other: Page, id: RevisionId) -> List<Message> {
  [:to_server(other, :ask(id, @page()))]
}

fn Server.is_reserved_for(self, id: RevisionId) -> Bool {
  @reserved_for is some(revision) and revision.id == id
}

fn Server.has_closed(self, id: RevisionId) -> Bool {
  @closed.get(id.publisher) is some(last) and id.number <= last.number
}

fn Server.is_free_for(self, id: RevisionId) -> Bool {
  @reserved_for is none and not @has_closed(id)
}

// Only a story's home page refuses. It judges a revision once, when it's free, and a repeat of the
// request gets the same refusal.
fn Server.refuses(self, revision: Revision) -> Bool {
  if revision.home_page() != @page() { return false }
  if @is_free_for(revision.id) { return not @current.admits(revision.correction) }
  @status(revision.id) == :refused
}

fn Server.reserve(edit self, revision: Revision) {
  proved require revision.covers(@page()) and @is_open_to(revision.id)
  proved require not @must_refuse(revision)
  claim @page() == old @page()
  claim every history: History {
    if history.is_sound()
        and (old self).fits(history)
        and history.backs_request(@page(), :prepare(revision)) {
      is_safe_step(history, old self, :prepare(revision), self, [])
    }
  }

  @reserved_for = revision
  @ticks_reserved = 0
}

fn Server.apply(edit self) {
  proved require @reserved_for is not none
  claim @page() == old @page()
  claim every history: History {
    if history.is_sound()
        and (old self).fits(history)
        and old @reserved_for is some(revision)
        and history.backs_request(@page(), :commit(revision.id)) {
      is_safe_step(history, old self, none, self, [])
    }
  }

  revision = @reserved_for.take() else never
  if @earlier.size == earlier_versions_kept { @earlier.remove(0) }
  @earlier.push(@current)
  @current = @current.revised(revision)
  @close(revision.id, :applied)
}

fn Server.release(edit self, status: Status) {
  proved require @reserved_for is not none

  revision = @reserved_for.take() else never
  @close(revision.id, status)
}

fn Server.close(edit self, id: RevisionId, status: Status) {
  @closed[id.publisher] = Closed { number: id.number, status }
}

fn Server.status(self, id: RevisionId) -> Status? {
  if @is_reserved_for(id) { return :prepared }
  last = try @closed.get(id.publisher)
  if last.number != id.number { return none }
  last.status
}

fn Server.answer(self, id: RevisionId) -> List<Message> {
  status = @status(id) else return []
  [:to_publisher(Answer { id, page: @page(), status })]
}

// What a page that's still reserved for this revision should do, if that has been decided.
fn Server.decision(self, id: RevisionId) -> Request? {
  if not @has_closed(id) { return none }

  // If the revision has been forgotten, its publisher has moved on. Had it been committed, every
  // page would have applied it by then, so a page that's still waiting can abandon it.
  match @status(id) {
    :applied => :commit(id)
    :refused => :refuse(id)
    else => :abandon(id)
  }
}

fn Server.find(self, wanted: Wanted) -> Version? {
  :after(number) = wanted else return @current
  if @current.number <= number { return none }
  @earlier.first_where(version => version.number > number) else @current
}

// The rest of this file says what a server owes, and how its state relates to the cluster's
// history.

// Returns 0 if it isn't waiting for a revision that's its own to decide.
pub spec fn Server.ticks_left(self) -> Int {
  revision = @reserved_for else return 0
  if revision.deciding_page() != @page() { return 0 }
  max(patience_per_page * revision.correction.parts.size - @ticks_reserved, 1)
}

// A reservation may end, but it's never prolonged or swapped for another.
pub spec fn Server.gains_no_time(self, before: Server) -> Bool {
  before.reserved_for is none
    or @reserved_for is none
    or (@reserved_for == before.reserved_for and @ticks_left() <= before.ticks_left())
}

// At each tick, a page that's reserved counts down to its own decision, or asks for another's.
// While it counts down, it asks whether the home page has refused.
pub spec fn Server.presses_on(self, before: Server, sent: [Message]) -> Bool {
  revision = before.reserved_for else return @reserved_for is none and sent is []
  if revision.deciding_page() == @page() {
    @ticks_left() == before.ticks_left() - 1
      and if @reserved_for is none or revision.home_page() == @page() {
        sent is [] | [:to_publisher(_)]
      } else {
        is_just(sent, :to_server(revision.home_page(), :ask(revision.id, @page())))
      }
  } else {
    is_just(sent, :to_server(revision.deciding_page(), :ask(revision.id, @page())))
  }
}

spec fn is_just(sent: [Message], message: Message) -> Bool { sent is [only] and only == message }

pub spec fn Server.is_open_to(self, id: RevisionId) -> Bool {
  @reserved_for is none and not @has_closed(id)
}

pub spec fn Server.must_refuse(self, revision: Revision) -> Bool {
  revision.home_page() == @page() and not @current.is_ready_for(revision.correction)
}

// It takes or refuses a new revision if it's free, acts on a decision, and answers whenever it can.
pub spec fn Server.does_its_part(self, before: Server, request: Request, sent: [Message]) -> Bool {
  match request {
    :prepare(revision) => if before.is_open_to(revision.id) {
      if before.must_refuse(revision) {
        @reserved_for is none
          and sent.size == 1 + revision.correction.home_part
          and sent[0] == :to_publisher(Answer { id: revision.id, page: @page(), status: :refused })
          and every index in 0..revision.correction.home_part {
            sent[1 + index]
              == :to_server(revision.correction.parts[index].page, :refuse(revision.id))
          }
      } else {
        @reserved_for == revision and is_just(sent, :to_publisher(Answer {
          id: revision.id,
          page: @page(),
          status: :prepared,
        }))
      }
    }
    :commit(id) => if before.is_reserved_for(id) {
      @reserved_for is none
        and is_just(sent, :to_publisher(Answer { id, page: @page(), status: :applied }))
    }
    :abandon(id) | :refuse(id) => if before.is_reserved_for(id) { @reserved_for is none }
    :ask(id, asker) => identical(self, before)
      and if @has_closed(id) {
        sent is [:to_server(to, :commit(about) | :abandon(about) | :refuse(about))]
          and to == asker
          and about == id
      } else {
        sent is []
      }
    :fetch(order, wanted) => identical(self, before)
      and if wanted is :newest {
        sent is [:to_plant(id, version)] and id == order and identical(version, @current)
      }
  }
}

pub spec fn change_between(before: Server, request: Request?, after: Server) -> Change {
  page = before.page()
  revision = before.reserved_for else {
    some(:prepare(next)) = request else return :nothing
    if after.reserved_for is not none { return :reserve(next, page) }
    return if before.has_closed(next.id) { :nothing } else { :refuse(next) }
  }

  if after.reserved_for is not none { return :nothing }
  is_deciding = revision.deciding_page() == page
  if after.current.number == before.current.number {
    if is_deciding and request is none { :time_out(revision) } else { :nothing }
  } else {
    if is_deciding { :commit(revision) } else { :apply(revision, page) }
  }
}

pub spec fn is_safe_step(
  history: History,
  before: Server,
  request: Request?,
  after: Server,
  sent: [Message],
) -> Bool {
  change = change_between(before, request, after)
  history.allows(change)
    and after.fits(history.after(change))
    and after.current.number >= before.current.number
    and every message in sent { history.after(change).backs(message) }
}

pub spec fn Server.fits(self, history: History) -> Bool {
  @versions_fit(history)
    and @reservation_fits(history)
    and @has_every_commit(history)
    and @keeps_its_word(history)
    and @closed_fits(history)
}

pub spec fn Server.versions_fit(self, history: History) -> Bool {
  @current.follows(history.log)
    and every version in @earlier { version.page == @page() and version.follows(history.log) }
    and every order: OrderId {
      if history.floors.has(order) { history.is_fresh(order, @page(), @current.number) }
    }
}

pub spec fn Server.reservation_fits(self, history: History) -> Bool {
  revision = @reserved_for else return true
  history.is_submitted(revision)
    and revision.covers(@page())
    and not @must_refuse(revision)
    and not @has_closed(revision.id)
    and history.reserved.has((revision.id, @page()))
    and history.has_reached_deciding_page(revision)
    and if revision.deciding_page() == @page() {
      history.is_undecided(revision) or history.is_refused(revision.id)
    }
}

// The only committed revision that the page can lack is the one that it's reserved for.
pub spec fn Server.has_every_commit(self, history: History) -> Bool {
  own = versions.covering(history.log, @page())
  if @reserved_for is some(revision) and history.is_committed(revision.id) {
    own.size == @current.number + 1 and own.last() == revision
  } else {
    own.size == @current.number
  }
}

// It holds on to a reservation until that's decided, and never goes back to a revision.
pub spec fn Server.keeps_its_word(self, history: History) -> Bool {
  every id: RevisionId {
    if history.reserved.has((id, @page())) and not history.decisions.has(id) {
      @is_reserved_for(id)
    }
  }
    and every id: RevisionId {
      if history.applied.has((id, @page())) { @has_closed(id) }
    }
    and every id: RevisionId {
      if history.reserved.has((id, @page())) { @is_reserved_for(id) or @has_closed(id) }
    }
    and every id: RevisionId {
      if history.submitted.get(id) is some(revision) and history.refused.has(id) {
        revision.home_page() != @page() or @has_closed(id)
      }
    }
    and every id: RevisionId {
      if history.submitted.get(id) is some(revision) and history.decisions.has(id) {
        (revision.deciding_page() != @page() or @is_reserved_for(id) or @has_closed(id))
          and if history.is_committed(id) and revision.covers(@page()) {
            @is_reserved_for(id) or @has_closed(id)
          }
      }
    }
}

pub spec fn Server.closed_fits(self, history: History) -> Bool {
  every publisher: PublisherId {
    if @closed.get(publisher) is some(last) {
      id = RevisionId { publisher, number: last.number }
      last.status != :prepared
        and history.backs_answer(Answer { id, page: @page(), status: last.status })
    }
  }
}
