// The rules of a page server, which keeps one page.
//
// A revision first reserves each of its pages, and is then applied to each. The server of its first
// page decides it: the revision is committed at the moment that server applies it, and abandoned if
// that server gets tired of waiting first. The other servers ask that one, so nothing depends on a
// publisher coming back.
import ./messages { Answer, Message, Request, Status, Wanted }
import ./revisions { Page, PublisherId, Revision, RevisionId }
import ./versions { Version }

// How long the deciding page waits for a revision to be committed, for each page that it covers.
pub const patience_per_page = 20

// How many replaced versions a server keeps, for plants that are partway through an edition.
pub const earlier_versions_kept = 8

// The latest revision of one publisher that this page is done with. That's all that has to be
// remembered, since a publisher doesn't start a revision until its last one is abandoned, or is
// applied everywhere.
data Closed { number: Int, was_applied: Bool }

// A server saves all of this before it sends anything, so a crash only costs it time and messages.
// That includes `ticks_reserved`, or a deciding page that kept crashing would never give up.
pub type Server {
  pub readonly current: Version,
  earlier: List<Version> = [],  // The oldest is first.
  pub readonly reserved_for: Revision? = none,
  closed: Map<PublisherId, Closed> = Map(),
  ticks_reserved: Int = 0,
}

pub fn Server.new(page: Page) -> Server { Server { current: Version.blank(page) } }

pub fn Server.page(self) -> Page { @current.page }

pub fn Server.receive(edit self, request: Request) -> Message? {
  match request {
    :prepare(revision) => {
      @reserve(revision)
      @answer(revision.id)
    }
    :commit(id) => {
      if @is_reserved_for(id) { @apply() }
      @answer(id)
    }
    :abandon(id) => {
      if @is_reserved_for(id) { @release() }
      none
    }
    :ask(id, asker) => :to_server(asker, try @decision(id))
    :fetch(order, wanted) => :to_plant(order, try @find(wanted))
  }
}

pub fn Server.tick(edit self) -> Message? {
  revision = try @reserved_for
  @ticks_reserved += 1
  if revision.deciding_page() != @page() {
    return :to_server(revision.deciding_page(), :ask(revision.id, @page()))
  }

  if @ticks_reserved < patience_per_page * revision.correction.parts.size { return none }
  @release()
  @answer(revision.id)
}

fn Server.is_reserved_for(self, id: RevisionId) -> Bool {
  @reserved_for is some(revision) and revision.id == id
}

fn Server.has_closed(self, id: RevisionId) -> Bool {
  @closed.get(id.publisher) is some(last) and id.number <= last.number
}

// If the page is taken, the publisher gets no answer, and asks again later.
fn Server.reserve(edit self, revision: Revision) {
  if @reserved_for is not none or @has_closed(revision.id) { return }
  @reserved_for = revision
  @ticks_reserved = 0
}

fn Server.apply(edit self) {
  revision = @reserved_for.take() else panic("only a revision that has the page is applied")
  if @earlier.size == earlier_versions_kept { @earlier.remove(0) }
  @earlier.push(@current)
  @current = @current.revised(revision)
  @closed[revision.id.publisher] = Closed { number: revision.id.number, was_applied: true }
}

fn Server.release(edit self) {
  revision = @reserved_for.take() else panic("only a revision that has the page is abandoned")
  @closed[revision.id.publisher] = Closed { number: revision.id.number, was_applied: false }
}

fn Server.status(self, id: RevisionId) -> Status? {
  if @is_reserved_for(id) { return :prepared }
  last = try @closed.get(id.publisher)
  if last.number != id.number { return none }
  if last.was_applied { :applied } else { :abandoned }
}

fn Server.answer(self, id: RevisionId) -> Message? {
  :to_publisher(Answer { id, page: @page(), status: try @status(id) })
}

// What a page that's still reserved for this revision should do, if that has been decided.
fn Server.decision(self, id: RevisionId) -> Request? {
  if not @has_closed(id) { return none }

  // If the revision has been forgotten, its publisher has moved on. Had it been committed, every
  // page would have applied it by then, so a page that's still waiting can abandon it.
  if @status(id) == :applied { :commit(id) } else { :abandon(id) }
}

fn Server.find(self, wanted: Wanted) -> Version? {
  :after(number) = wanted else return @current
  if @current.number <= number { return none }
  @earlier.first_where(version => version.number > number) else @current
}
