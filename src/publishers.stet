// The rules of a publisher, which sends out one revision at a time.
must only panic explicitly

import ./histories { Change, History }
import ./messages { Answer, Message, Output, Report }
import ./revisions { Correction, Page, PublisherId, Revision, RevisionId }

type Phase =
  | reserving(Size)  // The pages of this many parts are reserved, and the next is being asked.
  | deciding  // All are reserved, and the deciding page is being asked to commit.
  | spreading(List<Page>)  // It's committed, and these pages haven't said that they've applied it.

// A publisher saves its changes before it sends anything. Only `phase` is lost in a crash.
pub type Publisher {
  pub readonly id: PublisherId,
  pub readonly last_number: Int = 0,
  pub readonly pending: Revision? = none,
  phase: Phase = :reserving(0),
}
  claim if @pending is some(revision) {
    revision.id.publisher == @id and revision.id.number == @last_number
  }
  claim if @pending is some(revision) { @phase.is_within(revision) }
  claim every method { @id == old @id }

pub fn Publisher.new(id: PublisherId) -> Publisher {
  claim result.id == id and result.fits(History.empty())

  Publisher { id }
}

// It starts the pending revision over, and the servers' answers tell it how far that had got.
pub fn Publisher.restart(edit self) {
  claim @pending == old @pending
  claim every history: History {
    if (old self).fits(history) { @fits(history) }
  }

  @phase = :reserving(0)
}

pub fn Publisher.submit(edit self, correction: Correction) -> Output {
  require @pending is none
  claim @pending is some(revision)
    and revision.correction == correction
    and revision.id.publisher == @id
    and result.report is none
  claim @is_starting()
  claim every history: History {
    if (old self).fits(history) and @pending is some(revision) {
      next = history.after(:submit(revision))
      history.allows(:submit(revision)) and @fits(next) and next.backs_output(result)
    }
  }

  @last_number += 1
  revision = Revision { id: RevisionId { publisher: @id, number: @last_number }, correction }
  @pending = revision
  @phase = :reserving(0)
  Output { messages: requests(revision, @phase) }
}

pub fn Publisher.receive(edit self, answer: Answer) -> Output {
  claim @reports_or_keeps(old self, result.report)
  claim if (old self).hopes_for(answer) { @moves_on(old self, answer.page, result.report) }
  claim every history: History {
    if (old self).fits(history) and history.backs_answer(answer) {
      @fits(history) and history.backs_output(result)
    }
  }

  revision = @pending else return Output {}
  if answer.id != revision.id { return Output {} }
  match answer.status {
    :prepared => @note_prepared(revision, answer.page)
    :applied => @note_applied(revision, answer.page)
    :abandoned => {
      @pending = none
      Output { report: :abandoned(revision) }
    }
    :refused => {
      // The home page has told the lower pages too, but its word may have been lost, or it may be
      // cut off from them. They'd then stay reserved until they could ask it, or timed out.
      @pending = none
      Output { messages: messages.word_of_refusal(revision), report: :refused(revision) }
    }
  }
}

// Sends again whatever hasn't been answered.
pub fn Publisher.tick(self) -> Output {
  claim result.report is none
  claim @leads_with(result.messages.first())
  claim every history: History {
    if @fits(history) { history.backs_output(result) }
  }

  revision = @pending else return Output {}
  var messages = requests(revision, @phase)

  // The deciding page may give up while another keeps us waiting, and its answer would say so.
  if @phase is :reserving(count) and count > 0 {
    messages.push(:to_server(revision.deciding_page(), :prepare(revision)))
  }

  Output { messages }
}

fn Publisher.note_prepared(edit self, revision: Revision, page: Page) -> Output {
  proved require @pending == revision

  :reserving(count) = @phase else return Output {}
  parts = revision.correction.parts
  if parts[count].page != page { return Output {} }
  @phase = if count + 1 == parts.size { :deciding } else { :reserving(count + 1) }
  Output { messages: requests(revision, @phase) }
}

fn Publisher.note_applied(edit self, revision: Revision, page: Page) -> Output {
  was_spreading = @phase is :spreading(_)
  awaited = if @phase is :spreading(pages) { pages } else { revision.pages() }
  left = awaited.filter(other => other != page)
  if left.is_empty() {
    @pending = none
    return Output { report: :published(revision) }
  }

  @phase = :spreading(left)
  if was_spreading { Output {} } else { Output { messages: requests(revision, @phase) } }
}

fn requests(revision: Revision, phase: Phase) -> List<Message> {
  proved require phase.is_within(revision)
  claim every history: History {
    if phase.fits(revision, history) {
      every message in result { history.backs(message) }
    }
  }

  match phase {
    :reserving(count) => [:to_server(revision.correction.parts[count].page, :prepare(revision))]
    :deciding => [:to_server(revision.deciding_page(), :commit(revision.id))]
    :spreading(pages) => pages.map(page => Message.to_server(page, :commit(revision.id)))
  }
}

// The rest of this file says what a publisher owes, and how its state relates to the cluster's
// history.

pub spec fn Publisher.reports_or_keeps(self, before: Publisher, report: Report?) -> Bool {
  if report is none { return @pending == before.pending }
  before.pending is some(revision)
    and messages.reported_revision(report) == revision
    and @pending is none
}

// The page whose answer it needs next.
pub spec fn Publisher.next_page(self) -> Page? {
  revision = try @pending
  match @phase {
    :reserving(count) => revision.correction.parts.get(count)?.page
    :deciding => revision.deciding_page()
    :spreading(pages) => pages.first()
  }
}

pub spec fn Publisher.has_yet_to_reserve(self, page: Page) -> Bool {
  revision = @pending else return false
  :reserving(count) = @phase else return false
  any index, part in revision.correction.parts { index >= count and part.page == page }
}

pub spec fn Publisher.has_yet_to_commit(self, page: Page) -> Bool {
  revision = @pending else return false
  if @phase is :spreading(pages) { pages.has(page) } else { revision.covers(page) }
}

pub spec fn Publisher.answers_needed(self) -> Int {
  revision = @pending else return 0
  size = revision.correction.parts.size
  match @phase {
    :reserving(count) => size + max(size - count, 0)
    :deciding => size
    :spreading(pages) => pages.size
  }
}

pub spec fn Publisher.is_starting(self) -> Bool { @phase == :reserving(0) }

// It asks the next page to reserve the revision, or else to commit it.
pub spec fn Publisher.leads_with(self, sent: Message?) -> Bool {
  revision = @pending else return true
  page = @next_page() else return true
  if @has_yet_to_reserve(page) {
    sent == :to_server(page, :prepare(revision))
  } else {
    sent == :to_server(page, :commit(revision.id)) and @has_yet_to_commit(page)
  }
}

pub spec fn Publisher.hopes_for(self, answer: Answer) -> Bool {
  @pending?.id == answer.id
    and @next_page() == answer.page
    and answer.status == if @has_yet_to_reserve(answer.page) { :prepared } else { :applied }
}

// The page has done as it was asked, so that's crossed off, and nothing else is added.
pub spec fn Publisher.moves_on(self, before: Publisher, done: Page, report: Report?) -> Bool {
  if report is some(made) {
    return made is :published(revision) and before.pending == revision
  }

  @next_page() is not none
    and @answers_needed() < before.answers_needed()
    and every page: Page {
      @has_yet_to_reserve(page) == (before.has_yet_to_reserve(page) and page != done)
    }
    and every page: Page {
      if @has_yet_to_commit(page) {
        before.has_yet_to_commit(page) and (page != done or before.has_yet_to_reserve(done))
      }
    }
}

pub spec fn Publisher.fits(self, history: History) -> Bool {
  every id: RevisionId {
    if history.submitted.has(id) and id.publisher == @id {
      id.number <= @last_number and (history.is_over(id) or @pending?.id == id)
    }
  } and if @pending is some(revision) { @phase.fits(revision, history) }
}

spec fn Phase.is_within(self, revision: Revision) -> Bool {
  if self is :reserving(count) { count < revision.correction.parts.size }
}

spec fn Phase.fits(self, revision: Revision, history: History) -> Bool {
  parts = revision.correction.parts
  history.is_submitted(revision) and match self {
    :reserving(count) => count < parts.size
      and every i in 0..count { history.reserved.has((revision.id, parts[i].page)) }
    :deciding => history.has_reserved(revision)
    :spreading(awaited) => history.is_committed(revision.id) and every part in parts {
      awaited.has(part.page) or history.applied.has((revision.id, part.page))
    }
  }
}

// Other nodes' steps leave a publisher fitting.
pub proof fn still_fits(publisher: Publisher, history: History, change: Change) {
  require history.allows(change), publisher.fits(history)
  require if change is :submit(revision) { revision.id.publisher != publisher.id }
  claim publisher.fits(history.after(change))
}
