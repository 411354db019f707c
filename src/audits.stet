// Watches a cluster from outside, and fails as soon as it sees one of NOTES.md's rules broken.
//
// It goes only by the takes on the pages and their version numbers, and not by the counts that
// plants compare. Each take has to be just what the revision that it names wrote.
import ./messages { Order, OrderId, Report, Status }
import ./revisions { Base, Page, Revision, RevisionId }
import ./versions { Take, Version }

pub type Violation =
  | torn(OrderId, RevisionId)   // An edition has some of a revision's changes, and not others.
  | stale(OrderId, RevisionId)  // It lacks a revision that was published before it was ordered.
  | wrong_pages(OrderId)        // It doesn't have the pages that were ordered.
  | not_ordered(OrderId)        // A plant answered an order that it didn't have open.
  | unanswered(OrderId)         // A plant dropped an order without a word.
  | wrong_text(Page)            // A page doesn't say what its revisions wrote.
  | incomplete(RevisionId)      // It's published or settled, but is missing from a page.
  | abandoned_but_shown(RevisionId)
  | reported_twice(RevisionId)
  | out_of_order(RevisionId, RevisionId)  // Two pages took these in opposite orders.
  | wrong_base(RevisionId)                // It landed on something other than what it names.
  // It replaced a take, but has no text for one of that one's pages.
  | left_behind(RevisionId, Page)
  | refused_but_shown(RevisionId)
  | wrongly_refused(RevisionId)  // Its story stood at what it names all along, with no more pages.

type Tracked {
  revision: Revision,
  // For each page that has it, the first version that did.
  first_versions: Map<Page, Int> = Map(),
  was_outdated_when_sent: Bool,
  outcome: Status? = none,  // What its publisher reported.
}

data Edit { id: RevisionId, story: Text, replaced: Take? }

type PageRecord {
  stories: Map<Text, Take> = Map(),
  edits: List<Edit> = [],
  // The first version that has every published revision.
  published_version: Int = 0,
}

// What an order asked for, with each of those pages' published version when it was placed.
data OpenOrder { pages: List<Page>, owed: List<Int> }

pub type Audit {
  pages: List<PageRecord>,
  revisions: Map<RevisionId, Tracked> = Map(),
  partly_applied: Set<RevisionId> = Set(),
  open_orders: Map<OrderId, OpenOrder> = Map(),
}

pub fn Audit.new(page_count: Size) -> Audit {
  Audit { pages: List.filled(page_count, PageRecord {}) }
}

pub fn Audit.note_revision(edit self, revision: Revision) {
  @revisions[revision.id] = Tracked { revision, was_outdated_when_sent: @is_outdated(revision) }
}

pub fn Audit.note_order(edit self, order: Order) {
  owed = order.pages.map(page => @pages[page - 1].published_version)
  @open_orders[order.id] = OpenOrder { pages: order.pages, owed }
}

// Call this with a server's current version after each of its steps.
pub fn Audit.check_page(edit self, version: Version) {
  page = version.page
  edit record = @pages[page - 1]
  if version.number == record.edits.size and version.stories == record.stories { return }

  changed = version.stories.keys()
    .filter(story => { record.stories.get(story) != version.stories.get(story) })

  [story] = changed else fail Violation.wrong_text(page)
  shown = version.stories[story]
  id = shown.source
  edit tracked = @revisions.get(id) else fail Violation.wrong_text(page)
  if tracked.revision.correction.story != story or tracked.revision.text_on(page) != shown.text {
    fail Violation.wrong_text(page)
  }

  replaced = record.stories.put(story, shown)
  record.edits.push(Edit { id, story, replaced })
  is_repeat = tracked.first_versions.put(page, version.number) is not none
  if is_repeat or version.number != record.edits.size or version.stories != record.stories {
    fail Violation.wrong_text(page)
  }

  tracked.check_shown()
  if tracked.is_everywhere() { @partly_applied.swap_remove(id) } else { @partly_applied.add(id) }
  @check_base(id, page, replaced)
  @check_sequence(id, page)
}

pub fn Audit.check_report(edit self, report: Report) {
  match report {
    :published(revision) => @check_outcome(revision.id, :applied)
    :abandoned(revision) => @check_outcome(revision.id, :abandoned)
    :refused(revision) => {
      @check_outcome(revision.id, :refused)
      @check_refusal(revision.id)
    }
    :accepted(order, edition) => @check_edition(order, edition)
    :failed(order) => _ = @close_order(order)
  }
}

// Call this once no page is reserved.
pub fn Audit.check_settled(self) {
  for id in @partly_applied { fail Violation.incomplete(id) }
}

// Call this once no plant has an order pending.
pub fn Audit.check_answered(self) {
  for id, _ in @open_orders { fail Violation.unanswered(id) }
}

pub fn Audit.is_on_any_page(self, id: RevisionId) -> Bool {
  not @revisions[id].first_versions.is_empty()
}

// The revision needn't have been sent out yet.
pub fn Audit.has_had(self, page: Page, id: RevisionId) -> Bool {
  @revisions.get(id) is some(tracked) and tracked.first_versions.has(page)
}

fn Tracked.is_everywhere(self) -> Bool { @first_versions.size == @revision.correction.parts.size }

// Call this if the revision is on a page.
fn Tracked.check_shown(self) {
  if @outcome == :abandoned { fail Violation.abandoned_but_shown(@revision.id) }
  if @outcome == :refused { fail Violation.refused_but_shown(@revision.id) }
}

// This doesn't call `Base.admits`, since that's the rule that it checks.
fn differs(after: Base, standing: Take?) -> Bool {
  after != :anything
    and after != if standing is some(shown) { :revision(shown.source) } else { :nothing }
}

// The page has just taken this revision, in place of `replaced`.
fn Audit.check_base(self, id: RevisionId, page: Page, replaced: Take?) {
  revision = @revisions[id].revision
  if replaced is none and @runs_on_to(page, revision) { return }
  if differs(revision.correction.after, replaced) { fail Violation.wrong_base(id) }
  if page == revision.home_page() and @page_left_out(revision, replaced) is some(other) {
    fail Violation.left_behind(id, other)
  }
}

// A page that the standing take is on, and that the revision has no text for.
fn Audit.page_left_out(self, revision: Revision, standing: Take?) -> Page? {
  parts = @revisions[try standing?.source].revision.correction.parts
  parts.first_where(part => not revision.covers(part.page))?.page
}

// Whether the revision names one that landed, but had no text for this page.
fn Audit.runs_on_to(self, page: Page, revision: Revision) -> Bool {
  :revision(id) = revision.correction.after else return false
  named = @revisions.get(id) else return false
  page != revision.home_page() and @is_on_any_page(id) and not named.revision.covers(page)
}

// A story stands at what its home page has, since it may not have reached its other pages.
fn Audit.is_outdated(self, revision: Revision) -> Bool {
  standing = @pages[revision.home_page() - 1].stories.get(revision.correction.story)
  differs(revision.correction.after, standing) or @page_left_out(revision, standing) is not none
}

// A story never goes back to a take. So if it stood at the named one when the revision was sent,
// and still does, it has all along.
fn Audit.check_refusal(self, id: RevisionId) {
  tracked = @revisions[id]
  if not tracked.was_outdated_when_sent and not @is_outdated(tracked.revision) {
    fail Violation.wrongly_refused(id)
  }
}

// The page has just taken this revision, so it mustn't have one that another page took afterward.
fn Audit.check_sequence(self, id: RevisionId, page: Page) {
  for other, number in @revisions[id].first_versions {
    for later in @pages[other - 1].edits[number..] {
      if @revisions[later.id].first_versions.has(page) { fail Violation.out_of_order(id, later.id) }
    }
  }
}

fn Audit.check_outcome(edit self, id: RevisionId, outcome: Status) {
  edit tracked = @revisions[id]
  if tracked.outcome is not none { fail Violation.reported_twice(id) }
  tracked.outcome = outcome
  if outcome == :applied and not tracked.is_everywhere() { fail Violation.incomplete(id) }
  for page, number in tracked.first_versions {
    tracked.check_shown()
    edit record = @pages[page - 1]
    record.published_version = max(record.published_version, number)
  }
}

// Returns the order as it was placed. The copy in a report is only the plant's word for it.
fn Audit.close_order(edit self, reported: Order) -> OpenOrder {
  placed = @open_orders.swap_remove(reported.id) else fail Violation.not_ordered(reported.id)
  if reported.pages != placed.pages { fail Violation.wrong_pages(reported.id) }
  placed
}

fn Audit.check_edition(edit self, order: Order, edition: [Version]) {
  OpenOrder { pages, owed } = @close_order(order)
  if edition.map(version => version.page) != pages { fail Violation.wrong_pages(order.id) }
  numbers = Map.of(edition, version => (version.page, version.number))
  for index, version in edition {
    record = @pages[version.page - 1]
    if record.stories_at(version.number) != version.stories {
      fail Violation.wrong_text(version.page)
    }

    if version.number < owed[index] {
      fail Violation.stale(order.id, record.edits[owed[index] - 1].id)
    }

    // A revision that this page lacks either came to it later, or hasn't come to it yet.
    for later in record.edits[version.number..] { @check_whole(order.id, numbers, later.id) }
  }

  for id in @partly_applied { @check_whole(order.id, numbers, id) }
}

// `numbers` has the version number of each page in the edition.
fn Audit.check_whole(self, order: OrderId, numbers: Map<Page, Int>, id: RevisionId) {
  tracked = @revisions[id]
  shown = tracked.revision.correction.parts.filter_map(part => {
    number = try numbers.get(part.page)
    tracked.first_versions.get(part.page) is some(first) and first <= number
  })

  if shown.has(true) and shown.has(false) { fail Violation.torn(order, id) }
}

// Returns none if the page has had no such version.
fn PageRecord.stories_at(self, number: Int) -> Map<Text, Take>? {
  if number > @edits.size { return none }
  var stories = copy @stories
  for undone in reverse @edits[number..] {
    if undone.replaced is some(earlier) {
      stories[undone.story] = earlier
    } else {
      stories.swap_remove(undone.story)
    }
  }

  stories
}
