// A correct cluster never trips the audit, so these tests break each rule by hand.
import ./samples {
  Spread, based_on, budget, correction, flood, next_flood, page_after, revision, with_home,
}

const order = Order { id: OrderId { plant: 1, number: 1 }, pages: [1, 4] }

fn blank(page: Page) -> Version { Version.blank(page) }
fn fresh(page: Page) -> Version { blank(page).revised(flood()) }

fn applied_to(pages: [Page]) -> Audit {
  var audit = Audit(4)
  audit.note_revision(flood())
  audit.note_revision(next_flood())
  audit.note_order(order)
  for page in pages { audit.check_page(fresh(page)) }
  audit
}

fn late(base: Base) -> Revision { based_on(base, revision(2, 1, "flood", [1, 4])) }

// Rules 1 and 2: an edition is whole, and has what was published before it was ordered.

test "an edition may be all old or all new" {
  var audit = applied_to([1, 4])
  audit.check_report(:published(flood()))
  edition = if each(true, false) { [fresh(1), fresh(4)] } else { [blank(1), blank(4)] }
  expect audit.check_report(:accepted(order, edition)) succeeds
  expect audit.check_settled() succeeds
}

test "a torn edition is caught, whether or not the other page has caught up since" {
  var audit = if each(true, false) { applied_to([1]) } else { applied_to([1, 4]) }
  expect audit.check_report(:accepted(order, [fresh(1), blank(4)])) fails :torn(_, _)
}

test "an edition that lacks a published revision is caught" {
  var audit = applied_to([1, 4])
  audit.check_report(:published(flood()))
  audit.note_order(order)
  expect audit.check_report(:accepted(order, [blank(1), blank(4)])) fails :stale(_, _)
}

test "two revisions with the same text are told apart" {
  var audit = applied_to([1, 4])
  again = Revision { ..flood(), id: next_flood().id }
  audit.note_revision(again)
  audit.check_page(fresh(1).revised(again))
  expect audit.check_report(:published(flood())) succeeds
  expect audit.check_report(:accepted(order, [fresh(1).revised(again), fresh(4)])) fails :torn(_, _)
}

test "an edition passes just when it's whole and has what was published, in every small paper" {
  spreads: List<List<Page>> = [[1], [4], [1, 4]]
  log = List.filled_by(3, index => {
    pages = spreads[each(0..3)]
    revision(index + 1, 1, "story on {pages}", pages)
  })

  for published in 0..=3 {
    var audit = Audit(4)
    for index, entry in log {
      audit.note_revision(entry)
      for page in entry.pages() { audit.check_page(page_after(page, log[..=index])) }
    }

    // Publishers needn't report in the order that their revisions were applied.
    for entry in reverse log[..published] { audit.check_report(:published(entry)) }
    for front in 0..=3 {
      for inside in 0..=3 {
        is_torn = log[min(front, inside)..max(front, inside)].any(entry => entry.pages() == [1, 4])
        is_stale = log[min(front, published)..published].any(entry => entry.covers(1))
          or log[min(inside, published)..published].any(entry => entry.covers(4))

        audit.note_order(order)
        report = Report.accepted(order, [page_after(1, log[..front]), page_after(4, log[..inside])])
        if not is_torn and not is_stale {
          expect audit.check_report(report) succeeds
        } else if not is_stale {
          expect audit.check_report(report) fails :torn(_, _)
        } else if not is_torn {
          expect audit.check_report(report) fails :stale(_, _)
        } else {
          expect audit.check_report(report) fails :torn(_, _) | :stale(_, _)
        }
      }
    }
  }
}

// Rule 3, and rules 2 and 5 for a revision that's half applied.

test "a half-applied revision can't be published, abandoned or left" {
  var published = applied_to([1]), abandoned = applied_to([1])
  expect published.check_settled() fails :incomplete(_)
  expect published.check_report(:published(flood())) fails :incomplete(_)
  expect abandoned.check_report(:abandoned(flood())) fails :abandoned_but_shown(_)
}

test "an abandoned revision can't be applied or reported later" {
  var audit = applied_to([])
  audit.check_report(:abandoned(flood()))
  expect audit.check_report(:abandoned(flood())) fails :reported_twice(_)
  expect audit.check_page(fresh(1)) fails :abandoned_but_shown(_)
}

test "a refused correction can't be on a page, before its report or after" {
  early = late(:revision(flood().id))
  var before = applied_to([1]), afterward = applied_to([])
  before.note_revision(early)
  before.check_page(fresh(1).revised(early))
  expect before.check_report(:refused(early)) fails :refused_but_shown(_)

  afterward.note_revision(early)
  afterward.check_report(:refused(early))
  afterward.check_page(fresh(1))
  expect afterward.check_page(fresh(1).revised(early)) fails :refused_but_shown(_)
  expect afterward.check_report(:refused(early)) fails :reported_twice(_)
}

// Rule 4: a page says what its revisions wrote, and pages agree on their order.

test "an edition with a version that its server never had is caught" {
  var audit = applied_to([]), same_text = applied_to([1, 4])
  expect audit.check_report(:accepted(order, [fresh(1), fresh(4)])) fails :wrong_text(1)
  renumbered = fresh(1).revised(flood())
  expect same_text.check_report(:accepted(order, [renumbered, fresh(4)])) fails :wrong_text(1)
}

test "a page that goes back to an earlier revision, or miscounts its versions, is caught" {
  var replayed = applied_to([1]), skipped = applied_to([])
  second = fresh(1).revised(next_flood())
  replayed.check_page(second)
  expect replayed.check_page(second.revised(flood())) fails :wrong_text(1)
  expect skipped.check_page(second) fails :wrong_text(1)
}

test "a page whose text changes without a new version is caught" {
  var audit = applied_to([1])
  expect audit.check_page(blank(1).revised(next_flood())) fails :wrong_text(1)
}

test "a page that drops one story as it gains another is caught" {
  var audit = applied_to([1])
  audit.note_revision(budget())
  expect audit.check_page(blank(1).revised(budget()).revised(budget())) fails :wrong_text(1)
}

test "a page that loses a revision, or applies one twice or that nobody sent, is caught" {
  var audit = applied_to([1])
  unknown = revision(2, 1, "flood", [1])
  wrong = [blank(1), fresh(1).revised(flood()), fresh(1).revised(unknown)]
  expect audit.check_page(wrong[each(0..3)]) fails :wrong_text(1)
}

test "a page that names a revision, but has another text or story, is caught" {
  var audit = applied_to([])
  forged = each(correction("flood", [1, 4], "other"), correction("budget", [1, 4], "r1.1"))
  version = blank(1).revised(Revision { ..flood(), correction: forged })
  expect audit.check_page(version) fails :wrong_text(1)
}

test "a new opening with an old continuation is caught, though both pages have both revisions" {
  var audit = applied_to([1])
  audit.check_page(fresh(1).revised(next_flood()))
  audit.check_page(blank(4).revised(next_flood()))
  expect audit.check_page(
    blank(4).revised(next_flood()).revised(flood())
  ) fails Violation.out_of_order(
    RevisionId { publisher: 1, number: 1 },
    RevisionId { publisher: 1, number: 2 },
  )
}

// Any two of these share page 2, and most share another, so their order can go wrong.
type Overlapping = Spread where it is :jump | :back | :everywhere
type Third = Int where 0 <= it <= 2

fn agree_on_order(a: [Revision], b: [Revision]) -> Bool {
  a.filter(entry => b.has(entry)) == b.filter(entry => a.has(entry))
}

test "pages pass just while they agree on the order of what they share, and no takes are mixed" (
  spreads: [Overlapping; 3],
  steps: [(Third, Third); 30],
) {
  sent = List.filled_by(3, at => revision(at + 1, 1, spreads[at].name, spreads[at].pages))
  var audit = Audit(3), taken = List.filled(3, List<Revision>())
  for entry in sent { audit.note_revision(entry) }
  for (which, index) in steps {
    if not sent[which].covers(index + 1) or taken[index].has(sent[which]) { continue }
    taken[index].push(sent[which])
    version = page_after(index + 1, taken[index])
    if not taken.all(other => agree_on_order(taken[index], other)) {
      expect audit.check_page(version) fails :out_of_order(_, _)
      return
    }

    expect audit.check_page(version) succeeds
  }

  // Whatever the audit's rules are, a reader must find one take of each story.
  whole = Order { ..order, pages: [1, 2, 3] }
  edition = whole.pages.map(page => page_after(page, taken[page - 1]))
  audit.note_order(whole)
  audit.check_report(:accepted(whole, edition)) catch _ { return }
  for spread in Spread.all {
    middle = edition[1].stories.get(spread.name)
    expect spread.pages.all(page => edition[page - 1].stories.get(spread.name) == middle)
  }
}

// Rule 6: each order is answered once, with the pages that it asked for.

test "an edition with a missing page or the wrong text is caught" {
  var short = applied_to([1, 4]), wrong = applied_to([1, 4])
  expect short.check_report(:accepted(order, [fresh(1)])) fails :wrong_pages(_)
  forged = blank(4).revised(next_flood())
  expect wrong.check_report(:accepted(order, [fresh(1), forged])) fails :wrong_text(4)
}

test "a report that names other pages than were ordered is caught, though its edition agrees" {
  var audit = applied_to([1, 4])
  pages = each<List<Page>>([1], [4, 1], [1, 4, 4])
  renamed = Order { ..order, pages }
  report: Report = if each(true, false) {
    :accepted(renamed, pages.map(fresh))
  } else {
    :failed(renamed)
  }

  expect audit.check_report(report) fails :wrong_pages(_)
}

test "an order has to be answered, and only once" {
  var audit = applied_to([])
  answers: List<Report> = [:accepted(order, [blank(1), blank(4)]), :failed(order)]
  expect audit.check_answered() fails :unanswered(_)
  audit.check_report(answers[each(0..2)])
  expect audit.check_answered() succeeds
  expect audit.check_report(answers[each(0..2)]) fails :not_ordered(_)
}

// Rules 8 and 9: a correction lands on what it names, and is only refused with cause.

// What an editor may work from, in the order that the story stands at them.
fn bases() -> List<Base> {
  [:nothing, :revision(flood().id), :revision(next_flood().id)]
}

fn takes() -> List<Revision> { [flood(), next_flood()] }

test "a correction may only land on what it names, on any of its pages" {
  (page, applied, named) = (each(1, 4), each(0..=2), each(0..=2))
  var audit = applied_to([])
  audit.note_revision(late(bases()[named]))
  for count in 1..=applied { audit.check_page(page_after(page, takes()[..count])) }
  landed = page_after(page, takes()[..applied]).revised(late(bases()[named]))
  if named == applied {
    expect audit.check_page(landed) succeeds
  } else {
    expect audit.check_page(landed) fails :wrong_base(_)
  }
}

test "a refusal passes just if the story stood at something else while the correction was out" {
  (when_sent, named) = (each(0..=2), each(0..=2))
  when_reported = each(when_sent..=2)
  var audit = applied_to([])
  for count in 0..=when_reported {
    audit.check_page(page_after(1, takes()[..count]))  // Page 4 stays behind, which is no excuse.
    if count == when_sent { audit.note_revision(late(bases()[named])) }
  }

  if when_sent == named and when_reported == named {
    expect audit.check_report(:refused(late(bases()[named]))) fails :wrongly_refused(_)
  } else {
    expect audit.check_report(:refused(late(bases()[named]))) succeeds
  }
}

test "a correction without `after` can't be refused if its story hasn't outgrown it" {
  var audit = applied_to([1, 4])
  expect audit.check_report(:refused(next_flood())) fails :wrongly_refused(_)
}

// This story begins on page 4, and then runs on to page 1.
fn flash() -> Revision { revision(3, 1, "flood", [4]) }
const flash_id = RevisionId { publisher: 3, number: 1 }

fn run_on(base: Base) -> Revision { with_home(4, late(base)) }

test "a correction may land on a new page just if what it names has landed, and the page is blank" {
  (has_landed, is_blank) = (each(true, false), each(true, false))
  longer = run_on(:revision(flash().id))
  var audit = if is_blank { applied_to([]) } else { applied_to([1]) }
  for sent in [flash(), longer] { audit.note_revision(sent) }
  if has_landed { audit.check_page(page_after(4, [flash()])) }
  landed = (if is_blank { blank(1) } else { fresh(1) }).revised(longer)
  if has_landed and is_blank {
    expect audit.check_page(landed) succeeds
  } else {
    expect audit.check_page(landed) fails :wrong_base(_)
  }
}

test "a refusal is judged by the story's home page, and not by a new page that's still blank" {
  longer = run_on(each<Base>(:nothing, :revision(flash().id)))
  var audit = applied_to([])
  audit.note_revision(flash())
  audit.check_page(page_after(4, [flash()]))
  audit.note_revision(longer)
  if longer.correction.after == :nothing {
    expect audit.check_report(:refused(longer)) succeeds
  } else {
    expect audit.check_report(:refused(longer)) fails :wrongly_refused(_)
  }
}

test "a correction that its story has outgrown may be refused, and is caught if it lands" {
  longer = run_on(:anything)
  var audit = applied_to([])
  for sent in [flash(), longer] { audit.note_revision(sent) }
  audit.check_page(page_after(4, [longer]))
  if each(true, false) {
    expect audit.check_report(:refused(flash())) succeeds
  } else {
    landed = page_after(4, [longer, flash()])
    expect audit.check_page(landed) fails Violation.left_behind(flash_id, 1)
  }
}

test "a short correction can't be refused for a longer one that hasn't landed" {
  var audit = applied_to([])
  for sent in [run_on(:anything), flash()] { audit.note_revision(sent) }
  expect audit.check_report(:refused(flash())) fails :wrongly_refused(_)
}
