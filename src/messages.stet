// All that the nodes say to each other. Any message may be lost, delayed or repeated.
import ./revisions { Page, Revision, RevisionId }
import ./versions { Version }

pub type Message =
  | to_server(Page, Request)
  | to_publisher(Answer)  // It goes to the publisher that the revision's id names.
  | to_plant(OrderId, Version)

pub type Request =
  | prepare(Revision)      // Reserve the page for this revision.
  | commit(RevisionId)     // Apply it. The deciding page may have abandoned it by now.
  | abandon(RevisionId)    // Give up the reservation.
  | refuse(RevisionId)     // Give it up too, and remember that the home page refused it.
  | ask(RevisionId, Page)  // This page is still reserved, and wants to know what was decided.
  | fetch(OrderId, Wanted)

// Tells the pages below the home page, which were reserved before it refused. Those pages keep
// asking until they hear, so it's safe to lose these messages. But near the timeout they decide
// what's reported: a deciding page that hasn't heard by then tells the publisher "abandoned".
pub fn word_of_refusal(refused: Revision) -> List<Message> {
  held = refused.correction.parts[..refused.correction.home_part]
  held.map(part => Message.to_server(part.page, :refuse(refused.id)))
}

// How a revision stands on one page.
pub data Answer { id: RevisionId, page: Page, status: Status }
pub type Status = prepared | applied | abandoned | refused

pub type PlantId = Int

// Each plant numbers its own orders from 1, so that it can tell a late reply to an earlier one.
pub data OrderId { plant: PlantId, number: Int }

OrderId is Shown {
  fn text(self) -> Text { "o{@plant}.{@number}" }
}

pub data Order { id: OrderId, pages: List<Page> }

pub type Wanted =
  | newest
  | after(Int)  // The oldest version that the server still has, of those with a higher number.

// What a node tells the people who use it.
pub type Report =
  | published(Revision)
  | abandoned(Revision)
  | refused(Revision)  // Its story didn't stand at what its editor worked from, or had outgrown it.
  | accepted(Order, List<Version>)
  | failed(Order)

// What a node does in one step, once it has saved its changes.
pub data Output { messages: List<Message> = [], report: Report? = none }

pub spec fn answered_order(report: Report?) -> Order? {
  if report is some(:accepted(order, _) | :failed(order)) { order } else { none }
}

pub spec fn reported_revision(report: Report?) -> Revision? {
  if report is some(:published(revision) | :abandoned(revision) | :refused(revision)) {
    revision
  } else {
    none
  }
}
