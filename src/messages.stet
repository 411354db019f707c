// All that the nodes say to each other. Any message may be lost, delayed or repeated.
import ./revisions { Page, Revision, RevisionId }

pub type Message =
  | to_server(Page, Request)
  | to_publisher(Answer)  // It goes to the publisher that the revision's id names.

pub type Request =
  | prepare(Revision)      // Reserve the page for this revision.
  | commit(RevisionId)     // Apply it. The deciding page may have abandoned it by now.
  | abandon(RevisionId)    // Give up the reservation.
  | ask(RevisionId, Page)  // This page is still reserved, and wants to know what was decided.

// How a revision stands on one page.
pub data Answer { id: RevisionId, page: Page, status: Status }
pub type Status = prepared | applied | abandoned

// What a node tells the people who use it.
pub type Report = published(Revision) | abandoned(Revision)

// What a node does in one step, once it has saved its changes.
pub data Output { messages: List<Message> = [], report: Report? = none }
