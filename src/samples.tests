// Corrections, revisions and pages for the other tests.
import ./revisions { Base, Correction, Page, Part, Revision, RevisionId }
import ./versions { Version }

// Gives the story the same text on each of the pages.
pub fn correction(story: Str, pages: [Page], text: Str) -> Correction {
  Correction { story, parts: pages.map(page => Part { page, text: Frozen.of(Text(text)) }) }
}

// Its text is its id, as in "r1.2".
pub fn revision(publisher: Int, number: Int, story: Str, pages: [Page]) -> Revision {
  id = RevisionId { publisher, number }
  Revision { id, correction: correction(story, pages, "{id}") }
}

// Two takes of a story that jumps from page 1 to page 4.
pub fn flood() -> Revision { revision(1, 1, "flood", [1, 4]) }
pub fn next_flood() -> Revision { revision(1, 2, "flood", [1, 4]) }

// This has `flood`'s id, and one more page.
pub fn long_flood() -> Revision { revision(1, 1, "flood", [1, 4, 6]) }

// Another publisher's story, which shares page 1 with the flood.
pub fn budget() -> Revision { revision(2, 1, "budget", [1, 2]) }

pub fn based_on(after: Base, sent: Revision) -> Revision {
  Revision { ..sent, correction: Correction { ..sent.correction, after } }
}

pub fn with_home(page: Page, sent: Revision) -> Revision {
  home_part = sent.pages().find(page) else panic("a revision covers its story's home page")
  Revision { ..sent, correction: Correction { ..sent.correction, home_part } }
}

// The page once it has had its share of these revisions.
pub fn page_after(page: Page, log: [Revision]) -> Version {
  var version = Version.blank(page)
  for entry in log {
    if entry.covers(page) { version = version.revised(entry) }
  }

  version
}

// Pages that a generated story may have, in a paper of three.
pub table Spread | pages: List<Page> {
  front          | [1]
  inside         | [2]
  jump           | [1, 2]
  far_jump       | [1, 3]
  back           | [2, 3]
  everywhere     | [1, 2, 3]
}
