// Corrections and revisions for the other tests.
import ./revisions { Base, Correction, Page, Part, Revision, RevisionId }

// Gives the story the same text on each of the pages.
pub fn correction(story: Str, pages: [Page], text: Str) -> Correction {
  Correction { story, parts: pages.map(page => Part { page, text: Frozen.of(Text(text)) }) }
}

// Its text is its id, as in "r1.2".
pub fn revision(publisher: Int, number: Int, story: Str, pages: [Page]) -> Revision {
  id = RevisionId { publisher, number }
  Revision { id, correction: correction(story, pages, "{id}") }
}

pub fn based_on(after: Base, sent: Revision) -> Revision {
  Revision { ..sent, correction: Correction { ..sent.correction, after } }
}

pub fn with_home(page: Page, sent: Revision) -> Revision {
  home_part = sent.pages().find(page) else panic("a revision covers its story's home page")
  Revision { ..sent, correction: Correction { ..sent.correction, home_part } }
}
