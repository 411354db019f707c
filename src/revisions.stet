// A revision is one correction to one story, with the new text for each page that it changes.

// Pages, publishers and plants are each numbered from 1.
pub type Page = Int
pub type PublisherId = Int

// Each publisher numbers its own revisions from 1, and never uses a number twice.
pub data RevisionId { publisher: PublisherId, number: Int }

RevisionId is Shown {
  fn text(self) -> Text { "r{@publisher}.{@number}" }
}

// Every message, version and record that has a text shares it. So however long it is, it costs
// nothing to send again, or to compare with itself, as the audit does after each step.
pub type Wording = Frozen<Text>

pub data Part { page: Page, text: Wording }

// What the editor worked from.
pub type Base =
  | anything  // The editor didn't say.
  | nothing   // The blank story.
  | revision(RevisionId)

// `standing` is the revision that last wrote the story, or none if it's blank.
pub fn Base.admits(self, standing: RevisionId?) -> Bool {
  match self {
    :anything => true
    :nothing => standing is none
    :revision(id) => standing == id
  }
}

// Publishers reserve pages in this order, so no two revisions can wait for each other.
pub data Correction {
  story: Text,
  parts: List<Part>,
  after: Base = :anything,
  home_part: Size = 0,  // Which of the parts is on the story's home page.
}
  where home_part < parts.size,
    every j in 0..parts.size {
      every i in 0..j { parts[i].page < parts[j].page }
    }

pub data Revision { id: RevisionId, correction: Correction }

pub fn Revision.pages(self) -> List<Page> { @correction.parts.map(part => part.page) }

pub fn Revision.covers(self, page: Page) -> Bool {
  @correction.parts.any(part => part.page == page)
}

pub fn Revision.text_on(self, page: Page) -> Wording? {
  @correction.parts.first_where(part => part.page == page)?.text
}

// The server of a revision's lowest-numbered page has the last word on whether it's published. That
// needn't be the page that the story opens on.
pub fn Revision.deciding_page(self) -> Page { @correction.parts[0].page }

// The lowest page that the story was declared with. It may gain lower ones, but every one of its
// corrections covers this one, so this page's server always knows what the story stands at.
pub fn Revision.home_page(self) -> Page { @correction.parts[@correction.home_part].page }
