// A version is a page as it stood after some revision, with what a plant needs to tell whether it
// belongs with a version of another page.
import ./revisions { Page, Revision }

pub type Version {
  pub readonly page: Page,
  // How many revisions the page has had.
  pub readonly number: Int = 0,
  pub readonly stories: Map<Text, Text> = Map(),
  // For each page, how many of those revisions covered that page too. Naming just the latest
  // revision's pages wouldn't do, since a later revision would hide a half-applied earlier one.
  shared: Map<Page, Int> = Map(),
}

pub fn Version.blank(page: Page) -> Version { Version { page } }

pub fn Version.revised(self, revision: Revision) -> Version {
  text = revision.text_on(@page) else panic("a page only gets the revisions that cover it")
  var stories = copy @stories, shared = copy @shared
  stories[revision.correction.story] = text
  for part in revision.correction.parts { shared.increment(part.page) }
  Version { page: @page, number: @number + 1, stories, shared }
}

fn Version.shared_with(self, other: Page) -> Int { @shared.get(other) else 0 }

// Returns the pages that lack a revision which covers them, and which another of these versions
// has. The versions match if there are none.
pub fn pages_behind(versions: Map<Page, Version>) -> Set<Page> {
  var behind = Set<Page>()
  for page, version in versions {
    for other_page, count in version.shared {
      if versions.get(other_page) is some(other) and other.shared_with(page) < count {
        behind.add(other_page)
      }
    }
  }

  behind
}
