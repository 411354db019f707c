// A version is a page as it stood after some revision, with what a plant needs to tell whether it
// belongs with a version of another page.
import ./revisions { Correction, Page, Revision, RevisionId, Wording }

part proofs/versions

// A story's text on one page, the revision that wrote it, and how many pages that covered.
pub data Take { source: RevisionId, text: Wording, page_count: Size }

pub type Version {
  pub readonly page: Page,
  // How many revisions the page has had.
  pub readonly number: Int = 0,
  pub readonly stories: Map<Text, Take> = Map(),
  // For each page, how many of those revisions covered that page too. Naming just the latest
  // revision's pages wouldn't do, since a later revision would hide a half-applied earlier one.
  shared: Map<Page, Size> = Map(),
}

pub fn Version.blank(page: Page) -> Version {
  claim result.page == page and result.is_result_of([])

  Version { page }
}

pub fn Version.revised(self, revision: Revision) -> Version {
  proved require revision.text_on(@page) is not none
  claim result.is_one_after(self, revision)

  text = revision.text_on(@page) else panic("a page only gets the revisions that cover it")
  var stories = copy @stories, shared = copy @shared
  parts = revision.correction.parts
  stories[revision.correction.story] = Take { source: revision.id, text, page_count: parts.size }
  for at, part in parts {
    invariant every other: Page {
      (shared.get(other) else 0)
        == @shared_with(other) + if any i in 0..at { parts[i].page == other } { 1 } else { 0 }
    }

    shared[part.page] = @shared_with(part.page) + 1
  }

  Version { page: @page, number: @number + 1, stories, shared }
}

// Whether the correction's story stands here at what its editor worked from, and hasn't run on to a
// page that it has no text for. A story only gains pages, so it's enough to count them.
pub fn Version.admits(self, correction: Correction) -> Bool {
  claim result == @is_ready_for(correction)

  shown = @stories.get(correction.story) else return correction.after.admits(none)
  correction.after.admits(shown.source) and shown.page_count <= correction.parts.size
}

fn Version.shared_with(self, other: Page) -> Int { @shared.get(other) else 0 }

// Returns the pages that lack a revision which covers them, and which another of these versions
// has. The versions match if there are none.
pub fn pages_behind(versions: Map<Page, Version>) -> Set<Page> {
  claim if result.is_empty() {
    every page, a in versions {
      every other_page, b in versions {
        if a.page == page and b.page == other_page { a.matches(b) }
      }
    }
  }

  claim every page in result { lags(page, versions) }

  var behind = Set<Page>()
  for page, version in versions {
    invariant every done, other in versions {
      _rest.has(done) or not behind.is_empty() or other.leaves_none_behind(done, versions)
    }

    spec was_empty = behind.is_empty()
    for other_page, count in version.shared {
      invariant was_empty or not behind.is_empty()
      invariant every done, done_count in version.shared {
        if behind.is_empty() and not _rest.has(done) and versions.get(done) is some(other) {
          done_count <= other.shared_with(page)
        }
      }

      if versions.get(other_page) is some(other) and other.shared_with(page) < count {
        behind.add(other_page)
      }
    }
  }

  behind
}

// The rest of this file says what a version means, in terms of a log of the committed revisions.

pub spec fn covering(log: [Revision], page: Page) -> [Revision] {
  log.filter(revision => revision.covers(page))
}

pub spec fn latest(log: [Revision], story: Text) -> Revision? {
  last = log.last() else return none
  if last.correction.story == story { last } else { latest(log[..log.size - 1], story) }
}

// After this log, the revision's story stands at what the revision names, on its home page.
pub spec fn stands_as_named(log: [Revision], revision: Revision) -> Bool {
  standing = latest(covering(log, revision.home_page()), revision.correction.story)
  match revision.correction.after {
    :anything => true
    :nothing => standing is none
    :revision(id) => standing?.id == id
  }
}

// After this log, the story stands at a revision with more pages than this one.
pub spec fn is_outgrown(log: [Revision], revision: Revision) -> Bool {
  latest(covering(log, revision.home_page()), revision.correction.story) is some(standing)
    and standing.correction.parts.size > revision.correction.parts.size
}

pub spec fn may_land(log: [Revision], revision: Revision) -> Bool {
  stands_as_named(log, revision) and not is_outgrown(log, revision)
}

pub spec fn each_may_land(log: [Revision]) -> Bool {
  every index, revision in log { may_land(log[..index], revision) }
}

// The story's revisions are such as a script gives it, in any order. They have one home page, and
// each has all the pages of any that's no longer.
pub spec fn is_only_extended(log: [Revision], story: Text) -> Bool {
  every a in log {
    every b in log {
      if a.correction.story == story and b.correction.story == story {
        a.home_page() == b.home_page()
          and (a.correction.parts.size < b.correction.parts.size or has_pages_of(a, b))
      }
    }
  }
}

// Each of the story's revisions covers both pages, or neither.
pub spec fn is_revised_together(log: [Revision], story: Text, a: Page, b: Page) -> Bool {
  every revision in log {
    if revision.correction.story == story { revision.covers(a) == revision.covers(b) }
  }
}

pub spec fn has_pages_of(revision: Revision, other: Revision) -> Bool {
  every part in other.correction.parts { revision.covers(part.page) }
}

pub spec fn never_shrinks(log: [Revision], story: Text) -> Bool {
  every j in 0..log.size {
    every i in 0..j {
      if log[i].correction.story == story and log[j].correction.story == story {
        has_pages_of(log[j], log[i])
      }
    }
  }
}

pub spec fn Version.is_ready_for(self, correction: Correction) -> Bool {
  @has_base_of(correction)
    and if @stories.get(correction.story) is some(shown) {
      shown.page_count <= correction.parts.size
    }
}

// The page shows the take that the correction names, if it names any.
pub spec fn Version.has_base_of(self, correction: Correction) -> Bool {
  match correction.after {
    :anything => true
    :nothing => not @stories.has(correction.story)
    :revision(id) => @stories.get(correction.story) is some(shown) and shown.source == id
  }
}

// The page says just what these revisions wrote, and has counted them correctly.
pub spec fn Version.is_result_of(self, applied: [Revision]) -> Bool {
  @number == applied.size
    and every story: Text { @says(story, latest(applied, story)) }
    and every other: Page { @shared_with(other) == covering(applied, other).size }
}

// The page has this revision's text for the story, or no text if there's no revision.
pub spec fn Version.says(self, story: Text, source: Revision?) -> Bool {
  revision = source else return not @stories.has(story)
  shown = @stories.get(story) else return false
  shown.source == revision.id
    and shown.page_count == revision.correction.parts.size
    and any part in revision.correction.parts { part.page == @page and shown.text == part.text }
}

// If this page has the story, the other has the same revision's text for it, or has nothing of the
// story if that revision didn't reach it.
pub spec fn Version.continues_on(self, other: Version, story: Text, log: [Revision]) -> Bool {
  @says(story, none) or any revision in log {
    revision.correction.story == story
      and @says(story, revision)
      and if revision.covers(other.page) {
        other.says(story, revision)
      } else {
        other.says(story, none)
      }
  }
}

// It's the result of the first so many of the log's revisions that cover its page.
pub spec fn Version.follows(self, log: [Revision]) -> Bool {
  0 <= @number <= covering(log, @page).size and @is_result_of(covering(log, @page)[..@number])
}

pub spec fn Version.shows(self, log: [Revision], revision: Revision) -> Bool {
  0 <= @number <= covering(log, @page).size and covering(log, @page)[..@number].has(revision)
}

pub spec fn Version.is_one_after(self, before: Version, revision: Revision) -> Bool {
  @page == before.page
    and @number == before.number + 1
    and @says(revision.correction.story, revision)
    and every story: Text {
      story == revision.correction.story or @stories.get(story) == before.stories.get(story)
    }
    and every other: Page {
      @shared_with(other) == before.shared_with(other) + if revision.covers(other) { 1 } else { 0 }
    }
}

// It has every revision in the log that covers its page.
pub spec fn Version.is_up_to_date(self, log: [Revision]) -> Bool {
  @follows(log) and @number == covering(log, @page).size
}

// Another of the versions has more of the revisions that it shares with this page.
pub spec fn lags(page: Page, versions: Map<Page, Version>) -> Bool {
  version = versions.get(page) else return false
  any other_page, other in versions { version.shared_with(other_page) < other.shared_with(page) }
}

spec fn Version.leaves_none_behind(self, page: Page, versions: Map<Page, Version>) -> Bool {
  every other_page, count in @shared {
    if versions.get(other_page) is some(other) { count <= other.shared_with(page) }
  }
}

pub spec fn Version.matches(self, other: Version) -> Bool {
  @shared_with(other.page) == other.shared_with(@page)
}
