part of versions

proof fn covering_commutes(log: [Revision], a: Page, b: Page) {
  claim covering(covering(log, a), b) == covering(covering(log, b), a)

  if log.last() is some(last) {
    rest = log[..log.size - 1]
    covering_commutes(rest, a, b)
  }
}

// Comparing counts is enough, since both pages take the revisions that they share in one order.
proof fn share_the_same(a: Version, b: Version, log: [Revision]) {
  require a.follows(log), b.follows(log), a.matches(b)
  claim covering(covering(log, a.page)[..a.number], b.page)
    == covering(covering(log, b.page)[..b.number], a.page)

  covering_commutes(log, a.page, b.page)
}

pub proof fn all_or_none(a: Version, b: Version, log: [Revision], revision: Revision) {
  require a.follows(log), b.follows(log), a.matches(b)
  require revision.covers(a.page), revision.covers(b.page)
  claim a.shows(log, revision) == b.shows(log, revision)

  share_the_same(a, b, log)
}

pub proof fn latest_of_covering(log: [Revision], page: Page, story: Text) {
  require every revision in log {
    if revision.correction.story == story { revision.covers(page) }
  }

  claim latest(covering(log, page), story) == latest(log, story)

  if log.last() is some(last) {
    rest = log[..log.size - 1]
    latest_of_covering(rest, page, story)
  }
}

// If a story is always revised on both pages together, they have it from the same revision.
pub proof fn same_source(a: Version, b: Version, log: [Revision], story: Text) {
  require a.follows(log), b.follows(log), a.matches(b)
  require is_revised_together(log, story, a.page, b.page)
  claim latest(covering(log, a.page)[..a.number], story)
    == latest(covering(log, b.page)[..b.number], story)

  share_the_same(a, b, log)
  latest_of_covering(covering(log, a.page)[..a.number], b.page, story)
  latest_of_covering(covering(log, b.page)[..b.number], a.page, story)
}

pub proof fn latest_is_in(log: [Revision], story: Text) {
  claim if latest(log, story) is some(revision) {
    log.has(revision) and revision.correction.story == story
  }

  if log.size > 0 { latest_is_in(log[..log.size - 1], story) }
}

pub proof fn still_shows(
  before: Version,
  after: Version,
  log: [Revision],
  longer: [Revision],
  revision: Revision,
) {
  require before.shows(log, revision), log.is_prefix_of(longer), after.follows(longer)
  require after.page == before.page, after.number >= before.number
  claim after.shows(longer, revision)
}

pub proof fn none_lags(versions: Map<Page, Version>, log: [Revision], page: Page) {
  require every held, version in versions { version.page == held and version.is_up_to_date(log) }
  claim not lags(page, versions)

  prove every other_page, _ in versions {
    covering(covering(log, page), other_page) == covering(covering(log, other_page), page)
  } by {
    covering_commutes(log, page, other_page)
  }
}

proof fn latest_on_either(log: [Revision], a: Page, b: Page, story: Text) {
  require is_revised_together(log, story, a, b)
  claim latest(covering(log, a), story) == latest(covering(log, b), story)

  if log.last() is some(last) {
    rest = log[..log.size - 1]
    latest_on_either(rest, a, b, story)
  }
}

// Only the home page checks a revision's base, but the story's other pages had the same take.
pub proof fn replaces_its_base(log: [Revision], replaced: Version, revision: Revision) {
  require each_may_land(log), replaced.follows(log)
  require covering(log, replaced.page).get(replaced.number) == revision
  require is_revised_together(log, revision.correction.story, replaced.page, revision.home_page())
  claim replaced.has_base_of(revision.correction)

  if log.last() is some(last) {
    rest = log[..log.size - 1]
    if replaced.number < covering(rest, replaced.page).size {
      replaces_its_base(rest, replaced, revision)
    } else {
      latest_on_either(rest, replaced.page, revision.home_page(), revision.correction.story)
    }
  }
}

// A story stands at one of its revisions or a later one, and never goes back.
pub proof fn has_moved_on(log: [Revision], index: Int) {
  require 0 <= index < log.size
  claim latest(covering(log, log[index].home_page()), log[index].correction.story) is some(standing)
    and any later in index..log.size { log[later] == standing }

  if index < log.size - 1 { has_moved_on(log[..log.size - 1], index) }
}

// A home page only counts pages, but that's enough for a story that's only extended.
pub proof fn only_grows(log: [Revision], story: Text) {
  require each_may_land(log), is_only_extended(log, story)
  claim never_shrinks(log, story)
  claim every revision in log {
    if revision.correction.story == story {
      latest(log, story) is some(standing)
        and revision.correction.parts.size <= standing.correction.parts.size
    }
  }

  if log.last() is some(last) {
    rest = log[..log.size - 1]
    only_grows(rest, story)
    if last.correction.story == story { latest_of_covering(rest, last.home_page(), story) }
  }
}

// Once page a has had a take that reaches page b, so does each of its later takes.
proof fn latest_reaches(log: [Revision], a: Page, number: Int, b: Page, story: Text) {
  require never_shrinks(log, story), 0 <= number <= covering(log, a).size

  spec applied = covering(log, a)[..number]
  claim if latest(applied, story) is some(standing) and standing.covers(b) {
    latest(covering(applied, b), story) == standing
  } else {
    latest(covering(applied, b), story) is none
  }

  if log.last() is some(last) {
    rest = log[..log.size - 1]
    latest_reaches(rest, a, min(number, covering(rest, a).size), b, story)
    latest_is_in(covering(covering(rest, a), b), story)
  }
}

pub proof fn one_take(a: Version, b: Version, log: [Revision], story: Text) {
  require a.follows(log), b.follows(log), a.matches(b), never_shrinks(log, story)
  claim a.continues_on(b, story, log)

  share_the_same(a, b, log)
  latest_reaches(log, a.page, a.number, b.page, story)
  latest_reaches(log, b.page, b.number, a.page, story)
  latest_is_in(covering(log, a.page)[..a.number], story)
  latest_is_in(covering(log, b.page)[..b.number], story)
}
