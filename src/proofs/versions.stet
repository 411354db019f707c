part of versions

pub proof fn covering_grows(log: [Revision], next: Revision, page: Page) {
  claim covering(log + [next], page)
    == if next.covers(page) { covering(log, page) + [next] } else { covering(log, page) }
}

pub proof fn still_follows(version: Version, log: [Revision], next: Revision) {
  require version.follows(log)
  claim version.follows(log + [next])
  claim covering(log + [next], version.page)[..version.number]
    == covering(log, version.page)[..version.number]

  covering_grows(log, next, version.page)
  prove covering(log + [next], version.page)[..version.number]
    == covering(log, version.page)[..version.number]
}

proof fn one_more(before: Version, after: Version, applied: [Revision], next: Revision) {
  require before.is_result_of(applied), after.is_one_after(before, next)
  claim after.is_result_of(applied + [next])

  prove (applied + [next])[..applied.size] == applied
  prove every story: Text { after.says(story, latest(applied + [next], story)) } by {
    prove before.says(story, latest(applied, story))
    prove latest(applied + [next], story)
      == if next.correction.story == story { next } else { latest(applied, story) }
  }

  prove every other: Page {
    after.shared_with(other) == covering(applied + [next], other).size
  } by {
    covering_grows(applied, next, other)
  }
}

pub proof fn next_follows(before: Version, after: Version, log: [Revision], next: Revision) {
  require before.follows(log), after.is_one_after(before, next)
  require covering(log, before.page).get(before.number) == next
  claim after.follows(log)

  own = covering(log, before.page)
  one_more(before, after, own[..before.number], next)
  prove own[..before.number] + [next] == own[..after.number]
}

proof fn covering_commutes(log: [Revision], a: Page, b: Page) {
  claim covering(covering(log, a), b) == covering(covering(log, b), a)

  if log.last() is some(last) {
    rest = log[..log.size - 1]
    covering_commutes(rest, a, b)
    prove log == rest + [last]
    covering_grows(rest, last, a)
    covering_grows(rest, last, b)
    covering_grows(covering(rest, a), last, b)
    covering_grows(covering(rest, b), last, a)
  }
}

proof fn covering_keeps_prefix(log: [Revision], size: Int, page: Page) {
  require 0 <= size <= log.size
  claim covering(log[..size], page).is_prefix_of(covering(log, page))

  prove log == log[..size] + log[size..]
  prove covering(log, page) == covering(log[..size], page) + covering(log[size..], page)
}

// Comparing counts is enough, since both pages take the revisions that they share in one order.
proof fn share_the_same(a: Version, b: Version, log: [Revision]) {
  require a.follows(log), b.follows(log), a.matches(b)
  claim covering(covering(log, a.page)[..a.number], b.page)
    == covering(covering(log, b.page)[..b.number], a.page)

  covering_commutes(log, a.page, b.page)
  covering_keeps_prefix(covering(log, a.page), a.number, b.page)
  covering_keeps_prefix(covering(log, b.page), b.number, a.page)
}

pub proof fn all_or_none(a: Version, b: Version, log: [Revision], revision: Revision) {
  require a.follows(log), b.follows(log), a.matches(b)
  require revision.covers(a.page), revision.covers(b.page)
  claim a.shows(log, revision) == b.shows(log, revision)

  share_the_same(a, b, log)
  prove a.shows(log, revision) == covering(covering(log, a.page)[..a.number], b.page).has(revision)
  prove b.shows(log, revision) == covering(covering(log, b.page)[..b.number], a.page).has(revision)
}

proof fn latest_of_covering(log: [Revision], page: Page, story: Text) {
  require every revision in log {
    if revision.correction.story == story { revision.covers(page) }
  }

  claim latest(covering(log, page), story) == latest(log, story)

  if log.last() is some(last) {
    rest = log[..log.size - 1]
    latest_of_covering(rest, page, story)
    prove log == rest + [last]
    covering_grows(rest, last, page)
    prove (covering(rest, page) + [last])[..covering(rest, page).size] == covering(rest, page)
  }
}

// If a story is always revised on both pages together, they have it from the same revision.
pub proof fn same_source(a: Version, b: Version, log: [Revision], story: Text) {
  require a.follows(log), b.follows(log), a.matches(b)
  require every revision in log {
    if revision.correction.story == story { revision.covers(a.page) == revision.covers(b.page) }
  }

  claim latest(covering(log, a.page)[..a.number], story)
    == latest(covering(log, b.page)[..b.number], story)

  share_the_same(a, b, log)
  latest_of_covering(covering(log, a.page)[..a.number], b.page, story)
  latest_of_covering(covering(log, b.page)[..b.number], a.page, story)
}

pub proof fn latest_is_in(log: [Revision], story: Text) {
  claim if latest(log, story) is some(revision) {
    log.has(revision) and revision.correction.story == story
  }

  if log.size > 0 { latest_is_in(log[..log.size - 1], story) }
}

pub proof fn still_shows(
  before: Version,
  after: Version,
  log: [Revision],
  longer: [Revision],
  revision: Revision,
) {
  require before.shows(log, revision), log.is_prefix_of(longer), after.follows(longer)
  require after.page == before.page, after.number >= before.number
  claim after.shows(longer, revision)

  prove longer[..log.size] == log

  covering_keeps_prefix(longer, log.size, before.page)
}
