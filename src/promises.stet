// What a Cluster promises, after any sequence of its methods. The numbers are those in NOTES.md.
part of clusters

// What it means for a report to be true. `deliver` and `tick` claim this of every report.
pub spec fn Cluster.bears_out(self, report: Report) -> Bool {
  log = @history.log
  match report {
    :published(revision) => log.has(revision) and every server in @servers {
      if revision.covers(server.page()) { server.current.shows(log, revision) }
    }
    :abandoned(revision) => @history.is_submitted(revision)
      and @history.is_aborted(revision.id)
      and @history.timed_out.has(revision.id)
    :refused(revision) => @history.is_submitted(revision) and @history.is_refused(revision.id)
    :accepted(order, edition) => @history.is_placed(order)
      and edition.size == order.pages.size
      and every index, version in edition {
        version.page == order.pages[index]
          and version.follows(log)
          and @history.is_fresh(order.id, version.page, version.number)
      }
      and every a in edition {
        every b in edition { are_whole(a, b, log) }
      }
    :failed(order) => @history.is_placed(order)
  }
}

// Rule 1. The two pages show all of a revision's changes to them, or none.
pub spec fn are_whole(a: Version, b: Version, log: [Revision]) -> Bool {
  every revision: Revision {
    if revision.covers(a.page) and revision.covers(b.page) {
      a.shows(log, revision) == b.shows(log, revision)
    }
  }
    // The same rule in a reader's words: a new opening never meets an old continuation. It assumes
    // that the story only gains pages, which is only tested.
    and every story: Text {
      if versions.is_only_extended(log, story) { a.continues_on(b, story, log) }
    }
    // This adds that two pages which are always revised together have one take, without that
    // assumption. So it holds whatever becomes of the story's other pages.
    and every story: Text {
      if versions.is_revised_together(log, story, a.page, b.page) {
        have_one_source(story, a, b, log)
      }
    }
}

// Neither page has the story yet, or both have the text that one revision gave them.
pub spec fn have_one_source(story: Text, a: Version, b: Version, log: [Revision]) -> Bool {
  (a.says(story, none) and b.says(story, none)) or any revision in log {
    revision.correction.story == story and a.says(story, revision) and b.says(story, revision)
  }
}

// Nothing that has happened is ever undone. Every method claims this.
pub spec fn Cluster.comes_after(self, earlier: Cluster) -> Bool {
  earlier.history.log.is_prefix_of(@history.log)
    and @servers.size == earlier.servers.size
    and @publishers.size == earlier.publishers.size
    and @plants.size == earlier.plants.size
    and every index, server in @servers {
      server.current.number >= earlier.servers[index].current.number
    }
    and every id: RevisionId {
      if earlier.history.is_aborted(id) { @history.is_aborted(id) }
    }
    and every id: RevisionId {
      if earlier.history.refused.has(id) { @history.refused.has(id) }
    }
    and every id: OrderId {
      if earlier.history.floors.has(id) {
        @history.floors.get(id) == earlier.history.floors.get(id)
          and @history.orders.get(id) == earlier.history.orders.get(id)
      }
    }
}

pub proof fn comes_after_any_number_of_steps(first: Cluster, second: Cluster, third: Cluster) {
  require second.comes_after(first), third.comes_after(second)
  claim third.comes_after(first)
}

// This holds as `order` returns.
pub spec fn Cluster.has_just_taken(self, order: Order) -> Bool {
  @history.is_placed(order)
    and @history.floors.get(order.id) is some(floors)
    and floors == @servers.map(server => server.current.number)
}

// Rule 2. A revision that was reported as published stays on all of its pages.
pub proof fn stays_published(reported: Cluster, later: Cluster, revision: Revision) {
  require reported.bears_out(:published(revision)), later.comes_after(reported)
  claim later.bears_out(:published(revision))
}

// Rule 2. So does every edition that's ordered afterward.
pub proof fn later_editions_have_it(
  ordered: Cluster,
  accepted: Cluster,
  revision: Revision,
  order: Order,
  edition: List<Version>,
) {
  require ordered.bears_out(:published(revision)), ordered.has_just_taken(order)
  require every page in order.pages { 1 <= page <= ordered.servers.size }
  require accepted.comes_after(ordered), accepted.bears_out(:accepted(order, edition))
  claim every version in edition {
    if revision.covers(version.page) { version.shows(accepted.history.log, revision) }
  } by {
    before = ordered.servers[version.page - 1].current
    versions.still_shows(before, version, ordered.history.log, accepted.history.log, revision)
  }
}

// Rule 3. A revision that was reported as abandoned or refused is never in any version of a page.
pub proof fn stays_off_every_page(reported: Cluster, later: Cluster, revision: Revision) {
  require reported.bears_out(:abandoned(revision)) or reported.bears_out(:refused(revision))
  require later.comes_after(reported)
  claim every version: Version { not version.shows(later.history.log, revision) }
}

// Rule 4. Each page says just what its share of one log wrote. That log has only revisions that
// were submitted, and has none twice.
pub proof fn pages_follow_one_log(cluster: Cluster) {
  claim every server in cluster.servers { server.current.follows(cluster.history.log) }
  claim every revision in cluster.history.log { cluster.history.is_submitted(revision) }
  claim cluster.history.has_no_repeats()
}

// Half of rule 5. Once a revision is on one page, each of its other pages has it or is holding it.
// `let_servers_settle` shows that they can then apply it.
pub proof fn can_always_be_finished(cluster: Cluster, version: Version, revision: Revision) {
  require version.shows(cluster.history.log, revision)
  claim every server in cluster.servers {
    if revision.covers(server.page()) {
      server.current.shows(cluster.history.log, revision) or server.reserved_for == revision
    }
  } by {
    // The only committed revision that a page can lack is the one that it's reserved for.
    servers.shows_or_awaits(server, cluster.history, revision)
  }
}

// Rule 5. Each revision that got as far as a page was aborted, or is on all of its pages.
pub spec fn Cluster.has_nothing_half_done(self) -> Bool {
  every server in @servers {
    every id: RevisionId {
      if @history.reserved.has((id, server.page())) { @history.decisions.has(id) }
    }
      and every revision in @history.log {
        if revision.covers(server.page()) { server.current.shows(@history.log, revision) }
      }
  }
}

pub proof fn settled_once_free(cluster: Cluster) {
  require every server in cluster.servers { server.reserved_for is none }
  claim cluster.has_nothing_half_done()
}

// Rule 5. Each tick uses up one of these, and nothing gives one back. So a deciding page holds a
// revision for at most 20 of its ticks for each page that the revision covers.
pub proof fn no_decision_waits_forever(cluster: Cluster) {
  claim every server in cluster.servers {
    if server.reserved_for is some(revision) and revision.deciding_page() == server.page() {
      1 <= server.ticks_left() <= 20 * revision.correction.parts.size
    }
  }
}

// Rule 6. An edition has just the pages that were ordered, whichever ones its report names.
pub proof fn has_the_pages_ordered(
  ordered: Cluster,
  accepted: Cluster,
  order: Order,
  named: Order,
  edition: List<Version>,
) {
  require ordered.has_just_taken(order), named.id == order.id
  require accepted.comes_after(ordered), accepted.bears_out(:accepted(named, edition))
  claim edition.map(version => version.page) == order.pages
}

// Rule 6, and the same for revisions. A step only reports on work that was pending, which then
// isn't. It drops and changes no other work, so nothing is reported twice or ends without a report.
pub spec fn Cluster.accounts_for_work(self, before: Cluster, report: Report?) -> Bool {
  answered = messages.answered_order(report)
  reported = messages.reported_revision(report)
  @keeps_orders(before, besides: answered?.id.plant)
    and @keeps_revisions(before, besides: reported?.id.publisher)
    and if answered is some(order) {
      before.plants.get(order.id.plant - 1)?.pending == order
        and @plants.get(order.id.plant - 1)?.pending is none
    }
    and if reported is some(revision) {
      before.publishers.get(revision.id.publisher - 1)?.pending == revision
        and @publishers.get(revision.id.publisher - 1)?.pending is none
    }
}

// Each plant has the order that it had, and no more time for it.
pub spec fn Cluster.keeps_orders(self, before: Cluster, besides: PlantId?) -> Bool {
  @plants.size == before.plants.size and every index, plant in @plants {
    plant.id == besides or plant.keeps_order(before.plants[index])
  }
}

pub spec fn Cluster.keeps_revisions(self, before: Cluster, besides: PublisherId?) -> Bool {
  @publishers.size == before.publishers.size and every index, publisher in @publishers {
    publisher.id == besides or publisher.pending == before.publishers[index].pending
  }
}

// Rule 6. `tick` claims to use up one of these, and nothing gives one back. So an order is answered
// by its plant's 50th tick, however often the plant crashes.
pub proof fn no_order_waits_forever(cluster: Cluster) {
  claim every plant in cluster.plants {
    if plant.pending is not none { 1 <= plant.ticks_left() <= 50 }
  }
}

// Rule 8. A revision names the story's latest take on any page, and rewrites every page that the
// story has reached. It assumes that the story only gains pages, which is only tested.
pub proof fn replaces_the_whole_story(cluster: Cluster, index: Int) {
  spec log = cluster.history.log

  require 0 <= index < log.size

  spec correction = log[index].correction

  require versions.is_only_extended(log, correction.story)

  spec standing = versions.latest(log[..index], correction.story)
  claim if correction.after is :nothing { standing is none }
  claim if correction.after is :revision(id) { standing?.id == id }
  claim versions.never_shrinks(log, correction.story)

  versions.latest_of_covering(log[..index], log[index].home_page(), correction.story)
  versions.only_grows(log, correction.story)
}

// What this adds to rule 8: it's about what a page showed, and not just the log, and it doesn't
// assume that the story only gains pages. But it only covers the home page, and those that are
// always revised with it. There, the version that a revision replaces shows what it names.
pub proof fn lands_on_what_it_names(cluster: Cluster, replaced: Version, revision: Revision) {
  spec log = cluster.history.log

  require replaced.follows(log)
  require versions.covering(log, replaced.page).get(replaced.number) == revision
  require versions.is_revised_together(
    log,
    revision.correction.story,
    replaced.page,
    revision.home_page(),
  )

  claim replaced.has_base_of(revision.correction)

  versions.replaces_its_base(log, replaced, revision)
}

// The harm that rule 8 is there to stop. Of two editors who worked from one take, the second never
// overwrites the first.
pub proof fn no_take_is_built_on_twice(cluster: Cluster, first: Int, second: Int) {
  spec log = cluster.history.log

  require 0 <= first < second < log.size
  require log[first].correction.story == log[second].correction.story
  require log[first].home_page() == log[second].home_page()

  claim log[first].correction.after == :anything
    or log[first].correction.after != log[second].correction.after

  versions.has_moved_on(log[..second], first)
  versions.latest_is_in(
    versions.covering(log[..first], log[first].home_page()),
    log[first].correction.story,
  )
}

// Rule 9. A step only refuses a revision that's out and not committed, and whose story stands at
// something else or has outgrown it at that moment. Every method claims this.
pub spec fn Cluster.refuses_rightly(self, before: Cluster) -> Bool {
  every id: RevisionId {
    if @history.refused.has(id) and not before.history.refused.has(id) {
      before.history.submitted.get(id) is some(revision)
        and before.history.is_open_to_refusal(revision)
        and not versions.may_land(before.history.log, revision)
    }
  }
}

// Rule 12. A revision is only reported as abandoned if it has timed out, as `bears_out` says. That
// only happens on the last tick that its deciding page has for it. Every method claims this.
pub spec fn Cluster.times_out_rightly(self, before: Cluster) -> Bool {
  every id: RevisionId {
    if @history.timed_out.has(id) and not before.history.timed_out.has(id) {
      any server in before.servers { server.reserved_for?.id == id and server.ticks_left() == 1 }
    }
  }
}
