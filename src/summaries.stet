// Sums up the nights: with an outcome for each piece of a script's work, or with counts for a rush.
import ./messages { OrderId }
import ./narration
import ./revisions { RevisionId }
import ./scripts { Step, Work }
import ./simulations { Event }
import ./versions { Version }

pub trait Summary {
  add(edit self, event: Event)

  // Whether each night has lines of its own.
  is_nightly(self) -> Bool

  // Returns those lines, once the night has closed.
  end_night(edit self) -> List<Text>

  // These come after the last night.
  closing_lines(self) -> List<Text>
}

// What became of each piece of a script's work tonight.
pub type Outcomes {
  work: List<Work>,
  revisions: Map<RevisionId, Text> = Map(),
  editions: Map<OrderId, List<Version>?> = Map(),  // It's none for an order that failed.
}

pub fn Outcomes.new(script: [Step]) -> Outcomes {
  Outcomes { work: script.filter_map(step => if step is :work(work) { work } else { none }) }
}

pub Outcomes is Summary {
  fn add(edit self, event: Event) {
    match event {
      :reported(:published(revision)) => @revisions[revision.id] = "published"
      :reported(:abandoned(revision)) => @revisions[revision.id] = "abandoned"
      :reported(:refused(revision)) => @revisions[revision.id] = "refused"
      :orphaned(revision, true) => @revisions[revision.id] = "orphan finished"
      :orphaned(revision, false) => @revisions[revision.id] = "orphan abandoned"
      :reported(:accepted(order, edition)) => @editions[order.id] = some(edition)
      :reported(:failed(order)) => @editions[order.id] = none
      else => {}
    }
  }

  fn is_nightly(self) -> Bool { true }

  // By now every order has been answered, and every revision that went out has been reported or
  // orphaned.
  fn end_night(edit self) -> List<Text> {
    var lines = List<Text>()
    for work in @work {
      match work {
        :correct(revision) =>
          lines.push("{revision.id} {@revisions.get(revision.id) else "unsent"}")
        :order(order) => if @editions[order.id] is some(edition) {
          lines.push("{order.id} accepted")
          lines.append(narration.edition_lines(edition))
        } else {
          lines.push("{order.id} failed")
        }
      }
    }

    @revisions.clear()
    @editions.clear()
    lines
  }

  fn closing_lines(self) -> List<Text> { [] }
}

// Counts what happened on all of the nights together.
pub type Tally {
  published: Int = 0,
  abandoned: Int = 0,
  orphans_finished: Int = 0,
  orphans_abandoned: Int = 0,
  accepted: Int = 0,
  failed: Int = 0,
  refetches: Int = 0,
  sent: Int = 0,
  lost: Int = 0,
  repeated: Int = 0,
  crashes: Int = 0,
}

pub fn Tally.new() -> Tally { Tally {} }

pub Tally is Summary {
  fn add(edit self, event: Event) {
    match event {
      :reported(:published(_)) => @published += 1
      :reported(:abandoned(_)) => @abandoned += 1
      :reported(:accepted(_, _)) => @accepted += 1
      :reported(:failed(_)) => @failed += 1
      :orphaned(_, true) => @orphans_finished += 1
      :orphaned(_, false) => @orphans_abandoned += 1
      :sent(message, copies) => {
        @sent += 1
        if copies == 0 { @lost += 1 }
        if copies > 1 { @repeated += 1 }
        if message is :to_server(_, :fetch(_, :after(_))) { @refetches += 1 }
      }
      :crashed(_) => @crashes += 1
      :reported(:refused(_)) => {}  // No made-up correction names what it follows.
      :submitted(_)
        | :ordered(_)
        | :delivered(_)
        | :restarted(_)
        | :cut(_, _)
        | :mended(_, _)
        | :calmed => {}
    }
  }

  fn is_nightly(self) -> Bool { false }
  fn end_night(edit self) -> List<Text> { [] }

  fn closing_lines(self) -> List<Text> {
    var lines: List<Text> = ["revisions  {@published} published, {@abandoned} abandoned"]
    if @orphans_finished + @orphans_abandoned > 0 {
      lines.push("orphans    {@orphans_finished} finished, {@orphans_abandoned} abandoned")
    }

    lines + [
      "editions   {@accepted} accepted, {@failed} failed, {@refetches} requests for a page that was behind",
      "messages   {@sent} sent, {@lost} lost, {@repeated} repeated",
      "crashes    {@crashes}",
    ]
  }
}
