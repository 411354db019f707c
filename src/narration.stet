// Turns a night's events into lines for people to read.
import ./audits { Violation }
import ./clusters { Node }
import ./messages { Message, Report, Request }
import ./simulations { Event, Stall }
import ./versions { Version }

pub fn trace_line(time: Duration, event: Event) -> Text {
  "{(time.ms() / 1000).text().pad_start(4)}.{(time.ms() % 1000).zero_pad(3)}  {describe(event)}"
}

fn describe(event: Event) -> Text {
  match event {
    :submitted(revision) => {
      "publisher {revision.id.publisher} sends out {revision.id}: "
        + "{revision.correction.story} on pages {revision.pages()}"
    }
    :ordered(order) => "plant {order.id.plant} orders {order.id}: pages {order.pages}"
    :reported(report) => describe_report(report)
    :sent(message, copies) => {
      fate = match copies {
        0 => "lost"
        1 => "sent"
        else => "sent twice"
      }

      "  {fate}: {describe_message(message)}"
    }
    :delivered(message) => "  delivered: {describe_message(message)}"
    :crashed(node) => "{name(node)} crashes"
    :restarted(node) => "{name(node)} restarts"
    :cut(a, b) => "the link between {name(a)} and {name(b)} is cut"
    :mended(a, b) => "the link between {name(a)} and {name(b)} is mended"
    :calmed => "the rush is over, and the faults stop"
    :orphaned(revision, was_finished) => {
      "{revision.id} lost its publisher, and was {if was_finished { "finished" } else { "abandoned" }}"
    }
  }
}

fn describe_report(report: Report) -> Text {
  match report {
    :published(revision) => "publisher {revision.id.publisher} reports {revision.id} published"
    :abandoned(revision) => "publisher {revision.id.publisher} reports {revision.id} abandoned"
    :refused(revision) => "publisher {revision.id.publisher} reports {revision.id} refused"
    :accepted(order, edition) => {
      "plant {order.id.plant} accepts {order.id}: {edition.map(label).join(", ")}"
    }
    :failed(order) => "plant {order.id.plant} reports {order.id} failed"
  }
}

fn describe_message(message: Message) -> Text {
  content = match message {
    :to_server(_, request) => describe_request(request)
    :to_publisher(answer) => "{answer.id} is {answer.status.name} on page {answer.page}"
    :to_plant(order, version) => "{label(version)} for {order}"
  }

  "to {name(clusters.recipient(message))}, {content}"
}

fn describe_request(request: Request) -> Text {
  match request {
    :prepare(revision) => "prepare {revision.id}"
    :commit(id) => "commit {id}"
    :abandon(id) => "abandon {id}"
    :refuse(id) => "refuse {id}"
    :ask(id, asker) => "server {asker} asks about {id}"
    :fetch(order, :newest) => "fetch the newest version for {order}"
    :fetch(order, :after(number)) => "fetch the version after v{number} for {order}"
  }
}

fn label(version: Version) -> Text { "page {version.page} v{version.number}" }

fn name(node: Node) -> Text {
  match node {
    :server(page) => "server {page}"
    :publisher(id) => "publisher {id}"
    :plant(id) => "plant {id}"
  }
}

pub fn edition_lines(edition: [Version]) -> List<Text> {
  var lines = List<Text>()
  for version in edition {
    lines.push("  {label(version)}")
    for story in version.stories.keys().sorted() {
      lines.push("    {story}: {version.stories[story].text}")
    }
  }

  lines
}

pub fn describe_violation(violation: Violation) -> Text {
  match violation {
    :torn(order, id) => "{order} was accepted with only part of {id}"
    :stale(order, id) => "{order} was accepted without {id}, which was published before it"
    :wrong_pages(order) => "{order} was answered with the wrong pages"
    :not_ordered(order) => "{order} was answered twice, or never placed"
    :unanswered(order) => "{order} was never answered"
    :wrong_text(page) => "page {page} doesn't say what its revisions wrote"
    :incomplete(id) => "{id} is missing from one of its pages"
    :abandoned_but_shown(id) => "{id} was reported as abandoned, but is on a page"
    :reported_twice(id) => "{id} was reported twice"
    :out_of_order(a, b) => "two pages took {a} and {b} in opposite orders"
    :wrong_base(id) => "{id} landed on something other than what it names"
    :left_behind(id, page) => "{id} left its story's old text on page {page}"
    :refused_but_shown(id) => "{id} was reported as refused, but is on a page"
    :wrongly_refused(id) => "{id} was refused, though its story stood at what it names"
  }
}

pub table describe_stall(stall: Stall) -> Str {
  :never_settled     => "the cluster didn't settle once the faults had stopped"
  :last_order_failed => "a plant couldn't get the paper once the cluster had settled"
}
