import ./messages { OrderId }
import ./revisions { RevisionId }
import ./samples { budget, flood, page_after }

const order = OrderId { plant: 2, number: 5 }
const id = RevisionId { publisher: 1, number: 3 }
const other = RevisionId { publisher: 2, number: 1 }

test describe_violation {
  :torn(order, id)         => "o2.5 was accepted with only part of r1.3"
  :stale(order, id)        => "o2.5 was accepted without r1.3, which was published before it"
  :wrong_pages(order)      => "o2.5 was answered with the wrong pages"
  :not_ordered(order)      => "o2.5 was answered twice, or never placed"
  :unanswered(order)       => "o2.5 was never answered"
  :wrong_text(4)           => "page 4 doesn't say what its revisions wrote"
  :incomplete(id)          => "r1.3 is missing from one of its pages"
  :abandoned_but_shown(id) => "r1.3 was reported as abandoned, but is on a page"
  :reported_twice(id)      => "r1.3 was reported twice"
  :out_of_order(id, other) => "two pages took r1.3 and r2.1 in opposite orders"
  :wrong_base(id)          => "r1.3 landed on something other than what it names"
  :left_behind(id, 6)      => "r1.3 left its story's old text on page 6"
  :refused_but_shown(id)   => "r1.3 was reported as refused, but is on a page"
  :wrongly_refused(id)     => "r1.3 was refused, though its story stood at what it names"
}

test "an edition is printed with each page's own text, and its stories in order" {
  log = [flood(), budget()]
  expect edition_lines([page_after(1, log), page_after(4, log)])
    == ["  page 1 v2", "    budget: r2.1", "    flood: r1.1", "  page 4 v1", "    flood: r1.1"]
}
