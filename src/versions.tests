import ./samples { Spread, budget, flood, next_flood, page_after, revision }

fn behind(set: [Version]) -> List<Page> {
  pages_behind(Map.of(set, version => (version.page, version))).keys().sorted()
}

test "a revision replaces its own story, and leaves the others" {
  front = page_after(1, [flood(), budget(), next_flood()])
  expect front.number == 3
  expect front.stories == Map.of_pairs([
    (
      "flood",
      Take {
        source: RevisionId { publisher: 1, number: 2 },
        text: Frozen.of("r1.2"),
        page_count: 2,
      },
    ),
    (
      "budget",
      Take {
        source: RevisionId { publisher: 2, number: 1 },
        text: Frozen.of("r2.1"),
        page_count: 2,
      },
    ),
  ])
}

test "a new opening doesn't match an old continuation, nor an old opening a new one" {
  expect behind([page_after(1, [flood()]), page_after(4, [])]) == [4]
  expect behind([page_after(1, []), page_after(4, [flood()])]) == [1]
  expect behind([page_after(1, [flood()]), page_after(4, [flood()])]) == []
  expect behind([page_after(1, []), page_after(4, [])]) == []
}

test "a later revision of the front page doesn't hide a half-applied one" {
  expect behind([page_after(1, [flood(), budget()]), page_after(2, [budget()]), page_after(4, [])])
    == [4]
}

test "a page that isn't in the set holds nothing up" {
  expect behind([page_after(1, [flood()]), page_after(2, [])]) == []
  expect behind([]) == []
}

test "a page is behind just when it lacks a revision that another page has" (
  spreads: List<Spread>,
  cuts: [u8; 3],
) {
  var log = List<Revision>()
  for index, spread in spreads { log.push(revision(1, index + 1, "flood", spread.pages)) }
  pages: List<Page> = [1, 2, 3]
  applied = pages.map(page => {
    log[..Int(cuts[page - 1]) % (log.size + 1)].filter(entry => entry.covers(page))
  })

  lacking = pages.filter(page => applied.any(other => {
    other.any(entry => entry.covers(page) and not applied[page - 1].has(entry))
  }))

  expect behind(pages.map(page => page_after(page, applied[page - 1]))) == lacking
}
