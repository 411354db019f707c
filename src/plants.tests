import ./samples { page_after, revision }

const first = Order { id: OrderId { plant: 1, number: 1 }, pages: [1, 4] }

// The page after this many corrections to a story that runs from page 1 to page 4.
fn version(page: Page, count: Int) -> Version {
  page_after(page, List.filled_by(count, index => revision(1, index + 1, "flood", [1, 4])))
}

fn fetch(page: Page, wanted: Wanted) -> Message { :to_server(page, :fetch(first.id, wanted)) }

fn started() -> Plant {
  var plant = Plant(1)
  expect plant.order([1, 4]) == Output { messages: [fetch(1, :newest), fetch(4, :newest)] }
  plant
}

test "a matching set is accepted once, with its pages as they were ordered" {
  var plant = started()
  expect plant.receive(first.id, version(4, 1)) == Output {}
  expect plant.receive(first.id, version(1, 1))
    == Output { report: :accepted(first, [version(1, 1), version(4, 1)]) }
  expect plant.receive(first.id, version(1, 1)) == Output {} and plant.tick() == Output {}
}

test "a page that's behind is fetched again until it matches" {
  var plant = started()
  _ = plant.receive(first.id, version(4, 0))
  expect plant.receive(first.id, version(1, 2)) == Output { messages: [fetch(4, :after(0))] }
  expect plant.receive(first.id, version(4, 0)) == Output {}
  expect plant.receive(first.id, version(1, 3)) == Output {}
  expect plant.receive(first.id, version(4, 1)) == Output { messages: [fetch(4, :after(1))] }
  expect plant.receive(first.id, version(4, 2))
    == Output { report: :accepted(first, [version(1, 2), version(4, 2)]) }
}

test "if the matching version has been cleaned up, the other page moves forward" {
  var plant = started()
  _ = plant.receive(first.id, version(4, 0))
  _ = plant.receive(first.id, version(1, 1))
  expect plant.receive(first.id, version(4, 12)) == Output { messages: [fetch(1, :after(1))] }
}

test "it retries and then reports failure, and late replies don't count for the next order" {
  var plant = started()
  _ = plant.receive(first.id, version(1, 0))
  for _ in 1..50 {
    expect plant.tick() == Output { messages: [fetch(4, :newest)] }
  }

  expect plant.tick() == Output { report: :failed(first) }

  plant.restart()
  _ = plant.order([4])
  expect plant.receive(first.id, version(4, 0)) == Output {}
}

test "after a crash, it starts its order over" {
  var plant = started()
  _ = plant.receive(first.id, version(1, 0))
  plant.restart()
  expect plant.tick() == Output { messages: [fetch(1, :newest), fetch(4, :newest)] }
}

test "crashes don't put off its report of failure" {
  var plant = started()
  for _ in 1..50 {
    expect plant.tick().report is none
    plant.restart()
  }

  expect plant.tick() == Output { report: :failed(first) }
}
