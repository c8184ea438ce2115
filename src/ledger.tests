import ./topology { Probe }

// Two agents, each with a routine check and a spare probe.
fn two_agents() -> Topology {
  probes = List.filled_by(4, id => Probe {
    name: "p{id}",
    owner: id / 2,
    links: [0],
    is_routine: id % 2 == 0,
  })

  Topology { agents: [0, 1], probes }
}

test "a round starts with its routine checks requested, and no results" {
  ledger = Ledger.new(two_agents(), 1, 7)
  expect ledger.statuses == [:requested, :unasked, :requested, :unasked]
  expect ledger.has_heard == [false, true]
}

test "gossip carries results, requests and who has been heard, and is only news once" {
  var mine = Ledger.new(two_agents(), 0, 1), theirs = Ledger.new(two_agents(), 1, 1)
  mine.record(0, true)
  theirs.record(2, false)
  theirs.request(1)

  expect mine.merge(theirs)
  expect mine.statuses == [:passed, :requested, :failed, :unasked]
  expect mine.has_heard == [true, true]
  expect not mine.merge(theirs)

  expect theirs.merge(mine)
  expect theirs == mine
}

test "asking again doesn't erase a result" {
  var ledger = Ledger.new(two_agents(), 0, 1)
  ledger.record(0, false)
  ledger.request(0)
  expect ledger.statuses[0] == :failed
}

test "gossip from an earlier or a later round is ignored" {
  var mine = Ledger.new(two_agents(), 0, 2), theirs = Ledger.new(two_agents(), 1, each(1, 3))
  theirs.record(2, false)

  expect not mine.merge(theirs)
  expect mine == Ledger.new(two_agents(), 0, 2)
}
