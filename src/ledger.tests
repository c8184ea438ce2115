import ./topology { Probe }

// Two agents, each with a routine check and a spare probe.
fn two_agents() -> Topology {
  probes = List.filled_by(4, id => Probe {
    name: "p{id}",
    owner: id / 2,
    links: [0],
    start: id / 2,
    end: 1 - id / 2,
    is_routine: id % 2 == 0,
  })

  Topology { agents: [0, 1], probes }
}

test "a round starts with its routine checks requested, and no results" {
  ledger = Ledger.new(two_agents(), 1, 7)
  expect ledger.statuses == [:requested, :unasked, :requested, :unasked]
  expect ledger.has_heard == [false, true]
}

test "gossip carries results, requests and who has been heard, and is only news once" {
  var mine = Ledger.new(two_agents(), 0, 1), theirs = Ledger.new(two_agents(), 1, 1)
  mine.record(0, true, Stamp {})
  theirs.record(2, false, Stamp {})
  theirs.request(1)

  expect mine.merge(theirs)
  expect mine.statuses == [:passed, :requested, :failed, :unasked]
  expect mine.has_heard == [true, true]
  expect not mine.merge(theirs)

  expect theirs.merge(mine)
  expect theirs == mine
}

test "asking again doesn't erase a result" {
  var ledger = Ledger.new(two_agents(), 0, 1)
  ledger.record(0, false, Stamp {})
  ledger.request(0)
  expect ledger.statuses[0] == :failed
}

test "gossip from an earlier or a later round is ignored" {
  var mine = Ledger.new(two_agents(), 0, 2), theirs = Ledger.new(two_agents(), 1, each(1, 3))
  theirs.record(2, false, Stamp {})

  expect not mine.merge(theirs)
  expect mine == Ledger.new(two_agents(), 0, 2)
}

fn with_rechecks(keeper: AgentId) -> Ledger { Ledger(two_agents(), keeper, 1, recheck: 10) }

// Agent 0's ledger after each run of its check, which fails twice and then passes.
fn three_runs() -> List<Ledger> {
  var ledger = with_rechecks(0), versions = List<Ledger>()
  for at, has_passed in [false, false, true] {
    ledger.record(0, has_passed, Stamp { tick: 10 * at, is_recheck: at > 0 })
    versions.push(ledger)
  }

  versions
}

test "the latest result is kept with its tick, in whatever order the gossip comes" {
  versions = three_runs()
  var mine = with_rechecks(1), latest = 0
  for at in [each(0..3), each(0..3), each(0..3)] {
    _ = mine.merge(versions[at])
    latest = max(latest, at)
    expect mine.statuses[0] == if latest == 2 { Status.passed } else { Status.failed }
    expect mine.stamps[0] == Stamp { tick: 10 * latest, is_recheck: latest > 0 }
  }
}

test "a recheck is only news if it passed" {
  var mine = with_rechecks(1)
  expect three_runs().map(version => mine.merge(version)) == [true, false, true]
}

test "a first result from tick 0 isn't mistaken for none, or none for a result" {
  var mine = with_rechecks(1)
  mine.record(2, false, Stamp {})
  _ = mine.merge(three_runs()[0])
  expect mine.statuses == [:failed, :unasked, :failed, :unasked]
}
