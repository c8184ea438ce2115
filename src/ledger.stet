// What one agent knows about one round. Agents gossip whole ledgers. A ledger only gains facts, so
// it doesn't matter if gossip is repeated or arrives out of order.
import ./topology { AgentId, ProbeId, Topology }

// A probe whose report hasn't arrived stays `requested`, however long that takes.
pub type Status = unasked | requested | passed | failed

pub type Ledger {
  pub readonly round: Int,
  pub readonly statuses: List<Status>,  // by probe
  pub readonly has_heard: List<Bool>,   // by agent: whether its gossip got here, even second hand
}

// Every agent knows that the routine checks are due, so they start out as requested.
pub fn Ledger.new(topology: Topology, keeper: AgentId, round: Int) -> Ledger {
  // Nothing carries over from an earlier round.
  claim result.round == round and result.statuses.size == topology.probes.size
  claim every status in result.statuses { status is :unasked | :requested }

  Ledger {
    round,
    statuses: topology.probes.map(probe => if probe.is_routine {
      Status.requested
    } else {
      :unasked
    }),
    has_heard: List.filled_by(topology.agents.size, agent => agent == keeper),
  }
}

// Whether two lists hold the same results, whatever they say about requests.
pub spec fn same_results(before: [Status], after: [Status]) -> Bool {
  before.size == after.size and every probe in 0..before.size {
    (before[probe] is :passed) == (after[probe] is :passed)
      and (before[probe] is :failed) == (after[probe] is :failed)
  }
}

pub fn Ledger.request(edit self, probe: ProbeId) {
  claim same_results(old @statuses, @statuses) and @round == old @round
  claim every id in 0..@statuses.size {
    before = (old @statuses)[id]
    @statuses[id] == if id == probe and before is :unasked { Status.requested } else { before }
  }

  if @statuses[probe] is :unasked { @statuses[probe] = :requested }
}

// Notes the result of a probe that the ledger's keeper ran. Each probe runs at most once a round,
// so two ledgers never hold different results for it.
pub fn Ledger.record(edit self, probe: ProbeId, has_passed: Bool) {
  require probe < @statuses.size and @statuses[probe] is :requested
  claim @statuses.size == old @statuses.size and @round == old @round
  claim @statuses[probe] == if has_passed { Status.passed } else { Status.failed }
  claim every other in 0..@statuses.size {
    if other != probe { @statuses[other] == (old @statuses)[other] }
  }

  @statuses[probe] = if has_passed { :passed } else { :failed }
}

// Adds what another agent knows, and returns whether any of it was news.
pub fn Ledger.merge(edit self, other: Ledger) -> Bool {
  require other.statuses.size == @statuses.size, other.has_heard.size == @has_heard.size
  claim @statuses.size == old @statuses.size and @round == old @round

  // Gossip from another round changes nothing.
  claim if other.round != @round { identical(self, old self) }

  // No result is made up.
  claim every probe in 0..@statuses.size {
    @statuses[probe] == (old @statuses)[probe] or @statuses[probe] == other.statuses[probe]
  }

  // No result is forgotten, and one that arrives in its own round is kept.
  claim every probe in 0..@statuses.size {
    if (old @statuses)[probe] is :passed | :failed {
      @statuses[probe] == (old @statuses)[probe]
    } else if other.round == @round and other.statuses[probe] is :passed | :failed {
      @statuses[probe] == other.statuses[probe]
    }
  }

  if other.round != @round { return false }

  var is_news = false
  for probe, theirs in other.statuses {
    if supersedes(theirs, @statuses[probe]) {
      @statuses[probe] = theirs
      is_news = true
    }
  }

  for agent, was_heard in other.has_heard {
    if was_heard and not @has_heard[agent] {
      @has_heard[agent] = true
      is_news = true
    }
  }

  is_news
}

table supersedes(theirs: Status, mine: Status) -> Bool {
  :passed or :failed | :unasked or :requested => true
  :requested         | :unasked               => true
  _                  | _                      => false
}
