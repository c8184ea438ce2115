// What one agent knows about one round. Agents gossip whole ledgers. A ledger only gains facts or
// newer results, so it doesn't matter if gossip is repeated or arrives out of order.
import ./damage { Tick }
import ./topology { AgentId, ProbeId, Topology }

// A probe whose report hasn't arrived stays `requested`, however long that takes.
pub type Status = unasked | requested | passed | failed

// How many ticks of the round go by before a failed probe is run again. Rechecks are on just when
// there is one, so code that needs to know is given a `recheck: Interval?`.
pub type Interval = Int where 1 <= it <= damage.max_tick

// Which run of a probe gave its result. It means nothing until the probe has one.
pub data Stamp { tick: Tick = 0, is_recheck: Bool = false }

// Without rechecks a probe has just one run, so no stamps are kept: they'd only make the gossip
// many times larger. With rechecks, gossip that's on its way shares them until they change.
pub type Ledger {
  pub readonly round: Int,
  pub readonly recheck: Interval?,
  pub readonly statuses: List<Status>,  // by probe
  pub readonly stamps: Frozen<List<Stamp>>,  // by probe
  pub readonly has_heard: List<Bool>,  // by agent: whether its gossip got here, even second hand
}
  claim @stamps.size == if @recheck is none { 0 } else { @statuses.size }

// Every agent knows that the routine checks are due, so they start out as requested.
pub fn Ledger.new(
  topology: Topology,
  keeper: AgentId,
  round: Int,
  recheck: Interval? = none,
) -> Ledger {
  // Nothing carries over from an earlier round.
  claim result.round == round and result.statuses.size == topology.probes.size
  claim every status in result.statuses { status is :unasked | :requested }
  claim result.recheck == recheck

  Ledger {
    round,
    recheck,
    statuses: topology.probes.map(probe => if probe.is_routine {
      Status.requested
    } else {
      :unasked
    }),
    stamps: Frozen.of(
      List.filled(if recheck is none { 0 } else { topology.probes.size }, Stamp {})
    ),
    has_heard: List.filled_by(topology.agents.size, agent => agent == keeper),
  }
}

// Whether two lists hold the same results, whatever they say about requests.
pub spec fn same_results(before: [Status], after: [Status]) -> Bool {
  before.size == after.size and every probe in 0..before.size {
    (before[probe] is :passed) == (after[probe] is :passed)
      and (before[probe] is :failed) == (after[probe] is :failed)
  }
}

// It's for the same round and the same probes, and has the same rechecks.
pub spec fn Ledger.continues(self, before: Ledger) -> Bool {
  @round == before.round and @recheck == before.recheck and @statuses.size == before.statuses.size
}

pub fn Ledger.request(edit self, probe: ProbeId) {
  claim same_results(old @statuses, @statuses) and @stamps == old @stamps and @continues(old self)
  claim every id in 0..@statuses.size {
    before = (old @statuses)[id]
    @statuses[id] == if id == probe and before is :unasked { Status.requested } else { before }
  }

  if @statuses[probe] is :unasked { @statuses[probe] = :requested }
}

// Whether they say the same of this probe, down to the run that its result came from.
pub spec fn Ledger.agrees_with(self, other: Ledger, probe: Int) -> Bool {
  @statuses.get(probe) == other.statuses.get(probe)
    and @stamps.get(probe) == other.stamps.get(probe)
}

// It has a result of this probe, and the other has none, or one from an earlier tick.
pub spec fn Ledger.is_ahead_of(self, other: Ledger, probe: Int) -> Bool {
  @statuses.get(probe) is some(:passed | :failed)
    and if other.statuses.get(probe) is some(:passed | :failed) {
      @stamps.get(probe) is some(mine)
        and other.stamps.get(probe) is some(theirs)
        and mine.tick > theirs.tick
    }
}

// Notes the result of a probe that the ledger's keeper ran. A probe runs once when it's requested,
// and is only run again while it stands failed.
pub fn Ledger.record(edit self, probe: ProbeId, has_passed: Bool, stamp: Stamp) {
  require probe < @statuses.size
  require @statuses[probe] == if stamp.is_recheck { Status.failed } else { Status.requested }
  claim @continues(old self)
  claim @statuses[probe] == if has_passed { Status.passed } else { Status.failed }
  claim if @recheck is not none { @stamps[probe] == stamp }
  claim every other in 0..@statuses.size {
    if other != probe { @agrees_with(old self, other) }
  }

  @statuses[probe] = if has_passed { :passed } else { :failed }
  if @recheck is not none {
    @stamps.edit_value(stamps => { stamps[probe] = stamp })
  }
}

// Adds what another agent knows, and returns whether any of it was news to plan by. That a probe
// has failed once more isn't.
pub fn Ledger.merge(edit self, other: Ledger) -> Bool {
  require other.statuses.size == @statuses.size, other.has_heard.size == @has_heard.size
  require other.recheck == @recheck
  claim @continues(old self)

  // Gossip from another round changes nothing.
  claim if other.round != @round { identical(self, old self) }

  // No result is made up.
  claim every probe in 0..@statuses.size {
    @statuses[probe] == (old @statuses)[probe] or @statuses[probe] == other.statuses[probe]
  }

  // A result that arrives in its own round is kept, with its tick, if it's the first or a newer
  // one. Nothing else makes the ledger forget a result.
  claim every probe in 0..@statuses.size {
    if other.round == @round and other.is_ahead_of(old self, probe) {
      @agrees_with(other, probe)
    } else if (old @statuses)[probe] is :passed | :failed {
      @agrees_with(old self, probe)
    }
  }

  if other.round != @round { return false }

  // Both ways go by `supersedes`. They're kept apart for speed, as this runs for every probe in
  // every message: one loop for both made a large round a tenth slower, or worse.
  var is_news = if @recheck is none { @take_statuses(other) } else { @take_runs(other) }
  for agent, was_heard in other.has_heard {
    if was_heard and not @has_heard[agent] {
      @has_heard[agent] = true
      is_news = true
    }
  }

  is_news
}

// Whether their word on a probe replaces mine.
table supersedes(theirs: Status, mine: Status, is_from_later_tick: Bool) -> Bool {
  :requested         | :unasked               | _    => true
  :passed or :failed | :unasked or :requested | _    => true
  :passed or :failed | :passed or :failed     | true => true
  _                  | _                      | _    => false
}

// Without rechecks, a probe has no later run. Returns whether a status changed.
fn Ledger.take_statuses(edit self, other: Ledger) -> Bool {
  var has_changed = false
  for probe, theirs in other.statuses {
    if not supersedes(theirs, @statuses[probe], is_from_later_tick: false) { continue }
    @statuses[probe] = theirs
    has_changed = true
  }

  has_changed
}

// With rechecks, a result comes with its stamp. Returns whether a status changed.
fn Ledger.take_runs(edit self, other: Ledger) -> Bool {
  var has_changed = false
  for probe, stamp in other.stamps {
    (theirs, mine) = (other.statuses[probe], @statuses[probe])
    is_later = stamp.tick > @stamps[probe].tick
    if theirs == mine and not is_later { continue }  // This is the usual case, and quick to test.
    if not supersedes(theirs, mine, is_later) { continue }
    if theirs != mine { has_changed = true }
    @statuses[probe] = theirs
    if theirs is :passed | :failed {
      @stamps.edit_value(stamps => { stamps[probe] = stamp })
    }
  }

  has_changed
}
