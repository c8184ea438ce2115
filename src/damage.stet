// What's really wrong with the simulated network in a round. No agent sees this.
import ./topology { AgentId, LinkId, ProbeId, Topology }

pub const max_tick = 1 << 32  // It only keeps sums of ticks from overflowing.

// Counts from 0 in each round.
pub type Tick = Int where 0 <= it <= max_tick

pub type Trouble =
  | down(LinkId)      // It carries neither probes nor gossip.
  | stopped(AgentId)  // It runs no probes, and neither sends nor receives gossip.
  | blocked(ProbeId)  // It fails even if its links work, as it would behind a bad firewall rule.

// It begins at the tick `from`, and is over by the tick `until`, or else lasts out the round.
pub data Outage { trouble: Trouble, from: Tick = 0, until: Tick? = none }

pub type Percent = Int where 0 <= it <= 100

pub data Conditions {
  outages: List<Outage> = [],
  loss: Percent = 0,  // of the gossip whose route works
  delay: Tick = 0,    // the most extra ticks that gossip may take
}

// What's wrong in one tick.
pub type Damage { pub readonly troubles: Set<Trouble> }

// Whether the scenario says that this is wrong in this tick.
pub spec fn Conditions.has(self, trouble: Trouble, now: Int) -> Bool {
  any outage in @outages {
    outage.trouble == trouble and outage.from <= now and if outage.until is some(end) { now < end }
  }
}

pub fn Conditions.at(self, now: Tick) -> Damage {
  claim every trouble: Trouble { result.troubles.has(trouble) == @has(trouble, now) }

  current =
    @outages.filter(outage => outage.from <= now and not (outage.until is some(end) and end <= now))
  Damage { troubles: Set.of(current.map(outage => outage.trouble)) }
}

pub fn Damage.is_down(self, link: LinkId) -> Bool { @troubles.has(:down(link)) }

pub fn Damage.is_stopped(self, agent: AgentId) -> Bool { @troubles.has(:stopped(agent)) }

// Just these links are down, for the whole round, and no probe is blocked. Agents may still stop,
// and gossip may be lost or late.
pub spec fn Conditions.are_steady(self, down: [LinkId]) -> Bool {
  (every link in down {
    any outage in @outages { outage.trouble == :down(link) }
  })
    and every outage in @outages {
      match outage.trouble {
        :down(link) => down.has(link) and outage.from == 0 and outage.until is none
        :stopped(_) => true
        :blocked(_) => false
      }
    }
}

// Links only go down at tick 0, and no probe is blocked. They may come back at any time, agents may
// stop, and gossip may be lost or late.
pub spec fn Conditions.only_improve(self) -> Bool {
  every outage in @outages {
    match outage.trouble {
      :down(_) => outage.from == 0
      :stopped(_) => true
      :blocked(_) => false
    }
  }
}

pub spec fn Conditions.would_fail(self, path: [LinkId], probe: ProbeId, now: Int) -> Bool {
  @has(:blocked(probe), now) or any link in path { @has(:down(link), now) }
}

pub spec fn Damage.would_fail(self, path: [LinkId], probe: ProbeId) -> Bool {
  @troubles.has(:blocked(probe)) or any link in path { @troubles.has(:down(link)) }
}

pub fn Damage.lets_pass(self, topology: Topology, probe: ProbeId) -> Bool {
  not @troubles.has(:blocked(probe))
    and not topology.probes[probe].links.any(link => @is_down(link))
}
