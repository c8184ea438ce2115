// Runs the agents on the simulated network, a tick at a time. The same seed gives the same run.
import random
import ./agent { Agent }
import ./confirmations { are_true_to_their_ticks }
import ./damage { Conditions, Damage, Tick }
import ./diagnosis { are_faithful }
import ./ledger { Interval, Ledger, Stamp }
import ./network { Message, Network }
import ./plans { Plans }
import ./topology { AgentId, LinkId, ProbeId, Topology }

pub type RoundLength = Int where 1 <= it <= damage.max_tick

pub data Run { probe: ProbeId, tick: Tick, has_passed: Bool }

// They're only counted, since a long round can have any number. The list is just for the claims.
pub data Rechecks { passed: Int = 0, failed: Int = 0, runs: ProofOnly<List<Run>> = proof_only([]) }

// What really happened in a round. No agent knows all of it.
pub data Record {
  runs: List<Run> = [],  // each probe's first
  rechecks: Rechecks = Rechecks {},
  sent: Int = 0,   // gossip messages
  lost: Int = 0,   // on the way, or because the receiver was stopped
  stale: Int = 0,  // those that arrived from an earlier round
}

pub data Round {
  number: Int,
  conditions: Conditions,
  recheck: Interval?,
  record: Record,
  running: List<Agent>,    // as they are after the last tick
  stopped: List<AgentId>,  // in the last tick, so they give no diagnosis
}

pub type Simulation {
  topology: read Topology,
  length: RoundLength,
  recheck: Interval?,
  network: Network,
  rng: random.Rng,
  round: Int = 0,
}
  // No gossip is from a later round, so a new round can't take any for its own.
  claim every gossip: Ledger {
    if @network.carries(gossip) { gossip.round <= @round }
  }

// Each result is that of a run, and its stamp says which.
spec fn is_backed(ledger: Ledger, firsts: [Run], reruns: [Run]) -> Bool {
  every id in 0..ledger.statuses.size {
    if ledger.statuses[id] is :passed | :failed {
      if ledger.stamps.get(id)?.is_recheck == true {
        any run in reruns { holds(ledger, id, run) }
      } else {
        any run in firsts { holds(ledger, id, run) }
      }
    }
  }
}

spec fn holds(ledger: Ledger, id: Int, run: Run) -> Bool {
  run.probe == id
    and run.has_passed == (ledger.statuses.get(id) is some(:passed))
    and if ledger.stamps.get(id) is some(stamp) { stamp.tick == run.tick }
}

// Each run gave the result that the damage in its tick called for.
spec fn are_real(runs: [Run], topology: Topology, conditions: Conditions) -> Bool {
  every run in runs {
    topology.probes.get(run.probe) is some(probe)
      and run.has_passed != conditions.would_fail(probe.links, run.probe, run.tick)
  }
}

spec fn Record.is_real(self, topology: Topology, conditions: Conditions) -> Bool {
  are_real(@runs, topology, conditions) and are_real(@rechecks.runs, topology, conditions)
}

spec fn Record.has_same_runs(self, other: Record) -> Bool {
  @runs == other.runs and @rechecks.runs == other.rechecks.runs
}

// The later list has all of the earlier one's runs, and any others were made in this tick.
spec fn Simulation.adds_runs(self, before: [Run], after: [Run], now: Int, damage: Damage) -> Bool {
  (every run in before { after.has(run) }) and every run in after {
    before.has(run)
      or (run.tick == now
        and run.probe < @topology.probes.size
        and run.has_passed != damage.would_fail(@topology.probes[run.probe].links, run.probe))
  }
}

spec fn Simulation.is_current(self, agent: Agent, record: Record) -> Bool {
  agent.ledger.round == @round
    and agent.ledger.statuses.size == @topology.probes.size
    and agent.ledger.recheck == @recheck
    and is_backed(agent.ledger, record.runs, record.rechecks.runs)
}

spec fn Simulation.is_gossip_backed(self, record: Record) -> Bool {
  every gossip: Ledger {
    if @network.carries(gossip) and gossip.round == @round {
      is_backed(gossip, record.runs, record.rechecks.runs)
    }
  }
}

// What holds throughout a round: every result that an agent has, or could still be told, is a
// run's.
spec fn Simulation.is_honest(self, agents: [Agent], record: Record) -> Bool {
  @is_gossip_backed(record) and every agent in agents { @is_current(agent, record) }
}

spec fn Simulation.continues(self, before: Simulation) -> Bool {
  @round == before.round and @recheck == before.recheck and identical(@topology, before.topology)
}

pub fn Simulation.new(
  topology: Topology,
  length: RoundLength,
  seed: Int,
  recheck: Interval? = none,
) -> Simulation {
  Simulation { topology, length, recheck, network: Network(topology), rng: random.new(seed) }
}

pub fn Simulation.run_round(edit self, conditions: Conditions) -> Round {
  // Whatever goes wrong, an agent only holds the true results of probes that ran in this round.
  claim every agent in result.running {
    agent.ledger.statuses.size == @topology.probes.size
      and is_backed(agent.ledger, result.record.runs, result.record.rechecks.runs)
  }

  claim result.record.is_real(@topology, conditions)
  claim identical(@topology, old @topology)

  // So under steady damage, every agent meets the condition of guarantees.no_false_alarm.
  claim every down: List<LinkId> {
    if conditions.are_steady(down) {
      every agent in result.running { are_faithful(@topology.probes, agent.ledger.statuses, down) }
    }
  }

  // With rechecks, every agent meets that of guarantees.no_false_alarm_as_links_return. Without
  // them, nothing that it says is unconfirmed.
  claim every agent in result.running {
    agent.ledger.recheck == @recheck
      and if @recheck is not none {
        are_true_to_their_ticks(
          @topology.probes, agent.ledger.statuses, agent.ledger.stamps, conditions,
        )
      }
  }

  claim @recheck == old @recheck

  @round += 1
  var agents = List<Agent>(), record = Record {}, plans = Plans(@topology)
  for id in 0..@topology.agents.size {
    agents.push(Agent(@topology, id, @round, @recheck, edit @rng))
  }

  for now in 0..@length {
    @run_tick(edit agents, now, conditions, edit plans, edit record)
  }

  final_damage = conditions.at(@length - 1)
  stopped = agents.map(agent => agent.id).filter(id => final_damage.is_stopped(id))
  agents.retain(agent => not final_damage.is_stopped(agent.id))
  Round { number: @round, conditions, recheck: @recheck, record, running: agents, stopped }
}

fn Simulation.run_tick(
  edit self,
  edit agents: [Agent],
  now: Tick,
  conditions: Conditions,
  edit plans: Plans,
  edit record: Record,
) {
  proved require @is_honest(agents, record), record.is_real(@topology, conditions)
  claim @is_honest(agents, record), record.is_real(@topology, conditions)
  claim @continues(old self)

  // A stopped agent hears nothing and does nothing.
  claim every id in 0..agents.size {
    if conditions.has(:stopped(id), now) { identical(agents[id], (old agents)[id]) }
  }

  damage = conditions.at(now)
  @deliver(edit agents, damage, edit record)
  for id, edit agent in agents {
    invariant @is_honest(agents, record) and record.is_real(@topology, conditions)

    if damage.is_stopped(id) { continue }
    agent.begin_tick()
    @run_probes(edit agent, now, damage, edit record)
    @run_rechecks(edit agent, now, damage, edit record)
    agent.plan(edit plans)
    @gossip(edit agent, conditions, damage, edit record)
  }
}

fn Simulation.deliver(edit self, edit agents: [Agent], damage: Damage, edit record: Record) {
  proved require @is_honest(agents, record)
  claim @is_honest(agents, record), record.has_same_runs(old record), @continues(old self)
  claim every id in 0..agents.size {
    if damage.is_stopped(id) { identical(agents[id], (old agents)[id]) }
  }

  for message in @network.advance() {
    if damage.is_stopped(message.to) {
      if message.gossip.round == @round { record.lost += 1 }
      continue
    }

    // Stale gossip is delivered like any other. It's the agent's job to ignore it.
    if message.gossip.round != @round { record.stale += 1 }
    agents[message.to].receive(message.gossip)
  }
}

fn Simulation.run_probes(self, edit agent: Agent, now: Tick, damage: Damage, edit record: Record) {
  proved require @is_current(agent, record)
  claim @is_current(agent, record)
  claim @adds_runs(old record.runs, record.runs, now, damage)
  claim record.rechecks.runs == old record.rechecks.runs

  for probe in agent.due_probes(@topology) {
    has_passed = damage.lets_pass(@topology, probe)
    agent.record(probe, has_passed, Stamp { tick: now })
    record.runs.push(Run { probe, tick: now, has_passed })
  }
}

fn Simulation.run_rechecks(
  self,
  edit agent: Agent,
  now: Tick,
  damage: Damage,
  edit record: Record,
) {
  proved require @is_current(agent, record)
  claim @is_current(agent, record)
  claim @adds_runs(old record.rechecks.runs, record.rechecks.runs, now, damage)
  claim record.runs == old record.runs

  for probe in agent.due_rechecks(@topology, now) {
    has_passed = damage.lets_pass(@topology, probe)
    agent.record(probe, has_passed, Stamp { tick: now, is_recheck: true })
    edit rechecks = record.rechecks
    if has_passed { rechecks.passed += 1 } else { rechecks.failed += 1 }
    rechecks.runs = proof_only(rechecks.runs + [Run { probe, tick: now, has_passed }])
  }
}

fn Simulation.gossip(
  edit self,
  edit agent: Agent,
  conditions: Conditions,
  damage: Damage,
  edit record: Record,
) {
  proved require @is_current(agent, record), @is_gossip_backed(record)
  claim @is_gossip_backed(record), record.has_same_runs(old record), @continues(old self)
  claim identical(agent.ledger, old agent.ledger)

  gossip = Frozen.of(agent.ledger)
  for peer in agent.next_peers() {
    record.sent += 1
    if not @network.send(
      Message { from: agent.id, to: peer, gossip },
      conditions,
      damage,
      edit @rng,
    ) {
      record.lost += 1
    }
  }
}
