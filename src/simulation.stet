// Runs the agents on the simulated network, a tick at a time. The same seed gives the same run.
import random
import ./agent { Agent, Tick }
import ./damage { Conditions, Damage }
import ./network { Message, Network }
import ./topology { AgentId, ProbeId, Topology }

pub type RoundLength = Int where 1 <= it <= agent.max_tick

pub data Run { probe: ProbeId, tick: Tick, has_passed: Bool }

// What really happened in a round. No agent knows all of it.
pub data Record {
  runs: List<Run> = [],
  sent: Int = 0,   // gossip messages
  lost: Int = 0,   // on the way, or because the receiver was stopped
  stale: Int = 0,  // those that arrived from an earlier round
}

pub data Round {
  number: Int,
  last_tick: Tick,
  conditions: Conditions,
  record: Record,
  running: List<Agent>,    // as they are after the last tick
  stopped: List<AgentId>,  // in the last tick, so they give no diagnosis
}

pub type Simulation {
  topology: read Topology,
  length: RoundLength,
  network: Network,
  rng: random.Rng,
  round: Int = 0,
}

pub fn Simulation.new(topology: Topology, length: RoundLength, seed: Int) -> Simulation {
  Simulation { topology, length, network: Network(topology), rng: random.new(seed) }
}

pub fn Simulation.run_round(edit self, conditions: Conditions) -> Round {
  @round += 1
  var agents = List<Agent>(), record = Record {}
  for id in 0..@topology.agents.size { agents.push(Agent(@topology, id, @round, edit @rng)) }

  for now in 0..@length { @run_tick(edit agents, now, conditions, edit record) }

  last_tick = @length - 1
  final_damage = conditions.at(last_tick)
  stopped = agents.map(agent => agent.id).filter(id => final_damage.is_stopped(id))
  agents.retain(agent => not final_damage.is_stopped(agent.id))
  Round { number: @round, last_tick, conditions, record, running: agents, stopped }
}

fn Simulation.run_tick(
  edit self,
  edit agents: [Agent],
  now: Tick,
  conditions: Conditions,
  edit record: Record,
) {
  // A stopped agent hears nothing and does nothing.
  claim every id in 0..agents.size {
    if conditions.has(:stopped(id), now) { identical(agents[id], (old agents)[id]) }
  }

  damage = conditions.at(now)
  @deliver(edit agents, damage, edit record)
  for id, edit agent in agents {
    if damage.is_stopped(id) { continue }
    @run_probes(edit agent, now, damage, edit record)
    agent.plan(@topology, now)
    @gossip(edit agent, conditions, damage, edit record)
  }
}

fn Simulation.deliver(edit self, edit agents: [Agent], damage: Damage, edit record: Record) {
  claim every id in 0..agents.size {
    if damage.is_stopped(id) { identical(agents[id], (old agents)[id]) }
  }

  for message in @network.advance() {
    if damage.is_stopped(message.to) {
      if message.gossip.round == @round { record.lost += 1 }
      continue
    }

    // Stale gossip is delivered like any other. It's the agent's job to ignore it.
    if message.gossip.round != @round { record.stale += 1 }
    agents[message.to].receive(message.gossip)
  }
}

fn Simulation.run_probes(self, edit agent: Agent, now: Tick, damage: Damage, edit record: Record) {
  for probe in agent.due_probes(@topology) {
    has_passed = damage.lets_pass(@topology, probe)
    agent.record(probe, has_passed)
    record.runs.push(Run { probe, tick: now, has_passed })
  }
}

fn Simulation.gossip(
  edit self,
  edit agent: Agent,
  conditions: Conditions,
  damage: Damage,
  edit record: Record,
) {
  gossip = Frozen.of(agent.ledger)
  for peer in agent.next_peers() {
    record.sent += 1
    if not @network.send(
      Message { from: agent.id, to: peer, gossip },
      conditions,
      damage,
      edit @rng,
    ) {
      record.lost += 1
    }
  }
}
