// Saves the simulator from working out one plan over and over. While a large fault is being probed,
// every agent has news in every tick, but it's the same news, and so they'd all pick the same
// probes. An agent only gets the answer that its own reports lead to, so it learns nothing here.
import ./evidence
import ./knowledge { Prospect }
import ./ledger { Status }
import ./planner
import ./shortlist
import ./topology { Probe, ProbeId, Topology }

// All that an agent's picks depend on, besides the map.
data Situation { statuses: List<Status>, prospects: List<Prospect> }

pub type Plans {
  pub readonly topology: read Topology,
  has_rechecks: Bool,
  known: Map<Situation, List<ProbeId>> = Map(),
}
  claim every situation, picks in @known {
    situation.statuses.size == @topology.probes.size
      and situation.prospects.size == @topology.probes.size
      and picks == work_out(@topology.probes, situation.statuses, situation.prospects)
  }

pub fn Plans.new(topology: Topology, has_rechecks: Bool = false) -> Plans {
  Plans { topology, has_rechecks }
}

pub fn Plans.picks(edit self, statuses: [Status], take prospects: List<Prospect>) -> List<ProbeId> {
  require statuses.size == @topology.probes.size, prospects.size == statuses.size
  claim result == work_out(@topology.probes, statuses, prospects)
  claim identical(@topology, old @topology)

  situation = Situation { statuses, prospects }
  if @known.get(situation) is some(picks) { return picks }

  // With rechecks, there can be news in every tick, long after the last useful probe has run.
  probes = @topology.probes
  picks: List<ProbeId> = if @has_rechecks
      and not shortlist.has_options(probes, statuses, situation.prospects) {
    // The planner would have picked nothing either.
    proof planner.picks_need_options(probes, statuses, situation.prospects)
    []
  } else {
    work_out(probes, statuses, situation.prospects)
  }

  // Agents move on from a situation within a few ticks, so there's no call to keep more of them.
  if @known.size >= @topology.agents.size { @known.clear() }
  @known[situation] = picks
  picks
}

pub fn work_out(probes: [Probe], statuses: [Status], prospects: [Prospect]) -> List<ProbeId> {
  require statuses.size == probes.size, prospects.size == probes.size
  claim every id in result {
    id < probes.size
      and prospects.get(id) is some(:available)
      and shortlist.is_worth_running(probes[id], probes, statuses)
  }

  // The planner is given every clue, and none of its picks is dropped.
  claim if evidence.gather(probes, statuses) returns found
      and planner.next_probes(probes, found, prospects) returns best {
    result == best
  }

  gathered = evidence.gather(probes, statuses)
  picks = planner.next_probes(probes, gathered, prospects)
  prove every id in picks {
    not evidence.holds_a_break(probes, statuses, probes[id].links)
  } by {
    evidence.clues_find_every_break(gathered.clues, probes, statuses, probes[id].links)
  }

  picks
}
