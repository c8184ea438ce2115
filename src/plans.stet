// Saves the simulator from working out one plan over and over. While a large fault is being probed,
// every agent has news in every tick, but it's the same news, and so they'd all pick the same
// probes. An agent only gets the answer that its own reports lead to, so it learns nothing here.
import ./knowledge { Prospect }
import ./ledger { Interval, Status }
import ./planner
import ./topology { ProbeId, Topology }

// All that an agent gives the planner, besides the map.
data Situation { statuses: List<Status>, prospects: List<Prospect>, recheck: Interval? }

pub type Plans {
  pub readonly topology: read Topology,
  known: Map<Situation, List<ProbeId>> = Map(),
}
  claim every situation, picks in @known {
    situation.statuses.size == @topology.probes.size
      and situation.prospects.size == @topology.probes.size
      and picks == planner.picks(
        @topology.probes, situation.statuses, situation.prospects, situation.recheck,
      )
  }

pub fn Plans.new(topology: Topology) -> Plans { Plans { topology } }

pub fn Plans.picks(
  edit self,
  statuses: [Status],
  take prospects: List<Prospect>,
  recheck: Interval?,
) -> List<ProbeId> {
  require statuses.size == @topology.probes.size, prospects.size == statuses.size
  claim result == planner.picks(@topology.probes, statuses, prospects, recheck)
  claim identical(@topology, old @topology)

  situation = Situation { statuses, prospects, recheck }
  if @known.get(situation) is some(picks) { return picks }

  picks = planner.picks(@topology.probes, statuses, situation.prospects, recheck)

  // Agents move on from a situation within a few ticks, so there's no call to keep more of them.
  if @known.size >= @topology.agents.size { @known.clear() }
  @known[situation] = picks
  picks
}
