// Carries gossip over the same links that the probes test. Each pair of agents has one fixed route,
// a shortest one, which doesn't heal: news only gets around a dead link by way of other agents.
import graph
import random
import ./damage { Conditions, Damage }
import ./ledger { Ledger }
import ./topology { AgentId, Topology }

pub data Message { from: AgentId, to: AgentId, gossip: Frozen<Ledger> }

pub type Network {
  sites: List<Size>,  // by agent
  routes: List<graph.ShortestPaths>,  // by agent, from its site
  clock: Int = 0,  // It runs on between rounds, so slow gossip can arrive in a later one.
  in_flight: Map<Int, List<Message>> = Map(),  // by when it arrives
}

// Whether this gossip is on its way to someone.
pub spec fn Network.carries(self, gossip: Ledger) -> Bool {
  any _, messages in @in_flight {
    any message in messages { message.gossip == gossip }
  }
}

pub fn Network.new(topology: Topology) -> Network {
  claim every gossip: Ledger { not result.carries(gossip) }

  edges: List<(Int, Int)> = topology.links.map(link => (link.from, link.to))
  wiring =
    graph.Network.undirected(topology.sites.size, edges) else panic("a link joins two of the sites")
  hop_costs = List.filled(edges.size, u32(1))
  Network {
    sites: topology.agents,
    // allow(slow-guard): it only checks a list of one site, once for each agent.
    routes: topology.agents.map(site => wiring.shortest_paths([site], hop_costs)),
  }
}

// Returns false if the message is lost. Its sender isn't told.
pub fn Network.send(
  edit self,
  take message: Message,
  conditions: Conditions,
  damage: Damage,
  edit rng: random.Rng,
) -> Bool {
  // The network may lose gossip or delay it, but it never alters it or makes it up.
  claim every gossip: Ledger {
    if @carries(gossip) { (old self).carries(gossip) or message.gossip == gossip }
  }

  if not @is_route_up(message.from, message.to, damage) or rng.below(100) < conditions.loss {
    return false
  }

  arrival = @clock + 1 + rng.between(0, conditions.delay)
  @in_flight.get_or_insert(arrival, []).push(message)
  true
}

// Both directions use the route that starts at the agent with the lower id.
fn Network.is_route_up(self, one: AgentId, other: AgentId, damage: Damage) -> Bool {
  route = @routes[min(one, other)].path(@sites[max(one, other)]) else return false
  not route.edges.any(link => damage.is_down(link))
}

// Moves on to the next tick, and returns the messages that arrive in it.
pub fn Network.advance(edit self) -> List<Message> {
  claim every message in result { (old self).carries(message.gossip) }
  claim every gossip: Ledger {
    if @carries(gossip) { (old self).carries(gossip) }
  }

  @clock += 1
  @in_flight.swap_remove(@clock) else []
}
