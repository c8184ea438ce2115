import ./damage { Outage }
import ./test_helpers/random_networks {
  Shape, far_end, random_links, random_topology, touches, with_dead,
}
import ./topology { Link, LinkId, SiteId }

// A triangle of agents, and a fourth with no link to them.
fn triangle() -> Topology {
  Topology {
    sites: ["a", "b", "c", "d"],
    links: [Link { from: 0, to: 1 }, Link { from: 1, to: 2 }, Link { from: 2, to: 0 }],
    agents: [0, 1, 2, 3],
  }
}

// Sends 100 messages, and returns how many arrive in each of the next four ticks.
fn arrivals(from: AgentId, to: AgentId, conditions: Conditions) -> List<Int> {
  var network = Network(triangle()), rng = random.new(1)
  message = Message { from, to, gossip: Frozen.of(Ledger(triangle(), from, 1)) }
  for _ in 0..100 {
    _ = network.send(message, conditions, conditions.at(0), edit rng)
  }

  List.filled_by(4, _ => network.advance().size)
}

test "gossip arrives in the next tick, if there's a route" {
  expect arrivals(0, 1, Conditions {}) == [100, 0, 0, 0]
  expect arrivals(0, 3, Conditions {}) == [0, 0, 0, 0]
}

test "a dead link stops gossip both ways, and no other route is tried" {
  conditions = Conditions { outages: [Outage { trouble: :down(0) }] }
  expect arrivals(0, 1, conditions).sum() == 0 and arrivals(1, 0, conditions).sum() == 0
  expect arrivals(0, 2, conditions).sum() == 100 and arrivals(2, 1, conditions).sum() == 100
}

test "loss drops its share of the gossip" {
  expect 55 <= arrivals(0, 1, Conditions { loss: 30 }).sum() <= 85
  expect arrivals(0, 1, Conditions { loss: 100 }).sum() == 0
}

test "delay spreads gossip out, and loses none" {
  counts = arrivals(0, 1, Conditions { delay: 2 })
  expect counts[..3].all(count => count > 0) and counts[..3].sum() == 100
}

fn gets_through(topology: Topology, from: AgentId, to: AgentId, down: [LinkId]) -> Bool {
  var network = Network(topology), rng = random.new(1)
  message = Message { from, to, gossip: Frozen.of(Ledger(topology, from, 1)) }
  _ = network.send(message, with_dead(down), with_dead(down).at(0), edit rng)
  network.advance().size == 1
}

// The fewest of these links that lead from one site to the other.
fn hops(from: SiteId, to: SiteId, links: [Link]) -> Int? {
  var reached = Set.of([from])
  for count in 0..=links.size {
    if reached.has(to) { return count }
    for site in reached.keys() {
      reached.extend(links.filter(link => touches(link, site)).map(link => far_end(link, site)))
    }
  }

  none
}

test "two agents have one shortest route, and their gossip is lost just when it's cut" (seed: Int) {
  var rng = random.new(seed)
  topology = random_topology(each(Shape.all), edit rng)
  one = rng.below(topology.agents.size)
  other = rng.below(topology.agents.size)
  links: List<LinkId> = List.filled_by(topology.links.size, link => link)
  route = links.filter(link => not gets_through(topology, one, other, [link]))
  expect route == links.filter(link => not gets_through(topology, other, one, [link]))

  (from, to) = (topology.agents[one], topology.agents[other])
  expect hops(from, to, route.map(link => topology.links[link])) == route.size
  expect hops(from, to, topology.links) == route.size

  down = random_links(topology, edit rng)
  expect gets_through(topology, one, other, down) == not down.any(link => route.has(link))
}
