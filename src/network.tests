import ./damage { Outage }
import ./topology { Link }

// A triangle of agents, and a fourth with no link to them.
fn triangle() -> Topology {
  Topology {
    sites: ["a", "b", "c", "d"],
    links: [Link { from: 0, to: 1 }, Link { from: 1, to: 2 }, Link { from: 2, to: 0 }],
    agents: [0, 1, 2, 3],
  }
}

// Sends 100 messages, and returns how many arrive in each of the next four ticks.
fn arrivals(from: AgentId, to: AgentId, conditions: Conditions) -> List<Int> {
  var network = Network(triangle()), rng = random.new(1)
  message = Message { from, to, gossip: Frozen.of(Ledger(triangle(), from, 1)) }
  for _ in 0..100 {
    _ = network.send(message, conditions, conditions.at(0), edit rng)
  }

  List.filled_by(4, _ => network.advance().size)
}

test "gossip arrives in the next tick, if there's a route" {
  expect arrivals(0, 1, Conditions {}) == [100, 0, 0, 0]
  expect arrivals(0, 3, Conditions {}) == [0, 0, 0, 0]
}

test "a dead link stops gossip both ways, and no other route is tried" {
  conditions = Conditions { outages: [Outage { trouble: :down(0) }] }
  expect arrivals(0, 1, conditions).sum() == 0 and arrivals(1, 0, conditions).sum() == 0
  expect arrivals(0, 2, conditions).sum() == 100 and arrivals(2, 1, conditions).sum() == 100
}

test "loss drops its share of the gossip" {
  expect 55 <= arrivals(0, 1, Conditions { loss: 30 }).sum() <= 85
  expect arrivals(0, 1, Conditions { loss: 100 }).sum() == 0
}

test "delay spreads gossip out, and loses none" {
  counts = arrivals(0, 1, Conditions { delay: 2 })
  expect counts[..3].all(count => count > 0) and counts[..3].sum() == 100
}
