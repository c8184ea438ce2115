import ./test_helpers/random_networks { Shape, random_topology }
import ./topology { Probe }

// Agent 0's check crosses four links. Agent 1 has the best spare probe and a worse one, and agent 2
// has another worse one.
fn three_agents() -> Topology {
  probes: List<Probe> = [
    Probe { name: "check", owner: 0, links: [0, 1, 2, 3], start: 0, end: 4, is_routine: true },
    Probe { name: "half", owner: 1, links: [0, 1], start: 1, end: 2, is_routine: false },
    Probe { name: "first", owner: 1, links: [0], start: 1, end: 0, is_routine: false },
    Probe { name: "last", owner: 2, links: [3], start: 2, end: 4, is_routine: false },
  ]
  Topology { agents: [0, 1, 2], probes }
}

fn agent(id: AgentId, topology: Topology = three_agents(), recheck: Interval? = none) -> Agent {
  var rng = random.new(1)
  Agent(topology, id, 1, recheck, edit rng)
}

fn Agent.plan_at(edit self, tick: Int) {
  while @now < tick { @begin_tick() }
  topology = three_agents()
  var plans = Plans(topology)
  @plan(edit plans)
}

// Agent 0, once its check has failed and it has heard from the others.
fn alarmed_agent() -> Agent {
  var alarmed = agent(0)
  alarmed.record(0, false, Stamp {})
  for peer in 1..3 { alarmed.receive(agent(peer).ledger) }
  alarmed.plan_at(0)
  alarmed
}

test "an agent runs its own checks once, and a spare probe when gossip asks for it" {
  expect agent(0).due_probes(three_agents()) == [0]
  expect alarmed_agent().due_probes(three_agents()) == []

  var helper = agent(1)
  expect helper.due_probes(three_agents()) == []
  helper.receive(alarmed_agent().ledger)
  expect helper.due_probes(three_agents()) == [1]
}

test "it rechecks only its own failures, counting from the last run, until they pass" {
  var owner = agent(0, recheck: 10), peer = agent(1, recheck: 10)
  expect owner.due_rechecks(three_agents(), 50) == []

  owner.record(0, false, Stamp { tick: 3 })
  peer.receive(owner.ledger)
  expect owner.due_rechecks(three_agents(), 12) == []
  expect owner.due_rechecks(three_agents(), each(13, 50)) == [0]
  expect peer.due_rechecks(three_agents(), 50) == []

  owner.record(0, false, Stamp { tick: 50, is_recheck: true })
  expect owner.due_rechecks(three_agents(), 59) == []
  owner.record(0, true, Stamp { tick: 60, is_recheck: true })
  expect owner.due_rechecks(three_agents(), 99) == []

  expect alarmed_agent().due_rechecks(three_agents(), 50) == []
}

test "it waits to hear from the owner of a telling probe, and then does without" {
  var alarmed = agent(0)
  alarmed.record(0, false, Stamp {})
  alarmed.receive(agent(2).ledger)
  alarmed.plan_at(0)
  expect alarmed.ledger.statuses == [:failed, :unasked, :unasked, :unasked]

  alarmed.plan_at(patience)
  expect alarmed.ledger.statuses == [:failed, :unasked, :unasked, :requested]
}

test "it doesn't add to a request that another agent has made" {
  var bystander = agent(2)
  bystander.receive(alarmed_agent().ledger)
  bystander.plan_at(1)
  expect bystander.ledger.statuses == [:failed, :requested, :unasked, :unasked]
}

test "when a report is overdue it asks someone else, and doesn't count a failure" {
  var alarmed = alarmed_agent()
  alarmed.plan_at(patience - 1)
  expect alarmed.ledger.statuses == [:failed, :requested, :unasked, :unasked]

  alarmed.plan_at(patience)
  expect alarmed.ledger.statuses == [:failed, :requested, :unasked, :requested]
  expect alarmed.prospects(three_agents()) == [:reported, :out_of_reach, :out_of_reach, :awaited]
}

test "a late report is used, and its sender is asked again" {
  var alarmed = alarmed_agent(), helper = agent(1)
  helper.receive(alarmed.ledger)
  helper.record(1, false, Stamp {})
  alarmed.plan_at(patience)

  alarmed.receive(helper.ledger)
  alarmed.plan_at(patience + 1)
  expect alarmed.ledger.statuses == [:failed, :failed, :requested, :requested]
}

test "it gossips to every peer before it repeats one" {
  var gossiper = agent(4, Topology { agents: [0, 1, 2, 3, 4, 5, 6] })
  expect (gossiper.next_peers() + gossiper.next_peers()).sorted() == [0, 1, 2, 3, 5, 6]

  var alone = agent(0, Topology { agents: [0] })
  expect alone.next_peers() == []
}

test "shared plans, made only for news or a deadline, ask for what new ones in every tick would" (
  seed: Int,
) {
  var rng = random.new(seed)
  topology = random_topology(each(Shape.all), edit rng)
  recheck: Interval? = each(none, 5)
  var agents = List.filled_by(topology.agents.size, id => agent(id, topology, recheck))
  var shared_plans = Plans(topology)
  for tick in 0..4 * patience {
    // Gossip is scarce, and agents are often slow to run their probes, so many deadlines pass.
    gossip = copy agents[rng.below(agents.size)].ledger
    agents[rng.below(agents.size)].receive(gossip)
    for edit thrifty in agents {
      thrifty.begin_tick()
      if rng.chance(0.1) {
        for probe in thrifty.due_probes(topology) {
          thrifty.record(probe, rng.chance(0.3), Stamp { tick })
        }
      }

      for probe in thrifty.due_rechecks(topology, tick) {
        thrifty.record(probe, rng.chance(0.2), Stamp { tick, is_recheck: true })
      }

      (statuses, hopes) = (thrifty.ledger.statuses, thrifty.prospects(topology))
      expect planner.picks(topology.probes, statuses, hopes, recheck)
        == planner.picks(topology.probes, statuses, hopes, none)

      var eager = Agent { ..thrifty, next_plan: 0 }
      var own_plans = Plans(topology)
      eager.plan(edit own_plans)
      thrifty.plan(edit shared_plans)
      expect thrifty.ledger == eager.ledger and thrifty.deadlines == eager.deadlines
    }
  }
}
