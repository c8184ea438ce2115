import ./damage { Outage, Trouble }
import ./diagnosis { diagnose }
import ./evidence
import ./faults
import ./ledger { Status }
import ./planner
import ./scenario
import ./topology { Link, LinkId, Probe }

fn play(text: Str, length: RoundLength = 60) -> List<Round> {
  given = scenario.parse(text)
  var simulation = Simulation(given.topology, length, 1)
  given.rounds.map(conditions => simulation.run_round(conditions))
}

const triangle = """
  link a b
  link b c
  link c a
  agent a
  agent b
  agent c
  check ab a b
  check bc b c

  """

test "news gets around a dead link by way of a third agent" {
  round = play(triangle + "round\ndown a b")[0]
  expect round.record.lost > 0
  expect round.running.map(agent => agent.ledger.statuses)
    == List.filled(3, [Status.failed, :passed])
}

test "a stopped agent's check is missing, and not failed" {
  round = play(triangle + "round\nstop a")[0]
  expect round.stopped == [0]
  expect round.running.map(agent => agent.ledger.statuses)
    == List.filled(2, [Status.requested, :passed])
}

test "an agent that wakes late runs its checks then" {
  round = play(triangle + "round\nstop a until 30")[0]
  expect round.record.runs.has(Run { probe: 0, tick: 30, has_passed: true })
  expect round.running.all(agent => agent.ledger.statuses == [:passed, :passed])
}

test "an agent that wakes has heard nothing of what was sent while it was stopped" {
  // The others' last gossip arrives in tick 20, which is the last that a is stopped for.
  others = "stop b from 20\nstop c from 20"
  deaf = play(triangle + "round\nstop a until 21\n" + others)[0]
  expect deaf.running.map(agent => agent.ledger.statuses) == [[Status.passed, :requested]]
  expect deaf.running[0].ledger.has_heard == [true, false, false]

  just_in_time = play(triangle + "round\nstop a until 20\n" + others)[0]
  expect just_in_time.running.map(agent => agent.ledger.statuses) == [[Status.passed, :passed]]
}

test "a stopped agent sends nothing, and the gossip that it misses is counted as lost" {
  // b and c each send two messages a tick, and the last tick's are still on their way.
  round = play(triangle + "round\nstop a", length: 10)[0]
  expect round.record.sent == 40 and round.record.lost == 18
  expect round.running.all(agent => agent.ledger.has_heard == [false, true, true])
}

test "a failure that arrives a round late isn't counted" {
  late = play(triangle + "round\ndown a b\ndelay 90\nround\nstop a")[1]
  expect late.record.stale > 0
  expect late.running.all(agent => agent.ledger.statuses[0] == :requested)
}

const site_count = 10

// A tree of sites, so that there's just one route between any two. Link n leads up from site n + 1.
// The probes wander at random.
fn random_topology(edit rng: random.Rng) -> Topology {
  links = List.filled_by(site_count - 1, at => Link { from: at + 1, to: rng.below(at + 1) })
  sites: List<Size> = List.filled_by(site_count, site => site)
  agents = rng.sample(sites, rng.between(1, 6))
  probes = List.filled_by(16, id => {
    owner = rng.below(agents.size)
    var site = agents[owner], path = List<LinkId>()
    for _ in 0..rng.between(1, 8) {
      exits = sites[..links.size].filter(link => links[link].from == site or links[link].to == site)
      link = rng.choice(exits) else panic("the tree is connected")
      path.push_unique(link)
      site = if links[link].from == site { links[link].to } else { links[link].from }
    }

    Probe { name: "p{id}", owner, links: path, is_routine: id < 5 }
  })

  Topology { sites: sites.map(site => "s{site}"), links, agents, probes }
}

fn random_chaos(topology: Topology, edit rng: random.Rng) -> Conditions {
  outages = List.filled_by(rng.below(6), _ => {
    trouble: Trouble = match rng.below(4) {
      0 => :stopped(rng.below(topology.agents.size))
      1 => :blocked(rng.below(topology.probes.size))
      else => :down(rng.below(topology.links.size))
    }

    from = if rng.chance(0.6) { 0 } else { rng.below(20) }
    Outage { trouble, from, until: if rng.chance(0.5) { none } else { from + rng.between(1, 20) } }
  })

  Conditions { outages, loss: rng.below(80), delay: rng.below(50) }
}

test "whatever goes wrong, agents only hold results of probes that ran in that round" (seed: Int) {
  var rng = random.new(seed)
  topology = random_topology(edit rng)
  var simulation = Simulation(topology, 30, seed)
  for _ in 0..3 {
    round = simulation.run_round(random_chaos(topology, edit rng))
    runs = round.record.runs
    expect Set.of(runs.map(run => run.probe)).size == runs.size

    for agent in round.running {
      for probe, status in agent.ledger.statuses {
        outcome = runs.first_where(run => run.probe == probe)?.has_passed
        if status is :passed | :failed { expect outcome == (status is :passed) }
        if outcome is not none and topology.probes[probe].owner == agent.id {
          expect status is :passed | :failed
        }
      }
    }
  }
}

// The highest site that this one can still reach, which names its piece of the tree.
fn piece_of(site: Size, topology: Topology, down: [LinkId]) -> Size {
  if site == 0 or down.has(site - 1) {
    site
  } else {
    piece_of(topology.links[site - 1].to, topology, down)
  }
}

test "under steady damage, agents in touch agree, finish probing and blame no working link" (
  seed: Int,
) {
  var rng = random.new(seed)
  topology = random_topology(edit rng)
  down: List<LinkId> = List.filled_by(rng.between(1, 3), _ => rng.below(topology.links.size))
  conditions = Conditions {
    outages: down.map(link => Outage { trouble: :down(link) }),
    loss: 20,
    delay: 2,
  }

  var simulation = Simulation(topology, 120, seed)
  round = simulation.run_round(conditions)
  pieces = topology.agents.map(site => piece_of(site, topology, down))

  for agent in round.running {
    statuses = agent.ledger.statuses
    for other in round.running {
      if pieces[other.id] == pieces[agent.id] { expect other.ledger.statuses == statuses }
    }

    clues = evidence.gather(topology.probes, statuses).clues
    for probe in planner.telling_probes(topology.probes, faults.suspects_of(clues), clues) {
      expect pieces[topology.probes[probe].owner] != pieces[agent.id]
    }

    found = diagnose(topology.probes, statuses)
    expect found.contradictions.is_empty()
    for fault in found.faults {
      expect fault.groups.any(group => group.any(link => down.has(link)))
      if fault.certain_link() is some(link) { expect down.has(link) }
    }
  }
}
