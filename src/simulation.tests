import ./diagnosis { diagnose }
import ./evidence
import ./faults
import ./knowledge { Prospect }
import ./ledger { Ledger, Status }
import ./scenario
import ./shortlist
import ./test_helpers/random_networks {
  Shape, random_chaos, random_links, random_topology, with_dead,
}
import ./topology { LinkId }

fn play(text: Str, length: RoundLength = 60) -> List<Round> {
  given = scenario.parse(text)
  var simulation = Simulation(given.topology, length, 1)
  given.rounds.map(conditions => simulation.run_round(conditions))
}

const triangle = """
  link a b
  link b c
  link c a
  agent a
  agent b
  agent c
  check ab a b
  check bc b c

  """

test "news gets around a dead link by way of a third agent" {
  round = play(triangle + "round\ndown a b")[0]
  expect round.record.lost > 0
  expect round.running.map(agent => agent.ledger.statuses)
    == List.filled(3, [Status.failed, :passed])
}

test "a second uplink carries no gossip that isn't routed over it" {
  // The route from a to b is the direct link, and no agent on the long way round can pass news on.
  ring = "link a b\nlink b c\nlink c a\nagent a\nagent b\ncheck ab a b\ncheck around b c a\n"
  round = play(ring + "round\ndown a b")[0]
  expect round.running.map(agent => agent.ledger.statuses)
    == [[Status.failed, :requested], [Status.requested, :passed]]
}

test "a stopped agent's check is missing, and not failed" {
  round = play(triangle + "round\nstop a")[0]
  expect round.stopped == [0]
  expect round.running.map(agent => agent.ledger.statuses)
    == List.filled(2, [Status.requested, :passed])
}

test "an agent that wakes late runs its checks then" {
  round = play(triangle + "round\nstop a until 30")[0]
  expect round.record.runs.has(Run { probe: 0, tick: 30, has_passed: true })
  expect round.running.all(agent => agent.ledger.statuses == [:passed, :passed])
}

test "an agent that wakes has heard nothing of what was sent while it was stopped" {
  // The others' last gossip arrives in tick 20, which is the last that a is stopped for.
  others = "stop b from 20\nstop c from 20"
  deaf = play(triangle + "round\nstop a until 21\n" + others)[0]
  expect deaf.running.map(agent => agent.ledger.statuses) == [[Status.passed, :requested]]
  expect deaf.running[0].ledger.has_heard == [true, false, false]

  just_in_time = play(triangle + "round\nstop a until 20\n" + others)[0]
  expect just_in_time.running.map(agent => agent.ledger.statuses) == [[Status.passed, :passed]]
}

test "a stopped agent sends nothing, and the gossip that it misses is counted as lost" {
  // b and c each send two messages a tick, and the last tick's are still on their way.
  round = play(triangle + "round\nstop a", length: 10)[0]
  expect round.record.sent == 40 and round.record.lost == 18
  expect round.running.all(agent => agent.ledger.has_heard == [false, true, true])
}

test "a failure that arrives a round late isn't counted" {
  late = play(triangle + "round\ndown a b\ndelay 90\nround\nstop a")[1]
  expect late.record.stale > 0
  expect late.running.all(agent => agent.ledger.statuses[0] == :requested)
}

test "whatever goes wrong, agents only hold results of probes that ran in that round" (seed: Int) {
  var rng = random.new(seed)
  topology = random_topology(each(Shape.all), edit rng)
  var simulation = Simulation(topology, 30, seed)
  for _ in 0..3 {
    round = simulation.run_round(random_chaos(topology, edit rng))
    runs = round.record.runs
    expect Set.of(runs.map(run => run.probe)).size == runs.size

    for agent in round.running {
      for probe, status in agent.ledger.statuses {
        outcome = runs.first_where(run => run.probe == probe)?.has_passed
        if status is :passed | :failed { expect outcome == (status is :passed) }
        if outcome is not none and topology.probes[probe].owner == agent.id {
          expect status is :passed | :failed
        }
      }
    }
  }
}

// A slow model of the reruns that follow a probe's first run, in a round of 30 ticks.
fn reruns_after(
  first: Run,
  interval: Int,
  topology: Topology,
  conditions: Conditions,
) -> List<Run> {
  probe = topology.probes[first.probe]
  var last = first, reruns = List<Run>()
  for tick in first.tick..30 {
    troubles = conditions.at(tick).troubles
    if last.has_passed or tick - last.tick < interval or troubles.has(:stopped(probe.owner)) {
      continue
    }

    is_cut = probe.links.any(link => troubles.has(:down(link)))
    last = Run { ..first, tick, has_passed: not is_cut and not troubles.has(:blocked(first.probe)) }
    reruns.push(last)
  }

  reruns
}

test "whatever goes wrong, rechecks run on time, and agents only hold real runs with their ticks" (
  seed: Int,
) {
  var rng = random.new(seed)
  topology = random_topology(each(Shape.all), edit rng)
  interval = rng.between(1, 12)
  var simulation = Simulation(topology, 30, seed, interval)
  for _ in 0..3 {
    conditions = random_chaos(topology, edit rng)
    round = simulation.run_round(conditions)
    firsts = round.record.runs
    expect Set.of(firsts.map(run => run.probe)).size == firsts.size

    reruns = firsts.flat_map(first => reruns_after(first, interval, topology, conditions))
    expect round.record.rechecks.passed == reruns.count(run => run.has_passed)
    expect round.record.rechecks.failed == reruns.count(run => not run.has_passed)

    for agent in round.running {
      for probe, status in agent.ledger.statuses {
        if status is :unasked | :requested { continue }
        stamp = agent.ledger.stamps[probe]
        held = Run { probe, tick: stamp.tick, has_passed: status is :passed }
        expect if stamp.is_recheck { reruns.has(held) } else { firsts.has(held) }
        if topology.probes[probe].owner == agent.id {
          expect (firsts + reruns).last_where(run => run.probe == probe) == held
        }
      }
    }
  }
}

test "however late the gossip, a longer round never leaves an agent with an older result" (
  seed: Int,
) {
  var rng = random.new(seed)
  topology = random_topology(each(Shape.all), edit rng)
  conditions = Conditions { ..with_dead(random_links(topology, edit rng)), delay: 12 }
  length = rng.between(1, 30)
  var short = Simulation(topology, length, seed, 2)
  var long = Simulation(topology, length + 1, seed, 2)
  (before, after) = (short.run_round(conditions).running, long.run_round(conditions).running)
  for id, agent in before {
    for probe, stamp in agent.ledger.stamps {
      expect after[id].ledger.stamps[probe].tick >= stamp.tick
    }
  }
}

// The highest site that this one can still reach, which names its piece of the tree.
fn piece_of(site: Size, topology: Topology, down: [LinkId]) -> Size {
  if site == 0 or down.has(site - 1) {
    site
  } else {
    piece_of(topology.links[site - 1].to, topology, down)
  }
}

// By agent, the first agent that it can exchange gossip with, directly or by way of others.
// network.tests checks the routes that this relies on.
fn pieces_by_gossip(topology: Topology, down: [LinkId]) -> List<Size> {
  var network = Network(topology), rng = random.new(1)
  var pieces: List<Size> = List.filled_by(topology.agents.size, id => id)
  conditions = with_dead(down)
  for from in 0..pieces.size {
    for to in 0..from {
      message = Message { from, to, gossip: Frozen.of(Ledger(topology, from, 1)) }
      if not network.send(message, conditions, conditions.at(0), edit rng) { continue }
      joined = [pieces[from], pieces[to]]
      pieces =
        pieces.map(piece => if joined.has(piece) { min(joined[0], joined[1]) } else { piece })
    }
  }

  pieces
}

test "under steady damage, agents in touch agree, finish probing and blame no working link" (
  seed: Int,
) {
  var rng = random.new(seed)
  shape = each(Shape.all)
  topology = random_topology(shape, edit rng)
  down = random_links(topology, edit rng)
  var simulation = Simulation(topology, 120, seed)
  round = simulation.run_round(Conditions { ..with_dead(down), loss: 20, delay: 2 })
  pieces = match shape {
    :tree => topology.agents.map(site => piece_of(site, topology, down))
    :one_ring | :mesh => pieces_by_gossip(topology, down)
  }

  for agent in round.running {
    expect agent.ledger.has_heard == pieces.map(piece => piece == pieces[agent.id])

    statuses = agent.ledger.statuses
    for other in round.running {
      if pieces[other.id] == pieces[agent.id] { expect other.ledger.statuses == statuses }
    }

    // It counts on just the agents that it's in touch with.
    for id, prospect in agent.prospects(topology) {
      is_in_touch = pieces[topology.probes[id].owner] == pieces[agent.id]
      if statuses[id] is :passed | :failed { continue }
      expect prospect == if is_in_touch { Prospect.available } else { :out_of_reach }
    }

    clues = evidence.gather(topology.probes, statuses).clues
    ids: List<ProbeId> = List.filled_by(statuses.size, id => id)
    for probe in shortlist.telling_probes(ids, topology.probes, faults.suspects_of(clues), clues) {
      expect pieces[topology.probes[probe].owner] != pieces[agent.id]
    }

    found = diagnose(topology.probes, statuses)
    expect found.contradictions.is_empty()
    for fault in found.faults {
      expect fault.groups.any(group => group.any(link => down.has(link)))
      if fault.certain_link() is some(link) { expect down.has(link) }
    }
  }
}
