import random
import ./simulation { Simulation }
import ./test_helpers/printout { Printout, unwrapped }
import ./test_helpers/random_networks {
  Shape, random_chaos, random_links, random_topology, with_dead,
}
import ./topology { AgentId, Link, LinkId, Probe, ProbeId, SiteId }

data Section { is_partial: Bool, agents: List<AgentId>, printed: Printout }

// The diagnoses in a round's full report, and the agents that are said to be stopped.
fn read_report(
  topology: Topology,
  round: Round,
  shows_impact: Bool = false,
) -> (List<Section>, List<AgentId>) {
  var headed = List<(Text, Text)>()
  for line in unwrapped(describe(topology, round, :full, shows_impact))[1..] {
    if line.starts_with("    ") {
      headed[headed.size - 1].1.add("{line}\n")
    } else {
      headed.push((line.trim(), ""))
    }
  }

  var sections = List<Section>(), stopped = List<AgentId>()
  for (heading, body) in headed[1..] {
    if heading.strip_prefix("Stopped, so no diagnosis: ") is some(names) {
      stopped += agents_in(names, topology)
    } else {
      (title, some(names)) = heading.cut_text(" by ") else panic("'{heading}' names no agent")
      sections.push(Section {
        is_partial: title == "Partial diagnosis",
        agents: agents_in(names, topology),
        printed: Printout(body, topology),
      })
    }
  }

  (sections, stopped)
}

fn agents_in(names: Str, topology: Topology) -> List<AgentId> {
  names.split_text(", ").map(name => {
    topology.agents.find_where(site => topology.sites[site] == name) else panic("who is {name}?")
  })
}

test "whatever goes wrong, each agent is named once, over what its own reports support" (
  seed: Int,
) {
  var rng = random.new(seed)
  topology = random_topology(each(Shape.all), edit rng)
  length = rng.between(1, 30)
  var simulation = Simulation(topology, length, seed, each(none, 4))
  agents: List<AgentId> = List.filled_by(topology.agents.size, id => id)
  probes: List<ProbeId> = List.filled_by(topology.probes.size, id => id)
  for _ in 0..3 {
    conditions = random_chaos(topology, edit rng)
    round = simulation.run_round(conditions)
    (sections, stopped) = read_report(topology, round)
    expect stopped == agents.filter(id => conditions.at(length - 1).is_stopped(id))
    expect (sections.flat_map(section => section.agents) + stopped).sorted() == agents

    for agent in round.running {
      section = sections.first_where(section => section.agents.has(agent.id)) else panic("unnamed")
      printed = section.printed
      statuses = agent.ledger.statuses
      expect printed.missing == probes.filter(id => statuses[id] is :requested)
      expect section.is_partial == not printed.missing.is_empty()

      explained = printed.faults.flat_map(fault => fault.failures)
      expect (explained + printed.contradictions.map(named => named.0)).sorted()
        == probes.filter(id => statuses[id] is :failed)

      cleared =
        probes.filter(id => statuses[id] is :passed).flat_map(id => topology.probes[id].links)
      prospects = agent.prospects(topology)
      for fault in printed.faults {
        expect not fault.suspects().any(link => cleared.has(link))
        expect fault.out_of_reach.all(id => prospects[id] is :out_of_reach)
        expect fault.unfinished.all(id => prospects[id] is :available | :awaited)
      }
    }
  }
}

fn printed_by(agent: AgentId, sections: [Section]) -> Printout {
  sections.first_where(section => section.agents.has(agent))?.printed else panic("unnamed")
}

fn site_checked_by(probe: Probe, topology: Topology) -> SiteId? {
  if probe.is_routine and probe.end != topology.agents[probe.owner] { probe.end } else { none }
}

test "--impact adds the sites that an agent's own reports call for, and changes nothing else" (
  seed: Int,
) {
  var rng = random.new(seed)
  var topology = random_topology(each(Shape.all), edit rng)
  for edit probe in topology.probes { probe.is_routine = rng.chance(0.7) }
  var simulation = Simulation(topology, rng.between(1, 30), seed, each(none, 4))
  round = simulation.run_round(random_chaos(topology, edit rng))
  plain = read_report(topology, round).0
  with_impact = read_report(topology, round, shows_impact: true).0
  probes: List<ProbeId> = List.filled_by(topology.probes.size, id => id)
  for agent in round.running {
    var expected = printed_by(agent.id, plain)
    expect expected.out.is_empty()
      and expected.partly_out.is_empty()
      and expected.maybe_out.is_empty()
    for site in 0..topology.sites.size {
      results = probes
        .filter(id => site_checked_by(topology.probes[id], topology) == site)
        .map(id => agent.ledger.statuses[id])
      if not results.has(:failed) { continue }
      if results.all(status => status is :failed) {
        expected.out.push(site)
      } else if results.has(:passed) {
        expected.partly_out.push(site)
      } else {
        expected.maybe_out.push(site)
      }
    }

    expect printed_by(agent.id, with_impact) == expected
  }
}

test "whatever goes wrong, a site is only called out of service if all its checks really failed" (
  seed: Int,
) {
  var rng = random.new(seed)
  var topology = random_topology(each(Shape.all), edit rng)
  for edit probe in topology.probes { probe.is_routine = rng.chance(0.7) }
  var simulation = Simulation(topology, rng.between(1, 30), seed, each(none, 4))
  for _ in 0..3 {
    round = simulation.run_round(random_chaos(topology, edit rng))
    failed = round.record.runs.filter(run => not run.has_passed).map(run => run.probe)
    for section in read_report(topology, round, shows_impact: true).0 {
      for id, probe in topology.probes {
        if site_checked_by(probe, topology) is some(site) and section.printed.out.has(site) {
          expect failed.has(id)
        }
      }
    }
  }
}

test "when the damage moves between rounds, no round's report sends anyone to a working link" (
  seed: Int,
) {
  var rng = random.new(seed)
  topology = random_topology(each(Shape.all), edit rng)
  var simulation = Simulation(topology, 20, seed)
  for _ in 0..3 {
    // Much of the gossip arrives a round late, when it's no longer true.
    down = random_links(topology, edit rng)
    round = simulation.run_round(Conditions { ..with_dead(down), loss: rng.below(80), delay: 30 })
    for section in read_report(topology, round).0 {
      expect section.printed.contradictions.is_empty()
      expect section.printed.faults.all(fault => fault.suspects().any(link => down.has(link)))
    }
  }
}

test "with rechecks, no link that stayed up is called broken, whenever the others come back" (
  seed: Int,
) {
  var rng = random.new(seed)
  topology = random_topology(each(Shape.all), edit rng)
  var simulation = Simulation(topology, rng.between(5, 40), seed, rng.between(1, 10))
  for _ in 0..3 {
    var conditions = random_chaos(topology, edit rng)
    conditions.outages.retain(outage => outage.trouble is :stopped(_))
    down = random_links(topology, edit rng)
    for link in down {
      conditions.outages.push(Outage { trouble: :down(link), until: rng.between(1, 40) })
    }

    for section in read_report(topology, simulation.run_round(conditions)).0 {
      for fault in section.printed.faults {
        if fault.is_certain and not fault.is_unconfirmed {
          expect fault.suspects().any(link => down.has(link))
        }
      }
    }
  }
}

test "an agent gives up on a probe only after running for 15 ticks, whenever it was stopped" (
  seed: Int,
) {
  var rng = random.new(seed)
  topology = random_topology(each(Shape.all), edit rng)
  var conditions = Conditions { ..with_dead(random_links(topology, edit rng)), loss: each(30, 100) }
  for _ in 0..2 * topology.agents.size {
    from = if rng.chance(0.3) { 0 } else { rng.below(10) }
    trouble: damage.Trouble = :stopped(rng.below(topology.agents.size))
    conditions.outages.push(Outage { trouble, from, until: rng.between(10, 39) })
  }

  var simulation = Simulation(topology, 40, seed)
  ticks: List<damage.Tick> = List.filled_by(40, now => now)
  for section in read_report(topology, simulation.run_round(conditions)).0 {
    for id in section.agents {
      ticks_run = ticks.count(now => not conditions.at(now).is_stopped(id))
      for fault in section.printed.faults {
        if ticks_run <= 15 {
          expect fault.out_of_reach.is_empty()
        } else if conditions.loss == 100 {
          expect fault.unfinished.all(probe => topology.probes[probe].owner == id)
        }
      }
    }
  }
}

// Ways for one agent's checks to fail together. A branch is two links.
type Outbreak = trunk | every_branch | overlapping_branches

// Work that grows with the square of the checks runs into the test's limit on steps.
test "planning and reporting keep pace with 20,000 failed checks, however they overlap" {
  (outbreak, has_spares) = (each(Outbreak.all), each(false, true))
  size = 20_000
  var probes = List<Probe>()
  for n in 0..size {
    links: List<LinkId> = match outbreak {
      :trunk => [0, 2 * n + 1, 2 * n + 2]
      :every_branch => [2 * n + 1, 2 * n + 2]
      :overlapping_branches => [2 * n + 1, 2 * n + 2, 2 * n + 3, 2 * n + 4]
    }

    probes.push(Probe { name: "c{n}", owner: 0, links, start: 0, end: 2 * n + 3, is_routine: true })
    if has_spares {
      probes.push(Probe {
        name: "s{n}",
        owner: 0,
        links: [2 * n + 1],
        start: 0,
        end: 2 * n + 2,
        is_routine: false,
      })
    }
  }

  link_count = 2 * size + 3
  topology = Topology {
    sites: List.filled_by(link_count + 1, site => "{site}"),
    links: List.filled_by(link_count, link => Link { from: 0, to: link + 1 }),
    agents: [0],
    probes,
  }

  dead: List<LinkId> = if outbreak is :trunk { [0] } else { List.filled_by(size, n => 2 * n + 1) }
  var simulation = Simulation(topology, 1, 1)
  text = describe(topology, simulation.run_round(with_dead(dead)), :brief)
  expect text.count("roken: ") == if outbreak is :every_branch { size } else { 1 }
}
