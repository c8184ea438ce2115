// Describes a round: what really happened, and then what each agent made of it.
import ./agent { Agent }
import ./damage { Conditions, Outage }
import ./findings
import ./ledger { Interval }
import ./page { Detail, Page }
import ./simulation { Record, Round }
import ./topology { Topology }

pub fn describe(
  topology: Topology,
  round: Round,
  detail: Detail,
  shows_impact: Bool = false,
) -> Text {
  // The whole diagnosis of every agent that's running is printed.
  claim every agent in round.running {
    if findings_of(agent, topology, detail, shows_impact) returns text { result.contains(text) }
  }

  var page = Page(detail)
  page.line(0, "Round {round.number}")
  page.line(1, "What happened")
  page.list(2, "Damage", damage_words(topology, round.conditions))
  add_record(edit page, topology, round.record, round.recheck)

  // Agents that have the same to say share one diagnosis. It's partial if they're missing reports,
  // which might have cleared some of their suspects.
  by_findings = round.running.group_by(agent => findings_of(agent, topology, detail, shows_impact))
  for text, agents in by_findings {
    title = if agents[0].ledger.statuses.has(:requested) {
      "Partial diagnosis"
    } else {
      "Diagnosis"
    }

    page.line(1, "{title} by {agents.map(agent => topology.agent_name(agent.id)).join(", ")}")
    page.append(text)
  }

  page.list(1, "Stopped, so no diagnosis", round.stopped.map(id => "{topology.agent_name(id)}"))
  page.text
}

fn findings_of(agent: Agent, topology: Topology, detail: Detail, shows_impact: Bool) -> Text {
  claim if agent.knowledge(topology) returns known
      and findings.describe(topology, known, detail, shows_impact) returns text {
    result == text
  }

  findings.describe(topology, agent.knowledge(topology), detail, shows_impact)
}

fn damage_words(topology: Topology, conditions: Conditions) -> List<Text> {
  var words = conditions.outages.map(outage => outage_words(topology, outage))
  if conditions.loss > 0 { words.push("{conditions.loss}% of gossip lost") }
  if conditions.delay > 0 {
    words.push("gossip up to {conditions.delay.with_noun("tick", "ticks")} late")
  }

  if words.is_empty() { ["none"] } else { words }
}

fn outage_words(topology: Topology, outage: Outage) -> Text {
  var words = match outage.trouble {
    :down(link) => "{topology.link_name(link)} down"
    :stopped(agent) => "{topology.agent_name(agent)} stopped"
    :blocked(probe) => "{topology.probes[probe].name} blocked"
  }

  if outage.from > 0 { words.add(" from tick {outage.from}") }
  if outage.until is some(end) { words.add(" until tick {end}") }
  words
}

fn add_record(edit page: Page, topology: Topology, record: Record, recheck: Interval?) {
  checks = record.runs.filter(run => topology.probes[run.probe].is_routine)
  passed = checks.count(run => run.has_passed)
  page.line(2, "Routine checks: {passed} passed, {checks.size - passed} failed")

  for run in record.runs {
    probe = topology.probes[run.probe]
    if probe.is_routine { continue }
    outcome = if run.has_passed { "passed" } else { "failed" }
    page.line(
      2,
      "Tick {run.tick}: {topology.agent_name(probe.owner)} ran {probe.name} on request, and it {outcome}",
    )
  }

  if recheck is not none {
    page.line(2, "Rechecks: {record.rechecks.passed} passed, {record.rechecks.failed} failed")
  }

  stale = if record.stale > 0 { ", {record.stale} from an earlier round ignored" } else { "" }
  page.line(2, "Gossip: {record.sent} sent, {record.lost} lost{stale}")
}
