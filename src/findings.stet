// Puts one agent's diagnosis into words.
import ./diagnosis
import ./doubts { Doubts }
import ./faults { Explanation, Fault }
import ./ledger { Status }
import ./page { Detail, Page }
import ./planner { Prospect }
import ./topology { ProbeId, Topology }

// The rest are counted, and their links are listed as other suspects.
const explanations_shown = 5

pub fn describe(
  topology: Topology,
  statuses: [Status],
  prospects: [Prospect],
  detail: Detail,
) -> Text {
  found = diagnosis.diagnose(topology.probes, statuses)
  passed = statuses.count(status => status is :passed)
  failed = statuses.count(status => status is :failed)
  missing = probes_with(:requested, statuses)

  var page = Page(detail)
  page.line(2, "Reports: {passed} passed, {failed} failed, {missing.size} never arrived")
  if failed == 0 { page.line(2, "No failure was reported.") }

  clues = found.faults.flat_map(fault => fault.clues)
  for fault in found.faults {
    add_suspects(edit page, topology, fault)
    failures = fault.clues.flat_map(clue => clue.failures)
    page.sample(
      3,
      "Explains {failures.size.with_noun("failure", "failures")}",
      topology.probe_names(failures),
    )
    add_doubts(
      edit page,
      topology,
      fault,
      doubts.about(fault, clues, topology.probes, prospects),
      prospects,
    )
  }

  for named in found.contradictions {
    label = "Contradiction: {topology.probes[named.failed].name} failed, but all its links are on paths that passed"
    page.list(2, label, topology.probe_names(named.passed))
  }

  page.sample(
    2,
    "Not cleared, but not needed to explain a failure",
    topology.link_names(found.masked),
  )
  page.sample(2, "Never arrived, so not counted", topology.probe_names(missing))
  page.text
}

fn probes_with(wanted: Status, statuses: [Status]) -> List<ProbeId> {
  var probes = List<ProbeId>()
  for probe, status in statuses {
    if status == wanted { probes.push(probe) }
  }

  probes
}

// "Broken" is kept for what follows from the reports. The smallest explanation is only a good bet.
fn add_suspects(edit page: Page, topology: Topology, fault: Fault) {
  if fault.certain_link() is some(link) {
    page.line(2, "Broken: {topology.link_name(link)}")
  } else if fault.clues is [clue] {
    page.line(2, "Broken: at least one of {topology.link_names(clue.suspects).join(", ")}")
  } else {
    add_explanations(edit page, topology, fault)
  }
}

fn add_explanations(edit page: Page, topology: Topology, fault: Fault) {
  shown = fault.explanations.first_items(explanations_shown)
  for at, explanation in shown {
    words = spell_out(explanation, topology, fault)
    if at == 0 { page.line(2, "Likely broken: {words}") } else { page.line(3, "Or: {words}") }
  }

  hidden = fault.explanations.size - shown.size
  if hidden > 0 {
    page.line(
      3,
      "Or {hidden.with_noun("other explanation", "other explanations")} of the same size.",
    )
  }

  match fault.quality {
    :all_smallest => {}
    :some_smallest =>
      page.line(3, "The search was cut short, so there may be more of the same size.")
    :greedy => page.line(3, "The search was cut short, so there may be a smaller explanation.")
  }

  named = Set.of(shown.flat_map(explanation => explanation.flat_map(group => fault.groups[group])))
  others = faults.suspects_of(fault.clues).filter(link => not named.has(link))
  page.list(3, "Other suspects", topology.link_names(others))
}

fn spell_out(explanation: Explanation, topology: Topology, fault: Fault) -> Text {
  parts = explanation.map(group => {
    names = topology.link_names(fault.groups[group])
    if names.size > 1 and explanation.size > 1 {
      "({names.join(" or ")})"
    } else {
      names.join(" or ")
    }
  })

  parts.join(" and ")
}

fn add_doubts(
  edit page: Page,
  topology: Topology,
  fault: Fault,
  open: Doubts,
  prospects: [Prospect],
) {
  for links in open.lookalikes {
    page.list(3, "No available probe can tell apart", topology.link_names(links))
  }

  out_of_reach = open.untried.filter(probe => prospects[probe] is :out_of_reach)
  unfinished = open.untried.filter(probe => prospects[probe] is not :out_of_reach)
  if unfinished.is_empty() and fault.clues.size > 1 {
    page.line(3, "No available probe can narrow this down.")
  }

  page.sample(3, "Could narrow it down, but out of reach", topology.probe_names(out_of_reach))
  page.sample(
    3,
    "Could narrow it down, but the round ended first",
    topology.probe_names(unfinished),
  )
}
