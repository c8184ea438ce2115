// Which probes are worth asking for at all.
import ./evidence { Clue, crosses, has_failed, holds_a_break, is_on_passed_path }
import ./knowledge { Prospect }
import ./ledger { Status }
import ./topology { LinkId, Probe, ProbeId }

// A probe is telling if it crosses a suspect, so that it may fail, and leaves out a suspect of
// every clue, so that it may pass.
pub spec fn is_telling(probe: Probe, suspects: [LinkId], clues: [Clue]) -> Bool {
  (any link in probe.links { suspects.has(link) }) and may_pass(probe, clues)
}

pub spec fn may_pass(probe: Probe, clues: [Clue]) -> Bool {
  every clue in clues {
    any link in clue.suspects { not probe.links.has(link) }
  }
}

// Going by the reports alone, the probe isn't bound to fail, and it crosses a link that may have
// caused a failure. So either result is possible, and a pass would clear that link.
pub spec fn is_worth_running(probe: Probe, probes: [Probe], statuses: [Status]) -> Bool {
  not holds_a_break(probes, statuses, probe.links) and any link in probe.links {
    not is_on_passed_path(probes, statuses, link)
      and any id in 0..probes.size { has_failed(statuses, id) and crosses(probes, id, link) }
  }
}

// Whether an available probe crosses an uncleared link of a failed path. If none does, there's
// nothing to ask for, and that takes far less work to find out than the clues do.
pub fn has_options(probes: [Probe], statuses: [Status], prospects: [Prospect]) -> Bool {
  require statuses.size == probes.size, prospects.size == probes.size
  claim every id in 0..probes.size {
    if prospects[id] is :available and is_worth_running(probes[id], probes, statuses) { result }
  }

  if not prospects.has(:available) { return false }

  testable = testable_links(probes, statuses, prospects)
  for id, status in statuses {
    if status is :failed and probes[id].links.any(link => testable.has(link)) { return true }
  }

  false
}

// The uncleared links that an available probe crosses.
fn testable_links(probes: [Probe], statuses: [Status], prospects: [Prospect]) -> Set<LinkId> {
  require statuses.size == probes.size, prospects.size == probes.size
  claim every id in 0..probes.size {
    if prospects[id] is :available {
      every link in probes[id].links {
        result.has(link) or is_on_passed_path(probes, statuses, link)
      }
    }
  }

  cleared_by = evidence.clear_links(probes, statuses)
  var testable = Set<LinkId>()
  for id, prospect in prospects {
    if prospect is not :available { continue }
    for link in probes[id].links {
      if not cleared_by.has(link) { testable.add(link) }
    }
  }

  testable
}

pub fn telling_probes(
  among: [ProbeId],
  probes: [Probe],
  suspects: [LinkId],
  clues: [Clue],
) -> List<ProbeId> {
  claim every id in result {
    among.has(id) and id < probes.size and is_telling(probes[id], suspects, clues)
  }

  claim every id in among {
    if id < probes.size and is_telling(probes[id], suspects, clues) { result.has(id) }
  }

  if among.is_empty() { return [] }

  suspect_set = Set.of(suspects)
  index = evidence.index_clues(clues)
  var telling = List<ProbeId>()
  for id in among {
    links = probes[id].links
    if links.any(link => suspect_set.has(link)) and index.find_within(links) is none {
      telling.push(id)
    }
  }

  telling
}
