// Chooses the probes to ask for next.
import ./evidence { Clue, Evidence, crosses, has_failed, holds_a_break, is_on_passed_path }
import ./faults { ClusterId, Clusters }
import ./knowledge { Prospect }
import ./ledger { Status }
import ./ranking { Candidate }
import ./topology { LinkId, Probe, ProbeId, probes_with }

// A probe is telling if it crosses a suspect, so that it may fail, and leaves out a suspect of
// every clue, so that it may pass.
pub spec fn is_telling(probe: Probe, suspects: [LinkId], clues: [Clue]) -> Bool {
  (any link in probe.links { suspects.has(link) }) and may_pass(probe, clues)
}

spec fn may_pass(probe: Probe, clues: [Clue]) -> Bool {
  every clue in clues {
    any link in clue.suspects { not probe.links.has(link) }
  }
}

// Going by the reports alone, the probe isn't bound to fail, and it crosses a link that may have
// caused a failure. So either result is possible, and a pass would clear that link.
pub spec fn is_worth_running(probe: Probe, probes: [Probe], statuses: [Status]) -> Bool {
  not holds_a_break(probes, statuses, probe.links) and any link in probe.links {
    not is_on_passed_path(probes, statuses, link)
      and any id in 0..probes.size { has_failed(statuses, id) and crosses(probes, id, link) }
  }
}

// Whether an available probe crosses an uncleared link of a failed path. If none does, there's
// nothing to ask for, and that takes far less work to find out than the clues do.
pub fn has_options(probes: [Probe], statuses: [Status], prospects: [Prospect]) -> Bool {
  require statuses.size == probes.size, prospects.size == probes.size
  claim every id in 0..probes.size {
    if prospects[id] is :available and is_worth_running(probes[id], probes, statuses) { result }
  }

  if not prospects.has(:available) { return false }

  testable = testable_links(probes, statuses, prospects)
  for id, status in statuses {
    if status is :failed and probes[id].links.any(link => testable.has(link)) { return true }
  }

  false
}

// The uncleared links that an available probe crosses.
fn testable_links(probes: [Probe], statuses: [Status], prospects: [Prospect]) -> Set<LinkId> {
  require statuses.size == probes.size, prospects.size == probes.size
  claim every id in 0..probes.size {
    if prospects[id] is :available {
      every link in probes[id].links {
        result.has(link) or is_on_passed_path(probes, statuses, link)
      }
    }
  }

  cleared_by = evidence.clear_links(probes, statuses)
  var testable = Set<LinkId>()
  for id, prospect in prospects {
    if prospect is not :available { continue }
    for link in probes[id].links {
      if not cleared_by.has(link) { testable.add(link) }
    }
  }

  testable
}

pub fn telling_probes(
  among: [ProbeId],
  probes: [Probe],
  suspects: [LinkId],
  clues: [Clue],
) -> List<ProbeId> {
  claim every id in result {
    among.has(id) and id < probes.size and is_telling(probes[id], suspects, clues)
  }

  claim every id in among {
    if id < probes.size and is_telling(probes[id], suspects, clues) { result.has(id) }
  }

  if among.is_empty() { return [] }

  suspect_set = Set.of(suspects)
  index = evidence.index_clues(clues)
  var telling = List<ProbeId>()
  for id in among {
    links = probes[id].links
    if links.any(link => suspect_set.has(link)) and index.find_within(links) is none {
      telling.push(id)
    }
  }

  telling
}

// Returns the most telling probes, best first. Each fault has one probe under way at a time, since
// its result decides which is best next, but separate faults are looked into side by side.
pub fn next_probes(probes: [Probe], found: Evidence, prospects: [Prospect]) -> List<ProbeId> {
  require prospects.size == probes.size
  claim every id in result {
    id < probes.size
      and prospects[id] is :available
      and may_pass(probes[id], found.clues)
      and any clue in found.clues {
        any link in probes[id].links { clue.suspects.has(link) }
      }
  }

  suspects = faults.suspects_of(found.clues)
  clusters = Clusters(found.clues)
  var busy = Set<ClusterId>()
  for id in telling_probes(probes_with(:awaited, prospects), probes, suspects, found.clues) {
    busy.add_all(clusters.crossed_by(probes[id].links))
  }

  // There can be thousands of spares, so they're only looked into for a fault that's ready for one.
  if busy.size == clusters.clues.size { return [] }

  ready = probes_with(:available, prospects).filter(id => {
    not probes[id].links.any(link => clusters.of(link) is some(cluster) and busy.has(cluster))
  })

  telling = telling_probes(ready, probes, suspects, found.clues)
  if telling.is_empty() { return [] }
  one_per_fault(ranking.best_first(telling, probes, found, clusters, prospects))
}

// So an agent that has no options loses nothing by not asking the planner.
pub proof fn picks_need_options(probes: [Probe], statuses: [Status], prospects: [Prospect]) {
  require statuses.size == probes.size, prospects.size == probes.size
  claim if evidence.gather(probes, statuses) returns found
      and next_probes(probes, found, prospects) returns best
      and has_options(probes, statuses, prospects) returns has_any {
    has_any or best.size == 0
  }

  prove every clues: List<Clue> {
    every probe in probes {
      if evidence.say_it_all(clues, probes, statuses) {
        may_pass(probe, clues) != holds_a_break(probes, statuses, probe.links)
      }
    }
  } by {
    evidence.clues_find_every_break(clues, probes, statuses, probe.links)
  }
}

fn one_per_fault(best_first: [Candidate]) -> List<ProbeId> {
  claim every id in result {
    any candidate in best_first { candidate.probe == id }
  }

  var busy = Set<ClusterId>(), chosen = List<ProbeId>()
  for candidate in best_first {
    if busy.has_any(candidate.crossed) { continue }
    busy.add_all(candidate.crossed)
    chosen.push(candidate.probe)
  }

  chosen
}
