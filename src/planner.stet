// Chooses the probes to ask for next.
import ./evidence { Clue, Evidence, holds_a_break }
import ./faults { ClusterId, Clusters }
import ./knowledge { Prospect }
import ./ledger { Status }
import ./ranking { Candidate }
import ./shortlist { has_options, may_pass, telling_probes }
import ./topology { Probe, ProbeId, probes_with }

// Returns the most telling probes, best first. Each fault has one probe under way at a time, since
// its result decides which is best next, but separate faults are looked into side by side.
pub fn next_probes(probes: [Probe], found: Evidence, prospects: [Prospect]) -> List<ProbeId> {
  require prospects.size == probes.size
  claim every id in result {
    id < probes.size
      and prospects[id] is :available
      and may_pass(probes[id], found.clues)
      and any clue in found.clues {
        any link in probes[id].links { clue.suspects.has(link) }
      }
  }

  suspects = faults.suspects_of(found.clues)
  clusters = Clusters(found.clues)
  var busy = Set<ClusterId>()
  for id in telling_probes(probes_with(:awaited, prospects), probes, suspects, found.clues) {
    busy.add_all(clusters.crossed_by(probes[id].links))
  }

  // There can be thousands of spares, so they're only looked into for a fault that's ready for one.
  if busy.size == clusters.clues.size { return [] }

  ready = probes_with(:available, prospects).filter(id => {
    not probes[id].links.any(link => clusters.of(link) is some(cluster) and busy.has(cluster))
  })

  telling = telling_probes(ready, probes, suspects, found.clues)
  if telling.is_empty() { return [] }
  one_per_fault(ranking.best_first(telling, probes, found, clusters, prospects))
}

// So an agent that has no options loses nothing by not asking the planner.
pub proof fn picks_need_options(probes: [Probe], statuses: [Status], prospects: [Prospect]) {
  require statuses.size == probes.size, prospects.size == probes.size
  claim if evidence.gather(probes, statuses) returns found
      and next_probes(probes, found, prospects) returns best
      and has_options(probes, statuses, prospects) returns has_any {
    has_any or best.size == 0
  }

  prove every clues: List<Clue> {
    every probe in probes {
      if evidence.say_it_all(clues, probes, statuses) {
        may_pass(probe, clues) != holds_a_break(probes, statuses, probe.links)
      }
    }
  } by {
    evidence.clues_find_every_break(clues, probes, statuses, probe.links)
  }
}

fn one_per_fault(best_first: [Candidate]) -> List<ProbeId> {
  claim every id in result {
    any candidate in best_first { candidate.probe == id }
  }

  var busy = Set<ClusterId>(), chosen = List<ProbeId>()
  for candidate in best_first {
    if busy.has_any(candidate.crossed) { continue }
    busy.add_all(candidate.crossed)
    chosen.push(candidate.probe)
  }

  chosen
}
