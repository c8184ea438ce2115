// Chooses the probes to ask for next. shortlist.stet says which are worth asking for, and
// ranking.stet which of those are best.
import ./evidence { Clue, Evidence, holds_a_break }
import ./faults { ClusterId, Clusters }
import ./knowledge { Prospect }
import ./ledger { Interval, Status }
import ./ranking { Candidate }
import ./shortlist { has_options, is_worth_running, may_pass, telling_probes }
import ./topology { Probe, ProbeId, probes_with }

// Whether rechecks are on only changes how quickly the answer is found.
pub fn picks(
  probes: [Probe],
  statuses: [Status],
  prospects: [Prospect],
  recheck: Interval?,
) -> List<ProbeId> {
  require statuses.size == probes.size, prospects.size == probes.size
  claim every id in result {
    id < probes.size
      and prospects.get(id) is some(:available)
      and is_worth_running(probes[id], probes, statuses)
  }

  // Every clue is taken into account, and no pick is dropped.
  claim if evidence.gather(probes, statuses) returns found
      and next_probes(probes, found, prospects) returns best {
    result == best
  }

  // With rechecks, there can be news in every tick, long after the last useful probe has run.
  // Without them, the test would only add to the slowest rounds, which have options to the end.
  if recheck is not none and not has_options(probes, statuses, prospects) {
    proof picks_need_options(probes, statuses, prospects)
    return []
  }

  gathered = evidence.gather(probes, statuses)
  chosen = next_probes(probes, gathered, prospects)
  prove every id in chosen { not holds_a_break(probes, statuses, probes[id].links) } by {
    evidence.clues_find_every_break(gathered.clues, probes, statuses, probes[id].links)
  }

  chosen
}

// Returns the most telling probes, best first. Each fault has one probe under way at a time, since
// its result decides which is best next, but separate faults are looked into side by side.
fn next_probes(probes: [Probe], found: Evidence, prospects: [Prospect]) -> List<ProbeId> {
  require prospects.size == probes.size
  claim every id in result {
    id < probes.size
      and prospects[id] is :available
      and may_pass(probes[id], found.clues)
      and any clue in found.clues {
        any link in probes[id].links { clue.suspects.has(link) }
      }
  }

  suspects = faults.suspects_of(found.clues)
  clusters = Clusters(found.clues)
  var busy = Set<ClusterId>()
  for id in telling_probes(probes_with(:awaited, prospects), probes, suspects, found.clues) {
    busy.extend(clusters.crossed_by(probes[id].links))
  }

  // There can be thousands of spares, so they're only looked into for a fault that's ready for one.
  if busy.size == clusters.clues.size { return [] }

  ready = probes_with(:available, prospects).filter(id => {
    not probes[id].links.any(link => clusters.of(link) is some(cluster) and busy.has(cluster))
  })

  telling = telling_probes(ready, probes, suspects, found.clues)
  if telling.is_empty() { return [] }
  one_per_fault(ranking.best_first(telling, probes, found, clusters, prospects))
}

fn one_per_fault(best_first: [Candidate]) -> List<ProbeId> {
  claim every id in result {
    any candidate in best_first { candidate.probe == id }
  }

  var busy = Set<ClusterId>(), chosen = List<ProbeId>()
  for candidate in best_first {
    if busy.has_any(candidate.crossed) { continue }
    busy.add_all(candidate.crossed)
    chosen.push(candidate.probe)
  }

  chosen
}

// So nothing is lost by stopping early when there are no options.
proof fn picks_need_options(probes: [Probe], statuses: [Status], prospects: [Prospect]) {
  require statuses.size == probes.size, prospects.size == probes.size
  claim if evidence.gather(probes, statuses) returns found
      and next_probes(probes, found, prospects) returns best
      and has_options(probes, statuses, prospects) returns has_any {
    has_any or best.size == 0
  }

  prove every clues: List<Clue> {
    every probe in probes {
      if evidence.say_it_all(clues, probes, statuses) {
        may_pass(probe, clues) != holds_a_break(probes, statuses, probe.links)
      }
    }
  } by {
    evidence.clues_find_every_break(clues, probes, statuses, probe.links)
  }
}
