// Chooses the probes to ask for next.
import ./evidence { Clue, Evidence, crosses, has_failed, holds_a_break, is_on_passed_path }
import ./faults
import ./forecast { Forecast, Promise }
import ./knowledge { Prospect }
import ./ledger { Status }
import ./odds { Odds, Tiers, tends_to_fail }
import ./topology { LinkId, Probe, ProbeId, probes_with }

// A probe is telling if it crosses a suspect, so that it may fail, and leaves out a suspect of
// every clue, so that it may pass.
pub spec fn is_telling(probe: Probe, suspects: [LinkId], clues: [Clue]) -> Bool {
  (any link in probe.links { suspects.has(link) }) and may_pass(probe, clues)
}

spec fn may_pass(probe: Probe, clues: [Clue]) -> Bool {
  every clue in clues {
    any link in clue.suspects { not probe.links.has(link) }
  }
}

// Going by the reports alone, the probe isn't bound to fail, and it crosses a link that may have
// caused a failure. So either result is possible, and a pass would clear that link.
pub spec fn is_worth_running(probe: Probe, probes: [Probe], statuses: [Status]) -> Bool {
  not holds_a_break(probes, statuses, probe.links) and any link in probe.links {
    not is_on_passed_path(probes, statuses, link)
      and any id in 0..probes.size { has_failed(statuses, id) and crosses(probes, id, link) }
  }
}

// Whether an available probe crosses an uncleared link of a failed path. If none does, there's
// nothing to ask for, and that takes far less work to find out than the clues do.
pub fn has_options(probes: [Probe], statuses: [Status], prospects: [Prospect]) -> Bool {
  require statuses.size == probes.size, prospects.size == probes.size
  claim every id in 0..probes.size {
    if prospects[id] is :available and is_worth_running(probes[id], probes, statuses) { result }
  }

  if not prospects.has(:available) { return false }

  testable = testable_links(probes, statuses, prospects)
  for id, status in statuses {
    if status is :failed and probes[id].links.any(link => testable.has(link)) { return true }
  }

  false
}

// The uncleared links that an available probe crosses.
fn testable_links(probes: [Probe], statuses: [Status], prospects: [Prospect]) -> Set<LinkId> {
  require statuses.size == probes.size, prospects.size == probes.size
  claim every id in 0..probes.size {
    if prospects[id] is :available {
      every link in probes[id].links {
        result.has(link) or is_on_passed_path(probes, statuses, link)
      }
    }
  }

  cleared_by = evidence.clear_links(probes, statuses)
  var testable = Set<LinkId>()
  for id, prospect in prospects {
    if prospect is not :available { continue }
    for link in probes[id].links {
      if not cleared_by.has(link) { testable.add(link) }
    }
  }

  testable
}

pub fn telling_probes(
  among: [ProbeId],
  probes: [Probe],
  suspects: [LinkId],
  clues: [Clue],
) -> List<ProbeId> {
  claim every id in result {
    among.has(id) and id < probes.size and is_telling(probes[id], suspects, clues)
  }

  claim every id in among {
    if id < probes.size and is_telling(probes[id], suspects, clues) { result.has(id) }
  }

  if among.is_empty() { return [] }

  suspect_set = Set.of(suspects)
  index = evidence.index_clues(clues)
  var telling = List<ProbeId>()
  for id in among {
    links = probes[id].links
    if links.any(link => suspect_set.has(link)) and index.find_within(links) is none {
      telling.push(id)
    }
  }

  telling
}

// Returns the most telling probes, best first. Each fault has one probe under way at a time, since
// its result decides which is best next, but separate faults are looked into side by side.
pub fn next_probes(probes: [Probe], found: Evidence, prospects: [Prospect]) -> List<ProbeId> {
  require prospects.size == probes.size
  claim every id in result {
    id < probes.size
      and prospects[id] is :available
      and may_pass(probes[id], found.clues)
      and any clue in found.clues {
        any link in probes[id].links { clue.suspects.has(link) }
      }
  }

  suspects = faults.suspects_of(found.clues)
  clusters = faults.split(found.clues)
  cluster_of = index_suspects(clusters)
  var busy = Set<Size>()
  for id in telling_probes(probes_with(:awaited, prospects), probes, suspects, found.clues) {
    busy.extend(probes[id].links.filter_map(link => cluster_of.get(link)))
  }

  // There can be thousands of spares, so they're only looked into for a fault that's ready for one.
  if busy.size == clusters.size { return [] }

  ready = probes_with(:available, prospects).filter(id => {
    not probes[id].links.any(link => cluster_of.get(link) is some(cluster) and busy.has(cluster))
  })

  candidates = telling_probes(ready, probes, suspects, found.clues).map(probe => Candidate {
    probe,
    crossed: Set.of(probes[probe].links.filter_map(link => cluster_of.get(link))),
  })

  if candidates.is_empty() { return [] }
  one_per_fault(ranked(candidates, probes, found, clusters, prospects))
}

// So an agent that has no options loses nothing by not asking the planner.
pub proof fn picks_need_options(probes: [Probe], statuses: [Status], prospects: [Prospect]) {
  require statuses.size == probes.size, prospects.size == probes.size
  claim if evidence.gather(probes, statuses) returns found
      and next_probes(probes, found, prospects) returns best
      and has_options(probes, statuses, prospects) returns has_any {
    has_any or best.size == 0
  }

  prove every clues: List<Clue> {
    every probe in probes {
      if evidence.say_it_all(clues, probes, statuses) {
        may_pass(probe, clues) != holds_a_break(probes, statuses, probe.links)
      }
    }
  } by {
    evidence.clues_find_every_break(clues, probes, statuses, probe.links)
  }
}

fn one_per_fault(best_first: [Candidate]) -> List<ProbeId> {
  claim every id in result {
    any candidate in best_first { candidate.probe == id }
  }

  var busy = Set<Size>(), chosen = List<ProbeId>()
  for candidate in best_first {
    if busy.has_any(candidate.crossed) { continue }
    busy.add_all(candidate.crossed)
    chosen.push(candidate.probe)
  }

  chosen
}

fn index_suspects(clusters: [List<Clue>]) -> Map<LinkId, Size> {
  var cluster_of = Map<LinkId, Size>()
  for at, cluster in clusters {
    for link in faults.suspects_of(cluster) { cluster_of[link] = at }
  }

  cluster_of
}

data Candidate {
  probe: ProbeId,
  crossed: Set<Size>,  // the clusters of clues whose suspects it crosses
}

// The best probe is the one nearest to even odds, which rules out half of the smallest explanations
// whichever way it goes. Of two that are as near, the better one could prove a link broken, or else
// comes closer to settling a fault. After that comes the likelier to pass, since a pass clears
// links for good, and then the shorter.
fn ranked(
  candidates: [Candidate],
  probes: [Probe],
  found: Evidence,
  clusters: [List<Clue>],
  prospects: [Prospect],
) -> List<Candidate> {
  claim every candidate in result {
    any given in candidates { given.probe == candidate.probe }
  }

  explained = clusters.map(cluster => faults.explain(cluster))
  by_fault = explained.map(fault => Odds(fault))
  var in_reach = List<read Probe>()
  for id, prospect in prospects {
    if prospect is :available | :awaited { in_reach.push(probes[id]) }
  }

  forecast = Forecast(found, explained, in_reach)
  chances = candidates.map(candidate => {
    links = probes[candidate.probe].links
    var chance = 1.0
    for at in candidate.crossed { chance *= by_fault[at].chance_to_avoid(links) }
    chance
  })

  tiers = Tiers(chances)
  promises = List.filled_by(
    candidates.size,
    at => forecast.promise_of(probes[candidates[at].probe], chances[at]),
  )
  is_prover = find_provers(candidates, promises, clusters)
  ranks = Map.of_pairs(List.filled_by(candidates.size, at => {
    probe = probes[candidates[at].probe]
    outlook = forecast.outlook_after(probe)
    rank = (
      tiers.of(chances[at]),
      not is_prover[at],
      outlook,
      tends_to_fail(chances[at]),
      probe.links.size,
    )
    (candidates[at].probe, rank)
  }))

  candidates.sorted_by(candidate => ranks[candidate.probe])
}

// Which candidates come first for what they could prove. A fault's long shots only do if there's no
// more than a path's worth of them, or fifty offices would each try their own link before any tried
// the one that they share.
fn find_provers(
  candidates: [Candidate],
  promises: [Promise],
  clusters: [List<Clue>],
) -> List<Bool> {
  var room: List<Int> = clusters.map(
    clues => clues.map(clue => clue.suspects.size).max() else panic("a fault has a clue")
  )
  for at, candidate in candidates {
    if promises[at] is not :long_shot { continue }
    for cluster in candidate.crossed { room[cluster] -= 1 }
  }

  List.filled_by(candidates.size, at => match promises[at] {
    :could_prove => true
    :long_shot => candidates[at].crossed.any(cluster => room[cluster] >= 0)
    :cannot_prove => false
  })
}
