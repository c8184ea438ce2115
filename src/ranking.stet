// Puts the telling probes in order, from the most telling to the least.
import ./evidence { Evidence }
import ./faults { ClusterId, Clusters }
import ./forecast { Forecast, Outlook }
import ./knowledge { Prospect }
import ./odds { Odds, Tiers }
import ./provers
import ./topology { Probe, ProbeId }

pub data Candidate {
  probe: ProbeId,
  crossed: Set<ClusterId>,  // those whose suspects it crosses
  chance_to_pass: F64,
}

// Less is better, and each field only breaks the ties that those above it leave.
data Rank {
  tier: Int,             // Even odds rule out half of the smallest explanations either way.
  proves_nothing: Bool,  // It isn't among those that provers.stet puts first.
  outlook: Outlook,      // how far it should leave a fault from being settled
  tends_to_fail: Bool,   // A pass is better, since it clears links for good.
  length: Size,
}

Rank is Ordered

pub fn best_first(
  telling: [ProbeId],
  probes: [Probe],
  found: Evidence,
  clusters: Clusters,
  prospects: [Prospect],
) -> List<Candidate> {
  claim every candidate in result { telling.has(candidate.probe) }

  explained = clusters.clues.map(clues => faults.explain(clues))
  odds_by_cluster = explained.map(fault => Odds(fault))
  candidates = telling.map(probe => {
    path = probes[probe].links
    crossed = Set.of(clusters.crossed_by(path))
    var chance = 1.0
    for id in crossed { chance *= odds_by_cluster[id].chance_to_avoid(path) }
    Candidate { probe, crossed, chance_to_pass: chance }
  })

  tiers = Tiers(candidates.map(candidate => candidate.chance_to_pass))
  forecast = Forecast(found, explained, in_reach(probes, prospects))
  proving = provers.find(candidates, probes, found, forecast.likely, clusters)
  var ranks = Map<ProbeId, Rank>()
  for candidate in candidates {
    probe = probes[candidate.probe]
    ranks[candidate.probe] = Rank {
      tier: tiers.of(candidate.chance_to_pass),
      proves_nothing: not proving.has(candidate.probe),
      outlook: forecast.outlook_after(probe),
      tends_to_fail: odds.tends_to_fail(candidate.chance_to_pass),
      length: probe.links.size,
    }
  }

  candidates.sorted_by(candidate => ranks[candidate.probe])
}

fn in_reach(probes: [Probe], prospects: [Prospect]) -> List<read Probe> {
  var hoped_for = List<read Probe>()
  for id, prospect in prospects {
    if prospect is :available | :awaited { hoped_for.push(probes[id]) }
  }

  hoped_for
}
