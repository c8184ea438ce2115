// Works out which sites an outage affects, from the checks that end at them. A report that never
// arrived counts neither for a site nor against it.
import ./ledger { Status }
import ./meaning
import ./topology { Probe, SiteId }

// Each of these sites has a check that failed. They're in the order that the scenario names them.
pub data Impact {
  out: List<SiteId>,         // None of their checks passed.
  partly_out: List<SiteId>,  // Some did.
}

pub fn assess(probes: [Probe], statuses: [Status]) -> Impact {
  require statuses.size == probes.size
  claim meaning.lists_the_affected_sites(result, probes, statuses)

  failing = ends_of_checks(:failed, probes, statuses).keys().sorted()
  passing = ends_of_checks(:passed, probes, statuses)
  prove every site: SiteId {
    failing.has(site) == meaning.has_check(site, :failed, probes, statuses)
  }

  Impact {
    out: failing.filter(site => not passing.has(site)),
    partly_out: failing.filter(site => passing.has(site)),
  }
}

fn ends_of_checks(wanted: Status, probes: [Probe], statuses: [Status]) -> Set<SiteId> {
  require statuses.size == probes.size
  claim every site: SiteId {
    result.has(site) == meaning.has_check(site, wanted, probes, statuses)
  }

  var ends = Set<SiteId>()
  for id, probe in probes {
    if probe.is_routine and statuses[id] == wanted { ends.add(probe.end) }
  }

  ends
}
