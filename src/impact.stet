// Works out which sites an outage affects, from the checks that end at them. A report that never
// arrived may have been a pass or a failure. A check that goes there and back is no site's, since
// its path doesn't say which one it's for.
import ./ledger { Status }
import ./meaning
import ./topology { Probe, SiteId }

// Each of these sites has a check that failed. They're in the order that the scenario names them.
pub data Impact {
  out: List<SiteId>,         // All of their checks did.
  partly_out: List<SiteId>,  // Another passed.
  maybe_out: List<SiteId>,   // None passed, but a report is missing.
}

pub fn assess(probes: [Probe], statuses: [Status]) -> Impact {
  require statuses.size == probes.size
  claim meaning.lists_the_affected_sites(result, probes, statuses)

  failing = ends_of_checks([:failed], probes, statuses).keys().sorted()
  passing = ends_of_checks([:passed], probes, statuses)
  missing = ends_of_checks([:unasked, :requested], probes, statuses)
  prove every site: SiteId {
    failing.has(site) == meaning.has_check(site, [:failed], probes, statuses)
  }

  Impact {
    out: failing.filter(site => not passing.has(site) and not missing.has(site)),
    partly_out: failing.filter(site => passing.has(site)),
    maybe_out: failing.filter(site => not passing.has(site) and missing.has(site)),
  }
}

fn ends_of_checks(wanted: [Status], probes: [Probe], statuses: [Status]) -> Set<SiteId> {
  require statuses.size == probes.size
  claim every site: SiteId {
    result.has(site) == meaning.has_check(site, wanted, probes, statuses)
  }

  var ends = Set<SiteId>()
  for id, probe in probes {
    if probe.is_routine and probe.end != probe.start and wanted.has(statuses[id]) {
      ends.add(probe.end)
    }
  }

  ends
}
