// Sorts a round's results into the links that they clear, the clues that they give about broken
// links, and the results that contradict each other.
import ./ledger { Status }
import ./subsets
import ./topology { LinkId, Probe, ProbeId }

// At least one of the suspects is broken, and any one of them would explain all of the failures.
pub data Clue {
  suspects: List<LinkId>,  // the links of the first failure's path that weren't cleared
  failures: List<ProbeId>,
} where suspects.size > 0

// A probe that failed, though each link on its path is on the path of one that passed.
pub data Contradiction { failed: ProbeId, passed: List<ProbeId> }

pub data Evidence {
  cleared_by: Map<LinkId, ProbeId>,
  clues: List<Clue>,  // No clue has all of another's suspects.
  contradictions: List<Contradiction>,
}

pub spec fn has_passed(statuses: [Status], probe: Int) -> Bool {
  0 <= probe < statuses.size and statuses[probe] is :passed
}

pub spec fn has_failed(statuses: [Status], probe: Int) -> Bool {
  0 <= probe < statuses.size and statuses[probe] is :failed
}

pub spec fn crosses(probes: [Probe], probe: Int, link: LinkId) -> Bool {
  0 <= probe < probes.size and probes[probe].links.has(link)
}

pub spec fn is_on_passed_path(probes: [Probe], statuses: [Status], link: LinkId) -> Bool {
  any probe in 0..probes.size { has_passed(statuses, probe) and crosses(probes, probe, link) }
}

// Some probe failed that can only have failed at one of these links. So one of them is broken, and
// a probe over all of them is bound to fail.
pub spec fn holds_a_break(probes: [Probe], statuses: [Status], links: [LinkId]) -> Bool {
  any probe in 0..probes.size {
    has_failed(statuses, probe)
      and (any link in probes[probe].links { not is_on_passed_path(probes, statuses, link) })
      and every link in probes[probe].links {
        links.has(link) or is_on_passed_path(probes, statuses, link)
      }
  }
}

pub spec fn is_true_clue(probes: [Probe], statuses: [Status], clue: Clue) -> Bool {
  clue.suspects.size > 0
    and clue.failures.size > 0
    and (every link in clue.suspects { not is_on_passed_path(probes, statuses, link) })
    and (every probe in clue.failures {
      has_failed(statuses, probe) and every link in clue.suspects { crosses(probes, probe, link) }
    })
    and clue.failures[0] < probes.size
    and every link in probes[clue.failures[0]].links {
      clue.suspects.has(link) or is_on_passed_path(probes, statuses, link)
    }
}

pub spec fn is_true_contradiction(
  probes: [Probe],
  statuses: [Status],
  named: Contradiction,
) -> Bool {
  has_failed(statuses, named.failed)
    and named.failed < probes.size
    and (every probe in named.passed { has_passed(statuses, probe) })
    and every link in probes[named.failed].links {
      any probe in named.passed { crosses(probes, probe, link) }
    }
}

pub spec fn is_in_a_clue(clues: [Clue], probe: Int) -> Bool {
  any clue in clues {
    any failure in clue.failures { failure == probe }
  }
}

// The clues say all that the failures do about which links are broken, and no more.
pub spec fn say_it_all(clues: [Clue], probes: [Probe], statuses: [Status]) -> Bool {
  (every clue in clues { is_true_clue(probes, statuses, clue) }) and every probe in 0..probes.size {
    if has_failed(statuses, probe) {
      is_in_a_clue(clues, probe)
        or every link in probes[probe].links { is_on_passed_path(probes, statuses, link) }
    }
  }
}

pub spec fn holds_a_clue(clues: [Clue], links: [LinkId]) -> Bool {
  any clue in clues {
    every link in clue.suspects { links.has(link) }
  }
}

pub proof fn clues_find_every_break(
  clues: [Clue],
  probes: [Probe],
  statuses: [Status],
  links: [LinkId],
) {
  require say_it_all(clues, probes, statuses)
  claim holds_a_clue(clues, links) == holds_a_break(probes, statuses, links)
}

pub fn gather(probes: [Probe], statuses: [Status]) -> Evidence {
  require statuses.size == probes.size
  claim every clue in result.clues { is_true_clue(probes, statuses, clue) }
  claim every named in result.contradictions { is_true_contradiction(probes, statuses, named) }

  claim say_it_all(result.clues, probes, statuses)

  // No successful path is left out.
  claim every probe in 0..probes.size {
    if statuses[probe] is :passed {
      every link in probes[probe].links { result.cleared_by.has(link) }
    }
  }

  // No failure is left out.
  claim every probe in 0..statuses.size {
    if statuses[probe] is :failed {
      is_in_a_clue(result.clues, probe) or result.contradictions.any(named => named.failed == probe)
    }
  }

  cleared_by = clear_links(probes, statuses)
  failures = list_failures(probes, statuses, cleared_by)

  // A failure that has all of a narrower one's suspects says nothing more about what's broken, so
  // it joins that one's clue. This is what turns fifty failed checks into one clue.
  var clues = List<Clue>(), contradictions = List<Contradiction>(), index = subsets.Index()
  for at, failure in failures {
    invariant index.sets.size == clues.size
    invariant every n in 0..clues.size { index.sets[n] == clues[n].suspects }

    // Each failure so far has gone into a true clue or a true contradiction.
    invariant every clue in clues { is_true_clue(probes, statuses, clue) }
    invariant every named in contradictions { is_true_contradiction(probes, statuses, named) }
    invariant every done in failures[..at] {
      is_in_a_clue(clues, done.probe) or contradictions.any(named => named.failed == done.probe)
    }

    if failure.suspects.is_empty() {
      passed = witnesses(probes[failure.probe].links, cleared_by)
      contradictions.push(Contradiction { failed: failure.probe, passed })
    } else if index.find_within(failure.suspects) is some(narrower) {
      clues[narrower].failures.push(failure.probe)
    } else {
      index.add(failure.suspects)
      clues.push(Clue { suspects: failure.suspects, failures: [failure.probe] })
    }
  }

  Evidence { cleared_by, clues, contradictions }
}

// For finding a clue whose suspects all lie on a path.
pub fn index_clues(clues: [Clue], finds_near_misses: Bool = false) -> subsets.Index {
  claim result.sets.size == clues.size
  claim every at in 0..clues.size { result.sets[at] == clues[at].suspects }

  var index = subsets.Index(finds_near_misses)
  for clue in clues { index.add(clue.suspects) }
  index
}

// Maps each link on a successful path to one of the probes that cleared it.
pub fn clear_links(probes: [Probe], statuses: [Status]) -> Map<LinkId, ProbeId> {
  require statuses.size == probes.size
  claim every link, probe in result { has_passed(statuses, probe) and crosses(probes, probe, link) }
  claim every probe in 0..probes.size {
    if statuses[probe] is :passed {
      every link in probes[probe].links { result.has(link) }
    }
  }

  var cleared_by = Map<LinkId, ProbeId>()
  for probe, status in statuses {
    if status is not :passed { continue }
    for link in probes[probe].links { cleared_by[link] = probe }
  }

  cleared_by
}

data Failure { probe: ProbeId, suspects: List<LinkId> }

// Those with the fewest suspects come first.
fn list_failures(
  probes: [Probe],
  statuses: [Status],
  cleared_by: Map<LinkId, ProbeId>,
) -> List<Failure> {
  require statuses.size == probes.size
  claim every probe in 0..statuses.size {
    if statuses[probe] is :failed {
      any failure in result { failure.probe == probe }
    }
  }

  claim every failure in result {
    has_failed(statuses, failure.probe)
      and (every link in failure.suspects {
        crosses(probes, failure.probe, link) and not cleared_by.has(link)
      })
      and every link in probes[failure.probe].links {
        failure.suspects.has(link) or cleared_by.has(link)
      }
  }

  var failures = List<Failure>()
  for probe, status in statuses {
    if status is not :failed { continue }
    failures.push(Failure {
      probe,
      suspects: probes[probe].links.filter(link => not cleared_by.has(link)),
    })
  }

  failures.sorted_by(failure => failure.suspects.size)
}

// The probes that cleared these links.
fn witnesses(links: [LinkId], cleared_by: Map<LinkId, ProbeId>) -> List<ProbeId> {
  claim every probe in result {
    any link in links { cleared_by.get(link) == probe }
  }

  claim every link in links {
    if cleared_by.get(link) is some(probe) { result.has(probe) }
  }

  var passed = List<ProbeId>()
  for link in links {
    if cleared_by.get(link) is some(probe) { passed.push_unique(probe) }
  }

  passed
}
