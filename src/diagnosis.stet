// What an agent concludes from the reports that it holds. The spec's three rules are claimed here.
import ./evidence {
  Contradiction, crosses, has_failed, is_on_passed_path, is_true_clue, is_true_contradiction,
}
import ./faults { Fault, is_explained }
import ./ledger { Status }
import ./topology { LinkId, Probe, ProbeId }

pub data Diagnosis {
  faults: List<Fault>,
  contradictions: List<Contradiction>,
  masked: List<LinkId>,  // on a failed path and not cleared, but no explanation needs them
}

// Whichever explanation is the true one, and whichever of its links, the probe was bound to fail.
spec fn explains(fault: Fault, probes: [Probe], probe: Int) -> Bool {
  fault.explanations.size > 0
    and (any clue in fault.clues {
      any failure in clue.failures { failure == probe }
    })
    and every explanation in fault.explanations {
      any group in explanation {
        group < fault.groups.size
          and fault.groups[group].size > 0
          and every link in fault.groups[group] { crosses(probes, probe, link) }
      }
    }
}

pub fn diagnose(probes: [Probe], statuses: [Status]) -> Diagnosis {
  require statuses.size == probes.size

  // A link on a successful path is never blamed.
  claim every fault in result.faults {
    every group in fault.groups {
      every link in group { not is_on_passed_path(probes, statuses, link) }
    }
  }

  claim every link in result.masked { not is_on_passed_path(probes, statuses, link) }

  // Every failed path is explained, or is named with the results that contradict it.
  claim every probe in 0..statuses.size {
    if statuses[probe] is :failed {
      (any fault in result.faults { explains(fault, probes, probe) })
        or any named in result.contradictions { named.failed == probe }
    }
  }

  claim every named in result.contradictions { is_true_contradiction(probes, statuses, named) }

  // Only a report of a failure counts as one, and a link is only blamed for such a report.
  claim every fault in result.faults {
    every clue in fault.clues { is_true_clue(probes, statuses, clue) }
  }

  claim every fault in result.faults {
    every group in fault.groups {
      every link in group {
        any probe in 0..probes.size { has_failed(statuses, probe) and crosses(probes, probe, link) }
      }
    }
  }

  claim every fault in result.faults { is_explained(fault) }

  found = evidence.gather(probes, statuses)
  explained = explain_all(found.clues)
  prove every fault in explained {
    every clue in fault.clues {
      every probe in clue.failures { explains(fault, probes, probe) }
    }
  } by {
    explains_its_failures(fault, probes, statuses)
  }

  Diagnosis {
    faults: explained,
    contradictions: found.contradictions,
    masked: masked_links(probes, found),
  }
}

proof fn explains_its_failures(fault: Fault, probes: [Probe], statuses: [Status]) {
  require is_explained(fault), every clue in fault.clues { is_true_clue(probes, statuses, clue) }
  claim every clue in fault.clues {
    every probe in clue.failures { explains(fault, probes, probe) }
  }
}

fn explain_all(clues: [evidence.Clue]) -> List<Fault> {
  claim every fault in result {
    is_explained(fault) and every clue in fault.clues { clues.has(clue) }
  }

  claim every clue in clues {
    any fault in result { fault.clues.has(clue) }
  }

  faults.split(clues).map(cluster => faults.explain(cluster))
}

fn masked_links(probes: [Probe], found: evidence.Evidence) -> List<LinkId> {
  claim every link in result { not found.cleared_by.has(link) }

  suspects = Set.of(faults.suspects_of(found.clues))
  on_failed_paths =
    found.clues.flat_map(clue => clue.failures.flat_map(probe => probes[probe].links))
  Set.of(on_failed_paths)
    .keys()
    .filter(link => not found.cleared_by.has(link) and not suspects.has(link))
}

// Whether these are the results that probes would give if just the links in `down` were down.
pub spec fn are_faithful(probes: [Probe], statuses: [Status], down: [LinkId]) -> Bool {
  statuses.size == probes.size and every probe in 0..probes.size {
    is_cut = any link in probes[probe].links { down.has(link) }
    (if statuses[probe] is :passed { not is_cut }) and (if statuses[probe] is :failed { is_cut })
  }
}

// The harm to rule out: however many reports are missing, nobody is sent to mend a working link,
// or told to distrust good results.
pub proof fn no_false_alarm(probes: [Probe], statuses: [Status], down: [LinkId]) {
  require are_faithful(probes, statuses, down)
  claim if diagnose(probes, statuses) returns diagnosis { diagnosis.contradictions.size == 0 }
  claim if diagnose(probes, statuses) returns diagnosis {
    every fault in diagnosis.faults {
      if fault.certain_link() is some(link) { down.has(link) }
    }
  }

  claim if diagnose(probes, statuses) returns diagnosis {
    every fault in diagnosis.faults {
      every clue in fault.clues {
        any link in clue.suspects { down.has(link) }
      }
    }
  }

  prove if diagnose(probes, statuses) returns diagnosis {
    if diagnosis.contradictions.size > 0 {
      is_true_contradiction(probes, statuses, diagnosis.contradictions[0])
    }
  }
}
