// What an agent concludes from the reports that it holds. The claims here are steps toward those of
// statements.list, which has the spec's three rules.
import ./evidence {
  Contradiction, is_in_a_clue, is_on_passed_path, is_true_clue, is_true_contradiction,
}
import ./faults { Fault, is_explained }
import ./ledger { Status }
import ./topology { LinkId, Probe }

pub data Diagnosis {
  faults: List<Fault>,
  contradictions: List<Contradiction>,
  masked: List<LinkId>,  // on a failed path and not cleared, but no explanation needs them
}

pub fn diagnose(probes: [Probe], statuses: [Status]) -> Diagnosis {
  require statuses.size == probes.size

  // This covers all of a fault's explanations, and not just those that are printed.
  claim every fault in result.faults { is_explained(fault) }
  claim every fault in result.faults {
    every clue in fault.clues { is_true_clue(probes, statuses, clue) }
  }

  claim every named in result.contradictions { is_true_contradiction(probes, statuses, named) }
  claim every link in result.masked { not is_on_passed_path(probes, statuses, link) }

  // No failure is left out.
  claim every probe in 0..statuses.size {
    if statuses[probe] is :failed {
      (any fault in result.faults { is_in_a_clue(fault.clues, probe) })
        or any named in result.contradictions { named.failed == probe }
    }
  }

  found = evidence.gather(probes, statuses)
  Diagnosis {
    faults: explain_all(found.clues),
    contradictions: found.contradictions,
    masked: masked_links(probes, found),
  }
}

fn explain_all(clues: [evidence.Clue]) -> List<Fault> {
  claim every fault in result {
    is_explained(fault) and every clue in fault.clues { clues.has(clue) }
  }

  claim every clue in clues {
    any fault in result { fault.clues.has(clue) }
  }

  faults.split(clues).map(cluster => faults.explain(cluster))
}

fn masked_links(probes: [Probe], found: evidence.Evidence) -> List<LinkId> {
  claim every link in result { not found.cleared_by.has(link) }

  suspects = Set.of(faults.suspects_of(found.clues))
  on_failed_paths =
    found.clues.flat_map(clue => clue.failures.flat_map(probe => probes[probe].links))
  Set.of(on_failed_paths)
    .keys()
    .filter(link => not found.cleared_by.has(link) and not suspects.has(link))
}

// Whether these are the results that probes would give if just the links in `down` were down.
pub spec fn are_faithful(probes: [Probe], statuses: [Status], down: [LinkId]) -> Bool {
  statuses.size == probes.size and every probe in 0..probes.size {
    is_cut = any link in probes[probe].links { down.has(link) }
    (if statuses[probe] is :passed { not is_cut }) and (if statuses[probe] is :failed { is_cut })
  }
}

// However many reports are missing, no clue is a false lead. That goes for the clues behind "Likely
// broken" too, of which the printed statements promise nothing.
pub proof fn every_clue_has_a_dead_suspect(probes: [Probe], statuses: [Status], down: [LinkId]) {
  require are_faithful(probes, statuses, down)
  claim if diagnose(probes, statuses) returns diagnosis {
    every fault in diagnosis.faults {
      every clue in fault.clues {
        any link in clue.suspects { down.has(link) }
      }
    }
  }
}
