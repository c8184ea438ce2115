// What a diagnosis leaves open, and whether any probe could still settle it.
import ./evidence { Clue, holds_a_clue }
import ./faults { Fault }
import ./holders { Holders }
import ./knowledge { Knowledge }
import ./topology { LinkId, Probe, ProbeId }

pub data Doubts {
  lookalikes: List<List<LinkId>>,  // sets of suspects that no available probe can tell apart
  untried: List<ProbeId>,          // those that could narrow the fault down, but have no report
}

// The probe crosses both links or neither, or else it's bound to fail because of some clue.
spec fn is_blind_to(probe: Probe, one: LinkId, other: LinkId, clues: [Clue]) -> Bool {
  probe.links.has(one) == probe.links.has(other) or any clue in clues {
    every link in clue.suspects { probe.links.has(link) }
  }
}

spec fn look_alike(links: [LinkId], known: Knowledge, clues: [Clue]) -> Bool {
  every one in links {
    every other in links { are_alike(one, other, known, clues) }
  }
}

pub spec fn are_alike(one: LinkId, other: LinkId, known: Knowledge, clues: [Clue]) -> Bool {
  every id in 0..known.probes.size {
    if known.prospects.get(id) is some(:available | :awaited) {
      is_blind_to(known.probes[id], one, other, clues)
    }
  }
}

// Any two links of the group that look alike are in one of the sets.
pub spec fn lists_alike(
  sets: [List<LinkId>],
  group: [LinkId],
  known: Knowledge,
  clues: [Clue],
) -> Bool {
  every one in group {
    every other in group {
      if one != other and are_alike(one, other, known, clues) {
        any links in sets { links.has(one) and links.has(other) }
      }
    }
  }
}

// The paths of the probes that may pass, by probe, with the others' left empty. It's worked out
// once for a diagnosis, which can have thousands of faults.
pub type Survey {
  pub readonly known: read Knowledge,
  pub readonly clues: [Clue],  // of all the faults, since one fault can spoil a probe of another
  hopeful: Holders,
  usable: Holders,  // only those that are available or awaited
}
  claim @hopeful.sets.size == @known.probes.size
    and @usable.sets.size == @known.probes.size
    and every id in 0..@known.probes.size {
      path = @known.probes[id].links
      may_pass = not holds_a_clue(@clues, path)
      is_usable = may_pass and @known.prospects.get(id) is some(:available | :awaited)
      (if may_pass { @hopeful.sets[id] == path } else { @hopeful.sets[id].size == 0 })
        and if is_usable { @usable.sets[id] == path } else { @usable.sets[id].size == 0 }
    }

pub fn Survey.new(known: Knowledge, clues: [Clue]) -> Survey {
  claim identical(result.known, known) and result.clues == clues

  index = evidence.index_clues(clues)
  hopeful: List<List<LinkId>> =
    known.probes.map(probe => if index.find_within(probe.links) is none { probe.links } else { [] })
  usable: List<List<LinkId>> = List.filled_by(
    known.probes.size,
    id => if known.prospects[id] is :available | :awaited { hopeful[id] } else { [] },
  )
  Survey { known, clues, hopeful: Holders(hopeful), usable: Holders(usable) }
}

pub fn Survey.doubts_about(self, fault: Fault) -> Doubts {
  claim every links in result.lookalikes { look_alike(links, @known, @clues) }
  claim every links in result.lookalikes {
    every link in links {
      any group in fault.groups { group.has(link) }
    }
  }

  claim every group in fault.groups { lists_alike(result.lookalikes, group, @known, @clues) }
  claim every id in result.untried { id < @known.probes.size }
  claim every id in 0..@known.probes.size {
    result.untried.has(id)
      == ((any link in @known.probes[id].links {
        any group in fault.groups { group.has(link) }
      }) and not holds_a_clue(@clues, @known.probes[id].links))
  }

  var lookalikes = List<List<LinkId>>()
  for group in fault.groups {
    sets = @usable.unseparated(group).filter(links => links.size > 1)
    lookalikes.append(sets)
  }

  Doubts { lookalikes, untried: @hopeful.of_any(fault.groups.flat_map(group => group)) }
}
