// What a diagnosis leaves open, and whether any probe could still settle it.
import ./evidence { Clue, holds_a_clue }
import ./faults { Fault }
import ./planner { Prospect }
import ./topology { LinkId, Probe, ProbeId }

pub data Doubts {
  lookalikes: List<List<LinkId>>,  // sets of suspects that no available probe can tell apart
  untried: List<ProbeId>,          // those that could narrow the fault down, but have no report
}

// The probe crosses both links or neither, or else it's bound to fail because of some clue.
spec fn is_blind_to(probe: Probe, one: LinkId, other: LinkId, clues: [Clue]) -> Bool {
  probe.links.has(one) == probe.links.has(other) or any clue in clues {
    every link in clue.suspects { probe.links.has(link) }
  }
}

spec fn look_alike(links: [LinkId], probes: [Probe], prospects: [Prospect], clues: [Clue]) -> Bool {
  every one in links {
    every other in links { are_alike(one, other, probes, prospects, clues) }
  }
}

pub spec fn are_alike(
  one: LinkId,
  other: LinkId,
  probes: [Probe],
  prospects: [Prospect],
  clues: [Clue],
) -> Bool {
  every id in 0..probes.size {
    if prospects.get(id) is some(:available | :awaited) {
      is_blind_to(probes[id], one, other, clues)
    }
  }
}

// Any two links of the group that look alike are in one of the sets.
pub spec fn lists_alike(
  sets: [List<LinkId>],
  group: [LinkId],
  probes: [Probe],
  prospects: [Prospect],
  clues: [Clue],
) -> Bool {
  every one in group {
    every other in group {
      if one != other and are_alike(one, other, probes, prospects, clues) {
        any links in sets { links.has(one) and links.has(other) }
      }
    }
  }
}

// `clues` are those of all the faults, since one fault can spoil a probe of another.
pub fn about(fault: Fault, clues: [Clue], probes: [Probe], prospects: [Prospect]) -> Doubts {
  require prospects.size == probes.size
  claim every links in result.lookalikes { look_alike(links, probes, prospects, clues) }
  claim every links in result.lookalikes {
    every link in links {
      any group in fault.groups { group.has(link) }
    }
  }

  claim every group in fault.groups {
    lists_alike(result.lookalikes, group, probes, prospects, clues)
  }

  claim every id in result.untried { id < probes.size }
  claim every id in 0..probes.size {
    result.untried.has(id)
      == ((any link in probes[id].links {
        any group in fault.groups { group.has(link) }
      }) and not holds_a_clue(clues, probes[id].links))
  }

  untried = planner.telling_probes(probes, fault.groups.flat_map(group => group), clues)
  usable = untried.filter(id => prospects[id] is :available | :awaited).map(id => probes[id])
  prove every probe in usable {
    not holds_a_clue(clues, probe.links) and any id in 0..probes.size {
      probes[id] == probe and prospects[id] is :available | :awaited
    }
  }

  var lookalikes = List<List<LinkId>>()
  for at, group in fault.groups {
    invariant every links in lookalikes { look_alike(links, probes, prospects, clues) }
    invariant every done in fault.groups[..at] {
      lists_alike(lookalikes, done, probes, prospects, clues)
    }

    sets = unseparated(group, usable).filter(links => links.size > 1)
    lookalikes.append(sets)
  }

  Doubts { lookalikes, untried }
}

// Splits the group into sets of links that are on just the same of these probes.
fn unseparated(group: [LinkId], probes: [Probe]) -> List<List<LinkId>> {
  claim every links in result {
    every one in links {
      group.has(one) and every other in links {
        every probe in probes { probe.links.has(one) == probe.links.has(other) }
      }
    }
  }

  claim every one in group {
    every other in group {
      if every probe in probes { probe.links.has(one) == probe.links.has(other) } {
        any links in result { links.has(one) and links.has(other) }
      }
    }
  }

  group.group_by(link => probes.map(probe => probe.links.has(link))).values()
}
