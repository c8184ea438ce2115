// Finds the failures that a recheck has confirmed. A pass that's newer than a failure may have
// cleared the very link that caused it, and would leave the blame on the rest of its path.
import ./damage { Conditions, Tick }
import ./evidence { crosses, has_failed, has_passed, is_on_passed_path }
import ./holders { Holders }
import ./ledger { Stamp, Status }
import ./topology { LinkId, Probe }

// Its latest result is a failed recheck, and no pass from a later tick crosses any of its links.
pub spec fn is_confirmed(probes: [Probe], statuses: [Status], stamps: [Stamp], id: Int) -> Bool {
  has_failed(statuses, id)
    and id < probes.size
    and stamps.get(id) is some(stamp)
    and stamp.is_recheck
    and every link in probes[id].links {
      not has_passed_after(probes, statuses, stamps, link, stamp.tick)
    }
}

spec fn has_passed_after(
  probes: [Probe],
  statuses: [Status],
  stamps: [Stamp],
  link: LinkId,
  tick: Int,
) -> Bool {
  any id, stamp in stamps {
    has_passed(statuses, id) and crosses(probes, id, link) and stamp.tick > tick
  }
}

pub spec fn is_uncleared(probes: [Probe], statuses: [Status], id: Int, link: LinkId) -> Bool {
  crosses(probes, id, link) and not is_on_passed_path(probes, statuses, link)
}

// Each result is what the damage called for in the tick that's stamped on it.
pub spec fn are_true_to_their_ticks(
  probes: [Probe],
  statuses: [Status],
  stamps: [Stamp],
  conditions: Conditions,
) -> Bool {
  statuses.size == probes.size and stamps.size == probes.size and every id in 0..probes.size {
    if statuses[id] is :passed | :failed {
      (statuses[id] is :failed) == conditions.would_fail(probes[id].links, id, stamps[id].tick)
    }
  }
}

// The link that failed the recheck had been down since tick 0, so only a later pass could clear it.
pub proof fn keeps_its_cause(
  probes: [Probe],
  statuses: [Status],
  stamps: [Stamp],
  conditions: Conditions,
) {
  require conditions.only_improve(), are_true_to_their_ticks(probes, statuses, stamps, conditions)
  claim every id in 0..probes.size {
    if is_confirmed(probes, statuses, stamps, id) {
      any link in probes[id].links {
        is_uncleared(probes, statuses, id, link) and conditions.has(:down(link), 0)
      }
    }
  }
}

// It's worked out once for a diagnosis, which can have thousands of faults.
pub type Confirmations {
  uncleared: Holders,  // the uncleared links by probe, and none unless its failure is confirmed
}

pub spec fn Confirmations.is_of(
  self,
  probes: [Probe],
  statuses: [Status],
  stamps: [Stamp],
) -> Bool {
  @uncleared.sets.size == probes.size and every id in 0..probes.size {
    every link: LinkId {
      @uncleared.sets[id].has(link)
        == (is_confirmed(probes, statuses, stamps, id) and is_uncleared(probes, statuses, id, link))
    }
  }
}

pub fn Confirmations.new(probes: [Probe], statuses: [Status], stamps: [Stamp]) -> Confirmations {
  require statuses.size == probes.size, stamps.size == probes.size
  claim result.is_of(probes, statuses, stamps)

  last_pass = last_passes(probes, statuses, stamps)
  uncleared: List<List<LinkId>> = List.filled_by(probes.size, id => {
    links = probes[id].links
    stands = statuses[id] is :failed
      and stamps[id].is_recheck
      and not links.any(link => last_pass.get(link) is some(tick) and tick > stamps[id].tick)
    if stands { links.filter(link => not last_pass.has(link)) } else { [] }
  })

  Confirmations { uncleared: Holders(uncleared) }
}

// Maps each link on a successful path to the latest tick in which one crossed it.
fn last_passes(probes: [Probe], statuses: [Status], stamps: [Stamp]) -> Map<LinkId, Tick> {
  require statuses.size == probes.size, stamps.size == probes.size
  claim every link, tick in result {
    any id, stamp in stamps {
      has_passed(statuses, id) and crosses(probes, id, link) and stamp.tick == tick
    }
  }

  claim every id, stamp in stamps {
    if has_passed(statuses, id) {
      every link in probes[id].links { result.get(link) is some(tick) and tick >= stamp.tick }
    }
  }

  var last_pass = Map<LinkId, Tick>()
  for id, stamp in stamps {
    if statuses[id] is not :passed { continue }
    for link in probes[id].links {
      edit latest = last_pass.get_or_insert(link, stamp.tick)
      latest = max(latest, stamp.tick)
    }
  }

  last_pass
}

// Whether some confirmed failure has just these as its uncleared links.
pub fn Confirmations.confirm(self, links: [LinkId]) -> Bool {
  claim result
    == (links.size > 0 and any path in @uncleared.sets {
      every link: LinkId { path.has(link) == links.has(link) }
    })

  @uncleared.of_any(links).any(id => {
    path = @uncleared.sets[id]
    path.all(link => links.has(link)) and links.all(link => path.has(link))
  })
}
