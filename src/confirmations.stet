// Finds the failures that a recheck has confirmed. A pass that's newer than a failure may have
// cleared the very link that caused it, and would leave the blame on the rest of its path.
import ./damage { Conditions, Tick }
import ./evidence { crosses, has_failed, has_passed, is_on_passed_path }
import ./holders { Holders }
import ./knowledge { Knowledge }
import ./ledger { Stamp, Status }
import ./topology { LinkId, Probe }

// Its latest result is a failed recheck, and no pass from a later tick crosses any of its links.
pub spec fn is_confirmed(known: Knowledge, id: Int) -> Bool {
  has_failed(known.statuses, id)
    and id < known.probes.size
    and known.stamps.get(id) is some(stamp)
    and stamp.is_recheck
    and every link in known.probes[id].links { not has_passed_after(known, link, stamp.tick) }
}

spec fn has_passed_after(known: Knowledge, link: LinkId, tick: Int) -> Bool {
  any id, stamp in known.stamps {
    has_passed(known.statuses, id) and crosses(known.probes, id, link) and stamp.tick > tick
  }
}

pub spec fn is_uncleared(known: Knowledge, id: Int, link: LinkId) -> Bool {
  crosses(known.probes, id, link) and not is_on_passed_path(known.probes, known.statuses, link)
}

// Each result is what the damage called for in the tick that's stamped on it.
pub spec fn are_true_to_their_ticks(
  probes: [Probe],
  statuses: [Status],
  stamps: [Stamp],
  conditions: Conditions,
) -> Bool {
  statuses.size == probes.size and stamps.size == probes.size and every id in 0..probes.size {
    if statuses[id] is :passed | :failed {
      (statuses[id] is :failed) == conditions.would_fail(probes[id].links, id, stamps[id].tick)
    }
  }
}

// The link that failed the recheck had been down since tick 0, so only a later pass could clear it.
pub proof fn keeps_its_cause(known: Knowledge, conditions: Conditions) {
  require conditions.only_improve(),
    are_true_to_their_ticks(known.probes, known.statuses, known.stamps, conditions)
  claim every id in 0..known.probes.size {
    if is_confirmed(known, id) {
      any link in known.probes[id].links {
        is_uncleared(known, id, link) and conditions.has(:down(link), 0)
      }
    }
  }
}

// It's worked out once for a diagnosis, which can have thousands of faults.
pub type Confirmations {
  pub readonly known: read Knowledge,
  uncleared: Holders,  // the uncleared links by probe, and none unless its failure is confirmed
}
  claim if @known.recheck is not none {
    @uncleared.sets.size == @known.probes.size and every id in 0..@known.probes.size {
      every link: LinkId {
        @uncleared.sets[id].has(link)
          == (is_confirmed(@known, id) and is_uncleared(@known, id, link))
      }
    }
  }

pub fn Confirmations.new(known: Knowledge) -> Confirmations {
  claim identical(result.known, known)

  if known.recheck is none { return Confirmations { known, uncleared: Holders([]) } }

  last_pass = last_passes(known)
  uncleared: List<List<LinkId>> = List.filled_by(known.probes.size, id => {
    links = known.probes[id].links
    stands = known.statuses[id] is :failed
      and known.stamps[id].is_recheck
      and not links.any(link => last_pass.get(link) is some(tick) and tick > known.stamps[id].tick)
    if stands { links.filter(link => not last_pass.has(link)) } else { [] }
  })

  Confirmations { known, uncleared: Holders(uncleared) }
}

// Maps each link on a successful path to the latest tick in which one crossed it.
fn last_passes(known: Knowledge) -> Map<LinkId, Tick> {
  claim every link, tick in result {
    any id, stamp in known.stamps {
      has_passed(known.statuses, id) and crosses(known.probes, id, link) and stamp.tick == tick
    }
  }

  claim every id, stamp in known.stamps {
    if has_passed(known.statuses, id) {
      every link in known.probes[id].links { result.get(link) is some(tick) and tick >= stamp.tick }
    }
  }

  var last_pass = Map<LinkId, Tick>()
  for id, stamp in known.stamps {
    if known.statuses[id] is not :passed { continue }
    for link in known.probes[id].links {
      edit latest = last_pass.get_or_insert(link, stamp.tick)
      latest = max(latest, stamp.tick)
    }
  }

  last_pass
}

// Whether these links can be called broken. Nothing needs confirming without rechecks. With them,
// some confirmed failure has to have just these as its uncleared links.
pub fn Confirmations.support(self, links: [LinkId]) -> Bool {
  claim result
    == (@known.recheck is none
      or (links.size > 0 and any path in @uncleared.sets {
        every link: LinkId { path.has(link) == links.has(link) }
      }))

  if @known.recheck is none { return true }

  @uncleared.of_any(links).any(id => {
    path = @uncleared.sets[id]
    path.all(link => links.has(link)) and links.all(link => path.has(link))
  })
}
