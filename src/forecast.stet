// Looks ahead, to see how near a probe would come to settling a fault. The odds can't say that once
// the smallest explanations agree on every result, and all that's left is to prove them right.
import ./evidence { Clue, Evidence }
import ./faults { Fault }
import ./topology { LinkId, Probe }

// How a clue stands, where less is better. First comes the number of its suspects that look
// innocent but that no probe could clear, and then the number of them all.
pub type Outlook = (Size, Size)

pub type Forecast {
  found: read Evidence,
  pub readonly likely: Set<LinkId>,  // in a smallest explanation
  clearable: Set<LinkId>,  // on a probe that can be had, and that should pass
  best_clues: Map<LinkId, (Outlook, Size)> = Map(),  // by suspect, with the clue's position
}

pub fn Forecast.new(found: Evidence, explained: [Fault], in_reach: [read Probe]) -> Forecast {
  var likely = Set<LinkId>(), clearable = Set<LinkId>()
  for fault in explained {
    for group in Set.of(fault.explanations.join([])) { likely.extend(fault.groups[group]) }
  }

  for probe in in_reach {
    if not probe.links.any(link => likely.has(link)) { clearable.extend(probe.links) }
  }

  var forecast = Forecast { found, likely, clearable }
  for at, clue in found.clues {
    rated = (forecast.outlook_of(clue.suspects), at)
    for link in clue.suspects {
      edit best = forecast.best_clues.get_or_insert(link, rated)
      if rated < best { best = rated }
    }
  }

  forecast
}

// The best clue that a telling probe should leave. One that fails makes a clue of its own, and one
// that passes narrows those that it crosses.
pub fn Forecast.outlook_after(self, probe: Probe) -> Outlook {
  if probe.links.any(link => @likely.has(link)) {
    return @outlook_of(probe.links.filter(link => not @found.cleared_by.has(link)))
  }

  crossed = Set.of(probe.links.filter_map(link => @best_clues.get(link)?.1))
  crossed
      .map(at => @outlook_of(@found.clues[at].suspects.filter(link => not probe.links.has(link))))
      .min()
    else panic("a telling probe crosses a suspect")
}

fn Forecast.outlook_of(self, suspects: [LinkId]) -> Outlook {
  (suspects.count(link => not @likely.has(link) and not @clearable.has(link)), suspects.size)
}
