// What an agent has to go on, when it plans or gives its diagnosis.
import ./ledger { Interval, Stamp, Status }
import ./topology { Probe }

// Whether an agent can hope for a probe's report.
pub type Prospect =
  | available  // It hasn't been asked for, and its owner seems to be answering.
  | awaited    // Its report, or first word from its owner, is expected and isn't overdue.
  | out_of_reach
  | reported

// All that a diagnosis is drawn from. The lists are by probe, and the stamps are a ledger's.
pub data Knowledge {
  probes: [Probe],
  statuses: [Status],
  prospects: List<Prospect>,
  recheck: Interval?,
  stamps: [Stamp],
}
  where statuses.size == probes.size
    and prospects.size == probes.size
    and stamps.size == if recheck is none { 0 } else { probes.size }
