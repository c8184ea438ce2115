// Decides what an agent's diagnosis says, and in what order. It's kept apart from the wording, so
// that claims can be about what's printed.
import ./covers
import ./diagnosis
import ./doubts
import ./evidence { Clue, Contradiction }
import ./faults { Fault }
import ./ledger { Status }
import ./planner { Prospect }
import ./topology { LinkId, Probe, ProbeId }

// The rest are counted, and their links are listed as other suspects.
const explanations_shown = 5

pub data Tally { passed: Size, failed: Size, missing: Size }

// The smallest explanations of a fault. They're only a good bet.
pub data Bets {
  shown: List<List<List<LinkId>>>,  // In each, one link of every list is broken.
  hidden: Size,
  quality: covers.Quality,
  other_suspects: List<LinkId>,
}

// The first two follow from the reports.
pub type Verdict = broken(LinkId) | at_least_one(List<LinkId>) | likely(Bets)

// All that's said of one fault.
pub data Account {
  verdict: Verdict,
  failures: List<ProbeId>,  // those that it explains
  lookalikes: List<List<LinkId>>,
  cannot_narrow: Bool,          // It says that no available probe can narrow the fault down.
  out_of_reach: List<ProbeId>,  // These could narrow it down,
  unfinished: List<ProbeId>,    // and so could these, but the round ended first.
}

// An empty list takes no words.
pub type Statement =
  | reports(Tally)
  | no_failure
  | fault(Account)
  | contradiction(Contradiction)
  | masked(List<LinkId>)
  | never_arrived(List<ProbeId>)

pub fn list(probes: [Probe], statuses: [Status], prospects: [Prospect]) -> List<Statement> {
  require statuses.size == probes.size, prospects.size == probes.size

  found = diagnosis.diagnose(probes, statuses)
  missing = probes_with(:requested, statuses)
  tally = Tally {
    passed: statuses.count(status => status is :passed),
    failed: statuses.count(status => status is :failed),
    missing: missing.size,
  }

  var said: List<Statement> = [:reports(tally)]
  if tally.failed == 0 { said.push(:no_failure) }

  clues = found.faults.flat_map(fault => fault.clues)
  for fault in found.faults {
    said.push(:fault(account_of(fault, clues, probes, prospects)))
  }

  for named in found.contradictions { said.push(:contradiction(named)) }
  said.push(:masked(found.masked))
  said.push(:never_arrived(missing))
  said
}

fn probes_with(wanted: Status, statuses: [Status]) -> List<ProbeId> {
  var probes = List<ProbeId>()
  for probe, status in statuses {
    if status == wanted { probes.push(probe) }
  }

  probes
}

fn account_of(fault: Fault, clues: [Clue], probes: [Probe], prospects: [Prospect]) -> Account {
  open = doubts.about(fault, clues, probes, prospects)
  unfinished = open.untried.filter(probe => prospects[probe] is not :out_of_reach)
  Account {
    verdict: verdict_on(fault),
    failures: fault.clues.flat_map(clue => clue.failures),
    lookalikes: open.lookalikes,
    cannot_narrow: unfinished.is_empty() and fault.clues.size > 1,
    out_of_reach: open.untried.filter(probe => prospects[probe] is :out_of_reach),
    unfinished,
  }
}

fn verdict_on(fault: Fault) -> Verdict {
  if fault.certain_link() is some(link) { return :broken(link) }
  if fault.clues is [clue] { return :at_least_one(clue.suspects) }

  shown = fault.explanations.first_items(explanations_shown)
    .map(explanation => explanation.map(group => fault.groups[group]))
  named = Set.of(shown.flat_map(explanation => explanation.flat_map(group => group)))
  :likely(Bets {
    shown,
    hidden: fault.explanations.size - shown.size,
    quality: fault.quality,
    other_suspects: faults.suspects_of(fault.clues).filter(link => not named.has(link)),
  })
}
