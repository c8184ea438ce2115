// Decides what an agent's diagnosis says, and in what order. It's kept apart from the wording, so
// that claims can be about what's printed.
part statement_lemmas

import ./confirmations { Confirmations }
import ./covers
import ./diagnosis
import ./doubts { Survey }
import ./evidence { Clue, Contradiction, is_true_clue, say_it_all }
import ./faults { Fault, is_explained }
import ./impact { Impact }
import ./knowledge { Knowledge }
import ./meaning
import ./topology { LinkId, ProbeId, probes_with }

// The rest are counted, and their links are listed as other suspects.
const explanations_shown = 5

pub data Tally { passed: Size, failed: Size, missing: Size }

// An explanation, in which one link of every list is broken.
pub type Bet = List<List<LinkId>>

// The smallest explanations of a fault. They're only a good bet.
pub data Bets {
  shown: List<Bet>,
  hidden: Size,
  quality: covers.Quality,
  other_suspects: List<LinkId>,
}

// The first two follow from the reports.
pub type Verdict = broken(LinkId) | at_least_one(List<LinkId>) | likely(Bets)

// All that's said of one fault.
pub data Account {
  verdict: Verdict,
  is_unconfirmed: Bool,     // It needs a recheck's support to be called "Broken", and has none.
  failures: List<ProbeId>,  // those that it explains
  lookalikes: List<List<LinkId>>,
  cannot_narrow: Bool,          // It says that no available probe can narrow the fault down.
  out_of_reach: List<ProbeId>,  // These could narrow it down,
  unfinished: List<ProbeId>,    // and so could these, but the round ended first.
}

// An empty list takes no words.
pub type Statement =
  | reports(Tally)
  | recovered(List<ProbeId>)  // They passed on a recheck.
  | impact(Impact)
  | no_failure
  | no_failure_remains
  | fault(Account)
  | contradiction(Contradiction)
  | masked(List<LinkId>)
  | never_arrived(List<ProbeId>)

pub fn list(known: Knowledge, shows_impact: Bool) -> List<Statement> {
  claim every statement in result { meaning.is_true(statement, known) }

  // Every failed path is explained, or is named with the results that contradict it.
  claim every id in 0..known.statuses.size {
    if known.statuses[id] is :failed {
      any statement in result { meaning.accounts_for(statement, id) }
    }
  }

  // The reports are always counted, and those that passed on a recheck or never arrived are named.
  claim any statement in result { statement is :reports(_) }
  claim any statement in result { statement is :recovered(_) }
  claim any statement in result { statement is :never_arrived(_) }

  // The affected sites are named just when they're asked for.
  claim shows_impact == any statement in result { statement is :impact(_) }

  found = diagnosis.diagnose(known.probes, known.statuses)
  missing = probes_with(:requested, known.statuses)
  tally = Tally {
    passed: known.statuses.count(status => status is :passed),
    failed: known.statuses.count(status => status is :failed),
    missing: missing.size,
  }

  clues = found.faults.flat_map(fault => fault.clues)
  survey = Survey(known, clues)
  confirmed = Confirmations(known)

  recovered = passed_on_recheck(known)
  var said: List<Statement> = [:reports(tally), :recovered(recovered)]
  if shows_impact {
    said.push(:impact(impact.assess(known.probes, known.statuses)))
  }

  if tally.failed == 0 { said.push(all_clear(recovered, known)) }

  for at, fault in found.faults {
    invariant every done in found.faults[..at] {
      every clue in done.clues {
        every id in clue.failures {
          any statement in said { meaning.accounts_for(statement, id) }
        }
      }
    }

    said.push(:fault(account_of(fault, known, survey, confirmed)))
  }

  // The faults account for every failure but the contradicted ones, which come next.
  prove every id in 0..known.statuses.size {
    if known.statuses[id] is :failed {
      (any statement in said { meaning.accounts_for(statement, id) })
        or any named in found.contradictions { named.failed == id }
    }
  }

  for named in found.contradictions { said.push(:contradiction(named)) }
  said.push(:masked(found.masked))
  said.push(:never_arrived(missing))
  said
}

fn passed_on_recheck(known: Knowledge) -> List<ProbeId> {
  claim every id: ProbeId { result.has(id) == meaning.has_recovered(known, id) }

  var recovered = List<ProbeId>()
  for probe, stamp in known.stamps {
    if stamp.is_recheck and known.statuses[probe] is :passed { recovered.push(probe) }
  }

  recovered
}

fn all_clear(recovered: [ProbeId], known: Knowledge) -> Statement {
  proved require every status in known.statuses { status is not :failed }
  proved require every id: ProbeId { recovered.has(id) == meaning.has_recovered(known, id) }
  claim meaning.is_true(result, known)

  if recovered.is_empty() { :no_failure } else { :no_failure_remains }
}

fn account_of(fault: Fault, known: Knowledge, survey: Survey, confirmed: Confirmations) -> Account {
  proved require is_explained(fault),
    every clue in fault.clues { is_true_clue(known.probes, known.statuses, clue) }
  proved require identical(survey.known, known), identical(confirmed.known, known)
  proved require say_it_all(survey.clues, known.probes, known.statuses)
  claim result.is_unconfirmed == meaning.is_unconfirmed(result.verdict, known)
  claim meaning.lists_the_helpful_probes(result, known)
  claim meaning.lists_only_lookalikes(result, known)
  claim meaning.lists_every_lookalike(result, known)
  claim meaning.is_fair(result.verdict, known)
  claim meaning.explains_its_failures(result, known)
  claim every clue in fault.clues {
    every id in clue.failures { result.failures.has(id) }
  }

  open = survey.doubts_about(fault)
  unfinished = open.untried.filter(probe => known.prospects[probe] is not :out_of_reach)
  verdict = verdict_on(fault)
  proof verdict_is_fair(verdict, fault, known)
  account = Account {
    verdict,
    is_unconfirmed: is_unconfirmed(verdict, confirmed),
    failures: failures_of(fault),
    lookalikes: open.lookalikes,
    cannot_narrow: unfinished.is_empty() and fault.clues.size > 1,
    out_of_reach: open.untried.filter(probe => known.prospects[probe] is :out_of_reach),
    unfinished,
  }

  proof failures_are_explained(account, fault, known)
  proof breaks_on_paths(survey.clues, known)
  proof misses_no_lookalike(account, fault, survey.clues, known)
  account
}

fn failures_of(fault: Fault) -> List<ProbeId> {
  claim are_failures_of(result, fault)

  fault.clues.flat_map(clue => clue.failures)
}

fn verdict_on(fault: Fault) -> Verdict {
  proved require is_explained(fault)
  claim names_the_suspects(result, fault)
  claim covers_each(result, fault.clues)

  if fault.certain_link() is some(link) { return :broken(link) }
  if fault.clues is [clue] { return :at_least_one(clue.suspects) }

  shown = first_explanations(fault)
  :likely(Bets {
    shown,
    hidden: fault.explanations.size - shown.size,
    quality: fault.quality,
    other_suspects: left_out(faults.suspects_of(fault.clues), shown),
  })
}

fn is_unconfirmed(verdict: Verdict, confirmed: Confirmations) -> Bool {
  proved require meaning.is_fair(verdict, confirmed.known)
  claim result == meaning.is_unconfirmed(verdict, confirmed.known)

  match verdict {
    :broken(link) => not confirmed.support([link])
    :at_least_one(links) => not confirmed.support(links)
    :likely(_) => false
  }
}

fn first_explanations(fault: Fault) -> List<Bet> {
  proved require is_explained(fault)
  claim offers_only_explanations(result, fault.clues)
  claim every bet in result {
    every links in bet { fault.groups.has(links) }
  }

  fault.explanations.first_items(explanations_shown)
    .map(explanation => explanation.map(group => fault.groups[group]))
}

fn left_out(suspects: [LinkId], shown: [Bet]) -> List<LinkId> {
  claim every link in result { suspects.has(link) }
  claim every link in suspects {
    result.has(link) or any bet in shown {
      any links in bet { links.has(link) }
    }
  }

  named = Set.of(shown.flat_map(bet => bet.flat_map(links => links)))
  suspects.filter(link => not named.has(link))
}
