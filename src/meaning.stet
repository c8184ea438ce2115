// What it takes for each statement of a diagnosis to be true. It's all in terms of the paths and
// the reports, and not of the clues, so that a slip in working out or passing on the clues can't
// hide.
import ./confirmations { is_confirmed, is_uncleared }
import ./evidence {
  crosses, has_failed, has_passed, holds_a_break, is_on_passed_path, is_true_contradiction,
}
import ./impact { Impact }
import ./knowledge { Knowledge }
import ./ledger { Status }
import ./statements { Account, Statement, Verdict }
import ./topology { LinkId, Probe, ProbeId, SiteId }

pub spec fn is_true(statement: Statement, known: Knowledge) -> Bool {
  match statement {
    :reports(tally) => tally.passed == known.statuses.count(status => status is :passed)
      and tally.failed == known.statuses.count(status => status is :failed)
      and tally.missing == known.statuses.count(status => status is :requested)
    :recovered(named) => every id: ProbeId { named.has(id) == has_recovered(known, id) }
    :impact(sites) => lists_the_affected_sites(sites, known.probes, known.statuses)
    :no_failure => (every status in known.statuses { status is not :failed })
      and every id in 0..known.statuses.size { not has_recovered(known, id) }
    :no_failure_remains => (every status in known.statuses { status is not :failed })
      and any id in 0..known.statuses.size { has_recovered(known, id) }
    :fault(account) => is_fair(account.verdict, known)
      and account.is_unconfirmed == is_unconfirmed(account.verdict, known)
      and explains_its_failures(account, known)
      and lists_the_helpful_probes(account, known)
      and lists_only_lookalikes(account, known)
      and lists_every_lookalike(account, known)
    :contradiction(named) => is_true_contradiction(known.probes, known.statuses, named)
    :masked(links) => every link in links {
      not is_on_passed_path(known.probes, known.statuses, link)
    }
    :never_arrived(missing) => every id in 0..known.statuses.size {
      missing.has(id) == (known.statuses[id] is :requested)
    }
  }
}

pub spec fn has_recovered(known: Knowledge, id: Int) -> Bool {
  has_passed(known.statuses, id) and known.stamps.get(id) is some(stamp) and stamp.is_recheck
}

// One of the site's routine checks has one of these statuses.
pub spec fn has_check(site: SiteId, wanted: [Status], probes: [Probe], statuses: [Status]) -> Bool {
  any id, probe in probes {
    probe.is_routine
      and probe.start != site
      and probe.end == site
      and statuses.get(id) is some(status)
      and wanted.has(status)
  }
}

pub spec fn lists_the_affected_sites(sites: Impact, probes: [Probe], statuses: [Status]) -> Bool {
  every site: SiteId {
    has_failure = has_check(site, [:failed], probes, statuses)
    has_pass = has_check(site, [:passed], probes, statuses)
    lacks_report = has_check(site, [:unasked, :requested], probes, statuses)
    sites.out.has(site) == (has_failure and not has_pass and not lacks_report)
      and sites.partly_out.has(site) == (has_failure and has_pass)
      and sites.maybe_out.has(site) == (has_failure and not has_pass and lacks_report)
  }
}

pub spec fn names(verdict: Verdict, link: LinkId) -> Bool {
  match verdict {
    :broken(blamed) => link == blamed
    :at_least_one(links) => links.has(link)
    :likely(bets) => bets.other_suspects.has(link) or any explanation in bets.shown {
      any links in explanation { links.has(link) }
    }
  }
}

// It only names links that are on a failed path and on none that passed, and it only says "Broken"
// of what follows from the reports.
pub spec fn is_fair(verdict: Verdict, known: Knowledge) -> Bool {
  (every link: LinkId {
    if names(verdict, link) {
      not is_on_passed_path(known.probes, known.statuses, link) and any id in 0..known.probes.size {
        has_failed(known.statuses, id) and crosses(known.probes, id, link)
      }
    }
  })
    and match verdict {
      :broken(link) => holds_a_break(known.probes, known.statuses, [link])
      :at_least_one(links) => holds_a_break(known.probes, known.statuses, links)
      :likely(_) => true
    }
}

// With rechecks, "Broken" needs a confirmed failure whose uncleared links are just those it names.
pub spec fn is_unconfirmed(verdict: Verdict, known: Knowledge) -> Bool {
  known.recheck is not none and verdict is not :likely(_) and not any id in 0..known.probes.size {
    is_confirmed(known, id)
      and every link: LinkId { names(verdict, link) == is_uncleared(known, id, link) }
  }
}

pub spec fn explains_its_failures(account: Account, known: Knowledge) -> Bool {
  every id in account.failures {
    has_failed(known.statuses, id) and would_fail(account.verdict, known.probes, id)
  }
}

// Whichever explanation is the true one, and whichever of its links, the probe was bound to fail.
pub spec fn would_fail(verdict: Verdict, probes: [Probe], id: Int) -> Bool {
  match verdict {
    :broken(link) => crosses(probes, id, link)
    :at_least_one(links) => crosses_all(probes, id, links)
    :likely(bets) => bets.shown.size > 0 and every explanation in bets.shown {
      any links in explanation { crosses_all(probes, id, links) }
    }
  }
}

spec fn crosses_all(probes: [Probe], id: Int, links: [LinkId]) -> Bool {
  links.size > 0 and every link in links { crosses(probes, id, link) }
}

// The probe crosses one of the fault's suspects, and it may pass.
spec fn could_narrow(probe: Probe, verdict: Verdict, known: Knowledge) -> Bool {
  (any link in probe.links { names(verdict, link) })
    and not holds_a_break(known.probes, known.statuses, probe.links)
}

pub spec fn lists_the_helpful_probes(account: Account, known: Knowledge) -> Bool {
  every id in 0..known.probes.size {
    is_helpful = could_narrow(known.probes[id], account.verdict, known)
    is_in_reach = known.prospects.get(id) is not some(:out_of_reach)
    account.out_of_reach.has(id) == (is_helpful and not is_in_reach)
      and account.unfinished.has(id) == (is_helpful and is_in_reach)
      and if account.cannot_narrow { not (is_helpful and is_in_reach) }
  }
}

// The agent can hope for the probe's report, and it may pass, and it crosses just one of the links.
pub spec fn can_tell_apart(one: LinkId, other: LinkId, known: Knowledge) -> Bool {
  any id in 0..known.probes.size {
    known.prospects.get(id) is some(:available | :awaited)
      and known.probes[id].links.has(one) != known.probes[id].links.has(other)
      and not holds_a_break(known.probes, known.statuses, known.probes[id].links)
  }
}

pub spec fn lists_only_lookalikes(account: Account, known: Knowledge) -> Bool {
  every links in account.lookalikes {
    every one in links {
      names(account.verdict, one) and every other in links { not can_tell_apart(one, other, known) }
    }
  }
}

pub spec fn on_same_failed_paths(one: LinkId, other: LinkId, known: Knowledge) -> Bool {
  every id in 0..known.probes.size {
    if has_failed(known.statuses, id) {
      crosses(known.probes, id, one) == crosses(known.probes, id, other)
    }
  }
}

// Two suspects are listed together if neither a report nor a probe that's to come separates them.
pub spec fn lists_every_lookalike(account: Account, known: Knowledge) -> Bool {
  every one: LinkId {
    every other: LinkId {
      if one != other
          and names(account.verdict, one)
          and names(account.verdict, other)
          and on_same_failed_paths(one, other, known)
          and not can_tell_apart(one, other, known) {
        any links in account.lookalikes { links.has(one) and links.has(other) }
      }
    }
  }
}

pub spec fn accounts_for(statement: Statement, id: Int) -> Bool {
  match statement {
    :fault(account) => any failure in account.failures { failure == id }
    :contradiction(named) => named.failed == id
    else => false
  }
}
