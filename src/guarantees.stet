// The three proofs that matter most to a user. Each rules out a harm, whatever else a diagnosis may
// say. Simulation.run_round proves that every agent's reports meet their conditions.
import ./confirmations
import ./damage { Conditions }
import ./diagnosis
import ./evidence { has_failed }
import ./impact { Impact }
import ./knowledge { Knowledge }
import ./statements { Statement }
import ./topology { LinkId, Probe, SiteId }

// However many reports are missing, nobody is sent to mend a working link, or told to distrust good
// results.
pub proof fn no_false_alarm(known: Knowledge, shows_impact: Bool, down: [LinkId]) {
  require diagnosis.are_faithful(known.probes, known.statuses, down)
  claim if statements.list(known, shows_impact) returns said {
    every statement in said { not is_false_alarm(statement, down) }
  }
}

spec fn is_false_alarm(statement: Statement, down: [LinkId]) -> Bool {
  match statement {
    :contradiction(_) => true
    :fault(account) => match account.verdict {
      :broken(link) => not down.has(link)
      :at_least_one(links) => every link in links { not down.has(link) }
      :likely(_) => false
    }
    else => false
  }
}

// With rechecks, a link that comes back during the round doesn't get one that stayed up called
// "Broken".
pub proof fn no_false_alarm_as_links_return(
  known: Knowledge,
  shows_impact: Bool,
  conditions: Conditions,
) {
  require conditions.only_improve()
  require confirmations.are_true_to_their_ticks(
    known.probes, known.statuses, known.stamps, conditions,
  )
  claim if statements.list(known, shows_impact) returns said {
    every statement in said {
      if statement is :fault(account) and not account.is_unconfirmed {
        match account.verdict {
          :broken(link) => conditions.has(:down(link), 0)
          :at_least_one(links) => any link in links { conditions.has(:down(link), 0) }
          :likely(_) => true
        }
      }
    }
  }

  confirmations.keeps_its_cause(known, conditions)
}

// With --impact, a client is never told two things of one site, or that a site is down when nobody
// checks it from elsewhere, or when one of its checks may have passed.
pub proof fn no_false_outage(known: Knowledge) {
  claim if statements.list(known, shows_impact: true) returns said {
    every statement in said {
      if statement is :impact(sites) {
        every site: SiteId { not is_false_outage(site, sites, known) }
      }
    }
  }
}

spec fn is_false_outage(site: SiteId, sites: Impact, known: Knowledge) -> Bool {
  mentions =
    Int(sites.out.has(site)) + Int(sites.partly_out.has(site)) + Int(sites.maybe_out.has(site))
  one_failed = any id, probe in known.probes {
    is_check_of(site, probe) and has_failed(known.statuses, id)
  }

  all_failed = every id, probe in known.probes {
    if is_check_of(site, probe) { has_failed(known.statuses, id) }
  }

  mentions > 1 or (mentions == 1 and not one_failed) or (sites.out.has(site) and not all_failed)
}

// It's kept apart from meaning.has_check, so that a slip in that rule can't excuse this harm.
spec fn is_check_of(site: SiteId, probe: Probe) -> Bool {
  probe.is_routine and probe.start != site and probe.end == site
}
