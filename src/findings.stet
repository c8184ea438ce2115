// Puts one agent's diagnosis into words.
import ./knowledge { Knowledge }
import ./page { Detail, Page }
import ./statements { Account, Bets, Statement, Verdict }
import ./topology { LinkId, Topology }

pub fn describe(
  topology: Topology,
  known: Knowledge,
  detail: Detail,
  shows_impact: Bool = false,
) -> Text {
  // Every statement is printed, and nothing else is.
  claim if statements.list(known, shows_impact) returns said {
    result == said.map(statement => in_words(statement, topology, detail)).join("")
  }

  said = statements.list(known, shows_impact)
  said.map(statement => in_words(statement, topology, detail)).join("")
}

fn in_words(statement: Statement, topology: Topology, detail: Detail) -> Text {
  var page = Page(detail)
  match statement {
    :reports(tally) => page.line(
      2,
      "Reports: {tally.passed} passed, {tally.failed} failed, {tally.missing} never arrived",
    )
    :recovered(probes) => page.sample(2, "Failed, then passed", topology.probe_names(probes))
    :impact(sites) => {
      page.sample(2, "Out of service", topology.site_names(sites.out))
      page.sample(2, "Partly out of service", topology.site_names(sites.partly_out))
      page.sample(2, "May be out of service", topology.site_names(sites.maybe_out))
    }
    :no_failure => page.line(2, "No failure was reported.")
    :no_failure_remains => page.line(2, "No failure remains.")
    :fault(account) => add_account(edit page, topology, account)
    :contradiction(named) => {
      name = topology.probes[named.failed].name
      label = "Contradiction: {name} failed, but all its links are on paths that passed"
      page.list(2, label, topology.probe_names(named.passed))
    }
    :masked(links) =>
      page.sample(2, "Not cleared, but not needed to explain a failure", topology.link_names(links))
    :never_arrived(probes) =>
      page.sample(2, "Never arrived, so not counted", topology.probe_names(probes))
  }

  page.text
}

fn add_account(edit page: Page, topology: Topology, account: Account) {
  add_verdict(edit page, topology, account.verdict, account.is_unconfirmed)
  count = account.failures.size.with_noun("failure", "failures")
  page.sample(3, "Explains {count}", topology.probe_names(account.failures))
  for links in account.lookalikes {
    page.list(3, "No available probe can tell apart", topology.link_names(links))
  }

  if account.cannot_narrow { page.line(3, "No available probe can narrow this down.") }

  out_of_reach = topology.probe_names(account.out_of_reach)
  page.sample(3, "Could narrow it down, but out of reach", out_of_reach)
  unfinished = topology.probe_names(account.unfinished)
  page.sample(3, "Could narrow it down, but the round ended first", unfinished)
}

// "Broken" is kept for what follows from the reports, and with rechecks, for what they confirm.
fn add_verdict(edit page: Page, topology: Topology, verdict: Verdict, is_unconfirmed: Bool) {
  label = if is_unconfirmed { "Unconfirmed" } else { "Broken" }
  match verdict {
    :broken(link) => page.line(2, "{label}: {topology.link_name(link)}")
    :at_least_one(links) =>
      page.line(2, "{label}: at least one of {topology.link_names(links).join(", ")}")
    :likely(bets) => add_bets(edit page, topology, bets)
  }
}

fn add_bets(edit page: Page, topology: Topology, bets: Bets) {
  for at, explanation in bets.shown {
    words = spell_out(explanation, topology)
    if at == 0 { page.line(2, "Likely broken: {words}") } else { page.line(3, "Or: {words}") }
  }

  if bets.hidden > 0 {
    page.line(
      3,
      "Or {bets.hidden.with_noun("other explanation", "other explanations")} of the same size.",
    )
  }

  match bets.quality {
    :all_smallest => {}
    :some_smallest =>
      page.line(3, "The search was cut short, so there may be more of the same size.")
    :greedy => page.line(3, "The search was cut short, so there may be a smaller explanation.")
  }

  page.list(3, "Other suspects", topology.link_names(bets.other_suspects))
}

fn spell_out(explanation: [List<LinkId>], topology: Topology) -> Text {
  parts = explanation.map(group => {
    names = topology.link_names(group)
    if names.size > 1 and explanation.size > 1 {
      "({names.join(" or ")})"
    } else {
      names.join(" or ")
    }
  })

  parts.join(" and ")
}
