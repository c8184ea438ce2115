// The steps from what's proved of a fault and its clues to what meaning.stet asks of its account.
part of statements

spec fn names_the_suspects(verdict: Verdict, fault: Fault) -> Bool {
  every link: LinkId {
    meaning.names(verdict, link) == any clue in fault.clues { clue.suspects.has(link) }
  }
}

// Whichever of the links that it offers are the broken ones, every clue has one of them.
spec fn covers_each(verdict: Verdict, clues: [Clue]) -> Bool {
  match verdict {
    :broken(link) => every clue in clues { clue.suspects == [link] }
    :at_least_one(links) => clues.size > 0 and every clue in clues { clue.suspects == links }
    :likely(bets) => offers_only_explanations(bets.shown, clues)
  }
}

spec fn offers_only_explanations(shown: [Bet], clues: [Clue]) -> Bool {
  shown.size > 0 and every bet in shown {
    every clue in clues {
      any links in bet {
        links.size > 0 and every link in links { clue.suspects.has(link) }
      }
    }
  }
}

spec fn are_failures_of(failures: [ProbeId], fault: Fault) -> Bool {
  (every id in failures {
    any clue in fault.clues { clue.failures.has(id) }
  })
    and every clue in fault.clues {
      every id in clue.failures { failures.has(id) }
    }
}

// The clues and the reports agree about which probes are bound to fail.
spec fn agree_on_paths(clues: [Clue], known: Knowledge) -> Bool {
  every probe in known.probes {
    evidence.holds_a_clue(clues, probe.links)
      == evidence.holds_a_break(known.probes, known.statuses, probe.links)
  }
}

proof fn breaks_on_paths(clues: [Clue], known: Knowledge) {
  require say_it_all(clues, known.probes, known.statuses)
  claim agree_on_paths(clues, known)
}

proof fn verdict_is_fair(verdict: Verdict, fault: Fault, known: Knowledge) {
  require every clue in fault.clues { is_true_clue(known.probes, known.statuses, clue) }
  require names_the_suspects(verdict, fault), covers_each(verdict, fault.clues)
  claim meaning.is_fair(verdict, known)
}

proof fn failures_are_explained(account: Account, fault: Fault, known: Knowledge) {
  require every clue in fault.clues { is_true_clue(known.probes, known.statuses, clue) }
  require covers_each(account.verdict, fault.clues), are_failures_of(account.failures, fault)
  claim meaning.explains_its_failures(account, known)
}

proof fn misses_no_lookalike(account: Account, fault: Fault, clues: [Clue], known: Knowledge) {
  require is_explained(fault),
    every clue in fault.clues { is_true_clue(known.probes, known.statuses, clue) }
  require names_the_suspects(account.verdict, fault), agree_on_paths(clues, known)
  require every group in fault.groups {
    doubts.lists_alike(account.lookalikes, group, known, clues)
  }

  claim meaning.lists_every_lookalike(account, known)

  prove every one: LinkId {
    every other: LinkId {
      if meaning.names(account.verdict, one)
          and meaning.names(account.verdict, other)
          and meaning.on_same_failed_paths(one, other, known) {
        faults.are_twins(one, other, fault.clues)
          and any group in fault.groups { group.has(one) and group.has(other) }
      }
    }
  }

  prove every one: LinkId {
    every other: LinkId {
      meaning.can_tell_apart(one, other, known) or doubts.are_alike(one, other, known, clues)
    }
  }
}
