# Notes

There are no open questions about the spec.

## Rules that must always hold
1. A link on a successful path is never blamed for that same round. That's about the reports that
   reached the agent, so one that's cut off can name a link that another has cleared.
2. Every diagnosis explains all its failed paths, or names the contradictory results. Each probe
   counts once, by the latest of its results that the agent holds.
3. A report that never arrived is never counted as a failed probe.
4. Every result that an agent holds, with its tick, is that of a real run in that same round, and
   late gossip never replaces a newer result with an older one.
5. Nobody is sent to mend a link that worked all through the round: a link that's called "Broken"
   was down, and so was one of each "at least one of". That holds if no probe is blocked and the
   links stay as they are for the round. With `--recheck`, links may also come back, so long as they
   only go down at tick 0. It doesn't matter who stops, or what gossip is lost or late.
6. Links are only called impossible to tell apart if no available probe can tell them apart.
7. An agent only asks for a probe whose result could change what explains the outage.
8. With `--impact`, a site is on at most one of a diagnosis's three lines, and only if one of its
   checks was reported to fail. It's only "Out of service" if all of them really failed in that
   round.
9. `--impact` changes nothing in how the agents probe or what they blame. It only adds its lines.
10. No part of a word in a scenario is silently dropped, outside a comment.

## Other rules
Running probes:
- Every agent knows every probe's path from the start. Only requests and results travel by gossip.
- A probe's owner has its result in the same tick. Without `--recheck`, a probe runs at most once in
  a round, so a link that changes during it can cause a contradiction.
- A recheck is due N ticks of the round after the probe's last run. If its agent is stopped then, it
  runs in the agent's first tick back.
- Nobody asks for a recheck or waits for one. So one that doesn't arrive isn't listed as missing,
  and one that's still to come isn't an available probe.

Gossip:
- In each tick, an agent sends all that it knows to three peers, taking them in turn, even those
  that it has never heard from. So a few agents that are cut off from hundreds seldom talk.
- Gossip between two agents takes one fixed shortest route, and is lost if a link of it is down as
  it's sent. News only gets around a dead link by way of other agents.
- An agent waits 15 ticks for a report, or to hear from a peer at all. After that the peer's probes
  aren't available, until the report or its gossip does arrive. Ticks when the waiting agent is
  stopped don't count. A peer that's too slow is out of reach, just as a dead one is.

Choosing a probe:
- Failures whose suspects overlap make one fault. An agent asks for no probe of a fault while
  another that could narrow it down is awaited.
- The most telling probe is the one nearest to even odds of passing, with each smallest explanation
  taken to be as likely as any other. Probing goes on while any available probe could tell two
  explanations apart, even if one of them needs more broken links.
- Odds within a billionth are a tie. A tie goes to a probe that would prove a link broken by one of
  its results, and then to the one that comes nearest to proving a smallest explanation right. A
  long shot, whose proof needs a result that no smallest explanation gives, comes first too, unless
  its fault has more than a path's worth of them. That's the most suspects that any one of the
  fault's clues has.

The report:
- "Failed, then passed" lists a probe even if the agent never got its failure. "Rechecks" counts
  every rerun, and the rest of "What happened" is about first runs.
- "No available probe can narrow this down" is only said under "Likely broken". Under "at least one
  of", the list of links that can't be told apart says as much.
- A failure that several faults would explain is listed under one of them.
- A search that's cut short still explains every failure, and always finds a single link that
  explains the whole fault.
- At most five explanations of a fault are spelled out, even with `--full`. The rest are counted,
  and their links are among the other suspects.
- An agent that's stopped in a round's last tick gives no diagnosis.
- An outage that's set to begin after the round's last tick is listed under "Damage", but has no
  effect.

Scenarios:
- Two sites can have only one link between them. A name can't have a space, `#`, `~`, `,` or a
  control character.
- Only ASCII white space separates words. So a `#` after a no-break space is inside a word, and is
  refused.
