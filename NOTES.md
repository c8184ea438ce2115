# Notes

## Open questions
- **Does "a link on a successful path is never blamed" cover a success that the agent never heard
  of?** An agent that's cut off can't know of one. So the rule is taken to be about the reports that
  reached the agent, and each diagnosis lists the reports that it knows it's missing. Such an agent
  can name a link that another has cleared, as north does in round 3 of examples/office.txt. The
  report could instead mark those links, or leave them out, but no real agent could.
- **Does an agent know the other agents' paths?** It has to, to ask for one of their probes. Every
  agent starts with the whole list of probes. Only requests and results travel by gossip.
- **Is a very slow peer's probe "available"?** An agent can't tell slow from dead, so after 15 ticks
  it takes the probe to be out of reach. It may then say that no available probe can tell two links
  apart, while naming that probe as one that could. Never giving up would avoid that, but a stopped
  agent would then hold up a fault for the whole round.
- **Should gossip find a way around a dead link?** Its routes are fixed, like the probes' paths, so
  two agents on a ring can be cut off though a working path joins them. Routes that heal would give
  fewer partial diagnoses, but would assume that the network mends its routing within a round.

## Rules that must always hold
1. A link on a successful path is never blamed for that same round.
2. Every diagnosis explains all its failed paths, or names the contradictory results.
3. A report that never arrived is never counted as a failed probe.
4. A result from one round is never used in another.
5. If the damage holds still for a round and probes fail only because of it, nobody is sent to mend
   a link that works: a link that's called broken is broken.
6. Links are only called impossible to tell apart if no available probe can tell them apart.
7. An agent only asks for a probe whose result could change what explains the outage.

## Other rules
- A probe runs at most once in a round, and its owner has the result in the same tick. So a link
  that changes during a round can cause a contradiction, or get a working link blamed.
- In each tick, an agent sends all that it knows to three peers, taking them in turn, even
  those that it has never heard from. So a few agents that are cut off from hundreds seldom talk.
- Gossip between two agents takes one fixed shortest route, and is lost if a link of it is down as
  it's sent. News only gets around a dead link by way of other agents.
- An agent waits 15 ticks for a report, or to hear from a peer at all. After that the peer's probes
  aren't available, until the report or its gossip does arrive. Ticks when the waiting agent is
  stopped don't count.
- Failures whose suspects overlap make one fault. An agent asks for no probe of a fault while
  another that could narrow it down is awaited, so a very tangled fault can outlast the round. The
  diagnosis then says so.
- The most telling probe is the one nearest to even odds of passing, with each smallest explanation
  taken to be as likely as any other. Among equals, it's the one that comes nearest to proving a
  smallest explanation right. Probing goes on while any available probe could tell two explanations
  apart, even if one of them needs more broken links.
- "No available probe can narrow this down" is only said under "Likely broken". Under "at least one
  of", the list of links that can't be told apart says as much.
- A failure that several faults would explain is listed under one of them.
- The search for the smallest explanations has a fixed budget for each fault. If that runs out, the
  diagnosis still explains every failure, and says that the search was cut short. A single link that
  explains the whole fault is always found.
- At most five explanations of a fault are spelled out, even with `--full`. The rest are counted,
  and their links are among the other suspects.
- An agent that's stopped in a round's last tick gives no diagnosis.
- An outage that's set to begin after the round's last tick is listed under "Damage", but has no
  effect.
- Two sites can have only one link between them. A name can't have a space, `#`, `~`, `,` or a
  control character.
