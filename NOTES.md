# Notes

## Open questions
- **Does "a link on a successful path is never blamed" cover a success that the agent never heard
  of?** An agent that's cut off can't know of one. So the rule is taken to be about the reports that
  reached the agent, and each diagnosis lists the reports that it knows it's missing.
- **Does an agent know the other agents' paths?** It has to, to ask for one of their probes. Every
  agent starts with the whole list of probes. Only requests and results travel by gossip.

## Rules that must always hold
1. A link on a successful path is never blamed for that same round.
2. Every diagnosis explains all its failed paths, or names the contradictory results.
3. A report that never arrived is never counted as a failed probe.
4. A result from one round is never used in another.
5. If the damage holds still for a round and probes fail only because of it, nobody is sent to mend
   a link that works: a link that's called broken is broken.
6. Links are only called impossible to tell apart if no available probe can tell them apart.
7. An agent only asks for a probe whose result could change what explains the outage.
