# Which Link Is Broken

When one link dies, fifty checks fail. This command simulates monitoring agents that work out which
link it was. They gossip their results over the same damaged network, clear the links on paths that
work, find the smallest sets of links that explain the failures, and ask each other for the most
telling next probe. It prints each agent's diagnosis, including the links that no available probe
can tell apart.

## Running it

    stet build
    tmp/main examples/office.txt
    tmp/main examples/fifty.txt --seed 7 --ticks 60 --full

`--seed` (1 by default) decides the order of gossip and which of it is lost or late. `--ticks` (120)
is the length of a round. `--recheck` has failed probes run again, and `--impact` says which sites
are out of service, both as described below. `--full` prints long lists of names in full. With no
file, the scenario is read from standard input. The exit code is 0 whatever the agents find, 1 for a
mistake in the scenario, 2 for a bad option or a file that can't be read, and 3 if the output can't
be written. It's 141 if the output's reader goes away, as `head` does.

This is the second round of the first example:

    Round 2
      What happened
        Damage: firewall~web down
        Routine checks: 1 passed, 2 failed
        Tick 2: south ran south-switch on request, and it passed
        Gossip: 240 sent, 0 lost, 2 from an earlier round ignored
      Diagnosis by north, south
        Reports: 2 passed, 2 failed, 0 never arrived
        Broken: at least one of switch~firewall, firewall~web
          Explains 2 failures: north-web, south-web
          No available probe can tell apart: switch~firewall, firewall~web

"What happened" is the simulator's own record, which the agents don't see. "Broken" follows from the
reports, as long as the damage held still and no probe was blocked. "Likely broken" is the smallest
explanation, when a different one is possible too. A "Partial diagnosis" lacks reports that were due,
which might have cleared some of its suspects.

## Rechecks

A short outage can get a working link blamed, since the probes that follow it find the link that was
down to be fine. With `--recheck N`, each agent runs its own failed probes again every N ticks until
they pass, and each probe counts by its latest result. N can be from 1 to 4294967296.

If the first example's round is `down router switch until 1`, it ends in "Broken: at least one of
switch~firewall, firewall~web". With `--recheck 10` it gives this:

    Round 1
      What happened
        Damage: router~switch down until tick 1
        Routine checks: 1 passed, 2 failed
        Tick 2: south ran south-switch on request, and it passed
        Rechecks: 2 passed, 0 failed
        Gossip: 240 sent, 0 lost
      Diagnosis by north, south
        Reports: 4 passed, 0 failed, 0 never arrived
        Failed, then passed: north-web, south-web
        No failure remains.

A failure is confirmed if its latest result is a failed recheck, and the agent holds no later pass
over any of its links. "Broken" then needs a confirmed failure whose uncleared links are just those
that it names. Without one, the line begins "Unconfirmed" instead.

Rechecks can't settle everything. A blocked probe, or a link that goes down later in the round, can
still get a working link called broken.

## Sites that are out of service

With `--impact`, each diagnosis names the sites that have a failed check, on up to three lines:

| Line | The site's checks |
|-|-|
| Out of service | Every one was reported to fail |
| Partly out of service | One was reported to fail and one to pass, whatever is missing |
| May be out of service | One was reported to fail, none to pass, and a report never arrived |

In the first example's fourth round, south can still get through:

      Diagnosis by north, south
        Reports: 2 passed, 1 failed, 0 never arrived
        Partly out of service: web

A site's checks are the routine checks whose path ends there, whichever agent runs them. But a path
that goes there and back doesn't say which site it's for, so a check that ends at its own agent's
site is no site's check, whether it passes, fails or is missing. It still counts in finding broken
links. Spare probes don't count for a site, and it makes no difference why a check failed. With
`--recheck`, a check counts by its latest result, confirmed or not. Sites are in the order in which
the scenario first names them, a long list is cut short without `--full`, and a line with no sites
is left out.

All of a site's checks can fail because of damage at the checking end, so a site that's "Out of
service" may itself be fine. In the first example's third round, north's own link is down, and it
says that of south, which only north checks. And in a "Partial diagnosis", a site that isn't listed
may be down, if the reports of its failures never arrived.

## Scenarios

A scenario has one statement on each line. A `#` begins a comment at the start of a line or after
white space, and outside a comment any other `#`, as in `rack#2`, is a mistake. The network comes
first, and each name has to be introduced before it's used.

| Line | Meaning |
|-|-|
| `link SITE SITE` | A two-way link, which also introduces its sites |
| `agent SITE` | An agent at that site, and with its name |
| `check NAME AGENT SITE...` | A probe that the agent runs in every round, along that path |
| `spare NAME AGENT SITE...` | A probe that it only runs on request |
| `round` | Begins a round, in which everything works unless a line below says otherwise |
| `down SITE SITE` | The link carries neither probes nor gossip |
| `stop AGENT` | The agent does nothing, and hears nothing |
| `block PROBE` | The probe fails even if its links work |
| `loss 30%` | That share of the gossip is lost |
| `delay 5` | Gossip takes up to that many extra ticks, and may arrive in a later round |

`down`, `stop` and `block` last the whole round, unless they end with `from TICK`, `until TICK` or
both. Ticks count from 0, and an outage is over at its `until` tick.

## What's proved

The proofs begin with a scenario that has been read, and end at the statements of each diagnosis:
which links, probes and sites it names, and as what. That the program finishes is only tested.

**What reaches an agent,** whatever is lost, late, stopped or blocked:

- Every result that it holds comes from a run of that probe in that round, and is what the damage in
  that tick called for. So silence never becomes a failure, and rounds don't mix. With `--recheck`,
  it also holds that run's tick, and whether it was a recheck.
- Gossip never replaces a result with an older one, and a newer one from the same round is always
  taken.
- In a tick when it's stopped, nothing that it knows changes.

**What a diagnosis says.** Each rule is about the reports that reached that agent, going by each
probe's latest result. So an agent that's cut off can blame a link that another has cleared. A link
is "uncleared" if it's on no path that was reported to work. A probe is "bound to fail" if it
crosses all the uncleared links of a failed path, though it could still pass if one of them has come
back.

- A link on a path that was reported to work is never blamed, or even suspected. Every suspect is on
  a path that was reported to fail.
- Every reported failure is either listed under a fault and explained by each explanation shown for
  it, or named with successful probes that between them cross all of its links.
- Only a report of a failure is counted or listed as one. "Never arrived" has just the probes that
  the agent knows to be due and has no result of.
- If links are only down for whole rounds and no probe is blocked, then however many reports are
  missing, a link that's called "Broken" is dead, so is one of each "at least one of", and no
  contradiction is named. "Likely broken" has no such promise.
- With `--recheck`, if links only go down at tick 0 and no probe is blocked, a link that's called
  "Broken" was down in that round, and so was one of each "at least one of". That's so whenever
  links come back, whoever stops, and whatever gossip is lost or late.
- With `--recheck`, "Unconfirmed" takes the place of "Broken" just when no confirmed failure has
  exactly those uncleared links. Without it, nothing is unconfirmed.
- "Failed, then passed" has just the probes whose pass came from a recheck. "No failure remains" is
  only said if there's one of those, and no probe stands failed.
- With `--impact`, each of the three lines has just the sites that the table above gives it. So a
  site is only "Out of service" if every one of its checks was reported to fail, and so really did
  in that round. No site is on two lines, and one with no reported failure is on none. Without
  `--impact`, none of them is said.
- Links are only listed as impossible to tell apart if every probe that the agent can still ask for,
  or is waiting for, crosses all of them, crosses none, or is bound to fail anyway. A probe that's
  out of reach may still separate them. Two suspects of a fault are always listed together if
  they're on just the same failed paths and only a probe that's out of reach or bound to fail could
  separate them.
- The probes that "could narrow it down" are just those that cross one of the fault's suspects and
  aren't bound to fail. "No available probe can narrow this down" is only said if all of them are
  out of reach.
- The round's report has each running agent's whole diagnosis. Its wording is only tested.

**What an agent asks for:**

- Only a probe that's available, isn't bound to fail, and crosses an uncleared link of a failed
  path. That it asks for the most telling one, or for any at all, is only tested.
- The simulator works out a plan once for agents that know the same. Each still asks for just what
  the planner picks from its own reports.
- A probe is available just when it isn't yet asked for, its owner has been heard from, and its
  owner has no report overdue. It's only out of reach if its owner has a report overdue, or still
  hasn't been heard from when the wait for first word is over.
- A probe is due for a recheck just when it's the agent's own, stands failed, and last ran at least
  N ticks ago. That it's then run is only tested.

## What's only tested

- The words of each statement, their wrapping, and which lists are cut short without `--full`. Tests
  read the text back, and compare it with a model that tries every set of broken links.
- Against that model too: that the explanations are the smallest and none is missed, that the
  suspects are just the links that some explanation needs, that the reports in hand don't separate
  the lookalikes, and that no other lookalikes are missed.
- That the planner picks a probe when one would help, that its first pick splits the explanations
  most evenly, that a tie goes to a probe that could prove a link broken (NOTES.md has the one
  exception), and that an agent loses nothing by planning only after news or a deadline.
- That when probes can settle one dead link, a few are enough, even with fifty failed checks.
- That a round begins with just the routine checks due, and that a probe which is due gets run.
- That an agent's waits last for 15 ticks of running, and that results, requests and word of who has
  been heard from do reach one that's in touch.
- That each recheck is run in the tick when it's due, and is counted, against a model of the reruns.
- The order of the sites under `--impact`, where its lines go, and that it changes no other line.
  The agents are never told of the option.
- How failures are split into faults, and that "Broken" is said where one failure settles a fault.
- That every agent is named once in a round's report, over its own diagnosis or as stopped, and when
  a diagnosis is marked "Partial".
- The gossip's routes, loss and delay, and that a stopped agent sends nothing. On random trees,
  rings and meshes under steady damage, agents that are in touch agree and finish probing.
- Reading the options and the scenario, including where each path starts and ends and that no part
  of a word is dropped, "What happened", writing the report out, and the exit codes.
- That the program finishes without a panic.

Indexes, and that a probe's result is only recorded while it's requested, or for a recheck while it
stands failed, are checked as the program runs. None of the rules above depends on the program
checking its own answer.

A round of 100 agents and 10,000 failed checks usually takes a few seconds (test/large.sh and
test/wide.sh), and so it does with `--recheck 10` (test/rechecks.sh). If outages end all through the
round while thousands of different failures stand, the agents plan again in every tick, and the
slowest such round that was tried took 40 to 55 seconds. Gossip that's on its way takes memory, at
that size about 1 MB for each tick of `delay`, and up to 17 MB with `--recheck`.

If spares are run for one fault until such a round ends, it takes up to about three times as long as
with none, or four with `--recheck` (test/spares.sh). It's slower if that goes on for several large
faults at once, since few agents then know just the same: two took five times as long, and ten took
35 seconds.

## The code

src/agent.stet has the rules that each node follows, and src/ledger.stet what it gossips.
src/diagnosis.stet, src/confirmations.stet, src/planner.stet and src/forecast.stet do its reasoning,
and src/impact.stet finds the sites that are out of service. src/statements.stet decides what a
diagnosis says, src/meaning.stet defines when that's true, and src/findings.stet has the wording.
src/network.stet and src/simulation.stet are the world around it, and src/plans.stet saves the
simulator from working out a plan twice.
