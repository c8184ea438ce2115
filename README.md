# Which Link Is Broken

When one link of a network dies, fifty checks can fail at once, and none of them says which link it
was. This command simulates monitoring agents that work it out. You describe a network and what goes
wrong with it. The agents then gossip their results over that same damaged network, clear the links
on paths that work, and ask each other for the most telling next probe. The command prints each
agent's diagnosis, including the links that no available probe can tell apart.

## A first run

This is the scenario in examples/small.txt. The agent runs its `check` in every round, and only runs
a `spare` probe if that could help to explain a failure.

    # An office reaches its web server through a router and a switch.
    link office router
    link router switch
    link switch web

    agent office

    check to-web office router switch web
    spare to-router office router
    spare to-switch office router switch

    round
      down router switch

Build the program, and give it the file:

    stet build
    tmp/main examples/small.txt

The check fails, and the two spares show which of its three links is dead:

    Round 1
      What happened
        Damage: router~switch down
        Routine checks: 0 passed, 1 failed
        Tick 1: office ran to-router on request, and it passed
        Tick 2: office ran to-switch on request, and it failed
        Gossip: 0 sent, 0 lost
      Diagnosis by office
        Reports: 1 passed, 2 failed, 0 never arrived
        Broken: router~switch
          Explains 2 failures: to-web, to-switch
        Not cleared, but not needed to explain a failure: switch~web

"What happened" is the simulator's own record, which the agents don't see. The diagnosis comes from
the agents' reports alone, and its words say how sure it is:

- "Broken" follows from the reports, as long as the damage held still and no probe was blocked. If
  the reports only narrow it down to a few links, it says "at least one of" them.
- "Likely broken" gives the smallest explanation, when a different one is possible too.
- "Contradiction" names a probe that failed, though all of its links are on paths that passed.
- A "Partial diagnosis" lacks reports that were due, which might have cleared some of its suspects.

There are two larger examples. The first shows all of those, and in the second, fifty checks fail.

    tmp/main examples/office.txt
    tmp/main examples/fifty.txt --seed 7 --ticks 60 --full

## Options

| Option | What it does |
|-|-|
| `--ticks N` | It sets the length of a round, which is 120 ticks by default. |
| `--seed N` | It decides the order of gossip, and which of it is lost or late. The default is 1. |
| `--recheck N` | It has each failed probe run again every N ticks, as described below. |
| `--impact` | It says which sites are out of service, as described below. |
| `--full` | It prints long lists of names in full. |

With no file, the scenario is read from standard input. The exit code is 0 whatever the agents find,
1 for a mistake in the scenario, 2 for a bad option or a file that can't be read, and 3 if the
output can't be written. It's 141 if the output's reader goes away, as `head` does.

## Scenarios

A scenario has one statement on each line. A `#` begins a comment at the start of a line or after
white space, and outside a comment any other `#`, as in `rack#2`, is a mistake. The network comes
first, and each name has to be introduced before it's used.

| Line | Meaning |
|-|-|
| `link SITE SITE` | A two-way link, which also introduces its sites |
| `agent SITE` | An agent at that site, and with its name |
| `check NAME AGENT SITE...` | A probe that the agent runs in every round, along that path |
| `spare NAME AGENT SITE...` | A probe that it only runs on request |
| `round` | Begins a round, in which everything works unless a line below says otherwise |
| `down SITE SITE` | The link carries neither probes nor gossip |
| `stop AGENT` | The agent does nothing, and hears nothing |
| `block PROBE` | The probe fails even if its links work |
| `loss 30%` | That share of the gossip is lost |
| `delay 5` | Gossip takes up to that many extra ticks, and may arrive in a later round |

`down`, `stop` and `block` last the whole round, unless they end with `from TICK`, `until TICK` or
both. Ticks count from 0, and an outage is over at its `until` tick.

## Rechecks

A short outage can get a working link blamed, since the probes that follow it find the link that was
down to be fine. In examples/short-outage.txt, router~switch is only down for the first tick, and a
plain run ends in "Broken: switch~web".

With `--recheck N`, each agent runs its own failed probes again every N ticks until they pass, and
each probe counts by its latest result. N can be from 1 to 4294967296.

    tmp/main examples/short-outage.txt --recheck 10

This time no link is blamed:

    Round 1
      What happened
        Damage: router~switch down until tick 1
        Routine checks: 0 passed, 1 failed
        Tick 1: office ran to-router on request, and it passed
        Tick 2: office ran to-switch on request, and it passed
        Rechecks: 1 passed, 0 failed
        Gossip: 0 sent, 0 lost
      Diagnosis by office
        Reports: 3 passed, 0 failed, 0 never arrived
        Failed, then passed: to-web
        No failure remains.

A failure is confirmed if its latest result is a failed recheck, and the agent holds no later pass
over any of its links. "Broken" then needs a confirmed failure whose links, apart from those on
paths that passed, are just the ones that it names. Without one, the line begins "Unconfirmed"
instead.

## Sites that are out of service

With `--impact`, each diagnosis names the sites that have a failed check, on up to three lines:

| Line | The site's checks |
|-|-|
| Out of service | Every one was reported to fail |
| Partly out of service | One was reported to fail and one to pass, whatever is missing |
| May be out of service | One was reported to fail, none to pass, and a report never arrived |

In the last round of the office example, north's check of the web server is blocked, but south can
still get through.

    tmp/main examples/office.txt --impact

That round's diagnosis begins like this:

      Diagnosis by north, south
        Reports: 2 passed, 1 failed, 0 never arrived
        Partly out of service: web

A site's checks are the routine checks whose path ends there, whichever agent runs them. But a path
that goes there and back doesn't say which site it's for, so a check that ends at its own agent's
site is no site's check, whether it passes, fails or is missing. It still counts in finding broken
links. Spare probes don't count for a site, and it makes no difference why a check failed. With
`--recheck`, a check counts by its latest result, confirmed or not. Sites are in the order in which
the scenario first names them, a long list is cut short without `--full`, and a line with no sites
is left out.

## Limits

**A diagnosis can miss an outage.**

- An outage that begins after the checks have passed isn't seen in that round, even with
  `--recheck`.
- A second dead link can hide behind the first, or behind one that came back, so mending what's
  named may not end the outage. The hidden link is then only listed as "Not cleared, but not needed
  to explain a failure".
- In a "Partial diagnosis", a site that `--impact` doesn't list may be down, if the reports of its
  failures never arrived.

**It can blame something that works.**

- A blocked probe, or a link that changes during the round, can get a working link called broken.
  Rechecks only rule that out for links that are down from tick 0 and then come back.
- An agent only knows the reports that reached it, so one that's cut off can blame a link that
  another has cleared. Gossip takes fixed routes, so that can happen even if a working path joins
  them.
- All of a site's checks can fail because of damage at the checking end, so a site that's "Out of
  service" may itself be fine. In the third round of examples/office.txt, north's own link is down,
  and it says that of south, which only north checks.

**It can be left unfinished,** and then it says so.

- Waiting for several stopped agents in turn can use up a round.
- Each fault's probes are run one at a time, so a very tangled fault can outlast the round.
- The search for a fault's smallest explanations has a fixed budget, and may be cut short.

**Large scenarios take time and memory.**

- A round of 100 agents and 10,000 failed checks usually takes a few seconds, and so it does with
  `--recheck 10`.
- If spares are run for one fault until such a round ends, it takes up to about three times as long
  as with none, or four with `--recheck`. It's slower if that goes on for several large faults at
  once, since few agents then know just the same: two took five times as long, and ten took 35
  seconds.
- If outages end all through the round while thousands of different failures stand, the agents plan
  again in every tick. The slowest such round that was tried took 40 to 55 seconds.
- Memory grows quickly with the agents: 2,000 take about 350 MB.
- Gossip that's on its way takes memory too. With 100 agents and 10,000 checks, that's about 1 MB
  for each tick of `delay`, and up to 17 MB with `--recheck`.

## What's proved

These promises hold for every scenario, whoever stops and whatever gossip is lost or late. Each is
about the reports that reached the agent, going by each probe's latest result.

1. **A link on a path that was reported to work is never blamed** in that round, or even suspected.
2. **Every reported failure is explained,** or is named with the results that contradict it.
3. **A report that never arrived is never counted as a failure.**
4. **A link that's called "Broken" really was down,** and so was one of each "at least one of", if
   no probe is blocked and links are only down for whole rounds. With `--recheck`, links may also
   come back during the round, so long as they only go down at tick 0. "Likely broken" has no such
   promise.
5. **A site is only called "Out of service" if every one of its checks really failed** in that
   round.

The proofs begin with a scenario that has been read, and end at the statements of each diagnosis:
which links, probes and sites it names, and as what. Reading the scenario and putting the statements
into words are only tested. The rest of this section gives the detail.

### What reaches an agent

- Every result that an agent holds comes from a run of that probe in that round, and is what the
  damage in that tick called for. So silence never becomes a failure, and rounds don't mix. With
  `--recheck`, it also holds that run's tick, and whether it was a recheck.
- Gossip never replaces a result with an older one, and a newer one from the same round is always
  taken.
- In a tick when it's stopped, nothing that it knows changes.

### What a diagnosis says

A link is "uncleared" if it's on no path that was reported to work. A probe is "bound to fail" if it
crosses all the uncleared links of a failed path, though it could still pass if one of them has come
back.

- Every suspect is uncleared, and is on a path that was reported to fail.
- Every reported failure is either listed under a fault and explained by each explanation shown for
  it, or named with successful probes that between them cross all of its links.
- Only a report of a failure is counted or listed as one. "Never arrived" has just the probes that
  the agent knows to be due and has no result of.
- If links are only down for whole rounds and no probe is blocked, no contradiction is named.
- With `--recheck`, "Unconfirmed" takes the place of "Broken" just when no confirmed failure has
  exactly those uncleared links. Without it, nothing is unconfirmed.
- "Failed, then passed" has just the probes whose pass came from a recheck. "No failure remains" is
  only said if there's one of those, and no probe stands failed.
- With `--impact`, each of the three lines has just the sites that its table gives it. No site is on
  two lines, and one with no reported failure is on none. Without `--impact`, none of them is said.
- Links are only listed as impossible to tell apart if every probe that the agent can still ask for,
  or is waiting for, crosses all of them, crosses none, or is bound to fail anyway. A probe that's
  out of reach may still separate them. Two suspects of a fault are always listed together if
  they're on just the same failed paths and only a probe that's out of reach or bound to fail could
  separate them.
- The probes that "could narrow it down" are just those that cross one of the fault's suspects and
  aren't bound to fail. "No available probe can narrow this down" is only said if all of them are
  out of reach.
- The round's report has each running agent's whole diagnosis. Its wording is only tested.

### What an agent asks for

- It only asks for a probe that's available, isn't bound to fail, and crosses an uncleared link of a
  failed path. That it asks for the most telling one, or for any at all, is only tested.
- The simulator works out a plan once for agents that know the same. Each still asks for just what
  the planner picks from its own reports.
- A probe is available just when it isn't yet asked for, its owner has been heard from, and its
  owner has no report overdue. It's only out of reach if its owner has a report overdue, or still
  hasn't been heard from when the wait for first word is over.
- A probe is due for a recheck just when it's the agent's own, stands failed, and last ran at least
  N ticks ago. That it's then run is only tested.

## What's only tested

- Each statement has the right words and wrapping, and the right lists are cut short without
  `--full`. Tests read the text back, and compare it with a model that tries every set of broken
  links.
- The explanations are the smallest and none is missed, and the suspects are just the links that
  some explanation needs. The reports in hand don't separate the links that are said to look alike,
  and no others that do are missed. These are compared with the same model.
- The planner picks a probe when one would help, and its first pick splits the explanations most
  evenly. A tie goes to a probe that could prove a link broken, by the rule in NOTES.md. An agent
  loses nothing by planning only after news or a deadline.
- When probes can settle one dead link, a few are enough, even with fifty failed checks.
- A round begins with just the routine checks due, and a probe that's due gets run.
- An agent's waits last for 15 ticks of running. Results, requests and word of who has been heard
  from do reach one that's in touch.
- Each recheck is run in the tick when it's due, and is counted, as a model of the reruns says.
- The sites under `--impact` are in order, its lines are in the right place, and it changes no other
  line. The agents are never told of the option.
- Failures are split into the right faults, and "Broken" is said where one failure settles a fault.
- Every agent is named once in a round's report, over its own diagnosis or as stopped, and a
  diagnosis is marked "Partial" just when it lacks a report.
- Gossip takes its route, and is lost and delayed as the scenario says, and a stopped agent sends
  nothing. On random trees, rings and meshes under steady damage, agents that are in touch agree and
  finish probing.
- The options and the scenario are read correctly, including where each path starts and ends, and no
  part of a word is dropped. "What happened" is accurate, the report is written out, and the exit
  codes are as given above.
- The program finishes without a panic, and large rounds keep pace.

A few things are checked as the program runs: that indexes are in range, and that a probe's result
is only recorded while it's requested, or for a recheck while it stands failed. None of the proved
rules depends on the program checking its own answer.

## The code

NOTES.md has the rules that a change has to keep. To check one, run `stet prove --thorough` and then
`stet test --thorough --scripts`. These are the places in src/ to start from:

| Job | Where it's done |
|-|-|
| Following each node's rules | agent.stet has the rules, and ledger.stet what an agent gossips. |
| Finding the faults | diagnosis.stet builds on evidence.stet, faults.stet and covers.stet. |
| Choosing a probe | planner.stet builds on shortlist.stet and ranking.stet. plans.stet caches it. |
| Saying what was found | statements.stet decides what to say, and findings.stet words it. |
| Proving it | meaning.stet defines a true statement, and guarantees.stet rules out the harms. |
| Simulating the world | simulation.stet runs the agents, and network.stet carries their gossip. |

A module's tests are beside it. src/command_tests/ tries the whole command, a topic to a file, and
src/test_helpers/ has the random networks and the slow model that tests share. The scripts in test/
run the built program, mostly on the largest rounds.
