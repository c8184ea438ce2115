# Which Link Is Broken

When one link dies, fifty checks fail. This command simulates monitoring agents that work out which
link it was. They gossip their results over the same damaged network, clear the links on paths that
work, find the smallest sets of links that explain the failures, and ask each other for the most
telling next probe. It prints each agent's diagnosis, including the links that no available probe
can tell apart.

## Running it

    stet build
    tmp/main examples/office.txt
    tmp/main examples/fifty.txt --seed 7 --ticks 60 --full

`--seed` (1 by default) decides the order of gossip and which of it is lost or late. `--ticks` (120)
is the length of a round. `--full` prints long lists of names in full. With no file, the scenario is
read from standard input. The exit code is 0 whatever the agents find, 1 for a mistake in the
scenario, 2 for a bad option or a file that can't be read, and 3 if the output can't be written.

This is the second round of the first example:

    Round 2
      What happened
        Damage: firewall~web down
        Routine checks: 1 passed, 2 failed
        Tick 2: south ran south-switch on request, and it passed
        Gossip: 240 sent, 0 lost, 2 from an earlier round ignored
      Diagnosis by north, south
        Reports: 2 passed, 2 failed, 0 never arrived
        Broken: at least one of switch~firewall, firewall~web
          Explains 2 failures: north-web, south-web
          No available probe can tell apart: switch~firewall, firewall~web

"What happened" is the simulator's own record, which the agents don't see. "Broken" follows from the
reports, as long as the damage held still and no probe was blocked. "Likely broken" is the smallest
explanation, when a different one is possible too. A "Partial diagnosis" lacks reports that were due,
which might have cleared some of its suspects.

## Scenarios

A scenario has one statement on each line, and `#` begins a comment. The network comes first, and
each name has to be introduced before it's used.

| Line | Meaning |
|-|-|
| `link SITE SITE` | A two-way link, which also introduces its sites |
| `agent SITE` | An agent at that site, and with its name |
| `check NAME AGENT SITE...` | A probe that the agent runs in every round, along that path |
| `spare NAME AGENT SITE...` | A probe that it only runs on request |
| `round` | Begins a round, in which everything works unless a line below says otherwise |
| `down SITE SITE` | The link carries neither probes nor gossip |
| `stop AGENT` | The agent does nothing, and hears nothing |
| `block PROBE` | The probe fails even if its links work |
| `loss 30%` | That share of the gossip is lost |
| `delay 5` | Gossip takes up to that many extra ticks, and may arrive in a later round |

`down`, `stop` and `block` last the whole round, unless they end with `from TICK`, `until TICK` or
both. Ticks count from 0, and an outage is over at its `until` tick.

## What's proved

For any paths and any reports that an agent holds:

- A link on a path that was reported to work is never blamed, or even suspected.
- Every reported failure is either explained by each explanation offered for its fault, or named
  with successful probes that between them cross all of its links.
- Only a report of a failure counts as one. Waiting and planning never turn silence into a result.
- An agent starts each round with no results, and gossip from another round changes none of them.
- If the reports all come from one fixed set of dead links, then however many are missing, a link
  that's called broken is dead, so is one of each "at least one of", and no contradiction is named.
- Links are only listed as impossible to tell apart if every probe that the agent counts as
  available crosses all of them, crosses none, or is bound to fail anyway.
- The planner only picks an available probe that crosses a suspect and isn't bound to fail.

## What's only tested

- That the explanations are the smallest and none is missed, that the planner picks a probe when one
  would help, and that its first pick splits the explanations most evenly. These are compared with a
  model that tries every set of broken links.
- Which probes an agent counts as available, and that all the lookalike links are listed.
- The simulator, on random networks: agents only hold results of probes that really ran in that
  round, and under steady damage those that can reach each other agree and finish probing.
- Reading scenarios, and putting diagnoses into words.
- That the program finishes without a panic. The proofs are about the calls that return.

A round of 100 agents and 10,000 failed checks takes under ten seconds (test/large.sh).

## The code

src/agent.stet has the rules that each node follows, and src/ledger.stet what it gossips.
src/diagnosis.stet and src/planner.stet do its reasoning. src/network.stet and src/simulation.stet
are the world around it.
