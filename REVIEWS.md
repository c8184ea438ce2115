# Reviews

## 2027-01-07, at 54e6be5

Two bugs: one makes some large rounds very slow, and the other is small. Neither gives a false
diagnosis. Nothing that was tried broke SPEC.md's three rules, for the reports that an agent held.

### What was tried
- 10,000 random scenarios of four rounds, with rings, outages that come and go, stops, blocks, loss,
  delay, short rounds, `--recheck` and `--impact`. A separate model checked the runs, rechecks,
  counts and sites. Where an agent held every result, it also tried every set of broken links
  against the explanations, and checked the lookalikes. They agreed, and `--impact` changed no
  other line.
- 2,350 networks of 20 to 120 sites, with one dead link and then with up to five. Probing always
  finished within the round.
- 10,000 checks on trees, meshes and parallel uplinks, with up to 10,000 spares or 1,000 agents.
- A byte order mark, CRLF, tabs, names that are keywords or aren't ASCII, empty and non-UTF-8 input,
  a folder for a file, and the limits of the options.

### Bug 1: spare probes that can't settle a fault make a round take a minute or more
One link dies under 100 agents and 10,000 checks. Each agent checks half of the 200 services, and
has spares to the rest:

    awk -v spares=100 'BEGIN { print "link core edge"
      for (s = 0; s < 200; s++) print "link edge v" s
      for (a = 0; a < 100; a++) { print "link o" a " core\nagent o" a
        for (s = 0; s < 100 + spares; s++)
          print (s < 100 ? "check" : "spare"), "c" a "-" s, "o" a, "core edge v" (a + s) % 200 }
      print "round\ndown core edge" }' > scenario

**Right:** seconds. README.md says that a round of this size usually takes a few, and its only
exception is for outages that end all through the round. Here the damage holds still, and only about
one spare is run in a tick.

**Seen:** every run ends in "Likely broken: core~edge", after these times.

| Spares for each agent | Options | Spares run | Time |
|-|-|-|-|
| 0 | | 0 | 4 s |
| 1 | | 34 | 23 s |
| 100 | | 111 | 74 s |
| 100 | `--ticks 480` | 464 | 3 min 45 s |

The 74-second run says "the round ended first", so a longer round is what a user would try next.

### Bug 2: of two probes that are equally near to even odds, the worse one is asked for
    link a b
    link b c
    link c d
    link b x
    link x y
    link y z
    agent a
    check a-d a b c d
    spare a-c a b c
    spare a-z a b x y z
    round
    down c d

**Right:** a-c is run in tick 1, and settles it. With three suspects, a-c has one chance in three of
passing and a-z has two, so they're equally near to even. NOTES.md then picks "the one that comes
nearest to proving a smallest explanation right". A pass of a-c proves c~d, and neither result of
a-z proves any link broken. With one more link on the paths of a-d and a-c, the odds are one and
three in four, and the program does pick the probe that settles it.

**Seen:** a-z is run in tick 1, and a-c in tick 2. That wastes a probe. With `--ticks 2`, it also
gives "at least one of b~c, c~d" where "Broken: c~d" was to be had.

### For the owner to decide
README.md or NOTES.md allows each of these, and each was seen. They could still hurt a user.

1. **A working link can be called "Broken", with no warning.** Take links a~b and b~web, a check
   `a b web` and a spare `a b`. `down a b until 1` gives "Broken: b~web" unless `--recheck` is on.
   Even with `--recheck 10`, so does blocking the check, or a link that flaps (`down a b until 1`
   and `down a b from 5`). Flapping links are common. Should rechecks cover the passes that a
   verdict rests on?
2. **A site that's up can be called "Out of service".** This is NOTES.md's open question. In round 3
   of examples/office.txt, north lists web, which south reaches, and south, which is fine.
3. **A check that goes there and back marks the wrong site.** With b~web down, `check loop a b web b
   a` gives "Out of service: a", and doesn't list web.
4. **Gossip doesn't take a working detour.** Put agents at a and b of a triangle a, b, c, and take
   a~b down. All 240 messages are lost, though a check over `a c b` passes. So a can name a link
   that b cleared in that round, which SPEC.md rules out if it's read as being about all the agents.
5. **Stopped agents can use up the round.** Ten agents each have a spare that would settle one dead
   link, and nine stop from tick 2. The tenth asks eight of them in turn, waits 15 ticks for each,
   and never runs its own spare. It ends with "Likely broken" of two links, and "the round ended
   first".
6. **An outage that begins after the checks have run is never seen,** even with `--recheck`. `down b
   web from 1` gives "No failure was reported", though the link is down for 119 of the 120 ticks.
7. **Neighbours that are cut off from hundreds may never talk.** With 2 of 500 agents behind a dead
   link, one of the two never heard from the other in 4 of 10 seeds.
8. **The search can be cut short on a plain outage.** With 20 parallel uplinks dead under 10,000
   checks, the diagnosis says that there may be a smaller explanation. With eight dead under 1,000
   checks, it doesn't.

## 2027-01-07, second review, at b97a20f

One new bug, which is small: it wastes a probe, and gives no false diagnosis. The code hasn't changed
since the review above, so its two bugs stand.

### What was tried
- What each agent holds when reports are missing. A separate model replayed the gossip of 20,000
  random trees, with two to four agents, outages that come and go, stops, blocks, short rounds and
  `--recheck`. It agreed on the gossip counts, and on each agent's reports, `--impact` sites and
  smallest explanations, including those of 17,462 partial diagnoses.
- Every pick of the planner, in 20,000 scenarios with one agent, against exact odds. It asked for a
  probe just when one could help, and always for one that was nearest to even. It broke a tie badly
  81 times: 78 at the odds of bug 2 above, and three as in the bug below.
- Grids, fat trees, rings and hub-heavy meshes, with up to 10,000 checks, 25 dead links or three dead
  routers, loss and delay. The slowest took 12 s, and 10,000 checks on 14-hop paths with heavy delay
  took 13 s. One agent with 100,000 checks, 5,000 rounds, and `--recheck 1` with `delay 100` each
  took 3 s or less, and the last stayed within README.md's figure for memory.
- The output piped back in, a scenario given twice, a symbolic link, a pipe for a file, closed input
  and output, CR line endings, invisible characters in names, repeated outages, and no checks at all.

### Bug 3: a probe that would settle the fault loses a tie if its path goes on past the suspects
    link a b
    link b c
    link c d
    link d e
    link d f
    link f g
    link b x
    agent a
    check a-e a b c d e
    spare a-g a b c d f g
    spare a-x a b x
    round
    down d e

**Right:** a-g is run in tick 1, and settles it. With four suspects, a-g has one chance in four of
passing and a-x has three, so NOTES.md picks "the one that comes nearest to proving a smallest
explanation right". A pass of a-g proves d~e, and neither result of a-x proves any link broken.

**Seen:** a-x is run in tick 1, and a-g in tick 2. With `--ticks 2`, that gives "at least one of b~c,
c~d, d~e" where "Broken: d~e" was to be had. If a-g's path ends at d, it's picked first, at the same
odds. Bug 2 doesn't show at these odds, so try both inputs after mending either.

### For the owner to decide
The documents allow each of these, and each was seen. They're numbered on from the list above.

9. **A second dead link can hide behind the first, though a spare would find it.** Take links a~b,
   b~c, c~web, a~d and d~c, checks `a b` and `a b c web`, and a spare `a d c web`. With a~b and c~web
   down, the spare is never run. The verdict is "Broken: a~b", and c~web is "not needed to explain a
   failure", so mending what's named leaves web down. Should idle agents probe such links?
10. **So can the only link that's still dead, behind one that came back.** Take links a~hub, b~hub,
    hub~core and core~web. Agent a checks `a hub` and `a hub core`. Agent b checks `b hub` and `b hub
    core web`, and has a spare `b hub core`. With `--recheck 10`, `down hub core until 5`, `down core
    web` and `stop a from 3`, b says "Unconfirmed: hub~core", and core~web is "not needed". Its spare
    would pass and settle it, but a's old failure makes that "bound to fail" for the whole round.
11. **A `#` inside a word cuts a path short, with no warning.** With links a~sw, sw~rack and rack~web,
    `check c a sw rack#2 web` is read as a check that ends at rack. `down rack web` then gives "No
    failure was reported". Names like `rack#2` are common. Should a `#` that touches a word be
    refused?
12. **One dead switch can outlast the round.** Each office has a link to `main`, which carries the
    gossip, and one to `backup`. It checks every other office through `backup`, and has a spare to
    `backup` itself. With all of `backup`'s links down, the spares are run one at a time. That
    settles 40 offices, but 45 end in "the round ended first". With 100, only 34 spares are run,
    where running them all at once would name every dead link.
13. **Thousands of agents take gigabytes, and no limit is stated.** With one check each and nothing
    wrong, 2,000 agents took 0.5 GB and 4 s, and 5,000 took 3.9 GB and 25 s. With one dead link and no
    spares, 5,000 took 69 s. Other runs shared the machine.
