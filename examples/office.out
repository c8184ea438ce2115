Round 1
  What happened
    Damage: router~switch down
    Routine checks: 1 passed, 2 failed
    Tick 2: south ran south-switch on request, and it failed
    Gossip: 240 sent, 0 lost
  Diagnosis by north, south
    Reports: 1 passed, 3 failed, 0 never arrived
    Broken: router~switch
      Explains 3 failures: north-web, south-web, south-switch
    Not cleared, but not needed to explain a failure: switch~firewall, firewall~web

Round 2
  What happened
    Damage: firewall~web down
    Routine checks: 1 passed, 2 failed
    Tick 2: south ran south-switch on request, and it passed
    Gossip: 240 sent, 0 lost, 2 from an earlier round ignored
  Diagnosis by north, south
    Reports: 2 passed, 2 failed, 0 never arrived
    Broken: at least one of switch~firewall, firewall~web
      Explains 2 failures: north-web, south-web
      No available probe can tell apart: switch~firewall, firewall~web

Round 3
  What happened
    Damage: north~router down
    Routine checks: 1 passed, 2 failed
    Gossip: 240 sent, 240 lost, 2 from an earlier round ignored
  Partial diagnosis by north
    Reports: 0 passed, 2 failed, 1 never arrived
    Likely broken: north~router
      Other suspects: south~router, router~switch, switch~firewall, firewall~web
      Explains 2 failures: north-web, north-south
      No available probe can tell apart: router~switch, switch~firewall, firewall~web
      No available probe can narrow this down.
      Could narrow it down, but out of reach: south-web, south-switch
    Never arrived, so not counted: south-web
  Partial diagnosis by south
    Reports: 1 passed, 0 failed, 2 never arrived
    No failure was reported.
    Never arrived, so not counted: north-web, north-south

Round 4
  What happened
    Damage: north-web blocked
    Routine checks: 2 passed, 1 failed
    Gossip: 240 sent, 0 lost
  Diagnosis by north, south
    Reports: 2 passed, 1 failed, 0 never arrived
    Contradiction: north-web failed, but all its links are on paths that passed: south-web,
        north-south
