// What --recheck adds.
import server/scenarios { CommandResult, run_command }
import ../main { office_network, with_tool }

test "rechecks are counted just before the gossip, even when there are none" with scenarios {
  with_tool(() => {
    expect run_command("office --recheck 1").stdout
      .contains("and it failed\n    Rechecks: 0 passed, 355 failed\n    Gossip: ")
    expect run_command("office --recheck 4294967296").stdout
        .count("\n    Rechecks: 0 passed, 0 failed\n    Gossip: ")
      == 4
  })
}

test "a short outage is cleared by a recheck, which the next round forgets" with scenarios {
  input = office_network() + "round\ndown router switch until 1\nround"
  expected = """
    Round 1
      What happened
        Damage: router~switch down until tick 1
        Routine checks: 1 passed, 2 failed
        Tick 2: south ran south-switch on request, and it passed
        Rechecks: 2 passed, 0 failed
        Gossip: 240 sent, 0 lost
      Diagnosis by north, south
        Reports: 4 passed, 0 failed, 0 never arrived
        Failed, then passed: north-web, south-web
        No failure remains.

    Round 2
      What happened
        Damage: none
        Routine checks: 3 passed, 0 failed
        Rechecks: 0 passed, 0 failed
        Gossip: 240 sent, 0 lost, 2 from an earlier round ignored
      Diagnosis by north, south
        Reports: 3 passed, 0 failed, 0 never arrived
        No failure was reported.

    """
  with_tool(() => {
    expect run_command("--recheck 10", input: input) == CommandResult { stdout: expected }
  })
}

test "a lasting fault is still called broken, and a blocked probe is still a contradiction"
    with scenarios {
  input = office_network() + "round\ndown router switch\nround\nblock north-web"
  expected = """
    Round 1
      What happened
        Damage: router~switch down
        Routine checks: 1 passed, 2 failed
        Tick 2: south ran south-switch on request, and it failed
        Rechecks: 0 passed, 33 failed
        Gossip: 240 sent, 0 lost
      Diagnosis by north, south
        Reports: 1 passed, 3 failed, 0 never arrived
        Broken: router~switch
          Explains 3 failures: north-web, south-web, south-switch
        Not cleared, but not needed to explain a failure: switch~firewall, firewall~web

    Round 2
      What happened
        Damage: north-web blocked
        Routine checks: 2 passed, 1 failed
        Rechecks: 0 passed, 11 failed
        Gossip: 240 sent, 0 lost, 2 from an earlier round ignored
      Diagnosis by north, south
        Reports: 2 passed, 1 failed, 0 never arrived
        Contradiction: north-web failed, but all its links are on paths that passed: south-web,
            north-south

    """
  with_tool(() => {
    expect run_command("--recheck 10", input: input) == CommandResult { stdout: expected }
  })
}

test "when one fault heals, the agents narrow down another that it hid" with scenarios {
  input = """
    link a b
    link b c
    link c d
    agent a
    check a-d a b c d
    spare a-b a b
    spare a-c a b c
    round
    down a b until 15
    down c d
    """
  expected = """
    Round 1
      What happened
        Damage: a~b down until tick 15, c~d down
        Routine checks: 0 passed, 1 failed
        Tick 1: a ran a-b on request, and it failed
        Tick 22: a ran a-c on request, and it passed
        Rechecks: 1 passed, 12 failed
        Gossip: 0 sent, 0 lost
      Diagnosis by a
        Reports: 2 passed, 1 failed, 0 never arrived
        Failed, then passed: a-b
        Broken: c~d
          Explains 1 failure: a-d

    """
  with_tool(() => {
    expect run_command("--recheck 10", input: input) == CommandResult { stdout: expected }
  })
}

test "the probes that passed on a recheck are in the scenario's order, and cut short"
    with scenarios {
  input = """
    link a hub
    link b hub
    link hub core
    link core web
    agent a
    agent b
    check ping a hub core web
    check dns a hub core web
    check http a hub core web
    check https a hub core web
    check smtp a hub core web
    check imap a hub core web
    check b-web b hub core web
    round
    down a hub until 10
    """
  expected = """
    Round 1
      What happened
        Damage: a~hub down until tick 10
        Routine checks: 1 passed, 6 failed
        Rechecks: 6 passed, 0 failed
        Gossip: 240 sent, 20 lost
      Diagnosis by a, b
        Reports: 7 passed, 0 failed, 0 never arrived
        Failed, then passed: ping, dns, http, https and 2 more
        No failure remains.

    """
  with_tool(() => {
    expect run_command("--recheck 10", input: input) == CommandResult { stdout: expected }
    expect run_command("--recheck 10 --full", input: input).stdout
      .contains("Failed, then passed: ping, dns, http, https, smtp, imap\n")
  })
}

test "a stopped agent rechecks in its first tick back, and counts on from there" with scenarios {
  input = """
    link a b
    link b c
    link c d
    agent a
    check a-d a b c d
    spare a-b a b
    round
    down c d
    stop a from 5 until 22
    round
    down c d
    stop a until 32
    """
  expected = """
    Round 1
      What happened
        Damage: c~d down, a stopped from tick 5 until tick 22
        Routine checks: 0 passed, 1 failed
        Tick 1: a ran a-b on request, and it passed
        Rechecks: 0 passed, 2 failed
        Gossip: 0 sent, 0 lost
      Diagnosis by a
        Reports: 1 passed, 1 failed, 0 never arrived
        Broken: at least one of b~c, c~d
          Explains 1 failure: a-d
          No available probe can tell apart: b~c, c~d

    Round 2
      What happened
        Damage: c~d down, a stopped until tick 32
        Routine checks: 0 passed, 1 failed
        Tick 33: a ran a-b on request, and it passed
        Rechecks: 0 passed, 0 failed
        Gossip: 0 sent, 0 lost
      Diagnosis by a
        Reports: 1 passed, 1 failed, 0 never arrived
        Unconfirmed: at least one of b~c, c~d
          Explains 1 failure: a-d
          No available probe can tell apart: b~c, c~d

    """
  with_tool(() => {
    expect run_command("--recheck 10 --ticks 42", input: input)
      == CommandResult { stdout: expected }
  })
}

test "a verdict is only confirmed by a failure with just its links" with scenarios {
  input = office_network() + "round\ndown router switch\nround\ndown firewall web"
  expected = """
    Round 1
      What happened
        Damage: router~switch down
        Routine checks: 1 passed, 2 failed
        Tick 2: south ran south-switch on request, and it failed
        Rechecks: 0 passed, 2 failed
        Gossip: 24 sent, 0 lost
      Diagnosis by north, south
        Reports: 1 passed, 3 failed, 0 never arrived
        Unconfirmed: router~switch
          Explains 3 failures: north-web, south-web, south-switch
        Not cleared, but not needed to explain a failure: switch~firewall, firewall~web

    Round 2
      What happened
        Damage: firewall~web down
        Routine checks: 1 passed, 2 failed
        Tick 2: south ran south-switch on request, and it passed
        Rechecks: 0 passed, 2 failed
        Gossip: 24 sent, 0 lost, 2 from an earlier round ignored
      Diagnosis by north, south
        Reports: 2 passed, 2 failed, 0 never arrived
        Broken: at least one of switch~firewall, firewall~web
          Explains 2 failures: north-web, south-web
          No available probe can tell apart: switch~firewall, firewall~web

    """
  with_tool(() => {
    expect run_command("--recheck 10 --ticks 12", input: input)
      == CommandResult { stdout: expected }
  })
}

test "a failure that's older than a pass on its path confirms nothing" with scenarios {
  input = """
    link a hub
    link b hub
    link hub core
    link core web
    agent a
    agent b
    check a-web a hub core web
    check b-web b hub core web
    round
    down hub core until 18
    stop a from 15
    """
  expected = """
    Round 1
      What happened
        Damage: hub~core down until tick 18, a stopped from tick 15
        Routine checks: 0 passed, 2 failed
        Rechecks: 1 passed, 2 failed
        Gossip: 135 sent, 105 lost
      Diagnosis by b
        Reports: 1 passed, 1 failed, 0 never arrived
        Failed, then passed: b-web
        Unconfirmed: a~hub
          Explains 1 failure: a-web
      Stopped, so no diagnosis: a

    """
  with_tool(() => {
    expect run_command("--recheck 10", input: input) == CommandResult { stdout: expected }
  })
}
