// Which sites --impact names.
import server/scenarios { CommandResult, run_command }
import ../main { office_network, with_tool }

test "--impact names a site that no check reached, and adds nothing when all is well"
    with scenarios {
  input = office_network() + "round\ndown router switch\nround"
  expected = """
    Round 1
      What happened
        Damage: router~switch down
        Routine checks: 1 passed, 2 failed
        Tick 2: south ran south-switch on request, and it failed
        Gossip: 240 sent, 0 lost
      Diagnosis by north, south
        Reports: 1 passed, 3 failed, 0 never arrived
        Out of service: web
        Broken: router~switch
          Explains 3 failures: north-web, south-web, south-switch
        Not cleared, but not needed to explain a failure: switch~firewall, firewall~web

    Round 2
      What happened
        Damage: none
        Routine checks: 3 passed, 0 failed
        Gossip: 240 sent, 0 lost, 2 from an earlier round ignored
      Diagnosis by north, south
        Reports: 3 passed, 0 failed, 0 never arrived
        No failure was reported.

    """
  with_tool(() => {
    expect run_command("--impact", input: input) == CommandResult { stdout: expected }
  })
}

test "a site that another agent can still reach is partly out of service" with scenarios {
  input = office_network() + "round\nblock north-web"
  expected = """
    Round 1
      What happened
        Damage: north-web blocked
        Routine checks: 2 passed, 1 failed
        Gossip: 240 sent, 0 lost
      Diagnosis by north, south
        Reports: 2 passed, 1 failed, 0 never arrived
        Partly out of service: web
        Contradiction: north-web failed, but all its links are on paths that passed: south-web,
            north-south

    """
  with_tool(() => {
    expect run_command("--impact", input: input) == CommandResult { stdout: expected }
  })
}

test "a check only counts for the site where it ends, and sites are in the scenario's order"
    with scenarios {
  input = """
    link a hub
    link hub rack
    link rack web
    link mail rack
    link hub dns
    agent a
    check a-mail a hub rack mail
    check a-dns a hub dns
    check a-dns-tcp a hub dns
    check a-web a hub rack web
    check a-rack a hub rack
    spare a-hub a hub
    spare a-web-ping a hub rack web
    round
    down hub rack
    block a-dns-tcp
    round
    block a-rack
    """
  expected = """
    Round 1
      What happened
        Damage: hub~rack down, a-dns-tcp blocked
        Routine checks: 1 passed, 4 failed
        Gossip: 0 sent, 0 lost
      Diagnosis by a
        Reports: 1 passed, 4 failed, 0 never arrived
        Out of service: rack, web, mail
        Partly out of service: dns
        Broken: hub~rack
          Explains 3 failures: a-mail, a-web, a-rack
        Contradiction: a-dns-tcp failed, but all its links are on paths that passed: a-dns
        Not cleared, but not needed to explain a failure: rack~web, mail~rack

    Round 2
      What happened
        Damage: a-rack blocked
        Routine checks: 4 passed, 1 failed
        Gossip: 0 sent, 0 lost
      Diagnosis by a
        Reports: 4 passed, 1 failed, 0 never arrived
        Out of service: rack
        Contradiction: a-rack failed, but all its links are on paths that passed: a-web

    """
  with_tool(() => {
    expect run_command("--impact", input: input) == CommandResult { stdout: expected }
  })
}

test "a spare probe that gets through doesn't put a site back in service" with scenarios {
  input = """
    link a hub
    link hub web
    link hub standby
    link standby web
    agent a
    check a-web a hub web
    spare a-web-standby a hub standby web
    round
    down hub web
    """
  expected = """
    Round 1
      What happened
        Damage: hub~web down
        Routine checks: 0 passed, 1 failed
        Tick 1: a ran a-web-standby on request, and it passed
        Gossip: 0 sent, 0 lost
      Diagnosis by a
        Reports: 1 passed, 1 failed, 0 never arrived
        Out of service: web
        Broken: hub~web
          Explains 1 failure: a-web

    """
  with_tool(() => {
    expect run_command("--impact", input: input) == CommandResult { stdout: expected }
  })
}

test "a check that goes there and back marks no site, but still finds a broken link"
    with scenarios {
  input = """
    link a b
    link b web
    link b mail
    agent a
    check loop a b web b a
    check a-mail a b mail
    round
    down b web
    round
    down a b
    """
  expected = """
    Round 1
      What happened
        Damage: b~web down
        Routine checks: 1 passed, 1 failed
        Gossip: 0 sent, 0 lost
      Diagnosis by a
        Reports: 1 passed, 1 failed, 0 never arrived
        Broken: b~web
          Explains 1 failure: loop

    Round 2
      What happened
        Damage: a~b down
        Routine checks: 0 passed, 2 failed
        Gossip: 0 sent, 0 lost
      Diagnosis by a
        Reports: 0 passed, 2 failed, 0 never arrived
        Out of service: mail
        Likely broken: a~b
          Other suspects: b~web, b~mail
          Explains 2 failures: loop, a-mail
          No available probe can narrow this down.

    """
  with_tool(() => {
    expect run_command("--impact", input: input) == CommandResult { stdout: expected }
  })
}

test "with rechecks, a site goes by each check's latest result" with scenarios {
  input = """
    link a left
    link b right
    link a b
    link left web
    link right web
    agent a
    agent b
    check a-web a left web
    check b-web b right web
    round
    down left web
    down right web until 5
    round
    down left web until 5
    """
  expected = """
    Round 1
      What happened
        Damage: left~web down, right~web down until tick 5
        Routine checks: 0 passed, 2 failed
        Rechecks: 1 passed, 11 failed
        Gossip: 240 sent, 0 lost
      Diagnosis by a, b
        Reports: 1 passed, 1 failed, 0 never arrived
        Failed, then passed: b-web
        Partly out of service: web
        Broken: at least one of a~left, left~web
          Explains 1 failure: a-web
          No available probe can tell apart: a~left, left~web

    Round 2
      What happened
        Damage: left~web down until tick 5
        Routine checks: 1 passed, 1 failed
        Rechecks: 1 passed, 0 failed
        Gossip: 240 sent, 0 lost, 2 from an earlier round ignored
      Diagnosis by a, b
        Reports: 2 passed, 0 failed, 0 never arrived
        Failed, then passed: a-web
        No failure remains.

    """
  with_tool(() => {
    expect run_command("--impact --recheck 10", input: input) == CommandResult { stdout: expected }
  })
}

test "a failure puts a site out of service even if it's unconfirmed" with scenarios {
  input = office_network() + "round\ndown firewall web"
  expected = """
    Round 1
      What happened
        Damage: firewall~web down
        Routine checks: 1 passed, 2 failed
        Tick 2: south ran south-switch on request, and it passed
        Rechecks: 0 passed, 0 failed
        Gossip: 10 sent, 0 lost
      Diagnosis by north, south
        Reports: 2 passed, 2 failed, 0 never arrived
        Out of service: web
        Unconfirmed: at least one of switch~firewall, firewall~web
          Explains 2 failures: north-web, south-web
          No available probe can tell apart: switch~firewall, firewall~web

    """
  with_tool(() => {
    expect run_command("--impact --recheck 10 --ticks 5", input: input)
      == CommandResult { stdout: expected }
  })
}

test "a report that never arrived puts no site out of service, even partly" with scenarios {
  // North's checks never run. South's check of the web server passes, and none other ends at south.
  input = office_network() + "round\nstop north"
  with_tool(() => {
    output = run_command("--impact", input: input).stdout
    expect output.contains("Never arrived, so not counted: north-web, north-south\n")
    expect output == run_command("", input: input).stdout
  })
}

test "an agent that's cut off only says that a site may be out of service" with scenarios {
  input = office_network() + "round\ndown north router"
  expected = """
    Round 1
      What happened
        Damage: north~router down
        Routine checks: 1 passed, 2 failed
        Gossip: 240 sent, 240 lost
      Partial diagnosis by north
        Reports: 0 passed, 2 failed, 1 never arrived
        Out of service: south
        May be out of service: web
        Likely broken: north~router
          Other suspects: south~router, router~switch, switch~firewall, firewall~web
          Explains 2 failures: north-web, north-south
          No available probe can tell apart: router~switch, switch~firewall, firewall~web
          No available probe can narrow this down.
          Could narrow it down, but out of reach: south-web, south-switch
        Never arrived, so not counted: south-web
      Partial diagnosis by south
        Reports: 1 passed, 0 failed, 2 never arrived
        No failure was reported.
        Never arrived, so not counted: north-web, north-south

    """
  with_tool(() => {
    expect run_command("--impact", input: input) == CommandResult { stdout: expected }
  })
}
