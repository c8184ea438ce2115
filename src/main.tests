// These tests run the real main on a simulated machine.
import server/scenarios { CommandResult, run_command, start_command, write_file }

const office: [u8] = embed "../examples/office.txt"
const office_output: [u8] = embed "../examples/office.out"
const fifty: [u8] = embed "../examples/fifty.txt"
const fifty_output: [u8] = embed "../examples/fifty.out"

fn with_tool(scene: fn()) {
  scenarios.run(main, autostart: false, () => {
    write_file("office", office)
    write_file("fifty", fifty)
    scene()
  })
}

test "the examples print what's kept beside them" with scenarios {
  with_tool(() => {
    expect run_command("office") == CommandResult { stdout: office_output.utf8_lossy() }
    expect run_command("fifty") == CommandResult { stdout: fifty_output.utf8_lossy() }
  })
}

test "another seed changes the gossip, but not where the faults are found" with scenarios {
  with_tool(() => {
    output = run_command("fifty --seed {each(2, -3)}").stdout
    expect output != fifty_output.utf8_lossy()
    expect output.contains("Broken: pop1~pop2\n") and output.contains("Broken: rack1~mail\n")
    expect output.contains("No available probe can tell apart: pop2~pop3, pop3~edge\n")
  })
}

test "--full names every failure" with scenarios {
  with_tool(() => {
    expect not run_command("fifty").stdout.contains("eugene-backup")
    expect run_command("fifty --full").stdout.contains("eugene-backup")
  })
}

test "a round that's too short says so" with scenarios {
  with_tool(() => {
    expect run_command("office --ticks 2").stdout
      .contains("but the round ended first: south-switch\n")
  })
}

test "a scenario can come from standard input, and its agents can all be stopped" with scenarios {
  expected = """
    Round 1
      What happened
        Damage: a stopped from tick 5
        Routine checks: 0 passed, 0 failed
        Gossip: 0 sent, 0 lost
      Stopped, so no diagnosis: a

    """
  with_tool(() => {
    expect run_command("", input: "link a b\nagent a\nround\nstop a from 5")
      == CommandResult { stdout: expected }
  })
}

const flapping = """
  link a b
  link b c
  agent a
  agent c
  check there a b c
  check back c b a
  round
    down a b until 3
    stop c until 5
  round
  """

test "a link that mends during a round gives a contradiction, which the next round forgets"
    with scenarios {
  with_tool(() => {
    output = run_command("", input: flapping).stdout
    (first, some(second)) = output.cut_text("Round 2") else panic("there are two rounds")
    expect first.contains("Damage: a~b down until tick 3, c stopped until tick 5\n")
    expect first.contains(
      "Contradiction: there failed, but all its links are on paths that passed: back\n"
    )
    expect not first.contains("roken")
    expect second.contains("Damage: none\n") and second.contains("No failure was reported.\n")
  })
}

test "a bad scenario exits with 1, and a bad command line or a missing file with 2" with scenarios {
  with_tool(() => {
    expect run_command("", input: "link a b\nagent c")
      == CommandResult { exit_code: 1, stderr: "which-link: line 2: no link so far leads to 'c'\n" }
    expect run_command("", input: "")
      == CommandResult { exit_code: 1, stderr: "which-link: the scenario has no agent\n" }

    write_file("binary", [0xff, 0xfe])
    expect run_command("binary")
      == CommandResult { exit_code: 1, stderr: "which-link: the scenario isn't UTF-8\n" }
    expect run_command("x")
      == CommandResult { exit_code: 2, stderr: "which-link: \"x\": no such file or folder\n" }
    expect run_command("office --ticks 0").exit_code == 2
    expect run_command("--help").stdout.contains("usage")
  })
}

test "a reader that goes away ends the tool with 141" with scenarios {
  with_tool(() => {
    process = start_command("office")
    process.close_output()
    expect process.wait_for_exit(1m) == 141
  })
}

test "fifty failed checks are settled by the one probe that tries just the dead link"
    with scenarios {
  var text = "link core edge\nagent core\nspare uplink core edge\n"
  for n in 0..50 {
    text.add("link office{n} core\nlink edge service{n}\nagent office{n}\n")
    text.add("check c{n} office{n} core edge service{n}\nspare near{n} office{n} core\n")
  }

  with_tool(() => {
    output = run_command("", input: text + "round\ndown core edge").stdout
    expect output.contains("\n    Broken: core~edge\n")
    expect output.count("on request") == 1 and output.contains("core ran uplink on request")
  })
}

// b's probe would tell the two links apart, and gossip between a and b gets through.
const two_uplinks = """
  link a b
  link a hub
  link b hub
  link hub web
  agent a
  agent b
  check a-web a hub web
  spare b-web b hub web
  round
    down a hub

  """

test "an agent that has just woken doesn't give up on a peer that it has hardly waited for"
    with scenarios {
  // In the first case a hasn't heard from b yet, and in the second it has asked for b's probe.
  stops =
    each("stop a until 118\nstop b until 119", "stop a from 2 until 119\nstop b from 2 until 119")
  with_tool(() => {
    output = run_command("", input: two_uplinks + stops).stdout
    expect not output.contains("No available probe") and not output.contains("out of reach")
    expect output.contains("Could narrow it down, but the round ended first: b-web\n")
  })
}

test "--recheck has the same range and refusals as --ticks" with scenarios {
  with_tool(() => {
    value = each("0", "-1", "4294967297", "1.5", "soon", "")
    refusal = run_command("office --ticks {value}")
    expect refusal.exit_code == 2
    expect run_command("office --recheck {value}")
      == CommandResult { exit_code: 2, stderr: refusal.stderr.replace("--ticks", "--recheck") }
    expect run_command("office --recheck 0").stderr.contains("1 to 4294967296")
  })
}

test "rechecks are counted just before the gossip, even when there are none" with scenarios {
  with_tool(() => {
    expect run_command("office --recheck 1").stdout
      .contains("and it failed\n    Rechecks: 0 passed, 355 failed\n    Gossip: ")
    expect run_command("office --recheck 4294967296").stdout
        .count("\n    Rechecks: 0 passed, 0 failed\n    Gossip: ")
      == 4
  })
}

const office_network = """
  link north router
  link south router
  link router switch
  link switch firewall
  link firewall web
  agent north
  agent south
  check north-web north router switch firewall web
  check south-web south router switch firewall web
  check north-south north router south
  spare south-switch south router switch

  """

test "a short outage is cleared by a recheck, which the next round forgets" with scenarios {
  input = office_network + "round\ndown router switch until 1\nround"
  expected = """
    Round 1
      What happened
        Damage: router~switch down until tick 1
        Routine checks: 1 passed, 2 failed
        Tick 2: south ran south-switch on request, and it passed
        Rechecks: 2 passed, 0 failed
        Gossip: 240 sent, 0 lost
      Diagnosis by north, south
        Reports: 4 passed, 0 failed, 0 never arrived
        Failed, then passed: north-web, south-web
        No failure remains.

    Round 2
      What happened
        Damage: none
        Routine checks: 3 passed, 0 failed
        Rechecks: 0 passed, 0 failed
        Gossip: 240 sent, 0 lost, 2 from an earlier round ignored
      Diagnosis by north, south
        Reports: 3 passed, 0 failed, 0 never arrived
        No failure was reported.

    """
  with_tool(() => {
    expect run_command("--recheck 10", input: input) == CommandResult { stdout: expected }
  })
}

test "a lasting fault is still called broken, and a blocked probe is still a contradiction"
    with scenarios {
  input = office_network + "round\ndown router switch\nround\nblock north-web"
  expected = """
    Round 1
      What happened
        Damage: router~switch down
        Routine checks: 1 passed, 2 failed
        Tick 2: south ran south-switch on request, and it failed
        Rechecks: 0 passed, 33 failed
        Gossip: 240 sent, 0 lost
      Diagnosis by north, south
        Reports: 1 passed, 3 failed, 0 never arrived
        Broken: router~switch
          Explains 3 failures: north-web, south-web, south-switch
        Not cleared, but not needed to explain a failure: switch~firewall, firewall~web

    Round 2
      What happened
        Damage: north-web blocked
        Routine checks: 2 passed, 1 failed
        Rechecks: 0 passed, 11 failed
        Gossip: 240 sent, 0 lost, 2 from an earlier round ignored
      Diagnosis by north, south
        Reports: 2 passed, 1 failed, 0 never arrived
        Contradiction: north-web failed, but all its links are on paths that passed: south-web,
            north-south

    """
  with_tool(() => {
    expect run_command("--recheck 10", input: input) == CommandResult { stdout: expected }
  })
}

test "when one fault heals, the agents narrow down another that it hid" with scenarios {
  input = """
    link a b
    link b c
    link c d
    agent a
    check a-d a b c d
    spare a-b a b
    spare a-c a b c
    round
    down a b until 15
    down c d
    """
  expected = """
    Round 1
      What happened
        Damage: a~b down until tick 15, c~d down
        Routine checks: 0 passed, 1 failed
        Tick 1: a ran a-b on request, and it failed
        Tick 22: a ran a-c on request, and it passed
        Rechecks: 1 passed, 12 failed
        Gossip: 0 sent, 0 lost
      Diagnosis by a
        Reports: 2 passed, 1 failed, 0 never arrived
        Failed, then passed: a-b
        Broken: c~d
          Explains 1 failure: a-d

    """
  with_tool(() => {
    expect run_command("--recheck 10", input: input) == CommandResult { stdout: expected }
  })
}

test "the probes that passed on a recheck are in the scenario's order, and cut short"
    with scenarios {
  input = """
    link a hub
    link b hub
    link hub core
    link core web
    agent a
    agent b
    check ping a hub core web
    check dns a hub core web
    check http a hub core web
    check https a hub core web
    check smtp a hub core web
    check imap a hub core web
    check b-web b hub core web
    round
    down a hub until 10
    """
  expected = """
    Round 1
      What happened
        Damage: a~hub down until tick 10
        Routine checks: 1 passed, 6 failed
        Rechecks: 6 passed, 0 failed
        Gossip: 240 sent, 20 lost
      Diagnosis by a, b
        Reports: 7 passed, 0 failed, 0 never arrived
        Failed, then passed: ping, dns, http, https and 2 more
        No failure remains.

    """
  with_tool(() => {
    expect run_command("--recheck 10", input: input) == CommandResult { stdout: expected }
    expect run_command("--recheck 10 --full", input: input).stdout
      .contains("Failed, then passed: ping, dns, http, https, smtp, imap\n")
  })
}

test "a verdict is only confirmed by a failure with just its links" with scenarios {
  input = office_network + "round\ndown router switch\nround\ndown firewall web"
  expected = """
    Round 1
      What happened
        Damage: router~switch down
        Routine checks: 1 passed, 2 failed
        Tick 2: south ran south-switch on request, and it failed
        Rechecks: 0 passed, 2 failed
        Gossip: 24 sent, 0 lost
      Diagnosis by north, south
        Reports: 1 passed, 3 failed, 0 never arrived
        Unconfirmed: router~switch
          Explains 3 failures: north-web, south-web, south-switch
        Not cleared, but not needed to explain a failure: switch~firewall, firewall~web

    Round 2
      What happened
        Damage: firewall~web down
        Routine checks: 1 passed, 2 failed
        Tick 2: south ran south-switch on request, and it passed
        Rechecks: 0 passed, 2 failed
        Gossip: 24 sent, 0 lost, 2 from an earlier round ignored
      Diagnosis by north, south
        Reports: 2 passed, 2 failed, 0 never arrived
        Broken: at least one of switch~firewall, firewall~web
          Explains 2 failures: north-web, south-web
          No available probe can tell apart: switch~firewall, firewall~web

    """
  with_tool(() => {
    expect run_command("--recheck 10 --ticks 12", input: input)
      == CommandResult { stdout: expected }
  })
}

test "a failure that's older than a pass on its path confirms nothing" with scenarios {
  input = """
    link a hub
    link b hub
    link hub core
    link core web
    agent a
    agent b
    check a-web a hub core web
    check b-web b hub core web
    round
    down hub core until 18
    stop a from 15
    """
  expected = """
    Round 1
      What happened
        Damage: hub~core down until tick 18, a stopped from tick 15
        Routine checks: 0 passed, 2 failed
        Rechecks: 1 passed, 2 failed
        Gossip: 135 sent, 105 lost
      Diagnosis by b
        Reports: 1 passed, 1 failed, 0 never arrived
        Failed, then passed: b-web
        Unconfirmed: a~hub
          Explains 1 failure: a-web
      Stopped, so no diagnosis: a

    """
  with_tool(() => {
    expect run_command("--recheck 10", input: input) == CommandResult { stdout: expected }
  })
}

test "a stopped agent rechecks in its first tick back, and counts on from there" with scenarios {
  input = """
    link a b
    link b c
    link c d
    agent a
    check a-d a b c d
    spare a-b a b
    round
    down c d
    stop a from 5 until 22
    round
    down c d
    stop a until 32
    """
  expected = """
    Round 1
      What happened
        Damage: c~d down, a stopped from tick 5 until tick 22
        Routine checks: 0 passed, 1 failed
        Tick 1: a ran a-b on request, and it passed
        Rechecks: 0 passed, 2 failed
        Gossip: 0 sent, 0 lost
      Diagnosis by a
        Reports: 1 passed, 1 failed, 0 never arrived
        Broken: at least one of b~c, c~d
          Explains 1 failure: a-d
          No available probe can tell apart: b~c, c~d

    Round 2
      What happened
        Damage: c~d down, a stopped until tick 32
        Routine checks: 0 passed, 1 failed
        Tick 33: a ran a-b on request, and it passed
        Rechecks: 0 passed, 0 failed
        Gossip: 0 sent, 0 lost
      Diagnosis by a
        Reports: 1 passed, 1 failed, 0 never arrived
        Unconfirmed: at least one of b~c, c~d
          Explains 1 failure: a-d
          No available probe can tell apart: b~c, c~d

    """
  with_tool(() => {
    expect run_command("--recheck 10 --ticks 42", input: input)
      == CommandResult { stdout: expected }
  })
}

test "--impact names a site that no check reached, and adds nothing when all is well"
    with scenarios {
  input = office_network + "round\ndown router switch\nround"
  expected = """
    Round 1
      What happened
        Damage: router~switch down
        Routine checks: 1 passed, 2 failed
        Tick 2: south ran south-switch on request, and it failed
        Gossip: 240 sent, 0 lost
      Diagnosis by north, south
        Reports: 1 passed, 3 failed, 0 never arrived
        Out of service: web
        Broken: router~switch
          Explains 3 failures: north-web, south-web, south-switch
        Not cleared, but not needed to explain a failure: switch~firewall, firewall~web

    Round 2
      What happened
        Damage: none
        Routine checks: 3 passed, 0 failed
        Gossip: 240 sent, 0 lost, 2 from an earlier round ignored
      Diagnosis by north, south
        Reports: 3 passed, 0 failed, 0 never arrived
        No failure was reported.

    """
  with_tool(() => {
    expect run_command("--impact", input: input) == CommandResult { stdout: expected }
  })
}

test "a site that another agent can still reach is partly out of service" with scenarios {
  input = office_network + "round\nblock north-web"
  expected = """
    Round 1
      What happened
        Damage: north-web blocked
        Routine checks: 2 passed, 1 failed
        Gossip: 240 sent, 0 lost
      Diagnosis by north, south
        Reports: 2 passed, 1 failed, 0 never arrived
        Partly out of service: web
        Contradiction: north-web failed, but all its links are on paths that passed: south-web,
            north-south

    """
  with_tool(() => {
    expect run_command("--impact", input: input) == CommandResult { stdout: expected }
  })
}

test "a check only counts for the site where it ends, and sites are in the scenario's order"
    with scenarios {
  input = """
    link a hub
    link hub rack
    link rack web
    link mail rack
    link hub dns
    agent a
    check a-mail a hub rack mail
    check a-dns a hub dns
    check a-dns-tcp a hub dns
    check a-web a hub rack web
    check a-rack a hub rack
    spare a-hub a hub
    spare a-web-ping a hub rack web
    round
    down hub rack
    block a-dns-tcp
    round
    block a-rack
    """
  expected = """
    Round 1
      What happened
        Damage: hub~rack down, a-dns-tcp blocked
        Routine checks: 1 passed, 4 failed
        Gossip: 0 sent, 0 lost
      Diagnosis by a
        Reports: 1 passed, 4 failed, 0 never arrived
        Out of service: rack, web, mail
        Partly out of service: dns
        Broken: hub~rack
          Explains 3 failures: a-mail, a-web, a-rack
        Contradiction: a-dns-tcp failed, but all its links are on paths that passed: a-dns
        Not cleared, but not needed to explain a failure: rack~web, mail~rack

    Round 2
      What happened
        Damage: a-rack blocked
        Routine checks: 4 passed, 1 failed
        Gossip: 0 sent, 0 lost
      Diagnosis by a
        Reports: 4 passed, 1 failed, 0 never arrived
        Out of service: rack
        Contradiction: a-rack failed, but all its links are on paths that passed: a-web

    """
  with_tool(() => {
    expect run_command("--impact", input: input) == CommandResult { stdout: expected }
  })
}

test "a spare probe that gets through doesn't put a site back in service" with scenarios {
  input = """
    link a hub
    link hub web
    link hub standby
    link standby web
    agent a
    check a-web a hub web
    spare a-web-standby a hub standby web
    round
    down hub web
    """
  expected = """
    Round 1
      What happened
        Damage: hub~web down
        Routine checks: 0 passed, 1 failed
        Tick 1: a ran a-web-standby on request, and it passed
        Gossip: 0 sent, 0 lost
      Diagnosis by a
        Reports: 1 passed, 1 failed, 0 never arrived
        Out of service: web
        Broken: hub~web
          Explains 1 failure: a-web

    """
  with_tool(() => {
    expect run_command("--impact", input: input) == CommandResult { stdout: expected }
  })
}

test "with rechecks, a site goes by each check's latest result" with scenarios {
  input = """
    link a left
    link b right
    link a b
    link left web
    link right web
    agent a
    agent b
    check a-web a left web
    check b-web b right web
    round
    down left web
    down right web until 5
    round
    down left web until 5
    """
  expected = """
    Round 1
      What happened
        Damage: left~web down, right~web down until tick 5
        Routine checks: 0 passed, 2 failed
        Rechecks: 1 passed, 11 failed
        Gossip: 240 sent, 0 lost
      Diagnosis by a, b
        Reports: 1 passed, 1 failed, 0 never arrived
        Failed, then passed: b-web
        Partly out of service: web
        Broken: at least one of a~left, left~web
          Explains 1 failure: a-web
          No available probe can tell apart: a~left, left~web

    Round 2
      What happened
        Damage: left~web down until tick 5
        Routine checks: 1 passed, 1 failed
        Rechecks: 1 passed, 0 failed
        Gossip: 240 sent, 0 lost, 2 from an earlier round ignored
      Diagnosis by a, b
        Reports: 2 passed, 0 failed, 0 never arrived
        Failed, then passed: a-web
        No failure remains.

    """
  with_tool(() => {
    expect run_command("--impact --recheck 10", input: input) == CommandResult { stdout: expected }
  })
}

test "a failure puts a site out of service even if it's unconfirmed" with scenarios {
  input = office_network + "round\ndown firewall web"
  expected = """
    Round 1
      What happened
        Damage: firewall~web down
        Routine checks: 1 passed, 2 failed
        Tick 2: south ran south-switch on request, and it passed
        Rechecks: 0 passed, 0 failed
        Gossip: 10 sent, 0 lost
      Diagnosis by north, south
        Reports: 2 passed, 2 failed, 0 never arrived
        Out of service: web
        Unconfirmed: at least one of switch~firewall, firewall~web
          Explains 2 failures: north-web, south-web
          No available probe can tell apart: switch~firewall, firewall~web

    """
  with_tool(() => {
    expect run_command("--impact --recheck 10 --ticks 5", input: input)
      == CommandResult { stdout: expected }
  })
}

test "a long list of sites is cut short, unless --full is given" with scenarios {
  input = """
    link a hub
    link hub s1
    link hub s2
    link hub s3
    link hub s4
    link hub s5
    link hub s6
    agent a
    check c1 a hub s1
    check c2 a hub s2
    check c3 a hub s3
    check c4 a hub s4
    check c5 a hub s5
    check c6 a hub s6
    round
    down a hub
    """
  expected = """
    Round 1
      What happened
        Damage: a~hub down
        Routine checks: 0 passed, 6 failed
        Gossip: 0 sent, 0 lost
      Diagnosis by a
        Reports: 0 passed, 6 failed, 0 never arrived
        Out of service: s1, s2, s3, s4 and 2 more
        Likely broken: a~hub
          Other suspects: hub~s1, hub~s2, hub~s3, hub~s4, hub~s5, hub~s6
          Explains 6 failures: c1, c2, c3, c4 and 2 more
          No available probe can narrow this down.

    """
  in_full = expected.replace("s4 and 2 more", "s4, s5, s6").replace("c4 and 2 more", "c4, c5, c6")
  with_tool(() => {
    expect run_command("--impact", input: input) == CommandResult { stdout: expected }
    expect run_command("--impact --full", input: input) == CommandResult { stdout: in_full }
  })
}

test "a report that never arrived puts no site out of service, even partly" with scenarios {
  // North's checks never run. South's check of the web server passes, and none other ends at south.
  input = office_network + "round\nstop north"
  with_tool(() => {
    output = run_command("--impact", input: input).stdout
    expect output.contains("Never arrived, so not counted: north-web, north-south\n")
    expect output == run_command("", input: input).stdout
  })
}

test "agents whose sites differ don't share a diagnosis, though its other lines are the same"
    with scenarios {
  // Both a and b hear of hub's failure, but the round ends before they hear of each other's pass.
  var input = """
    link a b
    link a hub
    link b hub
    link c hub
    link hub web
    link a web
    link b mail
    agent a
    agent b
    agent c
    agent hub

    """
  for n in 0..5 { input.add("check c{n} c hub\n") }
  input.add("check hub-web hub web\ncheck a-web a web\ncheck b-mail b mail\n")
  input.add("round\ndown a b\ndown hub web\nstop c")
  reports = "    Reports: 1 passed, 1 failed, 6 never arrived\n"
  with_tool(() => {
    expect run_command("--ticks 2", input: input).stdout.contains("diagnosis by a, b\n{reports}")
    output = run_command("--ticks 2 --impact", input: input).stdout
    expect output.contains("diagnosis by a\n{reports}    Partly out of service: web\n")
    expect output.contains("diagnosis by b\n{reports}    May be out of service: web\n")
  })
}

test "each list of sites is wrapped, and is cut short on its own" with scenarios {
  names = List.filled_by(6, n => "a-site-with-a-long-name-{n}")
  var input = "link a hub\nagent a\n", blocks = ""
  for name in names {
    input.add("link hub {name}\ncheck {name}-tcp a hub {name}\ncheck {name}-udp a hub {name}\n")
    blocks.add("block {name}-udp\n")
  }

  input.add("link hub web\ncheck web a hub web\nround\ndown hub web\n{blocks}")
  start = "    Out of service: web\n    Partly out of service: {names[0]}, {names[1]},\n        "
  with_tool(() => {
    expect run_command("--impact", input: input).stdout
      .contains("{start}{names[2]}, {names[3]} and 2 more\n    Broken: ")
    expect run_command("--impact --full", input: input).stdout
      .contains("{start}{names[2..5].join(", ")},\n        {names[5]}\n    Broken: ")
  })
}

test "--impact is in the help, and takes no value" with scenarios {
  with_tool(() => {
    expect run_command("--help").stdout.contains("--impact     say which sites are out of service")
    expect run_command("office --impact=web").exit_code == 2
  })
}

test "an agent that's cut off only says that a site may be out of service" with scenarios {
  input = office_network + "round\ndown north router"
  expected = """
    Round 1
      What happened
        Damage: north~router down
        Routine checks: 1 passed, 2 failed
        Gossip: 240 sent, 240 lost
      Partial diagnosis by north
        Reports: 0 passed, 2 failed, 1 never arrived
        Out of service: south
        May be out of service: web
        Likely broken: north~router
          Other suspects: south~router, router~switch, switch~firewall, firewall~web
          Explains 2 failures: north-web, north-south
          No available probe can tell apart: router~switch, switch~firewall, firewall~web
          No available probe can narrow this down.
          Could narrow it down, but out of reach: south-web, south-switch
        Never arrived, so not counted: south-web
      Partial diagnosis by south
        Reports: 1 passed, 0 failed, 2 never arrived
        No failure was reported.
        Never arrived, so not counted: north-web, north-south

    """
  with_tool(() => {
    expect run_command("--impact", input: input) == CommandResult { stdout: expected }
  })
}

test "the sites that may be out of service come after the other two lines" with scenarios {
  input = """
    link a hub
    link b hub
    link hub web
    link hub mail
    link hub dns
    link hub files
    link hub wiki
    agent a
    agent b
    check a-web a hub web
    check b-web b hub web
    check a-mail a hub mail
    check a-dns a hub dns
    check a-dns-tcp a hub dns
    check b-dns b hub dns
    check b-files b hub files
    check a-wiki a hub wiki
    check b-wiki b hub wiki
    round
    down hub web
    down hub mail
    block a-dns-tcp
    stop b
    round
    down hub web
    """
  expected = """
    Round 1
      What happened
        Damage: hub~web down, hub~mail down, a-dns-tcp blocked, b stopped
        Routine checks: 2 passed, 3 failed
        Gossip: 120 sent, 119 lost
      Partial diagnosis by a
        Reports: 2 passed, 3 failed, 4 never arrived
        Out of service: mail
        Partly out of service: dns
        May be out of service: web
        Broken: hub~web
          Explains 1 failure: a-web
        Broken: hub~mail
          Explains 1 failure: a-mail
        Contradiction: a-dns-tcp failed, but all its links are on paths that passed: a-dns, a-wiki
        Never arrived, so not counted: b-web, b-dns, b-files, b-wiki
      Stopped, so no diagnosis: b

    Round 2
      What happened
        Damage: hub~web down
        Routine checks: 7 passed, 2 failed
        Gossip: 240 sent, 0 lost, 1 from an earlier round ignored
      Diagnosis by a, b
        Reports: 7 passed, 2 failed, 0 never arrived
        Out of service: web
        Broken: hub~web
          Explains 2 failures: a-web, b-web

    """
  with_tool(() => {
    expect run_command("--impact", input: input) == CommandResult { stdout: expected }
  })
}

test "the sites that may be out of service are cut short too" with scenarios {
  input = """
    link a hub
    link b hub
    link hub s1
    link hub s2
    link hub s3
    link hub s4
    link hub s5
    link hub s6
    agent a
    agent b
    check a-hub a hub
    check a1 a hub s1
    check a2 a hub s2
    check a3 a hub s3
    check a4 a hub s4
    check a5 a hub s5
    check a6 a hub s6
    check b1 b hub s1
    check b2 b hub s2
    check b3 b hub s3
    check b4 b hub s4
    check b5 b hub s5
    check b6 b hub s6
    round
    down a hub
    """
  expected = """
    Round 1
      What happened
        Damage: a~hub down
        Routine checks: 6 passed, 7 failed
        Rechecks: 0 passed, 77 failed
        Gossip: 240 sent, 240 lost
      Partial diagnosis by a
        Reports: 0 passed, 7 failed, 6 never arrived
        Out of service: hub
        May be out of service: s1, s2, s3, s4 and 2 more
        Broken: a~hub
          Explains 7 failures: a-hub, a1, a2, a3 and 3 more
        Not cleared, but not needed to explain a failure: hub~s1, hub~s2, hub~s3, hub~s4 and 2 more
        Never arrived, so not counted: b1, b2, b3, b4 and 2 more
      Partial diagnosis by b
        Reports: 6 passed, 0 failed, 7 never arrived
        No failure was reported.
        Never arrived, so not counted: a-hub, a1, a2, a3 and 3 more

    """
  with_tool(() => {
    expect run_command("--impact --recheck 10", input: input) == CommandResult { stdout: expected }
  })
}

test "a # inside a word is a mistake, and doesn't cut a path short" with scenarios {
  input = """
    link a sw
    link sw rack
    link rack web
    agent a
    check c a sw rack#2 web
    round
    down rack web
    """
  message = "line 5: 'rack#2' has a '#' in it, but a comment can't begin inside a word"
  with_tool(() => {
    expect run_command("", input: input)
      == CommandResult { exit_code: 1, stderr: "which-link: {message}\n" }
  })
}

test "a # begins a comment at the start of a line, or after white space" with scenarios {
  input = """
    #The web server is in rack#2.
    link a sw #was sw#1
    link sw web\t# a tab comes before this one
      ## indented
    agent a
    check c a sw web #
    round #first
    down sw web
    """
  expected = """
    Round 1
      What happened
        Damage: sw~web down
        Routine checks: 0 passed, 1 failed
        Gossip: 0 sent, 0 lost
      Diagnosis by a
        Reports: 0 passed, 1 failed, 0 never arrived
        Broken: at least one of a~sw, sw~web
          Explains 1 failure: c
          No available probe can tell apart: a~sw, sw~web

    """
  with_tool(() => {
    expect run_command("", input: input) == CommandResult { stdout: expected }
  })
}

test "a check that goes there and back marks no site, but still finds a broken link"
    with scenarios {
  input = """
    link a b
    link b web
    link b mail
    agent a
    check loop a b web b a
    check a-mail a b mail
    round
    down b web
    round
    down a b
    """
  expected = """
    Round 1
      What happened
        Damage: b~web down
        Routine checks: 1 passed, 1 failed
        Gossip: 0 sent, 0 lost
      Diagnosis by a
        Reports: 1 passed, 1 failed, 0 never arrived
        Broken: b~web
          Explains 1 failure: loop

    Round 2
      What happened
        Damage: a~b down
        Routine checks: 0 passed, 2 failed
        Gossip: 0 sent, 0 lost
      Diagnosis by a
        Reports: 0 passed, 2 failed, 0 never arrived
        Out of service: mail
        Likely broken: a~b
          Other suspects: b~web, b~mail
          Explains 2 failures: loop, a-mail
          No available probe can narrow this down.

    """
  with_tool(() => {
    expect run_command("--impact", input: input) == CommandResult { stdout: expected }
  })
}

test "at one chance in three or two, the probe that could prove a link broken is run"
    with scenarios {
  input = """
    link a b
    link b c
    link c d
    link b x
    link x y
    link y z
    agent a
    check a-d a b c d
    spare a-c a b c
    spare a-z a b x y z
    round
    down c d
    """
  expected = """
    Round 1
      What happened
        Damage: c~d down
        Routine checks: 0 passed, 1 failed
        Tick 1: a ran a-c on request, and it passed
        Gossip: 0 sent, 0 lost
      Diagnosis by a
        Reports: 1 passed, 1 failed, 0 never arrived
        Broken: c~d
          Explains 1 failure: a-d

    """
  with_tool(() => {
    expect run_command("", input: input) == CommandResult { stdout: expected }
  })
}

test "a probe that could prove a link broken is run, though it goes on past the suspects"
    with scenarios {
  input = """
    link a b
    link b c
    link c d
    link d e
    link d f
    link f g
    link b x
    agent a
    check a-e a b c d e
    spare a-g a b c d f g
    spare a-x a b x
    round
    down d e
    """
  expected = """
    Round 1
      What happened
        Damage: d~e down
        Routine checks: 0 passed, 1 failed
        Tick 1: a ran a-g on request, and it passed
        Gossip: 0 sent, 0 lost
      Diagnosis by a
        Reports: 1 passed, 1 failed, 0 never arrived
        Broken: d~e
          Explains 1 failure: a-e

    """
  with_tool(() => {
    expect run_command("", input: input) == CommandResult { stdout: expected }
  })
}
