// How --impact's lines are ordered, wrapped and cut short.
import server/scenarios { CommandResult, run_command }
import ../main { with_tool }

test "the sites that may be out of service come after the other two lines" with scenarios {
  input = """
    link a hub
    link b hub
    link hub web
    link hub mail
    link hub dns
    link hub files
    link hub wiki
    agent a
    agent b
    check a-web a hub web
    check b-web b hub web
    check a-mail a hub mail
    check a-dns a hub dns
    check a-dns-tcp a hub dns
    check b-dns b hub dns
    check b-files b hub files
    check a-wiki a hub wiki
    check b-wiki b hub wiki
    round
    down hub web
    down hub mail
    block a-dns-tcp
    stop b
    round
    down hub web
    """
  expected = """
    Round 1
      What happened
        Damage: hub~web down, hub~mail down, a-dns-tcp blocked, b stopped
        Routine checks: 2 passed, 3 failed
        Gossip: 120 sent, 119 lost
      Partial diagnosis by a
        Reports: 2 passed, 3 failed, 4 never arrived
        Out of service: mail
        Partly out of service: dns
        May be out of service: web
        Broken: hub~web
          Explains 1 failure: a-web
        Broken: hub~mail
          Explains 1 failure: a-mail
        Contradiction: a-dns-tcp failed, but all its links are on paths that passed: a-dns, a-wiki
        Never arrived, so not counted: b-web, b-dns, b-files, b-wiki
      Stopped, so no diagnosis: b

    Round 2
      What happened
        Damage: hub~web down
        Routine checks: 7 passed, 2 failed
        Gossip: 240 sent, 0 lost, 1 from an earlier round ignored
      Diagnosis by a, b
        Reports: 7 passed, 2 failed, 0 never arrived
        Out of service: web
        Broken: hub~web
          Explains 2 failures: a-web, b-web

    """
  with_tool(() => {
    expect run_command("--impact", input: input) == CommandResult { stdout: expected }
  })
}

test "agents whose sites differ don't share a diagnosis, though its other lines are the same"
    with scenarios {
  // Both a and b hear of hub's failure, but the round ends before they hear of each other's pass.
  var input = """
    link a b
    link a hub
    link b hub
    link c hub
    link hub web
    link a web
    link b mail
    agent a
    agent b
    agent c
    agent hub

    """
  for n in 0..5 { input.add("check c{n} c hub\n") }
  input.add("check hub-web hub web\ncheck a-web a web\ncheck b-mail b mail\n")
  input.add("round\ndown a b\ndown hub web\nstop c")
  reports = "    Reports: 1 passed, 1 failed, 6 never arrived\n"
  with_tool(() => {
    expect run_command("--ticks 2", input: input).stdout.contains("diagnosis by a, b\n{reports}")
    output = run_command("--ticks 2 --impact", input: input).stdout
    expect output.contains("diagnosis by a\n{reports}    Partly out of service: web\n")
    expect output.contains("diagnosis by b\n{reports}    May be out of service: web\n")
  })
}

test "a long list of sites is cut short, unless --full is given" with scenarios {
  input = """
    link a hub
    link hub s1
    link hub s2
    link hub s3
    link hub s4
    link hub s5
    link hub s6
    agent a
    check c1 a hub s1
    check c2 a hub s2
    check c3 a hub s3
    check c4 a hub s4
    check c5 a hub s5
    check c6 a hub s6
    round
    down a hub
    """
  expected = """
    Round 1
      What happened
        Damage: a~hub down
        Routine checks: 0 passed, 6 failed
        Gossip: 0 sent, 0 lost
      Diagnosis by a
        Reports: 0 passed, 6 failed, 0 never arrived
        Out of service: s1, s2, s3, s4 and 2 more
        Likely broken: a~hub
          Other suspects: hub~s1, hub~s2, hub~s3, hub~s4, hub~s5, hub~s6
          Explains 6 failures: c1, c2, c3, c4 and 2 more
          No available probe can narrow this down.

    """
  in_full = expected.replace("s4 and 2 more", "s4, s5, s6").replace("c4 and 2 more", "c4, c5, c6")
  with_tool(() => {
    expect run_command("--impact", input: input) == CommandResult { stdout: expected }
    expect run_command("--impact --full", input: input) == CommandResult { stdout: in_full }
  })
}

test "the sites that may be out of service are cut short too" with scenarios {
  input = """
    link a hub
    link b hub
    link hub s1
    link hub s2
    link hub s3
    link hub s4
    link hub s5
    link hub s6
    agent a
    agent b
    check a-hub a hub
    check a1 a hub s1
    check a2 a hub s2
    check a3 a hub s3
    check a4 a hub s4
    check a5 a hub s5
    check a6 a hub s6
    check b1 b hub s1
    check b2 b hub s2
    check b3 b hub s3
    check b4 b hub s4
    check b5 b hub s5
    check b6 b hub s6
    round
    down a hub
    """
  expected = """
    Round 1
      What happened
        Damage: a~hub down
        Routine checks: 6 passed, 7 failed
        Rechecks: 0 passed, 77 failed
        Gossip: 240 sent, 240 lost
      Partial diagnosis by a
        Reports: 0 passed, 7 failed, 6 never arrived
        Out of service: hub
        May be out of service: s1, s2, s3, s4 and 2 more
        Broken: a~hub
          Explains 7 failures: a-hub, a1, a2, a3 and 3 more
        Not cleared, but not needed to explain a failure: hub~s1, hub~s2, hub~s3, hub~s4 and 2 more
        Never arrived, so not counted: b1, b2, b3, b4 and 2 more
      Partial diagnosis by b
        Reports: 6 passed, 0 failed, 7 never arrived
        No failure was reported.
        Never arrived, so not counted: a-hub, a1, a2, a3 and 3 more

    """
  with_tool(() => {
    expect run_command("--impact --recheck 10", input: input) == CommandResult { stdout: expected }
  })
}

test "each list of sites is wrapped, and is cut short on its own" with scenarios {
  names = List.filled_by(6, n => "a-site-with-a-long-name-{n}")
  var input = "link a hub\nagent a\n", blocks = ""
  for name in names {
    input.add("link hub {name}\ncheck {name}-tcp a hub {name}\ncheck {name}-udp a hub {name}\n")
    blocks.add("block {name}-udp\n")
  }

  input.add("link hub web\ncheck web a hub web\nround\ndown hub web\n{blocks}")
  start = "    Out of service: web\n    Partly out of service: {names[0]}, {names[1]},\n        "
  with_tool(() => {
    expect run_command("--impact", input: input).stdout
      .contains("{start}{names[2]}, {names[3]} and 2 more\n    Broken: ")
    expect run_command("--impact --full", input: input).stdout
      .contains("{start}{names[2..5].join(", ")},\n        {names[5]}\n    Broken: ")
  })
}
