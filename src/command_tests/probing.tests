// Which probes the agents ask for.
import server/scenarios { CommandResult, run_command }
import ../main { with_tool }

test "fifty failed checks are settled by the one probe that tries just the dead link"
    with scenarios {
  var text = "link core edge\nagent core\nspare uplink core edge\n"
  for n in 0..50 {
    text.add("link office{n} core\nlink edge service{n}\nagent office{n}\n")
    text.add("check c{n} office{n} core edge service{n}\nspare near{n} office{n} core\n")
  }

  with_tool(() => {
    output = run_command("", input: text + "round\ndown core edge").stdout
    expect output.contains("\n    Broken: core~edge\n")
    expect output.count("on request") == 1 and output.contains("core ran uplink on request")
  })
}

test "at one chance in three or two, the probe that could prove a link broken is run"
    with scenarios {
  input = """
    link a b
    link b c
    link c d
    link b x
    link x y
    link y z
    agent a
    check a-d a b c d
    spare a-c a b c
    spare a-z a b x y z
    round
    down c d
    """
  expected = """
    Round 1
      What happened
        Damage: c~d down
        Routine checks: 0 passed, 1 failed
        Tick 1: a ran a-c on request, and it passed
        Gossip: 0 sent, 0 lost
      Diagnosis by a
        Reports: 1 passed, 1 failed, 0 never arrived
        Broken: c~d
          Explains 1 failure: a-d

    """
  with_tool(() => {
    expect run_command("", input: input) == CommandResult { stdout: expected }
  })
}

test "a probe that could prove a link broken is run, though it goes on past the suspects"
    with scenarios {
  input = """
    link a b
    link b c
    link c d
    link d e
    link d f
    link f g
    link b x
    agent a
    check a-e a b c d e
    spare a-g a b c d f g
    spare a-x a b x
    round
    down d e
    """
  expected = """
    Round 1
      What happened
        Damage: d~e down
        Routine checks: 0 passed, 1 failed
        Tick 1: a ran a-g on request, and it passed
        Gossip: 0 sent, 0 lost
      Diagnosis by a
        Reports: 1 passed, 1 failed, 0 never arrived
        Broken: d~e
          Explains 1 failure: a-e

    """
  with_tool(() => {
    expect run_command("", input: input) == CommandResult { stdout: expected }
  })
}

test "separate faults are probed side by side" with scenarios {
  input = """
    link a b
    link b c
    link a d
    link d e
    agent a
    check a-c a b c
    check a-e a d e
    spare a-b a b
    spare a-d a d
    round
    down b c
    down a d
    """
  expected = """
    Round 1
      What happened
        Damage: b~c down, a~d down
        Routine checks: 0 passed, 2 failed
        Tick 1: a ran a-b on request, and it passed
        Tick 1: a ran a-d on request, and it failed
        Gossip: 0 sent, 0 lost
      Diagnosis by a
        Reports: 1 passed, 3 failed, 0 never arrived
        Broken: b~c
          Explains 1 failure: a-c
        Broken: a~d
          Explains 2 failures: a-e, a-d
        Not cleared, but not needed to explain a failure: d~e

    """
  with_tool(() => {
    expect run_command("", input: input) == CommandResult { stdout: expected }
  })
}

test "when a report is overdue, the next best probe is run" with scenarios {
  input = """
    link a b
    link b c
    link c d
    link d e
    agent a
    agent c
    check a-e a b c d e
    spare a-b a b
    spare c-a c b a
    round
    down d e
    stop c from 1
    """
  expected = """
    Round 1
      What happened
        Damage: d~e down, c stopped from tick 1
        Routine checks: 0 passed, 1 failed
        Tick 17: a ran a-b on request, and it passed
        Gossip: 121 sent, 119 lost
      Partial diagnosis by a
        Reports: 1 passed, 1 failed, 1 never arrived
        Broken: at least one of b~c, c~d, d~e
          Explains 1 failure: a-e
          No available probe can tell apart: b~c, c~d, d~e
          Could narrow it down, but out of reach: c-a
        Never arrived, so not counted: c-a
      Stopped, so no diagnosis: c

    """
  with_tool(() => {
    expect run_command("", input: input) == CommandResult { stdout: expected }
  })
}

// Each route has a check of five links, and they all share the dead one. Each also has a long shot,
// which should pass, but would prove the route's first link broken if it failed.
fn routes_with_long_shots(count: Int) -> Text {
  var links = "link core edge\n", probes = "agent a\n"
  for n in 1..=count {
    links.add("link a r{n}\nlink r{n} core\nlink edge t{n}\nlink t{n} s{n}\n")
    probes.add("check c{n} a r{n} core edge t{n} s{n}\nspare n{n} a r{n}\n")
  }

  links + probes + "spare far a r1 core edge\nround\ndown core edge"
}

test "a path's worth of long shots come first" with scenarios {
  input = routes_with_long_shots(5)
  expected = """
    Round 1
      What happened
        Damage: core~edge down
        Routine checks: 0 passed, 5 failed
        Tick 1: a ran n1 on request, and it passed
        Tick 2: a ran n2 on request, and it passed
        Tick 3: a ran n3 on request, and it passed
        Tick 4: a ran n4 on request, and it passed
        Tick 5: a ran n5 on request, and it passed
        Tick 6: a ran far on request, and it failed
        Gossip: 0 sent, 0 lost
      Diagnosis by a
        Reports: 5 passed, 6 failed, 0 never arrived
        Likely broken: core~edge
          Other suspects: r1~core, r2~core, edge~t2, t2~s2, r3~core, edge~t3, t3~s3, r4~core,
              edge~t4, t4~s4, r5~core, edge~t5, t5~s5
          Explains 6 failures: c1, c2, c3, c4 and 2 more
          No available probe can tell apart: r2~core, edge~t2, t2~s2
          No available probe can tell apart: r3~core, edge~t3, t3~s3
          No available probe can tell apart: r4~core, edge~t4, t4~s4
          No available probe can tell apart: r5~core, edge~t5, t5~s5
          No available probe can narrow this down.
        Not cleared, but not needed to explain a failure: edge~t1, t1~s1

    """
  with_tool(() => {
    expect run_command("", input: input) == CommandResult { stdout: expected }
  })
}

test "more than a path's worth of long shots don't" with scenarios {
  input = routes_with_long_shots(6)
  expected = """
    Round 1
      What happened
        Damage: core~edge down
        Routine checks: 0 passed, 6 failed
        Tick 1: a ran far on request, and it failed
        Tick 2: a ran n1 on request, and it passed
        Tick 3: a ran n2 on request, and it passed
        Tick 4: a ran n3 on request, and it passed
        Tick 5: a ran n4 on request, and it passed
        Tick 6: a ran n5 on request, and it passed
        Tick 7: a ran n6 on request, and it passed
        Gossip: 0 sent, 0 lost
      Diagnosis by a
        Reports: 6 passed, 7 failed, 0 never arrived
        Likely broken: core~edge
          Other suspects: r1~core, r2~core, edge~t2, t2~s2, r3~core, edge~t3, t3~s3, r4~core,
              edge~t4, t4~s4, r5~core, edge~t5, t5~s5, r6~core, edge~t6, t6~s6
          Explains 7 failures: c1, c2, c3, c4 and 3 more
          No available probe can tell apart: r2~core, edge~t2, t2~s2
          No available probe can tell apart: r3~core, edge~t3, t3~s3
          No available probe can tell apart: r4~core, edge~t4, t4~s4
          No available probe can tell apart: r5~core, edge~t5, t5~s5
          No available probe can tell apart: r6~core, edge~t6, t6~s6
          No available probe can narrow this down.
        Not cleared, but not needed to explain a failure: edge~t1, t1~s1

    """
  with_tool(() => {
    expect run_command("", input: input) == CommandResult { stdout: expected }
  })
}
