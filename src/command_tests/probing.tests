// Which probes the agents ask for.
import server/scenarios { CommandResult, run_command }
import ../main { with_tool }

test "fifty failed checks are settled by the one probe that tries just the dead link"
    with scenarios {
  var text = "link core edge\nagent core\nspare uplink core edge\n"
  for n in 0..50 {
    text.add("link office{n} core\nlink edge service{n}\nagent office{n}\n")
    text.add("check c{n} office{n} core edge service{n}\nspare near{n} office{n} core\n")
  }

  with_tool(() => {
    output = run_command("", input: text + "round\ndown core edge").stdout
    expect output.contains("\n    Broken: core~edge\n")
    expect output.count("on request") == 1 and output.contains("core ran uplink on request")
  })
}

test "at one chance in three or two, the probe that could prove a link broken is run"
    with scenarios {
  input = """
    link a b
    link b c
    link c d
    link b x
    link x y
    link y z
    agent a
    check a-d a b c d
    spare a-c a b c
    spare a-z a b x y z
    round
    down c d
    """
  expected = """
    Round 1
      What happened
        Damage: c~d down
        Routine checks: 0 passed, 1 failed
        Tick 1: a ran a-c on request, and it passed
        Gossip: 0 sent, 0 lost
      Diagnosis by a
        Reports: 1 passed, 1 failed, 0 never arrived
        Broken: c~d
          Explains 1 failure: a-d

    """
  with_tool(() => {
    expect run_command("", input: input) == CommandResult { stdout: expected }
  })
}

test "a probe that could prove a link broken is run, though it goes on past the suspects"
    with scenarios {
  input = """
    link a b
    link b c
    link c d
    link d e
    link d f
    link f g
    link b x
    agent a
    check a-e a b c d e
    spare a-g a b c d f g
    spare a-x a b x
    round
    down d e
    """
  expected = """
    Round 1
      What happened
        Damage: d~e down
        Routine checks: 0 passed, 1 failed
        Tick 1: a ran a-g on request, and it passed
        Gossip: 0 sent, 0 lost
      Diagnosis by a
        Reports: 1 passed, 1 failed, 0 never arrived
        Broken: d~e
          Explains 1 failure: a-e

    """
  with_tool(() => {
    expect run_command("", input: input) == CommandResult { stdout: expected }
  })
}
