// What a diagnosis says when it has no plain answer.
import server/scenarios { CommandResult, run_command, write_file }
import ../main { with_tool }

const flapping = """
  link a b
  link b c
  agent a
  agent c
  check there a b c
  check back c b a
  round
    down a b until 3
    stop c until 5
  round
  """

test "a link that mends during a round gives a contradiction, which the next round forgets"
    with scenarios {
  with_tool(() => {
    output = run_command("", input: flapping).stdout
    (first, some(second)) = output.cut_text("Round 2") else panic("there are two rounds")
    expect first.contains("Damage: a~b down until tick 3, c stopped until tick 5\n")
    expect first.contains(
      "Contradiction: there failed, but all its links are on paths that passed: back\n"
    )
    expect not first.contains("roken")
    expect second.contains("Damage: none\n") and second.contains("No failure was reported.\n")
  })
}

test "a round that's too short says so" with scenarios {
  with_tool(() => {
    expect run_command("office --ticks 2").stdout
      .contains("but the round ended first: south-switch\n")
  })
}

// b's probe would tell the two links apart, and gossip between a and b gets through.
const two_uplinks = """
  link a b
  link a hub
  link b hub
  link hub web
  agent a
  agent b
  check a-web a hub web
  spare b-web b hub web
  round
    down a hub

  """

test "an agent that has just woken doesn't give up on a peer that it has hardly waited for"
    with scenarios {
  // In the first case a hasn't heard from b yet, and in the second it has asked for b's probe.
  stops =
    each("stop a until 118\nstop b until 119", "stop a from 2 until 119\nstop b from 2 until 119")
  with_tool(() => {
    output = run_command("", input: two_uplinks + stops).stdout
    expect not output.contains("No available probe") and not output.contains("out of reach")
    expect output.contains("Could narrow it down, but the round ended first: b-web\n")
  })
}

test "rival explanations are each spelled out" with scenarios {
  input = """
    link s1 s2
    link s2 s3
    link s3 s4
    link s4 s5
    link s5 s6
    link a s1
    link a s2
    link a s3
    agent a
    check a1 a s1
    check a2 a s2
    check a3 a s3
    check x a s1 s2 s3
    check y a s2 s3 s4 s5
    check z a s3 s4 s5 s6
    round
    down s2 s3
    down s5 s6
    """
  expected = """
    Round 1
      What happened
        Damage: s2~s3 down, s5~s6 down
        Routine checks: 3 passed, 3 failed
        Gossip: 0 sent, 0 lost
      Diagnosis by a
        Reports: 3 passed, 3 failed, 0 never arrived
        Likely broken: s1~s2 and (s3~s4 or s4~s5)
          Or: s2~s3 and (s3~s4 or s4~s5)
          Or: s2~s3 and s5~s6
          Explains 3 failures: x, y, z
          No available probe can tell apart: s3~s4, s4~s5
          No available probe can narrow this down.

    """
  with_tool(() => {
    expect run_command("", input: input) == CommandResult { stdout: expected }
  })
}

test "only five explanations are spelled out, even with --full" with scenarios {
  // Each far check crosses two links of a ring of seven.
  var input = ""
  for n in 0..7 { input.add("link r{n} r{(n + 1) % 7}\n") }
  for n in 0..7 { input.add("link a r{n}\n") }
  input.add("agent a\n")
  for n in 0..7 {
    input.add("check near{n} a r{n}\ncheck far{n} a r{n} r{(n + 1) % 7} r{(n + 2) % 7}\n")
  }

  input.add("round\ndown r0 r1\ndown r2 r3\ndown r4 r5\ndown r6 r0")
  expected = """
    Round 1
      What happened
        Damage: r0~r1 down, r2~r3 down, r4~r5 down, r6~r0 down
        Routine checks: 7 passed, 7 failed
        Gossip: 0 sent, 0 lost
      Diagnosis by a
        Reports: 7 passed, 7 failed, 0 never arrived
        Likely broken: r0~r1 and r1~r2 and r3~r4 and r5~r6
          Or: r0~r1 and r2~r3 and r3~r4 and r5~r6
          Or: r0~r1 and r2~r3 and r4~r5 and r5~r6
          Or: r0~r1 and r2~r3 and r4~r5 and r6~r0
          Or: r1~r2 and r2~r3 and r4~r5 and r6~r0
          Or 2 other explanations of the same size.
          Explains 7 failures: far0, far1, far2, far3, far4, far5, far6
          No available probe can narrow this down.

    """
  with_tool(() => {
    expect run_command("--full", input: input) == CommandResult { stdout: expected }
  })
}

test "a probe whose owner hasn't been heard from in a short round isn't written off"
    with scenarios {
  input = """
    link a b
    link b c
    agent a
    agent b
    check a-c a b c
    spare b-c b c
    round
    down b c
    loss 100%
    """
  expected = """
    Round 1
      What happened
        Damage: b~c down, 100% of gossip lost
        Routine checks: 0 passed, 1 failed
        Gossip: 20 sent, 20 lost
      Diagnosis by a
        Reports: 0 passed, 1 failed, 0 never arrived
        Broken: at least one of a~b, b~c
          Explains 1 failure: a-c
          Could narrow it down, but the round ended first: b-c
      Partial diagnosis by b
        Reports: 0 passed, 0 failed, 1 never arrived
        No failure was reported.
        Never arrived, so not counted: a-c

    """
  with_tool(() => {
    expect run_command("--ticks 10", input: input) == CommandResult { stdout: expected }
  })
}

test "an outage that begins after the checks is missed, and so is one behind another"
    with scenarios {
  input = """
    link a b
    link b c
    link c web
    link a d
    link d c
    agent a
    check near a b
    check far a b c web
    spare around a d c web
    round
    down a b from 1
    round
    down a b
    down c web
    """
  expected = """
    Round 1
      What happened
        Damage: a~b down from tick 1
        Routine checks: 2 passed, 0 failed
        Gossip: 0 sent, 0 lost
      Diagnosis by a
        Reports: 2 passed, 0 failed, 0 never arrived
        No failure was reported.

    Round 2
      What happened
        Damage: a~b down, c~web down
        Routine checks: 0 passed, 2 failed
        Gossip: 0 sent, 0 lost
      Diagnosis by a
        Reports: 0 passed, 2 failed, 0 never arrived
        Broken: a~b
          Explains 2 failures: near, far
        Not cleared, but not needed to explain a failure: b~c, c~web

    """
  with_tool(() => {
    write_file("net.txt", input)
    expect run_command("net.txt") == CommandResult { stdout: expected }
    expect run_command("net.txt --recheck 10").stdout
      .contains("No failure was reported.\n\nRound 2")
  })
}
