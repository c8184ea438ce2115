// These tests run the real main on a simulated machine.
import server/scenarios { CommandResult, run_command, start_command, write_file }

const office: [u8] = embed "../examples/office.txt"
const office_output: [u8] = embed "../examples/office.out"
const fifty: [u8] = embed "../examples/fifty.txt"
const fifty_output: [u8] = embed "../examples/fifty.out"

fn with_tool(scene: fn()) {
  scenarios.run(main, autostart: false, () => {
    write_file("office", office)
    write_file("fifty", fifty)
    scene()
  })
}

test "the examples print what's kept beside them" with scenarios {
  with_tool(() => {
    expect run_command("office") == CommandResult { stdout: office_output.utf8_lossy() }
    expect run_command("fifty") == CommandResult { stdout: fifty_output.utf8_lossy() }
  })
}

test "another seed changes the gossip, but not where the faults are found" with scenarios {
  with_tool(() => {
    output = run_command("fifty --seed {each(2, -3)}").stdout
    expect output != fifty_output.utf8_lossy()
    expect output.contains("Broken: pop1~pop2\n") and output.contains("Broken: rack1~mail\n")
    expect output.contains("No available probe can tell apart: pop2~pop3, pop3~edge\n")
  })
}

test "--full names every failure" with scenarios {
  with_tool(() => {
    expect not run_command("fifty").stdout.contains("eugene-backup")
    expect run_command("fifty --full").stdout.contains("eugene-backup")
  })
}

test "a round that's too short says so" with scenarios {
  with_tool(() => {
    expect run_command("office --ticks 2").stdout
      .contains("but the round ended first: south-switch\n")
  })
}

test "a scenario can come from standard input, and its agents can all be stopped" with scenarios {
  expected = """
    Round 1
      What happened
        Damage: a stopped from tick 5
        Routine checks: 0 passed, 0 failed
        Gossip: 0 sent, 0 lost
      Stopped, so no diagnosis: a

    """
  with_tool(() => {
    expect run_command("", input: "link a b\nagent a\nround\nstop a from 5")
      == CommandResult { stdout: expected }
  })
}

const flapping = """
  link a b
  link b c
  agent a
  agent c
  check there a b c
  check back c b a
  round
    down a b until 3
    stop c until 5
  round
  """

test "a link that mends during a round gives a contradiction, which the next round forgets"
    with scenarios {
  with_tool(() => {
    output = run_command("", input: flapping).stdout
    (first, some(second)) = output.cut_text("Round 2") else panic("there are two rounds")
    expect first.contains("Damage: a~b down until tick 3, c stopped until tick 5\n")
    expect first.contains(
      "Contradiction: there failed, but all its links are on paths that passed: back\n"
    )
    expect not first.contains("roken")
    expect second.contains("Damage: none\n") and second.contains("No failure was reported.\n")
  })
}

test "a bad scenario exits with 1, and a bad command line or a missing file with 2" with scenarios {
  with_tool(() => {
    expect run_command("", input: "link a b\nagent c")
      == CommandResult { exit_code: 1, stderr: "which-link: line 2: no link so far leads to 'c'\n" }
    expect run_command("", input: "")
      == CommandResult { exit_code: 1, stderr: "which-link: the scenario has no agent\n" }

    write_file("binary", [0xff, 0xfe])
    expect run_command("binary")
      == CommandResult { exit_code: 1, stderr: "which-link: the scenario isn't UTF-8\n" }
    expect run_command("x")
      == CommandResult { exit_code: 2, stderr: "which-link: \"x\": no such file or folder\n" }
    expect run_command("office --ticks 0").exit_code == 2
    expect run_command("--help").stdout.contains("usage")
  })
}

test "a reader that goes away ends the tool with 141" with scenarios {
  with_tool(() => {
    process = start_command("office")
    process.close_output()
    expect process.wait_for_exit(1m) == 141
  })
}

test "fifty failed checks are settled by the one probe that tries just the dead link"
    with scenarios {
  var text = "link core edge\nagent core\nspare uplink core edge\n"
  for n in 0..50 {
    text.add("link office{n} core\nlink edge service{n}\nagent office{n}\n")
    text.add("check c{n} office{n} core edge service{n}\nspare near{n} office{n} core\n")
  }

  with_tool(() => {
    output = run_command("", input: text + "round\ndown core edge").stdout
    expect output.contains("\n    Broken: core~edge\n")
    expect output.count("on request") == 1 and output.contains("core ran uplink on request")
  })
}

// b's probe would tell the two links apart, and gossip between a and b gets through.
const two_uplinks = """
  link a b
  link a hub
  link b hub
  link hub web
  agent a
  agent b
  check a-web a hub web
  spare b-web b hub web
  round
    down a hub

  """

test "an agent that has just woken doesn't give up on a peer that it has hardly waited for"
    with scenarios {
  // In the first case a hasn't heard from b yet, and in the second it has asked for b's probe.
  stops =
    each("stop a until 118\nstop b until 119", "stop a from 2 until 119\nstop b from 2 until 119")
  with_tool(() => {
    output = run_command("", input: two_uplinks + stops).stdout
    expect not output.contains("No available probe") and not output.contains("out of reach")
    expect output.contains("Could narrow it down, but the round ended first: b-web\n")
  })
}

test "--recheck has the same range and refusals as --ticks" with scenarios {
  with_tool(() => {
    value = each("0", "-1", "4294967297", "1.5", "soon", "")
    refusal = run_command("office --ticks {value}")
    expect refusal.exit_code == 2
    expect run_command("office --recheck {value}")
      == CommandResult { exit_code: 2, stderr: refusal.stderr.replace("--ticks", "--recheck") }
    expect run_command("office --recheck 0").stderr.contains("1 to 4294967296")
  })
}

test "rechecks are counted just before the gossip, even when there are none" with scenarios {
  with_tool(() => {
    expect run_command("office --recheck 1").stdout
      .contains("and it failed\n    Rechecks: 0 passed, 355 failed\n    Gossip: ")
    expect run_command("office --recheck 4294967296").stdout
        .count("\n    Rechecks: 0 passed, 0 failed\n    Gossip: ")
      == 4
  })
}
