// The command line, the exit codes and standard input.
import server/scenarios { CommandResult, run_command, start_command, write_file }
import ../main { with_tool }

test "--full names every failure" with scenarios {
  with_tool(() => {
    expect not run_command("fifty").stdout.contains("eugene-backup")
    expect run_command("fifty --full").stdout.contains("eugene-backup")
  })
}

test "--recheck has the same range and refusals as --ticks" with scenarios {
  with_tool(() => {
    value = each("0", "-1", "4294967297", "1.5", "soon", "")
    refusal = run_command("office --ticks {value}")
    expect refusal.exit_code == 2
    expect run_command("office --recheck {value}")
      == CommandResult { exit_code: 2, stderr: refusal.stderr.replace("--ticks", "--recheck") }
    expect run_command("office --recheck 0").stderr.contains("1 to 4294967296")
  })
}

test "--impact is in the help, and takes no value" with scenarios {
  with_tool(() => {
    expect run_command("--help").stdout.contains("--impact     say which sites are out of service")
    expect run_command("office --impact=web").exit_code == 2
  })
}

test "a scenario can come from standard input, and its agents can all be stopped" with scenarios {
  expected = """
    Round 1
      What happened
        Damage: a stopped from tick 5
        Routine checks: 0 passed, 0 failed
        Gossip: 0 sent, 0 lost
      Stopped, so no diagnosis: a

    """
  with_tool(() => {
    expect run_command("", input: "link a b\nagent a\nround\nstop a from 5")
      == CommandResult { stdout: expected }
  })
}

test "a bad scenario exits with 1, and a bad command line or a missing file with 2" with scenarios {
  with_tool(() => {
    expect run_command("", input: "link a b\nagent c")
      == CommandResult { exit_code: 1, stderr: "which-link: line 2: no link so far leads to 'c'\n" }
    expect run_command("", input: "")
      == CommandResult { exit_code: 1, stderr: "which-link: the scenario has no agent\n" }

    write_file("binary", [0xff, 0xfe])
    expect run_command("binary")
      == CommandResult { exit_code: 1, stderr: "which-link: the scenario isn't UTF-8\n" }
    expect run_command("x")
      == CommandResult { exit_code: 2, stderr: "which-link: \"x\": no such file or folder\n" }
    expect run_command("office --ticks 0").exit_code == 2
    expect run_command("--help").stdout.contains("usage")
  })
}

test "a reader that goes away ends the tool with 141" with scenarios {
  with_tool(() => {
    process = start_command("office")
    process.close_output()
    expect process.wait_for_exit(1m) == 141
  })
}
