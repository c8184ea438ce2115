// Where a # begins a comment. scenario.tests has the rest of a scenario's syntax.
import server/scenarios { CommandResult, run_command }
import ../main { with_tool }

test "a # inside a word is a mistake, and doesn't cut a path short" with scenarios {
  input = """
    link a sw
    link sw rack
    link rack web
    agent a
    check c a sw rack#2 web
    round
    down rack web
    """
  message = "line 5: 'rack#2' has a '#' in it, but a comment can't begin inside a word"
  with_tool(() => {
    expect run_command("", input: input)
      == CommandResult { exit_code: 1, stderr: "which-link: {message}\n" }
  })
}

test "a # begins a comment at the start of a line, or after white space" with scenarios {
  input = """
    #The web server is in rack#2.
    link a sw #was sw#1
    link sw web\t# a tab comes before this one
      ## indented
    agent a
    check c a sw web #
    round #first
    down sw web
    """
  expected = """
    Round 1
      What happened
        Damage: sw~web down
        Routine checks: 0 passed, 1 failed
        Gossip: 0 sent, 0 lost
      Diagnosis by a
        Reports: 0 passed, 1 failed, 0 never arrived
        Broken: at least one of a~sw, sw~web
          Explains 1 failure: c
          No available probe can tell apart: a~sw, sw~web

    """
  with_tool(() => {
    expect run_command("", input: input) == CommandResult { stdout: expected }
  })
}
