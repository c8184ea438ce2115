// What a diagnosis says when it has no plain answer.
import server/scenarios { run_command }
import ../main { with_tool }

const flapping = """
  link a b
  link b c
  agent a
  agent c
  check there a b c
  check back c b a
  round
    down a b until 3
    stop c until 5
  round
  """

test "a link that mends during a round gives a contradiction, which the next round forgets"
    with scenarios {
  with_tool(() => {
    output = run_command("", input: flapping).stdout
    (first, some(second)) = output.cut_text("Round 2") else panic("there are two rounds")
    expect first.contains("Damage: a~b down until tick 3, c stopped until tick 5\n")
    expect first.contains(
      "Contradiction: there failed, but all its links are on paths that passed: back\n"
    )
    expect not first.contains("roken")
    expect second.contains("Damage: none\n") and second.contains("No failure was reported.\n")
  })
}

test "a round that's too short says so" with scenarios {
  with_tool(() => {
    expect run_command("office --ticks 2").stdout
      .contains("but the round ended first: south-switch\n")
  })
}

// b's probe would tell the two links apart, and gossip between a and b gets through.
const two_uplinks = """
  link a b
  link a hub
  link b hub
  link hub web
  agent a
  agent b
  check a-web a hub web
  spare b-web b hub web
  round
    down a hub

  """

test "an agent that has just woken doesn't give up on a peer that it has hardly waited for"
    with scenarios {
  // In the first case a hasn't heard from b yet, and in the second it has asked for b's probe.
  stops =
    each("stop a until 118\nstop b until 119", "stop a from 2 until 119\nstop b from 2 until 119")
  with_tool(() => {
    output = run_command("", input: two_uplinks + stops).stdout
    expect not output.contains("No available probe") and not output.contains("out of reach")
    expect output.contains("Could narrow it down, but the round ended first: b-web\n")
  })
}
