const network = "link a b\nlink b c\nagent a\ncheck far a b c\n"

test "every kind of line is read" {
  text = """
    # A comment, and then a blank line.

    link a b
    link c b  # Either end may come first.
    agent c
    agent a
    check far a b c
    spare there-and-back c b c
    round
    round
      down b c
      down b a from 3
      stop a until 9
      block there-and-back from 1 until 2
      loss 25%
      delay 4
    """
  scenario = parse(text)
  expect scenario.topology == Topology {
    sites: ["a", "b", "c"],
    links: [Link { from: 0, to: 1 }, Link { from: 2, to: 1 }],
    agents: [2, 0],
    probes: [
      Probe { name: "far", owner: 1, links: [0, 1], end: 2, is_routine: true },
      Probe { name: "there-and-back", owner: 0, links: [1], end: 2, is_routine: false },
    ],
  }

  outages: List<Outage> = [
    Outage { trouble: :down(1) },
    Outage { trouble: :down(0), from: 3 },
    Outage { trouble: :stopped(1), until: 9 },
    Outage { trouble: :blocked(1), from: 1, until: 2 },
  ]
  expect scenario.rounds == [Conditions {}, Conditions { outages, loss: 25, delay: 4 }]
}

test "a path ends at its last site, even if it doubles back over its links" {
  probes = parse(network + "check back a b c b\ncheck home a b c b a\nround").topology.probes
  expect probes.map(probe => probe.links) == List.filled(3, probes[0].links)
  expect probes.map(probe => probe.end) == [2, 1, 0]
}

test "a file from Windows is read, and so are names in any script" {
  expect parse("\u{feff}link Zürich 東京\r\nagent 東京\r\nround\r\n").topology.sites
    == ["Zürich", "東京"]
}

// What's wrong with these lines, when they follow a small network.
fn complaint(lines: Str) -> Text {
  _ = parse(network + lines) catch e { return "{e.line else 0}: {e.message}" }
  "nothing"
}

test complaint {
  ""                               => "0: the scenario has no round"
  "lnk c d"                        => "5: no line begins with 'lnk'"
  "link c"                         => "5: expected 'link SITE SITE'"
  "link c c"                       => "5: a link has to join two different sites"
  "link c b"                       => "5: 'c' and 'b' already have a link"
  "link c d~e"                     => "5: a name can't have a tilde, a comma or a control character"
  "spare x\u{1b} a b"              => "5: a name can't have a tilde, a comma or a control character"
  "agent d"                        => "5: no link so far leads to 'd'"
  "agent a"                        => "5: 'a' already has an agent"
  "check far a b"                  => "5: there's already a probe named 'far'"
  "check x a"                      => "5: expected 'check NAME AGENT SITE...'"
  "spare x b c"                    => "5: there's no agent at 'b'"
  "spare x a c"                    => "5: there's no link between 'a' and 'c'"
  "down a b"                       => "5: 'down' has to come after a 'round' line"
  "round\nlink c d"                => "6: 'link' has to come before the first 'round' line"
  "round\nblock near"              => "6: there's no probe named 'near'"
  "round\nstop a at 3"             => "6: expected the line to end with '[from TICK] [until TICK]'"
  "round\nstop a from 3 until 3"   => "6: an outage has to end after it begins"
  "round\ndelay -1"                => "6: '-1' isn't a number of ticks from 0 to 4294967296"
  "round\ndelay 4294967297"        => "6: '4294967297' isn't a number of ticks from 0 to 4294967296"
  "round\nloss 101%"               => "6: '101%' isn't a whole percentage from 0% to 100%"
  "round\nloss 1%\nloss 2%"        => "7: this round already has a loss"
  "round\nloss 1%\nround\nloss 2%" => "nothing"
}

test "a scenario needs an agent" {
  expect parse("link a b\nround") fails Invalid { line: none, message: "the scenario has no agent" }
}
