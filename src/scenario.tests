const network = "link a b\nlink b c\nagent a\ncheck far a b c\n"

test "every kind of line is read" {
  text = """
    # A comment, and then a blank line.

    link a b
    link c b  # Either end may come first.
    agent c
    agent a
    check far a b c
    spare there-and-back c b c
    round
    round
      down b c
      down b a from 3
      stop a until 9
      block there-and-back from 1 until 2
      loss 25%
      delay 4
    """
  scenario = parse(text)
  expect scenario.topology == Topology {
    sites: ["a", "b", "c"],
    links: [Link { from: 0, to: 1 }, Link { from: 2, to: 1 }],
    agents: [2, 0],
    probes: [
      Probe { name: "far", owner: 1, links: [0, 1], start: 0, end: 2, is_routine: true },
      Probe { name: "there-and-back", owner: 0, links: [1], start: 2, end: 2, is_routine: false },
    ],
  }

  outages: List<Outage> = [
    Outage { trouble: :down(1) },
    Outage { trouble: :down(0), from: 3 },
    Outage { trouble: :stopped(1), until: 9 },
    Outage { trouble: :blocked(1), from: 1, until: 2 },
  ]
  expect scenario.rounds == [Conditions {}, Conditions { outages, loss: 25, delay: 4 }]
}

test "a path ends at its last site, even if it doubles back over its links" {
  probes = parse(network + "check back a b c b\ncheck home a b c b a\nround").topology.probes
  expect probes.map(probe => probe.links) == List.filled(3, probes[0].links)
  expect probes.map(probe => probe.end) == [2, 1, 0]
}

test "a file from Windows is read, and so are names in any script" {
  expect parse("\u{feff}link Zürich 東京\r\nagent 東京\r\nround\r\n").topology.sites
    == ["Zürich", "東京"]
}

// What's wrong with these lines, when they follow a small network.
fn complaint(lines: Str) -> Text {
  _ = parse(network + lines) catch e { return "{e.line else 0}: {e.message}" }
  "nothing"
}

test complaint {
  ""                               => "0: the scenario has no round"
  "lnk c d"                        => "5: no line begins with 'lnk'"
  "link c"                         => "5: expected 'link SITE SITE'"
  "link c c"                       => "5: a link has to join two different sites"
  "link c b"                       => "5: 'c' and 'b' already have a link"
  "link c d~e"                     => "5: a name can't have a tilde, a comma or a control character"
  "spare x\u{1b} a b"              => "5: a name can't have a tilde, a comma or a control character"
  "agent d"                        => "5: no link so far leads to 'd'"
  "agent a"                        => "5: 'a' already has an agent"
  "check far a b"                  => "5: there's already a probe named 'far'"
  "check x a"                      => "5: expected 'check NAME AGENT SITE...'"
  "spare x b c"                    => "5: there's no agent at 'b'"
  "spare x a c"                    => "5: there's no link between 'a' and 'c'"
  "down a b"                       => "5: 'down' has to come after a 'round' line"
  "round\nlink c d"                => "6: 'link' has to come before the first 'round' line"
  "round\nblock near"              => "6: there's no probe named 'near'"
  "round\nstop a at 3"             => "6: expected the line to end with '[from TICK] [until TICK]'"
  "round\nstop a from 3 until 3"   => "6: an outage has to end after it begins"
  "round\ndelay -1"                => "6: '-1' isn't a number of ticks from 0 to 4294967296"
  "round\ndelay 4294967297"        => "6: '4294967297' isn't a number of ticks from 0 to 4294967296"
  "round\nloss 101%"               => "6: '101%' isn't a whole percentage from 0% to 100%"
  "round\nloss 1%\nloss 2%"        => "7: this round already has a loss"
  "round\nloss 1%\nround\nloss 2%" => "nothing"
}

test "a scenario needs an agent" {
  expect parse("link a b\nround") fails Invalid { line: none, message: "the scenario has no agent" }
}

const every_kind_of_line = """
  link aa bb
  link bb cc
  agent aa
  check far aa bb cc
  spare near aa bb
  round
  down aa bb from 12 until 34
  stop aa from 12
  block far until 34
  loss 25%
  delay 45
  """

// Each place that's inside a word or at its end.
fn places_in_words(text: Str) -> List<Size> {
  places: List<Size> = List.filled_by(text.size, at => at + 1)
  places.filter(at => not text[at - 1].is_space())
}

fn with_added(text: Str, at: Size, added: Str) -> Text { "{text[..at]}{added}{text[at..]}" }

fn reading_of(text: Str) -> Scenario? {
  parse(text) catch _ { return none }
}

test "whatever is added to a word, the scenario is either refused or read differently" (
  drawn: Text,
) {
  marks = List.filled_by(128, code => "{Char(u8(code))}") + ["\u{a0}", "\u{feff}", drawn]
  original = parse(every_kind_of_line)
  at = each(places_in_words(every_kind_of_line))
  for mark in marks {
    added = mark.words().first() else continue
    expect reading_of(with_added(every_kind_of_line, at, added)) != original
  }
}

test "on any kind of line, a # inside a word is refused with the line's number and the word" {
  at = each(places_in_words(every_kind_of_line))
  text = with_added(every_kind_of_line, at, each("#", "#2", "##x#"))
  word = text.words().first_where(word => word.has('#')) else panic("one was added")
  expected = Invalid {
    line: text[..at].lines().size,
    message: "'{word}' has a '#' in it, but a comment can't begin inside a word",
  }

  expect parse(text) fails expected
}
