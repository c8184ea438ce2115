// Reads a scenario: a network with its agents and probes, and then what's wrong in each round.
// README.md describes the lines.
import ./damage { Conditions, Outage, Percent, Tick, Trouble }
import ./topology { AgentId, Link, LinkId, Probe, ProbeId, SiteId, Topology }

pub data Scenario { topology: Topology, rounds: List<Conditions> }

// The line is none if it's the whole scenario that lacks something.
pub data Invalid { line: Int?, message: Text }

data Mistake { message: Text }

table Keyword | usage: Str                                | is_in_round: Bool {
  link        | "link SITE SITE"                          | false
  agent       | "agent SITE"                              | false
  check       | "check NAME AGENT SITE..."                | false
  spare       | "spare NAME AGENT SITE..."                | false
  round       | "round"                                   | false
  down        | "down SITE SITE [from TICK] [until TICK]" | true
  stop        | "stop AGENT [from TICK] [until TICK]"     | true
  block       | "block PROBE [from TICK] [until TICK]"    | true
  loss        | "loss PERCENT%"                           | true
  delay       | "delay TICKS"                             | true
}

pub fn parse(text: Str) -> Scenario {
  var reader = Reader {}
  for index, line in text.trim_prefix("\u{feff}").lines() {
    {
      words = words_before_comment(line)
      if not words.is_empty() { reader.read_line(words[0], words[1..]) }
    } catch e {
      fail Invalid { line: index + 1, message: e.message }
    }
  }

  if reader.topology.agents.is_empty() {
    fail Invalid { line: none, message: "the scenario has no agent" }
  }

  if reader.rounds.is_empty() {
    fail Invalid { line: none, message: "the scenario has no round" }
  }

  Scenario { topology: reader.topology, rounds: reader.rounds }
}

fn words_before_comment(line: Str) -> List<Str> {
  var words = List<Str>()
  for word in line.words() {
    if word.starts_with("#") { break }
    if word.has('#') {
      fail Mistake { message: "'{word}' has a '#' in it, but a comment can't begin inside a word" }
    }

    words.push(word)
  }

  words
}

type Reader {
  topology: Topology = Topology {},
  rounds: List<Conditions> = [],
  site_ids: Map<Text, SiteId> = Map(),
  link_ids: Map<(SiteId, SiteId), LinkId> = Map(),  // with the lower site first
  agent_ids: Map<Text, AgentId> = Map(),
  probe_ids: Map<Text, ProbeId> = Map(),
  set_in_round: Set<Keyword> = Set(),
}

fn Reader.read_line(edit self, first: Str, words: [Str]) {
  keyword = Keyword.from_name(first) else fail Mistake { message: "no line begins with '{first}'" }
  if keyword is not :round and keyword.is_in_round == @rounds.is_empty() {
    place = if keyword.is_in_round { "after a" } else { "before the first" }
    fail Mistake { message: "'{first}' has to come {place} 'round' line" }
  }

  if keyword is :loss | :delay and not @set_in_round.add(keyword) {
    fail Mistake { message: "this round already has a {first}" }
  }

  match (keyword, words) {
    (:link, [from, to]) => @add_link(from, to)
    (:agent, [site]) => @add_agent(site)
    (:check | :spare, [name, _, _, ..]) => @add_probe(name, words[1..], keyword is :check)
    (:round, []) => {
      @rounds.push(Conditions {})
      @set_in_round.clear()
    }
    (:down, [from, to, ..]) => @add_outage(:down(@link_between(from, to)), words[2..])
    (:stop, [name, ..]) => @add_outage(:stopped(@agent_named(name)), words[1..])
    (:block, [name, ..]) => @add_outage(:blocked(@probe_named(name)), words[1..])
    (:loss, [share]) => @this_round().loss = parse_percent(share)
    (:delay, [ticks]) => @this_round().delay = parse_tick(ticks)
    else => fail Mistake { message: "expected '{keyword.usage}'" }
  }
}

fn Reader.add_link(edit self, from_name: Str, to_name: Str) {
  from = @site_or_new(from_name)
  to = @site_or_new(to_name)
  if from == to {
    fail Mistake { message: "a link has to join two different sites" }
  }

  ends = (min(from, to), max(from, to))
  if @link_ids.has(ends) {
    fail Mistake { message: "'{from_name}' and '{to_name}' already have a link" }
  }

  @link_ids[ends] = @topology.links.size
  @topology.links.push(Link { from, to })
}

fn Reader.site_or_new(edit self, name: Str) -> SiteId {
  if @site_ids.get(name) is some(site) { return site }

  check_name(name)
  site = @topology.sites.size
  @site_ids[name] = site
  @topology.sites.push(name)
  site
}

fn Reader.add_agent(edit self, name: Str) {
  site = @site_named(name)
  if @agent_ids.has(name) { fail Mistake { message: "'{name}' already has an agent" } }
  @agent_ids[name] = @topology.agents.size
  @topology.agents.push(site)
}

fn Reader.add_probe(edit self, name: Str, path: [Str], is_routine: Bool) {
  check_name(name)
  if @probe_ids.has(name) {
    fail Mistake { message: "there's already a probe named '{name}'" }
  }

  owner = @agent_named(path[0])
  var links = Set<LinkId>()
  for hop in 1..path.size { links.add(@link_between(path[hop - 1], path[hop])) }
  start = @site_named(path[0])
  end = @site_named(path[path.size - 1])
  @probe_ids[name] = @topology.probes.size
  @topology.probes.push(Probe { name, owner, links: links.keys(), start, end, is_routine })
}

fn Reader.add_outage(edit self, trouble: Trouble, span: [Str]) {
  outage = match span {
    [] => Outage { trouble }
    ["from", from] => Outage { trouble, from: parse_tick(from) }
    ["until", until] => Outage { trouble, until: parse_tick(until) }
    ["from", from, "until", until] => Outage {
      trouble,
      from: parse_tick(from),
      until: parse_tick(until),
    }
    else => fail Mistake { message: "expected the line to end with '[from TICK] [until TICK]'" }
  }

  if outage.until is some(end) and end <= outage.from {
    fail Mistake { message: "an outage has to end after it begins" }
  }

  @this_round().outages.push(outage)
}

fn Reader.this_round(self) -> edit Conditions { @rounds.last() else panic("a round has begun") }

fn Reader.site_named(self, name: Str) -> SiteId {
  @site_ids.get(name) else fail Mistake { message: "no link so far leads to '{name}'" }
}

fn Reader.link_between(self, from_name: Str, to_name: Str) -> LinkId {
  from = @site_named(from_name)
  to = @site_named(to_name)
  @link_ids.get((min(from, to), max(from, to)))
    else fail Mistake { message: "there's no link between '{from_name}' and '{to_name}'" }
}

fn Reader.agent_named(self, name: Str) -> AgentId {
  @agent_ids.get(name) else fail Mistake { message: "there's no agent at '{name}'" }
}

fn Reader.probe_named(self, name: Str) -> ProbeId {
  @probe_ids.get(name) else fail Mistake { message: "there's no probe named '{name}'" }
}

// The output puts a tilde between a link's ends, and commas between names.
fn check_name(name: Str) {
  for c in name.chars {
    if c is '~' | ',' or c.is_unsafe_to_print() {
      fail Mistake { message: "a name can't have a tilde, a comma or a control character" }
    }
  }
}

fn parse_tick(word: Str) -> Tick {
  if word.parse_digits(10) is some(number) and Tick.of(number) is some(tick) { return tick }
  fail Mistake { message: "'{word}' isn't a number of ticks from 0 to {damage.max_tick}" }
}

fn parse_percent(word: Str) -> Percent {
  if word.strip_suffix("%")?.parse_digits(10) is some(number)
      and Percent.of(number) is some(percent) {
    return percent
  }

  fail Mistake { message: "'{word}' isn't a whole percentage from 0% to 100%" }
}
