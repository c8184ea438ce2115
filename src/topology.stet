// The map of the network, which every agent has before the first round. It says nothing about which
// links work.

// Each id is a position in the list of that name in a Topology.
pub type SiteId = Size
pub type LinkId = Size
pub type AgentId = Size
pub type ProbeId = Size

// A link works in both directions or in neither.
pub data Link { from: SiteId, to: SiteId }

pub data Probe {
  name: Text,
  owner: AgentId,       // the only agent that can run it
  links: List<LinkId>,  // those on its path, each once
  start: SiteId,        // its owner's site
  end: SiteId,          // the last site on its path
  is_routine: Bool,     // A routine check runs in every round, and a spare probe only on request.
}

pub data Topology {
  sites: List<Text> = [],
  links: List<Link> = [],
  agents: List<SiteId> = [],
  probes: List<Probe> = [],
}

// An agent is named for the site that it's at.
pub fn Topology.agent_name(self, agent: AgentId) -> Str { @sites[@agents[agent]] }

pub fn Topology.site_names(self, sites: [SiteId]) -> List<Text> { sites.map(site => @sites[site]) }

pub fn Topology.link_name(self, link: LinkId) -> Text {
  "{@sites[@links[link].from]}~{@sites[@links[link].to]}"
}

pub fn Topology.link_names(self, links: [LinkId]) -> List<Text> {
  links.sorted().map(link => @link_name(link))
}

pub fn Topology.probe_names(self, probes: [ProbeId]) -> List<Text> {
  probes.sorted().map(probe => @probes[probe].name)
}

// The probes that have this value, in a list that has one for each probe.
pub fn probes_with<T: Equal>(wanted: T, by_probe: [T]) -> List<ProbeId> {
  claim result.size == by_probe.count(value => value == wanted)
  claim every id: ProbeId {
    result.has(id) == (id < by_probe.size and by_probe[id] == wanted)
  }

  var probes = List<ProbeId>()
  for probe, value in by_probe {
    if value == wanted { probes.push(probe) }
  }

  probes
}
