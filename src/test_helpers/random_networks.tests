// Helpers for tests: random networks, and random things to go wrong with them.
import random
import ../damage { Conditions, Outage, Trouble }
import ../topology { Link, LinkId, Probe, SiteId, Topology }

const site_count = 10

// Each link beyond a tree's closes a ring, or gives some sites a second uplink.
pub table Shape | extra_links: Int {
  tree          | 0
  one_ring      | 1
  mesh          | 5
}

// The first links are a tree, in which link n leads up from site n + 1. The probes wander at
// random.
pub fn random_topology(shape: Shape, edit rng: random.Rng) -> Topology {
  var links = List.filled_by(site_count - 1, at => Link { from: at + 1, to: rng.below(at + 1) })
  while links.size < site_count - 1 + shape.extra_links {
    from = rng.between(1, site_count - 1)
    links.push_unique(Link { from, to: rng.below(from) })
  }

  sites: List<SiteId> = List.filled_by(site_count, site => site)
  agents = rng.sample(sites, rng.between(1, 6))
  probes = List.filled_by(16, id => {
    owner = rng.below(agents.size)
    var site = agents[owner], path = List<LinkId>()
    for _ in 0..rng.between(1, 8) {
      exits = List.filled_by(links.size, link => link).filter(link => touches(links[link], site))
      link = rng.choice(exits) else panic("the network is connected")
      path.push_unique(link)
      site = far_end(links[link], site)
    }

    Probe { name: "p{id}", owner, links: path, start: agents[owner], end: site, is_routine: id < 5 }
  })

  Topology { sites: sites.map(site => "s{site}"), links, agents, probes }
}

pub fn touches(link: Link, site: SiteId) -> Bool { link.from == site or link.to == site }

pub fn far_end(link: Link, site: SiteId) -> SiteId {
  if link.from == site { link.to } else { link.from }
}

pub fn random_links(topology: Topology, edit rng: random.Rng) -> List<LinkId> {
  List.filled_by(rng.between(1, 3), _ => rng.below(topology.links.size))
}

// These links are down for the whole round, and nothing else is wrong.
pub fn with_dead(links: [LinkId]) -> Conditions {
  Conditions { outages: links.map(link => Outage { trouble: :down(link) }) }
}

pub fn random_chaos(topology: Topology, edit rng: random.Rng) -> Conditions {
  outages = List.filled_by(rng.below(6), _ => {
    trouble: Trouble = match rng.below(4) {
      0 => :stopped(rng.below(topology.agents.size))
      1 => :blocked(rng.below(topology.probes.size))
      else => :down(rng.below(topology.links.size))
    }

    from = if rng.chance(0.6) { 0 } else { rng.below(20) }
    Outage { trouble, from, until: if rng.chance(0.5) { none } else { from + rng.between(1, 20) } }
  })

  Conditions { outages, loss: rng.below(80), delay: rng.below(50) }
}
