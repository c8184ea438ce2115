// Helpers for tests: small worlds, and a slow model that tries every set of broken links in them.
import random
import ../knowledge { Knowledge, Prospect }
import ../ledger { Stamp, Status }
import ../topology { LinkId, Probe, ProbeId }

const link_count = 8

pub fn probes_over(paths: [List<LinkId>]) -> List<Probe> {
  List.filled_by(paths.size, id => Probe {
    name: "p{id}",
    owner: 0,
    links: paths[id],
    start: 0,
    end: 0,
    is_routine: false,
  })
}

fn all_links() -> List<LinkId> { List.filled_by(link_count, link => link) }

pub data World { probes: List<Probe>, statuses: List<Status> }

// Some links are down, about half of the reports are missing, and a few are wrong.
pub fn World.new(seed: Int) -> World {
  var rng = random.new(seed)
  probes = probes_over(List.filled_by(12, _ => rng.sample(all_links(), rng.between(1, 4))))
  down = rng.sample(all_links(), rng.between(1, 4))
  statuses = probes.map(probe => match rng.below(20) {
    0..=7 => Status.unasked
    8 => :requested
    9 => if is_cut(probe, down) { :passed } else { :failed }
    else => if is_cut(probe, down) { :failed } else { :passed }
  })

  World { probes, statuses }
}

// Each probe has its path and its status.
pub fn World.of(results: [(List<LinkId>, Status)]) -> World {
  World {
    probes: probes_over(results.map(result => result.0)),
    statuses: results.map(result => result.1),
  }
}

// The first probes have failed, and the rest haven't been asked for and have these prospects.
pub fn after_failures(
  failed: [List<LinkId>],
  others: [(List<LinkId>, Prospect)],
) -> (World, List<Prospect>) {
  world = World.of(
    failed.map(path => (path, Status.failed)) + others.map(other => (other.0, Status.unasked))
  )
  (world, world.prospects_by(id => others[id - failed.size].1))
}

// `hope` gives the prospect of each probe that has no report.
pub fn World.prospects_by(self, hope: fn(ProbeId) -> Prospect) -> List<Prospect> {
  @ids().map(id => if @statuses[id] is :passed | :failed { Prospect.reported } else { hope(id) })
}

pub fn World.prospects(
  self,
  unasked: Prospect = :available,
  requested: Prospect = :out_of_reach,
) -> List<Prospect> {
  @prospects_by(id => if @statuses[id] is :unasked { unasked } else { requested })
}

// Giving stamps turns rechecks on. Their interval makes no difference to a diagnosis.
pub fn World.knowledge(self, prospects: [Prospect], stamps: [Stamp]? = none) -> Knowledge {
  Knowledge {
    probes: @probes,
    statuses: @statuses,
    prospects,
    recheck: if stamps is none { none } else { 10 },
    stamps: stamps else [],
  }
}

pub fn is_cut(probe: Probe, down: [LinkId]) -> Bool { probe.links.any(link => down.has(link)) }

// How many of the explanations are on the smaller side of the probe's result.
pub fn splits(probe: Probe, explanations: [List<LinkId>]) -> Int {
  cut = explanations.count(down => is_cut(probe, down))
  min(cut, explanations.size - cut)
}

pub fn World.ids(self) -> List<ProbeId> { List.filled_by(@probes.size, id => id) }

pub fn World.ids_that(self, status: Status) -> List<ProbeId> {
  @ids().filter(id => @statuses[id] == status)
}

fn World.probes_that(self, status: Status) -> List<Probe> {
  @ids_that(status).map(id => @probes[id])
}

pub fn World.uncleared(self) -> List<LinkId> {
  passed = @probes_that(:passed)
  all_links().filter(link => not passed.any(probe => probe.links.has(link)))
}

// The failed probes that aren't contradicted.
fn World.to_explain(self) -> List<Probe> {
  uncleared = @uncleared()
  @probes_that(:failed).filter(probe => is_cut(probe, uncleared))
}

// Every set of links that cuts no passed probe, and cuts every failed one that any such set could.
pub fn World.all_explanations(self) -> List<List<LinkId>> {
  uncleared = @uncleared()
  failed = @to_explain()
  List
    .filled_by(1 << link_count, mask => all_links().filter(link => ((mask >> link) & 1) == 1))
    .filter(down => down.all(link => uncleared.has(link)) and cuts_all(failed, down))
}

// Those that have no link to spare.
pub fn World.minimal_explanations(self) -> List<List<LinkId>> {
  failed = @to_explain()
  @all_explanations()
    .filter(down => down.all(spare => not cuts_all(failed, down.filter(link => link != spare))))
}

fn cuts_all(probes: [Probe], down: [LinkId]) -> Bool { probes.all(probe => is_cut(probe, down)) }

pub fn World.smallest_explanations(self) -> List<List<LinkId>> {
  minimal = @minimal_explanations()
  minimal.filter(down => minimal.all(other => down.size <= other.size)).sorted()
}
