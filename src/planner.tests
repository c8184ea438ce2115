import random
import ./test_helpers/worlds { World, after_failures, is_cut, probes_over, splits }
import ./topology { LinkId }

// The first probes have failed, and the rest have these prospects.
fn plan(failed: [List<LinkId>], others: [(List<LinkId>, Prospect)]) -> List<ProbeId> {
  (world, prospects) = after_failures(failed, others)
  next_probes(world.probes, evidence.gather(world.probes, world.statuses), prospects)
}

test "it asks for the probe that halves the suspects" {
  expect plan([[0, 1, 2, 3]], [([0], :available), ([0, 1], :available), ([0, 1, 2], :available)])
    == [2]
}

test "it doesn't ask for a probe that's bound to fail, or that misses every suspect" {
  expect plan([[0, 1]], [([0, 1, 2], :available), ([2], :available)]) == []
}

test "it settles for the next best when the best is out of reach" {
  expect plan([[0, 1, 2, 3]], [([0, 1], :out_of_reach), ([0], :available)]) == [2]
}

test "it waits for a probe that's under way, but only for that fault" {
  expect plan([[0, 1], [2, 3]], [([0], :awaited), ([1], :available), ([2], :available)]) == [4]
  expect plan([[0, 1], [2, 3]], [([0], :available), ([1], :available), ([2], :available)]) == [2, 4]
}

test "a probe that crosses two faults is the only one under way for either" {
  // Probe 2 passes in 9 cases of 16, which is nearer to even than the others' 3 of 4.
  faults_apart: List<List<LinkId>> = [[0, 1, 2, 3], [4, 5, 6, 7]]
  expect plan(faults_apart, [([0, 4], :available), ([1], :available), ([5], :available)]) == [2]
  expect plan(faults_apart, [([0, 4], :awaited), ([1], :available), ([5], :available)]) == []
}

test "of two probes that are as telling, it asks for the shorter" {
  expect plan([[0, 1]], [([0, 7, 8], :available), ([0, 7], :available)]) == [2]
}

test "it tests a lone smallest explanation against a larger one" {
  // Link 0 would explain both failures, and so would 1 and 2 together.
  expect plan([[0, 1], [0, 2]], [([0, 3], :available), ([1], :available)]) == [3]
}

test "it works on the clue that the probes in reach could settle" {
  // Clearing link 1 would leave fewer suspects, but nothing in reach could clear link 2.
  expect plan(
    [[0, 1, 2], [0, 3, 4, 5]],
    [
      ([1], :available),
      ([2], :out_of_reach),
      ([3], :available),
      ([4], :available),
      ([5], :available),
    ],
  ) == [4]
}

test "no probe splits the smallest explanations more evenly than the first choice" (seed: Int) {
  world = World(seed)
  found = evidence.gather(world.probes, world.statuses)
  chosen = next_probes(world.probes, found, world.prospects(requested: :available))
  expect chosen.is_empty()
    == telling_probes(world.ids(), world.probes, faults.suspects_of(found.clues), found.clues)
      .is_empty()

  first = chosen.first() else return
  explanations = world.smallest_explanations()
  expect world.probes.all(
    probe => splits(probe, explanations) <= splits(world.probes[first], explanations)
  )
}

// The links that are the only uncleared one on a failed path.
fn proven_links(world: World) -> Set<LinkId> {
  uncleared = world.uncleared()
  Set.of(world.ids_that(:failed).filter_map(id => {
    [link] = world.probes[id].links.filter(link => uncleared.has(link)) else return none
    link
  }))
}

// Whether the probe's result would prove a link broken, if one of these explanations were true.
fn would_prove(id: ProbeId, world: World, explanations: [List<LinkId>]) -> Bool {
  results = Set.of(explanations.map(down => is_cut(world.probes[id], down)))
  results.any(has_failed => {
    var after = copy world
    after.statuses[id] = if has_failed { :failed } else { :passed }
    not proven_links(world).has_all(proven_links(after))
  })
}

test "of the probes that are nearest to even, one that could prove a link broken comes first" (
  seed: Int,
) {
  for variation in 0..20 {
    world = World(seed +% variation)
    found = evidence.gather(world.probes, world.statuses)
    first =
      next_probes(world.probes, found, world.prospects(requested: :available)).first() else continue
    (possible, smallest) = (world.minimal_explanations(), world.smallest_explanations())
    provers = world.ids().filter(id => {
      splits(world.probes[id], possible) > 0
        and splits(world.probes[id], smallest) == splits(world.probes[first], smallest)
        and would_prove(id, world, possible)
    })

    if provers.has(first) { continue }

    // Only long shots are passed over, and only if they outnumber the suspects of each clue.
    expect not provers.any(id => would_prove(id, world, smallest))
    for clues in faults.split(found.clues) {
      long_shots = provers.count(id => is_cut(world.probes[id], faults.suspects_of(clues)))
      expect long_shots == 0 or clues.all(clue => long_shots > clue.suspects.size)
    }
  }
}

test "long shots come first too, unless there's more than a path's worth of them" {
  // Link 0 would explain it all, and the last probe should narrow the suspects down to two. Each of
  // the others should pass, but would prove its link broken if it failed.
  failed: List<List<LinkId>> = List.filled_by(5, n => [10 + n, 0, 20 + n, 30 + n])
  long_shots: List<(List<LinkId>, Prospect)> = List.filled_by(5, n => ([10 + n], :available))
  expect plan(failed, long_shots[..4] + [([10, 0], :available)]) == [5]
  expect plan(failed, long_shots + [([10, 0], :available)]) == [10]
}

test "rounding breaks no tie, even if neither probe could prove a link broken" {
  // Each is as likely to pass as the other is to fail. A failure of the shorter says more.
  size = each(5..30)
  suspects: List<LinkId> = List.filled_by(size, link => link)
  few = each(2..(size + 1) / 2)
  expect plan([suspects], [(suspects[few..], :available), (suspects[..few], :available)]) == [2]
}

test "at any odds, and wherever the paths end, a tie goes to the probe that could prove a link" {
  // A pass of the prover leaves one suspect. The other probe crosses just one, and goes on.
  size = each(3..30)
  suspects: List<LinkId> = List.filled_by(size, link => link)
  prover = suspects[..size - 1] + List.filled_by(each(0..3), at => 100 + at)
  other = suspects[..1] + List.filled_by(each(1..4), at => 200 + at)
  expect plan([suspects], [(prover, :available), (other, :available)]) == [1]
  expect plan([suspects], [(other, :available), (prover, :available)]) == [2]
}

const longest_path = 9

// Fifty routes cross a backbone of links 0 to 2. Each has up to three links before it and three
// after, which it may share with others. A few have no check, and some of the ways to stop short on
// a route are spare probes. Returns the paths of the checks and of the spares.
fn wide_network(edit rng: random.Rng) -> (List<List<LinkId>>, List<List<LinkId>>) {
  variety = [5, 1000][rng.below(2)]
  shares = List.filled_by(3, _ => [0.03, 0.3, 1.0][rng.below(3)])
  var checks = List<List<LinkId>>(), spares = List<List<LinkId>>()
  for _ in 0..50 {
    head: List<LinkId> = List.filled_by(rng.between(1, 3), at => 3 + at + 6 * rng.below(variety))
    tail: List<LinkId> = List.filled_by(rng.between(1, 3), at => 6 + at + 6 * rng.below(variety))
    route = head + [0, 1, 2] + tail
    if rng.chance(0.9) { checks.push(route) }
    for size in 1..route.size {
      share = shares[if size <= head.size { 0 } else if size <= head.size + 3 { 1 } else { 2 }]
      if rng.chance(share) { spares.push(route[..size]) }
    }
  }

  (checks, spares)
}

fn suspects_after(probes: [Probe], statuses: [Status]) -> List<List<LinkId>> {
  evidence.gather(probes, statuses).clues.map(clue => clue.suspects.sorted())
}

test "however many checks a dead link fails, a path's worth of probes finds what they all would" (
  seed: Int,
) {
  var rng = random.new(seed)
  (checks, spares) = wide_network(edit rng)
  probes = probes_over(checks + spares)
  dead: LinkId = rng.below(3)
  results = probes.map(probe => if is_cut(probe, [dead]) { Status.failed } else { :passed })
  [culprits] = suspects_after(probes, results) else return

  var world = World {
    probes,
    statuses: results[..checks.size] + List.filled(spares.size, Status.unasked),
  }

  for _ in 0..longest_path {
    found = evidence.gather(probes, world.statuses)
    for id in next_probes(probes, found, world.prospects()) { world.statuses[id] = results[id] }
  }

  expect suspects_after(probes, world.statuses) == [culprits]
}
