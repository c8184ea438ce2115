import random
import ./damage { Tick }
import ./knowledge { Prospect }
import ./ledger { Stamp, Status }
import ./test_helpers/printout { Printout }
import ./test_helpers/worlds { World, is_cut }
import ./topology { Link, Probe, ProbeId }

// Link n is named hub~n.
fn star(probes: [Probe], size: Size) -> Topology {
  Topology {
    sites: List.filled_by(size, site => "{site}") + ["hub"],
    links: List.filled_by(size, site => Link { from: size, to: site }),
    probes,
  }
}

// Probe n is named pn. Unasked probes have the given prospect.
fn lines_for(
  results: [(List<LinkId>, Status)],
  unasked: Prospect = :available,
  detail: Detail = :full,
  stamps: [Stamp]? = none,
) -> List<Text> {
  world = World.of(results)
  describe(star(world.probes, 200), world.knowledge(world.prospects(unasked), stamps), detail)
    .lines()
    .map(line => "{line.trim()}")
}

test "missing reports are named, and aren't failures" {
  expect lines_for([([0], :passed), ([1], :requested), ([2], :unasked)]) == [
    "Reports: 1 passed, 0 failed, 1 never arrived",
    "No failure was reported.",
    "Never arrived, so not counted: p1",
  ]
}

fn first_run(tick: Tick) -> Stamp { Stamp { tick } }

fn recheck(tick: Tick) -> Stamp { Stamp { tick, is_recheck: true } }

test "only a pass that came from a recheck is named as one" {
  stamps = [recheck(20), first_run(5), recheck(10)]
  expect lines_for([([0], :passed), ([1], :passed), ([2], :passed)], stamps: stamps) == [
    "Reports: 3 passed, 0 failed, 0 never arrived",
    "Failed, then passed: p0, p2",
    "No failure remains.",
  ]
  expect lines_for([([0], :passed), ([1], :passed), ([2], :failed)], stamps: stamps)[1..3]
    == ["Failed, then passed: p0", "Broken: hub~2"]
  expect lines_for([([0], :passed)], stamps: [first_run(5)])[1..] == ["No failure was reported."]
}

test "a failure is confirmed by a failed recheck, unless a pass on its path is newer" {
  results: List<(List<LinkId>, Status)> = [([0, 1], :failed), ([0], :passed)]
  expect lines_for(results, stamps: [first_run(10), first_run(5)])[1] == "Unconfirmed: hub~1"
  expect lines_for(results, stamps: [recheck(10), first_run(each(5, 10))])[1] == "Broken: hub~1"
  expect lines_for(results, stamps: [recheck(10), first_run(11)])[1] == "Unconfirmed: hub~1"

  // It's the newest pass over a link that counts, wherever it's listed, and none elsewhere does.
  more: List<(List<LinkId>, Status)> = results + [([0], :passed), ([2], :passed)]
  expect lines_for(more, stamps: [recheck(10), first_run(11), first_run(5), first_run(0)])[1]
    == "Unconfirmed: hub~1"
  expect lines_for(more, stamps: [recheck(10), first_run(5), first_run(5), first_run(11)])[1]
    == "Broken: hub~1"
}

test "one confirmed failure is enough, if it has just the links that are named" {
  results: List<(List<LinkId>, Status)> = [
    ([0, 1], :failed),
    ([1, 0], :failed),
    ([0, 1, 2], :failed),
  ]
  expect lines_for(results, stamps: [first_run(0), recheck(10), first_run(0)])[1]
    == "Broken: at least one of hub~0, hub~1"
  expect lines_for(results, stamps: [first_run(0), first_run(0), recheck(10)])[1]
    == "Unconfirmed: at least one of hub~0, hub~1"
}

test "a broken link, a link behind it and a contradiction" {
  expect lines_for([([0, 1], :failed), ([0], :failed), ([2], :failed), ([2, 3], :passed)]) == [
    "Reports: 1 passed, 3 failed, 0 never arrived",
    "Broken: hub~0",
    "Explains 2 failures: p0, p1",
    "Contradiction: p2 failed, but all its links are on paths that passed: p3",
    "Not cleared, but not needed to explain a failure: hub~1",
  ]
}

test "every fault and every contradiction is printed, however many there are" {
  broken: List<(List<LinkId>, Status)> = List.filled_by(60, link => ([link], :failed))
  blocked: List<(List<LinkId>, Status)> = List.filled(60, ([99], :failed))
  lines = lines_for(broken + blocked + [([99], :passed)])
  expect lines[1..121]
    == List.filled_by(60, n => n).flat_map(n => ["Broken: hub~{n}", "Explains 1 failure: p{n}"])
  expect lines[121..] == List.filled_by(
    60,
    n => "Contradiction: p{60 + n} failed, but all its links are on paths that passed: p120",
  )
}

test "a probe that another fault would fail anyway tells no links apart" {
  expect lines_for([([0, 1], :failed), ([5], :failed), ([1, 5], :unasked)])[1..] == [
    "Broken: hub~5",
    "Explains 1 failure: p1",
    "Broken: at least one of hub~0, hub~1",
    "Explains 1 failure: p0",
    "No available probe can tell apart: hub~0, hub~1",
  ]
}

test "it says why a probe that would help has no report" {
  results: List<(List<LinkId>, Status)> = [([0, 1, 2], :failed), ([0], :unasked)]
  expect lines_for(results, :out_of_reach)[1..] == [
    "Broken: at least one of hub~0, hub~1, hub~2",
    "Explains 1 failure: p0",
    "No available probe can tell apart: hub~0, hub~1, hub~2",
    "Could narrow it down, but out of reach: p1",
  ]
  expect lines_for(results, :available)[3..] == [
    "No available probe can tell apart: hub~1, hub~2",
    "Could narrow it down, but the round ended first: p1",
  ]
}

test "the smallest explanation is likely, and the other suspects are named" {
  expect lines_for([([0, 1], :failed), ([0, 2], :failed)])[1..] == [
    "Likely broken: hub~0",
    "Other suspects: hub~1, hub~2",
    "Explains 2 failures: p0, p1",
    "No available probe can narrow this down.",
  ]
}

test "rival explanations are spelled out" {
  expect lines_for([([1, 2], :failed), ([2, 3, 4], :failed), ([3, 4, 5], :failed)])[1..4] == [
    "Likely broken: hub~1 and (hub~3 or hub~4)",
    "Or: hub~2 and (hub~3 or hub~4)",
    "Or: hub~2 and hub~5",
  ]
}

// Each pair of neighbors in a ring of links has failed. An odd ring has as many smallest
// explanations as it has links.
fn ring(size: Int) -> List<(List<LinkId>, Status)> {
  List.filled_by(size, at => ([at, (at + 1) % size], :failed))
}

test "a long list of explanations is counted, and a search that was cut short is owned up to" {
  expect lines_for(ring(7))[6] == "Or 2 other explanations of the same size."
  expect lines_for(ring(199))
    .has("The search was cut short, so there may be more of the same size.")
}

test "a sixth explanation is counted, and its links are among the other suspects" {
  // Link 0 and any one of links 1 to 6 explain it all. Each has a clue that sets it apart.
  spokes: List<(List<LinkId>, Status)> = List.filled_by(6, at => ([0, at + 1], :failed))
  lines = lines_for(spokes + [([1, 2, 3, 4, 5, 6], :failed)])
  expect lines[5..8]
    == ["Or: hub~0 and hub~5", "Or 1 other explanation of the same size.", "Other suspects: hub~6"]
}

test "even a brief page names every suspect, and every result that contradicts a failure" {
  links: List<LinkId> = List.filled_by(60, link => link)
  names = links.map(link => "hub~{link}").join(", ")
  words = lines_for([(links + [98], :failed), ([98, 99], :failed)], detail: :brief).join(" ")
  expect words.contains("Likely broken: hub~98 Other suspects: {names}, hub~99 Explains")
  expect words.contains("No available probe can tell apart: {names} No")
  expect lines_for([(links, :failed)], detail: :brief).join(" ").contains("one of {names} Explains")

  passes: List<(List<LinkId>, Status)> = links.map(link => ([link], :passed))
  expect lines_for(passes + [(links, :failed)], detail: :brief)
    .join(" ")
    .ends_with("on paths that passed: {links.map(link => "p{link}").join(", ")}")
}

test "a tangle that's too hard to search still gets an explanation, with a warning" {
  var tangle = List<(List<LinkId>, Status)>()
  for one in 0..40 {
    for other in 0..one { tangle.push(([other, one], :failed)) }
  }

  lines = lines_for(tangle)
  expect lines[1].starts_with("Likely broken: ")
  expect lines.has("The search was cut short, so there may be a smaller explanation.")
}

// Each probe that has no report gets a prospect at random.
fn printed_for(world: World, seed: Int, stamps: [Stamp]? = none) -> (Printout, List<Prospect>) {
  var rng = random.new(~seed)
  hopes = [Prospect.available, :awaited, :out_of_reach, :out_of_reach]
  prospects = world.prospects_by(_ => hopes[rng.below(hopes.size)])
  topology = star(world.probes, 8)
  (Printout(describe(topology, world.knowledge(prospects, stamps), :full), topology), prospects)
}

test "the words account for each report once, and blame no link on a path that passed" (seed: Int) {
  world = World(seed)
  printed = printed_for(world, seed).0
  (passed, failed) = (world.ids_that(:passed), world.ids_that(:failed))
  expect printed.missing == world.ids_that(:requested)
  expect printed.reports
    == "{passed.size} passed, {failed.size} failed, {printed.missing.size} never arrived"
  expect printed.has_no_failure == failed.is_empty()

  explained = printed.faults.flat_map(fault => fault.failures)
  expect (explained + printed.contradictions.map(named => named.0)).sorted() == failed
  for (probe, witnesses) in printed.contradictions {
    expect witnesses.all(witness => passed.has(witness))
    expect world.probes[probe].links.all(link => witnesses.any(id => is_cut(world.probes[id], [
      link,
    ])))
  }

  suspects = printed.faults.flat_map(fault => fault.suspects())
  expect suspects.sorted() == Set.of(world.minimal_explanations().join([])).keys().sorted()
  expect (suspects + printed.masked).sorted()
    == world.uncleared().filter(link => failed.any(id => is_cut(world.probes[id], [link])))

  for fault in printed.faults {
    for explanation in fault.explanations {
      expect fault.failures.all(id => {
        explanation.any(links => links.all(link => is_cut(world.probes[id], [link])))
      })
    }

    if fault.is_certain {
      expect world.all_explanations().all(down => down.any(link => fault.suspects().has(link)))
    }
  }
}

test "rechecks decide which verdicts are confirmed and what passed again, and nothing else" (
  seed: Int,
) {
  world = World(seed)
  var rng = random.new(seed +% 1)
  stamps = world.probes.map(_ => Stamp { tick: rng.below(4), is_recheck: rng.chance(0.6) })
  (passed, failed) = (world.ids_that(:passed), world.ids_that(:failed))
  confirmed = failed.filter(id => {
    later = passed.filter(pass => stamps[pass].tick > stamps[id].tick)
    stamps[id].is_recheck
      and not later.any(pass => is_cut(world.probes[pass], world.probes[id].links))
  })

  var expected = printed_for(world, seed).0
  expect not expected.faults.any(fault => fault.is_unconfirmed)
  for edit fault in expected.faults {
    fault.is_unconfirmed = fault.is_certain and not confirmed.any(id => {
      world.uncleared().filter(link => world.probes[id].links.has(link)) == fault.suspects()
    })
  }

  expected.recovered = passed.filter(id => stamps[id].is_recheck)
  expected.has_no_failure = failed.is_empty() and expected.recovered.is_empty()
  expected.has_none_left = failed.is_empty() and not expected.recovered.is_empty()
  expect printed_for(world, seed, stamps).0 == expected
}

// Whichever links are broken, `other` could be broken in place of `one`, and these probes would
// give the same results.
fn can_stand_in(other: LinkId, one: LinkId, possible: [List<LinkId>], probes: [Probe]) -> Bool {
  possible.filter(down => down.has(one)).all(down => {
    swapped = down.map(link => if link == one { other } else { link })
    probes.all(probe => is_cut(probe, down) == is_cut(probe, swapped))
  })
}

test "the words list just the lookalikes, and just the probes that could still help" (seed: Int) {
  world = World(seed)
  (printed, prospects) = printed_for(world, seed)
  possible = world.all_explanations()
  ids: List<ProbeId> = List.filled_by(prospects.size, id => id)
  visible = ids.filter(id => prospects[id] is not :out_of_reach).map(id => world.probes[id])

  for fault in printed.faults {
    suspects = fault.suspects()
    for one in suspects {
      alike = suspects.filter(other => {
        can_stand_in(other, one, possible, visible) and can_stand_in(one, other, possible, visible)
      })

      expect fault.lookalikes.filter(links => links.has(one))
        == if alike.size > 1 { [alike] } else { [] }
    }

    helpful = ids.filter(id => {
      is_cut(world.probes[id], suspects)
        and possible.any(down => not is_cut(world.probes[id], down))
    })

    expect fault.out_of_reach == helpful.filter(id => prospects[id] is :out_of_reach)
    expect fault.unfinished == helpful.filter(id => prospects[id] is not :out_of_reach)
    expect fault.cannot_narrow == (fault.unfinished.is_empty() and not fault.is_certain)
  }
}

test "ten thousand failures through one link leave no doubt that it's the smallest explanation" {
  // Each of 100 offices in ten regions checks 100 services in ten racks, by way of link 0.
  paths: List<List<LinkId>> = List.filled_by(10_000, n => {
    (office, service) = (n / 100, n % 100)
    [1 + office, 101 + office / 10, 0, 111 + service / 10, 121 + service]
  })

  world = World.of(paths.map(path => (path, Status.failed)))
  text = describe(star(world.probes, 221), world.knowledge(world.prospects()), :brief)
  expect text.contains("Likely broken: hub~0\n")
  expect not text.contains("cut short")
}
