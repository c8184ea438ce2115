import ./topology { Link, LinkId }
import ./worlds { probes_over }

// Link n is named hub~n, and probe n is named pn. Unasked probes have the given prospect.
fn lines_for(results: [(List<LinkId>, Status)], unasked: Prospect = :available) -> List<Text> {
  topology = Topology {
    sites: List.filled_by(200, site => "{site}") + ["hub"],
    links: List.filled_by(200, site => Link { from: 200, to: site }),
    probes: probes_over(results.map(result => result.0)),
  }

  prospects = results.map(result => match result.1 {
    :unasked => unasked
    :requested => :out_of_reach
    :passed | :failed => :reported
  })

  describe(topology, results.map(result => result.1), prospects, :full)
    .lines()
    .map(line => "{line.trim()}")
}

test "missing reports are named, and aren't failures" {
  expect lines_for([([0], :passed), ([1], :requested), ([2], :unasked)]) == [
    "Reports: 1 passed, 0 failed, 1 never arrived",
    "No failure was reported.",
    "Never arrived, so not counted: p1",
  ]
}

test "a broken link, a link behind it and a contradiction" {
  expect lines_for([([0, 1], :failed), ([0], :failed), ([2], :failed), ([2, 3], :passed)]) == [
    "Reports: 1 passed, 3 failed, 0 never arrived",
    "Broken: hub~0",
    "Explains 2 failures: p0, p1",
    "Contradiction: p2 failed, but all its links are on paths that passed: p3",
    "Not cleared, but not needed to explain a failure: hub~1",
  ]
}

test "it says why a probe that would help has no report" {
  results: List<(List<LinkId>, Status)> = [([0, 1, 2], :failed), ([0], :unasked)]
  expect lines_for(results, :out_of_reach)[1..] == [
    "Broken: at least one of hub~0, hub~1, hub~2",
    "Explains 1 failure: p0",
    "No available probe can tell apart: hub~0, hub~1, hub~2",
    "Could narrow it down, but out of reach: p1",
  ]
  expect lines_for(results, :available)[3..] == [
    "No available probe can tell apart: hub~1, hub~2",
    "Could narrow it down, but the round ended first: p1",
  ]
}

test "the smallest explanation is likely, and the other suspects are named" {
  expect lines_for([([0, 1], :failed), ([0, 2], :failed)])[1..] == [
    "Likely broken: hub~0",
    "Other suspects: hub~1, hub~2",
    "Explains 2 failures: p0, p1",
    "No available probe can narrow this down.",
  ]
}

test "rival explanations are spelled out" {
  expect lines_for([([1, 2], :failed), ([2, 3, 4], :failed), ([3, 4, 5], :failed)])[1..4] == [
    "Likely broken: hub~1 and (hub~3 or hub~4)",
    "Or: hub~2 and (hub~3 or hub~4)",
    "Or: hub~2 and hub~5",
  ]
}

// Each pair of neighbors in a ring of links has failed. An odd ring has as many smallest
// explanations as it has links.
fn ring(size: Int) -> List<(List<LinkId>, Status)> {
  List.filled_by(size, at => ([at, (at + 1) % size], :failed))
}

test "a long list of explanations is counted, and a search that was cut short is owned up to" {
  expect lines_for(ring(7))[6] == "Or 2 other explanations of the same size."
  expect lines_for(ring(199))
    .has("The search was cut short, so there may be more of the same size.")
}

test "a tangle that's too hard to search still gets an explanation, with a warning" {
  var tangle = List<(List<LinkId>, Status)>()
  for one in 0..40 {
    for other in 0..one { tangle.push(([other, one], :failed)) }
  }

  lines = lines_for(tangle)
  expect lines[1].starts_with("Likely broken: ")
  expect lines.has("The search was cut short, so there may be a smaller explanation.")
}
