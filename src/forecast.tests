import ./ledger { Status }
import ./test_helpers/worlds { probes_over }

// Link 0 would explain all three failures, and link 9 has been cleared. The only spare probe has
// this path.
fn outlook(path: List<LinkId>) -> Outlook {
  probes = probes_over([[0, 1, 2], [0, 1, 3, 4], [0, 5, 6], [9], path])
  found = evidence.gather(probes, [Status.failed, :failed, :failed, :passed, :unasked])
  var in_reach = List<read Probe>()
  in_reach.push(probes[4])
  Forecast(found, [faults.explain(found.clues)], in_reach).outlook_after(probes[4])
}

test "a probe that should pass leaves the rest of the best clue that it crosses" {
  expect outlook([1]) == (1, 2)
  expect outlook([3]) == (2, 3)
  expect outlook([5, 6]) == (0, 1)
}

test "a probe that should fail leaves its own links that aren't cleared" {
  expect outlook([9, 0]) == (0, 1)
  expect outlook([8, 0]) == (1, 2)
}
