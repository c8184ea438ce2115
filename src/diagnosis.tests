import ./test_helpers/worlds { World, probes_over }

// Every set of links that the diagnosis offers: one explanation of each fault, and one link of each
// of its groups.
fn spelled_out(diagnosis: Diagnosis) -> List<List<LinkId>> {
  var sets: List<List<LinkId>> = [[]]
  for fault in diagnosis.faults {
    sets = fault.explanations.flat_map(explanation => {
      var longer = copy sets
      for group in explanation {
        longer = longer.flat_map(set => fault.groups[group].map(link => set + [link]))
      }

      longer
    })
  }

  sets.map(set => set.sorted()).sorted()
}

test "fifty failed checks come down to one link" {
  probes = probes_over(List.filled_by(50, id => [0, id + 1]) + [[0]])
  diagnosis = diagnose(probes, List.filled(51, Status.failed))
  expect diagnosis.faults.map(fault => fault.certain_link()) == [0]
  expect diagnosis.faults[0].clues[0].failures.size == 51
  expect diagnosis.masked.size == 50
}

test "a likely link isn't a certain one" {
  diagnosis = diagnose(probes_over([[0, 1], [0, 2]]), [:failed, :failed])
  expect spelled_out(diagnosis) == [[0]]
  expect diagnosis.faults[0].certain_link() is none
}

test "with no failed report, there's nothing to blame" {
  nothing = Diagnosis { faults: [], contradictions: [], masked: [] }
  expect diagnose([], []) == nothing
  expect diagnose(probes_over([[0], [1], [2]]), [:requested, :unasked, :passed]) == nothing
}

test "it offers just the smallest explanations, as trying every set of links does" (seed: Int) {
  world = World(seed)
  expect spelled_out(diagnose(world.probes, world.statuses)) == world.smallest_explanations()
}

test "the suspects are just the links that some explanation needs" (seed: Int) {
  world = World(seed)
  suspects = diagnose(world.probes, world.statuses).faults.flat_map(fault => fault.groups.join([]))
  expect suspects.sorted() == Set.of(world.minimal_explanations().join([])).keys().sorted()
}
