import ./faults
import ./test_helpers/worlds { World, is_cut, splits }

test "a probe is telling just when two explanations disagree about its result" (seed: Int) {
  world = World(seed)
  explanations = world.minimal_explanations()
  clues = evidence.gather(world.probes, world.statuses).clues
  telling = telling_probes(world.ids(), world.probes, faults.suspects_of(clues), clues)
  for id, probe in world.probes { expect telling.has(id) == (splits(probe, explanations) > 0) }
}

test "there are options just when an available probe crosses an uncleared link of a failed path" (
  seed: Int,
) {
  world = World(seed)
  failed = world.ids_that(:failed)
  doubted = world.uncleared().filter(link => failed.any(id => is_cut(world.probes[id], [link])))
  expect has_options(world.probes, world.statuses, world.prospects())
    == world.ids_that(:unasked).any(id => is_cut(world.probes[id], doubted))
}
