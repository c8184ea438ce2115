import ./diagnosis
import ./knowledge { Prospect }
import ./test_helpers/worlds { World, after_failures, is_cut }

// The first probes have failed, and the last has this prospect. Returns the first fault's doubts.
fn doubts_after(failed: [List<LinkId>], last: List<LinkId>, prospect: Prospect) -> Doubts {
  (world, prospects) = after_failures(failed, [(last, prospect)])
  found = diagnosis.diagnose(world.probes, world.statuses).faults
  doubts_of(found[0], found, world.knowledge(prospects))
}

fn doubts_of(fault: Fault, found: [Fault], known: Knowledge) -> Doubts {
  clues = found.flat_map(each_fault => each_fault.clues)
  Survey(known, clues).doubts_about(fault)
}

test "links that every probe crosses together look alike" {
  expect doubts_after([[0, 1]], [0, 1, 2], :available)
    == Doubts { lookalikes: [[0, 1]], untried: [] }
}

test "a probe that's still to come can tell some links apart" {
  expect doubts_after([[0, 1, 2]], [1], each(Prospect.available, :awaited))
    == Doubts { lookalikes: [[0, 2]], untried: [1] }
}

test "a probe that's out of reach can't, but it's named" {
  expect doubts_after([[0, 1, 2]], [1], :out_of_reach)
    == Doubts { lookalikes: [[0, 1, 2]], untried: [1] }
}

test "a probe that another fault would fail anyway can't" {
  expect doubts_after([[0, 1], [5, 6]], [1, 5, 6], :available)
    == Doubts { lookalikes: [[0, 1]], untried: [] }
}

test "swapping a broken link for a lookalike changes no result that the agent could get" (
  seed: Int,
) {
  world = World(seed)
  found = diagnosis.diagnose(world.probes, world.statuses).faults
  prospects = world.prospects()
  visible = world.ids().filter(id => prospects[id] is not :out_of_reach)
  explanations = world.minimal_explanations()

  for fault in found {
    for links in doubts_of(fault, found, world.knowledge(prospects)).lookalikes {
      for down in explanations.filter(down => down.has(links[0])) {
        for stand_in in links {
          swapped = down.map(link => if link == links[0] { stand_in } else { link })
          expect explanations.has(swapped.sorted())
          expect visible.all(
            id => is_cut(world.probes[id], down) == is_cut(world.probes[id], swapped)
          )
        }
      }
    }
  }
}
