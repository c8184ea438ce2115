import random

const item_count = 9

fn random_sets(seed: Int) -> List<List<Size>> {
  var rng = random.new(seed)
  items: List<Size> = List.filled_by(item_count, item => item)
  List.filled_by(rng.below(10), _ => rng.sample(items, rng.between(1, 4)))
}

fn covers_all(cover: [Size], sets: [List<Size>]) -> Bool {
  sets.all(set => set.any(item => cover.has(item)))
}

// Tries every subset of the items.
fn model_smallest(sets: [List<Size>]) -> List<List<Size>> {
  items: List<Size> = List.filled_by(item_count, item => item)
  subsets = List.filled_by(1 << item_count, mask => items.filter(item => ((mask >> item) & 1) == 1))
  covers = subsets.filter(subset => covers_all(subset, sets))
  least = covers.map(cover => cover.size).min() else panic("all the items are a cover")
  covers.filter(cover => cover.size == least).sorted()
}

fn in_order(found: Found) -> List<List<Size>> { found.covers.map(cover => cover.sorted()).sorted() }

test "one shared item beats two separate ones" {
  expect smallest([[1, 2], [1, 3]]) == Found { covers: [[1]], quality: :all_smallest }
}

test "a triangle has three smallest covers" {
  expect in_order(smallest([[1, 2], [2, 3], [1, 3]])) == [[1, 2], [1, 3], [2, 3]]
}

test "finds each smallest cover once, as trying every subset does" (seed: Int) {
  sets = random_sets(seed)
  found = smallest(sets)
  expect found.quality == :all_smallest
  expect in_order(found) == model_smallest(sets)
}

test "a search that's cut short says no more than it knows" (seed: Int) {
  sets = random_sets(seed)
  expected = model_smallest(sets)
  for effort in 0..256 {
    found = smallest(sets, effort)
    match found.quality {
      :all_smallest => expect in_order(found) == expected
      :some_smallest => expect in_order(found).all(cover => expected.has(cover))
      :greedy => {
        cover = found.covers[0]
        expect covers_all(cover, sets)
        expect cover.all(spare => not covers_all(cover.filter(item => item != spare), sets))
      }
    }
  }
}

test "a long chain of overlapping sets is solved exactly" {
  chain: List<List<Size>> = List.filled_by(80, at => [at, at + 1])
  found = smallest(chain)
  expect found.quality == :all_smallest and found.covers.size == 1 and found.covers[0].size == 40
}
