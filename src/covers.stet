// Finds the smallest covers of some sets. A cover has at least one item of every set, so if the
// sets are the suspects of failed probes, it's an explanation of them all.
import ./holders { Holders }

// The problem is NP-hard, and an agent has to answer within its round. So after looking at this
// many items, the search settles for what it has, and says so.
const default_effort = 200_000

pub type Quality =
  | all_smallest   // These are the smallest covers, and there are no others.
  | some_smallest  // These are as small as any, but there may be others.
  | greedy         // This cover has no item to spare, but there may be a smaller one.

pub data Found { covers: List<List<Size>>, quality: Quality }

pub spec fn hits(cover: [Size], set: [Size]) -> Bool {
  any item in cover { set.has(item) }
}

pub spec fn is_drawn_from(cover: [Size], sets: [List<Size>]) -> Bool {
  every item in cover {
    any set in sets { set.has(item) }
  }
}

pub spec fn is_cover(cover: [Size], sets: [List<Size>]) -> Bool {
  is_drawn_from(cover, sets) and every set in sets { hits(cover, set) }
}

pub fn smallest(sets: [List<Size>], effort: Size = default_effort) -> Found {
  proved require every set in sets { set.size > 0 }
  claim result.covers.size > 0
  claim every cover in result.covers { is_cover(cover, sets) }

  // However many sets there are, an item that covers them all is offered, with no doubt about it.
  claim every item: Size {
    if sets.size > 0 and every set in sets { set.has(item) } {
      result.quality is :all_smallest
        and result.covers.has([item])
        and every cover in result.covers { cover.size == 1 }
    }
  }

  // One dead link is the usual case, and looking for it is quick enough to need no budget.
  if sets.first() is some(first) {
    common = first.filter(item => sets.all(set => set.has(item)))
    if not common.is_empty() {
      return Found { covers: common.map(item => [item]), quality: :all_smallest }
    }
  }

  var effort_left: Int = effort, size = disjoint_count(sets)
  while effort_left >= 0 {
    covers = covers_up_to(size, sets, edit effort_left)
    if not covers.is_empty() {
      return Found {
        covers,
        quality: if effort_left >= 0 { :all_smallest } else { :some_smallest },
      }
    }

    size += 1
  }

  Found { covers: [without_spares(greedy_cover(sets), sets)], quality: :greedy }
}

// Makes `effort_left` negative if it had to stop early.
fn covers_up_to(size: Int, sets: [List<Size>], edit effort_left: Int) -> List<List<Size>> {
  claim every cover in result { is_cover(cover, sets) }

  narrowest = sets.min_by(set => set.size) else return [[]]
  effort_left -= sets.sum(set => set.size)
  if effort_left < 0 or disjoint_count(sets) > size { return [] }

  // Once the covers with an item have been found, it's struck out, so that none is found twice.
  var found = List<List<Size>>(), struck_out = List<Size>()
  for item in narrowest {
    invariant every cover in found { is_cover(cover, sets) }

    if effort_left < 0 { break }
    for cover in covers_up_to(size - 1, left_after(item, sets, struck_out), edit effort_left) {
      found.push(cover + [item])
    }

    struck_out.push(item)
  }

  found
}

// The sets that `item` misses, without the items that are struck out.
fn left_after(item: Size, sets: [List<Size>], struck_out: [Size]) -> List<List<Size>> {
  claim every left in result {
    any set in sets {
      every kept in left { set.has(kept) }
    }
  }

  claim every set in sets {
    set.has(item) or any left in result {
      every kept in left { set.has(kept) }
    }
  }

  var left = List<List<Size>>()
  for set in sets {
    if not set.has(item) { left.push(set.filter(other => not struck_out.has(other))) }
  }

  left
}

// Counts some sets that have nothing in common. No cover can be smaller than that.
fn disjoint_count(sets: [List<Size>]) -> Int {
  var used = Set<Size>(), count = 0
  for set in sets {
    if set.any(item => used.has(item)) { continue }
    used.extend(set)
    count += 1
  }

  count
}

// Covers each set that's still open with its most widespread item.
fn greedy_cover(sets: [List<Size>]) -> List<Size> {
  claim is_cover(result, sets)

  var spread = Map<Size, Int>()
  for set in sets {
    for item in set { spread.increment(item) }
  }

  var cover = Set<Size>()
  for at, set in sets {
    invariant is_drawn_from(cover.keys(), sets)
      and every done in sets[..at] { hits(cover.keys(), done) }

    if set.any(item => cover.has(item)) { continue }
    cover.add(set.max_by(item => spread[item]) else panic("no set is empty"))
  }

  cover.keys()
}

fn without_spares(cover: [Size], sets: [List<Size>]) -> List<Size> {
  claim if is_cover(cover, sets) { is_cover(result, sets) }

  by_item = Holders(sets)
  var kept = Set.of(cover)
  for spare in cover {
    invariant every item in kept { cover.has(item) }
    invariant every set in sets {
      if hits(cover, set) {
        any item in set { kept.has(item) }
      }
    }

    if by_item.of(spare).all(at => sets[at].any(item => item != spare and kept.has(item))) {
      _ = kept.swap_remove(spare)
    }
  }

  kept.keys()
}
