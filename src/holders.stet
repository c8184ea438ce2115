// Finds which of many sets hold an item, without trying them all. The items are ids of any kind,
// such as the links of paths, or the groups of suspects in clues.

pub type Holders { pub readonly sets: List<List<Size>>, by_item: Map<Size, List<Size>> }
  claim lists_holders(@by_item, @sets)

spec fn positions(by_item: Map<Size, List<Size>>, item: Size) -> [Size] {
  by_item.get(item) else []
}

spec fn lists_holders(by_item: Map<Size, List<Size>>, sets: [List<Size>]) -> Bool {
  (every item: Size {
    every at: Size {
      positions(by_item, item).has(at) == (at < sets.size and sets[at].has(item))
    }
  })
    and every one: Size {
      every other: Size {
        if every set in sets { set.has(one) == set.has(other) } {
          positions(by_item, one) == positions(by_item, other)
        }
      }
    }
}

pub fn Holders.new(take sets: List<List<Size>>) -> Holders {
  claim result.sets == sets

  var by_item = Map<Size, List<Size>>()
  for at, set in sets {
    invariant lists_holders(by_item, sets[..at])

    note_set(edit by_item, at, set)
  }

  Holders { sets, by_item }
}

fn note_set(edit by_item: Map<Size, List<Size>>, at: Size, set: [Size]) {
  claim every item: Size {
    positions(by_item, item)
      == if set.has(item) {
        positions(old by_item, item) + [at]
      } else {
        positions(old by_item, item)
      }
  }

  for item in Set.of(set) { by_item.get_or_insert(item, []).push(at) }
}

// The positions of the sets that hold the item.
pub fn Holders.of(self, item: Size) -> List<Size> {
  claim every at: Size { result.has(at) == (at < @sets.size and @sets[at].has(item)) }
  claim result == positions(@by_item, item)

  @by_item.get(item) else []
}

// The positions of the sets that hold any of the items, in order.
pub fn Holders.of_any(self, items: [Size]) -> List<Size> {
  claim every at: Size {
    result.has(at) == (at < @sets.size and any item in items { @sets[at].has(item) })
  }

  Set.of(items.flat_map(item => @of(item))).keys().sorted()
}

// Splits the items into classes that are in just the same sets.
pub fn Holders.unseparated(self, items: [Size]) -> List<List<Size>> {
  claim every class in result {
    class.size > 0 and every one in class {
      items.has(one) and every other in class {
        every set in @sets { set.has(one) == set.has(other) }
      }
    }
  }

  claim every one in items {
    any class in result {
      class.has(one) and every other in items {
        if every set in @sets { set.has(one) == set.has(other) } { class.has(other) }
      }
    }
  }

  items.group_by(item => @of(item)).values()
}
