// Finds which of many sets of links lies wholly on a path, without trying them all. When a core
// link dies, there can be a set for each of thousands of failed checks.
import ./topology { LinkId }

pub type Index {
  pub readonly sets: List<List<LinkId>>,
  filed_under: Map<LinkId, List<Size>>,  // Each set's position is filed under one of its links.
}
  claim every _, positions in @filed_under {
    every at in positions { at < @sets.size }
  }
  claim every at in 0..@sets.size {
    any link in @sets[at] {
      @filed_under.get(link) is some(positions) and positions.has(at)
    }
  }

pub fn Index.new() -> Index {
  claim result.sets.size == 0

  Index { sets: [], filed_under: Map() }
}

pub fn Index.add(edit self, set: [LinkId]) {
  claim @sets == old @sets + [set]

  // Any of its links would do, and the least used keeps the searches short.
  link = set.min_by(link => @filed_under.get(link)?.size else 0) else panic("a set has a link")
  @filed_under.get_or_insert(link, []).push(@sets.size)
  @sets.push(set)
}

// The position of a set that has no link outside the path.
pub fn Index.find_within(self, path: [LinkId]) -> Size? {
  claim if result is some(at) {
    at < @sets.size and every link in @sets[at] { path.has(link) }
  }

  claim if result is none {
    every set in @sets {
      any link in set { not path.has(link) }
    }
  }

  for key in path {
    positions = @filed_under.get(key) else continue
    if positions.first_where(at => @sets[at].all(link => path.has(link))) is some(at) { return at }
  }

  none
}

test "finds a set just when trying each would" (masks: List<u8>, path_mask: u8) {
  links: List<LinkId> = List.filled_by(8, link => link)
  var index = Index()
  for mask in masks {
    if mask != 0 {
      index.add(links.filter(link => ((Int(mask) >> link) & 1) == 1))
    }
  }

  path = links.filter(link => ((Int(path_mask) >> link) & 1) == 1)
  expect (index.find_within(path) is not none)
    == masks.any(mask => mask != 0 and (mask & path_mask) == mask)
}
