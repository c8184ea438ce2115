// Finds which of many sets of links lies wholly on a path, without trying them all. When a core
// link dies, there can be a set for each of thousands of failed checks.
import ./topology { LinkId }

pub type Index {
  pub readonly sets: List<List<LinkId>>,
  summaries: List<u64>,  // by set. They rule out most paths without a look at the set.
  filed_under: Map<LinkId, List<Size>>,  // Each set's position is filed under one of its links.
}
  claim @summaries.size == @sets.size
    and every at in 0..@sets.size { sums_up(@summaries[at], @sets[at]) }
  claim every _, positions in @filed_under {
    every at in positions { at < @sets.size }
  }
  claim every at in 0..@sets.size {
    any link in @sets[at] {
      @filed_under.get(link) is some(positions) and positions.has(at)
    }
  }

fn bit_of(link: LinkId) -> u64 { u64(1) << (link % 64) }

fn is_within(bits: u64, mask: u64) -> Bool { (bits & ~mask) == 0 }

// It has the bit of each of these links, and no other.
spec fn sums_up(summary: u64, links: [LinkId]) -> Bool {
  every mask: u64 {
    is_within(summary, mask) == every link in links { is_within(bit_of(link), mask) }
  }
}

fn summarize(links: [LinkId]) -> u64 {
  claim sums_up(result, links)

  var summary: u64 = 0
  for link in links { summary |= bit_of(link) }

  summary
}

pub fn Index.new() -> Index {
  claim result.sets.size == 0

  Index { sets: [], summaries: [], filed_under: Map() }
}

pub fn Index.add(edit self, set: [LinkId]) {
  claim @sets == old @sets + [set]

  // Any of its links would do, and the least used keeps the searches short.
  link = set.min_by(link => @filed_under.get(link)?.size else 0) else panic("a set has a link")
  @filed_under.get_or_insert(link, []).push(@sets.size)
  @summaries.push(summarize(set))
  @sets.push(set)
}

// The position of a set that has no link outside the path.
pub fn Index.find_within(self, path: [LinkId]) -> Size? {
  claim if result is some(at) {
    at < @sets.size and every link in @sets[at] { path.has(link) }
  }

  claim if result is none {
    every set in @sets {
      any link in set { not path.has(link) }
    }
  }

  mask = summarize(path)
  prove every at in 0..@sets.size {
    is_within(@summaries[at], mask) or any link in @sets[at] { not path.has(link) }
  }

  for key in path {
    positions = @filed_under.get(key) else continue
    found = positions.first_where(at => {
      is_within(@summaries[at], mask) and @sets[at].all(link => path.has(link))
    })

    if found is some(at) { return at }
  }

  none
}

// The same, for the sets that lie on a path but for one of their links.
pub type NearIndex {
  sets: List<List<LinkId>> = [],
  summaries: List<u64> = [],
  filed_under: Map<LinkId, List<Size>> = Map(),  // under two links, as the path may lack either
}

pub fn NearIndex.new() -> NearIndex { NearIndex {} }

pub fn NearIndex.add(edit self, set: [LinkId]) {
  for link in set.sorted_by(link => @filed_under.get(link)?.size else 0).first_items(2) {
    @filed_under.get_or_insert(link, []).push(@sets.size)
  }

  @summaries.push(summarize(set))
  @sets.push(set)
}

// Whether the path crosses one of the sets, and leaves out just one of its links.
pub fn NearIndex.has_all_but_one_on(self, path: [LinkId]) -> Bool {
  mask = summarize(path)
  path.any(
    key => @filed_under.get(key) is some(positions) and positions.any(at => {
      (@summaries[at] & ~mask).count_ones() <= 1
        and @sets[at].count(link => not path.has(link)) == 1
    })
  )
}

test "finds a set just when trying each would" (masks: List<u8>, path_mask: u8) {
  links: List<LinkId> = List.filled_by(8, link => link)
  var index = Index()
  for mask in masks {
    if mask != 0 {
      index.add(links.filter(link => ((Int(mask) >> link) & 1) == 1))
    }
  }

  path = links.filter(link => ((Int(path_mask) >> link) & 1) == 1)
  expect (index.find_within(path) is not none)
    == masks.any(mask => mask != 0 and (mask & path_mask) == mask)
}

test "links that share a bit of the summary aren't mistaken for each other" {
  var index = Index()
  index.add([0, 1])
  index.add([0, 65])
  expect index.find_within([0, 129]) is none
  expect index.find_within([65, 0]) == 1
}

// Links 64 apart share a bit of the summary.
fn links_of(mask: u8) -> List<LinkId> {
  links: List<LinkId> = [0, 1, 2, 3, 64, 65, 66, 128]
  List.filled_by(8, at => at).filter(at => ((mask >> at) & 1) == 1).map(at => links[at])
}

test "finds a set that lacks one link just when trying each would" (
  masks: List<u8>,
  path_mask: u8,
) {
  var index = NearIndex()
  for mask in masks { index.add(links_of(mask)) }
  expect index.has_all_but_one_on(links_of(path_mask))
    == masks.any(mask => (mask & path_mask) != 0 and (mask & ~path_mask).count_ones() == 1)
}
