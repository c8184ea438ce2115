// Finds which of many sets of links lies on a path, wholly or but for one link, without trying them
// all. When a core link dies, there can be a set for each of thousands of failed checks.
import ./topology { LinkId }

pub type Index {
  pub readonly sets: List<List<LinkId>>,
  summaries: List<u64>,  // by set. They rule out most paths without a look at the set.
  filed_under: Map<LinkId, List<Size>>,  // Each set's position is filed under one of its links,
  finds_near_misses: Bool,  // and with this under a second, since the path may lack the first.
}
  claim @summaries.size == @sets.size
    and every at in 0..@sets.size { sums_up(@summaries[at], @sets[at]) }
  claim every _, positions in @filed_under {
    every at in positions { at < @sets.size }
  }
  claim every at in 0..@sets.size {
    any link in @sets[at] {
      @filed_under.get(link) is some(positions) and positions.has(at)
    }
  }

fn bit_of(link: LinkId) -> u64 { u64(1) << (link % 64) }

fn is_within(bits: u64, mask: u64) -> Bool { (bits & ~mask) == 0 }

// It has the bit of each of these links, and no other.
spec fn sums_up(summary: u64, links: [LinkId]) -> Bool {
  every mask: u64 {
    is_within(summary, mask) == every link in links { is_within(bit_of(link), mask) }
  }
}

fn summarize(links: [LinkId]) -> u64 {
  claim sums_up(result, links)

  var summary: u64 = 0
  for link in links { summary |= bit_of(link) }

  summary
}

pub fn Index.new(finds_near_misses: Bool = false) -> Index {
  claim result.sets.size == 0

  Index { sets: [], summaries: [], filed_under: Map(), finds_near_misses }
}

pub fn Index.add(edit self, set: [LinkId]) {
  claim @sets == old @sets + [set]

  first = least_used(set, @filed_under) else panic("a set has a link")
  @filed_under.get_or_insert(first, []).push(@sets.size)
  if @finds_near_misses
      and least_used(set.filter(link => link != first), @filed_under) is some(second) {
    @filed_under.get_or_insert(second, []).push(@sets.size)
  }

  @summaries.push(summarize(set))
  @sets.push(set)
}

// Any link would do to file a set under, and this one keeps the searches short.
fn least_used(links: [LinkId], filed_under: Map<LinkId, List<Size>>) -> LinkId? {
  links.min_by(link => filed_under.get(link)?.size else 0)
}

// The position of a set that has no link outside the path.
pub fn Index.find_within(self, path: [LinkId]) -> Size? {
  claim if result is some(at) {
    at < @sets.size and every link in @sets[at] { path.has(link) }
  }

  claim if result is none {
    every set in @sets {
      any link in set { not path.has(link) }
    }
  }

  mask = summarize(path)
  prove every at in 0..@sets.size {
    is_within(@summaries[at], mask) or any link in @sets[at] { not path.has(link) }
  }

  for key in path {
    positions = @filed_under.get(key) else continue
    found = positions.first_where(at => {
      is_within(@summaries[at], mask) and @sets[at].all(link => path.has(link))
    })

    if found is some(at) { return at }
  }

  none
}

// Whether the path crosses one of the sets, and leaves out just one of its links.
pub fn Index.has_all_but_one_on(self, path: [LinkId]) -> Bool {
  require @finds_near_misses

  mask = summarize(path)
  path.any(
    key => @filed_under.get(key) is some(positions) and positions.any(at => {
      (@summaries[at] & ~mask).count_ones() <= 1
        and @sets[at].count(link => not path.has(link)) == 1
    })
  )
}
