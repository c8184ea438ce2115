test "finds a set just when trying each would" (masks: List<u8>, path_mask: u8) {
  links: List<LinkId> = List.filled_by(8, link => link)
  var index = Index()
  for mask in masks {
    if mask != 0 {
      index.add(links.filter(link => ((Int(mask) >> link) & 1) == 1))
    }
  }

  path = links.filter(link => ((Int(path_mask) >> link) & 1) == 1)
  expect (index.find_within(path) is not none)
    == masks.any(mask => mask != 0 and (mask & path_mask) == mask)
}

test "links that share a bit of the summary aren't mistaken for each other" {
  var index = Index()
  index.add([0, 1])
  index.add([0, 65])
  expect index.find_within([0, 129]) is none
  expect index.find_within([65, 0]) == 1
}

// Links 64 apart share a bit of the summary.
fn links_of(mask: u8) -> List<LinkId> {
  links: List<LinkId> = [0, 1, 2, 3, 64, 65, 66, 128]
  List.filled_by(8, at => at).filter(at => ((mask >> at) & 1) == 1).map(at => links[at])
}

test "finds a set that lacks one link just when trying each would" (
  masks: List<u8>,
  path_mask: u8,
) {
  var index = Index(finds_near_misses: true)
  for mask in masks {
    if mask != 0 { index.add(links_of(mask)) }
  }

  expect index.has_all_but_one_on(links_of(path_mask))
    == masks.any(mask => (mask & path_mask) != 0 and (mask & ~path_mask).count_ones() == 1)
}
