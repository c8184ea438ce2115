// Splits the clues into faults that have no suspect in common, and explains each by itself. Ten
// faults with three explanations each then take thirty lines, and not 59,049.
import graph
import ./covers
import ./evidence { Clue }
import ./holders { Holders }
import ./topology { LinkId }

// A position in a Fault's `groups`.
pub type GroupId = Size

// One link of each of these groups is broken.
pub type Explanation = List<GroupId>

pub data Fault {
  clues: List<Clue>,
  groups: List<List<LinkId>>,  // the suspects, with those that are in just the same clues together
  explanations: List<Explanation>,  // the smallest ones
  quality: covers.Quality,
}

// Clues are kept together if a chain of shared suspects joins them.
pub fn split(clues: [Clue]) -> List<List<Clue>> {
  claim every cluster in result {
    every clue in cluster { clues.has(clue) }
  }

  claim every clue in clues {
    any cluster in result { cluster.has(clue) }
  }

  var joined = graph.UnionFind.new(), first_clue = Map<LinkId, Size>()
  for at, clue in clues {
    for link in clue.suspects { _ = joined.union(at, first_clue.get_or_insert(link, at)) }
  }

  labels = joined.labels(clues.size)
  clues.group_by(clue => labels[first_clue[clue.suspects[0]]]).values()
}

// A position in a Clusters' `clues`.
pub type ClusterId = Size

// The clues of each fault, before the search for its explanations.
pub type Clusters { pub readonly clues: List<List<Clue>>, by_suspect: Map<LinkId, ClusterId> }

pub fn Clusters.new(clues: [Clue]) -> Clusters {
  clusters = split(clues)
  var by_suspect = Map<LinkId, ClusterId>()
  for id, cluster in clusters {
    for link in suspects_of(cluster) { by_suspect[link] = id }
  }

  Clusters { clues: clusters, by_suspect }
}

// The cluster that suspects the link.
pub fn Clusters.of(self, link: LinkId) -> ClusterId? { @by_suspect.get(link) }

// A cluster is listed once for each of its suspects on the path.
pub fn Clusters.crossed_by(self, path: [LinkId]) -> List<ClusterId> {
  path.filter_map(link => @of(link))
}

// Whichever link of the group is the broken one, it's among the clue's suspects.
pub spec fn is_group_of(fault: Fault, group: GroupId, clue: Clue) -> Bool {
  group < fault.groups.size
    and fault.groups[group].size > 0
    and every link in fault.groups[group] { clue.suspects.has(link) }
}

pub spec fn are_twins(one: LinkId, other: LinkId, clues: [Clue]) -> Bool {
  every clue in clues { clue.suspects.has(one) == clue.suspects.has(other) }
}

// Every suspect is in a group, with all the others that are in just the same clues.
spec fn keeps_twins_together(groups: [List<LinkId>], clues: [Clue]) -> Bool {
  every clue in clues {
    every one in clue.suspects {
      any group in groups {
        group.has(one) and every other in clue.suspects {
          if are_twins(one, other, clues) { group.has(other) }
        }
      }
    }
  }
}

pub spec fn is_explained(fault: Fault) -> Bool {
  fault.explanations.size > 0
    and (every group in fault.groups {
      every link in group {
        any clue in fault.clues { clue.suspects.has(link) }
      }
    })
    and keeps_twins_together(fault.groups, fault.clues)
    and every explanation in fault.explanations {
      every clue in fault.clues {
        any group in explanation { is_group_of(fault, group, clue) }
      }
    }
}

pub fn explain(clues: [Clue]) -> Fault {
  claim result.clues == clues and is_explained(result)

  groups = group_suspects(clues)
  members = Holders(groups)
  found = covers.smallest(clues.map(clue => groups_within(clue, members)))
  Fault {
    clues,
    groups,
    explanations: found.covers.map(cover => cover.sorted()).sorted(),
    quality: found.quality,
  }
}

pub fn suspects_of(clues: [Clue]) -> List<LinkId> {
  claim every link in result {
    any clue in clues { clue.suspects.has(link) }
  }

  claim every clue in clues {
    every link in clue.suspects { result.has(link) }
  }

  var suspects = Set<LinkId>()
  for clue in clues { suspects.extend(clue.suspects) }
  suspects.keys()
}

fn group_suspects(clues: [Clue]) -> List<List<LinkId>> {
  claim every group in result {
    group.size > 0 and every link in group {
      any clue in clues { clue.suspects.has(link) }
    }
  }

  claim every clue in clues {
    every link in clue.suspects {
      any group in result {
        group.has(link) and every other in group { clue.suspects.has(other) }
      }
    }
  }

  claim keeps_twins_together(result, clues)

  Holders(clues.map(clue => clue.suspects)).unseparated(suspects_of(clues))
}

fn groups_within(clue: Clue, groups: Holders) -> List<GroupId> {
  claim every id in result {
    id < groups.sets.size and every link in groups.sets[id] { clue.suspects.has(link) }
  }

  claim if any group in groups.sets {
    group.size > 0 and every link in group { clue.suspects.has(link) }
  } {
    result.size > 0
  }

  touched = groups.of_any(clue.suspects)
  prove every id in 0..groups.sets.size {
    if groups.sets[id].size > 0 and clue.suspects.has(groups.sets[id][0]) { touched.has(id) }
  }

  touched.filter(id => groups.sets[id].all(link => clue.suspects.has(link)))
}

// The broken link, if it's the only one that could be.
pub fn Fault.certain_link(self) -> LinkId? {
  [clue] = @clues else return none
  [link] = clue.suspects else return none
  link
}
