// Finds the paths that cross a link, without trying them all. A path can be any list of links, such
// as a clue's suspects.
import ./topology { LinkId }

pub type Crossings { pub readonly paths: List<List<LinkId>>, by_link: Map<LinkId, List<Size>> }
  claim lists_crossings(@by_link, @paths)

spec fn positions(by_link: Map<LinkId, List<Size>>, link: LinkId) -> [Size] {
  by_link.get(link) else []
}

spec fn lists_crossings(by_link: Map<LinkId, List<Size>>, paths: [List<LinkId>]) -> Bool {
  (every link: LinkId {
    every at: Size {
      positions(by_link, link).has(at) == (at < paths.size and paths[at].has(link))
    }
  })
    and every one: LinkId {
      every other: LinkId {
        if every path in paths { path.has(one) == path.has(other) } {
          positions(by_link, one) == positions(by_link, other)
        }
      }
    }
}

pub fn Crossings.new(take paths: List<List<LinkId>>) -> Crossings {
  claim result.paths == paths

  var by_link = Map<LinkId, List<Size>>()
  for at, path in paths {
    invariant lists_crossings(by_link, paths[..at])

    note_path(edit by_link, at, path)
  }

  Crossings { paths, by_link }
}

fn note_path(edit by_link: Map<LinkId, List<Size>>, at: Size, path: [LinkId]) {
  claim every link: LinkId {
    positions(by_link, link)
      == if path.has(link) {
        positions(old by_link, link) + [at]
      } else {
        positions(old by_link, link)
      }
  }

  for link in Set.of(path) { by_link.get_or_insert(link, []).push(at) }
}

// The positions of the paths that cross the link.
pub fn Crossings.of(self, link: LinkId) -> List<Size> {
  claim every at: Size {
    result.has(at) == (at < @paths.size and @paths[at].has(link))
  }

  claim result == positions(@by_link, link)

  @by_link.get(link) else []
}

// The positions of the paths that cross any of the links, in order.
pub fn Crossings.of_any(self, links: [LinkId]) -> List<Size> {
  claim every at: Size {
    result.has(at) == (at < @paths.size and any link in links { @paths[at].has(link) })
  }

  Set.of(links.flat_map(link => @of(link))).keys().sorted()
}

// Splits the links into sets that are on just the same paths.
pub fn Crossings.unseparated(self, links: [LinkId]) -> List<List<LinkId>> {
  claim every set in result {
    set.size > 0 and every one in set {
      links.has(one) and every other in set {
        every path in @paths { path.has(one) == path.has(other) }
      }
    }
  }

  claim every one in links {
    any set in result {
      set.has(one) and every other in links {
        if every path in @paths { path.has(one) == path.has(other) } { set.has(other) }
      }
    }
  }

  links.group_by(link => @of(link)).values()
}
