// Helpers for tests.
import ./topology { LinkId, Probe }

pub fn probes_over(paths: [List<LinkId>]) -> List<Probe> {
  List.filled_by(paths.size, id => Probe { name: "p{id}", owner: 0, links: paths[id], is_routine: false })
}
