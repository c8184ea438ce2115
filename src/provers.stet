// Finds the probes that win a tie because they could prove a link broken.
import ./evidence { Evidence }
import ./faults { Clusters }
import ./ranking { Candidate }
import ./subsets
import ./topology { LinkId, Probe, ProbeId }

// A long shot's proof needs a result that no smallest explanation gives.
type Promise = could_prove | long_shot | cannot_prove

// `likely` has the links that are in a smallest explanation.
pub fn find(
  candidates: [Candidate],
  probes: [Probe],
  found: Evidence,
  likely: Set<LinkId>,
  clusters: Clusters,
) -> Set<ProbeId> {
  suspects = evidence.index_clues(found.clues, finds_near_misses: true)
  var proving = Set<ProbeId>(), long_shots = List<read Candidate>()
  for candidate in candidates {
    path = probes[candidate.probe].links
    match promise_of(path, candidate.chance_to_pass, found, likely, suspects) {
      :could_prove => proving.add(candidate.probe)
      :long_shot => long_shots.push(candidate)
      :cannot_prove => {}
    }
  }

  proving.extend(worth_trying(long_shots, clusters))
  proving
}

// A result proves a link broken if it leaves some failure with just that suspect. That's either the
// probe's own failure, or one whose other suspects it clears.
fn promise_of(
  path: [LinkId],
  chance_to_pass: F64,
  found: Evidence,
  likely: Set<LinkId>,
  suspects: subsets.Index,
) -> Promise {
  uncleared = path.filter(link => not found.cleared_by.has(link))
  if uncleared is [link] and likely.has(link) { return :could_prove }
  if suspects.has_all_but_one_on(path) {
    return if chance_to_pass > 0.0 { :could_prove } else { :long_shot }
  }

  if uncleared.size == 1 { :long_shot } else { :cannot_prove }
}

// A fault's long shots only come first if there's no more than a path's worth of them, or fifty
// offices would each try their own link before any tried the one that they share.
fn worth_trying(long_shots: [read Candidate], clusters: Clusters) -> List<ProbeId> {
  var room: List<Int> = clusters.clues.map(
    clues => clues.map(clue => clue.suspects.size).max() else panic("a fault has a clue")
  )
  for shot in long_shots {
    for id in shot.crossed { room[id] -= 1 }
  }

  long_shots.filter(shot => shot.crossed.any(id => room[id] >= 0)).map(shot => shot.probe)
}
