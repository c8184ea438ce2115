import random

fn clues_of(suspects: [List<LinkId>]) -> List<Clue> {
  List.filled_by(suspects.size, probe => Clue { suspects: suspects[probe], failures: [probe] })
}

test "clues are split unless a chain of suspects joins them" {
  clues = clues_of([[1, 2], [7], [3, 4], [2, 3], [8, 9]])
  expect split(clues) == [[clues[0], clues[2], clues[3]], [clues[1]], [clues[4]]]
}

test "however long the clues are, two faults share no suspect and one fault has no gap" (
  seed: Int,
) {
  var rng = random.new(seed)
  links: List<LinkId> = List.filled_by(200, link => link)
  clues = clues_of(List.filled_by(10, _ => rng.sample(links, rng.between(1, 16))))
  for cluster in split(clues) {
    var joined: List<Clue> = [cluster[0]]
    for _ in clues {
      joined = clues.filter(clue => {
        joined.any(other => clue.suspects.any(link => other.suspects.has(link)))
      })
    }

    expect cluster == joined
  }
}

test "links that are in the same clues stand in for each other" {
  fault = explain(clues_of([[1, 2, 3], [1, 2, 4]]))
  expect fault.groups == [[1, 2], [3], [4]]
  expect fault.explanations == [[0]]
}

test "a fault can need several broken links" {
  fault = explain(clues_of([[1, 2], [2, 3, 4], [3, 4, 5]]))
  expect fault.groups == [[1], [2], [3, 4], [5]]
  expect fault.explanations == [[0, 2], [1, 2], [1, 3]]
}
