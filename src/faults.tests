fn clues_of(suspects: [List<LinkId>]) -> List<Clue> {
  List.filled_by(suspects.size, probe => Clue { suspects: suspects[probe], failures: [probe] })
}

test "clues are split unless a chain of suspects joins them" {
  clues = clues_of([[1, 2], [7], [3, 4], [2, 3], [8, 9]])
  expect split(clues) == [[clues[0], clues[2], clues[3]], [clues[1]], [clues[4]]]
}

test "links that are in the same clues stand in for each other" {
  fault = explain(clues_of([[1, 2, 3], [1, 2, 4]]))
  expect fault.groups == [[1, 2], [3], [4]]
  expect fault.explanations == [[0]]
}

test "a fault can need several broken links" {
  fault = explain(clues_of([[1, 2], [2, 3, 4], [3, 4, 5]]))
  expect fault.groups == [[1], [2], [3, 4], [5]]
  expect fault.explanations == [[0, 2], [1, 2], [1, 3]]
}
