import ./test_helpers/worlds { probes_over }

test "a successful path clears its links" {
  evidence = gather(probes_over([[0, 1, 2], [0, 3]]), [:failed, :passed])
  expect evidence.clues == [Clue { suspects: [1, 2], failures: [0] }]
  expect evidence.contradictions.is_empty()
}

test "a report that never arrived neither clears nor blames" {
  missing = each(Status.unasked, :requested)
  evidence = gather(probes_over([[0, 1], [0], [2]]), [:failed, missing, missing])
  expect evidence.clues == [Clue { suspects: [0, 1], failures: [0] }]
  expect evidence.cleared_by.is_empty()
}

test "failures that a narrower one accounts for join its clue" {
  evidence =
    gather(probes_over([[0, 1, 2], [1, 3], [1], [2, 4]]), [:failed, :failed, :failed, :failed])
  expect evidence.clues
    == [Clue { suspects: [1], failures: [2, 1, 0] }, Clue { suspects: [2, 4], failures: [3] }]
}

test "a failure over cleared links is a contradiction, and the other failures are still clues" {
  evidence =
    gather(probes_over([[0, 1, 2], [0, 1], [2, 3], [3, 4]]), [:failed, :passed, :passed, :failed])
  expect evidence.contradictions == [Contradiction { failed: 0, passed: [1, 2] }]
  expect evidence.clues == [Clue { suspects: [4], failures: [3] }]
}
