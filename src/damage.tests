import ./test_helpers/worlds { probes_over }

test "an outage includes its first tick, but not the one that it lasts until" {
  conditions = Conditions { outages: [Outage { trouble: :down(0), from: 2, until: 4 }] }
  expect List.filled_by(5, now => conditions.at(now).is_down(0))
    == [false, false, true, true, false]
}

test "a probe fails if one of its links is down, or if it's blocked" {
  topology = Topology { probes: probes_over([[0, 1], [1], [2]]) }
  damage =
    Conditions { outages: [Outage { trouble: :down(0) }, Outage { trouble: :blocked(2) }] }.at(0)
  expect List.filled_by(3, probe => damage.lets_pass(topology, probe)) == [false, true, false]
}
