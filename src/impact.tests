const home = 9

fn probe_to(end: SiteId, is_routine: Bool = true) -> Probe {
  Probe { name: "p", owner: 0, links: [0], start: home, end, is_routine }
}

// How site 0 is listed, when its checks stand like this.
fn standing(checks: [Status]) -> Str {
  found = assess(checks.map(_ => probe_to(0)), checks)
  match (found.out, found.partly_out, found.maybe_out) {
    ([], [], []) => "neither"
    ([0], [], []) => "out"
    ([], [0], []) => "partly"
    ([], [], [0]) => "maybe"
    else => "wrong"
  }
}

test standing {
  []                             => "neither"
  [:passed, :passed]             => "neither"
  [:failed, :failed]             => "out"
  [:failed, :passed]             => "partly"
  [:passed, :failed]             => "partly"
  [:requested]                   => "neither"
  [:passed, :requested]          => "neither"
  [:failed, :requested]          => "maybe"
  [:failed, :requested, :passed] => "partly"
}

test "a spare probe counts neither for a site nor against it" {
  probes = [probe_to(0), probe_to(1), probe_to(each(0..3), is_routine: false)]
  expect assess(probes, [:failed, :passed, each(Status.all)])
    == Impact { out: [0], partly_out: [], maybe_out: [] }
}

test "a check that ends where it starts changes nothing, whatever its status and the others'" (
  others: List<Status>,
) {
  visits = others.map(_ => Probe { ..probe_to(home), start: 0 })
  expect assess(visits + [probe_to(home)], others + [each(Status.all)]) == assess(visits, others)
}

test "sites are listed once each, in their own order and not that of their checks" {
  ends: List<SiteId> = [5, 4, 3, 2, 1, 0, 3, 2, 0, 5, 4]
  statuses = List.filled(7, Status.failed) + [:passed, :passed, :requested, :requested]
  expect assess(ends.map(end => probe_to(end)), statuses)
    == Impact { out: [1, 3], partly_out: [0, 2], maybe_out: [4, 5] }
}
