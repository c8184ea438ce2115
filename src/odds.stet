// How likely a probe is to pass, and how near that is to even odds.
import ./faults { Fault }
import ./topology { LinkId }

// Every smallest set of links that explains a fault is taken to be as likely as any other.
pub type Odds {
  groups: List<List<LinkId>>,  // only those that an explanation has, which may be very few
  explanations: List<List<Size>>,  // with positions in that list
  weights: List<F64>,  // by explanation, in proportion to how many sets of links it stands for
}

pub fn Odds.new(fault: Fault) -> Odds {
  var positions = Map<faults.GroupId, Size>()
  for group in fault.explanations.join([]) { _ = positions.get_or_insert(group, positions.size) }

  // The counts themselves could be too large for a float.
  logs = fault.explanations.map(
    explanation => explanation.sum(group => F64(fault.groups[group].size).ln())
  )
  largest = logs.max() else panic("a fault has an explanation")
  Odds {
    groups: positions.keys().map(group => fault.groups[group]),
    explanations: fault.explanations.map(explanation => explanation.map(group => positions[group])),
    weights: logs.map(log => (log - largest).exp()),
  }
}

// The chance that none of the fault's broken links is among these.
pub fn Odds.chance_to_avoid(self, links: [LinkId]) -> F64 {
  by_group = @groups.map(group => F64(group.count(link => not links.has(link))) / F64(group.size))
  var avoided = 0.0
  for at, explanation in @explanations {
    var weight = @weights[at]
    for group in explanation { weight *= by_group[group] }
    avoided += weight
  }

  avoided / @weights.sum()
}

// Chances that are this close only differ by how the floats were rounded.
const rounding = 1e-9

pub fn tends_to_fail(chance_to_pass: F64) -> Bool { chance_to_pass < 0.5 - rounding }

fn unevenness(chance: F64) -> F64 { (chance - 0.5).abs() }

// Sorts some chances into tiers by how near they are to even, so that rounding breaks no tie.
pub type Tiers {
  starts: List<F64>,  // the least unevenness of each tier after the first, in order
}

pub fn Tiers.new(chances: [F64]) -> Tiers {
  values = chances.map(chance => unevenness(chance)).sorted_by(value => value)
  var starts = List<F64>()
  for at in 1..values.size {
    if values[at] - values[at - 1] > rounding { starts.push(values[at]) }
  }

  Tiers { starts }
}

// The tier of one of those chances, where 0 is the nearest to even.
pub fn Tiers.of(self, chance: F64) -> Int {
  @starts.partition_point(start => start <= unevenness(chance))
}

test "chances tie if they're as near to even, but for rounding" {
  chances = [0.9, 1.0 / 3.0, 0.5, 2.0 / 3.0, 0.1, 0.1000001]
  tiers = Tiers(chances)
  expect chances.map(chance => tiers.of(chance)) == [3, 1, 0, 1, 3, 2]
}
