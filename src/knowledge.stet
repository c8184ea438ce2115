// What an agent has to go on, when it plans or gives its diagnosis.

// Whether an agent can hope for a probe's report.
pub type Prospect =
  | available  // It hasn't been asked for, and its owner seems to be answering.
  | awaited    // Its report, or first word from its owner, is expected and isn't overdue.
  | out_of_reach
  | reported
