// The rules that each agent follows. An agent sees the map, its own probes' results, the gossip
// that reaches it, its own clock and the round's tick. It never sees the damage or another agent's
// state.
//
// In each tick that it's running, its host passes it the gossip that arrived, moves its clock on,
// runs its due probes and rechecks, lets it plan, and sends its ledger to its next peers.
import random
import ./damage { Tick }
import ./knowledge { Knowledge, Prospect }
import ./ledger { Interval, Ledger, Stamp, Status, same_results }
import ./planner
import ./plans { Plans }
import ./shortlist
import ./topology { AgentId, ProbeId, Topology }

// How many peers an agent gossips to in a tick.
const fanout = 3

// How many ticks an agent waits for a report, or for first word of a peer, before it plans without
// it. That's about the time that news takes to cross a hundred agents and come back. A report that
// comes later is still used.
const patience = 15

// An agent starts afresh in each round.
pub type Agent {
  pub readonly id: AgentId,
  pub readonly ledger: Ledger,
  now: Int = -1,  // 0 in its first tick. Time that it spends stopped isn't time spent waiting.
  peers: Deque<AgentId>,  // The one that has gone longest without gossip is first.
  deadlines: Map<ProbeId, Int> = Map(),  // for the requests that it's waiting on
  next_plan: Int? = 0,  // Planning again is pointless until there's news, or a deadline passes.
}

pub fn Agent.new(
  topology: Topology,
  id: AgentId,
  round: Int,
  recheck: Interval?,
  edit rng: random.Rng,
) -> Agent {
  claim result.ledger.round == round and result.ledger.statuses.size == topology.probes.size
  claim every status in result.ledger.statuses { status is :unasked | :requested }
  claim result.ledger.recheck == recheck

  // A shuffled order spreads news about as fast as random choices do, and leaves nobody out.
  var others: List<AgentId> = List.filled_by(topology.agents.size, peer => peer)
  others.retain(peer => peer != id)
  rng.shuffle(edit others)

  var peers = Deque<AgentId>()
  for peer in others { peers.push_back(peer) }
  Agent { id, ledger: Ledger(topology, id, round, recheck), peers }
}

pub fn Agent.begin_tick(edit self) { @now += 1 }

pub fn Agent.receive(edit self, gossip: Ledger) {
  claim @ledger.continues(old @ledger)

  // What it believes of a probe only changes to what gossip from the same round says.
  claim every probe in 0..@ledger.statuses.size {
    @ledger.statuses[probe] == (old @ledger.statuses)[probe]
      or (gossip.round == @ledger.round and @ledger.statuses[probe] == gossip.statuses[probe])
  }

  // Late gossip never replaces a newer result with an older one, and a newer one is always taken.
  claim every probe in 0..@ledger.statuses.size {
    if gossip.round == @ledger.round and gossip.is_ahead_of(old @ledger, probe) {
      @ledger.agrees_with(gossip, probe)
    } else if (old @ledger.statuses)[probe] is :passed | :failed {
      @ledger.agrees_with(old @ledger, probe)
    }
  }

  if @ledger.merge(gossip) { @next_plan = 0 }
}

// Its own probes that someone has asked for, and that it hasn't run in this round.
pub fn Agent.due_probes(self, topology: Topology) -> List<ProbeId> {
  claim every id in 0..@ledger.statuses.size {
    result.has(id) == (@ledger.statuses[id] is :requested and topology.probes.get(id)?.owner == @id)
  }

  var due = List<ProbeId>()
  for probe, status in @ledger.statuses {
    if status is :requested and topology.probes[probe].owner == @id { due.push(probe) }
  }

  due
}

// Its own failed probes that it's time to run again. `tick` is the round's, which goes on while the
// agent is stopped.
pub fn Agent.due_rechecks(self, topology: Topology, tick: Tick) -> List<ProbeId> {
  claim every id in 0..@ledger.statuses.size {
    result.has(id)
      == (@ledger.statuses[id] is :failed
        and topology.probes.get(id)?.owner == @id
        and @ledger.recheck is some(interval)
        and @ledger.stamps.get(id) is some(last)
        and last.tick + interval <= tick)
  }

  interval = @ledger.recheck else return []
  var due = List<ProbeId>()
  for probe, last in @ledger.stamps {
    if last.tick + interval <= tick
        and @ledger.statuses[probe] is :failed
        and topology.probes[probe].owner == @id {
      due.push(probe)
    }
  }

  due
}

pub fn Agent.record(edit self, probe: ProbeId, has_passed: Bool, stamp: Stamp) {
  claim @ledger.continues(old @ledger)
  claim every id in 0..@ledger.stamps.size {
    @ledger.stamps[id] == if id == probe { stamp } else { (old @ledger.stamps)[id] }
  }

  claim every id in 0..@ledger.statuses.size {
    @ledger.statuses[id]
      == if id != probe {
        (old @ledger.statuses)[id]
      } else if has_passed {
        Status.passed
      } else {
        Status.failed
      }
  }

  @ledger.record(probe, has_passed, stamp)
  if has_passed or not stamp.is_recheck { @next_plan = 0 }  // Failing once more changes no plan.
}

// Asks for the most telling probes. The requests go out with its gossip.
pub fn Agent.plan(edit self, edit plans: Plans) {
  // However long it has waited, silence doesn't become a result.
  claim same_results(old @ledger.statuses, @ledger.statuses) and @ledger.continues(old @ledger)
  claim @ledger.stamps == old @ledger.stamps

  // It only asks for an available probe whose result could change what explains the outage.
  claim every id in 0..@ledger.statuses.size {
    if @ledger.statuses[id] != (old @ledger.statuses)[id] {
      @ledger.statuses[id] is :requested
        and (old self).can_ask_for(id, plans.topology)
        and shortlist.is_worth_running(
          plans.topology.probes[id],
          plans.topology.probes,
          old @ledger.statuses,
        )
    }
  }

  // When it's time to plan, it asks for just the probes that the planner picks from its own
  // reports, whatever other agents have planned.
  claim if (old self).is_time_to_plan()
      and (old self).prospects(plans.topology) returns hopes
      and planner.picks(
        plans.topology.probes,
        old @ledger.statuses,
        hopes,
        @ledger.recheck,
      ) returns picks {
    every id in 0..@ledger.statuses.size {
      (@ledger.statuses[id] != (old @ledger.statuses)[id]) == picks.has(id)
    }
  }

  if not @is_time_to_plan() { return }

  for probe in @picks(edit plans) { @ledger.request(probe) }
  @next_plan = start_waiting(edit @deadlines, @ledger, @now)
}

fn Agent.is_time_to_plan(self) -> Bool { @next_plan is some(due) and due <= @now }

fn Agent.picks(self, edit plans: Plans) -> List<ProbeId> {
  claim identical(plans.topology, old plans.topology)
  claim plans.topology.probes.size == @ledger.statuses.size
  claim every id in result {
    id < plans.topology.probes.size
      and @can_ask_for(id, plans.topology)
      and shortlist.is_worth_running(
        plans.topology.probes[id],
        plans.topology.probes,
        @ledger.statuses,
      )
  }

  // None of the planner's picks is dropped.
  claim if @prospects(plans.topology) returns hopes
      and planner.picks(
        plans.topology.probes, @ledger.statuses, hopes, @ledger.recheck,
      ) returns best {
    result == best
  }

  plans.picks(@ledger.statuses, @prospects(plans.topology), @ledger.recheck)
}

// Gives each new request a deadline, forgets those that were met, and returns the next to come.
fn start_waiting(edit deadlines: Map<ProbeId, Int>, ledger: Ledger, now: Int) -> Int? {
  deadlines.retain((probe, _) => ledger.statuses[probe] is :requested)
  var upcoming = List<Int>()
  if now < patience { upcoming.push(patience) }  // for hearing from the other agents at all
  for probe, status in ledger.statuses {
    if status is not :requested { continue }
    deadline = deadlines.get_or_insert(probe, now + patience)
    if deadline > now { upcoming.push(deadline) }
  }

  upcoming.min()
}

spec fn Agent.has_heard(self, peer: AgentId) -> Bool { @ledger.has_heard.get(peer) == true }

spec fn Agent.owes_a_report(self, peer: AgentId, topology: Topology) -> Bool {
  any id, deadline in @deadlines {
    deadline <= @now
      and @ledger.statuses.get(id) is some(:requested)
      and id < topology.probes.size
      and topology.probes[id].owner == peer
  }
}

spec fn Agent.can_ask_for(self, id: Int, topology: Topology) -> Bool {
  @ledger.statuses.get(id) is some(:unasked)
    and topology.probes.get(id) is some(probe)
    and @has_heard(probe.owner)
    and not @owes_a_report(probe.owner, topology)
}

// Another agent is out of reach while it has a report overdue, or if none of its gossip has got
// here. Early in a round that's no sign of trouble, and its probes are worth waiting for.
pub fn Agent.prospects(self, topology: Topology) -> List<Prospect> {
  claim result.size == topology.probes.size
  claim every id in 0..result.size {
    (result[id] is :reported) == (@ledger.statuses[id] is :passed | :failed)
      and (result[id] is :available) == @can_ask_for(id, topology)
  }

  // A probe is only written off for its owner's silence, since that lets links be called
  // lookalikes.
  claim every id in 0..result.size {
    owner = topology.probes[id].owner
    if result[id] is :out_of_reach {
      @owes_a_report(owner, topology) or (@now >= patience and not @has_heard(owner))
    }
  }

  unheard: Prospect = if @now < patience { :awaited } else { :out_of_reach }
  var by_owner =
    @ledger.has_heard.map(was_heard => if was_heard { Prospect.available } else { unheard })
  for probe, _ in @deadlines {
    invariant every peer in 0..by_owner.size {
      by_owner[peer] == (if @has_heard(peer) { Prospect.available } else { unheard })
        or (by_owner[peer] is :out_of_reach and @owes_a_report(peer, topology))
    }

    invariant every done, deadline in @deadlines {
      if not _rest.has(done)
          and deadline <= @now
          and @ledger.statuses.get(done) is some(:requested) {
        topology.probes.get(done) is some(late) and by_owner.get(late.owner) is some(:out_of_reach)
      }
    }

    if @is_overdue(probe) { by_owner[topology.probes[probe].owner] = :out_of_reach }
  }

  List.filled_by(topology.probes.size, probe => match @ledger.statuses[probe] {
    :passed | :failed => Prospect.reported
    :requested => if @is_overdue(probe) { :out_of_reach } else { :awaited }
    :unasked => by_owner[topology.probes[probe].owner]
  })
}

fn Agent.is_overdue(self, probe: ProbeId) -> Bool {
  @ledger.statuses[probe] is :requested
    and @deadlines.get(probe) is some(deadline)
    and deadline <= @now
}

// Its diagnosis is drawn from its own reports, and from what it could still hope for.
pub fn Agent.knowledge(self, topology: Topology) -> Knowledge {
  claim result.probes == topology.probes and result.statuses == @ledger.statuses
  claim result.recheck == @ledger.recheck and result.stamps == @ledger.stamps
  claim if @prospects(topology) returns hopes { result.prospects == hopes }

  Knowledge {
    probes: topology.probes,
    statuses: @ledger.statuses,
    prospects: @prospects(topology),
    recheck: @ledger.recheck,
    stamps: @ledger.stamps,
  }
}

// The peers to send its ledger to in this tick. It goes on gossiping when it has no news, since it
// can't know which of its messages were lost.
pub fn Agent.next_peers(edit self) -> List<AgentId> {
  claim identical(@ledger, old @ledger)

  var chosen = List<AgentId>()
  while chosen.size < fanout and @peers.pop_front() is some(peer) { chosen.push(peer) }
  for peer in chosen { @peers.push_back(peer) }
  chosen
}
