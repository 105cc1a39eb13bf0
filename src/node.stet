// The rules that each node follows.
//
// This is two-phase commit with no coordinator's log. A change commits if, and only if, all of its
// shards vote yes, and each keeps its vote on disk. So a coordinator only counts the votes, any
// number of nodes may count them at once, and a shard that's left waiting counts them itself.
//
// Each call is one step. Whoever runs a node must save its shard before sending what a step
// returns.
import ./messages { Envelope, Request }
import ./shard { Shard }
import ./timetable { Change, NodeId, Outcome, Slot, Stamp, Vote }

// A change that this node is coordinating, and the shards that haven't yet said yes.
pub data Round { change: Change, waiting: Set<NodeId> }

pub type Node {
  pub readonly shard: Shard,
  // The rest is in memory, and is lost in a crash.
  pub readonly rounds: Map<Stamp, Round> = Map(),
  // What was in doubt at the last timeout.
  overdue: Set<Stamp> = Set(),
}

// Starts a node from what's on its disk.
pub fn Node.new(take shard: Shard) -> Node { Node { shard } }

pub fn Node.crash(edit self) {
  @rounds.clear()
  @overdue.clear()
}

// Whether it's waiting for other nodes, and so needs `time_out` to be called now and then.
pub fn Node.is_waiting(self) -> Bool { not (@rounds.is_empty() and @shard.in_doubt.is_empty()) }

pub fn Node.receive(edit self, request: Request) -> List<Envelope> {
  match request {
    :look(at, slots) => @answer_look(at, slots)
    :submit(change) => @coordinate(change)
    :prepare(change, coordinator) => [:to_node(coordinator, @answer_prepare(change))]
    :vote(stamp, voter, vote) => @count_vote(stamp, voter, vote)
    :decided(stamp, outcome) => @conclude(stamp, outcome)
  }
}

// Takes over each change that has been in doubt for a whole timeout, and asks again for every vote
// that's missing.
pub fn Node.time_out(edit self) -> List<Envelope> {
  for stamp in @shard.in_doubt {
    if @overdue.has(stamp) and not @rounds.has(stamp) {
      @rounds[stamp] = Round(@shard.ballots[stamp].change)
    }
  }

  @overdue = @shard.in_doubt

  var outbox = List<Envelope>()
  for _, round in @rounds { outbox.append(round.ask_for_votes(@shard.id)) }
  outbox
}

fn Round.new(change: Change) -> Round { Round { change, waiting: change.shards() } }

fn Round.ask_for_votes(self, coordinator: NodeId) -> List<Envelope> {
  @waiting.map(voter => Envelope.to_node(voter, :prepare(@change, coordinator)))
}

// A read that has to wait gets no answer, and the scheduler asks again.
fn Node.answer_look(edit self, at: Stamp, slots: [Slot]) -> List<Envelope> {
  snapshot = @shard.look(at, slots) else return []
  [:to_scheduler(at.author, :seen(snapshot))]
}

fn Node.coordinate(edit self, change: Change) -> List<Envelope> {
  stamp = change.stamp
  if @shard.outcomes.get(stamp) is some(outcome) {
    return [:to_scheduler(stamp.author, :decided(stamp, outcome))]
  }

  if @rounds.has(stamp) { return [] }
  round = Round(change)
  @rounds[stamp] = round
  if round.waiting.is_empty() { return @conclude(stamp, :committed) }
  round.ask_for_votes(@shard.id)
}

// A shard that knows the outcome passes it on, so the asker needn't reach the others.
fn Node.answer_prepare(edit self, change: Change) -> Request {
  if @shard.outcomes.get(change.stamp) is some(outcome) { return :decided(change.stamp, outcome) }
  :vote(change.stamp, @shard.id, @shard.vote(change))
}

fn Node.count_vote(edit self, stamp: Stamp, voter: NodeId, vote: Vote) -> List<Envelope> {
  if vote is :no(refusal) { return @conclude(stamp, :aborted(refusal)) }
  edit round = @rounds.get(stamp) else return []
  round.waiting.swap_remove(voter)
  if round.waiting.is_empty() { @conclude(stamp, :committed) } else { [] }
}

// Applies an outcome. If it was coordinating the change, it tells the shards and the scheduler.
fn Node.conclude(edit self, stamp: Stamp, outcome: Outcome) -> List<Envelope> {
  @shard.settle(stamp, outcome)
  round = @rounds.swap_remove(stamp) else return []

  var outbox = List<Envelope>()
  for node in round.change.shards() {
    if node != @shard.id { outbox.push(:to_node(node, :decided(stamp, outcome))) }
  }

  outbox.push(:to_scheduler(stamp.author, :decided(stamp, outcome)))
  outbox
}
