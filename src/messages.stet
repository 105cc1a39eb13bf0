// All that crosses the network. Any message may be lost, delayed or repeated.
import ./timetable { Change, NodeId, Outcome, Refusal, SchedulerId, Slot, Snapshot, Stamp, Vote }

pub type Party = node(NodeId) | scheduler(SchedulerId)

// A try that was refused. Its other shards may hold slots for it until they hear so.
pub data Abort { stamp: Stamp, refusal: Refusal }

// What a node receives. The answer to a look, a submit or an offer goes to its stamp's author.
pub type Request =
  // First release what her dropped job holds. The slots are shared, as she may ask many times.
  | look(at: Stamp, slots: Frozen<List<Slot>>, dropped: Abort?)
  | submit(Change)
  | offer(Change)  // Vote on this, and if it's yes, pass it to the next shard.
  | prepare(Change, coordinator: NodeId)
  | vote(Stamp, voter: NodeId, Vote)
  | decided(Stamp, Outcome)

// The change that a request is about, if any.
pub fn Request.subject(self) -> Stamp? {
  match self {
    :look(_, _, dropped) => dropped?.stamp
    :submit(change) | :offer(change) | :prepare(change, _) => change.stamp
    :vote(stamp, _, _) | :decided(stamp, _) => stamp
  }
}

// What a scheduler receives.
pub type Reply = seen(Snapshot) | decided(Stamp, Outcome)

pub type Envelope = to_node(NodeId, Request) | to_scheduler(SchedulerId, Reply)
