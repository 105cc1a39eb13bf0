// The words that schedulers and nodes share: slots, timestamps and changes.

pub type NodeId = Size
pub type SchedulerId = Size

// A queue of jobs that each wait out the longest patience can take this past any Size.
pub type Tick = Int where it >= 0

// A timestamp. Its author breaks ties and never uses a tick twice, so it also names a change.
pub data Stamp { tick: Tick, author: SchedulerId }

pub Stamp is Ordered

// Earlier than any stamp that a scheduler issues.
pub const origin = Stamp { tick: 0, author: 0 }

// One period of one teacher or one room, and the node that owns it.
pub data Slot { node: NodeId, resource: Text, period: Text }

// The stamp of the reading that led to a lesson's booking, and which part of that job booked it,
// counted from 0. No two readings share a stamp.
pub data LessonId { read_at: Stamp, part: Size }

// Names may repeat, so a lesson is known by its id, which it keeps through every move.
pub data Lesson { id: LessonId, name: Text }

pub type Booking = free | lesson(Lesson)

// What a slot holds, and the change that put it there. An empty slot has a version like any other,
// which is what makes finding it empty count as a read.
pub data Version { stamp: Stamp, booking: Booking }

pub const never_booked = Version { stamp: origin, booking: :free }

// What a scheduler read in a slot, and what she wants there, if she's changing it. There's no way
// to write a slot without having read it.
pub data Access { seen: Version, write: Booking? }

// An edit to the timetable, which commits on every shard or on none.
pub data Change {
  stamp: Stamp,
  // Every shard is sent these and keeps them, so they're shared and not copied.
  accesses: Frozen<Map<Slot, Access>>,
  is_retry: Bool = false,
  // Whoever waits for it to pass from shard to shard stretches a timeout by this factor.
  stretch: Size = 1,
}

// The nodes that have a vote on this change.
pub fn Change.shards(self) -> Set<NodeId> {
  claim every slot, _ in @accesses { result.has(slot.node) }

  var nodes = Set<NodeId>()
  for slot, _ in @accesses { nodes.add(slot.node) }
  nodes
}

// The next of those nodes in order of id, or the first if `node` is none.
pub fn Change.shard_after(self, node: NodeId?) -> NodeId? {
  @shards().keys().filter(other => node is not some(last) or last < other).min()
}

// Why a slot can't take part in a change.
pub table Conflict | text: Str {
  changed          | "has changed since it was read"
  held             | "is held by another change"
  overtaken        | "was already used at a later timestamp"
}

pub data Refusal { slot: Slot, conflict: Conflict }
pub type Vote = yes | no(Refusal)
pub type Outcome = committed | aborted(Refusal)

// A shard's answer to a read.
pub data Snapshot {
  at: Stamp,
  versions: Map<Slot, Version>,
  // A stamp that her next reading should come after. `Shard.answer` says which.
  catch_up_to: Stamp,
  // If that may be the stamp of a retry that's still on its way, a slot that the retry holds.
  gate: Slot? = none,
}
