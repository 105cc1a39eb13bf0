// A scheduler's attempt to read all of a job's slots at one stamp: what she asks for, what the
// answers add up to, and whether she has to look again.
import ./job { Job, Reading }
import ./messages { Abort, Envelope }
import ./timetable { NodeId, Slot, Snapshot, Stamp, origin }

// A held slot, which she reads before any other. Its shard won't answer until the change that holds
// it has ended, so her reads can't overtake that change at the shards it has yet to reach.
pub data Gate {
  slot: Slot,
  // A stamp that she heard of there. It's hers to follow on from only once she's through.
  catch_up_to: Stamp = origin,
}

// The slots that she asks each node for.
type Batches = Map<NodeId, Frozen<List<Slot>>>

pub type Look {
  pub readonly reading: Reading,
  pub readonly missing: Set<Slot>,
  // Whether she's looking again because the last look was behind.
  pub readonly is_second: Bool,
  // Where she's waiting, until the first answer comes.
  pub readonly gate: Gate?,
  // Where a second look is to begin.
  pub readonly next_gate: Gate? = none,
  // What she last asked for, if no answer has come since. Sorting a large job's slots afresh at
  // each timeout would make an outage slow to play.
  unanswered: Batches? = none,
}
  claim every slot: Slot {
    if @reading.job.needs(slot) { @reading.versions.has(slot) or @missing.has(slot) }
  }
  claim if @unanswered is some(batches) {
    is_by_owner(batches) and identical(batches, next_batches(@gate, @missing))
  }

pub fn Look.new(job: Job, at: Stamp, gate: Gate?, is_second: Bool) -> Look {
  claim identical(result.reading.job, job) and result.reading.at == at
  claim result.reading.versions.is_empty() and result.is_second == is_second

  Look {
    reading: Reading { job, at, versions: Map() },
    missing: Set.of(job.slots()),
    is_second,
    gate,
  }
}

// Asks for the gate's slot, or else for all that's missing. `news` has what to tell each shard.
pub fn Look.ask(edit self, news: Map<NodeId, Abort>) -> List<Envelope> {
  claim identical(self, Look { ..old self, unanswered: @unanswered })
  claim every envelope in result {
    envelope is :to_node(node, :look(_, slots, dropped))
      and dropped == news.get(node)
      and every slot in slots { slot.node == node }
  }

  batches = @unanswered.take() else next_batches(@gate, @missing)
  at = @reading.at
  outbox = batches.map((node, slots) => Envelope.to_node(node, :look(at, slots, news.get(node))))
  @unanswered = batches
  outbox
}

fn next_batches(gate: Gate?, missing: Set<Slot>) -> Batches {
  if gate is some(first) { by_owner([first.slot]) } else { by_owner(missing.keys()) }
}

fn by_owner(slots: [Slot]) -> Batches {
  claim is_by_owner(result)

  var batches: Batches = Map()
  for node, batch in slots.group_by(slot => slot.node) { batches[node] = Frozen.of(batch) }
  batches
}

spec fn is_by_owner(batches: Batches) -> Bool {
  every node, batch in batches {
    every slot in batch { slot.node == node }
  }
}

// Adds an answer to the reading. If she was waiting at a gate, she's now through.
pub fn Look.add(edit self, snapshot: Snapshot) {
  claim @reading.at == old @reading.at and identical(@reading.job, old @reading.job)
  claim @is_second == old @is_second
  claim every slot, known in @reading.versions {
    (old @reading).versions.get(slot) == known or snapshot.versions.get(slot) == known
  }

  claim if every slot in old @missing { snapshot.versions.has(slot) } { @missing.is_empty() }

  @gate = none
  @unanswered = none
  spec wanted = @missing
  spec had = @reading
  for slot, version in snapshot.versions {
    invariant @reading.at == had.at and identical(@reading.job, had.job)
    invariant every other, known in @reading.versions {
      had.versions.get(other) == known or snapshot.versions.get(other) == known
    }

    invariant every other in @missing {
      wanted.has(other) and (_rest.has(other) or not snapshot.versions.has(other))
    }

    @reading.versions[slot] = version
    @missing.swap_remove(slot)
  }

  prove if not @missing.is_empty() { @missing.has(@missing.keys()[0]) }
}

// Heeds the stamp that an answer tells her to catch up with, and returns her new latest stamp. One
// that comes with a gate isn't hers yet. It's kept for a second look, which will begin there.
pub fn Look.catch_up(edit self, latest: Stamp, snapshot: Snapshot) -> Stamp {
  claim identical(self, Look { ..old self, next_gate: @next_gate })
  claim latest <= result and @reading.at <= result

  reached = max(latest, @reading.at)
  if snapshot.catch_up_to <= @horizon(reached) { return reached }
  slot = snapshot.gate else {
    @next_gate = none
    return snapshot.catch_up_to
  }

  if not @is_second {
    @next_gate = Gate { slot, catch_up_to: snapshot.catch_up_to }
  }

  reached
}

// If her clock was behind, she may have read the past. Once every shard has answered, she has heard
// of all that happened before she began, so one more look is enough.
pub fn Look.needs_second(self, latest: Stamp) -> Bool {
  not @is_second and @reading.at < @horizon(latest)
}

// The stamp that her next look must come after.
fn Look.horizon(self, latest: Stamp) -> Stamp { max(latest, @next_gate?.catch_up_to else origin) }
