// One node's part of the timetable, with its votes. This is all that a node keeps on disk.
import ./history { History, keeps_answers }
import ./timetable {
  Access, Change, Conflict, NodeId, Outcome, Refusal, Slot, Snapshot, Stamp, Version, Vote, origin,
}

pub data Ballot { change: Change, vote: Vote }

pub type Histories = Map<Slot, History>

pub type Shard {
  pub readonly id: NodeId,
  // A slot that nobody has read yet has no entry.
  pub readonly histories: Histories = Map(),
  // A vote is kept for good, since any node may ask for it again at any time.
  pub readonly ballots: Map<Stamp, Ballot> = Map(),
  pub readonly outcomes: Map<Stamp, Outcome> = Map(),
  // The changes that it voted for, and whose outcome it hasn't heard.
  pub readonly in_doubt: Set<Stamp> = Set(),
}
  claim every stamp, ballot in @ballots { ballot.change.stamp == stamp }
  claim every _, ballot in @ballots {
    if ballot.vote is :no(refusal) {
      refusal.slot.node == @id and ballot.change.accesses.has(refusal.slot)
    }
  }
  claim every stamp: Stamp {
    @in_doubt.has(stamp) == (@ballots.get(stamp)?.vote == :yes and not @outcomes.has(stamp))
  }
  // What a change read is what the earlier committed changes left, from its yes vote onward.
  claim every stamp, ballot in @ballots {
    every slot, access in ballot.change.accesses {
      if ballot.vote is :yes and slot.node == @id { stays(@histories, slot, stamp, access.seen) }
    }
  }
  // Its writes are held until its outcome is known, and if it commits, they're all there for good.
  claim every stamp, ballot in @ballots {
    every slot, access in ballot.change.accesses {
      if ballot.vote is :yes and slot.node == @id and access.write is some(booking) {
        @histories.get(slot) is some(history) and match @outcomes.get(stamp) {
          none => history.pending == Version { stamp, booking }
          some(:committed) => history.versions.has(Version { stamp, booking })
          some(:aborted(_)) => true
        }
      }
    }
  }
  // A slot holds nothing else, so an aborted change leaves no write and no hold.
  claim every slot, history in @histories {
    every version in history.versions {
      @outcomes.get(version.stamp) == :committed and voted_to_write(@ballots, @id, slot, version)
    }
  }
  claim every slot, history in @histories {
    if history.pending is some(version) {
      not @outcomes.has(version.stamp) and voted_to_write(@ballots, @id, slot, version)
    }
  }
  // It never goes back on a vote, an outcome or the answer to a read.
  claim every method { keeps_its_word(old self, self) }

pub spec fn keeps_its_word(was: Shard, now: Shard) -> Bool {
  now.id == was.id
    and keeps_all_answers(was.histories, now.histories)
    and (every stamp, ballot in was.ballots {
      now.ballots.get(stamp) is some(kept) and identical(kept, ballot)
    })
    and every stamp, outcome in was.outcomes { now.outcomes.get(stamp) == outcome }
}

// Whether this is the slot's last version before `at`, and no write can change that any more.
pub spec fn stays(histories: Histories, slot: Slot, at: Stamp, version: Version) -> Bool {
  histories.get(slot) is some(history)
    and history.is_final(at)
    and history.version_before(at) == version
}

// Whether the slot will refuse any new write that's stamped before `at`.
pub spec fn is_marked(histories: Histories, slot: Slot, at: Stamp) -> Bool {
  histories.get(slot) is some(history) and at <= history.read_mark
}

pub spec fn keeps_all_answers(was: Histories, now: Histories) -> Bool {
  every slot, history in was {
    now.get(slot) is some(later) and keeps_answers(history, later)
  }
}

spec fn voted_to_write(
  ballots: Map<Stamp, Ballot>,
  id: NodeId,
  slot: Slot,
  version: Version,
) -> Bool {
  slot.node == id
    and ballots.get(version.stamp) is some(ballot)
    and ballot.vote is :yes
    and ballot.change.accesses.get(slot) is some(access)
    and access.write == version.booking
}

spec fn versions_of(histories: Histories, slot: Slot) -> [Version] {
  if histories.get(slot) is some(history) { history.versions } else { [] }
}

spec fn pending_of(histories: Histories, slot: Slot) -> Version? { histories.get(slot)?.pending }

// Whether no write to these slots, committed or in doubt, has a later stamp than `limit`.
spec fn is_past_writes(limit: Stamp, histories: Histories, slots: [Slot]) -> Bool {
  every slot in slots {
    (every version in versions_of(histories, slot) { version.stamp <= limit })
      and if pending_of(histories, slot) is some(write) { write.stamp <= limit }
  }
}

// The version that the change would add to this slot, if the slot is this node's.
spec fn write_to(change: Change, id: NodeId, slot: Slot) -> Version? {
  if slot.node != id { return none }
  access = try change.accesses.get(slot)
  Version { stamp: change.stamp, booking: try access.write }
}

spec fn conflict_in(histories: Histories, slot: Slot, stamp: Stamp, access: Access) -> Conflict? {
  (histories.get(slot) else History()).conflict(stamp, access)
}

// Whether none of the slots that this node owns stands in the change's way.
pub spec fn is_clear(histories: Histories, id: NodeId, change: Change) -> Bool {
  every slot, access in change.accesses {
    if slot.node == id { conflict_in(histories, slot, change.stamp, access) is none }
  }
}

// Whether the slot that a refusal names is one of the change's, and has the conflict that it names.
pub spec fn is_in_the_way(histories: Histories, change: Change, refusal: Refusal) -> Bool {
  change.accesses.get(refusal.slot) is some(access)
    and conflict_in(histories, refusal.slot, change.stamp, access) == refusal.conflict
}

pub fn Shard.new(id: NodeId) -> Shard { Shard { id } }

// Reads the slots as they were just before `at`. Returns none while the answer depends on a change
// that's in doubt, since other shards may already show that change. Even a read that has to wait
// marks all of its slots, so that no further change gets in ahead of it.
pub fn Shard.look(edit self, at: Stamp, slots: [Slot]) -> Snapshot? {
  claim (result is none) == any slot in slots { must_wait(old @histories, slot, at) }
  claim if result is some(snapshot) {
    snapshot.at == at and every slot in slots {
      snapshot.versions.get(slot) is some(version) and stays(@histories, slot, at, version)
    }
  }

  claim if result is some(snapshot) {
    every slot, _ in snapshot.versions { slots.has(slot) }
  }

  claim every slot in slots { is_marked(@histories, slot, at) }

  // She can always catch up with the writes, even when she isn't told of the reads.
  claim if result is some(snapshot) { is_past_writes(snapshot.catch_up_to, @histories, slots) }

  is_held_back = mark_all(edit @histories, at, slots)
  if is_held_back { none } else { @answer(at, slots) }
}

// Along with the versions, a reader is told a stamp to catch up with, in case her clock is slow:
// - It's the latest use of any of the slots, or `at` if that's later. A slot's latest use is the
//   write that holds it, or else its read mark. A held slot's mark may be that of a reader who's
//   waiting here, and mustn't go ahead of her to the holder's other shards.
// - But if that's the stamp of a retry in doubt, she could overtake the retry at its other shards.
//   So then it's only the latest write, which she mustn't miss, or `at` if that's later. If that
//   write is in doubt, its slot is her gate, where she's to wait for it.
fn Shard.answer(self, at: Stamp, slots: [Slot]) -> Snapshot {
  proved require every slot in slots {
    is_marked(@histories, slot, at) and not must_wait(@histories, slot, at)
  }

  claim result.at == at and every slot in slots {
    result.versions.get(slot) is some(version) and stays(@histories, slot, at, version)
  }

  claim every slot, _ in result.versions { slots.has(slot) }
  claim is_past_writes(result.catch_up_to, @histories, slots)

  var versions = Map<Slot, Version>(), last_use = at, last_write = at, gate: Slot? = none
  for slot in slots {
    history = @histories[slot]
    versions[slot] = history.version_before(at)
    last_use = max(last_use, history.pending?.stamp else history.read_mark)
    if last_write < history.last_write() {
      last_write = history.last_write()
      gate = if history.pending is none { none } else { slot }
    }
  }

  if @in_doubt.has(last_use) and @ballots[last_use].change.is_retry {
    Snapshot { at, versions, catch_up_to: last_write, gate }
  } else {
    Snapshot { at, versions, catch_up_to: last_use }
  }
}

pub fn must_wait(histories: Histories, slot: Slot, at: Stamp) -> Bool {
  histories.get(slot) is some(history) and history.is_unsettled(at)
}

// Returns whether a read of the slots at `at` must wait. One that does is repeated at every
// timeout, so an outage can spend most of its time here. For a known slot, this builds nothing.
fn mark_all(edit histories: Histories, at: Stamp, slots: [Slot]) -> Bool {
  claim keeps_all_answers(old histories, histories)
  claim every slot: Slot {
    versions_of(histories, slot) == versions_of(old histories, slot)
      and pending_of(histories, slot) == pending_of(old histories, slot)
  }

  claim every slot in slots { is_marked(histories, slot, at) }
  claim result == any slot in slots { must_wait(old histories, slot, at) }

  var is_held_back = false
  for slot in slots {
    edit history = histories.get_or_insert_by(slot, () => History())
    history.mark(at)
    if history.is_unsettled(at) { is_held_back = true }
  }

  is_held_back
}

// Votes on this shard's part of a change. If it has voted already, the vote is the same.
pub fn Shard.vote(edit self, change: Change) -> Vote {
  require not @outcomes.has(change.stamp)
  claim @ballots.get(change.stamp)?.vote == result
  claim if not (old @ballots).has(change.stamp) {
    (result is :yes) == is_clear(old @histories, @id, change)
      and if result is :no(refusal) { is_in_the_way(old @histories, change, refusal) }
  }

  if @ballots.get(change.stamp) is some(ballot) { return ballot.vote }
  if @refusal(change) is some(refusal) {
    @ballots[change.stamp] = Ballot { change, vote: :no(refusal) }
    return :no(refusal)
  }

  accept_all(edit @histories, @id, change)
  @ballots[change.stamp] = Ballot { change, vote: :yes }
  @in_doubt.add(change.stamp)
  :yes
}

fn Shard.refusal(self, change: Change) -> Refusal? {
  claim (result is none) == is_clear(@histories, @id, change)
  claim if result is some(refusal) {
    refusal.slot.node == @id and is_in_the_way(@histories, change, refusal)
  }

  unused = History()
  for slot, access in change.accesses {
    if slot.node != @id { continue }
    history = @histories.get(slot) else unused
    if history.conflict(change.stamp, access) is some(conflict) {
      return Refusal { slot, conflict }
    }
  }

  none
}

fn accept_all(edit histories: Histories, id: NodeId, change: Change) {
  proved require is_clear(histories, id, change)
  claim keeps_all_answers(old histories, histories)
  claim every slot, access in change.accesses {
    if slot.node == id { stays(histories, slot, change.stamp, access.seen) }
  }

  claim every slot: Slot {
    versions_of(histories, slot) == versions_of(old histories, slot)
  }

  claim every slot: Slot {
    pending_of(histories, slot) == (write_to(change, id, slot) else pending_of(old histories, slot))
  }

  for slot, access in change.accesses {
    if slot.node == id {
      histories.get_or_insert_by(slot, () => History()).accept(change.stamp, access)
    }
  }
}

// Learns how a change ended. Only the first time counts. An abort may come before the change does.
pub fn Shard.settle(edit self, stamp: Stamp, outcome: Outcome) {
  claim identical(@ballots, old @ballots)
  claim every other: Stamp {
    @outcomes.get(other)
      == ((old @outcomes).get(other) else if other == stamp { outcome } else { none })
  }

  claim every slot: Slot {
    pending_of(@histories, slot) is none
      or pending_of(@histories, slot) == pending_of(old @histories, slot)
  }

  if @outcomes.has(stamp) { return }
  @outcomes[stamp] = outcome
  if @in_doubt.swap_remove(stamp) {
    settle_all(edit @histories, @id, @ballots[stamp].change, commits: outcome is :committed)
  }
}

fn settle_all(edit histories: Histories, id: NodeId, change: Change, commits: Bool) {
  claim keeps_all_answers(old histories, histories)
  claim every slot: Slot {
    if write_to(change, id, slot) is none {
      histories.get(slot) == (old histories).get(slot)
    } else {
      pending_of(old histories, slot) is some(write)
        and pending_of(histories, slot) is none
        and versions_of(histories, slot)
          == if commits {
            versions_of(old histories, slot) + [write]
          } else {
            versions_of(old histories, slot)
          }
    }
  }

  for slot, access in change.accesses {
    if slot.node == id and access.write is not none { histories[slot].settle(commits) }
  }
}
