// One node's part of the timetable, with its votes. This is all that a node keeps on disk.
import ./history { History }
import ./timetable {
  Change, NodeId, Outcome, Refusal, Slot, Snapshot, Stamp, Version, Vote, origin,
}

pub data Ballot { change: Change, vote: Vote }

type Histories = Map<Slot, History>

pub type Shard {
  pub readonly id: NodeId,
  // A slot that nobody has read yet has no entry.
  pub readonly histories: Histories = Map(),
  // A vote is kept for good, since any node may ask for it again at any time.
  pub readonly ballots: Map<Stamp, Ballot> = Map(),
  pub readonly outcomes: Map<Stamp, Outcome> = Map(),
  // The changes that it voted for, and whose outcome it hasn't heard.
  pub readonly in_doubt: Set<Stamp> = Set(),
}

pub fn Shard.new(id: NodeId) -> Shard { Shard { id } }

// Reads the slots as they were just before `at`. Returns none while the answer depends on a change
// that's in doubt, since other shards may already show that change.
pub fn Shard.look(edit self, at: Stamp, slots: [Slot]) -> Snapshot? {
  if slots.any(slot => @histories.get(slot) is some(history) and history.is_unsettled(at)) {
    return none
  }

  var snapshot = Snapshot { at, versions: Map(), read_mark: at }
  for slot in slots {
    edit history = @histories.get_or_insert(slot, History())
    snapshot.versions[slot] = history.read_at(at)
    if snapshot.read_mark < history.read_mark { snapshot.read_mark = history.read_mark }
  }

  snapshot
}

// Votes on this shard's part of a change. If it has voted already, the vote is the same.
pub fn Shard.vote(edit self, change: Change) -> Vote {
  require not @outcomes.has(change.stamp)

  if @ballots.get(change.stamp) is some(ballot) { return ballot.vote }
  if @refusal(change) is some(refusal) {
    @ballots[change.stamp] = Ballot { change, vote: :no(refusal) }
    return :no(refusal)
  }

  accept_all(edit @histories, @id, change)
  @ballots[change.stamp] = Ballot { change, vote: :yes }
  @in_doubt.add(change.stamp)
  :yes
}

fn Shard.refusal(self, change: Change) -> Refusal? {
  unused = History()
  for slot, access in change.accesses {
    if slot.node != @id { continue }
    history = @histories.get(slot) else unused
    if history.conflict(change.stamp, access) is some(conflict) {
      return Refusal { slot, conflict }
    }
  }

  none
}

fn accept_all(edit histories: Histories, id: NodeId, change: Change) {
  for slot, access in change.accesses {
    if slot.node == id {
      histories.get_or_insert(slot, History()).accept(change.stamp, access)
    }
  }
}

// Learns how a change ended. Only the first time counts. An abort may come before the change does.
pub fn Shard.settle(edit self, stamp: Stamp, outcome: Outcome) {
  if @outcomes.has(stamp) { return }
  @outcomes[stamp] = outcome
  if @in_doubt.swap_remove(stamp) {
    settle_all(edit @histories, @id, @ballots[stamp].change, commits: outcome is :committed)
  }
}

fn settle_all(edit histories: Histories, id: NodeId, change: Change, commits: Bool) {
  for slot, access in change.accesses {
    if slot.node == id and access.write is not none { histories[slot].settle(commits) }
  }
}
