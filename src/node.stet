// The rules that each node follows.
//
// This is two-phase commit with no coordinator's log. A change commits if, and only if, all of its
// shards vote yes, and each keeps its vote on disk. So a coordinator only counts the votes, any
// number of nodes may count them at once, and a shard that's left waiting counts them itself.
//
// Rivals who ask all of their shards at once may each get some, and all lose, time after time. So a
// retry is offered to its shards one by one, in order of id, and only the last counts the votes.
// Whoever loses at one shard then takes nothing at the later ones, and leaves those to the winner.
//
// Each call is one step. Whoever runs a node must save its shard before sending what a step
// returns.
import ./messages { Abort, Envelope, Request }
import ./shard { Shard, is_in_the_way, is_marked, keeps_its_word, must_wait, stays }
import ./timetable { Change, NodeId, Outcome, Slot, Stamp, Vote }

// A change that this node is coordinating, and the shards that haven't yet said yes.
pub data Round { change: Change, waiting: Set<NodeId> }

pub type Node {
  pub readonly shard: Shard,
  // The rest is in memory, and is lost in a crash.
  pub readonly rounds: Map<Stamp, Round> = Map(),
  // What was in doubt at the last timeout.
  overdue: Set<Stamp> = Set(),
}
  claim every stamp, round in @rounds { round.change.stamp == stamp }

// Whether a message says only what this node has on record.
pub spec fn Node.stands_by(self, envelope: Envelope) -> Bool {
  match envelope {
    :to_node(_, :prepare(change, _)) => {
      @rounds.get(change.stamp) is some(round) and identical(round.change, change)
    }
    :to_node(_, :offer(change)) => @shard.ballots.get(change.stamp)?.vote == :yes
    :to_node(_, :vote(stamp, voter, vote)) => {
      voter == @shard.id and @shard.ballots.get(stamp)?.vote == vote
    }
    :to_node(_, :decided(stamp, outcome)) | :to_scheduler(_, :decided(stamp, outcome)) => {
      @shard.outcomes.get(stamp) == outcome
    }
    :to_scheduler(_, :seen(snapshot)) => every slot, version in snapshot.versions {
      stays(@shard.histories, slot, snapshot.at, version)
    }
    :to_node(_, :look(_, _, _) | :submit(_)) => false
  }
}

// Whether a request gives this node grounds to take an outcome as known.
pub spec fn Node.may_conclude(self, request: Request, stamp: Stamp, outcome: Outcome) -> Bool {
  match request {
    :decided(about, told) => about == stamp and outcome == told
    :vote(about, _, :no(refusal)) => about == stamp and outcome == :aborted(refusal)
    :vote(about, voter, :yes) => {
      about == stamp
        and outcome is :committed
        and @rounds.get(stamp) is some(round)
        and every node in round.waiting { node == voter }
    }
    :submit(change) | :offer(change) =>
      change.stamp == stamp and outcome is :committed and change.accesses.is_empty()
    :look(_, _, dropped) =>
      dropped is some(abort) and abort.stamp == stamp and outcome == :aborted(abort.refusal)
    :prepare(_, _) => false
  }
}

pub spec fn is_new_round(round: Round, change: Change) -> Bool {
  identical(round.change, change)
    and every slot, _ in change.accesses { round.waiting.has(slot.node) }
}

// Whether a request may leave this node with this round. Only its own yes takes a shard off the
// list.
pub spec fn Node.may_have(self, request: Request, stamp: Stamp, round: Round) -> Bool {
  if @rounds.get(stamp) is some(earlier) {
    identical(round.change, earlier.change) and every node in earlier.waiting {
      round.waiting.has(node)
        or (request is :vote(about, voter, :yes) and about == stamp and voter == node)
    }
  } else {
    request is :submit(change) | :offer(change) and is_new_round(round, change)
  }
}

// Whether each round is as it was, or else a new one for a change that the shard has voted on.
pub spec fn only_takes_over(shard: Shard, was: Map<Stamp, Round>, now: Map<Stamp, Round>) -> Bool {
  every stamp, round in now {
    (was.get(stamp) is some(earlier) and identical(round, earlier))
      or (shard.ballots.get(stamp) is some(ballot) and is_new_round(round, ballot.change))
  }
}

// Starts a node from what's on its disk.
pub fn Node.new(take shard: Shard) -> Node { Node { shard } }

pub fn Node.crash(edit self) {
  @rounds.clear()
  @overdue.clear()
}

// Whether it's waiting for other nodes, and so needs `time_out` to be called now and then.
pub fn Node.is_waiting(self) -> Bool { not (@rounds.is_empty() and @shard.in_doubt.is_empty()) }

// The factor by which to stretch its next timeout, so that it doesn't take over a retry that's
// still on its way.
pub fn Node.stretch(self) -> Size {
  var longest: Size = 1
  for stamp in @shard.in_doubt { longest = max(longest, @shard.ballots[stamp].change.stretch) }
  longest
}

pub fn Node.receive(edit self, request: Request) -> List<Envelope> {
  claim keeps_its_word(old @shard, @shard)
  claim every envelope in result { @stands_by(envelope) }
  claim every envelope in result {
    if envelope is :to_scheduler(_, :seen(snapshot)) {
      request is :look(_, slots, _) and every slot, _ in snapshot.versions { slots.has(slot) }
    }
  }

  claim every envelope in result {
    if envelope is :to_node(_, :offer(passed)) {
      request is :offer(change) and identical(passed, change)
    }
  }

  claim every stamp, ballot in @shard.ballots {
    (old @shard).ballots.has(stamp)
      or (request is :prepare(change, _) | :offer(change) and identical(ballot.change, change))
  }

  claim every stamp, ballot in @shard.ballots {
    if not (old @shard).ballots.has(stamp) and ballot.vote is :no(refusal) {
      is_in_the_way((old @shard).histories, ballot.change, refusal)
    }
  }

  claim every stamp, outcome in @shard.outcomes {
    (old @shard).outcomes.has(stamp)
      or (old self).may_conclude(request, stamp, outcome)
      or (outcome is :aborted(refusal) and @shard.ballots.get(stamp)?.vote == :no(refusal))
  }

  claim every stamp, round in @rounds { (old self).may_have(request, stamp, round) }

  // It doesn't ignore a read that can be answered, a call for its vote, or a vote that decides.
  claim if request is :look(at, slots, _)
      and not any slot in slots { must_wait((old @shard).histories, slot, at) } {
    result is [:to_scheduler(reader, :seen(snapshot))]
      and reader == at.author
      and snapshot.at == at
      and every slot in slots { snapshot.versions.has(slot) }
  }

  claim if request is :look(at, slots, _) {
    every slot in slots { is_marked(@shard.histories, slot, at) }
  }

  claim if request is :prepare(change, coordinator) {
    result is [:to_node(asker, :vote(stamp, _, _) | :decided(stamp, _))]
      and asker == coordinator
      and stamp == change.stamp
  }

  claim if request is :offer(change) {
    @shard.ballots.has(change.stamp) or @shard.outcomes.has(change.stamp)
  }

  claim if request is :vote(stamp, voter, vote)
      and (old @rounds).get(stamp) is some(round)
      and (vote is :no(_) or every node in round.waiting { node == voter }) {
    result.last() is some(:to_scheduler(author, :decided(about, _)))
      and author == stamp.author
      and about == stamp
  }

  claim if request is :decided(stamp, _) { @shard.outcomes.has(stamp) }
  claim if request is :look(_, _, some(abort)) { @shard.outcomes.has(abort.stamp) }

  match request {
    :look(at, slots, dropped) => @answer_look(at, slots, dropped)
    :submit(change) => @coordinate(change)
    :offer(change) => @answer_offer(change)
    :prepare(change, coordinator) => [:to_node(coordinator, @answer_prepare(change))]
    :vote(stamp, voter, vote) => @count_vote(stamp, voter, vote)
    :decided(stamp, outcome) => @conclude(stamp, outcome)
  }
}

// Takes over each change that has been in doubt for a whole timeout, and asks again for every vote
// that's missing.
pub fn Node.time_out(edit self) -> List<Envelope> {
  // No length of silence makes it decide anything.
  claim identical(@shard, old @shard)
  claim every envelope in result {
    envelope is :to_node(_, :prepare(_, _)) and @stands_by(envelope)
  }

  claim only_takes_over(@shard, old @rounds, @rounds)

  // So by its second timeout, it's asking for the votes on a change whose coordinator has died.
  claim every stamp in @shard.in_doubt {
    @overdue.has(stamp) and if (old @overdue).has(stamp) { @rounds.has(stamp) }
  }

  claim every _, round in @rounds {
    every voter in round.waiting {
      result.has(:to_node(voter, :prepare(round.change, @shard.id)))
    }
  }

  for stamp in @shard.in_doubt {
    invariant only_takes_over(@shard, old @rounds, @rounds)

    if @overdue.has(stamp) and not @rounds.has(stamp) {
      @rounds[stamp] = Round(@shard.ballots[stamp].change)
    }
  }

  @overdue = @shard.in_doubt

  var outbox = List<Envelope>()
  for _, round in @rounds { outbox.append(round.ask_for_votes(@shard.id)) }
  outbox
}

fn Round.new(change: Change) -> Round { Round { change, waiting: change.shards() } }

fn Round.ask_for_votes(self, coordinator: NodeId) -> List<Envelope> {
  @waiting.map(voter => Envelope.to_node(voter, :prepare(@change, coordinator)))
}

// A read that has to wait gets no answer, and the scheduler asks again.
fn Node.answer_look(edit self, at: Stamp, slots: [Slot], dropped: Abort?) -> List<Envelope> {
  claim keeps_its_word(old @shard, @shard) and identical(@shard.ballots, (old @shard).ballots)
  claim identical(@rounds, old @rounds)
  claim if dropped is some(abort) { @shard.outcomes.has(abort.stamp) }
  claim every slot in slots { is_marked(@shard.histories, slot, at) }
  claim every stamp, outcome in @shard.outcomes {
    (old @shard).outcomes.has(stamp)
      or (dropped is some(abort) and abort.stamp == stamp and outcome == :aborted(abort.refusal))
  }

  claim if not any slot in slots { must_wait((old @shard).histories, slot, at) } {
    result.size == 1
  }

  claim every envelope in result {
    @stands_by(envelope)
      and envelope is :to_scheduler(reader, :seen(snapshot))
      and reader == at.author
      and snapshot.at == at
      and (every slot in slots { snapshot.versions.has(slot) })
      and every slot, _ in snapshot.versions { slots.has(slot) }
  }

  if dropped is some(abort) { @shard.settle(abort.stamp, :aborted(abort.refusal)) }
  snapshot = @shard.look(at, slots) else return []
  [:to_scheduler(at.author, :seen(snapshot))]
}

fn Node.coordinate(edit self, change: Change) -> List<Envelope> {
  claim keeps_its_word(old @shard, @shard) and identical(@shard.ballots, (old @shard).ballots)
  claim every envelope in result {
    @stands_by(envelope) and envelope is not :to_scheduler(_, :seen(_)) | :to_node(_, :offer(_))
  }

  claim every stamp, outcome in @shard.outcomes {
    (old @shard).outcomes.has(stamp)
      or (stamp == change.stamp and outcome is :committed and change.accesses.is_empty())
  }

  claim every stamp, round in @rounds { (old self).may_have(:submit(change), stamp, round) }

  stamp = change.stamp
  if @shard.outcomes.get(stamp) is some(outcome) {
    return [:to_scheduler(stamp.author, :decided(stamp, outcome))]
  }

  if @rounds.has(stamp) { return [] }
  round = Round(change)
  @rounds[stamp] = round
  if round.waiting.is_empty() {
    prove change.accesses.is_empty() by {
      prove if not change.accesses.is_empty() { change.accesses.has(change.accesses.keys()[0]) }
    }

    return @conclude(stamp, :committed)
  }

  round.ask_for_votes(@shard.id)
}

fn Node.answer_offer(edit self, change: Change) -> List<Envelope> {
  if @shard.outcomes.has(change.stamp) { return @coordinate(change) }
  if @shard.vote(change) is :no(refusal) {
    @shard.settle(change.stamp, :aborted(refusal))
    return @announce(change, :aborted(refusal))
  }

  next = change.shard_after(@shard.id) else return @coordinate(change)
  [:to_node(next, :offer(change))]
}

// A shard that knows the outcome passes it on, so the asker needn't reach the others.
fn Node.answer_prepare(edit self, change: Change) -> Request {
  if @shard.outcomes.get(change.stamp) is some(outcome) { return :decided(change.stamp, outcome) }
  :vote(change.stamp, @shard.id, @shard.vote(change))
}

fn Node.count_vote(edit self, stamp: Stamp, voter: NodeId, vote: Vote) -> List<Envelope> {
  if vote is :no(refusal) { return @conclude(stamp, :aborted(refusal)) }
  edit round = @rounds.get(stamp) else return []
  round.waiting.swap_remove(voter)
  if round.waiting.is_empty() { @conclude(stamp, :committed) } else { [] }
}

// Applies an outcome. If it was coordinating the change, it tells the shards and the scheduler.
fn Node.conclude(edit self, stamp: Stamp, news: Outcome) -> List<Envelope> {
  @shard.settle(stamp, news)
  round = @rounds.swap_remove(stamp) else return []

  // If two shards refused, it may already have an abort on record, with the other's reason.
  @announce(round.change, @shard.outcomes[stamp])
}

fn Node.announce(self, change: Change, outcome: Outcome) -> List<Envelope> {
  claim every envelope in result {
    envelope is :to_node(_, :decided(about, told)) | :to_scheduler(_, :decided(about, told))
      and about == change.stamp
      and told == outcome
  }

  claim result.last() == :to_scheduler(change.stamp.author, :decided(change.stamp, outcome))

  stamp = change.stamp
  var outbox = List<Envelope>()
  for node in change.shards() {
    if node != @shard.id { outbox.push(:to_node(node, :decided(stamp, outcome))) }
  }

  outbox.push(:to_scheduler(stamp.author, :decided(stamp, outcome)))
  outbox
}
