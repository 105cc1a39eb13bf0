// The real nodes, on the worst network there is. This is for the proofs, and isn't in the program.
//
// Every message that was ever sent stays in `sent`, and may be delivered at any time, any number of
// times or never. Any node may time out or crash between any two steps. The claims on Cluster hold
// after every such sequence, for any number of nodes and changes.
//
// It assumes that a step's writes to disk are atomic. What it needs of the schedulers is required
// by `admit` and `post`, and run.stet proves that of the real ones.
import ./messages { Abort, Envelope }
import ./node { Node, Round }
import ./shard { Shard, is_in_the_way, keeps_its_word, stays }
import ./timetable { Change, NodeId, Outcome, Slot, Stamp, Version, Vote }

pub type Changes = Map<Stamp, Change>

pub type Cluster {
  pub readonly nodes: List<Node>,
  // All that schedulers have submitted.
  pub readonly changes: Changes = Map(),
  pub readonly sent: List<Envelope> = [],
}
  claim every stamp, change in @changes { change.stamp == stamp }
  claim every id, node in @nodes {
    node.shard.id == id and knows_only_truth(@nodes, @changes, node)
  }
  claim every envelope in @sent { is_truthful(@nodes, @changes, envelope) }
  claim every method { follows(old @nodes, @nodes) }

pub spec fn vote_of(nodes: [Node], id: NodeId, stamp: Stamp) -> Vote? {
  if id < nodes.size { nodes[id].shard.ballots.get(stamp)?.vote } else { none }
}

// The votes on disk decide a change, whether or not anyone has counted them.
pub spec fn is_committed(nodes: [Node], change: Change) -> Bool {
  every slot, _ in change.accesses { vote_of(nodes, slot.node, change.stamp) == :yes }
}

// Whether one of its shards has voted no, so that it can never commit.
pub spec fn is_refused(nodes: [Node], change: Change) -> Bool {
  any slot, _ in change.accesses { vote_of(nodes, slot.node, change.stamp) is some(:no(_)) }
}

pub spec fn is_true_outcome(
  nodes: [Node],
  changes: Changes,
  stamp: Stamp,
  outcome: Outcome,
) -> Bool {
  changes.get(stamp) is some(change) and match outcome {
    :committed => is_committed(nodes, change)
    :aborted(refusal) => {
      change.accesses.has(refusal.slot) and vote_of(nodes, refusal.slot.node, stamp) == :no(refusal)
    }
  }
}

pub spec fn is_true_abort(nodes: [Node], changes: Changes, abort: Abort?) -> Bool {
  if abort is some(known) {
    is_true_outcome(nodes, changes, known.stamp, :aborted(known.refusal))
  }
}

pub spec fn was_submitted(changes: Changes, change: Change) -> Bool {
  changes.get(change.stamp) is some(original) and identical(original, change)
}

spec fn is_true_round(nodes: [Node], changes: Changes, round: Round) -> Bool {
  was_submitted(changes, round.change) and every slot, _ in round.change.accesses {
    round.waiting.has(slot.node) or vote_of(nodes, slot.node, round.change.stamp) == :yes
  }
}

spec fn knows_only_truth(nodes: [Node], changes: Changes, node: Node) -> Bool {
  (every _, ballot in node.shard.ballots { was_submitted(changes, ballot.change) })
    and (every stamp, outcome in node.shard.outcomes {
      is_true_outcome(nodes, changes, stamp, outcome)
    })
    and every _, round in node.rounds { is_true_round(nodes, changes, round) }
}

pub spec fn is_truthful(nodes: [Node], changes: Changes, envelope: Envelope) -> Bool {
  match envelope {
    :to_node(id, :look(_, slots, dropped)) => {
      (every slot in slots { slot.node == id }) and is_true_abort(nodes, changes, dropped)
    }
    :to_node(_, :submit(change) | :offer(change) | :prepare(change, _)) =>
      was_submitted(changes, change)
    :to_node(_, :vote(stamp, voter, vote)) => vote_of(nodes, voter, stamp) == vote
    :to_node(_, :decided(stamp, outcome)) | :to_scheduler(_, :decided(stamp, outcome)) => {
      is_true_outcome(nodes, changes, stamp, outcome)
    }
    :to_scheduler(_, :seen(snapshot)) => every slot, version in snapshot.versions {
      slot.node < nodes.size and stays(nodes[slot.node].shard.histories, slot, snapshot.at, version)
    }
  }
}

// Whether each new no vote names something that was then in its change's way.
pub spec fn refuses_truly(was: [Node], now: [Node], changes: Changes) -> Bool {
  every stamp, change in changes {
    every id in 0..was.size {
      if vote_of(was, id, stamp) is none and vote_of(now, id, stamp) is some(:no(refusal)) {
        is_in_the_way(was[id].shard.histories, change, refusal)
      }
    }
  }
}

// Whether no node has gone back on its word.
pub spec fn follows(was: [Node], now: [Node]) -> Bool {
  was.size == now.size and every id in 0..was.size { keeps_its_word(was[id].shard, now[id].shard) }
}

pub fn Cluster.new(size: Size) -> Cluster {
  Cluster { nodes: List.filled_by(size, id => Node(Shard(id))) }
}

// A scheduler has made a new change, which she may now submit.
pub fn Cluster.admit(edit self, change: Change) {
  proved require not @changes.has(change.stamp)
  claim identical(@nodes, old @nodes)
  claim was_submitted(@changes, change)
  claim every stamp: Stamp {
    stamp == change.stamp or identical(@changes.get(stamp), (old @changes).get(stamp))
  }

  @changes[change.stamp] = change
}

// A scheduler's messages go out, just as she wrote them.
pub fn Cluster.post(edit self, outbox: [Envelope]) {
  proved require every envelope in outbox { is_truthful(@nodes, @changes, envelope) }
  claim identical(@nodes, old @nodes) and identical(@changes, old @changes)
  claim @sent == old @sent + outbox

  @sent.extend(outbox)
}

pub fn Cluster.deliver(edit self, index: Size) {
  require index < @sent.size
  claim identical(@changes, old @changes) and refuses_truly(old @nodes, @nodes, @changes)

  :to_node(id, request) = @sent[index] else return
  if id >= @nodes.size { return }
  spec was = @nodes
  outbox = @nodes[id].receive(request)
  prove follows(was, @nodes)
  proof truth_lasts(was, @nodes, @changes)
  prove knows_only_truth(@nodes, @changes, was[id])
  prove is_truthful(@nodes, @changes, :to_node(id, request))
  prove every _, ballot in @nodes[id].shard.ballots { was_submitted(@changes, ballot.change) }
  prove every stamp, outcome in @nodes[id].shard.outcomes {
    is_true_outcome(@nodes, @changes, stamp, outcome)
  }

  prove knows_only_truth(@nodes, @changes, @nodes[id])
  prove every envelope in outbox { is_truthful(@nodes, @changes, envelope) }
  @sent.append(outbox)
}

pub fn Cluster.time_out(edit self, id: NodeId) {
  require id < @nodes.size

  spec was = @nodes
  outbox = @nodes[id].time_out()
  proof truth_lasts(was, @nodes, @changes)
  @sent.append(outbox)
}

// A node is down for as long as nothing is delivered to it.
pub fn Cluster.crash(edit self, id: NodeId) {
  require id < @nodes.size

  @nodes[id].crash()
}

proof fn truth_lasts(was: [Node], now: [Node], changes: Changes) {
  require follows(was, now)
  claim every node in was {
    if knows_only_truth(was, changes, node) { knows_only_truth(now, changes, node) }
  }

  claim every envelope: Envelope {
    if is_truthful(was, changes, envelope) { is_truthful(now, changes, envelope) }
  }

  prove every id: NodeId {
    every stamp: Stamp {
      if vote_of(was, id, stamp) is some(vote) { vote_of(now, id, stamp) == vote }
    }
  }
}
