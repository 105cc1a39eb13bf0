// Works out when asking again can't help, however well the messages get through, so that the
// simulator needn't play it. It sees every node and the script's future, which no party could.
import ./machine { Machine }
import ./messages { Abort, Envelope }
import ./node { Node }
import ./scenario { Faults }
import ./shard { Shard, must_wait }
import ./timetable { Change, NodeId, Slot, Stamp }

// Asking is futile before the tick `until`, or for good if that's none, unless some node first
// learns the outcome of one of `changes`.
pub data Wait { until: Int? = none, changes: List<Stamp> = [] }

pub data Outlook { machines: [Machine], faults: Faults, now: Int }

// How long it's futile for a scheduler to repeat what she sent at her last timeout, if it is.
pub fn Outlook.scheduler_wait(self, outbox: [Envelope]) -> Wait? {
  if @is_certain(@faults.loss) { return Wait { until: @faults.until } }
  if outbox is [:to_node(_, :submit(change))] { return @submitter_wait(change) }

  var dead = List<NodeId>(), holders = List<Stamp>()
  for envelope in outbox {
    :to_node(id, :look(at, slots, dropped)) = envelope else return none
    if @is_off(id) {
      dead.push(id)
    } else {
      shard = @machines[id].node.shard
      stamp = try holder(shard, at, slots, dropped)
      if not @is_in_outage(shard.ballots[stamp].change) { return none }
      holders.push(stamp)
    }
  }

  Wait { until: @first_restart(dead), changes: holders }
}

// A change that this read must wait for, unless the read has news for the shard.
fn holder(shard: Shard, at: Stamp, slots: [Slot], dropped: Abort?) -> Stamp? {
  if dropped is some(abort) and not shard.outcomes.has(abort.stamp) { return none }
  slot = try slots.first_where(slot => must_wait(shard.histories, slot, at))
  shard.histories[slot].pending?.stamp
}

// She asks each node in turn. One that's already counting the votes does nothing more for her.
fn Outlook.submitter_wait(self, change: Change) -> Wait? {
  for machine in @machines {
    if machine.power is :off { continue }
    if machine.node.shard.outcomes.has(change.stamp) { return none }
    if not @is_forgetful() and not machine.node.rounds.has(change.stamp) { return none }
  }

  if not @is_in_outage(change) { return none }
  if @is_forgetful() and not @is_undecidable(change) and not @is_cut_off() { return none }
  @wait_for_any_news([change.stamp])
}

// How long it's futile for a node to time out, if it is.
pub fn Outlook.node_wait(self, id: NodeId) -> Wait? {
  // It would crash at each timeout, and so never get as far as asking.
  if @is_certain(@faults.crash) { return Wait { until: @faults.until } }

  node = @machines[id].node
  if @is_forgetful() { return @forgetful_node_wait(node) }
  if not node.shard.in_doubt.all(stamp => node.rounds.has(stamp)) { return none }
  if not node.rounds.all((_, round) => round.waiting.all(voter => @is_off(voter))) { return none }
  Wait { until: @first_restart(node.rounds.map((_, round) => round.waiting.keys()).join([])) }
}

fn Outlook.forgetful_node_wait(self, node: Node) -> Wait? {
  for _, round in node.rounds {
    // It may have had a shard's vote just before that shard died.
    if not round.waiting.any(voter => @is_off(voter)) { return none }
    if not @is_undecidable(round.change) { return none }
  }

  in_doubt = node.shard.in_doubt.keys()
  if not in_doubt.all(stamp => @is_undecidable(node.shard.ballots[stamp].change)) { return none }
  @wait_for_any_news(in_doubt + node.rounds.keys())
}

// While nodes crash by chance, they keep losing their counts and starting again, so there's always
// someone left to ask. Then only the disks can show that it's futile.
fn Outlook.is_forgetful(self) -> Bool { @faults.crash > 0 and @now < @faults.until }

// Whether every live shard has voted yes and knows no more, and no new count could be finished.
fn Outlook.is_undecidable(self, change: Change) -> Bool {
  @is_in_outage(change)
    and change.shards()
      .all(id => @is_off(id) or @machines[id].node.shard.in_doubt.has(change.stamp))
}

// Whether one of its shards is off, or no node outlives a step. Nobody rests for any other change.
fn Outlook.is_in_outage(self, change: Change) -> Bool {
  @is_certain(@faults.crash) or change.accesses.any((slot, _) => @is_off(slot.node))
}

// Whether only one node is up, and it's always down again when a message to itself arrives.
fn Outlook.is_cut_off(self) -> Bool {
  @is_certain(@faults.crash)
    and @faults.delay == 1
    and @machines.count(machine => machine.power is not :off) == 1
}

// Any node that restarts may know an outcome, or take up a count.
fn Outlook.wait_for_any_news(self, changes: [Stamp]) -> Wait {
  var ticks = @machines.filter_map(machine => machine.next_restart(@now))
  if @is_forgetful() { ticks.push(@faults.until) }
  Wait { until: ticks.min(), changes }
}

fn Outlook.first_restart(self, nodes: [NodeId]) -> Int? {
  nodes.filter_map(id => @machines[id].next_restart(@now)).min()
}

fn Outlook.is_off(self, id: NodeId) -> Bool { @machines[id].power is :off }

fn Outlook.is_certain(self, chance: Int) -> Bool { chance == 100 and @now < @faults.until }
