// The proofs say what can't happen. These show that the model they're about does the work.
import ./samples { art, biology, hall, look_at }

type Id = Size where it < 3
type Move = deliver(age: u8) | time_out(Id) | crash(Id) | submit(is_art: Bool, Id)

fn Cluster.submit(edit self, change: Change, coordinator: NodeId) {
  if not @changes.has(change.stamp) { @admit(change) }
  @post([:to_node(coordinator, :submit(@changes[change.stamp]))])
}

fn Cluster.deliver_from(edit self, first: Size) {
  var index = first
  while index < @sent.size {
    @deliver(index)
    index += 1
  }
}

test "after any turmoil, a sound network gives the room to exactly one" (moves: List<Move>) {
  var cluster = Cluster(3)
  cluster.submit(art(), 2)
  for move in moves {
    match move {
      :deliver(age) => cluster.deliver(cluster.sent.size - 1 - age % cluster.sent.size)
      :time_out(id) => cluster.time_out(id)
      :crash(id) => cluster.crash(id)
      :submit(is_art, id) => cluster.submit(if is_art { art() } else { biology() }, id)
    }
  }

  // What's in flight is lost, and both schedulers try again.
  calm = cluster.sent.size
  for change in [art(), biology()] { cluster.submit(change, 2) }
  cluster.deliver_from(calm)
  for _ in 0..2 {
    first = cluster.sent.size
    for id in 0..3 { cluster.time_out(id) }
    cluster.deliver_from(first)
  }

  winners = [art(), biology()].filter(change => {
    cluster.nodes[2].shard.outcomes[change.stamp] is :committed
  })

  expect winners.size == 1 and not cluster.nodes.any(node => node.is_waiting())

  last = cluster.sent.size
  cluster.post([look_at(9, hall)])
  cluster.deliver(last)
  expect cluster.sent[last + 1] is :to_scheduler(_, :seen(snapshot))
    and snapshot.versions.map((slot, version) => (slot, version.stamp))
      == [(hall, winners[0].stamp)]
}
