import ./messages { Reply }
import ./samples { ada, art, ben, biology, booking, hall, lesson, newest }
import ./timetable { Booking, Refusal }

const teachers = 0
const rooms = 1
const office = 2

// Three nodes, and a network that delivers in order, one message at a time.
type Bench {
  nodes: List<Node> = List.filled_by(3, id => Node(Shard(id))),
  dead: NodeId? = none,
  in_flight: List<Envelope> = [],
  replies: List<Reply> = [],
}

fn Bench.submit(edit self, change: Change, coordinator: NodeId) {
  @in_flight.push(:to_node(coordinator, :submit(change)))
}

fn Bench.deliver(edit self, count: Int = 1000) {
  for _ in 0..count {
    if @in_flight.is_empty() { return }
    match @in_flight.remove(0) {
      :to_node(id, request) => if @dead != id { @in_flight.append(@nodes[id].receive(request)) }
      :to_scheduler(_, reply) => @replies.push(reply)
    }
  }
}

// Lets enough timeouts pass for a shard to take over.
fn Bench.wait(edit self) {
  for _ in 0..2 {
    for id in 0..3 {
      if @dead != id { @in_flight.append(@nodes[id].time_out()) }
    }

    @deliver()
  }
}

fn Bench.bookings(self, slots: [Slot]) -> List<Booking> {
  slots.map(slot => {
    history = @nodes[slot.node].shard.histories.get(slot) else return :free
    newest(history).booking
  })
}

test "a change commits on both shards, whoever coordinates it" {
  var bench = Bench {}
  bench.submit(art(), each(teachers, rooms, office))
  bench.deliver()
  expect bench.replies == [:decided(art().stamp, :committed)]
  expect bench.bookings([ada, hall]) == [lesson("Art"), lesson("Art")]
  expect not bench.nodes.any(node => node.is_waiting())
}

test "one shard's no undoes the other's yes" {
  var bench = Bench {}
  bench.submit(art(), office)
  bench.submit(biology(), teachers)
  bench.deliver()
  expect bench.replies.has(:decided(biology().stamp, :aborted(Refusal {
    slot: hall,
    conflict: :held,
  })))

  expect bench.bookings([ada, ben, hall]) == [lesson("Art"), :free, lesson("Art")]
  expect not bench.nodes.any(node => node.is_waiting())
}

test "the shards finish a change whose coordinator dies for good, at any point" {
  var bench = Bench {}
  bench.submit(art(), office)
  delivered = each(1..=7)
  bench.deliver(delivered)
  bench.dead = office

  // It dies partway through sending.
  bench.in_flight.truncate(each(0..=3))
  bench.deliver()
  has_spread = bench.nodes[..office].any(node => node.shard.ballots.has(art().stamp))
  bench.wait()

  expected: Booking = if has_spread { lesson("Art") } else { :free }
  expect bench.bookings([ada, hall]) == [expected, expected]
  expect not bench.nodes[..office].any(node => node.is_waiting())
}

test "a shard that crashes after its vote keeps its promise" {
  var bench = Bench {}
  bench.submit(art(), office)
  bench.deliver(3)
  bench.dead = rooms
  bench.nodes[rooms].crash()
  bench.deliver()
  expect bench.replies == [:decided(art().stamp, :committed)]

  // It missed the outcome, and learns it from the other shard.
  bench.dead = office
  bench.wait()
  expect bench.bookings([ada, hall]) == [lesson("Art"), lesson("Art")]
}

test "a shard never gives up on a change while another shard is down" {
  var bench = Bench { dead: rooms }
  bench.submit(art(), office)
  for _ in 0..10 { bench.wait() }
  expect bench.replies.is_empty() and bench.nodes[teachers].shard.in_doubt.has(art().stamp)

  bench.dead = none
  bench.wait()
  expect bench.bookings([ada, hall]) == [lesson("Art"), lesson("Art")]
}

test "a change that's submitted again is made once" {
  var bench = Bench {}
  bench.submit(art(), office)
  bench.deliver(each(0..=8))
  bench.submit(art(), each(teachers, rooms, office))
  bench.deliver()
  expect bench.replies.all(reply => reply == :decided(art().stamp, :committed))
  expect bench.nodes[rooms].shard.histories[hall].versions.size == 1
}

test "a change that arrives after its abort holds nothing" {
  var node = Node(Shard(rooms))
  aborted = Outcome.aborted(Refusal { slot: ada, conflict: :changed })
  expect node.receive(:decided(art().stamp, aborted)).is_empty()
  expect node.receive(:prepare(art(), office)) == [:to_node(office, :decided(art().stamp, aborted))]
  expect not node.is_waiting()
}

test "a change with no slots commits at once" {
  var bench = Bench {}
  nothing = booking(5, "Art", [])
  bench.submit(nothing, office)
  bench.deliver()
  expect bench.replies == [:decided(nothing.stamp, :committed)]
}

test "a coordinator that owns nothing asks again for just the votes that were lost" {
  var node = Node(Shard(office))
  _ = node.receive(:submit(art()))
  _ = node.receive(:vote(art().stamp, teachers, :yes))
  expect node.is_waiting() and node.time_out() == [:to_node(rooms, :prepare(art(), office))]
}

test "of two rivals that are offered, one commits, and the other never reaches the second shard" {
  rival = booking(7, "Biology", [ada, hall])
  var bench = Bench {
    in_flight: [art(), rival].map(change => Envelope.to_node(teachers, :offer(change))),
  }

  bench.deliver()
  expect bench.replies == [
    :decided(rival.stamp, :aborted(Refusal { slot: ada, conflict: :held })),
    :decided(art().stamp, :committed),
  ]

  expect not bench.nodes[rooms].shard.ballots.has(rival.stamp)
  expect not bench.nodes.any(node => node.is_waiting())
}

test "an offer that the second shard refuses is dropped by the first" {
  var bench = Bench {}
  bench.submit(art(), office)
  bench.deliver()
  bench.in_flight.push(:to_node(teachers, :offer(biology())))
  bench.deliver()
  expect bench.replies[1..]
    == [:decided(biology().stamp, :aborted(Refusal { slot: hall, conflict: :changed }))]
  expect bench.bookings([ben]) == [:free] and not bench.nodes.any(node => node.is_waiting())
}

test "an offered change is made once, wherever it's lost or repeated" {
  offer = Envelope.to_node(teachers, :offer(art()))
  var bench = Bench { in_flight: [offer] }
  bench.deliver(each(1..=8))
  if each(false, true) { bench.in_flight.clear() } else { bench.in_flight.push(offer) }
  bench.deliver()
  bench.wait()
  expect bench.replies.all(reply => reply == :decided(art().stamp, :committed))
  expect [ada, hall].all(slot => bench.nodes[slot.node].shard.histories[slot].versions.size == 1)
  expect not bench.nodes.any(node => node.is_waiting())
}
