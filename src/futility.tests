import ./samples { ada, art, hall, look_at, stamp }
import ./timetable { Refusal }

// The teachers' node has voted for a booking, and the rooms' node is down until tick 900.
fn half_voted() -> List<Machine> {
  var teachers = Node(Shard(0))
  _ = teachers.receive(:prepare(art(), 1))
  [Machine { node: teachers }, Machine { node: Node(Shard(1)), power: :off, restarts: [20, 900] }]
}

test "a reader waits for a dead shard's restart, and for the change that holds her slot" {
  machines = half_voted()
  outlook = Outlook { machines, faults: Faults {}, now: 20 }
  expect outlook.scheduler_wait([look_at(6, ada), look_at(6, hall)])
    == Wait { until: 900, changes: [stamp(5)] }
  expect outlook.scheduler_wait([look_at(4, ada), look_at(4, hall)]) is none
}

test "she keeps asking while her read has news of a dropped job for the shard" {
  machines = half_voted()
  abort = Abort { stamp: stamp(5), refusal: Refusal { slot: hall, conflict: :overtaken } }
  outlook = Outlook { machines, faults: Faults {}, now: 20 }
  expect outlook.scheduler_wait([look_at(6, ada, abort)]) is none
}

test "a node waits only once it has the votes of all the shards that are up" {
  var machines = half_voted()
  for _ in 0..2 {
    _ = machines[0].node.time_out()
    expect Outlook { machines, faults: Faults {}, now: 20 }.node_wait(0) is none
  }

  _ = machines[0].node.receive(:vote(stamp(5), 0, :yes))
  expect Outlook { machines, faults: Faults {}, now: 20 }.node_wait(0) == Wait { until: 900 }
}
