// The proofs are about a Run, and the program plays a simulation. These replay a simulation's
// events in a Run, to show that it takes no step that the proofs leave out, and that a Run does the
// work.
import ./messages { Envelope }
import ./scenario { Faults, PartCount, Patience, Percent, Scenario, Ticks }
import ./simulation { Event }
import ./timetable { SchedulerId, Slot, Stamp }
import ./workload { School, scenario_for }

// `==` ignores the order of an answer's slots, but a scheduler's next request depends on it.
fn is_same(one: Envelope, other: Envelope) -> Bool { one == other and "{one}" == "{other}" }

fn Run.follow(edit self, scenario: Scenario, at: Int, event: Event) {
  match event {
    :started(id, job) => @start(id, job, at + scenario.desks[id].clock_error)
    :delivered(packet) => {
      index = @cluster.sent.find_last_where(envelope => is_same(envelope, packet.envelope))
        else panic("the simulator delivered a message that nobody sent")
      clock_error = match packet.envelope {
        :to_scheduler(id, _) => scenario.desks[id].clock_error
        :to_node(_, _) => 0
      }

      @deliver(index, at + clock_error)
    }
    :timed_out(:node(id)) => @time_out_node(id)
    :timed_out(:scheduler(id)) => @time_out_scheduler(id)
    :lost_patience(id) => @lose_patience(id)
    :crashed(id) => @crash(id)
    :finished(id, report) => expect @reports.last() == report and report.reading.at.author == id
    :lost(_) | :missed(_) | :restarted(_) => {}
  }
}

fn replayed(scenario: Scenario, seed: u64) -> Run {
  homes = scenario.desks.map(desk => desk.home)
  var run = Run(scenario.resources, scenario.node_names.size, homes, scenario.faults.timeout())
  recording = simulation.run(scenario, seed, (at, event) => run.follow(scenario, at, event))
  expect run.reports == recording.jobs.map(job => job.report)
  expect run.cluster.changes.values() == recording.changes
  for id, node in run.cluster.nodes {
    shard = recording.shards[id]
    expect node.shard.ballots == shard.ballots and node.shard.outcomes == shard.outcomes
    expect node.shard.histories.map((slot, history) => (slot, history.versions, history.pending))
      == shard.histories.map((slot, history) => (slot, history.versions, history.pending))
  }

  run
}

type ShortPatience = Int where 1 <= it <= 60

test "the simulator takes only the steps of a Run, whatever the faults" (
  seed: u64,
  skew: Ticks,
  chances: [Percent; 3],
  parts: PartCount?,
  patience: ShortPatience?,
) {
  faults = Faults { loss: chances[0], repeat: chances[1], crash: chances[2], delay: 2, until: 150 }
  school = School { periods: 2, skew, parts: parts else 1, patience }
  _ = replayed(scenario_for(school, faults, seed), seed)
}

test "a Run can reach every kind of ending" {
  faults = Faults { loss: 10, repeat: 10, crash: 1, delay: 3, until: 1500 }
  patience: Patience? = each(none, some(60))
  run = replayed(scenario_for(School { patience }, faults, 1), 1)
  endings = run.reports.map(report => report.ending)
  expect endings.has(:dropped) == (patience is not none)
  expect endings.has(:viewed) and endings.any(ending => ending is :blocked(_))
  expect endings.any(ending => ending is :decided(_, :committed))
  expect endings.any(ending => ending is :decided(_, :aborted(_)))
}

test "a run is replayed although two answers differ only in the order of their slots" {
  seed: u64 = 4701214580629976954
  faults = Faults { repeat: 99, crash: 8, delay: 2, until: 150 }
  _ = replayed(scenario_for(School { periods: 2, skew: 0 }, faults, seed), seed)
}

// Whether any of these slots is held by one of these changes.
fn Run.holds_any(self, slots: [Slot], tries: Set<Stamp>) -> Bool {
  slots.any(slot => {
    @cluster.nodes[slot.node].shard.histories.get(slot)?.pending is some(write)
      and tries.has(write.stamp)
  })
}

test "no read finds a slot held by a job that its scheduler had dropped" (
  seed: u64,
  patience: ShortPatience,
) {
  faults = Faults { loss: 25, repeat: 20, crash: 3, delay: 2, until: 500 }
  scenario = scenario_for(School { campuses: 1, periods: 1, patience }, faults, seed)
  homes = scenario.desks.map(desk => desk.home)
  var run = Run(scenario.resources, scenario.node_names.size, homes, faults.timeout())

  // For each job in hand, how many changes there were when it began. For each stamp that a
  // scheduler reads at, the tries of the jobs that she had dropped by then.
  var began = Map<SchedulerId, Size>()
  var dropped = homes.map(_ => Set<Stamp>())
  var before = Map<Stamp, Set<Stamp>>()
  _ = simulation.run(scenario, seed, (at, event) => {
    run.follow(scenario, at, event)
    match event {
      :started(id, _) => began[id] = run.cluster.changes.size
      :finished(id, report) => if report.ending is :dropped {
        dropped[id].extend(
          run.cluster.changes.keys()[began[id]..].filter(stamp => stamp.author == id)
        )
      }
      :delivered(packet) => if packet.envelope is :to_node(_, :look(stamp, slots, _)) {
        expect not run.holds_any(slots, before[stamp])
      }
      else => {}
    }

    for scheduler in run.schedulers {
      if scheduler.phase is :reading(reading, _, _) { before[reading.at] = dropped[scheduler.id] }
    }
  })
}
