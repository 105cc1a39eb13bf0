// The proofs are about a Run, and the program plays a simulation. These replay a simulation's
// events in a Run, to show that it takes no step that the proofs leave out, and that a Run does the
// work.
import ./messages { Envelope }
import ./outages { Story }
import ./samples { ShortPatience }
import ./scenario { Faults, PartCount, Patience, Percent, Scenario, Ticks }
import ./simulation { Event }
import ./timetable { NodeId, SchedulerId, Slot, Stamp }
import ./workload { School, scenario_for }

// `==` ignores the order of an answer's slots, but a scheduler's next request depends on it.
fn is_same(one: Envelope, other: Envelope) -> Bool { one == other and "{one}" == "{other}" }

// A Run of the scenario's nodes and schedulers, before anything has happened.
fn start_of(scenario: Scenario) -> Run {
  homes = scenario.desks.map(desk => desk.home)
  Run(scenario.resources, scenario.node_names.size, homes, scenario.faults.timeout())
}

fn Run.follow(edit self, scenario: Scenario, at: Int, event: Event) {
  match event {
    :started(id, job) => @start(id, job, at + scenario.desks[id].clock_error)
    :delivered(packet) => {
      index = @cluster.sent.find_last_where(envelope => is_same(envelope, packet.envelope))
        else panic("the simulator delivered a message that nobody sent")
      clock_error = match packet.envelope {
        :to_scheduler(id, _) => scenario.desks[id].clock_error
        :to_node(_, _) => 0
      }

      @deliver(index, at + clock_error)
    }
    :timed_out(:node(id)) => @time_out_node(id)
    :timed_out(:scheduler(id)) => @time_out_scheduler(id)
    :lost_patience(id) => @lose_patience(id)
    :crashed(id) => @crash(id)
    :finished(id, report) => expect @reports.last() == report and report.reading.at.author == id
    :lost(_) | :missed(_) | :restarted(_) => {}
  }
}

fn replayed(scenario: Scenario, seed: u64) -> Run {
  var run = start_of(scenario)
  recording = simulation.run(scenario, seed, (at, event) => run.follow(scenario, at, event))
  expect run.reports == recording.jobs.map(job => job.report)
  expect run.cluster.changes.values() == recording.changes
  for id, node in run.cluster.nodes {
    shard = recording.shards[id]
    expect node.shard.ballots == shard.ballots and node.shard.outcomes == shard.outcomes
    expect node.shard.histories.map((slot, history) => (slot, history.versions, history.pending))
      == shard.histories.map((slot, history) => (slot, history.versions, history.pending))
  }

  run
}

test "the simulator takes only the steps of a Run, whatever the faults" (
  seed: u64,
  skew: Ticks,
  chances: [Percent; 3],
  parts: PartCount?,
  patience: ShortPatience?,
) {
  faults = Faults { loss: chances[0], repeat: chances[1], crash: chances[2], delay: 2, until: 150 }
  school = School { periods: 2, skew, parts: parts else 1, patience }
  _ = replayed(scenario_for(school, faults, seed), seed)
}

test "a Run can reach every kind of ending" {
  faults = Faults { loss: 10, repeat: 10, crash: 1, delay: 3, until: 1500 }
  patience: Patience? = each(none, some(60))
  run = replayed(scenario_for(School { patience }, faults, 1), 1)
  endings = run.reports.map(report => report.ending)
  expect endings.has(:dropped) == (patience is not none)
  expect endings.has(:viewed) and endings.any(ending => ending is :blocked(_))
  expect endings.any(ending => ending is :decided(_, :committed))
  expect endings.any(ending => ending is :decided(_, :aborted(_)))
}

test "a run is replayed although two answers differ only in the order of their slots" {
  seed: u64 = 4701214580629976954
  faults = Faults { repeat: 99, crash: 8, delay: 2, until: 150 }
  _ = replayed(scenario_for(School { periods: 2, skew: 0 }, faults, seed), seed)
}

// Whether any of these slots is held by one of these changes.
fn Run.holds_any(self, slots: [Slot], tries: Set<Stamp>) -> Bool {
  slots.any(slot => {
    @cluster.nodes[slot.node].shard.histories.get(slot)?.pending is some(write)
      and tries.has(write.stamp)
  })
}

test "no read finds a slot held by a job that its scheduler had dropped" (
  seed: u64,
  patience: ShortPatience,
) {
  faults = Faults { loss: 25, repeat: 20, crash: 3, delay: 2, until: 500 }
  scenario = scenario_for(School { campuses: 1, periods: 1, patience }, faults, seed)
  var run = start_of(scenario)

  // For each job in hand, how many changes there were when it began. For each stamp that a
  // scheduler reads at, the tries of the jobs that she had dropped by then.
  var began = Map<SchedulerId, Size>()
  var dropped = scenario.desks.map(_ => Set<Stamp>())
  var before = Map<Stamp, Set<Stamp>>()
  _ = simulation.run(scenario, seed, (at, event) => {
    run.follow(scenario, at, event)
    match event {
      :started(id, _) => began[id] = run.cluster.changes.size
      :finished(id, report) => if report.ending is :dropped {
        dropped[id].extend(
          run.cluster.changes.keys()[began[id]..].filter(stamp => stamp.author == id)
        )
      }
      :delivered(packet) => if packet.envelope is :to_node(_, :look(stamp, slots, _)) {
        expect not run.holds_any(slots, before[stamp])
      }
      else => {}
    }

    for scheduler in run.schedulers {
      if scheduler.phase is :reading(look, _) { before[look.reading.at] = dropped[scheduler.id] }
    }
  })
}

// Has everyone who's up time out a few times, and delivers all that they send to those who are up.
fn Run.ask_around(edit self, dead: Set<NodeId>, clock: Int) {
  var next = @cluster.sent.size
  for _ in 0..2 * @cluster.nodes.size {
    for id in 0..@schedulers.size { @time_out_scheduler(id) }
    for id in 0..@cluster.nodes.size {
      if not dead.has(id) { @time_out_node(id) }
    }

    while next < @cluster.sent.size {
      if not (@cluster.sent[next] is :to_node(id, _) and dead.has(id)) { @deliver(next, clock) }
      next += 1
    }
  }
}

fn Run.readings(self) -> List<Reading> {
  @schedulers.filter_map(scheduler => {
    :reading(look, _) = scheduler.phase else return none
    look.reading
  })
}

test "the simulator skips ahead only if no asking could get anywhere" (seed: u64, story: Story) {
  // In these two, messages get nowhere, or nodes forget them.
  if story.weather is :no_network | :no_memory { return }

  scenario = story.scenario()
  var run = start_of(scenario)
  var dead = Set<NodeId>(), last = 0
  _ = simulation.run(scenario, seed, (at, event) => {
    if at > last + 100 {
      var trial = copy run
      trial.ask_around(dead, last)
      expect trial.reports == run.reports
      expect trial.readings() == run.readings()
      for id, node in trial.cluster.nodes {
        was = run.cluster.nodes[id]
        expect node.shard.ballots == was.shard.ballots and node.shard.outcomes == was.shard.outcomes
        if story.weather.crash == 0 { expect node.rounds == was.rounds }
      }
    }

    run.follow(scenario, at, event)
    last = at
    if event is :crashed(id) { dead.add(id) }
    if event is :restarted(id) { dead.swap_remove(id) }
  })
}
