// Runs the nodes and the schedulers on the simulated network. Every choice comes from the seed.
//
// Whoever is waiting asks again at every timeout. Three things keep that from going on forever:
// - If an outage makes someone's asking futile, they rest until it can help (resting.stet).
// - If asking could help, but no job has ended for a very long time, it's put off until the next
//   cue, deadline or end of the faults (lull.stet).
// - If none of those is to come, and no job ends for a while, the run is given up (lull.stet).
import random
import ./futility { Outlook, Wait }
import ./job { Job, Report }
import ./lull { Deadlines, Lull }
import ./machine { Machine, Power }
import ./messages { Envelope, Party, Request }
import ./network { Agenda, happens }
import ./node { Node }
import ./resting { Resting }
import ./scenario { Action, Scenario }
import ./scheduler { Scheduler, Step }
import ./shard { Shard }
import ./timetable { Change, NodeId, SchedulerId, Stamp }
import ./workload { Improviser }

// A node that crashed by chance is down for up to this many timeouts.
const max_downtime = 10

pub data Packet { from: Party, envelope: Envelope }

pub type Event =
  | started(SchedulerId, Job)
  | finished(SchedulerId, Report)
  | delivered(Packet)
  | lost(Packet)
  | missed(Packet)  // It reached a node that was down.
  | timed_out(Party)
  | lost_patience(SchedulerId)
  | crashed(NodeId)
  | restarted(NodeId)

// `began_after` counts the jobs that had ended when this one began. Ticks would tie.
pub data Finished { began_after: Size, ended_at: Int, report: Report }

// The job that a scheduler was still doing when the run ended, how many were queued behind it, and
// the change whose outcome she was waiting for, if any.
pub data Stuck { job: Job, queued: Int = 0, awaited: Stamp? = none }

pub data Traffic { sent: Int = 0, lost: Int = 0, repeated: Int = 0, crashes: Int = 0 }

pub fn Traffic.add(edit self, more: Traffic) {
  @sent += more.sent
  @lost += more.lost
  @repeated += more.repeated
  @crashes += more.crashes
}

// What a run leaves for the audit.
pub data Recording {
  changes: List<Change> = [],
  // In the order that they ended.
  jobs: List<Finished> = [],
  stuck: List<Stuck> = [],
  shards: List<Shard> = [],
  dead_nodes: List<NodeId> = [],
  traffic: Traffic = Traffic {},
}

pub fn Recording.unfinished_jobs(self) -> Int { @stuck.sum(stuck => 1 + stuck.queued) }

type Due =
  | cue(Action)
  | arrival(Packet)
  | alarm(Party)
  | deadline(SchedulerId)
  | recovery(NodeId)
  | new_job(SchedulerId)

type Worker { scheduler: Scheduler, backlog: Deque<Job> = Deque(), began_after: Size = 0 }

type World {
  scenario: Scenario,
  rng: random.Rng,
  machines: List<Machine>,
  workers: List<Worker>,
  improviser: Improviser?,
  now: Int = 0,
  agenda: Agenda<Due> = Agenda(),
  // When each party next times out. An alarm on the agenda for any other time is out of date.
  alarms: Map<Party, Int> = Map(),
  // Likewise for deadlines.
  deadlines: Deadlines = Map(),
  lull: Lull,
  resting: Resting,
  // What has happened in the current step.
  events: List<Event> = [],
  recording: Recording = Recording {},
}

// Plays a scenario until nothing is left to do, or what's left is stuck. `watch` sees each event.
// It may use no clock, file or other port, so its arguments decide the whole run.
pub fn run<E>(scenario: Scenario, seed: u64, watch: fn(Int, Event) fails E) -> Recording
    uses nothing {
  var world = World(scenario, seed)
  while world.agenda.next() is some((at, due)) {
    world.lull.advance_to(at)
    if world.lull.ends_the_run(at, world.deadlines) { break }
    world.now = at
    world.handle(due)
    for event in world.events { watch(at, event) }
    world.events.clear()
  }

  world.into_recording()
}

fn World.new(scenario: Scenario, seed: u64) -> World {
  node_count = scenario.node_names.size
  var world = World {
    scenario,
    rng: random.new(seed),
    machines: List.filled_by(node_count, id => Machine { node: Node(Shard(id)) }),
    workers: List.filled_by(scenario.desks.size, id => {
      Worker {
        scheduler: Scheduler(id, scenario.desks[id].home, node_count, scenario.faults.timeout()),
      }
    }),
    improviser: if scenario.improvised_periods.is_empty() { none } else { Improviser(scenario) },
    lull: Lull(scenario),
    resting: Resting(scenario.faults.timeout()),
  }

  for cue in scenario.cues { world.agenda.add(cue.at, :cue(cue.action)) }
  for cue in scenario.cues {
    if cue.action is :restart(id) { world.machines[id].restarts.push(cue.at) }
  }

  for edit machine in world.machines { machine.restarts.sort() }
  for id in 0..scenario.desks.size { world.plan_new_job(id) }
  world
}

fn World.into_recording(take self) -> Recording {
  var recording = take @recording
  for worker in @workers {
    queued = worker.backlog.size
    match worker.scheduler.phase {
      :idle => if queued > 0 { panic("a scheduler who's free starts her next job at once") }
      :reading(look, _) => recording.stuck.push(Stuck { job: look.reading.job, queued })
      :submitting(submission, _) => {
        awaited = submission.change.stamp
        recording.stuck.push(Stuck { job: submission.reading.job, queued, awaited })
      }
    }
  }

  for id, machine in take @machines {
    if machine.power is not :on { recording.dead_nodes.push(id) }
    recording.shards.push(machine.node.shard)
  }

  recording
}

fn World.timeout(self) -> Int { @scenario.faults.timeout() }

fn World.handle(edit self, take due: Due) {
  if due is :cue(_) { @resting.note_movement(@now) }
  match take due {
    :cue(:assign(id, job)) => @assign(id, job)
    :cue(:crash(id)) => @crash(id, :off)
    :cue(:restart(id)) => @restart(id)
    :recovery(id) => if @machines[id].power == :off_until(@now) { @restart(id) }
    :new_job(id) => if edit @improviser is some(improviser) {
      @assign(id, improviser.next_job(edit @rng))
    }
    :arrival(packet) => @deliver(packet)
    :alarm(party) => if @alarms.get(party) == @now { @time_out(party) }
    :deadline(id) => if @deadlines.get(id) == @now { @lose_patience(id) }
  }
}

fn World.deliver(edit self, packet: Packet) {
  match packet.envelope {
    :to_node(id, _) if @machines[id].power is not :on => @events.push(:missed(packet))
    :to_node(id, request) => {
      @events.push(:delivered(packet))
      @end_node_step(id, @hand_over(id, request))
    }
    :to_scheduler(id, reply) => {
      @events.push(:delivered(packet))
      @end_scheduler_step(id, @workers[id].scheduler.receive(reply, @clock(id)))
      @start_jobs(id)
    }
  }
}

// Has a node take a request, and wakes anyone whose asking may now get somewhere.
fn World.hand_over(edit self, id: NodeId, request: Request) -> List<Envelope> {
  edit node = @machines[id].node
  standing = @resting.standing_before(node, request)
  outbox = node.receive(request)
  if standing is some(before) {
    for party in @resting.parties_to_wake(node, request, before) { @wake(party) }
  }

  if request is :look(_, slots, _) and outbox.is_empty() {
    @resting.note_held_read(slots.size, @now)
  }

  outbox
}

fn World.time_out(edit self, party: Party) {
  @clear_alarm(party)
  @events.push(:timed_out(party))
  @resting.note_timeout(@now)
  match party {
    :node(id) => @end_node_step(id, @machines[id].node.time_out())
    :scheduler(id) => {
      step = @workers[id].scheduler.time_out()
      futile = @resting.scheduler_wait(@outlook(), step.outbox)
      @end_scheduler_step(id, step)
      if futile is some(wait) { @rest(party, wait) }
    }
  }
}

// A deadline comes after all else at its tick, and ties go in the order of the desks.
fn World.set_deadline(edit self, id: SchedulerId) {
  patience = @scenario.desks[id].patience else return
  at = @now + patience
  @deadlines[id] = at
  @agenda.add(at, :deadline(id), rank: 1 + id)
}

fn World.lose_patience(edit self, id: SchedulerId) {
  @deadlines.swap_remove(id)
  @events.push(:lost_patience(id))
  @end_scheduler_step(id, @workers[id].scheduler.lose_patience())
  @start_jobs(id)
}

fn World.set_alarm(edit self, party: Party, stretch: Size) {
  @resting.end(party)
  @lull.note_stretch(stretch)
  @set_alarm_at(party, @lull.next_alarm(@now, stretch, @deadlines))
}

fn World.set_alarm_at(edit self, party: Party, at: Int) {
  @alarms[party] = at
  @agenda.add(at, :alarm(party))
}

fn World.clear_alarm(edit self, party: Party) {
  @resting.end(party)
  @alarms.swap_remove(party)
}

fn World.outlook(self) -> Outlook {
  Outlook { machines: @machines, faults: @scenario.faults, now: @now }
}

// Puts off an alarm that has just been set.
fn World.rest(edit self, party: Party, wait: Wait) {
  skipped = @alarms.swap_remove(party) else panic("its alarm has just been set")
  if @resting.begin(party, skipped, wait, @now) is some(at) { @set_alarm_at(party, at) }
}

fn World.wake(edit self, party: Party) {
  if @resting.wake(party, @now) is some(at) { @set_alarm_at(party, at) }
}

fn World.send(edit self, from: Party, take outbox: List<Envelope>) {
  for envelope in take outbox {
    packet = Packet { from, envelope }
    fate = network.fate(edit @rng, @scenario.faults, @now)
    @recording.traffic.sent += 1
    if fate.repeat is some(at) {
      @recording.traffic.repeated += 1
      @agenda.add(at, :arrival(packet))
    }

    if fate.arrival is some(at) {
      @agenda.add(at, :arrival(packet))
    } else {
      @recording.traffic.lost += 1
      @events.push(:lost(packet))
    }
  }
}

// A crash comes after the step is saved, and cuts its sending short. One that came before the save
// would look like a lost message and an earlier crash.
fn World.end_node_step(edit self, id: NodeId, take outbox: List<Envelope>) {
  party = Party.node(id)
  if @now < @scenario.faults.until and happens(edit @rng, @scenario.faults.crash) {
    outbox.truncate(@rng.between(0, outbox.size))
    @send(party, outbox)
    back_at = @now + @rng.between(1, max_downtime * @timeout())
    @crash(id, :off_until(back_at))
    @agenda.add(back_at, :recovery(id))
    return
  }

  @send(party, outbox)
  @keep_alarm(id)
}

// Messages don't put a node's alarm off, or a busy node would never time out.
fn World.keep_alarm(edit self, id: NodeId) {
  party = Party.node(id)
  if not @machines[id].node.is_waiting() {
    @clear_alarm(party)
  } else if not @alarms.has(party) and not @resting.has(party) {
    @set_alarm(party, @machines[id].node.stretch())
    if @resting.node_wait(@outlook(), id) is some(wait) { @rest(party, wait) }
  }
}

fn World.crash(edit self, id: NodeId, power: Power) {
  if replace(edit @machines[id].power, power) is not :on { return }
  @machines[id].node.crash()
  @clear_alarm(:node(id))
  @recording.traffic.crashes += 1
  @events.push(:crashed(id))
}

fn World.restart(edit self, id: NodeId) {
  if replace(edit @machines[id].power, :on) is :on { return }
  @events.push(:restarted(id))
  @keep_alarm(id)
}

fn World.clock(self, id: SchedulerId) -> Int { @now + @scenario.desks[id].clock_error }

// Has the scheduler make up her next job, after a pause.
fn World.plan_new_job(edit self, id: SchedulerId) {
  if @improviser is none { return }
  at = @now + @rng.below(@timeout())
  if at < @scenario.faults.until { @agenda.add(at, :new_job(id)) }
}

fn World.assign(edit self, id: SchedulerId, take job: Job) {
  @workers[id].backlog.push_back(job)
  @start_jobs(id)
}

fn World.start_jobs(edit self, id: SchedulerId) {
  while not @workers[id].scheduler.is_busy() and @workers[id].backlog.pop_front() is some(job) {
    @workers[id].began_after = @recording.jobs.size
    @events.push(:started(id, job))
    @set_deadline(id)
    @end_scheduler_step(id, @workers[id].scheduler.start(job, @clock(id)))
  }
}

fn World.end_scheduler_step(edit self, id: SchedulerId, take step: Step) {
  Step { outbox, submitted, finished, pause } = take step
  party = Party.scheduler(id)
  if not outbox.is_empty() { @set_alarm(party, submitted?.stretch else 1) }
  if pause is some(timeouts) { @set_alarm(party, timeouts) }
  @send(party, outbox)

  if submitted is some(change) { @recording.changes.push(change) }
  if finished is some(report) {
    @clear_alarm(party)
    @deadlines.swap_remove(id)
    @lull.note_ending(@now)
    if report.ending is not :dropped { @resting.note_movement(@now) }
    @events.push(:finished(id, report))
    if edit @improviser is some(improviser) { improviser.hear(report) }
    @plan_new_job(id)
    @recording.jobs.push(Finished { began_after: @workers[id].began_after, ended_at: @now, report })
  }
}
