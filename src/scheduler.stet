// A scheduler at her desk. She does one job at a time: she reads its slots at one timestamp, and
// then submits her change at a later one.
import ./messages { Envelope, Reply }
import ./moves { Move, Obstacle }
import ./timetable { Change, NodeId, Outcome, SchedulerId, Slot, Snapshot, Stamp, Version, origin }

pub type Job = move(Move) | view(List<Slot>)

// How a job ended.
pub type Ending =
  | viewed
  | blocked(Obstacle)  // What she read ruled the move out, so she submitted nothing.
  | decided(Stamp, Outcome)

// A job, and the slots that she has read for it, as they were just before `at`.
pub data Reading { job: Job, at: Stamp, versions: Map<Slot, Version> }

pub data Report { reading: Reading, ending: Ending }

// What she does in one step.
pub data Step { outbox: List<Envelope> = [], submitted: Change? = none, finished: Report? = none }

type Phase =
  | idle
  | reading(Reading, missing: Set<Slot>, is_second_look: Bool)
  | submitting(Reading, Change, coordinator: NodeId)

pub type NodeCount = Size where it >= 1

pub type Scheduler {
  id: SchedulerId,
  // The node that she asks first to coordinate a change.
  home: NodeId,
  node_count: NodeCount,
  // The latest stamp that she has issued or heard of.
  latest: Stamp = origin,
  phase: Phase = :idle,
}
  claim every method { @id == old @id and old @latest <= @latest }

pub fn Scheduler.new(id: SchedulerId, home: NodeId, node_count: NodeCount) -> Scheduler {
  Scheduler { id, home, node_count }
}

pub fn Scheduler.is_busy(self) -> Bool { @phase is not :idle }

// `clock` is the time by her own clock, here and below. It may be wrong, or even run backward.
pub fn Scheduler.start(edit self, job: Job, clock: Int) -> Step {
  require not @is_busy()

  @look(job, clock, is_second_look: false)
}

pub fn Scheduler.receive(edit self, reply: Reply, clock: Int) -> Step {
  match reply {
    :seen(snapshot) => @add_snapshot(snapshot, clock)
    :decided(stamp, outcome) => {
      :submitting(reading, change, _) = @phase else return Step {}
      if stamp == change.stamp { @finish(reading, :decided(stamp, outcome)) } else { Step {} }
    }
  }
}

// Asks again. Her coordinator may be dead, so the same change goes to the next node.
pub fn Scheduler.time_out(edit self) -> Step {
  match @phase {
    :idle => Step {}
    :reading(reading, missing, _) => Step { outbox: ask_for(missing, reading.at) }
    :submitting(reading, change, coordinator) => {
      Step { outbox: [@submit(reading, change, (coordinator + 1) % @node_count)] }
    }
  }
}

// A hybrid logical clock: the stamp follows her clock, unless that would repeat or go back.
fn Scheduler.issue_stamp(edit self, clock: Int) -> Stamp {
  claim result.author == @id and result == @latest and old @latest < result

  @latest = Stamp { tick: max(@latest.tick + 1, clock), author: @id }
  @latest
}

fn Scheduler.look(edit self, job: Job, clock: Int, is_second_look: Bool) -> Step {
  reading = Reading { job, at: @issue_stamp(clock), versions: Map() }
  missing = Set.of(job.slots())
  if missing.is_empty() { return @act_on(reading, clock) }
  outbox = ask_for(missing, reading.at)
  @phase = :reading(reading, missing, is_second_look)
  Step { outbox }
}

fn Scheduler.add_snapshot(edit self, snapshot: Snapshot, clock: Int) -> Step {
  :reading(reading, missing, is_second_look) = edit @phase else return Step {}
  if snapshot.at != reading.at { return Step {} }
  for slot, version in snapshot.versions {
    reading.versions[slot] = version
    missing.swap_remove(slot)
  }

  if @latest < snapshot.read_mark { @latest = snapshot.read_mark }
  if not missing.is_empty() { return Step {} }

  // If her clock was behind, she may have read the past. It has now caught up with all that
  // happened before she began, so one more look is enough.
  is_behind = reading.at < @latest
  done = copy reading
  if is_behind and not is_second_look { return @look(done.job, clock, is_second_look: true) }
  @act_on(done, clock)
}

fn Scheduler.act_on(edit self, reading: Reading, clock: Int) -> Step {
  :move(move) = reading.job else return @finish(reading, :viewed)
  match move.plan(reading.versions, reading.at) {
    :blocked(obstacle) => @finish(reading, :blocked(obstacle))
    :go(accesses) => {
      change = Change { stamp: @issue_stamp(clock), accesses }
      Step { outbox: [@submit(reading, change, @home)], submitted: change }
    }
  }
}

fn Scheduler.submit(edit self, reading: Reading, change: Change, coordinator: NodeId) -> Envelope {
  @phase = :submitting(reading, change, coordinator)
  :to_node(coordinator, :submit(change))
}

fn Scheduler.finish(edit self, reading: Reading, ending: Ending) -> Step {
  @phase = :idle
  Step { finished: Report { reading, ending } }
}

pub fn Job.slots(self) -> List<Slot> {
  match self {
    :move(move) => move.slots()
    :view(slots) => slots
  }
}

fn ask_for(missing: Set<Slot>, at: Stamp) -> List<Envelope> {
  by_node = missing.keys().group_by(slot => slot.node)
  by_node.map((node, slots) => Envelope.to_node(node, :look(at, slots)))
}
