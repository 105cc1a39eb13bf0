// A scheduler at her desk. She does one job at a time: she reads its slots at one timestamp, and
// then submits her change at a later one. If a slot was only held, or used at a later timestamp,
// she reads them again and tries again, unless her patience has run out.
import ./job { Ending, Job, Reading, Report }
import ./messages { Abort, Envelope, Reply }
import ./moves { plan }
import ./spent_ticks { SpentTicks }
import ./timetable {
  Change, NodeId, Outcome, SchedulerId, Slot, Snapshot, Stamp, Tick, Version, origin,
}

// What she does in one step.
pub data Step {
  outbox: List<Envelope> = [],
  submitted: Change? = none,
  finished: Report? = none,
  // She sends nothing now, and goes on when she's timed out after this many timeouts.
  pause: Size? = none,
}

pub type Phase =
  | idle
  | reading(Reading, missing: Set<Slot>, is_second_look: Bool)
  | submitting(Reading, Change, coordinator: NodeId)

// A held slot, which she reads before any other. Its shard won't answer until the change that holds
// it has ended, so her reads can't overtake that change at the shards it has yet to reach.
type Gate {
  slot: Slot,
  // A stamp that she heard of there. It's hers to follow on from only once she's through.
  catch_up_to: Stamp = origin,
}

// The slots that she asks each node for.
type Batches = Map<NodeId, Frozen<List<Slot>>>

pub type NodeCount = Size where it >= 1

// More than any two schedulers' clocks can differ by, so a longer lead would gain nothing.
const max_lead = 4_000_000_000_000

// One timeout is long enough for a retry to pass this many shards, which is all that one move has.
const shards_per_timeout = 4

// A job that has found a slot held this many times is taken to be in a crowd of rivals.
const crowded_after = 3

pub type Scheduler {
  pub readonly id: SchedulerId,
  // The node that she asks first to coordinate a change.
  home: NodeId,
  node_count: NodeCount,
  // About how many ticks a try takes.
  pace: Size,
  // The latest stamp that she has issued or heard of, leaving out any that's beyond her gate.
  pub readonly latest: Stamp = origin,
  pub readonly phase: Phase = :idle,
  // How far ahead she stamps a retry, so that reads made while it's on its way don't overtake it.
  // It doubles at each refusal, and so soon outruns any reader's clock. It's 0 for a first try.
  lead: Size = 0,
  // How many of this job's tries were refused for a held slot.
  times_held: Size = 0,
  gate: Gate? = none,
  // What she asked for at her last timeout, if no answer has come since. Sorting a large job's
  // slots afresh each time would make an outage slow to play.
  unanswered: Batches? = none,
  spent_ticks: SpentTicks = SpentTicks(),
  // This job's last refused try. Each earlier one was read past, so it can hold nothing.
  last_abort: Abort? = none,
  // For each shard, that of the last job that she dropped there. The shard may have missed the
  // news, and have nobody left to ask, so it goes with her reads.
  dropped_tries: Map<NodeId, Abort> = Map(),
  // Whether she'll drop this job if its change is refused, and not try again.
  pub readonly is_out_of_patience: Bool = false,
}
  claim if @phase is :reading(reading, missing, _) {
    reading.at.author == @id and every slot: Slot {
      if reading.job.needs(slot) { reading.versions.has(slot) or missing.has(slot) }
    }
  }
  claim if @phase is :submitting(reading, change, _) {
    reading.leads_to(change) and change.stamp.author == @id and change.stamp <= @latest
  }
  claim if @unanswered is some(batches) {
    @phase is :reading(reading, missing, _)
      and is_by_owner(batches)
      and identical(batches, next_batches(@gate, reading, missing))
  }
  claim if @is_out_of_patience { @phase is :submitting(_, _, _) }
  claim every method { @id == old @id and old @latest <= @latest }

// What she has read so far for the job in hand.
pub spec fn Scheduler.reading(self) -> Reading? {
  match @phase {
    :idle => none
    :reading(reading, _, _) | :submitting(reading, _, _) => reading
  }
}

// What she has read by the end of this step, which may have finished her job.
pub spec fn Step.reading(self, now: Scheduler) -> Reading? { @finished?.reading else now.reading() }

// Whether she has this refusal on record, to pass on.
pub spec fn Scheduler.remembers(self, abort: Abort) -> Bool {
  @last_abort == abort or any _, kept in @dropped_tries { kept == abort }
}

pub spec fn Step.drops(self) -> Bool { @finished?.ending == :dropped }

// Whether a message asks a slot's owner to read it, or submits the change that she's waiting on.
pub spec fn Scheduler.stands_by(self, envelope: Envelope) -> Bool {
  match envelope {
    :to_node(node, :look(_, slots, dropped)) => {
      (every slot in slots { slot.node == node })
        and if dropped is some(abort) { @remembers(abort) }
    }
    :to_node(_, :submit(change) | :offer(change)) =>
      @phase is :submitting(_, own, _) and identical(own, change)
    else => false
  }
}

// Whether a step may leave her with this reading. It's either an empty one at a new stamp, or else
// the one that she had, with more only from an answer at that very stamp.
pub spec fn Scheduler.may_have(self, reply: Reply?, reading: Reading) -> Bool {
  (@latest < reading.at and reading.versions.is_empty())
    or (@reading() is some(earlier)
      and earlier.at == reading.at
      and every slot, version in reading.versions {
        earlier.versions.get(slot) == version
          or (reply is some(:seen(snapshot))
            and snapshot.at == reading.at
            and snapshot.versions.get(slot) == version)
      })
}

// Whether a change with this outcome is its job's last.
pub spec fn ends_job(outcome: Outcome) -> Bool {
  if outcome is :aborted(refusal) { refusal.conflict is :changed }
}

// Whether a step may submit or report this. A job submits one change at a time, each with a new
// stamp. Only that change's outcome can end the job, and only its abort can make her read again
// or drop it.
pub spec fn Scheduler.may_act(self, reply: Reply?, step: Step, now: Scheduler) -> Bool {
  if @phase is :submitting(reading, change, _) {
    step.submitted is none
      and if step.finished is some(report) {
        identical(report.reading, reading)
          and reply is some(:decided(stamp, outcome))
          and stamp == change.stamp
          and report.ending == if ends_job(outcome) { :decided(stamp, outcome) } else { :dropped }
      } else if now.phase is :reading(again, _, _) {
        @latest < again.at and reply is some(:decided(stamp, :aborted(_))) and stamp == change.stamp
      } else {
        now.phase is :submitting(kept, same, _)
          and identical(kept, reading)
          and identical(same, change)
      }
  } else if now.phase is :submitting(_, change, _) {
    @latest < change.stamp and step.submitted is some(made) and identical(made, change)
  } else {
    step.submitted is none
      and if step.finished is some(report) {
        report.ending is :dropped
          or (report.reading.is_whole() and report.reading.ends_in(report.ending))
      }
  }
}

// All that a step promises, whatever the reply says, if there is one.
pub spec fn is_sound_step(was: Scheduler, reply: Reply?, step: Step, now: Scheduler) -> Bool {
  now.id == was.id
    and was.latest <= now.latest
    and was.may_act(reply, step, now)
    and (if step.finished is not none { now.phase is :idle })
    and (if step.reading(now) is some(reading) {
      reading.at.author == was.id and was.may_have(reply, reading)
    })
    and (every abort: Abort {
      if now.remembers(abort) {
        was.remembers(abort) or reply == :decided(abort.stamp, :aborted(abort.refusal))
      }
    })
    and every envelope in step.outbox { now.stands_by(envelope) }
}

pub fn Scheduler.new(
  id: SchedulerId,
  home: NodeId,
  node_count: NodeCount,
  pace: Size,
) -> Scheduler {
  Scheduler { id, home, node_count, pace }
}

pub fn Scheduler.is_busy(self) -> Bool { @phase is not :idle }

// `clock` is the time by her own clock, here and below. It may be wrong, or even run backward.
pub fn Scheduler.start(edit self, job: Job, clock: Int) -> Step {
  require not @is_busy()
  claim is_sound_step(old self, none, result, self)
  claim result.reading(self)?.job == job
  claim not result.drops() and not @is_out_of_patience

  @lead = 0
  @times_held = 0
  if not job.slots().is_empty() { return @look(job, clock, is_second_look: false) }
  @act_on(Reading { job, at: @issue_stamp(clock), versions: Map() }, clock)
}

pub fn Scheduler.receive(edit self, reply: Reply, clock: Int) -> Step {
  claim is_sound_step(old self, reply, result, self)
  claim result.reading(self)?.job == (old self).reading()?.job

  // She doesn't ignore her change's outcome, or the last answer that a reading needs.
  claim if old @phase is :submitting(_, change, _) and reply is :decided(stamp, outcome) {
    spec is_last = ends_job(outcome) or old @is_out_of_patience
    (result.finished is not none) == (stamp == change.stamp and is_last)
      and (@phase is :reading(_, _, _)) == (stamp == change.stamp and not is_last)
  }

  claim if old @phase is :reading(reading, missing, is_second_look)
      and reply is :seen(snapshot)
      and snapshot.at == reading.at
      and every slot in missing { snapshot.versions.has(slot) } {
    result.finished is not none
      or result.submitted is not none
      or (not is_second_look and @phase is :reading(_, _, true))
  }

  // Only `lose_patience` leads to a drop, and no reply brings her patience back during the job.
  claim if result.drops() { old @is_out_of_patience and result.outbox.is_empty() }
  claim @is_out_of_patience == (old @is_out_of_patience and result.finished is none)

  match reply {
    :seen(snapshot) => @add_snapshot(snapshot, clock)
    :decided(stamp, outcome) => @hear_outcome(stamp, outcome, clock)
  }
}

// Asks again. Her coordinator may be dead, so the same change goes to the next node.
pub fn Scheduler.time_out(edit self) -> Step {
  claim is_sound_step(old self, none, result, self)
  claim result.reading(self)?.job == (old self).reading()?.job
  claim result.finished is none and @is_out_of_patience == old @is_out_of_patience

  match edit @phase {
    :idle => Step {}
    :reading(reading, missing, _) => {
      batches = @unanswered.take() else next_batches(@gate, reading, missing)
      @unanswered = batches
      at = reading.at
      Step { outbox: @ask_for(batches, at) }
    }
    :submitting(_, change, coordinator) => {
      coordinator = (coordinator + 1) % @node_count
      Step { outbox: [:to_node(coordinator, :submit(change))] }
    }
  }
}

// Drops the job in hand. A change that she has submitted may commit without her, though, so she
// can't say that nothing changed until she has heard its outcome.
pub fn Scheduler.lose_patience(edit self) -> Step {
  claim is_sound_step(old self, none, result, self)
  claim result.reading(self)?.job == (old self).reading()?.job
  claim result.drops() == (old @phase is :reading(_, _, _)) and result.outbox.is_empty()
  claim @is_out_of_patience == (old @phase is :submitting(_, _, _))

  match @phase {
    :idle => Step {}
    :reading(reading, _, _) => @drop_job(reading)
    :submitting(_, _, _) => {
      @is_out_of_patience = true
      Step {}
    }
  }
}

// A hybrid logical clock: the stamp follows her clock, unless that would repeat or go back.
fn Scheduler.issue_stamp(edit self, clock: Int, lead: Size = 0) -> Stamp {
  claim result.author == @id and result == @latest and old @latest < result
  claim identical(self, Scheduler { ..old self, latest: result })

  @latest = @unspent_stamp(max(@latest.tick + 1, clock) + lead)
  @latest
}

fn Scheduler.unspent_stamp(self, from: Tick) -> Stamp {
  claim result.author == @id and from <= result.tick

  Stamp { tick: @spent_ticks.first_free(from), author: @id }
}

// The stamp that her next look must come after.
fn horizon(latest: Stamp, gate: Gate?) -> Stamp { max(latest, gate?.catch_up_to else origin) }

fn Scheduler.look(edit self, job: Job, clock: Int, is_second_look: Bool) -> Step {
  proved require not @is_out_of_patience and @unanswered is none
  claim identical(self, Scheduler { ..old self, latest: @latest, phase: @phase })
  claim @phase is :reading(reading, _, is_second)
    and identical(reading.job, job)
    and reading.versions.is_empty()
    and old @latest < reading.at
    and is_second == is_second_look
  claim result.submitted is none and result.finished is none
  claim every envelope in result.outbox { @stands_by(envelope) }

  var at = @issue_stamp(clock)
  if @gate is some(gate) and at.tick <= gate.catch_up_to.tick {
    at = @unspent_stamp(gate.catch_up_to.tick + 1)
  }

  reading = Reading { job, at, versions: Map() }
  missing = Set.of(job.slots())
  outbox = @ask_for(next_batches(@gate, reading, missing), at)
  @phase = :reading(reading, missing, is_second_look)
  Step { outbox }
}

fn next_batches(gate: Gate?, reading: Reading, missing: Set<Slot>) -> Batches {
  if gate is some(first) and reading.versions.is_empty() { return by_owner([first.slot]) }
  by_owner(missing.keys())
}

fn by_owner(slots: [Slot]) -> Batches {
  claim is_by_owner(result)

  var batches: Batches = Map()
  for node, batch in slots.group_by(slot => slot.node) { batches[node] = Frozen.of(batch) }
  batches
}

spec fn is_by_owner(batches: Batches) -> Bool {
  every node, batch in batches {
    every slot in batch { slot.node == node }
  }
}

fn Scheduler.add_snapshot(edit self, snapshot: Snapshot, clock: Int) -> Step {
  claim is_sound_step(old self, :seen(snapshot), result, self) and not result.drops()
  claim result.reading(self)?.job == (old self).reading()?.job

  :reading(reading, missing, is_second_look) = edit @phase else return Step {}
  if snapshot.at != reading.at { return Step {} }
  @unanswered = none
  was_at_gate = reading.versions.is_empty() and @gate.take() is not none
  @latest = max(@latest, reading.at)
  spec wanted = missing
  spec had = reading
  for slot, version in snapshot.versions {
    invariant reading.at == had.at and identical(reading.job, had.job)
    invariant every other, known in reading.versions {
      had.versions.get(other) == known or snapshot.versions.get(other) == known
    }

    invariant every other in missing {
      wanted.has(other) and (_rest.has(other) or not snapshot.versions.has(other))
    }

    reading.versions[slot] = version
    missing.swap_remove(slot)
  }

  // She heeds a stamp that comes with a gate only if her next look will begin there.
  if horizon(@latest, @gate) < snapshot.catch_up_to {
    match snapshot.gate {
      none => (@latest, @gate) = (snapshot.catch_up_to, none)
      some(slot) => if not is_second_look {
        @gate = Gate { slot, catch_up_to: snapshot.catch_up_to }
      }
    }
  }

  if not missing.is_empty() {
    prove any slot in wanted { not snapshot.versions.has(slot) } by {
      prove missing.has(missing.keys()[0])
    }

    if not was_at_gate { return Step {} }
    rest = by_owner(missing.keys())
    return Step { outbox: @ask_for(rest, snapshot.at) }
  }

  // If her clock was behind, she may have read the past. It has now caught up with all that
  // happened before she began, so one more look is enough.
  is_behind = reading.at < horizon(@latest, @gate)
  done = copy reading
  prove (old self).may_have(:seen(snapshot), done)
  if is_behind and not is_second_look { return @look(done.job, clock, is_second_look: true) }
  @act_on(done, clock)
}

fn Scheduler.act_on(edit self, reading: Reading, clock: Int) -> Step {
  proved require reading.is_whole() and reading.at.author == @id and reading.at <= @latest
  proved require @unanswered is none
  claim identical(result.reading(self), some(reading)) and not result.drops()

  :moves(parts) = reading.job else return @finish(reading, :viewed)
  match plan(parts, reading.versions, reading.at) {
    :blocked(obstacle) => @finish(reading, :blocked(obstacle))
    :go(accesses) => {
      var change = Change {
        stamp: @issue_stamp(clock, @lead),
        accesses: Frozen.of(accesses),
        is_retry: @lead > 0,
      }

      change.stretch = @stretch_for(change)
      @phase = :submitting(reading, change, @home)
      to_home = Envelope.to_node(@home, :submit(change))
      Step { outbox: [offer_if_retry(change) else to_home], submitted: change }
    }
  }
}

// After a timeout, all of a retry's shards are asked at once. That's usually quicker, but a crowd
// could then share out the later shards forever. So there, it's given time to pass them all in
// turn.
fn Scheduler.stretch_for(self, change: Change) -> Size {
  if @times_held < crowded_after { 1 } else { change.shards().size.ceil_div(shards_per_timeout) }
}

// A first try goes to all of its shards at once, which is quicker. A retry goes to them in turn.
fn offer_if_retry(change: Change) -> Envelope? {
  if not change.is_retry { return none }
  Envelope.to_node(try change.shard_after(none), :offer(change))
}

fn Scheduler.hear_outcome(edit self, stamp: Stamp, outcome: Outcome, clock: Int) -> Step {
  :submitting(reading, change, _) = @phase else return Step {}
  if stamp != change.stamp { return Step {} }
  if outcome is :aborted(refusal) and refusal.conflict is :held | :overtaken {
    @last_abort = Abort { stamp, refusal }
    if @is_out_of_patience { return @drop_job(reading) }
    @lead = min(2 * max(@lead, @pace), max_lead)
    if refusal.conflict is :held {
      @gate = Gate { slot: refusal.slot }
      @times_held += 1
    }

    // A rival with many shards is on its way for long enough that a crowd of losers, reading again
    // at ever later stamps, would always overtake it. So she first leaves it time to get through.
    stretch = @stretch_for(change)
    step = @look(reading.job, clock, is_second_look: false)
    return if refusal.conflict is :held and stretch > 1 {
      Step { pause: 2 * stretch }
    } else {
      step
    }
  }

  @finish(reading, :decided(stamp, outcome))
}

fn Scheduler.drop_job(edit self, reading: Reading) -> Step {
  claim identical(result, Step { finished: Report { reading, ending: :dropped } })
  claim @phase is :idle and @gate is none and @latest == old @latest
  claim every abort: Abort {
    if @remembers(abort) { (old self).remembers(abort) }
  }

  @unanswered = none

  // Her next job mustn't wait at the gate, so it mustn't follow on from the gate's stamp either.
  if @gate.take() is some(gate) and @latest < reading.at {
    @spent_ticks.spend_first_free(from: gate.catch_up_to.tick + 1)
  }

  if @last_abort is some(abort) {
    for slot in reading.job.slots() { @dropped_tries[slot.node] = abort }
  }

  @finish(reading, :dropped)
}

fn Scheduler.finish(edit self, reading: Reading, ending: Ending) -> Step {
  proved require @unanswered is none

  @phase = :idle
  @last_abort = none
  @is_out_of_patience = false
  Step { finished: Report { reading, ending } }
}

fn Scheduler.ask_for(self, batches: Batches, at: Stamp) -> List<Envelope> {
  proved require is_by_owner(batches)
  claim every envelope in result {
    envelope is :to_node(node, :look(_, slots, dropped))
      and dropped == @dropped_tries.get(node)
      and every slot in slots { slot.node == node }
  }

  batches.map((node, slots) => Envelope.to_node(node, :look(at, slots, @dropped_tries.get(node))))
}
