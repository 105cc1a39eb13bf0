// A scheduler at her desk. She does one job at a time: she reads its slots at one timestamp, and
// then submits her change at a later one. If a slot was only held, or used at a later timestamp,
// she reads them again and tries again, unless her patience has run out.
import ./job { Ending, Job, Reading, Report }
import ./look { Gate, Look }
import ./messages { Abort, Envelope, Reply }
import ./moves { plan }
import ./spent_ticks { SpentTicks }
import ./timetable { Change, NodeId, Outcome, SchedulerId, Snapshot, Stamp, Tick, origin }
import ./tries { Tries }

// What she does in one step.
pub data Step {
  outbox: List<Envelope> = [],
  submitted: Change? = none,
  finished: Report? = none,
  // She sends nothing now, and goes on when she's timed out after this many timeouts.
  pause: Size? = none,
}

// A change whose outcome she's waiting for.
pub data Submission {
  reading: Reading,
  change: Change,
  // The node that she asked last.
  coordinator: NodeId,
  // Whether she'll drop the job if this is refused, and not try again.
  is_out_of_patience: Bool = false,
}

// All that she keeps for the job in hand, so none of it can outlast the job. A Look or a Submission
// lasts for one phase, and the Tries are handed from each phase to the next.
pub type Phase = idle | reading(Look, Tries) | submitting(Submission, Tries)

pub type NodeCount = Size where it >= 1

pub type Scheduler {
  pub readonly id: SchedulerId,
  // The node that she asks first to coordinate a change.
  home: NodeId,
  node_count: NodeCount,
  // About how many ticks a try takes.
  pace: Size,
  pub readonly phase: Phase = :idle,
  // The latest stamp that she has issued or heard of, leaving out any that's beyond a gate.
  pub readonly latest: Stamp = origin,
  spent_ticks: SpentTicks = SpentTicks(),
  // For each shard, the last refused try of the last job that she dropped there. The shard may have
  // missed the news, and have nobody left to ask, so it goes with her reads.
  dropped_tries: Map<NodeId, Abort> = Map(),
}
  claim if @phase is :reading(look, _) { look.reading.at.author == @id }
  claim if @phase is :submitting(Submission { reading, change, .. }, _) {
    reading.leads_to(change) and change.stamp.author == @id and change.stamp <= @latest
  }
  claim every method { @id == old @id and old @latest <= @latest }

// What she has read so far for the job in hand.
pub spec fn Scheduler.reading(self) -> Reading? {
  match @phase {
    :idle => none
    :reading(look, _) => look.reading
    :submitting(submission, _) => submission.reading
  }
}

pub spec fn Scheduler.is_out_of_patience(self) -> Bool {
  @phase is :submitting(submission, _) and submission.is_out_of_patience
}

// What she has read by the end of this step, which may have finished her job.
pub spec fn Step.reading(self, now: Scheduler) -> Reading? { @finished?.reading else now.reading() }

// Whether she has this refusal on record, to pass on.
pub spec fn Scheduler.remembers(self, abort: Abort) -> Bool {
  (@phase is :reading(_, tries) | :submitting(_, tries) and tries.last_abort == abort)
    or any _, kept in @dropped_tries { kept == abort }
}

pub spec fn Step.drops(self) -> Bool { @finished?.ending == :dropped }

// Whether a message asks a slot's owner to read it, or submits the change that she's waiting on.
pub spec fn Scheduler.stands_by(self, envelope: Envelope) -> Bool {
  match envelope {
    :to_node(node, :look(_, slots, dropped)) => {
      (every slot in slots { slot.node == node })
        and if dropped is some(abort) { @remembers(abort) }
    }
    :to_node(_, :submit(change) | :offer(change)) =>
      @phase is :submitting(own, _) and identical(own.change, change)
    else => false
  }
}

// Whether a step may leave her with this reading. It's either an empty one at a new stamp, or else
// the one that she had, with more only from an answer at that very stamp.
pub spec fn Scheduler.may_have(self, reply: Reply?, reading: Reading) -> Bool {
  (@latest < reading.at and reading.versions.is_empty())
    or (@reading() is some(earlier)
      and earlier.at == reading.at
      and every slot, version in reading.versions {
        earlier.versions.get(slot) == version
          or (reply is some(:seen(snapshot))
            and snapshot.at == reading.at
            and snapshot.versions.get(slot) == version)
      })
}

// Whether a change with this outcome is its job's last.
pub spec fn ends_job(outcome: Outcome) -> Bool {
  if outcome is :aborted(refusal) { refusal.conflict is :changed }
}

// Whether a step may submit or report this. A job submits one change at a time, each with a new
// stamp. Only that change's outcome can end the job, and only its abort can make her read again
// or drop it.
pub spec fn Scheduler.may_act(self, reply: Reply?, step: Step, now: Scheduler) -> Bool {
  if @phase is :submitting(Submission { reading, change, .. }, _) {
    step.submitted is none
      and if step.finished is some(report) {
        identical(report.reading, reading)
          and reply is some(:decided(stamp, outcome))
          and stamp == change.stamp
          and report.ending == if ends_job(outcome) { :decided(stamp, outcome) } else { :dropped }
      } else if now.phase is :reading(again, _) {
        @latest < again.reading.at
          and reply is some(:decided(stamp, :aborted(_)))
          and stamp == change.stamp
      } else {
        now.phase is :submitting(kept, _)
          and identical(kept.reading, reading)
          and identical(kept.change, change)
      }
  } else if now.phase is :submitting(Submission { change, .. }, _) {
    @latest < change.stamp and step.submitted is some(made) and identical(made, change)
  } else {
    step.submitted is none
      and if step.finished is some(report) {
        report.ending is :dropped
          or (report.reading.is_whole() and report.reading.ends_in(report.ending))
      }
  }
}

// All that a step promises, whatever the reply says, if there is one.
pub spec fn is_sound_step(was: Scheduler, reply: Reply?, step: Step, now: Scheduler) -> Bool {
  now.id == was.id
    and was.latest <= now.latest
    and was.may_act(reply, step, now)
    and (if step.finished is not none { now.phase is :idle })
    and (if step.reading(now) is some(reading) {
      reading.at.author == was.id and was.may_have(reply, reading)
    })
    and (every abort: Abort {
      if now.remembers(abort) {
        was.remembers(abort) or reply == :decided(abort.stamp, :aborted(abort.refusal))
      }
    })
    and every envelope in step.outbox { now.stands_by(envelope) }
}

pub fn Scheduler.new(
  id: SchedulerId,
  home: NodeId,
  node_count: NodeCount,
  pace: Size,
) -> Scheduler {
  Scheduler { id, home, node_count, pace }
}

pub fn Scheduler.is_busy(self) -> Bool { @phase is not :idle }

// `clock` is the time by her own clock, here and below. It may be wrong, or even run backward.
pub fn Scheduler.start(edit self, job: Job, clock: Int) -> Step {
  require not @is_busy()
  claim is_sound_step(old self, none, result, self)
  claim result.reading(self)?.job == job
  claim not result.drops() and not @is_out_of_patience()

  if job.slots().is_empty() {
    return @act_on(Reading { job, at: @issue_stamp(clock), versions: Map() }, Tries {}, clock)
  }

  @phase = :reading(@new_look(job, clock, gate: none, is_second: false), Tries {})
  @ask()
}

pub fn Scheduler.receive(edit self, reply: Reply, clock: Int) -> Step {
  claim is_sound_step(old self, reply, result, self)
  claim result.reading(self)?.job == (old self).reading()?.job

  // She doesn't ignore her change's outcome, or the last answer that a reading needs.
  claim if old @phase is :submitting(Submission { change, .. }, _)
      and reply is :decided(stamp, outcome) {
    spec is_last = ends_job(outcome) or (old self).is_out_of_patience()
    (result.finished is not none) == (stamp == change.stamp and is_last)
      and (@phase is :reading(_, _)) == (stamp == change.stamp and not is_last)
  }

  claim if old @phase is :reading(look, _)
      and reply is :seen(snapshot)
      and snapshot.at == look.reading.at
      and every slot in look.missing { snapshot.versions.has(slot) } {
    result.finished is not none
      or result.submitted is not none
      or (not look.is_second and @phase is :reading(again, _) and again.is_second)
  }

  // Only `lose_patience` leads to a drop, and no reply brings her patience back during the job.
  claim if result.drops() { (old self).is_out_of_patience() and result.outbox.is_empty() }
  claim @is_out_of_patience() == ((old self).is_out_of_patience() and result.finished is none)

  match reply {
    :seen(snapshot) => @hear_snapshot(snapshot, clock)
    :decided(stamp, outcome) => @hear_outcome(stamp, outcome, clock)
  }
}

// Asks again. Her coordinator may be dead, so the same change goes to the next node.
pub fn Scheduler.time_out(edit self) -> Step {
  claim is_sound_step(old self, none, result, self)
  claim result.reading(self)?.job == (old self).reading()?.job
  claim result.finished is none and @is_out_of_patience() == (old self).is_out_of_patience()

  :submitting(submission, _) = edit @phase else return @ask()
  submission.coordinator = (submission.coordinator + 1) % @node_count
  Step { outbox: [:to_node(submission.coordinator, :submit(submission.change))] }
}

// Drops the job in hand. A change that she has submitted may commit without her, though, so she
// can't say that nothing changed until she has heard its outcome.
pub fn Scheduler.lose_patience(edit self) -> Step {
  claim is_sound_step(old self, none, result, self)
  claim result.reading(self)?.job == (old self).reading()?.job
  claim result.drops() == (old @phase is :reading(_, _)) and result.outbox.is_empty()
  claim @is_out_of_patience() == (old @phase is :submitting(_, _))

  match edit @phase {
    :idle => Step {}
    :reading(look, tries) => {
      // A stamp that she took to a gate is beyond `latest`. Her next job mustn't wait at that gate,
      // so it mustn't follow on from that stamp either, or come upon it by chance.
      if look.gate is some(gate) and @latest < look.reading.at {
        @spent_ticks.spend_first_free(from: gate.catch_up_to.tick + 1)
      }

      @drop_job(look.reading, tries.last_abort)
    }
    :submitting(submission, _) => {
      submission.is_out_of_patience = true
      Step {}
    }
  }
}

// A hybrid logical clock: the stamp follows her clock, unless that would repeat or go back.
fn Scheduler.issue_stamp(edit self, clock: Int, lead: Size = 0) -> Stamp {
  claim result.author == @id and result == @latest and old @latest < result
  claim identical(self, Scheduler { ..old self, latest: result })

  @latest = @unspent_stamp(max(@latest.tick + 1, clock) + lead)
  @latest
}

fn Scheduler.unspent_stamp(self, from: Tick) -> Stamp {
  claim result.author == @id and from <= result.tick

  Stamp { tick: @spent_ticks.first_free(from), author: @id }
}

// A look at a new stamp, which comes after any that she heard of at the gate.
fn Scheduler.new_look(edit self, job: Job, clock: Int, gate: Gate?, is_second: Bool) -> Look {
  claim identical(self, Scheduler { ..old self, latest: @latest })
  claim identical(result.reading.job, job) and result.reading.versions.is_empty()
  claim result.reading.at.author == @id and old @latest < result.reading.at
  claim result.is_second == is_second

  var at = @issue_stamp(clock)
  if gate?.catch_up_to is some(heard) and at.tick <= heard.tick {
    at = @unspent_stamp(heard.tick + 1)
  }

  Look(job, at, gate, is_second)
}

// Asks for what her look still needs, if she's reading.
fn Scheduler.ask(edit self) -> Step {
  :reading(look, _) = edit @phase else return Step {}
  Step { outbox: look.ask(@dropped_tries) }
}

fn Scheduler.hear_snapshot(edit self, snapshot: Snapshot, clock: Int) -> Step {
  claim is_sound_step(old self, :seen(snapshot), result, self) and not result.drops()
  claim result.reading(self)?.job == (old self).reading()?.job

  :reading(look, tries) = edit @phase else return Step {}
  if snapshot.at != look.reading.at { return Step {} }
  was_at_gate = look.gate is not none
  look.add(snapshot)
  @latest = look.catch_up(@latest, snapshot)

  if not look.missing.is_empty() {
    return if was_at_gate { @ask() } else { Step {} }
  }

  if look.needs_second(@latest) {
    return @look_again(look.reading.job, look.next_gate, tries, clock)
  }

  @act_on(look.reading, tries, clock)
}

fn Scheduler.look_again(edit self, job: Job, gate: Gate?, take tries: Tries, clock: Int) -> Step {
  @phase = :reading(@new_look(job, clock, gate, is_second: true), tries)
  @ask()
}

fn Scheduler.act_on(edit self, take reading: Reading, take tries: Tries, clock: Int) -> Step {
  proved require reading.is_whole() and reading.at.author == @id and reading.at <= @latest
  claim identical(result.reading(self), some(old reading)) and not result.drops()

  :moves(parts) = reading.job else return @finish(reading, :viewed)
  match plan(parts, reading.versions, reading.at) {
    :blocked(obstacle) => @finish(reading, :blocked(obstacle))
    :go(accesses) => {
      var change = Change {
        stamp: @issue_stamp(clock, tries.lead),
        accesses: Frozen.of(accesses),
        is_retry: tries.lead > 0,
      }

      change.stretch = tries.stretch_for(change)
      @phase = :submitting(Submission { reading, change, coordinator: @home }, tries)
      to_home = Envelope.to_node(@home, :submit(change))
      Step { outbox: [offer_if_retry(change) else to_home], submitted: change }
    }
  }
}

// A first try goes to all of its shards at once, which is quicker. A retry goes to them in turn.
fn offer_if_retry(change: Change) -> Envelope? {
  if not change.is_retry { return none }
  Envelope.to_node(try change.shard_after(none), :offer(change))
}

fn Scheduler.hear_outcome(edit self, stamp: Stamp, outcome: Outcome, clock: Int) -> Step {
  :submitting(submission, earlier) = @phase else return Step {}
  if stamp != submission.change.stamp { return Step {} }
  if outcome is :aborted(refusal) and refusal.conflict is :held | :overtaken {
    abort = Abort { stamp, refusal }
    if submission.is_out_of_patience { return @drop_job(submission.reading, abort) }

    tries = earlier.after(abort, @pace)
    stretch = tries.stretch_for(submission.change)
    gate: Gate? = if refusal.conflict is :held { Gate { slot: refusal.slot } } else { none }
    look = @new_look(submission.reading.job, clock, gate, is_second: false)
    @phase = :reading(look, tries)

    // A rival with many shards is on its way for long enough that a crowd of losers, reading again
    // at ever later stamps, would always overtake it. So she first leaves it time to get through,
    // and asks only when she's next timed out.
    return if gate is not none and stretch > 1 { Step { pause: 2 * stretch } } else { @ask() }
  }

  @finish(submission.reading, :decided(stamp, outcome))
}

fn Scheduler.drop_job(edit self, take reading: Reading, last_abort: Abort?) -> Step {
  claim identical(result, Step { finished: Report { reading: old reading, ending: :dropped } })
  claim @phase is :idle and @latest == old @latest
  claim every abort: Abort {
    if @remembers(abort) { (old self).remembers(abort) or last_abort == abort }
  }

  if last_abort is some(abort) {
    for slot in reading.job.slots() { @dropped_tries[slot.node] = abort }
  }

  @finish(reading, :dropped)
}

fn Scheduler.finish(edit self, take reading: Reading, ending: Ending) -> Step {
  @phase = :idle
  Step { finished: Report { reading, ending } }
}
