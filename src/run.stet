// The real schedulers, joined to the real nodes of a Cluster. This is for the proofs, and isn't in
// the program.
//
// A scheduler who's free may start any job that a script could give her, and she may time out, lose
// patience or get any reply that was ever sent, between any two steps. Her clock may say anything.
// The claims on Run hold after every such sequence, for any number of schedulers and jobs.
import ./cluster {
  Cluster, follows, is_refused, is_true_abort, is_true_outcome, is_truthful, refuses_truly, vote_of,
  was_submitted,
}
import ./guarantees { an_abort_is_nowhere, committed_write }
import ./job { Job, Reading, Report }
import ./messages { Abort, Reply }
import ./scenario { Resource, has_distinct_names, is_proper }
import ./scheduler { NodeCount, Scheduler, Step, Submission, ends_job, is_sound_step }
import ./shard { stays }
import ./timetable { NodeId, Refusal, SchedulerId, Slot, Stamp }

// The reading that each change was planned from, by the change's stamp.
pub type Grounds = Map<Stamp, Reading>

pub type Run {
  pub readonly resources: List<Resource>,
  pub readonly cluster: Cluster,
  pub readonly schedulers: List<Scheduler>,
  pub readonly grounds: Grounds = Map(),
  // How each job ended, as its scheduler reported it.
  pub readonly reports: List<Report> = [],
}
  claim has_distinct_names(@resources)
  claim every id, scheduler in @schedulers {
    scheduler.id == id and is_in_step(@cluster, @grounds, scheduler)
  }
  claim every scheduler in @schedulers {
    if scheduler.reading() is some(reading) { is_proper(@resources, reading.job) }
  }
  claim every scheduler in @schedulers {
    every abort: Abort {
      if scheduler.remembers(abort) { is_true_abort(@cluster.nodes, @cluster.changes, abort) }
    }
  }
  // Each change is its whole job, and has a stamp that its author can't issue again.
  claim every stamp, change in @cluster.changes {
    @grounds.get(stamp) is some(reading)
      and reading.leads_to(change)
      and is_proper(@resources, reading.job)
      and stamp.author < @schedulers.size
      and stamp <= @schedulers[stamp.author].latest
  }
  // No reading leads to two changes, so each booking's id is new.
  claim every stamp, _ in @cluster.changes {
    @grounds.get(stamp) is some(reading) and is_after_own_changes(@cluster, reading, stamp)
  }
  // A job goes on without a change only once a shard has refused it.
  claim every stamp, change in @cluster.changes {
    is_refused(@cluster.nodes, change)
      or is_awaited(@schedulers, stamp)
      or is_reported(@reports, stamp)
  }
  claim has_fair_refusals(@cluster, @grounds)
  claim every report in @reports {
    is_true_report(@cluster, @grounds, report) and is_proper(@resources, report.reading.job)
  }
  // So what's proved of a report holds for good.
  claim every method {
    (old @reports).size <= @reports.size
      and every index, report in old @reports { identical(@reports[index], report) }
  }

// Whether all that was read is what its slot had at the reading's stamp, and that can't change.
pub spec fn is_final(cluster: Cluster, reading: Reading) -> Bool {
  every slot, version in reading.versions {
    slot.node < cluster.nodes.size
      and stays(cluster.nodes[slot.node].shard.histories, slot, reading.at, version)
  }
}

// Whether a committed change wrote the slot too late for a reading at `from`, and before `until`.
pub spec fn was_written(cluster: Cluster, slot: Slot, from: Stamp, until: Stamp) -> Bool {
  any stamp: Stamp {
    from <= stamp < until and committed_write(cluster, stamp, slot) is not none
  }
}

spec fn is_refused_as_changed(cluster: Cluster, slot: Slot, stamp: Stamp) -> Bool {
  vote_of(cluster.nodes, slot.node, stamp) == :no(Refusal { slot, conflict: :changed })
}

// Whether each change's reading holds for good, and a shard has only said that one of its slots
// changed if it did.
spec fn has_fair_refusals(cluster: Cluster, grounds: Grounds) -> Bool {
  opaque

  every stamp, change in cluster.changes {
    grounds.get(stamp) is some(reading)
      and is_final(cluster, reading)
      and every slot, _ in change.accesses {
        if is_refused_as_changed(cluster, slot, stamp) {
          was_written(cluster, slot, reading.at, stamp)
        }
      }
  }
}

// Whether the change's author is waiting to hear its outcome.
pub spec fn is_awaited(schedulers: [Scheduler], stamp: Stamp) -> Bool {
  stamp.author < schedulers.size
    and schedulers[stamp.author].phase is :submitting(submission, _)
    and submission.change.stamp == stamp
}

// Whether a job ended with the news that this change committed.
pub spec fn is_reported(reports: [Report], stamp: Stamp) -> Bool {
  any report in reports { report.ending == :decided(stamp, :committed) }
}

// Whether the reading began after each change that its author made, up to the stamp `until`.
spec fn is_after_own_changes(cluster: Cluster, reading: Reading, until: Stamp?) -> Bool {
  every stamp, _ in cluster.changes {
    if stamp.author == reading.at.author and (if until is some(end) { stamp < end }) {
      stamp < reading.at
    }
  }
}

spec fn is_in_step(cluster: Cluster, grounds: Grounds, scheduler: Scheduler) -> Bool {
  match scheduler.phase {
    :idle => true
    :reading(look, _) =>
      is_final(cluster, look.reading) and is_after_own_changes(cluster, look.reading, none)
    :submitting(Submission { reading, change, .. }, _) => {
      is_final(cluster, reading)
        and was_submitted(cluster.changes, change)
        and identical(grounds.get(change.stamp), some(reading))
    }
  }
}

spec fn is_true_report(cluster: Cluster, grounds: Grounds, report: Report) -> Bool {
  if report.ending is :dropped { return is_final(cluster, report.reading) }
  report.reading.is_whole()
    and is_final(cluster, report.reading)
    and if report.ending is :decided(stamp, outcome) {
      identical(grounds.get(stamp), some(report.reading))
        and is_true_outcome(cluster.nodes, cluster.changes, stamp, outcome)
        and ends_job(outcome)
    } else {
      report.reading.ends_in(report.ending)
    }
}

// There's a scheduler for each of `homes`, who asks that node first.
pub fn Run.new(resources: [Resource], node_count: NodeCount, homes: [NodeId], pace: Size) -> Run {
  require has_distinct_names(resources)

  Run {
    resources,
    cluster: Cluster(node_count),
    schedulers: List.filled_by(homes.size, id => Scheduler(id, homes[id], node_count, pace)),
  }
}

pub fn Run.start(edit self, id: SchedulerId, job: Job, clock: Int) {
  require id < @schedulers.size and is_proper(@resources, job)

  var scheduler = copy @schedulers[id]
  step = scheduler.start(job, clock)
  @record(id, none, step, scheduler)
}

// Hands a message from `cluster.sent` to whoever it's for.
pub fn Run.deliver(edit self, index: Size, clock: Int) {
  require index < @cluster.sent.size

  :to_scheduler(id, reply) = @cluster.sent[index] else {
    spec was = @cluster
    @cluster.deliver(index)
    proof refusals_stay_fair(was, @cluster, @grounds)
    return
  }

  if id >= @schedulers.size { return }
  var scheduler = copy @schedulers[id]
  step = scheduler.receive(reply, clock)
  @record(id, reply, step, scheduler)
}

pub fn Run.time_out_scheduler(edit self, id: SchedulerId) {
  require id < @schedulers.size

  var scheduler = copy @schedulers[id]
  step = scheduler.time_out()
  @record(id, none, step, scheduler)
}

pub fn Run.lose_patience(edit self, id: SchedulerId) {
  require id < @schedulers.size

  var scheduler = copy @schedulers[id]
  step = scheduler.lose_patience()
  @record(id, none, step, scheduler)
}

pub fn Run.time_out_node(edit self, id: NodeId) { @cluster.time_out(id) }

pub fn Run.crash(edit self, id: NodeId) { @cluster.crash(id) }

// Carries out a scheduler's step, which has left her as `now`.
fn Run.record(edit self, id: SchedulerId, reply: Reply?, step: Step, now: Scheduler) {
  proved require id < @schedulers.size and is_sound_step(@schedulers[id], reply, step, now)
  proved require if step.reading(now) is some(reading) { is_proper(@resources, reading.job) }
  proved require if reply is some(heard) {
    is_truthful(@cluster.nodes, @cluster.changes, :to_scheduler(id, heard))
  }

  spec was = @cluster
  spec had = @grounds
  if step.submitted is some(change) and now.phase is :submitting(submission, _) {
    @cluster.admit(change)
    @grounds[change.stamp] = submission.reading
  }

  @cluster.post(step.outbox)
  proof new_changes_keep_refusals_fair(was, @cluster, had, @grounds)
  if step.finished is some(report) { @reports.push(report) }
  @schedulers[id] = now
}

proof fn refusals_stay_fair(was: Cluster, now: Cluster, grounds: Grounds) {
  require follows(was.nodes, now.nodes) and identical(was.changes, now.changes)
  require refuses_truly(was.nodes, now.nodes, now.changes) and has_fair_refusals(was, grounds)
  require every stamp, change in was.changes { grounds[stamp].leads_to(change) }
  claim has_fair_refusals(now, grounds)

  prove every stamp, change in now.changes {
    every slot, _ in change.accesses {
      if is_refused_as_changed(now, slot, stamp) {
        was_written(now, slot, grounds[stamp].at, stamp)
      }
    }
  } by {
    if is_refused_as_changed(now, slot, stamp) {
      if not is_refused_as_changed(was, slot, stamp) {
        found = was.nodes[slot.node].shard.histories[slot].version_before(stamp)
        prove found != grounds[stamp].versions[slot]
        prove grounds[stamp].at <= found.stamp < stamp
        an_abort_is_nowhere(was, slot, found)
      }

      prove was_written(was, slot, grounds[stamp].at, stamp)
    }
  }
}

proof fn new_changes_keep_refusals_fair(
  was: Cluster,
  now: Cluster,
  had: Grounds,
  grounds: Grounds,
) {
  require identical(was.nodes, now.nodes) and has_fair_refusals(was, had)
  require every stamp, change in was.changes {
    identical(now.changes.get(stamp), some(change))
      and identical(grounds.get(stamp), had.get(stamp))
  }

  require every stamp, _ in now.changes {
    was.changes.has(stamp) or (grounds.get(stamp) is some(reading) and is_final(now, reading))
  }

  claim has_fair_refusals(now, grounds)

  prove every slot: Slot {
    every stamp: Stamp {
      if committed_write(was, stamp, slot) is not none {
        committed_write(now, stamp, slot) is not none
      }
    }
  }

  prove every stamp, change in now.changes {
    every slot, _ in change.accesses {
      if is_refused_as_changed(now, slot, stamp) {
        was_written(now, slot, grounds[stamp].at, stamp)
      }
    }
  } by {
    if is_refused_as_changed(now, slot, stamp) {
      prove was.changes.has(stamp)
      prove was_written(was, slot, grounds[stamp].at, stamp)
    }
  }
}
