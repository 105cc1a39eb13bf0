// Rules 1 to 5 and 11 of NOTES.md, which hold in every state that a Run, and so its Cluster, can
// reach. Rule 8 is here for one planned change, and lessons.stet carries it through a run.
import ./cluster { Cluster, is_committed, is_refused }
import ./moves { Move, Place, Seen, are_made_by, is_part_of, obstacles_in_any_order }
import ./run { Run, is_awaited, is_reported, was_written }
import ./shard { stays }
import ./timetable { Access, Lesson, Outcome, Slot, Stamp, Version, never_booked }

// Whether a node has this outcome on record, or a scheduler has been sent it.
pub spec fn is_announced(cluster: Cluster, stamp: Stamp, outcome: Outcome) -> Bool {
  (any node in cluster.nodes { node.shard.outcomes.get(stamp) == outcome })
    or any envelope in cluster.sent {
      envelope is :to_scheduler(_, :decided(about, told)) and about == stamp and told == outcome
    }
}

// The version that a change leaves in a slot, if it writes that slot and has committed.
pub spec fn committed_write(cluster: Cluster, stamp: Stamp, slot: Slot) -> Version? {
  change = try cluster.changes.get(stamp)
  access = try change.accesses.get(slot)
  booking = try access.write
  if is_committed(cluster.nodes, change) { Version { stamp, booking } } else { none }
}

// Whether this is what a slot would hold just before `at`, if the committed changes ran one at a
// time in timestamp order on an empty timetable: the last of their writes, if there's any.
pub spec fn is_serial(cluster: Cluster, slot: Slot, at: Stamp, version: Version) -> Bool {
  (version == never_booked
      or (version.stamp < at and committed_write(cluster, version.stamp, slot) == version))
    and every stamp: Stamp {
      if stamp < at and committed_write(cluster, stamp, slot) is some(write) {
        version == write or stamp < version.stamp
      }
    }
}

// Rule 1. A committed change read just what the committed changes before it left.
pub proof fn changes_happen_in_order(cluster: Cluster, stamp: Stamp, slot: Slot) {
  claim if cluster.changes.get(stamp) is some(change)
      and is_committed(cluster.nodes, change)
      and change.accesses.get(slot) is some(access) {
    is_serial(cluster, slot, stamp, access.seen)
  }

  if cluster.changes.get(stamp) is some(change)
      and is_committed(cluster.nodes, change)
      and change.accesses.get(slot) is some(access) {
    final_is_serial(cluster, slot, stamp, access.seen)
  }
}

// Rule 2. Two changes that saw the same thing in a slot never both get to write it.
pub proof fn nobody_is_double_booked(cluster: Cluster, first: Stamp, second: Stamp, slot: Slot) {
  require first < second
  require committed_write(cluster, first, slot) is not none
  require committed_write(cluster, second, slot) is not none
  claim cluster.changes[first].accesses[slot].seen != cluster.changes[second].accesses[slot].seen

  changes_happen_in_order(cluster, first, slot)
  changes_happen_in_order(cluster, second, slot)
}

// Rules 3 and 5. Whoever hears of a change's outcome hears the one that the votes give.
pub proof fn all_agree(cluster: Cluster, stamp: Stamp, outcome: Outcome) {
  require is_announced(cluster, stamp, outcome)
  claim cluster.changes.get(stamp) is some(change)
    and (outcome is :committed) == is_committed(cluster.nodes, change)
}

// Rules 3 and 5. Each write of a committed change is on its shard's disk, applied or held.
pub proof fn a_commit_is_everywhere(cluster: Cluster, stamp: Stamp, slot: Slot) {
  claim if committed_write(cluster, stamp, slot) is some(write) {
    slot.node < cluster.nodes.size
      and cluster.nodes[slot.node].shard.histories.get(slot) is some(history)
      and (history.versions.has(write) or history.pending == write)
  }
}

// Rules 3 and 5. A slot's history has only the writes of committed changes.
pub proof fn an_abort_is_nowhere(cluster: Cluster, slot: Slot, version: Version) {
  require slot.node < cluster.nodes.size
  require cluster.nodes[slot.node].shard.histories.get(slot) is some(history)
    and history.versions.has(version)
  claim committed_write(cluster, version.stamp, slot) == version
}

// Rule 4. Whatever any shard has sent to a scheduler is the timetable just before her stamp, with
// all of each earlier committed change and none of any other. That includes changes that commit
// later.
pub proof fn nobody_sees_half_a_move(cluster: Cluster, index: Size, slot: Slot) {
  require index < cluster.sent.size
  claim if cluster.sent[index] is :to_scheduler(_, :seen(snapshot))
      and snapshot.versions.get(slot) is some(version) {
    is_serial(cluster, slot, snapshot.at, version)
  }

  if cluster.sent[index] is :to_scheduler(_, :seen(snapshot))
      and snapshot.versions.get(slot) is some(version) {
    final_is_serial(cluster, slot, snapshot.at, version)
  }
}

// Rule 4. A job that has ended read its slots all at one moment. Unless it was dropped, it read
// every one that it needed.
pub proof fn a_reading_is_one_moment(run: Run, index: Size, slot: Slot) {
  require index < run.reports.size
  require run.reports[index].reading.versions.has(slot)
    or (run.reports[index].ending is not :dropped and run.reports[index].reading.job.needs(slot))
  claim run.reports[index].reading.versions.get(slot) is some(version)
    and is_serial(run.cluster, slot, run.reports[index].reading.at, version)

  reading = run.reports[index].reading
  final_is_serial(run.cluster, slot, reading.at, reading.versions[slot])
}

// Rule 5. The outcome that a scheduler reports is the one that the votes give to her own change,
// which is every part of the job that she was given.
pub proof fn what_i_am_told_is_true(run: Run, index: Size) {
  require index < run.reports.size
  claim if run.reports[index].ending is :decided(stamp, outcome) {
    run.cluster.changes.get(stamp) is some(change)
      and run.reports[index].reading.leads_to(change)
      and (outcome is :committed) == is_committed(run.cluster.nodes, change)
  }
}

// Rule 11. A job ends as aborted only for a slot of its own that it says has changed, and that a
// committed change really wrote after the job's last reading.
pub proof fn only_a_real_write_aborts_a_job(run: Run, index: Size) {
  require index < run.reports.size

  spec reading = run.reports[index].reading
  claim if run.reports[index].ending is :decided(stamp, :aborted(refusal)) {
    refusal.conflict is :changed
      and reading.job.needs(refusal.slot)
      and was_written(run.cluster, refusal.slot, reading.at, stamp)
  }
}

// Rule 5. However many changes a job submits, the only one that can commit is the one that she's
// still waiting on, or that ended the job as committed.
pub proof fn a_job_takes_effect_at_most_once(run: Run, stamp: Stamp) {
  require run.cluster.changes.get(stamp) is some(change) and is_committed(run.cluster.nodes, change)
  claim is_awaited(run.schedulers, stamp) or is_reported(run.reports, stamp)
}

// Rule 5. A step that drops a job leaves its scheduler free. Then each change that she has ever
// submitted either ended a job as committed, or has a no vote on disk and so can never commit.
pub proof fn a_dropped_job_changes_nothing(run: Run, stamp: Stamp) {
  require run.cluster.changes.has(stamp) and not run.schedulers[stamp.author].is_busy()
  claim is_reported(run.reports, stamp) or is_refused(run.cluster.nodes, run.cluster.changes[stamp])
}

// Where a job that was read at `at` leaves a lesson that was at `home`, or nowhere if that's none:
// at the destination of the part that books it or starts from there, or else just where it was.
pub spec fn place_after(parts: [Move], at: Stamp, lesson: Lesson, home: Place?) -> Place? {
  if home is none {
    move = try parts.get(lesson.id.part)
    is_booked = move.from is none and move.lesson == lesson.name and lesson.id.read_at == at
    return if is_booked { move.to } else { none }
  }

  part = parts.find_where(move => move.from == home) else return home
  parts[part].to
}

// Rule 8. Take any lesson that was whole at `home`, or was nowhere, in the timetable that a
// scheduler read from. Her change leaves it whole where her job says, and nowhere else.
pub proof fn lessons_stay_whole(
  lesson: Lesson,
  home: Place?,
  parts: [Move],
  accesses: Map<Slot, Access>,
  seen: Seen,
  at: Stamp,
) {
  require are_made_by(parts, accesses, seen, at)
  require home is none or lesson.id.read_at != at
  require every slot, access in accesses {
    (access.seen.booking == :lesson(lesson)) == is_part_of(home, slot)
  }

  // A script can't give a room as a teacher, or a teacher as a room.
  require every move in parts {
    if move.from is some(from) { from.teacher != home?.room and from.room != home?.teacher }
  }

  claim every slot: Slot {
    is_part_of(place_after(parts, at, lesson, home), slot)
      == if accesses.get(slot)?.write is some(booking) {
        booking == :lesson(lesson)
      } else {
        is_part_of(home, slot)
      }
  }

  obstacles_in_any_order(parts, seen)

  // Only the part that books the lesson, or starts from its place, carries it.
  prove every part, move in parts {
    (move.cargo(seen, at, part) == :lesson(lesson))
      == if move.from is none {
        move.lesson == lesson.name and lesson.id.read_at == at and lesson.id.part == part
      } else {
        move.from == home
      }
  } by {
    if move.from is some(from) { prove accesses.has(from.teacher) and accesses.has(from.room) }
  }

  spec place = place_after(parts, at, lesson, home)
  prove every slot, access in accesses {
    if is_part_of(place, slot) { (access.write else access.seen.booking) == :lesson(lesson) }
  }
}

proof fn final_is_serial(cluster: Cluster, slot: Slot, at: Stamp, version: Version) {
  require slot.node < cluster.nodes.size
  require stays(cluster.nodes[slot.node].shard.histories, slot, at, version)
  claim is_serial(cluster, slot, at, version)

  if version != never_booked { an_abort_is_nowhere(cluster, slot, version) }
  prove every stamp: Stamp {
    if stamp < at and committed_write(cluster, stamp, slot) is some(write) {
      version == write or stamp < version.stamp
    }
  } by {
    a_commit_is_everywhere(cluster, stamp, slot)
  }
}
