// Judges a run by the rules in NOTES.md. It works from what the schedulers submitted, read and
// heard, and from the disks. It must call none of the nodes' code, or it would share their
// mistakes.
import ./job { Reading }
import ./moves { Move }
import ./scenario { Kind, Resource }
import ./shard { Shard }
import ./simulation { Finished, Recording }
import ./timetable {
  Booking, Change, Lesson, LessonId, NodeId, Outcome, Slot, Stamp, Version, never_booked,
}

pub type Violation =
  // One party took the change as committed, and another as aborted.
  | split_outcome(Stamp)
  // What was read at this stamp isn't what the earlier committed changes left.
  | wrong_read(Stamp, Slot)
  // This change and an earlier one both replaced the same version.
  | double_booking(Stamp, Slot)
  // This change found or left a lesson that isn't one teacher and one room, in one period.
  | torn_lesson(Stamp, lesson: Text)
  // A job ended with this change's commit, but this part of it, counted from 0, didn't take effect.
  | lost_part(Stamp, part: Size)
  // This change booked a lesson with the id of an earlier one.
  | reused_id(Stamp, lesson: Text)
  // The view at this stamp has a lesson that isn't one teacher and one room, in one period.
  | half_move(Stamp, lesson: Text)
  // The reading at this stamp missed a change whose author had already heard that it committed.
  | missed_commit(Stamp, Slot)
  // A job ended with this change's abort, but nothing was written to the slot after she read it.
  | needless_abort(Stamp, Slot)
  // This change committed, but its job went on without it, to try again or to end some other way.
  | stray_commit(Stamp)
  // The slot's history on disk isn't just the committed writes, in order.
  | wrong_disk(Slot)
  | unfinished_jobs(Int)
  | left_in_doubt(NodeId)

pub data Verdict {
  violations: List<Violation> = [],
  // The timetable that the committed changes make, one at a time.
  timetable: Map<Slot, Booking> = Map(),
}

// Each slot's writes, oldest first.
type Writes = Map<Slot, List<Version>>

// The slots that each lesson takes up, in one change or one view.
type Spread = Map<Lesson, List<Slot>>

// Whether each name is a teacher's or a room's.
type Kinds = Map<Text, Kind>

pub fn audit(resources: [Resource], recording: Recording) -> Verdict {
  kinds = Map.of(resources, resource => (resource.name, resource.kind))
  var violations = List<Violation>()
  committed = committed_changes(recording, edit violations)
  writes = replay(committed, edit violations)
  check_double_bookings(committed, edit violations)
  check_changes(kinds, committed, edit violations)
  check_readings(recording.jobs, writes, edit violations)
  check_aborts(recording.jobs, writes, edit violations)
  check_commits(recording, committed, edit violations)
  check_parts(recording.jobs, writes, edit violations)
  check_views(kinds, recording.jobs, edit violations)
  check_freshness(recording.jobs, committed, edit violations)
  check_disks(recording, writes, edit violations)
  check_progress(recording, edit violations)

  timetable = Map.of_pairs(writes.map((slot, versions) => (slot, latest(versions).booking)))
  Verdict { violations, timetable }
}

fn latest(versions: [Version]) -> Version { versions.last() else never_booked }

// The changes that any node or scheduler took as committed, in timestamp order.
fn committed_changes(recording: Recording, edit violations: List<Violation>) -> List<read Change> {
  var outcomes = List<(Stamp, read Outcome)>()
  for shard in recording.shards {
    for stamp, outcome in shard.outcomes { outcomes.push((stamp, outcome)) }
  }

  for job in recording.jobs {
    if job.report.ending is :decided(stamp, outcome) { outcomes.push((stamp, outcome)) }
  }

  var committed = Set<Stamp>(), aborted = Set<Stamp>()
  for (stamp, outcome) in outcomes {
    if outcome is :committed { committed.add(stamp) } else { aborted.add(stamp) }
  }

  for stamp in committed.intersection(aborted) { violations.push(:split_outcome(stamp)) }

  var changes = List<read Change>()
  for change in recording.changes {
    if committed.has(change.stamp) { changes.push(change) }
  }

  changes.sort_by(change => change.stamp)
  changes
}

// Makes the changes one at a time, on an empty timetable.
fn replay(committed: [read Change], edit violations: List<Violation>) -> Writes {
  var writes: Writes = Map()
  for change in committed {
    for slot, access in change.accesses {
      edit versions = writes.get_or_insert(slot, [])
      if access.seen != latest(versions) { violations.push(:wrong_read(change.stamp, slot)) }
      if access.write is some(booking) { versions.push(Version { stamp: change.stamp, booking }) }
    }
  }

  writes
}

fn check_double_bookings(committed: [read Change], edit violations: List<Violation>) {
  var replaced = Set<(Slot, Stamp)>()
  for change in committed {
    for slot, access in change.accesses {
      if access.write is not none and not replaced.add((slot, access.seen.stamp)) {
        violations.push(:double_booking(change.stamp, slot))
      }
    }
  }
}

// This covers all that a scheduler acted on, even for a change that was then aborted.
fn check_readings(jobs: [Finished], writes: Writes, edit violations: List<Violation>) {
  for job in jobs {
    at = job.report.reading.at
    for slot, seen in job.report.reading.versions {
      if seen != last_write_before(writes, slot, at) { violations.push(:wrong_read(at, slot)) }
    }
  }
}

fn check_aborts(jobs: [Finished], writes: Writes, edit violations: List<Violation>) {
  for job in jobs {
    :decided(stamp, :aborted(refusal)) = job.report.ending else continue
    if last_write_before(writes, refusal.slot, stamp).stamp < job.report.reading.at {
      violations.push(:needless_abort(stamp, refusal.slot))
    }
  }
}

// Each job accounts for one committed change at most.
fn check_commits(recording: Recording, committed: [read Change], edit violations: List<Violation>) {
  var owned = Set.of(recording.stuck.filter_map(stuck => stuck.awaited))
  for job in recording.jobs {
    if job.report.ending is :decided(stamp, :committed) { owned.add(stamp) }
  }

  for change in committed {
    if not owned.has(change.stamp) { violations.push(:stray_commit(change.stamp)) }
  }
}

fn check_parts(jobs: [Finished], writes: Writes, edit violations: List<Violation>) {
  for job in jobs {
    reading = job.report.reading
    :decided(stamp, :committed) = job.report.ending else continue
    :moves(parts) = reading.job else continue
    for part, move in parts {
      is_done =
        lesson_of(move, part, reading) is some(lesson) and took_effect(move, lesson, writes, stamp)
      if not is_done { violations.push(:lost_part(stamp, part)) }
    }
  }
}

// What she read where the part starts, or else the new lesson that it books.
fn lesson_of(move: Move, part: Size, reading: Reading) -> Booking? {
  if move.from is some(from) { return reading.versions.get(from.teacher)?.booking }
  Booking.lesson(Lesson { id: LessonId { read_at: reading.at, part }, name: move.lesson })
}

// Whether the change at `stamp` left the lesson where it was going, and in no slot that it gave up.
fn took_effect(move: Move, lesson: Booking, writes: Writes, stamp: Stamp) -> Bool {
  for end in [move.from, move.to] {
    place = end else continue
    for slot in [place.teacher, place.room] {
      is_there = last_write_through(writes, slot, stamp).booking == lesson
      is_destination = slot == move.to?.teacher or slot == move.to?.room
      if is_there != is_destination { return false }
    }
  }

  true
}

// Unlike `last_write_before`, this counts a write with that very stamp.
fn last_write_through(writes: Writes, slot: Slot, at: Stamp) -> Version {
  versions = writes.get(slot) else return never_booked
  latest(versions[..versions.partition_point(version => version.stamp <= at)])
}

fn last_write_before(writes: Writes, slot: Slot, at: Stamp) -> Version {
  versions = writes.get(slot) else return never_booked
  latest(versions[..versions.partition_point(version => version.stamp < at)])
}

// A view has all of a period's slots, so each lesson in it must be whole. This doesn't rely on the
// order of timestamps at all.
fn check_views(kinds: Kinds, jobs: [Finished], edit violations: List<Violation>) {
  for job in jobs {
    if job.report.ending is not :viewed { continue }
    var seen: Spread = Map()
    for slot, version in job.report.reading.versions { add_slot(edit seen, slot, version.booking) }
    for lesson, slots in seen {
      if not is_whole(kinds, slots) {
        violations.push(:half_move(job.report.reading.at, lesson.name))
      }
    }
  }
}

// Each lesson in a change's slots must be whole there, both before the change and after it.
fn check_changes(kinds: Kinds, committed: [read Change], edit violations: List<Violation>) {
  var booked = Set<LessonId>()
  for change in committed {
    var before: Spread = Map(), after: Spread = Map()
    for slot, access in change.accesses {
      add_slot(edit before, slot, access.seen.booking)
      add_slot(edit after, slot, access.write else access.seen.booking)
    }

    var torn = Set<Lesson>()
    for lesson, slots in before {
      if not is_whole(kinds, slots) { torn.add(lesson) }
    }

    for lesson, slots in after {
      if not is_whole(kinds, slots) { torn.add(lesson) }

      // If two lessons had one id, a part of each could pass for a whole one.
      if not before.has(lesson) and not booked.add(lesson.id) {
        violations.push(:reused_id(change.stamp, lesson.name))
      }
    }

    for lesson in torn { violations.push(:torn_lesson(change.stamp, lesson.name)) }
  }
}

fn add_slot(edit spread: Spread, slot: Slot, booking: Booking) {
  if booking is :lesson(lesson) { spread.get_or_insert(lesson, []).push(slot) }
}

// Whether these are one teacher and one room, in one period.
fn is_whole(kinds: Kinds, slots: [Slot]) -> Bool {
  [one, other] = slots else return false
  kinds[one.resource] != kinds[other.resource] and one.period == other.period
}

// A job sees each commit that was reported before it began, however slow its scheduler's clock is.
fn check_freshness(jobs: [Finished], committed: [read Change], edit violations: List<Violation>) {
  var reported_by = Map<Stamp, Int>()
  for index, job in jobs {
    if job.report.ending is :decided(stamp, :committed) { reported_by[stamp] = index }
  }

  // For each version, the job which reported that the next one had committed.
  var outdated_by = Map<(Slot, Stamp), Int>()
  for change in committed {
    index = reported_by.get(change.stamp) else continue
    for slot, access in change.accesses {
      if access.write is not none { outdated_by[(slot, access.seen.stamp)] = index }
    }
  }

  for job in jobs {
    // She may have dropped it before her second look, and she's told nothing of what she read.
    if job.report.ending is :dropped { continue }
    for slot, seen in job.report.reading.versions {
      if outdated_by.get((slot, seen.stamp)) is some(index) and index < job.began_after {
        violations.push(:missed_commit(job.report.reading.at, slot))
      }
    }
  }
}

fn check_disks(recording: Recording, writes: Writes, edit violations: List<Violation>) {
  for slot, versions in writes {
    if not versions.is_empty() and not recording.shards[slot.node].histories.has(slot) {
      violations.push(:wrong_disk(slot))
    }
  }

  for shard in recording.shards {
    for slot, history in shard.histories {
      expected = writes.get(slot) else []

      // A shard that hasn't heard of a commit still has the write, and shows it to nobody.
      is_right = history.versions == expected
        or (history.pending is some(write) and history.versions + [write] == expected)
      if not is_right { violations.push(:wrong_disk(slot)) }
    }
  }
}

// Work may have to wait for a dead shard of its own, but not for any other dead node.
fn check_progress(recording: Recording, edit violations: List<Violation>) {
  dead = Set.of(recording.dead_nodes)
  var unexcused = 0
  for stuck in recording.stuck {
    if not stuck.job.slots().any(slot => is_out_of_reach(recording.shards[slot.node], slot, dead)) {
      unexcused += 1 + stuck.queued
    }
  }

  if unexcused > 0 { violations.push(:unfinished_jobs(unexcused)) }
  for shard in recording.shards {
    holds = shard.histories.filter_map((_, history) => history.pending?.stamp)
    if not (holds + shard.in_doubt.keys()).all(stamp => has_dead_shard(shard, stamp, dead)) {
      violations.push(:left_in_doubt(shard.id))
    }
  }
}

// Whether the slot's owner is dead, or holds it for a change that may have to wait.
fn is_out_of_reach(owner: Shard, slot: Slot, dead: Set<NodeId>) -> Bool {
  dead.has(slot.node)
    or (owner.histories.get(slot)?.pending is some(write)
      and has_dead_shard(owner, write.stamp, dead))
}

// Whether a change that `voter` has voted on has a slot on a dead node.
fn has_dead_shard(voter: Shard, stamp: Stamp, dead: Set<NodeId>) -> Bool {
  voter.ballots[stamp].change.accesses.any((slot, _) => dead.has(slot.node))
}
