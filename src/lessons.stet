// Rules 8 and 9, over a whole Run. This is for the proofs, and isn't in the program.
//
// `place_of` follows a lesson through the committed jobs as a person would, with its teacher and
// its room kept together, and never looks at a slot. The slots are proved to agree with it.
import ./guarantees { changes_happen_in_order, committed_write }
import ./moves { Move, Place, is_part_of }
import ./run { Run }
import ./scenario { is_place }
import ./serial { commit_before, has_committed, serial_is_version_at, version_at }
import ./timetable { Booking, Lesson, Slot, Stamp }

// Where a lesson is just before `at`, or none if it hasn't been booked or has been canceled.
pub spec fn place_of(run: Run, lesson: Lesson, at: Stamp) -> Place? {
  decreases (at.tick, at.author)

  last = try commit_before(run.cluster, at)
  reading = try run.grounds.get(last)
  :move(move) = reading.job else return none
  was = place_of(run, lesson, last)
  is_meant = if move.from is none {
    lesson == Lesson { id: reading.at, name: move.lesson }
  } else {
    move.from == was
  }

  if is_meant { move.to } else { was }
}

pub spec fn holds(run: Run, slot: Slot, lesson: Lesson, at: Stamp) -> Bool {
  version_at(run.cluster, slot, at).booking == :lesson(lesson)
}

// Rule 8. At every moment, a lesson is in its place's two slots and no others, and that place is
// one teacher and one room, in one period.
pub proof fn lessons_are_always_whole(run: Run, lesson: Lesson, at: Stamp) {
  decreases (at.tick, at.author)
  claim every slot: Slot {
    holds(run, slot, lesson, at) == is_part_of(place_of(run, lesson, at), slot)
  }

  claim if place_of(run, lesson, at) is some(place) { is_place(run.resources, place) }

  if commit_before(run.cluster, at) is some(last) {
    lessons_are_always_whole(run, lesson, last)
    if place_of(run, lesson, last) is not none { was_booked(run, lesson, last) }
    prove every slot, access in run.cluster.changes[last].accesses {
      access.seen == version_at(run.cluster, slot, last)
    } by {
      changes_happen_in_order(run.cluster, last, slot)
      serial_is_version_at(run.cluster, slot, last, access.seen)
    }
  }
}

// A lesson's id is that of a reading whose change has committed.
proof fn was_booked(run: Run, lesson: Lesson, at: Stamp) {
  require place_of(run, lesson, at) is not none
  decreases (at.tick, at.author)
  claim any stamp: Stamp {
    stamp < at and has_committed(run.cluster, stamp) and run.grounds.get(stamp)?.at == lesson.id
  }

  if commit_before(run.cluster, at) is some(last) and place_of(run, lesson, last) is not none {
    was_booked(run, lesson, last)
  }
}
