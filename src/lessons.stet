// Rules 8 to 10 of NOTES.md, over a whole Run. This is for the proofs, and isn't in the program.
//
// `place_of` follows a lesson through the committed jobs as a person would, with its teacher and
// its room kept together, and never looks at a slot. The slots are proved to agree with it.
import ./guarantees {
  a_reading_is_one_moment, changes_happen_in_order, lessons_stay_whole, place_after,
}
import ./moves {
  Move, Place, Seen, are_apart, booking_of, has_no_obstacle, is_part_of, obstacles_in_any_order,
  overlaps, touches,
}
import ./run { Run }
import ./scenario { is_place, is_proper }
import ./serial { commit_before, has_committed, serial_is_version_at, version_at }
import ./timetable { Lesson, Slot, Stamp }

// Where a lesson is just before `at`, or none if it hasn't been booked or has been canceled.
pub spec fn place_of(run: Run, lesson: Lesson, at: Stamp) -> Place? {
  decreases (at.tick, at.author)

  last = try commit_before(run.cluster, at)
  reading = try run.grounds.get(last)
  :moves(parts) = reading.job else return none
  place_after(parts, reading.at, lesson, place_of(run, lesson, last))
}

pub spec fn holds(run: Run, slot: Slot, lesson: Lesson, at: Stamp) -> Bool {
  version_at(run.cluster, slot, at).booking == :lesson(lesson)
}

// Rule 8. At every moment, a lesson is in its place's two slots and no others, and that place is
// one teacher and one room, in one period.
pub proof fn lessons_are_always_whole(run: Run, lesson: Lesson, at: Stamp) {
  decreases (at.tick, at.author)
  claim every slot: Slot {
    holds(run, slot, lesson, at) == is_part_of(place_of(run, lesson, at), slot)
  }

  claim if place_of(run, lesson, at) is some(place) { is_place(run.resources, place) }

  if commit_before(run.cluster, at) is some(last) {
    lessons_are_always_whole(run, lesson, last)
    a_booking_is_new(run, lesson, last)
    a_commit_saw_the_timetable(run, last)
    reading = run.grounds[last]
    if reading.job is :moves(parts) {
      accesses = run.cluster.changes[last].accesses
      home = place_of(run, lesson, last)
      lessons_stay_whole(lesson, home, parts, accesses, reading.versions, reading.at)
      prove place_of(run, lesson, at) == place_after(parts, reading.at, lesson, home)
    }
  }
}

// Rule 2. No teacher and no room ever has two lessons in one period.
pub proof fn lessons_never_clash(run: Run, one: Lesson, other: Lesson, at: Stamp) {
  require one != other
  claim if place_of(run, one, at) is some(here)
      and place_of(run, other, at) is some(there)
      and here.teacher.period == there.teacher.period {
    here.teacher.resource != there.teacher.resource and here.room.resource != there.room.resource
  }

  lessons_are_always_whole(run, one, at)
  lessons_are_always_whole(run, other, at)
}

// Whether each move or cancel starts from a lesson of its name, any lesson that's where a part is
// going is one that some part starts from, and no two parts share a start or a destination. None
// of that depends on the order of the parts.
pub spec fn is_possible(run: Run, parts: [Move], at: Stamp) -> Bool {
  opaque

  (every move in parts {
    has_its_lesson(run, move, at) and has_room(run, parts, move, at)
  }) and are_apart(parts)
}

spec fn has_its_lesson(run: Run, move: Move, at: Stamp) -> Bool {
  move.from is none or any lesson: Lesson {
    lesson.name == move.lesson and place_of(run, lesson, at) == move.from
  }
}

spec fn has_room(run: Run, parts: [Move], move: Move, at: Stamp) -> Bool {
  every lesson: Lesson {
    if overlaps(place_of(run, lesson, at), move.to) {
      any other in parts { other.from == place_of(run, lesson, at) }
    }
  }
}

// Rule 10. A job that's possible is possible with any two of its parts exchanged, so in any order.
pub proof fn order_never_decides(run: Run, parts: [Move], i: Size, j: Size, at: Stamp) {
  require i < parts.size and j < parts.size and is_possible(run, parts, at)

  spec exchanged = parts.with_item_at(i, parts[j]).with_item_at(j, parts[i])
  claim is_possible(run, exchanged, at)
}

// Rules 3 and 4. Each part of a committed job has a lesson of its name, which is at the part's
// start until the job's stamp, and at its destination from then until the next commit.
pub proof fn all_parts_take_effect_at_once(run: Run, stamp: Stamp, later: Stamp, part: Size) {
  require commit_before(run.cluster, later) == stamp

  spec reading = run.grounds[stamp]
  claim reading.job is :moves(parts)
    and if parts.get(part) is some(move) {
      move.cargo(reading.versions, reading.at, part) is :lesson(lesson)
        and lesson.name == move.lesson
        and place_of(run, lesson, stamp) == move.from
        and place_of(run, lesson, later) == move.to
    }

  if reading.job is :moves(parts) and parts.get(part) is some(move) {
    prove move.finds_its_lesson(reading.versions) and are_apart(parts) by {
      obstacles_in_any_order(parts, reading.versions)
    }

    if move.cargo(reading.versions, reading.at, part) is :lesson(lesson) {
      prove place_of(run, lesson, stamp) == move.from by {
        if move.from is some(from) {
          a_commit_read_the_slot(run, stamp, from.teacher)
          a_commit_read_the_slot(run, stamp, from.room)
          lessons_are_always_whole(run, lesson, stamp)
        } else {
          a_booking_is_new(run, lesson, stamp)
        }
      }
    }
  }
}

// Rule 8. A job that commits is still possible at its own stamp, so each part takes one whole
// lesson.
pub proof fn only_possible_moves_commit(run: Run, stamp: Stamp) {
  require has_committed(run.cluster, stamp)
  claim run.grounds.get(stamp)?.job is some(:moves(parts)) and is_possible(run, parts, stamp)

  a_commit_saw_the_timetable(run, stamp)
  reading = run.grounds[stamp]
  if reading.job is :moves(parts) { objection_is_fair(run, parts, reading.versions, stamp) }
}

// Rule 10. A scheduler refuses a job if, and only if, it's impossible at the moment that she read.
pub proof fn only_impossible_moves_are_refused(run: Run, index: Size) {
  require index < run.reports.size and run.reports[index].ending is not :dropped
  claim if run.reports[index].reading.job is :moves(parts) {
    (run.reports[index].ending is :blocked(_))
      == not is_possible(run, parts, run.reports[index].reading.at)
  }

  a_job_saw_the_timetable(run, index)
  reading = run.reports[index].reading
  if reading.job is :moves(parts) { objection_is_fair(run, parts, reading.versions, reading.at) }
}

// Rule 9. If a lesson is in one of a view's periods, the view has it in its own teacher's slot and
// its own room's. It has no lesson anywhere else.
pub proof fn a_view_has_whole_lessons(run: Run, index: Size, lesson: Lesson) {
  require index < run.reports.size and run.reports[index].ending is not :dropped

  spec reading = run.reports[index].reading
  spec place = place_of(run, lesson, reading.at)
  claim if reading.job is :view(slots) {
    every slot in slots {
      (booking_of(reading.versions, slot) == :lesson(lesson)) == is_part_of(place, slot)
        and if place is some(known) and known.teacher.period == slot.period {
          slots.has(known.teacher) and slots.has(known.room)
        }
    }
  }

  a_job_saw_the_timetable(run, index)
  lessons_are_always_whole(run, lesson, reading.at)
}

proof fn a_commit_saw_the_timetable(run: Run, stamp: Stamp) {
  require has_committed(run.cluster, stamp)
  claim every slot, access in run.cluster.changes[stamp].accesses {
    access.seen == version_at(run.cluster, slot, stamp)
  } by {
    changes_happen_in_order(run.cluster, stamp, slot)
    serial_is_version_at(run.cluster, slot, stamp, access.seen)
  }
}

proof fn a_commit_read_the_slot(run: Run, stamp: Stamp, slot: Slot) {
  require has_committed(run.cluster, stamp) and run.grounds[stamp].job.needs(slot)
  claim run.grounds[stamp].versions.get(slot) == version_at(run.cluster, slot, stamp)

  prove run.cluster.changes[stamp].accesses.has(slot)

  a_commit_saw_the_timetable(run, stamp)
}

proof fn a_job_saw_the_timetable(run: Run, index: Size) {
  require index < run.reports.size and run.reports[index].ending is not :dropped

  spec reading = run.reports[index].reading
  claim every slot: Slot {
    if reading.job.needs(slot) {
      reading.versions.get(slot) == version_at(run.cluster, slot, reading.at)
    }
  } by {
    a_reading_is_one_moment(run, index, slot)
    serial_is_version_at(run.cluster, slot, reading.at, reading.versions[slot])
  }
}

// What the planner makes of the slots is what a person would make of the lessons.
proof fn objection_is_fair(run: Run, parts: List<Move>, seen: Seen, at: Stamp) {
  require is_proper(run.resources, :moves(parts))
  require every slot: Slot {
    if touches(parts, slot) { seen.get(slot) == version_at(run.cluster, slot, at) }
  }

  claim has_no_obstacle(parts, seen) == is_possible(run, parts, at)

  prove every lesson: Lesson {
    (every slot: Slot {
      holds(run, slot, lesson, at) == is_part_of(place_of(run, lesson, at), slot)
    }) and if place_of(run, lesson, at) is some(place) { is_place(run.resources, place) }
  } by {
    lessons_are_always_whole(run, lesson, at)
  }

  prove every move in parts { move.finds_its_lesson(seen) == has_its_lesson(run, move, at) } by {
    if move.from is some(from) {
      prove touches(parts, from.teacher) and touches(parts, from.room)
    }
  }

  if every move in parts { has_its_lesson(run, move, at) } {
    prove every move in parts {
      move.finds_room(parts, seen) == has_room(run, parts, move, at)
    } by {
      if move.to is some(to) { prove touches(parts, to.teacher) and touches(parts, to.room) }
    }
  }

  obstacles_in_any_order(parts, seen)
}

// No lesson that's in the timetable before a change has an id from that change's reading.
proof fn a_booking_is_new(run: Run, lesson: Lesson, stamp: Stamp) {
  require has_committed(run.cluster, stamp)
  claim place_of(run, lesson, stamp) is none or lesson.id.read_at != run.grounds[stamp].at

  if place_of(run, lesson, stamp) is not none { was_booked(run, lesson, stamp) }
}

// A lesson's id is that of a reading whose change has committed.
proof fn was_booked(run: Run, lesson: Lesson, at: Stamp) {
  require place_of(run, lesson, at) is not none
  decreases (at.tick, at.author)
  claim any stamp: Stamp {
    stamp < at
      and has_committed(run.cluster, stamp)
      and run.grounds.get(stamp)?.at == lesson.id.read_at
  }

  if commit_before(run.cluster, at) is some(last) and place_of(run, lesson, last) is not none {
    was_booked(run, lesson, last)
  }
}
