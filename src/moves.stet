// Turns a scheduler's wish, and what she read, into the accesses of a change.
import ./timetable { Access, Booking, Lesson, Slot, Stamp, Version }

// A lesson takes up a teacher and a room, in one period.
pub data Place { teacher: Slot, room: Slot }

// `lesson` is a name. A new lesson has no `from`, and a canceled one has no `to`.
pub data Move { lesson: Text, from: Place?, to: Place? }

// The slot that's in a move's way, and what was read there.
pub data Obstacle {
  slot: Slot,
  found: Booking,
  // The move starts from this room, whose lesson has the right name but isn't the teacher's.
  is_namesake: Bool = false,
}

pub type Plan = go(Map<Slot, Access>) | blocked(Obstacle)

fn takes_up(place: Place?, slot: Slot) -> Bool {
  place is some(known) and (known.teacher == slot or known.room == slot)
}

pub fn Move.slots(self) -> List<Slot> {
  claim every slot: Slot {
    result.has(slot) == (takes_up(@from, slot) or takes_up(@to, slot))
  }

  var slots = List<Slot>()
  for end in [@from, @to] {
    place = end else continue
    slots.push_unique(place.teacher)
    slots.push_unique(place.room)
  }

  slots
}

// A slot that the lesson keeps, such as its teacher's when only the room changes, is just read.
// `at` is the stamp at which `seen` was read.
pub fn Move.plan(self, seen: Map<Slot, Version>, at: Stamp) -> Plan {
  // The change records what was read, and never replaces or removes another lesson.
  claim if result is :go(accesses) {
    every slot, access in accesses {
      seen.get(slot) == access.seen
        and access.seen.booking
          == if takes_up(@from, slot) { Booking.lesson(@subject(seen, at)) } else { Booking.free }
    }
  }

  // It's the whole move, and nothing else.
  claim if result is :go(accesses) {
    every slot: Slot {
      accesses.has(slot) == (takes_up(@from, slot) or takes_up(@to, slot))
    }
  }

  claim if result is :go(accesses) {
    every slot, access in accesses {
      (access.write else access.seen.booking)
        == if takes_up(@to, slot) { Booking.lesson(@subject(seen, at)) } else { Booking.free }
    }
  }

  lesson = @subject(seen, at)
  var accesses = Map<Slot, Access>()
  for slot in @slots() {
    version = seen.get(slot) else panic("a move's slots are all read before it's planned")
    was = booking_in(@from, slot, lesson)
    wanted = booking_in(@to, slot, lesson)
    if version.booking != was {
      is_namesake =
        takes_up(@from, slot) and version.booking is :lesson(other) and other.name == @lesson
      return :blocked(Obstacle { slot, found: version.booking, is_namesake })
    }

    accesses[slot] = Access { seen: version, write: if wanted == was { none } else { wanted } }
  }

  :go(accesses)
}

// The lesson of this name that the teacher has where the move starts, or else a new one.
fn Move.subject(self, seen: Map<Slot, Version>, at: Stamp) -> Lesson {
  claim result.name == @lesson
  claim if @from is none { result.id == at }

  if @from is some(from)
      and seen[from.teacher].booking is :lesson(lesson)
      and lesson.name == @lesson {
    return lesson
  }

  Lesson { id: at, name: @lesson }
}

fn booking_in(place: Place?, slot: Slot, lesson: Lesson) -> Booking {
  if takes_up(place, slot) { :lesson(lesson) } else { :free }
}
