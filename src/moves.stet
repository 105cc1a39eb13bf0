// Turns a scheduler's wish, and what she read, into the accesses of a change.
import ./timetable { Access, Booking, Lesson, Slot, Stamp, Version }

// A lesson takes up a teacher and a room, in one period.
pub data Place { teacher: Slot, room: Slot }

// `lesson` is a name. A new lesson has no `from`, and a canceled one has no `to`.
pub data Move { lesson: Text, from: Place?, to: Place? }

// The slot that's in a move's way, and what was read there.
pub data Obstacle {
  slot: Slot,
  found: Booking,
  // The move starts from this room, whose lesson has the right name but isn't the teacher's.
  is_namesake: Bool = false,
}

pub type Plan = go(Map<Slot, Access>) | blocked(Obstacle)

// The spec functions here share no code with the planner, so a slip in it can't hide in them too.
pub spec fn is_part_of(place: Place?, slot: Slot) -> Bool {
  slot == place?.teacher or slot == place?.room
}

pub spec fn Move.touches(self, slot: Slot) -> Bool {
  is_part_of(@from, slot) or is_part_of(@to, slot)
}

pub spec fn booking_of(seen: Map<Slot, Version>, slot: Slot) -> Booking {
  seen.get(slot)?.booking else :free
}

spec fn is_called(booking: Booking, name: Str) -> Bool {
  booking is :lesson(lesson) and lesson.name == name
}

// The first thing that rules a move out: the teacher and then the room that it starts from, which
// must have one lesson of its name, and then those that it goes to, which must be free or its own.
pub spec fn Move.objection(self, seen: Map<Slot, Version>) -> Obstacle? {
  if @from is some(from) {
    taught = booking_of(seen, from.teacher)
    housed = booking_of(seen, from.room)
    if not is_called(taught, @lesson) { return Obstacle { slot: from.teacher, found: taught } }
    if housed != taught {
      return Obstacle { slot: from.room, found: housed, is_namesake: is_called(housed, @lesson) }
    }
  }

  to = try @to
  @clash(seen, to.teacher) else @clash(seen, to.room)
}

spec fn Move.clash(self, seen: Map<Slot, Version>, slot: Slot) -> Obstacle? {
  found = booking_of(seen, slot)
  if found is :free or is_part_of(@from, slot) { none } else { Obstacle { slot, found } }
}

// What the move carries: what its teacher has where it starts, or a new lesson if it's a booking.
pub spec fn Move.cargo(self, seen: Map<Slot, Version>, at: Stamp) -> Booking {
  from = @from else return :lesson(Lesson { id: at, name: @lesson })
  booking_of(seen, from.teacher)
}

// Whether these accesses are the whole move and nothing else. They record what was read, and never
// replace or remove another lesson.
pub spec fn Move.is_made_by(
  self,
  accesses: Map<Slot, Access>,
  seen: Map<Slot, Version>,
  at: Stamp,
) -> Bool {
  cargo = @cargo(seen, at)
  is_called(cargo, @lesson)
    and (every slot: Slot { accesses.has(slot) == @touches(slot) })
    and every slot, access in accesses {
      seen.get(slot) == access.seen and @carries(cargo, slot, access)
    }
}

spec fn Move.carries(self, cargo: Booking, slot: Slot, access: Access) -> Bool {
  access.seen.booking == (if is_part_of(@from, slot) { cargo } else { Booking.free })
    and (access.write else access.seen.booking)
      == if is_part_of(@to, slot) { cargo } else { Booking.free }
}

// The order in which a move's slots are checked.
spec fn Move.turn(self, slot: Slot) -> Int {
  if slot == @from?.teacher { return 0 }
  if slot == @from?.room { return 1 }
  if slot == @to?.teacher { 2 } else { 3 }
}

pub fn Move.slots(self) -> List<Slot> {
  claim every slot: Slot { result.has(slot) == @touches(slot) }
  claim every j in 0..result.size {
    every i in 0..j { @turn(result[i]) < @turn(result[j]) }
  }

  var slots = List<Slot>()
  for end in [@from, @to] {
    place = end else continue
    slots.push_unique(place.teacher)
    slots.push_unique(place.room)
  }

  slots
}

// A slot that the lesson keeps, such as its teacher's when only the room changes, is just read.
// `at` is the stamp at which `seen` was read.
pub fn Move.plan(self, seen: Map<Slot, Version>, at: Stamp) -> Plan {
  proved require every slot: Slot {
    if @touches(slot) { seen.has(slot) }
  }

  // It's refused just when what was read rules it out, and for the first reason.
  claim (result is :go(_)) == (@objection(seen) is none)
  claim if result is :blocked(obstacle) { @objection(seen) == obstacle }
  claim if result is :go(accesses) { @is_made_by(accesses, seen, at) }

  lesson = @subject(seen, at)
  var accesses = Map<Slot, Access>()
  slots = @slots()
  for done, slot in slots {
    invariant every other: Slot { accesses.has(other) == slots[..done].has(other) }
    invariant every other, access in accesses {
      seen.get(other) == access.seen and @carries(:lesson(lesson), other, access)
    }

    version = seen.get(slot) else panic("a move's slots are all read before it's planned")
    was = booking_in(@from, slot, lesson)
    wanted = booking_in(@to, slot, lesson)
    if version.booking != was {
      prove every other: Slot {
        if @touches(other) and @turn(other) < @turn(slot) { accesses.has(other) }
      }

      is_namesake =
        takes_up(@from, slot) and version.booking is :lesson(other) and other.name == @lesson
      return :blocked(Obstacle { slot, found: version.booking, is_namesake })
    }

    accesses[slot] = Access { seen: version, write: if wanted == was { none } else { wanted } }
  }

  :go(accesses)
}

// The lesson of this name that the teacher has where the move starts, or else a new one.
fn Move.subject(self, seen: Map<Slot, Version>, at: Stamp) -> Lesson {
  claim result.name == @lesson
  claim if @from is none { result.id == at }

  if @from is some(from)
      and seen[from.teacher].booking is :lesson(lesson)
      and lesson.name == @lesson {
    return lesson
  }

  Lesson { id: at, name: @lesson }
}

fn takes_up(place: Place?, slot: Slot) -> Bool {
  place is some(known) and (known.teacher == slot or known.room == slot)
}

fn booking_in(place: Place?, slot: Slot, lesson: Lesson) -> Booking {
  if takes_up(place, slot) { :lesson(lesson) } else { :free }
}
