// Turns a scheduler's wish, and what she read, into the accesses of a change. A wish is a list of
// moves, its parts, which happen together and not in turn.
import ./timetable { Access, Booking, Lesson, LessonId, Slot, Stamp, Version }

// A lesson takes up a teacher and a room, in one period.
pub data Place { teacher: Slot, room: Slot }

// `lesson` is a name. A new lesson has no `from`, and a canceled one has no `to`.
pub data Move { lesson: Text, from: Place?, to: Place? }

// What's wrong with a slot.
pub type Snag =
  | contents        // It lacks the lesson that starts there, or has one that's staying.
  | namesake        // The room's lesson has the right name, but isn't the teacher's.
  | given_up_twice  // An earlier part starts there too.
  | wanted_twice    // An earlier part goes there too.

// The slot that's in a part's way, and what was read there. Parts are counted from 0.
pub data Obstacle { slot: Slot, found: Booking, snag: Snag = :contents, part: Size = 0 }

pub type Plan = go(Map<Slot, Access>) | blocked(Obstacle)

// What a scheduler read in each slot.
pub type Seen = Map<Slot, Version>

// The spec functions here share no code with the planner, so a slip in it can't hide in them too.
pub spec fn is_part_of(place: Place?, slot: Slot) -> Bool {
  slot == place?.teacher or slot == place?.room
}

// Whether one of the first `count` parts starts from this slot.
pub spec fn is_start(parts: [Move], count: Int, slot: Slot) -> Bool {
  any part, move in parts { part < count and is_part_of(move.from, slot) }
}

// Whether one of the first `count` parts goes to this slot.
pub spec fn is_destination(parts: [Move], count: Int, slot: Slot) -> Bool {
  any part, move in parts { part < count and is_part_of(move.to, slot) }
}

pub spec fn touches(parts: [Move], slot: Slot) -> Bool {
  is_start(parts, parts.size, slot) or is_destination(parts, parts.size, slot)
}

pub spec fn booking_of(seen: Seen, slot: Slot) -> Booking { seen.get(slot)?.booking else :free }

spec fn is_called(booking: Booking, name: Str) -> Bool {
  booking is :lesson(lesson) and lesson.name == name
}

// What's wrong with the teacher, or else the room, that a part starts from. They must have one
// lesson of its name, and no earlier part may start from either.
spec fn start_objection(parts: [Move], part: Size, seen: Seen) -> Obstacle? {
  move = try parts.get(part)
  Place { teacher, room } = try move.from
  taught = booking_of(seen, teacher)
  housed = booking_of(seen, room)
  if not is_called(taught, move.lesson) {
    Obstacle { slot: teacher, found: taught, part }
  } else if is_start(parts, part, teacher) {
    Obstacle { slot: teacher, found: taught, snag: :given_up_twice, part }
  } else if not is_called(housed, move.lesson) {
    Obstacle { slot: room, found: housed, part }
  } else if housed != taught {
    Obstacle { slot: room, found: housed, snag: :namesake, part }
  } else if is_start(parts, part, room) {
    Obstacle { slot: room, found: housed, snag: :given_up_twice, part }
  } else {
    none
  }
}

// What's wrong with the teacher, or else the room, that a part goes to. Each must be free or be
// some part's start, and no earlier part may go there.
spec fn destination_objection(parts: [Move], part: Size, seen: Seen) -> Obstacle? {
  to = try parts.get(part)?.to
  clash(parts, part, seen, to.teacher) else clash(parts, part, seen, to.room)
}

spec fn clash(parts: [Move], part: Size, seen: Seen, slot: Slot) -> Obstacle? {
  found = booking_of(seen, slot)
  if found is not :free and not is_start(parts, parts.size, slot) {
    Obstacle { slot, found, part }
  } else if is_destination(parts, part, slot) {
    Obstacle { slot, found, snag: :wanted_twice, part }
  } else {
    none
  }
}

spec fn can_start(parts: [Move], count: Int, seen: Seen) -> Bool {
  every part: Size {
    if part < count { start_objection(parts, part, seen) is none }
  }
}

spec fn can_arrive(parts: [Move], count: Int, seen: Seen) -> Bool {
  every part: Size {
    if part < count { destination_objection(parts, part, seen) is none }
  }
}

pub spec fn has_no_obstacle(parts: [Move], seen: Seen) -> Bool {
  opaque

  can_start(parts, parts.size, seen) and can_arrive(parts, parts.size, seen)
}

// Whether this is the first thing that rules the job out. Every start comes before any destination.
pub spec fn is_first_obstacle(parts: [Move], seen: Seen, obstacle: Obstacle) -> Bool {
  opaque

  part = obstacle.part
  (can_start(parts, part, seen) and start_objection(parts, part, seen) == obstacle)
    or (can_start(parts, parts.size, seen)
      and can_arrive(parts, part, seen)
      and destination_objection(parts, part, seen) == obstacle)
}

// Whether a move's teacher and room have one lesson of its name.
pub spec fn Move.finds_its_lesson(self, seen: Seen) -> Bool {
  if @from is some(from) {
    is_called(booking_of(seen, from.teacher), @lesson)
      and booking_of(seen, from.room) == booking_of(seen, from.teacher)
  }
}

pub spec fn Move.finds_room(self, parts: [Move], seen: Seen) -> Bool {
  if @to is some(to) {
    is_open(parts, seen, to.teacher) and is_open(parts, seen, to.room)
  }
}

pub spec fn is_open(parts: [Move], seen: Seen, slot: Slot) -> Bool {
  booking_of(seen, slot) is :free or is_start(parts, parts.size, slot)
}

pub spec fn overlaps(one: Place?, other: Place?) -> Bool {
  one is some(place) and (is_part_of(other, place.teacher) or is_part_of(other, place.room))
}

// Whether no two parts start from the same slot, or go to the same slot.
pub spec fn are_apart(parts: [Move]) -> Bool {
  every i, one in parts {
    every j, other in parts {
      i == j or not (overlaps(one.from, other.from) or overlaps(one.to, other.to))
    }
  }
}

// The order of the parts decides which obstacle is first, but not whether there is one.
pub proof fn obstacles_in_any_order(parts: [Move], seen: Seen) {
  claim has_no_obstacle(parts, seen)
    == (are_apart(parts)
      and every move in parts { move.finds_its_lesson(seen) and move.finds_room(parts, seen) })
}

// What a part carries: what its teacher has where it starts, or a new lesson if it's a booking.
pub spec fn Move.cargo(self, seen: Seen, read_at: Stamp, part: Size) -> Booking {
  from = @from else return :lesson(Lesson { id: LessonId { read_at, part }, name: @lesson })
  booking_of(seen, from.teacher)
}

// Whether these accesses are every part of a job that nothing rules out, and nothing else. They
// record what was read, and write no slot that keeps its lesson.
pub spec fn are_made_by(parts: [Move], accesses: Map<Slot, Access>, seen: Seen, at: Stamp) -> Bool {
  has_no_obstacle(parts, seen)
    and (every slot: Slot { accesses.has(slot) == touches(parts, slot) })
    and every slot, access in accesses {
      seen.get(slot) == access.seen
        and access.write != access.seen.booking
        and ends_up_with(parts, seen, at, slot, access.write else access.seen.booking)
    }
}

// Whether a slot is left with the cargo of each part that goes there, or free if none does.
spec fn ends_up_with(parts: [Move], seen: Seen, at: Stamp, slot: Slot, booking: Booking) -> Bool {
  opaque

  (booking is :free or is_destination(parts, parts.size, slot)) and every part: Size {
    if parts.get(part) is some(move) and is_part_of(move.to, slot) {
      booking == move.cargo(seen, at, part)
    }
  }
}

// The order in which a job's slots are checked.
spec fn turn(parts: [Move], slot: Slot) -> Int {
  if parts.find_where(move => is_part_of(move.from, slot)) is some(part) {
    return 2 * part + (if slot == parts[part].from?.teacher { 0 } else { 1 })
  }

  part = parts.find_where(move => is_part_of(move.to, slot)) else return 4 * parts.size
  2 * (parts.size + part) + (if slot == parts[part].to?.teacher { 0 } else { 1 })
}

spec fn are_in_turn(parts: [Move], slots: [Slot]) -> Bool {
  opaque

  every j in 0..slots.size {
    every i in 0..j { turn(parts, slots[i]) < turn(parts, slots[j]) }
  }
}

// Each slot once, in the order that they're checked.
pub fn slots_of(parts: [Move]) -> List<Slot> {
  claim every slot: Slot { result.has(slot) == touches(parts, slot) }
  claim are_in_turn(parts, result)

  var slots = Set<Slot>()
  for part, move in parts {
    invariant every slot: Slot { slots.has(slot) == is_start(parts, part, slot) }
    invariant are_in_turn(parts, slots.keys())

    prove every slot in slots.keys() { turn(parts, slot) < 2 * part }
    if move.from is some(from) {
      slots.add(from.teacher)
      slots.add(from.room)
    }
  }

  for part, move in parts {
    invariant every slot: Slot {
      slots.has(slot) == (is_start(parts, parts.size, slot) or is_destination(parts, part, slot))
    }

    invariant are_in_turn(parts, slots.keys())

    prove every slot in slots.keys() { turn(parts, slot) < 2 * (parts.size + part) }
    if move.to is some(to) {
      slots.add(to.teacher)
      slots.add(to.room)
    }
  }

  slots.keys()
}

// A slot that keeps its lesson, such as a teacher's when only the room changes, is just read.
// `at` is the stamp at which `seen` was read.
pub fn plan(parts: [Move], seen: Seen, at: Stamp) -> Plan {
  proved require every slot: Slot {
    if touches(parts, slot) { seen.has(slot) }
  }

  // It's refused just when what was read rules it out, and for the first reason.
  claim (result is :go(_)) == has_no_obstacle(parts, seen)
  claim if result is :blocked(obstacle) { is_first_obstacle(parts, seen, obstacle) }
  claim if result is :go(accesses) { are_made_by(parts, accesses, seen, at) }

  var given_up = Set<Slot>()
  for part, move in parts {
    invariant can_start(parts, part, seen)
    invariant every slot: Slot { given_up.has(slot) == is_start(parts, part, slot) }

    from = move.from else continue
    taught = seen[from.teacher].booking
    for slot in [from.teacher, from.room] {
      found = seen[slot].booking
      if start_snag(move.lesson, taught, found, given_up.has(slot)) is some(snag) {
        return :blocked(Obstacle { slot, found, snag, part })
      }
    }

    given_up.extend([from.teacher, from.room])
  }

  var arrivals = Map<Slot, Booking>()
  for part, move in parts {
    invariant can_arrive(parts, part, seen)
    invariant every slot: Slot { arrivals.has(slot) == is_destination(parts, part, slot) }
    invariant every done in 0..part {
      every slot: Slot {
        if is_part_of(parts[done].to, slot) {
          arrivals.get(slot) == parts[done].cargo(seen, at, done)
        }
      }
    }

    to = move.to else continue
    for slot in [to.teacher, to.room] {
      found = seen[slot].booking
      if destination_snag(found, given_up.has(slot), arrivals.has(slot)) is some(snag) {
        return :blocked(Obstacle { slot, found, snag, part })
      }
    }

    booking = move.subject(seen, LessonId { read_at: at, part })
    arrivals[to.teacher] = booking
    arrivals[to.room] = booking
  }

  prove every slot: Slot {
    ends_up_with(parts, seen, at, slot, arrivals.get(slot) else :free)
  }

  :go(accesses_for(slots_of(parts), seen, arrivals))
}

// Leaves each slot with the lesson that arrives there, or free if none does.
fn accesses_for(slots: [Slot], seen: Seen, arrivals: Map<Slot, Booking>) -> Map<Slot, Access> {
  claim every slot: Slot { result.has(slot) == slots.has(slot) }
  claim every slot, access in result {
    seen.get(slot) == access.seen
      and access.write != access.seen.booking
      and (access.write else access.seen.booking) == (arrivals.get(slot) else :free)
  }

  var accesses = Map<Slot, Access>()
  for slot in slots {
    version = seen[slot]
    wanted = arrivals.get(slot) else :free
    accesses[slot] = Access {
      seen: version,
      write: if wanted == version.booking { none } else { wanted },
    }
  }

  accesses
}

// `taught` is what the part's teacher has, and `found` is what this slot has.
fn start_snag(name: Str, taught: Booking, found: Booking, is_given_up: Bool) -> Snag? {
  if found is not :lesson(lesson) or lesson.name != name { return :contents }
  if found != taught { return :namesake }
  if is_given_up { :given_up_twice } else { none }
}

fn destination_snag(found: Booking, is_given_up: Bool, is_wanted: Bool) -> Snag? {
  if found is :lesson(_) and not is_given_up { return :contents }
  if is_wanted { :wanted_twice } else { none }
}

// The lesson that the teacher has where the move starts, or a new one if it's a booking.
pub fn Move.subject(self, seen: Seen, new_id: LessonId) -> Booking {
  claim if @finds_its_lesson(seen) { is_called(result, @lesson) }
  claim if @from is none { result is :lesson(lesson) and lesson.id == new_id }

  from = @from else return :lesson(Lesson { id: new_id, name: @lesson })
  seen[from.teacher].booking
}
