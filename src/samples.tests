// Slots and changes for the tests. Node 0 has the teachers, and node 1 has the rooms.
import ./timetable { Access, Booking, Change, Slot, Stamp, never_booked }

pub const ada = Slot { node: 0, resource: "Ada", period: "mon-9" }
pub const ben = Slot { node: 0, resource: "Ben", period: "mon-9" }
pub const hall = Slot { node: 1, resource: "Hall", period: "mon-9" }
pub const lab = Slot { node: 1, resource: "Lab", period: "mon-9" }

pub fn stamp(tick: Size) -> Stamp { Stamp { tick, author: 0 } }

// Puts a lesson in slots that were all seen empty.
pub fn booking(tick: Size, lesson: Str, slots: [Slot]) -> Change {
  access = Access { seen: never_booked, write: Booking.lesson(lesson) }
  Change { stamp: stamp(tick), accesses: Map.of(slots, slot => (slot, access)) }
}
