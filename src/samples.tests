// Slots, changes and scenarios for the tests. Node 0 has the teachers, and node 1 has the rooms.
import ./history { History }
import ./messages { Abort, Envelope }
import ./moves { Move, Place }
import ./scenario { Cue, Desk, Patience, Resource, Scenario, Ticks, view_of }
import ./timetable {
  Access, Booking, Change, Lesson, LessonId, SchedulerId, Slot, Stamp, Version, never_booked,
}

pub const ada = Slot { node: 0, resource: "Ada", period: "mon-9" }
pub const ben = Slot { node: 0, resource: "Ben", period: "mon-9" }
pub const hall = Slot { node: 1, resource: "Hall", period: "mon-9" }
pub const lab = Slot { node: 1, resource: "Lab", period: "mon-9" }

pub fn stamp(tick: Size) -> Stamp { Stamp { tick, author: 0 } }

// What a slot holds of the lesson whose booking read the timetable at this tick.
pub fn lesson(name: Str, read_at: Size = 1, part: Size = 0) -> Booking {
  :lesson(Lesson { id: LessonId { read_at: stamp(read_at), part }, name })
}

// Puts a lesson in slots that were all seen empty.
pub fn booking(tick: Size, name: Str, slots: [Slot], read_at: Size = 1) -> Change {
  access = Access { seen: never_booked, write: lesson(name, read_at) }
  Change { stamp: stamp(tick), accesses: Frozen.of(Map.of(slots, slot => (slot, access))) }
}

pub fn newest(history: History) -> Version { history.versions.last() else never_booked }

// Two rivals for the hall.
pub fn art() -> Change { booking(5, "Art", [ada, hall]) }
pub fn biology() -> Change { booking(7, "Biology", [ben, hall]) }

pub fn look_at(at: Size, slot: Slot, dropped: Abort? = none) -> Envelope {
  slots: List<Slot> = [slot]
  :to_node(slot.node, :look(stamp(at), Frozen.of(slots), dropped))
}

const resources: List<Resource> = [
  Resource { name: "Ada", kind: :teacher, node: 0 },
  Resource { name: "Ben", kind: :teacher, node: 0 },
  Resource { name: "Hall", kind: :room, node: 1 },
  Resource { name: "Lab", kind: :room, node: 1 },
]

// Two schedulers, who both go through node 2, which owns nothing.
pub fn school(cues: [Cue]) -> Scenario {
  Scenario {
    node_names: ["staff", "rooms", "office"],
    resources,
    desks: [Desk { name: "ann", home: 2 }, Desk { name: "bob", home: 2 }],
    cues,
  }
}

// Ann has this patience, and bob has none.
pub fn impatient_school(patience: Patience, cues: [Cue]) -> Scenario {
  var scenario = school(cues)
  scenario.desks[0].patience = patience
  scenario
}

pub fn move_at(at: Ticks, who: SchedulerId, name: Str, from: Place?, to: Place?) -> Cue {
  Cue { at, action: :assign(who, :moves([Move { lesson: name, from, to }])) }
}

pub fn view_at(at: Ticks, who: SchedulerId) -> Cue {
  Cue { at, action: :assign(who, view_of(resources, ["mon-9"])) }
}

pub const ada_in_hall = Place { teacher: ada, room: hall }
pub const ben_in_hall = Place { teacher: ben, room: hall }
pub const ben_in_lab = Place { teacher: ben, room: lab }

pub const ann_books_art = move_at(10, 0, "Art", none, ada_in_hall)
pub const rooms_die = Cue { at: 0, action: :crash(1) }

// The start of a script. Either campus can be down while Ada and Ben teach on the other.
pub const two_campuses = """
  node staff teachers Ada Ben
  node north rooms Hall
  node south rooms Lab

  """

// About as long as a few tries, so that it runs out in every phase of a job.
pub type ShortPatience = Int where 1 <= it <= 60
