// All that decides a simulated run, apart from its seed.
import ./job { Job }
import ./moves { Move, Place }
import ./timetable { NodeId, SchedulerId, Slot }

// These ranges keep sums of ticks far from overflow.
pub type Ticks = Int where 0 <= it <= 1_000_000_000_000
pub type Delay = Int where 1 <= it <= 1_000_000_000
pub type ClockError = Int where -1_000_000_000_000 <= it <= 1_000_000_000_000
pub type Patience = Int where 1 <= it <= 1_000_000_000_000
pub type Percent = Int where 0 <= it <= 100

pub data Faults {
  // The chance that a message is lost, and that a second copy arrives, which may be much later.
  loss: Percent = 0,
  repeat: Percent = 0,
  // The chance that a node crashes in each of its steps. It restarts by itself.
  crash: Percent = 0,
  // A message takes from 1 to this many ticks.
  delay: Delay = 1,
  // From this tick on, the delay is the only fault, so that the run can end.
  until: Int = 0,
}

// Just longer than the four messages from a submit to its answer.
pub fn Faults.timeout(self) -> Size { 4 * @delay + 1 }

pub type Kind = teacher | room
pub data Resource { name: Text, kind: Kind, node: NodeId }

pub fn Resource.slot(self, period: Str) -> Slot { Slot { node: @node, resource: @name, period } }

// A scheduler, the node that she asks first, how far ahead her clock is, and how many ticks she
// gives a job.
pub data Desk { name: Text, home: NodeId, clock_error: ClockError = 0, patience: Patience? = none }

pub type Action = assign(SchedulerId, Job) | crash(NodeId) | restart(NodeId)
pub data Cue { at: Ticks, action: Action }

pub type PartCount = Int where 1 <= it <= 1000

pub data Scenario {
  node_names: List<Text> = [],
  resources: List<Resource> = [],
  desks: List<Desk> = [],
  cues: List<Cue> = [],
  faults: Faults = Faults {},
  // If there are any, the schedulers make up jobs in these periods for as long as the faults last.
  improvised_periods: List<Text> = [],
  // The most parts that a made-up change has.
  improvised_parts: PartCount = 1,
}

pub fn Scenario.last_cue(self) -> Ticks { @cues.map(cue => cue.at).max() else 0 }

// A look at every teacher and every room in these periods.
pub fn view_of(resources: [Resource], periods: [Text]) -> Job {
  claim is_proper(resources, result)

  :view(periods.flat_map(period => resources.map(resource => resource.slot(period))))
}

// The rest is what the proofs about lessons need of a scenario. Only they and the tests call it.

// So a name is either a teacher's or a room's, and has one owner.
pub fn has_distinct_names(resources: [Resource]) -> Bool {
  resources.all(one => resources.all(other => one.name != other.name or one == other))
}

// Whether the place is one of these teachers and one of these rooms, in one period.
pub fn is_place(resources: [Resource], place: Place) -> Bool {
  resources.any(resource => resource.kind is :teacher and resource.has(place.teacher))
    and resources.any(resource => resource.kind is :room and resource.has(place.room))
    and place.teacher.period == place.room.period
}

pub fn Resource.has(self, slot: Slot) -> Bool { slot.resource == @name and slot.node == @node }

pub fn is_proper_move(resources: [Resource], move: Move) -> Bool {
  (if move.from is some(from) { is_place(resources, from) } else { true })
    and if move.to is some(to) { is_place(resources, to) } else { true }
}

// Whether each part is between such places, or a view has everyone's slot in each of its periods.
pub fn is_proper(resources: [Resource], job: Job) -> Bool {
  match job {
    :moves(parts) => parts.all(move => is_proper_move(resources, move))
    :view(slots) => {
      slots.all(slot => resources.all(resource => slots.has(resource.slot(slot.period))))
    }
  }
}
