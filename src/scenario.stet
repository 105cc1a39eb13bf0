// All that decides a simulated run, apart from its seed.
import ./scheduler { Job }
import ./timetable { NodeId, SchedulerId, Slot }

// These ranges keep sums of ticks far from overflow.
pub type Ticks = Int where 0 <= it <= 1_000_000_000_000
pub type Delay = Int where 1 <= it <= 1_000_000_000
pub type ClockError = Int where -1_000_000_000_000 <= it <= 1_000_000_000_000
pub type Percent = Int where 0 <= it <= 100

pub data Faults {
  // The chance that a message is lost, and that a second copy arrives, which may be much later.
  loss: Percent = 0,
  repeat: Percent = 0,
  // The chance that a node crashes in each of its steps. It restarts by itself.
  crash: Percent = 0,
  // A message takes from 1 to this many ticks.
  delay: Delay = 1,
  // From this tick on, the delay is the only fault, so that the run can end.
  until: Int = 0,
}

pub type Kind = teacher | room
pub data Resource { name: Text, kind: Kind, node: NodeId }

pub fn Resource.slot(self, period: Str) -> Slot { Slot { node: @node, resource: @name, period } }

// A scheduler, the node that she asks first, and how far ahead her clock is.
pub data Desk { name: Text, home: NodeId, clock_error: ClockError = 0 }

pub type Action = assign(SchedulerId, Job) | crash(NodeId) | restart(NodeId)
pub data Cue { at: Ticks, action: Action }

pub data Scenario {
  node_names: List<Text> = [],
  resources: List<Resource> = [],
  desks: List<Desk> = [],
  cues: List<Cue> = [],
  faults: Faults = Faults {},
  // If there are any, the schedulers make up jobs in these periods for as long as the faults last.
  improvised_periods: List<Text> = [],
}

pub fn Scenario.last_cue(self) -> Ticks { @cues.map(cue => cue.at).max() else 0 }

// A look at every teacher and every room in these periods.
pub fn view_of(resources: [Resource], periods: [Text]) -> Job {
  :view(periods.flat_map(period => resources.map(resource => resource.slot(period))))
}
