// Makes up a school, and jobs for its schedulers as a run goes on.
import cli
import random
import ./moves { Move, Place }
import ./network { happens }
import ./scenario { Desk, Faults, Kind, Resource, Scenario, Ticks, view_of }
import ./scheduler { Job, Report }
import ./timetable { Stamp }

pub type Count = Int where 1 <= it <= 1_000_000

// The defaults are small, so that schedulers often want the same slots.
pub data School {
  campuses: Count = 2,    // each has a node for its teachers and one for its rooms
  teachers: Count = 3,    // on each campus
  rooms: Count = 3,       // on each campus
  periods: Count = 5,     // in the timetable
  schedulers: Count = 4,  // who all work at once
  skew: Ticks = 100,      // the most that a scheduler's clock is off
}

pub School is cli.Cli { skew as "--skew TICKS" }

pub fn scenario_for(school: School, faults: Faults, seed: u64) -> Scenario uses nothing {
  periods = List.filled_by(school.periods, index => "p{index + 1}")
  var scenario = Scenario { node_names: ["office"], faults, improvised_periods: periods }
  for campus in 1..=school.campuses {
    add_node(edit scenario, campus, :teacher, school.teachers)
    add_node(edit scenario, campus, :room, school.rooms)
  }

  // A stream of its own keeps these choices apart from the run's.
  var rng = random.stream(seed, 1)
  for number in 1..=school.schedulers {
    home = rng.below(scenario.node_names.size)
    clock_error = rng.between(-school.skew, school.skew)
    scenario.desks.push(Desk { name: "s{number}", home, clock_error })
  }

  scenario
}

fn add_node(edit scenario: Scenario, campus: Int, kind: Kind, count: Count) {
  node = scenario.node_names.size
  scenario.node_names.push("c{campus}-{kind.name}s")
  for number in 1..=count {
    scenario.resources.push(Resource { name: "c{campus}-{kind.name}{number}", kind, node })
  }
}

type Notice { place: Place, stamp: Stamp }

// Chooses jobs by a notice board of where the lessons were last heard to be. The board lags behind
// the shards, so jobs compete.
pub type Improviser {
  resources: List<Resource>,
  teachers: List<Resource>,
  rooms: List<Resource>,
  periods: List<Text>,
  board: Map<Text, Notice> = Map(),
  lessons_made: Int = 0,
}

pub fn Improviser.new(scenario: Scenario) -> Improviser {
  Improviser {
    resources: scenario.resources,
    teachers: scenario.resources.filter(resource => resource.kind is :teacher),
    rooms: scenario.resources.filter(resource => resource.kind is :room),
    periods: scenario.improvised_periods,
  }
}

// Keeps the timetable about a third full, so that most moves have somewhere to go.
pub fn Improviser.next_job(edit self, edit rng: random.Rng) -> Job {
  if happens(edit rng, 15) { return view_of(@resources, rng.sample(@periods, 2)) }
  period = pick(edit rng, @periods)
  anywhere = @place(edit rng, pick(edit rng, @teachers), period)

  capacity = min(@teachers.size, @rooms.size) * @periods.size
  if @board.is_empty() or (@board.size * 3 < capacity and happens(edit rng, 50)) {
    @lessons_made += 1
    return :moves([Move { lesson: "L{@lessons_made}", from: none, to: anywhere }])
  }

  index = rng.below(@board.size)
  from = @board.value_at(index).place
  teacher = Resource { name: from.teacher.resource, kind: :teacher, node: from.teacher.node }
  to: Place? = match rng.below(10) {
    0 => none
    1..=3 => anywhere
    4..=6 => @place(edit rng, teacher, period)
    else => @place(edit rng, teacher, from.teacher.period)
  }

  :moves([Move { lesson: @board.key_at(index), from, to }])
}

fn Improviser.place(self, edit rng: random.Rng, teacher: Resource, period: Str) -> Place {
  Place { teacher: teacher.slot(period), room: pick(edit rng, @rooms).slot(period) }
}

fn pick<T: Copy>(edit rng: random.Rng, items: [T]) -> T {
  rng.choice(items) else panic("a made-up school has teachers, rooms and periods")
}

pub fn Improviser.hear(edit self, report: Report) {
  :decided(stamp, :committed) = report.ending else return
  :moves([move]) = report.reading.job else return

  // Reports may come out of order.
  is_news = move.from is none or (@board.get(move.lesson) is some(notice) and notice.stamp < stamp)
  if not is_news { return }
  if move.to is some(place) {
    @board[move.lesson] = Notice { place, stamp }
  } else {
    @board.swap_remove(move.lesson)
  }
}
