// Makes up a school, and jobs for its schedulers as a run goes on.
import cli
import random
import ./job { Job, Report }
import ./moves { Move, Place }
import ./network { happens }
import ./scenario { Desk, Faults, Kind, PartCount, Patience, Resource, Scenario, Ticks, view_of }
import ./timetable { Lesson, LessonId, Slot, Stamp }

pub type Count = Int where 1 <= it <= 1_000_000

// The defaults are small, so that schedulers often want the same slots.
pub data School {
  campuses: Count = 2,         // each has a node for its teachers and one for its rooms
  teachers: Count = 3,         // on each campus
  rooms: Count = 3,            // on each campus
  periods: Count = 5,          // in the timetable
  schedulers: Count = 4,       // who all work at once
  skew: Ticks = 100,           // the most that a scheduler's clock is off
  parts: PartCount = 1,        // the most parts that a made-up change has
  patience: Patience? = none,  // how long each scheduler gives a job before she drops it
}

pub School is cli.Cli { skew as "--skew TICKS", patience as "--patience TICKS" }

pub fn scenario_for(school: School, faults: Faults, seed: u64) -> Scenario uses nothing {
  periods = List.filled_by(school.periods, index => "p{index + 1}")
  var scenario = Scenario {
    node_names: ["office"],
    faults,
    improvised_periods: periods,
    improvised_parts: school.parts,
  }

  for campus in 1..=school.campuses {
    add_node(edit scenario, campus, :teacher, school.teachers)
    add_node(edit scenario, campus, :room, school.rooms)
  }

  // A stream of its own keeps these choices apart from the run's.
  var rng = random.stream(seed, 1)
  for number in 1..=school.schedulers {
    home = rng.below(scenario.node_names.size)
    clock_error = rng.between(-school.skew, school.skew)
    scenario.desks.push(Desk { name: "s{number}", home, clock_error, patience: school.patience })
  }

  scenario
}

fn add_node(edit scenario: Scenario, campus: Int, kind: Kind, count: Count) {
  node = scenario.node_names.size
  scenario.node_names.push("c{campus}-{kind.name}s")
  for number in 1..=count {
    scenario.resources.push(Resource { name: "c{campus}-{kind.name}{number}", kind, node })
  }
}

// How many places are tried in search of a free one.
const search_limit = 20

type Notice { place: Place, stamp: Stamp }

// Chooses jobs by a notice board of where the lessons were last heard to be. The board lags behind
// the shards, so jobs compete.
pub type Improviser {
  resources: List<Resource>,
  teachers: List<Resource>,
  rooms: List<Resource>,
  periods: List<Text>,
  most_parts: PartCount,
  board: Map<Lesson, Notice> = Map(),
  // How many notices name each slot. It can be more than one, while a report is late.
  mentions: Map<Slot, Int> = Map(),
  lessons_made: Int = 0,
}

pub fn Improviser.new(scenario: Scenario) -> Improviser {
  Improviser {
    resources: scenario.resources,
    teachers: scenario.resources.filter(resource => resource.kind is :teacher),
    rooms: scenario.resources.filter(resource => resource.kind is :room),
    periods: scenario.improvised_periods,
    most_parts: scenario.improvised_parts,
  }
}

// Keeps the timetable about a third full, so that most moves have somewhere to go.
pub fn Improviser.next_job(edit self, edit rng: random.Rng) -> Job {
  if happens(edit rng, 15) { return view_of(@resources, rng.sample(@periods, 2)) }

  // With one part at most, this must draw nothing, or every seed's run would change.
  if @most_parts > 1 and happens(edit rng, 50) {
    parts = @several_parts(edit rng)
    if parts.size > 1 { return :moves(parts) }
  }

  :moves([@single_move(edit rng)])
}

fn Improviser.single_move(edit self, edit rng: random.Rng) -> Move {
  period = pick(edit rng, @periods)
  anywhere = @place(edit rng, pick(edit rng, @teachers), period)

  if @board.is_empty() or (@is_sparse() and happens(edit rng, 50)) {
    return Move { lesson: @new_name(), from: none, to: anywhere }
  }

  index = rng.below(@board.size)
  from = @board.value_at(index).place
  teacher = Resource { name: from.teacher.resource, kind: :teacher, node: from.teacher.node }
  to: Place? = match rng.below(10) {
    0 => none
    1..=3 => anywhere
    4..=6 => @place(edit rng, teacher, period)
    else => @place(edit rng, teacher, from.teacher.period)
  }

  Move { lesson: @board.key_at(index).name, from, to }
}

// How many lessons would fill the timetable.
fn Improviser.capacity(self) -> Int { min(@teachers.size, @rooms.size) * @periods.size }

fn Improviser.is_sparse(self) -> Bool { @board.size * 3 < @capacity() }

fn Improviser.new_name(edit self) -> Text {
  @lessons_made += 1
  "L{@lessons_made}"
}

// There may be fewer than two parts, if the school is short of lessons or free places.
fn Improviser.several_parts(edit self, edit rng: random.Rng) -> List<Move> {
  // Most are small, since a large job seldom gets past its rivals.
  count = rng.between(2, if happens(edit rng, 25) { @most_parts } else { min(@most_parts, 4) })

  // Enough bookings or cancels to take the timetable past a third full.
  batch = min(count, (@capacity() / 3 - @board.size).abs() + 2)
  match rng.below(3) {
    0 if @is_sparse() => @namesakes(edit rng, batch)
    0 => @some_lessons(edit rng, batch).map(((lesson, from)) => Move { lesson, from, to: none })
    1 => @mixture(edit rng, count)
    else => @ring(edit rng, count)
  }
}

// Books lessons of one name.
fn Improviser.namesakes(edit self, edit rng: random.Rng, count: Int) -> List<Move> {
  lesson = @new_name()
  @free_places(edit rng, count).map(place => Move { lesson, from: none, to: place })
}

// Each lesson takes the next one's room and period, so a ring of two is a swap. It takes that
// one's teacher too, unless all of them can keep their own.
fn Improviser.ring(self, edit rng: random.Rng, count: Int) -> List<Move> {
  lessons = @some_lessons(edit rng, count)
  var traded = List<Move>(), kept = List<Move>(), wanted = Set<Slot>()
  given_up = Set.of(lessons.map(((_, from)) => from.teacher))
  for index, (lesson, from) in lessons {
    (_, next) = lessons[(index + 1) % lessons.size]
    traded.push(Move { lesson, from, to: next })
    teacher = Slot { ..from.teacher, period: next.room.period }
    if (@is_free(teacher) or given_up.has(teacher)) and wanted.add(teacher) {
      kept.push(Move { lesson, from, to: Place { ..next, teacher } })
    }
  }

  if kept.size == lessons.size { kept } else { traded }
}

// Takes turns to cancel, move and book. Some parts go to a place that another gives up.
fn Improviser.mixture(edit self, edit rng: random.Rng, count: Int) -> List<Move> {
  var lessons = @some_lessons(edit rng, count), open = @free_places(edit rng, count)
  var parts = List<Move>()
  first = rng.below(3)
  for turn in first..first + count {
    is_cancel = turn % 3 == 0
    is_booking = turn % 3 == 2
    if not is_cancel and open.is_empty() { break }
    to: Place? = if is_cancel { none } else { open.swap_remove(rng.below(open.size)) }
    if is_booking {
      parts.push(Move { lesson: @new_name(), from: none, to })
    } else {
      (lesson, from) = lessons.pop() else break
      parts.push(Move { lesson, from, to })
      open.push(from)
    }
  }

  rng.shuffle(edit parts)
  parts
}

// The names and places of up to `count` different lessons on the board.
fn Improviser.some_lessons(self, edit rng: random.Rng, count: Int) -> List<(Text, Place)> {
  var chosen = Set<Int>()
  while chosen.size < min(count, @board.size) { chosen.add(rng.below(@board.size)) }
  chosen.map(index => (@board.key_at(index).name, @board.value_at(index).place))
}

// Up to `count` places that share no slot with each other, or with a lesson on the board.
fn Improviser.free_places(self, edit rng: random.Rng, count: Int) -> List<Place> {
  var places = List<Place>(), wanted = Set<Slot>(), misses = 0
  while places.size < count and misses < search_limit {
    period = pick(edit rng, @periods)
    place = @place(edit rng, pick(edit rng, @teachers), period)
    slots = [place.teacher, place.room]
    if slots.all(slot => @is_free(slot) and not wanted.has(slot)) {
      wanted.extend(slots)
      places.push(place)
      misses = 0
    } else {
      misses += 1
    }
  }

  places
}

fn Improviser.is_free(self, slot: Slot) -> Bool { (@mentions.get(slot) else 0) == 0 }

fn Improviser.place(self, edit rng: random.Rng, teacher: Resource, period: Str) -> Place {
  Place { teacher: teacher.slot(period), room: pick(edit rng, @rooms).slot(period) }
}

fn pick<T: Copy>(edit rng: random.Rng, items: [T]) -> T {
  rng.choice(items) else panic("a made-up school has teachers, rooms and periods")
}

pub fn Improviser.hear(edit self, report: Report) {
  :decided(stamp, :committed) = report.ending else return
  :moves(parts) = report.reading.job else return
  for part, move in parts {
    new_id = LessonId { read_at: report.reading.at, part }
    :lesson(lesson) = move.subject(report.reading.versions, new_id)
      else panic("each part of a committed job has a lesson")

    // Reports may come out of order.
    if move.from is not none {
      notice = @board.get(lesson) else continue
      if stamp <= notice.stamp { continue }
      @mention(notice.place, -1)
    }

    if move.to is some(place) {
      @board[lesson] = Notice { place, stamp }
      @mention(place, 1)
    } else {
      @board.swap_remove(lesson)
    }
  }
}

fn Improviser.mention(edit self, place: Place, change: Int) {
  for slot in [place.teacher, place.room] { @mentions.get_or_insert(slot, 0) += change }
}
