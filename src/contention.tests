// Whole runs in which jobs keep getting in each other's way, and must all end anyway.
import random
import ./playing { commit_count, play, play_to_the_end }
import ./scenario { ClockError, Faults, Scenario }
import ./script
import ./simulation { Finished }

// Each has a node of its own, so a move from Ben in the lab to Ada in the hall has four shards.
const four_shards = """
  node east teachers Ben
  node west rooms Lab
  node north teachers Ada
  node south rooms Hall

  """

const nodes: List<Text> = ["east", "west", "north", "south"]

// A script's jobs, in the order that they ended. All of them must.
fn jobs_of(text: Str, faults: Faults, seed: u64) -> List<Finished> {
  play_to_the_end(Scenario { ..script.parse(text), faults }, seed).jobs
}

// Maths is booked, and later everyone makes the same move of it at once.
fn crowd(size: Int, skew: Int) -> Text {
  var text = copy four_shards
  for who in 0..size {
    text.add("scheduler s{who} via {nodes[who % 4]} clock {who % 7 * skew}\n")
  }

  text.add("0 s0 book Maths Ben Lab mon\n")
  for who in 0..size {
    text.add("100000 s{who} move Maths Ben Lab mon to Ada Hall tue\n")
  }

  text
}

test "one of 300 rivals who need the same four shards commits, and soon" {
  faults = Faults { delay: each(2, 20, 1000) }
  jobs = jobs_of(crowd(300, skew: each(0, 1000)), faults, seed: u64(each(1..=3)))
  expect commit_count(jobs) == 2
  expect jobs.all(job => job.ended_at < 100_000 + 25 * faults.timeout())
}

type Rivals = Int where 2 <= it <= 20
type ShortDelay = Int where 1 <= it <= 30

test "exactly one of any rivals commits, whatever their clocks and the faults" (
  seed: u64,
  size: Rivals,
  skew: i32,
  delay: ShortDelay,
  is_rough: Bool,
) {
  chance = if is_rough { 20 } else { 0 }
  faults = Faults { loss: chance, repeat: chance, crash: chance / 4, delay, until: 101_000 }
  expect commit_count(jobs_of(crowd(size, skew), faults, seed)) == 2
}

// Ann books a lesson, and then moves it in each way that there is, while the viewers keep looking.
// They each have `views` views to do, and viewer n begins at tick n * `stagger`.
fn audience(clocks: [Int], views: Int, stagger: Int = 0, patience: Int? = none) -> Text {
  ending = if patience is some(ticks) { " patience {ticks}" } else { "" }
  var text = "{four_shards}scheduler ann via east\n"
  for who, clock in clocks {
    text.add("scheduler v{who} via {nodes[who % 4]} clock {clock}{ending}\n")
  }

  for who in 0..clocks.size {
    text.add("{who * stagger} v{who} view mon tue\n".repeat(views))
  }

  text + """
    10 ann book Maths Ben Lab mon
    10 ann move Maths Ben Lab mon to Ada Hall tue
    10 ann move Maths Ada Hall tue to Ada Lab tue
    10 ann move Maths Ada Lab tue to Ben Lab tue
    10 ann cancel Maths Ben Lab tue
    """
}

// Expects all of ann's jobs to commit before half of the views are over.
fn expect_commits_among_views(jobs: [Finished]) { expect commit_count(jobs[..jobs.size / 2]) == 5 }

test "50 bookings all commit while someone with a fast clock views without a pause" {
  periods = List.filled_by(50, index => "p{index}")
  text = "{four_shards}scheduler ann via east\nscheduler bob via west clock 20\n"
    + periods.map(period => "10 ann book Maths Ada Hall {period}\n").join("")
    + "0 bob view {periods.join(" ")}\n".repeat(600)
  jobs = jobs_of(text, Faults { delay: each(1, 5) }, seed: 1)
  expect commit_count(jobs) == 50 and jobs.last()?.report.ending == :viewed
}

type Viewers = List<ClockError> where 1 <= it.size <= 8

test "views can't hold off a change, whatever the viewers' clocks" (
  seed: u64,
  clocks: Viewers,
  delay: ShortDelay,
) {
  expect_commits_among_views(jobs_of(audience(clocks, views: 150), Faults { delay }, seed))
}

test "600 viewers can't hold off a change, although they hear of a retry before some shards do" {
  clocks = List.filled_by(600, who => who * 10)
  expect_commits_among_views(jobs_of(audience(clocks, views: 70), Faults { delay: 3 }, seed: 1))
}

test "a new viewer at every tick, each with a far faster clock, can't hold off a change" {
  clocks = List.filled_by(2000, who => who * 500_000_000)
  expect_commits_among_views(jobs_of(audience(clocks, views: 1, stagger: 1), Faults {}, seed: 1))
}

test "viewers who drop their views while they wait for a retry can't hold off a change" {
  clocks = List.filled_by(each(3, 40), who => 20 + who * 10)
  text = audience(clocks, views: 400, patience: each(2, 3))
  expect_commits_among_views(jobs_of(text, Faults { delay: each(1, 2, 3) }, seed: 1))
}

// About as long as one view.
type ViewerPatience = Int where 1 <= it <= 12

test "impatient viewers can't hold off a change, whatever their clocks" (
  seed: u64,
  clocks: Viewers,
  patience: ViewerPatience,
) {
  text = audience(clocks, views: 2400 / min(patience, 4), patience: patience)
  expect_commits_among_views(jobs_of(text, Faults { delay: 2 }, seed))
}

test "a job waits for a slot that's held by a change with a dead shard, at a bounded cost" {
  // Bob reads Ada before ann's change holds her, and needs nothing from the shard that dies.
  text = """
    {four_shards}scheduler ann via north
    scheduler bob via north clock {each(-5, 0)}
    20 ann book Maths Ada Hall mon
    {each(20, 21)} bob book Art Ada Lab mon
    23 crash south

    """

  recording = play(script.parse(text))
  expect recording.jobs.is_empty() and recording.unfinished_jobs() == 2
  expect recording.changes.size == 2

  jobs = jobs_of(text + "1000000000000 restart south", Faults {}, seed: 1)
  expect commit_count(jobs) == 1
}

// Each campus has a node for its one teacher, and another for its one room.
fn campuses(count: Size) -> Text {
  List.filled_by(count, n => "node a{n} teachers t{n}\nnode b{n} rooms r{n}\n").join("")
}

// Everyone books a lesson on each campus at once. On the first six, each has a period to herself,
// so a retry has been on its way for more than a timeout before it meets a rival.
fn wide_crowd(size: Size, campus_count: Size, skew: Int) -> Text {
  var text = campuses(campus_count)
  for who in 0..size {
    text.add("scheduler s{who} via a{who % campus_count} clock {who % 7 * skew}\n")
  }

  for who in 0..size {
    parts = List.filled_by(campus_count, n => "book Maths t{n} r{n} p{if n < 6 { who } else { 0 }}")
    text.add("10 s{who} {parts.join(" and ")}\n")
  }

  text
}

test "one of 300 rivals commits, and soon, although they meet only on the last 20 of 32 shards" {
  set_time_limit(120s)
  faults = Faults { delay: 20 }
  jobs = jobs_of(wide_crowd(300, campus_count: 16, skew: 0), faults, seed: 1)
  expect commit_count(jobs) == 1
  expect jobs.all(job => job.ended_at < 40 * faults.timeout())
}

test "300 rivals all end soon, although each wants a different half of 40 shards" {
  set_time_limit(120s)
  seed = u64(each(1..=2))
  var text = campuses(20), rng = random.stream(seed, 1)
  for who in 0..300 {
    text.add("scheduler s{who} via a{who % 20} clock {who % 7 * 50}\n")
  }

  parts = List.filled_by(20, n => "book Maths t{n} r{n} mon")
  for who in 0..300 {
    text.add("10 s{who} {rng.sample(parts, 10).join(" and ")}\n")
  }

  faults = Faults { delay: 20 }
  jobs = jobs_of(text, faults, seed)
  expect commit_count(jobs) > 0
  expect jobs.all(job => job.ended_at < 60 * faults.timeout())
}

test "exactly one of any rivals on many shards commits, whatever their clocks and the faults" (
  seed: u64,
  size: Rivals,
  skew: i32,
  delay: ShortDelay,
  is_rough: Bool,
) {
  chance = if is_rough { 20 } else { 0 }
  faults = Faults { loss: chance, repeat: chance, crash: chance / 4, delay, until: 1000 }
  expect commit_count(jobs_of(wide_crowd(size, 10, skew), faults, seed)) == 1
}

test "views can't hold off a job on many shards" (seed: u64, clocks: Viewers, delay: ShortDelay) {
  var text = "{campuses(5)}scheduler ann via a0\n"
  for who, clock in clocks { text.add("scheduler v{who} via a0 clock {clock}\n") }
  for who in 0..clocks.size { text.add("0 v{who} view mon\n".repeat(100)) }
  parts = List.filled_by(5, n => "book Maths t{n} r{n} mon")
  jobs = jobs_of("{text}10 ann {parts.join(" and ")}", Faults { delay }, seed)
  expect commit_count(jobs[..jobs.size / 2]) > 0
}

// Each worker has a clock error, and keeps booking and canceling a lesson of her own on mon. Worker
// n begins at tick n + 1. The readers are declared first.
fn busy_school(readers: Str, clocks: [Int], rounds: Int) -> Text {
  var text = "node staff teachers {List.filled_by(clocks.size, n => "t{n}").join(" ")}\n"
    + "node north rooms {List.filled_by(clocks.size, n => "r{n}").join(" ")}\n{readers}\n"
  for n, clock in clocks { text.add("scheduler s{n} via staff clock {clock}\n") }
  for n in 0..clocks.size {
    lesson = "Maths t{n} r{n} mon"
    text.add("{n + 1} s{n} book {lesson}\n{n + 1} s{n} cancel {lesson}\n".repeat(rounds))
  }

  text
}

fn booking_for_all(workers: Size) -> Text {
  List.filled_by(workers, n => "book Art t{n} r{n} mon").join(" and ")
}

// The last job of the first scheduler to be declared.
fn heads_last(jobs: [Finished]) -> Finished {
  jobs.last_where(job => job.report.reading.at.author == 0) else panic("every job ends")
}

test "six busy schedulers don't hold off a reading whose timestamp is far ahead of theirs" {
  (readers, earlier) = each(
    ("scheduler head via staff clock 3600", ""),
    ("scheduler head via staff clock 3600 patience 5000", ""),
    (
      "scheduler head via staff\nscheduler fast via staff clock 3600",
      "10 fast view tue\n20 head view tue\n",
    ),
  )

  job = each(Text("view mon"), booking_for_all(6))
  text = "{busy_school(readers, [0; 6], rounds: 500)}{earlier}50 head {job}"
  last = heads_last(jobs_of(text, Faults {}, seed: 1))
  expect last.report.ending is not :dropped and last.ended_at <= 200
}

// It takes a few workers to keep some slot held at every tick.
type Workers = Int where 6 <= it <= 20

test "changes can't hold off anyone's job, whatever all their clocks say" (
  seed: u64,
  reader_clocks: Viewers,
  workers: Workers,
  worker_clocks: [ClockError; 2],
  delay: ShortDelay,
  is_view: Bool,
) {
  faults = Faults { delay }
  job = if is_view { Text("view mon") } else { booking_for_all(workers) }
  start = 5 * faults.timeout()
  var readers = "", lines = ""
  for who, clock in reader_clocks {
    readers.add("scheduler v{who} via north clock {clock}\n")
    lines.add("{start + who} v{who} {job}\n")
  }

  // The workers have enough to do for over 50 timeouts.
  text = busy_school(readers, List.filled_by(workers, n => Int(worker_clocks[n % 2])), rounds: 35)
  for ended in jobs_of(text + lines, faults, seed) {
    if ended.report.reading.at.author < reader_clocks.size {
      expect ended.ended_at < start + 30 * faults.timeout()
    }
  }
}
