// Scripts in which nodes go down and come back at any step of any job, for any length of time.
import ./messages { Party }
import ./playing { commit_count, play, play_watched }
import ./samples { ann_books_art, impatient_school, rooms_die, school, two_campuses, view_at }
import ./scenario { Cue, Faults, Patience, Scenario }
import ./script
import ./simulation { Event, Recording }

// Which of three schedulers, teachers or rooms, and which of four nodes.
pub type Third = Int where 0 <= it < 3
pub type Quarter = Int where 0 <= it < 4
pub type Few = Int where 0 <= it <= 6

pub type Deed =
  | book(who: Third, teacher: Third, room: Third)
  | view(who: Third)
  | crash(Quarter)
  // A booking, and a crash a few ticks into it.
  | cut_short(who: Third, teacher: Third, room: Third, Quarter, after: Few)
  | restart(Quarter)

pub data Line { is_much_later: Bool, ticks_later: Few, deed: Deed }
pub type Lines = List<Line> where it.size <= 12

pub table Temper | words: Str {
  patient        | ""
  hasty          | "patience 18"
  persistent     | "patience 1000000"
  stubborn       | "patience 1000000000000"
}

// `effort` is how many timeouts a line may cost. If nodes crash at every step, it can take
// thousands for a refusal to get through, and those aren't futile.
pub table Weather | loss: Int | crash: Int | effort: Int {
  fair            | 0         | 0          | 50
  lossy           | 30        | 0          | 200
  shaky           | 10        | 10         | 200
  no_network      | 100       | 0          | 50
  no_memory       | 0         | 100        | 5000
}

pub data Story { lines: Lines, tempers: [Temper; 3], weather: Weather }

// Every fault is over at this tick, and every node is up.
const all_clear = 100_000_000_000

pub fn Story.scenario(self) -> Scenario {
  var text = "node n0 teachers t0 t1 t2\nnode n1 rooms r0 r1\nnode n2 rooms r2\nnode n3\n", at = 0
  for who, temper in @tempers { text.add("scheduler s{who} via n{who + 1} {temper.words}\n") }
  for line in @lines {
    at += line.ticks_later + if line.is_much_later { 1_000_000_000 } else { 0 }
    text.add(match line.deed {
      :book(who, teacher, room) => "{at} s{who} book Art t{teacher} r{room} mon\n"
      :view(who) => "{at} s{who} view mon\n"
      :crash(node) => "{at} crash n{node}\n"
      :cut_short(who, teacher, room, node, after) => {
        "{at} s{who} book Art t{teacher} r{room} mon\n{at + after} crash n{node}\n"
      }
      :restart(node) => "{at} restart n{node}\n"
    })
  }

  for node in 0..4 { text.add("{all_clear} restart n{node}\n") }
  faults = Faults { loss: @weather.loss, crash: @weather.crash, until: all_clear }
  Scenario { ..script.parse(text), faults }
}

fn expect_cheap_and_prompt(story: Story, seed: u64) {
  scenario = story.scenario()
  var timeouts = Map<Party, Int>()
  recording = play_watched(scenario, seed, (_, event) => {
    if event is :timed_out(party) {
      timeouts.increment(party)
      expect timeouts[party] < 2100 + story.weather.effort * story.lines.size
    }
  })

  expect recording.unfinished_jobs() == 0
  expect recording.jobs.all(job => job.ended_at <= all_clear + 20 + 10 * story.lines.size)
}

test "an outage's length costs nothing, and whatever waits for it ends soon after it" (
  seed: u64,
  story: Story,
) {
  expect_cheap_and_prompt(story, seed)
}

test "an outage's length costs nothing if the one node that's left crashes at every step" {
  lines = [(0, Deed.crash(3)), (0, Deed.cut_short(0, 0, 0, 2, 0)), (2, Deed.crash(0))].map(
    ((ticks_later, deed)) => Line { is_much_later: false, ticks_later, deed }
  )
  expect_cheap_and_prompt(Story { lines, tempers: [:patient; 3], weather: :no_memory }, seed: 0)
}

// Plays a run that has only enough events for a few parties to ask in vain for 2,000 timeouts.
fn play_cheaply(scenario: Scenario, watch: fn(Int, Event)) -> Recording {
  var event_count = 0
  play_watched(scenario, 1, (at, event) => {
    event_count += 1
    expect event_count < 25_000
    watch(at, event)
  })
}

test "a booking commits soon after the longest outage, of a shard or of the network" {
  end = 1_000_000_000_000
  outage = [Cue { at: each(10, 14), action: :crash(1) }, Cue { at: end, action: :restart(1) }]
  rough = Faults { loss: 30, repeat: 30, crash: 10, delay: 5, until: end }
  scenario = each(
    school([ann_books_art] + outage),
    Scenario { ..school([ann_books_art] + outage), faults: rough },
    Scenario { ..school([ann_books_art]), faults: Faults { loss: 100, until: end } },
  )

  jobs = play_cheaply(scenario, (_, _) => {}).jobs
  expect commit_count(jobs) == 1 and end < jobs[0].ended_at < end + 100
}

test "a run lasts until the longest patience runs out, at a bounded cost" {
  patience = 1_000_000_000_000
  (death, dropped_at, unfinished) = each((0, some(10 + patience), 1), (14, none, 2))
  cues = [ann_books_art, Cue { at: death, action: :crash(1) }, view_at(20, 1)]

  var ran_out_at: Int? = none
  recording = play_cheaply(impatient_school(patience, cues), (at, event) => {
    if event is :lost_patience(_) { ran_out_at = at }
  })

  expect ran_out_at == 10 + patience and recording.jobs.first()?.ended_at == dropped_at
  expect recording.unfinished_jobs() == unfinished
}

test "a long queue of stuck jobs costs little more than one, and each waits its whole patience" {
  patience: Patience = each(400_000, 1_000_000_000_000)
  cues = [rooms_die] + List.filled(300, ann_books_art)
  jobs = play_cheaply(impatient_school(patience, cues), (_, _) => {}).jobs
  expect jobs.map(job => job.ended_at) == List.filled_by(300, n => 10 + (n + 1) * patience)
}

test "a job that's resting until its deadline still ends soon after its shard is back" {
  back_at = 2_500_000_000
  cues = [rooms_die, Cue { at: back_at, action: :restart(1) }] + List.filled(3, ann_books_art)
  [_, _, last] = play(impatient_school(1_000_000_000, cues)).jobs else panic("three jobs end")
  expect last.report.ending is :decided(_, :committed) and last.ended_at < back_at + 20
}

// The ticks at which the first scheduler times out.
fn timeouts_in(lines: Str) -> List<Int> {
  var ticks = List<Int>()
  _ = play_watched(script.parse(two_campuses + lines), 1, (at, event) => {
    if event is :timed_out(:scheduler(0)) { ticks.push(at) }
  })

  ticks
}

test "standstills of 2,000 timeouts in all are played in full, however far apart they are" {
  var lines = "scheduler ann via staff\n", expected = List<Int>()
  count = each(1, 4, 100)
  for n in 1..=count {
    start = n * 1_000_000
    lines.add("{start} crash south\n{start} ann view mon\n{start + 10_000 / count} restart south\n")
    expected.append(List.filled_by(2000 / count, k => start + 5 * (k + 1)))
  }

  expect timeouts_in(lines) == expected
}

test "a job that's stuck while others keep ending is played in full" {
  lines = "scheduler ann via staff\nscheduler bob via staff\n0 crash south\n0 ann view mon\n"
    + "0 bob book Art Ben Hall mon\n0 bob cancel Art Ben Hall mon\n".repeat(1500)
  ticks = timeouts_in(lines)
  expect ticks.size > 3600 and ticks == List.filled_by(ticks.size, k => 5 * (k + 1))
}

test "after a rest she asks just when she would have, or at once after a very long one" {
  start = each(10..15)
  lines = "scheduler ann via staff\n5 crash south\n{start} ann view mon\n"
  expect timeouts_in(lines + "100000 restart south").last() == 99_999 + (start + 1) % 5
  expect timeouts_in(lines + "1000000 restart south").last() == 1_000_000
}

test "a dropped job doesn't get her next one dropped, on a network that loses most messages" {
  lines = """
    scheduler ann via staff patience 1000000
    5 crash south
    10 ann book Maths Ada Lab mon
    10 ann book Art Ben Hall mon
    """

  faults = Faults { loss: 90, until: 10_000_000 }
  scenario = Scenario { ..script.parse(two_campuses + lines), faults }
  [maths, art] = play(scenario, u64(each(1..=50))).jobs else panic("both end")
  expect maths.report.ending is :dropped and maths.ended_at == 1_000_010
  expect art.report.ending is :decided(_, :committed)
}

type HeavyLoss = Int where 85 <= it <= 95

test "she asks at every timeout while her job's shards are up, whatever jobs came before" (
  seed: u64,
  loss: HeavyLoss,
  stuck_jobs: [Few; 2],
  is_stubborn: [Bool; 2],
  is_view: Bool,
) {
  // Ann and bob each drop some jobs that need south. Then bob starts one more, and ann her last.
  patiences = is_stubborn.map(is_long => if is_long { 1_000_000_000 } else { 200_000 })
  var text = "{two_campuses}scheduler ann via staff patience {patiences[0]}\n"
    + "scheduler bob via staff patience {patiences[1]}\n0 crash south\n"
  for who, name in ["ann", "bob"] {
    job = if is_view { "view mon" } else { "book Maths Ada Lab mon" }
    text.add("0 {name} {job}\n".repeat(stuck_jobs[who]))
  }

  start = 10_000_000_000
  text.add("{start} bob book Maths Ada Lab mon\n{start} ann book Art Ben Hall mon\n")
  scenario = Scenario { ..script.parse(text), faults: Faults { loss, until: 2 * start } }

  // Her last request goes out when she times out, or when an answer comes.
  var last_step = start, is_over = false
  recording = play_watched(scenario, seed, (at, event) => {
    is_hers = event is :timed_out(:scheduler(0)) | :finished(0, _)
      or (event is :delivered(packet) and packet.envelope is :to_scheduler(0, _))
    if is_hers and at > start and not is_over {
      expect at <= last_step + scenario.faults.timeout()
      last_step = at
      is_over = event is :finished(_, _)
    }
  })

  expect commit_count(recording.jobs) > 0
}
