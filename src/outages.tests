// Scripts in which nodes go down and come back at any step of any job, for any length of time.
import ./audit
import ./scenario { Faults, Scenario }
import ./script
import ./simulation { Party }

// Which of three schedulers, teachers or rooms, and which of four nodes.
type Third = Int where 0 <= it < 3
type Quarter = Int where 0 <= it < 4
type Few = Int where 0 <= it <= 6

type Deed =
  | book(who: Third, teacher: Third, room: Third)
  | view(who: Third)
  | crash(Quarter)
  // A booking, and a crash a few ticks into it.
  | cut_short(who: Third, teacher: Third, room: Third, Quarter, after: Few)
  | restart(Quarter)

data Line { is_much_later: Bool, ticks_later: Few, deed: Deed }
type Lines = List<Line> where it.size <= 12

table Temper | words: Str {
  patient    | ""
  hasty      | "patience 18"
  persistent | "patience 1000000"
  stubborn   | "patience 1000000000000"
}

table Weather | loss: Int | crash: Int {
  fair        | 0         | 0
  lossy       | 30        | 0
  shaky       | 10        | 10
  no_network  | 100       | 0
  no_memory   | 0         | 100
}

data Story { lines: Lines, tempers: [Temper; 3], weather: Weather }

// Every fault is over at this tick, and every node is up.
const all_clear = 100_000_000_000

fn Story.scenario(self) -> Scenario {
  var text = "node n0 teachers t0 t1 t2\nnode n1 rooms r0 r1\nnode n2 rooms r2\nnode n3\n", at = 0
  for who, temper in @tempers { text.add("scheduler s{who} via n{who + 1} {temper.words}\n") }
  for line in @lines {
    at += line.ticks_later + if line.is_much_later { 1_000_000_000 } else { 0 }
    text.add(match line.deed {
      :book(who, teacher, room) => "{at} s{who} book Art t{teacher} r{room} mon\n"
      :view(who) => "{at} s{who} view mon\n"
      :crash(node) => "{at} crash n{node}\n"
      :cut_short(who, teacher, room, node, after) => {
        "{at} s{who} book Art t{teacher} r{room} mon\n{at + after} crash n{node}\n"
      }
      :restart(node) => "{at} restart n{node}\n"
    })
  }

  for node in 0..4 { text.add("{all_clear} restart n{node}\n") }
  faults = Faults { loss: @weather.loss, crash: @weather.crash, until: all_clear }
  Scenario { ..script.parse(text), faults }
}

test "an outage's length costs nothing, and whatever waits for it ends soon after it" (
  seed: u64,
  story: Story,
) {
  scenario = story.scenario()
  var timeouts = Map<Party, Int>()
  recording = simulation.run(scenario, seed, (_, event) => {
    if event is :timed_out(party) {
      timeouts.increment(party)
      expect timeouts[party] < 2100 + 200 * story.lines.size
    }
  })

  expect audit.audit(scenario.resources, recording).violations == []
  expect recording.unfinished_jobs() == 0
  expect recording.jobs.all(job => job.ended_at <= all_clear + 20 + 10 * story.lines.size)
}
