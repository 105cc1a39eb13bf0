// Whole runs in which jobs keep getting in each other's way, and must all end anyway.
import ./audit
import ./scenario { Faults, Scenario }
import ./script
import ./simulation { Finished }

// Each has a node of its own, so a move from Ben in the lab to Ada in the hall has four shards.
const four_shards = """
  node east teachers Ben
  node west rooms Lab
  node north teachers Ada
  node south rooms Hall

  """

const nodes: List<Text> = ["east", "west", "north", "south"]

// The jobs, in the order that they ended. The audit fails if any didn't.
fn play(text: Str, faults: Faults, seed: u64) -> List<Finished> {
  scenario = Scenario { ..script.parse(text), faults }
  recording = simulation.run(scenario, seed, (_, _) => {})
  expect audit.audit(scenario.resources, recording).violations == []
  expect recording.unfinished_jobs() == 0
  recording.jobs
}

fn is_commit(job: Finished) -> Bool { job.report.ending is :decided(_, :committed) }

// Maths is booked, and later everyone makes the same move of it at once.
fn crowd(size: Int, skew: Int) -> Text {
  var text = copy four_shards
  for who in 0..size {
    text.add("scheduler s{who} via {nodes[who % 4]} clock {who % 7 * skew}\n")
  }

  text.add("0 s0 book Maths Ben Lab mon\n")
  for who in 0..size {
    text.add("100000 s{who} move Maths Ben Lab mon to Ada Hall tue\n")
  }

  text
}

test "one of 300 rivals who need the same four shards commits, and soon" {
  faults = Faults { delay: each(2, 20, 1000) }
  jobs = play(crowd(300, skew: each(0, 1000)), faults, seed: u64(each(1..=3)))
  expect jobs.count(job => is_commit(job)) == 2
  expect jobs.all(job => job.ended_at < 100_000 + 25 * faults.timeout())
}

type Rivals = Int where 2 <= it <= 20
type ShortDelay = Int where 1 <= it <= 30

test "exactly one of any rivals commits, whatever their clocks and the faults" (
  seed: u64,
  size: Rivals,
  skew: i32,
  delay: ShortDelay,
  is_rough: Bool,
) {
  chance = if is_rough { 20 } else { 0 }
  faults = Faults { loss: chance, repeat: chance, crash: chance / 4, delay, until: 101_000 }
  expect play(crowd(size, skew), faults, seed).count(job => is_commit(job)) == 2
}
