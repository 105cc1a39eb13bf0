// Whole runs, with several schedulers at once, judged by the audit.
import ./messages
import ./playing { play, play_to_the_end, play_watched }
import ./samples { ShortPatience }
import ./scenario { Cue, Percent, has_distinct_names, is_proper }
import ./simulation { Recording }

fn play_made_up(school: School, faults: Faults, seed: u64) -> Recording {
  scenario = scenario_for(school, faults, seed)
  recording = play_to_the_end(scenario, seed)
  expect recording.dead_nodes.is_empty()
  expect has_distinct_names(scenario.resources)
  expect recording.jobs.all(job => is_proper(scenario.resources, job.report.reading.job))
  recording
}

type UpToThree = Size where 1 <= it <= 3

test "every rule holds, for any small school and any faults" (
  seed: u64,
  sizes: [UpToThree; 5],
  skew: Ticks,
  chances: [Percent; 3],
  delay: UpToThree,
  parts: PartCount?,
) {
  school = School {
    campuses: sizes[0],
    teachers: sizes[1],
    rooms: sizes[2],
    periods: sizes[3],
    schedulers: sizes[4] + 1,
    skew,
    parts: parts else 1,
  }

  faults = Faults { loss: chances[0], repeat: chances[1], crash: chances[2], delay, until: 150 }
  _ = play_made_up(school, faults, seed)
}

test "every rule holds with any patience, and only an undecided change outlasts it" (
  seed: u64,
  patience: ShortPatience,
  chances: [Percent; 3],
  deaths: (u8, u8)?,
  parts: PartCount?,
) {
  faults = Faults {
    loss: chances[0] / 2,
    repeat: chances[1],
    crash: chances[2] / 10,
    delay: 2,
    until: 300,
  }

  var scenario = scenario_for(School { periods: 2, parts: parts else 1, patience }, faults, seed)
  if deaths is some((at, node)) {
    scenario.cues.push(Cue { at, action: :crash(Int(node) % scenario.node_names.size) })
  }

  var deadlines = Map<Int, Int>(), last_heard = Map<Int, messages.Reply>()
  recording = play_watched(scenario, seed, (at, event) => match event {
    :started(id, _) => deadlines[id] = at + patience
    :delivered(packet) => if packet.envelope is :to_scheduler(id, reply) { last_heard[id] = reply }
    :finished(id, report) => {
      if report.ending is :dropped { expect at >= deadlines[id] }
      if at > deadlines[id] { expect last_heard[id] is :decided(_, _) }
    }
    else => {}
  })

  expect recording.stuck.all(stuck => stuck.awaited is not none)
}

test "a long, rough run has every kind of ending, and many commits" {
  faults = Faults { loss: 10, repeat: 10, crash: 1, delay: 3, until: 10_000 }
  recording = play_made_up(School {}, faults, u64(each(1..=3)))
  endings = recording.jobs.map(job => job.report.ending)
  expect endings.count(ending => ending is :decided(_, :committed)) * 5 > endings.size
  expect endings.has(:viewed) and endings.any(ending => ending is :blocked(_))
  outcomes = recording.shards.flat_map(shard => shard.outcomes.values())
  for conflict in timetable.Conflict.all {
    expect outcomes.any(outcome => outcome is :aborted(why) and why.conflict == conflict)
    expect endings.any(ending => ending is :decided(_, :aborted(why)) and why.conflict == conflict)
      == (conflict is :changed)
  }

  expect recording.traffic.crashes > 20
  expect recording.changes.any(change => change.shards().size >= 3)
}

test "a scheduler who works alone on a sound network is never aborted" {
  faults = Faults { repeat: 20, until: 2000 }
  recording = play_made_up(School { schedulers: 1 }, faults, u64(each(1..=5)))
  expect not recording.jobs.any(job => job.report.ending is :decided(_, :aborted(_)))
  expect recording.shards.all(shard => shard.outcomes.all((_, outcome) => outcome is :committed))
}

test "every job finishes although everyone's coordinator dies for good" (
  seed: u64,
  at: u8,
  parts: PartCount?,
) {
  faults = Faults { loss: 20, repeat: 20, crash: 2, delay: 2, until: 300 }
  var scenario = scenario_for(School { periods: 2, parts: parts else 1 }, faults, seed)
  for edit desk in scenario.desks { desk.home = 0 }
  scenario.cues.push(Cue { at, action: :crash(0) })

  expect play_to_the_end(scenario, seed).dead_nodes == [0]
}

test "nodes that die for good hold up only the work that needs their slots" (
  seed: u64,
  deaths: [(u8, u8); 2],
  parts: PartCount?,
) {
  faults = Faults { loss: 20, repeat: 20, crash: 2, delay: 2, until: 300 }
  var scenario = scenario_for(School { campuses: 3, periods: 2, parts: parts else 1 }, faults, seed)
  for (at, node) in deaths {
    scenario.cues.push(Cue { at, action: :crash(Int(node) % scenario.node_names.size) })
  }

  _ = play(scenario, seed)
}

test "made-up clocks are off in both directions, by no more than the skew" {
  desks = scenario_for(School { schedulers: 100, skew: 2 }, Faults {}, 1).desks
  expect Set.of(desks.map(desk => desk.clock_error)) == Set.of([-2, -1, 0, 1, 2])
}

const usual_faults = Faults { loss: 10, repeat: 10, crash: 1, delay: 5, until: 10_000 }

// The parts of each committed job. No job, committed or not, may have more than the school allows.
fn committed_parts(school: School, faults: Faults, seed: u64) -> List<List<Move>> {
  play_made_up(school, faults, seed).jobs.filter_map(job => {
    :moves(parts) = job.report.reading.job else return none
    expect 1 <= parts.size <= school.parts
    if job.report.ending is :decided(_, :committed) { parts } else { none }
  })
}

fn is_ring(parts: [Move]) -> Bool {
  parts.all(move => {
    move.from is some(from)
      and move.to is some(to)
      and to.room != from.room
      and parts.any(other => other.from?.room == to.room)
  })
}

test "swaps, rings, mixed parts and lessons of one name all commit, whatever the most parts" {
  most: PartCount = each(2, 3, 10, 1000)
  jobs = committed_parts(School { parts: most }, usual_faults, u64(each(1..=5)))
  expect jobs.any(parts => parts.size == 1)
  expect jobs.any(parts => parts.size == 2 and is_ring(parts))
  expect jobs.any(parts => parts.size > 2 and is_ring(parts)) == (most > 2)
  expect jobs.any(
    parts => parts.any(move => move.from is none) and parts.any(move => move.to is none)
  )
  expect jobs.any(parts => {
    parts.size > 1 and parts.all(move => move.from is none and move.lesson == parts[0].lesson)
  })
}

test "a large school has jobs with hundreds of parts" {
  school = School { teachers: 50, rooms: 50, periods: 40, schedulers: 1, parts: 1000 }
  jobs = committed_parts(school, Faults { until: 1000 }, 1)
  expect jobs.any(parts => parts.size > 500 and is_ring(parts))
}
