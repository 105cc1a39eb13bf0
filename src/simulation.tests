import ./job { Ending }
import ./playing { commit_count, play }
import ./samples {
  ada, ann_books_art, ben_in_hall, hall, impatient_school, lesson, move_at, newest, rooms_die,
  school, view_at,
}
import ./scenario { ClockError, Cue, Faults, Patience }

const race: List<Cue> = [ann_books_art, move_at(10, 1, "Biology", none, ben_in_hall)]
const rough = Faults { loss: 30, repeat: 30, crash: 10, delay: 5, until: 2000 }

fn events_of(scenario: Scenario, seed: u64) -> List<(Int, Event)> {
  var events = List<(Int, Event)>()
  _ = run(scenario, seed, (at, event) => events.push((at, event)))
  events
}

test "with no faults, a change takes six ticks and no timeouts" {
  recording = play(school([ann_books_art]))
  expect commit_count(recording.jobs) == 1 and recording.jobs[0].ended_at == 16
  expect not events_of(school([ann_books_art]), 1).any(((_, event)) => event is :timed_out(_))
}

test "exactly one of two schedulers gets the room, whatever the network does" {
  recording = play(Scenario { ..school(race), faults: rough }, seed: u64(each(0..200)))
  expect recording.jobs.size == 2 and commit_count(recording.jobs) == 1
}

test "a seed replays its run, and another seed doesn't" {
  scenario = Scenario { ..school(race), faults: rough }
  expect events_of(scenario, 7) == events_of(scenario, 7)
  expect events_of(scenario, 7) != events_of(scenario, 8)
}

test "a change commits although its coordinator dies for good, at any tick" {
  recording = play(school([ann_books_art, Cue { at: each(10..=17), action: :crash(2) }]))
  expect commit_count(recording.jobs) == 1 and recording.dead_nodes == [2]
  for slot in [ada, hall] {
    expect newest(recording.shards[slot.node].histories[slot]).booking == lesson("Art", read_at: 10)
  }
}

test "jobs wait for a shard that's down, and a run ends if it never comes back" {
  stuck = [ann_books_art, view_at(11, 0), Cue { at: 14, action: :crash(1) }]
  expect play(school(stuck)).unfinished_jobs() == 2

  recording = play(school(stuck + [Cue { at: 5000, action: :restart(1) }]))
  expect recording.unfinished_jobs() == 0 and commit_count(recording.jobs) == 1
}

test "a scripted crash outlasts one that came by chance" {
  cues = [ann_books_art, Cue { at: 12, action: :crash(1) }]
  scenario = Scenario { ..school(cues), faults: Faults { crash: 100, until: 12 } }
  expect play(scenario, seed: u64(each(0..10))).dead_nodes == [1]
}

test "a run ends even if every message is lost for a while" {
  scenario = Scenario { ..school([ann_books_art]), faults: Faults { loss: 100, until: 3000 } }
  expect play(scenario).jobs[0].ended_at > 3000
}

// The rules are only tested against the faults that the simulator really has.
test "each message arrives once, unless it's counted as lost or repeated" (seed: u64) {
  scenario = Scenario { ..school(race), faults: rough }
  traffic = play(scenario, seed).traffic
  events = events_of(scenario, seed).map(((_, event)) => event)
  expect events.count(event => event is :lost(_)) == traffic.lost
  expect events.count(event => event is :delivered(_) | :missed(_))
    == traffic.sent - traffic.lost + traffic.repeated
}

test "a crash can come before, between or after the messages of a step" {
  // The office crashes as the change reaches it, so its first two prepares are cut short.
  scenario = Scenario { ..school([ann_books_art]), faults: Faults { crash: 100, until: 2000 } }
  var counts = Set<Int>()
  for seed in 0..30 {
    events = events_of(scenario, u64(seed))
    (crashed_at, _) = events.first_where(((_, event)) => event is :crashed(2)) else continue
    counts.add(events.count(((at, event)) => {
      at == crashed_at + 1
        and event is :delivered(packet) | :missed(packet)
        and packet.from == :node(2)
    }))
  }

  expect counts == Set.of([0, 1, 2])
}

test "each job gets its whole patience from its own start, whatever her clock says" (
  clock_error: ClockError,
) {
  var scenario = impatient_school(7, [rooms_die, ann_books_art, view_at(11, 0), view_at(100, 0)])
  scenario.desks[0].clock_error = clock_error
  expect play(scenario).jobs.map(job => (job.ended_at, job.report.ending))
    == [17, 24, 107].map(at => (at, Ending.dropped))
}

test "a job's deadline doesn't touch the next one" {
  cues = [ann_books_art, Cue { at: 17, action: :crash(1) }, view_at(20, 0)]
  expect play(impatient_school(20, cues)).jobs.map(job => job.ended_at) == [16, 40]
}

test "a job is dropped only until its change has been submitted" {
  patience: Patience = each(1..=7)
  [job] = play(impatient_school(patience, [ann_books_art])).jobs else panic("it ends once")
  expect (job.report.ending is :dropped) == (patience == 1)
  expect job.ended_at == if patience == 1 { 11 } else { 16 }
}

test "a change that a dead shard may have voted for isn't dropped" {
  stuck = [ann_books_art, Cue { at: each(13..=15), action: :crash(1) }]
  restart = Cue { at: 5000, action: :restart(1) }
  expect commit_count(play(impatient_school(4, stuck + [restart])).jobs) == 1
  expect not play(impatient_school(4, stuck)).jobs.any(job => job.report.ending is :dropped)
}
