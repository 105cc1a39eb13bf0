// Each test spoils a good run in one way, and expects the audit to say so.
import ./job { Reading }
import ./moves { Move, Obstacle, Place }
import ./samples {
  ada, ada_in_hall, ben, ben_in_lab, booking, hall, lab, lesson, move_at, school, view_at,
}
import ./scenario { Cue }
import ./shard { Shard }
import ./simulation { Stuck }
import ./timetable { Access, Refusal }

// Art is booked, moved, and then viewed.
const story = school([
  move_at(10, 0, "Art", none, ada_in_hall),
  move_at(20, 0, "Art", ada_in_hall, ben_in_lab),
  view_at(30, 1),
])

const booked = Stamp { tick: 12, author: 0 }
const moved = Stamp { tick: 22, author: 0 }
const viewed = Stamp { tick: 30, author: 1 }

fn good_run() -> Recording {
  simulation.run(story, 1, (_, _) => {})
}

fn violations(recording: Recording) -> List<Violation> {
  audit(story.resources, recording).violations
}

test "a good run passes" {
  art = lesson("Art", read_at: 10)
  timetable = Map.of_pairs([(ada, Booking.free), (hall, Booking.free), (ben, art), (lab, art)])
  expect audit(story.resources, good_run()) == Verdict { timetable }
}

test "a scheduler is told that a committed change was aborted" {
  var run = good_run()
  run.jobs[1].report.ending = :decided(moved, :aborted(Refusal { slot: ada, conflict: :held }))
  expect violations(run)
    == [:split_outcome(moved), :needless_abort(moved, ada), :stray_commit(moved)]
}

test "a change commits, but its job ends without it" {
  var run = good_run()
  run.jobs[1].report.ending = :blocked(Obstacle { slot: ben, found: lesson("Art") })
  expect violations(run) == [:stray_commit(moved)]
}

test "a change commits, but its job is dropped" {
  var run = good_run()
  run.jobs[1].report.ending = :dropped
  expect violations(run) == [:stray_commit(moved)]
}

test "a change commits, and its scheduler is cut off before she hears" {
  var run = simulation.run(school([move_at(10, 0, "Art", none, ada_in_hall)]), 1, (_, _) => {})
  job = run.jobs.pop()?.report.reading.job else panic("the booking ended")
  awaited: Stamp? = each(some(booked), none)
  run.stuck = [Stuck { job, awaited }]
  run.dead_nodes = [0, 1, 2]
  expect violations(run) == if awaited is none { [:stray_commit(booked)] } else { [] }
}

test "an abort must name a slot that was written between her reading and her change" {
  var run = good_run()
  (read_at, tick, slot, is_fair) =
    each((10, 13, hall, true), (10, 13, lab, false), (10, 11, hall, false), (13, 14, hall, false))

  stamp = samples.stamp(tick)
  run.jobs[2].began_after = 0
  edit report = run.jobs[2].report
  report.reading = Reading { ..report.reading, at: samples.stamp(read_at), versions: Map() }
  report.ending = :decided(stamp, :aborted(Refusal { slot, conflict: :changed }))
  expect violations(run) == if is_fair { [] } else { [:needless_abort(stamp, slot)] }
}

test "a change commits on a read that didn't hold" {
  var run = good_run()
  run.changes[1].accesses.edit_value(accesses => { accesses[ada].seen.booking = :free })
  expect violations(run) == [:wrong_read(moved, ada), :torn_lesson(moved, "Art")]
}

test "two schedulers get the room" {
  var run = good_run()
  rival = booking(13, "Biology", [hall])
  run.changes.push(rival)
  run.shards[2].settle(rival.stamp, :committed)
  expect violations(run).has(:double_booking(rival.stamp, hall))
}

test "a view has the teachers after a move, and the rooms before the lesson was booked" {
  var run = good_run()
  run.jobs[2].report.reading.versions[lab] = never_booked
  expect violations(run)
    == [:wrong_read(viewed, lab), :half_move(viewed, "Art"), :missed_commit(viewed, lab)]
}

test "a view is whole, but from before a commit that was already reported" {
  var run = good_run()
  edit reading = run.jobs[2].report.reading
  reading.at = booked
  for slot in [ada, ben, hall, lab] { reading.versions[slot] = never_booked }
  expect violations(run) == [ada, ben, hall, lab].map(slot => Violation.missed_commit(booked, slot))
}

// Makes the job read the empty timetable, as of a stamp before any change.
fn Finished.read_the_past(edit self) {
  @report.reading.at = samples.stamp(1)
  for slot in [ada, ben, hall, lab] { @report.reading.versions[slot] = never_booked }
}

test "a job may be dropped before its reading has caught up" {
  var run = good_run()
  run.jobs[2].read_the_past()
  run.jobs[2].report.ending = :dropped
  expect violations(run) == []
}

const missed_art: List<Violation> = [
  :missed_commit(samples.stamp(1), ada),
  :missed_commit(samples.stamp(1), hall),
]

test "a scheduler's very next job misses her own commit" {
  cues = [move_at(10, 0, "Art", none, ada_in_hall), view_at(10, 0)]
  var run = simulation.run(school(cues), 1, (_, _) => {})
  run.jobs[1].read_the_past()
  expect violations(run) == missed_art
}

test "a job must see a commit just if it was reported first, even within one tick" {
  cues = [move_at(10, 0, "Art", none, ada_in_hall), view_at(each(14..20), each(0, 1))]
  var is_reported = false, began_later = false
  var run = simulation.run(school(cues), 1, (_, event) => {
    if event is :finished(_, report) and report.ending is :decided(_, :committed) {
      is_reported = true
    }

    if event is :started(_, :view(_)) { began_later = is_reported }
  })

  expect is_reported and run.jobs[1].report.ending is :viewed
  run.jobs[1].read_the_past()
  expect violations(run) == if began_later { missed_art } else { [] }
}

test "a shard loses its disk" {
  var run = good_run()
  run.shards[1] = Shard(1)
  expect violations(run) == [:wrong_disk(hall), :wrong_disk(lab)]
}

test "a shard misses the move" {
  var run = good_run(), rooms = Shard(1)
  _ = rooms.vote(run.changes[0])
  rooms.settle(booked, :committed)
  run.shards[1] = rooms
  expect violations(run) == [:wrong_disk(lab), :wrong_disk(hall)]
}

test "a shard has a write that nobody committed" {
  var run = good_run()
  run.changes.truncate(1)
  run.jobs.truncate(1)
  expect violations(run) == [ada, ben, hall, lab].map(slot => Violation.wrong_disk(slot))
}

// The rooms' shard, if it had never heard how the move ended.
fn rooms_in_doubt() -> Shard {
  changes = good_run().changes
  var rooms = Shard(1)
  _ = rooms.vote(changes[0])
  rooms.settle(booked, :committed)
  _ = rooms.vote(changes[1])
  rooms
}

test "work is left over, which only a dead shard excuses" {
  var run = good_run()
  run.shards[1] = rooms_in_doubt()
  run.stuck = [Stuck { job: run.jobs[1].report.reading.job, queued: 2 }]
  run.dead_nodes = each([], [2])
  expect violations(run) == [:unfinished_jobs(3), :left_in_doubt(1)]

  run.dead_nodes = [1]
  expect violations(run).is_empty()
}

test "a dead coordinator excuses nothing, although it owns some other room" {
  var run = good_run()
  run.shards[1] = rooms_in_doubt()
  run.dead_nodes = [2]
  resources = story.resources + [Resource { name: "Studio", kind: :room, node: 2 }]
  expect audit(resources, run).violations == [:left_in_doubt(1)]
}

// Node 3 owns nothing.
const owned: List<Slot> = [ada, hall, Slot { node: 2, resource: "Studio", period: "mon-9" }]

fn nodes_in(bits: Int) -> List<NodeId> {
  List.filled_by(4, id => NodeId(id)).filter(id => ((bits >> id) & 1) == 1)
}

test "stuck work is excused just when it waits for a dead shard, whichever nodes are dead" {
  dead_nodes = nodes_in(each(0..16))
  voters = nodes_in(each(1..8))
  needed = nodes_in(each(1..8))

  // The first of a change's shards holds its slot, and a job is trying to read some slots.
  holder = voters[0]
  var shards = List.filled_by(4, id => Shard(id))
  _ = shards[holder].vote(booking(5, "Art", voters.map(id => owned[id])))
  stuck = Stuck { job: :view(needed.map(id => owned[id])), queued: 2 }

  change_must_wait = voters.any(id => dead_nodes.has(id))
  job_must_wait = needed.any(id => dead_nodes.has(id)) or (change_must_wait and needed.has(holder))
  var expected = List<Violation>()
  if not job_must_wait { expected.push(:unfinished_jobs(3)) }
  if not change_must_wait { expected.push(:left_in_doubt(holder)) }

  resources = story.resources + [Resource { name: "Studio", kind: :room, node: 2 }]
  expect audit(resources, Recording { stuck: [stuck], shards, dead_nodes }).violations == expected
}

test "a shard is left in doubt about a change that only read there" {
  var run = good_run()
  only_read = Map.of_pairs([(hall, Access { seen: never_booked, write: none })])
  expect run.shards[1].vote(Change { stamp: samples.stamp(1), accesses: Frozen.of(only_read) })
    == :yes
  expect violations(run) == [:left_in_doubt(1)]
}

// Two lessons called Art are booked and viewed, and then the one with Ada is canceled.
fn run_with_namesakes() -> Recording {
  cues = [
    move_at(10, 0, "Art", none, ada_in_hall),
    move_at(20, 0, "Art", none, ben_in_lab),
    view_at(30, 1),
    move_at(40, 0, "Art", ada_in_hall, none),
  ]

  run = simulation.run(school(cues), 1, (_, _) => {})
  expect violations(run).is_empty()
  run
}

const canceled = Stamp { tick: 42, author: 0 }

test "a change has the teacher of one lesson and the room of its namesake, even just to read" {
  var run = run_with_namesakes()
  write: Booking? = each(some(Booking.free), none)
  run.changes[2].accesses = Frozen.of(Map.of([ada, lab], slot => {
    (slot, Access { seen: run.jobs[2].report.reading.versions[slot], write })
  }))

  expect violations(run).count(violation => violation == :torn_lesson(canceled, "Art")) == 2
}

test "a change leaves a lesson with two teachers, two rooms, or a room in another period" {
  var run = run_with_namesakes()
  slots: List<Slot> = each([ada], [ada, ben], [hall, lab], [ada, Slot { ..hall, period: "tue-9" }])
  run.changes[0] = booking(12, "Art", slots, read_at: 10)
  expect violations(run).has(:torn_lesson(booked, "Art"))
}

test "a booking has the id of an earlier lesson" {
  var run = run_with_namesakes()
  run.changes[1] = booking(22, "Art", [ben, lab], read_at: 10)
  expect violations(run).has(:reused_id(run.changes[1].stamp, "Art"))
}

test "a view has the teacher of one lesson and the room of its namesake" {
  var run = run_with_namesakes()
  for slot in [hall, ben] { run.jobs[2].report.reading.versions[slot] = never_booked }
  expect violations(run).count(violation => violation == :half_move(viewed, "Art")) == 2
}

const book_art = Move { lesson: "Art", from: none, to: ada_in_hall }

// One job books two lessons called Art, and the next cancels Ben's.
fn run_with_parts() -> Recording {
  both = Cue { at: 10, action: :assign(0, :moves([book_art, Move { ..book_art, to: ben_in_lab }])) }
  run = simulation.run(school([both, move_at(40, 0, "Art", ben_in_lab, none)]), 1, (_, _) => {})
  expect run.changes.size == 2 and violations(run).is_empty()
  run
}

test "a job commits without one of its parts" {
  var run = run_with_parts()
  part = each(
    Move { lesson: "Art", from: none, to: ben_in_lab },
    Move { lesson: "Art", from: ada_in_hall, to: Place { teacher: ada, room: lab } },
    Move { lesson: "Art", from: ada_in_hall, to: none },
  )

  if edit run.jobs[1].report.reading.job is :moves(parts) { parts.push(part) }
  expect violations(run) == [:lost_part(canceled, 1)]
}

test "two parts of one job both get a place" {
  var run = run_with_parts()
  if edit run.jobs[0].report.reading.job is :moves(parts) { parts.push(book_art) }
  expect violations(run) == [:lost_part(booked, 2)]
}

test "two parts of one job book the same lesson" {
  var run = run_with_parts()
  run.changes[0] = booking(12, "Art", [ada, hall, ben, lab], read_at: 10)
  expect violations(run).has(:torn_lesson(booked, "Art"))
}
