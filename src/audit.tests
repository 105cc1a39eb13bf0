// Each test spoils a good run in one way, and expects the audit to say so.
import ./samples {
  ada, ada_in_hall, ben, ben_in_lab, booking, hall, lab, lesson, move_at, school, view_at,
}
import ./shard { Shard }
import ./simulation
import ./timetable { Refusal }

// Art is booked, moved, and then viewed.
const story = school([
  move_at(10, 0, "Art", none, ada_in_hall),
  move_at(20, 0, "Art", ada_in_hall, ben_in_lab),
  view_at(30, 1),
])

const booked = Stamp { tick: 12, author: 0 }
const moved = Stamp { tick: 22, author: 0 }
const viewed = Stamp { tick: 30, author: 1 }

fn good_run() -> Recording {
  simulation.run(story, 1, (_, _) => {})
}

fn violations(recording: Recording) -> List<Violation> {
  audit(story.resources, recording).violations
}

test "a good run passes" {
  art = lesson("Art", read_at: 10)
  timetable = Map.of_pairs([(ada, Booking.free), (hall, Booking.free), (ben, art), (lab, art)])
  expect audit(story.resources, good_run()) == Verdict { timetable }
}

test "a scheduler is told that a committed change was aborted" {
  var run = good_run()
  run.jobs[1].report.ending = :decided(moved, :aborted(Refusal { slot: ada, conflict: :held }))
  expect violations(run) == [:split_outcome(moved)]
}

test "a change commits on a read that didn't hold" {
  var run = good_run()
  run.changes[1].accesses[ada].seen.booking = :free
  expect violations(run) == [:wrong_read(moved, ada)]
}

test "two schedulers get the room" {
  var run = good_run()
  rival = booking(13, "Biology", [hall])
  run.changes.push(rival)
  run.shards[2].settle(rival.stamp, :committed)
  expect violations(run).has(:double_booking(rival.stamp, hall))
}

test "a view has the teachers after a move, and the rooms before the lesson was booked" {
  var run = good_run()
  run.jobs[2].report.reading.versions[lab] = never_booked
  expect violations(run)
    == [:wrong_read(viewed, lab), :half_move(viewed, "Art"), :missed_commit(viewed, lab)]
}

test "a view is whole, but from before a commit that was already reported" {
  var run = good_run()
  edit reading = run.jobs[2].report.reading
  reading.at = booked
  for slot in [ada, ben, hall, lab] { reading.versions[slot] = never_booked }
  expect violations(run) == [ada, ben, hall, lab].map(slot => Violation.missed_commit(booked, slot))
}

test "a shard loses its disk" {
  var run = good_run()
  run.shards[1] = Shard(1)
  expect violations(run) == [:wrong_disk(hall), :wrong_disk(lab)]
}

test "a shard misses the move" {
  var run = good_run(), rooms = Shard(1)
  _ = rooms.vote(run.changes[0])
  rooms.settle(booked, :committed)
  run.shards[1] = rooms
  expect violations(run) == [:wrong_disk(lab), :wrong_disk(hall)]
}

test "a shard has a write that nobody committed" {
  var run = good_run()
  run.changes.truncate(1)
  run.jobs.truncate(1)
  expect violations(run) == [ada, ben, hall, lab].map(slot => Violation.wrong_disk(slot))
}

test "work is left over, which only a dead shard excuses" {
  var run = good_run(), rooms = Shard(1)
  _ = rooms.vote(run.changes[0])
  rooms.settle(booked, :committed)
  _ = rooms.vote(run.changes[1])
  run.shards[1] = rooms
  run.unfinished_jobs = 3
  run.dead_nodes = each([], [2])
  expect violations(run) == [:unfinished_jobs(3), :left_in_doubt(1)]

  run.dead_nodes = [1]
  expect violations(run).is_empty()
}
