import ./moves { Move, Obstacle, Place }
import ./samples { ada, booking, hall, lesson, look_at, stamp }
import ./timetable { Conflict, Refusal, Slot, Version, never_booked }

const book_art =
  Job.moves([Move { lesson: "Art", from: none, to: Place { teacher: ada, room: hall } }])

fn new_scheduler() -> Scheduler { Scheduler(0, home: 2, node_count: 3, pace: 5) }

fn seen(
  at: Size,
  slot: Slot,
  version: Version = never_booked,
  catch_up_to: Stamp? = none,
) -> Reply {
  versions = Map.of_pairs([(slot, version)])
  :seen(Snapshot { at: stamp(at), versions, catch_up_to: catch_up_to else stamp(at) })
}

fn looks(at: Size, dropped: Abort? = none) -> List<Envelope> {
  [ada, hall].map(slot => look_at(at, slot, dropped))
}

test "she reads, submits what she read, and tries each node until she hears" {
  var ann = new_scheduler()
  expect ann.start(book_art, 10).outbox == looks(10)
  expect ann.receive(seen(10, ada), 12) == Step {}
  expect ann.time_out().outbox == looks(10)[1..]

  change = booking(15, "Art", [ada, hall], read_at: 10)
  expect ann.receive(seen(10, hall), 15)
    == Step { outbox: [:to_node(2, :submit(change))], submitted: change }
  for node in [0, 1, 2] {
    expect ann.time_out() == Step { outbox: [:to_node(node, :submit(change))] }
  }

  expect ann.receive(:decided(stamp(9), :committed), 20) == Step {}
  expect ann.receive(:decided(stamp(15), :committed), 20).finished?.ending
    == :decided(stamp(15), :committed)
  expect not ann.is_busy()
}

test "at each timeout she asks for just what's missing by then" {
  var ann = new_scheduler()
  _ = ann.start(book_art, 10)
  for _ in 0..2 { expect ann.time_out().outbox == looks(10) }
  _ = ann.receive(seen(10, ada), 22)
  for _ in 0..2 { expect ann.time_out().outbox == looks(10)[1..] }
}

test "a repeated or stale answer doesn't complete a reading" {
  var ann = new_scheduler()
  _ = ann.start(book_art, 10)
  for reply in [seen(10, ada), seen(10, ada), seen(9, hall)] {
    expect ann.receive(reply, 12) == Step {}
  }
}

test "she submits nothing if the room is taken" {
  var ann = new_scheduler()
  _ = ann.start(book_art, 10)
  _ = ann.receive(seen(10, ada), 12)
  step = ann.receive(seen(10, hall, Version { stamp: stamp(3), booking: lesson("Biology") }), 12)
  expect step.outbox.is_empty()
  expect step.finished?.ending == :blocked(Obstacle { slot: hall, found: lesson("Biology") })
}

test "with a slow clock she looks again, but only once" {
  var ann = new_scheduler()
  expect ann.start(book_art, -50).outbox == looks(1)
  _ = ann.receive(seen(1, ada, catch_up_to: stamp(70)), -48)
  expect ann.receive(seen(1, hall), -48).outbox == looks(71)
  _ = ann.receive(seen(71, ada, catch_up_to: stamp(90)), -46)
  expect ann.receive(seen(71, hall), -46).submitted?.stamp == stamp(91)
}

test "she's behind a later author with the same tick" {
  var ann = new_scheduler()
  _ = ann.start(book_art, 10)
  _ = ann.receive(seen(10, ada, catch_up_to: Stamp { tick: 10, author: 1 }), 10)
  expect ann.receive(seen(10, hall), 10).outbox == looks(11)
}

test "a view of nothing ends at once" {
  var ann = new_scheduler()
  expect ann.start(:view([]), 10).finished?.ending == :viewed
}

test "a second look keeps nothing from the first, even if an answer is repeated" {
  var ann = new_scheduler()
  before = Version { stamp: stamp(3), booking: lesson("Art") }
  _ = ann.start(:view([ada, hall]), 10)
  _ = ann.receive(seen(10, ada, before, catch_up_to: stamp(70)), 12)
  expect ann.receive(seen(10, hall, before), 12).outbox == looks(71)

  after = Version { stamp: stamp(70), booking: :free }
  expect ann.receive(seen(71, ada, after), 14) == Step {}
  expect ann.receive(seen(10, ada, before), 14) == Step {}
  expect ann.receive(seen(71, hall, after), 14).finished?.reading.versions
    == Map.of_pairs([(ada, after), (hall, after)])
}

// Her booking of Art was read at 10 and submitted at 12.
fn waiting_scheduler() -> Scheduler {
  var ann = new_scheduler()
  _ = ann.start(book_art, 10)
  for slot in [ada, hall] { _ = ann.receive(seen(10, slot), 12) }
  ann
}

fn refused(tick: Size, conflict: Conflict) -> Reply {
  :decided(stamp(tick), :aborted(Refusal { slot: hall, conflict }))
}

test "a refusal ends her job only if the slot has changed" {
  var ann = waiting_scheduler()
  conflict = each(Conflict.all)
  step = ann.receive(refused(12, conflict), 16)
  expect (step.finished is not none) == (conflict is :changed)
  expect ann.is_busy() == (conflict is not :changed)
}

test "she reads again before she tries again, and ignores more news of her first try" {
  var ann = waiting_scheduler()
  expect ann.receive(refused(12, :overtaken), 16) == Step { outbox: looks(16) }
  expect ann.receive(refused(12, each(Conflict.all)), 17) == Step {}

  _ = ann.receive(seen(16, ada), 18)
  step = ann.receive(seen(16, hall, Version { stamp: stamp(14), booking: lesson("Biology") }), 18)
  expect step.finished?.ending == :blocked(Obstacle { slot: hall, found: lesson("Biology") })
}

test "she waits at a held slot before she reads any other, and then offers her change" {
  var ann = waiting_scheduler()
  expect ann.receive(refused(12, :held), 16).outbox == looks(16)[1..]
  expect ann.time_out().outbox == looks(16)[1..]
  expect ann.receive(seen(16, hall), 23).outbox == looks(16)[..1]
  expect ann.receive(seen(16, hall), 24) == Step {}

  step = ann.receive(seen(16, ada), 25)
  change = step.submitted else panic("both slots are free")
  expect change.stamp == stamp(25 + 10) and step.outbox == [:to_node(0, :offer(change))]
  expect ann.time_out().outbox == [:to_node(0, :submit(change))]
}

test "her lead doubles at each refusal, and is gone by her next job" {
  var ann = waiting_scheduler(), tick: Size = 12
  for lead in [10, 20, 40] {
    _ = ann.receive(refused(tick, :overtaken), 0)
    _ = ann.receive(seen(tick + 1, ada), 0)
    change = ann.receive(seen(tick + 1, hall), 0).submitted else panic("both slots are free")
    expect change.is_retry and change.stamp == stamp(tick + 2 + lead)
    tick = change.stamp.tick
  }

  _ = ann.receive(:decided(stamp(tick), :committed), 0)
  _ = ann.start(book_art, 200)
  _ = ann.receive(seen(200, ada), 202)
  expect ann.receive(seen(200, hall), 202).submitted
    == booking(202, "Art", [ada, hall], read_at: 200)
}

test "a hundred refusals don't overflow her stamps" {
  var ann = waiting_scheduler()
  for _ in 0..100 {
    _ = ann.receive(refused(ann.latest.tick, :overtaken), 0)
    at = ann.latest.tick
    for slot in [ada, hall] { _ = ann.receive(seen(at, slot), 0) }
    expect ann.phase is :submitting(_, _)
  }
}

// An answer about a slot that's held by a retry with a later stamp.
fn seen_held(at: Size, slot: Slot, held_at: Size) -> Reply {
  versions = Map.of_pairs([(slot, never_booked)])
  :seen(Snapshot { at: stamp(at), versions, catch_up_to: stamp(held_at), gate: slot })
}

test "she takes a retry's stamp to no other slot until the retry has ended" {
  var ann = new_scheduler()
  _ = ann.start(:view([ada, hall]), 10)
  _ = ann.receive(seen_held(10, ada, held_at: 70), 12)
  expect ann.time_out().outbox == looks(10)[1..]
  expect ann.receive(seen(10, hall), 12).outbox == looks(71)[..1]
  expect ann.time_out().outbox == looks(71)[..1]
  expect ann.receive(seen(71, ada), 20).outbox == looks(71)[1..]

  // Her view ends although there's another retry, and her next job doesn't overtake that one.
  expect ann.receive(seen_held(71, hall, held_at: 200), 22).finished?.ending == :viewed
  expect ann.start(:view([ada, hall]), 22).outbox == looks(72)
}

test "she slows down only for a job on over four shards that has found slots held three times" {
  (campus_count, stretch) = each((1, 1), (2, 1), (3, 2), (4, 2), (5, 3))
  conflict = each(Conflict.held, Conflict.overtaken)
  job = Job.moves(List.filled_by(campus_count, n => {
    to = Place { teacher: Slot { ..ada, node: 2 * n }, room: Slot { ..hall, node: 2 * n + 1 } }
    Move { lesson: "Art", from: none, to }
  }))

  // Her second job starts afresh.
  var ann = new_scheduler()
  for _ in 0..2 {
    _ = ann.start(job, 0)
    for refusals in 0..=3 {
      at = ann.latest.tick
      for slot in job.slots() { _ = ann.receive(seen(at, slot), 0) }
      :submitting(Submission { change, .. }, _) = ann.phase else panic("every slot is free")
      is_crowded = refusals == 3 and conflict is :held
      expect change.stretch == if is_crowded { stretch } else { 1 }
      step =
        ann.receive(refused(ann.latest.tick, if refusals == 3 { :changed } else { conflict }), 0)
      expect (step == Step { pause: 2 * stretch })
        == (refusals == 2 and conflict is :held and stretch > 1)
    }
  }
}

test "she drops a job that she's reading for, asks no more, and ignores late answers" {
  var ann = new_scheduler()
  _ = ann.start(each(book_art, Job.view([ada, hall])), 10)
  _ = ann.receive(seen(10, ada), 12)
  step = ann.lose_patience()
  expect step.finished?.ending == :dropped and step.outbox.is_empty()
  expect ann.time_out() == Step {} and ann.receive(seen(10, hall), 13) == Step {}

  expect ann.start(book_art, 10).outbox == looks(11)
  for slot in [ada, hall] { expect ann.receive(seen(10, slot), 14) == Step {} }
}

test "out of patience, she still waits for her change's outcome, but doesn't try again" {
  var ann = waiting_scheduler()
  expect ann.lose_patience() == Step {}
  expect ann.time_out().outbox is [:to_node(0, :submit(_))]

  changed = Outcome.aborted(Refusal { slot: hall, conflict: :changed })
  (reply, ending) = each(
    (Reply.decided(stamp(12), :committed), Ending.decided(stamp(12), :committed)),
    (refused(12, :changed), Ending.decided(stamp(12), changed)),
    (refused(12, :held), Ending.dropped),
    (refused(12, :overtaken), Ending.dropped),
  )

  step = ann.receive(reply, 20)
  expect step.finished?.ending == ending and step.outbox.is_empty()

  // Her next job has a patience of its own.
  expect ann.start(book_art, 30).outbox.size == 2
  for slot in [ada, hall] { _ = ann.receive(seen(30, slot), 32) }
  expect ann.receive(refused(32, :overtaken), 36).finished is none
}

test "her next job doesn't wait at the slot that a dropped one found held" {
  var ann = waiting_scheduler()
  _ = ann.receive(refused(12, :held), 16)
  _ = ann.lose_patience()
  studio = Slot { ..hall, node: 2, resource: "Studio" }
  expect ann.start(:view([studio]), 20).outbox == [look_at(20, studio)]
}

test "a stamp that came with a gate is dropped with the job, and her own there isn't used again" {
  var ann = new_scheduler()
  _ = ann.start(book_art, 10)
  _ = ann.receive(seen_held(10, ada, held_at: 50), 12)
  expect ann.receive(seen(10, hall), 12).outbox == looks(51)[..1]
  _ = ann.lose_patience()

  (clock, at) = each((13, 13), (51, 52))
  expect ann.start(book_art, clock).outbox == looks(at)
  for slot in [ada, hall] { expect ann.receive(seen(51, slot), 53) == Step {} }
}

test "her later reads tell a dropped job's shards that its last try was refused" {
  var ann = waiting_scheduler()
  is_late = each(false, true)
  if is_late { _ = ann.lose_patience() }
  _ = ann.receive(refused(12, :overtaken), 16)
  if not is_late { _ = ann.lose_patience() }

  // A job that's dropped with no try of its own doesn't make her forget.
  abort = Abort { stamp: stamp(12), refusal: Refusal { slot: hall, conflict: :overtaken } }
  for clock in [20, 30] {
    expect ann.start(book_art, clock).outbox == looks(clock, abort)
    expect ann.time_out().outbox == looks(clock, abort)
    _ = ann.lose_patience()
  }
}

test "each job that's dropped at one gate waits there with a stamp of its own" {
  var ann = new_scheduler()
  for n in 0..3 {
    at = 10 + 5 * n
    _ = ann.start(book_art, at)
    _ = ann.receive(seen_held(at, ada, held_at: 50), at + 2)
    expect ann.receive(seen(at, hall), at + 2).outbox == looks(51 + n)[..1]
    _ = ann.lose_patience()
  }

  expect ann.start(book_art, each(51..=54)).outbox == looks(54)
}
