import ./samples { ada, art, ben, biology, booking, hall, lab, lesson, newest, stamp }
import ./timetable { never_booked }

const hall_is_held = Refusal { slot: hall, conflict: :held }

test "of two schedulers who saw the room free, the second is refused" {
  var rooms = Shard(1)
  expect rooms.vote(art()) == :yes
  is_settled = each(false, true)
  if is_settled { rooms.settle(art().stamp, :committed) }
  expect rooms.vote(biology())
    == :no(Refusal { slot: hall, conflict: if is_settled { :changed } else { :held } })
}

test "a shard looks only at its own slots" {
  var teachers = Shard(0)
  expect teachers.vote(art()) == :yes and teachers.vote(biology()) == :yes
  expect teachers.histories.keys() == [ada, ben]
}

test "a vote is repeated, even when its reason has gone" {
  var rooms = Shard(1)
  expect rooms.vote(art()) == :yes and rooms.vote(art()) == :yes
  expect rooms.vote(biology()) == :no(hall_is_held)
  rooms.settle(art().stamp, :aborted(Refusal { slot: ada, conflict: :changed }))
  expect rooms.vote(biology()) == :no(hall_is_held)
  expect rooms.vote(booking(8, "Chemistry", [hall])) == :yes
}

test "a refused change holds none of its slots" {
  var rooms = Shard(1)
  _ = rooms.vote(art())
  expect rooms.vote(booking(7, "Drama", [lab, hall])) == :no(hall_is_held)
  expect rooms.vote(booking(6, "English", [lab])) == :yes
}

test "a read waits for an earlier change that's in doubt" {
  var rooms = Shard(1)
  _ = rooms.vote(art())
  expect rooms.look(stamp(4), [hall])?.versions == Map.of_pairs([(hall, never_booked)])
  expect rooms.look(stamp(6), [lab, hall]) is none

  rooms.settle(art().stamp, :committed)
  booked = Version { stamp: art().stamp, booking: lesson("Art") }
  expect rooms.look(stamp(6), [lab, hall])?.versions
    == Map.of_pairs([(lab, never_booked), (hall, booked)])
}

test "a change can't slip in below a read" {
  var rooms = Shard(1)
  _ = rooms.look(stamp(6), [hall])
  expect rooms.vote(art()) == :no(Refusal { slot: hall, conflict: :overtaken })
  expect rooms.look(stamp(2), [lab, hall])?.catch_up_to == stamp(6)
}

test "a repeated outcome doesn't touch the next change's hold" {
  var rooms = Shard(1)
  aborted = Outcome.aborted(Refusal { slot: ada, conflict: :changed })
  _ = rooms.vote(art())
  rooms.settle(art().stamp, aborted)
  expect rooms.vote(biology()) == :yes
  rooms.settle(art().stamp, aborted)
  expect rooms.histories[hall].pending?.stamp == biology().stamp
  expect rooms.in_doubt.keys() == [biology().stamp]
}

test "a reader is told where to wait for a retry, but only while it's in doubt" {
  var rooms = Shard(1)
  is_retry = each(false, true)
  _ = rooms.vote(Change { ..art(), is_retry })
  answer = rooms.look(stamp(4), [lab, hall]) else panic("the change is later")
  expect answer.catch_up_to == art().stamp and answer.gate == if is_retry { hall } else { none }

  rooms.settle(art().stamp, :committed)
  later = rooms.look(stamp(4), [lab, hall]) else panic("nothing is held")
  expect later.catch_up_to == art().stamp and later.gate is none
}

test "a reader isn't told of a retry that only reads here, but is told of the write before it" {
  var rooms = Shard(1)
  _ = rooms.vote(art())
  rooms.settle(art().stamp, :committed)
  kept = Access { seen: newest(rooms.histories[hall]), write: none }
  retry = Change {
    stamp: stamp(90),
    accesses: Frozen.of(Map.of_pairs([(hall, kept)])),
    is_retry: true,
  }

  expect rooms.vote(retry) == :yes

  answer = rooms.look(stamp(4), [hall]) else panic("nothing is held")
  expect answer.catch_up_to == art().stamp and answer.gate is none
}

test "a read that's waiting keeps earlier changes out of all of its slots" {
  var rooms = Shard(1)
  _ = rooms.vote(art())
  expect rooms.look(stamp(90), [lab, hall]) is none
  rooms.settle(art().stamp, :aborted(Refusal { slot: ada, conflict: :changed }))

  slot = each(lab, hall)
  expect rooms.vote(booking(7, "Drama", [slot])) == :no(Refusal { slot, conflict: :overtaken })
  expect rooms.vote(booking(91, "English", [slot])) == :yes
  expect rooms.look(stamp(90), [lab, hall]) is not none
}

test "nobody is told the stamp of a reader who's waiting for a retry, until that has ended" {
  var rooms = Shard(1)
  _ = rooms.vote(Change { ..art(), is_retry: true })
  expect rooms.look(stamp(6), [hall]) is none
  answer = rooms.look(stamp(4), [hall]) else panic("the change is later")
  expect answer.catch_up_to == art().stamp and answer.gate == hall

  rooms.settle(art().stamp, :committed)
  expect rooms.look(stamp(4), [hall])?.catch_up_to == stamp(6)
}
