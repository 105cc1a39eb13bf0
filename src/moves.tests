import ./samples { ada, ada_in_hall, ben, ben_in_hall, ben_in_lab, hall, lab, lesson, stamp }
import ./timetable { never_booked }

const now = stamp(9)
const has_art = Version { stamp: stamp(3), booking: lesson("Art") }

const seen =
  Map.of_pairs([(ada, has_art), (hall, has_art), (ben, never_booked), (lab, never_booked)])

test "a change of room only reads the teacher's slot" {
  move = Move { lesson: "Art", from: ada_in_hall, to: Place { teacher: ada, room: lab } }
  expect plan([move], seen, now) == :go(Map.of_pairs([
    (ada, Access { seen: has_art, write: none }),
    (hall, Access { seen: has_art, write: :free }),
    (lab, Access { seen: never_booked, write: lesson("Art") }),
  ]))
}

test "a booking makes a lesson of its own, even if its name is in use" {
  booked = Access { seen: never_booked, write: lesson("Art", read_at: 9) }
  expect plan(
    [Move { lesson: "Art", from: none, to: Place { teacher: ben, room: lab } }],
    seen,
    now,
  ) == :go(Map.of_pairs([(ben, booked), (lab, booked)]))
}

test "canceling frees both slots" {
  freed = Access { seen: has_art, write: :free }
  expect plan([Move { lesson: "Art", from: ada_in_hall, to: none }], seen, now)
    == :go(Map.of_pairs([(ada, freed), (hall, freed)]))
}

test "a taken room blocks a booking, even of a lesson with the same name" {
  move = Move { lesson: each("Art", "Biology"), from: none, to: Place { teacher: ben, room: hall } }
  expect plan([move], seen, now) == :blocked(Obstacle { slot: hall, found: lesson("Art") })
}

test "a lesson can't be moved from where it isn't" {
  expect plan(
    [Move { lesson: "Art", from: Place { teacher: ada, room: lab }, to: none }],
    seen,
    now,
  ) == :blocked(Obstacle { slot: lab, found: :free })
  expect plan([Move { lesson: "Biology", from: ada_in_hall, to: none }], seen, now)
    == :blocked(Obstacle { slot: ada, found: lesson("Art") })
}

test "a refusal names the start before the destination, and the teacher before the room" {
  var full = copy seen
  for slot in [ben, lab] {
    full[slot] = Version { stamp: stamp(5), booking: lesson("Art", 4) }
  }

  mixed = Place { teacher: ada, room: lab }
  expect plan([Move { lesson: "Art", from: mixed, to: ben_in_hall }], full, now)
    == :blocked(Obstacle { slot: lab, found: lesson("Art", 4), snag: :namesake })
  expect plan([Move { lesson: "Art", from: ada_in_hall, to: ben_in_lab }], full, now)
    == :blocked(Obstacle { slot: ben, found: lesson("Art", 4) })
}

// Ada has Art in the hall, and Ben has Drama in the lab.
const has_drama = Version { stamp: stamp(5), booking: lesson("Drama", read_at: 4) }
const busy = Map.of_pairs([(ada, has_art), (hall, has_art), (ben, has_drama), (lab, has_drama)])
const ada_in_lab = Place { teacher: ada, room: lab }

fn book(name: Str, to: Place) -> Move { Move { lesson: name, from: none, to } }

fn cancel(name: Str, from: Place) -> Move { Move { lesson: name, from, to: none } }

test "two lessons swap rooms, in either order, and their teachers are only read" {
  art = Move { lesson: "Art", from: ada_in_hall, to: ada_in_lab }
  drama = Move { lesson: "Drama", from: ben_in_lab, to: ben_in_hall }
  expect plan(each([art, drama], [drama, art]), busy, now) == :go(Map.of_pairs([
    (ada, Access { seen: has_art, write: none }),
    (ben, Access { seen: has_drama, write: none }),
    (hall, Access { seen: has_art, write: has_drama.booking }),
    (lab, Access { seen: has_drama, write: has_art.booking }),
  ]))
}

test "a lesson that's canceled and booked again is a new one" {
  rebooked = Access { seen: has_art, write: lesson("Art", read_at: 9, part: 1) }
  expect plan([cancel("Art", ada_in_hall), book("Art", ada_in_hall)], seen, now)
    == :go(Map.of_pairs([(ada, rebooked), (hall, rebooked)]))
}

test "a part can't pick up what another brings" {
  bring = each(book("Art", ben_in_lab), Move { lesson: "Art", from: ada_in_hall, to: ben_in_lab })
  expect plan([bring, cancel("Art", ben_in_lab)], seen, now)
    == :blocked(Obstacle { slot: ben, found: :free, part: 1 })
}

test "a slot can't be given up twice, but what it holds is reported first" {
  (second, slot, snag) = each(
    (cancel("Art", ada_in_hall), ada, Snag.given_up_twice),
    (cancel("Art", ada_in_lab), ada, Snag.given_up_twice),
    (cancel("Drama", ada_in_hall), ada, Snag.contents),
    (cancel("Drama", ben_in_hall), hall, Snag.contents),
  )

  expect plan([cancel("Art", ada_in_hall), second], busy, now)
    == :blocked(Obstacle { slot, found: has_art.booking, snag, part: 1 })
}

test "a teacher that a move keeps isn't free for another part" {
  keep_ada = Move { lesson: "Art", from: ada_in_hall, to: ada_in_lab }
  expect plan([keep_ada, book("Drama", ada_in_hall)], seen, now)
    == :blocked(Obstacle { slot: ada, found: has_art.booking, snag: :wanted_twice, part: 1 })
}

test "a job's slots are its starts and then its destinations, each once" {
  expect slots_of([book("Drama", ben_in_hall), cancel("Art", ada_in_hall), book("Art", ada_in_lab)])
    == [ada, hall, ben, lab]
}
