import ./samples { ada, ada_in_hall, ben, ben_in_hall, ben_in_lab, hall, lab, lesson, stamp }
import ./timetable { never_booked }

const now = stamp(9)
const has_art = Version { stamp: stamp(3), booking: lesson("Art") }

const seen =
  Map.of_pairs([(ada, has_art), (hall, has_art), (ben, never_booked), (lab, never_booked)])

test "a change of room only reads the teacher's slot" {
  move = Move { lesson: "Art", from: ada_in_hall, to: Place { teacher: ada, room: lab } }
  expect move.plan(seen, now) == :go(Map.of_pairs([
    (ada, Access { seen: has_art, write: none }),
    (hall, Access { seen: has_art, write: :free }),
    (lab, Access { seen: never_booked, write: lesson("Art") }),
  ]))
}

test "a booking makes a lesson of its own, even if its name is in use" {
  booked = Access { seen: never_booked, write: lesson("Art", read_at: 9) }
  expect Move { lesson: "Art", from: none, to: Place { teacher: ben, room: lab } }.plan(seen, now)
    == :go(Map.of_pairs([(ben, booked), (lab, booked)]))
}

test "canceling frees both slots" {
  freed = Access { seen: has_art, write: :free }
  expect Move { lesson: "Art", from: ada_in_hall, to: none }.plan(seen, now)
    == :go(Map.of_pairs([(ada, freed), (hall, freed)]))
}

test "a taken room blocks a booking, even of a lesson with the same name" {
  move = Move { lesson: each("Art", "Biology"), from: none, to: Place { teacher: ben, room: hall } }
  expect move.plan(seen, now) == :blocked(Obstacle { slot: hall, found: lesson("Art") })
}

test "a lesson can't be moved from where it isn't" {
  expect Move { lesson: "Art", from: Place { teacher: ada, room: lab }, to: none }.plan(seen, now)
    == :blocked(Obstacle { slot: lab, found: :free })
  expect Move { lesson: "Biology", from: ada_in_hall, to: none }.plan(seen, now)
    == :blocked(Obstacle { slot: ada, found: lesson("Art") })
}

test "a refusal names the start before the destination, and the teacher before the room" {
  var full = copy seen
  for slot in [ben, lab] {
    full[slot] = Version { stamp: stamp(5), booking: lesson("Art", 4) }
  }

  mixed = Place { teacher: ada, room: lab }
  expect Move { lesson: "Art", from: mixed, to: ben_in_hall }.plan(full, now)
    == :blocked(Obstacle { slot: lab, found: lesson("Art", 4), is_namesake: true })
  expect Move { lesson: "Art", from: ada_in_hall, to: ben_in_lab }.plan(full, now)
    == :blocked(Obstacle { slot: ben, found: lesson("Art", 4) })
}
