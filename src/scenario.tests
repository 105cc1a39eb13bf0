import ./samples { ada, ada_in_hall, ben, hall, lab, school }

const resources = school([]).resources

test "a place is a declared teacher and a declared room, in one period" {
  expect is_place(resources, ada_in_hall)
  (teacher, room) = each(
    (hall, ada),
    (ada, ben),
    (hall, lab),
    (ada, Slot { ..hall, period: "tue-9" }),
    (ada, Slot { ..hall, resource: "Gym" }),
    (ada, Slot { ..hall, node: 0 }),
  )

  expect not is_place(resources, Place { teacher, room })
}

test "a proper view leaves nobody out" {
  expect is_proper(resources, :view([ada, ben, hall, lab]))
  expect not is_proper(resources, :view([ada, ben, hall]))
}

test "a room can't have a teacher's name" {
  expect has_distinct_names(resources)
  expect not has_distinct_names(resources + [Resource { name: "Ada", kind: :room, node: 1 }])
}
