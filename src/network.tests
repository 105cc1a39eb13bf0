fn fates(faults: Faults, now: Int) -> List<Fate> {
  var rng = random.new(1)
  List.filled_by(10_000, _ => fate(edit rng, faults, now))
}

test "messages are lost, delayed and repeated at the given rates" {
  all = fates(Faults { loss: 20, repeat: 50, delay: 5, until: 101 }, now: 100)
  expect 1800 < all.count(fate => fate.arrival is none) < 2200
  expect 3800 < all.count(fate => fate.repeat is not none) < 4200
  expect Set.of(all.filter_map(fate => fate.arrival)) == Set.of([101, 102, 103, 104, 105])
  expect all.filter_map(fate => fate.repeat).max() == 200
}

test "once the faults end, each message arrives once" {
  all = fates(Faults { loss: 100, repeat: 100, until: 100 }, now: 100)
  expect all.all(fate => fate == Fate { arrival: 101, repeat: none })
}

test "the agenda is a stable sort by tick" (ticks: List<u8>) {
  var agenda = Agenda<Int>(), added = List<(Int, Int)>(), taken = List<(Int, Int)>()
  for index, tick in ticks {
    agenda.add(tick % 4, index)
    added.push((tick % 4, index))
  }

  while agenda.next() is some(entry) { taken.push(entry) }
  expect taken == added.sorted()
}

test "within a tick, a lower rank comes first, even if it's added later" {
  var agenda = Agenda<Text>()
  agenda.add(2, "next tick")
  agenda.add(1, "third", rank: 2)
  agenda.add(1, "second", rank: 1)
  agenda.add(1, "first")
  for item in ["first", "second", "third", "next tick"] { expect agenda.next()?.1 == item }
}
