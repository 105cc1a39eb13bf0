import ./samples { lesson, newest, stamp }

const book_art = Access { seen: never_booked, write: lesson("Art") }
const find_empty = Access { seen: never_booked, write: none }

// Tick 0 is the origin, which no change has.
type Tick = Size where it >= 1

fn held_at(tick: Tick) -> History {
  var history = History()
  history.accept(stamp(tick), book_art)
  history
}

test "a read gets the last version before its stamp" {
  var history = held_at(5)
  history.settle(commits: true)
  expect history.version_before(stamp(5)) == never_booked
  expect history.version_before(stamp(6)) == Version { stamp: stamp(5), booking: lesson("Art") }
}

test "finding a slot empty shuts out an earlier write, but not a later one" {
  var history = History()
  history.accept(stamp(5), find_empty)
  expect history.conflict(stamp(4), book_art) == :overtaken
  expect history.conflict(stamp(6), book_art) is none
}

test "the author breaks a tie between ticks" {
  var history = History()
  history.mark(Stamp { tick: 5, author: 1 })
  expect history.conflict(Stamp { tick: 5, author: 0 }, book_art) == :overtaken
  expect history.conflict(Stamp { tick: 5, author: 2 }, book_art) is none
}

test "a pending write holds up every write, and the reads that come after it" {
  history = held_at(5)
  expect history.conflict(stamp(each(4, 6)), book_art) == :held
  expect history.conflict(stamp(6), find_empty) == :held
  expect history.conflict(stamp(4), find_empty) is none
}

test "an aborted write frees the slot" {
  var history = held_at(5)
  history.settle(commits: false)
  expect newest(history) == never_booked
  expect history.conflict(stamp(6), book_art) is none
}

test "a slot that was booked and freed again has changed" {
  var history = held_at(5)
  history.settle(commits: true)
  history.accept(stamp(6), Access { seen: newest(history), write: :free })
  history.settle(commits: true)
  expect history.conflict(stamp(7), book_art) == :changed
}

// A search that went through the versions one by one would run out of time.
test "a slow clock's read is quick, however long the slot's history is" {
  count = 400_000
  var history = History()
  for tick in 1..=count {
    history.accept(stamp(tick), Access { seen: newest(history), write: :free })
    history.settle(commits: true)
  }

  for tick in 1..=count {
    expect history.version_before(stamp(tick)).stamp == stamp(tick - 1)
  }
}
