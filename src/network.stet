// What the simulated network does to a message, and the agenda of all that's yet to happen.
import random
import ./scenario { Faults, Percent }

// No message arrives in fewer ticks than this.
pub const shortest_delay = 1

// A repeated message may take this many times the longest delay, so it can outlive its change.
const straggle = 20

pub fn happens(edit rng: random.Rng, chance: Percent) -> Bool { rng.below(100) < chance }

// When a message arrives, if it does, and when its second copy does.
pub data Fate { arrival: Int?, repeat: Int? }

pub fn fate(edit rng: random.Rng, faults: Faults, now: Int) -> Fate {
  is_faulty = now < faults.until
  is_lost = is_faulty and happens(edit rng, faults.loss)
  is_repeated = is_faulty and not is_lost and happens(edit rng, faults.repeat)
  Fate {
    arrival: if is_lost { none } else { now + rng.between(shortest_delay, faults.delay) },
    repeat: if is_repeated {
      now + rng.between(shortest_delay, faults.delay * straggle)
    } else {
      none
    },
  }
}

type Entry<T> { at: Int, rank: Size, order: Int, item: T }

// Items come out by their tick, then by their rank, and then in the order that they went in.
pub type Agenda<T> { entries: Heap<Entry<T>> = Heap(), added: Int = 0 }

pub fn Agenda.new<T>() -> Agenda<T> { Agenda {} }

pub fn Agenda.add(edit self, at: Int, take item: T, rank: Size = 0) {
  @entries.push(Entry { at, rank, order: @added, item }, (a, b) => a.is_before(b))
  @added += 1
}

pub fn Agenda.next(edit self) -> (Int, T)? {
  entry = try @entries.pop((a, b) => a.is_before(b))
  (entry.at, take entry.item)
}

fn Entry.is_before(self, other: Entry<T>) -> Bool {
  (@at, @rank, @order) < (other.at, other.rank, other.order)
}
