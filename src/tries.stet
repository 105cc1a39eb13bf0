// What a job has learned from its refused tries, and how that shapes the next one.
import ./messages { Abort }
import ./timetable { Change }

// More than any two schedulers' clocks can differ by, so a longer lead would gain nothing.
const max_lead = 4_000_000_000_000

// One timeout is long enough for a retry to pass this many shards, which is all that one move has.
const shards_per_timeout = 4

// A job that has found a slot held this many times is taken to be in a crowd of rivals.
const crowded_after = 3

pub data Tries {
  // How far ahead she stamps a retry, so that reads made while it's on its way don't overtake it.
  // It doubles at each refusal, and so soon outruns any reader's clock. It's 0 for a first try.
  lead: Size = 0,
  // How many were refused for a held slot.
  times_held: Size = 0,
  // The last refused one. Each earlier one was read past, so it can hold nothing.
  last_abort: Abort? = none,
}

// `pace` is about how many ticks a try takes.
pub fn Tries.after(self, abort: Abort, pace: Size) -> Tries {
  Tries {
    lead: min(2 * max(@lead, pace), max_lead),
    times_held: @times_held + if abort.refusal.conflict is :held { 1 } else { 0 },
    last_abort: abort,
  }
}

// After a timeout, all of a retry's shards are asked at once. That's usually quicker, but a crowd
// could then share out the later shards forever. So there, it's given time to pass them all in
// turn.
pub fn Tries.stretch_for(self, change: Change) -> Size {
  if @times_held < crowded_after { 1 } else { change.shards().size.ceil_div(shards_per_timeout) }
}
