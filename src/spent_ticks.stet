// The ticks, ahead of her latest stamp, at which a scheduler read for jobs that she then dropped.
// She mustn't use one again, or she could take a late answer for a new one.
import ./timetable { Tick }

pub type SpentTicks {
  // For each spent tick, how many in a row are known to be spent, beginning with it.
  runs: Map<Tick, Size> = Map(),
}

pub fn SpentTicks.new() -> SpentTicks { SpentTicks {} }

pub fn SpentTicks.first_free(self, from: Tick) -> Tick {
  claim from <= result

  var tick = from
  while @runs.get(tick) is some(count) { tick += count }
  tick
}

// Spends the tick that `first_free(from)` gives.
pub fn SpentTicks.spend_first_free(edit self, from: Tick) {
  tick = @first_free(from)
  @runs[tick] = 1

  // Job after job may be dropped at one gate, and each searches from the same tick. This lets the
  // next search pass all of theirs in one step.
  @runs[from] = tick + 1 - from
}
