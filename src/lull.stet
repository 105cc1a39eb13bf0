// Limits how long a run goes on asking while no job ends, even though asking might yet help.
//
// A lull lasts from the last turning point: a cue, the end of the faults, or any job's ending.
// While a cue, the end of the faults or someone's deadline is still to come, a long lull puts
// everyone's asking off until then. Once none is, a long lull ends the run.
import ./scenario { Scenario }
import ./timetable { SchedulerId }

// After a lull of this many timeouts, asking is put off. Otherwise a network that almost never
// works would take days to play.
pub const stamina = 100_000

// The run is given up after a lull of this many timeouts, and one more for each node that a
// scheduler may have to try. If any timeout has been stretched, so is that wait.
const max_lull = 100

// When each scheduler's patience with her job runs out, if it has yet to.
pub type Deadlines = Map<SchedulerId, Int>

pub type Lull {
  timeout: Size,
  node_count: Size,
  // The ticks of the cues and of the end of the faults, if they're still to come. The next is last.
  upcoming: List<Int>,
  began_at: Int = 0,
  longest_stretch: Size = 1,
}

pub fn Lull.new(scenario: Scenario) -> Lull {
  ticks = scenario.cues.map(cue => Int(cue.at)) + [scenario.faults.until]
  Lull {
    timeout: scenario.faults.timeout(),
    node_count: scenario.node_names.size,
    upcoming: ticks.sorted().reversed(),
  }
}

// This must come before anything else that happens at `now`.
pub fn Lull.advance_to(edit self, now: Int) {
  while @upcoming.last() is some(at) and at <= now {
    @began_at = at
    @upcoming.pop()
  }
}

pub fn Lull.note_ending(edit self, now: Int) { @began_at = now }

pub fn Lull.note_stretch(edit self, stretch: Size) {
  @longest_stretch = max(@longest_stretch, stretch)
}

// When someone who starts waiting now is to ask again.
pub fn Lull.next_alarm(self, now: Int, stretch: Size, deadlines: Deadlines) -> Int {
  usual = now + stretch * @timeout
  if now - @began_at <= stamina * @timeout { return usual }
  to_come = deadlines.values() + @upcoming.last_items(1)
  max(usual, to_come.min() else usual)
}

pub fn Lull.ends_the_run(self, now: Int, deadlines: Deadlines) -> Bool {
  @upcoming.is_empty()
    and deadlines.is_empty()
    and now - @began_at > (max_lull + @node_count) * @timeout * @longest_stretch
}
