// Plays whole runs for the tests. Each is audited, and fails its test if it broke a rule.
import ./audit
import ./scenario { Scenario }
import ./simulation { Event, Finished, Recording }

pub fn play_watched(scenario: Scenario, seed: u64, watch: fn(Int, Event)) -> Recording {
  recording = simulation.run(scenario, seed, watch)
  expect audit.audit(scenario.resources, recording).violations == []
  recording
}

pub fn play(scenario: Scenario, seed: u64 = 1) -> Recording {
  play_watched(scenario, seed, (_, _) => {})
}

// The audit excuses a job that waits for a dead shard, and this doesn't.
pub fn play_to_the_end(scenario: Scenario, seed: u64 = 1) -> Recording {
  recording = play(scenario, seed)
  expect recording.unfinished_jobs() == 0
  recording
}

pub fn commit_count(jobs: [Finished]) -> Int {
  jobs.count(job => job.report.ending is :decided(_, :committed))
}
