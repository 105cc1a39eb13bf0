import ./samples { school, view_at }
import ./scenario { Faults }

// A timeout is 5 ticks, and there are three nodes.
fn lull_at(now: Int) -> Lull {
  var lull = Lull(Scenario { ..school([view_at(10, 0)]), faults: Faults { until: 9_000_000 } })
  lull.advance_to(now)
  lull
}

fn deadline(at: Int) -> Deadlines { Map.of_pairs([(0, at)]) }

test "after 100,000 timeouts, asking is put off until the end of the faults or an earlier deadline" {
  var lull = lull_at(500_011)
  expect lull.next_alarm(500_010, 1, Map()) == 500_015
  expect lull.next_alarm(500_011, 1, Map()) == 9_000_000
  expect lull.next_alarm(500_011, 1, deadline(700_000)) == 700_000

  lull.note_ending(500_011)
  expect lull.next_alarm(500_011, 2, Map()) == 500_021
}

test "a lull ends the run only once there's nothing left to wait for" {
  expect not lull_at(8_999_999).ends_the_run(8_999_999, Map())

  var lull = lull_at(9_000_000)
  stretch: Size = each(1, 3)
  lull.note_stretch(stretch)
  last = 9_000_000 + 103 * 5 * stretch
  expect not lull.ends_the_run(last, Map()) and lull.ends_the_run(last + 1, Map())
  expect not lull.ends_the_run(last + 1, deadline(10_000_000))
}
