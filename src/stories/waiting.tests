// Stories of jobs that wait at a live shard, behind a change that a dead one has left undecided.
import server/scenarios
import ../samples { two_campuses }
import ./telling { expect_story }

// The start of a script in which ann's booking holds Ada's Monday until south is back.
fn outage(cy_settings: Str = "") -> Text {
  two_campuses + """
    scheduler ann via staff
    scheduler bob via staff
    scheduler cy via staff {cy_settings}
    10 ann book Maths Ada Lab mon
    14 crash south
    200 restart south

    """
}

test "a view waits for an undecided change, while other work goes on" with scenarios {
  lines = """
    30 cy view mon tue
    100 bob book Art Ben Hall sat
    140 bob cancel Art Ben Hall sat
    """

  stdout = """
        14  south crashes
       106  bob: book Art Ben Hall sat: 102.bob committed
       146  bob: cancel Art Ben Hall sat: 142.bob committed
       200  south restarts
       207  cy: view mon tue: as of 30.cy, no lessons
       213  ann: book Maths Ada Lab mon: 218.ann committed

          mon
    Ada   Maths
    Ben   .
    Hall  .
    Lab   Maths

    jobs: 3 committed, 0 aborted, 0 not submitted, 1 viewed, 0 unfinished
    messages: 254 sent, 0 lost, 0 repeated
    crashes: 1
    audit: every rule held

    """

  expect_story(outage() + lines, stdout)
}

test "a job waits for an undecided change that holds its last part's slot" with scenarios {
  lines = """
    30 cy book Drama Ben Hall tue and book Drama Ada Hall mon
    100 bob book Art Ben Hall sat
    140 bob cancel Art Ben Hall sat
    """

  stdout = """
        14  south crashes
       106  bob: book Art Ben Hall sat: 102.bob committed
       146  bob: cancel Art Ben Hall sat: 142.bob committed
       200  south restarts
       206  ann: book Maths Ada Lab mon: 12.ann committed
       207  cy: book Drama Ben Hall tue and book Drama Ada Hall mon: not submitted, as Ada mon has Maths (part 2)

          mon
    Ada   Maths
    Ben   .
    Hall  .
    Lab   Maths

    jobs: 3 committed, 0 aborted, 1 not submitted, 0 viewed, 0 unfinished
    messages: 198 sent, 0 lost, 0 repeated
    crashes: 1
    audit: every rule held

    """

  expect_story(outage() + lines, stdout)
}

test "a view that waits for an undecided change is dropped, and her next job commits"
    with scenarios {
  lines = """
    30 cy view mon tue
    30 cy book Drama Ada Hall tue
    100 bob book Art Ben Hall sat
    140 bob cancel Art Ben Hall sat
    """

  stdout = """
        14  south crashes
        80  cy: view mon tue: dropped as too slow, with nothing changed
        86  cy: book Drama Ada Hall tue: 82.cy committed
       106  bob: book Art Ben Hall sat: 102.bob committed
       146  bob: cancel Art Ben Hall sat: 142.bob committed
       200  south restarts
       206  ann: book Maths Ada Lab mon: 12.ann committed

          mon    tue
    Ada   Maths  Drama
    Ben   .      .
    Hall  .      Drama
    Lab   Maths  .

    jobs: 4 committed, 0 aborted, 0 not submitted, 0 viewed, 0 unfinished, 1 dropped
    messages: 194 sent, 0 lost, 0 repeated
    crashes: 1
    audit: every rule held

    """

  expect_story(outage(cy_settings: "patience 50") + lines, stdout)
}

test "a view that has waited sees what was booked meanwhile, although her clock is fast"
    with scenarios {
  lines = """
    30 cy view mon tue
    100 bob book Art Ben Hall tue
    """

  stdout = """
        14  south crashes
       108  bob: book Art Ben Hall tue: 3632.bob committed
       200  south restarts
       209  cy: view mon tue: as of 3807.cy, Art (Ben Hall tue)
       215  ann: book Maths Ada Lab mon: 3818.ann committed

          mon    tue
    Ada   Maths  .
    Ben   .      Art
    Hall  .      Art
    Lab   Maths  .

    jobs: 2 committed, 0 aborted, 0 not submitted, 1 viewed, 0 unfinished
    messages: 257 sent, 0 lost, 0 repeated
    crashes: 1
    audit: every rule held

    """

  expect_story(outage(cy_settings: "clock 3600") + lines, stdout)
}

test "a job waits for an undecided change, while its other part's slots are taken" with scenarios {
  lines = """
    30 cy book Drama Ada Hall mon and book Drama Ben Hall tue
    100 bob book Art Ben Hall tue
    """

  stdout = """
        14  south crashes
       106  bob: book Art Ben Hall tue: 102.bob committed
       200  south restarts
       206  ann: book Maths Ada Lab mon: 12.ann committed
       209  cy: book Drama Ada Hall mon and book Drama Ben Hall tue: not submitted, as Ada mon has Maths (part 1)

          mon    tue
    Ada   Maths  .
    Ben   .      Art
    Hall  .      Art
    Lab   Maths  .

    jobs: 2 committed, 0 aborted, 1 not submitted, 0 viewed, 0 unfinished
    messages: 191 sent, 0 lost, 0 repeated
    crashes: 1
    audit: every rule held

    """

  expect_story(outage() + lines, stdout)
}
