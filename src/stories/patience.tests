// Stories of schedulers who have a patience.
import server/scenarios { run_command }
import ../main { with_tool }
import ../samples { two_campuses }
import ./telling { expect_bad_script, expect_story }

fn jobs_dropped(arguments: Str) -> Int {
  (_, some(rest)) = run_command(arguments).stdout.cut_text(" unfinished, ") else panic("no drops")
  rest.cut_text(" dropped\nmessages: ").0.to_int() else panic("no count")
}

test "a job that needs a dead campus is dropped, and her next one commits" with scenarios {
  lines = """
    scheduler ann via staff patience 18
    5 crash south
    10 ann book Maths Ada Lab mon-9
    11 ann book Art Ben Hall mon-9
    """

  stdout = """
         5  south crashes
        28  ann: book Maths Ada Lab mon-9: dropped as too slow, with nothing changed
        34  ann: book Art Ben Hall mon-9: 30.ann committed

          mon-9
    Ada   .
    Ben   Art
    Hall  Art
    Lab   .

    jobs: 1 committed, 0 aborted, 0 not submitted, 0 viewed, 0 unfinished, 1 dropped
    messages: 17 sent, 0 lost, 0 repeated
    crashes: 1
    still down: south
    audit: every rule held

    """

  expect_story(two_campuses + lines, stdout)
}

test "a view and a job of several parts are dropped, whatever her clock says" with scenarios {
  lines = """
    scheduler ann via staff clock 500 patience 12
    5 crash south
    10 ann view mon-9
    10 ann book Art Ben Hall mon-9 and book Maths Ada Lab mon-9
    10 ann book Art Ben Hall mon-9
    """

  stdout = """
         5  south crashes
        22  ann: view mon-9: dropped as too slow, with nothing changed
        34  ann: book Art Ben Hall mon-9 and book Maths Ada Lab mon-9: dropped as too slow, with nothing changed
        40  ann: book Art Ben Hall mon-9: 536.ann committed

          mon-9
    Ada   .
    Ben   Art
    Hall  Art
    Lab   .

    jobs: 1 committed, 0 aborted, 0 not submitted, 0 viewed, 0 unfinished, 2 dropped
    messages: 25 sent, 0 lost, 0 repeated
    crashes: 1
    still down: south
    audit: every rule held

    """

  expect_story(two_campuses + lines, stdout)
}

test "a queue of jobs is dropped in turn until their campus is back" with scenarios {
  lines = """
    scheduler ann via staff patience 1000
    5 crash south
    10 ann book Maths Ada Lab mon
    10 ann book Art Ben Lab mon
    10 ann book Music Ada Lab mon
    2500 restart south
    """

  stdout = """
         5  south crashes
      1010  ann: book Maths Ada Lab mon: dropped as too slow, with nothing changed
      2010  ann: book Art Ben Lab mon: dropped as too slow, with nothing changed
      2500  south restarts
      2506  ann: book Music Ada Lab mon: 2502.ann committed

          mon
    Ada   Music
    Ben   .
    Hall  .
    Lab   Music

    jobs: 1 committed, 0 aborted, 0 not submitted, 0 viewed, 0 unfinished, 2 dropped
    messages: 515 sent, 0 lost, 0 repeated
    crashes: 1
    audit: every rule held

    """

  expect_story(two_campuses + lines, stdout)
}

test "a dropped job can be entered again, and a scheduler with no patience waits" with scenarios {
  lines = """
    scheduler ann via staff patience 18
    scheduler bob via staff
    5 crash south
    10 ann book Maths Ada Lab mon-9
    10 bob book Art Ben Lab tue-9
    98 restart south
    200 ann book Maths Ada Lab mon-9
    """

  stdout = """
         5  south crashes
        28  ann: book Maths Ada Lab mon-9: dropped as too slow, with nothing changed
        98  south restarts
       106  bob: book Art Ben Lab tue-9: 102.bob committed
       206  ann: book Maths Ada Lab mon-9: 202.ann committed

          mon-9  tue-9
    Ada   Maths  .
    Ben   .      Art
    Hall  .      .
    Lab   Maths  Art

    jobs: 2 committed, 0 aborted, 0 not submitted, 0 viewed, 0 unfinished, 1 dropped
    messages: 46 sent, 0 lost, 0 repeated
    crashes: 1
    audit: every rule held

    """

  expect_story(two_campuses + lines, stdout)
}

test "a dropped job's refused try doesn't hold her next one up, although its shard has nobody to ask"
    with scenarios {
  // Bob's read has the lab refuse her first try. Staff has voted yes, and misses the outcome.
  // Her next job loses only the one timeout that her dead coordinator costs.
  lines = """
    node office
    scheduler ann via office patience 18
    scheduler bob via staff
    10 ann book Maths Ada Lab mon-9
    10 ann book Art Ada Hall mon-9
    12 bob cancel Art Ben Lab mon-9
    15 crash staff
    17 crash south
    17 crash office
    18 restart staff
    """

  with_tool(() => {
    result = run_command("play -", input: two_campuses + lines)
    expect result.exit_code == 0
    expect result.stdout.contains("""
          28  ann: book Maths Ada Lab mon-9: dropped as too slow, with nothing changed
          39  ann: book Art Ada Hall mon-9: 30.ann committed
      """)
  })
}

test "a job that ends within her patience isn't dropped" with scenarios {
  lines = """
    scheduler patience via staff patience 30
    5 crash south
    10 patience book Maths Ada Lab mon-9
    18 restart south
    """

  stdout = """
         5  south crashes
        18  south restarts
        26  patience: book Maths Ada Lab mon-9: 22.patience committed

          mon-9
    Ada   Maths
    Ben   .
    Hall  .
    Lab   Maths

    jobs: 1 committed, 0 aborted, 0 not submitted, 0 viewed, 0 unfinished
    messages: 13 sent, 0 lost, 0 repeated
    crashes: 1
    audit: every rule held

    """

  expect_story(two_campuses + lines, stdout)
}

test "an answer at the last tick of her patience is in time, and a later one is ignored"
    with scenarios {
  lines = """
    scheduler ann via staff patience 2
    scheduler bob via staff patience 1
    10 ann view mon-9
    20 bob view mon-9
    20 bob view mon-9
    """

  stdout = """
        12  ann: view mon-9: as of 10.ann, no lessons
        21  bob: view mon-9: dropped as too slow, with nothing changed
        22  bob: view mon-9: dropped as too slow, with nothing changed

    The timetable is empty.

    jobs: 0 committed, 0 aborted, 0 not submitted, 1 viewed, 0 unfinished, 2 dropped
    messages: 18 sent, 0 lost, 0 repeated
    crashes: 0
    audit: every rule held

    """

  expect_story(two_campuses + lines, stdout)
}

test "a run doesn't stop before her patience has run out" with scenarios {
  lines = """
    scheduler ann via staff patience 5002
    5 crash south
    10 ann book Maths Ada Lab mon-9
    10 ann book Art Ben Hall mon-9
    """

  stdout = """
         5  south crashes
      5012  ann: book Maths Ada Lab mon-9: dropped as too slow, with nothing changed
      5018  ann: book Art Ben Hall mon-9: 5014.ann committed

          mon-9
    Ada   .
    Ben   Art
    Hall  Art
    Lab   .

    jobs: 1 committed, 0 aborted, 0 not submitted, 0 viewed, 0 unfinished, 1 dropped
    messages: 1014 sent, 0 lost, 0 repeated
    crashes: 1
    still down: south
    audit: every rule held

    """

  expect_story(two_campuses + lines, stdout)
}

test "schedulers who run out of patience together go in the order that they were declared"
    with scenarios {
  lines = """
    scheduler ann via staff patience 10
    scheduler bob via staff patience 20
    5 crash south
    10 bob book Art Ben Lab tue-9
    20 ann book Maths Ada Lab mon-9
    """

  stdout = """
         5  south crashes
        30  ann: book Maths Ada Lab mon-9: dropped as too slow, with nothing changed
        30  bob: book Art Ben Lab tue-9: dropped as too slow, with nothing changed

    The timetable is empty.

    jobs: 0 committed, 0 aborted, 0 not submitted, 0 viewed, 0 unfinished, 2 dropped
    messages: 12 sent, 0 lost, 0 repeated
    crashes: 1
    still down: south
    audit: every rule held

    """

  expect_story(two_campuses + lines, stdout)
}

test "a job outlasts its patience while its change is undecided" with scenarios {
  lines = """
    scheduler ann via staff patience 18
    10 ann book Maths Ada Lab mon
    11 ann book Art Ben Hall mon
    12 crash south
    100 restart south
    """

  stdout = """
        12  south crashes
       100  south restarts
       106  ann: book Maths Ada Lab mon: 12.ann committed
       112  ann: book Art Ben Hall mon: 108.ann committed

          mon
    Ada   Maths
    Ben   Art
    Hall  Art
    Lab   Maths

    jobs: 2 committed, 0 aborted, 0 not submitted, 0 viewed, 0 unfinished
    messages: 82 sent, 0 lost, 0 repeated
    crashes: 1
    audit: every rule held

    """

  expect_story(two_campuses + lines, stdout)
}

test "a view is dropped on time in the longest outage, and a change outwaits it" with scenarios {
  lines = """
    scheduler ann via staff
    scheduler bob via staff patience 1000000000
    10 ann book Maths Ada Lab mon
    13 crash south
    20 bob view mon
    20 bob book Art Ben Hall mon
    1000000000000 restart south
    """

  stdout = """
        13  south crashes
    1000000020  bob: view mon: dropped as too slow, with nothing changed
    1000000026  bob: book Art Ben Hall mon: 1000000022.bob committed
    1000000000000  south restarts
    1000000000003  ann: book Maths Ada Lab mon: 12.ann committed

          mon
    Ada   Maths
    Ben   Art
    Hall  Art
    Lab   Maths

    jobs: 2 committed, 0 aborted, 0 not submitted, 0 viewed, 0 unfinished, 1 dropped
    messages: 10101 sent, 0 lost, 0 repeated
    crashes: 1
    audit: every rule held

    """

  expect_story(two_campuses + lines, stdout)
}

test "a patience can't come before a clock" with scenarios {
  lines = """
    scheduler ann via staff clock -5 patience 18
    scheduler bob via staff patience 18 clock -5
    10 ann view mon
    """

  stderr = "lessons: line 5: expected scheduler NAME via NODE [clock TICKS] [patience TICKS]\n"
  expect_bad_script(two_campuses + lines, stderr)
}

test "a patience of 0 is a bad script" with scenarios {
  lines = """
    scheduler ann via staff patience 1000000000000
    scheduler bob via staff patience 0
    10 ann book Maths Ada Lab mon-9
    """

  stderr = "lessons: line 5: expected a patience from 1 to 10^12\n"
  expect_bad_script(two_campuses + lines, stderr)
}

test "made-up jobs are dropped, and many runs add them up" with scenarios {
  with_tool(() => {
    command = "random --until 300 --patience 20"
    expect jobs_dropped("{command} --seed 7 --runs 2")
      == jobs_dropped("{command} --seed 7") + jobs_dropped("{command} --seed 8")
    expect run_command("{command} --trace").stdout.contains("  s4 runs out of patience\n")
  })
}

test "a patience that never runs out changes nothing" with scenarios {
  with_tool(() => {
    command = "random --until 1000 --trace --parts 3 --seed {each(1..=3)}"
    expect run_command("{command} --patience 1000000000000") == run_command(command)
  })
}
