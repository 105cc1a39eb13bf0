// Stories of jobs that wait for a node, with no patience to drop them.
import server/scenarios { run_command }
import ../main { with_tool }
import ../samples { two_campuses }
import ./telling { ann_and_bob, expect_story, one_campus }

test "moves that can't be made, and a job that waits for a dead shard" with scenarios {
  lines = """
    scheduler ann via staff
    0 ann cancel Art Ada Hall mon
    0 ann book Art Ada Hall mon
    0 ann book Biology Ada Hall mon
    0 ann cancel Art Ada Hall mon
    0 ann view mon
    50 crash rooms
    50 ann view mon
    """

  with_tool(() => {
    input = one_campus(teachers: "Ada", rooms: "Hall") + lines
    stdout = run_command("play -", input: input).stdout
    expect stdout.contains("ann: cancel Art Ada Hall mon: not submitted, as Ada mon is empty\n")
    expect stdout.contains("ann: book Biology Ada Hall mon: not submitted, as Ada mon has Art\n")
    expect stdout.contains(", no lessons\n") and stdout.contains("The timetable is empty.\n")
    expect stdout.contains("2 committed, 0 aborted, 2 not submitted, 1 viewed, 1 unfinished\n")
    expect stdout.ends_with("still down: rooms\naudit: every rule held\n")
  })
}

test "a job of several parts waits out an outage" with scenarios {
  lines = """
    scheduler ann via staff
    10 ann book Maths Ada Hall mon and book Art Ben Lab mon
    13 crash north
    1000 restart north
    """

  stdout = """
        13  north crashes
      1000  north restarts
      1006  ann: book Maths Ada Hall mon and book Art Ben Lab mon: 12.ann committed

          mon
    Ada   Maths
    Ben   Art
    Hall  Maths
    Lab   Art

    jobs: 1 committed, 0 aborted, 0 not submitted, 0 viewed, 0 unfinished
    messages: 407 sent, 0 lost, 0 repeated
    crashes: 1
    audit: every rule held

    """

  expect_story(one_campus(node: "north") + lines, stdout)
}

test "a job waits for a shard that restarts at the last tick there is" with scenarios {
  input = one_campus()
    + ann_and_bob
    + "1 ann book Art Ada Hall mon\n4 crash rooms\n1000000000000 restart rooms"
  with_tool(() => {
    result = run_command("play -", input: input)
    expect result.exit_code == 0
    expect result.stdout.contains("ann: book Art Ada Hall mon: 3.ann committed\n")
  })
}

test "one stuck job doesn't hold up anyone else's" with scenarios {
  lines = """
    scheduler ann via staff
    scheduler bob via staff
    5 crash south
    10 ann book Maths Ada Lab mon
    1000 bob book Art Ben Hall p1
    2000 bob book Art Ben Hall p2
    3000 bob book Art Ben Hall p3
    """

  stdout = """
         5  south crashes
      1006  bob: book Art Ben Hall p1: 1002.bob committed
      2006  bob: book Art Ben Hall p2: 2002.bob committed
      3006  bob: book Art Ben Hall p3: 3002.bob committed

          p1   p2   p3
    Ada   .    .    .
    Ben   Art  Art  Art
    Hall  Art  Art  Art
    Lab   .    .    .

    jobs: 3 committed, 0 aborted, 0 not submitted, 0 viewed, 1 unfinished
    messages: 937 sent, 0 lost, 0 repeated
    crashes: 1
    still down: south
    audit: every rule held

    """

  expect_story(two_campuses + lines, stdout)
}
