// Stories of jobs that get in each other's way, and of wrong clocks.
import server/scenarios { run_command }
import ../main { with_tool }
import ../samples { two_campuses }
import ./telling { ann_and_bob, expect_story, one_campus }

test "one of two rivals commits, on every seed" with scenarios {
  input =
    one_campus() + ann_and_bob + "10 ann book Maths Ada Hall mon-9\n10 bob book Art Ada Hall mon-9"
  with_tool(() => {
    expect run_command("play - --delay 5 --seed 2", input: input).stdout
      .contains("jobs: 1 committed")
    expect run_command("play - --delay 5 --runs 1000", input: input).stdout
      .starts_with("jobs: 1000 committed")
  })
}

test "one of two rivals with crossing parts commits, on each of 200 rough seeds" with scenarios {
  lines = """
    scheduler ann via north clock -40
    scheduler bob via south clock 40
    10 ann book Maths Ada Hall mon and book Art Ben Lab mon
    10 bob book Music Ben Hall mon and book Drama Ada Lab mon
    """

  stdout = """
    jobs: 200 committed, 48 aborted, 152 not submitted, 0 viewed, 0 unfinished
    messages: 28771 sent, 8620 lost, 4038 repeated
    crashes: 887
    audit: every rule held in 200 runs

    """

  expect_story(two_campuses + lines, stdout, "--loss 30 --repeat 20 --crash 5 --delay 4 --runs 200")
}

test "a slot that really changed aborts a job, which isn't tried again" with scenarios {
  lines = """
    scheduler ann via staff
    scheduler bob via south
    5 crash north
    10 ann book Maths Ada Hall mon-9
    20 bob book Art Ada Lab mon-9
    58 restart north
    80 ann book Maths Ada Hall mon-9
    """

  stdout = """
         5  north crashes
        26  bob: book Art Ada Lab mon-9: 22.bob committed
        58  north restarts
        66  ann: book Maths Ada Hall mon-9: 62.ann aborted, as Ada mon-9 has changed since it was read
        82  ann: book Maths Ada Hall mon-9: not submitted, as Ada mon-9 has Art

          mon-9
    Ada   Art
    Ben   .
    Hall  .
    Lab   Art

    jobs: 1 committed, 1 aborted, 1 not submitted, 0 viewed, 0 unfinished
    messages: 36 sent, 0 lost, 0 repeated
    crashes: 1
    audit: every rule held

    """

  expect_story(two_campuses + lines, stdout)
}

test "a slot that was changed and changed back has changed" with scenarios {
  lines = """
    scheduler ann via staff
    scheduler bob via south
    5 crash north
    10 ann book Maths Ada Hall mon-9
    20 bob book Art Ada Lab mon-9
    40 bob cancel Art Ada Lab mon-9
    58 restart north
    """

  stdout = """
         5  north crashes
        26  bob: book Art Ada Lab mon-9: 22.bob committed
        46  bob: cancel Art Ada Lab mon-9: 42.bob committed
        58  north restarts
        66  ann: book Maths Ada Hall mon-9: 62.ann aborted, as Ada mon-9 has changed since it was read

    The timetable is empty.

    jobs: 2 committed, 1 aborted, 0 not submitted, 0 viewed, 0 unfinished
    messages: 43 sent, 0 lost, 0 repeated
    crashes: 1
    audit: every rule held

    """

  expect_story(two_campuses + lines, stdout)
}

test "a trace gives the true reason for a refused try" with scenarios {
  (rival, reason) = each(
    ("9 bob book Biology Ben Hall mon", "Hall mon is held by another change"),
    ("12 bob view mon", "Ada mon was already used at a later timestamp"),
  )

  with_tool(() => {
    input = one_campus() + ann_and_bob + "10 ann book Art Ada Hall mon\n{rival}"
    stdout = run_command("play - --trace", input: input).stdout
    expect stdout.contains("12.ann aborted, as {reason}\n")
  })
}

test "a view doesn't abort a booking, whose first try shows only in a trace" with scenarios {
  input = one_campus() + ann_and_bob + "10 ann book Maths Ada Hall mon-9\n12 bob view mon-9"
  with_tool(() => {
    stdout = run_command("play -", input: input).stdout
    expect stdout.contains("jobs: 1 committed, 0 aborted, 0 not submitted, 1 viewed, 0 unfinished")
    expect stdout.count("ann: book") == 1 and not stdout.contains("12.ann")
    expect run_command("play - --trace", input: input).stdout
      .contains("12.ann aborted, as Ada mon-9 was already used at a later timestamp\n")
  })
}

test "a trace shows a retry being offered to its shards in turn" with scenarios {
  lines = """
    scheduler ann via staff
    scheduler bob via north
    10 ann book Maths Ada Hall mon
    12 bob view mon
    """

  stdout = """
        10  ann starts: book Maths Ada Hall mon
        11  ann -> staff: look at 1 slot as of 10.ann
        11  ann -> north: look at 1 slot as of 10.ann
        12  bob starts: view mon
        12  staff -> ann: 1 slot as of 10.ann
        12  north -> ann: 1 slot as of 10.ann
        13  bob -> staff: look at 1 slot as of 12.bob
        13  bob -> north: look at 1 slot as of 12.bob
        13  ann -> staff: submit 12.ann
        14  staff -> bob: 1 slot as of 12.bob
        14  north -> bob: 1 slot as of 12.bob
        14  bob: view mon: as of 12.bob, no lessons
        14  staff -> staff: prepare 12.ann
        14  staff -> north: prepare 12.ann
        15  staff -> staff: no to 12.ann, as Ada mon was already used at a later timestamp
        15  north -> staff: no to 12.ann, as Hall mon was already used at a later timestamp
        16  staff -> north: 12.ann aborted, as Ada mon was already used at a later timestamp
        16  staff -> ann: 12.ann aborted, as Ada mon was already used at a later timestamp
        17  ann -> staff: look at 1 slot as of 16.ann
        17  ann -> north: look at 1 slot as of 16.ann
        18  staff -> ann: 1 slot as of 16.ann
        18  north -> ann: 1 slot as of 16.ann
        19  ann -> staff: offer 28.ann
        20  staff -> north: offer 28.ann
        21  north -> staff: prepare 28.ann
        21  north -> north: prepare 28.ann
        22  staff -> north: yes to 28.ann
        22  north -> north: yes to 28.ann
        23  ann times out
        23  north -> staff: 28.ann committed
        23  north -> ann: 28.ann committed
        23  ann: book Maths Ada Hall mon: 28.ann committed
        24  ann -> north: submit 28.ann
        25  north -> ann: 28.ann committed

          mon
    Ada   Maths
    Hall  Maths

    jobs: 1 committed, 0 aborted, 0 not submitted, 1 viewed, 0 unfinished
    messages: 29 sent, 0 lost, 0 repeated
    crashes: 0
    audit: every rule held

    """

  expect_story(one_campus(teachers: "Ada", rooms: "Hall", node: "north") + lines, stdout, "--trace")
}

test "a view that comes after a change's votes waits for it" with scenarios {
  lines = """
    10 ann book Maths Ada Hall mon-9
    14 bob view mon-9
    """

  stdout = """
        16  ann: book Maths Ada Hall mon-9: 12.ann committed
        21  bob: view mon-9: as of 14.bob, Maths (Ada Hall mon-9)

          mon-9
    Ada   Maths
    Ben   .
    Hall  Maths
    Lab   .

    jobs: 1 committed, 0 aborted, 0 not submitted, 1 viewed, 0 unfinished
    messages: 17 sent, 0 lost, 0 repeated
    crashes: 0
    audit: every rule held

    """

  expect_story(one_campus() + ann_and_bob + lines, stdout)
}

test "a fast clock's view costs a later booking one more read" with scenarios {
  lines = """
    scheduler head via staff clock 3600
    scheduler bob via staff
    10 head view mon
    20 bob book Maths Ada Hall mon
    40 head view mon
    """

  stdout = """
        12  head: view mon: as of 3610.head, no lessons
        28  bob: book Maths Ada Hall mon: 3612.bob committed
        42  head: view mon: as of 3640.head, Maths (Ada Hall mon)

          mon
    Ada   Maths
    Ben   .
    Hall  Maths
    Lab   .

    jobs: 1 committed, 0 aborted, 0 not submitted, 2 viewed, 0 unfinished
    messages: 23 sent, 0 lost, 0 repeated
    crashes: 0
    audit: every rule held

    """

  expect_story(one_campus(node: "north") + lines, stdout)
}

test "a booking that follows a fast clock's waiting view commits after it" with scenarios {
  lines = """
    scheduler ann via staff
    scheduler bob via staff
    scheduler head via staff clock 3600
    10 ann book Maths Ada Hall mon
    14 head view mon
    17 bob book Art Ben Lab mon
    """

  stdout = """
        16  ann: book Maths Ada Hall mon: 12.ann committed
        21  head: view mon: as of 3614.head, Maths (Ada Hall mon)
        25  bob: book Art Ben Lab mon: 3616.bob committed

          mon
    Ada   Maths
    Ben   Art
    Hall  Maths
    Lab   Art

    jobs: 2 committed, 0 aborted, 0 not submitted, 1 viewed, 0 unfinished
    messages: 32 sent, 0 lost, 0 repeated
    crashes: 0
    audit: every rule held

    """

  expect_story(one_campus(node: "north") + lines, stdout)
}
