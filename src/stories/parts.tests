// Stories of jobs that have several parts.
import server/scenarios { run_command }
import ../main { with_tool }
import ./telling { ann_and_bob, expect_bad_script, expect_story, one_campus }

const school = one_campus(teachers: "Ada Ben Cy")

test "a swap, a cancel and a booking are one change" with scenarios {
  lines = """
    10 ann book Maths Ada Hall mon-9 and book Art Ben Hall mon-10 and book Drama Cy Lab mon-9
    50 ann move Maths Ada Hall mon-9 to Ada Hall mon-10
       and move Art Ben Hall mon-10 to Ben Hall mon-9
       and cancel Drama Cy Lab mon-9 and book Music Cy Lab mon-9
    80 bob view mon-9 mon-10
    """

  stdout = """
        16  ann: book Maths Ada Hall mon-9 and book Art Ben Hall mon-10 and book Drama Cy Lab mon-9: 12.ann committed
        56  ann: move Maths Ada Hall mon-9 to Ada Hall mon-10 and move Art Ben Hall mon-10 to Ben Hall mon-9 and cancel Drama Cy Lab mon-9 and book Music Cy Lab mon-9: 52.ann committed
        82  bob: view mon-9 mon-10: as of 80.bob, Art (Ben Hall mon-9), Music (Cy Lab mon-9), Maths (Ada Hall mon-10)

          mon-10  mon-9
    Ada   Maths   .
    Ben   .       Art
    Cy    .       Music
    Hall  Maths   Art
    Lab   .       Music

    jobs: 2 committed, 0 aborted, 0 not submitted, 1 viewed, 0 unfinished
    messages: 26 sent, 0 lost, 0 repeated
    crashes: 0
    audit: every rule held

    """

  expect_story(school + ann_and_bob + lines, stdout)
}

test "a ring of rooms spans campuses, and lines with comments between them" with scenarios {
  lines = """
    node north-staff teachers Ada Ben
    node south-staff teachers Cy
    node north-rooms rooms Hall Lab
    node south-rooms rooms Gym
    scheduler ann via north-staff
    10 ann book Maths Ada Hall mon-9 and book Art Ben Lab mon-9
    30 ann book Drama Cy Gym mon-9
    50 ann move Maths Ada Hall mon-9 to Ada Lab mon-9  # a ring of three rooms
    and move Art Ben Lab mon-9 to Ben Gym mon-9

    # back to the north campus
    and move Drama Cy Gym mon-9 to Cy Hall mon-9
    80 ann book and Ada Hall and and book to Ben Lab and
    100 ann view mon-9 and
    """

  stdout = """
        16  ann: book Maths Ada Hall mon-9 and book Art Ben Lab mon-9: 12.ann committed
        36  ann: book Drama Cy Gym mon-9: 32.ann committed
        56  ann: move Maths Ada Hall mon-9 to Ada Lab mon-9 and move Art Ben Lab mon-9 to Ben Gym mon-9 and move Drama Cy Gym mon-9 to Cy Hall mon-9: 52.ann committed
        86  ann: book and Ada Hall and and book to Ben Lab and: 82.ann committed
       102  ann: view mon-9 and: as of 100.ann, Maths (Ada Lab mon-9), Art (Ben Gym mon-9), Drama (Cy Hall mon-9), and (Ada Hall and), to (Ben Lab and)

          and  mon-9
    Ada   and  Maths
    Ben   to   Art
    Cy    .    Drama
    Hall  and  Drama
    Lab   to   Maths
    Gym   .    Art

    jobs: 4 committed, 0 aborted, 0 not submitted, 1 viewed, 0 unfinished
    messages: 63 sent, 0 lost, 0 repeated
    crashes: 0
    audit: every rule held

    """

  expect_story(lines, stdout)
}

test "lessons of one name that are booked together stay apart" with scenarios {
  lines = """
    10 ann book Maths Ada Hall mon-9 and book Maths Ben Lab mon-9
    30 bob view mon-9
    50 bob cancel Maths Ada Lab mon-9
    70 bob cancel Maths Ada Lab mon-9 and cancel Maths Ben Hall mon-9
    90 ann move Maths Ada Hall mon-9 to Ada Lab mon-9 and move Maths Ben Lab mon-9 to Ben Hall mon-9
    110 bob view mon-9
    """

  stdout = """
        16  ann: book Maths Ada Hall mon-9 and book Maths Ben Lab mon-9: 12.ann committed
        32  bob: view mon-9: as of 30.bob, Maths (Ada Hall mon-9), Maths (Ben Lab mon-9)
        52  bob: cancel Maths Ada Lab mon-9: not submitted, as Lab mon-9 has another Maths
        72  bob: cancel Maths Ada Lab mon-9 and cancel Maths Ben Hall mon-9: not submitted, as Lab mon-9 has another Maths (part 1)
        96  ann: move Maths Ada Hall mon-9 to Ada Lab mon-9 and move Maths Ben Lab mon-9 to Ben Hall mon-9: 92.ann committed
       112  bob: view mon-9: as of 110.bob, Maths (Ada Lab mon-9), Maths (Ben Hall mon-9)

          mon-9
    Ada   Maths
    Ben   Maths
    Cy    .
    Hall  Maths
    Lab   Maths

    jobs: 2 committed, 0 aborted, 2 not submitted, 2 viewed, 0 unfinished
    messages: 38 sent, 0 lost, 0 repeated
    crashes: 0
    audit: every rule held

    """

  expect_story(school + ann_and_bob + lines, stdout)
}

test "a refusal names the first obstacle, and its part" with scenarios {
  lines = """
    10 ann book Maths Ada Hall mon-9 and book Art Ben Hall mon-10
    30 ann book Drama Cy Lab tue-9 and move Maths Ada Hall mon-9 to Ada Hall mon-10
    40 ann book Drama Cy Hall mon-9 and cancel Art Ben Lab mon-10
    50 ann book Drama Cy Lab tue-9 and move Drama Cy Lab tue-9 to Cy Lab tue-10
    60 ann cancel Maths Ada Hall mon-9 and move Maths Ada Hall mon-9 to Ada Hall tue-9
    70 ann cancel Maths Ada Hall mon-9 and book Drama Cy Hall mon-9 and book Music Ben Hall mon-9
    80 ann book Drama Ada Hall mon-9 and move Maths Ada Hall mon-9 to Ada Lab mon-9
    """

  stdout = """
        16  ann: book Maths Ada Hall mon-9 and book Art Ben Hall mon-10: 12.ann committed
        32  ann: book Drama Cy Lab tue-9 and move Maths Ada Hall mon-9 to Ada Hall mon-10: not submitted, as Hall mon-10 has Art (part 2)
        42  ann: book Drama Cy Hall mon-9 and cancel Art Ben Lab mon-10: not submitted, as Lab mon-10 is empty (part 2)
        52  ann: book Drama Cy Lab tue-9 and move Drama Cy Lab tue-9 to Cy Lab tue-10: not submitted, as Cy tue-9 is empty (part 2)
        62  ann: cancel Maths Ada Hall mon-9 and move Maths Ada Hall mon-9 to Ada Hall tue-9: not submitted, as Ada mon-9 is given up twice (part 2)
        72  ann: cancel Maths Ada Hall mon-9 and book Drama Cy Hall mon-9 and book Music Ben Hall mon-9: not submitted, as Hall mon-9 is wanted twice (part 3)
        82  ann: book Drama Ada Hall mon-9 and move Maths Ada Hall mon-9 to Ada Lab mon-9: not submitted, as Ada mon-9 is wanted twice (part 2)

          mon-10  mon-9
    Ada   .       Maths
    Ben   Art     .
    Cy    .       .
    Hall  Art     Maths
    Lab   .       .

    jobs: 1 committed, 0 aborted, 6 not submitted, 0 viewed, 0 unfinished
    messages: 35 sent, 0 lost, 0 repeated
    crashes: 0
    audit: every rule held

    """

  expect_story(school + ann_and_bob + lines, stdout)
}

test "nobody sees half a swap, although its coordinator dies" with scenarios {
  lines = """
    node office
    scheduler ann via office
    scheduler bob via rooms
    10 ann book Maths Ada Hall mon-9 and book Art Ben Hall mon-10
    50 ann move Maths Ada Hall mon-9 to Ada Hall mon-10 and move Art Ben Hall mon-10 to Ben Hall mon-9
    54 crash office
    55 bob view mon-9 mon-10
    """

  stdout = """
        16  ann: book Maths Ada Hall mon-9 and book Art Ben Hall mon-10: 12.ann committed
        54  office crashes
        61  ann: move Maths Ada Hall mon-9 to Ada Hall mon-10 and move Art Ben Hall mon-10 to Ben Hall mon-9: 52.ann committed
        67  bob: view mon-9 mon-10: as of 55.bob, Art (Ben Hall mon-9), Maths (Ada Hall mon-10)

          mon-10  mon-9
    Ada   Maths   .
    Ben   .       Art
    Cy    .       .
    Hall  Maths   Art
    Lab   .       .

    jobs: 2 committed, 0 aborted, 0 not submitted, 1 viewed, 0 unfinished
    messages: 39 sent, 0 lost, 0 repeated
    crashes: 1
    still down: office
    audit: every rule held

    """

  expect_story(school + lines, stdout)
}

test "a change to one part's slot aborts every part" with scenarios {
  lines = """
    node office
    scheduler ann via office
    scheduler bob via rooms
    10 ann book Maths Ada Hall mon-9 and book Art Ben Hall mon-10
    40 crash office
    49 bob book Drama Cy Lab mon-10
    50 ann move Maths Ada Hall mon-9 to Ada Hall mon-10 and move Art Ben Hall mon-10 to Ben Lab mon-10
    """

  stdout = """
        16  ann: book Maths Ada Hall mon-9 and book Art Ben Hall mon-10: 12.ann committed
        40  office crashes
        55  bob: book Drama Cy Lab mon-10: 51.bob committed
        61  ann: move Maths Ada Hall mon-9 to Ada Hall mon-10 and move Art Ben Hall mon-10 to Ben Lab mon-10: 52.ann aborted, as Lab mon-10 has changed since it was read

          mon-10  mon-9
    Ada   .       Maths
    Ben   Art     .
    Cy    Drama   .
    Hall  Art     Maths
    Lab   Drama   .

    jobs: 2 committed, 1 aborted, 0 not submitted, 0 viewed, 0 unfinished
    messages: 35 sent, 0 lost, 0 repeated
    crashes: 1
    still down: office
    audit: every rule held

    """

  expect_story(school + lines, stdout)
}

test "an `and` line can't follow a view" with scenarios {
  lines = """
    10 ann book Maths Ada Hall mon-9
    and book Art Ben Lab mon-9
    20 bob view mon-9
    and book Drama Cy Lab mon-10
    """

  stderr = "lessons: line 8: a line that begins with `and` must follow a book, move or cancel\n"
  expect_bad_script(school + ann_and_bob + lines, stderr)
}

test "a line can't end in a joining `and`" with scenarios {
  lines = """
    10 ann book Maths Ada Hall mon-9
    and book Art Ben Lab mon-9
    and book Drama Cy Lab mon-10 and
    and book Music Cy Lab mon-11
    """

  stderr = "lessons: line 7: expected book, move or cancel after `and`\n"
  expect_bad_script(school + ann_and_bob + lines, stderr)
}

test "made-up jobs have several parts only if that's asked for" with scenarios {
  with_tool(() => {
    expect run_command("random --runs 3 --parts 1") == run_command("random --runs 3")
    expect run_command("random --until 1000 --trace --parts 2").stdout.contains(" and move ")
  })
}
