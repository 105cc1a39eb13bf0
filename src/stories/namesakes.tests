// Stories in which lessons share a name.
import server/scenarios
import ./telling { ann_and_bob, expect_story, one_campus }

const school = one_campus(teachers: "Ada Ben Cy", rooms: "Hall Lab Studio") + ann_and_bob

test "a move that starts from parts of two lessons is refused, and a view tells them apart"
    with scenarios {
  lines = """
    10 ann book Maths Ada Hall mon-9
    30 ann book Maths Ben Studio mon-9
    50 bob move Maths Ada Hall mon-9 to Ada Lab mon-9
    70 bob move Maths Ben Studio mon-9 to Ben Hall mon-9
    85 bob view mon-9
    90 ann move Maths Ada Hall mon-9 to Ada Hall tue-9
    110 bob view mon-9 tue-9
    """

  stdout = """
        16  ann: book Maths Ada Hall mon-9: 12.ann committed
        36  ann: book Maths Ben Studio mon-9: 32.ann committed
        56  bob: move Maths Ada Hall mon-9 to Ada Lab mon-9: 52.bob committed
        76  bob: move Maths Ben Studio mon-9 to Ben Hall mon-9: 72.bob committed
        87  bob: view mon-9: as of 85.bob, Maths (Ada Lab mon-9), Maths (Ben Hall mon-9)
        92  ann: move Maths Ada Hall mon-9 to Ada Hall tue-9: not submitted, as Hall mon-9 has another Maths
       112  bob: view mon-9 tue-9: as of 110.bob, Maths (Ada Lab mon-9), Maths (Ben Hall mon-9)

            mon-9
    Ada     Maths
    Ben     Maths
    Cy      .
    Hall    Maths
    Lab     Maths
    Studio  .

    jobs: 4 committed, 0 aborted, 1 not submitted, 2 viewed, 0 unfinished
    messages: 56 sent, 0 lost, 0 repeated
    crashes: 0
    audit: every rule held

    """

  expect_story(school + lines, stdout)
}

test "a cancel takes one whole lesson or nothing" with scenarios {
  lines = """
    10 ann book Maths Ada Hall mon-9
    30 ann book Maths Ben Lab mon-9
    50 bob cancel Maths Ada Lab mon-9
    70 bob cancel Maths Ben Lab mon-9
    90 ann view mon-9
    """

  stdout = """
        16  ann: book Maths Ada Hall mon-9: 12.ann committed
        36  ann: book Maths Ben Lab mon-9: 32.ann committed
        52  bob: cancel Maths Ada Lab mon-9: not submitted, as Lab mon-9 has another Maths
        76  bob: cancel Maths Ben Lab mon-9: 72.bob committed
        92  ann: view mon-9: as of 90.ann, Maths (Ada Hall mon-9)

            mon-9
    Ada     Maths
    Ben     .
    Cy      .
    Hall    Maths
    Lab     .
    Studio  .

    jobs: 3 committed, 0 aborted, 1 not submitted, 1 viewed, 0 unfinished
    messages: 41 sent, 0 lost, 0 repeated
    crashes: 0
    audit: every rule held

    """

  expect_story(school + lines, stdout)
}

test "a lesson stays itself when its teacher and then its room change" with scenarios {
  lines = """
    10 ann book Maths Ada Hall mon-9
    30 ann book Maths Ben Lab mon-9
    50 bob move Maths Ada Lab mon-9 to Ada Studio mon-9
    70 bob move Maths Ada Lab mon-9 to Cy Lab mon-9
    90 bob move Maths Ada Lab mon-9 to Ada Lab mon-9
    110 bob move Maths Ada Hall mon-9 to Cy Hall mon-9
    130 bob move Maths Cy Hall mon-9 to Cy Studio mon-9
    150 ann view mon-9
    """

  stdout = """
        16  ann: book Maths Ada Hall mon-9: 12.ann committed
        36  ann: book Maths Ben Lab mon-9: 32.ann committed
        52  bob: move Maths Ada Lab mon-9 to Ada Studio mon-9: not submitted, as Lab mon-9 has another Maths
        72  bob: move Maths Ada Lab mon-9 to Cy Lab mon-9: not submitted, as Lab mon-9 has another Maths
        92  bob: move Maths Ada Lab mon-9 to Ada Lab mon-9: not submitted, as Lab mon-9 has another Maths
       116  bob: move Maths Ada Hall mon-9 to Cy Hall mon-9: 112.bob committed
       136  bob: move Maths Cy Hall mon-9 to Cy Studio mon-9: 132.bob committed
       152  ann: view mon-9: as of 150.ann, Maths (Ben Lab mon-9), Maths (Cy Studio mon-9)

            mon-9
    Ada     .
    Ben     Maths
    Cy      Maths
    Hall    .
    Lab     Maths
    Studio  Maths

    jobs: 4 committed, 0 aborted, 3 not submitted, 1 viewed, 0 unfinished
    messages: 60 sent, 0 lost, 0 repeated
    crashes: 0
    audit: every rule held

    """

  expect_story(school + lines, stdout)
}

test "another lesson of the same name is reported before the destination, and only at the start"
    with scenarios {
  lines = """
    10 ann book Maths Ada Hall mon-9
    30 ann book Maths Ben Lab mon-9
    50 ann book Drama Cy Studio mon-9
    70 bob move Maths Ada Lab mon-9 to Ada Studio mon-9
    90 bob move Maths Ada Hall mon-9 to Ada Lab mon-9
    110 bob cancel Maths Ada Studio mon-9
    """

  stdout = """
        16  ann: book Maths Ada Hall mon-9: 12.ann committed
        36  ann: book Maths Ben Lab mon-9: 32.ann committed
        56  ann: book Drama Cy Studio mon-9: 52.ann committed
        72  bob: move Maths Ada Lab mon-9 to Ada Studio mon-9: not submitted, as Lab mon-9 has another Maths
        92  bob: move Maths Ada Hall mon-9 to Ada Lab mon-9: not submitted, as Lab mon-9 has Maths
       112  bob: cancel Maths Ada Studio mon-9: not submitted, as Studio mon-9 has Drama

            mon-9
    Ada     Maths
    Ben     Maths
    Cy      Drama
    Hall    Maths
    Lab     Maths
    Studio  Drama

    jobs: 3 committed, 0 aborted, 3 not submitted, 0 viewed, 0 unfinished
    messages: 45 sent, 0 lost, 0 repeated
    crashes: 0
    audit: every rule held

    """

  expect_story(school + lines, stdout)
}

test "lessons of the same name stay apart through crashes, and are listed in the order of their slots"
    with scenarios {
  lines = """
    node rooms rooms Hall Lab
    node staff teachers Ada Ben
    node office
    scheduler ann via office
    10 ann book Maths Ada Lab mon-9
    30 ann book Maths Ben Hall tue-9
    50 ann move Maths Ben Hall tue-9 to Ben Hall mon-9
    55 crash office
    80 crash rooms
    80 crash staff
    90 restart rooms
    90 restart staff
    90 restart office
    100 ann cancel Maths Ben Lab mon-9
    120 ann view mon-9
    """

  stdout = """
        16  ann: book Maths Ada Lab mon-9: 12.ann committed
        36  ann: book Maths Ben Hall tue-9: 32.ann committed
        55  office crashes
        61  ann: move Maths Ben Hall tue-9 to Ben Hall mon-9: 52.ann committed
        80  rooms crashes
        80  staff crashes
        90  rooms restarts
        90  staff restarts
        90  office restarts
       102  ann: cancel Maths Ben Lab mon-9: not submitted, as Lab mon-9 has another Maths
       122  ann: view mon-9: as of 120.ann, Maths (Hall Ben mon-9), Maths (Lab Ada mon-9)

          mon-9
    Hall  Maths
    Lab   Maths
    Ada   Maths
    Ben   Maths

    jobs: 3 committed, 0 aborted, 1 not submitted, 1 viewed, 0 unfinished
    messages: 52 sent, 0 lost, 0 repeated
    crashes: 3
    audit: every rule held

    """

  expect_story(lines, stdout)
}
