// Stories of a script's text: its line endings and its odd characters.
import server/scenarios { run_command }
import ../main { with_tool }
import ./telling { ann_and_bob, expect_bad_script, expect_story, one_campus }

test "a script whose lines end in CR alone is played, although it begins with a comment"
    with scenarios {
  lines = """
    10 ann book Maths Ada Hall mon-9 # first
    30 bob move Maths Ada Hall mon-9 to Ben Lab mon-9

    """

  stdout = """
        16  ann: book Maths Ada Hall mon-9: 12.ann committed
        36  bob: move Maths Ada Hall mon-9 to Ben Lab mon-9: 32.bob committed

          mon-9
    Ada   .
    Ben   Maths
    Hall  .
    Lab   Maths

    jobs: 2 committed, 0 aborted, 0 not submitted, 0 viewed, 0 unfinished
    messages: 22 sent, 0 lost, 0 repeated
    crashes: 0
    audit: every rule held

    """

  input = "# Monday\n" + one_campus() + ann_and_bob + lines
  expect_story(input.replace("\n", "\r"), stdout)
}

test "an error's line number counts LF, CR LF and a lone CR once each" with scenarios {
  input = "# Monday\rnode staff teachers Ada Ben\r\nnode rooms rooms Hall Lab\n"
    + "scheduler ann via staff\r\r\n10 ann book Maths Ada Gym mon-9\r"
  expect_bad_script(input, "lessons: line 6: there's no room called Gym\n")
}

test "no name in a script can send a control character to the terminal" with scenarios {
  lines = """
    node staff~ teachers Ada~
    node rooms~ rooms Hall~
    scheduler ann~ via staff~
    1 ann~ book Art~ Ada~ Hall~ mon~
    1 ann~ book Art~ Ada~ Hall~ mon~
    1 ann~ view mon~
    50 crash rooms~
    """

  control = each("\u{1b}", "\u{8}", "\u{9b}", "\u{202e}")
  input = lines.replace("~", control)
  with_tool(() => {
    expect run_command("play - --trace", input: input).stdout
      == run_command("play - --trace", input: lines).stdout.replace("~", "\u{fffd}")
  })
}

test "a byte order mark is skipped, and odd names and periods are printed in order" with scenarios {
  lines = """
    scheduler ann via staff
    10 ann book . Ada Hall Wed and book Art Ben Lab été
    30 ann book Music Ada Lab p2 and book Dra\u{1b}ma Ben Hall p10
    50 ann view p2 Wed p2
    """

  stdout = """
        16  ann: book . Ada Hall Wed and book Art Ben Lab été: 12.ann committed
        36  ann: book Music Ada Lab p2 and book Dra\u{fffd}ma Ben Hall p10: 32.ann committed
        52  ann: view p2 Wed: as of 50.ann, Music (Ada Lab p2), . (Ada Hall Wed)

          été  p10     p2     Wed
    Ada   .    .       Music  "."
    Ben   Art  Dra\u{fffd}ma  .      .
    Hall  .    Dra\u{fffd}ma  .      "."
    Lab   Art  .       Music  .

    jobs: 2 committed, 0 aborted, 0 not submitted, 1 viewed, 0 unfinished
    messages: 26 sent, 0 lost, 0 repeated
    crashes: 0
    audit: every rule held

    """

  expect_story("\u{feff}" + one_campus(node: "north") + lines, stdout)
}
