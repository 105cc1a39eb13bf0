import server/scenarios { CommandResult, run_command }
import ./moves { Place }
import ./samples { ada_in_hall, hall, lab, move_at, school, two_campuses }
import ./stories/telling { expect_story }
import ./timetable { Stamp }

const race: [u8] = embed "../examples/race.txt"
const swap_example: [u8] = embed "../examples/swap.txt"

pub fn with_tool(scene: fn()) {
  scenarios.run(main, autostart: false, () => {
    scenarios.write_file("race.txt", race)
    scene()
  })
}

test "the example script" with scenarios {
  stdout = """
        16  ann: book Art Ada Lab mon-9: 12.ann committed
        18  bob: book Biology Ben Lab mon-9: 12.bob aborted, as Lab mon-9 has changed since it was read
        36  ann: book Drama Ada Hall tue-9: 32.ann committed
        55  office crashes
        61  ann: move Drama Ada Hall tue-9 to Ada Studio wed-9: 52.ann committed
        67  bob: view tue-9 wed-9: as of 55.bob, Drama (Ada Studio wed-9)

            mon-9  wed-9
    Ada     Art    Drama
    Ben     .      .
    Hall    .      .
    Lab     Art    .
    Studio  .      Drama

    jobs: 3 committed, 1 aborted, 0 not submitted, 1 viewed, 0 unfinished
    messages: 77 sent, 0 lost, 0 repeated
    crashes: 1
    still down: office
    audit: every rule held

    """

  with_tool(() => {
    expect run_command("play race.txt") == CommandResult { stdout }
  })
}

test "a trace shows the faults, and its seed replays it" with scenarios {
  with_tool(() => {
    command = "play race.txt --trace --loss 30 --repeat 30 --crash 10 --delay 4 --seed"
    first = run_command("{command} 5")
    expect first.exit_code == 0 and first == run_command("{command} 5")
    expect first != run_command("{command} 6")
    for words in ["(lost)", "(node is down)", "times out", "restarts", "yes to", "prepare"] {
      expect first.stdout.contains(words)
    }
  })
}

test "moves that can't be made, and a job that waits for a dead shard" with scenarios {
  input = """
    node staff teachers Ada
    node rooms rooms Hall
    scheduler ann via staff
    0 ann cancel Art Ada Hall mon
    0 ann book Art Ada Hall mon
    0 ann book Biology Ada Hall mon
    0 ann cancel Art Ada Hall mon
    0 ann view mon
    50 crash rooms
    50 ann view mon
    """

  with_tool(() => {
    lines = run_command("play -", input: input).stdout
    expect lines.contains("ann: cancel Art Ada Hall mon: not submitted, as Ada mon is empty\n")
    expect lines.contains("ann: book Biology Ada Hall mon: not submitted, as Ada mon has Art\n")
    expect lines.contains(", no lessons\n") and lines.contains("The timetable is empty.\n")
    expect lines.contains("2 committed, 0 aborted, 2 not submitted, 1 viewed, 1 unfinished\n")
    expect lines.ends_with("still down: rooms\naudit: every rule held\n")
  })
}

test "a job waits for a shard that restarts at the last tick there is" with scenarios {
  input = head + "1 ann book Art Ada Hall mon\n4 crash rooms\n1000000000000 restart rooms"
  with_tool(() => {
    result = run_command("play -", input: input)
    expect result.exit_code == 0
    expect result.stdout.contains("ann: book Art Ada Hall mon: 3.ann committed\n")
  })
}

test "a made-up run replays from its seed" with scenarios {
  with_tool(() => {
    command = "random --campuses 1 --schedulers 2 --until 300 --trace --seed"
    first = run_command("{command} 5")
    expect first.exit_code == 0 and first.stdout.ends_with("audit: every rule held\n")
    expect first.stdout.contains("c1-rooms") and not first.stdout.contains("c2-rooms")
    expect first == run_command("{command} 5") and first != run_command("{command} 6")
  })
}

fn messages_sent(arguments: Str) -> Int {
  (_, some(rest)) = run_command(arguments).stdout.cut_text("messages: ") else panic("no totals")
  rest.cut(' ').0.to_int() else panic("no count")
}

test "many runs are the single runs of the seeds in turn" with scenarios {
  with_tool(() => {
    command = each("random --until 300", "play race.txt --loss 30")
    expect messages_sent("{command} --seed 7 --runs 2")
      == messages_sent("{command} --seed 7") + messages_sent("{command} --seed 8")
    expect run_command("{command} --runs 3").stdout.ends_with("audit: every rule held in 3 runs\n")
  })
}

test "the faults are by default as README.md gives them, and each option changes its own"
    with scenarios {
  with_tool(() => {
    rough = "play race.txt --loss 100"
    expect run_command(rough) == run_command("{rough} --until 1060")
    expect run_command("random")
      == run_command("random --loss 10 --repeat 10 --crash 1 --delay 5 --until 10000")

    usual = run_command("random --until 500").stdout
    for (option, total) in [
      ("loss", " 0 lost"),
      ("repeat", " 0 repeated"),
      ("crash", "crashes: 0"),
    ] {
      expect not usual.contains(total)
      expect run_command("random --until 500 --{option} 0").stdout.contains(total)
    }

    expect run_command("random --until 0").stdout.contains("messages: 0 sent")
    expect messages_sent("random --until 500 --delay 50") * 2 < messages_sent("random --until 500")
  })
}

test "bad input exits with 2" with scenarios {
  with_tool(() => {
    expect run_command("play x")
      == CommandResult { exit_code: 2, stderr: "lessons: \"x\": no such file or folder\n" }
    expect run_command("play -", input: "\n1 crash attic")
      == CommandResult { exit_code: 2, stderr: "lessons: line 2: there's no node called attic\n" }
    expect run_command("play race.txt --loss 101").exit_code == 2
    expect run_command("play race.txt --delay 0").exit_code == 2
    expect run_command("random --rooms 0").exit_code == 2
    expect run_command("random --parts 0").exit_code == 2
    expect run_command("random --parts 1001").exit_code == 2
    expect run_command("random --patience 0").exit_code == 2
    expect run_command("random --patience 1000000000001").exit_code == 2
    expect run_command("random --runs 2 --trace").exit_code == 2
  })
}

test "no name in a script can send a control character to the terminal" with scenarios {
  lines = """
    node staff~ teachers Ada~
    node rooms~ rooms Hall~
    scheduler ann~ via staff~
    1 ann~ book Art~ Ada~ Hall~ mon~
    1 ann~ book Art~ Ada~ Hall~ mon~
    1 ann~ view mon~
    50 crash rooms~
    """

  control = each("\u{1b}", "\u{8}", "\u{9b}", "\u{202e}")
  input = lines.replace("~", control)
  with_tool(() => {
    expect run_command("play - --trace", input: input).stdout
      == run_command("play - --trace", input: lines).stdout.replace("~", "\u{fffd}")
  })

  expect verdict_text(Names(script.parse(input)), Verdict { violations: [:left_in_doubt(0)] })
    == "audit: BROKEN: staff\u{fffd} was left in doubt\n"
}

test "a broken rule is reported" {
  names = Names(script.parse("node rooms\nscheduler ann via rooms"))
  verdict = Verdict {
    violations: [:split_outcome(Stamp { tick: 4, author: 0 }), :left_in_doubt(0)],
  }

  expect verdict_text(names, verdict)
    == "audit: BROKEN: 4.ann was both committed and aborted\naudit: BROKEN: rooms was left in doubt\n"
}

// No script can break a rule, so this plays a race in which bob gives a room as his teacher. The
// audit objects if he wins it.
fn main_with_a_bad_job() -> u8 {
  options = cli.read<Options>("lessons") catch e { return cli.report(e) }
  cues = [
    move_at(10, 0, "Art", none, ada_in_hall),
    move_at(14, 1, "Biology", none, Place { teacher: lab, room: hall }),
  ]

  simulate_all(:scripted(Scenario { ..school(cues), faults: Faults { delay: 9 } }), options)
}

test "a run that breaks a rule exits with 1, and a search names the first such seed"
    with scenarios {
  scenarios.run(main_with_a_bad_job, autostart: false, () => {
    runs = List.filled_by(12, seed => run_command("random --seed {seed}"))
    for run in runs {
      is_broken = run.stdout.contains("bob committed")
      expect run.exit_code == if is_broken { 1 } else { 0 }
      expect run.stdout.ends_with(
        if is_broken { ".bob had only part of Biology\n" } else { "audit: every rule held\n" }
      )
    }

    good = runs.find_where(run => run.exit_code == 0) else panic("bob always won")
    later = runs[good..].find_where(run => run.exit_code == 1) else panic("bob never won again")
    searched = run_command("random --seed {good} --runs 12")
    expect searched.exit_code == 1 and searched.stdout.starts_with("audit: BROKEN: ")
    expect searched.stdout.ends_with("put --seed {good + later} --trace in place of --runs.\n")
  })
}

const head = """
  node staff teachers Ada Ben Cy
  node rooms rooms Hall Lab Studio
  scheduler ann via staff
  scheduler bob via rooms

  """

test "a script whose lines end in CR alone is played, although it begins with a comment"
    with scenarios {
  lines = """
    # Monday
    node staff teachers Ada Ben
    node rooms rooms Hall Lab
    scheduler ann via staff
    scheduler bob via rooms
    10 ann book Maths Ada Hall mon-9 # first
    30 bob move Maths Ada Hall mon-9 to Ben Lab mon-9

    """

  stdout = """
        16  ann: book Maths Ada Hall mon-9: 12.ann committed
        36  bob: move Maths Ada Hall mon-9 to Ben Lab mon-9: 32.bob committed

          mon-9
    Ada   .
    Ben   Maths
    Hall  .
    Lab   Maths

    jobs: 2 committed, 0 aborted, 0 not submitted, 0 viewed, 0 unfinished
    messages: 22 sent, 0 lost, 0 repeated
    crashes: 0
    audit: every rule held

    """

  expect_story(lines.replace("\n", "\r"), stdout)
}

test "an error's line number counts LF, CR LF and a lone CR once each" with scenarios {
  input = "# Monday\rnode staff teachers Ada Ben\r\nnode rooms rooms Hall Lab\n"
    + "scheduler ann via staff\r\r\n10 ann book Maths Ada Gym mon-9\r"
  with_tool(() => {
    expect run_command("play -", input: input)
      == CommandResult { exit_code: 2, stderr: "lessons: line 6: there's no room called Gym\n" }
  })
}

test "made-up jobs have several parts only if that's asked for" with scenarios {
  stdout = """
    jobs: 651 committed, 18 aborted, 455 not submitted, 217 viewed, 0 unfinished
    messages: 30882 sent, 3051 lost, 2827 repeated
    crashes: 216
    audit: every rule held in 3 runs

    """

  with_tool(() => {
    expect run_command("random --runs 3") == CommandResult { stdout }
    expect run_command("random --runs 3 --parts 1") == CommandResult { stdout }
    expect run_command("random --until 1000 --trace --parts 2").stdout.contains(" and move ")
  })
}

test "the example of a swap" with scenarios {
  with_tool(() => {
    scenarios.write_file("swap.txt", swap_example)
    result = run_command("play swap.txt")
    expect result.exit_code == 0
    expect result.stdout.contains("55.bob, Art (Ben Hall mon-9), Maths (Ada Hall mon-10)\n")
  })
}

test "a job of several parts waits out an outage" with scenarios {
  lines = """
    node staff teachers Ada Ben
    node north rooms Hall Lab
    scheduler ann via staff
    10 ann book Maths Ada Hall mon and book Art Ben Lab mon
    13 crash north
    1000 restart north
    """

  stdout = """
        13  north crashes
      1000  north restarts
      1006  ann: book Maths Ada Hall mon and book Art Ben Lab mon: 12.ann committed

          mon
    Ada   Maths
    Ben   Art
    Hall  Maths
    Lab   Art

    jobs: 1 committed, 0 aborted, 0 not submitted, 0 viewed, 0 unfinished
    messages: 407 sent, 0 lost, 0 repeated
    crashes: 1
    audit: every rule held

    """

  expect_story(lines, stdout)
}

test "one stuck job doesn't hold up anyone else's" with scenarios {
  lines = """
    scheduler ann via staff
    scheduler bob via staff
    5 crash south
    10 ann book Maths Ada Lab mon
    1000 bob book Art Ben Hall p1
    2000 bob book Art Ben Hall p2
    3000 bob book Art Ben Hall p3
    """

  stdout = """
         5  south crashes
      1006  bob: book Art Ben Hall p1: 1002.bob committed
      2006  bob: book Art Ben Hall p2: 2002.bob committed
      3006  bob: book Art Ben Hall p3: 3002.bob committed

          p1   p2   p3
    Ada   .    .    .
    Ben   Art  Art  Art
    Hall  Art  Art  Art
    Lab   .    .    .

    jobs: 3 committed, 0 aborted, 0 not submitted, 0 viewed, 1 unfinished
    messages: 937 sent, 0 lost, 0 repeated
    crashes: 1
    still down: south
    audit: every rule held

    """

  expect_story(two_campuses + lines, stdout)
}
