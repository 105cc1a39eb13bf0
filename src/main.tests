// The command itself. What it makes of a script is tested in stories/, by subject.
import server/scenarios { CommandResult, run_command }
import ./moves { Place }
import ./samples { ada_in_hall, hall, lab, move_at, school }
import ./timetable { Stamp }

const readme: [u8] = embed "../README.md"
const first_example: [u8] = embed "../examples/first.txt"
const race: [u8] = embed "../examples/race.txt"
const swap_example: [u8] = embed "../examples/swap.txt"

pub fn with_tool(scene: fn()) {
  scenarios.run(main, autostart: false, () => {
    scenarios.write_file("race.txt", race)
    scene()
  })
}

// The text as README.md would show it, in a block of its own.
fn as_block(text: Str) -> Text {
  lines = text.lines().map(line => if line.is_empty() { Text("") } else { "    {line}" })
  "\n\n{lines.join("\n")}\n\n"
}

fn messages_sent(arguments: Str) -> Int {
  (_, some(rest)) = run_command(arguments).stdout.cut_text("messages: ") else panic("no totals")
  rest.cut(' ').0.to_int() else panic("no count")
}

// No script can break a rule, so this plays a race in which bob gives a room as his teacher. The
// audit objects if he wins it.
fn main_with_a_bad_job() -> u8 {
  options = cli.read<Options>("lessons") catch e { return cli.report(e) }
  cues = [
    move_at(10, 0, "Art", none, ada_in_hall),
    move_at(14, 1, "Biology", none, Place { teacher: lab, room: hall }),
  ]

  simulate_all(:scripted(Scenario { ..school(cues), faults: Faults { delay: 9 } }), options)
}

// The examples.

test "README.md shows the first example, and just what it prints" with scenarios {
  with_tool(() => {
    scenarios.write_file("first.txt", first_example)
    expect readme.contains(as_block(first_example.utf8_lossy()))
    expect readme.contains(as_block(run_command("play first.txt").stdout))
  })
}

test "the example of a race" with scenarios {
  stdout = """
        16  ann: book Art Ada Lab mon-9: 12.ann committed
        18  bob: book Biology Ben Lab mon-9: 12.bob aborted, as Lab mon-9 has changed since it was read
        36  ann: book Drama Ada Hall tue-9: 32.ann committed
        55  office crashes
        61  ann: move Drama Ada Hall tue-9 to Ada Studio wed-9: 52.ann committed
        67  bob: view tue-9 wed-9: as of 55.bob, Drama (Ada Studio wed-9)

            mon-9  wed-9
    Ada     Art    Drama
    Ben     .      .
    Hall    .      .
    Lab     Art    .
    Studio  .      Drama

    jobs: 3 committed, 1 aborted, 0 not submitted, 1 viewed, 0 unfinished
    messages: 77 sent, 0 lost, 0 repeated
    crashes: 1
    still down: office
    audit: every rule held

    """

  with_tool(() => {
    expect run_command("play race.txt") == CommandResult { stdout }
  })
}

test "the example of a swap" with scenarios {
  with_tool(() => {
    scenarios.write_file("swap.txt", swap_example)
    result = run_command("play swap.txt")
    expect result.exit_code == 0
    expect result.stdout.contains("55.bob, Art (Ben Hall mon-9), Maths (Ada Hall mon-10)\n")
  })
}

// Seeds.

test "a trace shows the faults, and its seed replays it" with scenarios {
  with_tool(() => {
    command = "play race.txt --trace --loss 30 --repeat 30 --crash 10 --delay 4 --seed"
    first = run_command("{command} 5")
    expect first.exit_code == 0 and first == run_command("{command} 5")
    expect first != run_command("{command} 6")
    for words in ["(lost)", "(node is down)", "times out", "restarts", "yes to", "prepare"] {
      expect first.stdout.contains(words)
    }
  })
}

test "a made-up run replays from its seed" with scenarios {
  with_tool(() => {
    command = "random --campuses 1 --schedulers 2 --until 300 --trace --seed"
    first = run_command("{command} 5")
    expect first.exit_code == 0 and first.stdout.ends_with("audit: every rule held\n")
    expect first.stdout.contains("c1-rooms") and not first.stdout.contains("c2-rooms")
    expect first == run_command("{command} 5") and first != run_command("{command} 6")
  })
}

test "many runs are the single runs of the seeds in turn" with scenarios {
  with_tool(() => {
    command = each("random --until 300", "play race.txt --loss 30")
    expect messages_sent("{command} --seed 7 --runs 2")
      == messages_sent("{command} --seed 7") + messages_sent("{command} --seed 8")
    expect run_command("{command} --runs 3").stdout.ends_with("audit: every rule held in 3 runs\n")
  })
}

// Any change to the nodes, the schedulers or the simulator's draws is likely to show here.
test "the first three seeds have the totals that they had" with scenarios {
  stdout = """
    jobs: 651 committed, 18 aborted, 455 not submitted, 217 viewed, 0 unfinished
    messages: 30882 sent, 3051 lost, 2827 repeated
    crashes: 216
    audit: every rule held in 3 runs

    """

  with_tool(() => {
    expect run_command("random --runs 3") == CommandResult { stdout }
  })
}

test "a seed with parts and a patience has the timetable that it had" with scenarios {
  stdout = """
                 p1   p2   p3   p4   p5
    c1-teacher1  L24  L13  L24  .    .
    c1-teacher2  L26  .    L4   .    .
    c1-teacher3  .    .    L24  .    L8
    c1-room1     L16  L13  .    .    .
    c1-room2     .    L21  .    .    L18
    c1-room3     .    .    L4   .    L8
    c2-teacher1  .    .    .    L25  .
    c2-teacher2  L16  .    .    L11  L18
    c2-teacher3  .    L21  .    .    .
    c2-room1     L24  .    .    L11  .
    c2-room2     L26  .    L24  .    .
    c2-room3     .    .    L24  L25  .

    jobs: 39 committed, 3 aborted, 15 not submitted, 5 viewed, 0 unfinished, 31 dropped
    messages: 2236 sent, 212 lost, 212 repeated
    crashes: 14
    audit: every rule held

    """

  with_tool(() => {
    expect run_command("random --seed 7 --parts 4 --patience 90 --until 2000")
      == CommandResult { stdout }
  })
}

// Options.

test "the faults are by default as README.md gives them, and each option changes its own"
    with scenarios {
  with_tool(() => {
    rough = "play race.txt --loss 100"
    expect run_command(rough) == run_command("{rough} --until 1060")
    expect run_command("random")
      == run_command("random --loss 10 --repeat 10 --crash 1 --delay 5 --until 10000")

    usual = run_command("random --until 500").stdout
    for (option, total) in [
      ("loss", " 0 lost"),
      ("repeat", " 0 repeated"),
      ("crash", "crashes: 0"),
    ] {
      expect not usual.contains(total)
      expect run_command("random --until 500 --{option} 0").stdout.contains(total)
    }

    expect run_command("random --until 0").stdout.contains("messages: 0 sent")
    expect messages_sent("random --until 500 --delay 50") * 2 < messages_sent("random --until 500")
  })
}

test "a trace can't be of several runs" with scenarios {
  with_tool(() => {
    result = run_command("random --trace --runs 2")
    expect result.exit_code == 2 and result.stdout == "" and result.stderr.contains("--trace")
  })
}

// Exit codes, and what the audit prints.

test "bad input exits with 2" with scenarios {
  with_tool(() => {
    expect run_command("play x")
      == CommandResult { exit_code: 2, stderr: "lessons: \"x\": no such file or folder\n" }
    expect run_command("play -", input: "\n1 crash attic")
      == CommandResult { exit_code: 2, stderr: "lessons: line 2: there's no node called attic\n" }
    expect run_command("play race.txt --loss 101").exit_code == 2
    expect run_command("play race.txt --delay 0").exit_code == 2
    expect run_command("random --rooms 0").exit_code == 2
    expect run_command("random --parts 0").exit_code == 2
    expect run_command("random --parts 1001").exit_code == 2
    expect run_command("random --patience 0").exit_code == 2
    expect run_command("random --patience 1000000000001").exit_code == 2
    expect run_command("random --runs 2 --trace").exit_code == 2
  })
}

test "a broken rule is reported" {
  names = Names(script.parse("node rooms\nscheduler ann via rooms"))
  verdict = Verdict {
    violations: [:split_outcome(Stamp { tick: 4, author: 0 }), :left_in_doubt(0)],
  }

  expect verdict_text(names, verdict)
    == "audit: BROKEN: 4.ann was both committed and aborted\naudit: BROKEN: rooms was left in doubt\n"
}

test "a broken rule's report has no control character from a name" {
  control = each("\u{1b}", "\u{8}", "\u{9b}", "\u{202e}")
  names = Names(script.parse("node staff{control}"))
  expect verdict_text(names, Verdict { violations: [:left_in_doubt(0)] })
    == "audit: BROKEN: staff\u{fffd} was left in doubt\n"
}

test "a run that breaks a rule exits with 1, and a search names the first such seed"
    with scenarios {
  scenarios.run(main_with_a_bad_job, autostart: false, () => {
    runs = List.filled_by(12, seed => run_command("random --seed {seed}"))
    for run in runs {
      is_broken = run.stdout.contains("bob committed")
      expect run.exit_code == if is_broken { 1 } else { 0 }
      expect run.stdout.ends_with(
        if is_broken { ".bob had only part of Biology\n" } else { "audit: every rule held\n" }
      )
    }

    good = runs.find_where(run => run.exit_code == 0) else panic("bob always won")
    later = runs[good..].find_where(run => run.exit_code == 1) else panic("bob never won again")
    searched = run_command("random --seed {good} --runs 12")
    expect searched.exit_code == 1 and searched.stdout.starts_with("audit: BROKEN: ")
    expect searched.stdout.ends_with("put --seed {good + later} --trace in place of --runs.\n")
  })
}
