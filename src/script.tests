import ./samples { ada_in_hall, ben_in_lab, move_at, school, view_at }

const head = """
  node staff teachers Ada Ben
  node rooms rooms Hall Lab  # a comment
  node office

  scheduler ann via office
  scheduler bob via office

  """

test "each kind of line" {
  lines = """
    10 ann book Art Ada Hall mon-9
    20 bob move Art Ada Hall mon-9 to Ben Lab mon-9
    5 crash office
    25 restart office
    30 ann cancel Art Ben Lab mon-9
    40 bob view mon-9 mon-9
    """

  expect parse(head + lines) == school([
    move_at(10, 0, "Art", none, ada_in_hall),
    move_at(20, 1, "Art", ada_in_hall, ben_in_lab),
    Cue { at: 5, action: :crash(2) },
    Cue { at: 25, action: :restart(2) },
    move_at(30, 0, "Art", ben_in_lab, none),
    view_at(40, 1),
  ])
  expect parse(head + "scheduler cy via staff clock -40").desks[2]
    == Desk { name: "cy", home: 0, clock_error: -40 }
  expect parse("") == Scenario {}
}

test "a scheduler may have a patience, with or without a clock, and be called that" {
  patience = each(1, 1_000_000_000_000)
  (clock, clock_error) = each(("", 0), ("clock -40", -40))
  expect parse("node patience\nscheduler patience via patience {clock} patience {patience}").desks
    == [Desk { name: "patience", home: 0, clock_error, patience }]
}

test "a bad line is refused, with its number" {
  desk_form = "expected scheduler NAME via NODE [clock TICKS] [patience TICKS]"
  (line, problem) = each(
    ("node office", "office is declared twice"),
    ("node more rooms Ada", "Ada is declared twice"),
    ("node more rooms", "expected node NAME [teachers NAME... | rooms NAME...]"),
    ("scheduler ann via staff", "ann is declared twice"),
    ("scheduler cy via attic", "there's no node called attic"),
    ("scheduler cy", desk_form),
    ("scheduler cy via staff patience", desk_form),
    ("scheduler cy via staff patience 5 clock 5", desk_form),
    ("scheduler cy via staff patience 5 patience 5", desk_form),
    ("scheduler cy via staff patience 0", "expected a patience from 1 to 10^12"),
    ("scheduler cy via staff patience 1000000000001", "expected a patience from 1 to 10^12"),
    ("scheduler cy via staff clock 5 patience long", "expected a patience from 1 to 10^12"),
    ("scheduler cy via staff clock 1000000000001", "expected a clock error from -10^12 to 10^12"),
    ("soon crash office", "expected node, scheduler or a tick"),
    ("-1 crash office", "expected a tick from 0 to 10^12"),
    ("1 ann view", "expected crash NODE, restart NODE, or a scheduler and her job"),
    ("1 cy view mon-9", "there's no scheduler called cy"),
    ("1 ann swap Art", "expected book, move, cancel or view"),
    ("1 ann book Art Ada Hall", "expected book LESSON TEACHER ROOM PERIOD"),
    ("1 ann move Art", "expected move LESSON TEACHER ROOM PERIOD to TEACHER ROOM PERIOD"),
    ("1 ann book Art Hall Ada mon-9", "there's no teacher called Hall"),
    ("1 ann book Art Ada Gym mon-9", "there's no room called Gym"),
  )

  _ = parse(head + line) catch bad {
    expect bad == BadLine { number: 7, problem }
    return
  }

  panic("the line was accepted")
}

expect parse(head + "1 crash office\nnode late") fails BadLine { number: 8, .. }

test "each line may end in LF, CR LF or CR, whatever its neighbors end in" {
  lines = ["# Monday", "node staff teachers Ada  # a comment", "", "5 crash staff"]
  endings: List<Text> = List.filled_by(lines.size, _ => each("\n", "\r\n", "\r"))

  // A CR and then a blank line's LF would be one CR LF.
  if endings[1] == "\r" and endings[2] == "\n" { return }

  var text = ""
  for index, line in lines { text.add("{line}{endings[index]}") }
  expect parse(text) == parse(lines.join("\n"))
  expect parse(text + "oops") fails BadLine { number: 5, .. }
}

test "parts are joined on one line or several, across blank lines and comments" {
  joints: List<Text> = List.filled_by(2, _ => each(" ", "\n", "\r  ", " # and\n\n# more\r\n\t"))
  lines = "5 crash office\n10 ann move Art Ada Hall mon-9 to Ben Lab mon-9"
    + "{joints[0]}and cancel Drama Ben Lab mon-9{joints[1]}and book Art Ada Hall mon-9"
  job = Job.moves([
    Move { lesson: "Art", from: ada_in_hall, to: ben_in_lab },
    Move { lesson: "Drama", from: ben_in_lab, to: none },
    Move { lesson: "Art", from: none, to: ada_in_hall },
  ])

  expect parse(head + lines)
    == school([Cue { at: 5, action: :crash(2) }, Cue { at: 10, action: :assign(0, job) }])
}

test "`and` is still a good name or period" {
  declared = "node and teachers and\nnode rooms rooms book\nscheduler and via and\n"
  place = Place {
    teacher: Slot { node: 0, resource: "and", period: "and" },
    room: Slot { node: 1, resource: "book", period: "and" },
  }

  booking = Move { lesson: "and", from: none, to: place }
  expect parse(declared + "1 and book and and book and").cues[0].action
    == :assign(0, :moves([booking]))
  expect parse(declared + "1 and book and and book and and book and and book and").cues[0].action
    == :assign(0, :moves([booking, booking]))

  viewing = parse(head + "1 ann view mon and book Art Ada Hall and")
  expect viewing.cues[0].action
    == :assign(0, view_of(viewing.resources, ["mon", "and", "book", "Art", "Ada", "Hall"]))
}

fn bad_line(script: Str) -> BadLine? {
  _ = parse(script) catch bad { return bad }
  none
}

test "a bad part is refused with its own line's number, whatever follows it" {
  no_part = "expected book, move or cancel after `and`"
  (words, problem) = each(
    ("and", no_part),
    ("and book Art Ben Lab mon and", no_part),
    ("and and book Art Ben Lab mon", no_part),
    ("and view mon", no_part),
    ("and book Art Ben Lab", "expected book LESSON TEACHER ROOM PERIOD"),
    (
      "and cancel Art Ben Lab and book Art Ben Lab mon",
      "expected cancel LESSON TEACHER ROOM PERIOD",
    ),
    ("and move Art Ben Lab mon", "expected move LESSON TEACHER ROOM PERIOD to TEACHER ROOM PERIOD"),
    ("and book Art Ben Gym mon", "there's no room called Gym"),
  )

  (joint, number) = each((" ", 7), ("\n\n", 9))
  expect bad_line("{head}1 ann book Art Ada Hall mon{joint}{words}\nand book Art Ada Hall tue")
    == BadLine { number, problem }
}

test "an `and` line can follow only a book, move or cancel" {
  problem = "a line that begins with `and` must follow a book, move or cancel"
  booked = "1 ann book Art Ada Hall mon\n"
  before = each(
    "\n",
    "\nnode attic",
    "{booked}2 ann view mon",
    "{booked}2 crash office",
    "{booked}2 restart office",
  )

  expect bad_line("{head}{before}\nand book Art Ben Lab mon") == BadLine { number: 9, problem }
  expect bad_line("and book Art Ben Lab mon") == BadLine { number: 1, problem }
}
