// Whole runs in which names repeat, compared with a plain list of lessons. The list keeps each
// lesson's teacher and room together, and knows nothing of what the slots hold.
import random
import ./audit
import ./job { Job, Report }
import ./moves { Move, Place }
import ./playing { play_to_the_end }
import ./samples { ShortPatience }
import ./scenario { Cue, Faults, Scenario, view_of }
import ./script
import ./timetable { Slot, Stamp }
import ./wording { Names }

data Entry { name: Text, place: Place }

type Model { entries: List<Entry> = [] }

fn Model.entry_in(self, slot: Slot) -> Entry? {
  @entries.first_where(entry => entry.place.teacher == slot or entry.place.room == slot)
}

// Why a job can't be done, or none if it can.
fn Model.objection(self, parts: [Move]) -> Text? {
  var at_starts = List<Text>(), at_destinations = List<Text>()
  for index in 0..parts.size {
    label = if parts.size == 1 { "" } else { " (part {index + 1})" }
    if @bad_start(parts, index) is some(reason) { at_starts.push(reason + label) }
    if @bad_destination(parts, index) is some(reason) { at_destinations.push(reason + label) }
  }

  at_starts.first() else at_destinations.first()
}

fn has_slot(place: Place?, slot: Slot) -> Bool { place?.teacher == slot or place?.room == slot }

fn Model.bad_start(self, parts: [Move], index: Int) -> Text? {
  from = try parts[index].from
  for slot in [from.teacher, from.room] {
    name = "{slot.resource} {slot.period}"
    entry = @entry_in(slot) else return "{name} is empty"
    if entry.name != parts[index].lesson { return "{name} has {entry.name}" }
    if slot == from.room and entry.place != from { return "{name} has another {entry.name}" }
    if parts[..index].any(other => has_slot(other.from, slot)) { return "{name} is given up twice" }
  }

  none
}

fn Model.bad_destination(self, parts: [Move], index: Int) -> Text? {
  to = try parts[index].to
  for slot in [to.teacher, to.room] {
    name = "{slot.resource} {slot.period}"
    if @entry_in(slot) is some(entry) and not parts.any(move => move.from == entry.place) {
      return "{name} has {entry.name}"
    }

    if parts[..index].any(other => has_slot(other.to, slot)) { return "{name} is wanted twice" }
  }

  none
}

fn Model.make(edit self, parts: [Move]) {
  @entries.retain(entry => parts.all(move => move.from != entry.place))
  for move in parts {
    if move.to is some(place) { @entries.push(Entry { name: move.lesson, place }) }
  }
}

// The teachers come first in these schools, so they give a view its order.
fn Model.sight(self, slots: [Slot]) -> Text {
  seen = slots.filter_map(slot => {
    entry = try @entries.first_where(entry => entry.place.teacher == slot)
    "{entry.name} ({slot.resource} {entry.place.room.resource} {slot.period})"
  })

  if seen.is_empty() { "no lessons" } else { seen.join(", ") }
}

fn any_word(edit rng: random.Rng, words: Str) -> Text {
  rng.choice(words.words().list()) else panic("there are words")
}

fn any_place(edit rng: random.Rng) -> Text {
  ["Ada Ben Cy", "Hall Lab Studio", "mon mon tue"].map(words => any_word(edit rng, words)).join(" ")
}

const declarations = """
  node staff teachers Ada Ben Cy
  node north rooms Hall Lab
  node south rooms Studio
  scheduler ann via staff
  scheduler bob via north clock -20
  scheduler dee via south clock 20

  """

// Three schedulers work at once, in a small school where most lessons are Maths.
fn crowded_school(seed: u64) -> Scenario {
  var text = copy declarations
  var rng = random.stream(seed, 1)
  for turn in 0..150 {
    lesson = "{any_word(edit rng, "Maths Maths Maths Maths Art")} {any_place(edit rng)}"
    job = match rng.below(10) {
      0 => "view tue mon"
      1 => "cancel {lesson}"
      2..=3 => "book {lesson}"
      else => "move {lesson} to {any_place(edit rng)}"
    }

    text.add("{turn * 2} {any_word(edit rng, "ann bob dee")} {job}\n")
  }

  script.parse(text)
}

fn place_in(scenario: Scenario, edit rng: random.Rng) -> Place {
  period = any_word(edit rng, "mon tue")
  Place {
    teacher: scenario.resources[rng.below(3)].slot(period),
    room: scenario.resources[3 + rng.below(3)].slot(period),
  }
}

// Up to four parts. Most start from one of these lessons, and many go to where another is.
fn any_parts(scenario: Scenario, entries: [Entry], edit rng: random.Rng) -> List<Move> {
  List.filled_by(rng.between(1, 4), _ => {
    stray = Entry {
      name: any_word(edit rng, "Maths Maths Art"),
      place: place_in(scenario, edit rng),
    }

    entry = rng.sample(entries + [stray], 1)[0]
    to = if rng.chance(0.5) and rng.choice(entries) is some(other) {
      other.place
    } else {
      stray.place
    }

    match rng.below(6) {
      0..=1 => Move { lesson: stray.name, from: none, to }
      2 => Move { lesson: entry.name, from: entry.place, to: none }
      else => Move { lesson: entry.name, from: entry.place, to }
    }
  })
}

// The same school, with jobs of several parts. Hardly any would be possible by chance, so most are
// drawn again until they fit what the earlier ones should have left.
fn school_with_parts(seed: u64) -> Scenario {
  var scenario = script.parse(declarations), rng = random.stream(seed, 1), forecast = Model {}
  view = view_of(scenario.resources, ["tue", "mon"])
  for turn in 0..50 {
    var parts = any_parts(scenario, forecast.entries, edit rng)
    while turn % 3 != 0 and (parts.size == 1 or forecast.objection(parts) is not none) {
      parts = any_parts(scenario, forecast.entries, edit rng)
    }

    if forecast.objection(parts) is none { forecast.make(parts) }

    // Two rivals do the job, with its parts in opposite orders, while the third looks on.
    for index, job in [Job.moves(parts), Job.moves(parts.reversed()), view] {
      scenario.cues.push(Cue {
        at: turn * 50 + rng.below(6),
        action: :assign((turn + index) % 3, job),
      })
    }
  }

  scenario
}

// A committed change counts at its own timestamp, and any other job at that of its reading.
fn moment_of(report: Report) -> Stamp {
  if report.ending is :decided(stamp, :committed) { stamp } else { report.reading.at }
}

// Checks what each scheduler was told, and the final timetable. Returns what they were told.
fn compare_run(school: Scenario, seed: u64, faults: Faults) -> List<Text> {
  scenario = Scenario { ..school, faults }
  names = Names(scenario)
  recording = play_to_the_end(scenario, seed)

  var model = Model {}, lines = List<Text>()
  for report in recording.jobs.map(job => job.report).sorted_by(report => moment_of(report)) {
    line = names.event(:finished(report.reading.at.author, report))
    match report.reading.job {
      _ if report.ending is :dropped =>
        expect line.ends_with(": dropped as too slow, with nothing changed")
      :view(slots) => expect line.cut_text(", ").1 == model.sight(slots)
      :moves(parts) => {
        expect line.cut_text("not submitted, as ").1 == model.objection(parts)
        expect (model.objection(parts) is none) == (model.objection(parts.reversed()) is none)
        if report.ending is :decided(_, :committed) { model.make(parts) }
      }
    }

    lines.push(line)
  }

  for slot, booking in audit.audit(scenario.resources, recording).timetable {
    expect (booking is :free) == (model.entry_in(slot) is none)
  }

  lines
}

const rough = Faults { loss: 15, repeat: 15, crash: 2, delay: 3, until: 2000 }

test "each job takes or shows whole lessons, as a plain list does" (seed: u64, is_rough: Bool) {
  _ = compare_run(crowded_school(seed), seed, if is_rough { rough } else { Faults {} })
}

test "a job of several parts takes whole lessons, as a plain list does" (
  seed: u64,
  is_rough: Bool,
) {
  _ = compare_run(school_with_parts(seed), seed, if is_rough { rough } else { Faults {} })
}

test "a dropped job leaves the list as it was" (
  seed: u64,
  is_rough: Bool,
  patiences: [ShortPatience?; 3],
) {
  var school = school_with_parts(seed)
  for id, patience in patiences { school.desks[id].patience = patience }
  _ = compare_run(school, seed, if is_rough { rough } else { Faults {} })
}

test "the runs that are compared with the list have every kind of ending" {
  // Only about one run in ten has an aborted move.
  var lines = List<Text>()
  for seed in 1..=80 {
    lines.append(compare_run(crowded_school(u64(seed)), u64(seed), rough))
  }

  for (job, ending) in [
    ("move", "committed"),
    ("move", "aborted"),
    ("move", "has another Maths"),
    ("move", "has Maths"),
    ("cancel", "committed"),
    ("cancel", "has another Maths"),
    ("view", "mon), Maths"),
  ] {
    expect lines.any(line => line.contains(job) and line.contains(ending))
  }
}

test "the jobs of several parts that are compared have every kind of ending" {
  var lines = List<Text>()
  for seed in 1..=40 {
    lines.append(compare_run(school_with_parts(u64(seed)), u64(seed), Faults {}))
  }

  for ending in [
    "committed",
    "aborted",
    "is empty (part 2)",
    "has Maths (part 3)",
    "has another Maths (part 2)",
    "is given up twice (part 4)",
    "is wanted twice (part 3)",
  ] {
    expect lines.any(line => line.count(" and ") >= 2 and line.contains(ending))
  }
}
