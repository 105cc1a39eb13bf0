// Whole runs in which names repeat, compared with a plain list of lessons. The list keeps each
// lesson's teacher and room together, and knows nothing of what the slots hold.
import random
import ./audit
import ./moves { Move, Place }
import ./scenario { Faults, Scenario }
import ./scheduler { Report }
import ./script
import ./simulation
import ./timetable { Slot, Stamp }
import ./wording { Names }

data Entry { name: Text, place: Place }

type Model { entries: List<Entry> = [] }

fn Model.entry_in(self, slot: Slot) -> Entry? {
  @entries.first_where(entry => entry.place.teacher == slot or entry.place.room == slot)
}

// Why a move can't be made, or none if it can.
fn Model.objection(self, move: Move) -> Text? {
  if move.from is some(from) {
    for slot in [from.teacher, from.room] {
      entry = @entry_in(slot) else return "{slot.resource} {slot.period} is empty"
      if entry.name != move.lesson { return "{slot.resource} {slot.period} has {entry.name}" }
    }

    if not @entries.any(entry => entry.place == from) {
      return "{from.room.resource} {from.room.period} has another {move.lesson}"
    }
  }

  to = try move.to
  for slot in [to.teacher, to.room] {
    if @entry_in(slot) is some(entry) and move.from != entry.place {
      return "{slot.resource} {slot.period} has {entry.name}"
    }
  }

  none
}

fn Model.make(edit self, move: Move) {
  @entries.retain(entry => move.from != entry.place)
  if move.to is some(place) { @entries.push(Entry { name: move.lesson, place }) }
}

// The teachers come first in these schools, so they give a view its order.
fn Model.sight(self, slots: [Slot]) -> Text {
  seen = slots.filter_map(slot => {
    entry = try @entries.first_where(entry => entry.place.teacher == slot)
    "{entry.name} ({slot.resource} {entry.place.room.resource} {slot.period})"
  })

  if seen.is_empty() { "no lessons" } else { seen.join(", ") }
}

fn any_word(edit rng: random.Rng, words: Str) -> Text {
  rng.choice(words.words().list()) else panic("there are words")
}

fn any_place(edit rng: random.Rng) -> Text {
  ["Ada Ben Cy", "Hall Lab Studio", "mon mon tue"].map(words => any_word(edit rng, words)).join(" ")
}

// Three schedulers work at once, in a small school where most lessons are Maths.
fn crowded_school(seed: u64) -> Scenario {
  var text = """
    node staff teachers Ada Ben Cy
    node north rooms Hall Lab
    node south rooms Studio
    scheduler ann via staff
    scheduler bob via north clock -20
    scheduler dee via south clock 20

    """

  var rng = random.stream(seed, 1)
  for turn in 0..150 {
    lesson = "{any_word(edit rng, "Maths Maths Maths Maths Art")} {any_place(edit rng)}"
    job = match rng.below(10) {
      0 => "view tue mon"
      1 => "cancel {lesson}"
      2..=3 => "book {lesson}"
      else => "move {lesson} to {any_place(edit rng)}"
    }

    text.add("{turn * 2} {any_word(edit rng, "ann bob dee")} {job}\n")
  }

  script.parse(text)
}

// A committed change counts at its own timestamp, and any other job at that of its reading.
fn moment_of(report: Report) -> Stamp {
  if report.ending is :decided(stamp, :committed) { stamp } else { report.reading.at }
}

// Checks what each scheduler was told, and the final timetable. Returns what they were told.
fn compare_run(seed: u64, faults: Faults) -> List<Text> {
  scenario = Scenario { ..crowded_school(seed), faults }
  names = Names(scenario)
  recording = simulation.run(scenario, seed, (_, _) => {})
  expect recording.unfinished_jobs() == 0

  var model = Model {}, lines = List<Text>()
  for report in recording.jobs.map(job => job.report).sorted_by(report => moment_of(report)) {
    line = names.event(:finished(report.reading.at.author, report))
    match report.reading.job {
      :view(slots) => expect line.cut_text(", ").1 == model.sight(slots)
      :moves(parts) => {
        move = parts[0]
        expect line.cut_text("not submitted, as ").1 == model.objection(move)
        if report.ending is :decided(_, :committed) { model.make(move) }
      }
    }

    lines.push(line)
  }

  verdict = audit.audit(scenario.resources, recording)
  expect verdict.violations == []
  for slot, booking in verdict.timetable {
    expect (booking is :free) == (model.entry_in(slot) is none)
  }

  lines
}

const rough = Faults { loss: 15, repeat: 15, crash: 2, delay: 3, until: 2000 }

test "each job takes or shows whole lessons, as a plain list does" (seed: u64, is_rough: Bool) {
  _ = compare_run(seed, if is_rough { rough } else { Faults {} })
}

test "the runs that are compared with the list have every kind of ending" {
  // Only about one run in ten has an aborted move.
  var lines = List<Text>()
  for seed in 1..=80 { lines.append(compare_run(u64(seed), rough)) }
  for (job, ending) in [
    ("move", "committed"),
    ("move", "aborted"),
    ("move", "has another Maths"),
    ("move", "has Maths"),
    ("cancel", "committed"),
    ("cancel", "has another Maths"),
    ("view", "mon), Maths"),
  ] {
    expect lines.any(line => line.contains(job) and line.contains(ending))
  }
}
