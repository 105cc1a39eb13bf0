// Puts a run into words, with the scenario's names in place of ids.
import unicode
import ./audit { Violation }
import ./job { Job, Report }
import ./messages { Envelope, Party }
import ./moves { Move, Obstacle, Place }
import ./scenario { Scenario }
import ./simulation { Event, Packet }
import ./timetable { Booking, Lesson, Outcome, Refusal, Slot, Stamp }

pub type Names { nodes: List<Text>, schedulers: List<Text> }

pub fn Names.new(scenario: Scenario) -> Names {
  Names { nodes: scenario.node_names, schedulers: scenario.desks.map(desk => desk.name) }
}

pub fn Names.event(self, event: Event) -> Text {
  match event {
    :started(id, job) => "{@schedulers[id]} starts: {job_text(job)}"
    :finished(id, report) => "{@schedulers[id]}: {@report(report)}"
    :delivered(packet) => @packet(packet)
    :lost(packet) => "{@packet(packet)} (lost)"
    :missed(packet) => "{@packet(packet)} (node is down)"
    :timed_out(party) => "{@party(party)} times out"
    :lost_patience(id) => "{@schedulers[id]} runs out of patience"
    :crashed(id) => "{@nodes[id]} crashes"
    :restarted(id) => "{@nodes[id]} restarts"
  }
}

pub fn Names.violation(self, violation: Violation) -> Text {
  match violation {
    :split_outcome(stamp) => "{@stamp(stamp)} was both committed and aborted"
    :wrong_read(stamp, slot) => "{@stamp(stamp)} read {slot_text(slot)} out of timestamp order"
    :double_booking(stamp, slot) => "{@stamp(stamp)} double-booked {slot_text(slot)}"
    :torn_lesson(stamp, lesson) => "{@stamp(stamp)} had only part of {lesson}"
    :lost_part(stamp, part) => "{@stamp(stamp)} committed without its part {part + 1}"
    :reused_id(stamp, lesson) => "{@stamp(stamp)} didn't book {lesson} as a lesson of its own"
    :half_move(stamp, lesson) => "{@stamp(stamp)} saw half of {lesson}"
    :missed_commit(stamp, slot) => "{@stamp(stamp)} missed an earlier commit in {slot_text(slot)}"
    :needless_abort(stamp, slot) =>
      "{@stamp(stamp)} was aborted, but {slot_text(slot)} hadn't changed"
    :stray_commit(stamp) => "{@stamp(stamp)} took effect, but its job didn't end with it"
    :wrong_disk(slot) => "the history of {slot_text(slot)} isn't the committed writes"
    :unfinished_jobs(count) => "{count.with_noun("job", "jobs")} never finished"
    :left_in_doubt(id) => "{@nodes[id]} was left in doubt"
  }
}

fn Names.stamp(self, stamp: Stamp) -> Text { "{stamp.tick}.{@schedulers[stamp.author]}" }

fn Names.party(self, party: Party) -> Str {
  match party {
    :node(id) => @nodes[id]
    :scheduler(id) => @schedulers[id]
  }
}

fn Names.report(self, report: Report) -> Text {
  ending = match report.ending {
    :viewed => "as of {@stamp(report.reading.at)}, {sight(report)}"
    :blocked(obstacle) => "not submitted, as {obstacle_text(report.reading.job, obstacle)}"
    :decided(stamp, outcome) => "{@stamp(stamp)} {outcome_text(outcome)}"
    :dropped => "dropped as too slow, with nothing changed"
  }

  "{job_text(report.reading.job)}: {ending}"
}

fn Names.packet(self, packet: Packet) -> Text {
  to = match packet.envelope {
    :to_node(id, _) => Party.node(id)
    :to_scheduler(id, _) => Party.scheduler(id)
  }

  "{@party(packet.from)} -> {@party(to)}: {@message(packet.envelope)}"
}

fn Names.message(self, envelope: Envelope) -> Text {
  match envelope {
    :to_node(_, :look(at, slots, _)) => "look at {slot_count(slots.size)} as of {@stamp(at)}"
    :to_node(_, :submit(change)) => "submit {@stamp(change.stamp)}"
    :to_node(_, :offer(change)) => "offer {@stamp(change.stamp)}"
    :to_node(_, :prepare(change, _)) => "prepare {@stamp(change.stamp)}"
    :to_node(_, :vote(stamp, _, :yes)) => "yes to {@stamp(stamp)}"
    :to_node(_, :vote(stamp, _, :no(refusal))) => "no to {@stamp(stamp)}, as {reason(refusal)}"
    :to_node(_, :decided(stamp, outcome)) | :to_scheduler(_, :decided(stamp, outcome)) => {
      "{@stamp(stamp)} {outcome_text(outcome)}"
    }
    :to_scheduler(_, :seen(snapshot)) => {
      "{slot_count(snapshot.versions.size)} as of {@stamp(snapshot.at)}"
    }
  }
}

fn slot_count(count: Int) -> Text { count.with_noun("slot", "slots") }

fn slot_text(slot: Slot) -> Text { "{slot.resource} {slot.period}" }

fn place_text(place: Place) -> Text { "{place.teacher.resource} {slot_text(place.room)}" }

fn reason(refusal: Refusal) -> Text { "{slot_text(refusal.slot)} {refusal.conflict.text}" }

fn obstacle_text(job: Job, obstacle: Obstacle) -> Text {
  text = "{slot_text(obstacle.slot)} {found(obstacle)}"
  if job is :moves([_]) { text } else { "{text} (part {obstacle.part + 1})" }
}

fn found(obstacle: Obstacle) -> Text {
  match (obstacle.snag, obstacle.found) {
    (:given_up_twice, _) => "is given up twice"
    (:wanted_twice, _) => "is wanted twice"
    (_, :free) => "is empty"
    (:namesake, :lesson(lesson)) => "has another {lesson.name}"
    (:contents, :lesson(lesson)) => "has {lesson.name}"
  }
}

fn outcome_text(outcome: Outcome) -> Text {
  match outcome {
    :committed => "committed"
    :aborted(refusal) => "aborted, as {reason(refusal)}"
  }
}

// A job, as a script would give it.
fn job_text(job: Job) -> Text {
  match job {
    :view(slots) => "view {Set.of(slots.map(slot => slot.period)).keys().join(" ")}"
    :moves(parts) => parts.map(move => move_text(move)).join(" and ")
  }
}

fn move_text(move: Move) -> Text {
  verb = if move.from is none { "book" } else if move.to is none { "cancel" } else { "move" }
  places = [move.from, move.to].filter_map(end => end.map(place => place_text(place)))
  "{verb} {move.lesson} {places.join(" to ")}"
}

// The lessons in a view, in the order of its slots, as in "Art (Ada Hall mon-9)".
fn sight(report: Report) -> Text {
  var lessons = Map<(Lesson, Text), List<Text>>()
  for slot in report.reading.job.slots() {
    if report.reading.versions[slot].booking is :lesson(lesson) {
      lessons.get_or_insert((lesson, slot.period), []).push(slot.resource)
    }
  }

  if lessons.is_empty() { return "no lessons" }
  lessons.map(((lesson, period), names) => "{lesson.name} ({names.join(" ")} {period})").join(", ")
}

// A row for each teacher and room, and a column for each period that has a lesson.
pub fn timetable_text(scenario: Scenario, timetable: Map<Slot, Booking>) -> Text {
  booked = timetable.filter((_, booking) => booking is :lesson(_))
  if booked.is_empty() { return "The timetable is empty.\n" }
  periods = Set.of(booked.map((slot, _) => slot.period))
    .keys()
    .sorted_by(period => (plain_letters(period), period))

  var rows: List<List<Text>> = [[""] + periods]
  for resource in scenario.resources {
    var row: List<Text> = [resource.name]
    for period in periods { row.push(cell(booked.get(resource.slot(period)) else :free)) }

    rows.push(row)
  }

  unicode.format_table(rows, [])
}

fn cell(booking: Booking) -> Text {
  free_mark = "."
  :lesson(lesson) = booking else return free_mark
  if lesson.name == free_mark { "\"{lesson.name}\"" } else { lesson.name }
}

// The word without its capitals and accents, for alphabetical order.
fn plain_letters(word: Str) -> List<Char> {
  unicode.nfd(unicode.fold_full(word))
    .char_list()
    .filter(c => unicode.category(c) is not :nonspacing_mark)
}
