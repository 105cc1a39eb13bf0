// Reads a scenario from a script. README.md describes the lines.
import ./job { Job }
import ./moves { Move, Place }
import ./scenario {
  Action, ClockError, Cue, Desk, Kind, Patience, Resource, Scenario, Ticks, has_distinct_names,
  is_place, is_proper, is_proper_move, view_of,
}
import ./timetable { NodeId, SchedulerId, Slot }

pub data BadLine { number: Int, problem: Text }

type Problem { text: Text }

type Parser {
  scenario: Scenario = Scenario {},
  nodes: Map<Text, NodeId> = Map(),
  schedulers: Map<Text, SchedulerId> = Map(),
  resources: Map<Text, Resource> = Map(),
}
  claim every name, resource in @resources {
    resource.name == name and @scenario.resources.has(resource)
  }
  claim every resource in @scenario.resources { @resources.get(resource.name) == resource }
  claim has_proper_jobs(@scenario)

pub spec fn has_proper_jobs(scenario: Scenario) -> Bool {
  every cue in scenario.cues {
    if cue.action is :assign(_, job) { is_proper(scenario.resources, job) }
  }
}

pub fn parse(script: Str) -> Scenario {
  // A script can't give a room as a teacher, say, which the proofs about lessons rely on.
  claim if succeeds {
    has_distinct_names(result.resources) and has_proper_jobs(result)
  }

  var parser = Parser {}
  with_lf = script.replace("\r\n", "\n").replace("\r", "\n")
  for index, line in with_lf.lines() {
    (content, _comment) = line.cut('#')
    parser.add_line(content.words().list()) catch Problem(problem) {
      fail BadLine { number: index + 1, problem: problem.text }
    }
  }

  parser.scenario
}

fn Parser.add_line(edit self, words: [Str]) {
  first = words.first() else return
  if first is "node" | "scheduler" and not @scenario.cues.is_empty() {
    // A view takes in every teacher and room, so they must all be known by then.
    fail Problem { text: "nodes and schedulers must come before the first timed line" }
  }

  match words {
    ["node", name] => _ = @add_node(name)
    ["node", name, "teachers", _, ..] => @add_resources(@add_node(name), :teacher, words[3..])
    ["node", name, "rooms", _, ..] => @add_resources(@add_node(name), :room, words[3..])
    ["node", ..] => fail expected("node NAME [teachers NAME... | rooms NAME...]")
    ["scheduler", ..] => @add_scheduler(words[1..])
    ["and", ..] => @continue_job(words[1..])
    else => {
      number = first.to_int() else fail expected("node, scheduler or a tick")
      at = Ticks.of(number) else fail expected("a tick from 0 to 10^12")
      @scenario.cues.push(Cue { at, action: @action(words[1..]) })
    }
  }
}

fn expected(form: Str) -> Problem { Problem { text: "expected {form}" } }

fn taken(name: Str) -> Problem { Problem { text: "{name} is declared twice" } }

fn unknown(kind: Str, name: Str) -> Problem { Problem { text: "there's no {kind} called {name}" } }

fn Parser.add_node(edit self, name: Str) -> NodeId {
  id = @nodes.size
  if @nodes.put(name, id) is not none { fail taken(name) }
  @scenario.node_names.push(name)
  id
}

fn Parser.add_resources(edit self, node: NodeId, kind: Kind, names: [Str]) {
  proved require @scenario.cues.is_empty()

  for name in names {
    resource = Resource { name, kind, node }
    if @resources.has(name) { fail taken(name) }
    @resources[name] = resource
    @scenario.resources.push(resource)
  }
}

fn Parser.add_scheduler(edit self, words: [Str]) {
  form = "scheduler NAME via NODE [clock TICKS] [patience TICKS]"
  [name, "via", home, ..] = words else fail expected(form)
  (clock_word, after_clock) = cut_setting("clock", words[3..])
  (patience_word, rest) = cut_setting("patience", after_clock)
  if not rest.is_empty() { fail expected(form) }

  clock_error = clock_word.map(word => parse_clock_error(word)) else 0
  patience = patience_word.map(word => parse_patience(word))
  if @schedulers.put(name, @scenario.desks.size) is not none { fail taken(name) }
  @scenario.desks.push(Desk { name, home: @node(home), clock_error, patience })
}

// This setting's value, if the words begin with it, and the words that are left.
fn cut_setting(setting: Str, words: [Str]) -> (Str?, [Str]) {
  if words is [first, value, ..] and first == setting { (value, words[2..]) } else { (none, words) }
}

fn parse_clock_error(word: Str) -> ClockError {
  range = "a clock error from -10^12 to 10^12"
  number = word.to_int() else fail expected(range)
  ClockError.of(number) else fail expected(range)
}

fn parse_patience(word: Str) -> Patience {
  range = "a patience from 1 to 10^12"
  number = word.to_int() else fail expected(range)
  Patience.of(number) else fail expected(range)
}

fn Parser.action(self, words: [Str]) -> Action {
  match words {
    ["crash", name] => :crash(@node(name))
    ["restart", name] => :restart(@node(name))
    [name, _, _, ..] => {
      id = @schedulers.get(name) else fail unknown("scheduler", name)
      :assign(id, @job(words[1..]))
    }
    else => fail expected("crash NODE, restart NODE, or a scheduler and her job")
  }
}

fn Parser.job(self, words: [Str]) -> Job {
  claim if succeeds { is_proper(@scenario.resources, result) }

  match words {
    ["view", ..] => view_of(@scenario.resources, Set.of(words[1..].map(word => "{word}")).keys())
    ["book" | "move" | "cancel", ..] => :moves(@parts(words))
    else => fail expected("book, move, cancel or view")
  }
}

// Adds the parts on an `and` line to the job before it.
fn Parser.continue_job(edit self, words: [Str]) {
  some(Cue { at, action: :assign(id, :moves(earlier)) }) = @scenario.cues.pop()
    else fail Problem { text: "a line that begins with `and` must follow a book, move or cancel" }

  var parts = earlier
  parts.append(@parts(words))
  @scenario.cues.push(Cue { at, action: :assign(id, :moves(parts)) })
}

// `and` may be a name or a period too, so it joins two parts only where the first is complete.
fn Parser.parts(self, words: [Str]) -> List<Move> {
  claim if succeeds {
    every move in result { is_proper_move(@scenario.resources, move) }
  }

  var parts = List<Move>(), rest = words
  loop {
    size = if rest is ["move", ..] { 9 } else { 5 }
    if rest.get(size) != "and" { break }
    parts.push(@move(rest[..size]))
    rest = rest[size + 1..]
  }

  parts.push(@move(rest))
  parts
}

fn Parser.move(self, words: [Str]) -> Move {
  claim if succeeds { is_proper_move(@scenario.resources, result) }

  match words {
    ["book", lesson, _, _, _] => Move { lesson, from: none, to: @place(words[2..]) }
    ["cancel", lesson, _, _, _] => Move { lesson, from: @place(words[2..]), to: none }
    ["move", lesson, _, _, _, "to", _, _, _] => {
      Move { lesson, from: @place(words[2..5]), to: @place(words[6..]) }
    }
    ["book" | "cancel", ..] => fail expected("{words[0]} LESSON TEACHER ROOM PERIOD")
    ["move", ..] => fail expected("move LESSON TEACHER ROOM PERIOD to TEACHER ROOM PERIOD")
    else => fail expected("book, move or cancel after `and`")
  }
}

fn Parser.place(self, words: [Str]) -> Place {
  require words.size == 3
  claim if succeeds { is_place(@scenario.resources, result) }

  Place { teacher: @slot(:teacher, words[0], words[2]), room: @slot(:room, words[1], words[2]) }
}

fn Parser.slot(self, kind: Kind, name: Str, period: Str) -> Slot {
  resource = @resources.get(name) else fail unknown(kind.name, name)
  if resource.kind != kind { fail unknown(kind.name, name) }
  resource.slot(period)
}

fn Parser.node(self, name: Str) -> NodeId { @nodes.get(name) else fail unknown("node", name) }
