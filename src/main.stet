// Exits with 1 if a run broke a rule, with 2 for a bad option or script, and with 3 if output was
// lost.
import cli
import io
import printf
import system
import ./audit { Verdict }
import ./scenario { Delay, Faults, Percent, Scenario, Ticks }
import ./script
import ./simulation { Event }
import ./summary { Summary }
import ./wording { Names }
import ./workload { Count, School }

// Simulates nodes that commit competing lesson changes, and audits the run.
data Options {
  seed: u64 = 1,     // the same seed gives the same run
  runs: Count = 1,   // try this many seeds in turn, and print only the totals
  trace: Bool,       // print every message and timeout
  loss: Percent?,    // the chance that a message is lost
  repeat: Percent?,  // the chance that a message arrives twice
  crash: Percent?,   // the chance that a node crashes, in each of its steps
  delay: Delay?,     // the longest that a message takes
  until: Ticks?,     // when losses, repeats, chance crashes and made-up jobs stop
  command: Command,
} where not trace or runs == 1, "--trace shows one run, so it can't go with --runs"

Options is cli.Cli {
  loss as "--loss PERCENT",
  repeat as "--repeat PERCENT",
  crash as "--crash PERCENT",
  delay as "--delay TICKS",
  until as "--until TICK",
  command as "COMMAND"
}

type Command =
  | play(script: cli.FileOrDash)  // play a script, by default with no faults but its own
  | random(School)  // make up a school and its jobs, by default with every kind of fault

// Where each run's scenario comes from.
type Source = scripted(Scenario) | made_up(School, Faults)

const random_faults = Faults { loss: 10, repeat: 10, crash: 1, delay: 5, until: 10_000 }

// By default, a script's faults last this many ticks past its last line.
const aftermath = 1000

type BadScript { message: Text }

fn Options.faults(self, defaults: Faults) -> Faults {
  Faults {
    loss: @loss else defaults.loss,
    repeat: @repeat else defaults.repeat,
    crash: @crash else defaults.crash,
    delay: @delay else defaults.delay,
    until: @until else defaults.until,
  }
}

fn read_script(file: cli.FileOrDash) -> Scenario {
  bytes = io.reader_or_stdin(file.path()).read_all() catch e { fail BadScript { message: "{e}" } }
  text = bytes.utf8() else fail BadScript { message: "the script isn't UTF-8" }
  script.parse(text) catch bad {
    fail BadScript { message: "line {bad.number}: {bad.problem}" }
  }
}

fn load(options: Options) -> Source {
  match options.command {
    :play(file) => {
      var scenario = read_script(file)
      scenario.faults = options.faults(Faults { until: scenario.last_cue() + aftermath })
      :scripted(scenario)
    }
    :random(school) => :made_up(school, options.faults(random_faults))
  }
}

fn Source.scenario(self, seed: u64) -> Scenario {
  match self {
    :scripted(scenario) => scenario
    :made_up(school, faults) => workload.scenario_for(school, faults, seed)
  }
}

// A script's names may have control characters, which a terminal would obey.
fn safe_line(text: Str) -> Text { printf.replace_control_chars(text) + "\n" }

fn is_headline(event: Event) -> Bool { event is :finished(_, _) | :crashed(_) | :restarted(_) }

// Returns whether the run kept every rule.
fn show_run(source: Source, options: Options, print: fn([u8]) fails io.Error) -> Bool {
  scenario = source.scenario(options.seed)
  names = Names(scenario)
  recording = simulation.run(scenario, options.seed, (at, event) => {
    if options.trace or (source is :scripted(_) and is_headline(event)) {
      print(safe_line("{"{at}".pad_start(6)}  {names.event(event)}"))
    }
  })

  verdict = audit.audit(scenario.resources, recording)
  if options.trace or source is :scripted(_) { print("\n") }
  print("{wording.timetable_text(scenario, verdict.timetable)}\n")

  var summary = Summary()
  summary.add(recording)
  print(summary.text())
  for id in recording.dead_nodes { print(safe_line("still down: {scenario.node_names[id]}")) }
  print(verdict_text(names, verdict))
  verdict.violations.is_empty()
}

// Stops at the first run that breaks a rule, and then returns false.
fn search(source: Source, options: Options, print: fn([u8]) fails io.Error) -> Bool {
  var summary = Summary()
  for index in 0..options.runs {
    seed = options.seed +% u64(index)
    scenario = source.scenario(seed)
    recording = simulation.run(scenario, seed, (_, _) => {})
    verdict = audit.audit(scenario.resources, recording)
    if not verdict.violations.is_empty() {
      print(verdict_text(Names(scenario), verdict))
      print("To replay it, put --seed {seed} --trace in place of --runs.\n")
      return false
    }

    summary.add(recording)
  }

  print("{summary.text()}audit: every rule held in {options.runs} runs\n")
  true
}

fn verdict_text(names: Names, verdict: Verdict) -> Text {
  if verdict.violations.is_empty() { return "audit: every rule held\n" }
  verdict.violations
    .map(violation => safe_line("audit: BROKEN: {names.violation(violation)}"))
    .join("")
}

// Returns the exit code.
fn simulate_all(source: Source, options: Options) -> u8 {
  var is_sound = false
  io.with_stdout(print => {
    is_sound = if options.runs == 1 {
      show_run(source, options, print)
    } else {
      search(source, options, print)
    }
  }) catch e {
    return io.report(3, "lessons: output was lost: {e}")
  }

  if is_sound { 0 } else { 1 }
}

fn main() -> u8 {
  options = cli.read<Options>("lessons") catch e { return cli.report(e) }
  source = load(options) catch bad {
    return io.report(2, "lessons: {system.unquoted_line(bad.message)}")
  }

  simulate_all(source, options)
}
