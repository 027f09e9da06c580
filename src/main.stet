// The command line, the input files and the exit codes.
import cli
import error
import io
import sockets
import system
import time
import ./calculation { Calculation, CannotRun }
import ./itineraries { Itinerary }
import ./journal { Journal }
import ./ledger { Run }
import ./network { Network }
import ./night { Night, Percent, Policy }
import ./planner
import ./runner
import ./watch { Changed }

// There's one way to start a calculation, and to take a flight from the queue.
claim never uses Calculation.start except [runner.Runner.start_next]
claim never uses planner.Plan.take_next except [runner.Runner.start_next]

// Recalculates each flight's minimum fare with PROGRAM, and writes FOLDER/fares.csv. After a crash,
// run the same command again.
data Arguments {
  itineraries: cli.File,      // CSV with the columns itinerary, flights and revenue
  demand: cli.File,           // CSV with the columns itinerary and change
  folder: cli.File,           // where to keep the results from night to night
  deadline: Deadline,         // when to stop, as in 2027-01-10T06:00:00+01:00
  jobs: Positive = 1,         // how many flights to calculate at once
  stale_after: Positive = 3,  // attempt a group first once its figures are this many days old
  max_crashes: Positive = 3,  // set a flight aside after this many crashes
  withhold_up_to: Percent?,   // go without set-aside flights up to this share of a group's revenue
  retry_after: Pause = 30s,   // how long a flight waits after a crash
  timeout: Timeout?,          // count a calculation that takes longer as a crash
  input: List<cli.File>,      // another file, or a folder, that PROGRAM reads
  // attempt this flight's group first, in the order given, but stale groups before any that aren't
  first: List<Text>,
  program: cli.Setting,
  rest: cli.Rest,
}

Arguments is cli.Cli {
  folder as "--folder FOLDER"
  deadline as "--deadline TIME"
  stale_after as "--stale-after DAYS"
  withhold_up_to as "--withhold-up-to PERCENT"
  first as "--first FLIGHT"
  program as "PROGRAM"
  rest as "ARGUMENT"
}

type Positive = Int where it >= 1
type Pause = Duration where it >= 0s
type Timeout = Duration where it > 0s

type Deadline = Text
  where parse_deadline(it) is not none, "must be a time such as 2027-01-10T06:00:00Z"

table Failure | exit_code: u8 {
  refused     | 2  // Starting again won't help until something is mended.
  failed      | 3
}

data Refusal { message: Text }

// A file or a folder that the command line names couldn't be used.
data Unusable { cause: io.Error }

// A fault that may pass is no refusal, since nothing restarts the program after one of those.
fn failure_for(cause: system.FsError?) -> Failure {
  reason = cause else return :refused
  if reason.is_transient() or reason is :changed | :other { :failed } else { :refused }
}

// The run is the date as it's written, so it's the airline's own morning and not UTC's.
fn parse_deadline(text: Str) -> (Run, Moment)? {
  (try time.Date.parse(text.first_bytes(10)), try time.parse(text))
}

fn read_itineraries(arguments: Arguments) -> List<Itinerary> {
  var all = itineraries.parse(read_input(arguments.itineraries)) catch itineraries.Invalid(e) {
    fail Refusal { message: "{arguments.itineraries.text()}: {e.message}" }
  }

  itineraries.add_demand(edit all, read_input(arguments.demand)) catch itineraries.Invalid(e) {
    fail Refusal { message: "{arguments.demand.text()}: {e.message}" }
  }

  all
}

fn read_input(file: cli.File) -> Text {
  io.read_text(file.path()) catch cause { fail Unusable { cause } }
}

fn read_command(arguments: Arguments, run: Run, all: [Itinerary]) -> Calculation {
  inputs = arguments.input.map(file => file.path())
  Calculation.new(
    arguments.program.setting(),
    arguments.rest.settings(),
    inputs,
    run,
    all,
  ) catch io.Error(cause) {
    fail Unusable { cause }
  }
}

fn Arguments.policy(self) -> Policy {
  Policy {
    stale_after: @stale_after,
    max_crashes: @max_crashes,
    withhold_up_to: @withhold_up_to,
    first: @first,
  }
}

fn Arguments.options(self, deadline: Moment) -> runner.Options {
  runner.Options {
    report_file: "{@folder.path()}/fares.csv",
    deadline,
    max_jobs: @jobs,
    retry_after: @retry_after,
    timeout: @timeout else forever,
  }
}

// The folder is made last, since making it in an input would change that input.
fn prepare_folder(folder: Path, command: Calculation) {
  for input in command.files {
    if input.is_folder and io.is_within(folder, input.path) {
      fail Refusal { message: "{input.path.display()} is an input, and --folder can't be in it" }
    }
  }

  io.make_folders(folder)
}

fn refuse_report_as_input(report_file: Path, arguments: Arguments, command: Calculation) {
  command_files = command.files.map(file => file.path)
  for input in [arguments.itineraries.path(), arguments.demand.path()] + command_files {
    if io.is_same_file(input, report_file) {
      fail Refusal { message: "{input.display()} is an input, and the report would replace it" }
    }
  }
}

// The system releases the lock however this process ends, so it's never left stale.
fn lock_folder(arguments: Arguments) -> io.Lock {
  io.lock("{arguments.folder.path()}/", 0s) catch io.Error { reason: :busy, .. } {
    fail Refusal { message: "another run is using {arguments.folder.text()}" }
  }
}

fn refuse_superseded_run(run: Run, deadline: Moment, saved: Journal) {
  if saved.ledger.run is some(latest) and run < latest and deadline <= Clock.now() {
    fail Refusal { message: "the run for {run} is over, and the one for {latest} has begun" }
  }
}

fn warn_of_unknown_names(tonight: Night) {
  for flight in Set.of(tonight.policy.first) {
    if not tonight.network.group_of.has(flight) {
      Log.line("--first {flight} is ignored, since it's in no itinerary")
    }
  }
}

fn recalculate(arguments: Arguments) -> runner.Ending {
  (run, deadline) = parse_deadline(arguments.deadline) else panic("its type has checked it")
  all = read_itineraries(arguments)
  command = read_command(arguments, run, all)
  tonight =
    Night.new(run, arguments.policy(), Network.new(all), flight => command.fingerprint(flight))
  options = arguments.options(deadline)

  folder = arguments.folder.path()
  prepare_folder(folder, command) catch io.Error(cause) { fail Unusable { cause } }
  refuse_report_as_input(options.report_file, arguments, command)
  _lock = lock_folder(arguments)
  saved = Journal.open(folder)
  refuse_superseded_run(run, deadline, saved)
  warn_of_unknown_names(tonight)

  runner.run(tonight, command, saved, options)
}

fn complain(failure: Failure, message: Str) -> u8 {
  io.report(failure.exit_code, "fresh-fares: {system.unquoted_line(message)}")
}

fn main() -> u8 {
  arguments = cli.read<Arguments>("fresh-fares") catch e { return cli.report(e) }
  ending = recalculate(arguments) catch failure {
    return match failure {
      Refusal(e) => complain(:refused, e.message)
      Unusable(e) => complain(failure_for(e.cause.reason), "{e.cause.unquoted()}")
      CannotRun(e) => {
        complain(failure_for(e.cause), "can't run {arguments.program.text()}: {e.reason}")
      }
      Changed(e) => complain(:failed, "the command's file {e.file} changed during the run")
      io.Error(e) => complain(:failed, "{e.unquoted()}")
      error.Error(e) => complain(:failed, "the journal failed: {e.operator_message()}")
    }
  }

  match ending {
    :all_fresh => 0
    :not_all_fresh => 1
    :interrupted(signal) => {
      Signals.exit_with_signal(signal)
      signal.exit_code()
    }
  }
}
