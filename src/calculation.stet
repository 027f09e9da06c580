// The operator's command: what it's given for a flight, and what its answer means.
import csv
import exec
import file_details
import io
import json
import sha256
import system
import unix
import ./itineraries { Itinerary }
import ./ledger { Fare, Fingerprint, Run }
import ./listing { Entry, Listing }
import ./watch { Changed, Watch }

pub type Calculation {
  program: Setting,
  program_file: Text,  // Where the program was found.
  arguments: List<Text>,
  run: Run,
  // A hash of what every flight shares: the run, the command and the contents of its files.
  shared_inputs: Fingerprint,
  pub readonly files: List<Entry>,
  watch: Watch,
  itineraries: List<Itinerary>,
  // The positions of the itineraries that use each flight.
  users: Map<Text, List<Size>>,
}

// The command can't be started, which is no fault of a flight's.
pub data CannotRun { reason: Text, cause: system.FsError? = none }

// The command's files are its program, any argument that names a file, and `inputs`, with all
// that's beneath those that are folders. Its own streams, such as /dev/stdout, are never among
// them.
pub fn Calculation.new(
  program: Setting,
  arguments: [Setting],
  inputs: [Path],
  run: Run,
  all: [Itinerary],
) -> Calculation {
  program_file = exec.which(program) else fail why_not_found(program)
  var found = Listing.new()
  found.add_input(program_file)
  for path in inputs { found.add_input(path) }
  var file_positions = List<Int>()
  for position, argument in arguments {
    if found.add_word("{argument}") { file_positions.push(position) }
  }

  // JSON keeps the words apart, so that "a b" and "a", "b" don't get the same hash.
  words: List<Text> = arguments.map(argument => Text("{argument}"))
  var hash = sha256.Sha256.new()
  hash.add(json.encode(("{run}", Text("{program}"), words, file_positions)))
  hash_files(found.entries, edit hash) catch io.Error(e) {
    found.watch.check_unchanged()  // If a change caused the failure, the next start may do better.
    fail e
  }

  var users = Map<Text, List<Size>>()
  for position, itinerary in all {
    for flight in itinerary.flights { users.get_or_insert(flight, []).push(position) }
  }

  Calculation {
    program,
    program_file: program_file.display(),
    arguments: words,
    run,
    shared_inputs: hash.digest(),
    files: found.entries,
    watch: found.watch,
    itineraries: all,
    users,
  }
}

// `which` also passes over a file that it couldn't examine, as on a failing disk. A search of PATH
// is left at that, as in a shell.
fn why_not_found(program: Setting) -> CannotRun {
  path: Path = "{program}"
  is_there = program.contains("/") and io.stat(path)?.kind is some(:file)
  if not is_there { return CannotRun { reason: "there's no such program" } }

  cause = if FileInfo.check_access(path, :execute) is :failed(found) { found } else { :other }
  CannotRun { reason: "{cause}", cause }
}

// Fails if the fingerprints may no longer describe the command. A result that was saved under them
// would be reused by mistake once a bad release had been rolled back.
pub fn Calculation.check_unchanged(self, meanwhile: fn() = watch.do_nothing) {
  @watch.check_unchanged(meanwhile)

  // Each start looks the program up again, and might find another one earlier in PATH.
  if exec.which(@program)?.display() != @program_file { fail Changed { file: "{@program}" } }
}

// Names count for a folder and what's beneath it. Any other file counts by its contents alone.
fn hash_files(files: [Entry], edit hash: sha256.Sha256) {
  for file in files {
    if file.is_folder or not file.name.is_empty() {
      hash.add(json.encode((file.name, file.is_folder)))
    }

    if not file.is_folder { hash.add(hash_of_file(file.path)) }
  }
}

fn hash_of_file(path: Path) -> Fingerprint {
  // A pipe or a device might never end. A failure keeps the name as the operator wrote it.
  file = file_details.open_regular_file(path) catch e { fail io.error(path, e.reason) }
  var hash = sha256.Sha256.new()
  file.read_with(chunk => hash.add(chunk))
  hash.digest()
}

// Returns the command's standard input: the itineraries that use the flight, as CSV.
pub fn Calculation.input_for(self, flight: Str) -> Text {
  var writer = csv.Writer.for_programs(',', line_ending: :lf)
  writer.write_row(["itinerary", "flights", "revenue", "demand_change"])
  for position in @users[flight] {
    itinerary = @itineraries[position]
    writer.write_row([
      itinerary.name,
      itinerary.flights.join(" "),
      itinerary.revenue.text().without_trailing_zeros(),
      itinerary.demand_change.text().without_trailing_zeros(),
    ])
  }

  writer.take_text()
}

// This hashes the very bytes that the command is sent, so no field can be left out of it.
pub fn Calculation.fingerprint(self, flight: Str) -> Fingerprint {
  sha256.sha256(concat([@shared_inputs, "{flight}\n", @input_for(flight)]))
}

pub fn Calculation.start(self, flight: Str) -> exec.StartResult {
  options = exec.Start {
    input: :pipe,
    output: :pipe,
    error: :inherit,
    // Whatever the command starts dies with it, even if this program is killed.
    group: :tree(0s),
    env: [
      exec.Variable { name: "FARES_FLIGHT", value: flight },
      exec.Variable { name: "FARES_RUN", value: "{@run}" },
    ],
  }

  exec.start(exec.any_program(@program, @arguments), options)
}

// Output beyond this is no fare, and needn't be kept.
pub const max_output_bytes = 4096

pub type Answer = fare(Fare) | crash(how: Text)

pub fn answer_of(ended: exec.RunResult, output: [u8]) -> Answer {
  // A command that didn't end well may have printed only part of a number.
  claim if succeeds and result is :fare(_) { ended.status is :exited(0) and ended.complete }

  // One that did is never refused, and its fare is exactly the number that it printed.
  claim if ended.status is :exited(0) and ended.complete and output.size <= max_output_bytes {
    succeeds
      and if output.utf8() is some(text) and Fare.of(text.trim()) is some(printed) {
        result == :fare(printed)
      } else {
        result is :crash(_)
      }
  }

  match ended.status {
    :exited(0) if not ended.complete => :crash("it left processes running")
    :exited(0) => if fare_in(output) is some(fare) {
      :fare(fare)
    } else {
      :crash("it printed no fare")
    }
    :exited(code) => :crash("it exited with code {code}")
    :killed(signal) => :crash("it was killed by signal {signal}")
    :timed_out => :crash("it took too long")
    :needs_terminal => :crash("it needed the terminal")
    :too_large | :canceled => :crash("it was stopped")
    :not_runnable => fail CannotRun { reason: "it isn't a program" }
    :failed(cause) => fail CannotRun { reason: "{cause}", cause }
  }
}

pub fn gave_fare(ended: exec.RunResult, output: [u8]) -> Bool {
  (answer_of(ended, output) catch _ { return false }) is :fare(_)
}

// Whether SIGHUP, SIGINT or SIGTERM ended it. A shell reports a signal as 128 plus its number.
pub fn was_asked_to_stop(ended: exec.RunResult) -> Bool {
  ended.status is :killed(1 | 2 | 15) | :exited(129 | 130 | 143)
}

fn fare_in(output: [u8]) -> Fare? {
  if output.size > max_output_bytes { return none }
  Fare.of((try output.utf8()).trim())
}
