// Takes drawn airlines through restarts, changes of input and faults, with the real main on a
// simulated machine. Each fare is the serial number of the calculation that printed it, so the
// tests know what any figure was really calculated from.
import io
import tasks
import server/scenarios { run_command, start_command, write_file }
import ./history { Attempt, Attempts, Given, History, begin_attempt }
import ./machine {
  Row, go_to, own_flight, own_run, report, set_demand, set_itineraries, with_machine,
}
import ./samples { Flight, Route, day }

with Attempts = History {}

fn duration_of(flight: Str) -> Duration {
  if flight is "a" | "d" { 1s } else { 2s }
}

// Flight b crashes the first time that it's given anything.
fn calculator() -> u8 {
  model = io.read_text("model") catch _ { return 9 }
  rate = io.read_text("rates/winter/base") catch _ { return 9 }
  itineraries = (io.read_stdin() catch _ { return 9 }).utf8_lossy()
  given = Given { flight: own_flight(), run: own_run(), itineraries, files: [model, rate] }
  is_first_try = not Attempts.list().any(earlier => earlier.given == given)
  serial = begin_attempt(given)
  _ = tasks.sleep(duration_of(given.flight))
  crashes = given.flight == "b" and is_first_try
  Attempts.finish(serial, if crashes { :crashed } else { :printed_fare })
  if crashes { return 7 }
  Console.print("{serial}")
  0
}

type Trip = Int where 0 <= it <= 2
type Jobs = Int where 1 <= it <= 3
type Seconds = Int where 0 <= it <= 7

// Making a change twice undoes it, as a rollback would.
type Change =
  | nothing
  | demand(Trip)
  | reroute(Trip, Route)
  | model
  | rate
  | next_night
  | two_nights_later

type Ending = killed(Seconds) | power_fails(Seconds) | signaled(Seconds) | finishes
data Restart { change: Change, ending: Ending, first: [Flight?; 3] = [none, none, none] }
type Restarts = List<Restart> where it.size <= 6

data Airline { routes: [Route; 3], jobs: Jobs }

// The inputs, and what the spec says must have been kept of the work so far.
type World {
  airline: Airline,
  tonight: Int = 1,
  demand: [Int; 3] = [0; 3],
  model: Int = 0,
  rate: Int = 0,
  named: List<Text> = [],
  // The serial number of each flight's latest result, and of its figure from each night.
  saved: Map<Text, Int> = Map(),
  figures: Map<(Text, Int), Int> = Map(),
}

fn World.flights(self) -> List<Text> {
  Set.of(@airline.routes.flat_map(route => route.flights())).keys().sorted()
}

fn World.group_of(self, flight: Text) -> List<Text> {
  samples.reachable_from(flight, @airline.routes)
}

fn World.given(self, flight: Text) -> Given {
  var itineraries = "itinerary,flights,revenue,demand_change\n"
  for trip, route in @airline.routes {
    if route.flights().has(flight) { itineraries.add("{@row_for(trip)},{@demand[trip]}\n") }
  }

  Given { flight, run: "{day(@tonight)}", itineraries, files: ["{@model}", "{@rate}"] }
}

fn World.row_for(self, trip: Int) -> Text {
  "trip{trip},{@airline.routes[trip].flights().join(" ")},{100.pow(trip)}"
}

fn World.has_result(self, flight: Text) -> Bool {
  @saved.get(flight) is some(serial) and Attempts.list()[serial].given == @given(flight)
}

// Returns the latest night that has a figure for every flight of this one's group.
fn World.latest_night(self, flight: Text) -> Int? {
  for night in reverse 1..=@tonight {
    if @group_of(flight).all(other => @figures.has((other, night))) { return night }
  }

  none
}

fn World.is_stale(self, flight: Text) -> Bool {
  night = @latest_night(flight) else return true
  @tonight - night >= 2
}

// Whether the flight's group was named, and the other's wasn't, or only later.
fn World.is_named_before(self, flight: Text, other: Text) -> Bool {
  for name in @named {
    if @group_of(other).has(name) { return false }
    if @group_of(flight).has(name) { return true }
  }

  false
}

fn World.goes_before(self, flight: Text, other: Text) -> Bool {
  if @is_stale(flight) != @is_stale(other) { return @is_stale(flight) }
  @is_named_before(flight, other)
}

// Makes the change, and returns the command line for the next start.
fn World.prepare(edit self, change: Change) -> Text {
  match change {
    :nothing => {}
    :demand(trip) => @demand[trip] = 1 - @demand[trip]
    :reroute(trip, route) => @airline.routes[trip] = route
    :model => @model = 1 - @model
    :rate => @rate = 1 - @rate
    :next_night => @tonight += 1
    :two_nights_later => @tonight += 2
  }

  trips = [0, 1, 2]
  set_itineraries(trips.map(i => @row_for(i)).join("\n"))
  set_demand(trips.map(i => "trip{i},{@demand[i]}").join("\n"))
  write_file("model", "{@model}")
  write_file("rates/winter/base", "{@rate}")
  go_to(@tonight, time_left: 6h)

  policy = "--stale-after 2 --max-crashes 99 --retry-after 0s --jobs {@airline.jobs}"
  names = @named.map(flight => "--first {flight}").join(" ")
  machine.command(@tonight, options: "--input model --input rates {policy} {names}")
}

// Calculations end on whole seconds, so it's certain which of them were done in time.
fn run_until(ending: Ending, command: Str) {
  program = start_command(command)
  match ending {
    :finishes => expect program.wait_for_exit(1m) == 0
    :killed(seconds) | :power_fails(seconds) | :signaled(seconds) => {
      scenarios.wait(1s * seconds + 500ms)
    }
  }

  match ending {
    :finishes => {}
    :killed(_) => scenarios.kill()
    :power_fails(_) => scenarios.power_loss()
    :signaled(_) => {
      program.signal(:term)
      expect program.wait_for_exit(5s) is some(0 | 143)
    }
  }
}

fn World.restart(edit self, restart: Restart) {
  @named = restart.first.filter_map(flight => flight.map(its => Text(its.name)))
  command = @prepare(restart.change)
  first = Attempts.list().size
  run_until(restart.ending, command)
  attempts = Attempts.list()[first..]
  @check_starts(attempts)

  for index, attempt in attempts {
    if attempt.end is :printed_fare { @saved[attempt.given.flight] = first + index }
  }

  finished = @flights().filter(flight => @group_of(flight).all(other => @has_result(other)))
  for flight in finished { @figures[(flight, @tonight)] = @saved[flight] }

  @check_report()
  if restart.ending is :signaled(_) | :finishes {
    for row in report() {
      expect (row.status == "fresh") == finished.has(row.flight)
      if @latest_night(row.flight) is some(night) {
        expect row.fare == "{@figures[(row.flight, night)]}"
      }
    }
  }
}

fn World.check_starts(self, attempts: [Attempt]) {
  for index, attempt in attempts {
    flight = attempt.given.flight
    expect attempt.given == @given(flight)

    // No work is done twice.
    expect not @has_result(flight)
    earlier = attempts[..index]
    expect not earlier.any(other => other.given.flight == flight and other.end is :printed_fare)

    // The 100 ms allow for the time that starting a command takes.
    running = earlier.count(other => {
      other.began + duration_of(other.given.flight) > attempt.began + 100ms
    })

    expect running < @airline.jobs

    for ahead in @flights()
        .filter(other => @goes_before(other, flight) and not @has_result(other)) {
      expect attempts.any(other => {
        other.given.flight == ahead and other.began <= attempt.began + 100ms
      })
    }
  }
}

// These hold of any report that was written for the present inputs, however the run ended.
fn World.check_report(self) {
  rows = report()
  expect rows.map(row => row.flight) == @flights()
  for row in rows {
    expect row.reason.is_empty() == (row.status == "fresh")
    expect row.fare.is_empty() == (row.status == "missing")
    attempt = Attempts.list()[row.fare.to_int() else continue]
    expect attempt.end is :printed_fare
    expect attempt.given.flight == row.flight and attempt.given.run == row.run
    if row.status == "fresh" { expect attempt.given == @given(row.flight) }
  }

  for route in @airline.routes {
    legs = rows.filter(row => route.flights().has(row.flight))
    expect Set.of(legs.filter(row => row.status != "missing").map(row => row.run)).size <= 1
    expect Set.of(legs.map(row => row.status == "fresh")).size == 1
  }
}

test "through restarts and changes of input, the program agrees with a plain model" (
  airline: Airline,
  restarts: Restarts,
) with scenarios {
  set_time_limit(120s)
  with_machine(calculator, () => {
    var world = World { airline }
    for restart in restarts { world.restart(restart) }
    world.restart(Restart { change: :nothing, ending: :finishes })
  })
}

// A drawn airline is often one group, and all of it stale. This one's three groups differ in age.
test "groups of different ages agree with the model, whichever are named" (
  jobs: Jobs,
  first: [Flight?; 3],
  restarts: Restarts,
) with scenarios {
  set_time_limit(120s)
  routes = [
    Route { first: :c, second: :e, third: none },
    Route { first: :b, second: :f, third: none },
    Route { first: :a, second: :d, third: none },
  ]

  with_machine(calculator, () => {
    var world = World { airline: Airline { routes, jobs } }
    world.restart(Restart { change: :nothing, ending: :finishes })
    world.restart(Restart { change: :next_night, ending: :signaled(2) })
    world.restart(Restart { change: :next_night, ending: :finishes, first })
    for restart in restarts { world.restart(restart) }
  })
}

test "whatever fails, the report is whole, and a restart with any change finishes the night" (
  airline: Airline,
  earlier: Restart,
  changes: [Change; 2],
) with scenarios {
  set_time_limit(120s)
  with_machine(calculator, () => {
    var world = World { airline }
    world.restart(earlier)
    before = report()

    command = world.prepare(changes[0])
    _ = simulate(() => run_command(command))
    if report() != before { world.check_report() }

    // What was published as fresh is safe from a power failure, and only a change replaces it.
    published = report().filter(row => row.status == "fresh")
    scenarios.power_loss()
    if report() != before { world.check_report() }

    previous = copy world
    expect run_command(world.prepare(changes[1])).exit_code == 0
    world.check_report()
    expect report().all(row => row.status == "fresh")
    for row in published {
      given = Attempts.list()[row.fare.to_int() else panic("a fresh row has a fare")].given
      if given == previous.given(row.flight) and given == world.given(row.flight) {
        // A change to another flight's route may have put it in another group.
        expect report().has(Row { ..row, group: world.group_of(row.flight)[0] })
      }
    }
  })
}
