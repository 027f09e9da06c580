// Takes drawn airlines whose flights crash through restarts with different limits, and compares
// each report with a plain model of withholding. A fare is the serial number of its calculation.
import io
import tasks
import server/scenarios { run_command, start_command, write_file }
import ./history { Attempts, Given, History, begin_attempt }
import ./machine { go_to, own_flight, own_run, report, set_demand, set_itineraries, with_machine }
import ./samples { Flight, Route, day }

with Attempts = History {}

// Takes a second, and crashes if the file "bad" lists the flight.
fn calculator() -> u8 {
  flight = own_flight()
  bad = io.read_text("bad") catch _ { return 9 }
  itineraries = (io.read_stdin() catch _ { return 9 }).utf8_lossy()
  serial = begin_attempt(Given { flight, run: own_run(), itineraries })
  if tasks.sleep(1s) is not :woke { return 9 }
  Attempts.finish(serial, if bad.words().has(flight) { :crashed } else { :printed_fare })
  Console.print("{serial}")
  if bad.words().has(flight) { 1 } else { 0 }
}

type Trip = Int where 0 <= it <= 3
type Revenue = Int where 0 <= it <= 3
type OneOrTwo = Int where 1 <= it <= 2
type Seconds = Int where 0 <= it <= 5

table Limit  | percent: Int? {
  nearly_all | 99
  half       | 50
  quarter    | 25
  absent     | none
}

type Change = nothing | next_night | demand(Trip) | reroute(Trip, Route)
type Ending = finishes | deadline(Seconds) | power_fails(Seconds)

data Start {
  change: Change = :nothing,
  limit: Limit = :half,
  max_crashes: OneOrTwo = 1,
  bad: [Flight?; 2] = [none, none],
  first: Flight? = none,  // The model takes no notice of this, since it only changes the order.
  ending: Ending = :finishes,
}

type Starts = List<Start> where it.size <= 6

data Airline { routes: [Route; 4], revenues: [Revenue; 4], jobs: OneOrTwo }

data Crashes { given: Given, count: Int }

type World {
  airline: Airline,
  tonight: Int = 1,
  demand: [Int; 4] = [0; 4],
  start: Start = Start {},
  crashes: Map<Text, Crashes> = Map(),
  // The serial number of each flight's latest result, and of its figure from each night.
  saved: Map<Text, Int> = Map(),
  figures: Map<(Text, Int), Int> = Map(),
}

const trips = [0, 1, 2, 3]

fn World.flights(self) -> List<Text> {
  Set.of(@airline.routes.flat_map(route => route.flights())).keys().sorted()
}

fn World.group_of(self, flight: Text) -> List<Text> {
  samples.reachable_from(flight, @airline.routes)
}

fn World.trips_over(self, flights: [Text]) -> List<Int> {
  trips.filter(trip => @airline.routes[trip].flights().any(flight => flights.has(flight)))
}

fn World.row_for(self, trip: Int) -> Text {
  "trip{trip},{@airline.routes[trip].flights().join(" ")},{@airline.revenues[trip]}"
}

fn World.given(self, flight: Text) -> Given {
  rows = @trips_over([flight]).map(trip => Text("{@row_for(trip)},{@demand[trip]}\n"))
  itineraries = "itinerary,flights,revenue,demand_change\n{rows.join("")}"
  Given { flight, run: "{day(@tonight)}", itineraries }
}

fn World.share(self, flights: [Text], group: [Text]) -> Int {
  part = @trips_over(flights).sum(trip => @airline.revenues[trip])
  whole = @trips_over(group).sum(trip => @airline.revenues[trip])
  for percent in 0..100 {
    if whole > 0 and percent * whole >= 100 * part { return percent }
  }

  100
}

fn World.is_within_limit(self, flights: [Text], group: [Text]) -> Bool {
  flights.is_empty() or (@start.limit.percent is some(limit) and @share(flights, group) <= limit)
}

fn World.has_result(self, flight: Text) -> Bool {
  @saved.get(flight) is some(serial) and Attempts.list()[serial].given == @given(flight)
}

fn World.crash_count(self, flight: Text) -> Int {
  if @crashes.get(flight) is some(known) and known.given == @given(flight) {
    known.count
  } else {
    0
  }
}

fn World.add_crashes(edit self, flight: Text, count: Int) {
  @crashes[flight] = Crashes { given: @given(flight), count: @crash_count(flight) + count }
}

fn World.is_set_aside(self, flight: Text) -> Bool {
  not @has_result(flight) and @crash_count(flight) >= @start.max_crashes
}

fn World.is_stopped(self, group: [Text]) -> Bool {
  not @is_within_limit(group.filter(flight => @is_set_aside(flight)), group)
}

fn World.is_finished(self, group: [Text]) -> Bool {
  not @is_stopped(group) and group.all(flight => @has_result(flight) or @is_set_aside(flight))
}

fn World.night_to_use(self, group: [Text]) -> Int {
  var fullest = 0, fewest_lacking = group.size
  for night in reverse 1..=@tonight {
    lacking = group.filter(flight => not @figures.has((flight, night)))
    if @is_within_limit(lacking, group) { return night }
    if lacking.size < fewest_lacking {
      fullest = night
      fewest_lacking = lacking.size
    }
  }

  fullest
}

// Makes the start's change, and returns its command line.
fn World.prepare(edit self, start: Start) -> Text {
  @start = start
  match start.change {
    :nothing => {}
    :next_night => @tonight += 1
    :demand(trip) => @demand[trip] = 1 - @demand[trip]
    :reroute(trip, route) => @airline.routes[trip] = route
  }

  set_itineraries(trips.map(i => @row_for(i)).join("\n"))
  set_demand(trips.map(i => "trip{i},{@demand[i]}").join("\n"))
  write_file("bad", start.bad.filter_map(flight => flight?.name).join(" "))

  // Calculations end on whole seconds, so it's certain which of them were done in time.
  time_left = if start.ending is :deadline(seconds) { 1s * seconds + 500ms } else { 1h }
  go_to(@tonight, time_left)

  limit = if start.limit.percent is some(percent) { "--withhold-up-to {percent}" } else { "" }
  policy = "{limit} --max-crashes {start.max_crashes} --retry-after 0s --jobs {@airline.jobs}"
  named = if start.first is some(flight) { "--first {flight.name}" } else { "" }
  machine.command(@tonight, options: "{policy} {named}")
}

fn World.run(edit self, start: Start) {
  command = @prepare(start)
  first = Attempts.list().size
  if start.ending is :power_fails(seconds) {
    _ = start_command(command)
    scenarios.wait(1s * seconds + 500ms)
    scenarios.power_loss()
    @follow_attempts(first)

    // A flight is blamed only if it was running alone.
    interrupted = Attempts.list()[first..].filter(attempt => attempt.end is :cut_short)
    for attempt in interrupted {
      @add_crashes(attempt.given.flight, if interrupted.size == 1 { 1 } else { 0 })
    }

    return
  }

  exit_code = run_command(command).exit_code
  @follow_attempts(first)
  @check_report(exit_code)
}

fn World.follow_attempts(edit self, first: Int) {
  before = copy self
  for index, attempt in Attempts.list()[first..] {
    flight = attempt.given.flight
    expect attempt.given == @given(flight)
    expect not @has_result(flight) and not @is_set_aside(flight)
    expect not (if @airline.jobs == 1 { self } else { before }).is_stopped(@group_of(flight))
    if attempt.end is :printed_fare { @saved[flight] = first + index }
    if attempt.end is :crashed { @add_crashes(flight, 1) }
  }

  for flight in @flights().filter(flight => @is_finished(@group_of(flight))) {
    if @is_set_aside(flight) {
      @figures.swap_remove((flight, @tonight))
    } else {
      @figures[(flight, @tonight)] = @saved[flight]
    }
  }
}

fn World.check_report(self, exit_code: Int) {
  rows = report()
  expect rows.map(row => row.flight) == @flights()
  expect exit_code == if rows.all(row => row.status == "fresh") { 0 } else { 1 }
  for row in rows {
    group = @group_of(row.flight)
    night = @night_to_use(group)
    figure = @figures.get((row.flight, night))
    expect (row.fare, row.run)
      == if figure is some(serial) { ("{serial}", "{day(night)}") } else { ("", "") }

    if @is_finished(group) {
      expect night == @tonight
      expect row.status == if @is_set_aside(row.flight) { "withheld" } else { "fresh" }
      continue
    }

    expect row.status == if figure is none { "missing" } else { "older" }
    if not @is_stopped(group) {
      done = group.count(flight => @has_result(flight))
      expect @start.ending is :deadline(_)
      expect row.reason.starts_with("the deadline came with {done} of {group.size} flight")
      continue
    }

    set_aside = group.filter(flight => @is_set_aside(flight))
    expect row.reason.starts_with("{set_aside[0]} was set aside")
    expect row.reason.contains("); withholding would cost {@share(set_aside, group)}% of")
      == (@start.limit is not :absent)
  }
}

fn follow_model(airline: Airline, starts: [Start]) {
  with_machine(calculator, () => {
    var world = World { airline }
    for start in starts { world.run(start) }
  })
}

fn route(first: Flight, second: Flight?) -> Route { Route { first, second, third: none } }

// The shares of b, c and d are 50, 25 and 13.
fn hub(jobs: OneOrTwo) -> Airline {
  routes = [route(:a, none), route(:a, :b), route(:b, :c), route(:c, :d)]
  Airline { routes, revenues: [3, 3, 1, 1], jobs }
}

test "through restarts with any limits, an airline agrees with a plain model" (
  airline: Airline,
  starts: Starts,
) with scenarios {
  set_time_limit(120s)
  follow_model(airline, starts)
}

// Drawn airlines seldom have both a whole night and a later one that withheld to fall back on.
test "a hub that has withheld a flight agrees with the model" (jobs: OneOrTwo, starts: Starts)
    with scenarios {
  set_time_limit(120s)
  first_nights = [Start {}, Start { change: :next_night, bad: [:d, none] }]
  follow_model(hub(jobs), first_nights + starts)
}

test "whatever fails, a group is committed and its flight withheld in one step" with scenarios {
  set_time_limit(120s)
  with_machine(calculator, () => {
    var world = World { airline: hub(jobs: 1) }
    world.run(Start {})
    before = report()

    // b and c are calculated again, and c crashes.
    command = world.prepare(Start { change: :demand(2), bad: [:c, none] })
    _ = simulate(() => run_command(command))
    published = report()
    expect published.size == before.size
    scenarios.power_loss()

    ledger = machine.saved_ledger()
    fares = before.map(row => Text(ledger.figure(row.flight, day(1))?.fare else ""))
    expect (fares[0], fares[3]) == (before[0].fare, before[3].fare)
    expect not fares[1].is_empty()
    expect fares[2] == if fares[1] == before[1].fare { before[2].fare } else { "" }
    if published.any(row => row.status == "withheld") {
      expect published.map(row => row.fare) == fares
      expect published.all(
        row => row.status == if row.fare.is_empty() { "withheld" } else { "fresh" }
      )
    }

    command_again = world.prepare(Start { max_crashes: 2, bad: [:c, none] })
    expect run_command(command_again).stdout == "3 fresh, 0 older, 0 missing, 1 withheld\n"
  })
}
