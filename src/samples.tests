// Values that the tests of several modules use.
import file_details
import io
import time
import ./itineraries { Itinerary }
import ./ledger { Job, Ledger, Result, Run }
import ./network { Network }
import ./night { Night, Percent, Policy }

// Each route is an itinerary's flights, such as "A B". Each itinerary earns 100.
pub fn network_of(routes: [Text]) -> Network {
  var all = List<Itinerary>()
  for index, route in routes {
    flights = route.words().map(flight => copy flight)
    all.push(Itinerary { name: "trip{index}", flights, revenue: 100 })
  }

  Network.new(all)
}

// There are few flights, so that generated routes often share one.
pub type Flight = a | b | c | d | e | f

pub data Route { first: Flight, second: Flight?, third: Flight? }

pub fn Route.flights(self) -> List<Text> {
  var flights: List<Text> = [@first.name]
  if @second is some(flight) { flights.push_unique(flight.name) }
  if @third is some(flight) { flights.push_unique(flight.name) }
  flights
}

pub fn network_of_routes(routes: [Route]) -> Network {
  network_of(routes.map(route => route.flights().join(" ")))
}

// A slow and obvious way to find a flight's group.
pub fn reachable_from(start: Text, routes: [Route]) -> List<Text> {
  var reached = Set.of([start])
  for _ in routes {
    for route in routes {
      if route.flights().any(flight => reached.has(flight)) { reached.extend(route.flights()) }
    }
  }

  reached.keys().sorted()
}

// Returns the run for a day of January 2027, or a later one.
pub fn day(number: Int) -> Run {
  time.Date { year: 2027, month: 1, day: 1 }.plus_days(number - 1) else panic("it's a date")
}

pub fn job(flight: Str, version: u8 = 0) -> Job { Job { flight, inputs: [version; 32] } }

// Calculates and commits the flights, such as "A B", in the run for that day. Each fare is the
// number of the day, so a test can tell where a figure really came from.
pub fn commit_on(edit ledger: Ledger, number: Int, flights: Str) {
  ledger.apply(:began(day(number)))
  group = flights.words().map(flight => Result { job: job(flight), fare: "{number}" })
  for saved in group { ledger.apply(:calculated(saved, 10s)) }
  ledger.apply(:committed(group))
}

// Has the flights, such as "X Y", crash often enough to be set aside.
pub fn set_aside(edit ledger: Ledger, flights: Str) {
  for flight in flights.words() {
    for _ in 0..3 { ledger.apply(:crashed(job(flight), "{flight} broke")) }
  }
}

pub fn night_of(
  number: Int,
  take network: Network,
  withhold_up_to: Percent? = none,
  first: Str = "",
) -> Night {
  Night.new(
    day(number),
    Policy {
      stale_after: 3,
      max_crashes: 3,
      withhold_up_to,
      first: first.words().map(flight => copy flight),
    },
    network,
    flight => job(flight).inputs,
  )
}

pub fn make_executable(file: Path) {
  file_details.chmod(file, 0o755)
  io.sync(file)
}
