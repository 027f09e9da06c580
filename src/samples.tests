// Values that the tests of several modules use.
import ./itineraries { Itinerary }
import ./network { Network }

// Each route is an itinerary's flights, such as "A B". Each itinerary earns 100.
pub fn network_of(routes: [Text]) -> Network {
  var all = List<Itinerary>()
  for index, route in routes {
    flights = route.words().map(flight => copy flight)
    all.push(Itinerary { name: "trip{index}", flights, revenue: 100 })
  }

  Network.new(all)
}

// There are few flights, so that generated routes often share one.
pub type Flight = a | b | c | d | e | f

pub data Route { first: Flight, second: Flight?, third: Flight? }

pub fn Route.flights(self) -> List<Text> {
  var flights: List<Text> = [@first.name]
  if @second is some(flight) { flights.push_unique(flight.name) }
  if @third is some(flight) { flights.push_unique(flight.name) }
  flights
}

pub fn network_of_routes(routes: [Route]) -> Network {
  network_of(routes.map(route => route.flights().join(" ")))
}
